// Each call of a cursor as a value, so that tests can list and generate them.
import zipper { AtRoot, Landing, Zipper }
import ../trees { Locked, TestTree, Tree, paths_in }

pub type Index = Int where -1 <= it <= 3

// Any node's path, by its place in a walk, and then perhaps one more index. Most such paths exist,
// where few generated lists would.
pub data Target { node: u8, child: Index? = none }

pub fn Target.path_in(self, root: Tree) -> List<Int> {
  paths = paths_in(root)
  path = paths[Int(@node) % paths.size]
  if @child is some(index) { path + [index] } else { path }
}

// How many nodes a search's test says no to, before it says yes.
pub type Misses = Int where 0 <= it <= 8

pub type Step =
  | down(Index)
  | up
  | to_root
  | go_to(Target)
  | left
  | right
  | next
  | skip
  | find_next(Misses)
  | replace
  | insert_left
  | insert_right
  | prepend_child
  | append_child
  | remove
  | remove_and_skip
  | rearrange(Rearrangement)

pub type Gap = Int where -1 <= it <= 4
pub type Rearrangement = move_to(Target, Gap) | move_earlier | move_later | indent | outdent

// The short moves and the edits. They're few enough to try every three in a row.
pub const basic_steps: List<Step> = [
  :down(0),
  :down(1),
  :up,
  :to_root,
  :left,
  :right,
  :next,
  :skip,
  :replace,
  :insert_left,
  :insert_right,
  :prepend_child,
  :append_child,
  :remove,
  :remove_and_skip,
]

pub const short_rearrangements: List<Step> = [
  :rearrange(:move_earlier),
  :rearrange(:move_later),
  :rearrange(:indent),
  :rearrange(:outdent),
]

// At least one step of every kind.
pub const all_steps: List<Step> = basic_steps
  + short_rearrangements
  + [:go_to(Target { node: 5 }), :find_next(2), :rearrange(:move_to(Target { node: 5 }, 0))]

// Between them, these leave none, some or all of the ancestors waiting, and some of those refused.
pub const preludes: List<List<Step>> = [
  [],
  [:replace],
  [:replace, :down(0)],
  [:insert_left],
  [:insert_right, :left, :down(1)],
  [:remove],
]

// Each new subtree has its own labels.
pub fn subtree_for(number: Int) -> Tree {
  Tree { label: "new {number}", children: [Tree { label: "below {number}" }] }
}

// A search's answer includes the nodes that its test was asked about.
pub type Answer = done | moved(Bool) | searched(Bool, List<Tree>) | removed(Tree, Landing) | at_root

// Makes the step's call on a cursor. `root` is the tree before it, which gives a Target its path.
pub fn take_step<T: TestTree>(
  edit cursor: Zipper<T>,
  root: Tree,
  step: Step,
  subtree: T,
  remake: fn(T, take List<T>) -> T fails Locked,
) -> Answer {
  {
    match step {
      :down(index) => return :moved(cursor.down(T.child_list, index))
      :up => return :moved(cursor.up(remake))
      :go_to(target) => return :moved(cursor.go_to(target.path_in(root), T.child_list, remake))
      :left => return :moved(cursor.left())
      :right => return :moved(cursor.right())
      :next => return :moved(cursor.next(T.child_list, remake))
      :skip => return :moved(cursor.skip(remake))
      :find_next(misses) => {
        var asked = List<Tree>()
        is_found = cursor.find_next(node => {
          asked.push(node.plain())
          asked.size > misses
        }, T.child_list, remake)

        return :searched(is_found, asked)
      }
      :remove_and_skip => return :moved(cursor.remove_and_skip(remake))
      :remove => {
        removal = cursor.remove(remake)
        return :removed(removal.subtree.plain(), removal.landing)
      }
      :rearrange(how) => return :moved(match how {
        :move_to(target, gap) => cursor.move_to(target.path_in(root), gap, T.child_list, remake)
        :move_earlier => cursor.move_earlier(remake)
        :move_later => cursor.move_later(remake)
        :indent => cursor.indent(T.child_list, remake)
        :outdent => cursor.outdent(remake)
      })
      :to_root => cursor.to_root(remake)
      :replace => cursor.replace(subtree)
      :insert_left => cursor.insert_left(subtree)
      :insert_right => cursor.insert_right(subtree)
      :prepend_child => cursor.prepend_child(subtree, T.child_list, remake)
      :append_child => cursor.append_child(subtree, T.child_list, remake)
    }
  } catch AtRoot {} {
    return :at_root
  }

  :done
}
