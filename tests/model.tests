// Compares the cursor with a model that is just a whole tree and a path, and edits by recursion.
import zipper { AtRoot, Landing, Zipper }
import ./trees {
  FrozenTree, Locked, TestTree, Tree, rebuild, rebuild_collapsing, rebuild_sorting, tree,
}

pub type Index = Int where -1 <= it <= 3

// Any node's path, by its place in a walk, and then perhaps one more index. Most such paths exist,
// where few generated lists would.
pub data Target { node: u8, child: Index? = none }

// How many nodes a search's test says no to, before it says yes.
pub type Misses = Int where 0 <= it <= 8

pub type Step =
  | down(Index)
  | up
  | to_root
  | go_to(Target)
  | left
  | right
  | next
  | skip
  | find_next(Misses)
  | replace
  | insert_left
  | insert_right
  | prepend_child
  | append_child
  | remove
  | remove_and_skip
  | rearrange(Rearrangement)

pub type Gap = Int where -1 <= it <= 4
pub type Rearrangement = move_to(Target, Gap) | move_earlier | move_later | indent | outdent

// A search's answer includes the nodes that its test was asked about.
pub type Answer = done | moved(Bool) | searched(Bool, List<Tree>) | removed(Tree, Landing) | at_root

data Model {
  root: Tree,
  path: List<Int>,
  // The paths of the nodes that have an edit below them and haven't been rebuilt, innermost first.
  waiting: List<List<Int>> = [],
}

fn node_at(node: Tree, path: [Int]) -> Tree {
  [index, ..] = path else return node
  node_at(node.children[index], path[1..])
}

fn change_at(edit node: Tree, path: [Int], change: fn(edit Tree)) {
  [index, ..] = path else return change(edit node)
  change_at(edit node.children[index], path[1..], change)
}

// Every node's path, in the order of plain recursion.
fn paths_in(node: Tree) -> List<List<Int>> {
  var paths: List<List<Int>> = [[]]
  for index, child in node.children {
    for path in paths_in(child) { paths.push([index] + path) }
  }

  paths
}

fn Target.path_in(self, root: Tree) -> List<Int> {
  paths = paths_in(root)
  path = paths[Int(@node) % paths.size]
  if @child is some(index) { path + [index] } else { path }
}

fn is_within(path: [Int], top: [Int]) -> Bool { path.first_items(top.size) == top }

// Innermost first.
fn ancestors_of(path: [Int]) -> List<List<Int>> {
  List.filled_by(path.size, depth => copy path[..depth]).reversed()
}

// Takes a step, and also returns the paths of the nodes that it should rebuild: one that's given a
// child, and then each ancestor of an edit that the cursor is no longer below.
fn Model.predict(edit self, step: Step, subtree: Tree) -> (Answer, List<List<Int>>) {
  start = copy @path
  answer = @apply(step, subtree)
  match step {
    :down(_) | :up | :to_root | :go_to(_) | :left | :right | :next | :skip | :find_next(_) => {}
    :rearrange(_) => {}  // It has noted what's waiting, since it may change those nodes' paths.
    else => @waiting = ancestors_of(start)
  }

  above = ancestors_of(@path)
  var due = @waiting.filter(path => not above.has(path))
  if step is :prepend_child | :append_child { due.insert(0, start) }
  @waiting.retain(path => above.has(path))
  (answer, due)
}

// The paths of the nodes that the last step should also have rebuilt, just to see that they're
// accepted. They're still waiting afterward.
fn Model.tried(self, step: Step, answer: Answer) -> List<List<Int>> {
  if step is :rearrange(_) and answer is :moved(true) { @waiting } else { [] }
}

fn Model.go_to(edit self, path: [Int]) -> Bool {
  if not paths_in(@root).any(known => known == path) { return false }
  @path = path
  true
}

fn Model.go_to_first(edit self, matches: fn([Int]) -> Bool) -> Bool {
  paths = paths_in(@root)
  path = paths.first_where(path => matches(path)) else return false
  @go_to(path)
}

fn Model.find_next(edit self, misses: Misses) -> Answer {
  later = paths_in(@root).filter(path => path > @path)
  asked = later.first_items(misses + 1).map(path => node_at(@root, path))
  :searched(later.get(misses) is some(path) and @go_to(path), asked)
}

fn Model.apply(edit self, step: Step, subtree: Tree) -> Answer {
  here = copy @path
  match step {
    :down(index) => return :moved(@go_to(here + [index]))
    :go_to(target) => return :moved(@go_to(target.path_in(@root)))
    :next => return :moved(@go_to_first(path => path > here))
    :skip => return :moved(@go_to_first(path => path > here and not is_within(path, here)))
    :find_next(misses) => return @find_next(misses)
    :rearrange(how) => return :moved(@rearrange(how))
    :to_root => @path = []
    :replace => change_at(edit @root, here, node => node = subtree)
    :prepend_child => change_at(edit @root, here, node => node.children.insert(0, subtree))
    :append_child => change_at(edit @root, here, node => node.children.push(subtree))
    :up | :left | :right if here.is_empty() => return :moved(false)
    _ if here.is_empty() => return :at_root
    else => return @apply_below_root(step, subtree, here[..here.size - 1], here[here.size - 1])
  }

  :done
}

fn Model.apply_below_root(
  edit self,
  step: Step,
  subtree: Tree,
  parent: [Int],
  index: Int,
) -> Answer {
  match step {
    :up => :moved(@go_to(parent))
    :left => :moved(@go_to(parent + [index - 1]))
    :right => :moved(@go_to(parent + [index + 1]))
    :insert_left => {
      change_at(edit @root, parent, node => node.children.insert(index, subtree))
      @path = parent + [index + 1]
      :done
    }
    :insert_right => {
      change_at(edit @root, parent, node => node.children.insert(index + 1, subtree))
      :done
    }
    :remove => @remove(parent, index)
    :remove_and_skip => {
      _ = @remove(parent, index)
      :moved(@go_to_first(path => path >= parent + [index]))
    }
    else => panic("`apply` takes the steps that don't need a parent")
  }
}

fn Model.remove(edit self, parent: [Int], index: Int) -> Answer {
  removed = node_at(@root, @path)
  change_at(edit @root, parent, node => _ = node.children.remove(index))
  if @go_to(parent + [index]) { return :removed(removed, :right) }
  if @go_to(parent + [index - 1]) { return :removed(removed, :left) }
  @path = parent
  :removed(removed, :parent)
}

fn Model.rearrange(edit self, how: Rearrangement) -> Bool {
  index = @path.last() else return false
  parent = copy @path[..@path.size - 1]
  match how {
    :move_to(target, gap) => @move_to(target.path_in(@root), gap)
    :move_earlier => @move_to(parent, index - 1)
    :move_later => @move_to(parent, index + 2)
    :indent => {
      sibling = parent + [index - 1]
      index > 0 and @move_to(sibling, node_at(@root, sibling).children.size)
    }
    :outdent => parent.last() is some(above) and @move_to(parent[..parent.size - 1], above + 1)
  }
}

fn Model.move_to(edit self, parent: [Int], gap: Int) -> Bool {
  from = copy @path
  if not paths_in(@root).any(known => known == parent) or is_within(parent, from) { return false }
  if gap < 0 or gap > node_at(@root, parent).children.size { return false }
  if parent + [gap] == from or parent + [gap - 1] == from { return false }

  // Making the same move in a tree that's labeled by its paths shows where each node ends up.
  tracer = moved(labeled_by_path(@root, []), [], from, parent + [gap])
  @root = moved(@root, [], from, parent + [gap])
  @path = new_path(tracer, from)
  above = ancestors_of(@path)
  old_ancestors = ancestors_of(from).map(path => new_path(tracer, path))
  @waiting = old_ancestors.filter(path => not above.has(path)) + above
  true
}

// Copies the subtree at `at`. It leaves out the node at `from`, and puts it in the gap at `to`.
fn moved(root: Tree, at: [Int], from: [Int], to: [Int]) -> Tree {
  node = node_at(root, at)
  var children = List<Tree>()
  for index in 0..=node.children.size {
    path = at + [index]
    if path == to { children.push(node_at(root, from)) }
    if path != from and index < node.children.size { children.push(moved(root, path, from, to)) }
  }

  Tree { label: node.label, children }
}

fn labeled_by_path(node: Tree, path: [Int]) -> Tree {
  children = List.filled_by(
    node.children.size,
    index => labeled_by_path(node.children[index], path + [index]),
  )

  Tree { label: "{path}", children }
}

fn new_path(tracer: Tree, old_path: [Int]) -> List<Int> {
  [path] = paths_in(tracer).filter(path => node_at(tracer, path).label == "{old_path}")
    else panic("the model lost or doubled a node")
  path
}

// Makes the step's call on a cursor. `root` is the tree before it, which gives a Target its path.
pub fn take_step<T: TestTree>(
  edit cursor: Zipper<T>,
  root: Tree,
  step: Step,
  subtree: T,
  remake: fn(T, take List<T>) -> T fails Locked,
) -> Answer {
  {
    match step {
      :down(index) => return :moved(cursor.down(T.child_list, index))
      :up => return :moved(cursor.up(remake))
      :go_to(target) => return :moved(cursor.go_to(target.path_in(root), T.child_list, remake))
      :left => return :moved(cursor.left())
      :right => return :moved(cursor.right())
      :next => return :moved(cursor.next(T.child_list, remake))
      :skip => return :moved(cursor.skip(remake))
      :find_next(misses) => {
        var asked = List<Tree>()
        is_found = cursor.find_next(node => {
          asked.push(node.plain())
          asked.size > misses
        }, T.child_list, remake)

        return :searched(is_found, asked)
      }
      :remove_and_skip => return :moved(cursor.remove_and_skip(remake))
      :remove => {
        removal = cursor.remove(remake)
        return :removed(removal.subtree.plain(), removal.landing)
      }
      :rearrange(how) => return :moved(match how {
        :move_to(target, gap) => cursor.move_to(target.path_in(root), gap, T.child_list, remake)
        :move_earlier => cursor.move_earlier(remake)
        :move_later => cursor.move_later(remake)
        :indent => cursor.indent(T.child_list, remake)
        :outdent => cursor.outdent(remake)
      })
      :to_root => cursor.to_root(remake)
      :replace => cursor.replace(subtree)
      :insert_left => cursor.insert_left(subtree)
      :insert_right => cursor.insert_right(subtree)
      :prepend_child => cursor.prepend_child(subtree, T.child_list, remake)
      :append_child => cursor.append_child(subtree, T.child_list, remake)
    }
  } catch AtRoot {} {
    return :at_root
  }

  :done
}

fn expect_same<T: TestTree>(cursor: Zipper<T>, model: Model) {
  var rebuilt = List<Tree>()
  root = cursor.tree((node, take children) => {
    built = node.with_children(children)
    rebuilt.push(built.plain())
    built
  })

  expect root.plain() == model.root
    and rebuilt == model.waiting.map(path => node_at(model.root, path))
  expect cursor.path() == model.path and cursor.depth() == model.path.size
  expect cursor.focus.plain() == node_at(model.root, model.path)
}

// Takes a step with both. The cursor first tries it with a `rebuild` that fails on its first call,
// then with one that fails on its second, and so on until the step goes through.
fn compare_step<T: TestTree>(edit cursor: Zipper<T>, edit model: Model, step: Step, subtree: Tree) {
  before = copy cursor
  root = copy model.root
  (expected, due_paths) = model.predict(step, subtree)
  due = (due_paths + model.tried(step, expected)).map(path => node_at(model.root, path))
  var allowed = 0
  loop {
    var rebuilt = List<Tree>()
    answer = take_step(edit cursor, root, step, T.from_plain(subtree), (node, take children) => {
      built = node.with_children(children)
      rebuilt.push(built.plain())
      if rebuilt.size > allowed { fail Locked { label: "call {rebuilt.size}" } }
      built
    }) catch failure {
      expect failure == Locked { label: "call {allowed + 1}" } and cursor == before
      allowed += 1
      continue
    }

    expect answer == expected and rebuilt == due and allowed == due.size
    if answer is :at_root | :searched(false, _)
        or (answer is :moved(false) and step is not :remove_and_skip) {
      expect cursor == before
    }

    return expect_same(cursor, model)
  }
}

// Each new subtree has its own labels.
pub fn subtree_for(number: Int) -> Tree {
  Tree { label: "new {number}", children: [Tree { label: "below {number}" }] }
}

// Runs the steps from the node at `start`.
fn compare<T: TestTree>(root: Tree, start: [Int], steps: [Step]) {
  original = T.from_plain(root)
  var cursor = Zipper.new(original), model = Model { root, path: start }
  for index in start { expect cursor.down(T.child_list, index) }

  var history = List<(Zipper<T>, Model)>()
  for number, step in steps {
    history.push((cursor, model))
    compare_step(edit cursor, edit model, step, subtree_for(number))
  }

  for (earlier, earlier_model) in history { expect_same(earlier, earlier_model) }
  expect original.plain() == root
}

fn compare_both(root: Tree, start: [Int], steps: [Step]) {
  compare<Tree>(root, start, steps)
  compare<FrozenTree>(root, start, steps)
}

const deep_sample = "a(b(c(d(e)) f(g h i)) j k(l(m n)))"

test "any steps from any node agree with the model" (root: Tree, pick: u8, steps: List<Step>) {
  set_time_limit(480s)

  // Generated trees are often tiny, so each run also tries one that has depth.
  for start in [root, tree(deep_sample)] {
    paths = paths_in(start)
    compare_both(start, paths[Int(pick) % paths.size], steps)
  }
}

// The short moves and the edits. They're few enough to try every three in a row.
const basic_steps: List<Step> = [
  :down(0),
  :down(1),
  :up,
  :to_root,
  :left,
  :right,
  :next,
  :skip,
  :replace,
  :insert_left,
  :insert_right,
  :prepend_child,
  :append_child,
  :remove,
  :remove_and_skip,
]

const short_rearrangements: List<Step> = [
  :rearrange(:move_earlier),
  :rearrange(:move_later),
  :rearrange(:indent),
  :rearrange(:outdent),
]

// At least one step of every kind.
pub const all_steps: List<Step> = basic_steps
  + short_rearrangements
  + [:go_to(Target { node: 5 }), :find_next(2), :rearrange(:move_to(Target { node: 5 }, 0))]

test "every three basic steps from every node of a small tree agree with the model" {
  set_time_limit(120s)

  root = tree("a(b(c(d) e(f g)) h)")
  for start in paths_in(root) {
    for first in basic_steps {
      for second in basic_steps {
        for third in basic_steps { compare_both(root, start, [first, second, third]) }
      }
    }
  }
}

// The kinds of `rebuild` that the proofs about the whole tree leave out. With :needs_two, a
// tree of operations is refused from when one loses an operand until it's given another.
type Quirk = sorts | collapses | needs_two

fn rebuild_with(quirk: Quirk, node: Tree, take children: List<Tree>) -> Tree {
  match quirk {
    :sorts => rebuild_sorting(node, children)
    :collapses => rebuild_collapsing(node, children)
    :needs_two if children.size == 2 => rebuild(node, children)
    :needs_two => fail Locked { label: node.label }
  }
}

// Rebuilds the nodes at these paths in turn. Returns none if one is refused.
fn rebuilt_at(take root: Tree, paths: [List<Int>], quirk: Quirk) -> Tree? {
  for path in paths {
    node = node_at(root, path)
    built = rebuild_with(quirk, node, node.children) catch _ { return none }
    change_at(edit root, path, place => place = built)
  }

  root
}

fn compare_with_quirk(quirk: Quirk, root: Tree, start: [Int], steps: [Step]) {
  var cursor = Zipper.new(root), model = Model { root, path: start }
  for index in start { expect cursor.down(Tree.child_list, index) }

  for number, step in steps {
    subtree = subtree_for(number)
    answer = some(take_step(edit cursor, model.root, step, subtree, (node, take children) => {
      rebuild_with(quirk, node, children)
    })) catch _ {
      none
    }

    var after = copy model
    (expected, due) = after.predict(step, subtree)
    if rebuilt_at(after.root, due, quirk) is some(changed)
        and rebuilt_at(changed, after.tried(step, expected), quirk) is not none {
      expect answer == expected
      model = Model { ..after, root: changed }
    } else {
      expect answer is none
    }

    whole = some(cursor.tree((node, take children) => {
      rebuild_with(quirk, node, children)
    })) catch _ {
      none
    }

    expect whole == rebuilt_at(model.root, model.waiting, quirk)
    expect cursor.path() == model.path and cursor.focus == node_at(model.root, model.path)
  }
}

const binary_sample = "a(h(g(j i) f) b(e c))"

test "any steps agree with the model if rebuild reshapes or refuses" (
  quirk: Quirk,
  pick: u8,
  steps: List<Step>,
) {
  for root in [tree(deep_sample), tree(binary_sample)] {
    paths = paths_in(root)
    compare_with_quirk(quirk, root, paths[Int(pick) % paths.size], steps)
  }
}

test "every three basic steps agree with the model if rebuild reshapes or refuses" {
  set_time_limit(120s)

  quirk = each(Quirk.all)
  root = tree(binary_sample)
  for start in paths_in(root) {
    for first in basic_steps {
      for second in basic_steps {
        for third in basic_steps {
          compare_with_quirk(quirk, root, start, [first, second, third])
        }
      }
    }
  }
}

// Runs the steps from every node of a small tree, with each kind of tree and of `rebuild`.
fn compare_everywhere(steps: [Step]) {
  root = tree("a(e(g f) b(d c))")
  for start in paths_in(root) {
    compare_both(root, start, steps)
    for quirk in Quirk.all { compare_with_quirk(quirk, root, start, steps) }
  }
}

// Between them, these leave none, some or all of the ancestors waiting, and some of those refused.
const preludes: List<List<Step>> = [
  [],
  [:replace],
  [:replace, :down(0)],
  [:insert_left],
  [:insert_right, :left, :down(1)],
  [:remove],
]

test "a jump from any node to any path agrees with the model" {
  for prelude in preludes {
    for node in 0..9 {
      for child in [none, some(-1), some(0), some(2), some(3)] {
        compare_everywhere(prelude + [:go_to(Target { node: u8(node), child }), :up])
      }
    }
  }
}

test "a search from any node to any later one agrees with the model" {
  for prelude in preludes {
    for misses in 0..=8 {
      compare_everywhere(prelude + [:find_next(misses), :find_next(1), :up])
    }
  }
}

test "a search gives the cursor or the failure that a walk to its match would" {
  quirk = each(Quirk.all)
  root = tree(each(deep_sample, binary_sample))
  for start in paths_in(root) {
    for prelude in preludes {
      var paused = Zipper.new(root)
      for index in start { expect paused.down(Tree.child_list, index) }
      for number, step in prelude {
        _ = take_step(edit paused, root, step, subtree_for(number), Tree.with_children)
      }

      var guide = copy paused
      while guide.next(Tree.child_list, Tree.with_children) {
        compare_with_walk(paused, guide.focus, (node, take children) => {
          rebuild_with(quirk, node, children)
        })
      }
    }
  }
}

// Goes from `paused` to a later node, both by a search and step by step.
fn compare_with_walk(
  paused: Zipper<Tree>,
  wanted: Tree,
  remake: fn(Tree, take List<Tree>) -> Tree fails Locked,
) {
  var searcher = copy paused, walker = copy paused
  while walker.focus != wanted {
    has_moved = walker.next(Tree.child_list, remake) catch refusal {
      _ = searcher.find_next(node => node == wanted, Tree.child_list, remake) catch failure {
        expect failure == refusal and searcher == paused
        return
      }

      panic("the search left a node that rebuild refuses")
    }

    expect has_moved
  }

  expect searcher.find_next(node => node == wanted, Tree.child_list, remake)
  expect searcher == walker
}

test "a move from any node to any gap agrees with the model" {
  set_time_limit(120s)

  for prelude in preludes {
    for node in 0..9 {
      for gap in -1..=4 {
        move: Step = :rearrange(:move_to(Target { node: u8(node) }, gap))
        compare_everywhere(prelude + [move, :next])
      }
    }
  }
}

test "any step between two rearrangements agrees with the model" {
  set_time_limit(120s)

  for first in short_rearrangements {
    for second in all_steps {
      for third in short_rearrangements { compare_everywhere([first, second, third]) }
    }
  }
}
