// What `==` says of two cursors, and how much work it does.
import zipper { Zipper }
import ./model/steps { Step, all_steps, take_step }
import ./trees { FrozenTree, TestTree, Tree, cursor_at, rebuild, sample, tree }

test "cursors on the same node are equal, whichever way they went" {
  var roundabout = cursor_at(sample, [2, 0])
  expect roundabout.go_to([0, 0], Tree.child_list, rebuild)
  expect roundabout == cursor_at(sample, [0, 0])
}

test "cursors on equal siblings are unequal" {
  expect cursor_at("r(x x)", [0]) != cursor_at("r(x x)", [1])
}

test "cursors that differ only in a replaced ancestor stay unequal after the same edit" {
  var first = cursor_at(sample, [0, 0]), second = cursor_at(sample, [0])
  second.replace(tree("q(x y)"))
  expect second.down(Tree.child_list) and first != second

  first.replace(tree("w"))
  second.replace(tree("w"))
  expect first != second
  expect first.tree(rebuild) == tree("r(a(w y) b c(z))")
  expect second.tree(rebuild) == tree("r(q(w y) b c(z))")
}

test "cursors with the same path and tree are unequal if only one was edited" {
  unedited = cursor_at(sample, [0, 0])
  var edited = copy unedited
  edited.replace(tree("x"))
  expect edited.path() == unedited.path() and edited.tree(rebuild) == unedited.tree(rebuild)
  expect edited != unedited
}

test "moving a node away and back leaves the cursor unequal, until it climbs out" {
  var cursor = cursor_at(sample, [0])
  var earlier = copy cursor
  expect cursor.move_later(rebuild) and cursor.move_earlier(rebuild)
  expect cursor.path() == [0] and cursor.tree(rebuild) == tree(sample) and cursor != earlier

  cursor.to_root(rebuild)
  earlier.to_root(rebuild)
  expect cursor == earlier
}

test "a cursor's path and tree can be a key in its place" {
  var places = Set<(List<Int>, Tree)>()
  for _ in 0..2 {
    var cursor = cursor_at(sample, [])
    loop {
      places.add((cursor.path(), cursor.tree(rebuild)))
      if not cursor.next(Tree.child_list, rebuild) { break }
    }
  }

  expect places.size == 7
}

// All that a caller can find out about a cursor. Two should be equal just when this is.
data View {
  focus: Tree,
  path: List<Int>,
  whole: Tree,
  // How many ancestors are waiting to be rebuilt.
  waiting: Int,
  // What `rebuild` is given for each ancestor, once there's an edit below them all.
  ancestors: List<(Tree, List<Tree>)>,
}

fn view_of<T: TestTree>(cursor: Zipper<T>) -> View {
  var waiting = 0, ancestors = List<(Tree, List<Tree>)>(), edited = copy cursor
  whole = cursor.tree((node, take children) => {
    waiting += 1
    node.with_children(children)
  })

  edited.replace(cursor.focus)
  _ = edited.tree((node, take children) => {
    ancestors.push((node.plain(), children.map(child => child.plain())))
    node
  })

  View {
    focus: cursor.focus.plain(),
    path: cursor.path(),
    whole: whole.plain(),
    waiting,
    ancestors,
  }
}

// Takes a step, but a replacement only changes the focus's label, so it's easy to miss from below.
fn take_subtle_step<T: TestTree>(edit cursor: Zipper<T>, step: Step) {
  subtree = if step is :replace {
    Tree { ..cursor.focus.plain(), label: "q" }
  } else {
    tree("q(x)")
  }

  root = cursor.tree(T.with_children).plain()
  _ = take_step(edit cursor, root, step, T.from_plain(subtree), T.with_children)
}

// Its branches differ only at their tops, so many cursors in it are nearly equal.
const lookalikes = "r(a(x(x)) b(x(x)) a(x(x)))"

// Compares each cursor with each other one.
fn expect_equal_just_when_alike<T: TestTree>(cursors: [Zipper<T>]) {
  views = cursors.map(cursor => view_of(cursor))
  for i, first in cursors {
    for j, second in cursors { expect (first == second) == (views[i] == views[j]) }
  }
}

// Makes a cursor for each history, and then gives them all the same calls.
fn compare_histories<T: TestTree>(root: Tree, histories: [List<Step>], calls: [Step]) {
  var cursors = histories.map(history => {
    var cursor = Zipper.new(T.from_plain(root))
    for step in history { take_subtle_step(edit cursor, step) }
    cursor
  })

  expect_equal_just_when_alike(cursors)
  for step in calls {
    before = copy cursors
    for edit cursor in cursors { take_subtle_step(edit cursor, step) }
    expect_equal_just_when_alike(cursors)
    for i in 0..cursors.size {
      for j in 0..i {
        if before[i] == before[j] { expect cursors[i] == cursors[j] }
      }
    }
  }
}

type FewSteps = List<Step> where it.size <= 8

test "cursors are equal just when no call can tell them apart, and then they stay equal" (
  root: Tree,
  shared: FewSteps,
  extra: Step,
  calls: FewSteps,
) {
  // These differ only in where the extra step comes, or whether it does.
  histories =
    [copy shared[..]] + List.filled_by(shared.size + 1, at => shared[..at] + [extra] + shared[at..])
  for start in [root, tree(lookalikes)] {
    compare_histories<Tree>(start, histories, calls)
    compare_histories<FrozenTree>(start, histories, calls)
  }
}

// Each way that a cursor can come to be below a node.
type Descent = down | next | find_next | go_to

fn descend<T: TestTree>(edit cursor: Zipper<T>, how: Descent) {
  _ = match how {
    :down => cursor.down(T.child_list)
    :next => cursor.next(T.child_list, T.with_children)
    :find_next => cursor.find_next(_ => true, T.child_list, T.with_children)
    :go_to => cursor.go_to(cursor.path() + [0], T.child_list, T.with_children)
  }
}

test "after any two steps and any way down, cursors are equal just when they're alike" {
  set_time_limit(120s)

  how = each(Descent.all)
  var cursors = List<Zipper<FrozenTree>>()
  for first in all_steps {
    for second in all_steps {
      for start in 0..3 {
        var cursor = Zipper.new(FrozenTree.from_plain(tree(lookalikes)))
        expect cursor.down(FrozenTree.child_list, start)
        take_subtle_step(edit cursor, first)
        take_subtle_step(edit cursor, second)
        descend(edit cursor, how)

        // Now each has an edit below all of its ancestors, so only the nodes can tell them apart.
        cursor.replace(cursor.focus)
        cursors.push(cursor)
      }
    }
  }

  expect_equal_just_when_alike(cursors)
}

// A tree whose comparisons can be counted, since each pair of nodes takes a call of `labels_match`.
type CountedTree { label: Text, children: Frozen<List<CountedTree>> }

fn labels_match(a: Str, b: Str) -> Bool { a == b }

CountedTree is Equal {
  fn equals(self, other: Self) -> Bool {
    labels_match(@label, other.label) and @children.value == other.children.value
  }
}

CountedTree is TestTree {
  fn from_parts(label: Str, take children: List<CountedTree>) -> CountedTree {
    CountedTree { label, children: Frozen.of(children) }
  }

  fn label_text(self) -> Str { @label }
  fn child_list(self) -> List<CountedTree> { @children.value }
}

const depth = 100

// Each node on the way down has a leaf after it.
fn comb() -> Tree {
  var root = tree("x")
  for _ in 0..depth { root = Tree { label: "sum", children: [root, tree("term")] } }
  root
}

// How many more times a step may make `==` go through the tree, as README.md says.
table extra_passes(step: Step) -> Int {
  :replace or :insert_left or :insert_right or :prepend_child or :append_child => 1
  :remove or :remove_and_skip => 1
  :rearrange(_)               => 4
  else                        => 0
}

// Goes down a comb, and takes the steps at even intervals on the way.
fn cursor_after(steps: FewSteps, how: Descent) -> Zipper<CountedTree> {
  var cursor = Zipper.new(CountedTree.from_plain(comb()))
  for at in 0..=steps.size {
    for _ in 0..depth / (steps.size + 1) { descend(edit cursor, how) }
    if steps.get(at) is some(step) { take_subtle_step(edit cursor, step) }
  }

  cursor
}

fn twins_are_equal(steps: FewSteps, how: Descent) -> Bool {
  // The comb has 2 * depth + 1 nodes, and a step adds at most two.
  tested claim labels_match.calls.size
    <= (2 * depth + 1 + 2 * steps.size) * (2 + steps.sum(extra_passes))

  cursor_after(steps, how) == cursor_after(steps, how)
}

test "comparing goes through the tree twice, and a little more for each edit" (
  steps: FewSteps,
  how: Descent,
) {
  expect twins_are_equal(steps, how)
}

test "no single step or way down makes comparing slow" {
  how = each(Descent.all)
  for step in all_steps { expect twins_are_equal([step], how) }
}
