// Walks, searches, edits and rearranges trees of a million nodes. Recursion would overflow
// the stack on the deep one, and a step that visited every sibling or ancestor wouldn't finish.
import zipper { Zipper }
import ./trials { ensure, timed }

const size = 1_000_000
const time_limit = 10s  // This is for each trial but the walks, which have none.

data Node { number: Int, children: Frozen<List<Node>> }

fn node(number: Int, take children: List<Node>) -> Node {
  Node { number, children: Frozen.of(children) }
}

fn children_of(parent: Node) -> List<Node> { parent.children.value }
fn rebuild(parent: Node, take children: List<Node>) -> Node { node(parent.number, children) }

// Each of these trees numbers its nodes from 0, in the order of a walk.
fn wide(leaf_count: Size = size - 1) -> Node {
  node(0, List.filled_by(leaf_count, index => node(index + 1, [])))
}

fn deep() -> Node {
  var root = node(size - 1, [])
  for number in reverse 0..size - 1 { root = node(number, [root]) }
  root
}

fn balanced(start: Int, end: Int) -> Node {
  decreases end - start

  middle = (start + 1 + end) / 2
  var children = List<Node>()
  if start + 1 < middle { children.push(balanced(start + 1, middle)) }
  if middle < end { children.push(balanced(middle, end)) }
  node(start, children)
}

fn numbers_in(root: Node) -> List<Int> {
  var cursor = Zipper.new(root), numbers: List<Int> = [root.number]
  while cursor.next(children_of, rebuild) { numbers.push(cursor.focus.number) }
  numbers
}

fn doubled(root: Node) -> Node {
  var cursor = Zipper.new(root)
  loop {
    cursor.replace(Node { ..cursor.focus, number: cursor.focus.number * 2 })
    if not cursor.next(children_of, rebuild) { return cursor.tree(rebuild) }
  }
}

fn without_leaves(root: Node) -> Node {
  var cursor = Zipper.new(root)
  while cursor.down(children_of) or cursor.remove_and_skip(rebuild) {}
  cursor.tree(rebuild)
}

fn walk_five_times(shape: Str, root: Node, leaf_count: Int) {
  timed("walking a {shape} tree five times", none, () => {
    doubles = List.filled_by(size, index => index * 2)
    ensure(numbers_in(doubled(root)) == doubles, "every edit is kept")
    ensure(numbers_in(without_leaves(root)).size == size - leaf_count, "just the leaves are gone")
    ensure(numbers_in(root) == List.filled_by(size, index => index), "the original is as it was")
  })
}

fn count_leaves(root: Node) -> Int {
  if root.children.is_empty() { 1 } else { root.children.sum(count_leaves) }
}

fn lift_the_deepest_and_put_it_back() {
  root = deep()
  var cursor = Zipper.new(root)
  ensure(cursor.go_to(List.filled(size - 1, 0), children_of, rebuild), "the deepest is found")
  ensure(cursor.move_to([], 0, children_of, rebuild), "it moves up")
  ensure(cursor.path() == [0] and cursor.focus.children.is_empty(), "it's the first leaf")
  numbers = [0, size - 1] + List.filled_by(size - 2, index => index + 1)
  ensure(numbers_in(cursor.tree(rebuild)) == numbers, "the rest follow it")

  bottom = [1] + List.filled(size - 3, 0)
  ensure(cursor.move_to(bottom, 0, children_of, rebuild), "it moves down")
  ensure(cursor.depth() == size - 1, "it's the deepest again")
  ensure(numbers_in(cursor.tree(rebuild)) == numbers_in(root), "the chain is as it was")
}

fn move_the_first_leaf_to_the_end() {
  var cursor = Zipper.new(wide(leaf_count: size))
  ensure(cursor.go_to([0], children_of, rebuild), "the first is found")
  ensure(cursor.move_to([], size, children_of, rebuild), "it moves")
  ensure(cursor.path() == [size - 1] and cursor.focus.number == 1, "it's the last")
  numbers = [0] + List.filled_by(size - 1, index => index + 2) + [1]
  ensure(numbers_in(cursor.tree(rebuild)) == numbers, "the rest come before it")
}

// This wouldn't finish if a rearrangement copied or visited what's below the focus.
fn shuffle_a_large_subtree() {
  var cursor = Zipper.new(node(-1, [node(-2, []), wide()]))
  ensure(cursor.go_to([1], children_of, rebuild), "the subtree is found")
  for _ in 0..10_000 {
    ensure(cursor.indent(children_of, rebuild) and cursor.outdent(rebuild), "it goes in and out")
    ensure(cursor.move_earlier(rebuild) and cursor.move_later(rebuild), "it goes back and forth")
  }

  ensure(numbers_in(cursor.tree(rebuild)) == [-1, -2] + numbers_in(wide()), "it's all there")
}

// These wouldn't finish if a search copied the cursor, or paid for its whole path.
fn replace_each_even_leaf() {
  var cursor = Zipper.new(wide(leaf_count: size))
  for _ in 0..size / 2 {
    ensure(cursor.find_next(leaf => leaf.number % 2 == 0, children_of, rebuild), "one is found")
    cursor.replace(node(-1, []))
  }

  ensure(cursor.path() == [size - 1], "the last match is the last leaf")
  numbers = [0] + List.filled_by(size, index => if index % 2 == 0 { index + 1 } else { -1 })
  ensure(numbers_in(cursor.tree(rebuild)) == numbers, "just the even ones were replaced")
}

fn find_each_odd_link() {
  var cursor = Zipper.new(deep())
  for _ in 0..size / 2 {
    ensure(cursor.find_next(link => link.number % 2 == 1, children_of, rebuild), "one is found")
  }

  ensure(cursor.depth() == size - 1, "the last match is the deepest")
}

fn search_from_end_to_end() {
  for root in [wide(), deep(), balanced(0, size)] {
    var cursor = Zipper.new(root)
    ensure(cursor.down(children_of), "the root has a child")
    ensure(not cursor.find_next(_ => false, children_of, rebuild), "nothing matches")
    ensure(cursor.path() == [0], "a miss stays where it was")
    is_found = cursor.find_next(last => last.number == size - 1, children_of, rebuild)
    ensure(is_found and not cursor.next(children_of, rebuild), "the last node is found")
  }
}

// README.md's way to undo among many siblings. Keeping a cursor for each edit wouldn't finish.
fn undo_a_replacement_of_each_leaf() {
  var cursor = Zipper.new(wide()), past = List<(List<Int>, Node)>()
  var has_more = cursor.down(children_of)
  while has_more {
    past.push((cursor.path(), cursor.focus))
    cursor.replace(node(-1, []))
    has_more = cursor.right()
  }

  ensure(past.size == size - 1, "each leaf was replaced")
  while past.pop() is some((path, earlier)) {
    ensure(cursor.go_to(path, children_of, rebuild), "the edit's place is found")
    cursor.replace(earlier)
  }

  ensure(cursor.tree(rebuild) == wide(), "the row is as it was")
}

fn main() {
  walk_five_times("wide", wide(), leaf_count: size - 1)
  walk_five_times("deep", deep(), leaf_count: 1)
  root = balanced(0, size)
  walk_five_times("balanced", root, count_leaves(root))
  timed("rearranging a chain", time_limit, lift_the_deepest_and_put_it_back)
  timed("rearranging a row", time_limit, move_the_first_leaf_to_the_end)
  timed("moving a large subtree 40,000 times", time_limit, shuffle_a_large_subtree)
  timed("searching a row 500,000 times", time_limit, replace_each_even_leaf)
  timed("searching a chain 500,000 times", time_limit, find_each_odd_link)
  timed("searching three whole trees twice", time_limit, search_from_end_to_end)
  timed("undoing a million replacements", time_limit, undo_a_replacement_of_each_leaf)
}
