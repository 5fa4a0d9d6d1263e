// Walks and edits trees of a million nodes. A call that recursed would overflow the stack on the
// deep one, and a step that visited every sibling or ancestor would keep this from finishing.
import zipper { Zipper }

const size = 1_000_000

data Node { number: Int, children: Frozen<List<Node>> }

fn node(number: Int, take children: List<Node>) -> Node {
  Node { number, children: Frozen.of(children) }
}

fn children_of(parent: Node) -> List<Node> { parent.children.value }
fn rebuild(parent: Node, take children: List<Node>) -> Node { node(parent.number, children) }

// Each of these trees has the numbers in 0..size, in the order of a walk.
fn wide() -> Node {
  node(0, List.filled_by(size - 1, index => node(index + 1, [])))
}

fn deep() -> Node {
  var root = node(size - 1, [])
  for number in reverse 0..size - 1 { root = node(number, [root]) }
  root
}

fn balanced(start: Int, end: Int) -> Node {
  decreases end - start

  middle = (start + 1 + end) / 2
  var children = List<Node>()
  if start + 1 < middle { children.push(balanced(start + 1, middle)) }
  if middle < end { children.push(balanced(middle, end)) }
  node(start, children)
}

fn numbers_in(root: Node) -> List<Int> {
  var cursor = Zipper.new(root), numbers: List<Int> = [root.number]
  while cursor.next(children_of, rebuild) { numbers.push(cursor.focus.number) }
  numbers
}

fn doubled(root: Node) -> Node {
  var cursor = Zipper.new(root)
  loop {
    cursor.replace(Node { ..cursor.focus, number: cursor.focus.number * 2 })
    if not cursor.next(children_of, rebuild) { return cursor.tree(rebuild) }
  }
}

fn without_leaves(root: Node) -> Node {
  var cursor = Zipper.new(root)
  while cursor.down(children_of) or cursor.remove_and_skip(rebuild) {}
  cursor.tree(rebuild)
}

fn check(shape: Str, root: Node, leaf_count: Int) {
  started = Clock.monotonic()
  if numbers_in(doubled(root)) != List.filled_by(size, index => index * 2) {
    panic("an edit was lost")
  }

  if numbers_in(without_leaves(root)).size != size - leaf_count {
    panic("the wrong nodes were removed")
  }

  if numbers_in(root) != List.filled_by(size, index => index) { panic("the original has changed") }
  Console.print("{shape}: five walks took {Clock.monotonic() - started}")
}

fn count_leaves(root: Node) -> Int {
  if root.children.is_empty() { 1 } else { root.children.sum(count_leaves) }
}

fn main() {
  check("wide", wide(), leaf_count: size - 1)
  check("deep", deep(), leaf_count: 1)
  root = balanced(0, size)
  check("balanced", root, count_leaves(root))
}
