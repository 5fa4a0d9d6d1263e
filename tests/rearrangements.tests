import zipper { Zipper }
import ./trees {
  Locked, Tree, children_of, cursor_at, preorder, rebuild, rebuild_collapsing, rebuild_sorting,
  refuse, sample, tree,
}

// Checks the whole tree, and that the cursor is on this subtree at this path.
fn expect_at(cursor: Zipper<Tree>, whole: Str, focus: Str, path: [Int]) {
  expect cursor.tree(rebuild) == tree(whole)
  expect cursor.focus == tree(focus) and cursor.path() == path
}

fn moved(start: [Int], parent: [Int], gap: Int) -> Zipper<Tree> {
  var cursor = cursor_at(sample, start)
  expect cursor.move_to(parent, gap, children_of, rebuild)
  cursor
}

test "a destination is read with the focus still in the tree" {
  expect_at(moved([0], [2], 1), "r(b c(z a(x y)))", "a(x y)", [1, 1])
  expect_at(moved([0], [], 2), "r(b a(x y) c(z))", "a(x y)", [1])
  expect_at(moved([0], [], 3), "r(b c(z) a(x y))", "a(x y)", [2])
  expect_at(moved([2, 0], [], 0), "r(z a(x y) b c)", "z", [0])
}

test "a node moves into an earlier sibling, up to an ancestor, or deep into a later sibling" {
  expect_at(moved([2], [0], 1), "r(a(x c(z) y) b)", "c(z)", [0, 1])
  expect_at(moved([0, 0], [], 3), "r(a(y) b c(z) x)", "x", [3])
  expect_at(moved([0], [2, 0], 0), "r(b c(z(a(x y))))", "a(x y)", [1, 0, 0])
}

const impossible_for_a: List<(List<Int>, Int)> = [
  ([0], 0),
  ([0, 1], 0),
  ([], -1),
  ([], 0),
  ([], 1),
  ([], 4),
  ([5], 0),
  ([-1], 0),
  ([2], -1),
  ([2], 2),
  ([2, 1], 0),
  ([], Int.max_value()),
  ([Int.min_value()], Int.min_value()),
]

test "an impossible destination changes nothing, and rebuilds nothing" {
  var cursor = cursor_at(sample, [0])
  if each(false, true) { cursor.replace(cursor.focus) }
  before = copy cursor
  for (parent, gap) in impossible_for_a {
    expect not cursor.move_to(parent, gap, children_of, refuse) and cursor == before
  }
}

test "the root can't be rearranged" {
  start = cursor_at(sample, [])
  var cursor = copy start
  expect not cursor.move_to([], 2, children_of, refuse)
  expect not cursor.move_to([1], 0, children_of, refuse)
  expect not cursor.move_earlier(refuse) and not cursor.move_later(refuse)
  expect not cursor.indent(children_of, refuse) and not cursor.outdent(refuse)
  expect cursor == start
}

test "a node trades places with a sibling" {
  var cursor = cursor_at(sample, [1])
  expect cursor.move_later(rebuild)
  expect_at(cursor, "r(a(x y) c(z) b)", "b", [2])

  cursor = cursor_at(sample, [1])
  expect cursor.move_earlier(rebuild)
  expect_at(cursor, "r(b a(x y) c(z))", "b", [0])
}

test "an indented node is the last child of its previous sibling" {
  var cursor = cursor_at(sample, [1])
  expect cursor.indent(children_of, rebuild)
  expect_at(cursor, "r(a(x y b) c(z))", "b", [0, 2])
}

test "an outdented node follows its parent, and leaves its later siblings there" {
  var cursor = cursor_at(sample, [0, 0])
  expect cursor.outdent(rebuild)
  expect_at(cursor, "r(a(y) x b c(z))", "x", [1])
}

test "a node can't move past either end of its siblings, or out beside the root" {
  first = cursor_at(sample, [0])
  var cursor = copy first
  expect not cursor.move_earlier(refuse) and not cursor.indent(children_of, refuse)
  expect not cursor.outdent(refuse) and cursor == first

  last = cursor_at(sample, [2])
  cursor = copy last
  expect not cursor.move_later(refuse) and cursor == last
}

test "a walk resumes from the new place" {
  var cursor = cursor_at(sample, [1]), visited = List<Text>()
  expect cursor.move_earlier(rebuild)
  while cursor.next(children_of, rebuild) { visited.push(cursor.focus.label) }
  expect visited == ["a", "x", "y", "c", "z"]
}

test "a refusal by the new parent leaves the cursor as it was" {
  start = cursor_at(sample, [2])
  var cursor = copy start
  expect cursor.indent(children_of, (node, take children) => {
    if node.label == "b" and not children.is_empty() { fail Locked { label: "b" } }
    rebuild(node, children)
  }) fails Locked { label: "b" }

  expect cursor == start
}

fn p_needs_two(node: Tree, take children: List<Tree>) -> Tree {
  if node.label == "p" and children.size != 2 { fail Locked { label: "p" } }
  rebuild(node, children)
}

test "a node with a fixed number of children can have them traded, but can't lose one" {
  start = cursor_at("r(p(a b) c)", [0, 0])
  var cursor = copy start
  expect cursor.outdent(p_needs_two) fails Locked { label: "p" }
  expect cursor == start
  expect cursor.move_later(p_needs_two)
  expect_at(cursor, "r(p(b a) c)", "a", [0, 1])
}

test "earlier edits count toward a refusal, and a rearrangement can put them right" {
  var cursor = cursor_at("r(p(a b) c)", [0, 0])
  cursor.insert_right(tree("d"))
  before = copy cursor
  expect not cursor.go_to([5], children_of, p_needs_two)
  expect cursor.go_to([1], children_of, p_needs_two) fails Locked { label: "p" }
  expect cursor.move_later(p_needs_two) fails Locked { label: "p" }
  expect cursor == before
  expect cursor.outdent(p_needs_two)
  expect_at(cursor, "r(p(d b) a c)", "a", [1])
}

fn height(node: Tree) -> Int { node.children.map(child => height(child) + 1).max() else 0 }

test "a refusal by the root comes at once, and leaves the cursor as it was" {
  start = cursor_at(sample, [1])
  var cursor = copy start
  expect cursor.move_to([0, 0], 0, children_of, (node, take children) => {
    built = rebuild(node, children)
    if node.label == "r" and height(built) > 2 { fail Locked { label: "r" } }
    built
  }) fails Locked { label: "r" }

  expect cursor == start
}

test "only the old and new ancestors are rebuilt, and never halfway through the move" {
  var cursor = cursor_at(sample, [0, 0]), rebuilt = List<Text>()
  expect cursor.move_to([2], 0, children_of, (node, take children) => {
    built = rebuild(node, children)
    if node.label == "r" and preorder(built).size != 7 { fail Locked { label: "r" } }
    rebuilt.push(node.label)
    built
  })

  expect rebuilt == ["a", "c", "r"]
  expect_at(cursor, "r(a(y) b c(x z))", "x", [2, 0])
}

test "the destination is the node that the path named, even if the old parent collapses" {
  var cursor = cursor_at("r(p(a b) q(c d))", [0, 0])
  expect cursor.move_to([1], 2, children_of, rebuild_collapsing) and cursor.focus == tree("a")
  expect cursor.tree(rebuild_collapsing) == tree("r(b q(c d a))")

  cursor = cursor_at("r(p(a b(c)) q)", [0, 0])
  expect cursor.move_to([0, 1], 1, children_of, rebuild_collapsing) and cursor.focus == tree("a")
  expect cursor.tree(rebuild_collapsing) == tree("r(b(c a) q)")
}

test "the focus is the moved subtree, even if its new ancestors sort their children" {
  var cursor = cursor_at("r(q(a b) p(c d))", [0, 0])
  expect cursor.move_to([1], 2, children_of, rebuild_sorting) and cursor.focus == tree("a")
  expect cursor.tree(rebuild_sorting) == tree("r(p(a c d) q(b))")

  // Paths count in the unsorted order until the cursor climbs out.
  expect cursor.path() == [1, 2]
  expect cursor.go_to([], children_of, rebuild_sorting)
    and cursor.go_to([0, 0], children_of, rebuild_sorting)
  expect cursor.focus == tree("a")
}

test "a path counts in the tree as the cursor sees it, until it climbs to a sorted ancestor" {
  var cursor = cursor_at(sample, [2, 0])
  expect cursor.move_to([0], 0, children_of, rebuild_sorting) and cursor.path() == [0, 0]
  expect cursor.tree(rebuild_sorting) == tree("r(a(x y z) b c)")
  expect cursor.go_to([0, 0], children_of, rebuild_sorting) and cursor.focus == tree("z")

  cursor.to_root(rebuild_sorting)
  expect cursor.go_to([0, 2], children_of, rebuild_sorting) and cursor.focus == tree("z")
}

test "a rearrangement disturbs neither the original tree nor an earlier cursor" {
  original = tree(sample)
  var cursor = Zipper.new(original)
  expect cursor.go_to([0, 1], children_of, rebuild)
  earlier = copy cursor
  expect cursor.move_to([1], 0, children_of, rebuild)
  expect_at(cursor, "r(a(x) b(y) c(z))", "y", [1, 0])
  expect_at(earlier, sample, "y", [0, 1])
  expect original == tree(sample)
}
