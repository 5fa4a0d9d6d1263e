import zipper { Zipper }
import ./trees { children_of, cursor_at, rebuild, rebuild_noting, refuse, sample, tree }

test "a cursor moves down, sideways and back up" {
  var cursor = Zipper.new(tree("a(b(c d) e)"))
  expect cursor.depth() == 0 and cursor.path() == []
  expect cursor.down(children_of) and cursor.focus == tree("b(c d)")
  expect cursor.down(children_of) and cursor.right() and cursor.focus == tree("d")
  expect cursor.depth() == 2 and cursor.path() == [0, 1]
  expect cursor.left() and cursor.focus == tree("c")
  expect cursor.up(rebuild) and cursor.right() and cursor.focus == tree("e")
  expect cursor.up(rebuild) and cursor.focus == tree("a(b(c d) e)")
}

test "going down to a child by its index keeps its siblings in order" {
  var cursor = cursor_at("a(b c d e f)", [2])
  expect cursor.focus == tree("d") and cursor.path() == [2]
  for label in ["e", "f"] { expect cursor.right() and cursor.focus.label == label }
  for label in ["e", "d", "c", "b"] { expect cursor.left() and cursor.focus.label == label }
}

test "the root has no parent and no siblings" {
  start = cursor_at("a(b)", [])
  var cursor = copy start
  expect not cursor.up(rebuild) and not cursor.left() and not cursor.right()
  expect cursor == start
}

test "an only child has no siblings, even if it has cousins, and a leaf has no children" {
  start = cursor_at("a(b(c) d(e) f(g))", [1, 0])
  var cursor = copy start
  expect not cursor.left() and not cursor.right() and not cursor.down(children_of)
  expect cursor == start
}

test "there's no child at an index that's out of range" {
  start = cursor_at("a(b c)", [])
  var cursor = copy start
  expect not cursor.down(children_of, each(Int.min_value(), -1, 2, Int.max_value()))
  expect cursor == start
}

test "a cursor goes to a path from anywhere" {
  var cursor = cursor_at(sample, [0, 0])
  expect cursor.go_to([0, 0], children_of, rebuild) and cursor.focus == tree("x")
  expect cursor.go_to([2, 0], children_of, rebuild) and cursor.focus == tree("z")
  expect cursor.go_to([], children_of, rebuild) and cursor.focus == tree(sample)
  expect cursor.go_to([0, 1], children_of, rebuild) and cursor.focus == tree("y")
  expect cursor.path() == [0, 1]
}

const paths_to_nowhere: List<List<Int>> = [
  [1, 0],
  [3],
  [-1],
  [0, 0, 0],
  [Int.min_value()],
  [0, Int.max_value()],
]

test "a path that leads nowhere changes nothing, and rebuilds nothing" {
  var cursor = cursor_at(sample, [0, 0])
  if each(false, true) { cursor.replace(tree("w")) }
  before = copy cursor
  for path in paths_to_nowhere {
    expect not cursor.go_to(path, children_of, refuse) and cursor == before
  }
}

test "a jump sees earlier edits, and only rebuilds the ancestors that it climbs out of" {
  var cursor = cursor_at("r(a(b(c) d))", [0, 0]), rebuilt = List<Text>()
  cursor.insert_right(tree("x(y)"))
  expect cursor.down(children_of)
  cursor.replace(tree("z"))
  expect cursor.go_to([0, 1, 0], children_of, (node, take children) => {
    rebuild_noting(edit rebuilt, node, children)
  })

  expect cursor.focus == tree("y") and rebuilt == ["b"]
  expect cursor.tree(rebuild) == tree("r(a(b(z) x(y) d))")
}
