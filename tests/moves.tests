import zipper { Zipper }
import ./trees { children_of, cursor_at, rebuild, tree }

test "a cursor moves down, sideways and back up" {
  var cursor = Zipper.new(tree("a(b(c d) e)"))
  expect cursor.depth() == 0 and cursor.path() == []
  expect cursor.down(children_of) and cursor.focus == tree("b(c d)")
  expect cursor.down(children_of) and cursor.right() and cursor.focus == tree("d")
  expect cursor.depth() == 2 and cursor.path() == [0, 1]
  expect cursor.left() and cursor.focus == tree("c")
  expect cursor.up(rebuild) and cursor.right() and cursor.focus == tree("e")
  expect cursor.up(rebuild) and cursor.focus == tree("a(b(c d) e)")
}

test "going down to a child by its index keeps its siblings in order" {
  var cursor = cursor_at("a(b c d e f)", [2])
  expect cursor.focus == tree("d") and cursor.path() == [2]
  for label in ["e", "f"] { expect cursor.right() and cursor.focus.label == label }
  for label in ["e", "d", "c", "b"] { expect cursor.left() and cursor.focus.label == label }
}

test "the root has no parent and no siblings" {
  start = cursor_at("a(b)", [])
  var cursor = copy start
  expect not cursor.up(rebuild) and not cursor.left() and not cursor.right()
  expect cursor == start
}

test "an only child has no siblings, even if it has cousins, and a leaf has no children" {
  start = cursor_at("a(b(c) d(e) f(g))", [1, 0])
  var cursor = copy start
  expect not cursor.left() and not cursor.right() and not cursor.down(children_of)
  expect cursor == start
}

test "there's no child at an index that's out of range" {
  start = cursor_at("a(b c)", [])
  var cursor = copy start
  expect not cursor.down(children_of, each(Int.min_value(), -1, 2, Int.max_value()))
  expect cursor == start
}
