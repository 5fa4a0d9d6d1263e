import zipper { AtRoot, Removal, Zipper }
import ./trees {
  Locked, Tree, children_of, cursor_at, rebuild, rebuild_noting, rebuild_unlocked, tree,
}

test "a replacement shows in every ancestor" {
  var cursor = cursor_at("a(b(c d e f) g)", [0, 1])
  cursor.replace(tree("x(y)"))
  expect cursor.focus == tree("x(y)") and cursor.path() == [0, 1]
  expect cursor.tree(rebuild) == tree("a(b(c x(y) e f) g)")
  expect cursor.up(rebuild) and cursor.focus == tree("b(c x(y) e f)")
  expect cursor.up(rebuild) and cursor.focus == tree("a(b(c x(y) e f) g)")
}

test "the root can be replaced" {
  var cursor = cursor_at("a(b)", [])
  cursor.replace(tree("x"))
  expect cursor.tree(rebuild) == tree("x") and not cursor.down(children_of)
}

test "an edit is kept when the cursor wanders into another branch" {
  var cursor = cursor_at("a(b c(d(e)))", [0])
  cursor.replace(tree("x"))
  expect cursor.right() and cursor.down(children_of) and cursor.down(children_of)
  expect cursor.tree(rebuild) == tree("a(x c(d(e)))")
  cursor.to_root(rebuild)
  expect cursor.depth() == 0 and cursor.focus == tree("a(x c(d(e)))")
}

test "an edit disturbs neither the original tree nor an earlier cursor" {
  original = tree("a(b c)")
  var cursor = Zipper.new(original)
  expect cursor.down(children_of)
  var earlier = copy cursor
  cursor.replace(tree("x"))
  expect earlier.right()
  earlier.replace(tree("y"))
  expect cursor.tree(rebuild) == tree("a(x c)") and earlier.tree(rebuild) == tree("a(b y)")
  expect original == tree("a(b c)")
}

test "only the ancestors of edits are rebuilt, and each of them once" {
  var cursor = cursor_at("a(b(c d e(f)) g)", [0, 0]), rebuilt = List<Text>()
  for _ in 0..2 {
    cursor.replace(tree("x"))
    expect cursor.right()
  }

  expect cursor.down(children_of)
  cursor.to_root((node, take children) => { rebuild_noting(edit rebuilt, node, children) })

  expect rebuilt == ["b", "a"]
}

test "a rebuild that fails partway up leaves the cursor as it was" {
  var cursor = cursor_at("locked(a(b))", [0, 0])
  cursor.replace(tree("x"))
  before = copy cursor
  expect cursor.to_root(rebuild_unlocked) fails Locked { label: "locked" }
  expect cursor.tree(rebuild_unlocked) fails Locked { label: "locked" }
  expect cursor == before
}

test "siblings are inserted right beside the focus" {
  var cursor = cursor_at("a(b c d)", [1])
  for label in ["p", "q"] { cursor.insert_left(tree(label)) }
  for label in ["x", "y"] { cursor.insert_right(tree(label)) }
  expect cursor.focus == tree("c") and cursor.path() == [3]
  expect cursor.tree(rebuild) == tree("a(b p q c y x d)")
}

test "the root can't be given a sibling" {
  start = cursor_at("a(b)", [])
  var cursor = copy start
  expect cursor.insert_left(tree("x")) fails AtRoot {}
  expect cursor.insert_right(tree("x")) fails AtRoot {}
  expect cursor == start
}

test "children are added at either end, even to a leaf" {
  var cursor = cursor_at("a(b c)", [0])
  cursor.append_child(tree("y"), children_of, rebuild)
  cursor.prepend_child(tree("x"), children_of, rebuild)
  cursor.append_child(tree("z"), children_of, rebuild)
  expect cursor.focus == tree("b(x y z)") and cursor.tree(rebuild) == tree("a(b(x y z) c)")
}

test "a node that refuses a child stays as it was" {
  start = cursor_at("a(locked)", [0])
  var cursor = copy start
  expect cursor.prepend_child(tree("x"), children_of, rebuild_unlocked) fails Locked { .. }
  expect cursor.append_child(tree("x"), children_of, rebuild_unlocked) fails Locked { .. }
  expect cursor == start
}

test "a removal lands on the right, or else on the left, or else on the parent" {
  var cursor = cursor_at("a(b(c d(e) f) g)", [0, 1])
  expect cursor.remove(rebuild) == Removal { subtree: tree("d(e)"), landing: :right }
  expect cursor.focus == tree("f") and cursor.tree(rebuild) == tree("a(b(c f) g)")
  expect cursor.remove(rebuild) == Removal { subtree: tree("f"), landing: :left }
  expect cursor.focus == tree("c") and cursor.tree(rebuild) == tree("a(b(c) g)")
  expect cursor.remove(rebuild) == Removal { subtree: tree("c"), landing: :parent }
  expect cursor.focus == tree("b") and cursor.tree(rebuild) == tree("a(b g)")
}

test "the root can't be removed" {
  start = cursor_at("a(b)", [])
  var cursor = copy start
  expect cursor.remove(rebuild) fails AtRoot {}
  expect cursor == start
  expect AtRoot {}.text() == "the root of a tree can't be removed or given a sibling"
}

test "an only child stays if its parent refuses to be empty" {
  start = cursor_at("locked(a)", [0])
  var cursor = copy start
  expect cursor.remove(rebuild_unlocked) fails Locked { .. }
  expect cursor == start
}
