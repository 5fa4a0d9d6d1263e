import zipper { AtRoot, Zipper }
import ./trees {
  Locked, Tree, children_of, cursor_at, preorder, rebuild, rebuild_collapsing, rebuild_noting,
  rebuild_unlocked, tree,
}

// Walks to the end, and returns the labels that it meets, starting with the focus's.
fn finish_walk(edit cursor: Zipper<Tree>) -> Text {
  var labels = copy cursor.focus.label
  while cursor.next(children_of, rebuild) { labels.add(cursor.focus.label) }
  labels
}

test "a walk visits a node before its children, and stays on the last one" {
  var cursor = Zipper.new(tree("a(b(c(d)) e(f g))"))
  expect finish_walk(edit cursor) == "abcdefg"
  at_end = copy cursor
  expect not cursor.next(children_of, rebuild) and not cursor.skip(rebuild)
  expect cursor == at_end and cursor.focus == tree("g")
}

test "an unedited walk matches plain recursion, and rebuilds nothing" (root: Tree) {
  var cursor = Zipper.new(root), visited: List<Tree> = [root]
  while cursor.next(children_of, (_, take _) => panic("nothing was edited")) {
    visited.push(cursor.focus)
  }

  expect visited == preorder(root) and cursor.tree(rebuild) == root
}

test "a skip passes over a subtree, and climbs as far as it has to" {
  var cursor = cursor_at("a(b(c(d(e))) f(g))", [0, 0, 0])
  expect cursor.skip(rebuild) and cursor.focus == tree("f(g)")
  expect not cursor.skip(rebuild) and cursor.focus == tree("f(g)")
}

test "a paused walk takes edits, and visits only the new nodes that are ahead of it" {
  var cursor = cursor_at("a(b(c) d)", [0])
  var paused = copy cursor
  cursor.replace(tree("p(q)"))
  cursor.insert_left(tree("x"))
  cursor.insert_right(tree("r(s)"))
  expect finish_walk(edit cursor) == "pqrsd" and cursor.tree(rebuild) == tree("a(x p(q) r(s) d)")
  expect finish_walk(edit paused) == "bcd"
}

test "a step whose rebuild fails partway up leaves the cursor as it was" {
  var cursor = cursor_at("a(locked(b(c)) d)", [0, 0, 0])
  cursor.replace(tree("x"))
  before = copy cursor
  expect cursor.next(children_of, rebuild_unlocked) fails Locked { .. }
  expect cursor == before
}

test "a walk that removes subtrees visits every other node once" {
  var cursor = Zipper.new(tree("a(x(y) b(c x) d(e(x)) f(g x))")), visited = "", has_more = true
  while has_more {
    visited.add(cursor.focus.label)
    has_more = if cursor.focus.label == "x" {
      cursor.remove_and_skip(rebuild)
    } else {
      cursor.next(children_of, rebuild)
    }
  }

  expect visited == "axbcxdexfgx" and cursor.focus == tree("g")
  expect cursor.tree(rebuild) == tree("a(b(c) d(e) f(g))")
}

test "a walk's removal rebuilds the ancestors that it climbs out of, innermost first" {
  var cursor = cursor_at("r(a(b(c d)) e)", [0, 0, 1]), rebuilt = List<Text>()
  expect cursor.remove_and_skip((node, take children) => {
    rebuild_noting(edit rebuilt, node, children)
  })

  expect rebuilt == ["b", "a"] and cursor.focus == tree("e")
  expect cursor.tree(rebuild) == tree("r(a(b(c)) e)")
}

test "a walk that removes its last node only rebuilds the parent that it lands on" {
  var cursor = cursor_at("r(a(b(c)))", [0, 0, 0]), rebuilt = List<Text>()
  expect not cursor.remove_and_skip((node, take children) => {
    rebuild_noting(edit rebuilt, node, children)
  })

  expect rebuilt == ["b"] and cursor.focus == tree("b")
  expect cursor.tree(rebuild) == tree("r(a(b))")
}

test "a walk can't remove the root" {
  var cursor = cursor_at("a(b)", [])
  expect cursor.remove_and_skip(rebuild) fails AtRoot {}
  expect cursor == cursor_at("a(b)", [])
}

test "a walk's removal doesn't happen if the step after it fails" {
  start = cursor_at("a(locked(b(c d)) e)", [0, 0, 1])
  var cursor = copy start
  expect cursor.remove_and_skip(rebuild_unlocked) fails Locked { .. }
  expect cursor == start
}

test "a walk keeps its place when a rebuild changes the shape of what's behind it" {
  var cursor = cursor_at("a(b(c(d) e) f g)", [0, 1])
  expect cursor.remove_and_skip(rebuild_collapsing) and cursor.focus == tree("f")
  expect cursor.next(children_of, rebuild_collapsing) and cursor.focus == tree("g")
  expect cursor.tree(rebuild_collapsing) == tree("a(c(d) f g)")
}

test "a search or a step after a removal passes over the node that it landed on" {
  var searcher = cursor_at("0(7 7 7 7 1)", []), skips = each(false, true)
  while searcher.find_next(node => node.label == "7", children_of, rebuild) {
    if skips { _ = searcher.remove_and_skip(rebuild) } else { _ = searcher.remove(rebuild) }
  }

  expect searcher.tree(rebuild) == tree("0(7 7 1)")

  var walker = cursor_at("0(1 2 3)", [0])
  _ = walker.remove(rebuild)
  expect walker.next(children_of, rebuild) and walker.focus == tree("3")
}

fn all_but_two(node: Tree) -> List<Tree> { node.children.filter(child => child.label != "2") }

test "an edit beside a child that isn't listed loses it, unless rebuild puts it back" {
  var cursor = Zipper.new(tree("0(1 2 3)"))
  expect cursor.down(all_but_two)
  cursor.replace(tree("9"))
  expect cursor.tree(rebuild) == tree("0(9 3)")

  restored = cursor.tree((node, take children) => {
    children.insert(1, node.children[1])
    rebuild(node, children)
  })

  expect restored == tree("0(9 2 3)")
}

test "a child that's listed and skipped is kept" {
  var cursor = cursor_at("0(1 2 3)", [0])
  cursor.replace(tree("9"))
  expect cursor.next(children_of, rebuild) and cursor.focus == tree("2")
  expect cursor.skip(rebuild) and cursor.focus == tree("3")
  expect cursor.tree(rebuild) == tree("0(9 2 3)")
}
