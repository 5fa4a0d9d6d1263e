import zipper { Zipper }
import ./model/quirks { Quirk, rebuild_with }
import ./model/steps { preludes, subtree_for, take_step }
import ./trees {
  Locked, TestTree, Tree, binary_sample, children_of, cursor_at, deep_sample, paths_in, preorder,
  rebuild, rebuild_noting, rebuild_unlocked, refuse, sample, tree,
}

fn find(edit cursor: Zipper<Tree>, label: Str) -> Bool {
  cursor.find_next(node => node.label == label, children_of, rebuild)
}

test "a search lands on its match, and leaves the tree as it was" {
  var cursor = cursor_at(sample, [])
  expect find(edit cursor, "z") and cursor.path() == [2, 0]
  expect cursor.tree(rebuild) == tree(sample)
}

test "searching again gives the next match, and doesn't wrap round" {
  var cursor = cursor_at("r(x(x y) b(x) x)", [])
  paths: List<List<Int>> = [[0], [0, 0], [1, 0], [2]]
  for path in paths { expect find(edit cursor, "x") and cursor.path() == path }
  expect not find(edit cursor, "x")
}

test "a search asks only about the nodes after the focus, up to its match" {
  var cursor = cursor_at(sample, [0, 1]), asked = ""
  is_found = cursor.find_next(node => {
    asked.add(node.label)
    not node.children.is_empty()
  }, children_of, rebuild)

  expect is_found and cursor.focus.label == "c" and cursor.path() == [2]
  expect asked == "bc"
}

test "searches that accept any node make a walk" {
  var cursor = cursor_at(sample, [])
  for label in ["a", "x", "y", "b", "c", "z"] {
    expect cursor.find_next(_ => true, children_of, rebuild) and cursor.focus.label == label
  }
}

test "a search sees what was added after the focus, and not before it" {
  var cursor = cursor_at(sample, [0, 0])
  cursor.insert_left(tree("q"))
  cursor.insert_right(tree("p(q)"))
  expect find(edit cursor, "q") and cursor.path() == [0, 2, 0]
  expect cursor.tree(rebuild) == tree("r(a(q x p(q) y) b c(z))")
}

test "a search goes into a replacement, and keeps it on the way out" {
  var cursor = cursor_at(sample, [0, 0])
  cursor.replace(tree("w(v)"))
  expect find(edit cursor, "v") and cursor.path() == [0, 0, 0]
  expect find(edit cursor, "z") and cursor.path() == [2, 0]
  expect cursor.tree(rebuild) == tree("r(a(w(v) y) b c(z))")
}

test "a search with no match asks about every later node, in order" (root: Tree) {
  var cursor = Zipper.new(root), asked = List<Tree>()
  is_found = cursor.find_next(node => {
    asked.push(node)
    false
  }, children_of, refuse)

  expect not is_found and asked == preorder(root)[1..]
}

test "a search with no match changes nothing and rebuilds nothing" {
  var cursor = cursor_at(sample, [0, 0])
  cursor.replace(tree("w(v)"))
  before = copy cursor
  expect not cursor.find_next(node => node.label == "w", children_of, refuse)
  expect cursor == before
}

test "a search whose rebuild fails on the way to its match leaves the cursor as it was" {
  var cursor = cursor_at("r(locked(a(x y) b) c(z))", [0, 0, 0])
  cursor.replace(tree("w(v)"))
  before = copy cursor
  expect cursor.find_next(node => node.label == "z", children_of, rebuild_unlocked) fails Locked {
    label: "locked",
  }

  expect cursor == before

  // A match that's inside the refused node doesn't need it.
  expect cursor.find_next(node => node.label == "b", children_of, rebuild_unlocked)
}

test "a search goes back into an edit that a jump left, and rebuilds nothing more" {
  var cursor = cursor_at(sample, [2, 0]), rebuilt = List<Text>()
  cursor.replace(tree("w"))
  expect cursor.go_to([0, 1], children_of, (node, take children) => {
    rebuild_noting(edit rebuilt, node, children)
  })

  expect cursor.focus == tree("y") and rebuilt == ["c"]
  expect cursor.find_next(node => node.label == "w", children_of, refuse)
  expect cursor.path() == [2, 0] and cursor.tree(rebuild) == tree("r(a(x y) b c(w))")
}

test "a search gives the cursor or the failure that a walk to its match would" {
  quirk = each(Quirk.all)
  root = tree(each(deep_sample, binary_sample))
  for start in paths_in(root) {
    for prelude in preludes {
      var paused = Zipper.new(root)
      for index in start { expect paused.down(Tree.child_list, index) }
      for number, step in prelude {
        _ = take_step(edit paused, root, step, subtree_for(number), Tree.with_children)
      }

      var guide = copy paused
      while guide.next(Tree.child_list, Tree.with_children) {
        compare_with_walk(paused, guide.focus, (node, take children) => {
          rebuild_with(quirk, node, children)
        })
      }
    }
  }
}

// Goes from `paused` to a later node, both by a search and step by step.
fn compare_with_walk(
  paused: Zipper<Tree>,
  wanted: Tree,
  remake: fn(Tree, take List<Tree>) -> Tree fails Locked,
) {
  var searcher = copy paused, walker = copy paused
  while walker.focus != wanted {
    has_moved = walker.next(Tree.child_list, remake) catch refusal {
      _ = searcher.find_next(node => node == wanted, Tree.child_list, remake) catch failure {
        expect failure == refusal and searcher == paused
        return
      }

      panic("the search left a node that rebuild refuses")
    }

    expect has_moved
  }

  expect searcher.find_next(node => node == wanted, Tree.child_list, remake)
  expect searcher == walker
}
