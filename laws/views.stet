// How a cursor's focus and path, and the terms that its claims use, relate to its whole tree.
import ../zipper { ChildrenOf, Rebuild, Zipper }
import ./plain { node_at, sibling_path, subtrees_after }

// A new cursor holds the tree that it was given.
pub fn start<T: Owned + Copy, E>(
  root: T,
  children_of: ChildrenOf<T>,
  rebuild: Rebuild<T, E>,
) -> Zipper<T> {
  claim identical(result.whole(rebuild), some(root)) and result.is_in_step(children_of)

  Zipper.new(root)
}

// The focus is what the tree has at the cursor's path, and what's ahead is what follows that path.
pub fn look<T: Owned + Copy, E>(
  cursor: Zipper<T>,
  children_of: ChildrenOf<T>,
  rebuild: Rebuild<T, E>,
) -> T fails E {
  spec path = cursor.path()

  claim if succeeds and cursor.ordinary_tree(children_of, rebuild) is not none {
    identical(node_at(result, path, children_of), some(cursor.focus))
      and identical(subtrees_after(result, path, children_of), cursor.ahead())
      and cursor.has_next_sibling()
        == (path.size > 0 and node_at(result, sibling_path(path, 1), children_of) is not none)
  }

  root = cursor.tree(rebuild)
  proof if cursor.ordinary_tree(children_of, rebuild) is not none {
    zipper.cursor_matches_tree(cursor, root, children_of, rebuild)
  }

  root
}

// A jump succeeds exactly when the tree has a node at the path. `look` shows that it's the focus.
pub fn jump<T: Owned + Copy, E>(
  edit cursor: Zipper<T>,
  path: [Int],
  children_of: ChildrenOf<T>,
  rebuild: Rebuild<T, E>,
) -> Bool fails E {
  claim if (old cursor).ordinary_tree(children_of, rebuild) is some(root) {
    succeeds and result == (node_at(root, path, children_of) is not none)
  }

  proof if cursor.ordinary_tree(children_of, rebuild) is some(root) {
    zipper.paths_match_tree(cursor, root, path, children_of, rebuild)
  }

  cursor.go_to(path, children_of, rebuild)
}
