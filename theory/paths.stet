// How a cursor's levels match the paths of its whole tree, which laws/plain.stet follows with no
// cursor.
part of zipper

// The cursor's whole tree, if the laws about paths apply to it. They need three things: `rebuild`
// is ordinary, the cursor is in step, and `rebuild` accepts the whole tree.
internal spec fn Zipper.ordinary_tree<T: Owned + Copy, E>(
  self,
  children_of: ChildrenOf<T>,
  rebuild: Rebuild<T, E>,
) -> T? {
  if is_ordinary(children_of, rebuild) and @is_in_step(children_of) {
    @whole(rebuild)
  } else {
    none
  }
}

// Whether the levels around a focus stand for this tree. It's `ordinary_tree` for the lemmas that
// take a cursor apart, one level at a time.
spec fn stand_for<T: Owned + Copy, E>(
  levels: [Level<T>],
  waiting_count: Int,
  focus: T,
  root: T,
  children_of: ChildrenOf<T>,
  rebuild: Rebuild<T, E>,
) -> Bool {
  0 <= waiting_count <= levels.size
    and is_ordinary(children_of, rebuild)
    and match_their_parents(levels, waiting_count, focus, children_of)
    and identical(
      enclosed(levels[..waiting_count], stored(levels, waiting_count, focus), rebuild),
      some(root),
    )
}

spec fn path_of<T: Owned + Copy>(levels: [Level<T>]) -> [Int] {
  levels.map(level => level.left.size)
}

// How many children the cursor sees for the node at a path, or none if it sees no such node.
internal spec fn Zipper.child_count_at(self, path: [Int], children_of: ChildrenOf<T>) -> Int? {
  fork = fork_depth(path, @path())
  if fork == @levels.size { return child_count(@focus, path[fork..], children_of) }
  children = @levels[fork].children(@focus)
  if fork == path.size { return children.size }
  if path[fork] < 0 or path[fork] >= children.size { return none }
  child_count(children[path[fork]], path[fork + 1..], children_of)
}

// The levels lead through the tree to the focus, and rebuilding them changes just that place.
proof fn levels_match_tree<T: Owned + Copy, E>(
  levels: [Level<T>],
  waiting_count: Int,
  focus: T,
  root: T,
  children_of: ChildrenOf<T>,
  rebuild: Rebuild<T, E>,
) {
  require stand_for(levels, waiting_count, focus, root, children_of, rebuild)
  decreases levels.size

  claim identical(node_at(root, path_of(levels), children_of), some(focus))
  claim identical(subtrees_after(root, path_of(levels), children_of), right_of(levels))
  claim if levels.last() is some(last) {
    node_at(root, parent_path(path_of(levels)), children_of) is some(parent)
      and identical(children_of(parent), last.children(focus))
      and every children: List<T> {
        identical(rebuilt(parent, children, rebuild), rebuilt(last.parent, children, rebuild))
      }
  }

  claim every subtree: T {
    identical(
      with_node_at(root, path_of(levels), subtree, children_of, rebuild),
      enclosed(levels, subtree, rebuild),
    )
  }

  if levels.last() is some(last) {
    above = levels[..levels.size - 1]
    prove parent_path(path_of(levels)) == path_of(above)
    prove every subtree: T {
      identical(last.children(focus).with_item_at(last.left.size, subtree), last.children(subtree))
    }

    if waiting_count < levels.size {
      levels_match_tree(above, waiting_count, last.parent, root, children_of, rebuild)
    } else {
      if rebuilt(last.parent, last.children(focus), rebuild) is some(parent) {
        levels_match_tree(above, above.size, parent, root, children_of, rebuild)
      }
    }
  }
}

internal proof fn cursor_matches_tree<T: Owned + Copy, E>(
  cursor: Zipper<T>,
  root: T,
  children_of: ChildrenOf<T>,
  rebuild: Rebuild<T, E>,
) {
  spec path = cursor.path()

  require identical(cursor.ordinary_tree(children_of, rebuild), some(root))

  claim identical(node_at(root, path, children_of), some(cursor.focus))
  claim identical(subtrees_after(root, path, children_of), cursor.ahead())
  claim cursor.has_next_sibling()
    == (path.size > 0 and node_at(root, sibling_path(path, 1), children_of) is not none)

  levels_match_tree(cursor.levels, cursor.waiting_count, cursor.focus, root, children_of, rebuild)
}

// Rebuilding the levels around a new focus, or a new parent, changes just that place in the tree.
internal proof fn edits_reach_tree<T: Owned + Copy, E>(
  cursor: Zipper<T>,
  root: T,
  children_of: ChildrenOf<T>,
  rebuild: Rebuild<T, E>,
) {
  spec path = cursor.path()

  require identical(cursor.ordinary_tree(children_of, rebuild), some(root))

  claim identical(node_at(root, path, children_of), some(cursor.focus))
  claim every subtree: T {
    identical(
      with_node_at(root, path, subtree, children_of, rebuild),
      enclosed(cursor.levels, subtree, rebuild),
    )
  }

  claim if cursor.levels.last() is some(last) {
    identical(children_at(root, parent_path(path), children_of), last.children(cursor.focus))
      and every children: List<T> {
        identical(
          with_children_at(root, parent_path(path), children, children_of, rebuild),
          if rebuilt(last.parent, children, rebuild) is some(parent) {
            enclosed(cursor.levels[..path.size - 1], parent, rebuild)
          } else {
            none
          },
        )
      }
  }

  levels_match_tree(cursor.levels, cursor.waiting_count, cursor.focus, root, children_of, rebuild)
  if cursor.levels.last() is some(last) {
    above = cursor.levels[..path.size - 1]
    prove parent_path(path) == path_of(above)
    if cursor.waiting_count < path.size {
      levels_match_tree(above, cursor.waiting_count, last.parent, root, children_of, rebuild)
    } else {
      if rebuilt(last.parent, last.children(cursor.focus), rebuild) is some(parent) {
        levels_match_tree(above, above.size, parent, root, children_of, rebuild)
      }
    }
  }
}

// An ancestor in the tree has its level's siblings, around the next node on the way to the focus.
proof fn ancestor_has_its_siblings<T: Owned + Copy, E>(
  levels: [Level<T>],
  waiting_count: Int,
  focus: T,
  root: T,
  depth: Int,
  children_of: ChildrenOf<T>,
  rebuild: Rebuild<T, E>,
) {
  require stand_for(levels, waiting_count, focus, root, children_of, rebuild)
  require 0 <= depth < levels.size
  decreases levels.size

  claim node_at(root, path_of(levels)[..depth], children_of) is some(ancestor)
    and node_at(root, path_of(levels)[..depth + 1], children_of) is some(child)
    and identical(children_of(ancestor), levels[depth].children(child))

  last = levels[levels.size - 1]
  above = levels[..levels.size - 1]
  if depth == above.size {
    levels_match_tree(levels, waiting_count, focus, root, children_of, rebuild)
  } else if waiting_count < levels.size {
    ancestor_has_its_siblings(above, waiting_count, last.parent, root, depth, children_of, rebuild)
  } else if rebuilt(last.parent, last.children(focus), rebuild) is some(parent) {
    ancestor_has_its_siblings(above, above.size, parent, root, depth, children_of, rebuild)
  }
}

// The cursor sees a node at just those paths where the tree has one, and as many children.
internal proof fn paths_match_tree<T: Owned + Copy, E>(
  cursor: Zipper<T>,
  root: T,
  path: [Int],
  children_of: ChildrenOf<T>,
  rebuild: Rebuild<T, E>,
) {
  require identical(cursor.ordinary_tree(children_of, rebuild), some(root))

  claim cursor.child_count_at(path, children_of) == child_count(root, path, children_of)

  fork = fork_depth(path, cursor.path())
  if fork == cursor.levels.size {
    levels_match_tree(cursor.levels, cursor.waiting_count, cursor.focus, root, children_of, rebuild)
    path_in_two(root, path, fork, children_of)
  } else {
    ancestor_has_its_siblings(
      cursor.levels, cursor.waiting_count, cursor.focus, root, fork, children_of, rebuild,
    )
    if fork < path.size { path_in_two(root, path, fork + 1, children_of) }
  }
}
