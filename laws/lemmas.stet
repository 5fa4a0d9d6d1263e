// The lemmas that need to see inside the cursor.
part of zipper

proof fn finished_levels_add_nothing<T: Owned + Copy>(levels: [Level<T>], depth: Int) {
  require 0 <= depth <= levels.size
  require every index in depth..levels.size { levels[index].right.is_empty() }

  claim identical(right_of(levels), right_of(levels[..depth]))
}

// Rebuilding the inner levels, and then the outer ones, is the same as rebuilding them all at once.
proof fn enclose_in_two<T: Owned + Copy, E>(
  levels: [Level<T>],
  depth: Int,
  subtree: T,
  rebuild: Rebuild<T, E>,
) {
  require 0 <= depth <= levels.size

  claim identical(
    enclosed(levels, subtree, rebuild),
    if enclosed(levels[depth..], subtree, rebuild) is some(inner) {
      enclosed(levels[..depth], inner, rebuild)
    } else {
      none
    },
  )

  if depth < levels.size {
    last = levels[levels.size - 1]
    if rebuilt(last.parent, last.children(subtree), rebuild) is some(parent) {
      enclose_in_two(levels[..levels.size - 1], depth, parent, rebuild)
    }
  }
}

spec fn path_of<T: Owned + Copy>(levels: [Level<T>]) -> [Int] {
  levels.map(level => level.left.size)
}

// The levels lead through the tree to the focus, and rebuilding them changes just that place.
proof fn levels_match_tree<T: Owned + Copy, E>(
  levels: [Level<T>],
  stale: Int,
  focus: T,
  root: T,
  children_of: ChildrenOf<T>,
  rebuild: Rebuild<T, E>,
) {
  require 0 <= stale <= levels.size, is_lawful(children_of, rebuild)
  require are_in_step(levels, stale, focus, children_of)
  require identical(enclosed(levels[..stale], stored(levels, stale, focus), rebuild), some(root))
  decreases levels.size

  claim identical(node_at(root, path_of(levels), children_of), some(focus))
  claim identical(subtrees_after(root, path_of(levels), children_of), right_of(levels))
  claim if levels.last() is some(last) {
    node_at(root, parent_path(path_of(levels)), children_of) is some(parent)
      and identical(children_of(parent), last.children(focus))
      and every children: List<T> {
        identical(rebuilt(parent, children, rebuild), rebuilt(last.parent, children, rebuild))
      }
  }

  claim every subtree: T {
    identical(
      with_node_at(root, path_of(levels), subtree, children_of, rebuild),
      enclosed(levels, subtree, rebuild),
    )
  }

  if levels.last() is some(last) {
    above = levels[..levels.size - 1]
    prove parent_path(path_of(levels)) == path_of(above)
    prove every subtree: T {
      identical(last.children(focus).with_item_at(last.left.size, subtree), last.children(subtree))
    }

    if stale < levels.size {
      levels_match_tree(above, stale, last.parent, root, children_of, rebuild)
    } else {
      if rebuilt(last.parent, last.children(focus), rebuild) is some(parent) {
        levels_match_tree(above, above.size, parent, root, children_of, rebuild)
      }
    }
  }
}

internal proof fn cursor_matches_tree<T: Owned + Copy, E>(
  cursor: Zipper<T>,
  root: T,
  children_of: ChildrenOf<T>,
  rebuild: Rebuild<T, E>,
) {
  spec path = cursor.path()

  require is_lawful(children_of, rebuild), cursor.is_in_step(children_of)
  require identical(cursor.whole(rebuild), some(root))

  claim identical(node_at(root, path, children_of), some(cursor.focus))
  claim identical(subtrees_after(root, path, children_of), cursor.ahead())
  claim cursor.has_next_sibling()
    == (path.size > 0 and node_at(root, sibling_path(path, 1), children_of) is not none)

  levels_match_tree(cursor.levels, cursor.stale, cursor.focus, root, children_of, rebuild)
}

// Rebuilding the levels around a new focus, or a new parent, changes just that place in the tree.
internal proof fn edits_reach_tree<T: Owned + Copy, E>(
  cursor: Zipper<T>,
  root: T,
  children_of: ChildrenOf<T>,
  rebuild: Rebuild<T, E>,
) {
  spec path = cursor.path()

  require is_lawful(children_of, rebuild), cursor.is_in_step(children_of)
  require identical(cursor.whole(rebuild), some(root))

  claim identical(node_at(root, path, children_of), some(cursor.focus))
  claim every subtree: T {
    identical(
      with_node_at(root, path, subtree, children_of, rebuild),
      enclosed(cursor.levels, subtree, rebuild),
    )
  }

  claim if cursor.levels.last() is some(last) {
    identical(children_at(root, parent_path(path), children_of), last.children(cursor.focus))
      and every children: List<T> {
        identical(
          with_children_at(root, parent_path(path), children, children_of, rebuild),
          if rebuilt(last.parent, children, rebuild) is some(parent) {
            enclosed(cursor.levels[..path.size - 1], parent, rebuild)
          } else {
            none
          },
        )
      }
  }

  levels_match_tree(cursor.levels, cursor.stale, cursor.focus, root, children_of, rebuild)
  if cursor.levels.last() is some(last) {
    above = cursor.levels[..path.size - 1]
    prove parent_path(path) == path_of(above)
    if cursor.stale < path.size {
      levels_match_tree(above, cursor.stale, last.parent, root, children_of, rebuild)
    } else {
      if rebuilt(last.parent, last.children(cursor.focus), rebuild) is some(parent) {
        levels_match_tree(above, above.size, parent, root, children_of, rebuild)
      }
    }
  }
}

// An ancestor in the tree has its level's siblings, around the next node on the way to the focus.
proof fn level_matches_tree<T: Owned + Copy, E>(
  levels: [Level<T>],
  stale: Int,
  focus: T,
  root: T,
  depth: Int,
  children_of: ChildrenOf<T>,
  rebuild: Rebuild<T, E>,
) {
  require 0 <= stale <= levels.size, 0 <= depth < levels.size, is_lawful(children_of, rebuild)
  require are_in_step(levels, stale, focus, children_of)
  require identical(enclosed(levels[..stale], stored(levels, stale, focus), rebuild), some(root))
  decreases levels.size

  claim node_at(root, path_of(levels)[..depth], children_of) is some(ancestor)
    and node_at(root, path_of(levels)[..depth + 1], children_of) is some(child)
    and identical(children_of(ancestor), levels[depth].children(child))

  last = levels[levels.size - 1]
  above = levels[..levels.size - 1]
  if depth == above.size {
    levels_match_tree(levels, stale, focus, root, children_of, rebuild)
  } else if stale < levels.size {
    level_matches_tree(above, stale, last.parent, root, depth, children_of, rebuild)
  } else if rebuilt(last.parent, last.children(focus), rebuild) is some(parent) {
    level_matches_tree(above, above.size, parent, root, depth, children_of, rebuild)
  }
}

// The cursor sees a node at just those paths where the tree has one, and as many children.
internal proof fn paths_match_tree<T: Owned + Copy, E>(
  cursor: Zipper<T>,
  root: T,
  path: [Int],
  children_of: ChildrenOf<T>,
  rebuild: Rebuild<T, E>,
) {
  require is_lawful(children_of, rebuild), cursor.is_in_step(children_of)
  require identical(cursor.whole(rebuild), some(root))

  claim cursor.child_count_at(path, children_of) == child_count(root, path, children_of)

  fork = fork_depth(path, cursor.path())
  if fork == cursor.levels.size {
    levels_match_tree(cursor.levels, cursor.stale, cursor.focus, root, children_of, rebuild)
    path_in_two(root, path, fork, children_of)
  } else {
    level_matches_tree(cursor.levels, cursor.stale, cursor.focus, root, fork, children_of, rebuild)
    if fork < path.size { path_in_two(root, path, fork + 1, children_of) }
  }
}

proof fn sideways_changes_nothing<T: Owned + Copy, E>(
  before: Zipper<T>,
  after: Zipper<T>,
  children_of: ChildrenOf<T>,
  rebuild: Rebuild<T, E>,
) {
  require after.is_beside(before)

  claim identical(after.whole(rebuild), before.whole(rebuild))
  claim if before.is_in_step(children_of) { after.is_in_step(children_of) }
}

proof fn entering_changes_nothing<T: Owned + Copy, E>(
  before: Zipper<T>,
  branch: Zipper<T>,
  after: Zipper<T>,
  children_of: ChildrenOf<T>,
  rebuild: Rebuild<T, E>,
) {
  require branch.holds_unedited(before.focus), branch.is_in_step(children_of)
  require identical(after.levels, before.levels_into(branch))
  require identical(after.focus, branch.focus), after.stale == before.stale

  claim identical(after.whole(rebuild), before.whole(rebuild))
  claim if before.is_in_step(children_of) { after.is_in_step(children_of) }
}

// The marks make no difference to the tree, or to what's ahead.
internal proof fn like_cursors_agree<T: Owned + Copy, E>(
  a: Zipper<T>,
  b: Zipper<T>,
  rebuild: Rebuild<T, E>,
) {
  require a.is_like(b)

  claim identical(a.whole(rebuild), b.whole(rebuild)) and identical(a.ahead(), b.ahead())

  like_levels_agree(a.levels[..a.stale], b.levels[..b.stale], a.stored_node(a.stale), rebuild)
  like_levels_agree(a.levels, b.levels, a.focus, rebuild)
}

proof fn like_levels_agree<T: Owned + Copy, E>(
  a: [Level<T>],
  b: [Level<T>],
  subtree: T,
  rebuild: Rebuild<T, E>,
) {
  require a.size == b.size, every depth in 0..a.size { a[depth].is_like(b[depth]) }
  decreases a.size

  claim identical(enclosed(a, subtree, rebuild), enclosed(b, subtree, rebuild))
  claim identical(right_of(a), right_of(b))

  if a.last() is some(last) {
    parent = rebuilt(last.parent, last.children(subtree), rebuild) else subtree
    like_levels_agree(a[..a.size - 1], b[..b.size - 1], parent, rebuild)
  }
}

proof fn twins_enclose_alike<T: Owned + Copy, E>(
  levels: [Level<T>],
  subtree: T,
  children_of: ChildrenOf<T>,
  rebuild: Rebuild<T, E>,
  lenient: Rebuild<T, E>,
) {
  require is_lenient_twin(lenient, children_of, rebuild)
  decreases levels.size

  claim if enclosed(levels, subtree, rebuild) is some(root) {
    identical(enclosed(levels, subtree, lenient), some(root))
  }

  claim if are_in_step(levels, 0, subtree, children_of) {
    identical(enclosed(levels, subtree, lenient), some(stored(levels, 0, subtree)))
  }

  if levels.last() is some(last)
      and rebuilt(last.parent, last.children(subtree), lenient) is some(parent) {
    twins_enclose_alike(levels[..levels.size - 1], parent, children_of, rebuild, lenient)
  }
}

// Taking out the focus can be done below any one of its ancestors, and then above it.
proof fn remove_in_two<T: Owned + Copy, E>(cursor: Zipper<T>, depth: Int, rebuild: Rebuild<T, E>) {
  require 0 <= depth < cursor.levels.size

  claim identical(
    cursor.without_focus(rebuild),
    if remaining_children(cursor.levels[depth..], rebuild) is some(children)
        and rebuilt(cursor.levels[depth].parent, children, rebuild) is some(ancestor) {
      enclosed(cursor.levels[..depth], ancestor, rebuild)
    } else {
      none
    },
  )

  last = cursor.levels.size - 1
  if depth < last
      and rebuilt(cursor.levels[last].parent, cursor.levels[last].siblings(), rebuild)
        is some(parent) {
    enclose_in_two(cursor.levels[..last], depth + 1, parent, rebuild)
  }
}

// A cursor and one that forks from it have the same tree, apart from their focuses.
internal proof fn forking_keeps_the_rest<T: Owned + Copy, E>(
  before: Zipper<T>,
  after: Zipper<T>,
  fork: Int,
  children_of: ChildrenOf<T>,
  rebuild: Rebuild<T, E>,
  lenient: Rebuild<T, E>,
) {
  require is_lenient_twin(lenient, children_of, rebuild)
  require after.forks_from(before, fork, children_of, rebuild)

  claim identical(after.without_focus(lenient), before.without_focus(lenient))

  remove_in_two(before, fork, lenient)
  remove_in_two(after, fork, lenient)

  old_last = before.levels.size - 1
  if fork < old_last
      and rebuilt(before.levels[old_last].parent, before.levels[old_last].siblings(), rebuild)
        is some(parent) {
    twins_enclose_alike(before.levels[fork + 1..old_last], parent, children_of, rebuild, lenient)
  }

  new_last = after.levels.size - 1
  if fork < new_last {
    twins_enclose_alike(
      after.levels[fork + 1..new_last],
      after.levels[new_last].parent,
      children_of,
      rebuild,
      lenient,
    )
  }
}

// Whether this cursor is one step of a walk after the other.
spec fn Zipper.follows(self, other: Zipper<T>, children_of: ChildrenOf<T>) -> Bool {
  last = @levels.last() else return false
  fork = @levels.size - 1
  if not children_of(other.focus).is_empty() {
    return identical(@levels[..fork], other.levels)
      and last.left.is_empty()
      and identical(children_of(other.focus), [@focus] + last.right.reversed())
  }

  fork < other.levels.size
    and identical(@levels[..fork], other.levels[..fork])
    and last.left.size == other.levels[fork].left.size + 1
    and identical(other.levels[fork].right, last.right + [@focus])
    and every depth in fork + 1..other.levels.size { other.levels[depth].right.is_empty() }
}

// Whether the focus is the last node of a walk.
spec fn Zipper.is_at_end(self, children_of: ChildrenOf<T>) -> Bool {
  children_of(@focus).is_empty() and every level in @levels { level.right.is_empty() }
}

// As `next_match`, but the focus itself may be the match.
spec fn Zipper.match_from_focus(
  self,
  limit: Int,
  matches: Matches<T>,
  children_of: ChildrenOf<T>,
) -> Outcome<T> {
  if @levels.size > limit { return :too_deep }
  if matches(@focus) { :found(@path(), @focus) } else { @next_match(limit, matches, children_of) }
}

proof fn finished_levels_match_nothing<T: Owned + Copy>(
  levels: [Level<T>],
  depth: Int,
  limit: Int,
  matches: Matches<T>,
  children_of: ChildrenOf<T>,
) {
  require 0 <= depth <= levels.size
  require every index in depth..levels.size { levels[index].right.is_empty() }
  decreases levels.size

  claim identical(
    match_right_of(levels, limit, matches, children_of),
    match_right_of(levels[..depth], limit, matches, children_of),
  )

  if depth < levels.size {
    finished_levels_match_nothing(levels[..levels.size - 1], depth, limit, matches, children_of)
  }
}

// A step of a walk either lands on the next match, or leaves it still to come.
internal proof fn step_nears_match<T: Owned + Copy>(
  before: Zipper<T>,
  after: Zipper<T>,
  matches: Matches<T>,
  children_of: ChildrenOf<T>,
) {
  require after.follows(before, children_of)

  claim every limit: Int {
    identical(
      before.next_match(limit, matches, children_of),
      after.match_from_focus(limit, matches, children_of),
    )
  } by {
    fork = after.levels.size - 1
    last = after.levels[fork]
    top = path_of(after.levels[..fork])
    nodes = [after.focus] + last.right.reversed()

    // Both search the new focus and its later siblings, and then what's right of its ancestors.
    prove identical(
      after.match_from_focus(limit, matches, children_of),
      first_match(nodes, last.left.size, limit - fork, matches, children_of)
        .under(top)
        .then(match_right_of(after.levels[..fork], limit, matches, children_of)),
    )
    if children_of(before.focus).is_empty() {
      finished_levels_match_nothing(before.levels, fork + 1, limit, matches, children_of)
    }
  }
}

internal proof fn no_match_after_the_end<T: Owned + Copy>(
  cursor: Zipper<T>,
  matches: Matches<T>,
  children_of: ChildrenOf<T>,
) {
  require cursor.is_at_end(children_of)

  claim every limit: Int { cursor.next_match(limit, matches, children_of) is :missed } by {
    finished_levels_match_nothing(cursor.levels, 0, limit, matches, children_of)
  }
}
