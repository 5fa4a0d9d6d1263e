// What it means for a cursor to be in step with `children_of`, and the moves that keep it so.
part of zipper

// Whether all that the levels say about the ancestors' children is true. That holds for every
// cursor that has always been given this `children_of`.
pub spec fn Zipper.is_in_step(self, children_of: ChildrenOf<T>) -> Bool {
  match_their_parents(@levels, @waiting_count, @focus, children_of)
    and are_truly_inherited(@levels, children_of)
}

// Whether each level has just the children that its parent has, unless that parent is waiting.
spec fn match_their_parents<T: Owned + Copy>(
  levels: [Level<T>],
  waiting_count: Int,
  focus: T,
  children_of: ChildrenOf<T>,
) -> Bool {
  every depth in 0..levels.size {
    if depth >= waiting_count {
      identical(
        children_of(levels[depth].parent),
        levels[depth].children(stored(levels, depth + 1, focus)),
      )
    }
  }
}

// Whether each level that says that its parent is inherited is right.
spec fn are_truly_inherited<T: Owned + Copy>(
  levels: [Level<T>],
  children_of: ChildrenOf<T>,
) -> Bool {
  every depth in 0..levels.size {
    if levels[depth].is_inherited {
      depth > 0 and levels[depth - 1].leads_to(levels[depth].parent, children_of)
    }
  }
}

// Whether the level's parent has this child at the cursor's place.
spec fn Level.leads_to(self, child: T, children_of: ChildrenOf<T>) -> Bool {
  children = children_of(@parent)
  @left.size < children.size and identical(children[@left.size], child)
}

// Whether this cursor is the other one, after any number of steps sideways.
spec fn Zipper.is_beside(self, other: Zipper<T>) -> Bool {
  level = @levels.last() else return identical(self, other)
  other_level = other.levels.last() else return false
  @waiting_count == other.waiting_count
    and identical(@levels[..@levels.size - 1], other.levels[..other.levels.size - 1])
    and identical(level.parent, other_level.parent)
    and level.is_inherited == other_level.is_inherited
    and identical(level.children(@focus), other_level.children(other.focus))
}

proof fn sideways_changes_nothing<T: Owned + Copy, E>(
  before: Zipper<T>,
  after: Zipper<T>,
  children_of: ChildrenOf<T>,
  rebuild: Rebuild<T, E>,
) {
  require after.is_beside(before)

  claim identical(after.whole(rebuild), before.whole(rebuild))
  claim if before.is_in_step(children_of) { after.is_in_step(children_of) }
}

// The levels that lead from this cursor's root to the focus of one whose root is this focus.
spec fn Zipper.levels_into(self, branch: Zipper<T>) -> [Level<T>] {
  top = branch.levels.first() else return @levels
  @levels + branch.levels.with_item_at(0, Level { ..top, is_inherited: @is_focus_inherited() })
}

proof fn entering_changes_nothing<T: Owned + Copy, E>(
  before: Zipper<T>,
  branch: Zipper<T>,
  after: Zipper<T>,
  children_of: ChildrenOf<T>,
  rebuild: Rebuild<T, E>,
) {
  require branch.holds_unedited(before.focus), branch.is_in_step(children_of)
  require identical(after.levels, before.levels_into(branch))
  require identical(after.focus, branch.focus), after.waiting_count == before.waiting_count

  claim identical(after.whole(rebuild), before.whole(rebuild))
  claim if before.is_in_step(children_of) { after.is_in_step(children_of) }
}
