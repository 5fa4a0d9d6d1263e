// Which match comes next after a cursor, and how each step of a walk comes nearer to it.
part of zipper

// What a search came to, if it gave this answer and left the cursor here.
internal spec fn Zipper.outcome(self, is_found: Bool) -> Outcome<T> {
  if is_found { :found(@path(), @focus) } else { :missed }
}

// The first match after the focus, by plain recursion that goes no deeper than `limit`.
internal spec fn Zipper.next_match(
  self,
  limit: Int,
  matches: Matches<T>,
  children_of: ChildrenOf<T>,
) -> Outcome<T> {
  below = first_match(children_of(@focus), 0, limit - @levels.size, matches, children_of)
  below.under(@path()).then(match_right_of(@levels, limit, matches, children_of))
}

// As `next_match`, but the focus itself may be the match.
spec fn Zipper.match_from_focus(
  self,
  limit: Int,
  matches: Matches<T>,
  children_of: ChildrenOf<T>,
) -> Outcome<T> {
  if @levels.size > limit { return :too_deep }
  if matches(@focus) { :found(@path(), @focus) } else { @next_match(limit, matches, children_of) }
}

spec fn match_right_of<T: Owned + Copy>(
  levels: [Level<T>],
  limit: Int,
  matches: Matches<T>,
  children_of: ChildrenOf<T>,
) -> Outcome<T> {
  last = levels.last() else return :missed
  above = levels[..levels.size - 1]
  later = last.later_match(limit - above.size, matches, children_of)
  later.under(path_of(above)).then(match_right_of(above, limit, matches, children_of))
}

spec fn Level.later_match(
  self,
  height: Int,
  matches: Matches<T>,
  children_of: ChildrenOf<T>,
) -> Outcome<T> {
  first_match(@right.reversed(), @left.size + 1, height, matches, children_of)
}

proof fn finished_levels_match_nothing<T: Owned + Copy>(
  levels: [Level<T>],
  depth: Int,
  limit: Int,
  matches: Matches<T>,
  children_of: ChildrenOf<T>,
) {
  require 0 <= depth <= levels.size
  require every index in depth..levels.size { levels[index].right.is_empty() }
  decreases levels.size

  claim identical(
    match_right_of(levels, limit, matches, children_of),
    match_right_of(levels[..depth], limit, matches, children_of),
  )

  if depth < levels.size {
    finished_levels_match_nothing(levels[..levels.size - 1], depth, limit, matches, children_of)
  }
}

// A step of a walk either lands on the next match, or leaves it still to come.
internal proof fn step_nears_match<T: Owned + Copy>(
  before: Zipper<T>,
  after: Zipper<T>,
  matches: Matches<T>,
  children_of: ChildrenOf<T>,
) {
  require after.follows(before, children_of)

  claim every limit: Int {
    identical(
      before.next_match(limit, matches, children_of),
      after.match_from_focus(limit, matches, children_of),
    )
  } by {
    fork = after.levels.size - 1
    last = after.levels[fork]
    top = path_of(after.levels[..fork])
    nodes = [after.focus] + last.right.reversed()

    // Both search the new focus and its later siblings, and then what's right of its ancestors.
    prove identical(
      after.match_from_focus(limit, matches, children_of),
      first_match(nodes, last.left.size, limit - fork, matches, children_of)
        .under(top)
        .then(match_right_of(after.levels[..fork], limit, matches, children_of)),
    )
    if children_of(before.focus).is_empty() {
      finished_levels_match_nothing(before.levels, fork + 1, limit, matches, children_of)
    }
  }
}

internal proof fn no_match_after_the_end<T: Owned + Copy>(
  cursor: Zipper<T>,
  matches: Matches<T>,
  children_of: ChildrenOf<T>,
) {
  require cursor.is_at_end(children_of)

  claim every limit: Int { cursor.next_match(limit, matches, children_of) is :missed } by {
    finished_levels_match_nothing(cursor.levels, 0, limit, matches, children_of)
  }
}
