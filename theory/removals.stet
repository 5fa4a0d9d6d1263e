// The tree without the focus, which a removal leaves and a rearrangement mustn't disturb.
part of zipper

// What `tree` would return if the focus were taken out, or none if it would fail.
internal spec fn Zipper.without_focus<T: Owned + Copy, E>(self, rebuild: Rebuild<T, E>) -> T? {
  last = try @levels.last()
  parent = try rebuilt(last.parent, last.left + last.right.reversed(), rebuild)
  enclosed(@levels[..@levels.size - 1], parent, rebuild)
}

// The children that the first level's parent would have if the focus were taken out.
spec fn remaining_children<T: Owned + Copy, E>(levels: [Level<T>], rebuild: Rebuild<T, E>) -> [T]? {
  last = try levels.last()
  if levels.size == 1 { return last.siblings() }
  parent = try rebuilt(last.parent, last.siblings(), rebuild)
  levels[0].children(try enclosed(levels[1..levels.size - 1], parent, rebuild))
}

// Taking out the focus can be done below any one of its ancestors, and then above it.
proof fn remove_in_two<T: Owned + Copy, E>(cursor: Zipper<T>, depth: Int, rebuild: Rebuild<T, E>) {
  require 0 <= depth < cursor.levels.size

  claim identical(
    cursor.without_focus(rebuild),
    if remaining_children(cursor.levels[depth..], rebuild) is some(children)
        and rebuilt(cursor.levels[depth].parent, children, rebuild) is some(ancestor) {
      enclosed(cursor.levels[..depth], ancestor, rebuild)
    } else {
      none
    },
  )

  last = cursor.levels.size - 1
  if depth < last
      and rebuilt(cursor.levels[last].parent, cursor.levels[last].siblings(), rebuild)
        is some(parent) {
    enclose_in_two(cursor.levels[..last], depth + 1, parent, rebuild)
  }
}

// Whether this cursor has the levels of another down to `fork`, where the other's focus has been
// taken out, and from there just leads down to a gap.
spec fn Zipper.forks_from<T: Owned + Copy, E>(
  self,
  other: Zipper<T>,
  fork: Int,
  children_of: ChildrenOf<T>,
  rebuild: Rebuild<T, E>,
) -> Bool {
  if fork < 0 or fork >= min(@levels.size, other.levels.size) { return false }
  children = remaining_children(other.levels[fork..], rebuild) else return false
  last = @levels.size - 1
  identical(@levels[..fork], other.levels[..fork])
    and identical(@levels[fork].parent, other.levels[fork].parent)
    and if fork == last {
      identical(children, @levels[last].siblings())
    } else {
      identical(children, @levels[fork].children(@levels[fork + 1].parent))
        and match_their_parents(@levels[fork + 1..last], 0, @levels[last].parent, children_of)
        and identical(children_of(@levels[last].parent), @levels[last].siblings())
    }
}

proof fn twins_enclose_alike<T: Owned + Copy, E>(
  levels: [Level<T>],
  subtree: T,
  children_of: ChildrenOf<T>,
  rebuild: Rebuild<T, E>,
  lenient: Rebuild<T, E>,
) {
  require is_lenient_twin(lenient, children_of, rebuild)
  decreases levels.size

  claim if enclosed(levels, subtree, rebuild) is some(root) {
    identical(enclosed(levels, subtree, lenient), some(root))
  }

  claim if match_their_parents(levels, 0, subtree, children_of) {
    identical(enclosed(levels, subtree, lenient), some(stored(levels, 0, subtree)))
  }

  if levels.last() is some(last)
      and rebuilt(last.parent, last.children(subtree), lenient) is some(parent) {
    twins_enclose_alike(levels[..levels.size - 1], parent, children_of, rebuild, lenient)
  }
}

// A cursor and one that forks from it have the same tree, apart from their focuses.
internal proof fn forking_keeps_the_rest<T: Owned + Copy, E>(
  before: Zipper<T>,
  after: Zipper<T>,
  fork: Int,
  children_of: ChildrenOf<T>,
  rebuild: Rebuild<T, E>,
  lenient: Rebuild<T, E>,
) {
  require is_lenient_twin(lenient, children_of, rebuild)
  require after.forks_from(before, fork, children_of, rebuild)

  claim identical(after.without_focus(lenient), before.without_focus(lenient))

  remove_in_two(before, fork, lenient)
  remove_in_two(after, fork, lenient)

  old_last = before.levels.size - 1
  if fork < old_last
      and rebuilt(before.levels[old_last].parent, before.levels[old_last].siblings(), rebuild)
        is some(parent) {
    twins_enclose_alike(before.levels[fork + 1..old_last], parent, children_of, rebuild, lenient)
  }

  new_last = after.levels.size - 1
  if fork < new_last {
    twins_enclose_alike(
      after.levels[fork + 1..new_last],
      after.levels[new_last].parent,
      children_of,
      rebuild,
      lenient,
    )
  }
}
