// What's ahead of a cursor, and what one step of a walk does to its levels.
part of zipper

// The subtrees that a walk has yet to visit once it's done with the focus, in order.
pub spec fn Zipper.ahead(self) -> [T] { right_of(@levels) }

spec fn right_of<T: Owned + Copy>(levels: [Level<T>]) -> [T] {
  last = levels.last() else return []
  last.right.reversed() + right_of(levels[..levels.size - 1])
}

pub spec fn Zipper.has_next_sibling(self) -> Bool {
  @levels.last() is some(last) and not last.right.is_empty()
}

// Whether this cursor is one step of a walk after the other.
spec fn Zipper.follows(self, other: Zipper<T>, children_of: ChildrenOf<T>) -> Bool {
  last = @levels.last() else return false
  fork = @levels.size - 1
  if not children_of(other.focus).is_empty() {
    return identical(@levels[..fork], other.levels)
      and last.left.is_empty()
      and identical(children_of(other.focus), [@focus] + last.right.reversed())
  }

  fork < other.levels.size
    and identical(@levels[..fork], other.levels[..fork])
    and last.left.size == other.levels[fork].left.size + 1
    and identical(other.levels[fork].right, last.right + [@focus])
    and every depth in fork + 1..other.levels.size { other.levels[depth].right.is_empty() }
}

// Whether the focus is the last node of a walk.
spec fn Zipper.is_at_end(self, children_of: ChildrenOf<T>) -> Bool {
  children_of(@focus).is_empty() and every level in @levels { level.right.is_empty() }
}

proof fn finished_levels_add_nothing<T: Owned + Copy>(levels: [Level<T>], depth: Int) {
  require 0 <= depth <= levels.size
  require every index in depth..levels.size { levels[index].right.is_empty() }

  claim identical(right_of(levels), right_of(levels[..depth]))
}
