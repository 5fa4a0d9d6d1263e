// The whole tree that a cursor stands for, and which of its ancestors have yet to be rebuilt.
part of zipper

// What `tree` returns, or none if it fails.
pub spec fn Zipper.whole<T: Owned + Copy, E>(self, rebuild: Rebuild<T, E>) -> T? {
  enclosed(@levels[..@waiting_count], @stored_node(@waiting_count), rebuild)
}

// Whether the cursor still holds this tree at its root, with no edits to add to it.
pub spec fn Zipper.holds_unedited(self, root: T) -> Bool {
  @waiting_count == 0 and identical(@stored_node(0), root)
}

// The ancestors of the focus as the cursor last saw them, starting with the root.
internal spec fn Zipper.ancestors(self) -> [T] { @levels.map(level => level.parent) }

// The ancestors that are waiting to be rebuilt, since there's an edit below them.
internal spec fn Zipper.waiting(self) -> [T] { @ancestors()[..@waiting_count] }

spec fn enclosed<T: Owned + Copy, E>(levels: [Level<T>], subtree: T, rebuild: Rebuild<T, E>) -> T? {
  last = levels.last() else return subtree
  parent = try rebuilt(last.parent, last.children(subtree), rebuild)
  enclosed(levels[..levels.size - 1], parent, rebuild)
}

spec fn stored<T: Owned + Copy>(levels: [Level<T>], depth: Int, focus: T) -> T {
  if 0 <= depth < levels.size { levels[depth].parent } else { focus }
}

spec fn Level.children(self, child: T) -> [T] { @left + [child] + @right.reversed() }

spec fn Level.siblings(self) -> [T] { @left + @right.reversed() }

// Rebuilding the inner levels, and then the outer ones, is the same as rebuilding them all at once.
proof fn enclose_in_two<T: Owned + Copy, E>(
  levels: [Level<T>],
  depth: Int,
  subtree: T,
  rebuild: Rebuild<T, E>,
) {
  require 0 <= depth <= levels.size

  claim identical(
    enclosed(levels, subtree, rebuild),
    if enclosed(levels[depth..], subtree, rebuild) is some(inner) {
      enclosed(levels[..depth], inner, rebuild)
    } else {
      none
    },
  )

  if depth < levels.size {
    last = levels[levels.size - 1]
    if rebuilt(last.parent, last.children(subtree), rebuild) is some(parent) {
      enclose_in_two(levels[..levels.size - 1], depth, parent, rebuild)
    }
  }
}
