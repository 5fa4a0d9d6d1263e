// Which cursors `==` should call equal, and what such cursors have in common.
part of zipper

// Whether two cursors are the same in all but `is_inherited`, which only `==` reads.
internal spec fn Zipper.is_like(self, other: Zipper<T>) -> Bool {
  identical(@focus, other.focus)
    and @waiting_count == other.waiting_count
    and @levels.size == other.levels.size
    and every depth in 0..@levels.size { @levels[depth].is_like(other.levels[depth]) }
}

spec fn Level.is_like(self, other: Level<T>) -> Bool {
  identical(@parent, other.parent)
    and identical(@left, other.left)
    and identical(@right, other.right)
}

// `is_inherited` makes no difference to the tree, or to what's ahead.
internal proof fn like_cursors_agree<T: Owned + Copy, E>(
  a: Zipper<T>,
  b: Zipper<T>,
  rebuild: Rebuild<T, E>,
) {
  require a.is_like(b)

  claim identical(a.whole(rebuild), b.whole(rebuild)) and identical(a.ahead(), b.ahead())

  like_levels_agree(
    a.levels[..a.waiting_count],
    b.levels[..b.waiting_count],
    a.stored_node(a.waiting_count),
    rebuild,
  )
  like_levels_agree(a.levels, b.levels, a.focus, rebuild)
}

proof fn like_levels_agree<T: Owned + Copy, E>(
  a: [Level<T>],
  b: [Level<T>],
  subtree: T,
  rebuild: Rebuild<T, E>,
) {
  require a.size == b.size, every depth in 0..a.size { a[depth].is_like(b[depth]) }
  decreases a.size

  claim identical(enclosed(a, subtree, rebuild), enclosed(b, subtree, rebuild))
  claim identical(right_of(a), right_of(b))

  if a.last() is some(last) {
    parent = rebuilt(last.parent, last.children(subtree), rebuild) else subtree
    like_levels_agree(a[..a.size - 1], b[..b.size - 1], parent, rebuild)
  }
}
