// How a rearrangement works out the focus's new ancestors, and tries them before anything changes.
part of zipper

// Moves the focus to a gap among the children of its ancestor at `depth`. Returns false if there's
// no such gap, or it's next to the focus.
fn Zipper.move_to_ancestor<T: Owned + Copy, E>(
  edit self,
  depth: Size,
  gap: Int,
  rebuild: Rebuild<T, E>,
) -> Bool fails E {
  require depth < @levels.size
  claim if fails or not result { identical(self, old self) }
  claim if succeeds and result {
    identical(@levels[..depth], (old @levels)[..depth])
      and @levels.size == depth + 1
      and identical(@levels[depth].parent, old @levels[depth].parent)
      and identical(
        remaining_children((old @levels)[depth..], rebuild),
        some(@levels[depth].siblings()),
      )
  }

  claim if succeeds and result {
    @path() == path_after_removal((old @path())[..depth] + [gap], old @path())
  }

  index = @levels[depth].left.size
  if gap < 0 or gap > @levels[depth].last_index() + 1 { return false }
  if depth == @levels.size - 1 and index <= gap <= index + 1 { return false }

  children = @children_without_focus(depth, rebuild)
  level = Level.at_gap(@levels[depth].parent, children, @index_without_focus(depth, gap))
  @relocate(depth, [level], rebuild)
  true
}

// Moves the focus into another child of its ancestor at `fork`. `below` leads from that child,
// which is at `index`, down to the gap that the focus goes in.
fn Zipper.move_into_child<T: Owned + Copy, E>(
  edit self,
  fork: Size,
  index: Int,
  take below: List<Level<T>>,
  rebuild: Rebuild<T, E>,
) fails E {
  require fork < @levels.size
  require 0 <= index <= @levels[fork].last_index(), index != @levels[fork].left.size
  claim if fails { identical(self, old self) }
  claim if succeeds {
    identical(@levels[..fork], (old @levels)[..fork])
      and identical(@levels[fork].parent, old @levels[fork].parent)
      and identical(@levels[fork + 1..], below)
      and identical(
        remaining_children((old @levels)[fork..], rebuild),
        some(@levels[fork].children((old @levels[fork]).children(@focus)[index])),
      )
  }

  claim if succeeds {
    @path() == path_after_removal((old @path())[..fork] + [index] + path_of(below), old @path())
  }

  children = @children_without_focus(fork, rebuild)
  level = Level.at_child(@levels[fork].parent, children, @index_without_focus(fork, index))
  below.insert(0, level)
  @relocate(fork, below, rebuild)
}

// Gives the focus these levels in place of its own from `fork` down, if `rebuild` accepts the tree.
fn Zipper.relocate<T: Owned + Copy, E>(
  edit self,
  fork: Size,
  take levels: List<Level<T>>,
  rebuild: Rebuild<T, E>,
) fails E {
  require fork < @levels.size
  claim if fails { identical(self, old self) }
  claim if succeeds {
    identical(@focus, old @focus) and @waiting_count == @levels.size and @whole(rebuild) is not none
  }

  claim if succeeds { identical(@levels, (old @levels)[..fork] + levels) }

  // This only asks whether `rebuild` accepts the new ancestors. It may sort or collapse them, and
  // then the focus couldn't be found in what it returns, so they stay waiting, as after an edit.
  _ = enclose(@levels[..fork], enclose(levels, @focus, rebuild), rebuild)

  @levels.truncate(fork)
  @levels.append(levels)
  @waiting_count = @levels.size
  proof enclose_in_two(@levels, fork, @focus, rebuild)
}

// The children that the ancestor at `depth` would have if the focus were taken out of the tree.
fn Zipper.children_without_focus<T: Owned + Copy, E>(
  self,
  depth: Size,
  rebuild: Rebuild<T, E>,
) -> List<T> fails E {
  require depth < @levels.size
  claim if succeeds {
    result.size == @levels[depth].last_index() + (if depth == @levels.size - 1 { 0 } else { 1 })
  }

  claim if succeeds {
    identical(remaining_children(@levels[depth..], rebuild), some(result[..]))
  }

  if depth == @levels.size - 1 { return @levels[depth].other_children() }
  @levels[depth].around(@ancestor_without_focus(depth + 1, rebuild))
}

// Where a gap or a child of the ancestor at `depth` would be if the focus were taken out of the
// tree, which moves its later siblings one place to the left.
inline fn Zipper.index_without_focus(self, depth: Size, index: Int) -> Int {
  require depth < @levels.size

  if depth == @levels.size - 1 and index > @levels[depth].left.size { index - 1 } else { index }
}
