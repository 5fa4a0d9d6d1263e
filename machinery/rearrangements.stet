// How a rearrangement works out the focus's new ancestors, and tries them before anything changes.
part of zipper

// Moves the focus to a gap among the children of its ancestor at `depth`. Returns false if there's
// no such gap, or it's next to the focus.
fn Zipper.move_to_ancestor<T: Owned + Copy, E>(
  edit self,
  depth: Size,
  gap: Int,
  rebuild: Rebuild<T, E>,
) -> Bool fails E {
  require depth < @levels.size

  index = @levels[depth].left.size
  if gap < 0 or gap > @levels[depth].last_index() + 1 { return false }
  if depth == @levels.size - 1 and index <= gap <= index + 1 { return false }
  @relocate(depth, gap, [], rebuild)
  true
}

// Moves the focus to a new place under its ancestor at `fork`. If `below` is empty, that's the
// ancestor's gap at `index`. Otherwise it's in its other child at `index`, where those levels lead.
fn Zipper.relocate<T: Owned + Copy, E>(
  edit self,
  fork: Size,
  index: Int,
  take below: List<Level<T>>,
  rebuild: Rebuild<T, E>,
) fails E {
  require fork < @levels.size, 0 <= index <= @levels[fork].last_index() + 1
  require below.is_empty()
    or (index != @levels[fork].left.size and index <= @levels[fork].last_index())
  claim if fails { identical(self, old self) }
  claim if succeeds {
    identical(@focus, old @focus) and @stale == @levels.size and @whole(rebuild) is not none
  }

  claim if succeeds {
    identical(@levels[..fork], (old @levels)[..fork])
      and identical(@levels[fork].parent, old @levels[fork].parent)
      and identical(@levels[fork + 1..], below)
      and identical(
        remaining_children((old @levels)[fork..], rebuild),
        some(
          if below.is_empty() {
            @levels[fork].siblings()
          } else {
            @levels[fork].children((old @levels[fork]).children(@focus)[index])
          }
        ),
      )
  }

  claim if succeeds {
    @path() == path_after_removal((old @path())[..fork] + [index] + path_of(below), old @path())
  }

  children = @children_without_focus(fork, rebuild)

  // Taking the focus out moves its later siblings one place to the left.
  is_shifted = fork == @levels.size - 1 and index > @levels[fork].left.size
  var level =
    Level.at_gap(@levels[fork].parent, children, if is_shifted { index - 1 } else { index })
  if not below.is_empty() { _ = level.right.pop() }  // That child is the next level's parent.
  below.insert(0, level)

  // This only asks whether `rebuild` accepts the new ancestors. It may sort or collapse them, and
  // then the focus couldn't be found in what it returns, so they stay stale, as after an edit.
  _ = enclose(@levels[..fork], enclose(below, @focus, rebuild), rebuild)

  @levels.truncate(fork)
  @levels.append(below)
  @stale = @levels.size
  proof enclose_in_two(@levels, fork, @focus, rebuild)
}

// The children that the ancestor at `depth` would have if the focus were taken out of the tree.
fn Zipper.children_without_focus<T: Owned + Copy, E>(
  self,
  depth: Size,
  rebuild: Rebuild<T, E>,
) -> List<T> fails E {
  require depth < @levels.size
  claim if succeeds {
    result.size == @levels[depth].last_index() + (if depth == @levels.size - 1 { 0 } else { 1 })
  }

  claim if succeeds {
    identical(remaining_children(@levels[depth..], rebuild), some(result[..]))
  }

  if depth == @levels.size - 1 { return @levels[depth].other_children() }
  @levels[depth].around(@ancestor_without_focus(depth + 1, rebuild))
}
