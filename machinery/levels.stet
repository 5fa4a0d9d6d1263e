// How the cursor holds the way back to the root, and rebuilds the ancestors on it.
part of zipper

// An ancestor, and its children on either side of the one that leads to the focus. Both lists end
// with the nearest sibling, so a step sideways takes constant time.
type Level<T: Owned + Copy> {
  parent: T,
  left: List<T>,
  right: List<T>,
  // Whether `parent` is known to be inherited: to be the child that the level above's parent has at
  // this place. It only saves `==` work, so false is always safe.
  is_inherited: Bool = false,
}

// Returns the level for a new child that goes in a gap among these children.
fn Level.at_gap(take parent: T, take children: List<T>, gap: Int) -> Level<T> {
  require 0 <= gap <= children.size

  right = split_off_right(edit children, gap)
  Level { parent, left: children, right }
}

// Returns the level for the child at `index`, which it leaves out.
fn Level.at_child(take parent: T, take children: List<T>, index: Int) -> Level<T> {
  require 0 <= index < children.size

  right = split_off_right(edit children, index + 1)
  children.truncate(index)
  Level { parent, left: children, right }
}

// Removes the children after a gap, and returns them as a level keeps them, with the nearest last.
inline fn split_off_right<T: Owned>(edit children: List<T>, gap: Int) -> List<T> {
  require 0 <= gap <= children.size

  var right = children.split_off(gap)
  right.reverse()
  right
}

// The index of the parent's last child.
fn Level.last_index(self) -> Int { @left.size + @right.size }

// All of the level's children from left to right, with `child` between the siblings.
fn Level.around(self, take child: T) -> List<T> {
  claim result.size == @left.size + 1 + @right.size

  var children = copy @left
  children.push(child)
  children.append(@right.reversed())
  children
}

// The level's children from left to right, apart from the one that leads to the focus.
inline fn Level.other_children(self) -> List<T> {
  // `remove_and_skip` only asks when there's none on the right, and is quicker with a plain copy.
  if @right.is_empty() { @left } else { @left + @right.reversed() }
}

// The node at `depth` on the way to the focus. It shows every edit below it, unless it's waiting.
fn Zipper.stored_node(self, depth: Size) -> read T {
  require depth <= @levels.size

  if depth == @levels.size { @focus } else { @levels[depth].parent }
}

// Whether the focus has a parent that isn't waiting, and so holds it at its place.
fn Zipper.is_focus_inherited(self) -> Bool { @waiting_count < @levels.size }

// Returns the waiting ancestor at `depth` with the edits below it.
fn Zipper.rebuilt_ancestor<T: Owned + Copy, E>(self, depth: Size, rebuild: Rebuild<T, E>) -> T
    fails E {
  require depth < @waiting_count

  enclose(@levels[depth..@waiting_count], @stored_node(@waiting_count), rebuild)
}

// Returns the ancestor at `depth` as it would be if the focus were taken out of the tree.
inline fn Zipper.ancestor_without_focus<T: Owned + Copy, E>(
  self,
  depth: Size,
  rebuild: Rebuild<T, E>,
) -> T fails E {
  require depth < @levels.size
  claim identical(
    @without_focus(rebuild),
    if succeeds { enclosed(@levels[..depth], result, rebuild) } else { none },
  )

  last = @levels.size - 1
  parent = rebuild(@levels[last].parent, @levels[last].other_children())
  proof enclose_in_two(@levels[..last], depth, parent, rebuild)
  enclose(@levels[depth..last], parent, rebuild)
}

// Rebuilds each level's parent around a subtree, innermost first, and returns the outermost. This
// only reads the levels, so that a `rebuild` that fails partway up can't leave a cursor half moved.
fn enclose<T: Owned + Copy, E>(levels: [Level<T>], take subtree: T, rebuild: Rebuild<T, E>) -> T
    fails E {
  claim identical(enclosed(levels, subtree, rebuild), if succeeds { some(result) } else { none })

  for at, level in reverse levels {
    invariant identical(
      enclosed(levels[..at], subtree, rebuild),
      enclosed(levels, old subtree, rebuild),
    )

    subtree = rebuild(level.parent, level.around(subtree))
  }

  subtree
}
