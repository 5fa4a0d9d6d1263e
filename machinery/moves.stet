// The steps that the longer moves are made of: finding a place, climbing, and going back down.
part of zipper

// The deepest level that has children left to walk.
fn Zipper.nearest_fork(self) -> Size? {
  claim if result is some(fork) { fork < @levels.size }

  @levels.find_last_where(level => not level.right.is_empty())
}

// The depth of the last node that's on both this path and the cursor's own.
fn Zipper.shared_depth(self, path: [Int]) -> Size {
  claim result <= path.size and result <= @levels.size
  claim result == fork_depth(path, @path())

  var depth = 0
  while depth < min(path.size, @levels.size) and path[depth] == @levels[depth].left.size {
    depth += 1
  }

  depth
}

// Follows a path from the level's parent into one of the siblings, and returns a cursor whose root
// is that sibling. It's none if there's no such sibling, or no such node in it.
fn Level.branch(self, path: [Int], children_of: ChildrenOf<T>) -> Zipper<T>? {
  // `move_to` needs these bounds to prove a guard. They're a claim of their own, since an installed
  // copy's check can't use them for that if they're joined to the longer one below.
  claim if result is not none {
    path.size > 0 and 0 <= path[0] <= @last_index() and path[0] != @left.size
  }

  claim if result is some(cursor) {
    cursor.holds_unedited(@children(@parent)[path[0]])
      and cursor.is_in_step(children_of)
      and cursor.path() == path[1..]
  }

  claim if path.size > 0 and 0 <= path[0] <= @last_index() and path[0] != @left.size {
    identical(result?.focus, node_at(@children(@parent)[path[0]], path[1..], children_of))
  }

  index = try path.first()
  if index < 0 { return none }
  sibling = if index < @left.size { @left[index] } else { try @right.get(@last_index() - index) }
  descend(sibling, path[1..], children_of)
}

// Returns a cursor on the node at a path in a tree, if there is one.
fn descend<T: Owned + Copy>(take root: T, path: [Int], children_of: ChildrenOf<T>) -> Zipper<T>? {
  claim identical(result?.focus, node_at(root, path, children_of))
  claim if result is some(cursor) {
    cursor.holds_unedited(root) and cursor.is_in_step(children_of) and cursor.path() == path
  }

  var cursor = Zipper.new(root)
  for depth, index in path {
    proof path_in_two(old root, path, depth + 1, children_of)
    if not cursor.down(children_of, index) { return none }
  }

  cursor
}

// Moves to the child at `index` of the ancestor at `fork`. If there's a branch, which is an
// unedited cursor whose root is that child, it goes on down to that cursor's place.
inline fn Zipper.cross_to<T: Owned + Copy, E>(
  edit self,
  fork: Size,
  index: Int,
  take branch: Zipper<T>?,
  children_of: ChildrenOf<T>,
  rebuild: Rebuild<T, E>,
) fails E {
  spec level = old @levels[fork]
  spec child = level.children(level.parent)[index]

  require fork < @levels.size
  proved require 0 <= index <= level.last_index() and index != level.left.size
  proved require if branch is some(below) {
    below.holds_unedited(child) and below.is_in_step(children_of)
  }

  claim if fails { identical(self, old self) }
  claim if succeeds {
    @path() == (old @path())[..fork] + [index] + (branch?.path() else [])
      and identical(@focus, branch?.focus else child)
  }

  claim identical(if succeeds { @whole(rebuild) } else { none }, (old self).whole(rebuild))
  claim if (old self).is_in_step(children_of) { @is_in_step(children_of) }

  @climb_to(fork + 1, rebuild)
  prove if (old self).is_in_step(children_of) { @is_in_step(children_of) }
  spec climbed = self
  @step_to(index)
  proof sideways_changes_nothing(climbed, self, children_of, rebuild)
  if take branch is some(below) {
    spec stepped = self
    spec entered = below
    @enter(below)
    proof entering_changes_nothing(stepped, entered, self, children_of, rebuild)
  }
}

// Moves to the ancestor at `depth`, or stays if that's the focus's own depth.
fn Zipper.climb_to<T: Owned + Copy, E>(edit self, depth: Size, rebuild: Rebuild<T, E>) fails E {
  require depth <= @levels.size
  claim identical(if succeeds { @whole(rebuild) } else { none }, (old self).whole(rebuild))
  claim if succeeds { identical(@levels, (old @levels)[..depth]) }

  if depth < @waiting_count {
    proof enclose_in_two(@levels[..@waiting_count], depth, @stored_node(@waiting_count), rebuild)
    @replace_ancestor(depth, @rebuilt_ancestor(depth, rebuild))
  } else if depth < @levels.size {
    @levels.truncate(depth + 1)
    @focus = @levels.remove(depth).parent
  }
}

// Puts a subtree in the place of the ancestor at `depth`, and moves to it.
fn Zipper.replace_ancestor(edit self, depth: Size, take subtree: T) {
  require depth < @levels.size

  @focus = subtree
  @waiting_count = depth
  @levels.truncate(depth)
}

// Moves sideways to the sibling at `index`.
fn Zipper.step_to(edit self, index: Int) {
  claim @is_beside(old self)
  claim if (old self).levels.last() is some(level) and 0 <= index <= level.last_index() {
    @path() == parent_path(old @path()) + [index]
  }

  edit level = @levels.last() else return
  while level.left.size < index and level.right.pop() is some(sibling) {
    level.left.push(replace(edit @focus, sibling))
  }

  while level.left.size > index and level.left.pop() is some(sibling) {
    level.right.push(replace(edit @focus, sibling))
  }
}

// Moves down to the place of an unedited cursor whose root is the focus.
fn Zipper.enter(edit self, take branch: Zipper<T>) {
  claim identical(@levels, (old self).levels_into(old branch))
    and identical(@focus, old branch.focus)
  claim @waiting_count == old @waiting_count and @path() == old @path() + (old branch).path()

  if edit branch.levels.first() is some(top) { top.is_inherited = @is_focus_inherited() }
  @levels.append(branch.levels)
  @focus = branch.focus
}
