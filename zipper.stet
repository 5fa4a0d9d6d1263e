// A cursor for navigating, editing and walking any tree, which leaves the original untouched.
//
// The cursor can't see inside your nodes, so you pass a ChildrenOf or a Rebuild where it needs one.
// An edit's ancestors are only rebuilt when the cursor climbs to them, or is asked for the tree.

pub module

import ./laws/plain {
  Outcome, child_count, children_at, first_match, fork_depth, is_lawful, is_lenient_twin, node_at,
  parent_path, path_after_removal, path_in_two, rebuilt, sibling_path, subtrees_after,
  with_children_at, with_node_at,
}

// The definitions that the claims are written in, each with its subject's lemmas. None is compiled.
part theory/whole_tree, theory/in_step, theory/paths, theory/walks, theory/searches
part theory/removals, theory/comparisons

must only panic explicitly

// Lists a node's children from left to right.
pub type ChildrenOf<T> = fn(T) -> List<T>

// Returns a node like the given one, with these children in place of its own. It may refuse them by
// failing, and then the call that it was passed to fails too, and changes nothing.
pub type Rebuild<T, E> = fn(T, take List<T>) -> T fails E

// Says whether a node is one that a search is looking for.
pub type Matches<T> = fn(T) -> Bool

// A position in a tree, with the way back to the root. A copy is independent of the original.
pub type Zipper<T: Owned + Copy> {
  // The subtree that the cursor is on.
  pub readonly focus: T,
  // One for each ancestor of the focus, starting with the root.
  levels: List<Level<T>>,
  // How many of the levels have a parent that doesn't show the edits below it yet. An edit puts
  // all of its ancestors out of date, so these always come first.
  stale: Size,
} where stale <= levels.size

// An ancestor, and its children on either side of the one that leads to the focus. Both lists end
// with the nearest sibling, so a step sideways takes constant time.
type Level<T: Owned + Copy> {
  parent: T,
  left: List<T>,
  right: List<T>,
  // Whether `parent` is known to be the child that the level above's parent has at this place. It
  // only saves `==` work, so false is always safe.
  is_inherited: Bool = false,
}

// Equal cursors behave alike. Two that reached the same place by different edits may be unequal.
Zipper<T: Equal> is Equal {
  fn equals(self, other: Self) -> Bool {
    if @stale != other.stale or @levels.size != other.levels.size { return false }
    if @focus != other.focus { return false }

    for depth, level in @levels {
      twin = other.levels[depth]
      if level.left != twin.left or level.right != twin.right { return false }

      // Inherited parents were compared as part of the ones above. Comparing each again would take
      // time with the square of the depth.
      if level.is_inherited and twin.is_inherited { continue }
      if level.parent != twin.parent { return false }
    }

    true
  }
}

// Where the focus went after a removal, as seen from the subtree that was removed.
pub type Landing = right | left | parent

pub data Removal<T: Owned> { subtree: T, landing: Landing }

// The failure of an edit that would leave a tree with two roots, or with none.
pub data AtRoot {}

AtRoot is Shown {
  fn text(self) -> Text { "the root of a tree can't be removed or given a sibling" }
}

// Returns a cursor on the root of a tree.
pub fn Zipper.new(take root: T) -> Zipper<T> {
  claim identical(result.focus, root) and result.path().is_empty()

  Zipper { focus: root, levels: [], stale: 0 }
}

// The number of ancestors that the focus has, which is 0 at the root.
pub fn Zipper.depth(self) -> Size {
  claim result == @path().size

  @levels.size
}

// The index of the child to take at each step from the root to the focus.
pub fn Zipper.path(self) -> List<Int> { @levels.map(level => level.left.size) }

// Returns the whole tree with every edit so far, and leaves the cursor where it is.
pub fn Zipper.tree<T: Owned + Copy, E>(self, rebuild: Rebuild<T, E>) -> T fails E {
  claim identical(@whole(rebuild), if succeeds { some(result) } else { none })

  if @stale == 0 { @stored_node(0) } else { @rebuilt_ancestor(0, rebuild) }
}

// Moves to the first child, or to the one at `index`. Returns false if there's no such child.
pub fn Zipper.down(edit self, children_of: ChildrenOf<T>, index: Int = 0) -> Bool {
  claim result == (0 <= index < children_of(old @focus).size)
  claim if result { identical(@focus, children_of(old @focus)[index]) }
  claim if result { @path() == old @path() + [index] }
  claim if not result { identical(self, old self) }

  var left = children_of(@focus)
  if index < 0 or index >= left.size { return false }

  var right = left.split_off(index + 1)
  right.reverse()
  parent = replace(edit @focus, left.remove(index))
  @levels.push(Level { parent, left, right, is_inherited: @is_focus_inherited() })
  true
}

// Moves to the parent. Returns false at the root.
pub fn Zipper.up<T: Owned + Copy, E>(edit self, rebuild: Rebuild<T, E>) -> Bool fails E {
  claim if succeeds {
    result == (old @depth() > 0) and @path() == parent_path(old @path())
  }

  claim if fails or not result { identical(self, old self) }

  if @levels.is_empty() { return false }
  @climb_to(@levels.size - 1, rebuild)
  true
}

// Moves to the root, if the cursor isn't there already.
pub fn Zipper.to_root<T: Owned + Copy, E>(edit self, rebuild: Rebuild<T, E>) fails E {
  claim if succeeds { @depth() == 0 } else { identical(self, old self) }

  @climb_to(0, rebuild)
}

// Moves to the previous sibling. Returns false if there isn't one.
pub fn Zipper.left(edit self) -> Bool {
  claim result == (old @depth() > 0 and (old self).path()[old @depth() - 1] > 0)
  claim if result { @path() == sibling_path(old @path(), -1) }
  claim if not result { identical(self, old self) }

  edit level = @levels.last() else return false
  sibling = level.left.pop() else return false
  level.right.push(replace(edit @focus, sibling))
  true
}

// Moves to the next sibling. Returns false if there isn't one.
pub fn Zipper.right(edit self) -> Bool {
  claim result == (old self).has_next_sibling()
  claim if result { @path() == sibling_path(old @path(), 1) }
  claim if not result { identical(self, old self) }

  edit level = @levels.last() else return false
  sibling = level.right.pop() else return false
  level.left.push(replace(edit @focus, sibling))
  true
}

// Moves to the node at a path from the root. Returns false if there's no such node.
pub fn Zipper.go_to<T: Owned + Copy, E>(
  edit self,
  path: [Int],
  children_of: ChildrenOf<T>,
  rebuild: Rebuild<T, E>,
) -> Bool fails E {
  claim (fails or result) == ((old self).child_count_at(path, children_of) is not none)
  claim if succeeds and result { @path() == path } else { identical(self, old self) }
  claim identical(if succeeds { @whole(rebuild) } else { none }, (old self).whole(rebuild))
  claim if (old self).is_in_step(children_of) { @is_in_step(children_of) }

  fork = @shared_depth(path)
  if fork == path.size {
    @climb_to(fork, rebuild)
  } else if fork == @levels.size {
    @enter(descend(@focus, path[fork..], children_of) else return false)
  } else {
    // The node is found first, so that a path that leads nowhere rebuilds nothing.
    branch = @levels[fork].branch(path[fork..], children_of) else return false
    @climb_to(fork + 1, rebuild)
    spec climbed = self
    @step_to(path[fork])
    proof sideways_changes_nothing(climbed, self, children_of, rebuild)
    spec stepped = self
    spec entered = branch
    @enter(branch)
    proof entering_changes_nothing(stepped, entered, self, children_of, rebuild)
  }

  true
}

// Puts another subtree in the place of the focus, and stays on it.
pub fn Zipper.replace(edit self, take subtree: T) {
  claim identical(@focus, subtree) and identical(@ahead(), (old self).ahead())
  claim @path() == old @path()

  @focus = subtree
  @stale = @levels.size
}

// Adds a sibling just before the focus, and stays where it is.
pub fn Zipper.insert_left(edit self, take subtree: T) fails AtRoot {
  claim fails == (old @depth() == 0)
  claim if fails { identical(self, old self) }
  claim identical(@focus, old @focus) and identical(@ahead(), (old self).ahead())
  claim @path() == sibling_path(old @path(), 1)

  edit level = @levels.last() else fail AtRoot {}
  level.left.push(subtree)
  @stale = @levels.size
}

// Adds a sibling just after the focus, and stays where it is.
pub fn Zipper.insert_right(edit self, take subtree: T) fails AtRoot {
  claim fails == (old @depth() == 0)
  claim if fails { identical(self, old self) }
  claim if succeeds {
    identical(@focus, old @focus) and identical(@ahead(), [subtree] + (old self).ahead())
  }

  claim @path() == old @path()

  edit level = @levels.last() else fail AtRoot {}
  level.right.push(subtree)
  @stale = @levels.size
}

// Gives the focus a new first child, and stays on the focus.
pub fn Zipper.prepend_child<T: Owned + Copy, E>(
  edit self,
  take subtree: T,
  children_of: ChildrenOf<T>,
  rebuild: Rebuild<T, E>,
) fails E {
  claim if succeeds {
    identical(@focus, rebuild(old @focus, [old subtree] + children_of(old @focus)))
  }

  claim if fails { identical(self, old self) }
  claim identical(@ahead(), (old self).ahead()) and @path() == old @path()

  var children = children_of(@focus)
  children.insert(0, subtree)
  @replace(rebuild(@focus, children))
}

// Gives the focus a new last child, and stays on the focus.
pub fn Zipper.append_child<T: Owned + Copy, E>(
  edit self,
  take subtree: T,
  children_of: ChildrenOf<T>,
  rebuild: Rebuild<T, E>,
) fails E {
  claim if succeeds {
    identical(@focus, rebuild(old @focus, children_of(old @focus) + [old subtree]))
  }

  claim if fails { identical(self, old self) }
  claim identical(@ahead(), (old self).ahead()) and @path() == old @path()

  var children = children_of(@focus)
  children.push(subtree)
  @replace(rebuild(@focus, children))
}

// Takes the focus out of the tree and returns it. The cursor lands on the next sibling, or else on
// the previous one, or else on the parent.
pub fn Zipper.remove<T: Owned + Copy, E>(edit self, rebuild: Rebuild<T, E>) -> Removal<T>
    fails AtRoot | E {
  claim if succeeds { old @depth() > 0 and identical(result.subtree, old @focus) }
  claim if fails { identical(self, old self) }
  claim if succeeds {
    identical(
      if result.landing is :right { [@focus] + @ahead() } else { @ahead() },
      (old self).ahead(),
    )
  }

  claim if succeeds {
    if (old self).has_next_sibling() {
      result.landing is :right and @path() == old @path()
    } else if (old @path()).last() != 0 {
      result.landing is :left and @path() == sibling_path(old @path(), -1)
    } else {
      result.landing is :parent and @path() == parent_path(old @path())
    }
  }

  claim identical(if succeeds { @whole(rebuild) } else { none }, (old self).without_focus(rebuild))

  edit level = @levels.last() else fail AtRoot {}
  (node, landing) = if level.right.pop() is some(sibling) {
    (sibling, Landing.right)
  } else if level.left.pop() is some(sibling) {
    (sibling, Landing.left)
  } else {
    (rebuild(level.parent, []), Landing.parent)
  }

  if landing is :parent { _ = @levels.pop() }
  @stale = @levels.size
  Removal { subtree: replace(edit @focus, node), landing }
}

// Takes one step of a depth-first walk, in which a node comes before its children. Returns false
// if the focus is the tree's last node.
pub fn Zipper.next<T: Owned + Copy, E>(
  edit self,
  children_of: ChildrenOf<T>,
  rebuild: Rebuild<T, E>,
) -> Bool fails E {
  claim if fails or not result { identical(self, old self) }
  claim if succeeds {
    identical(
      if result { [@focus] + @ahead() } else { [] },
      children_of(old @focus) + (old self).ahead(),
    )
  }

  @down(children_of) or @skip(rebuild)
}

// Steps over the focus and all that's below it, to where the walk carries on. Returns false if
// nothing comes after them.
pub fn Zipper.skip<T: Owned + Copy, E>(edit self, rebuild: Rebuild<T, E>) -> Bool fails E {
  claim if fails or not result { identical(self, old self) }
  claim if succeeds {
    identical(if result { [@focus] + @ahead() } else { [] }, (old self).ahead())
  }

  claim identical(if succeeds { @whole(rebuild) } else { none }, (old self).whole(rebuild))

  fork = @nearest_fork() else return false
  @climb_to(fork + 1, rebuild)
  @right()
}

// Walks on to the first node after the focus that matches, and asks about each node on the way
// once. Returns false, and stays where it is, if the walk would end first.
pub fn Zipper.find_next<T: Owned + Copy, E>(
  edit self,
  matches: Matches<T>,
  children_of: ChildrenOf<T>,
  rebuild: Rebuild<T, E>,
) -> Bool fails E {
  claim if succeeds {
    every limit: Int {
      (old self).next_match(limit, matches, children_of).allows(@outcome(result))
    }
  }

  claim if succeeds and result { matches(@focus) } else { identical(self, old self) }
  claim identical(if succeeds { @whole(rebuild) } else { none }, (old self).whole(rebuild))
  claim if (old self).is_in_step(children_of) { @is_in_step(children_of) }
  claim @stale <= old @stale and identical(@waiting(), (old self).waiting()[..@stale])

  // The match is found before the cursor moves, so a miss or a refusal leaves nothing to undo.
  // Keeping a copy to go back to would make each search pay for every ancestor and sibling.
  if find_below(@focus, matches, children_of) is some(branch) {
    spec entered = branch
    @enter(branch)
    proof entering_changes_nothing(old self, entered, self, children_of, rebuild)
    return true
  }

  for fork in reverse 0..@levels.size {
    invariant every limit: Int {
      @next_match(limit, matches, children_of)
        .allows(match_right_of(@levels[..fork], limit, matches, children_of))
    }

    (index, below) = @levels[fork].find_later(matches, children_of) else continue
    @climb_to(fork + 1, rebuild)
    prove if (old self).is_in_step(children_of) { @is_in_step(children_of) }
    spec climbed = self
    @step_to(index)
    proof sideways_changes_nothing(climbed, self, children_of, rebuild)
    if take below is some(branch) {
      spec stepped = self
      spec entered = branch
      @enter(branch)
      proof entering_changes_nothing(stepped, entered, self, children_of, rebuild)
    }

    return true
  }

  false
}

// Removes the focus during a walk, and moves to the node that `skip` would have. If there's none,
// the walk is over: this returns false, and the cursor lands as it does for `remove`.
pub fn Zipper.remove_and_skip<T: Owned + Copy, E>(edit self, rebuild: Rebuild<T, E>) -> Bool
    fails AtRoot | E {
  claim if fails { identical(self, old self) }
  claim if succeeds {
    identical(if result { [@focus] + @ahead() } else { [] }, (old self).ahead())
  }

  claim if succeeds and not result {
    if (old @path()).last() != 0 {
      @path() == sibling_path(old @path(), -1)
    } else {
      @path() == parent_path(old @path())
    }
  }

  claim identical(if succeeds { @whole(rebuild) } else { none }, (old self).without_focus(rebuild))

  if @nearest_fork() is some(fork) and fork < @levels.size - 1 {
    proof finished_levels_add_nothing(@levels, fork + 1)

    // A `remove` and then a `skip` would be left half done if the skip's rebuild failed.
    last = @levels.size - 1
    parent = rebuild(@levels[last].parent, @levels[last].left)
    proof enclose_in_two(@levels[..last], fork + 1, parent, rebuild)
    @replace_ancestor(fork + 1, enclose(@levels[fork + 1..last], parent, rebuild))
    return @right()
  }

  @remove(rebuild).landing is :right
}

// Moves the focus and all that's below it to a gap among the children of the node at `parent`, and
// stays on it. Both are read before the move, and gap 0 is before the first child. Returns false if
// there's no such gap, or it's inside the focus or next to it.
//
// Like each rearrangement, this fails at once unless `rebuild` accepts the whole resulting tree.
pub fn Zipper.move_to<T: Owned + Copy, E>(
  edit self,
  parent: [Int],
  gap: Int,
  children_of: ChildrenOf<T>,
  rebuild: Rebuild<T, E>,
) -> Bool fails E {
  claim if succeeds and result { @path() == path_after_removal(parent + [gap], old @path()) }

  fork = @shared_depth(parent)
  if fork == @levels.size { return false }
  if fork == parent.size { return @move_to_ancestor(fork, gap, rebuild) }

  branch = @levels[fork].branch(parent[fork..], children_of) else return false
  children = children_of(branch.focus)
  if gap < 0 or gap > children.size { return false }

  var below = take branch.levels
  below.push(Level.at_gap(branch.focus, children, gap))
  @relocate(fork, parent[fork], below, rebuild)
  true
}

// Trades the focus with its previous sibling, and stays on it. Returns false if there isn't one.
pub fn Zipper.move_earlier<T: Owned + Copy, E>(edit self, rebuild: Rebuild<T, E>) -> Bool fails E {
  claim if succeeds and result { @path() == sibling_path(old @path(), -1) }

  level = @levels.last() else return false
  @move_to_ancestor(@levels.size - 1, level.left.size - 1, rebuild)
}

// Trades the focus with its next sibling, and stays on it. Returns false if there isn't one.
pub fn Zipper.move_later<T: Owned + Copy, E>(edit self, rebuild: Rebuild<T, E>) -> Bool fails E {
  claim if succeeds and result { @path() == sibling_path(old @path(), 1) }

  level = @levels.last() else return false
  @move_to_ancestor(@levels.size - 1, level.left.size + 2, rebuild)
}

// Makes the focus the last child of its previous sibling, and stays on it. Returns false if there
// isn't one.
pub fn Zipper.indent<T: Owned + Copy, E>(
  edit self,
  children_of: ChildrenOf<T>,
  rebuild: Rebuild<T, E>,
) -> Bool fails E {
  claim if succeeds and result {
    parent_path(@path()) == sibling_path(old @path(), -1) and not @has_next_sibling()
  }

  level = @levels.last() else return false
  sibling = level.left.last() else return false
  below = Level { parent: sibling, left: children_of(sibling), right: [] }
  @relocate(@levels.size - 1, level.left.size - 1, [below], rebuild)
  true
}

// Makes the focus the next sibling of its parent, which keeps its other children, and stays on it.
// Returns false for the root and its children.
pub fn Zipper.outdent<T: Owned + Copy, E>(edit self, rebuild: Rebuild<T, E>) -> Bool fails E {
  claim if succeeds and result { @path() == sibling_path(parent_path(old @path()), 1) }

  if @levels.size < 2 { return false }
  depth = @levels.size - 2
  @move_to_ancestor(depth, @levels[depth].left.size + 1, rebuild)
}

// Moves the focus to a gap among the children of its ancestor at `depth`. Returns false if there's
// no such gap, or it's next to the focus.
fn Zipper.move_to_ancestor<T: Owned + Copy, E>(
  edit self,
  depth: Size,
  gap: Int,
  rebuild: Rebuild<T, E>,
) -> Bool fails E {
  require depth < @levels.size

  index = @levels[depth].left.size
  if gap < 0 or gap > @levels[depth].last_index() + 1 { return false }
  if depth == @levels.size - 1 and index <= gap <= index + 1 { return false }
  @relocate(depth, gap, [], rebuild)
  true
}

// Moves the focus to a new place under its ancestor at `fork`. If `below` is empty, that's the
// ancestor's gap at `index`. Otherwise it's in its other child at `index`, where those levels lead.
fn Zipper.relocate<T: Owned + Copy, E>(
  edit self,
  fork: Size,
  index: Int,
  take below: List<Level<T>>,
  rebuild: Rebuild<T, E>,
) fails E {
  require fork < @levels.size, 0 <= index <= @levels[fork].last_index() + 1
  require below.is_empty()
    or (index != @levels[fork].left.size and index <= @levels[fork].last_index())
  claim if fails { identical(self, old self) }
  claim if succeeds {
    identical(@focus, old @focus) and @stale == @levels.size and @whole(rebuild) is not none
  }

  claim if succeeds {
    identical(@levels[..fork], (old @levels)[..fork])
      and identical(@levels[fork].parent, old @levels[fork].parent)
      and identical(@levels[fork + 1..], below)
      and identical(
        remaining_children((old @levels)[fork..], rebuild),
        some(
          if below.is_empty() {
            @levels[fork].siblings()
          } else {
            @levels[fork].children((old @levels[fork]).children(@focus)[index])
          }
        ),
      )
  }

  claim if succeeds {
    @path() == path_after_removal((old @path())[..fork] + [index] + path_of(below), old @path())
  }

  children = @children_without_focus(fork, rebuild)

  // Taking the focus out moves its later siblings one place to the left.
  is_shifted = fork == @levels.size - 1 and index > @levels[fork].left.size
  var level =
    Level.at_gap(@levels[fork].parent, children, if is_shifted { index - 1 } else { index })
  if not below.is_empty() { _ = level.right.pop() }  // That child is the next level's parent.
  below.insert(0, level)

  // This only asks whether `rebuild` accepts the new ancestors. It may sort or collapse them, and
  // then the focus couldn't be found in what it returns, so they stay stale, as after an edit.
  _ = enclose(@levels[..fork], enclose(below, @focus, rebuild), rebuild)

  @levels.truncate(fork)
  @levels.append(below)
  @stale = @levels.size
  proof enclose_in_two(@levels, fork, @focus, rebuild)
}

// The children that the ancestor at `depth` would have if the focus were taken out of the tree.
fn Zipper.children_without_focus<T: Owned + Copy, E>(
  self,
  depth: Size,
  rebuild: Rebuild<T, E>,
) -> List<T> fails E {
  require depth < @levels.size
  claim if succeeds {
    result.size == @levels[depth].last_index() + (if depth == @levels.size - 1 { 0 } else { 1 })
  }

  claim if succeeds {
    identical(remaining_children(@levels[depth..], rebuild), some(result[..]))
  }

  last = @levels.size - 1
  siblings = @levels[last].left + @levels[last].right.reversed()
  if depth == last { return siblings }

  parent = rebuild(@levels[last].parent, siblings)
  @levels[depth].around(enclose(@levels[depth + 1..last], parent, rebuild))
}

// Moves to the ancestor at `depth`, or stays if that's the focus's own depth.
fn Zipper.climb_to<T: Owned + Copy, E>(edit self, depth: Size, rebuild: Rebuild<T, E>) fails E {
  require depth <= @levels.size
  claim identical(if succeeds { @whole(rebuild) } else { none }, (old self).whole(rebuild))
  claim if succeeds { identical(@levels, (old @levels)[..depth]) }

  if depth < @stale {
    proof enclose_in_two(@levels[..@stale], depth, @stored_node(@stale), rebuild)
    @replace_ancestor(depth, @rebuilt_ancestor(depth, rebuild))
  } else if depth < @levels.size {
    @levels.truncate(depth + 1)
    @focus = @levels.remove(depth).parent
  }
}

// Takes one step of a walk with a cursor that has no edits, and so needs no `rebuild`.
fn Zipper.next_unedited(edit self, children_of: ChildrenOf<T>) -> Bool {
  proved require @stale == 0
  claim if result {
    @follows(old self, children_of)
  } else {
    identical(self, old self) and @is_at_end(children_of)
  }

  claim @holds_unedited((old self).stored_node(0))
  claim if (old self).is_in_step(children_of) { @is_in_step(children_of) }

  @next(children_of, (node, take _) => node)
}

// Moves sideways to the sibling at `index`.
fn Zipper.step_to(edit self, index: Int) {
  claim @is_beside(old self)
  claim if (old self).levels.last() is some(level) and 0 <= index <= level.last_index() {
    @path() == parent_path(old @path()) + [index]
  }

  edit level = @levels.last() else return
  while level.left.size < index and level.right.pop() is some(sibling) {
    level.left.push(replace(edit @focus, sibling))
  }

  while level.left.size > index and level.left.pop() is some(sibling) {
    level.right.push(replace(edit @focus, sibling))
  }
}

// Moves down to the place of an unedited cursor whose root is the focus.
fn Zipper.enter(edit self, take branch: Zipper<T>) {
  claim identical(@levels, (old self).levels_into(old branch))
    and identical(@focus, old branch.focus)
  claim @stale == old @stale and @path() == old @path() + (old branch).path()

  if edit branch.levels.first() is some(top) { top.is_inherited = @is_focus_inherited() }
  @levels.append(branch.levels)
  @focus = branch.focus
}

// Puts a subtree in the place of the ancestor at `depth`, and moves to it.
fn Zipper.replace_ancestor(edit self, depth: Size, take subtree: T) {
  require depth < @levels.size

  @focus = subtree
  @stale = depth
  @levels.truncate(depth)
}

// Returns the stale ancestor at `depth` with the edits below it.
fn Zipper.rebuilt_ancestor<T: Owned + Copy, E>(self, depth: Size, rebuild: Rebuild<T, E>) -> T
    fails E {
  require depth < @stale

  enclose(@levels[depth..@stale], @stored_node(@stale), rebuild)
}

// Whether the focus has a parent that's up to date, and so holds it at its place.
fn Zipper.is_focus_inherited(self) -> Bool { @stale < @levels.size }

// The deepest level that has children left to walk.
fn Zipper.nearest_fork(self) -> Size? {
  claim if result is some(fork) { fork < @levels.size }

  @levels.find_last_where(level => not level.right.is_empty())
}

// The depth of the last node that's on both this path and the cursor's own.
fn Zipper.shared_depth(self, path: [Int]) -> Size {
  claim result <= path.size and result <= @levels.size
  claim result == fork_depth(path, @path())

  var depth = 0
  while depth < min(path.size, @levels.size) and path[depth] == @levels[depth].left.size {
    depth += 1
  }

  depth
}

// The node at `depth` on the way to the focus, which is up to date unless its level is stale.
fn Zipper.stored_node(self, depth: Size) -> read T {
  require depth <= @levels.size

  if depth == @levels.size { @focus } else { @levels[depth].parent }
}

// Returns the level for a new child that goes in a gap among these children.
fn Level.at_gap(take parent: T, take children: List<T>, gap: Int) -> Level<T> {
  require 0 <= gap <= children.size

  var right = children.split_off(gap)
  right.reverse()
  Level { parent, left: children, right }
}

// All of the level's children from left to right, with `child` between the siblings.
fn Level.around(self, take child: T) -> List<T> {
  claim result.size == @left.size + 1 + @right.size

  var children = copy @left
  children.push(child)
  children.append(@right.reversed())
  children
}

// Follows a path from the level's parent into one of the siblings, and returns a cursor whose root
// is that sibling. It's none if there's no such sibling, or no such node in it.
fn Level.branch(self, path: [Int], children_of: ChildrenOf<T>) -> Zipper<T>? {
  // `move_to` needs these bounds to prove a guard. They're a claim of their own, since an installed
  // copy's check can't use them for that if they're joined to the longer one below.
  claim if result is not none {
    path.size > 0 and 0 <= path[0] <= @last_index() and path[0] != @left.size
  }

  claim if result is some(cursor) {
    cursor.holds_unedited(@children(@parent)[path[0]])
      and cursor.is_in_step(children_of)
      and cursor.path() == path[1..]
  }

  claim if path.size > 0 and 0 <= path[0] <= @last_index() and path[0] != @left.size {
    identical(result?.focus, node_at(@children(@parent)[path[0]], path[1..], children_of))
  }

  index = try path.first()
  if index < 0 { return none }
  sibling = if index < @left.size { @left[index] } else { try @right.get(@last_index() - index) }
  descend(sibling, path[1..], children_of)
}

// Returns the index of the first later sibling that matches or has a match below it. In the second
// case it also returns a cursor on that match, whose root is the sibling.
fn Level.find_later(self, matches: Matches<T>, children_of: ChildrenOf<T>) -> (Int, Zipper<T>?)? {
  claim if result is some((index, _)) { @left.size < index <= @last_index() }
  claim if result is some((index, none)) { matches(@children(@parent)[index]) }
  claim if result is some((index, some(cursor))) {
    cursor.holds_unedited(@children(@parent)[index])
      and cursor.is_in_step(children_of)
      and matches(cursor.focus)
  }

  claim every height: Int {
    @later_match(height, matches, children_of).allows(match result {
      some((index, some(cursor))) => :found([index] + cursor.path(), cursor.focus)
      some((index, none)) => :found([index], @children(@parent)[index])
      none => :missed
    })
  }

  for at, sibling in reverse @right {
    invariant every height: Int {
      @later_match(height, matches, children_of).allows(
        first_match(@right[..at].reversed(), @last_index() + 1 - at, height, matches, children_of)
      )
    }

    prove identical(@right[..at + 1].reversed()[1..], @right[..at].reversed())
    index = @last_index() - at
    if matches(sibling) { return (index, none) }
    if find_below(sibling, matches, children_of) is some(branch) { return (index, branch) }
  }

  none
}

// The index of the parent's last child.
fn Level.last_index(self) -> Int { @left.size + @right.size }

// Returns a cursor on the node at a path in a tree, if there is one.
fn descend<T: Owned + Copy>(take root: T, path: [Int], children_of: ChildrenOf<T>) -> Zipper<T>? {
  claim identical(result?.focus, node_at(root, path, children_of))
  claim if result is some(cursor) {
    cursor.holds_unedited(root) and cursor.is_in_step(children_of) and cursor.path() == path
  }

  var cursor = Zipper.new(root)
  for depth, index in path {
    proof path_in_two(old root, path, depth + 1, children_of)
    if not cursor.down(children_of, index) { return none }
  }

  cursor
}

// Returns a cursor on the first match below the root of a tree, if there is one.
fn find_below<T: Owned + Copy>(
  take root: T,
  matches: Matches<T>,
  children_of: ChildrenOf<T>,
) -> Zipper<T>? {
  claim if result is some(cursor) {
    cursor.holds_unedited(root) and cursor.is_in_step(children_of) and matches(cursor.focus)
  }

  claim every height: Int {
    first_match(children_of(root), 0, height, matches, children_of)
      .allows(if result is some(cursor) { :found(cursor.path(), cursor.focus) } else { :missed })
  }

  var cursor = Zipper.new(root)
  loop {
    invariant every height: Int {
      first_match(children_of(old root), 0, height, matches, children_of)
        .allows(cursor.next_match(height, matches, children_of))
    }

    spec before = cursor
    if not cursor.next_unedited(children_of) {
      proof no_match_after_the_end(cursor, matches, children_of)
      return none
    }

    proof step_nears_match(before, cursor, matches, children_of)
    if matches(cursor.focus) { return cursor }
  }
}

// Rebuilds each level's parent around a subtree, innermost first, and returns the outermost. This
// only reads the levels, so that a `rebuild` that fails partway up can't leave a cursor half moved.
fn enclose<T: Owned + Copy, E>(levels: [Level<T>], take subtree: T, rebuild: Rebuild<T, E>) -> T
    fails E {
  claim identical(enclosed(levels, subtree, rebuild), if succeeds { some(result) } else { none })

  for at, level in reverse levels {
    invariant identical(
      enclosed(levels[..at], subtree, rebuild),
      enclosed(levels, old subtree, rebuild),
    )

    subtree = rebuild(level.parent, level.around(subtree))
  }

  subtree
}
