// A cursor for navigating, editing and walking any tree, which leaves the original untouched.
//
// The cursor can't see inside your nodes, so you pass a ChildrenOf or a Rebuild where it needs one.
// An edit's ancestors are only rebuilt when the cursor climbs to them, or is asked for the tree.

pub module

import ./laws/plain {
  Outcome, child_count, children_at, first_match, fork_depth, is_ordinary, is_lenient_twin, node_at,
  parent_path, path_after_removal, path_in_two, rebuilt, sibling_path, subtrees_after,
  with_children_at, with_node_at,
}

// This file has the public calls and their claims. These have the private code behind them.
part machinery/levels, machinery/moves, machinery/searches, machinery/rearrangements

// The definitions that the claims are written in, each with its subject's lemmas. None is compiled.
part theory/whole_tree, theory/in_step, theory/paths, theory/walks, theory/searches
part theory/removals, theory/comparisons

must only panic explicitly

// Lists a node's children from left to right.
pub type ChildrenOf<T> = fn(T) -> List<T>

// Returns a node like the given one, with these children in place of its own. It may refuse them by
// failing, and then the call that it was passed to fails too, and changes nothing.
pub type Rebuild<T, E> = fn(T, take List<T>) -> T fails E

// Says whether a node is one that a search is looking for.
pub type Matches<T> = fn(T) -> Bool

// A position in a tree, with the way back to the root. A copy is independent of the original.
pub type Zipper<T: Owned + Copy> {
  // The subtree that the cursor is on.
  pub readonly focus: T,
  // One for each ancestor of the focus, starting with the root.
  levels: List<Level<T>>,
  // How many ancestors are waiting to be rebuilt, and so don't show the edits below them yet. An
  // edit leaves all of its ancestors waiting, so their levels always come first.
  waiting_count: Size,
} where waiting_count <= levels.size

// Where the focus went after a removal, as seen from the subtree that was removed.
pub type Landing = right | left | parent

pub data Removal<T: Owned> { subtree: T, landing: Landing }

// The failure of an edit that would leave a tree with two roots, or with none.
pub data AtRoot {}

AtRoot is Shown {
  fn text(self) -> Text { "the root of a tree can't be removed or given a sibling" }
}

// Returns a cursor on the root of a tree.
pub fn Zipper.new(take root: T) -> Zipper<T> {
  claim identical(result.focus, root) and result.path().is_empty()

  Zipper { focus: root, levels: [], waiting_count: 0 }
}

// The number of ancestors that the focus has, which is 0 at the root.
pub fn Zipper.depth(self) -> Size {
  claim result == @path().size

  @levels.size
}

// The index of the child to take at each step from the root to the focus.
pub fn Zipper.path(self) -> List<Int> { @levels.map(level => level.left.size) }

// Returns the whole tree with every edit so far, and leaves the cursor where it is.
pub fn Zipper.tree<T: Owned + Copy, E>(self, rebuild: Rebuild<T, E>) -> T fails E {
  claim identical(@whole(rebuild), if succeeds { some(result) } else { none })

  if @waiting_count == 0 { @stored_node(0) } else { @rebuilt_ancestor(0, rebuild) }
}

// Moves to the first child, or to the one at `index`. Returns false if there's no such child.
pub fn Zipper.down(edit self, children_of: ChildrenOf<T>, index: Int = 0) -> Bool {
  claim result == (0 <= index < children_of(old @focus).size)
  claim if result { identical(@focus, children_of(old @focus)[index]) }
  claim if result { @path() == old @path() + [index] }
  claim if not result { identical(self, old self) }

  var left = children_of(@focus)
  if index < 0 or index >= left.size { return false }

  right = split_off_right(edit left, index + 1)
  parent = replace(edit @focus, left.remove(index))
  @levels.push(Level { parent, left, right, is_inherited: @is_focus_inherited() })
  true
}

// Moves to the parent. Returns false at the root.
pub fn Zipper.up<T: Owned + Copy, E>(edit self, rebuild: Rebuild<T, E>) -> Bool fails E {
  claim if succeeds {
    result == (old @depth() > 0) and @path() == parent_path(old @path())
  }

  claim if fails or not result { identical(self, old self) }

  if @levels.is_empty() { return false }
  @climb_to(@levels.size - 1, rebuild)
  true
}

// Moves to the root, if the cursor isn't there already.
pub fn Zipper.to_root<T: Owned + Copy, E>(edit self, rebuild: Rebuild<T, E>) fails E {
  claim if succeeds { @depth() == 0 } else { identical(self, old self) }

  @climb_to(0, rebuild)
}

// Moves to the previous sibling. Returns false if there isn't one.
pub fn Zipper.left(edit self) -> Bool {
  claim result == (old @depth() > 0 and (old self).path()[old @depth() - 1] > 0)
  claim if result { @path() == sibling_path(old @path(), -1) }
  claim if not result { identical(self, old self) }

  edit level = @levels.last() else return false
  sibling = level.left.pop() else return false
  level.right.push(replace(edit @focus, sibling))
  true
}

// Moves to the next sibling. Returns false if there isn't one.
pub fn Zipper.right(edit self) -> Bool {
  claim result == (old self).has_next_sibling()
  claim if result { @path() == sibling_path(old @path(), 1) }
  claim if not result { identical(self, old self) }

  edit level = @levels.last() else return false
  sibling = level.right.pop() else return false
  level.left.push(replace(edit @focus, sibling))
  true
}

// Moves to the node at a path from the root. Returns false if there's no such node.
pub fn Zipper.go_to<T: Owned + Copy, E>(
  edit self,
  path: [Int],
  children_of: ChildrenOf<T>,
  rebuild: Rebuild<T, E>,
) -> Bool fails E {
  claim (fails or result) == ((old self).child_count_at(path, children_of) is not none)
  claim if succeeds and result { @path() == path } else { identical(self, old self) }
  claim identical(if succeeds { @whole(rebuild) } else { none }, (old self).whole(rebuild))
  claim if (old self).is_in_step(children_of) { @is_in_step(children_of) }

  fork = @shared_depth(path)
  if fork == path.size {
    @climb_to(fork, rebuild)
  } else if fork == @levels.size {
    @enter(descend(@focus, path[fork..], children_of) else return false)
  } else {
    // The node is found first, so that a path that leads nowhere rebuilds nothing.
    branch = @levels[fork].branch(path[fork..], children_of) else return false
    @cross_to(fork, path[fork], branch, children_of, rebuild)
  }

  true
}

// Puts another subtree in the place of the focus, and stays on it.
pub fn Zipper.replace(edit self, take subtree: T) {
  claim identical(@focus, subtree) and identical(@ahead(), (old self).ahead())
  claim @path() == old @path()

  @focus = subtree
  @waiting_count = @levels.size
}

// Adds a sibling just before the focus, and stays where it is.
pub fn Zipper.insert_left(edit self, take subtree: T) fails AtRoot {
  claim fails == (old @depth() == 0)
  claim if fails { identical(self, old self) }
  claim identical(@focus, old @focus) and identical(@ahead(), (old self).ahead())
  claim @path() == sibling_path(old @path(), 1)

  edit level = @levels.last() else fail AtRoot {}
  level.left.push(subtree)
  @waiting_count = @levels.size
}

// Adds a sibling just after the focus, and stays where it is.
pub fn Zipper.insert_right(edit self, take subtree: T) fails AtRoot {
  claim fails == (old @depth() == 0)
  claim if fails { identical(self, old self) }
  claim if succeeds {
    identical(@focus, old @focus) and identical(@ahead(), [subtree] + (old self).ahead())
  }

  claim @path() == old @path()

  edit level = @levels.last() else fail AtRoot {}
  level.right.push(subtree)
  @waiting_count = @levels.size
}

// Gives the focus a new first child, and stays on the focus.
pub fn Zipper.prepend_child<T: Owned + Copy, E>(
  edit self,
  take subtree: T,
  children_of: ChildrenOf<T>,
  rebuild: Rebuild<T, E>,
) fails E {
  claim if succeeds {
    identical(@focus, rebuild(old @focus, [old subtree] + children_of(old @focus)))
  }

  claim if fails { identical(self, old self) }
  claim identical(@ahead(), (old self).ahead()) and @path() == old @path()

  var children = children_of(@focus)
  children.insert(0, subtree)
  @replace(rebuild(@focus, children))
}

// Gives the focus a new last child, and stays on the focus.
pub fn Zipper.append_child<T: Owned + Copy, E>(
  edit self,
  take subtree: T,
  children_of: ChildrenOf<T>,
  rebuild: Rebuild<T, E>,
) fails E {
  claim if succeeds {
    identical(@focus, rebuild(old @focus, children_of(old @focus) + [old subtree]))
  }

  claim if fails { identical(self, old self) }
  claim identical(@ahead(), (old self).ahead()) and @path() == old @path()

  var children = children_of(@focus)
  children.push(subtree)
  @replace(rebuild(@focus, children))
}

// Takes the focus out of the tree and returns it. The cursor lands on the next sibling, or else on
// the previous one, or else on the parent.
pub fn Zipper.remove<T: Owned + Copy, E>(edit self, rebuild: Rebuild<T, E>) -> Removal<T>
    fails AtRoot | E {
  claim if succeeds { old @depth() > 0 and identical(result.subtree, old @focus) }
  claim if fails { identical(self, old self) }
  claim if succeeds {
    identical(
      if result.landing is :right { [@focus] + @ahead() } else { @ahead() },
      (old self).ahead(),
    )
  }

  claim if succeeds {
    if (old self).has_next_sibling() {
      result.landing is :right and @path() == old @path()
    } else if (old @path()).last() != 0 {
      result.landing is :left and @path() == sibling_path(old @path(), -1)
    } else {
      result.landing is :parent and @path() == parent_path(old @path())
    }
  }

  claim identical(if succeeds { @whole(rebuild) } else { none }, (old self).without_focus(rebuild))

  edit level = @levels.last() else fail AtRoot {}
  (node, landing) = if level.right.pop() is some(sibling) {
    (sibling, Landing.right)
  } else if level.left.pop() is some(sibling) {
    (sibling, Landing.left)
  } else {
    (rebuild(level.parent, []), Landing.parent)
  }

  if landing is :parent { _ = @levels.pop() }
  @waiting_count = @levels.size
  Removal { subtree: replace(edit @focus, node), landing }
}

// Takes one step of a depth-first walk, in which a node comes before its children. Returns false
// if the focus is the tree's last node.
pub fn Zipper.next<T: Owned + Copy, E>(
  edit self,
  children_of: ChildrenOf<T>,
  rebuild: Rebuild<T, E>,
) -> Bool fails E {
  claim if fails or not result { identical(self, old self) }
  claim if succeeds {
    identical(
      if result { [@focus] + @ahead() } else { [] },
      children_of(old @focus) + (old self).ahead(),
    )
  }

  @down(children_of) or @skip(rebuild)
}

// Steps over the focus and all that's below it, to where the walk carries on. Returns false if
// nothing comes after them.
pub fn Zipper.skip<T: Owned + Copy, E>(edit self, rebuild: Rebuild<T, E>) -> Bool fails E {
  claim if fails or not result { identical(self, old self) }
  claim if succeeds {
    identical(if result { [@focus] + @ahead() } else { [] }, (old self).ahead())
  }

  claim identical(if succeeds { @whole(rebuild) } else { none }, (old self).whole(rebuild))

  fork = @nearest_fork() else return false
  @climb_to(fork + 1, rebuild)
  @right()
}

// Walks on to the first node after the focus that matches, and asks about each node on the way
// once. Returns false, and stays where it is, if the walk would end first.
pub fn Zipper.find_next<T: Owned + Copy, E>(
  edit self,
  matches: Matches<T>,
  children_of: ChildrenOf<T>,
  rebuild: Rebuild<T, E>,
) -> Bool fails E {
  claim if succeeds {
    every limit: Int {
      (old self).next_match(limit, matches, children_of).allows(@outcome(result))
    }
  }

  claim if succeeds and result { matches(@focus) } else { identical(self, old self) }
  claim identical(if succeeds { @whole(rebuild) } else { none }, (old self).whole(rebuild))
  claim if (old self).is_in_step(children_of) { @is_in_step(children_of) }
  claim @waiting_count <= old @waiting_count
    and identical(@waiting(), (old self).waiting()[..@waiting_count])

  // The match is found before the cursor moves, so a miss or a refusal leaves nothing to undo.
  // Keeping a copy to go back to would make each search pay for every ancestor and sibling.
  if find_below(@focus, matches, children_of) is some(branch) {
    spec entered = branch
    @enter(branch)
    proof entering_changes_nothing(old self, entered, self, children_of, rebuild)
    return true
  }

  for fork in reverse 0..@levels.size {
    invariant every limit: Int {
      @next_match(limit, matches, children_of)
        .allows(match_right_of(@levels[..fork], limit, matches, children_of))
    }

    (index, below) = @levels[fork].find_later(matches, children_of) else continue
    @cross_to(fork, index, below, children_of, rebuild)
    return true
  }

  false
}

// Removes the focus during a walk, and moves to the node that `skip` would have. If there's none,
// the walk is over: this returns false, and the cursor lands as it does for `remove`.
pub fn Zipper.remove_and_skip<T: Owned + Copy, E>(edit self, rebuild: Rebuild<T, E>) -> Bool
    fails AtRoot | E {
  claim if fails { identical(self, old self) }
  claim if succeeds {
    identical(if result { [@focus] + @ahead() } else { [] }, (old self).ahead())
  }

  claim if succeeds and not result {
    if (old @path()).last() != 0 {
      @path() == sibling_path(old @path(), -1)
    } else {
      @path() == parent_path(old @path())
    }
  }

  claim identical(if succeeds { @whole(rebuild) } else { none }, (old self).without_focus(rebuild))

  if @nearest_fork() is some(fork) and fork < @levels.size - 1 {
    proof finished_levels_add_nothing(@levels, fork + 1)

    // A `remove` and then a `skip` would be left half done if the skip's rebuild failed.
    @replace_ancestor(fork + 1, @ancestor_without_focus(fork + 1, rebuild))
    return @right()
  }

  @remove(rebuild).landing is :right
}

// Moves the focus and all that's below it to a gap among the children of the node at `parent`, and
// stays on it. Both are read before the move, and gap 0 is before the first child. Returns false if
// there's no such gap, or it's inside the focus or next to it.
//
// Like each rearrangement, this fails at once unless `rebuild` accepts the whole resulting tree.
pub fn Zipper.move_to<T: Owned + Copy, E>(
  edit self,
  parent: [Int],
  gap: Int,
  children_of: ChildrenOf<T>,
  rebuild: Rebuild<T, E>,
) -> Bool fails E {
  claim if succeeds and result { @path() == path_after_removal(parent + [gap], old @path()) }

  fork = @shared_depth(parent)
  if fork == @levels.size { return false }
  if fork == parent.size { return @move_to_ancestor(fork, gap, rebuild) }

  branch = @levels[fork].branch(parent[fork..], children_of) else return false
  children = children_of(branch.focus)
  if gap < 0 or gap > children.size { return false }

  var below = take branch.levels
  below.push(Level.at_gap(branch.focus, children, gap))
  @move_into_child(fork, parent[fork], below, rebuild)
  true
}

// Trades the focus with its previous sibling, and stays on it. Returns false if there isn't one.
pub fn Zipper.move_earlier<T: Owned + Copy, E>(edit self, rebuild: Rebuild<T, E>) -> Bool fails E {
  claim if succeeds and result { @path() == sibling_path(old @path(), -1) }

  level = @levels.last() else return false
  @move_to_ancestor(@levels.size - 1, level.left.size - 1, rebuild)
}

// Trades the focus with its next sibling, and stays on it. Returns false if there isn't one.
pub fn Zipper.move_later<T: Owned + Copy, E>(edit self, rebuild: Rebuild<T, E>) -> Bool fails E {
  claim if succeeds and result { @path() == sibling_path(old @path(), 1) }

  level = @levels.last() else return false
  @move_to_ancestor(@levels.size - 1, level.left.size + 2, rebuild)
}

// Makes the focus the last child of its previous sibling, and stays on it. Returns false if there
// isn't one.
pub fn Zipper.indent<T: Owned + Copy, E>(
  edit self,
  children_of: ChildrenOf<T>,
  rebuild: Rebuild<T, E>,
) -> Bool fails E {
  claim if succeeds and result {
    parent_path(@path()) == sibling_path(old @path(), -1) and not @has_next_sibling()
  }

  level = @levels.last() else return false
  sibling = level.left.last() else return false
  below = Level { parent: sibling, left: children_of(sibling), right: [] }
  @move_into_child(@levels.size - 1, level.left.size - 1, [below], rebuild)
  true
}

// Makes the focus the next sibling of its parent, which keeps its other children, and stays on it.
// Returns false for the root and its children.
pub fn Zipper.outdent<T: Owned + Copy, E>(edit self, rebuild: Rebuild<T, E>) -> Bool fails E {
  claim if succeeds and result { @path() == sibling_path(parent_path(old @path()), 1) }

  if @levels.size < 2 { return false }
  depth = @levels.size - 2
  @move_to_ancestor(depth, @levels[depth].left.size + 1, rebuild)
}

// Equal cursors behave alike. Two that reached the same place by different edits may be unequal.
Zipper<T: Equal> is Equal {
  fn equals(self, other: Self) -> Bool {
    if @waiting_count != other.waiting_count or @levels.size != other.levels.size { return false }
    if @focus != other.focus { return false }

    for depth, level in @levels {
      twin = other.levels[depth]
      if level.left != twin.left or level.right != twin.right { return false }

      // Inherited parents were compared as part of the ones above. Comparing each again would take
      // time with the square of the depth.
      if level.is_inherited and twin.is_inherited { continue }
      if level.parent != twin.parent { return false }
    }

    true
  }
}
