// How `find_next` looks ahead for a match, with a second cursor that has no edits.
part of zipper

// Returns the index of the first later sibling that matches or has a match below it. In the second
// case it also returns a cursor on that match, whose root is the sibling.
fn Level.find_later(self, matches: Matches<T>, children_of: ChildrenOf<T>) -> (Int, Zipper<T>?)? {
  claim if result is some((index, _)) { @left.size < index <= @last_index() }
  claim if result is some((index, none)) { matches(@children(@parent)[index]) }
  claim if result is some((index, some(cursor))) {
    cursor.holds_unedited(@children(@parent)[index])
      and cursor.is_in_step(children_of)
      and matches(cursor.focus)
  }

  claim every height: Int {
    @later_match(height, matches, children_of).allows(match result {
      some((index, some(cursor))) => :found([index] + cursor.path(), cursor.focus)
      some((index, none)) => :found([index], @children(@parent)[index])
      none => :missed
    })
  }

  for at, sibling in reverse @right {
    invariant every height: Int {
      @later_match(height, matches, children_of).allows(
        first_match(@right[..at].reversed(), @last_index() + 1 - at, height, matches, children_of)
      )
    }

    prove identical(@right[..at + 1].reversed()[1..], @right[..at].reversed())
    index = @last_index() - at
    if matches(sibling) { return (index, none) }
    if find_below(sibling, matches, children_of) is some(branch) { return (index, branch) }
  }

  none
}

// Returns a cursor on the first match below the root of a tree, if there is one.
fn find_below<T: Owned + Copy>(
  take root: T,
  matches: Matches<T>,
  children_of: ChildrenOf<T>,
) -> Zipper<T>? {
  claim if result is some(cursor) {
    cursor.holds_unedited(root) and cursor.is_in_step(children_of) and matches(cursor.focus)
  }

  claim every height: Int {
    first_match(children_of(root), 0, height, matches, children_of)
      .allows(if result is some(cursor) { :found(cursor.path(), cursor.focus) } else { :missed })
  }

  var cursor = Zipper.new(root)
  loop {
    invariant every height: Int {
      first_match(children_of(old root), 0, height, matches, children_of)
        .allows(cursor.next_match(height, matches, children_of))
    }

    spec before = cursor
    if not cursor.next_unedited(children_of) {
      proof no_match_after_the_end(cursor, matches, children_of)
      return none
    }

    proof step_nears_match(before, cursor, matches, children_of)
    if matches(cursor.focus) { return cursor }
  }
}

// Takes one step of a walk with a cursor that has no edits, and so needs no `rebuild`.
fn Zipper.next_unedited(edit self, children_of: ChildrenOf<T>) -> Bool {
  proved require @waiting_count == 0
  claim if result {
    @follows(old self, children_of)
  } else {
    identical(self, old self) and @is_at_end(children_of)
  }

  claim @holds_unedited((old self).stored_node(0))
  claim if (old self).is_in_step(children_of) { @is_in_step(children_of) }

  @next(children_of, (node, take _) => node)
}
