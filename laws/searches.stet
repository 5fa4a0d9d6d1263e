// How a search compares with a walk that tests each node.
import ../zipper { ChildrenOf, Matches, Rebuild, Zipper }

// The loop that `find_next` stands in for.
fn walk_to_match<T: Owned + Copy, E>(
  edit cursor: Zipper<T>,
  matches: Matches<T>,
  children_of: ChildrenOf<T>,
  rebuild: Rebuild<T, E>,
) -> Bool fails E {
  // There's always a limit that doesn't cut the search short: the deepest that the walk went.
  claim if succeeds {
    any limit: Int {
      identical((old cursor).next_match(limit, matches, children_of), cursor.outcome(result))
    }
  }

  claim identical(if succeeds { cursor.whole(rebuild) } else { none }, (old cursor).whole(rebuild))

  spec var deepest = 0
  loop {
    invariant 0 <= deepest <= Int.max_value()
    invariant identical(cursor.whole(rebuild), (old cursor).whole(rebuild))
    invariant every limit: Int {
      if limit >= deepest {
        identical(
          (old cursor).next_match(limit, matches, children_of),
          cursor.next_match(limit, matches, children_of),
        )
      }
    }

    spec before = cursor
    has_moved = cursor.next(children_of, rebuild)
    spec deepest = max(deepest, cursor.depth())
    proof if has_moved {
      zipper.step_nears_match(before, cursor, matches, children_of)
    } else {
      zipper.no_match_after_the_end(cursor, matches, children_of)
    }

    if not has_moved or matches(cursor.focus) {
      prove identical(
        (old cursor).next_match(deepest, matches, children_of),
        cursor.outcome(has_moved),
      )
      return has_moved
    }
  }
}

// From the same start, the two give the same answer. If it's true, they end on the same node, with
// the same path and the same whole tree.
pub fn search_and_walk<T: Owned + Copy, E>(
  edit searcher: Zipper<T>,
  edit walker: Zipper<T>,
  matches: Matches<T>,
  children_of: ChildrenOf<T>,
  rebuild: Rebuild<T, E>,
) -> (Bool, Bool) fails E {
  proved require identical(searcher, walker)
  claim if succeeds { result.0 == result.1 } else { (old searcher).whole(rebuild) is none }
  claim if succeeds and result.0 {
    identical(searcher.focus, walker.focus)
      and searcher.path() == walker.path()
      and identical(searcher.whole(rebuild), walker.whole(rebuild))
  }

  is_found = searcher.find_next(matches, children_of, rebuild)
  (is_found, walk_to_match(edit walker, matches, children_of, rebuild))
}
