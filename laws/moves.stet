// What moves do to the whole tree.
import ../zipper { ChildrenOf, Matches, Rebuild, Zipper }

pub type Move = down(Int) | up | to_root | go_to(List<Int>) | left | right | next | skip | find_next

pub fn make_move<T: Owned + Copy, E>(
  edit cursor: Zipper<T>,
  move: Move,
  matches: Matches<T>,
  children_of: ChildrenOf<T>,
  rebuild: Rebuild<T, E>,
) fails E {
  // No move loses an edit, or changes the tree in any other way.
  claim identical(cursor.whole(rebuild), (old cursor).whole(rebuild))

  // A move only fails if `rebuild` refuses part of the edited tree.
  claim if fails { (old cursor).whole(rebuild) is none }
  claim if (old cursor).is_in_step(children_of) { cursor.is_in_step(children_of) }

  match move {
    :down(index) => _ = cursor.down(children_of, index)
    :up => _ = cursor.up(rebuild)
    :to_root => cursor.to_root(rebuild)
    :go_to(path) => _ = cursor.go_to(path, children_of, rebuild)
    :left => _ = cursor.left()
    :right => _ = cursor.right()
    :next => _ = cursor.next(children_of, rebuild)
    :skip => _ = cursor.skip(rebuild)
    :find_next => _ = cursor.find_next(matches, children_of, rebuild)
  }
}

// Whatever moves are made, possible or not, going back to the root gives the original tree.
pub fn wander<T: Owned + Copy, E>(
  root: T,
  moves: [Move],
  matches: Matches<T>,
  children_of: ChildrenOf<T>,
  rebuild: Rebuild<T, E>,
) -> T fails E {
  claim succeeds and identical(result, root)

  var cursor = Zipper.new(root)
  for move in moves {
    invariant cursor.holds_unedited(root)

    make_move(edit cursor, move, matches, children_of, rebuild)
  }

  cursor.to_root(rebuild)
  cursor.focus
}
