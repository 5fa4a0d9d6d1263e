// What rearrangements do to the cursor and to the whole tree.
import ../zipper { ChildrenOf, Rebuild, Zipper }
import ./plain {
  child_count, fork_depth, is_lenient_twin, is_under, parent_path, path_after_removal, sibling_path,
}

pub type Rearrangement = move_to(List<Int>, Int) | move_earlier | move_later | indent | outdent

// The new parent's path and then the gap, in the tree as it stands. It's none if the node at `from`
// has no sibling to indent under, or no ancestor to go into.
spec fn destination<T: Owned + Copy>(
  root: T,
  from: [Int],
  how: Rearrangement,
  children_of: ChildrenOf<T>,
) -> [Int]? {
  if from.is_empty() { return none }
  match how {
    :move_to(parent, gap) => parent + [gap]
    :move_earlier => sibling_path(from, -1)
    :move_later => sibling_path(from, 2)
    :indent => sibling_path(from, -1) + [try child_count(root, sibling_path(from, -1), children_of)]
    :outdent => if from.size < 2 { none } else { sibling_path(parent_path(from), 1) }
  }
}

spec fn new_parent(from: [Int], how: Rearrangement) -> [Int] {
  match how {
    :move_to(parent, _) => parent
    :move_earlier | :move_later => parent_path(from)
    :indent => sibling_path(from, -1)
    :outdent => parent_path(parent_path(from))
  }
}

// Whether the gap at `to` exists, and is neither inside the node at `from` nor next to it.
spec fn is_possible<T: Owned + Copy>(
  root: T,
  from: [Int],
  to: [Int],
  children_of: ChildrenOf<T>,
) -> Bool {
  gap = to.last() else return false
  count = child_count(root, parent_path(to), children_of) else return false
  0 <= gap <= count
    and not is_under(parent_path(to), from)
    and to != from
    and to != sibling_path(from, 1)
}

pub fn rearrange<T: Owned + Copy, E>(
  edit cursor: Zipper<T>,
  how: Rearrangement,
  children_of: ChildrenOf<T>,
  rebuild: Rebuild<T, E>,
) -> Bool fails E {
  // It happens whole or not at all, and the cursor stays on the subtree that it moved.
  claim if succeeds and result {
    cursor.whole(rebuild) is not none and identical(cursor.focus, old cursor.focus)
  } else {
    identical(cursor, old cursor)
  }

  claim if (old cursor).is_in_step(children_of) { cursor.is_in_step(children_of) }

  match how {
    :move_to(parent, gap) => cursor.move_to(parent, gap, children_of, rebuild)
    :move_earlier => cursor.move_earlier(rebuild)
    :move_later => cursor.move_later(rebuild)
    :indent => cursor.indent(children_of, rebuild)
    :outdent => cursor.outdent(rebuild)
  }
}

// A rearrangement returns false exactly when it's impossible, and true only at its destination.
pub fn reach_destination<T: Owned + Copy, E>(
  edit cursor: Zipper<T>,
  how: Rearrangement,
  children_of: ChildrenOf<T>,
  rebuild: Rebuild<T, E>,
) -> Bool fails E {
  spec from = old cursor.path()

  claim if (old cursor).ordinary_tree(children_of, rebuild) is some(root) {
    if destination(root, from, how, children_of) is some(to)
        and is_possible(root, from, to, children_of) {
      fails or (result and cursor.path() == path_after_removal(to, from))
    } else {
      succeeds and not result
    }
  }

  proof if cursor.ordinary_tree(children_of, rebuild) is some(root) {
    zipper.paths_match_tree(cursor, root, new_parent(from, how), children_of, rebuild)
  }

  rearrange(edit cursor, how, children_of, rebuild)
}

// The harm that a rearrangement must never do, wherever it goes: to lose, double or disturb another
// node. Taking the focus out afterward leaves just the tree that taking it out before would have.
// `rebuild` might refuse that tree, so this builds it with a twin that needn't.
pub fn spare_the_rest<T: Owned + Copy, E>(
  edit cursor: Zipper<T>,
  how: Rearrangement,
  children_of: ChildrenOf<T>,
  rebuild: Rebuild<T, E>,
  lenient: Rebuild<T, E>,
) fails E {
  claim if is_lenient_twin(lenient, children_of, rebuild) {
    identical(cursor.without_focus(lenient), (old cursor).without_focus(lenient))
  }

  spec before = cursor
  has_moved = rearrange(edit cursor, how, children_of, rebuild)
  proof if has_moved and is_lenient_twin(lenient, children_of, rebuild) {
    fork = fork_depth(new_parent(before.path(), how), before.path())
    zipper.forking_keeps_the_rest(before, cursor, fork, children_of, rebuild, lenient)
  }
}
