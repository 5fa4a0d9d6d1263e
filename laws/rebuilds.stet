// Which nodes are rebuilt.
import ../zipper { AtRoot, ChildrenOf, Matches, Rebuild, Zipper }
import ./edits { Edit, make_edit }
import ./moves { Move, make_move }
import ./rearrangements { Rearrangement, rearrange }

// A claim can't name the calls of a parameter, so these laws pass each one through here.
fn call_rebuild<T: Owned + Copy, E>(node: T, take children: List<T>, rebuild: Rebuild<T, E>) -> T
    fails E {
  rebuild(node, children)
}

spec fn is_among<T: Owned + Copy>(node: T, nodes: [T]) -> Bool {
  any other in nodes { identical(other, node) }
}

// A move only rebuilds nodes that are waiting, and adds none to them.
pub fn watch_move<T: Owned + Copy, E>(
  edit cursor: Zipper<T>,
  move: Move,
  matches: Matches<T>,
  children_of: ChildrenOf<T>,
  rebuild: Rebuild<T, E>,
) fails E {
  claim before call_rebuild<T>(node, _, _) { is_among(node, (old cursor).waiting()) }
  claim identical(cursor.waiting(), (old cursor).waiting().first_items(cursor.waiting().size))

  make_move(
    edit cursor,
    move,
    matches,
    children_of,
    (node, take children) => call_rebuild(node, children, rebuild),
  )
}

// An edit only rebuilds its ancestors, or the node that it gives a child, and only its ancestors
// are left waiting.
pub fn watch_edit<T: Owned + Copy, E>(
  edit cursor: Zipper<T>,
  change: Edit,
  subtree: T,
  children_of: ChildrenOf<T>,
  rebuild: Rebuild<T, E>,
) fails AtRoot | E {
  claim before call_rebuild<T>(node, _, _) {
    if change is :prepend_child | :append_child {
      identical(node, old cursor.focus)
    } else {
      is_among(node, (old cursor).ancestors())
    }
  }

  claim identical(cursor.waiting(), (old cursor).ancestors().first_items(cursor.waiting().size))

  make_edit(
    edit cursor,
    change,
    subtree,
    children_of,
    (node, take children) => call_rebuild(node, children, rebuild),
  )
}

pub fn watch_tree<T: Owned + Copy, E>(cursor: Zipper<T>, rebuild: Rebuild<T, E>) -> T fails E {
  claim before call_rebuild<T>(node, _, _) { is_among(node, cursor.waiting()) }

  cursor.tree((node, take children) => call_rebuild(node, children, rebuild))
}

// A jump to a path that leads nowhere rebuilds nothing.
pub fn watch_jump<T: Owned + Copy, E>(
  edit cursor: Zipper<T>,
  path: [Int],
  children_of: ChildrenOf<T>,
  rebuild: Rebuild<T, E>,
) -> Bool fails E {
  claim if succeeds and not result { call_rebuild<T> never called }

  cursor.go_to(path, children_of, (node, take children) => call_rebuild(node, children, rebuild))
}

// Nor does a search that finds nothing.
pub fn watch_search<T: Owned + Copy, E>(
  edit cursor: Zipper<T>,
  matches: Matches<T>,
  children_of: ChildrenOf<T>,
  rebuild: Rebuild<T, E>,
) -> Bool fails E {
  claim if succeeds and not result { call_rebuild<T> never called }

  cursor.find_next(
    matches,
    children_of,
    (node, take children) => call_rebuild(node, children, rebuild),
  )
}

// Nor does an impossible rearrangement.
pub fn watch_rearrangement<T: Owned + Copy, E>(
  edit cursor: Zipper<T>,
  how: Rearrangement,
  children_of: ChildrenOf<T>,
  rebuild: Rebuild<T, E>,
) -> Bool fails E {
  claim if succeeds and not result { call_rebuild<T> never called }

  rearrange(
    edit cursor,
    how,
    children_of,
    (node, take children) => call_rebuild(node, children, rebuild),
  )
}
