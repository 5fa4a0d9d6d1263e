// Which nodes a walk visits.
import ../zipper { ChildrenOf, Rebuild, Zipper }

// Whether a tree has at most `height` levels. Only an endless tree has no such height.
pub spec fn is_within<T: Owned + Copy>(node: T, height: Int, children_of: ChildrenOf<T>) -> Bool {
  height > 0 and every child in children_of(node) { is_within(child, height - 1, children_of) }
}

// The subtrees in the order that plain recursion visits them, on the top `height` levels.
spec fn preorder<T: Owned + Copy>(node: T, height: Int, children_of: ChildrenOf<T>) -> [T] {
  if height <= 0 { return [] }
  [node] + children_of(node).flat_map(child => preorder(child, height - 1, children_of))
}

proof fn spare_height_is_ignored<T: Owned + Copy>(
  node: T,
  height: Int,
  children_of: ChildrenOf<T>,
) {
  require is_within(node, height, children_of)
  decreases height

  claim is_within(node, height + 1, children_of)
  claim identical(preorder(node, height + 1, children_of), preorder(node, height, children_of))

  prove every child in children_of(node) {
    is_within(child, height, children_of)
      and identical(preorder(child, height, children_of), preorder(child, height - 1, children_of))
  } by {
    spare_height_is_ignored(child, height - 1, children_of)
  }
}

proof fn children_come_next<T: Owned + Copy>(node: T, height: Int, children_of: ChildrenOf<T>) {
  require is_within(node, height, children_of)

  claim every child in children_of(node) { is_within(child, height, children_of) }
  claim identical(
    preorder(node, height, children_of),
    [node] + children_of(node).flat_map(child => preorder(child, height, children_of)),
  )

  spare_height_is_ignored(node, height, children_of)
}

// The subtrees that a walk has yet to visit, starting with the focus.
spec fn pending<T: Owned + Copy>(cursor: Zipper<T>) -> [T] { [cursor.focus] + cursor.ahead() }

// A walk that resumes, whatever was edited while it was paused, misses nothing that's ahead of it.
fn resume<T: Owned + Copy, E>(
  paused: Zipper<T>,
  height: Int,
  children_of: ChildrenOf<T>,
  rebuild: Rebuild<T, E>,
) -> List<T> fails E {
  spec all = pending(paused).flat_map(node => preorder(node, height, children_of))

  proved require every node in pending(paused) { is_within(node, height, children_of) }
  claim if succeeds { identical(result, all) }
  claim if paused.waiting().is_empty() { succeeds }
  claim terminates

  var cursor = copy paused, visited = List<T>()
  loop {
    decreases all.size - visited.size
    invariant every node in pending(cursor) { is_within(node, height, children_of) }
    invariant identical(
      visited + pending(cursor).flat_map(node => preorder(node, height, children_of)),
      all,
    )
    invariant if paused.waiting().is_empty() { cursor.waiting().is_empty() }

    proof children_come_next(cursor.focus, height, children_of)
    visited.push(cursor.focus)
    if not cursor.next(children_of, rebuild) { return visited }
  }
}

// A walk from the root visits each node once, in the order that plain recursion would.
pub fn walk<T: Owned + Copy, E>(
  root: T,
  height: Int,
  children_of: ChildrenOf<T>,
  rebuild: Rebuild<T, E>,
) -> List<T> fails E {
  proved require is_within(root, height, children_of)
  claim succeeds and identical(result, preorder(root, height, children_of))
  claim terminates

  resume(Zipper.new(root), height, children_of, rebuild)
}
