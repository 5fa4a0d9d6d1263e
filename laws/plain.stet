// A whole tree and paths into it, with no cursor. The claims use these to say what a call does.
import ../zipper { ChildrenOf, Matches, Rebuild }

// The path of a node's parent. The root's path stays as it is.
pub spec fn parent_path(path: [Int]) -> [Int] { path[..max(path.size - 1, 0)] }

// The path of the sibling that's `offset` places to a node's right. The root's path stays as it is.
pub spec fn sibling_path(path: [Int], offset: Int) -> [Int] {
  index = path.last() else return []
  parent_path(path) + [index + offset]
}

// Whether a path leads to the node at `top`, or to one below it.
pub spec fn is_under(path: [Int], top: [Int]) -> Bool {
  top.size <= path.size and path[..top.size] == top
}

// The depth of the last node that two paths both go through.
pub spec fn fork_depth(a: [Int], b: [Int]) -> Int {
  claim 0 <= result <= min(a.size, b.size) and a[..result] == b[..result]
  claim if result < min(a.size, b.size) { a[result] != b[result] }

  if a.is_empty() or b.is_empty() or a[0] != b[0] { 0 } else { 1 + fork_depth(a[1..], b[1..]) }
}

// What a path becomes when the node at another is removed, which moves its later siblings left.
pub spec fn path_after_removal(path: [Int], removed: [Int]) -> [Int] {
  index = removed.last() else return path
  depth = removed.size - 1
  if path.size > depth and is_under(path, parent_path(removed)) and path[depth] > index {
    path.with_item_at(depth, path[depth] - 1)
  } else {
    path
  }
}

// What `rebuild` returns, or none if it refuses the children or no List could hold them.
pub spec fn rebuilt<T: Owned + Copy, E>(parent: T, children: [T], rebuild: Rebuild<T, E>) -> T? {
  if children.size > 1 << 48 { return none }
  some(rebuild(parent, children)) catch _ { none }
}

// A `rebuild` is ordinary if its result has just the children that it was given, and is otherwise
// as it was: it makes no difference to rebuild that result in place of the original node.
pub spec fn is_ordinary<T: Owned + Copy, E>(
  children_of: ChildrenOf<T>,
  rebuild: Rebuild<T, E>,
) -> Bool {
  every node: T {
    every children: List<T> {
      if rebuilt(node, children, rebuild) is some(built) {
        identical(children_of(built), children) and every others: List<T> {
          identical(rebuilt(built, others, rebuild), rebuilt(node, others, rebuild))
        }
      }
    }
  }
}

// Whether `lenient` builds the same node as `rebuild` wherever that accepts one, and gives a node
// back when it's given its own children. It can stand in where `rebuild` would refuse.
pub spec fn is_lenient_twin<T: Owned + Copy, E>(
  lenient: Rebuild<T, E>,
  children_of: ChildrenOf<T>,
  rebuild: Rebuild<T, E>,
) -> Bool {
  every node: T {
    identical(rebuilt(node, children_of(node), lenient), some(node)) and every children: List<T> {
      if rebuilt(node, children, rebuild) is some(built) {
        identical(rebuilt(node, children, lenient), some(built))
      }
    }
  }
}

// The subtree at a path, if there is one.
pub spec fn node_at<T: Owned + Copy>(root: T, path: [Int], children_of: ChildrenOf<T>) -> T? {
  index = path.last() else return root
  children = children_of(try node_at(root, parent_path(path), children_of))
  if 0 <= index < children.size { children[index] } else { none }
}

pub spec fn children_at<T: Owned + Copy>(root: T, path: [Int], children_of: ChildrenOf<T>) -> [T] {
  if node_at(root, path, children_of) is some(node) { children_of(node) } else { [] }
}

// How many children the node at a path has, or none if there's no such node.
pub spec fn child_count<T: Owned + Copy>(root: T, path: [Int], children_of: ChildrenOf<T>) -> Int? {
  children_of(try node_at(root, path, children_of)).size
}

// Following the start of a path, and then the rest, is the same as following it all at once.
pub proof fn path_in_two<T: Owned + Copy>(
  root: T,
  path: [Int],
  depth: Int,
  children_of: ChildrenOf<T>,
) {
  require 0 <= depth <= path.size
  decreases path.size

  claim identical(
    node_at(root, path, children_of),
    if node_at(root, path[..depth], children_of) is some(node) {
      node_at(node, path[depth..], children_of)
    } else {
      none
    },
  )

  if depth < path.size { path_in_two(root, parent_path(path), depth, children_of) }
}

// The later siblings of the node at a path, then those of its parent, and so on up to the root.
pub spec fn subtrees_after<T: Owned + Copy>(
  root: T,
  path: [Int],
  children_of: ChildrenOf<T>,
) -> [T] {
  index = path.last() else return []
  siblings = children_at(root, parent_path(path), children_of)
  later = if 0 <= index < siblings.size { siblings[index + 1..] } else { [] }
  later + subtrees_after(root, parent_path(path), children_of)
}

// The tree with another subtree at a path. It's none if there's no such path, or `rebuild` refuses.
pub spec fn with_node_at<T: Owned + Copy, E>(
  root: T,
  path: [Int],
  subtree: T,
  children_of: ChildrenOf<T>,
  rebuild: Rebuild<T, E>,
) -> T? {
  decreases path.size

  index = path.last() else return subtree
  parent = try node_at(root, parent_path(path), children_of)
  children = children_of(parent)
  if index < 0 or index >= children.size { return none }
  changed = try rebuilt(parent, children.with_item_at(index, subtree), rebuild)
  with_node_at(root, parent_path(path), changed, children_of, rebuild)
}

// The tree in which the node at a path has other children.
pub spec fn with_children_at<T: Owned + Copy, E>(
  root: T,
  path: [Int],
  children: [T],
  children_of: ChildrenOf<T>,
  rebuild: Rebuild<T, E>,
) -> T? {
  changed = try rebuilt(try node_at(root, path, children_of), children, rebuild)
  with_node_at(root, path, changed, children_of, rebuild)
}

// What a search comes to, if it may only look so far down. The limit is there because a tree may be
// endless, and the claims hold for every limit.
pub spec type Outcome<T: Owned + Copy> = found(List<Int>, T) | missed | too_deep

// The outcome of a search that carries on with another if it misses.
pub spec fn Outcome.then(self, other: Outcome<T>) -> Outcome<T> {
  if self is :missed { other } else { self }
}

// The outcome of a search in the subtree at `top`, with its path counted from the root.
pub spec fn Outcome.under(self, top: [Int]) -> Outcome<T> {
  if self is :found(path, node) { :found(top + path, node) } else { self }
}

// Whether the two are the same, unless this one was cut short by its limit.
pub spec fn Outcome.allows(self, other: Outcome<T>) -> Bool {
  self is :too_deep or identical(self, other)
}

// Searches the top `height` levels of some siblings by plain recursion. The first is at `index`.
pub spec fn first_match<T: Owned + Copy>(
  nodes: [T],
  index: Int,
  height: Int,
  matches: Matches<T>,
  children_of: ChildrenOf<T>,
) -> Outcome<T> {
  decreases (height, nodes.size)

  node = nodes.first() else return :missed
  if height <= 0 { return :too_deep }
  if matches(node) { return :found([index], node) }
  below = first_match(children_of(node), 0, height - 1, matches, children_of)
  below.under([index]).then(first_match(nodes[1..], index + 1, height, matches, children_of))
}
