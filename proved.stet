// This file is only here for its proofs, and the package's users can't import it. A generic
// function is proved for the types and functions that it's given, so this gives the cursor a tree
// whose nodes may have any number of children.
import ./zipper { Zipper }

pub data Tree { label: Int, children: List<Tree> }

fn children_of(node: Tree) -> List<Tree> { node.children }

pub data Refused {}

// This refuses some nodes, so that the proofs also cover a call that fails.
fn rebuild(node: Tree, take children: List<Tree>) -> Tree {
  if node.label < 0 { fail Refused {} }
  Tree { label: node.label, children }
}

pub type Move = down(Int) | up | to_root | left | right | next | skip

pub type Edit =
  | replace
  | insert_left
  | insert_right
  | prepend_child
  | append_child
  | remove
  | remove_and_skip

pub fn make_move(edit cursor: Zipper<Tree>, move: Move) {
  match move {
    :down(index) => _ = cursor.down(children_of, index)
    :up => _ = cursor.up(rebuild)
    :to_root => cursor.to_root(rebuild)
    :left => _ = cursor.left()
    :right => _ = cursor.right()
    :next => _ = cursor.next(children_of, rebuild)
    :skip => _ = cursor.skip(rebuild)
  }
}

pub fn make_edit(edit cursor: Zipper<Tree>, change: Edit, subtree: Tree) {
  match change {
    :replace => cursor.replace(subtree)
    :insert_left => cursor.insert_left(subtree)
    :insert_right => cursor.insert_right(subtree)
    :prepend_child => cursor.prepend_child(subtree, children_of, rebuild)
    :append_child => cursor.append_child(subtree, children_of, rebuild)
    :remove => _ = cursor.remove(rebuild)
    :remove_and_skip => _ = cursor.remove_and_skip(rebuild)
  }
}

// Whatever moves are made, possible or not, going back to the root gives the original tree.
pub fn wander(root: Tree, moves: [Move]) -> Tree {
  claim succeeds and result == root

  var cursor = Zipper.new(root)
  for move in moves {
    invariant cursor.holds_unedited(root)

    make_move(edit cursor, move)
  }

  cursor.to_root(rebuild)
  cursor.focus
}

// The subtrees in the order that plain recursion visits them.
spec fn preorder(node: Tree) -> [Tree] { [node] + node.children.flat_map(child => preorder(child)) }

// The focus and all that comes after it.
spec fn unvisited(cursor: Zipper<Tree>) -> [Tree] {
  preorder(cursor.focus) + cursor.ahead().flat_map(child => preorder(child))
}

// A walk that resumes, whatever was edited while it was paused, misses nothing that's ahead of it.
pub fn resume(paused: Zipper<Tree>) -> List<Tree> {
  claim if succeeds { result == unvisited(paused) }
  claim if paused.is_unedited() { succeeds }
  claim terminates

  var cursor = copy paused, visited = List<Tree>()
  loop {
    decreases unvisited(paused).size - visited.size
    invariant visited + unvisited(cursor) == unvisited(paused)
    invariant if paused.is_unedited() { cursor.is_unedited() }

    visited.push(cursor.focus)
    if not cursor.next(children_of, rebuild) { return visited }
  }
}

// A walk from the root visits each node once, in the order that plain recursion would.
pub fn walk(root: Tree) -> List<Tree> {
  claim succeeds and result == preorder(root)
  claim terminates

  resume(Zipper.new(root))
}
