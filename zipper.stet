// A cursor for navigating, editing and walking any tree, which leaves the original untouched.
//
// The cursor knows nothing about your nodes. The calls that need to see inside one take
// `children_of`, which lists a node's children from left to right.

pub module

// A position in a tree, with the way back to the root. A copy is independent of the original.
pub type Zipper<T: Owned + Copy> {
  // The subtree that the cursor is on.
  pub readonly focus: T,
  // One for each ancestor of the focus, starting with the root.
  levels: List<Level<T>>,
}

// An ancestor, and its children on either side of the one that leads to the focus. Both lists end
// with the nearest sibling, so a step sideways takes constant time.
type Level<T: Owned + Copy> { parent: T, left: List<T>, right: List<T> }

// Returns a cursor on the root of a tree.
pub fn Zipper.new(take root: T) -> Zipper<T> { Zipper { focus: root, levels: [] } }

// The number of ancestors that the focus has, which is 0 at the root.
pub fn Zipper.depth(self) -> Size { @levels.size }

// The index of the child to take at each step from the root to the focus.
pub fn Zipper.path(self) -> List<Int> { @levels.map(level => level.left.size) }

// Moves to the first child, or to the one at `index`. Returns false if there's no such child.
pub fn Zipper.down(edit self, children_of: fn(T) -> List<T>, index: Int = 0) -> Bool {
  var left = children_of(@focus)
  if index < 0 or index >= left.size { return false }

  var right = left.split_off(index + 1)
  right.reverse()
  parent = replace(edit @focus, left.remove(index))
  @levels.push(Level { parent, left, right })
  true
}

// Moves to the parent. Returns false at the root.
pub fn Zipper.up(edit self) -> Bool {
  level = @levels.pop() else return false
  @focus = level.parent
  true
}

// Moves to the previous sibling. Returns false if there isn't one.
pub fn Zipper.left(edit self) -> Bool {
  edit level = @levels.last() else return false
  sibling = level.left.pop() else return false
  level.right.push(replace(edit @focus, sibling))
  true
}

// Moves to the next sibling. Returns false if there isn't one.
pub fn Zipper.right(edit self) -> Bool {
  edit level = @levels.last() else return false
  sibling = level.right.pop() else return false
  level.left.push(replace(edit @focus, sibling))
  true
}

// Two cursors are equal if they hold the same focus and the same way back.
Zipper is Equal
Level is Equal
