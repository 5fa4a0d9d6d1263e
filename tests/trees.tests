// The trees and the kinds of `rebuild` that the tests share, with a short way to write a tree.
import scan
import zipper { Zipper }

pub data Tree { label: Text, children: List<Tree> = [] }

pub fn children_of(node: Tree) -> List<Tree> { node.children }

pub fn rebuild(node: Tree, take children: List<Tree>) -> Tree {
  Tree { label: node.label, children }
}

// The kind of tree that README.md recommends, whose copies share their subtrees.
pub data FrozenTree { label: Text, children: Frozen<List<FrozenTree>> }

// Lets a test run on any kind of tree, and compare its results as plain ones.
pub trait TestTree: Owned + Copy + Equal {
  from_parts(label: Str, take children: List<Self>) -> Self
  label_text(self) -> Str
  child_list(self) -> List<Self>

  with_children(self, take children: List<Self>) -> Self {
    Self.from_parts(@label_text(), children)
  }

  from_plain(node: Tree) -> Self {
    Self.from_parts(node.label, node.children.map(child => Self.from_plain(child)))
  }

  plain(self) -> Tree {
    Tree { label: @label_text(), children: @child_list().map(child => child.plain()) }
  }
}

pub Tree is TestTree {
  fn from_parts(label: Str, take children: List<Tree>) -> Tree { Tree { label, children } }
  fn label_text(self) -> Str { @label }
  fn child_list(self) -> List<Tree> { children_of(self) }
  fn from_plain(node: Tree) -> Tree { node }
  fn plain(self) -> Tree { self }
}

pub FrozenTree is TestTree {
  fn from_parts(label: Str, take children: List<FrozenTree>) -> FrozenTree {
    FrozenTree { label, children: Frozen.of(children) }
  }

  fn label_text(self) -> Str { @label }
  fn child_list(self) -> List<FrozenTree> { @children.value }
}

pub data Locked { label: Text }

// Refuses to change any node whose label starts with "locked".
pub fn rebuild_unlocked(node: Tree, take children: List<Tree>) -> Tree {
  if node.label.starts_with("locked") { fail Locked { label: node.label } }
  rebuild(node, children)
}

// Refuses every node, for a call that mustn't rebuild any.
pub fn refuse(node: Tree, take _children: List<Tree>) -> Tree { fail Locked { label: node.label } }

// Rebuilds a node, and adds its label to a list.
pub fn rebuild_noting(edit labels: List<Text>, node: Tree, take children: List<Tree>) -> Tree {
  labels.push(node.label)
  rebuild(node, children)
}

// Puts an only child in its parent's place, as a formula might with a sum of one term.
pub fn rebuild_collapsing(node: Tree, take children: List<Tree>) -> Tree {
  if children is [only] { only } else { rebuild(node, children) }
}

pub fn rebuild_sorting(node: Tree, take children: List<Tree>) -> Tree {
  children.sort_by(child => child.label[..])
  rebuild(node, children)
}

// The subtrees in the order that plain recursion visits them.
pub fn preorder(node: Tree) -> List<Tree> { [node] + node.children.flat_map(preorder) }

// Every node's path, in the order of plain recursion.
pub fn paths_in(node: Tree) -> List<List<Int>> {
  var paths: List<List<Int>> = [[]]
  for index, child in node.children {
    for path in paths_in(child) { paths.push([index] + path) }
  }

  paths
}

pub const sample = "r(a(x y) b c(z))"
pub const deep_sample = "a(b(c(d(e)) f(g h i)) j k(l(m n)))"

// Each parent has two children, and they're out of order.
pub const binary_sample = "a(h(g(j i) f) b(e c))"

// Reads a tree such as "a(b(c d) e)".
pub fn tree(text: Str) -> Tree {
  var input = scan.new(text)
  parse_node(edit input)
}

const label_chars = ascii_set_where(c => c is 'a'..='z' | '0'..='9')

fn parse_node(edit input: scan.Scanner) -> Tree {
  var node = Tree { label: input.eat_word(label_chars) }
  expect not node.label.is_empty()
  if input.eat_token("(") {
    while not input.eat_token(")") { node.children.push(parse_node(edit input)) }
  }

  node
}

pub fn cursor_at(text: Str, path: [Int]) -> Zipper<Tree> {
  var cursor = Zipper.new(tree(text))
  for index in path { expect cursor.down(children_of, index) }
  cursor
}
