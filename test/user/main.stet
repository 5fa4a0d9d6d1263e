// A user's program, which ../program.sh builds against an installed copy of the package. It makes
// the same two moves in a tree with shared children, and in one with plain lists.
import zipper { ChildrenOf, Zipper }

data PlainTree { name: Text, children: List<PlainTree> }

fn PlainTree.children_of(node: PlainTree) -> List<PlainTree> { node.children }

fn PlainTree.rebuild(node: PlainTree, take children: List<PlainTree>) -> PlainTree {
  PlainTree { ..node, children }
}

fn PlainTree.outline(self) -> Text {
  if @children.is_empty() { return @name }
  inside = @children.map(child => child.outline()).join(" ")
  "{@name}({inside})"
}

data FrozenTree { name: Text, children: Frozen<List<FrozenTree>> }

fn FrozenTree.children_of(node: FrozenTree) -> List<FrozenTree> { node.children.value }

fn FrozenTree.rebuild(node: FrozenTree, take children: List<FrozenTree>) -> FrozenTree {
  FrozenTree { name: node.name, children: Frozen.of(children) }
}

fn FrozenTree.from_plain(node: PlainTree) -> FrozenTree {
  FrozenTree { name: node.name, children: Frozen.of(node.children.map(FrozenTree.from_plain)) }
}

fn FrozenTree.plain(self) -> PlainTree {
  PlainTree { name: @name, children: @children.map(child => child.plain()) }
}

fn move_twice<T: Owned + Copy>(
  root: T,
  children_of: ChildrenOf<T>,
  rebuild: fn(T, take List<T>) -> T,
  outline: fn(T) -> Text,
) {
  var cursor = Zipper.new(root)
  if not cursor.go_to([1], children_of, rebuild) { panic("b isn't there") }
  for parent in [[0, 1], [1, 0]] {
    if not cursor.move_to(parent, 0, children_of, rebuild) { panic("b can't be moved") }
    Console.print("{outline(cursor.tree(rebuild))} at {cursor.path()}")
  }
}

fn node(name: Str, take children: List<PlainTree> = []) -> PlainTree {
  PlainTree { name, children }
}

fn main() {
  root = node("r", [node("a", [node("x"), node("y")]), node("b"), node("c", [node("z")])])
  Console.print("shared")
  move_twice(
    FrozenTree.from_plain(root),
    FrozenTree.children_of,
    FrozenTree.rebuild,
    tree => tree.plain().outline(),
  )
  Console.print("plain")
  move_twice(root, PlainTree.children_of, PlainTree.rebuild, tree => tree.outline())
}
