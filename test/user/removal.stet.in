// The tests and the large trial of README.md's loop for removing every match. This only compiles
// once ../removal.sh has put that page's code above it, so its name doesn't end in .stet.

fn is_seven(item: Node) -> Bool { item.name == "7" }

fn leaves(names: Str) -> List<Node> { names.words().map(name => node(name)) }

test "the loop removes neighbors, last children and matches inside matches" {
  one = node("0", leaves("1"))
  expect without_matches(node("0", leaves("7 7 7 7 1")), is_seven) == one
  expect without_matches(node("0", [node("7", leaves("7 3"))] + leaves("1 7 7")), is_seven) == one
  expect without_matches(node("0", leaves("7 7")), is_seven) == node("0")

  two = node("0", leaves("1 2"))
  expect without_matches(node("0", [node("1", leaves("7"))] + leaves("7 2")), is_seven) == two
  expect without_matches(two, is_seven) == two
}

test "the loop keeps a root that matches" {
  expect without_matches(node("7"), is_seven) == node("7")
  expect without_matches(node("7", leaves("7 1 7")), is_seven) == node("7", leaves("1"))
}

test "the loop keeps a node that only comes to match by losing its children" {
  root = node("0", [node("1", leaves("2")), node("3")])
  expect without_matches(root, item => item.children.is_empty()) == node("0", leaves("1"))
}

data Shape { is_match: Bool, children: List<Shape> }

// Each node is named by its path, with a star if it matches.
fn node_for(shape: Shape, path: Str) -> Node {
  var children = List<Node>()
  for index, child in shape.children { children.push(node_for(child, "{path}/{index}")) }
  node(if shape.is_match { "{path}*" } else { "{path}" }, children)
}

fn is_starred(item: Node) -> Bool { item.name.ends_with("*") }

fn pruned(root: Node) -> Node {
  node(root.name, root.children.filter(child => not is_starred(child)).map(pruned))
}

test "the loop leaves no match below the root, and removes nothing else" (shape: Shape) {
  root = node_for(shape, "")
  expect without_matches(root, is_starred) == pruned(root)
}

test "the loop is right for every choice of matches in a small tree" {
  for choice in 0..512 {
    names = List.filled_by(9, at => if (choice >> at) % 2 == 1 { "{at}*" } else { "{at}" })
    first = node(names[1], [node(names[2], leaves("{names[3]} {names[4]}"))])
    root = node(names[0], [first, node(names[5]), node(names[6], leaves("{names[7]} {names[8]}"))])
    expect without_matches(root, is_starred) == pruned(root)
  }
}

fn main() {
  root = node("0", List.filled_by(1_000_000, _ => node("7")))
  timed("removing a million leaves", 10s, () => {
    ensure(without_matches(root, is_seven) == node("0"), "no match is left")
  })
}
