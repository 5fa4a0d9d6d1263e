# zipper
A cursor for navigating, editing and walking any tree that you can take apart and rebuild. It remembers the way back to the root, and never changes the original tree. It's a plain value, so you can keep a copy for undo, or pause a walk, make an edit and resume.

Add it with `stet add DIR local/zipper`, where DIR is this folder. Then write two functions for your tree: one that lists a node's children, and one that rebuilds a node with new children.

```stet
import local/zipper { Zipper }

// Frozen lets the cursor share subtrees and not copy them. See "What it costs".
data Node { name: Text, children: Frozen<List<Node>> }

fn node(name: Str, take children: List<Node> = []) -> Node {
  Node { name, children: Frozen.of(children) }
}

fn children_of(parent: Node) -> List<Node> { parent.children.value }
fn rebuild(parent: Node, take children: List<Node>) -> Node { node(parent.name, children) }

test "a walk renames one node and removes another" {
  original = node("menu", [node("soup", [node("leek")]), node("fish"), node("pie")])
  var cursor = Zipper.new(original), has_more = true
  while has_more {
    if cursor.focus.name == "leek" { cursor.replace(node("pea")) }
    has_more = if cursor.focus.name == "fish" {
      cursor.remove_and_skip(rebuild)
    } else {
      cursor.next(children_of, rebuild)
    }
  }

  expect cursor.tree(rebuild) == node("menu", [node("soup", [node("pea")]), node("pie")])
  expect original.children.size == 3
}
```

demo/simplify.stet is a formula simplifier, and demo/outline.stet is an outliner with undo.

## The calls
| To look | |
|-|-|
| `Zipper.new(root)` | Makes a cursor on the root. |
| `focus` | The subtree that the cursor is on. |
| `depth()`, `path()` | How many ancestors the focus has, and the child indexes that lead to it. |
| `tree(rebuild)` | The whole tree with every edit so far. The cursor stays where it is. |

An impossible move returns false, and changes nothing.

| To move | Goes to |
|-|-|
| `down(children_of, index = 0)` | A child. |
| `up(rebuild)` | The parent. |
| `left()`, `right()` | The previous or the next sibling. |
| `to_root(rebuild)` | The root. It's never impossible, so it returns nothing. |
| `next(children_of, rebuild)` | The next node of a depth-first walk, in which a node comes before its children. |
| `skip(rebuild)` | The next node of that walk that isn't below the focus. |

Removing the root, or giving it a sibling, fails with `AtRoot` and changes nothing.

| To edit | The cursor |
|-|-|
| `replace(subtree)` | Is on the new subtree. |
| `insert_left(subtree)`, `insert_right(subtree)` | Stays where it is. |
| `prepend_child(subtree, children_of, rebuild)`, `append_child(…)` | Stays on the parent. |
| `remove(rebuild)` | Lands on the next sibling, or else the previous one, or else the parent. The result has the removed `subtree`, and a `landing` of `:right`, `:left` or `:parent`. |
| `remove_and_skip(rebuild)` | Goes where `skip` would have. If there's no such node, it still removes the focus, lands as `remove` does, and returns false. |

**Walks.** A walk has no state but the cursor's position. It visits what you add below or after the focus, and not what you add before it. After a `replace`, `next` goes into the new subtree and `skip` passes over it. To remove during a walk, call `remove_and_skip` in place of `next`, since `remove` may land on a node that was already visited. A walk runs to the end of the whole tree, so to walk just one subtree, make a new cursor on it.

**Nodes with a fixed number of children.** Have `rebuild` fail if a node can't hold the children that it's given, as demo/simplify.stet does. You get that failure from the call that needed the node, and the cursor is as it was before that call. A parent is usually only rebuilt when you climb to it or ask for the tree, so you can remove one operand and insert another in between. Only the ancestors of an edit, and a node that's given a child, are ever rebuilt.

## What it costs
`left`, `right`, `replace` and inserting a sibling take constant time (amortized). Going down lists one node's children, and going up rebuilds one node if there's an edit below it. Nothing recurses, so there's no limit on depth. Copying a cursor copies the focus, its ancestors and all of their children.

Stet copies a value with all that it owns, so **keep a large or deep tree's children in a `Frozen`**, as above. Then a walk takes time in proportion to the number of nodes, about 0.1 s for a million, whatever the shape. A plain `List<Node>` gives the same answers, but each step down copies the subtree. That's about 0.4 s for a balanced tree of a million nodes, but it grows with the square of the depth: a chain of 5,000 takes 400 MB.

## What's proved
The proofs are checked for the tree in proved.stet, whose nodes have any number of children, and whose `rebuild` refuses some of them. They aren't checked for your own tree and functions.
- Any series of moves without an edit, followed by `to_root`, gives the original tree.
- An unedited walk from the root visits each node once, in the order of plain recursion, and ends.
- On any cursor, edited or not, `skip` and `remove_and_skip` go to the first subtree that's still ahead, and keep the rest in order. They return false only if there's none. So does `next`, which puts the focus's children first. What the other edits add to or take from those subtrees is only tested.
- A move that returns false, and any call that fails, leaves the cursor exactly as it was.
- No index in the package goes out of range, and none of its arithmetic overflows.

That an edit can't disturb the original tree or an earlier cursor follows from the language, in which each variable has its own value. It's tested too.

## What's only tested
What each edit does to the whole tree, that later moves keep it, and where `up`, `left`, `right` and the edits leave the cursor, are compared with a simple model, on generated trees and steps. test/large.stet walks and edits wide, deep and balanced trees of a million nodes.
