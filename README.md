# zipper
This package gives you a cursor for moving around a tree and editing it. It works on any tree type of your own, such as a formula or an outline, and never changes the original. The cursor is a plain value, so you can keep a copy for undo, or pause a walk, make an edit and resume.

## Editing a tree
Add the package with `stet add DIR local/zipper`, where DIR is this folder. Then write two functions for your tree: `children_of` lists a node's children, and `rebuild` makes the same node with new children. A node has to be copyable and own its data, so it can hold a `Text` or an offset into your source, but not a `Str`.

**List every child, or else have your rebuilding function put the others back.** The cursor can't know of a child that it's never shown, so it rebuilds a node from just the listed ones. If you leave 2 out of `0(1 2 3)` and replace 1 with 9, you get `0(9 3)`. To have a walk pass over a subtree, such as a finished heading, list it and call `skip` when you're on it.

Make a cursor on the root, move it, edit the node that it's on, which is called the *focus*, and ask for the new tree. To try that, save this example as src/example.stet in your program, and run `stet test src/example.stet`.

```stet
import local/zipper { Zipper }

// Frozen lets the cursor share subtrees and not copy them. See "What it costs".
data Node { name: Text, children: Frozen<List<Node>> }

fn node(name: Str, take children: List<Node> = []) -> Node {
  Node { name, children: Frozen.of(children) }
}

fn children_of(parent: Node) -> List<Node> { parent.children.value }
fn rebuild(parent: Node, take children: List<Node>) -> Node { node(parent.name, children) }

test "a walk renames one node and removes another" {
  original = node("menu", [node("soup", [node("leek")]), node("fish"), node("pie")])
  var cursor = Zipper.new(original), has_more = true
  while has_more {
    if cursor.focus.name == "leek" { cursor.replace(node("pea")) }
    has_more = if cursor.focus.name == "fish" {
      cursor.remove_and_skip(rebuild)
    } else {
      cursor.next(children_of, rebuild)
    }
  }

  expect cursor.tree(rebuild) == node("menu", [node("soup", [node("pea")]), node("pie")])
  expect original.children.size == 3
}
```

For longer examples, see the formula simplifier in demo/simplify.stet and the outliner with undo in demo/outline.stet.

## The calls
A *path* lists the child to take at each step from the root, so `[]` is the root and `[0, 1]` is its first child's second child.

| To look | |
|-|-|
| `Zipper.new(root)` | Makes a cursor on the root. |
| `focus` | The subtree that the cursor is on. |
| `depth()`, `path()` | How many ancestors the focus has, and its path. |
| `tree(rebuild)` | The whole tree with every edit so far. The cursor stays where it is. |

### Moving
An impossible move returns false, changes nothing and rebuilds nothing.

| To move | Goes to |
|-|-|
| `down(children_of, index = 0)` | A child. |
| `up(rebuild)` | The parent. |
| `left()`, `right()` | The previous or the next sibling. |
| `to_root(rebuild)` | The root. It's never impossible, so it returns nothing. |
| `go_to(path, children_of, rebuild)` | The node at a path, in the tree with every edit so far. |
| `next(children_of, rebuild)` | The next node of a depth-first walk, in which a node comes before its children. |
| `skip(rebuild)` | The next node of that walk that isn't below the focus. |
| `find_next(matches, children_of, rebuild)` | The next node of that walk that passes your test, such as `item => item.name == wanted`. |

A walk or a search has no state but the cursor's position. It visits what you add below or after the focus, and not what you add before it. After a `replace`, `next` goes into the new subtree and `skip` passes over it.

### Editing
Removing the root, or giving it a sibling, fails with `AtRoot` and changes nothing.

| To edit | The cursor |
|-|-|
| `replace(subtree)` | Is on the new subtree. |
| `insert_left(subtree)`, `insert_right(subtree)` | Stays where it is. |
| `prepend_child(subtree, children_of, rebuild)`, `append_child(…)` | Stays on the parent. |
| `remove(rebuild)` | Lands on the next sibling, or else the previous one, or else the parent. The result has the removed `subtree`, and a `landing` of `:right`, `:left` or `:parent`. |
| `remove_and_skip(rebuild)` | Goes where `skip` would have. If there's no such node, it still removes the focus, lands as `remove` does, and returns false. |

After an edit, its ancestors are *waiting* to be rebuilt. That happens when you climb to them or ask for the tree. Your `rebuild` may refuse a node by failing. You then get its failure from the call that needed the node, and the cursor is as it was before that call.

### Rearranging
A rearrangement moves the focus with all that's below it, stays on it, and returns true. If it's impossible, as each one is for the root, it returns false, changes nothing and rebuilds nothing.

| To rearrange | The focus | It's impossible if |
|-|-|-|
| `move_to(parent, gap, children_of, rebuild)` | Goes into a gap among the children of the node at the path `parent`. Gap 0 is before the first, and their count is after the last. Both are read before the move, with the focus still in the tree. | There's no such parent or gap, the parent is the focus or is below it, or the gap is next to the focus. |
| `move_earlier(rebuild)`, `move_later(rebuild)` | Trades places with the previous or the next sibling. | There's no such sibling. |
| `indent(children_of, rebuild)` | Becomes the last child of its previous sibling. | There's no such sibling. |
| `outdent(rebuild)` | Becomes the next sibling of its parent, which keeps its other children. | The parent is the root. |

Unlike an edit, a rearrangement only succeeds if `rebuild` accepts the whole resulting tree, up to the root and with earlier edits included. Otherwise you get its failure at once, and the cursor is as it was. `rebuild` is only asked about the ancestors of the old and the new place, and only as they end up. It's asked about the new ones again when you climb to them or ask for the tree.

### Comparing
If your nodes have `==`, so do cursors. Two are equal if they have the same path and focus, hold equal ancestors and siblings, and have the same ancestors waiting. Which way a cursor went makes no difference, unless it climbed out of an edit. Equal cursors have the same path, focus and whole tree, and go on doing so after the same calls, within the limits under "When you compare" below.

## Traps
### When you remove
**A removal is also a move,** and neither `next` nor `find_next` looks at the node that it landed on. So these go wrong:
- Searching and removing until a search misses leaves some matches behind. With either kind of removal, taking the 7s out of `0(7 7 7 7 1)` that way gives `0(7 7 1)`.
- Removing and then calling `next` passes over a node. In `0(1 2 3)`, removing 1 lands on 2, and `next` goes on to 3.
- `remove` may land on a node that the walk has already visited. So may a `remove_and_skip` that returns false, so stop the walk there.

To remove during a walk, call `remove_and_skip` in place of `next`, and then test the new focus. This loop does that, with the first example's `Node` and its two functions.

```stet
// Removes every match below the root, with its subtree.
fn without_matches(root: Node, matches: fn(Node) -> Bool) -> Node {
  var cursor = Zipper.new(root)
  var has_more = cursor.next(children_of, rebuild)  // The root stays, even if it matches.
  while has_more {
    has_more = if matches(cursor.focus) {
      cursor.remove_and_skip(rebuild)
    } else {
      cursor.next(children_of, rebuild)
    }
  }

  cursor.tree(rebuild)
}
```

It tests a node once, before anything below it is removed. So a node stays if it only comes to match by losing children.

### When you walk or search
- **A walk runs to the end of the whole tree.** To walk just one subtree, make a new cursor on it.
- **A search doesn't test the focus, and doesn't wrap round.** Calling it again gives the next match.
- **A search looks before it moves.** It asks your test about each node once, in order, and stops at the match. If `rebuild` then refuses a node on the way there, your test has already been asked about all of them.
- **A rearrangement is also a jump.** A walk resumes from the new place, so it passes over nodes if you move the focus forward, and meets them again if you move it back. A walk that rearranges a node each time that it meets it may never end.

### When you write `rebuild`
- **Fail if a node can't hold the children that it's given,** as demo/simplify.stet does. If you ignore a child instead, a rearrangement into that node returns true, and a subtree is missing from the tree.
- **Removing an only child rebuilds its parent at once.** If the parent can't be empty, `replace` that child instead. A parent with more children waits, so you can remove one operand and then insert another.
- **If you reshape a node, call `to_root` before you use a path that you read from `tree`.** Your `rebuild` may sort the children, or put an only child in its parent's place. `tree` shows that new shape, but `path`, `go_to` and `move_to` count in the old one until the cursor climbs to that node. A rearrangement still goes to the node that the path named, and the focus is still the moved subtree.

### When you compare
- **Only compare cursors that were given the same `children_of`, and whose nodes' equality covers their children.** `==` takes it that equal nodes have equal children, so an `equals` of your own has to compare them.
- **Two cursors with the same path and tree may be unequal.** For instance, replacing a node with an equal one leaves its ancestors waiting. If the place and the tree are all that you care about, write `a.path() == b.path() and a.tree(rebuild) == b.tree(rebuild)`.
- **A cursor can't be the key of a Map or a Set.** Use its path and tree for that.

## What it costs
These figures are for the first example's `Node`, which has a short `Text` name and `Frozen` children, in a program from `stet build`. They vary with the machine, and with how much work it is to copy a node.

Stet copies a value with all that it owns, so **keep a large or deep tree's children in a `Frozen`.** Then a walk of a million nodes takes about 0.1 s, whatever the tree's shape. A plain `List<Node>` gives the same answers, but each step down copies the subtree. That takes about 0.6 s for a balanced tree of a million nodes, and it grows with the square of the depth, so a chain of 5,000 needs 800 MB.

With `Frozen` children, the calls cost this much:
- `left`, `right`, `replace` and inserting a sibling take constant time on average.
- Going down lists one node's children, and going up rebuilds one node if it's waiting. Nothing recurses, so there's no limit on depth.
- Going through every match with `find_next` takes about as long as a walk, or up to twice as long if most nodes match.
- `go_to` and the rearrangements pay for the nodes on the old and the new path and their children, but not for the size of the moved subtree. Moving a node from end to end of a chain or a row of a million takes well under a second.
- `==` takes about 10 ms at a depth of 100,000. It goes through the tree at most twice, and at most once more for each edit that either cursor has made, or four times for a rearrangement.

These habits are slow in a large tree.

| The habit | Why it's slow | What to do instead |
|-|-|-|
| Adding many children with `append_child` or `prepend_child` | Each call lists and rebuilds all of the children, so 40,000 calls on one node take 14 to 17 s. | Go down to a child and insert siblings. A million take about 0.1 s. |
| Going `down` to each child by its index, and `up` again | Each `down` lists all of the children, so 40,000 take 30 to 40 s. | Go down once and step `right`, which takes about 1 ms. |
| Keeping a cursor or an edited `tree` for each undo | A cursor's copy has its own focus, ancestors and lists of their children, even with `Frozen`. Keeping 1,000 cursors or trees among 100,000 siblings takes about 5 GB. | Keep just what reverses each edit. For a `replace`, keep `path()` and the old `focus`, and undo it with `go_to` and `replace`. The same 1,000 take under 30 MB. |
| Comparing cursors that edited or rearranged at many depths on the way down | Each ancestor that a cursor entered after an edit, or reached by a rearrangement, adds a pass. That grows with the square of the depth, to about 5 s at 20,000. | Compare the paths and the trees, which takes about 10 ms. |
| Going far with `move_earlier` or `move_later` | Each call pays for the whole path. | Call `move_to` once. |
| Repeating `path`, a step at the end of a walk, or a search that finds nothing | The first two take time in proportion to the depth, and the search goes through the rest of the walk. | Keep the answer. |

## What's proved
The proofs don't look at your own functions. They assume that you always pass the same `children_of` and `rebuild`, and that those and a search's test return, have no side effects, and give the same answer each time. They're checked for a tree of plain Lists, one with Frozen children, and one that stands for any tree, whose nodes are numbers and whose functions are unknown.

**These hold with any `rebuild`,** even one that refuses or reshapes a node. Paths here count in a waiting node's old shape, as the trap above says.
- If you only move about and then go to the root, you get the original tree.
- No move changes what `tree` returns, so none loses an edit. A move only fails if `tree` would.
- A call that fails, and a move or a rearrangement that returns false, leaves the cursor exactly as it was. A `go_to`, a search or a rearrangement that returns false rebuilds nothing.
- An unedited walk from the root of a finite tree visits each node once, in the order of plain recursion, and ends. One that resumes after edits does the same for the focus and all that it has yet to visit, unless `rebuild` refuses a node.
- `next`, `skip` and `remove_and_skip` go to the next subtree of the walk, keep the later ones in order, and return false only if there's none.
- The other edits don't change which subtrees come after the focus, except that `insert_right` adds its own, and `remove` may land on the first of them.
- A search that returns true is on the first match after the focus. It gives the same answer as calling `next` and testing each node, unless one of the two fails, and after a match they have the same focus, path and whole tree.
- `down`, `up`, `left`, `right`, `to_root`, `go_to` and the edits leave the cursor at the path that the tables give. For `remove_and_skip`, that's only proved when it returns false.
- After a rearrangement that returns true, `tree` succeeds, and the focus is the same subtree, at the path that the tables give.
- The moves, the edits and `tree` only rebuild the ancestors of an edit or of a moved subtree, and a node that's given a child.
- `==` answers as comparing every ancestor would, although it passes over some. Equal cursors have the same path, focus and whole tree, and the same subtrees left to walk. This is for nodes that are only equal if they're exactly the same, which leaves out floats, Maps, Sets and an `equals` of your own.
- No index in the package goes out of range, and none of its arithmetic overflows.

**These need an ordinary `rebuild`,** and a tree that it accepts before the call. An *ordinary* one, like the example's, returns a node with exactly the children that it was given, and rebuilding that result is the same as rebuilding the original node. One that sorts, collapses or ignores children isn't ordinary.
- Each edit changes the whole tree as plain recursion down the cursor's path would, and fails only if that would. Every other branch stays as it was.
- The cursor agrees with the whole tree about what's at `path()` and which subtrees come after it. `right` moves, and `remove` lands on the right, exactly when that tree has a next sibling there.
- `go_to` returns true exactly when the tree has a node at the path. A rearrangement returns false exactly when it's impossible, and otherwise fails or reaches its destination.
- A rearrangement never loses, doubles or disturbs another node. This also needs any node that's rebuilt from its own children to come back unchanged, or be refused.

An edit can't disturb the original tree or an earlier cursor, because in Stet each variable has its own value. That's tested too.

## What's only tested
The tests take generated steps with a cursor and with a simple model, and compare every answer, path and tree. They use plain and Frozen children, make each call of `rebuild` fail in turn, and try a `rebuild` that sorts, one that collapses and one that needs exactly two children. These rules are only tested:
- The failure that you get is the one that `rebuild` gave.
- An edit's ancestors are each rebuilt once, and only when you climb out of them, ask for the tree or rearrange.
- A rearrangement only asks `rebuild` about the old and the new ancestors, as they end up, and so only fails if the resulting tree is refused.
- If `rebuild` isn't ordinary, or would refuse the tree as it stands, the cursor and the model still agree on what an edit or a rearrangement does, and on which jumps and rearrangements are impossible.
- A search asks your test about each node once, in order, and about none after the match. If `rebuild` would refuse the tree, it fails just when the walk to its match would.
- A search ends. Like a walk, it may not in an endless tree, which is why `stet add` mentions one loop that may not terminate.

These have tests of their own, and no proof:
- Two cursors are equal just when no call can tell them apart, and equal ones stay equal after the same calls.
- The loop for removing every match leaves none below the root, and removes nothing else. The tests take both examples from this page.
- Large trees are quick. Each trial of searching, rearranging, undoing or that loop has ten seconds for a million nodes. A comparison has a second at a depth of 100,000, and a test counts its passes. Walks of a million nodes are run with no limit on time, and no test measures memory.
- A new program with an empty cache can add the package, upgrade to it and release, with nothing unproved. slow/claims.sh also repeats the proofs in an installed copy. It takes a few minutes, so `stet test --scripts` leaves it out: run it from this folder after changing the code or a claim.

AGENTS.md says where the code, the proofs and the tests are.
