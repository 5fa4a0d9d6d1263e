# zipper
A cursor for navigating, editing, rearranging and walking any tree that you can take apart and rebuild. It remembers the way back to the root, and never changes the original tree. It's a plain value, so you can keep a copy for undo, or pause a walk, make an edit and resume.

Add it with `stet add DIR local/zipper`, where DIR is this folder. Then write two functions for your tree: one that lists a node's children, and one that rebuilds a node with new children. A node has to be copyable and own its data, so it can hold a `Text` or an offset into your source, but not a `Str`.

**List every child, or else have your rebuilding function put the others back.** The cursor can't know of a child that it's never shown, so it rebuilds a node from just the listed ones. If you leave 2 out of `0(1 2 3)` and replace 1 with 9, you get `0(9 3)`. To have a walk pass over a subtree, such as a finished heading, list it and call `skip` when you're on it.

```stet
import local/zipper { Zipper }

// Frozen lets the cursor share subtrees and not copy them. See "What it costs".
data Node { name: Text, children: Frozen<List<Node>> }

fn node(name: Str, take children: List<Node> = []) -> Node {
  Node { name, children: Frozen.of(children) }
}

fn children_of(parent: Node) -> List<Node> { parent.children.value }
fn rebuild(parent: Node, take children: List<Node>) -> Node { node(parent.name, children) }

test "a walk renames one node and removes another" {
  original = node("menu", [node("soup", [node("leek")]), node("fish"), node("pie")])
  var cursor = Zipper.new(original), has_more = true
  while has_more {
    if cursor.focus.name == "leek" { cursor.replace(node("pea")) }
    has_more = if cursor.focus.name == "fish" {
      cursor.remove_and_skip(rebuild)
    } else {
      cursor.next(children_of, rebuild)
    }
  }

  expect cursor.tree(rebuild) == node("menu", [node("soup", [node("pea")]), node("pie")])
  expect original.children.size == 3
}
```

demo/simplify.stet is a formula simplifier, and demo/outline.stet is an outliner with undo.

## The calls
| To look | |
|-|-|
| `Zipper.new(root)` | Makes a cursor on the root. |
| `focus` | The subtree that the cursor is on. |
| `depth()`, `path()` | How many ancestors the focus has, and the child indexes that lead to it. |
| `tree(rebuild)` | The whole tree with every edit so far. The cursor stays where it is. |

An impossible move returns false, and changes nothing.

| To move | Goes to |
|-|-|
| `down(children_of, index = 0)` | A child. |
| `up(rebuild)` | The parent. |
| `left()`, `right()` | The previous or the next sibling. |
| `to_root(rebuild)` | The root. It's never impossible, so it returns nothing. |
| `go_to(path, children_of, rebuild)` | The node at a path from the root, in the tree with every edit so far. `[]` is the root. If there's no such node, nothing is rebuilt. |
| `next(children_of, rebuild)` | The next node of a depth-first walk, in which a node comes before its children. |
| `skip(rebuild)` | The next node of that walk that isn't below the focus. |
| `find_next(matches, children_of, rebuild)` | The next node of that walk that passes your test, such as `item => item.name == wanted`. If there's none, the cursor stays where it is and nothing is rebuilt. |

Removing the root, or giving it a sibling, fails with `AtRoot` and changes nothing.

| To edit | The cursor |
|-|-|
| `replace(subtree)` | Is on the new subtree. |
| `insert_left(subtree)`, `insert_right(subtree)` | Stays where it is. |
| `prepend_child(subtree, children_of, rebuild)`, `append_child(…)` | Stays on the parent. |
| `remove(rebuild)` | Lands on the next sibling, or else the previous one, or else the parent. The result has the removed `subtree`, and a `landing` of `:right`, `:left` or `:parent`. |
| `remove_and_skip(rebuild)` | Goes where `skip` would have. If there's no such node, it still removes the focus, lands as `remove` does, and returns false. |

A rearrangement moves the focus with all that's below it, stays on it, and returns true. If it's impossible, as each one is for the root, it returns false, changes nothing and rebuilds nothing.

| To rearrange | The focus | It's impossible if |
|-|-|-|
| `move_to(parent, gap, children_of, rebuild)` | Goes into a gap among the children of the node at the path `parent`. Gap 0 is before the first, and their count is after the last. Both are read before the move, with the focus still in the tree. | There's no such parent or gap, the parent is the focus or is below it, or the gap is next to the focus. |
| `move_earlier(rebuild)`, `move_later(rebuild)` | Trades places with the previous or the next sibling. | There's no such sibling. |
| `indent(children_of, rebuild)` | Becomes the last child of its previous sibling. | There's no such sibling. |
| `outdent(rebuild)` | Becomes the next sibling of its parent, which keeps its other children. | The parent is the root. |

Unlike an edit, a rearrangement only succeeds if `rebuild` accepts the whole resulting tree, up to the root and with earlier edits included. Otherwise you get its failure at once, and the cursor is as it was. `rebuild` is only asked about the ancestors of the old and the new place, and only as they end up. It's asked about the new ones again when you climb to them or ask for the tree.

**Walks.** A walk has no state but the cursor's position. It visits what you add below or after the focus, and not what you add before it. After a `replace`, `next` goes into the new subtree and `skip` passes over it. To remove during a walk, call `remove_and_skip` in place of `next`, since `remove` may land on a node that was already visited, or on one that `next` would then pass over. Stop once it returns false, because a `next` after that may visit nodes again. A walk runs to the end of the whole tree, so to walk just one subtree, make a new cursor on it.

**Searches.** `find_next` doesn't test the focus, so calling it again gives the next match. It looks below the focus and then through the rest of the walk, sees your edits as a walk does, and doesn't wrap round. Your test is asked about each node once, in the walk's order, and about none after the match. The cursor only moves once there's a match, so if `rebuild` refuses a node on the way there, your test has already been asked about each node up to that match.

**Removing every match.** A removal is also a move, and neither `next` nor `find_next` looks at the node that it landed on. So these two go wrong:
- Searching and removing until a search misses leaves some matches behind. With either kind of removal, taking the 7s out of `0(7 7 7 7 1)` that way gives `0(7 7 1)`.
- Removing and then calling `next` passes over a node. In `0(1 2 3)`, removing 1 lands on 2, and `next` goes on to 3.

Test the focus after each removal instead, as this loop does. It uses the first example's `Node` and its two functions.

```stet
// Removes every match below the root, with its subtree.
fn without_matches(root: Node, matches: fn(Node) -> Bool) -> Node {
  var cursor = Zipper.new(root)
  var has_more = cursor.next(children_of, rebuild)  // The root stays, even if it matches.
  while has_more {
    has_more = if matches(cursor.focus) {
      cursor.remove_and_skip(rebuild)
    } else {
      cursor.next(children_of, rebuild)
    }
  }

  cursor.tree(rebuild)
}
```

A node is tested once, before anything below it is removed. So if your test looks at a node's children, one that only comes to match by losing some of them stays.

**A rearrangement is also a jump.** A walk resumes from the new place, so it passes over nodes if you move the focus forward, and meets them again if you move it back. A walk that rearranges a node each time that it meets it may never end.

**Comparing cursors.** If your nodes have `==`, so do cursors. Two are equal if they have the same path and focus, hold equal ancestors with equal siblings beside the path, and have the same ancestors waiting to be rebuilt. Equal cursors behave alike: they have the same path, focus and whole tree, and go on doing so after the same calls. Which way a cursor went makes no difference, unless it climbed out of an edit.

Two cursors with the same path and tree may be unequal. For instance, replacing a node with an equal one leaves its ancestors waiting, so the cursor no longer equals an earlier copy. If the place and the tree are all that you care about, write `a.path() == b.path() and a.tree(rebuild) == b.tree(rebuild)`.

`==` takes it that equal nodes have equal children. So only compare cursors that were given the same `children_of`, and if your node has an `equals` of its own, have it compare the children. A cursor can't be the key of a Map or a Set, so use its path and tree for that.

**Nodes with a fixed number of children.** Have `rebuild` fail if a node can't hold the children that it's given, as demo/simplify.stet does. You get that failure from the call that needed the node, and the cursor is as it was before that call. A parent is usually only rebuilt when you climb to it or ask for the tree, so you can remove one operand and insert another in between. Removing an only child rebuilds its parent at once, so `replace` that one instead. Only the ancestors of an edit or of a rearrangement's two places, and a node that's given a child, are ever rebuilt.

**A `rebuild` that reshapes.** It may sort the children, or put an only child in its parent's place. A rearrangement still goes to the node that the path named, and the focus is still the moved subtree. But paths count in the tree as the cursor sees it, and an edited ancestor only takes its new shape once the cursor climbs to it. Until then, `path`, `go_to` and `move_to` count children as they were before that reshaping, and `tree` shows them after it. So call `to_root` before you use a path that you read from `tree`.

## What it costs
`left`, `right`, `replace` and inserting a sibling take constant time (amortized). Going down lists one node's children, and going up rebuilds one node if there's an edit below it. Nothing recurses, so there's no limit on depth. Copying a cursor copies the focus, its ancestors and all of their children.

`find_next` takes time in proportion to the same steps of a walk. Going through every match in a tree of a million nodes takes about as long as walking it, or up to about twice as long if most nodes match.

With `Frozen` children, `go_to` and the rearrangements take time in proportion to the nodes on the old and the new path and their children, whatever the size of the moved subtree. Moving a node from one end to the other of a chain of a million, or of a million siblings, takes well under a second. Even `move_earlier` and `move_later` pay for the whole path, so use `move_to` to go far.

`==` takes about as long as comparing the two paths and whole trees: under 10 ms at a depth of 100,000. It goes through the tree at most twice, and at most once more for each edit that either cursor has made, or four times for a rearrangement. Those extra passes are only over ancestors that the cursor went down into after an edit, or reached by a rearrangement, so **one kind of history is slow to compare: editing at many depths on the way down,** whether you replace each ancestor, change its siblings or rearrange it. That grows with the square of the depth, and takes about 6 s for 20,000. Compare the paths and the trees instead, as above, which takes about 15 ms.

Five things are slow if you repeat them:
- `append_child` and `prepend_child` list and rebuild all of the focus's children, so 40,000 calls on one node take about 4 s. To add many, go down to a child and call `insert_left` or `insert_right`, which add a million in about 0.1 s.
- `path`, and a step that finds that the walk is over, take time in proportion to the depth.
- A search that finds nothing goes through the rest of the walk each time.
- `down` lists all of the focus's children, so going down to each of 40,000 by its index, and `up` again, takes about 40 s. Go down once and step `right`, which takes about 2 ms.
- Each copy of a cursor has its own list of the siblings, even with `Frozen` children, so keeping 1,000 for undo among 100,000 siblings with Text names takes about 5 GB. Keeping each edited `tree` costs as much. Keep one cursor, and just what it takes to reverse each edit. For a `replace`, that's `path()` and the old `focus`: to undo it, `go_to` the path and `replace` again. Then the same 1,000 take under 30 MB.

Stet copies a value with all that it owns, so **keep a large or deep tree's children in a `Frozen`**, as above. Then a walk takes time in proportion to the number of nodes, about 0.1 s for a million, whatever the shape. A plain `List<Node>` gives the same answers, but each step down copies the subtree. That's about 0.4 s for a balanced tree of a million nodes, but it grows with the square of the depth: a chain of 5,000 takes 400 MB.

## What's proved
The proofs don't look at your own functions. They assume that you always pass the same `children_of` and `rebuild`, and that those and a search's test return, have no side effects, and give the same answer each time. `rebuild` may refuse a node.

Below, the subtrees that are *ahead* are those that a walk has yet to visit once it's done with the focus and all that's below it.

**With any `rebuild`.** Paths here count in the tree as the cursor sees it, which differs from what `tree` returns if `rebuild` reshapes a node.
- Any series of moves without an edit, followed by `to_root`, gives the original tree.
- No move changes what `tree` returns, so none loses an edit. A move only fails if `tree` would.
- An unedited walk from the root of a finite tree visits each node once, in the order of plain recursion, and ends. A walk that resumes after edits does the same for the focus's subtree and then for each one that's ahead, unless `rebuild` refuses a node.
- `skip` and `remove_and_skip` go to the first subtree that's ahead, and keep the rest in order. They return false only if there's none. `next` does the same, but goes to the focus's children first.
- A `find_next` that returns true is on the first match that plain recursion finds below the focus or ahead of it.
- A search gives the same answer as a loop that calls `next` and tests each node, unless one of them fails. If the answer is true, they end on the same node, with the same path and the same whole tree.
- `replace`, `remove` and the calls that add a node don't change what's ahead, except that `insert_right` puts its subtree first, and a `remove` that lands on the next sibling moves onto the first.
- `down`, `up`, `left`, `right`, `to_root`, `go_to` and the edits leave the cursor at the path that the tables above give. For `remove_and_skip`, the path is only proved when it returns false.
- After a rearrangement that returns true, `tree` succeeds, and the focus is the same subtree, at the path that the tables give.
- A move or a rearrangement that returns false, and any call that fails, leaves the cursor exactly as it was. A `go_to`, a `find_next` or a rearrangement that returns false rebuilds nothing.
- The moves, the edits and `tree` only rebuild the ancestors of an edit or of a moved subtree, and a node that's given a child.
- `==` gives the answer that comparing the focus, every ancestor, all of their siblings and which ones are waiting would. Equal cursors have the same path, focus and whole tree, and the same subtrees ahead. This is for nodes that are only equal if they're exactly the same, which leaves out floats, Maps, Sets and an `equals` of your own.
- No index in the package goes out of range, and none of its arithmetic overflows.

**With an ordinary `rebuild`.** That's one whose result has exactly the children that it was given, and for which rebuilding that result is the same as rebuilding the original node. One that sorts the children, puts an only child in its parent's place, or ignores children that a node has no room for isn't ordinary. These hold whenever `tree` would succeed before the call:
- Each edit does to the whole tree what plain recursion down the cursor's path would, and fails only if that would. Every other branch stays as it was.
- The focus is the subtree that the whole tree has at `path()`, and the subtrees that are ahead are the later siblings of the focus and of its ancestors. `right` moves, and `remove` lands on the right, exactly when that tree has a next sibling there.
- `go_to` returns true exactly when that tree has a node at the path. A rearrangement returns false exactly when it's impossible in that tree, and otherwise fails or reaches its destination.
- A rearrangement never loses, doubles or disturbs another node: apart from the moved subtree, the tree is as it was. This one also needs any node that's rebuilt from its own children to come back unchanged, or be refused.

So have `rebuild` fail when a node has no room for a child. If it ignores the child instead, a rearrangement into that node returns true, and a subtree is missing from the tree.

That an edit can't disturb the original tree or an earlier cursor follows from the language, in which each variable has its own value. It's tested too.

The claims are in zipper.stet, machinery/ and laws/, and the definitions and lemmas that they use are in theory/. proved.stet checks them for a tree of plain Lists, one with Frozen children, and one that stands for any tree, whose nodes are numbers and whose functions are unknown.

## What's only tested
- That the failure you get is the one that `rebuild` gave.
- That an edit's ancestors are each rebuilt once, and only when the cursor climbs out of them, you ask for the tree or you rearrange.
- What an edit does to the whole tree while `rebuild` would refuse it, as between removing one operand and inserting another, or when `rebuild` isn't ordinary.
- That a search asks its test about each node once, in order, and about none after the match.
- That a search ends. Like a walk, it may not in an endless tree, which is why `stet add` mentions one loop that may not terminate.
- That while `rebuild` would refuse the tree, a search fails just when the walk to its match would.
- That a rearrangement only asks `rebuild` about the old and the new ancestors, as they end up, and so only fails if the resulting tree is refused.
- Which jumps and rearrangements are impossible while `rebuild` would refuse the tree or isn't ordinary, and what a rearrangement does to the whole tree then.
- That two cursors are equal just when no call can tell them apart, and that equal ones stay equal after the same calls.
- That the loop for removing every match leaves none below the root, and removes nothing else. test/removal.sh takes it from this page, compares it with plain recursion on generated trees, and gives it ten seconds for a million leaves.
- The costs. test/large.stet walks, searches, edits and rearranges trees of a million nodes. It gives each trial of searches, rearrangements or undoing ten seconds, but sets no other limit on time or memory. test/deep_sum.stet gives each comparison of cursors a second, and tests/comparisons.tests counts the nodes that `==` compares after generated steps.

All but the comparisons, that loop and the costs are checked against a simple model, which also checks every call's answer, path and tree. It runs on generated trees and steps, with plain and with Frozen children, and makes each call of `rebuild` fail in turn. It also runs with a `rebuild` that sorts the children, one that puts an only child in its parent's place, and one that refuses any node without exactly two.

Installing is tested too, each time in a new program with an empty cache. The scripts in test/ add the package, upgrade to it, check that the installed copy's guards are all proved, run the first example above, and release a program that uses it. slow/claims.sh proves the installed copy's claims. It takes a few minutes, so `stet test --scripts` leaves it out: run it from this folder after changing the code or a claim.
