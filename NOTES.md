# Notes

## Open questions
Making `==` quick cost two things, and README.md gives both. Is either a problem?
1. **A cursor can no longer be the key of a Map or a Set.** It could before, if its nodes could. Stet allows no type with its own `equals` as a key, and only such a type can leave an ancestor out of a comparison.
2. **`==` takes it that equal nodes have equal children.** In `r(a(x) b(x))`, a cursor on x whose `children_of` hid a now equals one on x whose `children_of` hid b. The same goes for nodes whose own `equals` ignores their children. Telling those apart takes comparing every ancestor, which is what was slow. So rule 13 is for cursors that were given the same `children_of`, and nodes whose `==` covers their children.

SPEC.md leaves two choices to the builder, and README.md gives both: where the focus lands after a removal, and how a walk skips a subtree.

## Rules that must always hold
1. My original tree, and any cursor that I kept, stay as they were whatever I edit or rearrange.
2. If I only move about, I get back the tree that I started with.
3. An unedited walk visits each node once, in the order that plain recursion would.
4. An impossible move or rearrangement is reported, changes nothing and rebuilds nothing. A search that finds no match is an impossible move.
5. An edit changes just the place that I made it at, and no later move loses it.
6. A walk that I pause and edit carries on from there, and misses nothing that was still ahead. A rearrangement is also a jump, so after one the walk carries on from the new place.
7. If my `rebuild` refuses a node's new children, I get its failure, and the cursor is as it was.
8. My `rebuild` is only called on the ancestors of an edit, and on a node that I give a child. A rearrangement only calls it on the ancestors of the old and the new place, and only as they end up.
9. A rearrangement never loses or doubles a node. The subtree arrives whole, and all other nodes keep their parents and their order, unless my `rebuild` reshapes them.
10. A rearrangement happens whole or not at all: after true I can get the whole tree, and after false or a failure my cursor is exactly as it was.
11. I can add the package to my program as README.md says, with no error, on a machine that has never proved it.
12. A search that answers true leaves me on the first match after the focus, with the same path and the same whole tree as if I had walked there step by step.
13. Cursors that compare equal behave alike: they have the same path, focus and whole tree, and go on doing so after the same calls.
14. README.md's loop for removing every match leaves no match below the root, and removes nothing but matches and what's below them. A match is a node that passes my test in the tree that I gave the loop.
