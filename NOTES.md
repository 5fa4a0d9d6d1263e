# Notes

## Rules that must always hold
1. My original tree, and any cursor that I kept, stay as they were whatever I edit or rearrange.
2. No move changes the tree. If I only move about, I get back the tree that I started with, and no move loses an edit.
3. An edit changes just the place that I made it at.
4. A rearrangement never loses or doubles a node. The subtree arrives whole, and all other nodes keep their parents and their order, unless my `rebuild` reshapes them. After one that answers true, I can get the whole tree.
5. A call that can't be carried out leaves my cursor exactly as it was. An impossible move or rearrangement is reported and rebuilds nothing, and a search that finds no match is an impossible move. If my `rebuild` refuses a node's new children, I get its failure.
6. My `rebuild` is only called on the ancestors of an edit, and on a node that I give a child. A rearrangement only calls it on the ancestors of the old and the new place, and only as they end up.
7. An unedited walk visits each node once, in the order that plain recursion would. One that I pause and edit carries on from there, and misses nothing that was still ahead. A rearrangement is also a jump, so after one the walk carries on from the new place.
8. A search that answers true leaves me on the first match after the focus, with the same path and the same whole tree as if I had walked there step by step.
9. Cursors that compare equal behave alike: they have the same path, focus and whole tree, and go on doing so after the same calls. This is for cursors that were given the same `children_of`, and nodes whose `==` covers their children.
10. README.md's loop for removing every match leaves no match below the root, and removes nothing but matches and what's below them. A match is a node that passes my test in the tree that I gave the loop.
11. I can add the package to my program as README.md says, with no error, on a machine that has never proved it.
