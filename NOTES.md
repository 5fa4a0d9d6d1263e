# Notes

## Open questions
None. SPEC.md leaves two choices to the builder, and README.md gives both: where the focus lands after a removal, and how a walk skips a subtree.

## Rules that must always hold
1. My original tree, and any cursor that I kept, stay as they were whatever I edit.
2. If I only move about, I get back the tree that I started with.
3. An unedited walk visits each node once, in the order that plain recursion would.
4. An impossible move is reported, and changes nothing.
5. An edit changes just the place that I made it at, and no later move loses it.
6. A walk that I pause and edit carries on from there, and misses nothing that was still ahead.
7. If my `rebuild` refuses a node's new children, I get its failure, and the cursor is as it was.
8. My `rebuild` is only called on the ancestors of an edit, and on a node that I give a child.
