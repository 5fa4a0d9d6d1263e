# Notes

## Open questions
- Does "any tree type" include one that borrows, such as a syntax tree whose names are `Str`s into its source? Today that doesn't compile. To allow it, both of the user's functions would have to take their node, which changes every caller and copies the node on each call. Such a tree also couldn't use `Frozen`.
- Should a deep tree of plain `List`s be cheap to walk? Today it isn't: a chain of 10,000 takes 3 s and 1.5 GB, and README.md says to use `Frozen`. The alternative is a function that takes a node apart, in place of one that lists its children.
- Should many `append_child` calls on one node be cheap? Today each rebuilds the node, so that `focus` is up to date and a refusal comes at once. The alternative is to move onto the new child and rebuild later.

SPEC.md leaves two choices to the builder, and README.md gives both: where the focus lands after a removal, and how a walk skips a subtree.

## Rules that must always hold
1. My original tree, and any cursor that I kept, stay as they were whatever I edit.
2. If I only move about, I get back the tree that I started with.
3. An unedited walk visits each node once, in the order that plain recursion would.
4. An impossible move is reported, and changes nothing.
5. An edit changes just the place that I made it at, and no later move loses it.
6. A walk that I pause and edit carries on from there, and misses nothing that was still ahead.
7. If my `rebuild` refuses a node's new children, I get its failure, and the cursor is as it was.
8. My `rebuild` is only called on the ancestors of an edit, and on a node that I give a child.
