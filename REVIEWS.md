# Reviews

## 2027-01-06, after `find_next` was added
I found no bug in the code. README.md called one thing proved that isn't, which is the first gap below.

### What I tried
All of it was from a new program with an installed copy, apart from running the two demos.
- Adding the package with an empty cache, and releasing a program that searches.
- Two million random searches, jumps, edits and moves against a model of my own, in trees with many equal nodes. Each answer, path and tree agreed, and so did the nodes that a search asked about.
- Nodes that are optionals, empty records, texts or numbers with computed children. The least and the greatest Int as an index or a gap. The cursor's own focus, path and tree as arguments.
- Searches beside walks, with and without edits, in seven shapes of a million nodes, and in four shapes with plain Lists. They found the same matches, and a search took at most about twice as long.
- A `rebuild` that sorts, collapses, refuses or ignores children.

### Gaps for the owner to decide
1. **If `rebuild` ignores children that a node has no room for, a rearrangement loses a node and answers true.** Take `list(x sum(a b))`, with a `rebuild` that keeps a sum's first two children and returns a name as it is. On x, `move_to([1], 0, …)` is true and the tree is `list(sum(x a))`, so b is gone. `move_to([1, 0], 0, …)` is true and the tree is `list(sum(a b))`, so x is gone. NOTES.md's rule 9 allows this, and README.md says to have `rebuild` fail instead. But README.md also called it proved that no other node is lost with any `rebuild` that gives a node back from its own children, as this one does. Is correcting README.md enough, or should the move be refused?
2. **If `rebuild` sorts, a path that's read from `tree` can lead to another node.** In `0(1 2 3)`, replace 1 with 9. `tree` gives `0(2 3 9)`, where [1] is 3, but `go_to([1], …)` is true and lands on 2, so a `remove` then takes the wrong node. README.md warns of this, and says to call `to_root` first.
3. **A `remove_and_skip` that answers false has still removed the focus,** though false from a move or a rearrangement means that nothing changed. In `0(1 2(3 4))`, on 4, it's false and lands on 3, which the walk has already visited. README.md says so.
