# Reviews

## 2027-01-06, after `find_next` was added
I found no bug in the code. README.md called one thing proved that isn't, which is the first gap below.

### What I tried
All of it was from a new program with an installed copy, apart from running the two demos.
- Adding the package with an empty cache, and releasing a program that searches.
- Two million random searches, jumps, edits and moves against a model of my own, in trees with many equal nodes. Each answer, path and tree agreed, and so did the nodes that a search asked about.
- Nodes that are optionals, empty records, texts or numbers with computed children. The least and the greatest Int as an index or a gap. The cursor's own focus, path and tree as arguments.
- Searches beside walks, with and without edits, in seven shapes of a million nodes, and in four shapes with plain Lists. They found the same matches, and a search took at most about twice as long.
- A `rebuild` that sorts, collapses, refuses or ignores children.

### Gaps for the owner to decide
1. **If `rebuild` ignores children that a node has no room for, a rearrangement loses a node and answers true.** Take `list(x sum(a b))`, with a `rebuild` that keeps a sum's first two children and returns a name as it is. On x, `move_to([1], 0, …)` is true and the tree is `list(sum(x a))`, so b is gone. `move_to([1, 0], 0, …)` is true and the tree is `list(sum(a b))`, so x is gone. NOTES.md's rule 9 allows this, and README.md says to have `rebuild` fail instead. But README.md also called it proved that no other node is lost with any `rebuild` that gives a node back from its own children, as this one does. Is correcting README.md enough, or should the move be refused?
2. **If `rebuild` sorts, a path that's read from `tree` can lead to another node.** In `0(1 2 3)`, replace 1 with 9. `tree` gives `0(2 3 9)`, where [1] is 3, but `go_to([1], …)` is true and lands on 2, so a `remove` then takes the wrong node. README.md warns of this, and says to call `to_root` first.
3. **A `remove_and_skip` that answers false has still removed the focus,** though false from a move or a rearrangement means that nothing changed. In `0(1 2(3 4))`, on 4, it's false and lands on 3, which the walk has already visited. README.md says so.

## 2027-01-06, a second review, of what the first left out
I found one bug, which is one of speed. I saw no answer that SPEC.md, README.md or NOTES.md rules out.

### The bug
**`==` on two cursors deep in a tree takes minutes, even with Frozen children.**
- **Input.** Take demo/simplify.stet's kind of formula, with `number(F64)`. Start from `x`, and make it `sum(formula, :number(F64(i)))` 100,000 times, which is twice the size in that demo's test. Make a cursor, `find_next` the variable, keep `saved = copy cursor`, and ask `cursor == saved`, as a program would to see whether there's anything to undo.
- **The right answer** is true, in well under a second. Building the formula and finding x take 24 ms, and comparing both cursors' `path()` and `tree(…)` takes 8 ms. README.md doesn't mention `==`, but zipper.stet gives it to callers and the tests use it. README.md says that there's no limit on depth, and this isn't among the things that it calls slow.
- **What it did.** It answered true after 123 s, in a program from `stet build`. The time grows with the square of the depth: 1.1 s for 10,000 terms, and 29 s for 50,000. With `number(Int)`, a cursor and its copy take only 9 ms, but two cursors on x in equal formulas that were built separately took 200 s.

### What I tried
All of it was from new programs with an installed copy.
- Callbacks that count, print, sleep, panic, give out new ids, or search with another cursor, both built and released.
- Three tasks that edit copies of one cursor at once, and returning a cursor a million deep from an isolated task.
- A JSON-like tree whose children are in Maps, Boxes and Lists, with NaN, -0.0 and odd keys, and a `rebuild` that refuses a repeated key.
- Releasing a caller that says `must not panic`, as JavaScript and as Wasm. In 200,000 random steps with undo the two agreed, and every cursor that I kept still had its path and its tree at the end. Both searched, edited and rearranged a chain of a million.
- Emptying a row and a chain of a million with `remove`, growing them node by node, and a `go_to` and an edit for each of a million siblings in turn. Each took under half a second.
- README.md's figures for inserting and for a plain chain's memory, which held. Its 40,000 calls of `append_child` took 7 s here, where it says about 4 s.
- slow/claims.sh, which passed.

### Gaps for the owner to decide
1. **The plain loop for removing every match leaves some behind.** In `0(7 7 7 7 1)`, `while cursor.find_next(p => p.n == 7, …) { _ = cursor.remove(…) }` gives `0(7 7 1)`. So does the same loop with `remove_and_skip`, which README.md recommends for walks. Each call does what it says: a removal lands on the next node, and a search doesn't test the focus. But README.md doesn't warn of the two together. `while (matches(cursor.focus) or cursor.find_next(matches, …)) and cursor.remove_and_skip(…) {}` gives `0(1)`. Likewise, `remove` and then `next` on 1 in `0(1 2 3)` passes over 2, while README.md only warns that `remove` may land on a node that was already visited.
2. **If `children_of` leaves some children out, an edit beside them deletes them.** An outliner might do that to hide finished headings. In `0(1 2 3)`, with a `children_of` that hides 2 and README.md's `rebuild`, moving about keeps the tree, but replacing 1 with 9 gives `0(9 3)`. That's the caller's mistake, but README.md doesn't warn of it.
3. **A walk that rearranges can miss nodes, or go round in a circle.** In `0(1 2 3)`, a `move_later` on 1 means that 2 is never visited. A `move_earlier` on each node visited 1, 2, 1, 2 and so on until I stopped it. README.md says so.
4. **Two more things are costly to repeat in a wide node,** beyond the three that README.md lists, though both follow from the costs that it gives. `down(children_of, i)` and `up` for each of 40,000 children took 16 s. Keeping 1,000 cursors for undo among 100,000 Frozen siblings took 1.5 GB.
