// This file and laws/ are only here for their proofs, and the package's users can't import them.
// A generic function is proved for the types and functions that it's given, so this gives three
// trees to the laws, which make every call that the cursor has.
import ./laws/comparisons
import ./laws/edits { Edit }
import ./laws/moves { Move }
import ./laws/plain { is_ordinary, is_lenient_twin }
import ./laws/rearrangements { Rearrangement }
import ./laws/rebuilds
import ./laws/searches
import ./laws/views
import ./laws/walks
import ./zipper { ChildrenOf, Matches, Rebuild, Zipper }

// Values to call the laws with. Each law is proved for all of its arguments, and not just these.
pub data Inputs<T: Owned + Copy> {
  root: T,
  height: Int,
  moves: List<Move>,
  path: List<Int>,
  change: Edit,
  how: Rearrangement,
}

spec fn Inputs.is_valid(self, children_of: ChildrenOf<T>) -> Bool {
  walks.is_within(@root, @height, children_of)
}

fn call_laws<T: Owned + Copy + Equal, E>(
  inputs: Inputs<T>,
  matches: Matches<T>,
  children_of: ChildrenOf<T>,
  rebuild: Rebuild<T, E>,
  lenient: Rebuild<T, E>,
) fails zipper.AtRoot | E {
  proved require inputs.is_valid(children_of)

  _ = moves.wander(inputs.root, inputs.moves, matches, children_of, rebuild)
  _ = walks.walk(inputs.root, inputs.height, children_of, rebuild)

  var cursor = views.start(inputs.root, children_of, rebuild)
  for move in inputs.moves {
    moves.make_move(edit cursor, move, matches, children_of, rebuild)
  }

  edits.make_edit(edit cursor, inputs.change, inputs.root, children_of, rebuild)
  _ = rearrangements.reach_destination(edit cursor, inputs.how, children_of, rebuild)
  rearrangements.spare_the_rest(edit cursor, inputs.how, children_of, rebuild, lenient)
  _ = views.jump(edit cursor, inputs.path, children_of, rebuild)
  _ = views.look(cursor, children_of, rebuild)
  var walker = copy cursor
  _ = searches.search_and_walk(edit cursor, edit walker, matches, children_of, rebuild)
  _ = comparisons.compare(cursor, walker, children_of, rebuild)
  for move in inputs.moves {
    rebuilds.watch_move(edit cursor, move, matches, children_of, rebuild)
  }

  rebuilds.watch_edit(edit cursor, inputs.change, inputs.root, children_of, rebuild)
  _ = rebuilds.watch_jump(edit cursor, inputs.path, children_of, rebuild)
  _ = rebuilds.watch_search(edit cursor, matches, children_of, rebuild)
  _ = rebuilds.watch_rearrangement(edit cursor, inputs.how, children_of, rebuild)
  _ = rebuilds.watch_tree(cursor, rebuild)

  // Nothing needs this lemma. It's cited so that it's proved for each tree.
  proof edits.other_branches_are_spared(
    inputs.root,
    [],
    inputs.change,
    inputs.root,
    children_of,
    rebuild,
  )
}

// Each tree's `rebuild` may refuse a node, so that the proofs also cover a call that fails.
pub data Refused {}

// This stands for any tree, with a number for each subtree. Nothing calls it, so the prover knows
// nothing about its functions.
pub fn any_tree(
  inputs: Inputs<Int>,
  matches: pure fn(Int) -> Bool,
  children_of: pure fn(Int) -> List<Int>,
  rebuild: pure fn(Int, take List<Int>) -> Int fails Refused,
  lenient: pure fn(Int, take List<Int>) -> Int fails Refused,
) {
  proved require inputs.is_valid(children_of)

  call_laws(inputs, matches, children_of, rebuild, lenient)
}

pub data PlainTree { label: Int, children: List<PlainTree> }

fn PlainTree.children_of(node: PlainTree) -> List<PlainTree> { node.children }

fn PlainTree.rebuild(node: PlainTree, take children: List<PlainTree>) -> PlainTree {
  if node.label < 0 { fail Refused {} }
  PlainTree { label: node.label, children }
}

fn PlainTree.lenient(node: PlainTree, take children: List<PlainTree>) -> PlainTree {
  PlainTree { label: node.label, children }
}

pub fn plain_tree(inputs: Inputs<PlainTree>, matches: pure fn(PlainTree) -> Bool) {
  proved require inputs.is_valid(PlainTree.children_of)

  call_laws(inputs, matches, PlainTree.children_of, PlainTree.rebuild, PlainTree.lenient)
}

// The kind of tree that README.md recommends.
pub data FrozenTree { label: Int, max_children: Int, children: Frozen<List<FrozenTree>> }

fn FrozenTree.children_of(node: FrozenTree) -> List<FrozenTree> { node.children.value }

fn FrozenTree.rebuild(node: FrozenTree, take children: List<FrozenTree>) -> FrozenTree {
  if children.size > node.max_children { fail Refused {} }
  FrozenTree { ..node, children: Frozen.of(children) }
}

fn FrozenTree.lenient(node: FrozenTree, take children: List<FrozenTree>) -> FrozenTree {
  FrozenTree { ..node, children: Frozen.of(children) }
}

pub fn frozen_tree(inputs: Inputs<FrozenTree>, matches: pure fn(FrozenTree) -> Bool) {
  proved require inputs.is_valid(FrozenTree.children_of)

  call_laws(inputs, matches, FrozenTree.children_of, FrozenTree.rebuild, FrozenTree.lenient)
}

// Some laws only apply to an ordinary `rebuild`. This shows that these two trees have one.
pub proof fn both_trees_are_ordinary() {
  claim is_ordinary(PlainTree.children_of, PlainTree.rebuild)
  claim is_ordinary(FrozenTree.children_of, FrozenTree.rebuild)
}

// Another needs a twin of `rebuild`. This shows that one with its refusals left out will do.
pub proof fn both_trees_have_twins() {
  claim is_lenient_twin(PlainTree.lenient, PlainTree.children_of, PlainTree.rebuild)
  claim is_lenient_twin(FrozenTree.lenient, FrozenTree.children_of, FrozenTree.rebuild)
}
