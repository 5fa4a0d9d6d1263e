// Compares the cursor with the model, using a `rebuild` that reshapes or refuses some nodes.
import zipper { Zipper }
import ../trees {
  Locked, TestTree, Tree, binary_sample, deep_sample, paths_in, rebuild, rebuild_collapsing,
  rebuild_sorting, tree,
}
import ./model { Model, change_at, node_at }
import ./steps { Step, basic_steps, subtree_for, take_step }

// The kinds of `rebuild` that the proofs about the whole tree leave out. With :needs_two, a
// tree of operations is refused from when one loses an operand until it's given another.
pub type Quirk = sorts | collapses | needs_two

pub fn rebuild_with(quirk: Quirk, node: Tree, take children: List<Tree>) -> Tree {
  match quirk {
    :sorts => rebuild_sorting(node, children)
    :collapses => rebuild_collapsing(node, children)
    :needs_two if children.size == 2 => rebuild(node, children)
    :needs_two => fail Locked { label: node.label }
  }
}

// Rebuilds the nodes at these paths in turn. Returns none if one is refused.
fn rebuilt_at(take root: Tree, paths: [List<Int>], quirk: Quirk) -> Tree? {
  for path in paths {
    node = node_at(root, path)
    built = rebuild_with(quirk, node, node.children) catch _ { return none }
    change_at(edit root, path, place => place = built)
  }

  root
}

pub fn compare_with_quirk(quirk: Quirk, root: Tree, start: [Int], steps: [Step]) {
  var cursor = Zipper.new(root), model = Model { root, path: start }
  for index in start { expect cursor.down(Tree.child_list, index) }

  for number, step in steps {
    subtree = subtree_for(number)
    answer = some(take_step(edit cursor, model.root, step, subtree, (node, take children) => {
      rebuild_with(quirk, node, children)
    })) catch _ {
      none
    }

    var after = copy model
    (expected, due) = after.predict(step, subtree)
    if rebuilt_at(after.root, due, quirk) is some(changed)
        and rebuilt_at(changed, after.tried(step, expected), quirk) is not none {
      expect answer == expected
      model = Model { ..after, root: changed }
    } else {
      expect answer is none
    }

    whole = some(cursor.tree((node, take children) => {
      rebuild_with(quirk, node, children)
    })) catch _ {
      none
    }

    expect whole == rebuilt_at(model.root, model.waiting, quirk)
    expect cursor.path() == model.path and cursor.focus == node_at(model.root, model.path)
  }
}

test "any steps agree with the model if rebuild reshapes or refuses" (
  quirk: Quirk,
  pick: u8,
  steps: List<Step>,
) {
  for root in [tree(deep_sample), tree(binary_sample)] {
    paths = paths_in(root)
    compare_with_quirk(quirk, root, paths[Int(pick) % paths.size], steps)
  }
}

test "every three basic steps agree with the model if rebuild reshapes or refuses" {
  set_time_limit(120s)

  quirk = each(Quirk.all)
  root = tree(binary_sample)
  for start in paths_in(root) {
    for first in basic_steps {
      for second in basic_steps {
        for third in basic_steps {
          compare_with_quirk(quirk, root, start, [first, second, third])
        }
      }
    }
  }
}
