// Compares the cursor with the model, using an ordinary `rebuild` whose calls each fail in turn.
import zipper { Zipper }
import ../trees { FrozenTree, Locked, TestTree, Tree, deep_sample, paths_in, tree }
import ./model { Model, node_at }
import ./steps { Step, basic_steps, subtree_for, take_step }

fn expect_same<T: TestTree>(cursor: Zipper<T>, model: Model) {
  var rebuilt = List<Tree>()
  root = cursor.tree((node, take children) => {
    built = node.with_children(children)
    rebuilt.push(built.plain())
    built
  })

  expect root.plain() == model.root
    and rebuilt == model.waiting.map(path => node_at(model.root, path))
  expect cursor.path() == model.path and cursor.depth() == model.path.size
  expect cursor.focus.plain() == node_at(model.root, model.path)
}

// Takes a step with both. The cursor first tries it with a `rebuild` that fails on its first call,
// then with one that fails on its second, and so on until the step goes through.
fn compare_step<T: TestTree>(edit cursor: Zipper<T>, edit model: Model, step: Step, subtree: Tree) {
  before = copy cursor
  root = copy model.root
  (expected, due_paths) = model.predict(step, subtree)
  due = (due_paths + model.tried(step, expected)).map(path => node_at(model.root, path))
  var allowed = 0
  loop {
    var rebuilt = List<Tree>()
    answer = take_step(edit cursor, root, step, T.from_plain(subtree), (node, take children) => {
      built = node.with_children(children)
      rebuilt.push(built.plain())
      if rebuilt.size > allowed { fail Locked { label: "call {rebuilt.size}" } }
      built
    }) catch failure {
      expect failure == Locked { label: "call {allowed + 1}" } and cursor == before
      allowed += 1
      continue
    }

    expect answer == expected and rebuilt == due and allowed == due.size
    if answer is :at_root | :searched(false, _)
        or (answer is :moved(false) and step is not :remove_and_skip) {
      expect cursor == before
    }

    return expect_same(cursor, model)
  }
}

// Runs the steps from the node at `start`.
fn compare<T: TestTree>(root: Tree, start: [Int], steps: [Step]) {
  original = T.from_plain(root)
  var cursor = Zipper.new(original), model = Model { root, path: start }
  for index in start { expect cursor.down(T.child_list, index) }

  var history = List<(Zipper<T>, Model)>()
  for number, step in steps {
    history.push((cursor, model))
    compare_step(edit cursor, edit model, step, subtree_for(number))
  }

  for (earlier, earlier_model) in history { expect_same(earlier, earlier_model) }
  expect original.plain() == root
}

pub fn compare_both(root: Tree, start: [Int], steps: [Step]) {
  compare<Tree>(root, start, steps)
  compare<FrozenTree>(root, start, steps)
}

test "any steps from any node agree with the model" (root: Tree, pick: u8, steps: List<Step>) {
  set_time_limit(480s)

  // Generated trees are often tiny, so each run also tries one that has depth.
  for start in [root, tree(deep_sample)] {
    paths = paths_in(start)
    compare_both(start, paths[Int(pick) % paths.size], steps)
  }
}

test "every three basic steps from every node of a small tree agree with the model" {
  set_time_limit(120s)

  root = tree("a(b(c(d) e(f g)) h)")
  for start in paths_in(root) {
    for first in basic_steps {
      for second in basic_steps {
        for third in basic_steps { compare_both(root, start, [first, second, third]) }
      }
    }
  }
}
