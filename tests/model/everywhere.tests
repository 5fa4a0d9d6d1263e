// Tries every jump, search and rearrangement in a small tree, with both of the other harnesses.
import ../trees { paths_in, tree }
import ./ordinary { compare_both }
import ./quirks { Quirk, compare_with_quirk }
import ./steps { Step, Target, all_steps, preludes, short_rearrangements }

// Runs the steps from every node of a small tree, with each kind of tree and of `rebuild`.
fn compare_everywhere(steps: [Step]) {
  root = tree("a(e(g f) b(d c))")
  for start in paths_in(root) {
    compare_both(root, start, steps)
    for quirk in Quirk.all { compare_with_quirk(quirk, root, start, steps) }
  }
}

test "a jump from any node to any path agrees with the model" {
  for prelude in preludes {
    for node in 0..9 {
      for child in [none, some(-1), some(0), some(2), some(3)] {
        compare_everywhere(prelude + [:go_to(Target { node: u8(node), child }), :up])
      }
    }
  }
}

test "a search from any node to any later one agrees with the model" {
  for prelude in preludes {
    for misses in 0..=8 {
      compare_everywhere(prelude + [:find_next(misses), :find_next(1), :up])
    }
  }
}

test "a move from any node to any gap agrees with the model" {
  set_time_limit(120s)

  for prelude in preludes {
    for node in 0..9 {
      for gap in -1..=4 {
        move: Step = :rearrange(:move_to(Target { node: u8(node) }, gap))
        compare_everywhere(prelude + [move, :next])
      }
    }
  }
}

test "any step between two rearrangements agrees with the model" {
  set_time_limit(120s)

  for first in short_rearrangements {
    for second in all_steps {
      for third in short_rearrangements { compare_everywhere([first, second, third]) }
    }
  }
}
