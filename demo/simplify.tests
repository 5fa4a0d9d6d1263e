import system { FakeLog, FakeStdout }

test "the demo prints a formula and its simplest form" {
  var stdout = FakeStdout.new()
  code = with Console = edit stdout, Log = FakeLog.new() { main() }
  expect code == 0 and stdout.out.utf8_lossy() == "((x * (3 + -2)) + (0 * y)) = x\n"
}

fn is_simplest(formula: Formula) -> Bool {
  rewritten(formula) is none and operands_of(formula).all(is_simplest)
}

test "no rule matches any part of a simplified formula" (formula: Formula) {
  expect is_simplest(simplified(formula))
}

// Simplifies by plain recursion, with no cursor.
fn recursively_simplified(formula: Formula) -> Formula {
  operation = with_operands(formula, operands_of(formula).map(recursively_simplified))
  if rewritten(operation) is some(simpler) { recursively_simplified(simpler) } else { operation }
}

test "the cursor gives the formula that plain recursion would" (formula: Formula) {
  expect simplified(formula) == recursively_simplified(formula)
}

test "a sum of 50,000 terms that each need a rewrite is simplified" {
  var formula = Formula.variable("x"), expected = Formula.variable("x")
  for _ in 0..50_000 {
    formula = sum(formula, product(:number(1), :variable("y")))
    expected = sum(expected, :variable("y"))
  }

  expect simplified(formula) == expected
}

test "a sum that has lost an operand can be mended before the cursor leaves it" {
  var cursor = Zipper.new(sum(:variable("x"), :variable("y")))
  expect cursor.down(operands_of)
  first = cursor.remove(with_operands).subtree
  expect cursor.up(with_operands) fails WrongOperandCount { count: 1 }
  cursor.insert_right(first)
  expect cursor.up(with_operands) and "{cursor.focus}" == "(y + x)"
}
