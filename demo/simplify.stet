// A formula simplifier. It walks a formula, and rewrites each part that one of its rules matches.
import zipper { Zipper }

// The operands are Frozen, so that listing them shares them and doesn't copy them.
type Formula =
  | number(Int)
  | variable(Text)
  | sum(Frozen<Formula>, Frozen<Formula>)
  | product(Frozen<Formula>, Frozen<Formula>)

Formula is Shown {
  fn text(self) -> Text {
    match self {
      :number(value) => "{value}"
      :variable(name) => name
      :sum(a, b) => "({a} + {b})"
      :product(a, b) => "({a} * {b})"
    }
  }
}

fn sum(take a: Formula, take b: Formula) -> Formula { :sum(Frozen.of(a), Frozen.of(b)) }
fn product(take a: Formula, take b: Formula) -> Formula { :product(Frozen.of(a), Frozen.of(b)) }

fn operands_of(formula: Formula) -> List<Formula> {
  match formula {
    :number(_) | :variable(_) => []
    :sum(a, b) | :product(a, b) => [a.value, b.value]
  }
}

data WrongOperandCount { count: Int }

fn with_operands(formula: Formula, take operands: List<Formula>) -> Formula {
  match (formula, operands) {
    (:number(_) | :variable(_), []) => formula
    (:sum(_, _), [a, b]) => sum(a, b)
    (:product(_, _), [a, b]) => product(a, b)
    else => fail WrongOperandCount { count: operands.size }
  }
}

// Returns a simpler form of the formula's outermost operation, if there is one.
fn rewritten(formula: Formula) -> Formula? {
  match formula {
    :sum(:number(a), :number(b)) => :number(try a.checked_add(b))
    :product(:number(a), :number(b)) => :number(try a.checked_mul(b))
    :sum(:number(0), rest) | :sum(rest, :number(0)) => rest.value
    :product(:number(1), rest) | :product(rest, :number(1)) => rest.value
    :product(:number(0), _) | :product(_, :number(0)) => :number(0)
    else => none
  }
}

// How many numbers, variables and operations a formula has.
spec fn part_count(formula: Formula) -> Int {
  match formula {
    :number(_) | :variable(_) => 1
    :sum(a, b) | :product(a, b) => 1 + part_count(a) + part_count(b)
  }
}

// Rewrites each operation after its operands. A rule gives a number or one of those operands, so
// its answer needs no second look.
fn simplified(formula: Formula) -> Formula {
  // The rules are tried at most once for each part, so no shape of formula is slow.
  tested claim rewritten.calls.size <= part_count(formula)

  var cursor = Zipper.new(formula)
  loop {
    while cursor.down(operands_of) {}
    loop {
      if rewritten(cursor.focus) is some(simpler) { cursor.replace(simpler) }
      if cursor.right() { break }
      if not cursor.up(with_operands) { return cursor.focus }
    }
  }
}

fn main() {
  formula =
    sum(product(:variable("x"), sum(:number(3), :number(-2))), product(:number(0), :variable("y")))
  Console.print("{formula} = {simplified(formula)}")
}
