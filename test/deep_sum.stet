// Compares cursors on the deepest node of a sum of 100,000 terms.
import zipper { Zipper }
import ./trials { ensure, timed }

const term_count = 100_000

type Formula<N: Owned> = number(N) | variable(Text) | sum(Frozen<Formula<N>>, Frozen<Formula<N>>)

fn operands_of<N: Owned + Copy>(formula: Formula<N>) -> List<Formula<N>> {
  if formula is :sum(a, b) { [a.value, b.value] } else { [] }
}

fn with_operands<N: Owned + Copy>(
  formula: Formula<N>,
  take operands: List<Formula<N>>,
) -> Formula<N> {
  if operands is [a, b] { :sum(Frozen.of(a), Frozen.of(b)) } else { formula }
}

// Adds up x and each term, and returns a cursor on x.
fn cursor_on_x<N: Owned + Copy>(term: fn(Int) -> N) -> Zipper<Formula<N>> {
  var formula: Formula<N> = :variable("x")
  for index in 0..term_count {
    formula = :sum(Frozen.of(formula), Frozen.of(:number(term(index))))
  }

  var cursor = Zipper.new(formula)
  is_found = cursor.find_next(part => part is :variable("x"), operands_of, with_operands)
  ensure(is_found and cursor.depth() == term_count, "x is the deepest node")
  cursor
}

fn compare<T: Owned + Copy + Equal>(name: Str, a: Zipper<T>, b: Zipper<T>, are_equal: Bool) {
  timed("comparing {name}", 1s, () => ensure((a == b) == are_equal, "`==` is right for {name}"))
}

fn compare_sums<N: Owned + Copy + Equal>(term: fn(Int) -> N) {
  var cursor = cursor_on_x(term), twin = cursor_on_x(term)
  saved = copy cursor
  compare("a cursor with its copy", cursor, saved, are_equal: true)
  compare("separate sums", cursor, twin, are_equal: true)

  changed = cursor_on_x(index => term(if index == 50_000 { -1 } else { index }))
  compare("sums that differ in one term", cursor, changed, are_equal: false)

  cursor.replace(:variable("w"))
  twin.replace(:variable("w"))
  compare("an edited cursor with an earlier copy", cursor, saved, are_equal: false)
  compare("an edited cursor with its copy", cursor, copy cursor, are_equal: true)
  compare("separate sums with the same edit", cursor, twin, are_equal: true)
}

fn main() {
  compare_sums(index => F64(index))
  compare_sums(index => index)
}
