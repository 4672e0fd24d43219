import ./figure { Cell, Figure, Precision }
import ./helpers { amount_of, number }
import ./problem { Problem }

// An empty value is a blank.
fn cell(row: Size, value: Str, precision: Str = "1") -> Expression {
  figure = Figure { amount: amount_of(value), precision: Precision.parse(precision) }

  :cell(Cell { period: 0, table: 0, row, column: 0 }, Frozen.of(figure))
}

fn outcome_of(
  left: Expression,
  comparison: Comparison,
  right: Expression,
  blanks: Blanks = :lacking,
) -> Outcome {
  Equation { left, comparison, right, blanks }.outcome()
}

test "each figure allows half of its own step, and a tie passes" {
  parts = Expression.binary(:add, cell(1, "4000", "1000"), cell(2, "300", "100"))
  expect outcome_of(cell(0, each("3749.5", "4850.5")), :equal, parts) == :passed
  expect outcome_of(cell(0, each("3749.49", "4850.51")), :equal, parts) == :failed
}

test "an exact figure allows nothing" {
  expect outcome_of(cell(0, "7", "exact"), :equal, cell(1, "7", "exact")) == :passed
  expect outcome_of(cell(0, "7", "exact"), :equal, cell(1, "7.001", "exact")) == :failed
}

test "a strict comparison fails where the ranges only touch" {
  expect outcome_of(cell(0, "5"), :at_most, cell(1, "4")) == :passed
  expect outcome_of(cell(0, "5"), :below, cell(1, "4")) == :failed
  expect outcome_of(cell(0, "5"), :below, cell(1, "5")) == :passed
  expect outcome_of(cell(0, "6"), :at_most, cell(1, "4")) == :failed
  expect outcome_of(cell(0, "4"), :at_least, cell(1, "5")) == :passed
  expect outcome_of(cell(0, "4"), :above, cell(1, "5")) == :failed
  expect outcome_of(cell(0, "5"), :above, cell(1, "5")) == :passed
  expect outcome_of(cell(0, "4"), :at_least, cell(1, "6")) == :failed
}

test "a reported zero is a range, and a blank is missing or exactly nothing" {
  small = cell(0, "400")
  expect outcome_of(small, :equal, cell(1, "0", "1000")) == :passed
  expect outcome_of(small, :equal, cell(1, "", "1000")) == :lacking_data
  expect outcome_of(small, :equal, cell(1, "", "1000"), :zero) == :failed
  expect outcome_of(cell(0, "0"), :equal, cell(1, "", "1000"), :zero) == :passed
}

test "a ratio allows for the rounding of its parts" {
  ratio = Expression.binary(:divide, cell(1, "10"), cell(2, "100"))
  expect outcome_of(cell(0, each("0.0945", "0.1055"), "0.0001"), :equal, ratio) == :passed
  expect outcome_of(cell(0, each("0.0944", "0.1056"), "0.0001"), :equal, ratio) == :failed
}

test "a divisor that could be zero leaves the check lacking data" {
  ratio = Expression.binary(:divide, cell(1, "10"), cell(2, each("0", "0.5", "")))
  expect outcome_of(:number(number("3")), :equal, ratio, :zero) == :lacking_data
}

test "a precision is exact or a positive step" {
  expect Precision.parse(each("0", "-1", "", "thousands")) fails Problem { .. }
}
