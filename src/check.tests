import ./coverage { list_places }
import ./filing { Address, Table }
import ./helpers { number }

// T and U are due every quarter, Y only in Q3, and N never. U has no row c.
fn sample_filing() -> Filing {
  t = Table { name: "T", rows: ["a", "b", "c"], columns: ["x", "y"], precision: :exact }
  u = Table { ..t, name: "U", rows: ["b", "a"] }
  Filing(
    ["Q1", "Q2", "Q3"],
    [t, u, Table { ..t, name: "Y", periods: ["Q3"] }, Table { ..t, name: "N", periods: [] }],
  )
}

fn check(formula: Str) -> Check { Check { id: "v1", formula: Formula.parse(formula) } }

fn Check.places(self) -> Text {
  places = list_places([@coverage(sample_filing())])
  places.map(place => "Q{place.period + 1}{place.row else ""}{place.column else ""}").join(" ")
}

test "a check covers every period, and every row and column that it steps through" {
  expect check("T[a,x] = 1").places() == "Q1 Q2 Q3"
  expect check("U[$row,x] = T[$row,y]").places() == "Q1b Q1a Q2b Q2a Q3b Q3a"
  expect check("Y[$row,$column] >= 0").places() == "Q3ax Q3ay Q3bx Q3by Q3cx Q3cy"
}

test "the first table that uses $row supplies its names, whatever the operators" {
  operators = ["*", "/", "+"]
  (first, second, third) = (each(operators), each(operators), each(operators))
  last = each("U[a,x]", "sum(U[*,x])", "U[a,y]", "sum(U[a,y..y])")
  formula = "1 {first} U[$row,x] {second} T[$row,x] {third} {last} = 1"
  expect check(formula).places() == "Q1b Q1a Q2b Q2a Q3b Q3a"
}

test "a place that's listed twice is covered once" {
  narrowed = Check {
    ..check("T[$row,$column] >= 0"),
    periods: ["Q2", "Q2"],
    rows: ["c", "b..c"],
    columns: ["y"],
  }

  expect narrowed.places() == "Q2by Q2cy"
}

test "a check applies only where every table that it reads is due" {
  expect check("T[a,x] = Y[a,x]").places() == "Q3"
  expect check("T[a,x] = T[a,x,-1]").places() == "Q2 Q3"
  expect check("Y[a,x] = T[a,x,-2]").places() == "Q3"
  expect check(each("T[a,x] = Y[a,x,-1]", "T[a,x] = T[a,x,-3]", "T[a,x] = N[a,x]")).places() == ""
}

test "a name that doesn't exist is refused, and never skipped" {
  expect check("V[a,x] = 1").places() fails Problem { message: "the return has no table V" }
  expect check("N[a,z] = 1").places() fails Problem { message: "table N has no column z" }
  expect check("T[$row,x] = U[$row,x]").places() fails Problem { message: "table U has no row c" }
  expect Check { ..check("T[a,x] = 1"), periods: ["Q4"] }.places() fails Problem {
    message: "the return has no period Q4",
  }

  expect Check { ..check("T[a,x] = 1"), rows: ["a"] }.places() fails Problem {
    message: "it lists rows, but its formula has no $row",
  }
}

test "an equation reads the cells of its place, matching rows by name" {
  var filing = sample_filing()
  for (period, table, row, column, amount) in [
    ("Q2", "T", "a", "x", "1"),
    ("Q2", "T", "a", "y", "20"),
    ("Q2", "U", "a", "y", "300"),
    ("Q1", "U", "a", "y", "4000"),
    ("Q2", "U", "b", "y", "50000"),
  ] {
    filing.add(Address { period, table, row, column }, number(amount))
  }

  place = Place { check: 0, period: 1, row: "a", column: "y" }
  equation =
    check("sum(T[$row,*]) = U[$row,$column] - U[$row,$column,-1] / 2").equation(filing, place)
  expect equation.left.range(:lacking)?.low.text() == "21"
  expect equation.right.range(:lacking)?.low.text() == "-1700"
}

// Writes an expression with every group in parentheses, and just the row of each cell.
fn shape_of(side: Expression) -> Text {
  match side {
    :number(number) => number.text()
    :cell(cell, _) => ["a", "b", "c"][cell.row]
    :unary(operator, operand) => "{operator.name}({shape_of(operand)})"
    :binary(operator, left, right) => "{operator.name}({shape_of(left)} {shape_of(right)})"
  }
}

fn shape(side: Str, row: Text? = none) -> Text {
  place = Place { check: 0, period: 1, row, column: none }
  shape_of(check("0 = {side}").equation(sample_filing(), place).right)
}

test "the factors are divided by all the divisors at once" {
  expect shape("8 / 4 * -3 / 0.5") == "divide(multiply(8 negate(3)) multiply(4 0.5))"
}

test "a divisor stays with the last factor before it that shares a cell with it" {
  expect shape("T[a,x] / (T[a,x] + T[b,x]) * T[c,x]") == "multiply(c divide(a add(a b)))"
  expect shape("T[a,x] * T[c,x] / (T[a,x] + T[b,x])") == "multiply(c divide(a add(a b)))"
  expect shape("T[a,x] * T[c,x] / sum(T[a..b,x])") == "multiply(c divide(a add(a b)))"
  expect shape("T[c,x] * T[a,x] / sum(T[*,x]) / 2")
    == "divide(multiply(c divide(a add(a add(b c)))) 2)"
  expect shape("T[a,x] / T[$row,x] / T[a,x]", row: "a") == "divide(divide(a a) a)"
  expect shape("T[a,x] / T[$row,x] / T[a,x]", row: "b") == "divide(divide(a a) b)"

  other = each("T[b,x]", "U[a,x]", "T[a,y]", "T[a,x,-1]")
  expect shape("T[a,x] / {other} * T[c,x]").starts_with("divide(multiply(a c) ")
}
