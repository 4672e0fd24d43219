// Writes a term with every group in parentheses, and just the row of each reference.
fn Term.shape(self) -> Text {
  match self {
    :number(number) => number.text()
    :cells(reference) => match reference.rows {
      :fixed(:one(name)) => name
      else => "…"
    }
    :unary(operator, operand) => "{operator.name}({operand.shape()})"
    :combined(operator, terms) => "{operator.name}({terms.map(term => term.shape()).join(" ")})"
    :product(factors) => "product({factors.map(factor => factor.shape()).join(" ")})"
  }
}

fn Factor.shape(self) -> Text { "{if @is_divisor { "/" } else { "" }}{@term.shape()}" }

fn shape(side: Str) -> Text { Formula.parse("0 = {side}").right.shape() }

fn refusal(text: Str) -> Text {
  _ = Formula.parse(text) catch e { return e.message }
  "accepted"
}

test "products bind before sums" {
  expect shape("T[a,x] + 2 * T[b,x] - 3") == "add(a product(2 b) negate(3))"
  expect shape("1 - (2 - 3)") == "add(1 negate(add(2 negate(3))))"
  expect shape("8 / 4 * -3 / 0.5") == "product(8 /4 negate(3) /0.5)"
  expect shape("max(0, min(T[*,x]), abs(sum(T[a..c,x], 1)))")
    == "greater(0 lesser(…) absolute(add(… 1)))"
}

test "each comparison is read" {
  comparison = each(Comparison.all)
  expect Formula.parse("1{comparison.symbol}2").comparison == comparison
}

test "a reference has rows, columns and perhaps an earlier period" {
  formula =
    Formula.parse(`F01.01[$row, 010, -4] = sum( 'Own funds' [ 1.1..1.3 , $column ], T["it's", *])`)
  expect formula.references() == [
    Reference { table: "F01.01", rows: :current, columns: :fixed(:one("010")), periods_back: 4 },
    Reference {
      table: "Own funds",
      rows: :fixed(:span("1.1", "1.3")),
      columns: :current,
      periods_back: 0,
    },
    Reference { table: "T", rows: :fixed(:one("it's")), columns: :fixed(:all), periods_back: 0 },
  ]
}

test "a table's name may begin with a digit" {
  name = each("2052a", "32.01")
  expect Formula.parse("{name}[a,x] >= 0").references().map(reference => reference.table) == [name]
}

table Piece  | text: Str {
  letter     | "a"
  digit      | "7"
  underscore | "_"
  dotted     | "0.1"
}

test "a plain name means the same without its quotes, wherever it's used" (
  first: Piece,
  rest: [Piece?; 3],
) {
  name = first.text + rest.map(piece => piece?.text else "").join("")
  pattern = "2.5 * N[N, N] <= sum(N [N..N, N, -1]) - 1"
  expect Formula.parse(pattern.replace("N", name))
    == Formula.parse(pattern.replace("N", "'{name}'"))
}

test "a mistake is reported with its position" {
  expect refusal("T[a,x]") == "expected =, <=, >=, < or >, at character 7"
  expect refusal("1 = 2 = 3") == "expected an operator or the end, at character 7"
  expect refusal("1 == 2") == "expected a number, a table or a function, at character 4"
  expect refusal("1 = 1.2.3") == "expected a number, at character 5"
  expect refusal("1 = avg(2)") == "expected sum, min, max or abs, at character 5"
  expect refusal("1 = T[$column, x]") == "expected a row, at character 7"
  expect refusal("1 = T[a, x, -]") == "expected a number of periods, at character 14"
  expect refusal("1 = " + "(".repeat(500)) == "the formula is nested too deeply"
}

test "a range of cells can't stand for one number" {
  side =
    each("T[*,x]", "-T[a,*]", "abs(T[a..b,x])", "sum(2 * T[*,x])", "sum(1 - T[*,x])", "1 / T[*,x]")
  expect refusal("1 = {side}").starts_with("a range of cells has to be")
}

test "damaged text is refused or read, and never panics" (position: u8, inserted: Char?) {
  text = "F1.1[$row, 'a b', -1] * 0.5 <= sum(T[a..c, *]) / abs(2 - T[a, $column])"
  at = Int(position) % text.size
  _ = refusal(
    if inserted is some(char) { "{text[..at]}{char}{text[at + 1..]}" } else { text[..at] }
  )
}
