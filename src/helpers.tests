// Short ways to build the values that several modules' tests need.
import ./check { Check }
import ./correction { Correction }
import ./equation { Comparison, Equation }
import ./expression { Blanks }
import ./figure { Cell, Precision }
import ./filing { Address, Filing, Table }
import ./formula { Formula }
import ./fraction { Fraction }
import ./report { judge }

pub fn number(text: Str) -> Fraction {
  Fraction.parse(text) catch _ { panic("that's a decimal") }
}

// An empty text is a blank.
pub fn amount_of(text: Str) -> Fraction? {
  if text.is_empty() { none } else { number(text) }
}

const letters = "abcdefgh"

// Returns a filing with one column, whose rows are a, b, c and so on. A figure is written as "12",
// "1200~100" if it's rounded to 100, or "" if it's blank.
pub fn column_of(figures: [Text]) -> Filing {
  rows = names_of(letters[..figures.size])
  table = Table { name: "T", rows, columns: ["x"], precision: :rounded(number("1")) }
  var filing = Filing(["Q1"], [table])
  for at, figure in figures {
    (amount, precision) = figure.cut('~')
    address = Address { period: "Q1", table: "T", row: rows[at], column: "x" }
    filing.add(address, amount_of(amount), Precision.parse(precision else "1"))
  }

  filing
}

// Returns checks on that column, where "#a" is short for T[a,x].
pub fn checks_of(formulas: [Text], blanks: Blanks = :lacking) -> List<Check> {
  var checks = List<Check>()
  for at, formula in formulas {
    var text = copy formula
    for letter in letters.chars { text = text.replace("#{letter}", "T[{letter},x]") }
    checks.push(Check { id: "v{at}", formula: Formula.parse(text), blanks })
  }

  checks
}

// Returns one check on such a column, with its figures filled in.
pub fn equation_of(figures: [Text], formula: Text, blanks: Blanks = :lacking) -> Equation {
  judge(column_of(figures), checks_of([formula], blanks)).findings[0].equation
}

// Writes a correction to that column as "a=1 b=", where b would be blank.
pub fn changes_text(correction: Correction) -> Text {
  correction.changes.map(each => "{Char(letters[each.cell.row])}={each.text else ""}").join(" ")
}

pub fn corrections_of(figures: [Text], formulas: [Text], blanks: Blanks = :lacking) -> List<Text> {
  judge(column_of(figures), checks_of(formulas, blanks)).corrections.map(each => changes_text(each))
}

pub const cell_a = Cell { period: 0, table: 0, row: 0, column: 0 }

pub type Small = Int where -9 <= it <= 9
pub type Letter = a | b | c | d

// A figure for `column_of`, for generated tests.
pub data Entry { amount: Small?, step: StepSize }
pub type StepSize = Int where 0 <= it <= 3  // 0 is exact

pub fn Entry.text(self) -> Text {
  amount = @amount.map(amount => "{amount}") else ""
  if @step == 0 { "{amount}~exact" } else { "{amount}~{@step}" }
}

// A formula for `checks_of`, for generated tests: a cell, with three changes made to it in turn.
pub data Recipe { start: Letter, changes: [Change; 3], comparison: Comparison, other: Operand }
pub data Change { action: Action, operand: Operand }
pub type Operand = cell(Letter) | number(Small)

pub table Action | pattern: Str {
  keep           | "X"
  add            | "(X + Y)"
  subtract_from  | "(Y - X)"
  multiply       | "(Y * X)"
  divide         | "(X / Y)"
  divide_into    | "(Y / X)"
  distance       | "abs(X - Y)"
  cap            | "min(X, Y)"
  floor          | "max(Y, X)"
}

pub fn Recipe.text(self) -> Text {
  var side = "#{@start.name}"
  for change in @changes {
    side = change.action.pattern.replace("Y", change.operand.text()).replace("X", side)
  }

  "{side} {@comparison.symbol} {@other.text()}"
}

// Like `text`, but the innermost cell is #a, and no other cell is.
pub fn Recipe.reading_a_once(self) -> Text {
  formula = Recipe { ..self, start: :d }.text().replace("#a", "#b")
  (before, after) = formula.cut_text("#d")
  "{before}#a{after else ""}"
}

fn Operand.text(self) -> Text {
  match self {
    :cell(letter) => "#{letter.name}"
    :number(number) => "({number})"
  }
}

// One sum of #a, #b and #c divided by another. Each has three weights, and then a constant.
pub data Division { top: [Small; 4], bottom: [Small; 4], setting: Setting }

// Places where a division could stand. Each comes to N / D, if #d is exactly 1.
pub table Setting | pattern: Str {
  alone           | "N / D"
  scaled_before   | "100 * N / D / 100"
  scaled_between  | "N * 100 / 100 / D"
  scaled_after    | "N / D * 100 / 100"
  negated         | "-(-N / D)"
  capped          | "min(N / D, 9999)"
  distance        | "abs(N / D + 9999) - 9999"
  beside_a_repeat | "N / D + #d - #d"
  after_a_figure  | "#d * N / D"
  around_a_figure | "N * #d / D"
  times_a_figure  | "N / D * #d"
  over_a_figure   | "N / D / #d"
  times_a_share   | "N / D * #d / (2 * #d - 1)"
}

pub fn Division.text(self) -> Text {
  @setting.pattern.replace("N", sum_text(@top)).replace("D", sum_text(@bottom))
}

fn sum_text(weights: [Small; 4]) -> Text {
  "({weights[0]} * #a + #b * {weights[1]} - {-weights[2]} * #c + {weights[3]})"
}

// Two tables that have the same rows in different orders, so a span means other rows in each. A
// test gives them either three rows or six.
pub table Twin | three: Str | six: Str {
  t            | "abc"      | "abcdef"
  u            | "cab"      | "ebfadc"
}

pub fn Twin.three_rows(self) -> List<Text> { names_of(@three) }
pub fn Twin.six_rows(self) -> List<Text> { names_of(@six) }

fn names_of(rows: Str) -> List<Text> { rows.char_list().map(letter => "{letter}") }
