// Short ways to build the values that several modules' tests need.
import ./check { Check }
import ./expression { Blanks }
import ./figure { Precision }
import ./filing { Address, Filing, Table }
import ./formula { Formula }
import ./fraction { Fraction }

pub fn number(text: Str) -> Fraction { Fraction.parse(text) else panic("that's a decimal") }

const letters = "abcdefgh"

// Returns a filing with one column, whose rows are a, b, c and so on. A figure is written as "12",
// "1200~100" if it's rounded to 100, or "" if it's blank.
pub fn column_of(figures: [Text]) -> Filing {
  rows = letters[..figures.size].char_list().map(letter => "{letter}")
  table = Table { name: "T", rows, columns: ["x"], precision: :rounded(number("1")) }
  var filing = Filing(["Q1"], [table])
  for at, figure in figures {
    (amount, precision) = figure.cut('~')
    address = Address { period: "Q1", table: "T", row: rows[at], column: "x" }
    filing.add(address, Fraction.parse(amount), Precision.parse(precision else "1"))
  }

  filing
}

// Returns checks on that column, where "#a" is short for T[a,x].
pub fn checks_of(formulas: [Text], blanks: Blanks = :lacking) -> List<Check> {
  var checks = List<Check>()
  for at, formula in formulas {
    var text = copy formula
    for letter in letters.chars { text = text.replace("#{letter}", "T[{letter},x]") }
    checks.push(Check { id: "v{at}", formula: Formula.parse(text), blanks })
  }

  checks
}
