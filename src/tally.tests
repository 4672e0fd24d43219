import ./change { Amounts, outcome_with }
import ./helpers { Entry, Letter, Recipe, Small, cell_a, checks_of, column_of }
import ./report { judge }
import ./fraction { Fraction }

test "a tally comes out as its check would if it were judged again" (
  entries: [Entry; 4],
  recipe: Recipe,
  is_long: Bool,
  blanks: Blanks,
  changes: List<(Letter, Small?)>,
) {
  padding = if is_long { " + min(0{", 0 * #e".repeat(most_short_cells)})" } else { "" }
  filing = column_of(entries.map(each => each.text()) + ["1"])
  formula = recipe.text().replace("#b", "(#b{padding})")
  equation = judge(filing, checks_of([formula], blanks)).findings[0].equation

  var tally = Tally(equation), amounts = Amounts(), refiled = entries
  expect tally.outcome() == equation.outcome()
  for (letter, small) in changes {
    (cell, amount) = (Cell { ..cell_a, row: Int(letter) }, small.map(n => Fraction.from_int(n)))
    tally = tally.with_change(Change { cell, amount, text: amount?.text() })
    amounts[cell] = amount
    expect tally.outcome() == outcome_with(equation, amounts)

    // Those two share `substitute`, which filing the figures again doesn't use.
    refiled[Int(letter)].amount = small
    again = column_of(refiled.map(each => each.text()) + ["1"])
    expect tally.outcome() == judge(again, checks_of([formula], blanks)).findings[0].outcome
  }
}
