import ./correction { Amounts, outcome_with }
import ./helpers { Entry, Letter, Recipe, Small, cell_a, checks_of, column_of }
import ./report { judge }

test "a tally comes out as its check would if it were judged again" (
  entries: [Entry; 4],
  recipe: Recipe,
  is_long: Bool,
  blanks: Blanks,
  changes: List<(Letter, Small?)>,
) {
  padding = if is_long { " + min(0{", 0 * #e".repeat(most_short_cells)})" } else { "" }
  filing = column_of(entries.map(each => each.text()) + ["1"])
  formula = recipe.text().replace("#b", "(#b{padding})")
  equation = judge(filing, checks_of([formula], blanks)).findings[0].equation

  var tally = Tally(equation), amounts = Amounts()
  expect tally.outcome() == equation.outcome()
  for (letter, small) in changes {
    (cell, amount) = (Cell { ..cell_a, row: Int(letter) }, small.map(n => Fraction.from_int(n)))
    tally = tally.with_amount(cell, amount)
    amounts[cell] = amount
    expect tally.outcome() == outcome_with(equation, amounts)
  }
}
