import ./change { Amounts, outcome_with }
import ./helpers { Entry, Letter, Recipe, Small, cell_a, equation_of }
import ./fraction { Fraction }

test "a tally comes out as its check would if it were judged again" (
  entries: [Entry; 4],
  recipe: Recipe,
  is_long: Bool,
  blanks: Blanks,
  changes: List<(Letter, Small?)>,
) {
  padding = if is_long { " + min(0{", 0 * #e".repeat(most_short_cells)})" } else { "" }
  formula = recipe.text().replace("#b", "(#b{padding})")
  equation = equation_of(entries.map(each => each.text()) + ["1"], formula, blanks)

  var tally = Tally(equation), amounts = Amounts(), refiled = entries
  expect tally.outcome() == equation.outcome()
  for (letter, small) in changes {
    (cell, amount) = (Cell { ..cell_a, row: Int(letter) }, small.map(n => Fraction.from_int(n)))
    tally = tally.with_change(Change { cell, amount, text: amount?.text() })
    amounts[cell] = amount
    expect tally.outcome() == outcome_with(equation, amounts)

    // Those two share `substitute`, which filing the figures again doesn't use.
    refiled[Int(letter)].amount = small
    again = equation_of(refiled.map(each => each.text()) + ["1"], formula, blanks)
    expect tally.outcome() == again.outcome()
  }
}
