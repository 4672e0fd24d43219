import ./budget { usual_steps }
import ./change { outcome_with }
import ./helpers { Entry, Letter, Recipe, Small, cell_a, equation_of }

fn gap_of(formula: Text) -> Text? { Balance.of(equation_of(["7", "3"], formula))?.gap.text() }

test "a balance has the gap on the figures as reported, if its check is between sums" {
  expect gap_of("#a = #b") == "4"
  expect gap_of("(#a + 1) / 2 + #b <= 3 * #a - #b") == "-11"
  expect gap_of("#a * #b = 1") is none
  expect gap_of("abs(#a) = 1") is none
}

fn expect_same_outcome(equation: Equation, changes: [(Letter, Small?)]) {
  balance = Balance.of(equation) else return
  amounts = Map.of(
    changes,
    ((letter, amount)) => (
      Cell { ..cell_a, row: Int(letter) },
      amount.map(each => Fraction.from_int(each)),
    ),
  )

  var budget = Budget(usual_steps)
  expect balance.outcome(amounts, edit budget) == outcome_with(equation, amounts)
}

test "a weighted sum comes out as it would if it were judged again" (
  entries: [Entry; 4],
  weights: [Small; 3],
  comparison: Comparison,
  blanks: Blanks,
  changes: List<(Letter, Small?)>,
) {
  formula = "{weights[0]} * #a + #b / 2 {comparison.symbol} {weights[1]} * (#c - #a) + {weights[2]}"
  expect_same_outcome(equation_of(entries.map(each => each.text()), formula, blanks), changes)
}

test "so does any formula that has a balance" (
  entries: [Entry; 4],
  recipe: Recipe,
  blanks: Blanks,
  changes: List<(Letter, Small?)>,
) {
  expect_same_outcome(equation_of(entries.map(each => each.text()), recipe.text(), blanks), changes)
}

test "a difference that's too small for floats still decides the outcome" {
  equation = equation_of(["9007199254740992~exact", "0~2"], "#a = #b")
  balance = Balance.of(equation) else panic("it's between sums")
  var budget = Budget(usual_steps)
  for (amount, outcome) in [(-2, Outcome.failed), (-1, :passed), (1, :passed), (2, :failed)] {
    amounts =
      Map.of_pairs([(Cell { ..cell_a, row: 1 }, some(Fraction.from_int((1 << 53) + amount)))])
    expect balance.outcome(amounts, edit budget) == outcome
  }
}
