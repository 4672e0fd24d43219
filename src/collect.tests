import ./equation { Outcome }
import ./expression { Blanks }
import ./helpers { Entry, Recipe, checks_of, column_of, equation_of }
import ./report { judge }

fn outcome_of(figures: [Text], formula: Text) -> Outcome {
  judge(column_of(figures), checks_of([formula])).findings[0].outcome
}

test "a total gets the same allowance however its check is written" {
  formula: Text = each(
    "#d = sum(T[a..c,x])",
    "#d = sum(T[*,x]) - #d",
    "2 * #d = sum(T[*,x])",
    "#d = sum(T[*,x]) / 2",
    "#d = sum(T[*,x]) * (1 - 1 / 2)",
    "abs(-2) * #d = sum(T[*,x]) / max(1, min(0, 5))",
    "#d + #a = #a + #a + #b + #c",
    "abs(sum(T[*,x]) - 2 * #d) <= 0",
    "#d = max(0, sum(T[*,x]) - #d)",
  )

  expect outcome_of(["10", "10", "10", each("28", "32")], formula) == :passed
  expect outcome_of(["10", "10", "10", each("27", "33")], formula) == :failed
}

test "a cell that cancels out has no allowance, but can't be blank" {
  expect outcome_of(["5", "900~100"], "#a + #b = #b + 6") == :failed
  expect outcome_of(["5", ""], "#a + #b = #b + 5") == :lacking_data
  expect outcome_of(["5"], "#a < #a") == :failed
}

test "a divisor is collected too" {
  expect outcome_of(["5", "900~100"], "10 / (#a + #b - #b) = 2") == :passed
  expect outcome_of(["5"], each("1 / (#a - #a) = 2", "#a / (1 - 1) = #a")) == :lacking_data
}

test "collecting never widens a range, and leaves it alone if no cell is read twice" (
  entries: [Entry; 4],
  recipe: Recipe,
  blanks: Blanks,
) {
  equation = equation_of(entries.map(entry => entry.text()), recipe.text(), blanks)
  difference = equation.difference().range(blanks)
  if (equation.left.range(blanks), equation.right.range(blanks)) is (some(left), some(right)) {
    range = difference else panic("collecting lost the range")
    low = range.low.compare(left.low.minus(right.high))
    high = range.high.compare(left.high.minus(right.low))
    expect if equation.repeats_a_cell() { low >= 0 and high <= 0 } else { low == 0 and high == 0 }
  } else {
    expect difference is none or equation.repeats_a_cell()
  }
}
