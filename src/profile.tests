import ./curve { gap_curves }
import ./expression { Blanks }
import ./figure { Precision, Step }
import ./helpers {
  Division, Entry, Recipe, Small, cell_a, checks_of, column_of, equation_of, number,
}
import ./report { judge }

// The profile of #a, as a figure that's rounded to whole numbers.
fn profile_of(figures: [Text], formula: Text, blanks: Blanks = :lacking) -> Profile? {
  equation = equation_of(figures, formula, blanks)
  gap = try gap_curves(equation, Set.of([cell_a])).swap_remove(cell_a)
  step = Step.of(number("1")) else panic("that's positive")
  Profile(gap, equation.comparison, Grid { step, precision: :rounded(step) })
}

fn story(figures: [Text], formula: Text) -> Text {
  profile = profile_of(figures, formula) else panic("the check reads #a")
  profile.first.name + profile.shifts.map(shift => " {shift.at} {shift.outcome.name}").join("")
}

test "a sum passes in one stretch, and a bound from one amount on" {
  expect story(["0", "20", "300"], "#a + #b = #c") == "failed 279 passed 282 failed"
  expect story(["0"], "#a >= -7") == "failed -7 passed"
}

test "a distance passes in two stretches, and a divisor lacks data around zero" {
  expect story(["0"], "abs(#a - 50) = 10") == "failed 40 passed 41 failed 60 passed 61 failed"
  expect story(["0"], "100 / (#a - 3) >= 10") == "failed 3 lacking_data 4 passed 14 failed"
}

test "a check that fails only where a coarse figure's range is narrowest is found" {
  expect story(["0", "500~100"], "abs(#a - #b) >= 70") == "passed 481 failed 520 passed"
  expect story(["0", "0~100"], "(#a - 500) * #b >= 1000") == "passed 481 failed 520 passed"
}

test "a share of a total that includes the cell is found" {
  expect story(["1", "900"], "#a / (#a + #b) >= 0.1")
    == "passed -901 lacking_data -898 failed 100 passed"
}

test "no amount is too far away" {
  zeros = "0".repeat(60)
  expect story(["0"], "#a * 0.{zeros}1 >= 1") == "failed 10{zeros} passed"
  expect story(["0"], "1 / #a >= 0.{zeros}1").ends_with(" 1 passed 1{zeros}1 failed")
}

test "a profile is exact where the check reads the cell once" (
  entries: [Entry; 3],
  recipe: Recipe,
  blanks: Blanks,
) {
  expect_exact(entries, recipe.reading_a_once(), blanks)
}

test "a profile is exact where the check reads the cell only in a sum divided by a sum" (
  entries: [Entry; 3],
  division: Division,
  comparison: Comparison,
  thirds: Small,
) {
  side = each("X", "abs(X - 1)").replace("X", division.text())
  expect_exact(entries, "{side} {comparison.symbol} {thirds} / 3", :zero)
}

fn expect_exact(others: [Entry], formula: Text, blanks: Blanks) {
  var figures = ["0"] + others.map(entry => entry.text())
  profile = profile_of(figures, formula, blanks) else Profile { first: :lacking_data, shifts: [] }
  checks = checks_of([formula], blanks)
  for amount in -25..=25 {
    figures[0] = "{amount}"
    (outcome, _) = profile.around(Integer.from_int(amount))
    expect outcome == judge(column_of(figures), checks).findings[0].outcome
  }
}
