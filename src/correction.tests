import ./figure { Cell }
import ./helpers { amount_of, cell_a, checks_of, column_of, number }
import ./report { judge }

fn confirm_in(figures: [Text], formulas: [Text], a: Fraction?, b: Fraction?) -> Correction? {
  findings = judge(column_of(figures), checks_of(formulas)).findings
  amounts = Map.of_pairs([(Cell { ..cell_a, row: 1 }, b), (cell_a, a)])
  confirm(Readers(findings), :swap_figures, amounts)
}

// Returns the failures that are cleared by setting #a and #b, or none if that's refused.
fn cleared_by(a: Str, b: Str, figures: [Text], formulas: [Text]) -> List<Size>? {
  confirm_in(figures, formulas, amount_of(a), amount_of(b))?.clears
}

test "a correction is judged whole, and lists just the failures that it clears" {
  formulas: List<Text> = ["#b = 10", "#a = #b", "#a + #b = 20", "#a = 50"]
  expect cleared_by("10", "10", ["1", "1"], formulas) == [0, 2]
  expect cleared_by("30", "30", ["1", "1"], formulas) is none
}

test "a correction goes by cell, and each cell keeps its precision" {
  correction = confirm_in(["0~100", "7"], ["#a = 249"], number("200.0"), none)
    else panic("it clears the check")
  expect correction.changes.map(each => (each.cell.row, each.text)) == [(0, "200"), (1, none)]
  expect cleared_by("200", "", ["0~10", "7"], ["#a = 249"]) is none
}

test "a correction can only change an outcome to a pass" {
  expect cleared_by("5", "5", ["0", ""], ["#a = 5", "#b = 5"]) == [0]
  expect cleared_by("5", "5", ["0", ""], ["#a = 5", "#b = 9"]) is none
  expect cleared_by("5", "5", ["0", "9"], ["#a = 5", "#b = 9"]) is none
  expect cleared_by("5", "", ["0", "9"], ["#a = 5", "#b = 9"]) is none
  expect cleared_by("5", "", ["0", "7"], ["#a = 5", "#b = 9"]) is none
}

test "a correction is refused if a value can't be typed back in as it is" {
  third = number("3").inverse() else panic("three isn't zero")
  long = number("1" + "0".repeat(2600))
  expect confirm_in(["0", "0"], ["#a >= 5"], long, long) is not none
  expect confirm_in(["0", "0"], ["#a >= 5"], long, long.times(long)) is none
  expect confirm_in(["0", "0"], ["#a >= 5"], long, third) is none
}
