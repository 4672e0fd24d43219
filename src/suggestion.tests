import ./helpers { cell_a, checks_of, column_of, number }
import ./report { judge }

fn confirm_a(findings: [Finding], amount: Fraction) -> Suggestion? {
  readers = Readers(findings)
  var gate = Gate(readers)
  gate.confirm(cell_a, amount)
}

// Returns the failures that are cleared by setting #a to `amount`, or none if that's refused.
fn cleared_by(amount: Str, figures: [Text], formulas: [Text]) -> List<Size>? {
  report = judge(column_of(figures), checks_of(formulas))
  confirm_a(report.findings, number(amount))?.clears
}

test "a value lists just the failures that it clears" {
  formulas: List<Text> = ["#a = 10", "#b = 10", "#a + #a = #b", "#a = 50"]
  expect cleared_by("10", ["1", "20"], formulas) == [0, 2]
  expect cleared_by("30", ["1", "20"], formulas) is none
}

test "a value keeps its cell's precision" {
  expect cleared_by("200", ["0~100"], ["#a = 249"]) == [0]
  expect cleared_by("200", ["0~10"], ["#a = 249"]) is none
}

test "a value that makes a passing check fail or lack data is refused" {
  expect cleared_by("0", ["5"], ["#a = 0", "#a <= 9"]) == [0]
  expect cleared_by("0", ["5"], ["#a = 0", "#a >= 2"]) is none
  expect cleared_by("0", ["5"], ["#a = 0", "1 / #a >= 0"]) is none
}

test "a value that makes a check fail where it lacked data is refused" {
  expect cleared_by("5", ["0"], ["#a = 5", "10 / #a = 2"]) == [0]
  expect cleared_by("5", ["0"], ["#a = 5", "10 / #a = 7"]) is none
}

test "a value is judged as it's written" {
  third = number("3").inverse() else panic("three isn't zero")
  findings = judge(column_of(["7~exact"]), checks_of(["3 * #a = 1", "#a <= 1"])).findings
  suggestion = confirm_a(findings, third) else panic("it clears the bound")
  expect (suggestion.text, suggestion.clears) == ("0.333333333333", [1])
}

test "a value that's too long to type back in isn't suggested" {
  long = number("1" + "0".repeat(2600))
  findings = judge(column_of(["0"]), checks_of(["#a >= 5"])).findings
  expect confirm_a(findings, long) is not none
  expect confirm_a(findings, long.times(long)) is none
}
