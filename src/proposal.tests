import ./expression { Blanks }
import ./helpers { Entry, Letter, Recipe, Small, cell_a, checks_of, column_of, number }
import ./report { judge }

// The amount that's proposed for #a, and the checks that it should clear.
fn proposed(figures: [Text], formulas: [Text], blanks: Blanks = :lacking) -> (Text, List<Size>)? {
  proposals = propose(judge(column_of(figures), checks_of(formulas, blanks)).findings)
  proposal = try proposals.first_where(each => each.cell == cell_a)
  (proposal.amount.text(), proposal.clears)
}

test "a total gets the amount that balances it, at its own precision" {
  expect proposed(["7", "20", "300", "4000"], ["#a = #b + #c + #d"]) == ("4320", [0])
  expect proposed(["0~100", "20", "300", "4000"], ["#a = #b + #c + #d"]) == ("4300", [0])
  expect proposed(["0~100", "20~100", "280~100"], ["#a = #b + #c", "#a >= 0"]) == ("300", [0])
}

test "an equality is balanced on the figures as they were reported" {
  expect proposed(["5", "0.1~0.1", "100~exact"], ["#b = #c / #a"]) == ("1000", [0])
  expect proposed(["0.7~0.1", "5", "100~exact"], ["#a = #c / #b"]) == ("20", [0])
  expect proposed(["0~100", "4000~100", "380~10"], ["#a = #b + #c"]) == ("4400", [0])
  expect proposed(["0", "0~100"], ["#b = max(0, 100 - #a)"]) == ("100", [0])

  // 8 is nearer, and would balance it too, but its divisor could be zero.
  expect proposed(["0", "9~2", "7"], ["abs(#b / (#b - #a) - 6) = #c"]) == ("18", [0])
}

test "an amount that balances an equality wins over a nearer one that clears as many" {
  expect proposed(["5"], ["#a <= 3", "#a = 12"]) == ("12", [1])
}

test "a bound gets the nearest amount that meets it" {
  expect proposed(["7", "20"], ["#a >= #b"]) == ("19", [0])
  expect proposed(["7"], ["abs(#a - 5) >= 30"]) == ("35", [0])
}

test "the amount that clears most failures wins over a nearer one" {
  expect proposed(["7"], ["#a = 8", "#a = 50", "#a >= 40"]) == ("50", [1, 2])
}

test "an amount that undoes a slip wins, where that's more than chance" {
  expect proposed(["4250", "2400~100"], ["#a = #b"]) == ("2450", [0])
  expect proposed(["-500"], ["#a >= 0"]) == ("500", [0])
  expect proposed(["5000"], ["#a <= 90"]) == ("90", [0])
  expect proposed(["4250", "2400~100"], ["#a = #b", "#a <= 2440"]) == ("2400", [0, 1])
}

test "a passing check holds the amount back" {
  expect proposed(["7", "50~10"], ["#a = #b", "#a <= 47"]) == ("47", [0])
  expect proposed(["7", "50~10"], ["#a = #b", "#a <= 30"]) is none
}

test "an exact figure only gains decimals if it needs them" {
  expect proposed(["7~exact"], ["#a >= 9.25"]) == ("10", [0])
  expect proposed(["7~exact", "1234.56~exact"], ["#a = 0.08 * #b"]) == ("98.7648", [0])
  expect proposed(["7~exact"], ["3 * #a = 1"]) is none
}

test "an exact rate gets more decimals than the amounts that it links have" {
  formulas: List<Text> = ["#c = #b * #a", "#e = #d * #a"]
  amounts: List<Text> = ["1000000~1000", "42500~100", "2000000~1000", "85000~100"]
  expect proposed(["4.25~exact"] + amounts, formulas) == ("0.0425", [0, 1])
  expect proposed(["7~exact"], ["8 * #a = 1"]) == ("0.125", [0])
  expect proposed(["7~exact"], ["#a > 1", "#a < 2"]) == ("1.9", [1])
}

test "a blank that's taken for zero gets an amount, unless a check that lacks it would then fail" {
  expect proposed(["", "5", "12"], ["#a + #b = #c"], :zero) == ("7", [0])

  var checks = checks_of(["#a + #b = #c", "#a <= 2"], :zero)
  checks[1].blanks = :lacking
  proposals = propose(judge(column_of(["", "5", "12"]), checks).findings)
  expect proposals.map(each => each.cell.row) == [1, 2]
}

// Returns the failures that go away when #a is changed and the return judged again, or none if
// that does harm.
fn model_clears(before: [Finding], after: [Finding]) -> List<Size>? {
  var clears = List<Size>()
  for at, was in before {
    now = after[at].outcome
    if was.outcome is :passed and now is not :passed { return none }
    if was.outcome is :lacking_data and now is :failed { return none }
    if was.outcome is :failed and now is :passed { clears.push(at) }
  }

  clears
}

test "no amount clears more than the one that's proposed" (
  reported: Small,
  entries: [Entry; 3],
  recipes: [Recipe; 4],
) {
  var figures = ["{reported}"] + entries.map(entry => entry.text())
  formulas = recipes.map(recipe => recipe.reading_a_once())
  checks = checks_of(formulas, :zero)
  before = judge(column_of(figures), checks).findings
  (amount, clears) = proposed(figures, formulas, :zero) else ("{reported}", [])

  figures[0] = amount
  expect model_clears(before, judge(column_of(figures), checks).findings) == clears
  for other in -20..=20 {
    figures[0] = "{other}"
    if model_clears(before, judge(column_of(figures), checks).findings) is some(other_clears) {
      expect other_clears.size <= clears.size
    }
  }
}

type Places = Int where 0 <= it <= 8

// Each of these is true if #c is #a times #b.
table Link | formula: Str {
  product  | "#c = #a * #b"
  share    | "#a = #c / #b"
  base     | "#b = #c / #a"
  doubled  | "#a * #b + #b * #a = 2 * #c"
  at_least | "#a * #b >= #c"
  at_most  | "#a * #b <= #c"
}

test "a wrong exact figure has a cure, however many decimals the right one has" (
  reported: Small,
  units: u16,
  places: Places,
  links: [Link; 3],
) {
  scale = number("{Int(10).pow(places)}")
  product = Fraction.from_int(Int(units) + 1)
  others: List<Text> = ["{scale.text()}~exact", "{product.text()}~exact"]
  checks = checks_of(links.map(link => link.formula))
  before = judge(column_of(["{reported}~exact"] + others), checks)
  if before.verdict is not :rejected { return }

  // The right figure passes every check, so the proposal has to clear every failure.
  proposal = propose(before.findings).first_where(each => each.cell == cell_a)
    else panic("the wrong figure has no proposal")
  after = judge(column_of(["{proposal.amount.text()}~exact"] + others), checks)
  expect after.verdict is not :rejected
}

// Whether the formula holds with #a at this amount, and no allowance for any other figure.
fn balances(amount: Str, others: [Entry], formula: Text) -> Bool {
  as_reported = others.map(entry => Entry { ..entry, step: 0 }.text())
  judge(column_of(["{amount}"] + as_reported), checks_of([formula], :zero)).verdict is :ready
}

test "if an amount would balance a failed equality, so does the proposal, or it undoes a slip" (
  reported: Small,
  others: [Entry; 3],
  recipe: Recipe,
) {
  formula = Recipe { ..recipe, comparison: :equal }.reading_a_once()
  filing = column_of(["{reported}"] + others.map(entry => entry.text()))
  findings = judge(filing, checks_of([formula], :zero)).findings
  proposal = propose(findings).first_where(each => each.cell == cell_a) else return
  if proposal.undoes_slip or balances(proposal.amount.text(), others, formula) { return }

  for amount in -20..=20 {
    changed = column_of(["{amount}"] + others.map(entry => entry.text()))
    if judge(changed, checks_of([formula], :zero)).verdict is :ready {
      expect not balances("{amount}", others, formula)
    }
  }
}
