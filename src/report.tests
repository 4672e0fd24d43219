import ./equation { Comparison, Outcome }
import ./expression { Blanks }
import ./figure { Precision }
import ./filing { Address, Table }
import ./formula { Formula }
import ./fraction { Fraction }
import ./helpers { checks_of, column_of }

fn verdict_of(formulas: [Text]) -> Verdict {
  judge(column_of(["5", "9", ""]), checks_of(formulas)).verdict
}

test "a failure rejects a return, and missing data or no checks leave it incomplete" {
  expect verdict_of(["#a <= #b"]) == :ready
  expect verdict_of(["#a <= #b", "#a = #c"]) == :incomplete
  expect verdict_of(["#a <= #b", "#a = #c", "#a = #b"]) == :rejected
  expect verdict_of([]) == :incomplete
  expect verdict_of(["#a = T[a,x,-1]"]) == :incomplete
}

test "a caller gets the empty tables, which keep a return from being ready" {
  checks = checks_of(["#a = #b"], :zero)
  report = judge(column_of(["", ""]), checks)
  expect report.verdict == :incomplete and report.findings[0].outcome == :passed
  expect report.empty_tables == [TableInPeriod { period: 0, table: 0 }]
  expect judge(column_of(["", "0"]), checks).verdict == :ready
}

test "a check is reported once for each row" {
  report = judge(column_of(["5", "-9", ""]), checks_of(["T[$row,x] >= 0"]))
  expect report.findings.map(finding => "{finding.place.row else ""} {finding.outcome.name}")
    == ["a passed", "b failed", "c lacking_data"]
}

test "a mistake in a check names the check" {
  expect verdict_of(["#a = #b", "#a = #d"]) fails Problem {
    message: "check v1: table T has no row d",
  }

  twice = checks_of(["#a = 1"]) + checks_of(["#b = 1"])
  expect judge(column_of(["1", "1"]), twice) fails Problem { message: "two checks have the id v0" }
}

type Small = Int where -3 <= it <= 3
type StepSize = Int where 0 <= it <= 4  // 0 is exact
data Part { factor: Small, amount: Small?, step: StepSize }

// Tries every way that each figure could be off by half a step. It counts in halves.
fn model_outcome(parts: [Part], comparison: Comparison, total: Int, blanks: Blanks) -> Outcome {
  var sums: List<Int> = [0]
  for part in parts {
    if part.amount is some(amount) {
      sums = sums.flat_map(
        sum => [-part.step, part.step].map(error => sum + part.factor * (2 * amount + error))
      )
    } else if blanks is :lacking {
      return :lacking_data
    }
  }

  could_be_true = match comparison {
    :at_most => sums.any(sum => sum <= 2 * total)
    :at_least => sums.any(sum => sum >= 2 * total)
    :below => sums.any(sum => sum < 2 * total)
    :above => sums.any(sum => sum > 2 * total)
    :equal => sums.any(sum => sum <= 2 * total) and sums.any(sum => sum >= 2 * total)
  }

  if could_be_true { :passed } else { :failed }
}

test "a weighted sum passes just when rounding could explain it" (
  parts: [Part; 4],
  comparison: Comparison,
  total: Small,
  blanks: Blanks,
) {
  var figures = List<Text>(), terms = List<Text>()
  for at, part in parts {
    amount = part.amount.map(amount => "{amount}") else ""
    figures.push(if part.step == 0 { "{amount}~exact" } else { "{amount}~{part.step}" })
    terms.push("{part.factor} * #{"abcd"[at..at + 1]}")
  }

  checks = checks_of(["{terms.join(" + ")} {comparison.symbol} {total}"], blanks)
  expect judge(column_of(figures), checks).findings.map(finding => finding.outcome)
    == [model_outcome(parts, comparison, total, blanks)]
}

test "the README's use of the library works" {
  table = Table { name: "T", rows: ["part", "total"], columns: ["x"], precision: :exact }
  var filing = Filing(["Q1"], [table])
  filing.add(Address { period: "Q1", table: "T", row: "part", column: "x" }, Fraction.parse("45"))
  filing.add(Address { period: "Q1", table: "T", row: "total", column: "x" }, Fraction.parse("40"))
  checks = [Check { id: "fits", formula: Formula.parse("T[part, x] <= T[total, x]") }]
  report = judge(filing, checks)
  expect report.verdict == :rejected
  expect report.clusters[0].suspects.map(each => each.amount.text()) == ["40", "45"]
}

// Adds a figure as the README does.
fn add_as_text(amount: Str, precision: Str) {
  table = Table { name: "T", rows: ["part"], columns: ["x"], precision: :exact }
  var filing = Filing(["Q1"], [table])
  part = Address { period: "Q1", table: "T", row: "part", column: "x" }
  filing.add(part, Fraction.parse(amount), Precision.parse(precision))
}

test "text that can't be read doesn't become a blank, or the table's precision" {
  expect add_as_text("1040", "1000") succeeds
  expect add_as_text("1,040", "1000") fails Problem {
    message: `the value "1,040" isn't a plain decimal such as -1200.50`,
  }

  expect add_as_text("1040", "1,000") fails Problem {
    message: `the precision "1,000" is neither "exact" nor a step such as 1000 or 0.01`,
  }
}

test "a share of 1.2 is rejected" {
  filing = column_of(["2000~1000", "1000~1000", "1.2~0.1"])
  expect judge(filing, checks_of(["#c = #a / (#a + #b)"])).verdict == :rejected
}

test "a value is only suggested if the ratio could then meet its bound" {
  report = judge(column_of(["9", "97"]), checks_of(["#a / (#a + #b) >= 0.1"]))
  expect report.clusters[0].suspects.map(each => each.text) == ["11", "86"]
}
