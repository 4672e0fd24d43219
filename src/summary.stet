// A Report with names in place of positions and decimals in place of fractions, ready to be written
// as JSON or as text. Numbers are strings, so that no reader of the JSON rounds them.
import json { Json }
import ./check { Check }
import ./cluster { Cluster }
import ./collect { collected }
import ./equation { Equation, Outcome }
import ./expression { Blanks, Expression }
import ./filing { Address, Filing }
import ./finding { Finding }
import ./range { Range }
import ./report { Report, Verdict }
import ./slip { Slip }

pub data Summary {
  verdict: Verdict,
  counts: Counts,
  results: List<CheckResult>,
  not_applicable: List<Text>,  // the checks that apply nowhere
  clusters: List<Explanation>,
}

pub Summary is Json

pub data Counts { passed: Int, failed: Int, lacking_data: Int }

// Which check, and where.
pub data Label { check: Text, period: Text, row: Text?, column: Text? }

pub data CheckResult {
  at: Label,
  outcome: Outcome,
  mismatch: Mismatch? = none,
  lacks: Lack? = none,
}

// If the sides share a figure, their ranges may seem to allow the check. `difference` is then the
// range of the left side minus the right.
pub data Mismatch { left: Bounds, comparison: Text, right: Bounds, difference: Bounds? }
pub data Bounds { low: Text, high: Text }
pub type Lack = blank_cells(List<Address>) | divisor_could_be_zero

// A Cluster, by its names.
pub data Explanation {
  failures: List<Label>,
  suspects: List<Suspect>,
  unlisted: Int,
  unexplained: List<Label>,
  common_cells: List<Address>,
}

// `reported` is none for a blank.
pub data Suspect {
  cell: Address,
  reported: Text?,
  suggested: Text,
  slip: Slip?,
  clears: List<Label>,
}

// The filing and the checks have to be the ones that were judged.
pub fn summarize(filing: Filing, checks: [Check], report: Report) -> Summary {
  var results = List<CheckResult>(), has_applied = List.filled(checks.size, false)
  for finding in report.findings {
    results.push(describe(filing, checks, finding))
    has_applied[finding.place.check] = true
  }

  var not_applicable = List<Text>()
  for at, check in checks {
    if not has_applied[at] { not_applicable.push(check.id) }
  }

  counts = Counts {
    passed: results.count(each => each.outcome is :passed),
    failed: results.count(each => each.outcome is :failed),
    lacking_data: results.count(each => each.outcome is :lacking_data),
  }

  clusters = report.clusters.map(cluster => explain(filing, results, cluster))
  Summary { verdict: report.verdict, counts, results, not_applicable, clusters }
}

fn explain(filing: Filing, results: [CheckResult], cluster: Cluster) -> Explanation {
  suspects = cluster.suspects.map(suggestion => Suspect {
    cell: filing.address(suggestion.cell),
    reported: filing.figure(suggestion.cell).amount.map(amount => amount.text()),
    suggested: suggestion.amount.text(),
    slip: Slip.between(filing.figure(suggestion.cell), suggestion.amount),
    clears: labels(results, suggestion.clears),
  })

  Explanation {
    failures: labels(results, cluster.failures),
    suspects,
    unlisted: cluster.unlisted,
    unexplained: labels(results, cluster.unexplained),
    common_cells: cluster.common_cells.map(cell => filing.address(cell)),
  }
}

fn labels(results: [CheckResult], positions: [Size]) -> List<Label> {
  positions.map(position => copy results[position].at)
}

fn describe(filing: Filing, checks: [Check], finding: Finding) -> CheckResult {
  place = finding.place
  at = Label {
    check: checks[place.check].id,
    period: filing.periods.names[place.period],
    row: place.row,
    column: place.column,
  }

  equation = finding.equation
  match finding.outcome {
    :passed => CheckResult { at, outcome: :passed }
    :failed => CheckResult { at, outcome: :failed, mismatch: mismatch_in(equation) }
    :lacking_data => {
      blanks = equation.blank_cells()
      lacks: Lack = if equation.blanks is :lacking and not blanks.is_empty() {
        :blank_cells(blanks.map(cell => filing.address(cell)))
      } else {
        :divisor_could_be_zero
      }

      CheckResult { at, outcome: :lacking_data, lacks }
    }
  }
}

fn mismatch_in(equation: Equation) -> Mismatch {
  left = range_of(collected(equation.left), equation.blanks)
  right = range_of(collected(equation.right), equation.blanks)
  difference: Bounds? = if equation.comparison.could_hold(left, right) {
    bounds(range_of(equation.difference(), equation.blanks))
  } else {
    none
  }

  comparison = equation.comparison.symbol
  Mismatch { left: bounds(left), comparison, right: bounds(right), difference }
}

fn range_of(side: Expression, blanks: Blanks) -> Range {
  side.range(blanks) else panic("each part of a failed check has a range")
}

fn bounds(range: Range) -> Bounds { Bounds { low: range.low.text(), high: range.high.text() } }
