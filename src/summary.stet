// A Report with names in place of positions and decimals in place of fractions, ready to be written
// as JSON or as text. Numbers are strings, so that no reader of the JSON rounds them.
import json { Json }
import ./change { Change }
import ./check { Check }
import ./cluster { Cluster }
import ./collect { collected }
import ./correction { Correction }
import ./coverage { Place }
import ./equation { Equation, Outcome }
import ./expression { Blanks, Expression }
import ./filing { Address, Filing, TableInPeriod }
import ./finding { Finding }
import ./range { Range }
import ./report { Report, Verdict }
import ./slip { Slip }
import ./suggestion { Suggestion }

pub data Summary {
  verdict: Verdict,
  counts: Counts,
  results: List<CheckResult>,
  not_applicable: List<Text>,  // the checks that apply nowhere
  empty_tables: List<EmptyTable>,
  clusters: List<Explanation>,
  corrections: List<NamedCorrection>,
  unlisted_corrections: Int,
  search_cut_short: Bool,
  draft: List<NamedChange>? = none,  // what was put in, if a draft was written
}

pub Summary is Json

pub data Counts { passed: Int, failed: Int, lacking_data: Int }

// Which check, and where.
pub data Label { check: Text, period: Text, row: Text?, column: Text? }

pub data CheckResult {
  at: Label,
  outcome: Outcome,
  mismatch: Mismatch? = none,
  lacks: Lack? = none,
}

// If the sides share a figure, their ranges may seem to allow the check. `difference` is then the
// range of the left side minus the right.
pub data Mismatch { left: Bounds, comparison: Text, right: Bounds, difference: Bounds? }
pub data Bounds { low: Text, high: Text }
pub type Lack = blank_cells(List<Address>) | divisor_could_be_zero

// A table that's due in the period, and has no figure.
pub data EmptyTable { period: Text, table: Text }

// A Cluster, by its names.
pub data Explanation {
  failures: List<Label>,
  suspects: List<Suspect>,
  unlisted: Int,
  unexplained: List<Label>,
  common_cells: List<Address>,
}

// `reported` is none for a blank.
pub data Suspect {
  cell: Address,
  reported: Text?,
  suggested: Text,
  slip: Slip?,
  clears: List<Label>,
}

// A Correction, by its names. `reported` and `suggested` are none for a blank.
pub data NamedCorrection { action: Text, changes: List<NamedChange>, clears: List<Label> }
pub data NamedChange { cell: Address, reported: Text?, suggested: Text? }

spec fn Label.is_for(self, place: Place, filing: Filing, checks: [Check]) -> Bool {
  checks.get(place.check)?.id == @check
    and filing.periods.names.get(place.period) == @period
    and @row == place.row
    and @column == place.column
}

spec fn CheckResult.is_for(self, finding: Finding, filing: Filing, checks: [Check]) -> Bool {
  @outcome == finding.outcome and @at.is_for(finding.place, filing, checks)
}

spec fn EmptyTable.is_for(self, at: TableInPeriod, filing: Filing) -> Bool {
  filing.periods.names.get(at.period) == @period and filing.tables.names.get(at.table) == @table
}

spec fn Suspect.is_for(
  self,
  suggestion: Suggestion,
  filing: Filing,
  results: [CheckResult],
) -> Bool {
  filing.is_address_of(@cell, suggestion.cell)
    and @suggested == suggestion.text
    and are_labels_of(@clears, suggestion.clears, results)
}

spec fn Explanation.is_for(self, cluster: Cluster, filing: Filing, results: [CheckResult]) -> Bool {
  are_labels_of(@failures, cluster.failures, results)
    and @suspects.size == cluster.suspects.size
    and every at, suspect in @suspects { suspect.is_for(cluster.suspects[at], filing, results) }
}

spec fn NamedCorrection.is_for(
  self,
  correction: Correction,
  filing: Filing,
  results: [CheckResult],
) -> Bool {
  are_labels_of(@clears, correction.clears, results)
    and @changes.size == correction.changes.size
    and every at, change in @changes { change.is_for(correction.changes[at], filing) }
}

internal spec fn NamedChange.is_for(self, change: Change, filing: Filing) -> Bool {
  filing.is_address_of(@cell, change.cell) and @suggested == change.text
}

spec fn are_labels_of(named: [Label], positions: [Size], results: [CheckResult]) -> Bool {
  named.size == positions.size
    and every at, label in named { results.get(positions[at])?.at == label }
}

// The filing and the checks have to be the ones that were judged.
pub fn summarize(filing: Filing, checks: [Check], report: Report) -> Summary {
  claim result.verdict == report.verdict

  // It has each finding once, under the right names, and counts them.
  claim result.results.size == report.findings.size
    and every at, each in result.results { each.is_for(report.findings[at], filing, checks) }
  claim result.counts.passed == report.findings.count(each => each.outcome is :passed)
  claim result.counts.failed == report.findings.count(each => each.outcome is :failed)
  claim result.counts.lacking_data == report.findings.count(each => each.outcome is :lacking_data)

  claim result.empty_tables.size == report.empty_tables.size
    and every at, each in result.empty_tables { each.is_for(report.empty_tables[at], filing) }

  // Each suspect has the cell, the value and the failures that were confirmed.
  claim result.clusters.size == report.clusters.size and every at, each in result.clusters {
    each.is_for(report.clusters[at], filing, result.results)
  }

  // Each correction has the cells, the values and the failures that were confirmed.
  claim result.corrections.size == report.corrections.size
    and every at, each in result.corrections {
      each.is_for(report.corrections[at], filing, result.results)
    }

  var results = List<CheckResult>(), has_applied = List.filled(checks.size, false)
  for done, finding in report.findings {
    invariant results.size == done
      and every at, each in results { each.is_for(report.findings[at], filing, checks) }

    results.push(describe(filing, checks, finding))
    has_applied[finding.place.check] = true
  }

  var not_applicable = List<Text>()
  for at, check in checks {
    if not has_applied[at] { not_applicable.push(check.id) }
  }

  empty_tables = report.empty_tables.map(at => EmptyTable {
    period: filing.periods.names[at.period],
    table: filing.tables.names[at.table],
  })

  counts = Counts {
    passed: results.count(each => each.outcome is :passed),
    failed: results.count(each => each.outcome is :failed),
    lacking_data: results.count(each => each.outcome is :lacking_data),
  }

  clusters = report.clusters.map(cluster => explain(filing, results, cluster))
  Summary {
    verdict: report.verdict,
    counts,
    results,
    not_applicable,
    empty_tables,
    clusters,
    corrections: report.corrections.map(correction => name_correction(filing, results, correction)),
    unlisted_corrections: report.unlisted_corrections,
    search_cut_short: report.search_cut_short,
  }
}

fn explain(filing: Filing, results: [CheckResult], cluster: Cluster) -> Explanation {
  claim result.is_for(cluster, filing, results)

  suspects = cluster.suspects.map(suggestion => Suspect {
    cell: filing.address(suggestion.cell),
    reported: filing.figure(suggestion.cell).amount.map(amount => amount.text()),
    suggested: suggestion.text,
    slip: Slip.between(filing.figure(suggestion.cell), suggestion.amount),
    clears: labels(results, suggestion.clears),
  })

  Explanation {
    failures: labels(results, cluster.failures),
    suspects,
    unlisted: cluster.unlisted,
    unexplained: labels(results, cluster.unexplained),
    common_cells: cluster.common_cells.map(cell => filing.address(cell)),
  }
}

fn name_correction(
  filing: Filing,
  results: [CheckResult],
  correction: Correction,
) -> NamedCorrection {
  claim result.is_for(correction, filing, results)

  NamedCorrection {
    action: action_text(filing, correction),
    changes: correction.changes.map(change => name_change(filing, change)),
    clears: labels(results, correction.clears),
  }
}

pub fn name_change(filing: Filing, change: Change) -> NamedChange {
  NamedChange {
    cell: filing.address(change.cell),
    reported: filing.figure(change.cell).amount.map(amount => amount.text()),
    suggested: change.text,
  }
}

fn action_text(filing: Filing, correction: Correction) -> Text {
  table = correction.changes[0].cell.table
  (rows, columns) = (filing.layouts[table].rows.names[..], filing.layouts[table].columns.names[..])
  match correction.action {
    :multiply(factor) => "multiply {filing.tables.names[table]} by {factor}"
    :divide(factor) => "divide {filing.tables.names[table]} by {factor}"
    :swap_figures => "swap two figures"
    :swap_rows(first, second) => "swap rows {rows[first]} and {rows[second]}"
    :swap_columns(first, second) => "swap columns {columns[first]} and {columns[second]}"
    :move_each(amount) => "move each by {amount.text()}"
  }
}

fn labels(results: [CheckResult], positions: [Size]) -> List<Label> {
  claim are_labels_of(result, positions, results)

  positions.map(position => copy results[position].at)
}

fn describe(filing: Filing, checks: [Check], finding: Finding) -> CheckResult {
  claim result.is_for(finding, filing, checks)

  place = finding.place
  at = Label {
    check: checks[place.check].id,
    period: filing.periods.names[place.period],
    row: place.row,
    column: place.column,
  }

  equation = finding.equation
  match finding.outcome {
    :passed => CheckResult { at, outcome: :passed }
    :failed => CheckResult { at, outcome: :failed, mismatch: mismatch_in(equation) }
    :lacking_data => {
      blanks = equation.blank_cells()
      lacks: Lack = if equation.blanks is :lacking and not blanks.is_empty() {
        :blank_cells(blanks.map(cell => filing.address(cell)))
      } else {
        :divisor_could_be_zero
      }

      CheckResult { at, outcome: :lacking_data, lacks }
    }
  }
}

fn mismatch_in(equation: Equation) -> Mismatch {
  left = range_of(collected(equation.left), equation.blanks)
  right = range_of(collected(equation.right), equation.blanks)
  difference: Bounds? = if equation.comparison.could_hold(left, right) {
    bounds(range_of(equation.difference(), equation.blanks))
  } else {
    none
  }

  comparison = equation.comparison.symbol
  Mismatch { left: bounds(left), comparison, right: bounds(right), difference }
}

fn range_of(side: Expression, blanks: Blanks) -> Range {
  side.range(blanks) else panic("each part of a failed check has a range")
}

fn bounds(range: Range) -> Bounds { Bounds { low: range.low.text(), high: range.high.text() } }
