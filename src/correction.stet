// The gate that every correction goes through. The search that proposes corrections needs no proof,
// since `confirm` judges again each check that reads one of their cells.
import ./change {
  Amounts, Change, amounts_of, changed_equation, have_distinct_cells, is_cleared, outcome_with,
  write_out,
}
import ./finding { Finding }
import ./fraction { Fraction }
import ./readers { Readers }

// Changes to several cells of one period, which have to be made together. The changes go by table,
// row and column, and `clears` has positions in the findings.
pub data Correction { action: Action, changes: List<Change>, clears: List<Size> }

// The rows, the columns or the table that an action is about are those of the changed cells.
pub type Action =
  | multiply(factor: Int)
  | divide(factor: Int)
  | swap_figures
  | swap_rows(first: Size, second: Size)
  | swap_columns(first: Size, second: Size)
  | move_each(amount: Fraction)

// Typing in its texts gives its amounts. With all of those changes, the failures that pass are just
// the ones that it lists, and no outcome changes except to a pass.
internal spec fn Correction.is_sound(self, findings: [Finding]) -> Bool {
  @changes.all(change => change.is_as_written())
    and have_distinct_cells(@changes)
    and @clears.size > 0
    and are_cleared(@clears, findings, @changes)
    and findings.all(finding => is_same_or_passed(finding, @changes))
}

spec fn are_cleared(clears: [Size], findings: [Finding], changes: [Change]) -> Bool {
  every at: Size {
    clears.has(at) == (at < findings.size and is_cleared(findings[at], changes))
  }
}

spec fn is_same_or_passed(finding: Finding, changes: [Change]) -> Bool {
  outcome = changed_equation(finding.equation, changes).judgment()
  outcome == finding.outcome or outcome is :passed
}

// Returns none if the amounts would do harm, would clear nothing or can't be written.
pub fn confirm(readers: Readers, action: Action, proposed: Amounts) -> Correction? {
  claim if result is some(correction) { correction.is_sound(readers.findings) }

  // The user will type in what the report says, so those are the amounts to judge.
  changes = try write_out(proposed)
  clears = try failures_cleared(readers, changes)
  if clears.is_empty() { return none }
  Correction { action, changes, clears }
}

// Returns none if the changes would do harm.
fn failures_cleared(readers: Readers, changes: [Change]) -> List<Size>? {
  claim if result is some(clears) {
    are_cleared(clears, readers.findings, changes)
      and readers.findings.all(finding => is_same_or_passed(finding, changes))
  }

  amounts = amounts_of(changes)
  positions = readers.of_any(changes.map(change => change.cell))
  findings = readers.findings
  prove every at, finding in findings {
    positions.has(at) or changed_equation(finding.equation, changes) == finding.equation
  }

  var clears = List<Size>()
  for done, at in positions {
    invariant every each: Size {
      clears.has(each)
        == (positions[..done].has(each)
          and each < findings.size
          and is_cleared(findings[each], changes))
    }

    invariant every each in positions[..done] {
      each < findings.size and is_same_or_passed(findings[each], changes)
    }

    finding = findings[at]
    outcome = outcome_with(finding.equation, amounts)
    if outcome != finding.outcome and outcome is not :passed { return none }
    if finding.outcome is :failed and outcome is :passed { clears.push(at) }
  }

  clears
}
