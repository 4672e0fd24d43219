// Picks values for a draft that do no harm when they're put in together.
part together_proofs

import ./change { Amounts, Change, amounts_of, changed_equation, changes_add_up, outcome_with }
import ./figure { Cell }
import ./finding { Finding }
import ./readers { Readers, depends_on }
import ./tally { Tally }

// For some of the findings, by position, their checks with the changes that are kept so far.
type Tallies = Map<Size, Tally>

// Each value was confirmed as the only change, but two of them may share a passing check's slack.
// Returns them all if they hold together, and otherwise each one that holds with those before it.
pub fn safe_changes(readers: Readers, changes: [Change]) -> List<Change> {
  claim every change in result { changes.has(change) }
  claim hold_together(result, readers.findings)

  positions = readers.of_any(changes.map(change => change.cell))
  if all_hold(readers, positions, amounts_of(changes)) { return changes }

  findings = readers.findings
  proof no_changes_hold(findings)
  var tallies = tallies_of(findings, positions)
  var kept = List<Change>(), cells = Set<Cell>()
  for change in changes {
    invariant are_tallies_of(tallies, findings, kept) and hold_together(kept, findings)
    invariant every each in kept { changes.has(each) and cells.has(each.cell) }

    if cells.has(change.cell) { panic("no two clusters share a cell") }
    cells.add(change.cell)
    proof one_change_follows(findings, kept, change)
    tried = try_change(tallies, readers, change) else continue
    overwrite(edit tallies, tried)
    kept.push(change)
  }

  kept
}

// A failure that reads a clear-cut cell is in its cluster, so it has to pass too.
fn all_hold(readers: Readers, positions: [Size], amounts: Amounts) -> Bool {
  positions.all(at => {
    finding = readers.findings[at]
    finding.outcome is :lacking_data or outcome_with(finding.equation, amounts) is :passed
  })
}

fn tallies_of(findings: [Finding], positions: [Size]) -> Tallies {
  claim every at, tally in result {
    at < findings.size and tally.equation() == findings[at].equation
  }

  var tallies = Tallies()
  for at in positions { tallies[at] = Tally(findings[at].equation) }
  tallies
}

// Returns the tallies that read the change's cell, with the change made. Returns none unless each
// of those passes, or lacked data to begin with.
fn try_change(tallies: Tallies, readers: Readers, change: Change) -> Tallies? {
  claim if result is some(tried) {
    are_tried(tried, tallies, readers.findings, change) and every at, finding in readers.findings {
      tried.has(at) or not depends_on(finding, change.cell)
    }
  }

  var tried = Tallies()
  for at in readers.of(change.cell) {
    tally = tallies[at].with_change(change)
    was = readers.findings[at].outcome
    if was is not :lacking_data and tally.outcome() is not :passed { return none }
    tried[at] = tally
  }

  tried
}

fn overwrite(edit tallies: Tallies, tried: Tallies) {
  claim every at: Size {
    tallies.get(at) == (tried.get(at) else (old tallies).get(at))
  }

  for at, tally in tried { tallies[at] = tally }
}
