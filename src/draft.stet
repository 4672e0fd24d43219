// Puts the values that leave no doubt into a copy of the figures, for a person to look over.
import ./change { Amounts, Change, amounts_of, changed_equation, changes_add_up, outcome_with }
import ./clear_cut { clear_cut_changes, is_clear_cut_change }
import ./draft_csv { with_values }
import ./figure { Cell }
import ./filing { Filing }
import ./finding { Finding }
import ./readers { Readers, depends_on }
import ./report { Report }
import ./summary { NamedChange, name_change }
import ./tally { Tally }

// `changes` are in the order that they were put in, and `text` is the figures' CSV with them.
pub data Draft { changes: List<NamedChange>, text: Text }

// The figures have to be the ones that were read into the filing, and judged.
pub fn write(figures: Str, filing: Filing, report: Report) -> Draft {
  // What it lists are suggested values of clear-cut clusters, and together they do no harm. If the
  // suspects are as sound as `judge` makes them, each value clears an `=` check of its own period.
  claim if succeeds {
    any made: List<Change> {
      result.changes.size == made.size
        and every at, change in made {
          result.changes[at].is_for(change, filing) and is_clear_cut_change(change, report)
        }
        and hold_together(made, report.findings)
        and (not has_sound_suspects(report) or clear_their_own_equalities(made, report.findings))
    }
  }

  changes = safe_changes(Readers(report.findings), clear_cut_changes(report))
  proof if has_sound_suspects(report) { clear_cut_changes_clear(changes, report) }
  values = Map.of(changes, change => (filing.address(change.cell), value_of(change)))
  Draft {
    changes: changes.map(change => name_change(filing, change)),
    text: with_values(figures, values),
  }
}

fn value_of(change: Change) -> Text { change.text else "" }

spec fn has_sound_suspects(report: Report) -> Bool {
  every cluster in report.clusters, suspect in cluster.suspects {
    suspect.is_sound(report.findings)
  }
}

spec fn clear_their_own_equalities(changes: [Change], findings: [Finding]) -> Bool {
  every change in changes {
    any finding in findings {
      finding.equation.comparison is :equal
        and finding.place.period == change.cell.period
        and depends_on(finding, change.cell)
        and finding.outcome is :failed
        and changed_equation(finding.equation, changes).judgment() is :passed
    }
  }
}

// With all of the changes made, what passed still passes, and so does each failure that reads one.
spec fn hold_together(changes: [Change], findings: [Finding]) -> Bool {
  every finding in findings { holds_with(finding, changes) }
}

spec fn holds_with(finding: Finding, changes: [Change]) -> Bool {
  changed_equation(finding.equation, changes).judgment() is :passed or match finding.outcome {
    :passed => false
    :failed => not changes.any(change => depends_on(finding, change.cell))
    :lacking_data => true
  }
}

// Each value was confirmed as the only change, but two of them may share a passing check's slack.
// Returns them all if they hold together, and otherwise each one that holds with those before it.
fn safe_changes(readers: Readers, changes: [Change]) -> List<Change> {
  claim every change in result { changes.has(change) }
  claim hold_together(result, readers.findings)

  positions = readers.of_any(changes.map(change => change.cell))
  if all_hold(readers, positions, amounts_of(changes)) { return changes }

  findings = readers.findings
  var tallies = Map.of(positions, at => (at, Tally(findings[at].equation)))
  var kept = List<Change>(), cells = Set<Cell>()
  for change in changes {
    invariant are_tallies_of(tallies, findings, kept) and hold_together(kept, findings)
    invariant every each in kept { changes.has(each) and cells.has(each.cell) }

    if cells.has(change.cell) { panic("no two clusters share a cell") }
    cells.add(change.cell)
    if try_change(edit tallies, readers, kept, change) { kept.push(change) }
  }

  kept
}

spec fn are_tallies_of(tallies: Map<Size, Tally>, findings: [Finding], changes: [Change]) -> Bool {
  every at, each in tallies {
    at < findings.size and each.equation() == changed_equation(findings[at].equation, changes)
  }
}

// Makes the change in the tallies, and returns true, if it holds along with the `kept` ones.
fn try_change(
  edit tallies: Map<Size, Tally>,
  readers: Readers,
  kept: [Change],
  change: Change,
) -> Bool {
  proved require are_tallies_of(tallies, readers.findings, kept),
    hold_together(kept, readers.findings)
  proved require every each in kept { each.cell != change.cell }
  claim are_tallies_of(tallies, readers.findings, if result { kept + [change] } else { kept })
  claim if result { hold_together(kept + [change], readers.findings) }

  prove every finding in readers.findings {
    after = changed_equation(finding.equation, kept + [change])
    before = changed_equation(finding.equation, kept)
    after == changed_equation(before, [change])
      and (depends_on(finding, change.cell) or after == before)
  } by {
    changes_add_up(finding.equation.left, kept, [change])
    changes_add_up(finding.equation.right, kept, [change])
  }

  var tried = Map<Size, Tally>()
  positions = readers.of(change.cell)
  for done, at in positions {
    invariant are_tallies_of(tried, readers.findings, kept + [change])
    invariant every each in positions[..done] {
      tried.has(each) and holds_with(readers.findings[each], kept + [change])
    }

    changed_tally = tallies[at].with_change(change)
    was = readers.findings[at].outcome
    if was is not :lacking_data and changed_tally.outcome() is not :passed { return false }
    tried[at] = changed_tally
  }

  spec before = tallies
  for at, each in tried {
    invariant every other, now in tallies {
      if tried.has(other) and not _rest.has(other) {
        tried.get(other) == now
      } else {
        before.get(other) == now
      }
    }

    tallies[at] = each
  }

  true
}

// A failure that reads a clear-cut cell is in its cluster, so it has to pass too.
fn all_hold(readers: Readers, positions: [Size], amounts: Amounts) -> Bool {
  positions.all(at => {
    finding = readers.findings[at]
    finding.outcome is :lacking_data or outcome_with(finding.equation, amounts) is :passed
  })
}

proof fn clear_cut_changes_clear(changes: [Change], report: Report) {
  require has_sound_suspects(report), hold_together(changes, report.findings)
  require every change in changes { is_clear_cut_change(change, report) }
  claim clear_their_own_equalities(changes, report.findings)

  prove every cluster in report.clusters, suspect in cluster.suspects, at in suspect.clears {
    report.findings.get(at) is some(finding)
      and finding.outcome is :failed
      and depends_on(finding, suspect.cell)
  }
}
