// What it means for changes to hold together, and the lemmas behind adding them one by one.
part of together

// With all of the changes made, what passed still passes, and so does each failure that reads one.
internal spec fn hold_together(changes: [Change], findings: [Finding]) -> Bool {
  every finding in findings { holds_with(finding, changes) }
}

spec fn holds_with(finding: Finding, changes: [Change]) -> Bool {
  changed_equation(finding.equation, changes).judgment() is :passed or match finding.outcome {
    :passed => false
    :failed => not changes.any(change => depends_on(finding, change.cell))
    :lacking_data => true
  }
}

spec fn are_tallies_of(tallies: Tallies, findings: [Finding], changes: [Change]) -> Bool {
  every at, each in tallies {
    at < findings.size and each.equation() == changed_equation(findings[at].equation, changes)
  }
}

// Each is one of the `earlier` tallies with the change made, and passes unless it lacked data.
spec fn are_tried(tried: Tallies, earlier: Tallies, findings: [Finding], change: Change) -> Bool {
  every at, tally in tried {
    at < findings.size
      and earlier.get(at) is some(before)
      and tally.equation() == changed_equation(before.equation(), [change])
      and (findings[at].outcome is :lacking_data or tally.equation().judgment() is :passed)
  }
}

proof fn no_changes_hold(findings: [Finding]) {
  claim every finding in findings { changed_equation(finding.equation, []) == finding.equation }
  claim hold_together([], findings)
}

// A change can be made after the kept ones, and only matters to the findings that read its cell.
proof fn one_change_follows(findings: [Finding], kept: [Change], change: Change) {
  require every each in kept { each.cell != change.cell }
  claim every finding in findings {
    after = changed_equation(finding.equation, kept + [change])
    before = changed_equation(finding.equation, kept)
    after == changed_equation(before, [change])
      and (depends_on(finding, change.cell) or after == before)
  } by {
    changes_add_up(finding.equation.left, kept, [change])
    changes_add_up(finding.equation.right, kept, [change])  // The right goes the same way.
  }
}
