// The terms of a draft's claim, and the lemma behind it.
part of draft

spec fn has_sound_suspects(report: Report) -> Bool {
  every cluster in report.clusters, suspect in cluster.suspects {
    suspect.is_sound(report.findings)
  }
}

spec fn clear_their_own_equalities(changes: [Change], findings: [Finding]) -> Bool {
  every change in changes {
    any finding in findings {
      finding.equation.comparison is :equal
        and finding.place.period == change.cell.period
        and depends_on(finding, change.cell)
        and finding.outcome is :failed
        and changed_equation(finding.equation, changes).judgment() is :passed
    }
  }
}

proof fn clear_cut_changes_clear(changes: [Change], report: Report) {
  require has_sound_suspects(report), hold_together(changes, report.findings)
  require every change in changes { is_clear_cut_change(change, report) }
  claim clear_their_own_equalities(changes, report.findings)

  prove every cluster in report.clusters, suspect in cluster.suspects, at in suspect.clears {
    report.findings.get(at) is some(finding)
      and finding.outcome is :failed
      and depends_on(finding, suspect.cell)
  }
}
