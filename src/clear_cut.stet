// The rule on which suggested values leave so little doubt that a draft may put them in.
//
// To change it, edit `is_clear_cut`, and then say the same in `is_clear_cut_change`, in the model
// in draft.tests and in README.md.
import ./change { Change }
import ./cluster { Cluster }
import ./figure { Cell }
import ./finding { Finding }
import ./report { Report }
import ./suggestion { Suggestion }

// `corrected` has the failures that a listed correction clears.
fn is_clear_cut(cluster: Cluster, findings: [Finding], corrected: Set<Size>) -> Bool {
  [suspect] = cluster.suspects else return false
  cluster.unlisted == 0
    and suspect.clears == cluster.failures
    and suspect.clears.any(at => can_settle(findings[at], suspect.cell))
    and not cluster.failures.any(at => corrected.has(at))
}

// A bound doesn't say what the true figure is, and a later period's check is no reason to change
// one that was probably filed already.
fn can_settle(finding: Finding, cell: Cell) -> Bool {
  finding.equation.comparison is :equal and finding.place.period == cell.period
}

// Returns the value of each clear-cut cluster, in the report's order.
pub fn clear_cut_changes(report: Report) -> List<Change> {
  claim every change in result { is_clear_cut_change(change, report) }

  var corrected = Set<Size>()
  for correction in report.corrections { corrected.extend(correction.clears) }
  report.clusters
    .filter(cluster => is_clear_cut(cluster, report.findings, corrected))
    .map(cluster => change_for(cluster.suspects[0]))
}

fn change_for(suspect: Suggestion) -> Change {
  Change { cell: suspect.cell, amount: suspect.amount, text: suspect.text }
}

// The rule again, as the claims have it. It shares nothing with the code, so that one slip can't
// change both.
internal spec fn is_clear_cut_change(change: Change, report: Report) -> Bool {
  any cluster in report.clusters {
    cluster.suspects.size == 1
      and cluster.unlisted == 0
      and cluster.suspects[0].clears == cluster.failures
      and any at in cluster.failures {
        report.findings.get(at) is some(finding)
          and finding.equation.comparison is :equal
          and finding.place.period == change.cell.period
      }
      and every correction in report.corrections, at in cluster.failures {
        not correction.clears.has(at)
      }
      and change.cell == cluster.suspects[0].cell
      and change.amount == cluster.suspects[0].amount
      and change.text == cluster.suspects[0].text
  }
}
