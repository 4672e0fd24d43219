// Puts the values that leave no doubt into a copy of the figures, for a person to look over.
import ./cluster { Cluster }
import ./correction { Change }
import ./filing { Filing }
import ./input { with_values }
import ./report { Report }
import ./suggestion { Suggestion }
import ./summary { NamedChange, name_change }

// `changes` are in the order that they were put in, and `text` is the figures' CSV with them.
pub data Draft { changes: List<NamedChange>, text: Text }

// The figures have to be the ones that were read into the filing, and judged.
pub fn write(figures: Str, filing: Filing, report: Report) -> Draft {
  changes = clear_cut_changes(report)
  values = Map.of(changes, change => (filing.address(change.cell), value_of(change)))
  Draft {
    changes: changes.map(change => name_change(filing, change)),
    text: with_values(figures, values),
  }
}

fn value_of(change: Change) -> Text { change.text else "" }

fn clear_cut_changes(report: Report) -> List<Change> {
  var corrected = Set<Size>()
  for correction in report.corrections { corrected.extend(correction.clears) }
  report.clusters
    .filter(cluster => is_clear_cut(cluster, corrected))
    .map(cluster => change_for(cluster.suspects[0]))
}

// `corrected` has the failures that a listed correction clears.
fn is_clear_cut(cluster: Cluster, corrected: Set<Size>) -> Bool {
  [suspect] = cluster.suspects else return false
  cluster.unlisted == 0
    and suspect.clears == cluster.failures
    and not cluster.failures.any(at => corrected.has(at))
}

fn change_for(suspect: Suggestion) -> Change {
  Change { cell: suspect.cell, amount: suspect.amount, text: suspect.text }
}
