// Puts the values that leave no doubt into a copy of the figures, for a person to look over.
import ./cluster { Cluster }
import ./correction { Amounts, Change, amounts_of, outcome_with }
import ./filing { Filing }
import ./input { with_values }
import ./report { Report }
import ./suggestion { Readers, Suggestion }
import ./summary { NamedChange, name_change }

// `changes` are in the order that they were put in, and `text` is the figures' CSV with them.
pub data Draft { changes: List<NamedChange>, text: Text }

// The figures have to be the ones that were read into the filing, and judged.
pub fn write(figures: Str, filing: Filing, report: Report) -> Draft {
  changes = safe_changes(Readers(report.findings), clear_cut_changes(report))
  values = Map.of(changes, change => (filing.address(change.cell), value_of(change)))
  Draft {
    changes: changes.map(change => name_change(filing, change)),
    text: with_values(figures, values),
  }
}

fn value_of(change: Change) -> Text { change.text else "" }

fn clear_cut_changes(report: Report) -> List<Change> {
  var corrected = Set<Size>()
  for correction in report.corrections { corrected.extend(correction.clears) }
  report.clusters
    .filter(cluster => is_clear_cut(cluster, corrected))
    .map(cluster => change_for(cluster.suspects[0]))
}

// `corrected` has the failures that a listed correction clears.
fn is_clear_cut(cluster: Cluster, corrected: Set<Size>) -> Bool {
  [suspect] = cluster.suspects else return false
  cluster.unlisted == 0
    and suspect.clears == cluster.failures
    and not cluster.failures.any(at => corrected.has(at))
}

fn change_for(suspect: Suggestion) -> Change {
  Change { cell: suspect.cell, amount: suspect.amount, text: suspect.text }
}

// Each value was confirmed as the only change, but two of them may share a passing check's slack.
// Returns them all if they hold together, and otherwise each one that holds with those before it.
fn safe_changes(readers: Readers, changes: [Change]) -> List<Change> {
  if all_hold(readers, readers.of_any(changes.map(change => change.cell)), amounts_of(changes)) {
    return changes
  }

  var kept = List<Change>(), amounts = Amounts()
  for change in changes {
    amounts[change.cell] = change.amount
    if all_hold(readers, readers.of(change.cell), amounts) {
      kept.push(change)
    } else {
      _ = amounts.swap_remove(change.cell)
    }
  }

  kept
}

// A failure that reads a clear-cut cell is in its cluster, so it has to pass too.
fn all_hold(readers: Readers, positions: [Size], amounts: Amounts) -> Bool {
  positions.all(at => {
    finding = readers.findings[at]
    finding.outcome is :lacking_data or outcome_with(finding.equation, amounts) is :passed
  })
}
