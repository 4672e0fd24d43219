// Puts the values that leave no doubt into a copy of the figures, for a person to look over.
//
// clear_cut.stet says which values those are, together.stet leaves out any that would do harm along
// with the others, and draft_csv.stet writes the text.
part draft_proofs

import ./change { Change, changed_equation }
import ./clear_cut { clear_cut_changes, is_clear_cut_change }
import ./draft_csv { with_values }
import ./filing { Filing }
import ./finding { Finding }
import ./readers { Readers, depends_on }
import ./report { Report }
import ./summary { NamedChange, name_change }
import ./together { hold_together, safe_changes }

// `changes` are in the order that they were put in, and `text` is the figures' CSV with them.
pub data Draft { changes: List<NamedChange>, text: Text }

// The figures have to be the ones that were read into the filing, and judged.
pub fn write(figures: Str, filing: Filing, report: Report) -> Draft {
  // What it lists are suggested values of clear-cut clusters, and together they do no harm. If the
  // suspects are as sound as `judge` makes them, each value clears an `=` check of its own period.
  claim if succeeds {
    any made: List<Change> {
      result.changes.size == made.size
        and every at, change in made {
          result.changes[at].is_for(change, filing) and is_clear_cut_change(change, report)
        }
        and hold_together(made, report.findings)
        and (not has_sound_suspects(report) or clear_their_own_equalities(made, report.findings))
    }
  }

  changes = safe_changes(Readers(report.findings), clear_cut_changes(report))
  proof if has_sound_suspects(report) { clear_cut_changes_clear(changes, report) }
  values = Map.of(changes, change => (filing.address(change.cell), value_of(change)))
  Draft {
    changes: changes.map(change => name_change(filing, change)),
    text: with_values(figures, values),
  }
}

fn value_of(change: Change) -> Text { change.text else "" }
