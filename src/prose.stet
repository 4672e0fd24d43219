// Writes a Summary for people. The verdict comes last, where a terminal leaves it in view.
import printf
import ./filing { Address }
import ./summary {
  Bounds, CheckResult, Explanation, Label, NamedChange, NamedCorrection, Summary, Suspect,
}

// The text names this many items of a list, and counts the rest. The JSON has them all.
const named_items = 5

pub fn write(summary: Summary) -> Text {
  var lines = summary.results.map(each => result_line(each))
  for check in summary.not_applicable { lines.push("not applicable  {check}") }
  for empty in summary.empty_tables {
    lines.push("empty table     {empty.table} in {empty.period}")
  }

  if not lines.is_empty() { lines.push("") }
  for cluster in summary.clusters { lines += cluster_lines(cluster) + [""] }
  for correction in summary.corrections { lines += correction_lines(correction) + [""] }
  if summary.unlisted_corrections > 0 {
    more = summary.unlisted_corrections.with_noun("more correction", "more corrections")
    lines += ["{more} would do as well", ""]
  }

  if summary.search_cut_short { lines += ["the search for corrections was cut short", ""] }
  if summary.draft is some(changes) { lines += [draft_line(changes), ""] }

  counts = summary.counts
  lines.push(
    "Verdict: {summary.verdict.name} ({counts.passed} passed, {counts.failed} failed, {counts.lacking_data} lacking data)"
  )

  // Names come from the input, and mustn't be able to start a line of their own.
  lines.map(line => "{printf.replace_control_chars(line)}\n").join("")
}

fn result_line(checked: CheckResult) -> Text {
  var line = "{checked.outcome.name.replace("_", " ").pad_end(16)}{label(checked.at)}"
  if checked.mismatch is some(mismatch) {
    line += ": {bounds(mismatch.left)} should be {mismatch.comparison} {bounds(mismatch.right)}"
    if mismatch.difference is some(difference) {
      line += ", but they share a figure and differ by {bounds(difference)}"
    }
  }

  if checked.lacks is some(lack) {
    line += match lack {
      :blank_cells(cells) => ": no figure for {cell_list(cells)}"
      :divisor_could_be_zero => ": a divisor could be zero"
    }
  }

  line
}

fn cluster_lines(cluster: Explanation) -> List<Text> {
  count = cluster.failures.size
  var lines: List<Text> = [
    "{count.with_noun("failure", "linked failures")}: {label_list(cluster.failures)}",
  ]

  for suspect in cluster.suspects { lines.push("  {suspect_line(suspect, count)}") }
  if cluster.unlisted > 0 {
    lines.push("  {cluster.unlisted.with_noun("more cell", "more cells")} would do as well")
  }

  if cluster.suspects.is_empty() {
    lines.push("  no change to one cell was found that helps and does no harm")
  } else if not cluster.unexplained.is_empty() {
    lines.push("  no suspect clears {label_list(cluster.unexplained)}")
  }

  if not cluster.common_cells.is_empty() {
    lines.push("  the unexplained failures most often read {cell_list(cluster.common_cells)}")
  }

  lines
}

fn suspect_line(suspect: Suspect, failures: Int) -> Text {
  cleared: Text = if suspect.clears.size < failures {
    label_list(suspect.clears)
  } else if failures == 1 {
    "it"
  } else {
    "them all"
  }

  hint = suspect.slip.map(slip => " ({slip.hint})") else ""
  reported = "{suspect.cell.text()} is {suspect.reported else "blank"}{hint}"
  "{reported}, and {suspect.suggested} would clear {cleared}"
}

fn correction_lines(correction: NamedCorrection) -> List<Text> {
  var lines: List<Text> = [
    "Correction: {correction.action}, which would clear {label_list(correction.clears)}",
  ]

  for change in correction.changes.first_items(named_items) {
    reported = "{change.cell.text()} is {change.reported else "blank"}"
    lines.push("  {reported}, and would be {change.suggested else "blank"}")
  }

  unnamed = correction.changes.size - named_items
  if unnamed > 0 { lines.push("  and {unnamed} more") }
  lines
}

fn draft_line(changes: [NamedChange]) -> Text {
  if changes.is_empty() { return "Draft: nothing was put in" }
  "Draft: put in {short_list(changes, change => change.cell.text())}"
}

fn label(at: Label) -> Text {
  var text = "{at.check} in {at.period}"
  if at.row is some(row) { text += ", row {row}" }
  if at.column is some(column) { text += ", column {column}" }
  text
}

fn bounds(range: Bounds) -> Text {
  if range.low == range.high { range.low } else { "({range.low} to {range.high})" }
}

fn cell_list(cells: [Address]) -> Text { short_list(cells, cell => cell.text()) }
fn label_list(labels: [Label]) -> Text { short_list(labels, at => label(at)) }

fn short_list<T>(items: [T], name: fn(T) -> Text) -> Text {
  named = items.first_items(named_items).map(item => name(item)).join("; ")
  if items.size <= named_items { named } else { "{named}; and {items.size - named_items} more" }
}
