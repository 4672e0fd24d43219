// Writes a Summary for people. The verdict comes last, where a terminal leaves it in view.
import printf
import ./filing { Address }
import ./summary { Bounds, CheckResult, Label, Summary }

// The text names this many cells in a list, and counts the rest. The JSON has them all.
const named_cells = 5

pub fn write(summary: Summary) -> Text {
  var lines = summary.results.map(each => result_line(each))
  for check in summary.not_applicable { lines.push("not applicable  {check}") }
  if not lines.is_empty() { lines.push("") }

  counts = summary.counts
  lines.push(
    "Verdict: {summary.verdict.name} ({counts.passed} passed, {counts.failed} failed, {counts.lacking_data} lacking data)"
  )

  // Names come from the input, and mustn't be able to start a line of their own.
  lines.map(line => "{printf.replace_control_chars(line)}\n").join("")
}

fn result_line(checked: CheckResult) -> Text {
  var line = "{checked.outcome.name.replace("_", " ").pad_end(16)}{label(checked.at)}"
  if checked.mismatch is some(mismatch) {
    line += ": {bounds(mismatch.left)} should be {mismatch.comparison} {bounds(mismatch.right)}"
  }

  if checked.lacks is some(lack) {
    line += match lack {
      :blank_cells(cells) => ": no figure for {cell_list(cells)}"
      :divisor_could_be_zero => ": a divisor could be zero"
    }
  }

  line
}

fn label(at: Label) -> Text {
  var text = "{at.check} in {at.period}"
  if at.row is some(row) { text += ", row {row}" }
  if at.column is some(column) { text += ", column {column}" }
  text
}

fn bounds(range: Bounds) -> Text {
  if range.low == range.high { range.low } else { "({range.low} to {range.high})" }
}

fn cell_list(cells: [Address]) -> Text {
  named = cells.first_items(named_cells).map(cell => cell.text()).join(", ")
  if cells.size <= named_cells { named } else { "{named} and {cells.size - named_cells} more" }
}
