// These tests act on the report as a user would, going only by what it says.
import json
import ./model { Return, summary_of }

fn words_for(at: Label) -> Text {
  row = at.row.map(name => ", row {name}") else ""
  column = at.column.map(name => ", column {name}") else ""
  "{at.check} in {at.period}{row}{column}"
}

fn listed(names: [Text]) -> Text {
  if names.size <= 5 {
    names.join("; ")
  } else {
    "{names[..5].join("; ")}; and {names.size - 5} more"
  }
}

fn split(text: Str, separator: Str) -> (Str, Str) {
  (before, after) = text.cut_text(separator)
  (before, after else panic("the line has that"))
}

// Follows a line such as "  t[a, x] in Q1 is 5, and -3 would clear it", and returns the new
// figures.
fn follow(advice: Str, figures: Str) -> Text {
  (table, in_table) = split(advice.trim(), "[")
  (row, in_row) = split(in_table, ", ")
  (column, in_column) = split(in_row, "] in ")
  (period, in_period) = split(in_column, " is ")
  (reported, cure) = split(in_period, ", and ")

  value = split("{reported} ", " ").0.replace("blank", "")
  cell = "\n{period},{table},{row},{column}"
  expect figures.contains("{cell},{value},")
  figures.replace("{cell},{value},", "{cell},{split(cure, " would clear ").0},")
}

// Judging again is slow, so it follows just the first and the last suspect of the first clusters.
fn expect_advice_works(drawn: Return) {
  (rules, figures) = (drawn.rules_file(), drawn.figures_file())
  before = summary_of(rules, figures)
  for at, paragraph in write(before).split_text("\n\n").list()[1..] {
    lines = paragraph.lines().filter(line => line.contains(" would clear "))
    if at >= min(2, before.clusters.size) or lines.is_empty() { continue }

    for advice in [lines[0], lines[lines.size - 1]] {
      var cleared = List<Text>()
      for position, now in summary_of(rules, follow(advice, figures)).results {
        match before.results[position].outcome {
          :passed => expect now.outcome is :passed
          :failed => if now.outcome is :passed { cleared.push(words_for(now.at)) }
          :lacking_data => expect now.outcome is not :failed
        }
      }

      promised = split(advice, " would clear ").1
      if promised == "it" or promised == "them all" {
        expect cleared == before.clusters[at].failures.map(failure => words_for(failure))
      } else {
        expect promised == listed(cleared)
      }
    }
  }
}

test "typing in a suggested value does what the report says, in twenty returns" {
  expect_advice_works(Return.draw(u64(each(0..20))))
}

test "typing in a suggested value does what the report says, in any return" (seed: u64) {
  expect_advice_works(Return.draw(seed))
}

test "the text has a line for each result, and the JSON reads back" {
  drawn = Return.draw(u64(each(0..10)))
  summary = summary_of(drawn.rules_file(), drawn.figures_file())
  expect json.decode<Summary>(json.encode(summary)) == summary

  lines = write(summary)
    .lines()
    .filter(line => ["passed ", "failed ", "lacking data "].any(word => line.starts_with(word)))
  expect lines.map(line => (line[..16].trim().replace(" ", "_"), copy line[16..].cut(':').0))
    == summary.results.map(each => ("{each.outcome.name}", words_for(each.at)))
}

test "a search that was cut short is the last thing said before the verdict" {
  drawn = Return.draw(0)
  summary = summary_of(drawn.rules_file(), drawn.figures_file())
  text = write(Summary { ..summary, unlisted_corrections: 2, search_cut_short: true })
  expect text.contains(
    "\n\n2 more corrections would do as well\n\nthe search for corrections was cut short\n\nVerdict: "
  )
}
