import bytes
import ./cluster { explain }
import ./filing { Address, Table }
import ./fraction { Fraction }
import ./helpers { changes_text, checks_of, column_of, corrections_of }
import ./report { Report, judge }

fn shortlist_of(figures: [Text], formulas: [Text], quota: Quota, steps: Int) -> Shortlist {
  filing = column_of(figures)
  findings = judge(filing, checks_of(formulas)).findings
  readers = Readers(findings)
  find_corrections(filing, readers, explain(readers, quota), quota, steps)
}

test "a correction has to clear more than the suspects, for some failure that it clears" {
  expect corrections_of(["7", "3"], ["#a = 3", "#a <= 5", "#b = 7"]) == ["a=3 b=7"]
  expect corrections_of(["7", "3"], ["#a = 3"]) == []
}

test "a correction gives way to one that clears more, or as many and is of an earlier kind" {
  // Swapping a and b would mend this, and so would moving a and c.
  either: List<Text> = ["#a + #b + #c = 79", "#a = 50"]
  expect corrections_of(["20", "50", "9"], either) == ["a=50 b=20"]
  expect corrections_of(["20", "50", "9"], either + ["#a * #c < -500"]) == ["a=50 c=-21"]
}

test "each failure brings in its quota of corrections, the earliest cells first" {
  formulas: List<Text> = ["#a + #b + #c + #d = 26", "#a = 50"]
  shortlist = shortlist_of(["20", "1", "2", "3"], formulas, 2, usual_steps)
  expect shortlist.corrections.map(each => changes_text(each)) == ["a=50 b=-29", "a=50 c=-28"]
  expect shortlist.unlisted == 1 and not shortlist.is_cut_short
}

test "wherever the steps run out, the search says so and lists only what it confirmed" {
  figures: List<Text> = ["20", "1", "2", "3"]
  formulas: List<Text> = ["#a + #b + #c + #d = 26", "#a = 50"]
  whole = shortlist_of(figures, formulas, 5, usual_steps)

  var kinds = Set<(Bool, Bool)>()
  for steps in 0..4000 by 40 {
    part = shortlist_of(figures, formulas, 5, steps)
    expect part.is_cut_short or part == whole
    expect part.corrections.all(each => whole.corrections.has(each))
    kinds.add((part.is_cut_short, part.corrections.is_empty()))
  }

  expect kinds == Set.of([(true, true), (true, false), (false, false)])
}

test "there's nothing to search if a suspect clears all the failures" {
  expect not shortlist_of(["20", "1", "2"], ["#a + #b = 50", "#a + #c = 51"], 5, 0).is_cut_short
}

test "long numbers use up the steps sooner" {
  long = "0".repeat(1000)
  formulas: List<Text> = ["#a = #b", "#a = 5"]
  expect not shortlist_of(["2", "2"], formulas, 5, 5000).is_cut_short
  expect shortlist_of(["2{long}", "2{long}"], formulas, 5, 5000).is_cut_short
}

// Mistakes for which the search finds a correction in about every pair of rows.
type Muddle = wrong_amounts | swapped_figures | swapped_rows

fn Muddle.figure(self, row: Int, table: Str) -> Int {
  match self {
    :wrong_amounts => if table == "T" { 1000 * row } else { 7 * row + 1 }
    :swapped_figures | :swapped_rows => if (row % 2 == 0) == (table == "T") { 1000 } else { 2000 }
  }
}

// T and U should be alike, and the total of each is right.
fn Muddle.judged(self) -> (Filing, Report) {
  rows = List.filled_by(40, row => "r{row}")
  columns: List<Text> = if self is :swapped_rows { ["x", "y"] } else { ["x"] }
  tables = ["T", "U"].map(name => Table { name, rows, columns, precision: :exact })
  var filing = Filing(["Q1"], tables)
  var formulas: List<Text> = ["T[$row, $column] = U[$row, $column]"]
  for table in ["T", "U"] {
    amounts = List.filled_by(rows.size, row => @figure(row, table))
    formulas.push("sum({table}[*, $column]) = {amounts.sum()}")
    for at, row in rows {
      for column in columns {
        filing.add(Address { period: "Q1", table, row, column }, Fraction.from_int(amounts[at]))
      }
    }
  }

  report = judge(filing, checks_of(formulas))
  (filing, report)
}

// At that rate, the usual steps would keep 150 MB.
test "the search keeps under a byte for every two steps, whatever it finds" {
  (filing, report) = each(Muddle.all).judged()
  readers = Readers(report.findings)
  steps = each(200_000, 600_000, 2_000_000)
  var trial = Trial(filing, readers, report.clusters, Budget(steps))
  search(edit trial) catch OutOfSteps(_) {}
  expect report.corrections.size + report.unlisted_corrections >= 400
  expect (bytes.memory_size(trial.candidates) else panic("it's plain data")) < steps / 2
}
