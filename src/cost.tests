// How the work grows with a table's rows, when every row is wrong. It's measured by the bytes that
// are allocated, since all arithmetic allocates, and that count doesn't depend on the machine.
import sim
import ./cluster { explain }
import ./draft
import ./input { read_figures, read_rules }
import ./quota { usual_quota }
import ./readers { Readers }
import ./report { judge }

// Each reads all of column y, where ROWS is a span of every row but the total.
const long_checks: List<Text> = [
  "T[total, y] = sum(T[ROWS, y])",
  "sum(T[ROWS, y]) - T[total, y] < 1",
  "abs(T[total, y] - sum(T[ROWS, y])) <= 3",
  "-2 * sum(T[ROWS, y]) >= -2 * T[total, y]",
  "sum(T[ROWS, y]) / sum(T[ROWS, x]) <= 0.96",
  "sum(T[ROWS, *]) = T[total, x] + T[total, y]",
  "max(T[ROWS, y]) <= 999",
  "T[total, y] / sum(T[*, y]) >= 0.1",
  "sum(T[ROWS, y]) = 0",
]

// Each row has 100 in x and should have that in y, but has 95. Returns the work of finding the
// suspects, and of drafting.
fn work_for(rows: Size, long_check: Str) -> (Int, Int) {
  names = List.filled_by(rows, row => "\"r{row}\"").join(", ")
  rules = "\{\"periods\": [\"Q1\"], \"tables\": [\{\"name\": \"T\", \"rows\": [{names}, \"total\"],"
    + `"columns": ["x", "y"], "precision": "1"}], "checks": [`
    + `{"id": "known", "formula": "T[$row, x] = 100", "rows": ["ROWS"]},`
    + `{"id": "same", "formula": "T[$row, y] = T[$row, x]", "rows": ["ROWS"]},`
    + "\{\"id\": \"long\", \"formula\": \"{long_check}\"}]}"
  figures = "period,table,row,column,value\n"
    + List.filled_by(rows, row => "Q1,T,r{row},x,100\nQ1,T,r{row},y,95\n").join("")
    + "Q1,T,total,x,{100 * rows}\nQ1,T,total,y,{95 * rows}\n"

  var (filing, checks) = read_rules(rules.replace("ROWS", "r0..r{rows - 1}"))
  read_figures(figures, edit filing)
  report = judge(filing, checks)
  expect report.clusters.sum(cluster => cluster.suspects.size) >= rows

  readers = Readers(report.findings)
  (
    sim.bytes_allocated(() => { _ = explain(readers, usual_quota) }),
    sim.bytes_allocated(() => { _ = draft.write(figures, filing, report) }),
  )
}

test "the work to explain and to draft grows about as the rows do, whatever check reads them" {
  long_check = each(long_checks)
  (small, large) = (work_for(128, long_check), work_for(512, long_check))
  expect large.0 < 5 * small.0
  expect large.1 < 5 * small.1
}
