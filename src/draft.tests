import ./cluster { Quota, usual_quota }
import ./expression { Blanks }
import ./helpers { checks_of, column_of }
import ./report { judge }

const header = "period,table,row,column,value\n"

// Returns what a draft of that column puts in, as "a=1 b=2".
fn put_in(
  figures: [Text],
  formulas: [Text],
  blanks: Blanks = :lacking,
  quota: Quota = usual_quota,
) -> Text {
  filing = column_of(figures)
  draft = write(header, filing, judge(filing, checks_of(formulas, blanks), quota))
  draft.changes.map(change => "{change.cell.row}={change.suggested else ""}").join(" ")
}

test "the values go in in the report's order, which has the largest cluster first" {
  filing = column_of(["-17", "5", ""])
  report = judge(filing, checks_of(["#a >= 0", "#b = 5", "#c = 40", "#c >= 30"], :zero))
  draft = write("{header}Q1,T,a,x,-17\nQ1,T,b,x,5\n", filing, report)
  expect draft.text == "{header}Q1,T,a,x,17\nQ1,T,b,x,5\nQ1,T,c,x,40\n"
  expect draft.changes.map(change => (change.cell.text(), change.reported, change.suggested))
    == [("T[c, x] in Q1", none, some("40")), ("T[a, x] in Q1", some("-17"), some("17"))]
}

test "a cluster with no suspect, or with several, is left to a person" {
  expect put_in(["10"], ["#a = 50", "#a <= 20"]) == ""
  expect put_in(["10", "50"], ["#a = #b"]) == ""
  expect put_in(["10", "50"], ["#a = #b", "#b >= 45"]) == "a=50"
}

test "a cluster is left to a person if more cells would do as well" {
  expect put_in(["10", "50"], ["#a = #b"], quota: 1) == ""
}

test "a cluster is left to a person if its one suspect leaves a failure" {
  formulas: List<Text> = ["#a = 50", "#a >= 40", "#a <= 0"]
  expect judge(column_of(["10"]), checks_of(formulas)).clusters[0].suspects.size == 1
  expect put_in(["10"], formulas) == ""
}

test "a cluster is left to a person if a correction clears one of its failures" {
  expect put_in(["70", "30", "1"], ["#a = 30", "#b = 70", "#c = 9"]) == "c=9"
  expect put_in(["70", "30"], ["#a = 31", "#b = 72"]) == "a=31 b=72"
}

test "a value is left to a person if it would break a passing check along with an earlier one" {
  formulas: List<Text> = ["#a = 60", "#b = 61", "#c = 5"]
  expect put_in(["30", "20", "1"], formulas + ["#a + #b + #c <= 130"]) == "a=60 b=61 c=5"
  expect put_in(["30", "20", "1"], formulas + ["#a + #b + #c <= 100"]) == "a=60 c=5"
}

test "a passing check is broken if it would come to lack data" {
  expect put_in(["10", "-30"], ["#a = 60", "#b = -60", "1 / (#a + #b) <= 1"]) == "a=60"
}

test "values that hold together all go in, though the first two alone wouldn't" {
  formulas: List<Text> = ["#a = 60", "#b = 61", "#c = 50", "#a + #b - #c <= 100"]
  expect put_in(["30", "20", "1"], formulas) == "a=60 b=61 c=50"
}

test "blanks are filled in, though a check that lacked data then fails" {
  filing = column_of(["", ""])
  var checks = checks_of(["#a = 60", "#b = 61", "#a + #b <= 100"], :zero)
  checks[2].blanks = :lacking
  report = judge(filing, checks)
  expect report.findings[2].outcome is :lacking_data
  expect write(header, filing, report).text == "{header}Q1,T,a,x,60\nQ1,T,b,x,61\n"
}
