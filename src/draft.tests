import random
import ./check { Check }
import ./expression { Blanks }
import ./helpers { checks_of, column_of }
import ./quota { Quota, usual_quota }
import ./report { judge }
import ./summary { Label, Summary, summarize }

const header = "period,table,row,column,value\n"

// Returns what a draft of that column puts in, as "a=1 b=2".
fn put_in(
  figures: [Text],
  formulas: [Text],
  blanks: Blanks = :lacking,
  quota: Quota = usual_quota,
) -> Text {
  filing = column_of(figures)
  draft = write(header, filing, judge(filing, checks_of(formulas, blanks), quota))
  draft.changes.map(change => "{change.cell.row}={change.suggested else ""}").join(" ")
}

test "the values go in in the report's order, which has the largest cluster first" {
  filing = column_of(["-17", "5", ""])
  report = judge(filing, checks_of(["#a = 17", "#b = 5", "#c = 40", "#c >= 30"], :zero))
  draft = write("{header}Q1,T,a,x,-17\nQ1,T,b,x,5\n", filing, report)
  expect draft.text == "{header}Q1,T,a,x,17\nQ1,T,b,x,5\nQ1,T,c,x,40\n"
  expect draft.changes.map(change => (change.cell.text(), change.reported, change.suggested))
    == [("T[c, x] in Q1", none, some("40")), ("T[a, x] in Q1", some("-17"), some("17"))]
}

test "a cluster with no suspect, or with several, is left to a person" {
  expect put_in(["10"], ["#a = 50", "#a <= 20"]) == ""
  expect put_in(["10", "50"], ["#a = #b"]) == ""
  expect put_in(["10", "50"], ["#a = #b", "#b >= 45"]) == "a=50"
}

test "a cluster is left to a person if more cells would do as well" {
  expect put_in(["10", "50"], ["#a = #b"], quota: 1) == ""
}

test "a cluster is left to a person if its one suspect leaves a failure" {
  formulas: List<Text> = ["#a = 50", "#a >= 40", "#a <= 0"]
  expect judge(column_of(["10"]), checks_of(formulas)).clusters[0].suspects.size == 1
  expect put_in(["10"], formulas) == ""
}

test "a cluster is left to a person if a correction clears one of its failures" {
  expect put_in(["70", "30", "1"], ["#a = 30", "#b = 70", "#c = 9"]) == "c=9"
  expect put_in(["70", "30"], ["#a = 31", "#b = 72"]) == "a=31 b=72"
}

test "a value that only meets a bound is left to a person, even if it undoes a slip" {
  bound = each("#a >= 0", "#a > 5", "#a <= -40", "#a < -20")
  expect put_in(["-17"], [bound]) == ""

  // An equality only counts if the value clears it.
  expect put_in(["-17"], [bound, "0 * #a = 0"]) == ""
}

test "a value that's left to a person takes none of a passing check's slack" {
  expect put_in(["30", "20"], ["#a >= 60", "#b = 61", "#a + #b <= 100"]) == "b=61"
}

test "a value is left to a person if it would break a passing check along with an earlier one" {
  formulas: List<Text> = ["#a = 60", "#b = 61", "#c = 5"]
  expect put_in(["30", "20", "1"], formulas + ["#a + #b + #c <= 130"]) == "a=60 b=61 c=5"
  expect put_in(["30", "20", "1"], formulas + ["#a + #b + #c <= 100"]) == "a=60 c=5"
}

test "a passing check is broken if it would come to lack data" {
  expect put_in(["10", "-30"], ["#a = 60", "#b = -60", "1 / (#a + #b) <= 1"]) == "a=60"
}

test "values that hold together all go in, though the first two alone wouldn't" {
  formulas: List<Text> = ["#a = 60", "#b = 61", "#c = 50", "#a + #b - #c <= 100"]
  expect put_in(["30", "20", "1"], formulas) == "a=60 b=61 c=50"
}

test "blanks are filled in, though a check that lacked data then fails" {
  filing = column_of(["", ""])
  var checks = checks_of(["#a = 60", "#b = 61", "#a + #b <= 100"], :zero)
  checks[2].blanks = :lacking
  report = judge(filing, checks)
  expect report.findings[2].outcome is :lacking_data
  expect write(header, filing, report).text == "{header}Q1,T,a,x,60\nQ1,T,b,x,61\n"
}

// Random columns, and a plain model of their drafts. It goes by the report's names, and judges the
// whole return again for each value.

data Return { figures: List<Text>, checks: List<Check> }

const rows: List<Text> = ["a", "b", "c", "d", "e"]

// Most cells have a check of their own, and share the slack of a few others.
fn Return.draw(seed: u64) -> Return {
  var rng = random.new(seed), formulas = List<Text>()
  amounts = rows.map(_ => if rng.below(8) == 0 { 0 } else { 3 * rng.below(9) })
  for row in rows {
    if rng.below(6) > 0 { formulas.push("#{row} = {3 * rng.below(9)}") }
  }

  for _ in 0..rng.below(4) {
    weights = rows.map(_ => rng.below(3) - 1)
    terms = List.filled_by(rows.size, at => "{weights[at]} * #{rows[at]}")
    total = List.filled_by(rows.size, at => weights[at] * amounts[at]).sum()
    read = terms.filter(term => not term.starts_with("0")) + ["0"]
    formulas.push("{read.join(" + ")} <= {total + rng.below(20) - 4}")
  }

  var checks = checks_of(formulas)
  for edit check in checks {
    if rng.below(3) > 0 { check.blanks = :zero }
  }

  Return { figures: amounts.map(amount => if amount == 0 { "" } else { "{amount}" }), checks }
}

fn Return.with_changes(self, changes: [NamedChange]) -> Return {
  var figures = copy @figures
  for change in changes {
    figures[rows.find(change.cell.row) else panic("it's a row")] = change.suggested else ""
  }

  Return { figures, checks: @checks }
}

fn Return.text(self) -> Text {
  header + List.filled_by(rows.size, at => "Q1,T,{rows[at]},x,{@figures[at]}\n").join("")
}

fn Return.summary(self, quota: Quota = usual_quota) -> Summary {
  filing = column_of(@figures)
  summarize(filing, @checks, judge(filing, @checks, quota))
}

fn Return.passes(self) -> Set<Label> {
  Set.of(@summary().results.filter(each => each.outcome is :passed).map(each => each.at))
}

fn Return.is_harmed_by(self, changes: [NamedChange]) -> Bool {
  not @with_changes(changes).passes().has_all(@passes())
}

fn Return.is_equality_in(self, at: Label, period: Text) -> Bool {
  at.period == period
    and @checks.any(check => check.id == at.check and check.formula.comparison is :equal)
}

fn Return.expected(self, summary: Summary) -> List<NamedChange> {
  var clear_cut = List<NamedChange>()
  for cluster in summary.clusters {
    if cluster.suspects.size != 1 or cluster.unlisted > 0 { continue }
    suspect = cluster.suspects[0]
    if cluster.failures.any(at => not suspect.clears.has(at)) { continue }
    if not suspect.clears.any(at => @is_equality_in(at, suspect.cell.period)) { continue }
    if summary.corrections.any(each => each.clears.any(at => cluster.failures.has(at))) { continue }
    clear_cut.push(NamedChange {
      cell: suspect.cell,
      reported: suspect.reported,
      suggested: suspect.suggested,
    })
  }

  if not @is_harmed_by(clear_cut) { return clear_cut }

  var kept = List<NamedChange>()
  for change in clear_cut {
    if not @is_harmed_by(kept + [change]) { kept.push(change) }
  }

  kept
}

fn expect_as_modeled(drawn: Return, quota: Quota) {
  filing = column_of(drawn.figures)
  draft = write(drawn.text(), filing, judge(filing, drawn.checks, quota))
  summary = drawn.summary(quota)
  expect draft.changes == drawn.expected(summary)

  // The text differs in just those cells, what passed still does, and their clusters are cleared.
  drafted = drawn.with_changes(draft.changes)
  expect draft.text == drafted.text()
  expect draft.changes.all(change => change.suggested != change.reported)
  passes = drafted.passes()
  expect passes.has_all(drawn.passes())
  for cluster in summary.clusters {
    is_put_in = cluster.suspects.any(each => draft.changes.any(change => change.cell == each.cell))
    expect cluster.failures.all(at => passes.has(at) == is_put_in)
  }
}

test "a hundred drafts come out as the model says" {
  expect_as_modeled(Return.draw(u64(each(0..100))), usual_quota)
}

test "any draft comes out as the model says" (seed: u64, lists_one: Bool) {
  expect_as_modeled(Return.draw(seed), if lists_one { 1 } else { usual_quota })
}
