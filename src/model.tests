// Random returns of several periods and tables, and a plain model of how each should come out. The
// model goes by names and whole numbers, and shares no code with the program.
import random { Rng }
import ./equation { Comparison, Outcome }
import ./filing { Address }
import ./helpers { Twin }
import ./input { read_figures, read_rules }
import ./report { judge }
import ./summary { EmptyTable, Label, Summary, summarize }

const periods: List<Text> = ["Q1", "Q2", "Q3", "Q4", "Q5"]
const columns: List<Text> = ["x", "y", "z"]

// A `step` of 0 is exact.
data Entry { amount: Int?, step: Int }

// A span of names. It's one name if both ends are the same.
data Span { first: Text, last: Text }

// `factor` times the sum of some cells. No span stands for $row or $column.
data Part { factor: Int, twin: Twin, rows: Span?, columns: Span?, periods_back: Int }

data Rule {
  left: List<Part>,
  comparison: Comparison,
  right: List<Part>,
  takes_blanks_for_zero: Bool,
  periods: List<Span>?,
  rows: List<Span>?,
  columns: List<Span>?,
}

pub type Return { due: Map<Twin, List<Text>>, entries: Map<Address, Entry>, rules: List<Rule> }

pub fn Return.draw(seed: u64) -> Return {
  var rng = random.new(seed), due = Map<Twin, List<Text>>(), entries = Map<Address, Entry>()
  for twin in Twin.all {
    due_periods = periods.filter(_ => rng.below(4) > 0)
    for period in due_periods {
      is_left_empty = rng.below(8) == 0
      for row in twin.six_rows() {
        for column in columns {
          amount: Int? = if is_left_empty or rng.below(12) == 0 { none } else { rng.below(13) - 6 }
          address = Address { period, table: twin.name, row, column }
          entries[address] = Entry { amount, step: rng.below(4) }
        }
      }
    }

    due[twin] = due_periods
  }

  Return { due, entries, rules: List.filled_by(3, _ => draw_rule(edit rng)) }
}

fn draw_rule(edit rng: Rng) -> Rule {
  left = List.filled_by(1 + rng.below(2), _ => draw_part(edit rng))
  right = List.filled_by(1 + rng.below(2), _ => draw_part(edit rng))
  parts = left + right
  Rule {
    left,
    comparison: Comparison.all[rng.below(Comparison.all.size)],
    right,
    takes_blanks_for_zero: rng.below(2) == 0,
    periods: draw_spans(edit rng, periods),
    rows: draw_spans(edit rng, stepped_rows(parts)),
    columns: draw_spans(edit rng, stepped_columns(parts)),
  }
}

fn draw_part(edit rng: Rng) -> Part {
  twin = Twin.all[rng.below(2)]
  Part {
    factor: rng.below(6) - 2,
    twin,
    rows: if rng.below(2) == 0 { none } else { draw_span(edit rng, twin.six_rows()) },
    columns: if rng.below(2) == 0 { none } else { draw_span(edit rng, columns) },
    periods_back: max(rng.below(6) - 3, 0),
  }
}

fn draw_spans(edit rng: Rng, names: [Text]) -> List<Span>? {
  if names.is_empty() or rng.below(2) == 0 { return none }
  List.filled_by(rng.below(7), _ => draw_span(edit rng, names))
}

fn draw_span(edit rng: Rng, names: [Text]) -> Span {
  first = rng.below(names.size)
  last = if rng.below(3) > 0 { first } else { first + rng.below(names.size - first) }
  Span { first: names[first], last: names[last] }
}

// What $row could stand for, which is nothing if no part uses it.
fn stepped_rows(parts: [Part]) -> List<Text> {
  parts.first_where(part => part.rows is none)?.twin.six_rows() else []
}

fn stepped_columns(parts: [Part]) -> List<Text> {
  if parts.any(part => part.columns is none) { columns } else { [] }
}

// Writing a return as the command's two files.

pub fn Return.rules_file(self) -> Text {
  tables = Twin.all.map(twin => {
    axes = "\"rows\": {quoted(twin.six_rows())}, \"columns\": {quoted(columns)}"
    "\{\"name\": \"{twin.name}\", {axes}, \"precision\": \"1\", \"periods\": {quoted(@due[twin])}}"
  })

  checks = List.filled_by(@rules.size, at => @rules[at].text("v{at}"))
  "\{\"periods\": {quoted(periods)}, \"tables\": [{tables.join(",")}], \"checks\": [{checks.join(",")}]}"
}

pub fn Return.figures_file(self) -> Text {
  var text = "period,table,row,column,value,precision\n"
  for at, entry in @entries {
    value = entry.amount.map(amount => "{amount}") else ""
    precision = if entry.step == 0 {
      "exact"
    } else if entry.step == 1 {
      ""
    } else {
      "{entry.step}"
    }

    text.add("{at.period},{at.table},{at.row},{at.column},{value},{precision}\n")
  }

  text
}

fn Rule.text(self, id: Str) -> Text {
  formula = "{side_text(@left)} {@comparison.symbol} {side_text(@right)}"
  blanks = if @takes_blanks_for_zero { `, "blanks": "zero"` } else { "" }
  lists = listing("periods", @periods) + listing("rows", @rows) + listing("columns", @columns)
  "\{\"id\": \"{id}\", \"formula\": \"{formula}\"{blanks}{lists}}"
}

fn side_text(parts: [Part]) -> Text {
  parts
    .map(part => {
      rows = part.rows?.text() else "$row"
      column = part.columns?.text() else "$column"
      "{part.factor} * sum({part.twin.name}[{rows}, {column}, -{part.periods_back}])"
    })
    .join(" + ")
}

fn listing(field: Str, spans: List<Span>?) -> Text {
  listed = spans else return ""
  ", \"{field}\": {quoted(listed.map(span => span.text()))}"
}

fn Span.text(self) -> Text {
  if @first == @last { @first } else { "{@first}..{@last}" }
}

fn quoted(names: [Text]) -> Text { "[{names.map(name => "\"{name}\"").join(", ")}]" }

// The model.

fn Return.expected(self) -> List<(Label, Outcome)> {
  var results = List<(Label, Outcome)>()
  for at, rule in @rules {
    parts = rule.left + rule.right
    for period in chosen(periods, rule.periods) {
      is_due = parts.all(
        part => earlier(period, part.periods_back) is some(source) and @due[part.twin].has(source)
      )

      if not is_due { continue }
      for row in or_none(stepped_rows(parts), rule.rows) {
        for column in or_none(stepped_columns(parts), rule.columns) {
          label = Label { check: "v{at}", period, row, column }
          results.push((label, @outcome(rule, label)))
        }
      }
    }
  }

  results
}

fn Span.names(self, all: [Text]) -> List<Text> {
  copy all[
    (all.find(@first) else panic("it was drawn"))..=(all.find(@last) else panic("so was it"))
  ]
}

fn chosen(names: [Text], spans: List<Span>?) -> List<Text> {
  listed = spans else return names
  names.filter(name => listed.any(span => span.names(names).has(name)))
}

fn or_none(names: [Text], spans: List<Span>?) -> List<Text?> {
  if names.is_empty() { [none] } else { chosen(names, spans).map(name => some(name)) }
}

fn earlier(period: Text, count: Int) -> Text? { periods.get((try periods.find(period)) - count) }

fn Part.cells(self, at: Label) -> List<Address> {
  period = earlier(at.period, @periods_back) else panic("the table is due")
  rows = @rows?.names(@twin.six_rows()) else [at.row else panic("it has a row")]
  in_columns = @columns?.names(columns) else [at.column else panic("it has a column")]
  rows.flat_map(row => in_columns.map(column => Address { period, table: @twin.name, row, column }))
}

// Compares the left side minus the right with what rounding allows. It counts in halves.
fn Return.outcome(self, rule: Rule, at: Label) -> Outcome {
  var weights = Map<Address, Int>()
  for (sign, parts) in [(1, rule.left), (-1, rule.right)] {
    for part in parts {
      for cell in part.cells(at) { weights.get_or_insert(cell, 0) += sign * part.factor }
    }
  }

  var difference = 0, allowance = 0
  for cell, weight in weights {
    entry = @entries[cell]
    if entry.amount is some(amount) {
      difference += 2 * weight * amount
      allowance += weight.abs() * entry.step
    } else if not rule.takes_blanks_for_zero {
      return :lacking_data
    }
  }

  passes = match rule.comparison {
    :at_most => difference <= allowance
    :at_least => difference >= -allowance
    :below => difference < allowance
    :above => difference > -allowance
    :equal => difference.abs() <= allowance
  }

  if passes { :passed } else { :failed }
}

fn Return.empty_tables(self) -> List<EmptyTable> {
  periods.flat_map(period => Twin.all.filter_map(twin => {
    has_figure = @entries.any(
      (at, entry) => at.period == period and at.table == twin.name and entry.amount is not none
    )

    if @due[twin].has(period) and not has_figure {
      EmptyTable { period, table: twin.name }
    } else {
      none
    }
  }))
}

pub fn summary_of(rules_file: Str, figures_file: Str) -> Summary {
  (empty_filing, checks) = read_rules(rules_file)
  var filing = take empty_filing
  read_figures(figures_file, edit filing)
  summarize(filing, checks, judge(filing, checks))
}

fn expect_as_modeled(drawn: Return) {
  summary = summary_of(drawn.rules_file(), drawn.figures_file())
  expected = drawn.expected()
  expect summary.results.map(each => (each.at, each.outcome)) == expected

  ids = List.filled_by(drawn.rules.size, at => "v{at}")
  expect summary.not_applicable == ids.filter(id => expected.all(((at, _)) => at.check != id))
  expect summary.empty_tables == drawn.empty_tables()
}

// A quick run tries few generated seeds, so these are always tried.
test "forty returns come out as the model says" { expect_as_modeled(Return.draw(u64(each(0..40)))) }

test "any return comes out as the model says" (seed: u64) { expect_as_modeled(Return.draw(seed)) }
