// Small random returns with mistakes in them, and a plain model of the corrections that each should
// get. The model tries every correction that the rules describe, and shares no code with the
// search.
import random { Rng }
import ./equation { Comparison, Outcome }
import ./input { read_figures, read_rules }
import ./report { judge }
import ./summary { Summary, summarize }

// Amounts are in millionths, so that dividing leaves them whole. A step of 0 is exact.
const one = 1_000_000

// Each of two periods has a table t of three rows and a table u of two, with two columns each. A
// cell is given by its position in that order.
const cells_per_period = 10
const cell_count = 2 * cells_per_period
const tables = [(0, 3), (6, 2), (10, 3), (16, 2)]  // the first cell, and the number of rows

fn period_of(cell: Int) -> Int { cell / cells_per_period }

fn table_of(cell: Int) -> Text {
  if cell % cells_per_period < 6 { "t" } else { "u" }
}

fn row_of(cell: Int) -> Text { "r{cell % cells_per_period % 6 / 2}" }
fn column_of(cell: Int) -> Text { "c{cell % 2}" }

// Compares a weighted sum with a constant, in the later period. Unless `is_sum`, it's put in a
// `max` that makes no difference to its outcome.
data Rule {
  terms: List<(Int, Int)>,  // each cell once, with its weight
  comparison: Comparison,
  constant: Int,
  is_sum: Bool,
  takes_blanks_for_zero: Bool,
}

data Return { amounts: List<Int?>, steps: List<Int>, table_step: Int, rules: List<Rule> }

// The rules hold of the figures that are drawn first, and then mistakes are made in those.
fn Return.draw(seed: u64) -> Return {
  var rng = random.new(seed)
  table_step = rng.below(3) * one
  steps =
    List.filled_by(cell_count, _ => if rng.below(6) == 0 { rng.below(5) * one } else { table_step })
  scale = if rng.below(4) == 0 { 1000 * one } else { 3 * one }
  var amounts = List.filled_by(cell_count, _ => if rng.below(10) == 0 {
    none
  } else {
    some(scale * (rng.below(9) - 1))
  })

  var rules = List.filled_by(2 + rng.below(8), _ => {
    terms = List.filled_by(2 + rng.below(2), _ => draw_term(edit rng))
    draw_rule(edit rng, terms, amounts)
  })

  // A few cells are tied together, so that a wrong amount can be carried through all of them.
  first = if rng.below(4) == 0 { 0 } else { cells_per_period }
  tied = Set.of(List.filled_by(rng.below(7), _ => first + rng.below(cells_per_period))).keys()
  for at, cell in tied {
    var terms: List<(Int, Int)> = [(cell, 1), draw_term(edit rng)]
    if at > 0 { terms.push((tied[rng.below(at)], -1)) }
    rules.push(draw_rule(edit rng, terms, amounts))
  }

  if rng.below(2) == 0 {
    for cell in tied { amounts[cell] = amounts[cell].map(each => each + 4 * scale) }
  } else {
    for _ in 0..1 + rng.below(2) { make_a_mistake(edit rng, edit amounts, scale) }
  }

  Return { amounts, steps, table_step, rules }
}

fn draw_term(edit rng: Rng) -> (Int, Int) {
  first = if rng.below(4) == 0 { 0 } else { cells_per_period }
  (first + rng.below(cells_per_period), [1, 1, -1, -1, 2][rng.below(5)])
}

fn draw_rule(edit rng: Rng, drawn_terms: [(Int, Int)], amounts: [Int?]) -> Rule {
  terms = Map.of_pairs(drawn_terms).into_list()
  Rule {
    terms,
    comparison: if rng.below(3) > 0 { :equal } else { Comparison.all[rng.below(5)] },
    constant: terms.sum(((cell, weight)) => weight * (amounts[cell] else 0)),
    is_sum: rng.below(5) > 0,
    takes_blanks_for_zero: rng.below(3) > 0,
  }
}

type Mistake = wrong_units | swapped_rows | swapped_columns | wrong_amounts

const mistakes: List<Mistake> = [
  :wrong_units,
  :swapped_rows,
  :swapped_columns,
  :wrong_amounts,
  :wrong_amounts,
]

fn make_a_mistake(edit rng: Rng, edit amounts: List<Int?>, scale: Int) {
  (first, rows) = tables[if rng.below(5) == 0 { rng.below(2) } else { 2 + rng.below(2) }]
  match mistakes[rng.below(mistakes.size)] {
    :wrong_units => for edit amount in amounts[first..first + 2 * rows] {
      amount = amount.map(each => if each.abs() >= 1000 * one { each / 1000 } else { each * 1000 })
    }
    :swapped_rows => for column in 0..1 + rng.below(2) {
      amounts.swap(first + column, first + 2 + column)
    }
    :swapped_columns => for row in 0..1 + rng.below(rows) {
      amounts.swap(first + 2 * row, first + 2 * row + 1)
    }
    :wrong_amounts => for _ in 0..2 + rng.below(3) {
      edit amount = amounts[period_of(first) * cells_per_period + rng.below(cells_per_period)]
      amount = amount.map(each => each + 4 * scale)
    }
  }
}

// Writing a return as the command's two files.

fn decimal(amount: Int) -> Text {
  places = (amount.abs() % one).zero_pad(6)
  "{if amount < 0 { "-" } else { "" }}{amount.abs() / one}.{places}".without_trailing_zeros()
}

fn shown(amount: Int?) -> Text { amount.map(each => decimal(each)) else "" }

fn precision_text(step: Int) -> Text {
  if step == 0 { "exact" } else { decimal(step) }
}

fn address_of(cell: Int) -> Text {
  "Q{period_of(cell)},{table_of(cell)},{row_of(cell)},{column_of(cell)}"
}

fn Rule.text(self, id: Int) -> Text {
  terms = @terms.map(
    ((
      cell,
      weight,
    )) => "{weight} * {table_of(cell)}[{row_of(cell)}, {column_of(cell)}, -{1 - period_of(cell)}]"
  )
  left = if @is_sum { terms.join(" + ") } else { "max({terms.join(" + ")}, -1000000000000000)" }
  formula = "{left} {@comparison.symbol} {decimal(@constant)}"
  blanks = if @takes_blanks_for_zero { "zero" } else { "lacking" }
  "\{\"id\": \"{id}\", \"formula\": \"{formula}\", \"blanks\": \"{blanks}\", \"periods\": [\"Q1\"]}"
}

fn Return.summary(self, quota: Int) -> Summary {
  checks = List.filled_by(@rules.size, at => @rules[at].text(at))
  rules = `{"periods": ["Q0", "Q1"], "tables": [`
    + `{"name": "t", "rows": ["r0", "r1", "r2"], "columns": ["c0", "c1"], "precision": "STEP"},`
    + `{"name": "u", "rows": ["r0", "r1"], "columns": ["c0", "c1"], "precision": "STEP"}],`
    + "\"checks\": [{checks.join(",")}]}"
  lines = List.filled_by(
    cell_count,
    cell => "{address_of(cell)},{shown(@amounts[cell])},{precision_text(@steps[cell])}\n",
  )

  (empty_filing, parsed) = read_rules(rules.replace("STEP", precision_text(@table_step)))
  var filing = take empty_filing
  read_figures("period,table,row,column,value,precision\n{lines.join("")}", edit filing)
  summarize(filing, parsed, judge(filing, parsed, quota))
}

// The model.

fn Rule.gap(self, amounts: [Int?]) -> Int {
  var gap = -@constant
  for (cell, weight) in @terms { gap += weight * (amounts[cell] else 0) }
  gap
}

fn Return.outcome(self, rule: Rule, amounts: [Int?]) -> Outcome {
  var allowance = 0
  for (cell, weight) in rule.terms {
    if amounts[cell] is not none {
      allowance += weight.abs() * @steps[cell] / 2
    } else if not rule.takes_blanks_for_zero {
      return :lacking_data
    }
  }

  gap = rule.gap(amounts)
  passes = match rule.comparison {
    :at_most => gap <= allowance
    :at_least => gap >= -allowance
    :below => gap < allowance
    :above => gap > -allowance
    :equal => gap.abs() <= allowance
  }

  if passes { :passed } else { :failed }
}

// In a tie, the earlier kind comes first.
type FixKind = units | swap | same_amount

// `after` has every cell's amount, and `tie` decides between two forms that are otherwise as good.
data Fix {
  action: Text,
  kind: FixKind,
  tie: Int,
  after: List<Int?>,
  cells: List<Int>,
  clears: List<Int>,
}

data Model { drawn: Return, before: List<Outcome> }

// Returns none unless it changes several cells, clears a failure and does no harm.
fn Model.fix(self, action: Str, kind: FixKind, tie: Int, after: [Int?]) -> Fix? {
  var clears = List<Int>()
  for at, rule in @drawn.rules {
    outcome = @drawn.outcome(rule, after)
    if outcome != @before[at] and outcome is not :passed { return none }
    if @before[at] is :failed and outcome is :passed { clears.push(at) }
  }

  cells =
    List.filled_by(cell_count, cell => cell).filter(cell => after[cell] != @drawn.amounts[cell])
  if cells.size < 2 or clears.is_empty() { return none }
  Fix {
    action: if kind is :swap and cells.size == 2 { "swap two figures" } else { action },
    kind,
    tie,
    after,
    cells,
    clears,
  }
}

fn Model.units(self, first: Int, rows: Int) -> List<Fix> {
  step = @drawn.table_step
  [(true, 1000), (true, one), (false, 1000), (false, one)].filter_map(((is_up, factor)) => {
    var after = copy @drawn.amounts
    for cell in first..first + 2 * rows {
      amount = after[cell] else continue
      if @drawn.steps[cell] != step { continue }
      if not is_up and step > 0 and amount % (step * factor) != 0 { return none }
      after[cell] = if is_up { amount * factor } else { amount / factor }
    }

    @fix(
      "{if is_up { "multiply" } else { "divide" }} {table_of(first)} by {factor}",
      :units,
      0,
      after,
    )
  })
}

fn Model.swaps(self, first: Int, rows: Int) -> List<Fix> {
  across = List.filled_by(rows, row => (first + 2 * row, first + 2 * row + 1))
  var swaps: List<(Text, Int, List<(Int, Int)>)> = [("swap columns c0 and c1", 1, across)]
  for pair in across { swaps.push(("", 0, [pair])) }
  for a in 0..rows {
    for b in a + 1..rows {
      down = List.filled_by(2, column => (first + 2 * a + column, first + 2 * b + column))
      swaps.push(("swap rows r{a} and r{b}", 0, down))
      for pair in down { swaps.push(("", 0, [pair])) }
    }
  }

  fixes = swaps.filter_map(((action, tie, pairs)) => {
    var after = copy @drawn.amounts
    for (a, b) in pairs { after.swap(a, b) }
    @fix(action, :swap, tie, after)
  })

  fixes.filter(fix => fix.clears.any(at => @drawn.rules[at].comparison is :equal))
}

// Tries each way to move up to `left` more figures, from `cell` to the end of its period.
fn Model.moves(self, failure: Int, edit after: List<Int?>, cell: Int, left: Int) -> List<Fix> {
  amount = @drawn.rules[failure].gap(@drawn.amounts).abs()
  var fixes = List<Fix>()
  if @drawn.outcome(@drawn.rules[failure], after) is :passed
      and @fix("move each by {decimal(amount)}", :same_amount, amount, after) is some(fix)
      and @belong_together(fix) {
    fixes.push(fix)
  }

  if left == 0 { return fixes }
  for next in cell..(period_of(cell) + 1) * cells_per_period {
    reported = @drawn.amounts[next] else continue
    step = @drawn.steps[next]
    distance = if step == 0 { amount } else { (2 * amount + step) / (2 * step) * step }
    for sign in [1, -1] {
      after[next] = reported + sign * distance
      is_at_end = (next + 1) % cells_per_period == 0
      fixes += @moves(failure, edit after, next + 1, if is_at_end { 0 } else { left - 1 })
    }

    after[next] = reported
  }

  fixes
}

fn Model.belong_together(self, fix: Fix) -> Bool {
  for chosen in 1..(1 << fix.cells.size) - 1 {
    var part = copy @drawn.amounts, breaks_a_check = false
    for at, cell in fix.cells {
      if ((chosen >> at) & 1) == 1 { part[cell] = fix.after[cell] }
    }

    for at, rule in @drawn.rules {
      if @before[at] is :passed and @drawn.outcome(rule, part) is not :passed {
        breaks_a_check = true
      }
    }

    if not breaks_a_check { return false }
  }

  true
}

// Returns the first form of each set of cells, in order.
fn Model.fixes(self) -> List<Fix> {
  var fixes = tables.flat_map(((first, rows)) => @units(first, rows) + @swaps(first, rows))
  for at, rule in @drawn.rules {
    if @before[at] is not :failed or rule.comparison is not :equal or not rule.is_sum { continue }
    var after = copy @drawn.amounts
    for first in [0, cells_per_period] { fixes += @moves(at, edit after, first, 4) }
  }

  fixes.sort_by(fix => {
    values = fix.cells.map(cell => fix.after[cell] else 0)
    change = fix.cells.sum(cell => ((fix.after[cell] else 0) - (@drawn.amounts[cell] else 0)).abs())
    rank = (-fix.clears.size, Int(fix.kind), fix.cells.size, -period_of(fix.cells[0]))
    (rank, copy fix.cells, change, fix.tie, values)
  })

  var firsts = List<Fix>()
  for fix in fixes {
    if firsts.all(each => each.cells != fix.cells) { firsts.push(fix) }
  }

  firsts
}

// Returns the corrections to list, and how many more would do as well.
fn Model.listed(self, summary: Summary, quota: Int) -> (List<Fix>, Int) {
  fixes = @fixes()
  suspects = summary.clusters.flat_map(
    cluster => cluster.suspects.map(each => each.clears.map(at => copy at.check))
  )
  var listed = List<Fix>(), unlisted = 0
  for fix in fixes {
    best_for = fix.clears.filter(
      at => suspects.all(clears => not clears.has("{at}") or clears.size < fix.clears.size)
        and fixes.all(
          other => not other.clears.has(at)
            or (-other.clears.size, Int(other.kind)) >= (-fix.clears.size, Int(fix.kind))
        )
    )
    if best_for.any(at => listed.count(each => each.clears.has(at)) < quota) {
      listed.push(fix)
    } else if not best_for.is_empty() {
      unlisted += 1
    }
  }

  (listed, unlisted)
}

// Returns the actions that were listed, and how many cells each changes.
fn expect_as_modeled(seed: u64) -> List<(Text, Int)> {
  drawn = Return.draw(seed)
  quota = 1 + Int(seed % 3)
  summary = drawn.summary(quota)
  model = Model { drawn, before: drawn.rules.map(rule => drawn.outcome(rule, drawn.amounts)) }
  (fixes, unlisted) = model.listed(summary, quota)

  written = summary.corrections.map(
    each => (
      copy each.action,
      each.changes.map(
        change => "{change.cell.period},{change.cell.table},{change.cell.row},{change.cell.column} {change.reported else ""} {change.suggested else ""}"
      ),
      each.clears.map(at => copy at.check),
    )
  )

  expect written == fixes.map(
    fix => (
      copy fix.action,
      fix.cells.map(
        cell => "{address_of(cell)} {shown(drawn.amounts[cell])} {shown(fix.after[cell])}"
      ),
      fix.clears.map(at => "{at}"),
    )
  )

  expect summary.unlisted_corrections == unlisted and not summary.search_cut_short

  // Filing the return again with a correction's values does what the correction says.
  for fix in fixes {
    for at, now in Return { ..drawn, amounts: fix.after }.summary(1).results {
      was = summary.results[at].outcome
      expect now.outcome == was or now.outcome is :passed
      expect fix.clears.has(at) == (was is :failed and now.outcome is :passed)
    }
  }

  fixes.map(fix => (copy fix.action, fix.cells.size))
}

// A quick run tries few generated seeds, so these are always tried.
test "three hundred returns get the corrections that the model gives, which are of every kind" {
  actions = List.filled_by(300, seed => expect_as_modeled(u64(seed))).flat_map(each => copy each)
  for kind in ["multiply", "divide", "swap two", "swap rows", "swap columns"] {
    expect actions.any(((action, _)) => action.starts_with(kind))
  }

  for count in 2..=4 {
    expect actions.any(((action, cells)) => action.starts_with("move each") and cells == count)
  }
}

test "any return gets the corrections that the model gives" (seed: u64) {
  _ = expect_as_modeled(seed)
}
