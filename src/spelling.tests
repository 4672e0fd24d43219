// Random checks that name their cells through spans, `*`, $row and $column. Each has to come out
// just as it does when it's written again for each of its places, cell by cell.
import random { Rng }
import ./check { Check }
import ./equation { Comparison }
import ./expression { Blanks }
import ./figure { Precision }
import ./filing { Address, Filing, Table }
import ./formula { Formula }
import ./fraction { Fraction }
import ./helpers { Twin }
import ./report { judge }
import ./summary { summarize }

const periods: List<Text> = ["Q1", "Q2"]
const columns: List<Text> = ["x", "y"]

fn draw_filing(edit rng: Rng) -> Filing {
  var filing = Filing(periods, Twin.all.map(twin => Table {
    name: twin.name,
    rows: twin.three_rows(),
    columns,
    precision: :exact,
  }))

  for period in periods {
    for twin in Twin.all {
      for row in twin.three_rows() {
        for column in columns {
          if rng.below(30) == 0 { continue }
          address = Address { period, table: twin.name, row, column }
          precision = Precision.parse(["1", "2", "3", "exact"][rng.below(4)])
          filing.add(address, Fraction.from_int(rng.below(40) - 4), precision)
        }
      }
    }
  }

  filing
}

// Part of a formula, written both ways. In `spelled`, ROW and COLUMN stand for the place's names.
data Wording { named: Text, spelled: Text }

fn same(text: Str) -> Wording { Wording { named: text, spelled: text } }

fn joined(parts: [Wording]) -> Wording {
  Wording {
    named: parts.map(part => copy part.named).join(""),
    spelled: parts.map(part => copy part.spelled).join(""),
  }
}

// Returns some rows or columns as a formula names them, and one by one.
fn draw_index(edit rng: Rng, noun: Str, names: [Text], may_be_many: Bool) -> (Text, List<Text>) {
  first = rng.below(names.size)
  last = first + rng.below(names.size - first)
  match rng.below(if may_be_many { 5 } else { 2 }) {
    0 => ("${noun}", [noun.upper_ascii()])
    1 => (names[first], [names[first]])
    2 => ("*", copy names)
    else => ("{names[first]}..{names[last]}", copy names[first..=last])
  }
}

fn draw_cells(edit rng: Rng, may_be_many: Bool) -> Wording {
  twin: Twin = if rng.below(8) == 0 { :u } else { :t }
  period = if rng.below(8) == 0 { ", -1" } else { "" }
  (row_index, rows) = draw_index(edit rng, "row", twin.three_rows(), may_be_many)
  (column_index, in_columns) = draw_index(edit rng, "column", columns, may_be_many)
  cells = rows.flat_map(row => in_columns.map(column => "{twin.name}[{row}, {column}{period}]"))
  Wording { named: "{twin.name}[{row_index}, {column_index}{period}]", spelled: cells.join(", ") }
}

fn draw_factor(edit rng: Rng, depth: Int) -> Wording {
  match rng.below(if depth > 0 { 12 } else { 10 }) {
    0..=3 => draw_cells(edit rng, false)
    4..=7 => {
      call = ["sum(", "sum(", "sum(", "min(", "max("][rng.below(5)]
      joined([same(call), draw_cells(edit rng, true), same(")")])
    }
    8 => joined([
      same("("),
      draw_cells(edit rng, false),
      same(" + "),
      draw_cells(edit rng, false),
      same(")"),
    ])
    9 => same("{1 + rng.below(9)}")
    else =>
      joined([same(["(", "-(", "abs("][rng.below(3)]), draw_side(edit rng, depth - 1), same(")")])
  }
}

// Most have the form of a share, `a * b / c`, and some go on from there.
fn draw_side(edit rng: Rng, depth: Int) -> Wording {
  var parts: List<Wording> = [draw_factor(edit rng, depth)]
  for usual in ["*", "/", "*", "/"][..2 + rng.below(3)] {
    operator = if rng.below(4) > 0 { usual } else { ["*", "/", "+", "-"][rng.below(4)] }
    parts.extend([same(" {operator} "), draw_factor(edit rng, depth)])
  }

  joined(parts)
}

fn expect_both_ways_alike(seed: u64) {
  var rng = random.new(seed)
  filing = draw_filing(edit rng)
  comparison: Comparison = if rng.below(2) == 0 { :equal } else { Comparison.all[rng.below(5)] }
  formula =
    joined([draw_factor(edit rng, 0), same(" {comparison.symbol} "), draw_side(edit rng, 1)])
  blanks: Blanks = if rng.below(2) == 0 { :zero } else { :lacking }

  named = [Check { id: "v", formula: Formula.parse(formula.named), blanks, periods: ["Q2"] }]
  report = judge(filing, named)
  spelled = report.findings.map(finding => {
    (row, column) = (finding.place.row else "", finding.place.column else "")
    text = formula.spelled.replace("ROW", row).replace("COLUMN", column)
    Check { id: "v{row}{column}", formula: Formula.parse(text), blanks, periods: ["Q2"] }
  })

  expected = judge(filing, spelled)
  expect summarize(filing, named, report).results.map(each => (each.outcome, each.mismatch))
    == summarize(filing, spelled, expected).results.map(each => (each.outcome, each.mismatch))
  expect report.clusters == expected.clusters and report.corrections == expected.corrections
}

// A quick run tries few generated seeds, so these are always tried.
test "three hundred checks come out the same, however their cells are named" {
  expect_both_ways_alike(u64(each(0..300)))
}

test "any check comes out the same, however its cells are named" (seed: u64) {
  expect_both_ways_alike(seed)
}
