// A supplied check: where it applies, and the equation that it makes in each of those places.
part check_meaning, check_product, check_proofs

import ./axis { Axis, Selection }
import ./coverage { Coverage, Place }
import ./equation { Equation }
import ./expression { Binary, Blanks, Books, Expression }
import ./figure { Cell, Figure }
import ./filing { Filing, Layout }
import ./formula { Factor, Formula, Index, Reference, Term }
import ./problem { Problem }
import ./ratio { Ratio, order_is_transitive }

// `periods`, `rows` and `columns` narrow the check, which otherwise covers all of them. Each entry
// is a name, or a span such as "r010..r050".
pub data Check {
  id: Text,
  formula: Formula,
  blanks: Blanks = :lacking,
  periods: List<Text>? = none,
  rows: List<Text>? = none,
  columns: List<Text>? = none,
}

type Direction = row | column

// Fails if the check names anything that the filing lacks, even if it applies in no period.
internal fn Check.coverage(self, filing: Filing) -> Coverage {
  claim if succeeds {
    every place: Place { result.has(place) == @applies(filing, place) }
  }

  references = @formula.references()
  var periods = Set.of(select_all(filing.periods, @periods))
  for done, reference in references {
    invariant every period: Size {
      periods.has(period)
        == (is_listed(filing.periods, @periods, period)
          and references[..done].all(each => is_due(filing, each, period)))
    }

    due = filing.layouts[filing.tables.position(reference.table)].due
    periods.retain(
      period => Size.of(period - reference.periods_back) is some(source) and due.has(source)
    )
  }

  Coverage {
    periods,
    rows: covered_names(filing, references, :row, @rows),
    columns: covered_names(filing, references, :column, @columns),
  }
}

// Returns what $row or $column stands for. The first table that uses it supplies the names.
fn covered_names(
  filing: Filing,
  references: [Reference],
  direction: Direction,
  entries: List<Text>?,
) -> Set<Text?> {
  claim if succeeds {
    every name: Text? {
      result.has(name) == steps_through(filing, references, direction, entries, name)
    }
  }

  var covered: List<Text>? = none
  for done, reference in references {
    invariant (covered is none)
      == references[..done].all(each => direction.index(each) is not :current)
    invariant if covered is some(names) {
      every name: Text {
        names.has(name) == steps_through(filing, references, direction, entries, some(name))
      }
    }

    layout = filing.layouts[filing.tables.position(reference.table)]
    axis = if direction is :row { layout.rows } else { layout.columns }
    index = if direction is :row { reference.rows } else { reference.columns }
    if index is :fixed(selection) {
      _ = axis.select(selection)
    } else if covered is some(names) {
      for name in names { _ = axis.position(name) }
    } else {
      covered = select_all(axis, entries).map(position => axis.names[position])
    }
  }

  if covered is some(names) { return Set.of(names.map(name => some(name))) }
  if entries is not none {
    fail Problem { message: "it lists {direction.name}s, but its formula has no ${direction.name}" }
  }

  Set<Text?>.of([none])
}

// Returns the positions that the entries name, in order and once each.
fn select_all(axis: Axis, entries: List<Text>?) -> List<Size> {
  claim if succeeds {
    every position: Size { result.has(position) == is_listed(axis, entries, position) }
  }

  listed = entries else return axis.select(:all)
  var positions = listed.flat_map(entry => axis.select(read_entry(axis, entry)))
  prove every position: Size {
    positions.has(position) == is_listed(axis, entries, position)
  }

  positions.sort()

  positions.dedup()
  positions
}

fn read_entry(axis: Axis, entry: Str) -> Selection {
  claim if axis.names.has(entry) { result is :one(name) and name == entry }

  if not axis.has(entry) and entry.cut_text("..") is (first, some(last)) {
    return :span(first, last)
  }

  :one(entry)
}

// Fills in the figures for a place that the check covers.
internal fn Check.equation(self, filing: Filing, place: Place) -> Equation {
  claim if succeeds { @is_filled_as(result, filing, place) }

  Equation {
    left: join(:add, fill(@formula.left, filing, place)),
    comparison: @formula.comparison,
    right: join(:add, fill(@formula.right, filing, place)),
    blanks: @blanks,
  }
}

// Returns one expression, or for a range of cells, one for each cell.
fn fill(term: Term, filing: Filing, place: Place) -> List<Expression> {
  claim if succeeds { are_filled_from(result, term, filing, place) }

  match term {
    :number(number) => [:number(number)]
    :cells(reference) => fill_cells(reference, filing, place)
    :unary(operator, operand) => [:unary(operator, join(:add, fill(operand, filing, place)))]
    :combined(operator, terms) => [join(operator, fill_each(terms, filing, place))]
    :product(factors) => [fill_product(factors, filing, place)]
  }
}

fn fill_cells(reference: Reference, filing: Filing, place: Place) -> List<Expression> {
  claim if succeeds { are_filled_from(result, :cells(reference), filing, place) }

  proof named_cells_have(reference, filing, place)
  cells_of(reference, filing, place).map(cell => Expression.cell(cell, filing.figure(cell)))
}

fn fill_each(terms: [Term], filing: Filing, place: Place) -> List<Expression> {
  claim if succeeds { are_filled_from_each(result, terms, filing, place) }

  var operands = List<Expression>()
  for done, term in terms {
    more = fill(term, filing, place)
    proof one_more_term(operands, terms[..done], more, term, filing, place)
    operands.append(more)
  }

  operands
}

fn fill_product(factors: [Factor], filing: Filing, place: Place) -> Expression {
  claim if succeeds { is_product_of(result, factors, filing, place) }

  var product = Product {}
  for done, factor in factors {
    invariant product.is_made_of(factors[..done], filing, place)

    operand = join(:add, fill(factor.term, filing, place))
    if factor.is_divisor { product.divide_by(operand) } else { product.multiply_by(operand) }
  }

  product.into_expression()
}

// The tree is balanced, so that a sum of any length is shallow enough to walk by recursion.
fn join(operator: Binary, take operands: List<Expression>) -> Expression {
  require operands.size > 0, operator is not :divide
  claim every books: Books {
    result.true_value(books) == folded(operator, true_values(operands, books))
  }

  claim every cell: Cell, figure: Frozen<Figure> {
    result.shows(cell, figure) == operands.any(each => each.shows(cell, figure))
  }

  if operands.size == 1 { return operands.remove(0) }
  later = operands.split_off(operands.size / 2)
  proof halves_fold(operator, operands, later)
  :binary(operator, join(operator, operands), join(operator, later))
}

fn cells_of(reference: Reference, filing: Filing, place: Place) -> List<Cell> {
  claim if succeeds { result == named_cells(reference, filing, place) }

  table = filing.tables.position(reference.table)
  layout = filing.layouts[table]
  period: Size = place.period - reference.periods_back
  columns = positions_of(reference.columns, layout.columns, place.column)
  positions_of(reference.rows, layout.rows, place.row)
    .flat_map(row => columns.map(column => Cell { period, table, row, column }))
}

fn positions_of(index: Index, axis: Axis, current: Text?) -> List<Size> {
  claim if succeeds { result == named_positions(index, axis, current) }

  match index {
    :fixed(selection) => axis.select(selection)
    :current => [axis.position(current else panic("the place comes from the check's coverage"))]
  }
}
