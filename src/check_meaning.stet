// What a check means, in the words of the claims. Nothing here runs.
part of check

// A check applies in the periods, rows and columns that it lists, if each table is due in the
// period that the formula reads it for.
internal spec fn Check.applies(self, filing: Filing, place: Place) -> Bool {
  references = @formula.mentions()
  is_listed(filing.periods, @periods, place.period)
    and references.all(reference => is_due(filing, reference, place.period))
    and steps_through(filing, references, :row, @rows, place.row)
    and steps_through(filing, references, :column, @columns, place.column)
}

// With no entries, the whole axis is listed.
spec fn is_listed(axis: Axis, entries: List<Text>?, position: Int) -> Bool {
  listed = entries else return 0 <= position < axis.names.size
  listed.any(entry => axis.selected(read_entry(axis, entry)).has(position))
}

spec fn is_due(filing: Filing, reference: Reference, period: Int) -> Bool {
  layout_of(filing, reference) is some(layout) and layout.due.has(period - reference.periods_back)
}

// Whether $row or $column takes this name. It takes just none if no reference uses it.
spec fn steps_through(
  filing: Filing,
  references: [Reference],
  direction: Direction,
  entries: List<Text>?,
  name: Text?,
) -> Bool {
  first = references.first_where(each => direction.index(each) is :current) else return name is none
  layout = layout_of(filing, first) else return false
  axis = direction.axis(layout)
  name is some(wanted)
    and axis.names.find(wanted) is some(position)
    and is_listed(axis, entries, position)
}

spec fn layout_of(filing: Filing, reference: Reference) -> Layout? {
  filing.layouts.get(try filing.tables.names.find(reference.table))
}

spec fn Direction.index(self, reference: Reference) -> Index {
  match self {
    :row => reference.rows
    :column => reference.columns
  }
}

spec fn Direction.axis(self, layout: Layout) -> Axis {
  match self {
    :row => layout.rows
    :column => layout.columns
  }
}

// Whether the equation is this check in this place. Its sides come to what the formula's do,
// whatever the books hold, and it has the filing's figure for each cell that the formula reads, and
// no other.
internal spec fn Check.is_filled_as(
  self,
  equation: Equation,
  filing: Filing,
  place: Place,
) -> Bool {
  equation.blanks == @blanks
    and equation.comparison == @formula.comparison
    and is_side_for(equation.left, @formula.left, filing, place)
    and is_side_for(equation.right, @formula.right, filing, place)
}

spec fn is_side_for(side: Expression, term: Term, filing: Filing, place: Place) -> Bool {
  (every books: Books {
    side.true_value(books) == folded(:add, values_of(term, filing, place, books))
  })
    and every cell: Cell, figure: Frozen<Figure> {
      side.shows(cell, figure) == calls_for(term.mentions(), filing, place, cell, figure)
    }
}

spec fn calls_for(
  references: [Reference],
  filing: Filing,
  place: Place,
  cell: Cell,
  figure: Frozen<Figure>,
) -> Bool {
  references.any(each => refers_to(each, filing, place, cell)) and figure == filing.reported(cell)
}

// What a term comes to in the books: one value, or for a range of cells, one for each cell.
spec fn values_of(term: Term, filing: Filing, place: Place, books: Books) -> [Ratio?] {
  match term {
    :number(number) => [some(number.value())]
    :cells(reference) => named_cells(reference, filing, place).map(cell => books.get(cell))
    :unary(operator, operand) => [
      folded(:add, values_of(operand, filing, place, books)).map(x => operator.true_value(x)),
    ]
    :combined(operator, terms) => [
      folded(operator, terms.flat_map(each => values_of(each, filing, place, books))),
    ]
    :product(factors) => [
      worked_out(
        factors.map(
          each => (each.is_divisor, folded(:add, values_of(each.term, filing, place, books)))
        )
      ),
    ]
  }
}

// Applies the operator from left to right.
spec fn folded(operator: Binary, values: [Ratio?]) -> Ratio? {
  if values.size <= 1 {
    return if values.size == 1 { values[0] } else { none }
  }

  applied(operator, folded(operator, values[..values.size - 1]), values[values.size - 1])
}

// Multiplies or divides by each value in turn. The Bool says that it's a divisor.
spec fn worked_out(factors: [(Bool, Ratio?)]) -> Ratio? {
  (is_divisor, value) = factors.last() else return Ratio { top: 1, bottom: 1 }
  before = worked_out(factors[..factors.size - 1])
  applied(if is_divisor { :divide } else { :multiply }, before, value)
}

spec fn applied(operator: Binary, x: Ratio?, y: Ratio?) -> Ratio? {
  operator.true_value(try x, try y)
}

spec fn named_cells(reference: Reference, filing: Filing, place: Place) -> [Cell] {
  table = filing.tables.names.find(reference.table) else return []
  period = Size.of(place.period - reference.periods_back) else return []
  rows = named_positions(reference.rows, filing.layouts[table].rows, place.row)
  columns = named_positions(reference.columns, filing.layouts[table].columns, place.column)
  rows.flat_map(row => columns.map(column => Cell { period, table, row, column }))
}

spec fn named_positions(index: Index, axis: Axis, current: Text?) -> [Size] {
  match index {
    :fixed(selection) => axis.selected(selection)
    :current => if current is some(name) { axis.selected(:one(name)) } else { [] }
  }
}

// Whether the formula reads a blank in this place.
internal spec fn Check.reads_a_blank(self, filing: Filing, place: Place) -> Bool {
  any cell: Cell {
    @formula.mentions().any(each => refers_to(each, filing, place, cell))
      and filing.reported(cell).amount is none
  }
}

spec fn refers_to(reference: Reference, filing: Filing, place: Place, cell: Cell) -> Bool {
  cell.period + reference.periods_back == place.period
    and filing.tables.names.find(reference.table) == cell.table
    and named_positions(reference.rows, filing.layouts[cell.table].rows, place.row).has(cell.row)
    and named_positions(reference.columns, filing.layouts[cell.table].columns, place.column)
      .has(cell.column)
}
