// A bank's return: its periods, its tables and the figures reported in them.
import ./axis { Axis }
import ./figure { Cell, Figure, Precision }
import ./fraction { Fraction }
import ./problem { Problem }

pub data Table {
  name: Text,
  rows: List<Text>,
  columns: List<Text>,
  precision: Precision,         // for the figures that don't give their own
  periods: List<Text>? = none,  // when the table is due, if not in every period
}

// A cell, by its names.
pub data Address { period: Text, table: Text, row: Text, column: Text }

pub fn Address.text(self) -> Text { "{@table}[{@row}, {@column}] in {@period}" }

// One table in one period, by their positions.
pub data TableInPeriod { period: Size, table: Size }

// A Table whose names have been checked.
pub type Layout {
  pub readonly rows: Axis,
  pub readonly columns: Axis,
  pub readonly due: Set<Size>,
  blank: Frozen<Figure>,
}
  claim @blank.amount is none

// The precision of the figures that don't give their own.
pub fn Layout.precision(self) -> read Precision { @blank.precision }

pub type Filing {
  internal readonly periods: Axis,
  internal readonly tables: Axis,
  internal readonly layouts: List<Layout>,
  figures: Map<Cell, Frozen<Figure>>,
}
  claim @layouts.size == @tables.names.size

// What the filing has in a cell.
internal spec fn Filing.reported(self, cell: Cell) -> Frozen<Figure> {
  @figures.get(cell)
    else @layouts.get(cell.table)?.blank
    else Frozen.of(Figure { amount: none, precision: :exact })
}

// Whether the table is due in the period, and none of its cells has a figure.
internal spec fn Filing.is_empty_in(self, period: Size, table: Size) -> Bool {
  period < @periods.names.size
    and @layouts.get(table) is some(layout)
    and layout.due.has(period)
    and every cell: Cell {
      cell.period != period or cell.table != table or @reported(cell).amount is none
    }
}

internal spec fn Filing.is_address_of(self, address: Address, cell: Cell) -> Bool {
  @periods.names.get(cell.period) == address.period
    and @tables.names.get(cell.table) == address.table
    and @layouts[cell.table].rows.names.get(cell.row) == address.row
    and @layouts[cell.table].columns.names.get(cell.column) == address.column
}

spec fn Layout.is_for(self, table: Table, periods: [Text]) -> Bool {
  @rows.names == table.rows
    and @columns.names == table.columns
    and @blank.precision == table.precision
    and every period: Size {
      @due.has(period)
        == (period < periods.size and (table.periods else periods).has(periods[period]))
    }
}

// Returns a filing in which every cell is blank. The periods go from the earliest to the latest.
pub fn Filing.new(period_names: [Text], tables: [Table]) -> Filing fails Problem {
  claim if succeeds {
    result.periods.names == period_names and result.tables.names == tables.map(each => each.name)
  }

  claim if succeeds {
    every at, table in tables { result.layouts[at].is_for(table, period_names) }
  }

  claim if succeeds {
    every cell: Cell { result.reported(cell).amount is none }
  }

  periods = Axis("the return", "period", period_names)
  names = Axis("the return", "table", tables.map(each => each.name))
  layouts = tables.map(each => each.layout(periods))
  Filing { periods, tables: names, layouts, figures: Map() }
}

fn Table.layout(self, periods: Axis) -> Layout {
  claim if succeeds { result.is_for(self, periods.names) }

  owner = "table {@name}"
  due_names = @periods else periods.names
  due = due_names.map(name => periods.position(name)) catch e { fail e.within(owner) }
  Layout {
    rows: Axis(owner, "row", @rows),
    columns: Axis(owner, "column", @columns),
    due: Set.of(due),
    blank: Frozen.of(Figure { amount: none, precision: @precision }),
  }
}

// Records a cell's figure, or with no amount, that it's blank. A cell can only be given once.
pub fn Filing.add(edit self, address: Address, amount: Fraction?, precision: Precision? = none)
    fails Problem {
  // The figure goes in the cell that was named, and nothing else changes.
  claim if succeeds {
    every cell: Cell {
      if @is_address_of(address, cell) {
        @reported(cell).amount == amount
          and @reported(cell).precision == (precision else @layouts[cell.table].blank.precision)
      } else {
        @reported(cell) == (old self).reported(cell)
      }
    }
  }

  claim identical(self, Filing { ..old self, figures: @figures })
  claim if fails { identical(self, old self) }

  cell = @locate(address)
  if @figures.has(cell) { fail Problem { message: "{address.text()} is given twice" } }

  figure = Figure { amount, precision: precision else @layouts[cell.table].blank.precision }
  @figures[cell] = Frozen.of(figure)
}

fn Filing.locate(self, address: Address) -> Cell {
  claim if succeeds {
    every cell: Cell { @is_address_of(address, cell) == (cell == result) }
  }

  period = @periods.position(address.period)
  table = @tables.position(address.table)
  layout = @layouts[table]

  // No check would read such a figure, so accepting it would let it go unchecked.
  if not layout.due.has(period) {
    fail Problem { message: "table {address.table} isn't due in {address.period}" }
  }

  row = layout.rows.position(address.row)
  Cell { period, table, row, column: layout.columns.position(address.column) }
}

pub fn Filing.figure(self, cell: Cell) -> Frozen<Figure> {
  claim result == @reported(cell)

  @figures.get(cell) else @layouts[cell.table].blank
}

pub fn Filing.address(self, cell: Cell) -> Address {
  claim @is_address_of(result, cell)

  layout = @layouts[cell.table]
  Address {
    period: @periods.names[cell.period],
    table: @tables.names[cell.table],
    row: layout.rows.names[cell.row],
    column: layout.columns.names[cell.column],
  }
}

// Lists the tables that are due and have no figure, by period and then in their own order.
internal fn Filing.empty_tables(self) -> List<TableInPeriod> {
  claim every at: TableInPeriod { result.has(at) == @is_empty_in(at.period, at.table) }

  filled = @filled_tables()
  var empty = List<TableInPeriod>()
  for period in 0..@periods.names.size {
    for table, layout in @layouts {
      // It has the empty tables of the earlier periods, and those so far of this one.
      invariant every at: TableInPeriod {
        empty.has(at)
          == ((at.period < period or (at.period == period and at.table < table))
            and @is_empty_in(at.period, at.table))
      }

      at = TableInPeriod { period, table }
      if layout.due.has(period) and not filled.has(at) { empty.push(at) }
    }
  }

  empty
}

fn Filing.filled_tables(self) -> Set<TableInPeriod> {
  claim every at: TableInPeriod {
    result.has(at) == any cell: Cell { table_of(cell) == at and @reported(cell).amount is not none }
  }

  var filled = Set<TableInPeriod>()
  for cell, figure in @figures {
    invariant every at: TableInPeriod {
      if filled.has(at) {
        any each: Cell { table_of(each) == at and @reported(each).amount is not none }
      }
    }

    invariant every each: Cell {
      if not _rest.has(each) and @reported(each).amount is not none { filled.has(table_of(each)) }
    }

    if figure.amount is not none { filled.add(table_of(cell)) }
  }

  filled
}

pub fn table_of(cell: Cell) -> TableInPeriod {
  TableInPeriod { period: cell.period, table: cell.table }
}
