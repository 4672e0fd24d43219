// Searches for two cells, rows or columns that have traded places.
import ./change { Amounts }
import ./correction { Action }
import ./figure { Cell }
import ./filing { TableInPeriod, table_of }
import ./fraction { Fraction }
import ./trial { Trial }

// A swap has to clear an equality, so it has a cell that a failed one reads.
pub fn try_swaps(edit trial: Trial) {
  for at in trial.promising_tables() {
    layout = trial.filing.layouts[at.table]
    (rows, columns) = (layout.rows.names.size, layout.columns.names.size)
    doubted = doubted_cells(trial, at)
    for cell in doubted {
      partners = List.filled_by(rows, row => Cell { ..cell, row })
        + List.filled_by(columns, column => Cell { ..cell, column })
      for other in partners {
        if other > cell or not doubted.has(other) {
          try_swap(edit trial, :swap_figures, [(cell, other)])
        }
      }
    }

    corner = Cell { period: at.period, table: at.table, row: 0, column: 0 }
    each_pair(Set.of(doubted.map(cell => cell.row)), rows, (a, b) => {
      pairs = List.filled_by(
        columns,
        column => (Cell { ..corner, row: a, column }, Cell { ..corner, row: b, column }),
      )

      try_swap(edit trial, :swap_rows(a, b), pairs)
    })

    each_pair(Set.of(doubted.map(cell => cell.column)), columns, (a, b) => {
      pairs = List.filled_by(
        rows,
        row => (Cell { ..corner, row, column: a }, Cell { ..corner, row, column: b }),
      )

      try_swap(edit trial, :swap_columns(a, b), pairs)
    })
  }
}

// Returns the table's cells that a failed equality reads.
fn doubted_cells(trial: Trial, table: TableInPeriod) -> Set<Cell> {
  var cells = Set<Cell>()
  for at in trial.failures_in(table) {
    if not is_equality(trial, at) { continue }
    trial.equation(at).each_cell((cell, _) => if table_of(cell) == table { cells.add(cell) })
  }

  cells
}

// Visits once each pair of positions below `count` that has a doubted one, with the lower first.
fn each_pair<E>(doubted: Set<Size>, count: Size, visit: fn(Size, Size) fails E) {
  for one in doubted {
    for other in 0..count {
      if other > one or not doubted.has(other) { visit(min(one, other), max(one, other)) }
    }
  }
}

fn try_swap(edit trial: Trial, action: Action, pairs: [(Cell, Cell)]) {
  var amounts = Amounts()
  for (first, second) in pairs {
    (a, b) = (trial.figure(first), trial.figure(second))
    if differ(a.amount, b.amount) {
      amounts[first] = b.amount
      amounts[second] = a.amount
    }
  }

  // If just two cells change, they're tried as a pair of figures.
  if amounts.size == 2 and action is not :swap_figures { return }

  clears = trial.cleared_by(amounts)
  if clears.any(at => is_equality(trial, at)) and trial.is_harmless(amounts) {
    trial.keep(action, amounts, clears)
  }
}

fn differ(first: Fraction?, second: Fraction?) -> Bool {
  (some(a), some(b)) = (first, second) else return first != second
  a.compare(b) != 0
}

fn is_equality(trial: Trial, at: Size) -> Bool { trial.equation(at).comparison is :equal }
