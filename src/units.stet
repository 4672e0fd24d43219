// Searches for tables that were reported in the wrong units.
import ./change { Amounts }
import ./correction { Action }
import ./figure { Cell, Precision }
import ./filing { TableInPeriod }
import ./fraction { Fraction }
import ./grid { round }
import ./trial { Trial }

const factors = [1000, 1_000_000]

pub fn try_units(edit trial: Trial) {
  for at in trial.promising_tables() {
    figures = figures_in_units(edit trial, at)
    if figures.size < 2 { continue }

    precision = trial.filing.layouts[at.table].precision()
    for factor in factors {
      trial.budget.spend(:judge, 2 * figures.size)
      larger = Fraction.from_int(factor)
      try_scale(edit trial, :multiply(factor), scaled(figures, larger))

      divided = scaled(figures, larger.inverse() else panic("no factor is zero"))
      if divided.all((_, amount) => amount is some(figure) and is_on_a_step(figure, precision)) {
        try_scale(edit trial, :divide(factor), divided)
      }
    }
  }
}

// Returns the figures that other units would change. One that has a precision of its own, such as a
// ratio, isn't in the table's units.
fn figures_in_units(edit trial: Trial, at: TableInPeriod) -> List<(Cell, Fraction)> {
  layout = trial.filing.layouts[at.table]
  var figures = List<(Cell, Fraction)>()
  for row in 0..layout.rows.names.size {
    for column in 0..layout.columns.names.size {
      cell = Cell { period: at.period, table: at.table, row, column }
      figure = trial.figure(cell)
      amount = figure.amount else continue
      if amount.sign() != 0 and are_alike(figure.precision, layout.precision()) {
        figures.push((cell, amount))
      }
    }
  }

  figures
}

fn are_alike(first: Precision, second: Precision) -> Bool {
  (:rounded(a), :rounded(b)) = (first, second) else return first == second
  a.compare(b) == 0
}

fn is_on_a_step(amount: Fraction, precision: Precision) -> Bool {
  round(amount, precision).compare(amount) == 0
}

fn scaled(figures: [(Cell, Fraction)], scale: Fraction) -> Amounts {
  Map.of(figures, ((cell, amount)) => (cell, some(amount.times(scale))))
}

fn try_scale(edit trial: Trial, action: Action, amounts: Amounts) {
  clears = trial.cleared_by(amounts)
  if not clears.is_empty() and trial.is_harmless(amounts) { trial.keep(action, amounts, clears) }
}
