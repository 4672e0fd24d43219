// New amounts for some cells, and how a check comes out with them. The claims say that in just one
// way, as `changed_equation(equation, changes).judgment()`.
//
// The code has four ways. The first would do for everything, but it adds up a long sum again for
// each try, so the others work out beforehand what a try leaves alone.
// - `outcome_with`, below, takes any check and any cells. Use it unless one check is tried often.
// - A `Tally` (tally.stet) takes any check, and one cell at a time. It confirms suggested values
//   and drafts, where each row of a long sum may have a change of its own.
// - A `Balance` (balance.stet) takes any cells, but only a check between sums. The search for
//   corrections tries millions of changes on it.
// - A `Curve` (curve.stet) takes any check, but is made for just one of its cells. The search for a
//   suggested value solves it, to learn which amounts would pass.
//
// The first two are proved to give the judgment. The other two are only tested, so they may propose
// a change, but one of the first two has to confirm it before it's reported.
import ./equation { Equation, Outcome }
import ./expression { Expression }
import ./figure { Cell, Figure }
import ./finding { Finding }
import ./fraction { Fraction }

// A new amount for one cell, at that cell's precision. `text` is how the report writes the amount,
// and a blank has neither.
pub data Change { cell: Cell, amount: Fraction?, text: Text? }

// The new amounts of some cells, to look up by cell. A blank has none.
pub type Amounts = Map<Cell, Fraction?>

internal spec fn changed_equation(equation: Equation, changes: [Change]) -> Equation {
  Equation {
    ..equation,
    left: changed(equation.left, changes),
    right: changed(equation.right, changes),
  }
}

internal spec fn changed(side: Expression, changes: [Change]) -> Expression {
  claim changes.any(change => side.reads(change.cell)) or result == side
  claim every cell: Cell { result.reads(cell) == side.reads(cell) }
  claim result.reads_no_cell_twice() == side.reads_no_cell_twice()

  match side {
    :number(_) => side
    :cell(cell, figure) => {
      amount = amount_in(changes, cell) else return side
      :cell(cell, Frozen.of(Figure { amount, precision: figure.precision }))
    }
    :unary(operator, operand) => :unary(operator, changed(operand, changes))
    :binary(operator, left, right) =>
      :binary(operator, changed(left, changes), changed(right, changes))
  }
}

// Returns none if no change is for the cell, and some(none) if one makes it blank.
spec fn amount_in(changes: [Change], cell: Cell) -> (Fraction?)? {
  change = try changes.first_where(each => each.cell == cell)
  some(change.amount)
}

spec fn are_amounts_of(amounts: Amounts, changes: [Change]) -> Bool {
  every cell: Cell { amounts.get(cell) == amount_in(changes, cell) }
}

internal spec fn is_cleared(finding: Finding, changes: [Change]) -> Bool {
  finding.outcome is :failed and changed_equation(finding.equation, changes).judgment() is :passed
}

internal spec fn Change.is_as_written(self) -> Bool {
  text = @text else return @amount is none
  @amount is some(amount) and amount.is_read_from(text)
}

internal spec fn have_distinct_cells(changes: [Change]) -> Bool {
  every i, a in changes, j, b in changes { i == j or a.cell != b.cell }
}

// Returns none if the report can't write the amount exactly, or it has too many digits to read.
fn Change.written(cell: Cell, proposed: Fraction?) -> Change? {
  claim if result is some(change) { change.cell == cell and change.is_as_written() }

  figure = proposed else return Change { cell, amount: none, text: none }
  text = figure.text()
  amount = Fraction.parse(text) catch _ { return none }
  if amount.compare(figure) != 0 { return none }
  Change { cell, amount, text }
}

pub fn write_out(proposed: Amounts) -> List<Change>? {
  claim if result is some(changes) {
    changes.all(change => change.is_as_written()) and have_distinct_cells(changes)
  }

  var changes = List<Change>()
  cells = proposed.keys().sorted()
  for done, cell in cells {
    invariant changes.size == done
      and every at, change in changes { change.cell == cells[at] and change.is_as_written() }

    changes.push(try Change.written(cell, proposed[cell]))
  }

  changes
}

pub fn amounts_of(changes: [Change]) -> Amounts {
  claim are_amounts_of(result, changes)

  var amounts = Amounts()
  for change in changes {
    if not amounts.has(change.cell) { amounts[change.cell] = change.amount }
  }

  amounts
}

pub fn outcome_with(equation: Equation, amounts: Amounts) -> Outcome {
  claim every changes: List<Change> {
    if are_amounts_of(amounts, changes) { result == changed_equation(equation, changes).judgment() }
  }

  Equation {
    left: substitute(equation.left, cell => amounts.get(cell)),
    comparison: equation.comparison,
    right: substitute(equation.right, cell => amounts.get(cell)),
    blanks: equation.blanks,
  }.outcome()
}

pub fn Change.amount_for(self, cell: Cell) -> (Fraction?)? {
  if cell == @cell { some(@amount) } else { none }
}

// `new_amount` returns none for a cell that's left alone, and some(none) for one that becomes
// blank.
pub fn substitute(side: Expression, new_amount: pure fn(Cell) -> (Fraction?)?) -> Expression {
  claim every changes: List<Change> {
    if (every cell: Cell { new_amount(cell) == amount_in(changes, cell) }) {
      result == changed(side, changes)
    }
  }

  match side {
    :number(_) => side
    :cell(cell, figure) => {
      amount = new_amount(cell) else return side
      :cell(cell, Frozen.of(Figure { amount, precision: figure.precision }))
    }
    :unary(operator, operand) => :unary(operator, substitute(operand, new_amount))
    :binary(operator, left, right) =>
      :binary(operator, substitute(left, new_amount), substitute(right, new_amount))
  }
}

// Making some changes and then others is the same as making them all at once.
internal proof fn changes_add_up(side: Expression, first: [Change], then: [Change]) {
  require every a in first, b in then { a.cell != b.cell }
  claim changed(changed(side, first), then) == changed(side, first + then)
}
