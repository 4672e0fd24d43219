// The gate that every correction goes through. The search that proposes corrections needs no proof,
// since `confirm` judges again each check that reads one of their cells.
import ./equation { Equation, Outcome }
import ./expression { Expression }
import ./figure { Cell, Figure }
import ./finding { Finding }
import ./fraction { Fraction }
import ./readers { Readers }

// Changes to several cells of one period, which have to be made together. The changes go by table,
// row and column, and `clears` has positions in the findings.
pub data Correction { action: Action, changes: List<Change>, clears: List<Size> }

// The rows, the columns or the table that an action is about are those of the changed cells.
pub type Action =
  | multiply(factor: Int)
  | divide(factor: Int)
  | swap_figures
  | swap_rows(first: Size, second: Size)
  | swap_columns(first: Size, second: Size)
  | move_each(amount: Fraction)

// A new amount for one cell, at that cell's precision. `text` is how the report writes the amount,
// and a blank has neither.
pub data Change { cell: Cell, amount: Fraction?, text: Text? }

// The new amounts of some cells, with none for a blank.
pub type Amounts = Map<Cell, Fraction?>

// Typing in its texts gives its amounts. With all of those changes, the failures that pass are just
// the ones that it lists, and no outcome changes except to a pass.
internal spec fn Correction.is_sound(self, findings: [Finding]) -> Bool {
  @changes.all(change => change.is_as_written())
    and have_distinct_cells(@changes)
    and @clears.size > 0
    and are_cleared(@clears, findings, @changes)
    and findings.all(finding => is_unharmed(finding, @changes))
}

spec fn Change.is_as_written(self) -> Bool {
  text = @text else return @amount is none
  @amount is some(amount) and amount.is_read_from(text)
}

spec fn have_distinct_cells(changes: [Change]) -> Bool {
  every i, a in changes, j, b in changes { i == j or a.cell != b.cell }
}

spec fn are_cleared(clears: [Size], findings: [Finding], changes: [Change]) -> Bool {
  every at: Size {
    clears.has(at) == (at < findings.size and is_cleared(findings[at], changes))
  }
}

spec fn is_cleared(finding: Finding, changes: [Change]) -> Bool {
  finding.outcome is :failed and changed_equation(finding.equation, changes).judgment() is :passed
}

spec fn is_unharmed(finding: Finding, changes: [Change]) -> Bool {
  outcome = changed_equation(finding.equation, changes).judgment()
  outcome == finding.outcome or outcome is :passed
}

internal spec fn changed_equation(equation: Equation, changes: [Change]) -> Equation {
  Equation {
    ..equation,
    left: changed(equation.left, changes),
    right: changed(equation.right, changes),
  }
}

internal spec fn changed(side: Expression, changes: [Change]) -> Expression {
  claim changes.any(change => side.reads(change.cell)) or result == side

  match side {
    :number(_) => side
    :cell(cell, figure) => {
      change = changes.first_where(each => each.cell == cell) else return side
      :cell(cell, Frozen.of(Figure { amount: change.amount, precision: figure.precision }))
    }
    :unary(operator, operand) => :unary(operator, changed(operand, changes))
    :binary(operator, left, right) =>
      :binary(operator, changed(left, changes), changed(right, changes))
  }
}

// Returns none if the report can't write the amount exactly, or it has too many digits to read.
fn Change.written(cell: Cell, proposed: Fraction?) -> Change? {
  claim if result is some(change) { change.cell == cell and change.is_as_written() }

  figure = proposed else return Change { cell, amount: none, text: none }
  text = figure.text()
  amount = Fraction.parse(text) catch _ { return none }
  if amount.compare(figure) != 0 { return none }
  Change { cell, amount, text }
}

// Returns none if the amounts would do harm, would clear nothing or can't be written.
pub fn confirm(readers: Readers, action: Action, proposed: Amounts) -> Correction? {
  claim if result is some(correction) { correction.is_sound(readers.findings) }

  // The user will type in what the report says, so those are the amounts to judge.
  changes = try write_out(proposed)
  clears = try failures_cleared(readers, changes)
  if clears.is_empty() { return none }
  Correction { action, changes, clears }
}

pub fn write_out(proposed: Amounts) -> List<Change>? {
  claim if result is some(changes) {
    changes.all(change => change.is_as_written()) and have_distinct_cells(changes)
  }

  var changes = List<Change>()
  cells = proposed.keys().sorted()
  for done, cell in cells {
    invariant changes.size == done
      and every at, change in changes { change.cell == cells[at] and change.is_as_written() }

    changes.push(try Change.written(cell, proposed[cell]))
  }

  changes
}

// Returns none if the changes would do harm.
fn failures_cleared(readers: Readers, changes: [Change]) -> List<Size>? {
  claim if result is some(clears) {
    are_cleared(clears, readers.findings, changes)
      and readers.findings.all(finding => is_unharmed(finding, changes))
  }

  amounts = amounts_of(changes)
  positions = readers.of_any(changes.map(change => change.cell))
  findings = readers.findings
  prove every at, finding in findings {
    positions.has(at) or changed_equation(finding.equation, changes) == finding.equation
  }

  var clears = List<Size>()
  for done, at in positions {
    invariant every each: Size {
      clears.has(each)
        == (positions[..done].has(each)
          and each < findings.size
          and is_cleared(findings[each], changes))
    }

    invariant every each in positions[..done] {
      each < findings.size and is_unharmed(findings[each], changes)
    }

    finding = findings[at]
    outcome = outcome_with(finding.equation, amounts)
    if outcome != finding.outcome and outcome is not :passed { return none }
    if finding.outcome is :failed and outcome is :passed { clears.push(at) }
  }

  clears
}

internal spec fn are_amounts_of(amounts: Amounts, changes: [Change]) -> Bool {
  every cell: Cell {
    if changes.first_where(each => each.cell == cell) is some(change) {
      amounts.get(cell) is some(amount) and amount == change.amount
    } else {
      not amounts.has(cell)
    }
  }
}

pub fn amounts_of(changes: [Change]) -> Amounts {
  claim are_amounts_of(result, changes)

  var amounts = Amounts()
  for change in changes {
    if not amounts.has(change.cell) { amounts[change.cell] = change.amount }
  }

  amounts
}

pub fn outcome_with(equation: Equation, amounts: Amounts) -> Outcome {
  claim every changes: List<Change> {
    if are_amounts_of(amounts, changes) { result == changed_equation(equation, changes).judgment() }
  }

  Equation {
    left: substitute(equation.left, amounts),
    comparison: equation.comparison,
    right: substitute(equation.right, amounts),
    blanks: equation.blanks,
  }.outcome()
}

fn substitute(side: Expression, amounts: Amounts) -> Expression {
  claim every changes: List<Change> {
    if are_amounts_of(amounts, changes) { result == changed(side, changes) }
  }

  match side {
    :number(_) => side
    :cell(cell, figure) => {
      amount = amounts.get(cell) else return side
      :cell(cell, Frozen.of(Figure { amount, precision: figure.precision }))
    }
    :unary(operator, operand) => :unary(operator, substitute(operand, amounts))
    :binary(operator, left, right) =>
      :binary(operator, substitute(left, amounts), substitute(right, amounts))
  }
}
