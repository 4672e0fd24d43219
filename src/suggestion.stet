// The gate that every suggested value goes through. The search that proposes values needs no proof,
// since `confirm` judges again each check that reads the cell.
import ./equation { Equation, Outcome }
import ./expression { Expression }
import ./figure { Cell, Figure }
import ./finding { Finding }
import ./fraction { Fraction }

// A new amount for one cell, at that cell's precision. `text` is how the report writes the amount,
// and `clears` has positions in the findings.
pub data Suggestion { cell: Cell, amount: Fraction, text: Text, clears: List<Size> }

// Typing in its text gives its amount. With that one change, the failures that it lists pass, what
// passed still passes, and nothing starts to fail.
internal spec fn Suggestion.is_sound(self, findings: [Finding]) -> Bool {
  @amount.is_read_from(@text)
    and @clears.size > 0
    and @clears.all(at => at < findings.size and is_cleared(findings[at], @cell, @amount))
    and findings.all(finding => is_unharmed(finding, @cell, @amount))
}

spec fn is_cleared(finding: Finding, cell: Cell, amount: Fraction) -> Bool {
  finding.outcome is :failed
    and changed_equation(finding.equation, cell, amount).outcome() is :passed
}

spec fn is_unharmed(finding: Finding, cell: Cell, amount: Fraction) -> Bool {
  outcome = changed_equation(finding.equation, cell, amount).outcome()
  match finding.outcome {
    :passed => outcome is :passed
    :lacking_data => outcome is not :failed
    :failed => true
  }
}

spec fn changed_equation(equation: Equation, cell: Cell, amount: Fraction) -> Equation {
  Equation {
    ..equation,
    left: changed(equation.left, cell, amount),
    right: changed(equation.right, cell, amount),
  }
}

spec fn changed(side: Expression, target: Cell, amount: Fraction) -> Expression {
  claim side.reads(target) or result == side

  match side {
    :cell(cell, figure) if cell == target =>
      :cell(cell, Frozen.of(Figure { amount, precision: figure.precision }))
    :number(_) | :cell(_, _) => side
    :unary(operator, operand) => :unary(operator, changed(operand, target, amount))
    :binary(operator, left, right) =>
      :binary(operator, changed(left, target, amount), changed(right, target, amount))
  }
}

pub spec fn depends_on(finding: Finding, cell: Cell) -> Bool {
  finding.equation.left.reads(cell) or finding.equation.right.reads(cell)
}

// The findings, and for each cell, the positions of those that read it.
pub type Readers { pub readonly findings: [Finding], by_cell: Map<Cell, List<Size>> }
  claim every at in 0..@findings.size, cell: Cell {
    if depends_on(@findings[at], cell) { is_listed(@by_cell, cell, at) }
  }

spec fn is_listed(by_cell: Map<Cell, List<Size>>, cell: Cell, at: Int) -> Bool {
  by_cell.get(cell) is some(positions) and positions.any(each => each == at)
}

pub fn Readers.new(findings: [Finding]) -> Readers {
  claim result.findings == findings

  var by_cell = Map<Cell, List<Size>>()
  for at, finding in findings {
    // Each earlier finding is listed under every cell that it reads.
    invariant every done in 0..at, cell: Cell {
      if depends_on(findings[done], cell) { is_listed(by_cell, cell, done) }
    }

    list_reader(edit by_cell, finding.equation.left, at)
    list_reader(edit by_cell, finding.equation.right, at)
  }

  Readers { findings, by_cell }
}

fn list_reader(edit by_cell: Map<Cell, List<Size>>, side: Expression, at: Size) {
  claim every cell: Cell {
    if side.reads(cell) { is_listed(by_cell, cell, at) }
  }

  claim every cell: Cell, other: Int {
    if is_listed(old by_cell, cell, other) { is_listed(by_cell, cell, other) }
  }

  match side {
    :number(_) => {}
    :cell(cell, _) => {
      edit positions = by_cell.get_or_insert(cell, [])
      if positions.last() != at { positions.push(at) }
    }
    :unary(_, operand) => list_reader(edit by_cell, operand, at)
    :binary(_, left, right) => {
      list_reader(edit by_cell, left, at)
      list_reader(edit by_cell, right, at)
    }
  }
}

// Returns the positions of the findings that read the cell, in order.
pub fn Readers.of(self, cell: Cell) -> [Size] {
  if @by_cell.get(cell) is some(positions) { positions[..] } else { [] }
}

// Returns the positions of the findings that read any of the cells, in order.
pub fn Readers.of_any(self, cells: [Cell]) -> List<Size> {
  claim every at in 0..@findings.size, cell in cells {
    if depends_on(@findings[at], cell) { result.has(at) }
  }

  var positions = List<Size>()
  for cell in cells { positions.extend(@of(cell)) }
  positions.sort()
  positions.dedup()
  positions
}

// Returns none if the amount would do harm, would clear nothing or has too many digits to read.
pub fn Readers.confirm(self, cell: Cell, proposed: Fraction) -> Suggestion? {
  claim if result is some(suggestion) { suggestion.is_sound(@findings) }

  // The user will type in what the report says, so that's the amount to judge.
  text = proposed.text()
  amount = Fraction.parse(text) catch _ { return none }

  var clears = List<Size>()
  positions = @of(cell)
  for done, at in positions {
    invariant clears.all(
      each => each < @findings.size and is_cleared(@findings[each], cell, amount)
    )
    invariant every each in positions[..done] {
      each < @findings.size and is_unharmed(@findings[each], cell, amount)
    }

    finding = @findings[at]
    match (finding.outcome, outcome_with(finding.equation, cell, amount)) {
      (:failed, :passed) => clears.push(at)
      (:failed, _) | (_, :passed) | (:lacking_data, :lacking_data) => {}
      else => return none
    }
  }

  if clears.is_empty() { return none }
  Suggestion { cell, amount, text, clears }
}

fn outcome_with(equation: Equation, cell: Cell, amount: Fraction) -> Outcome {
  claim result == changed_equation(equation, cell, amount).outcome()

  Equation {
    left: substitute(equation.left, cell, amount),
    comparison: equation.comparison,
    right: substitute(equation.right, cell, amount),
    blanks: equation.blanks,
  }.outcome()
}

fn substitute(side: Expression, target: Cell, amount: Fraction) -> Expression {
  claim result == changed(side, target, amount)

  match side {
    :cell(cell, figure) if cell == target =>
      :cell(cell, Frozen.of(Figure { amount: copy amount, precision: figure.precision }))
    :number(_) | :cell(_, _) => side
    :unary(operator, operand) => :unary(operator, substitute(operand, target, amount))
    :binary(operator, left, right) =>
      :binary(operator, substitute(left, target, amount), substitute(right, target, amount))
  }
}
