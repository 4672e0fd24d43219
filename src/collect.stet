// Collects like terms, so that `t - (a + b + t - t)` becomes `t - a - b`. Arithmetic on ranges
// takes each mention of a cell for a different number, and would allow for its rounding again each
// time.
import ./expression { Binary, Expression, Unary }
import ./figure { Cell }
import ./fraction { Fraction }

// One term of a sum. The item is a cell, a number or something that isn't a sum, such as a ratio.
data Part { weight: Fraction, item: Expression }

// Adds the expression's cells to `seen`. It stops and returns false at one that's already there.
pub fn has_only_new_cells(side: Expression, edit seen: Set<Cell>) -> Bool {
  match side {
    :number(_) => true
    :cell(cell, _) => {
      if seen.has(cell) { return false }
      seen.add(cell)
      true
    }
    :unary(_, operand) => has_only_new_cells(operand, edit seen)
    :binary(_, left, right) =>
      has_only_new_cells(left, edit seen) and has_only_new_cells(right, edit seen)
  }
}

// Returns an expression of the same value, in which no sum has a cell twice. A cell that cancels
// out stays, times zero, so that a blank there is still noticed.
pub fn collected(side: Expression) -> Expression {
  sum_of(merged(parts_of(side, Fraction.from_int(1))))
}

// Writes `weight` times the expression as a sum.
fn parts_of(side: Expression, weight: Fraction) -> List<Part> {
  match side {
    :number(_) | :cell(_, _) => [Part { weight: copy weight, item: side }]
    :unary(:negate, operand) => parts_of(operand, weight.negated())
    :unary(operator, operand) => [
      Part { weight: copy weight, item: :unary(operator, collected(operand)) },
    ]
    :binary(:add, left, right) => parts_of(left, weight) + parts_of(right, weight)
    :binary(operator, left, right) => {
      if operator is :multiply and constant(left) is some(factor) {
        return parts_of(right, weight.times(factor))
      }

      if scale(operator, right) is some(factor) { return parts_of(left, weight.times(factor)) }
      [Part { weight: copy weight, item: :binary(operator, collected(left), collected(right)) }]
    }
  }
}

// Returns the number that the left operand is multiplied by, if that's all that the operator does.
fn scale(operator: Binary, right: Expression) -> Fraction? {
  match operator {
    :multiply => constant(right)
    :divide => (try constant(right)).inverse()
    :add | :lesser | :greater => none
  }
}

// Returns none if the expression reads a cell, or divides by zero.
fn constant(side: Expression) -> Fraction? {
  match side {
    :number(number) => number
    :cell(_, _) => none
    :unary(operator, operand) => unary_constant(operator, try constant(operand))
    :binary(operator, left, right) =>
      binary_constant(operator, try constant(left), try constant(right))
  }
}

fn unary_constant(operator: Unary, x: Fraction) -> Fraction {
  if operator is :negate or x.sign() < 0 { x.negated() } else { x }
}

fn binary_constant(operator: Binary, x: Fraction, y: Fraction) -> Fraction? {
  match operator {
    :add => x.plus(y)
    :multiply => x.times(y)
    :divide => x.times(try y.inverse())
    :lesser => x.lesser(y)
    :greater => x.greater(y)
  }
}

// Adds up the weights of each cell.
fn merged(parts: [Part]) -> List<Part> {
  var kept = List<Part>(), positions = Map<Cell, Size>()
  for part in parts {
    if part.item is :cell(cell, _) {
      if positions.get(cell) is some(at) and kept[at].item == part.item {
        kept[at].weight = kept[at].weight.plus(part.weight)
        continue
      }

      positions[cell] = kept.size
    }

    kept.push(part)
  }

  kept
}

// The tree is balanced, so that a sum of any length is shallow enough to walk by recursion.
fn sum_of(parts: [Part]) -> Expression {
  if parts.size <= 1 { return parts[0].expression() }
  half = parts.size / 2
  :binary(:add, sum_of(parts[..half]), sum_of(parts[half..]))
}

fn Part.expression(self) -> Expression {
  if @weight.compare(Fraction.from_int(1)) == 0 { return @item }
  if @weight.compare(Fraction.from_int(-1)) == 0 { return :unary(:negate, @item) }
  :binary(:multiply, :number(@weight), @item)
}
