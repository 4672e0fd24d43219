// How a check depends on one cell while the other figures stay as they were reported. Those are
// folded into constants, so trying an amount costs no more in a long sum than in a short one.
// change.stet compares it with the other ways to judge a check again.
import ./collect { is_tied_quotient }
import ./equation { Equation }
import ./expression { Binary, Blanks, Expression, Unary }
import ./figure { Cell, Figure }
import ./outline { Lever, levers_of }
import ./range { Range }

// A `quotient` divides one sum by another that has some of its cells. Its lever is behind a
// pointer, or it would make every curve larger.
pub type Curve =
  | figure
  | constant(Range)
  | unary(Unary, Curve)
  | binary(Binary, Curve, Curve)
  | quotient(Curve, Curve, Frozen<Lever>)

// Returns none if a divisor could be zero.
pub fn Curve.range_at(self, figure: Range) -> Range? {
  match self {
    :figure => copy figure
    :constant(range) => range
    :unary(operator, operand) => operator.apply(try operand.range_at(figure))
    :binary(operator, left, right) =>
      operator.apply(try left.range_at(figure), try right.range_at(figure))
    :quotient(top, bottom, lever) =>
      lever.range(try top.range_at(figure), try bottom.range_at(figure), figure)
  }
}

pub fn Curve.each_constant(self, visit: fn(Range)) {
  match self {
    :figure => {}
    :constant(range) => visit(range)
    :unary(_, operand) => operand.each_constant(visit)
    :binary(_, left, right) | :quotient(left, right, _) => {
      left.each_constant(visit)
      right.each_constant(visit)
    }
  }
}

// For each wanted cell that the equation reads, returns the curve of its left side minus its right.
// A cell is left out if the equation would lack data whatever the cell held.
pub fn gap_curves(equation: Equation, wanted: Set<Cell>) -> Map<Cell, Curve> {
  if equation.repeats_a_cell() {
    gap = fold(equation.difference(), equation.blanks, wanted)
    return take gap.curves
  }

  left = fold(equation.left, equation.blanks, wanted)
  right = fold(equation.right, equation.blanks, wanted)
  gap = fold_binary(:add, left, fold_unary(:negate, right))
  take gap.curves
}

// Like `gap_curves`, but the other figures are taken just as they were reported.
pub fn face_value_curves(equation: Equation, wanted: Set<Cell>) -> Map<Cell, Curve> {
  (left, right) = (at_face_value(equation.left), at_face_value(equation.right))
  gap_curves(
    Equation { left, comparison: equation.comparison, right, blanks: equation.blanks },
    wanted,
  )
}

fn at_face_value(side: Expression) -> Expression {
  match side {
    :number(_) => side
    :cell(cell, figure) =>
      :cell(cell, Frozen.of(Figure { amount: figure.amount, precision: :exact }))
    :unary(operator, operand) => :unary(operator, at_face_value(operand))
    :binary(operator, left, right) => :binary(operator, at_face_value(left), at_face_value(right))
  }
}

// A part of an equation: its range as it was reported, and its curve for each wanted cell in it.
data Folded { range: Range?, curves: Map<Cell, Curve> }

fn fold(side: Expression, blanks: Blanks, wanted: Set<Cell>) -> Folded {
  match side {
    :cell(cell, _) if wanted.has(cell) => Folded {
      range: side.range(blanks),
      curves: Map.of_pairs([(cell, Curve.figure)]),
    }
    :number(_) | :cell(_, _) => Folded { range: side.range(blanks), curves: Map() }
    :unary(operator, operand) => fold_unary(operator, fold(operand, blanks, wanted))
    :binary(_, top, bottom) if is_tied_quotient(side) => Folded {
      range: side.range(blanks),
      curves: quotient_curves(top, bottom, blanks, wanted),
    }
    :binary(operator, left, right) =>
      fold_binary(operator, fold(left, blanks, wanted), fold(right, blanks, wanted))
  }
}

fn quotient_curves(
  top: Expression,
  bottom: Expression,
  blanks: Blanks,
  wanted: Set<Cell>,
) -> Map<Cell, Curve> {
  divided = fold_binary(:divide, fold(top, blanks, wanted), fold(bottom, blanks, wanted))
  levers = levers_of(top, bottom, wanted)
  var curves = Map<Cell, Curve>()
  for cell, curve in take divided.curves {
    :binary(:divide, above, below) = take curve else panic("it's the curve of a division")
    curves[cell] = :quotient(above, below, Frozen.of(levers[cell]))
  }

  curves
}

fn fold_unary(operator: Unary, take operand: Folded) -> Folded {
  var curves = Map<Cell, Curve>()
  for cell, curve in take operand.curves { curves[cell] = :unary(operator, curve) }
  Folded { range: operand.range.map(range => operator.apply(range)), curves }
}

fn fold_binary(operator: Binary, take left: Folded, take right: Folded) -> Folded {
  var curves = Map<Cell, Curve>()
  for cell, curve in take left.curves {
    if right.curves.swap_remove(cell) is some(other) {
      curves[cell] = :binary(operator, curve, other)
    } else if right.range is some(range) {
      curves[cell] = with_constant(operator, curve, range)
    }
  }

  if left.range is some(range) {
    for cell, curve in take right.curves {
      curves[cell] = if operator is :divide {
        :binary(:divide, :constant(range), curve)
      } else {
        with_constant(operator, curve, range)
      }
    }
  }

  if (left.range, right.range) is (some(a), some(b)) {
    return Folded { range: operator.apply(a, b), curves }
  }

  Folded { range: none, curves }
}

fn with_constant(operator: Binary, take curve: Curve, constant: Range) -> Curve {
  if operator is :add and curve is :binary(:add, inner, :constant(earlier)) {
    return :binary(:add, inner, :constant(earlier.plus(constant)))
  }

  :binary(operator, curve, :constant(constant))
}
