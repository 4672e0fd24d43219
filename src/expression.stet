// One side of a check, with the reported figures filled in, and the range that it could come to.
import ./figure { Cell, Figure }
import ./fraction { Fraction }
import ./range { Range }
import ./ratio { Ratio }

pub type Unary = negate | absolute
pub type Binary = add | multiply | divide | lesser | greater

pub type Expression =
  | number(Fraction)
  | cell(Cell, Frozen<Figure>)
  | unary(Unary, Expression)
  | binary(Binary, Expression, Expression)

// What a check makes of a blank: either it lacks data, or the blank is exactly zero.
pub type Blanks = lacking | zero

// The unrounded amounts in the bank's books, which only the claims can see.
pub type Books = SpecMap<Cell, Ratio>

// Whether each figure in the expression is a rounding of the books, and each blank is nil in them.
pub spec fn Expression.reports(self, books: Books) -> Bool {
  match self {
    :number(_) => true
    :cell(cell, figure) => {
      truth = books.get(cell) else return false
      value = figure.amount else return truth.top == 0
      figure.precision.could_round(truth, value.value())
    }
    :unary(_, operand) => operand.reports(books)
    :binary(_, left, right) => left.reports(books) and right.reports(books)
  }
}

// What the expression comes to in the books, or none if it divides by zero.
pub spec fn Expression.true_value(self, books: Books) -> Ratio? {
  match self {
    :number(number) => number.value()
    :cell(cell, _) => books.get(cell)
    :unary(operator, operand) => operator.true_value(try operand.true_value(books))
    :binary(operator, left, right) =>
      operator.true_value(try left.true_value(books), try right.true_value(books))
  }
}

spec fn Unary.true_value(self, x: Ratio) -> Ratio {
  match self {
    :negate => x.negated()
    :absolute => x.absolute()
  }
}

spec fn Binary.true_value(self, x: Ratio, y: Ratio) -> Ratio? {
  match self {
    :add => x.plus(y)
    :multiply => x.times(y)
    :divide => x.times(try y.inverse())
    :lesser => x.lesser(y)
    :greater => x.greater(y)
  }
}

pub spec fn Expression.has_blank(self) -> Bool {
  match self {
    :number(_) => false
    :cell(_, figure) => figure.amount is none
    :unary(_, operand) => operand.has_blank()
    :binary(_, left, right) => left.has_blank() or right.has_blank()
  }
}

pub spec fn Expression.divides(self) -> Bool {
  match self {
    :number(_) | :cell(_, _) => false
    :unary(_, operand) => operand.divides()
    :binary(operator, left, right) => operator is :divide or left.divides() or right.divides()
  }
}

// Returns none if a figure that it needs is blank, or if a divisor could be zero.
pub fn Expression.range(self, blanks: Blanks) -> Range? {
  claim if result is some(range) {
    every books: Books {
      if @reports(books) { @true_value(books) is some(truth) and range.holds(truth) }
    }
  }

  claim if blanks is :lacking and @has_blank() {
    result is none
  } else {
    result is not none or @divides()
  }

  match self {
    :number(number) => Range.exactly(number)
    :cell(_, figure) => figure_range(figure, blanks)
    :unary(operator, operand) => operator.apply(try operand.range(blanks))
    :binary(operator, left, right) =>
      operator.apply(try left.range(blanks), try right.range(blanks))
  }
}

fn figure_range(figure: Figure, blanks: Blanks) -> Range? {
  if figure.amount is some(value) { return figure.precision.range_around(value) }
  match blanks {
    :lacking => none
    :zero => Range.exactly(Fraction.from_int(0))
  }
}

pub fn Unary.apply(self, operand: Range) -> Range {
  claim every x: Ratio {
    if operand.holds(x) { result.holds(@true_value(x)) }
  }

  match self {
    :negate => operand.negated()
    :absolute => operand.absolute()
  }
}

pub fn Binary.apply(self, left: Range, right: Range) -> Range? {
  claim if result is some(range) {
    every x: Ratio, y: Ratio {
      if left.holds(x) and right.holds(y) { @true_value(x, y) is some(z) and range.holds(z) }
    }
  }

  claim result is not none or self is :divide

  match self {
    :add => left.plus(right)
    :multiply => left.times(right)
    :divide => left.times(try right.inverse())
    :lesser => left.lesser(right)
    :greater => left.greater(right)
  }
}

// Visits each cell from left to right, as often as it appears.
pub fn Expression.each_cell(self, visit: fn(Cell, Figure)) {
  match self {
    :number(_) => {}
    :cell(cell, figure) => visit(cell, figure)
    :unary(_, operand) => operand.each_cell(visit)
    :binary(_, left, right) => {
      left.each_cell(visit)
      right.each_cell(visit)
    }
  }
}
