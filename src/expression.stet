// One side of a check, with the reported figures filled in, and the range that it could come to.
part expression_proofs

import ./collect { is_tied_quotient }
import ./figure { Cell, Figure }
import ./fraction { Fraction }
import ./quotient { quotient_range }
import ./range { Range }
import ./ratio {
  Ratio, equality_is_transitive, inverses_are_equal, order_is_kept, order_is_transitive,
  scaling_orders, products_are_equal, sums_are_equal,
}

pub type Unary = negate | absolute
pub type Binary = add | multiply | divide | lesser | greater

pub type Expression =
  | number(Fraction)
  | cell(Cell, Frozen<Figure>)
  | unary(Unary, Expression)
  | binary(Binary, Expression, Expression)

// What a check makes of a blank: either it lacks data, or the blank is exactly zero.
pub type Blanks = lacking | zero

// How to divide two sums that share a cell. `rough` is quicker, but allows for its rounding twice.
pub type Quotients = exact | rough

// The unrounded amounts in the bank's books, which only the claims can see.
pub type Books = SpecMap<Cell, Ratio>

// Whether each figure in the expression is a rounding of the books, and each blank is nil in them.
pub spec fn Expression.reports(self, books: Books) -> Bool {
  match self {
    :number(_) => true
    :cell(cell, figure) => {
      truth = books.get(cell) else return false
      value = figure.amount else return truth.top == 0
      figure.precision.could_round(truth, value.value())
    }
    :unary(_, operand) => operand.reports(books)
    :binary(_, left, right) => left.reports(books) and right.reports(books)
  }
}

// What the expression comes to in the books, or none if it divides by zero.
pub spec fn Expression.true_value(self, books: Books) -> Ratio? {
  match self {
    :number(number) => number.value()
    :cell(cell, _) => books.get(cell)
    :unary(operator, operand) => operator.true_value(try operand.true_value(books))
    :binary(operator, left, right) =>
      operator.true_value(try left.true_value(books), try right.true_value(books))
  }
}

pub spec fn Unary.true_value(self, x: Ratio) -> Ratio {
  match self {
    :negate => x.negated()
    :absolute => x.absolute()
  }
}

pub spec fn Binary.true_value(self, x: Ratio, y: Ratio) -> Ratio? {
  match self {
    :add => x.plus(y)
    :multiply => x.times(y)
    :divide => x.times(try y.inverse())
    :lesser => x.lesser(y)
    :greater => x.greater(y)
  }
}

// Whether the books could lie behind the expression's figures, and it has a value in them.
pub spec fn Expression.fits(self, books: Books) -> Bool {
  @reports(books) and @true_value(books) is not none
}

pub spec fn Expression.worth(self, books: Books) -> Ratio { @true_value(books) else Ratio.zero() }

pub spec fn Expression.comes_to(self, x: Ratio, books: Books) -> Bool {
  @fits(books) and @worth(books).equals(x)
}

// Whether these books fit both expressions or neither, and give both the same value.
pub spec fn Expression.is_like(self, other: Expression, books: Books) -> Bool {
  @fits(books) == other.fits(books)
    and (not @fits(books) or @worth(books).equals(other.worth(books)))
}

pub spec fn Binary.gives(self, x: Ratio, y: Ratio, z: Ratio) -> Bool {
  @true_value(x, y) is some(answer) and answer.equals(z)
}

pub spec fn Expression.can_be(self, x: Ratio) -> Bool {
  any books: Books { @comes_to(x, books) }
}

// Whether rounding could bring the expression to every number in the range.
pub spec fn Expression.fills(self, range: Range) -> Bool {
  every x: Ratio { not range.holds(x) or @can_be(x) }
}

pub spec fn Expression.reads(self, target: Cell) -> Bool {
  match self {
    :number(_) => false
    :cell(cell, _) => cell == target
    :unary(_, operand) => operand.reads(target)
    :binary(_, left, right) => left.reads(target) or right.reads(target)
  }
}

pub spec fn Expression.shares_no_cell(self, other: Expression) -> Bool {
  every cell: Cell { not (@reads(cell) and other.reads(cell)) }
}

pub spec fn Expression.reads_no_cell_twice(self) -> Bool {
  match self {
    :number(_) | :cell(_, _) => true
    :unary(_, operand) => operand.reads_no_cell_twice()
    :binary(_, left, right) =>
      left.reads_no_cell_twice() and right.reads_no_cell_twice() and left.shares_no_cell(right)
  }
}

// Whether it only adds, subtracts, and multiplies or divides by constants.
pub spec fn Expression.is_sum(self) -> Bool {
  match self {
    :number(_) | :cell(_, _) => true
    :unary(operator, operand) => operator is :negate and operand.is_sum()
    :binary(operator, left, right) => left.is_sum() and right.is_sum() and match operator {
      :add => true
      :multiply => left.constant() is not none or right.constant() is not none
      :divide => right.constant() is some(divisor) and divisor.top != 0
      :lesser | :greater => false
    }
  }
}

// Whether it divides one sum by another.
pub spec fn Expression.is_quotient(self) -> Bool {
  self is :binary(:divide, top, bottom) and top.is_sum() and bottom.is_sum()
}

// Whether any cell that it reads twice is read only within one division of a sum by a sum.
pub spec fn Expression.repeats_only_in_quotients(self) -> Bool {
  match self {
    :number(_) | :cell(_, _) => true
    :unary(_, operand) => operand.repeats_only_in_quotients()
    :binary(_, left, right) => @is_quotient()
      or (left.repeats_only_in_quotients()
        and right.repeats_only_in_quotients()
        and left.shares_no_cell(right))
  }
}

// Its value, if that needs no books.
pub spec fn Expression.constant(self) -> Ratio? { @true_value(Books()) }

pub spec fn Expression.shows(self, target: Cell, shown: Frozen<Figure>) -> Bool {
  match self {
    :number(_) => false
    :cell(cell, figure) => cell == target and figure == shown
    :unary(_, operand) => operand.shows(target, shown)
    :binary(_, left, right) => left.shows(target, shown) or right.shows(target, shown)
  }
}

// Whether a cell has the same figure wherever it's read.
pub spec fn Expression.is_consistent(self) -> Bool {
  every cell: Cell, a: Frozen<Figure>, b: Frozen<Figure> {
    not (@shows(cell, a) and @shows(cell, b)) or a == b
  }
}

pub spec fn Expression.has_blank(self) -> Bool {
  match self {
    :number(_) => false
    :cell(_, figure) => figure.amount is none
    :unary(_, operand) => operand.has_blank()
    :binary(_, left, right) => left.has_blank() or right.has_blank()
  }
}

pub spec fn Expression.divides(self) -> Bool {
  match self {
    :number(_) | :cell(_, _) => false
    :unary(_, operand) => operand.divides()
    :binary(operator, left, right) => operator is :divide or left.divides() or right.divides()
  }
}

pub spec fn Expression.is_ranged_exactly(self, quotients: Quotients) -> Bool {
  @reads_no_cell_twice()
    or (quotients is :exact and @repeats_only_in_quotients() and @is_consistent())
}

// The range that each part's own range gives, whatever cells they share.
pub spec fn Expression.rough_range(self, blanks: Blanks) -> Range? {
  match self {
    :number(number) => Range.exactly(number)
    :cell(_, figure) => figure_range(figure, blanks)
    :unary(operator, operand) => operator.apply(try operand.rough_range(blanks))
    :binary(operator, left, right) =>
      operator.apply(try left.rough_range(blanks), try right.rough_range(blanks))
  }
}

// Returns none if a figure that it needs is blank, or if a divisor could be zero.
pub fn Expression.range(self, blanks: Blanks, quotients: Quotients = :exact) -> Range? {
  claim if result is some(range) {
    every books: Books {
      if @reports(books) { @true_value(books) is some(truth) and range.holds(truth) }
    }
  }

  claim if blanks is :lacking and @has_blank() {
    result is none
  } else {
    result is not none or @divides()
  }

  claim if quotients is :rough { result == @rough_range(blanks) }

  // Unless a cell repeats outside an exact quotient, the range is no wider than it has to be.
  claim if result is some(range) {
    range.is_ordered() and (not @is_ranged_exactly(quotients) or @fills(range))
  }

  match self {
    :number(number) => {
      prove every z: Ratio {
        if number.value().equals(z) { @can_be(z) }
      } by {
        number_fills(number, z)
      }

      Range.exactly(number)
    }
    :cell(cell, figure) => {
      range = try figure_range(figure, blanks)
      prove every z: Ratio {
        if range.holds(z) { @can_be(z) }
      } by {
        cell_fills(cell, figure, z)
      }

      range
    }
    :unary(operator, operand) => {
      inner = try operand.range(blanks, quotients)
      range = operator.apply(inner)
      prove every z: Ratio {
        if @is_ranged_exactly(quotients) and range.holds(z) { @can_be(z) }
      } by {
        @operands_are_consistent()
        operator.is_tight(inner, z)
        operator.fills(operand, inner, z)
      }

      range
    }
    :binary(operator, left, right) => {
      if quotients is :exact and is_tied_quotient(self) {
        return quotient_range(left, right, blanks)
      }

      (first, second) = (try left.range(blanks, quotients), try right.range(blanks, quotients))
      range = try operator.apply(first, second)
      prove every z: Ratio {
        if @is_ranged_exactly(quotients) and range.holds(z) { @can_be(z) }
      } by {
        @operands_are_consistent()
        operator.is_tight(first, second, z)
        operator.fills(left, first, right, second, z)
      }

      range
    }
  }
}

fn figure_range(figure: Figure, blanks: Blanks) -> Range? {
  claim if result is some(range) { range.is_ordered() }

  if figure.amount is some(value) { return figure.precision.range_around(value) }
  match blanks {
    :lacking => none
    :zero => Range.exactly(Fraction.from_int(0))
  }
}

pub fn Unary.apply(self, operand: Range) -> Range {
  claim every x: Ratio {
    if operand.holds(x) { result.holds(@true_value(x)) }
  }

  claim if operand.is_ordered() { result.is_ordered() }

  match self {
    :negate => operand.negated()
    :absolute => operand.absolute()
  }
}

pub fn Binary.apply(self, left: Range, right: Range) -> Range? {
  claim if result is some(range) {
    every x: Ratio, y: Ratio {
      if left.holds(x) and right.holds(y) { @true_value(x, y) is some(z) and range.holds(z) }
    }
  }

  claim result is not none or self is :divide
  claim if left.is_ordered() and right.is_ordered() and result is some(range) {
    range.is_ordered()
  } by {
    prove left.holds(left.low.value()) and right.holds(right.low.value())
  }

  match self {
    :add => left.plus(right)
    :multiply => left.times(right)
    :divide => left.times(try right.inverse())
    :lesser => left.lesser(right)
    :greater => left.greater(right)
  }
}

// Visits each cell from left to right, as often as it appears.
pub fn Expression.each_cell(self, visit: fn(Cell, Figure)) {
  match self {
    :number(_) => {}
    :cell(cell, figure) => visit(cell, figure)
    :unary(_, operand) => operand.each_cell(visit)
    :binary(_, left, right) => {
      left.each_cell(visit)
      right.each_cell(visit)
    }
  }
}

// Returns the cells that it reads, from left to right.
pub fn Expression.cells(self) -> Set<Cell> {
  claim every cell: Cell { result.has(cell) == @reads(cell) }

  var cells = Set<Cell>()
  add_cells(self, edit cells)
  cells
}

pub fn add_cells(side: Expression, edit cells: Set<Cell>) {
  claim every cell: Cell {
    cells.has(cell) == ((old cells).has(cell) or side.reads(cell))
  }

  match side {
    :number(_) => {}
    :cell(cell, _) => cells.add(cell)
    :unary(_, operand) => add_cells(operand, edit cells)
    :binary(_, left, right) => {
      add_cells(left, edit cells)
      add_cells(right, edit cells)
    }
  }
}

// How many times it reads a cell.
pub fn Expression.breadth(self) -> Int {
  var count = 0
  @each_cell((_, _) => { count += 1 })
  count
}
