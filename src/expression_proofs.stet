// How the values of an expression follow from those of its operands.
part of expression

pub proof fn Unary.keeps_equal(self, a: Ratio, b: Ratio) {
  claim if a.equals(b) { @true_value(a).equals(@true_value(b)) }
}

pub proof fn Binary.keeps_equal(self, a: Ratio, b: Ratio, c: Ratio, d: Ratio) {
  require a.equals(b), c.equals(d)
  claim (@true_value(a, c) is none) == (@true_value(b, d) is none)
  claim if @true_value(a, c) is some(x) and @true_value(b, d) is some(y) { x.equals(y) }

  products_are_equal(a, b, c, d)
}

pub proof fn Unary.carries_value(self, operand: Expression, x: Ratio, books: Books) {
  require operand.comes_to(x, books)
  claim Expression.unary(self, operand).comes_to(@true_value(x), books)
}

pub proof fn Binary.carries_values(
  self,
  left: Expression,
  x: Ratio,
  right: Expression,
  y: Ratio,
  z: Ratio,
  books: Books,
) {
  require left.comes_to(x, books), right.comes_to(y, books), @gives(x, y, z)
  claim Expression.binary(self, left, right).comes_to(z, books)

  @keeps_equal(left.worth(books), x, right.worth(books), y)
}

// Books that agree on an expression's cells are all the same to it.
proof fn Expression.sees_only_its_cells(self, a: Books, b: Books) {
  require every cell: Cell { not @reads(cell) or a.get(cell) == b.get(cell) }
  claim @reports(a) == @reports(b) and @true_value(a) == @true_value(b)

  if self is :unary(_, operand) { operand.sees_only_its_cells(a, b) }
  if self is :binary(_, left, right) {
    left.sees_only_its_cells(a, b)
    right.sees_only_its_cells(a, b)
  }
}

// Two expressions that share no cell can take their values at the same time.
pub proof fn Expression.is_independent(self, x: Ratio, other: Expression, y: Ratio) {
  require @can_be(x), other.can_be(y), @shares_no_cell(other)
  claim any books: Books { @comes_to(x, books) and other.comes_to(y, books) }

  prove every a: Books, b: Books {
    if @comes_to(x, a) and other.comes_to(y, b) {
      any books: Books { @comes_to(x, books) and other.comes_to(y, books) }
    }
  } by {
    @books_merge(x, a, other, y, b)
  }
}

proof fn Expression.books_merge(self, x: Ratio, a: Books, other: Expression, y: Ratio, b: Books) {
  require @comes_to(x, a), other.comes_to(y, b), @shares_no_cell(other)
  claim any books: Books { @comes_to(x, books) and other.comes_to(y, books) }

  both = a.filter((cell, _) => @reads(cell)).union(b.filter((cell, _) => other.reads(cell)))
  @sees_only_its_cells(a, both)
  other.sees_only_its_cells(b, both)
}

proof fn number_fills(number: Fraction, z: Ratio) {
  require number.value().equals(z)
  claim Expression.number(number).can_be(z)

  prove Expression.number(number).comes_to(z, Books())
}

proof fn cell_fills(cell: Cell, figure: Frozen<Figure>, z: Ratio) {
  require if figure.amount is some(value) {
    figure.precision.could_round(z, value.value())
  } else {
    z.top == 0
  }

  claim Expression.cell(cell, figure).can_be(z)

  prove Expression.cell(cell, figure).comes_to(z, Books().with_entry(cell, z))
}

proof fn Unary.fills(self, operand: Expression, range: Range, z: Ratio) {
  require operand.fills(range), @reaches(range, z)
  claim Expression.unary(self, operand).can_be(z)

  prove every x: Ratio, books: Books {
    if operand.comes_to(x, books) and @true_value(x).equals(z) {
      Expression.unary(self, operand).comes_to(z, books)
    }
  } by {
    @carries_value(operand, x, books)
  }
}

proof fn Binary.fills(self, left: Expression, a: Range, right: Expression, b: Range, z: Ratio) {
  require left.fills(a), right.fills(b), left.shares_no_cell(right), @reaches(a, b, z)
  claim Expression.binary(self, left, right).can_be(z)

  prove every x: Ratio, y: Ratio {
    if a.holds(x) and b.holds(y) and @gives(x, y, z) {
      Expression.binary(self, left, right).can_be(z)
    }
  } by {
    @can_give(left, x, right, y, z)
  }
}

proof fn Binary.can_give(self, left: Expression, x: Ratio, right: Expression, y: Ratio, z: Ratio) {
  require left.can_be(x), right.can_be(y), left.shares_no_cell(right), @gives(x, y, z)
  claim Expression.binary(self, left, right).can_be(z)

  left.is_independent(x, right, y)
  prove every books: Books {
    if left.comes_to(x, books) and right.comes_to(y, books) {
      Expression.binary(self, left, right).comes_to(z, books)
    }
  } by {
    @carries_values(left, x, right, y, z, books)
  }
}

// Whether the operator gives `z` for some numbers in the ranges.
spec fn Unary.reaches(self, operand: Range, z: Ratio) -> Bool {
  any x: Ratio { operand.holds(x) and @true_value(x).equals(z) }
}

spec fn Binary.reaches(self, left: Range, right: Range, z: Ratio) -> Bool {
  any x: Ratio, y: Ratio { left.holds(x) and right.holds(y) and @gives(x, y, z) }
}

proof fn Unary.is_tight(self, operand: Range, z: Ratio) {
  require operand.is_ordered(), @apply(operand).holds(z)
  claim @reaches(operand, z)

  order_is_transitive(operand.low.value(), Ratio.zero(), z)
  order_is_transitive(z.negated(), Ratio.zero(), operand.high.value())
  prove (operand.holds(z) and @true_value(z).equals(z))
    or (operand.holds(z.negated()) and @true_value(z.negated()).equals(z))
}

proof fn Binary.is_tight(self, left: Range, right: Range, z: Ratio) {
  require left.is_ordered(),
    right.is_ordered(),
    @apply(left, right) is some(range) and range.holds(z)
  claim @reaches(left, right, z)

  if self is :add { sum_is_tight(left, right, z) }
  if self is :multiply { product_is_tight(left, right, z) }
  if self is :divide and right.inverse() is some(inverse) {
    quotient_is_tight(left, right, inverse, z)
  }

  if self is :lesser { lesser_is_tight(left, right, z) }
  if self is :greater { greater_is_tight(left, right, z) }
}

// The left operand goes from its low end to its high end, and then the right one does.
proof fn sum_is_tight(left: Range, right: Range, z: Ratio) {
  require left.is_ordered(), right.is_ordered(), left.plus(right).holds(z)
  claim Binary.add.reaches(left, right, z)

  (a, b, c, d) = (left.low.value(), left.high.value(), right.low.value(), right.high.value())
  order_is_transitive(a.plus(c), left.plus(right).low.value(), z)
  order_is_transitive(z, left.plus(right).high.value(), b.plus(d))
  if z.at_most(b.plus(c)) {
    subtracting_undoes(a, b, c, z)
    prove left.holds(z.plus(c.negated()))
      and right.holds(c)
      and Binary.add.gives(z.plus(c.negated()), c, z)
  } else {
    subtracting_undoes(c, d, b, z)
    prove left.holds(b)
      and right.holds(z.plus(b.negated()))
      and Binary.add.gives(b, z.plus(b.negated()), z)
  }
}

proof fn subtracting_undoes(low: Ratio, high: Ratio, y: Ratio, z: Ratio) {
  spec x = z.plus(y.negated())
  claim x.plus(y).equals(z) and y.plus(x).equals(z)
  claim if low.plus(y).at_most(z) { low.at_most(x) }
  claim if z.at_most(high.plus(y)) { x.at_most(high) }
}

pub spec fn is_between(a: Ratio, z: Ratio, b: Ratio) -> Bool {
  (a.at_most(z) and z.at_most(b)) or (b.at_most(z) and z.at_most(a))
}

// A product is between two of those of the factors' ends, and three moves of one factor pass them
// all.
proof fn product_is_tight(left: Range, right: Range, z: Ratio) {
  require left.is_ordered(), right.is_ordered(), left.times(right).holds(z)
  claim Binary.multiply.reaches(left, right, z)

  (a, b, c, d) = (left.low.value(), left.high.value(), right.low.value(), right.high.value())
  prove a.times(c).at_most(z)
    or b.times(c).at_most(z)
    or a.times(d).at_most(z)
    or b.times(d).at_most(z)
  prove z.at_most(a.times(c))
    or z.at_most(b.times(c))
    or z.at_most(a.times(d))
    or z.at_most(b.times(d))
  if is_between(a.times(c), z, b.times(c)) {
    dividing_undoes(left, c, z)
    prove right.holds(c) and Binary.multiply.gives(quotient(left, c, z), c, z)
  } else if is_between(a.times(d), z, b.times(d)) {
    dividing_undoes(left, d, z)
    prove right.holds(d) and Binary.multiply.gives(quotient(left, d, z), d, z)
  } else {
    dividing_undoes(right, a, z)
    prove left.holds(a) and Binary.multiply.gives(a, quotient(right, a, z), z)
  }
}

spec fn quotient(range: Range, factor: Ratio, z: Ratio) -> Ratio {
  if factor.inverse() is some(inverse) { z.times(inverse) } else { range.low.value() }
}

proof fn dividing_undoes(range: Range, factor: Ratio, z: Ratio) {
  spec x = quotient(range, factor, z)

  require range.is_ordered(),
    is_between(range.low.value().times(factor), z, range.high.value().times(factor))

  claim range.holds(x) and x.times(factor).equals(z) and factor.times(x).equals(z)

  (low, high) = (range.low.value(), range.high.value())
  scaling_orders(low, high, factor)
  order_is_transitive(low.times(factor), high.times(factor), z)
  order_is_transitive(high.times(factor), low.times(factor), z)
  order_is_transitive(z, low.times(factor), high.times(factor))
  order_is_transitive(z, high.times(factor), low.times(factor))
}

proof fn quotient_is_tight(left: Range, right: Range, inverse: Range, z: Ratio) {
  require left.is_ordered(),
    right.is_ordered(),
    right.inverse() == some(inverse),
    left.times(inverse).holds(z)
  claim Binary.divide.reaches(left, right, z)

  product_is_tight(left, inverse, z)
  prove every x: Ratio, y: Ratio {
    if left.holds(x) and inverse.holds(y) and Binary.multiply.gives(x, y, z) {
      Binary.divide.reaches(left, right, z)
    }
  } by {
    inverting_undoes(right, inverse, y)
    if y.inverse() is some(divisor) { prove Binary.divide.gives(x, divisor, z) }
  }
}

proof fn inverting_undoes(range: Range, inverse: Range, y: Ratio) {
  require range.is_ordered(), range.inverse() == some(inverse), inverse.holds(y)
  claim y.inverse() is some(x) and range.holds(x) and x.inverse() == some(y)

  prove range.low.value().top > 0 or range.high.value().top < 0
  prove range.low.value().top.sign() == range.high.value().top.sign()
  prove y.top.sign() == range.low.value().top.sign()
}

proof fn lesser_is_tight(left: Range, right: Range, z: Ratio) {
  require left.is_ordered(), right.is_ordered(), left.lesser(right).holds(z)
  claim Binary.lesser.reaches(left, right, z)

  (b, d) = (left.high.value(), right.high.value())
  order_is_transitive(z, b, d)
  order_is_transitive(z, d, b)
  prove (left.holds(z) and right.holds(d) and Binary.lesser.gives(z, d, z))
    or (left.holds(b) and right.holds(z) and Binary.lesser.gives(b, z, z))
}

proof fn greater_is_tight(left: Range, right: Range, z: Ratio) {
  require left.is_ordered(), right.is_ordered(), left.greater(right).holds(z)
  claim Binary.greater.reaches(left, right, z)

  (a, c) = (left.low.value(), right.low.value())
  order_is_transitive(a, c, z)
  order_is_transitive(c, a, z)
  prove (left.holds(z) and right.holds(c) and Binary.greater.gives(z, c, z))
    or (left.holds(a) and right.holds(z) and Binary.greater.gives(a, z, z))
}

// The books in which nothing was rounded.
pub spec fn Expression.face_values(self) -> Books {
  claim every cell: Cell { result.has(cell) == @reads(cell) }
  claim every cell: Cell {
    if result.get(cell) is some(value) {
      any figure: Frozen<Figure> { @shows(cell, figure) and value == face_value(figure) }
    }
  }

  match self {
    :number(_) => Books()
    :cell(cell, figure) => {
      prove @shows(cell, figure)
      Books().with_entry(cell, face_value(figure))
    }
    :unary(_, operand) => operand.face_values()
    :binary(_, left, right) => left.face_values().union(right.face_values())
  }
}

spec fn face_value(figure: Frozen<Figure>) -> Ratio {
  if figure.amount is some(amount) { amount.value() } else { Ratio.zero() }
}

pub proof fn Expression.reports_face_values(self) {
  require @is_consistent()
  claim @reports(@face_values())

  @shows_what_it_reads()
  @reports_unrounded(@face_values())
}

proof fn Expression.shows_what_it_reads(self) {
  claim every cell: Cell, figure: Frozen<Figure> {
    if @shows(cell, figure) { @reads(cell) }
  }
}

proof fn Expression.reports_unrounded(self, books: Books) {
  require every cell: Cell, figure: Frozen<Figure> {
    not @shows(cell, figure) or books.get(cell) == some(face_value(figure))
  }

  claim @reports(books)

  if self is :cell(cell, figure) { prove @shows(cell, figure) }
  if self is :unary(_, operand) { operand.reports_unrounded(books) }
  if self is :binary(_, left, right) {
    left.reports_unrounded(books)
    right.reports_unrounded(books)
  }
}

pub proof fn Expression.shows_its_blanks(self) {
  claim @has_blank()
    == any cell: Cell, figure: Frozen<Figure> { @shows(cell, figure) and figure.amount is none }

  if self is :unary(_, operand) { operand.shows_its_blanks() }
  if self is :binary(_, left, right) {
    left.shows_its_blanks()
    right.shows_its_blanks()
  }
}

pub proof fn Expression.sum_has_a_value(self, books: Books) {
  require @is_sum()
  claim @fits(books) == @reports(books)

  if self is :unary(_, operand) { operand.sum_has_a_value(books) }
  if self is :binary(_, left, right) {
    left.sum_has_a_value(books)
    right.sum_has_a_value(books)
    right.constant_needs_no_books(books)
  }
}

proof fn Expression.constant_needs_no_books(self, books: Books) {
  claim @constant() is none or @true_value(books) == @constant()

  if self is :unary(_, operand) { operand.constant_needs_no_books(books) }
  if self is :binary(_, left, right) {
    left.constant_needs_no_books(books)
    right.constant_needs_no_books(books)
  }
}

proof fn Expression.operands_are_consistent(self) {
  claim if @is_consistent() and self is :unary(_, operand) { operand.is_consistent() }
  claim if @is_consistent() and self is :binary(_, left, right) {
    left.is_consistent() and right.is_consistent()
  }
}
