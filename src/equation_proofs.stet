// The lemmas behind a check's outcome.
part of equation

proof fn Equation.compares_with_zero(self, difference: Expression, books: Books) {
  require difference.is_like(@left_minus_right(), books)
  claim @is_explained_by(books)
    == (difference.fits(books) and @comparison.is_true_of(difference.worth(books), Ratio.zero()))

  (x, y) = (@left.worth(books), @right.worth(books))
  if difference.fits(books) {
    order_is_kept(difference.worth(books), x.plus(y.negated()), Ratio.zero(), Ratio.zero())
  }
}

proof fn ends_keep_order(a: Range, x: Ratio, b: Range, y: Ratio) {
  spec low = a.low.value()
  spec high = b.high.value()
  claim if a.holds(x) and b.holds(y) and x.at_most(y) { low.at_most(high) }
  claim if a.holds(x) and b.holds(y) and not y.at_most(x) { not high.at_most(low) }
}

// Returns a number from each range for which the comparison is true, if any are.
spec fn Comparison.best_case(self, left: Range, right: Range) -> (Ratio, Ratio) {
  match self {
    :at_most | :below => (left.low.value(), right.high.value())
    :at_least | :above => (left.high.value(), right.low.value())
    :equal => {
      shared = left.low.value().greater(right.low.value())
      (shared, shared)
    }
  }
}

proof fn Comparison.keeps_equal(self, a: Ratio, b: Ratio, c: Ratio, d: Ratio) {
  claim if a.equals(b) and c.equals(d) { @is_true_of(a, c) == @is_true_of(b, d) }
}

proof fn Equation.explain_by_sides(self, left: Range, right: Range) {
  require @left.fills(left), @right.fills(right), @left.shares_no_cell(@right)
  require left.is_ordered(), right.is_ordered(), @comparison.could_hold(left, right)
  claim @is_explicable()

  (x, y) = @comparison.best_case(left, right)
  prove left.holds(x) and right.holds(y) and @comparison.is_true_of(x, y)
  @left.is_independent(x, @right, y)
  prove every books: Books {
    if @left.comes_to(x, books) and @right.comes_to(y, books) { @is_explained_by(books) }
  } by {
    @comparison.keeps_equal(@left.worth(books), x, @right.worth(books), y)
  }
}

proof fn Equation.explain_by_difference(self, difference: Expression, gap: Range, zero: Range) {
  require every books: Books { difference.is_like(@left_minus_right(), books) }
  require zero.low.value() == Ratio.zero(), zero.high.value() == Ratio.zero()
  require difference.fills(gap), gap.is_ordered(), @comparison.could_hold(gap, zero)
  claim @is_explicable()

  (x, y) = @comparison.best_case(gap, zero)
  prove every books: Books {
    if difference.comes_to(x, books) { @is_explained_by(books) }
  } by {
    @comparison.keeps_equal(difference.worth(books), x, Ratio.zero(), y)
    @compares_with_zero(difference, books)
  }
}
