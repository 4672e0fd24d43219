// One check in one place, and whether it passes.
import ./collect { collected, has_only_new_cells }
import ./expression { Blanks, Books, Expression }
import ./figure { Cell, Figure }
import ./fraction { Fraction }
import ./range { Range }
import ./ratio { Ratio, order_is_kept, order_is_transitive }

// Longer symbols come first, so that a parser can try them in order.
pub table Comparison | symbol: Str {
  at_most            | "<="
  at_least           | ">="
  below              | "<"
  above              | ">"
  equal              | "="
}

pub type Outcome = passed | failed | lacking_data

pub data Equation { left: Expression, comparison: Comparison, right: Expression, blanks: Blanks }

spec fn Comparison.is_true_of(self, x: Ratio, y: Ratio) -> Bool {
  match self {
    :at_most => x.at_most(y)
    :at_least => y.at_most(x)
    :below => not y.at_most(x)
    :above => not x.at_most(y)
    :equal => x.equals(y)
  }
}

// Whether these books could have been rounded to the reported figures, and meet the check exactly.
pub spec fn Equation.is_explained_by(self, books: Books) -> Bool {
  @left.reports(books)
    and @right.reports(books)
    and @left.true_value(books) is some(x)
    and @right.true_value(books) is some(y)
    and @comparison.is_true_of(x, y)
}

pub fn Equation.outcome(self) -> Outcome {
  // A difference that rounding alone could explain never fails a check.
  claim if result is :failed {
    every books: Books { not @is_explained_by(books) }
  }

  // A blank is never taken for a zero unless the check says so, and only a blank or a divisor can
  // leave a check lacking data.
  claim if @blanks is :lacking and (@left.has_blank() or @right.has_blank()) {
    result is :lacking_data
  } else {
    result is not :lacking_data or @left.divides() or @right.divides()
  }

  // A cell that's read twice makes the sides' ranges too wide. Collecting terms mends that, but
  // it's slow, and only matters if those ranges leave the outcome in doubt.
  if (@left.range(@blanks), @right.range(@blanks)) is (some(left), some(right)) {
    if not @comparison.could_hold(left, right) { return :failed }
    if @comparison.must_hold(left, right) or not @repeats_a_cell() { return :passed }
  } else if not @repeats_a_cell() {
    return :lacking_data
  }

  difference = @difference()
  gap = difference.range(@blanks) else return :lacking_data
  if @comparison.could_hold(gap, Range.exactly(Fraction.from_int(0))) { return :passed }

  prove every books: Books { not @is_explained_by(books) } by {
    @compares_with_zero(difference, books)
  }

  :failed
}

pub fn Equation.repeats_a_cell(self) -> Bool {
  var seen = Set<Cell>()
  not (has_only_new_cells(@left, edit seen) and has_only_new_cells(@right, edit seen))
}

// Returns the left side minus the right, with like terms collected.
pub fn Equation.difference(self) -> Expression {
  claim every books: Books { result.is_like(@left_minus_right(), books) }
  claim result.has_blank() == (@left.has_blank() or @right.has_blank())
  claim @left.divides() or @right.divides() or not result.divides()

  collected(:binary(:add, @left, :unary(:negate, @right)))
}

spec fn Equation.left_minus_right(self) -> Expression {
  :binary(:add, @left, :unary(:negate, @right))
}

proof fn Equation.compares_with_zero(self, difference: Expression, books: Books) {
  require difference.is_like(@left_minus_right(), books)
  claim @is_explained_by(books)
    == (difference.fits(books) and @comparison.is_true_of(difference.worth(books), Ratio.zero()))

  (x, y) = (@left.worth(books), @right.worth(books))
  prove difference.fits(books) == (@left.fits(books) and @right.fits(books))
  if difference.fits(books) {
    prove @left_minus_right().worth(books) == x.plus(y.negated())
    order_is_kept(difference.worth(books), x.plus(y.negated()), Ratio.zero(), Ratio.zero())
    order_is_kept(Ratio.zero(), Ratio.zero(), difference.worth(books), x.plus(y.negated()))
  }
}

pub fn Equation.each_cell(self, visit: fn(Cell, Figure)) {
  @left.each_cell(visit)
  @right.each_cell(visit)
}

pub fn Equation.blank_cells(self) -> Set<Cell> {
  var cells = Set<Cell>()
  @each_cell((cell, figure) => if figure.amount is none { cells.add(cell) })
  cells
}

// Whether the comparison is true of some number in `left` and some number in `right`.
pub fn Comparison.could_hold(self, left: Range, right: Range) -> Bool {
  claim every x: Ratio, y: Ratio {
    if left.holds(x) and right.holds(y) and @is_true_of(x, y) { result }
  } by {
    ends_keep_order(left, x, right, y)
    ends_keep_order(right, y, left, x)
  }

  match self {
    :at_most => left.low.compare(right.high) <= 0
    :at_least => left.high.compare(right.low) >= 0
    :below => left.low.compare(right.high) < 0
    :above => left.high.compare(right.low) > 0
    :equal => left.low.compare(right.high) <= 0 and left.high.compare(right.low) >= 0
  }
}

// Whether the comparison is true of every number in `left` and every number in `right`.
fn Comparison.must_hold(self, left: Range, right: Range) -> Bool {
  match self {
    :at_most => left.high.compare(right.low) <= 0
    :at_least => left.low.compare(right.high) >= 0
    :below => left.high.compare(right.low) < 0
    :above => left.low.compare(right.high) > 0
    :equal => left.high.compare(right.low) <= 0 and left.low.compare(right.high) >= 0
  }
}

proof fn ends_keep_order(a: Range, x: Ratio, b: Range, y: Ratio) {
  spec low = a.low.value()
  spec high = b.high.value()
  claim if a.holds(x) and b.holds(y) and x.at_most(y) { low.at_most(high) }
  claim if a.holds(x) and b.holds(y) and not y.at_most(x) { not high.at_most(low) }
}
