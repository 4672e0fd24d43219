// One check in one place, and whether it passes.
part equation_proofs

import ./collect { collected, has_only_new_cells, is_new_outside_quotients }
import ./expression { Blanks, Books, Expression, add_cells }
import ./figure { Cell, Figure }
import ./fraction { Fraction }
import ./range { Range }
import ./ratio { Ratio, order_is_kept, order_is_transitive }

// Longer symbols come first, so that a parser can try them in order.
pub table Comparison | symbol: Str {
  at_most            | "<="
  at_least           | ">="
  below              | "<"
  above              | ">"
  equal              | "="
}

pub type Outcome = passed | failed | lacking_data

pub data Equation { left: Expression, comparison: Comparison, right: Expression, blanks: Blanks }

spec fn Comparison.is_true_of(self, x: Ratio, y: Ratio) -> Bool {
  match self {
    :at_most => x.at_most(y)
    :at_least => y.at_most(x)
    :below => not y.at_most(x)
    :above => not x.at_most(y)
    :equal => x.equals(y)
  }
}

// Whether these books could have been rounded to the reported figures, and meet the check exactly.
pub spec fn Equation.is_explained_by(self, books: Books) -> Bool {
  @left.reports(books)
    and @right.reports(books)
    and @left.true_value(books) is some(x)
    and @right.true_value(books) is some(y)
    and @comparison.is_true_of(x, y)
}

pub spec fn Equation.is_explicable(self) -> Bool {
  any books: Books { @is_explained_by(books) }
}

// Whether the check is a sum, which may read a cell any number of times, or else any cell that it
// reads twice is read only within one division of a sum by a sum.
pub spec fn Equation.is_judged_exactly(self) -> Bool {
  (@left.is_sum() and @right.is_sum())
    or (@left.repeats_only_in_quotients()
      and @right.repeats_only_in_quotients()
      and @left.shares_no_cell(@right))
}

// Whether a cell has the same figure wherever it's read.
pub spec fn Equation.is_consistent(self) -> Bool {
  every cell: Cell, a: Frozen<Figure>, b: Frozen<Figure> {
    not (@shows(cell, a) and @shows(cell, b)) or a == b
  }
}

spec fn Equation.shows(self, cell: Cell, figure: Frozen<Figure>) -> Bool {
  @left.shows(cell, figure) or @right.shows(cell, figure)
}

// The outcome that judging it gives. Claims use this, so that they hold of an equation that was
// only judged in part.
pub spec fn Equation.judgment(self) -> Outcome {
  glance = @comparison.glance(@left.rough_range(@blanks), @right.rough_range(@blanks))
  if glance.is_certain or @left_minus_right().reads_no_cell_twice() {
    glance.outcome
  } else {
    @careful_outcome()
  }
}

pub fn Equation.outcome(self) -> Outcome {
  claim result == @judgment()

  // A difference that rounding alone could explain never fails a check.
  claim if result is :failed {
    every books: Books { not @is_explained_by(books) }
  }

  // A total or a share that's further from its parts than rounding allows never passes.
  claim if result is :passed and @is_judged_exactly() and @is_consistent() { @is_explicable() }

  // A blank is never taken for a zero unless the check says so, and only a blank or a divisor can
  // leave a check lacking data.
  claim if @blanks is :lacking and (@left.has_blank() or @right.has_blank()) {
    result is :lacking_data
  } else {
    result is not :lacking_data or @left.divides() or @right.divides()
  }

  // A cell that's read twice makes the sides' ranges too wide. Collecting terms and dividing sums
  // exactly mend that, but they're slow, and only matter if the outcome is in doubt.
  (left, right) = (@left.range(@blanks, :rough), @right.range(@blanks, :rough))
  glance = @comparison.glance(left, right)
  if not glance.is_certain and @repeats_a_cell() { return @careful_outcome() }

  spec whole = @left_minus_right()
  proof if glance.outcome is :passed and left is some(first) and right is some(second) {
    if whole.reads_no_cell_twice() {
      @explain_by_sides(first, second)
    } else if whole.is_consistent() {
      whole.reports_face_values()
    }
  }

  glance.outcome
}

// The outcome by the sides' rough ranges. Unless it's certain, it's only right if no cell repeats.
pub data Glance { outcome: Outcome, is_certain: Bool }

pub fn Comparison.glance(self, left: Range?, right: Range?) -> Glance {
  (some(a), some(b)) = (left, right)
    else return Glance { outcome: :lacking_data, is_certain: false }
  if not @could_hold(a, b) { return Glance { outcome: :failed, is_certain: true } }
  Glance { outcome: :passed, is_certain: @must_hold(a, b) }
}

// Goes by the range of the left side minus the right, for when a glance isn't enough.
pub fn Equation.careful_outcome(self) -> Outcome {
  difference = if @needs_collecting() {
    @difference()
  } else {
    Expression.binary(:add, @left, :unary(:negate, @right))
  }

  gap = difference.range(@blanks) else return :lacking_data
  zero = Range.exactly(Fraction.from_int(0))
  if @comparison.could_hold(gap, zero) {
    proof if @is_judged_exactly() and @is_consistent() {
      prove @left_minus_right().is_consistent()
      prove difference.is_ranged_exactly(:exact)
      @explain_by_difference(difference, gap, zero)
    }

    return :passed
  }

  prove every books: Books { not @is_explained_by(books) } by {
    @compares_with_zero(difference, books)
  }

  :failed
}

pub fn Equation.repeats_a_cell(self) -> Bool {
  claim result == not @left_minus_right().reads_no_cell_twice()

  var seen = Set<Cell>()
  not (has_only_new_cells(@left, edit seen) and has_only_new_cells(@right, edit seen))
}

fn Equation.needs_collecting(self) -> Bool {
  claim result == not @left_minus_right().repeats_only_in_quotients()

  var seen = Set<Cell>()
  not (is_new_outside_quotients(@left, edit seen) and is_new_outside_quotients(@right, edit seen))
}

// Returns the left side minus the right, with like terms collected.
pub fn Equation.difference(self) -> Expression {
  claim every books: Books { result.is_like(@left_minus_right(), books) }
  claim result.has_blank() == (@left.has_blank() or @right.has_blank())
  claim @left.divides() or @right.divides() or not result.divides()
  claim if @left_minus_right().is_sum() and @left_minus_right().is_consistent() {
    result.reads_no_cell_twice()
  }

  collected(:binary(:add, @left, :unary(:negate, @right)))
}

spec fn Equation.left_minus_right(self) -> Expression {
  :binary(:add, @left, :unary(:negate, @right))
}

pub fn Equation.each_cell(self, visit: fn(Cell, Figure)) {
  @left.each_cell(visit)
  @right.each_cell(visit)
}

// Returns the cells that it reads, from left to right.
pub fn Equation.cells(self) -> Set<Cell> {
  var cells = @left.cells()
  add_cells(@right, edit cells)
  cells
}

// How many times it reads a cell.
pub fn Equation.breadth(self) -> Int { @left.breadth() + @right.breadth() }

pub fn Equation.blank_cells(self) -> Set<Cell> {
  var cells = Set<Cell>()
  @each_cell((cell, figure) => if figure.amount is none { cells.add(cell) })
  cells
}

// Whether the comparison is true of some number in `left` and some number in `right`.
pub fn Comparison.could_hold(self, left: Range, right: Range) -> Bool {
  claim every x: Ratio, y: Ratio {
    if left.holds(x) and right.holds(y) and @is_true_of(x, y) { result }
  } by {
    ends_keep_order(left, x, right, y)
    ends_keep_order(right, y, left, x)
  }

  match self {
    :at_most => left.low.compare(right.high) <= 0
    :at_least => left.high.compare(right.low) >= 0
    :below => left.low.compare(right.high) < 0
    :above => left.high.compare(right.low) > 0
    :equal => left.low.compare(right.high) <= 0 and left.high.compare(right.low) >= 0
  }
}

// Whether the comparison is true of every number in `left` and every number in `right`.
fn Comparison.must_hold(self, left: Range, right: Range) -> Bool {
  claim every x: Ratio, y: Ratio {
    if result and left.holds(x) and right.holds(y) { @is_true_of(x, y) }
  } by {
    ends_keep_order(left, x, right, y)
    ends_keep_order(right, y, left, x)
  }

  match self {
    :at_most => left.high.compare(right.low) <= 0
    :at_least => left.low.compare(right.high) >= 0
    :below => left.high.compare(right.low) < 0
    :above => left.low.compare(right.high) > 0
    :equal => left.high.compare(right.low) <= 0 and left.low.compare(right.high) >= 0
  }
}
