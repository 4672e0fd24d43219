// A check between sums, as a weight for each cell. Trying a few new amounts then costs no more in a
// long sum than in a short one. change.stet compares it with the other ways to judge a check again.
import ./budget { Budget }
import ./change { Amounts }
import ./collect { is_sum, parts_of }
import ./equation { Comparison, Equation, Outcome }
import ./expression { Blanks }
import ./figure { Cell, Figure }
import ./fraction { Fraction }
import ./range { Range }

pub type Balance {
  pub readonly gap: Fraction,  // the left side minus the right, on the figures as reported
  allowance: Fraction,         // how far rounding could move the gap
  blank_cells: Int,
  addends: Map<Cell, Addend>,
  comparison: Comparison,
  blanks: Blanks,
}

// A cell's figure, and what the check multiplies it by once all of it is on the left side.
data Addend { weight: Fraction, figure: Frozen<Figure> }

// A cell, and which way to move it.
pub data Push { cell: Cell, is_upward: Bool }

// Returns none unless both sides are sums.
pub fn Balance.of(equation: Equation) -> Balance? {
  if not (is_sum(equation.left) and is_sum(equation.right)) { return none }

  zero = Fraction.from_int(0)
  var gap = copy zero, addends = Map<Cell, Addend>()
  for (side, sign) in [(equation.left, 1), (equation.right, -1)] {
    for part in parts_of(side, Fraction.from_int(sign)) {
      match part.item {
        :number(number) => gap = gap.plus(part.weight.times(number))
        :cell(cell, figure) => {
          edit addend = addends.get_or_insert(cell, Addend { weight: zero, figure })
          addend.weight = addend.weight.plus(part.weight)
        }
        else => panic("a sum has only numbers and cells")
      }
    }
  }

  var allowance = copy zero, blank_cells = 0
  for _, addend in addends {
    if addend.figure.amount is some(amount) {
      gap = gap.plus(addend.weight.times(amount))
      allowance = allowance.plus(addend.allowance())
    } else {
      blank_cells += 1
    }
  }

  Balance {
    gap,
    allowance,
    blank_cells,
    addends,
    comparison: equation.comparison,
    blanks: equation.blanks,
  }
}

// What the cell adds to the allowance, if it has a figure.
fn Addend.allowance(self) -> Fraction {
  :rounded(step) = @figure.precision else return Fraction.from_int(0)
  @weight.absolute().times(step.halved())
}

pub fn Balance.outcome(self, amounts: Amounts, edit budget: Budget) -> Outcome {
  cells = 1 + min(amounts.size, @addends.size)
  budget.spend(:look_up, cells)
  if @obvious_outcome(amounts) is some(outcome) { return outcome }

  budget.spend(:calculate, cells)
  @exact_outcome(amounts)
}

// Floats are far quicker than fractions. Each addend that's added in floats is off by well under
// this share of all the numbers that went into the sum.
const float_error = 1e-14

// Returns none if floats leave the outcome in doubt, or a blank is involved.
fn Balance.obvious_outcome(self, amounts: Amounts) -> Outcome? {
  if @blank_cells > 0 and @blanks is :lacking { return none }

  allowance = try @allowance.estimate()
  var gap = try @gap.estimate(), is_estimated = true
  var magnitude = gap.abs() + allowance
  @each_change(amounts, (addend, amount) => {
    estimates = (addend.weight.estimate(), addend.figure.amount?.estimate(), amount?.estimate())
    if estimates is (some(weight), some(before), some(after)) {
      gap += weight * (after - before)
      magnitude += weight.abs() * (after.abs() + before.abs())
    } else {
      is_estimated = false
    }
  })

  excess = match @comparison {
    :at_most | :below => gap - allowance
    :at_least | :above => -gap - allowance
    :equal => gap.abs() - allowance
  }

  doubt = float_error * F64(amounts.size + 1) * magnitude
  if not is_estimated or excess.abs() <= doubt { return none }
  if excess < 0.0 { :passed } else { :failed }
}

fn Balance.exact_outcome(self, amounts: Amounts) -> Outcome {
  var allowance = copy @allowance, blank_cells = @blank_cells
  @each_change(amounts, (addend, amount) => {
    if addend.figure.amount is none and amount is not none {
      allowance = allowance.plus(addend.allowance())
      blank_cells -= 1
    } else if addend.figure.amount is not none and amount is none {
      allowance = allowance.minus(addend.allowance())
      blank_cells += 1
    }
  })

  if blank_cells > 0 and @blanks is :lacking { return :lacking_data }
  tolerance = Range { low: allowance.negated(), high: allowance }
  if @comparison.could_hold(Range.exactly(@gap_with(amounts)), tolerance) {
    :passed
  } else {
    :failed
  }
}

// If the check fails with these amounts, any cure has to make one of the pushes that this returns.
pub fn Balance.pushes(self, amounts: Amounts) -> List<Push> {
  must_rise = match @comparison {
    :at_least | :above => true
    :at_most | :below => false
    :equal => @gap_with(amounts).sign() < 0
  }

  @addends.filter_map((cell, addend) => {
    if addend.weight.sign() == 0 { return none }
    Push { cell, is_upward: must_rise == (addend.weight.sign() > 0) }
  })
}

fn Balance.gap_with(self, amounts: Amounts) -> Fraction {
  var gap = copy @gap
  @each_change(amounts, (addend, amount) => {
    if addend.figure.amount is some(reported) { gap = gap.minus(addend.weight.times(reported)) }
    if amount is some(figure) { gap = gap.plus(addend.weight.times(figure)) }
  })

  gap
}

// Visits the addends that have new amounts. Either map may be far larger than the other.
fn Balance.each_change(self, amounts: Amounts, visit: fn(Addend, Fraction?)) {
  if amounts.size <= @addends.size {
    for cell, amount in amounts {
      if @addends.get(cell) is some(addend) { visit(addend, amount) }
    }
  } else {
    for cell, addend in @addends {
      if amounts.get(cell) is some(amount) { visit(addend, amount) }
    }
  }
}
