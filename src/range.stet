// Arithmetic on ranges. Each operation claims that if its operands hold two numbers, its result
// holds the exact answer for them. That's why rounding can't make a check fail.
import ./fraction { Fraction }
import ./ratio { Ratio, adding_keeps_order, order_is_transitive, scaling_orders }

// All the numbers from `low` to `high`, including both.
pub data Range { low: Fraction, high: Fraction }

pub spec fn Range.holds(self, x: Ratio) -> Bool {
  @low.value().at_most(x) and x.at_most(@high.value())
}

pub spec fn Range.is_ordered(self) -> Bool { @low.value().at_most(@high.value()) }

pub fn Range.exactly(value: Fraction) -> Range {
  claim result.holds(value.value())

  Range { low: value, high: value }
}

pub fn Range.negated(self) -> Range {
  claim every x: Ratio {
    if @holds(x) { result.holds(x.negated()) }
  }

  Range { low: @high.negated(), high: @low.negated() }
}

pub fn Range.plus(self, other: Range) -> Range {
  claim every x: Ratio, y: Ratio {
    if @holds(x) and other.holds(y) { result.holds(x.plus(y)) }
  }

  // The sum is no wider than it has to be.
  claim result.low.value().equals(@low.value().plus(other.low.value()))
  claim result.high.value().equals(@high.value().plus(other.high.value()))

  sum = Range { low: @low.plus(other.low), high: @high.plus(other.high) }
  prove every x: Ratio, y: Ratio {
    if @holds(x) and other.holds(y) { sum.holds(x.plus(y)) }
  } by {
    adding_keeps_order(@low.value(), x, other.low.value(), y)
    adding_keeps_order(x, @high.value(), y, other.high.value())
  }

  sum
}

pub fn Range.times(self, other: Range) -> Range {
  claim every x: Ratio, y: Ratio {
    if @holds(x) and other.holds(y) { result.holds(x.times(y)) }
  }

  by_low = @scaled(other.low)
  by_high = @scaled(other.high)
  product = by_low.joined(by_high)
  prove every x: Ratio, y: Ratio {
    if @holds(x) and other.holds(y) { product.holds(x.times(y)) }
  } by {
    holds_multiples(product, x, other, y)
  }

  product
}

proof fn holds_multiples(product: Range, x: Ratio, factors: Range, y: Ratio) {
  spec first = x.times(factors.low.value())
  spec last = x.times(factors.high.value())
  claim if factors.holds(y) and product.holds(first) and product.holds(last) {
    product.holds(x.times(y))
  }

  scaling_orders(factors.low.value(), y, x)
  scaling_orders(y, factors.high.value(), x)
  holds_between(product, first, x.times(y), last)  // if x is positive
  holds_between(product, last, x.times(y), first)  // if x is negative
}

proof fn holds_between(range: Range, a: Ratio, x: Ratio, b: Ratio) {
  claim if range.holds(a) and range.holds(b) and a.at_most(x) and x.at_most(b) { range.holds(x) }
}

// Returns the narrowest range that holds both.
fn Range.joined(self, other: Range) -> Range {
  claim every x: Ratio {
    if @holds(x) or other.holds(x) { result.holds(x) }
  }

  both = Range { low: @low.lesser(other.low), high: @high.greater(other.high) }
  prove every x: Ratio {
    if @holds(x) or other.holds(x) { both.holds(x) }
  } by {
    order_is_transitive(both.low.value(), @low.value(), x)  // if x is in this range
    order_is_transitive(x, @high.value(), both.high.value())
    order_is_transitive(both.low.value(), other.low.value(), x)    // if x is in the other
    order_is_transitive(x, other.high.value(), both.high.value())  // likewise
  }

  both
}

fn Range.scaled(self, factor: Fraction) -> Range {
  claim every x: Ratio {
    if @holds(x) { result.holds(x.times(factor.value())) }
  }

  scaled = if factor.sign() >= 0 {
    Range { low: @low.times(factor), high: @high.times(factor) }
  } else {
    Range { low: @high.times(factor), high: @low.times(factor) }
  }

  prove every x: Ratio {
    if @holds(x) { scaled.holds(x.times(factor.value())) }
  } by {
    scaling_orders(@low.value(), x, factor.value())
    scaling_orders(x, @high.value(), factor.value())
  }

  scaled
}

pub fn Range.holds_zero(self) -> Bool { @low.sign() <= 0 <= @high.sign() }

// Returns none if the range holds zero, since one divided by it could then be anything.
pub fn Range.inverse(self) -> Range? {
  claim if result is some(inverse) {
    every x: Ratio {
      if @holds(x) { x.inverse() is some(y) and inverse.holds(y) }
    }
  }

  if @holds_zero() { return none }
  Range { low: try @high.inverse(), high: try @low.inverse() }
}

pub fn Range.lesser(self, other: Range) -> Range {
  claim every x: Ratio, y: Ratio {
    if @holds(x) and other.holds(y) { result.holds(x.lesser(y)) }
  }

  Range { low: @low.lesser(other.low), high: @high.lesser(other.high) }
}

pub fn Range.greater(self, other: Range) -> Range {
  claim every x: Ratio, y: Ratio {
    if @holds(x) and other.holds(y) { result.holds(x.greater(y)) }
  }

  Range { low: @low.greater(other.low), high: @high.greater(other.high) }
}

pub fn Range.absolute(self) -> Range {
  claim every x: Ratio {
    if @holds(x) { result.holds(x.absolute()) }
  }

  if @low.sign() >= 0 { return self }
  if @high.sign() <= 0 { return @negated() }

  zero = Fraction.from_int(0)
  above_zero = Range { low: zero, high: @high }
  below_zero = Range { low: @low, high: zero }

  above_zero.joined(below_zero.negated())
}
