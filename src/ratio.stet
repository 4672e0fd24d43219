// The rational numbers of mathematics, in which the claims are worded. Nothing here runs.

pub spec data Ratio { top: Int, bottom: Int } where bottom > 0

pub spec fn Ratio.zero() -> Ratio { Ratio { top: 0, bottom: 1 } }

pub spec fn Ratio.at_most(self, other: Ratio) -> Bool { @top * other.bottom <= other.top * @bottom }

pub spec fn Ratio.equals(self, other: Ratio) -> Bool { @top * other.bottom == other.top * @bottom }

pub spec fn Ratio.negated(self) -> Ratio { Ratio { top: -@top, bottom: @bottom } }

pub spec fn Ratio.plus(self, other: Ratio) -> Ratio {
  Ratio { top: @top * other.bottom + other.top * @bottom, bottom: @bottom * other.bottom }
}

pub spec fn Ratio.times(self, other: Ratio) -> Ratio {
  Ratio { top: @top * other.top, bottom: @bottom * other.bottom }
}

pub spec fn Ratio.inverse(self) -> Ratio? {
  if @top > 0 { return Ratio { top: @bottom, bottom: @top } }
  if @top < 0 { return Ratio { top: -@bottom, bottom: -@top } }
  none
}

pub spec fn Ratio.lesser(self, other: Ratio) -> Ratio {
  if @at_most(other) { self } else { other }
}

pub spec fn Ratio.greater(self, other: Ratio) -> Ratio {
  if @at_most(other) { other } else { self }
}

pub spec fn Ratio.absolute(self) -> Ratio {
  if @top < 0 { @negated() } else { self }
}

pub proof fn order_is_transitive(a: Ratio, b: Ratio, c: Ratio) {
  claim if a.at_most(b) and b.at_most(c) { a.at_most(c) }
}

pub proof fn adding_keeps_order(a: Ratio, b: Ratio, c: Ratio, d: Ratio) {
  claim if a.at_most(b) and c.at_most(d) { a.plus(c).at_most(b.plus(d)) }
}

// A positive factor keeps the order of two numbers, and a negative one reverses it.
pub proof fn scaling_orders(a: Ratio, b: Ratio, factor: Ratio) {
  claim if a.at_most(b) and factor.top >= 0 { a.times(factor).at_most(b.times(factor)) }
  claim if a.at_most(b) and factor.top <= 0 { b.times(factor).at_most(a.times(factor)) }

  if a.at_most(b) {
    mul_monotonic(a.top * b.bottom, b.top * a.bottom, factor.top.abs() * factor.bottom)
  }
}

// One number can be written as many ratios. These lemmas say that it doesn't matter which is used.

pub proof fn factor_cancels(a: Ratio, b: Ratio, factor: Int) {
  require a.top == factor * b.top, a.bottom == factor * b.bottom
  claim a.equals(b) and b.equals(a)
}

pub proof fn equality_is_transitive(a: Ratio, b: Ratio, c: Ratio) {
  claim if a.equals(b) and b.equals(c) { a.equals(c) }
}

pub proof fn sums_are_equal(a: Ratio, b: Ratio, c: Ratio, d: Ratio) {
  claim if a.equals(b) and c.equals(d) { a.plus(c).equals(b.plus(d)) }
}

pub proof fn products_are_equal(a: Ratio, b: Ratio, c: Ratio, d: Ratio) {
  claim if a.equals(b) and c.equals(d) { a.times(c).equals(b.times(d)) }
}

pub proof fn inverses_are_equal(a: Ratio, b: Ratio) {
  claim if a.equals(b) { (a.inverse() is none) == (b.inverse() is none) }
  claim if a.equals(b) and a.inverse() is some(x) and b.inverse() is some(y) { x.equals(y) }
}

pub proof fn order_is_kept(a: Ratio, b: Ratio, c: Ratio, d: Ratio) {
  claim if a.equals(b) and c.equals(d) { a.at_most(c) == b.at_most(d) }
}
