// The rational numbers of mathematics, in which the claims are worded. Nothing here runs.

pub spec data Ratio { top: Int, bottom: Int } where bottom > 0

pub spec fn Ratio.zero() -> Ratio { Ratio { top: 0, bottom: 1 } }

pub spec fn Ratio.at_most(self, other: Ratio) -> Bool { @top * other.bottom <= other.top * @bottom }

pub spec fn Ratio.equals(self, other: Ratio) -> Bool { @top * other.bottom == other.top * @bottom }

pub spec fn Ratio.negated(self) -> Ratio { Ratio { top: -@top, bottom: @bottom } }

pub spec fn Ratio.plus(self, other: Ratio) -> Ratio {
  Ratio { top: @top * other.bottom + other.top * @bottom, bottom: @bottom * other.bottom }
}

pub spec fn Ratio.times(self, other: Ratio) -> Ratio {
  Ratio { top: @top * other.top, bottom: @bottom * other.bottom }
}

pub spec fn Ratio.inverse(self) -> Ratio? {
  if @top > 0 { return Ratio { top: @bottom, bottom: @top } }
  if @top < 0 { return Ratio { top: -@bottom, bottom: -@top } }
  none
}
