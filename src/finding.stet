// How a check came out in one place.
import ./coverage { Place }
import ./equation { Equation, Outcome }

pub type Finding {
  pub readonly place: Place,
  internal readonly equation: Equation,
  pub readonly outcome: Outcome,
}
  claim @outcome == @equation.judgment()

internal fn Finding.new(take place: Place, take equation: Equation) -> Finding {
  claim result.place == old place and result.equation == old equation

  outcome = equation.outcome()
  Finding { place, equation, outcome }
}
