// The amounts that could be suggested for a cell. They're numbered by position: 0, 1, -1 and so on.
import big { Integer }
import ./figure { Precision, Step }
import ./fraction { Fraction }
import ./range { Range }

pub data Grid { step: Step, precision: Precision }

// The exact amounts that have at most this many decimals.
pub fn Grid.exact(decimals: Size) -> Grid {
  step = Fraction.whole(Integer.from_int(10).pow(decimals)).inverse() else panic("it isn't zero")
  Grid { step: Step.of(step) else panic("it's positive"), precision: :exact }
}

pub fn Grid.amount(self, position: Integer) -> Fraction { Fraction.whole(position).times(@step) }

pub fn Grid.range(self, position: Integer) -> Range { @precision.range_around(@amount(position)) }

pub fn Grid.nearest(self, amount: Fraction) -> Integer {
  steps = amount.times(@step.inverse() else panic("a step is positive"))
  steps.plus(Fraction.from_int(1).halved()).floor()
}

// Rounds to the nearest multiple of the step, if there is one. A half goes up.
pub fn round(amount: Fraction, precision: Precision) -> Fraction {
  :rounded(step) = precision else return amount
  grid = Grid { step, precision }
  grid.amount(grid.nearest(amount))
}

// The positions from `first` to `last`, including both. It goes on forever where it has no end.
pub data Stretch { first: Integer?, last: Integer? }

pub fn Stretch.nearest(self, position: Integer) -> Integer {
  if @first is some(first) and position.compare(first) < 0 { return first }
  if @last is some(last) and position.compare(last) > 0 { return last }
  position
}

pub fn Stretch.has(self, position: Integer) -> Bool { @nearest(position) == position }

// A sort key that puts the narrowest first, and those that go on forever last.
pub fn Stretch.width(self) -> (Bool, (Int, Text)) {
  (some(first), some(last)) = (@first, @last) else return (true, (0, ""))
  (false, distance(first, last))
}

// An Integer can't be a sort key, so this returns its length and digits, which sort as it would.
pub fn distance(a: Integer, b: Integer) -> (Int, Text) {
  digits = a.sub(b).abs().decimal()
  (digits.size, digits)
}
