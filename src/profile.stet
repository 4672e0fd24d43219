// How a check would come out for every amount that one cell could hold.
//
// A curve is cut where it could turn, so that each piece only rises or only falls, and each piece
// is searched for where it crosses zero. That's exact if the check reads the cell once, or only
// within one division of a sum by a sum. If it reads it more often, as `a * (10 - a) = 21` does,
// the curve may turn elsewhere and a stretch be missed.
import big { Integer }
import ./curve { Curve }
import ./equation { Comparison, Outcome }
import ./fraction { Fraction }
import ./grid { Grid, Stretch }
import ./range { Range }

// The outcome is `first` below the first shift, and then each shift's own until the next.
pub data Profile { first: Outcome, shifts: List<Shift> }
pub data Shift { at: Integer, outcome: Outcome }

// `gap` is the check's left side minus its right.
pub fn Profile.new(gap: Curve, comparison: Comparison, grid: Grid) -> Profile {
  far = Integer.from_int(1).shl(reach(gap, grid))
  var cuts: List<Integer> = [far.neg(), Integer.from_int(0), far]
  cut_at_turns(gap, grid, edit cuts)
  cut_where_ends_cross(gap, grid, edit cuts)

  first = outcome_at(gap, comparison, grid.range(cuts[0]))
  var shifts = List<Shift>(), latest = first
  for at in cuts[1..] {
    outcome = outcome_at(gap, comparison, grid.range(at))
    if outcome != latest { shifts.push(Shift { at, outcome }) }
    latest = outcome
  }

  Profile { first, shifts }
}

// Returns the outcome at a position, and how far that outcome goes on to each side.
pub fn Profile.around(self, position: Integer) -> (Outcome, Stretch) {
  next = @shifts.partition_point(shift => shift.at.compare(position) <= 0)
  last = @shifts.get(next).map(shift => shift.at.sub_int(1))
  if next == 0 { return (@first, Stretch { first: none, last }) }
  (@shifts[next - 1].outcome, Stretch { first: @shifts[next - 1].at, last })
}

// Returns the stretches in which the check passes.
pub fn Profile.passes(self) -> List<Stretch> {
  var passes = List<Stretch>()
  if @first is :passed {
    passes.push(Stretch { first: none, last: @shifts.first()?.at.sub_int(1) })
  }

  for shift in @shifts {
    if shift.outcome is :passed { passes.push(@around(shift.at).1) }
  }

  passes
}

pub fn outcome_at(gap: Curve, comparison: Comparison, figure: Range) -> Outcome {
  range = gap.range_at(figure) else return :lacking_data
  if comparison.could_hold(range, Range.exactly(Fraction.from_int(0))) { :passed } else { :failed }
}

// A crossing is worked out from the curve's numbers, so it has no more bits than they have in all.
fn reach(curve: Curve, grid: Grid) -> Size {
  match curve {
    :figure => grid.step.bit_length() + 2
    :constant(range) => range.low.bit_length() + range.high.bit_length()
    :unary(_, operand) => reach(operand, grid)
    :binary(_, left, right) | :quotient(left, right, _) =>
      reach(left, grid) + reach(right, grid) + 1
  }
}

fn cut_at_turns(curve: Curve, grid: Grid, edit cuts: List<Integer>) {
  match curve {
    :figure | :constant(_) => {}
    :unary(operator, operand) => {
      cut_at_turns(operand, grid, edit cuts)
      if operator is :absolute {
        cut_where_sign_changes(edit cuts, at => {
          range = try operand.range_at(grid.range(at))
          range.low.plus(range.high)
        })
      }
    }
    :binary(operator, left, right) => {
      cut_at_turns(left, grid, edit cuts)
      cut_at_turns(right, grid, edit cuts)
      if operator is :divide { cut_where_ends_cross(right, grid, edit cuts) }
      if operator is :multiply { cut_where_product_turns(left, right, grid, edit cuts) }
    }
    :quotient(_, bottom, _) => cut_where_ends_cross(bottom, grid, edit cuts)
  }
}

fn cut_where_ends_cross(curve: Curve, grid: Grid, edit cuts: List<Integer>) {
  cut_where_sign_changes(edit cuts, at => curve.range_at(grid.range(at))?.low)
  cut_where_sign_changes(edit cuts, at => curve.range_at(grid.range(at))?.high)
}

// Each end of a product comes from one of two pairs of its factors' ends, and turns where they tie.
fn cut_where_product_turns(left: Curve, right: Curve, grid: Grid, edit cuts: List<Integer>) {
  for is_high_end in [false, true] {
    cut_where_sign_changes(edit cuts, at => {
      a = try left.range_at(grid.range(at))
      b = try right.range_at(grid.range(at))
      if is_high_end {
        a.low.times(b.low).minus(a.high.times(b.high))
      } else {
        a.low.times(b.high).minus(a.high.times(b.low))
      }
    })
  }
}

data Sample { at: Integer, height: Fraction }

// Most curves are straight, and a line through two samples finds their crossing in this many tries.
// After that, the search goes by halves.
const straight_tries = 2

// Adds a cut on each side of every change of sign between two cuts. The cuts stay in order.
fn cut_where_sign_changes(edit cuts: List<Integer>, height: fn(Integer) -> Fraction?) {
  samples = cuts.map(at => height(at).map(found => Sample { at, height: found }))
  var spans = List<(Sample, Sample, Int)>()
  for at in 1..samples.size {
    if (samples[at - 1], samples[at]) is (some(low), some(high)) { spans.push((low, high, 0)) }
  }

  while spans.pop() is some((low, high, tries)) {
    if low.height.sign() == high.height.sign() { continue }
    if low.at.add_int(1) == high.at {
      cuts.extend([low.at, high.at])
      continue
    }

    at = if tries < straight_tries { intercept(low, high) } else { halfway(low.at, high.at) }
    middle = Sample { at, height: height(at) else continue }
    spans.extend([(low, middle, tries + 1), (middle, high, tries + 1)])
  }

  cuts.sort_with((a, b) => a.compare(b) < 0)
  cuts.dedup()
}

// Returns a position between two samples, next to where the line through them meets zero.
fn intercept(low: Sample, high: Sample) -> Integer {
  per_drop = low.height.minus(high.height).inverse() else panic("the samples' signs differ")
  offset = Fraction.whole(high.at.sub(low.at)).times(low.height).times(per_drop).floor()
  at = low.at.add(offset)
  if at == low.at { at.add_int(1) } else if at == high.at { at.sub_int(1) } else { at }
}

// Zero is always a cut, so both ends are on one side of it. While they're far apart in size, this
// halves the gap between their lengths, which finds a crossing's size in a few tries.
fn halfway(low: Integer, high: Integer) -> Integer {
  (low_bits, high_bits) = (low.magnitude.bit_length(), high.magnitude.bit_length())
  if (low_bits - high_bits).abs() <= 2 { return low.add(high).shr(1) }
  Integer.from_int(low.add(high).sign()).shl((low_bits + high_bits) / 2)
}
