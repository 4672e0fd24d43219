// The exact range of one sum divided by another, where a cell has one true amount in both.
//
// The quotient is at its greatest, and at its least, at a corner: where each figure is at one end
// of its range. There are too many corners to try, but it's easy to find the one at which
// `top - ratio * bottom` is greatest, or least. If that's zero, no quotient lies beyond `ratio`.
import ./collect { collected, parts_of }
import ./expression { Blanks, Expression }
import ./figure { Cell }
import ./fraction { Fraction }
import ./range { Range }

// A number above the line, and one below it.
pub data Pair { top: Fraction, bottom: Fraction }

pub fn Pair.zero() -> Pair {
  Pair { top: Fraction.from_int(0), bottom: Fraction.from_int(0) }
}

pub fn Pair.plus(self, other: Pair) -> Pair {
  Pair { top: @top.plus(other.top), bottom: @bottom.plus(other.bottom) }
}

pub fn Pair.times(self, factor: Fraction) -> Pair {
  Pair { top: @top.times(factor), bottom: @bottom.times(factor) }
}

// The bottom mustn't be zero.
pub fn Pair.ratio(self) -> Fraction {
  @top.times(@bottom.inverse() else panic("the divisor's range is clear of zero"))
}

// Whether `top - ratio * bottom` is at least zero.
pub fn Pair.is_over(self, ratio: Fraction) -> Bool { @top.compare(ratio.times(@bottom)) >= 0 }

// A cell or a number, with its weight in each of the two sums.
pub data Component { item: Expression, range: Range, weights: Pair }

// Returns none if a figure that it needs is blank, or if the bottom could be zero.
pub fn quotient_range(top: Expression, bottom: Expression, blanks: Blanks) -> Range? {
  divisor = try collected(bottom).range(blanks)
  if divisor.holds_zero() { return none }

  components = try components_of(top, bottom, blanks)
  (first, last) = (last_ratio(components, :least), last_ratio(components, :greatest))
  Range { low: first.lesser(last), high: first.greater(last) }
}

// Lists each cell of the two sums once. Returns none if a figure that it needs is blank.
pub fn components_of(top: Expression, bottom: Expression, blanks: Blanks) -> List<Component>? {
  (zero, one) = (Fraction.from_int(0), Fraction.from_int(1))
  var components = List<Component>()
  for part in parts_of(top, one) {
    range = try part.item.range(blanks)
    components.push(Component {
      item: part.item,
      range,
      weights: Pair { top: part.weight, bottom: zero },
    })
  }

  for part in parts_of(bottom, one) {
    range = try part.item.range(blanks)
    components.push(Component {
      item: part.item,
      range,
      weights: Pair { top: zero, bottom: part.weight },
    })
  }

  merged(components)
}

// Adds up the weights of each cell.
fn merged(take components: List<Component>) -> List<Component> {
  var kept = List<Component>(), positions = Map<Cell, Size>()
  for component in take components {
    if component.item is :cell(cell, _) {
      if positions.get(cell) is some(at) and kept[at].item == component.item {
        kept[at].weights = kept[at].weights.plus(component.weights)
        continue
      }

      positions[cell] = kept.size
    }

    kept.push(component)
  }

  kept
}

type Extreme = least | greatest

// Returns the ratio for which that extreme of `top - ratio * bottom` is zero. Each turn takes the
// ratio at the corner that was found, which is Dinkelbach's method. No corner comes up twice before
// the end, and a few turns are usually enough.
fn last_ratio(components: [Component], extreme: Extreme) -> Fraction {
  var ratio = Fraction.from_int(0)
  loop {
    next = furthest_corner(components, ratio, extreme).ratio()
    if next.compare(ratio) == 0 { return ratio }
    ratio = next
  }
}

// Returns the two sums at the corner where `top - ratio * bottom` is at that extreme.
fn furthest_corner(components: [Component], ratio: Fraction, extreme: Extreme) -> Pair {
  var corner = Pair.zero()
  for each in components {
    goes_high = each.weights.is_over(ratio) == (extreme is :greatest)
    corner =
      corner.plus(each.weights.times(if goes_high { each.range.high } else { each.range.low }))
  }

  corner
}
