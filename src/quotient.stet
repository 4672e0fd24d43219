// The exact range of one sum divided by another, where a cell has one true amount in both.
//
// The quotient is at its greatest, and at its least, at a corner: where each figure is at one end
// of its range. There are too many corners to try, but it's easy to find the one at which
// `top - ratio * bottom` is greatest, or least. If that's zero, no quotient lies beyond `ratio`.
part quotient_proofs

import ./collect {
  Part, adding_weight, adds_up, are_consistent, collected, have_distinct_cells, is_leaf_of,
  parts_of, total, total_of_joined,
}
import ./expression { Binary, Blanks, Books, Expression, is_between }
import ./figure { Cell }
import ./fraction { Fraction }
import ./range { Range }
import ./ratio {
  Ratio, adding_keeps_order, equality_is_transitive, factor_cancels, order_is_kept,
  order_is_transitive, scaling_orders, sums_are_equal,
}

// A number above the line, and one below it.
pub data Pair { top: Fraction, bottom: Fraction }

pub fn Pair.zero() -> Pair {
  Pair { top: Fraction.from_int(0), bottom: Fraction.from_int(0) }
}

pub fn Pair.plus(self, other: Pair) -> Pair {
  Pair { top: @top.plus(other.top), bottom: @bottom.plus(other.bottom) }
}

pub fn Pair.times(self, factor: Fraction) -> Pair {
  Pair { top: @top.times(factor), bottom: @bottom.times(factor) }
}

// The bottom mustn't be zero.
pub fn Pair.ratio(self) -> Fraction {
  @top.times(@bottom.inverse() else panic("the divisor's range is clear of zero"))
}

// Whether `top - ratio * bottom` is at least zero.
pub fn Pair.is_over(self, ratio: Fraction) -> Bool {
  claim result == (@value().excess(ratio.value()).top >= 0)

  @top.compare(ratio.times(@bottom)) >= 0
}

// A cell or a number, with its weight in each of the two sums.
pub data Component { item: Expression, range: Range, weights: Pair }

// Returns none if a figure that it needs is blank, or if the bottom could be zero.
pub fn quotient_range(top: Expression, bottom: Expression, blanks: Blanks) -> Range? {
  spec whole = Expression.binary(:divide, top, bottom)
  proved require top.is_sum(), bottom.is_sum()
  claim if result is some(range) {
    every books: Books {
      if whole.reports(books) {
        whole.true_value(books) is some(truth) and range.holds(truth)
      }
    }
  }

  claim if blanks is :lacking and whole.has_blank() { result is none }

  // The range is no wider than it has to be.
  claim if result is some(range) {
    range.is_ordered() and (not whole.is_consistent() or whole.fills(range))
  }

  divisor = try collected(bottom).range(blanks)
  if divisor.holds_zero() { return none }

  components = try components_of(top, bottom, blanks)
  (first, last) = (last_ratio(components, :least), last_ratio(components, :greatest))
  range = Range { low: first.lesser(last), high: first.greater(last) }
  spec division = Division { top, bottom, components, is_positive: divisor.low.sign() > 0 }
  prove every books: Books { division.is_sound_in(books) } by {
    division.keeps_its_sign(collected(bottom), divisor, books)
  }

  prove every books: Books {
    if whole.reports(books) {
      whole.true_value(books) is some(truth) and range.holds(truth)
    }
  } by {
    division.stays_between(first.value(), last.value(), books)
    between_is_held(range, first.value(), whole.worth(books), last.value())
  }

  prove every z: Ratio {
    if whole.is_consistent() and range.holds(z) { whole.can_be(z) }
  } by {
    division.reaches(first.value(), z, last.value())
  }

  range
}

// Lists each cell of the two sums once. Returns none if a figure that it needs is blank.
pub fn components_of(top: Expression, bottom: Expression, blanks: Blanks) -> List<Component>? {
  claim if blanks is :lacking and (top.has_blank() or bottom.has_blank()) { result is none }
  claim if result is some(components) {
    components.all(each => each.is_in_range())
      and every books: Books { stand_for(components, top, bottom, books) }
  }

  claim if result is some(components)
      and top.is_sum()
      and bottom.is_sum()
      and Expression.binary(:divide, top, bottom).is_consistent() {
    are_free(components)
  }

  above = try components_on(:top, top, blanks)
  below = try components_on(:bottom, bottom, blanks)
  spec first = above
  spec rest = below
  components = merged(above + below)
  prove every books: Books { stand_for(components, top, bottom, books) } by {
    joined_lines(first, top, rest, bottom, components, books)
  }

  proof if top.is_sum()
      and bottom.is_sum()
      and Expression.binary(:divide, top, bottom).is_consistent() {
    lines_agree(first, top, rest, bottom)
  }

  components
}

type Line = top | bottom

// Lists the terms of one sum, with no weight in the other.
fn components_on(line: Line, side: Expression, blanks: Blanks) -> List<Component>? {
  claim if blanks is :lacking and side.has_blank() { result is none }
  claim if result is some(components) {
    components.all(each => each.is_in_range())
      and every books: Books { line.is_made_of(components, side, books) }
  }

  claim if result is some(components) and side.is_sum() {
    components.all(each => each.is_free() and is_leaf_of(each.item, side))
  }

  var components = List<Component>()
  parts = parts_of(side, Fraction.from_int(1))
  for done, part in parts {
    invariant blanks is not :lacking or parts[..done].all(each => not each.item.has_blank())

    var weights = Pair.zero()
    if line is :top { weights.top = part.weight } else { weights.bottom = part.weight }
    components.push(Component { item: part.item, range: try part.item.range(blanks), weights })
  }

  prove every books: Books { line.is_made_of(components, side, books) } by {
    line.takes_parts(components, parts, side, books)
  }

  components
}

// Adds up the weights of each cell.
fn merged(components: [Component]) -> List<Component> {
  claim every books: Books { sums_in(result, books).equals(sums_in(components, books)) }
  claim have_ranges_of(result, components) and have_items_of(result, components)
  claim if are_consistent(parts_on(components, :top)) {
    have_distinct_cells(parts_on(result, :top))
  }

  var kept = List<Component>(), positions = Map<Cell, Size>()
  for done, component in components {
    invariant every books: Books {
      sums_in(kept, books).equals(sums_in(components[..done], books))
    }

    invariant have_ranges_of(kept, components[..done]) and have_items_of(kept, components[..done])
    invariant if are_consistent(parts_on(components, :top)) {
      every at, each in kept {
        if each.item is :cell(cell, _) { positions.get(cell) == at }
      }
    }

    spec before = kept
    if component.item is :cell(cell, _) {
      if positions.get(cell) is some(at) and kept[at].item == component.item {
        kept[at].weights = kept[at].weights.plus(component.weights)
        prove every books: Books {
          sums_in(kept, books).equals(sums_in(components[..done + 1], books))
        } by {
          adding_weights(before, at, kept[at], component, books)
          next_component(before, kept, components, done, books)
        }

        continue
      }

      positions[cell] = kept.size
    }

    kept.push(component)
    prove every books: Books {
      sums_in(kept, books).equals(sums_in(components[..done + 1], books))
    } by {
      next_component(before, kept, components, done, books)
    }
  }

  kept
}

type Extreme = least | greatest

// Returns the ratio for which that extreme of `top - ratio * bottom` is zero. Each turn takes the
// ratio at the corner that was found, which is Dinkelbach's method. No corner comes up twice before
// the end, and a few turns are usually enough.
fn last_ratio(components: [Component], extreme: Extreme) -> Fraction {
  proved require components.all(each => each.is_in_range())
  claim extreme.stops_at(components, result.value())
  claim if are_free(components) { can_balance(components, result.value()) }

  var ratio = Fraction.from_int(0)
  loop {
    corner = furthest_corner(components, ratio, extreme)
    next = corner.ratio()
    if next.compare(ratio) == 0 {
      proof corner.value().excess_compares(next.value(), ratio.value())
      prove corner.value().excess(ratio.value()).top == 0
      proof if are_free(components) { balances_there(components, corner.value(), ratio.value()) }
      return ratio
    }

    ratio = next
  }
}

// Returns the two sums at the corner where `top - ratio * bottom` is at that extreme.
fn furthest_corner(components: [Component], ratio: Fraction, extreme: Extreme) -> Pair {
  proved require components.all(each => each.is_in_range())
  claim extreme.is_reached_at(result.value(), components, ratio.value())
  claim if are_free(components) { can_come_to(components, result.value()) }

  var corner = Pair.zero()
  prove fit(components[..0], Books()) and sums_in(components[..0], Books()).equals(corner.value())
  for done, each in components {
    invariant extreme.is_reached_at(corner.value(), components[..done], ratio.value())

    // Some books have each figure so far at the end that was chosen for it.
    invariant if are_free(components) { can_come_to(components[..done], corner.value()) }

    goes_high = each.weights.is_over(ratio) == (extreme is :greatest)
    end = if goes_high { each.range.high } else { each.range.low }
    spec before = corner.value()
    corner = corner.plus(each.weights.times(end))
    proof extreme.takes_next(components, done, before, end.value(), corner.value(), ratio.value())
  }

  corner
}
