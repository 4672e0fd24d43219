// Why the ratios at two corners are the ends of a quotient's range.
part of quotient

spec fn Pair.on(self, line: Line) -> Fraction {
  if line is :top { @top } else { @bottom }
}

spec fn Component.part(self, line: Line) -> Part { Part { weight: @weights.on(line), item: @item } }

spec fn parts_on(components: [Component], line: Line) -> [Part] {
  components.map(each => each.part(line))
}

// What the two sums come to.
spec data Sums { top: Ratio, bottom: Ratio }

spec fn Pair.value(self) -> Sums { Sums { top: @top.value(), bottom: @bottom.value() } }

spec fn Sums.equals(self, other: Sums) -> Bool {
  @top.equals(other.top) and @bottom.equals(other.bottom)
}

spec fn Sums.with_amount(self, weights: Pair, x: Ratio) -> Sums {
  Sums {
    top: @top.plus(weights.top.value().times(x)),
    bottom: @bottom.plus(weights.bottom.value().times(x)),
  }
}

// This is `top - ratio * bottom`.
spec fn Sums.excess(self, ratio: Ratio) -> Ratio { @top.plus(ratio.negated().times(@bottom)) }

spec fn sums_in(components: [Component], books: Books) -> Sums {
  claim result.top == total(parts_on(components, :top), books)
  claim result.bottom == total(parts_on(components, :bottom), books)

  last = components.last() else return Sums { top: Ratio.zero(), bottom: Ratio.zero() }
  sums_in(components[..components.size - 1], books)
    .with_amount(last.weights, last.item.worth(books))
}

spec fn fit(components: [Component], books: Books) -> Bool {
  components.all(each => each.item.fits(books))
}

// Whether the components are those of the two sums.
spec fn stand_for(
  components: [Component],
  top: Expression,
  bottom: Expression,
  books: Books,
) -> Bool {
  fit(components, books) == (top.fits(books) and bottom.fits(books))
    and (not fit(components, books) or sums_in(components, books)
      .equals(Sums { top: top.worth(books), bottom: bottom.worth(books) }))
}

// Whether its range holds every amount that it could have.
spec fn Component.is_in_range(self) -> Bool {
  @range.is_ordered()
    and (every books: Books { not @item.fits(books) or @range.holds(@item.worth(books)) })
}

// Whether it's a number or a cell, and could have any amount in its range.
spec fn Component.is_free(self) -> Bool {
  @item is :number(_) | :cell(_, _) and @item.fills(@range)
}

// Whether each can take any amount in its range, whatever the others take.
spec fn are_free(components: [Component]) -> Bool {
  components.all(each => each.is_free()) and have_distinct_cells(parts_on(components, :top))
}

spec fn can_come_to(components: [Component], sums: Sums) -> Bool {
  any books: Books {
    fit(components, books) and sums_in(components, books).equals(sums)
  }
}

spec fn Extreme.allows(self, x: Ratio, limit: Ratio) -> Bool {
  if self is :greatest { x.at_most(limit) } else { limit.at_most(x) }
}

// Whether no books take `top - ratio * bottom` further in this direction than the corner does.
spec fn Extreme.is_reached_at(self, corner: Sums, components: [Component], ratio: Ratio) -> Bool {
  every books: Books {
    not fit(components, books)
      or @allows(sums_in(components, books).excess(ratio), corner.excess(ratio))
  }
}

// Whether no books take `top - ratio * bottom` past zero in this direction.
spec fn Extreme.stops_at(self, components: [Component], ratio: Ratio) -> Bool {
  every books: Books {
    not fit(components, books) or @allows(sums_in(components, books).excess(ratio), Ratio.zero())
  }
}

spec fn balances(components: [Component], ratio: Ratio, books: Books) -> Bool {
  fit(components, books) and sums_in(components, books).excess(ratio).top == 0
}

spec fn can_balance(components: [Component], ratio: Ratio) -> Bool {
  any books: Books { balances(components, ratio, books) }
}

// Arithmetic.

proof fn excesses_are_equal(a: Sums, b: Sums, x: Ratio, y: Ratio) {
  require a.equals(b), x.equals(y)
  claim a.excess(x).equals(b.excess(y))
}

proof fn amounts_are_equal(a: Sums, b: Sums, weights: Pair, x: Ratio, y: Ratio) {
  require a.equals(b), x.equals(y)
  claim a.with_amount(weights, x).equals(b.with_amount(weights, y))

  (above, below) = (weights.top.value(), weights.bottom.value())
  sums_are_equal(a.top, b.top, above.times(x), above.times(y))

  // The bottom goes the same way.
  sums_are_equal(a.bottom, b.bottom, below.times(x), below.times(y))
}

proof fn Sums.equality_carries(self, b: Sums, c: Sums) {
  require @equals(b), b.equals(c)
  claim @equals(c)
}

proof fn excess_adds(sums: Sums, weights: Pair, x: Ratio, ratio: Ratio) {
  claim sums.with_amount(weights, x)
    .excess(ratio)
    .equals(sums.excess(ratio).plus(x.times(weights.value().excess(ratio))))

  (above, below) = (weights.top.value(), weights.bottom.value())
  (lost, more_lost) = (ratio.negated().times(sums.bottom), ratio.negated().times(below.times(x)))
  subtracting_distributes(sums.bottom, below.times(x), ratio)
  excess_scales(above, below, x, ratio)
  four_regroup(
    sums.top,
    above.times(x),
    lost,
    more_lost,
    ratio.negated().times(sums.bottom.plus(below.times(x))),
    x.times(weights.value().excess(ratio)),
  )
}

proof fn subtracting_distributes(a: Ratio, b: Ratio, ratio: Ratio) {
  claim ratio.negated()
    .times(a.plus(b))
    .equals(ratio.negated().times(a).plus(ratio.negated().times(b)))
}

proof fn excess_scales(top: Ratio, bottom: Ratio, x: Ratio, ratio: Ratio) {
  claim x.times(Sums { top, bottom }.excess(ratio))
    .equals(top.times(x).plus(ratio.negated().times(bottom.times(x))))

  factor_cancels(
    top.times(x).plus(ratio.negated().times(bottom.times(x))),
    x.times(Sums { top, bottom }.excess(ratio)),
    x.bottom,
  )
}

proof fn four_regroup(a: Ratio, b: Ratio, c: Ratio, d: Ratio, c_and_d: Ratio, b_and_d: Ratio) {
  require c_and_d.equals(c.plus(d)), b_and_d.equals(b.plus(d))
  claim a.plus(b).plus(c_and_d).equals(a.plus(c).plus(b_and_d))

  equality_is_transitive(
    a.plus(b).plus(c_and_d),
    a.plus(b).plus(c.plus(d)),
    a.plus(c).plus(b_and_d),
  )
}

// The excess has the sign of the quotient minus the ratio, or the opposite if the bottom is
// negative.
proof fn Sums.excess_compares(self, quotient: Ratio, ratio: Ratio) {
  require Binary.divide.true_value(@top, @bottom) == some(quotient)
  claim if @bottom.top > 0 {
    (@excess(ratio).top <= 0) == quotient.at_most(ratio)
      and (@excess(ratio).top >= 0) == ratio.at_most(quotient)
  } else {
    (@excess(ratio).top >= 0) == quotient.at_most(ratio)
      and (@excess(ratio).top <= 0) == ratio.at_most(quotient)
  }
}

// No books go further than the corner.

proof fn Extreme.takes_next(
  self,
  components: [Component],
  done: Size,
  corner: Sums,
  end: Ratio,
  next: Sums,
  ratio: Ratio,
) {
  require done < components.size

  spec each = components[done]

  require each.is_in_range(), next.equals(corner.with_amount(each.weights, end))
  require end
    == if (each.weights.value().excess(ratio).top >= 0) == (self is :greatest) {
      each.range.high.value()
    } else {
      each.range.low.value()
    }

  require @is_reached_at(corner, components[..done], ratio)

  claim @is_reached_at(next, components[..done + 1], ratio)
  claim if are_free(components) and can_come_to(components[..done], corner) {
    can_come_to(components[..done + 1], next)
  }

  prove every books: Books {
    if fit(components[..done + 1], books) {
      @allows(sums_in(components[..done + 1], books).excess(ratio), next.excess(ratio))
    }
  } by {
    @goes_on(
      sums_in(components[..done], books),
      corner,
      next,
      each.weights,
      each.item.worth(books),
      end,
      ratio,
    )
  }

  if are_free(components) and can_come_to(components[..done], corner) {
    fewer_are_free(components, done + 1)
    last_is_free(components[..done + 1], corner, end, next)
  }
}

proof fn Extreme.goes_on(
  self,
  sums: Sums,
  corner: Sums,
  next: Sums,
  weights: Pair,
  x: Ratio,
  end: Ratio,
  ratio: Ratio,
) {
  require @allows(sums.excess(ratio), corner.excess(ratio)),
    next.equals(corner.with_amount(weights, end))
  require if (weights.value().excess(ratio).top >= 0) == (self is :greatest) {
    x.at_most(end)
  } else {
    end.at_most(x)
  }

  claim @allows(sums.with_amount(weights, x).excess(ratio), next.excess(ratio))

  slope = weights.value().excess(ratio)
  (here, there) = (sums.excess(ratio), corner.excess(ratio))
  scaling_orders(x, end, slope)
  scaling_orders(end, x, slope)
  adding_keeps_order(here, there, x.times(slope), end.times(slope))
  adding_keeps_order(there, here, end.times(slope), x.times(slope))
  excess_adds(sums, weights, x, ratio)
  excess_adds(corner, weights, end, ratio)
  excesses_are_equal(next, corner.with_amount(weights, end), ratio, ratio)
  equality_is_transitive(
    next.excess(ratio),
    corner.with_amount(weights, end).excess(ratio),
    there.plus(end.times(slope)),
  )
  @keeps_equal(
    sums.with_amount(weights, x).excess(ratio),
    here.plus(x.times(slope)),
    next.excess(ratio),
    there.plus(end.times(slope)),
  )
}

proof fn Extreme.keeps_equal(self, a: Ratio, b: Ratio, c: Ratio, d: Ratio) {
  require a.equals(b), c.equals(d)
  claim @allows(a, c) == @allows(b, d)
}

// Books can be found for any amounts in the ranges.

proof fn ignore_other_cells(components: [Component], books: Books, cell: Cell, x: Ratio) {
  require components.all(each => each.is_free() and not each.item.reads(cell))
  claim fit(components, books.with_entry(cell, x)) == fit(components, books)
  claim sums_in(components, books.with_entry(cell, x)) == sums_in(components, books)

  if components.size > 0 {
    ignore_other_cells(components[..components.size - 1], books, cell, x)
  }
}

proof fn last_is_free(components: [Component], sums: Sums, x: Ratio, next: Sums) {
  require components.size > 0, are_free(components)

  spec last = components[components.size - 1]
  spec earlier = components[..components.size - 1]

  require can_come_to(earlier, sums),
    last.range.holds(x),
    next.equals(sums.with_amount(last.weights, x))

  claim can_come_to(components, next)

  prove every books: Books, own: Books {
    if fit(earlier, books) and sums_in(earlier, books).equals(sums) and last.item.comes_to(x, own) {
      can_come_to(components, next)
    }
  } by {
    books_extend(components, books, own, sums, x, next)
  }
}

proof fn books_extend(
  components: [Component],
  books: Books,
  own: Books,
  sums: Sums,
  x: Ratio,
  next: Sums,
) {
  require components.size > 0, are_free(components)

  spec last = components[components.size - 1]
  spec earlier = components[..components.size - 1]

  require fit(earlier, books),
    sums_in(earlier, books).equals(sums),
    last.item.comes_to(x, own),
    next.equals(sums.with_amount(last.weights, x))

  claim can_come_to(components, next)

  amount = last.item.worth(own)
  both = if last.item is :cell(cell, _) { books.with_entry(cell, amount) } else { books }
  if last.item is :cell(cell, _) {
    prove every at, each in earlier { not each.item.reads(cell) } by {
      prove parts_on(components, :top)[at].item == each.item
        and parts_on(components, :top)[components.size - 1].item == last.item
    }

    ignore_other_cells(earlier, books, cell, amount)
  }

  prove last.item.fits(both) and last.item.worth(both) == amount
  prove fit(components, both)
  prove sums_in(components, both) == sums_in(earlier, books).with_amount(last.weights, amount)
  amounts_are_equal(sums_in(earlier, books), sums, last.weights, amount, x)
  sums_in(components, both).equality_carries(sums.with_amount(last.weights, x), next)
}

proof fn fewer_are_free(components: [Component], count: Int) {
  require are_free(components), 0 <= count <= components.size
  claim are_free(components[..count])
}

// A weighted average of two things.
spec data Blend { first: Int, second: Int } where first >= 0 and second >= 0 and first + second > 0

spec fn Blend.of_two(self, x: Ratio, y: Ratio) -> Ratio {
  Ratio {
    top: @first * x.top * y.bottom + @second * y.top * x.bottom,
    bottom: (@first + @second) * x.bottom * y.bottom,
  }
}

spec fn Blend.of_sums(self, a: Sums, b: Sums) -> Sums {
  Sums { top: @of_two(a.top, b.top), bottom: @of_two(a.bottom, b.bottom) }
}

proof fn Blend.keeps_order(self, x: Ratio, y: Ratio, limit: Ratio) {
  claim if x.at_most(limit) and y.at_most(limit) { @of_two(x, y).at_most(limit) }
  claim if limit.at_most(x) and limit.at_most(y) { limit.at_most(@of_two(x, y)) }

  if x.at_most(limit) and y.at_most(limit) {
    // The other three products go the same way.
    mul_monotonic(x.top * limit.bottom, limit.top * x.bottom, @first * y.bottom)
  }
}

proof fn Blend.is_linear(self, a: Ratio, b: Ratio, weight: Ratio, x: Ratio, y: Ratio) {
  claim @of_two(a.plus(weight.times(x)), b.plus(weight.times(y)))
    .equals(@of_two(a, b).plus(weight.times(@of_two(x, y))))

  (u, v) = (weight.times(x), weight.times(y))
  @adds(a, b, u, v)
  @scales(weight, x, y)
  sums_are_equal(@of_two(a, b), @of_two(a, b), @of_two(u, v), weight.times(@of_two(x, y)))
  equality_is_transitive(
    @of_two(a.plus(u), b.plus(v)),
    @of_two(a, b).plus(@of_two(u, v)),
    @of_two(a, b).plus(weight.times(@of_two(x, y))),
  )
}

proof fn Blend.adds(self, a: Ratio, b: Ratio, x: Ratio, y: Ratio) {
  claim @of_two(a.plus(x), b.plus(y)).equals(@of_two(a, b).plus(@of_two(x, y)))

  factor_cancels(@of_two(a, b).plus(@of_two(x, y)), @of_two(a.plus(x), b.plus(y)), @first + @second)
}

proof fn Blend.scales(self, weight: Ratio, x: Ratio, y: Ratio) {
  claim @of_two(weight.times(x), weight.times(y)).equals(weight.times(@of_two(x, y)))

  factor_cancels(
    @of_two(weight.times(x), weight.times(y)),
    weight.times(@of_two(x, y)),
    weight.bottom,
  )
}

proof fn Blend.of_excesses(self, a: Sums, b: Sums, ratio: Ratio) {
  claim @of_sums(a, b).excess(ratio).equals(@of_two(a.excess(ratio), b.excess(ratio)))

  @is_linear(a.top, b.top, ratio.negated(), a.bottom, b.bottom)
}

proof fn Blend.is_reached(self, components: [Component], a: Books, b: Books) {
  require are_free(components),
    components.all(each => each.is_in_range()),
    fit(components, a),
    fit(components, b)
  claim can_come_to(components, @of_sums(sums_in(components, a), sums_in(components, b)))

  if components.last() is some(last) {
    earlier = components[..components.size - 1]
    (first, second) = (sums_in(earlier, a), sums_in(earlier, b))
    (x, y) = (last.item.worth(a), last.item.worth(b))
    fewer_are_free(components, components.size - 1)
    @is_reached(earlier, a, b)
    prove last.range.holds(x) and last.range.holds(y)
    @keeps_order(x, y, last.range.low.value())
    @keeps_order(x, y, last.range.high.value())
    @is_linear(first.top, second.top, last.weights.top.value(), x, y)
    @is_linear(first.bottom, second.bottom, last.weights.bottom.value(), x, y)
    last_is_free(
      components,
      @of_sums(first, second),
      @of_two(x, y),
      @of_sums(sums_in(components, a), sums_in(components, b)),
    )
  }
}

// Between books with too much on top and books with too little, there are some that balance.
proof fn balance_lies_between(components: [Component], over: Books, under: Books, ratio: Ratio) {
  spec first = sums_in(components, over)
  spec second = sums_in(components, under)

  require are_free(components),
    components.all(each => each.is_in_range()),
    fit(components, over),
    fit(components, under)
  require first.excess(ratio).top >= 0, second.excess(ratio).top <= 0

  claim can_balance(components, ratio)

  (x, y) = (first.excess(ratio), second.excess(ratio))
  if x.top > 0 {
    blend = cancelling(x, y)
    blend.is_reached(components, over, under)
    blend.of_excesses(first, second, ratio)
    prove blend.of_sums(first, second).excess(ratio).top == 0
    balances_there(components, blend.of_sums(first, second), ratio)
  }
}

spec fn cancelling(x: Ratio, y: Ratio) -> Blend {
  require x.top > 0, y.top <= 0
  claim result.of_two(x, y).top == 0

  Blend { first: -y.top * x.bottom, second: x.top * y.bottom }
}

proof fn balances_there(components: [Component], sums: Sums, ratio: Ratio) {
  require can_come_to(components, sums), sums.excess(ratio).top == 0
  claim can_balance(components, ratio)

  prove every books: Books {
    if sums_in(components, books).equals(sums) { sums_in(components, books).excess(ratio).top == 0 }
  } by {
    excesses_are_equal(sums_in(components, books), sums, ratio, ratio)
  }
}

// Listing the components doesn't change what the sums come to.

spec fn Component.is_from(self, part: Part, line: Line) -> Bool {
  @part(line) == part and @weights.on(line.other()).value().top == 0
}

spec fn Line.other(self) -> Line {
  if self is :top { :bottom } else { :top }
}

// Whether the components come to the side on this line, and to nothing on the other.
spec fn Line.is_made_of(self, components: [Component], side: Expression, books: Books) -> Bool {
  fit(components, books) == side.fits(books)
    and total(parts_on(components, @other()), books).top == 0
    and (not side.fits(books) or total(parts_on(components, self), books).equals(side.worth(books)))
}

proof fn Line.takes_parts(
  self,
  components: [Component],
  parts: [Part],
  side: Expression,
  books: Books,
) {
  require components.size == parts.size,
    every at, each in components { each.is_from(parts[at], self) }
  require adds_up(parts, Ratio { top: 1, bottom: 1 }, side, books)
  claim @is_made_of(components, side, books)

  prove parts_on(components, self) == parts

  weightless(parts_on(components, @other()), books)
}

proof fn weightless(parts: [Part], books: Books) {
  require parts.all(part => part.weight.value().top == 0)
  claim total(parts, books).top == 0

  if parts.size > 0 { weightless(parts[..parts.size - 1], books) }
}

spec fn have_items_of(components: [Component], others: [Component]) -> Bool {
  others.all(other => components.any(each => each.item == other.item))
}

spec fn have_ranges_of(components: [Component], others: [Component]) -> Bool {
  components.all(each => others.any(other => each.item == other.item and each.range == other.range))
}

proof fn adding_weights(
  components: [Component],
  at: Size,
  heavier: Component,
  extra: Component,
  books: Books,
) {
  require at < components.size, heavier.item == components[at].item, extra.item == heavier.item
  require heavier.weights.top.value()
    .equals(components[at].weights.top.value().plus(extra.weights.top.value()))
  require heavier.weights.bottom.value()
    .equals(components[at].weights.bottom.value().plus(extra.weights.bottom.value()))
  claim sums_in(components.with_item_at(at, heavier), books)
    .equals(sums_in(components, books).with_amount(extra.weights, extra.item.worth(books)))

  prove parts_on(components.with_item_at(at, heavier), :top)
    == parts_on(components, :top).with_item_at(at, heavier.part(:top))
  prove parts_on(components.with_item_at(at, heavier), :bottom)
    == parts_on(components, :bottom).with_item_at(at, heavier.part(:bottom))

  adding_weight(parts_on(components, :top), at, heavier.part(:top), extra.part(:top), books)
  adding_weight(
    parts_on(components, :bottom),
    at,
    heavier.part(:bottom),
    extra.part(:bottom),
    books,
  )
}

proof fn next_component(
  before: [Component],
  after: [Component],
  components: [Component],
  done: Size,
  books: Books,
) {
  require done < components.size, sums_in(before, books).equals(sums_in(components[..done], books))

  spec weights = components[done].weights
  spec worth = components[done].item.worth(books)

  require sums_in(after, books).equals(sums_in(before, books).with_amount(weights, worth))

  claim sums_in(after, books).equals(sums_in(components[..done + 1], books))

  amounts_are_equal(
    sums_in(before, books),
    sums_in(components[..done], books),
    weights,
    worth,
    worth,
  )
  sums_in(after, books).equality_carries(
    sums_in(before, books).with_amount(weights, worth),
    sums_in(components[..done + 1], books),
  )
}

proof fn joined_lines(
  above: [Component],
  top: Expression,
  below: [Component],
  bottom: Expression,
  kept: [Component],
  books: Books,
) {
  require Line.top.is_made_of(above, top, books), Line.bottom.is_made_of(below, bottom, books)
  require sums_in(kept, books).equals(sums_in(above + below, books)),
    have_ranges_of(kept, above + below),
    have_items_of(kept, above + below)
  claim stand_for(kept, top, bottom, books)

  prove fit(kept, books) == fit(above + below, books)
  prove fit(above + below, books) == (fit(above, books) and fit(below, books))
  prove parts_on(above + below, :top) == parts_on(above, :top) + parts_on(below, :top)
  prove parts_on(above + below, :bottom) == parts_on(above, :bottom) + parts_on(below, :bottom)

  total_of_joined(parts_on(above, :top), parts_on(below, :top), books)
  total_of_joined(parts_on(above, :bottom), parts_on(below, :bottom), books)
  if fit(kept, books) {
    adding_nothing(
      total(parts_on(above, :top), books),
      total(parts_on(below, :top), books),
      top.worth(books),
    )
    adding_nothing(
      total(parts_on(below, :bottom), books),
      total(parts_on(above, :bottom), books),
      bottom.worth(books),
    )
    sums_in(kept, books).equality_carries(sums_in(above + below, books), Sums {
      top: top.worth(books),
      bottom: bottom.worth(books),
    })
  }
}

proof fn adding_nothing(x: Ratio, nothing: Ratio, y: Ratio) {
  require nothing.top == 0, x.equals(y)
  claim x.plus(nothing).equals(y) and nothing.plus(x).equals(y)
}

proof fn lines_agree(above: [Component], top: Expression, below: [Component], bottom: Expression) {
  spec whole = Expression.binary(:divide, top, bottom)

  require above.all(each => is_leaf_of(each.item, top)),
    below.all(each => is_leaf_of(each.item, bottom)),
    whole.is_consistent()

  claim are_consistent(parts_on(above + below, :top))
}

// From the components back to the division.

spec data Division {
  top: Expression,
  bottom: Expression,
  components: [Component],
  is_positive: Bool,
}

spec fn Division.whole(self) -> Expression { :binary(:divide, @top, @bottom) }

// Whether the components give the division's value, and its bottom has the sign that it says.
spec fn Division.is_sound_in(self, books: Books) -> Bool {
  sums = sums_in(@components, books)
  fit(@components, books) == @whole().reports(books)
    and (not fit(@components, books)
      or (sums.bottom.top.sign() == (if @is_positive { 1 } else { -1 })
        and Binary.divide.true_value(sums.top, sums.bottom) is some(quotient)
        and @whole().comes_to(quotient, books)))
}

proof fn Division.keeps_its_sign(self, sum: Expression, divisor: Range, books: Books) {
  require @top.is_sum(),
    @bottom.is_sum(),
    stand_for(@components, @top, @bottom, books),
    sum.is_like(@bottom, books)
  require not sum.fits(books) or divisor.holds(sum.worth(books))
  require if @is_positive { divisor.low.value().top > 0 } else { divisor.high.value().top < 0 }
  claim @is_sound_in(books)

  @top.sum_has_a_value(books)
  @bottom.sum_has_a_value(books)  // So has the other sum.
  if fit(@components, books) {
    sums = sums_in(@components, books)
    prove sum.worth(books).top.sign() == (if @is_positive { 1 } else { -1 })
    prove @bottom.worth(books).top.sign() == sum.worth(books).top.sign()
    prove sums.bottom.top.sign() == @bottom.worth(books).top.sign()
    if Binary.divide.true_value(sums.top, sums.bottom) is some(quotient) {
      Binary.divide.carries_values(@top, sums.top, @bottom, sums.bottom, quotient, books)
    }
  }
}

proof fn Division.compares(self, ratio: Ratio, books: Books) {
  spec excess = sums_in(@components, books).excess(ratio).top
  spec value = @whole().worth(books)

  require @is_sound_in(books), fit(@components, books)

  claim (if @is_positive { excess <= 0 } else { excess >= 0 }) == value.at_most(ratio)
  claim (if @is_positive { excess >= 0 } else { excess <= 0 }) == ratio.at_most(value)

  sums = sums_in(@components, books)
  if Binary.divide.true_value(sums.top, sums.bottom) is some(quotient) {
    sums.excess_compares(quotient, ratio)
    order_is_kept(value, quotient, ratio, ratio)
    order_is_kept(ratio, ratio, value, quotient)
  }
}

proof fn Division.stays_between(self, first: Ratio, last: Ratio, books: Books) {
  require @is_sound_in(books), @whole().reports(books)
  require Extreme.least.stops_at(@components, first), Extreme.greatest.stops_at(@components, last)
  claim @whole().fits(books) and is_between(first, @whole().worth(books), last)

  @compares(first, books)
  @compares(last, books)
}

proof fn between_is_held(range: Range, first: Ratio, z: Ratio, last: Ratio) {
  require range.low.value() == first.lesser(last), range.high.value() == first.greater(last)
  claim range.holds(z) == is_between(first, z, last)
}

proof fn Division.reaches(self, first: Ratio, z: Ratio, last: Ratio) {
  require every books: Books { @is_sound_in(books) }
  require are_free(@components), @components.all(each => each.is_in_range())
  require can_balance(@components, first),
    can_balance(@components, last),
    first.lesser(last).at_most(z),
    z.at_most(first.greater(last))
  claim @whole().can_be(z)

  (low, high) = (first.lesser(last), first.greater(last))
  prove every a: Books, b: Books {
    if balances(@components, low, a) and balances(@components, high, b) {
      can_balance(@components, z)
    }
  } by {
    @passes_through(low, a, z, high, b)
  }

  prove every books: Books {
    if balances(@components, z, books) { @whole().comes_to(z, books) }
  } by {
    @compares(z, books)
  }
}

proof fn Division.passes_through(self, low: Ratio, a: Books, z: Ratio, high: Ratio, b: Books) {
  require @is_sound_in(a),
    @is_sound_in(b),
    are_free(@components),
    @components.all(each => each.is_in_range())
  require balances(@components, low, a),
    balances(@components, high, b),
    low.at_most(z),
    z.at_most(high)
  claim can_balance(@components, z)

  @compares(low, a)
  @compares(z, a)
  order_is_transitive(@whole().worth(a), low, z)
  @compares(high, b)
  @compares(z, b)
  order_is_transitive(z, high, @whole().worth(b))

  // A negative bottom swaps which books have too much on top.
  if @is_positive {
    balance_lies_between(@components, b, a, z)
  } else {
    balance_lies_between(@components, a, b, z)
  }
}
