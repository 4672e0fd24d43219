// Why collecting terms doesn't change what an expression comes to.
part of collect

spec fn Part.worth(self, books: Books) -> Ratio { @weight.value().times(@item.worth(books)) }

pub spec fn total(parts: [Part], books: Books) -> Ratio {
  last = parts.last() else return Ratio.zero()
  total(parts[..parts.size - 1], books).plus(last.worth(books))
}

spec fn all_fit(parts: [Part], books: Books) -> Bool { parts.all(part => part.item.fits(books)) }

spec fn has_items_of(parts: [Part], others: [Part]) -> Bool {
  others.all(other => parts.any(part => part.item == other.item))
}

// Whether the parts come to `weight` times the side.
pub spec fn adds_up(parts: [Part], weight: Ratio, side: Expression, books: Books) -> Bool {
  all_fit(parts, books) == side.fits(books)
    and (not side.fits(books) or total(parts, books).equals(weight.times(side.worth(books))))
}

spec fn is_sum_of(sum: Expression, parts: [Part], books: Books) -> Bool {
  all_fit(parts, books) == sum.fits(books)
    and (not sum.fits(books) or sum.worth(books).equals(total(parts, books)))
}

spec fn is_multiple(side: Expression, factor: Ratio, operand: Expression, books: Books) -> Bool {
  side.fits(books) == operand.fits(books)
    and (not side.fits(books) or side.worth(books).equals(factor.times(operand.worth(books))))
}

pub spec fn is_leaf_of(item: Expression, side: Expression) -> Bool {
  item is :number(_) or (item is :cell(cell, figure) and side.shows(cell, figure))
}

spec fn cell_of(item: Expression) -> Cell? {
  if item is :cell(cell, _) { cell } else { none }
}

pub spec fn are_consistent(parts: [Part]) -> Bool {
  every a in parts, b in parts {
    cell_of(a.item) is none or cell_of(a.item) != cell_of(b.item) or a.item == b.item
  }
}

pub spec fn have_distinct_cells(parts: [Part]) -> Bool {
  every i, a in parts {
    every j, b in parts {
      cell_of(a.item) is none or cell_of(a.item) != cell_of(b.item) or i == j
    }
  }
}

spec fn are_distinct_leaves(parts: [Part]) -> Bool {
  parts.all(part => part.item is :number(_) | :cell(_, _)) and have_distinct_cells(parts)
}

pub proof fn total_of_joined(first: [Part], rest: [Part], books: Books) {
  claim total(first + rest, books) == total(first, books).plus(total(rest, books))

  if rest.last() is some(last) {
    middle = rest[..rest.size - 1]
    total_of_joined(first, middle, books)
    adding_regroups(total(first, books), total(middle, books), last.worth(books))
  }
}

proof fn adding_regroups(a: Ratio, b: Ratio, c: Ratio) {
  claim a.plus(b).plus(c) == a.plus(b.plus(c))
  claim a.plus(b).plus(c) == a.plus(c).plus(b)
}

proof fn multiplying_distributes(a: Ratio, b: Ratio, c: Ratio) {
  claim a.times(b).plus(a.times(c)).equals(a.times(b.plus(c)))
  claim b.plus(c).times(a).equals(b.times(a).plus(c.times(a)))
}

proof fn joined_parts(
  first: [Part],
  rest: [Part],
  weight: Ratio,
  left: Expression,
  right: Expression,
  books: Books,
) {
  require adds_up(first, weight, left, books), adds_up(rest, weight, right, books)
  claim adds_up(first + rest, weight, :binary(:add, left, right), books)

  (x, y) = (left.worth(books), right.worth(books))
  total_of_joined(first, rest, books)
  sums_are_equal(total(first, books), weight.times(x), total(rest, books), weight.times(y))
  multiplying_distributes(weight, x, y)
  equality_is_transitive(
    total(first + rest, books),
    weight.times(x).plus(weight.times(y)),
    weight.times(x.plus(y)),
  )
}

proof fn scaled_parts(
  parts: [Part],
  weight: Ratio,
  factor: Ratio,
  operand: Expression,
  side: Expression,
  books: Books,
) {
  require adds_up(parts, weight.times(factor), operand, books),
    is_multiple(side, factor, operand, books)
  claim adds_up(parts, weight, side, books)

  multiple = factor.times(operand.worth(books))
  products_are_equal(weight, weight, multiple, side.worth(books))
}

proof fn product_is_multiple(number: Expression, factor: Ratio, operand: Expression, books: Books) {
  require number.comes_to(factor, books)
  claim is_multiple(:binary(:multiply, number, operand), factor, operand, books)
  claim is_multiple(:binary(:multiply, operand, number), factor, operand, books)
}

proof fn quotient_is_multiple(
  operand: Expression,
  number: Expression,
  divisor: Ratio,
  factor: Ratio,
  books: Books,
) {
  require number.comes_to(divisor, books), divisor.inverse() == some(factor)
  claim is_multiple(:binary(:divide, operand, number), factor, operand, books)
}

proof fn like_binary(
  operator: Binary,
  a: Expression,
  b: Expression,
  c: Expression,
  d: Expression,
  books: Books,
) {
  require a.is_like(b, books), c.is_like(d, books)
  claim Expression.binary(operator, a, c).is_like(:binary(operator, b, d), books)

  if a.fits(books) and c.fits(books) {
    operator.keeps_equal(a.worth(books), b.worth(books), c.worth(books), d.worth(books))
  }
}

// Adding to an item's weight is as good as listing the item again.
pub proof fn adding_weight(parts: [Part], at: Size, heavier: Part, extra: Part, books: Books) {
  require at < parts.size, heavier.item == parts[at].item, extra.item == heavier.item
  require heavier.weight.value().equals(parts[at].weight.value().plus(extra.weight.value()))
  claim total(parts.with_item_at(at, heavier), books)
    .equals(total(parts, books).plus(extra.worth(books)))

  (first, part, rest) = (parts[..at], parts[at], parts[at + 1..])
  total_of_joined(first + [part], rest, books)
  total_of_joined(first + [heavier], rest, books)
  weights_add(
    total(first, books),
    part.weight.value(),
    extra.weight.value(),
    heavier.weight.value(),
    heavier.item.worth(books),
    total(rest, books),
  )
}

proof fn weights_add(first: Ratio, a: Ratio, b: Ratio, both: Ratio, x: Ratio, rest: Ratio) {
  require both.equals(a.plus(b))
  claim first
    .plus(both.times(x))
    .plus(rest)
    .equals(first.plus(a.times(x)).plus(rest).plus(b.times(x)))

  apart = a.times(x).plus(b.times(x))
  sums_are_equal(first, first, both.times(x), apart)
  sums_are_equal(first.plus(both.times(x)), first.plus(apart), rest, rest)
  adding_regroups(first, a.times(x), b.times(x))
  adding_regroups(first.plus(a.times(x)), b.times(x), rest)
}

proof fn next_part(before: [Part], after: [Part], parts: [Part], done: Size, books: Books) {
  require done < parts.size, total(before, books).equals(total(parts[..done], books))
  require total(after, books).equals(total(before, books).plus(parts[done].worth(books)))
  claim total(after, books).equals(total(parts[..done + 1], books))

  worth = parts[done].worth(books)
  sums_are_equal(total(before, books), total(parts[..done], books), worth, worth)
}

proof fn joined_sums(
  left: Expression,
  first: [Part],
  right: Expression,
  rest: [Part],
  books: Books,
) {
  require is_sum_of(left, first, books), is_sum_of(right, rest, books)
  claim is_sum_of(:binary(:add, left, right), first + rest, books)

  total_of_joined(first, rest, books)
  sums_are_equal(left.worth(books), total(first, books), right.worth(books), total(rest, books))
}

proof fn round_trip(side: Expression, parts: [Part], kept: [Part], sum: Expression, books: Books) {
  require adds_up(parts, Ratio { top: 1, bottom: 1 }, side, books), is_sum_of(sum, kept, books)
  require total(kept, books).equals(total(parts, books)),
    has_items_of(kept, parts),
    has_items_of(parts, kept)
  claim sum.is_like(side, books)
}
