// Collects like terms, so that `t - (a + b + t - t)` becomes `t - a - b`. Arithmetic on ranges
// takes each mention of a cell for a different number, and would allow for its rounding again each
// time.
part collect_proofs

import ./expression { Binary, Books, Expression, Unary }
import ./figure { Cell }
import ./fraction { Fraction }
import ./ratio {
  Ratio, equality_is_transitive, inverses_are_equal, products_are_equal, sums_are_equal,
}

// One term of a sum. The item is a cell, a number or something that isn't a sum, such as a ratio.
pub data Part { weight: Fraction, item: Expression }

// Adds the expression's cells to `seen`. It stops and returns false at one that's already there.
pub fn has_only_new_cells(side: Expression, edit seen: Set<Cell>) -> Bool {
  claim result
    == (side.reads_no_cell_twice()
      and every cell: Cell { not (side.reads(cell) and (old seen).has(cell)) })
  claim if result {
    every cell: Cell { seen.has(cell) == ((old seen).has(cell) or side.reads(cell)) }
  }

  match side {
    :number(_) => true
    :cell(cell, _) => {
      if seen.has(cell) { return false }
      seen.add(cell)
      true
    }
    :unary(_, operand) => has_only_new_cells(operand, edit seen)
    :binary(_, left, right) =>
      has_only_new_cells(left, edit seen) and has_only_new_cells(right, edit seen)
  }
}

// Like `has_only_new_cells`, but a cell may repeat within one division of a sum by a sum.
pub fn is_new_outside_quotients(side: Expression, edit seen: Set<Cell>) -> Bool {
  claim result
    == (side.repeats_only_in_quotients()
      and every cell: Cell { not (side.reads(cell) and (old seen).has(cell)) })
  claim if result {
    every cell: Cell { seen.has(cell) == ((old seen).has(cell) or side.reads(cell)) }
  }

  match side {
    :unary(_, operand) => is_new_outside_quotients(operand, edit seen)
    :binary(_, left, right) if not divides_sums(side) =>
      is_new_outside_quotients(left, edit seen) and is_new_outside_quotients(right, edit seen)
    else => {
      cells = side.cells()
      if seen.has_any(cells) { return false }
      seen.add_all(cells)
      true
    }
  }
}

// Whether it divides one sum by another, and reads a cell twice in doing so.
pub fn is_tied_quotient(side: Expression) -> Bool {
  claim result == (side.is_quotient() and not side.reads_no_cell_twice())

  if not divides_sums(side) { return false }
  var seen = Set<Cell>()
  not has_only_new_cells(side, edit seen)
}

fn divides_sums(side: Expression) -> Bool {
  claim result == side.is_quotient()

  side is :binary(:divide, top, bottom) and is_sum(top) and is_sum(bottom)
}

pub fn is_sum(side: Expression) -> Bool {
  claim result == side.is_sum()

  match side {
    :number(_) | :cell(_, _) => true
    :unary(:negate, operand) => is_sum(operand)
    :binary(:add, left, right) => is_sum(left) and is_sum(right)
    :binary(_, left, right) => as_multiple(side) is not none and is_sum(left) and is_sum(right)
    else => false
  }
}

// Returns an expression of the same value, in which no sum has a cell twice. A cell that cancels
// out stays, times zero, so that a blank there is still noticed.
pub fn collected(side: Expression) -> Expression {
  claim every books: Books { result.is_like(side, books) }
  claim result.has_blank() == side.has_blank()
  claim side.divides() or not result.divides()
  claim if side.is_sum() and side.is_consistent() { result.reads_no_cell_twice() }

  parts = parts_of(side, Fraction.from_int(1))
  kept = merged(parts)
  sum = sum_of(kept)
  prove every books: Books { sum.is_like(side, books) } by {
    round_trip(side, parts, kept, sum, books)
  }

  sum
}

// Writes `weight` times the expression as a sum.
pub fn parts_of(side: Expression, weight: Fraction) -> List<Part> {
  claim every books: Books { adds_up(result, weight.value(), side, books) }
  claim result.any(part => part.item.has_blank()) == side.has_blank()
  claim side.divides() or result.all(part => not part.item.divides())
  claim if side.is_sum() { result.all(part => is_leaf_of(part.item, side)) }

  if side is :unary(:negate, operand) { return parts_of(operand, weight.negated()) }

  if side is :binary(:add, left, right) {
    (first, rest) = (parts_of(left, weight), parts_of(right, weight))
    prove every books: Books { adds_up(first + rest, weight.value(), side, books) } by {
      joined_parts(first, rest, weight.value(), left, right, books)
    }

    return first + rest
  }

  if as_multiple(side) is some((factor, operand)) {
    parts = parts_of(operand, weight.times(factor))
    prove every books: Books { adds_up(parts, weight.value(), side, books) } by {
      scaled_parts(parts, weight.value(), factor.value(), operand, side, books)
    }

    return parts
  }

  [Part { weight: copy weight, item: with_operands_collected(side) }]
}

fn with_operands_collected(side: Expression) -> Expression {
  claim every books: Books { result.is_like(side, books) }
  claim result.has_blank() == side.has_blank()
  claim side.divides() or not result.divides()

  if constant(side) is some(number) { return :number(number) }
  match side {
    :number(_) | :cell(_, _) => side
    :unary(operator, operand) => :unary(operator, collected(operand))
    :binary(operator, left, right) => {
      (first, second) = (collected(left), collected(right))
      prove every books: Books {
        Expression.binary(operator, first, second).is_like(side, books)
      } by {
        like_binary(operator, first, left, second, right, books)
      }

      :binary(operator, first, second)
    }
  }
}

// If the expression multiplies or divides an operand by a constant, returns the factor and that
// operand.
fn as_multiple(side: Expression) -> (Fraction, read Expression)? {
  claim if result is some((_, operand)) {
    operand.has_blank() == side.has_blank() and (side.divides() or not operand.divides())
  }

  claim if result is some((factor, operand)) {
    every books: Books { is_multiple(side, factor.value(), operand, books) }
  }

  claim if side.is_sum() and side is :binary(:multiply | :divide, left, right) {
    result is some((_, operand)) and (operand == left or operand == right)
  }

  :binary(operator, left, right) = side else return none
  if operator is :multiply and constant(left) is some(factor) {
    prove every books: Books { is_multiple(side, factor.value(), right, books) } by {
      product_is_multiple(left, factor.value(), right, books)
    }

    return (factor, right)
  }

  if operator is :multiply and constant(right) is some(factor) { return (factor, left) }

  if operator is :divide
      and constant(right) is some(divisor)
      and divisor.inverse() is some(factor) {
    prove every books: Books { is_multiple(side, factor.value(), left, books) } by {
      quotient_is_multiple(left, right, divisor.value(), factor.value(), books)
    }

    return (factor, left)
  }

  none
}

// Returns none if the expression reads a cell, or divides by zero.
fn constant(side: Expression) -> Fraction? {
  claim if result is some(number) {
    not side.has_blank() and every books: Books { side.comes_to(number.value(), books) }
  }

  claim if side.constant() is some(value) {
    result is some(number) and number.value().top.sign() == value.top.sign()
  }

  match side {
    :number(number) => number
    :cell(_, _) => none
    :unary(operator, operand) => unary_constant(operator, try constant(operand))
    :binary(operator, left, right) => {
      x = try constant(left)
      y = try constant(right)
      number = try binary_constant(operator, x, y)
      prove every books: Books { side.comes_to(number.value(), books) } by {
        operator.carries_values(left, x.value(), right, y.value(), number.value(), books)
      }

      number
    }
  }
}

fn unary_constant(operator: Unary, x: Fraction) -> Fraction {
  claim result.value() == operator.true_value(x.value())

  if operator is :negate or x.sign() < 0 { x.negated() } else { x }
}

fn binary_constant(operator: Binary, x: Fraction, y: Fraction) -> Fraction? {
  claim (result is none) == (operator.true_value(x.value(), y.value()) is none)
  claim if result is some(number) { operator.gives(x.value(), y.value(), number.value()) }

  match operator {
    :add => x.plus(y)
    :multiply => x.times(y)
    :divide => x.times(try y.inverse())
    :lesser => x.lesser(y)
    :greater => x.greater(y)
  }
}

// Adds up the weights of each cell.
fn merged(parts: [Part]) -> List<Part> {
  claim every books: Books { total(result, books).equals(total(parts, books)) }
  claim has_items_of(result, parts) and has_items_of(parts, result)
  claim if are_consistent(parts) { have_distinct_cells(result) }

  var kept = List<Part>(), positions = Map<Cell, Size>()
  for done, part in parts {
    invariant every books: Books { total(kept, books).equals(total(parts[..done], books)) }
    invariant has_items_of(kept, parts[..done]) and has_items_of(parts[..done], kept)

    invariant if are_consistent(parts) {
      every at, each in kept {
        if cell_of(each.item) is some(cell) { positions.get(cell) == at }
      }
    }

    spec before = kept
    if part.item is :cell(cell, _) {
      if positions.get(cell) is some(at) and kept[at].item == part.item {
        kept[at].weight = kept[at].weight.plus(part.weight)
        prove every books: Books { total(kept, books).equals(total(parts[..done + 1], books)) } by {
          adding_weight(before, at, kept[at], part, books)
        }

        continue
      }

      positions[cell] = kept.size
    }

    kept.push(part)
    prove every books: Books { total(kept, books).equals(total(parts[..done + 1], books)) } by {
      next_part(before, kept, parts, done, books)
    }
  }

  kept
}

// The tree is balanced, so that a sum of any length is shallow enough to walk by recursion.
fn sum_of(parts: [Part]) -> Expression {
  claim every books: Books { is_sum_of(result, parts, books) }
  claim result.has_blank() == parts.any(part => part.item.has_blank())
  claim result.divides() == parts.any(part => part.item.divides())
  claim every cell: Cell {
    result.reads(cell) == parts.any(part => part.item.reads(cell))
  }

  claim if are_distinct_leaves(parts) { result.reads_no_cell_twice() }

  if parts.size <= 1 { return parts[0].expression() }
  half = parts.size / 2
  (left, right) = (sum_of(parts[..half]), sum_of(parts[half..]))
  prove every books: Books { is_sum_of(:binary(:add, left, right), parts, books) } by {
    joined_sums(left, parts[..half], right, parts[half..], books)
  }

  :binary(:add, left, right)
}

fn Part.expression(self) -> Expression {
  claim every books: Books { is_sum_of(result, [self], books) }
  claim result.has_blank() == @item.has_blank() and result.divides() == @item.divides()
  claim every cell: Cell { result.reads(cell) == @item.reads(cell) }
  claim result.reads_no_cell_twice() == @item.reads_no_cell_twice()

  if @weight.compare(Fraction.from_int(1)) == 0 { return @item }
  if @weight.compare(Fraction.from_int(-1)) == 0 { return :unary(:negate, @item) }
  :binary(:multiply, :number(@weight), @item)
}
