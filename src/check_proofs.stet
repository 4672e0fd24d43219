// Why filling in a check's figures keeps its meaning.
part of check

spec fn true_values(operands: [Expression], books: Books) -> [Ratio?] {
  operands.map(each => each.true_value(books))
}

spec fn show_figures_of(
  operands: [Expression],
  references: [Reference],
  filing: Filing,
  place: Place,
) -> Bool {
  every cell: Cell, figure: Frozen<Figure> {
    operands.any(each => each.shows(cell, figure))
      == calls_for(references, filing, place, cell, figure)
  }
}

spec fn are_filled_from(operands: [Expression], term: Term, filing: Filing, place: Place) -> Bool {
  show_figures_of(operands, term.mentions(), filing, place) and every books: Books {
    true_values(operands, books) == values_of(term, filing, place, books)
  }
}

spec fn are_filled_from_each(
  operands: [Expression],
  terms: [Term],
  filing: Filing,
  place: Place,
) -> Bool {
  show_figures_of(operands, terms.flat_map(term => term.mentions()), filing, place)
    and every books: Books {
      true_values(operands, books) == terms.flat_map(each => values_of(each, filing, place, books))
    }
}

spec fn factor_values(
  factors: [Factor],
  filing: Filing,
  place: Place,
  books: Books,
) -> [(Bool, Ratio?)] {
  factors.map(each => (each.is_divisor, folded(:add, values_of(each.term, filing, place, books))))
}

spec fn is_product_of(side: Expression, factors: [Factor], filing: Filing, place: Place) -> Bool {
  show_figures_of([side], factors.flat_map(each => each.term.mentions()), filing, place)
    and every books: Books {
      side.true_value(books) == worked_out(factor_values(factors, filing, place, books))
    }
}

spec fn Product.is_made_of(self, factors: [Factor], filing: Filing, place: Place) -> Bool {
  (every cell: Cell, figure: Frozen<Figure> {
    @shows(cell, figure)
      == calls_for(factors.flat_map(each => each.term.mentions()), filing, place, cell, figure)
  })
    and every books: Books {
      @true_value(books) == worked_out(factor_values(factors, filing, place, books))
    }
}

spec fn Product.shows(self, cell: Cell, figure: Frozen<Figure>) -> Bool {
  @factors.any(each => each.shows(cell, figure))
    or @quotients.any(each => each.shows(cell, figure))
    or @divisors.any(each => each.shows(cell, figure))
}

spec fn Product.true_value(self, books: Books) -> Ratio? {
  grouped(multiplied(@factors, books), multiplied(@quotients, books), multiplied(@divisors, books))
}

spec fn grouped(factors: Ratio?, quotients: Ratio?, divisors: Ratio?) -> Ratio? {
  applied(:divide, applied(:multiply, factors, quotients), divisors)
}

spec fn multiplied(operands: [Expression], books: Books) -> Ratio? {
  last = operands.last() else return Ratio { top: 1, bottom: 1 }
  applied(:multiply, multiplied(operands[..operands.size - 1], books), last.true_value(books))
}

proof fn factor_joins(factors: Ratio?, quotients: Ratio?, divisors: Ratio?, factor: Ratio?) {
  claim grouped(applied(:multiply, factors, factor), quotients, divisors)
    == applied(:multiply, grouped(factors, quotients, divisors), factor)
}

proof fn divisor_joins(factors: Ratio?, quotients: Ratio?, divisors: Ratio?, divisor: Ratio?) {
  claim grouped(factors, quotients, applied(:multiply, divisors, divisor))
    == applied(:divide, grouped(factors, quotients, divisors), divisor)
}

proof fn quotient_joins(
  others: Ratio?,
  quotients: Ratio?,
  divisors: Ratio?,
  top: Ratio?,
  bottom: Ratio?,
) {
  claim grouped(others, applied(:multiply, quotients, applied(:divide, top, bottom)), divisors)
    == applied(:divide, grouped(applied(:multiply, others, top), quotients, divisors), bottom)
}

proof fn halves_multiply(first: [Expression], rest: [Expression], books: Books) {
  claim multiplied(first + rest, books)
    == applied(:multiply, multiplied(first, books), multiplied(rest, books))

  if rest.last() is some(last) {
    middle = rest[..rest.size - 1]
    halves_multiply(first, middle, books)
    regroups(:multiply, multiplied(first, books), multiplied(middle, books), last.true_value(books))
  }
}

proof fn factor_comes_out(factors: [Expression], at: Size, others: [Expression], books: Books) {
  require at < factors.size, others == factors[..at] + factors[at + 1..]
  claim multiplied(factors, books)
    == applied(:multiply, multiplied(others, books), factors[at].true_value(books))

  halves_multiply(factors[..at + 1], factors[at + 1..], books)
  halves_multiply(factors[..at], factors[at + 1..], books)
  prove multiplied(factors[..at + 1], books)
    == applied(:multiply, multiplied(factors[..at], books), factors[at].true_value(books))
}

proof fn multiplying_folds(operands: [Expression], books: Books) {
  claim operands.is_empty()
    or folded(:multiply, true_values(operands, books)) == multiplied(operands, books)

  if operands.size > 1 { multiplying_folds(operands[..operands.size - 1], books) }
}

proof fn one_more_term(
  operands: [Expression],
  terms: [Term],
  more: [Expression],
  term: Term,
  filing: Filing,
  place: Place,
) {
  require are_filled_from_each(operands, terms, filing, place),
    are_filled_from(more, term, filing, place)
  claim are_filled_from_each(operands + more, terms + [term], filing, place)

  prove every books: Books {
    true_values(operands + more, books) == true_values(operands, books) + true_values(more, books)
  }
}

proof fn named_cells_have(reference: Reference, filing: Filing, place: Place) {
  claim every cell: Cell {
    named_cells(reference, filing, place).has(cell) == refers_to(reference, filing, place, cell)
  }
}

proof fn halves_fold(operator: Binary, first: [Expression], rest: [Expression]) {
  require first.size > 0, rest.size > 0, operator is not :divide
  claim every books: Books {
    folded(operator, true_values(first + rest, books)) == applied(
      operator,
      folded(operator, true_values(first, books)),
      folded(operator, true_values(rest, books)),
    )
  } by {
    prove true_values(first + rest, books) == true_values(first, books) + true_values(rest, books)
    folds_apart(operator, true_values(first, books), true_values(rest, books))
  }
}

proof fn folds_apart(operator: Binary, first: [Ratio?], rest: [Ratio?]) {
  require first.size > 0, rest.size > 0, operator is not :divide
  claim folded(operator, first + rest)
    == applied(operator, folded(operator, first), folded(operator, rest))

  middle = rest[..rest.size - 1]
  if rest.size > 1 {
    folds_apart(operator, first, middle)
    regroups(operator, folded(operator, first), folded(operator, middle), rest[rest.size - 1])
  }
}

proof fn regroups(operator: Binary, a: Ratio?, b: Ratio?, c: Ratio?) {
  require operator is not :divide
  claim applied(operator, applied(operator, a, b), c)
    == applied(operator, a, applied(operator, b, c))

  if a is some(x) and b is some(y) and c is some(z) {
    order_is_transitive(x, y, z)
    prove x.plus(y).plus(z) == x.plus(y.plus(z)) and x.times(y).times(z) == x.times(y.times(z))
  }
}

internal proof fn Check.keeps_to_the_filing(
  self,
  equation: Equation,
  filing: Filing,
  place: Place,
) {
  require @is_filled_as(equation, filing, place)
  claim equation.is_consistent()
  claim (equation.left.has_blank() or equation.right.has_blank()) == @reads_a_blank(filing, place)

  equation.left.shows_its_blanks()
  equation.right.shows_its_blanks()  // The other side goes the same way.
}
