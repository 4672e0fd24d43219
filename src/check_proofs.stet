// Why filling in a check's figures keeps its meaning.
part of check

spec fn true_values(operands: [Expression], books: Books) -> [Ratio?] {
  operands.map(each => each.true_value(books))
}

spec fn show_figures_of(
  operands: [Expression],
  references: [Reference],
  filing: Filing,
  place: Place,
) -> Bool {
  every cell: Cell, figure: Frozen<Figure> {
    operands.any(each => each.shows(cell, figure))
      == calls_for(references, filing, place, cell, figure)
  }
}

spec fn are_filled_from(operands: [Expression], term: Term, filing: Filing, place: Place) -> Bool {
  show_figures_of(operands, term.mentions(), filing, place) and every books: Books {
    true_values(operands, books) == values_of(term, filing, place, books)
  }
}

spec fn are_filled_from_each(
  operands: [Expression],
  terms: [Term],
  filing: Filing,
  place: Place,
) -> Bool {
  show_figures_of(operands, terms.flat_map(term => term.mentions()), filing, place)
    and every books: Books {
      true_values(operands, books) == terms.flat_map(each => values_of(each, filing, place, books))
    }
}

proof fn one_more_term(
  operands: [Expression],
  terms: [Term],
  more: [Expression],
  term: Term,
  filing: Filing,
  place: Place,
) {
  require are_filled_from_each(operands, terms, filing, place),
    are_filled_from(more, term, filing, place)
  claim are_filled_from_each(operands + more, terms + [term], filing, place)

  prove every books: Books {
    true_values(operands + more, books) == true_values(operands, books) + true_values(more, books)
  }
}

proof fn named_cells_have(reference: Reference, filing: Filing, place: Place) {
  claim every cell: Cell {
    named_cells(reference, filing, place).has(cell) == refers_to(reference, filing, place, cell)
  }
}

proof fn halves_fold(operator: Binary, first: [Expression], rest: [Expression]) {
  require first.size > 0, rest.size > 0, operator is not :divide or rest.size == 1
  claim every books: Books {
    folded(operator, true_values(first + rest, books)) == applied(
      operator,
      folded(operator, true_values(first, books)),
      folded(operator, true_values(rest, books)),
    )
  } by {
    prove true_values(first + rest, books) == true_values(first, books) + true_values(rest, books)
    folds_apart(operator, true_values(first, books), true_values(rest, books))
  }
}

proof fn folds_apart(operator: Binary, first: [Ratio?], rest: [Ratio?]) {
  require first.size > 0, rest.size > 0, operator is not :divide or rest.size == 1
  claim folded(operator, first + rest)
    == applied(operator, folded(operator, first), folded(operator, rest))

  middle = rest[..rest.size - 1]
  if rest.size > 1 {
    folds_apart(operator, first, middle)
    regroups(operator, folded(operator, first), folded(operator, middle), rest[rest.size - 1])
  }
}

proof fn regroups(operator: Binary, a: Ratio?, b: Ratio?, c: Ratio?) {
  require operator is not :divide
  claim applied(operator, applied(operator, a, b), c)
    == applied(operator, a, applied(operator, b, c))

  if a is some(x) and b is some(y) and c is some(z) {
    order_is_transitive(x, y, z)
    order_is_transitive(x, z, y)
    order_is_transitive(y, x, z)
    prove x.plus(y).plus(z) == x.plus(y.plus(z)) and x.times(y).times(z) == x.times(y.times(z))
  }
}

internal proof fn Check.keeps_to_the_filing(
  self,
  equation: Equation,
  filing: Filing,
  place: Place,
) {
  require @is_filled_as(equation, filing, place)
  claim equation.is_consistent()
  claim (equation.left.has_blank() or equation.right.has_blank()) == @reads_a_blank(filing, place)

  equation.left.shows_its_blanks()
  equation.right.shows_its_blanks()  // The other side goes the same way.
}
