// Groups a run of `*` and `/`. The factors are divided by all the divisors at once. But a divisor
// that shares a cell with an earlier factor stays with it, so that `a / (a + b) * c` still has its
// division of two sums. That goes by the cells of one place, and never by how they were named.
part of check

data Product {
  factors: List<Expression> = [],
  quotients: List<Expression> = [],
  divisors: List<Expression> = [],
}

fn Product.multiply_by(edit self, take factor: Expression) {
  claim every books: Books {
    @true_value(books)
      == applied(:multiply, (old self).true_value(books), (old factor).true_value(books))
  } by {
    spec before = old self
    factor_joins(
      multiplied(before.factors, books),
      multiplied(before.quotients, books),
      multiplied(before.divisors, books),
      (old factor).true_value(books),
    )
  }

  claim every cell: Cell, figure: Frozen<Figure> {
    @shows(cell, figure) == ((old self).shows(cell, figure) or (old factor).shows(cell, figure))
  }

  @factors.push(factor)
}

fn Product.divide_by(edit self, take divisor: Expression) {
  claim every books: Books {
    @true_value(books)
      == applied(:divide, (old self).true_value(books), (old divisor).true_value(books))
  }

  claim every cell: Cell, figure: Frozen<Figure> {
    @shows(cell, figure) == ((old self).shows(cell, figure) or (old divisor).shows(cell, figure))
  }

  spec before = self
  spec bottom = divisor
  if last_to_share_a_cell(@factors, divisor) is some(at) {
    @quotients.push(:binary(:divide, @factors.remove(at), divisor))
    prove every books: Books {
      @true_value(books) == applied(:divide, before.true_value(books), bottom.true_value(books))
    } by {
      factor_comes_out(before.factors, at, @factors, books)
      quotient_joins(
        multiplied(@factors, books),
        multiplied(before.quotients, books),
        multiplied(@divisors, books),
        before.factors[at].true_value(books),
        bottom.true_value(books),
      )
    }
  } else {
    @divisors.push(divisor)
    prove every books: Books {
      @true_value(books) == applied(:divide, before.true_value(books), bottom.true_value(books))
    } by {
      divisor_joins(
        multiplied(@factors, books),
        multiplied(@quotients, books),
        multiplied(before.divisors, books),
        bottom.true_value(books),
      )
    }
  }
}

fn last_to_share_a_cell(factors: [Expression], divisor: Expression) -> Size? {
  cells = divisor.cells()
  factors.find_last_where(factor => {
    var is_shared = false
    factor.each_cell((cell, _) => if cells.has(cell) { is_shared = true })
    is_shared
  })
}

fn Product.into_expression(take self) -> Expression {
  claim every books: Books { result.true_value(books) == (old self).true_value(books) } by {
    spec whole = old self
    halves_multiply(whole.factors, whole.quotients, books)
    multiplying_folds(whole.factors + whole.quotients, books)
  }

  claim every cell: Cell, figure: Frozen<Figure> {
    result.shows(cell, figure) == (old self).shows(cell, figure)
  }

  Product { factors, quotients, divisors } = take self
  above = join(:multiply, factors + quotients)
  if divisors.is_empty() { above } else { :binary(:divide, above, join(:multiply, divisors)) }
}
