import ./fraction { Fraction }
import ./helpers { Division, Entry, Recipe, Small, cell_a, equation_of, number }

fn curve_of(figures: [Text], formula: Text) -> Curve? {
  gap_curves(equation_of(figures, formula), Set.of([cell_a])).swap_remove(cell_a)
}

test "the rest of a sum becomes one constant" {
  curve = curve_of(["1", "2", "3", "4", "5"], "sum(T[*,x]) = 20")
  some(:binary(:add, :figure, :constant(rest))) = curve else panic("it wasn't folded")
  expect (rest.low.text(), rest.high.text()) == ("-8", "-4")
}

test "a blank cell has a curve, unless another blank leaves the check lacking data" {
  expect curve_of(["", "2"], "#a = #b") is not none
  expect curve_of(["", ""], "#a = #b") is none
  expect curve_of(["", ""], "#a + #b = #a") is none
}

test "a curve gives the gap that the whole equation would have" (
  entries: [Entry; 4],
  recipe: Recipe,
  blanks: Blanks,
  amount: Small,
) {
  expect_same_gap(entries.map(entry => entry.text()), recipe.text(), blanks, amount)
}

test "so does the curve of a sum divided by a sum" (
  entries: [Entry; 3],
  division: Division,
  blanks: Blanks,
  amount: Small,
) {
  figures = entries.map(entry => entry.text()) + ["1"]
  expect_same_gap(figures, "{division.text()} = 1", blanks, amount)
}

fn expect_same_gap(reported: [Text], formula: Text, blanks: Blanks, amount: Int) {
  var figures = copy reported
  curves = gap_curves(equation_of(figures, formula, blanks), Set.of([cell_a]))
  if not formula.contains("#a") {
    expect curves.is_empty()
    return
  }

  figures[0] = "{amount}~2"
  changed = equation_of(figures, formula, blanks)
  figure = Range { low: Fraction.from_int(amount - 1), high: Fraction.from_int(amount + 1) }
  gap = if curves.get(cell_a) is some(curve) { curve.range_at(figure) } else { none }
  if changed.difference().range(blanks) is some(whole) {
    range = gap else panic("the curve lacks data")
    expect range.low.compare(whole.low) == 0
    expect range.high.compare(whole.high) == 0
  } else {
    expect gap is none
  }

  // `outcome` takes a shortcut where it can, and the search has to agree with that too.
  zero = Range.exactly(Fraction.from_int(0))
  expect gap.map(range => changed.comparison.could_hold(range, zero)) == match changed.outcome() {
    :passed => some(true)
    :failed => some(false)
    :lacking_data => none
  }
}
