type End = Int where -4 <= it <= 4

fn between(a: Int, b: Int) -> Range {
  Range { low: Fraction.from_int(min(a, b)), high: Fraction.from_int(max(a, b)) }
}

fn Range.ends(self) -> Text { "{@low.text()} to {@high.text()}" }

// Tries every pair of whole numbers in the two ranges.
fn extremes(a: End, b: End, c: End, d: End, operation: fn(Int, Int) -> Int) -> Text {
  var answers = List<Int>()
  for x in min(a, b)..=max(a, b) {
    for y in min(c, d)..=max(c, d) { answers.push(operation(x, y)) }
  }

  answers.sort()
  "{answers[0]} to {answers[answers.size - 1]}"
}

test "a result is no wider than the answers that it has to hold" (a: End, b: End, c: End, d: End) {
  left = between(a, b)
  right = between(c, d)
  expect left.plus(right).ends() == extremes(a, b, c, d, (x, y) => x + y)
  expect left.times(right).ends() == extremes(a, b, c, d, (x, y) => x * y)
  expect left.lesser(right).ends() == extremes(a, b, c, d, (x, y) => min(x, y))
  expect left.greater(right).ends() == extremes(a, b, c, d, (x, y) => max(x, y))
  expect left.negated().ends() == extremes(a, b, c, d, (x, _) => -x)
  expect left.absolute().ends() == extremes(a, b, c, d, (x, _) => x.abs())
}

test "only a range that's clear of zero has an inverse" {
  expect between(2, 4).inverse()?.ends() == "0.25 to 0.5"
  expect between(-4, -2).inverse()?.ends() == "-0.5 to -0.25"
  expect each(between(-1, 1), between(0, 1), between(-1, 0), between(0, 0)).inverse() is none
}
