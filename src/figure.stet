// What a bank reports in one cell, and the true amounts that could lie behind it.
import ./fraction { Fraction }
import ./problem { Problem }
import ./range { Range }
import ./ratio { Ratio, order_is_transitive }

// Positions in a filing's periods and tables, and in that table's rows and columns.
pub data Cell { period: Size, table: Size, row: Size, column: Size }

Cell is Ordered

pub type Step = Fraction where it.sign() > 0

// A figure that's `rounded(step)` was rounded to the nearest multiple of the step.
pub type Precision = exact | rounded(Step)

// Reads "exact", or a step such as 1000 or 0.01. It fails on any other text, since `Filing.add`
// would take a none for the table's precision.
pub fn Precision.parse(text: Str) -> Precision fails Problem {
  if text == "exact" { return :exact }
  step = Step.of(Fraction.parse(text)) catch _ { none }
  :rounded(step else fail Problem {
    message: "the precision \"{text}\" is neither \"exact\" nor a step such as 1000 or 0.01",
  })
}

// A blank has no amount, but has the precision that an amount there would have.
pub data Figure { amount: Fraction?, precision: Precision }

// Whether `truth` could have been reported as `value`. A tie may have been rounded either way.
internal spec fn Precision.could_round(self, truth: Ratio, value: Ratio) -> Bool {
  match self {
    :exact => truth.equals(value)
    :rounded(step) => {
      half = Ratio { top: step.value().top, bottom: 2 * step.value().bottom }
      value.plus(half.negated()).at_most(truth) and truth.at_most(value.plus(half))
    }
  }
}

internal fn Precision.range_around(self, value: Fraction) -> Range {
  claim every truth: Ratio { result.holds(truth) == @could_round(truth, value.value()) }

  :rounded(step) = self else return Range.exactly(value)
  half = step.halved()
  range = Range { low: value.plus(half.negated()), high: value.plus(half) }
  spec low = value.value().plus(half.value().negated())
  spec high = value.value().plus(half.value())
  prove every truth: Ratio {
    range.holds(truth) == (low.at_most(truth) and truth.at_most(high))
  } by {
    order_is_transitive(range.low.value(), low, truth)
    order_is_transitive(low, range.low.value(), truth)
    order_is_transitive(truth, high, range.high.value())  // The high end goes the same way,
    order_is_transitive(truth, range.high.value(), high)  // in both directions.
  }

  range
}
