// Limits the search for corrections. It counts work and not time, so it stops at the same point on
// each run.
import ./expression { Expression }
import ./figure { Figure }
import ./fraction { Fraction }

// A step is about the work of looking up one cell.
pub const usual_steps = 300_000_000

// The steps that it takes to do each of these for one cell.
pub table Work | steps: Int {
  look_up      | 1
  calculate    | 6
  judge        | 20
  store        | 40
}

pub type Budget { steps_left: Int, weight: Int = 1 }
pub type OutOfSteps {}

pub fn Budget.new(steps: Int) -> Budget { Budget { steps_left: steps } }

// Work that doesn't fit isn't charged, since it won't be done.
pub fn Budget.spend(edit self, work: Work, cells: Int = 1) {
  steps = work.steps * cells * @weight
  if steps > @steps_left { fail OutOfSteps {} }
  @steps_left -= steps
}

pub fn Budget.add(edit self, steps: Int) { @steps_left += steps }

// Multiplying takes time that grows with the square of a number's length. So once the search has
// met one of hundreds of digits, each step counts for more.
fn Budget.allow_for(edit self, number: Fraction) {
  @weight = max(@weight, (1 + number.bit_length() / 1024).pow(2))
}

pub fn Budget.allow_for_figure(edit self, figure: Figure) {
  if figure.amount is some(amount) { @allow_for(amount) }
  if figure.precision is :rounded(step) { @allow_for(step) }
}

pub fn Budget.allow_for_side(edit self, side: Expression) {
  match side {
    :number(number) => @allow_for(number)
    :cell(_, figure) => @allow_for_figure(figure)
    :unary(_, operand) => @allow_for_side(operand)
    :binary(_, left, right) => {
      @allow_for_side(left)
      @allow_for_side(right)
    }
  }
}
