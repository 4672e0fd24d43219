// Searches for a few figures that are all off by the same amount, as when a wrong figure was copied
// or its totals followed it.
//
// It grows a change one cell at a time. Each smaller part has to break a passing check, and the
// whole mustn't, so the next cell only has to be looked for in one of the checks that are broken so
// far.
import ./balance { Push }
import ./change { Amounts }
import ./figure { Cell }
import ./fraction { Fraction }
import ./grid { round }
import ./trial { Trial }

pub type CellCount = Int where 2 <= it <= 4

// To clear a failure, by moving `count` figures by its gap.
data Goal { failure: Size, amount: Fraction, count: CellCount }

pub fn try_same_amount(edit trial: Trial, count: CellCount) {
  for failure in trial.promising_failures() {
    if trial.equation(failure).comparison is not :equal { continue }
    amount = trial.gap(failure)?.absolute() else continue
    var amounts = Amounts()
    grow(edit trial, Goal { failure, amount, count }, edit amounts, [failure])
  }
}

// `unmet` has the checks that are left to mend: the passing ones that `amounts` breaks, and the
// goal's failure unless that's cleared. `amounts` ends as it began.
fn grow(edit trial: Trial, goal: Goal, edit amounts: Amounts, unmet: [Size]) {
  is_last = amounts.size + 1 == goal.count
  narrowest = unmet.min_by(at => trial.breadth(at)) else panic("a check is unmet")
  for push in trial.pushes(narrowest, amounts) {
    cell = push.cell
    if amounts.has(cell) or (amounts.size > 0 and amounts.key_at(0).period != cell.period) {
      continue
    }

    readers = trial.readers.of(cell)
    trial.budget.spend(:look_up, readers.size)
    untouched = unmet.filter(at => not readers.has(at))
    if is_last and not untouched.is_empty() { continue }

    amounts[cell] = moved(edit trial, push, goal.amount) else continue
    if is_last {
      finish(edit trial, goal, amounts)
    } else {
      still_unmet = untouched + readers.filter(
        at => (at == goal.failure or trial.was(at) is :passed)
          and trial.outcome(at, amounts) is not :passed
      )
      if still_unmet.any(at => at != goal.failure) {
        grow(edit trial, goal, edit amounts, still_unmet)
      }
    }

    amounts.swap_remove(cell)
  }
}

// Returns none for a blank, or if the amount is too small to change the figure.
fn moved(edit trial: Trial, push: Push, amount: Fraction) -> Fraction? {
  figure = trial.figure(push.cell)
  reported = try figure.amount
  distance = round(amount, figure.precision)
  if distance.sign() == 0 { return none }
  if push.is_upward { reported.plus(distance) } else { reported.minus(distance) }
}

fn finish(edit trial: Trial, goal: Goal, amounts: Amounts) {
  clears = trial.cleared_by(amounts)
  if clears.has(goal.failure)
      and trial.is_harmless(amounts)
      and belong_together(edit trial, amounts) {
    trial.keep(:move_each(goal.amount), amounts, clears)
  }
}

// Whether each smaller part of the change, made alone, would break a passing check.
fn belong_together(edit trial: Trial, amounts: Amounts) -> Bool {
  for chosen in 1..(1 << amounts.size) - 1 {
    var part = Amounts()
    for at in 0..amounts.size {
      if ((chosen >> at) & 1) == 1 { part[amounts.key_at(at)] = amounts.value_at(at) }
    }

    readers = trial.readers_of(part)
    if readers.all(at => trial.was(at) is not :passed or trial.outcome(at, part) is :passed) {
      return false
    }
  }

  true
}
