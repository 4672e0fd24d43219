// The usual ways to mistype a figure. An amount that undoes one is a likelier cure than any other.
import ./figure { Figure }
import ./fraction { Fraction }
import ./grid { round }

pub table Slip   | hint: Str {
  wrong_sign     | "its sign may be wrong"
  wrong_scale    | "it may be in the wrong units"
  swapped_digits | "two digits may be swapped"
}

pub data Guess { slip: Slip, amount: Fraction }

const scales = [10, 100, 1000, 1_000_000]

// Returns the amounts that might have been meant.
pub fn guesses(figure: Figure) -> List<Guess> {
  reported = figure.amount else return []
  var found: List<Guess> = [Guess { slip: :wrong_sign, amount: reported.negated() }]
  for scale in scales {
    larger = Fraction.from_int(scale)
    for factor in [larger, larger.inverse() else panic("no scale is zero")] {
      amount = round(reported.times(factor), figure.precision)
      if amount.sign() != 0 { found.push(Guess { slip: :wrong_scale, amount }) }
    }
  }

  found + swaps(reported).map(amount => Guess { slip: :swapped_digits, amount })
}

// Returns the amounts that differ from this one by a swap of two neighbouring digits.
fn swaps(reported: Fraction) -> List<Fraction> {
  text = reported.text()
  sign = if reported.sign() < 0 { "-" } else { "" }
  (whole, decimals) = text.trim_prefix("-").cut('.')

  // A swap may have moved a zero to either end, where it isn't written.
  digits = "0{whole}{decimals else ""}0"
  point = whole.size + 1

  var amounts = List<Fraction>()
  for at in 1..digits.size {
    (first, second) = (digits[at - 1], digits[at])
    if first == second { continue }

    swapped = "{digits[..at - 1]}{Char(second)}{Char(first)}{digits[at + 1..]}"
    amount = Fraction.parse("{sign}{swapped[..point]}.{swapped[point..]}") catch _ {
      continue  // It has too many digits to read.
    }

    amounts.push(amount)
  }

  amounts
}

// Returns the slip that would have turned `meant` into the figure.
pub fn Slip.between(figure: Figure, meant: Fraction) -> Slip? {
  guesses(figure).first_where(each => each.amount.compare(meant) == 0)?.slip
}
