import ./figure { Precision }
import ./helpers { amount_of, number }

fn slip_of(reported: Str, meant: Str, precision: Str = "1") -> Slip? {
  figure = Figure { amount: amount_of(reported), precision: Precision.parse(precision) }

  Slip.between(figure, number(meant))
}

test "each kind of slip is recognized" {
  expect slip_of("-425", "425") == :wrong_sign
  expect slip_of("425", each("4250", "425000")) == :wrong_scale
  expect slip_of("-1234567", "-1235") == :wrong_scale
  expect slip_of("12.5", "0.125", "exact") == :wrong_scale
  expect slip_of("-4250", each("-2450", "-4520", "-4205")) == :swapped_digits
}

test "other differences aren't slips" {
  expect slip_of("425", each("524", "426", "0", "-452")) is none
  expect slip_of("", "10") is none
}

test "a swap is recognized across the point, and where it moved a zero to one end" {
  expect slip_of("1234.50", "1234.05", each("0.01", "exact")) == :swapped_digits
  expect slip_of("13.24", "12.34", "0.01") == :swapped_digits
  expect slip_of("-015", "-105") == :swapped_digits
}

type Digit = Int where 0 <= it <= 9
type Point = Int where 1 <= it <= 4
type Pair = Int where 0 <= it <= 3

fn written(is_negative: Bool, digits: [Digit], point: Point) -> Text {
  text = digits.map(digit => "{digit}").join("")
  "{if is_negative { "-" } else { "" }}{text[..point]}.{text[point..]}"
}

test "swapping any two neighbouring digits is a slip" (
  is_negative: Bool,
  digits: [Digit; 5],
  point: Point,
  pair: Pair,
) {
  if digits[pair] == digits[pair + 1] { return }
  var typed = digits
  typed.swap(pair, pair + 1)
  (reported, meant) = (written(is_negative, typed, point), written(is_negative, digits, point))
  expect slip_of(reported, meant, "0.0001") is not none
}
