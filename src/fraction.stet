// Exact numbers of any size. The checks never round, so they add no error of their own.
import big { Integer }
import ./problem { Problem }
import ./ratio { Ratio }

// A Fraction isn't kept in lowest terms, so compare two with `compare` and not with `==`.
pub type Fraction { top: Integer, bottom: Integer }
  claim @bottom.value() > 0

internal spec fn Fraction.value(self) -> Ratio {
  Ratio { top: @top.value(), bottom: @bottom.value() }
}

internal fn Fraction.whole(take n: Integer) -> Fraction {
  claim result.value() == Ratio { top: (old n).value(), bottom: 1 }

  Fraction { top: n, bottom: Integer.from_int(1) }
}

pub fn Fraction.from_int(n: Int) -> Fraction {
  claim result.value() == Ratio { top: n, bottom: 1 }

  Fraction.whole(Integer.from_int(n))
}

// Reads a plain decimal, such as 1200 or -0.25. It fails on any other text, since `Filing.add`
// would take a none for a blank.
pub fn Fraction.parse(text: Str) -> Fraction fails Problem {
  claim if succeeds { result.is_read_from(text) }

  read_decimal(text)
    else fail Problem { message: "the value \"{text}\" isn't a plain decimal such as -1200.50" }
}

internal spec fn Fraction.is_read_from(self, text: Str) -> Bool { read_decimal(text) == some(self) }

fn read_decimal(text: Str) -> Fraction? {
  (whole, after_point) = text.cut('.')
  places = after_point else ""
  last_digit = try whole.bytes.last()
  if not last_digit.is_digit() or after_point == "" { return none }

  top = try Integer.parse_decimal("{whole}{places}")
  Fraction { top, bottom: Integer.from_int(10).pow(places.size) }
}

pub fn Fraction.sign(self) -> Int {
  claim result == @value().top.sign()

  @top.sign()
}

// Returns -1, 0 or 1, as this is less than, equal to or greater than `other`.
pub fn Fraction.compare(self, other: Fraction) -> Int {
  claim (result <= 0) == @value().at_most(other.value())
  claim (result >= 0) == other.value().at_most(@value())

  @top.mul(other.bottom).compare(other.top.mul(@bottom))
}

pub fn Fraction.lesser(self, other: Fraction) -> Fraction {
  claim result.value() == @value().lesser(other.value())

  if @compare(other) <= 0 { self } else { other }
}

pub fn Fraction.greater(self, other: Fraction) -> Fraction {
  claim result.value() == @value().greater(other.value())

  if @compare(other) <= 0 { other } else { self }
}

pub fn Fraction.negated(self) -> Fraction {
  claim result.value() == @value().negated()

  Fraction { top: @top.neg(), bottom: @bottom }
}

internal fn Fraction.absolute(self) -> Fraction { Fraction { top: @top.abs(), bottom: @bottom } }

pub fn Fraction.plus(self, other: Fraction) -> Fraction {
  claim result.value().equals(@value().plus(other.value()))

  // Of two decimals' denominators, one divides the other. Keeping the larger stops a long sum's
  // denominator from growing with every term.
  if @bottom == other.bottom {
    return Fraction { top: @top.add(other.top), bottom: copy @bottom }
  }

  if exact_quotient(@bottom, other.bottom) is some(factor) {
    return Fraction { top: @top.add(other.top.mul(factor)), bottom: copy @bottom }
  }

  if exact_quotient(other.bottom, @bottom) is some(factor) {
    return Fraction { top: @top.mul(factor).add(other.top), bottom: other.bottom }
  }

  top = @top.mul(other.bottom).add(other.top.mul(@bottom))
  Fraction { top, bottom: @bottom.mul(other.bottom) }
}

fn exact_quotient(dividend: Integer, divisor: Integer) -> Integer? {
  claim if result is some(quotient) { quotient.value() * divisor.value() == dividend.value() }

  division = try dividend.div_rem_floor(divisor)
  if division.remainder.is_zero() { division.quotient } else { none }
}

pub fn Fraction.minus(self, other: Fraction) -> Fraction { @plus(other.negated()) }

pub fn Fraction.times(self, other: Fraction) -> Fraction {
  claim result.value() == @value().times(other.value())

  Fraction { top: @top.mul(other.top), bottom: @bottom.mul(other.bottom) }
}

internal fn Fraction.halved(self) -> Fraction {
  claim result.value() == Ratio { top: @value().top, bottom: 2 * @value().bottom }

  Fraction { top: @top, bottom: @bottom.mul_int(2) }
}

// Returns one divided by this number, or none if it's zero.
pub fn Fraction.inverse(self) -> Fraction? {
  claim (result is none) == (@value().top == 0)
  claim if result is some(inverse) { @value().inverse() == some(inverse.value()) }

  if @sign() > 0 { return Fraction { top: @bottom, bottom: @top } }
  if @sign() < 0 { return Fraction { top: @bottom.neg(), bottom: @top.neg() } }
  none
}

internal fn Fraction.floor(self) -> Integer {
  division = @top.div_rem_floor(@bottom) else panic("the denominator is positive")
  division.quotient
}

// Returns a float that's within a few parts in 10^16, or none if the number is too long for that to
// be quick. Unless it's zero, its size is between 2^-63 and 2^63.
internal fn Fraction.estimate(self) -> F64? { F64(try @top.to_int()) / F64(try @bottom.to_int()) }

// The bits in its numerator and denominator together.
internal fn Fraction.bit_length(self) -> Int {
  @top.magnitude.bit_length() + @bottom.magnitude.bit_length()
}

// The fewest significant digits that are shown of a number whose decimals never end.
const shown_digits = 12

// Writes a plain decimal. It's exact unless its decimals never end, as a third's don't.
pub fn Fraction.text(self) -> Text {
  if @exact_text() is some(text) { return text }

  leading_zeros = max(@bottom.decimal().size - @top.abs().decimal().size, 0)
  shown_places = shown_digits + leading_zeros
  units = @top.mul(power_of_ten(shown_places)).div_rounded(@bottom, :half_even)
    else panic("the denominator is positive")
  decimal_text(units, shown_places)
}

fn Fraction.exact_text(self) -> Text? {
  // If the decimals end at all, they do so within as many places as the denominator has bits.
  places = @bottom.magnitude.bit_length()
  decimal_text(try exact_quotient(@top.mul(power_of_ten(places)), @bottom), places)
}

// Returns how many decimals it has, as 2 for 2.75 and 0 for 200, or none if they never end.
internal fn Fraction.decimals(self) -> Size? {
  text = try @exact_text()
  (text.cut('.').1 else "").size
}

fn power_of_ten(exponent: Size) -> Integer { Integer.from_int(10).pow(exponent) }

fn decimal_text(units: Integer, places: Size) -> Text {
  digits = units.abs().decimal().pad_start(places + 1, '0')
  point = digits.size - places
  var end = digits.size
  while end > point and digits[end - 1] == '0' { end -= 1 }

  sign = if units.negative { "-" } else { "" }
  if end == point {
    "{sign}{digits[..point]}"
  } else {
    "{sign}{digits[..point]}.{digits[point..end]}"
  }
}
