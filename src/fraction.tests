import ./helpers { number }

test "a decimal is written back without padding" {
  expect number("1200").text() == "1200"
  expect number("-0.250").text() == "-0.25"
  expect number("+007.0").text() == "7"
  expect number("-0.00").text() == "0"

  long = "123456789012345678901234567890123456789012.000000000000000000001"
  expect number(long).text() == long
}

test "only plain decimals are read" {
  text = each("", "-", ".", "1.", ".5", "-.5", "1.2.3", "1.-2", "1e3", "1,000", " 1", "1_0", "--1")
  expect Fraction.parse(text) fails Problem { .. }
}

test "sums are exact where floats aren't" {
  expect number("0.1").plus(number("0.2")).text() == "0.3"
  expect number("9007199254740993").minus(number("0.01")).text() == "9007199254740992.99"
}

test "a long sum keeps a short denominator" {
  var total = number("0")
  for _ in 0..500 { total = total.plus(number("0.1")).plus(number("0.01")) }
  expect total.text() == "55" and total.bottom.to_int() == 100
}

test "endless decimals are rounded for showing" {
  expect number("-1.5").inverse()?.text() == "-0.666666666667"
  expect number("3000000").inverse()?.text() == "0.000000333333333333"
  expect number("1024").inverse()?.text() == "0.0009765625"
  expect number("0").inverse() is none
}

expect number("-2.5").floor().to_int() == -3 and number("2.5").floor().to_int() == 2

test "what's written reads back" (units: Int, places: u8) {
  fraction = Fraction { top: Integer.from_int(units), bottom: power_of_ten(places) }
  expect number(fraction.text()).compare(fraction) == 0
}
