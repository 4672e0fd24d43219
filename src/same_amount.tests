import ./helpers { checks_of, column_of, corrections_of }
import ./report { judge }

// Each of the first `count` cells has to equal the next, and the first and last have to be 50.
fn chain_of(count: Size) -> List<Text> {
  names = ["#a", "#b", "#c", "#d", "#e"]
  ties = List.filled_by(count - 1, at => "{names[at]} = {names[at + 1]}")
  corrections_of(List.filled(count, "20"), ties + ["#a = 50"])
}

test "two to four figures move together, but not five" {
  expect chain_of(2) == ["a=50 b=50"]
  expect chain_of(3) == ["a=50 b=50 c=50"]
  expect chain_of(4) == ["a=50 b=50 c=50 d=50"]
  expect chain_of(5) == []
}

test "one figure can go up while another goes down" {
  expect corrections_of(["20", "80"], ["#a + #b = 100", "#a = 50"]) == ["a=50 b=50"]
}

test "the amount is rounded to each step, with a half away from zero, and the figure isn't" {
  expect corrections_of(["0", "3~10"], ["#a = #b", "#a = 25"]) == []
  expect corrections_of(["0", "-3~10"], ["#a = #b", "#a = 25"]) == ["a=25 b=27"]
  expect corrections_of(["0", "3~10"], ["#a = #b", "#a = -25"]) == ["a=-25 b=-27"]
}

test "the amount is a gap in an equality between sums, though any check can tie the cells" {
  expect corrections_of(["20", "20"], ["#a = #b", "#a >= 50", "#a <= 99"]) == []
  expect corrections_of(["20", "20"], ["#a = #b", "abs(#a) = 50"]) == []
  expect corrections_of(["20", "20"], ["#a = #b", "2 * #a = 100"]) == []
  expect corrections_of(["20", "20"], ["#a / #b = 1", "#a = 50"]) == ["a=50 b=50"]
}

test "a check that would lack data is broken" {
  expect corrections_of(["20", "20"], ["1 / (30 - abs(#b - #a)) >= 0", "#a = 50"]) == ["a=50 b=50"]
}

test "a blank doesn't move" {
  expect corrections_of(["0", ""], ["#a = #b", "#a = 50"], :zero) == []
}

test "cells don't belong together if any part of the change could be made alone" {
  expect corrections_of(["20", "20"], ["#a <= #b", "#a = 50"]) == []

  // Each cell breaks a check alone, but either pair doesn't.
  formulas: List<Text> = ["#a = #b", "#c = #d", "#a = 50", "#c = 40"]
  expect corrections_of(["20", "20", "10", "10"], formulas) == ["a=50 b=50", "c=40 d=40"]
}

test "a gap whose decimals never end only moves figures that are rounded" {
  formulas: List<Text> = ["#a = #b", "#a = 100 / 3"]
  expect corrections_of(["0", "0"], formulas) == ["a=33 b=33"]
  expect corrections_of(["0~exact", "0~exact"], formulas) == []
}

test "of two gaps that make the same change, the smaller is named" {
  checks = checks_of(["#a = #b", "#a = 520", "#b = 490"])
  corrections = judge(column_of(["0~100", "0~100"]), checks).corrections
  expect corrections.size == 1
  expect corrections[0].action is :move_each(amount) and amount.text() == "490"
}
