import ./helpers { corrections_of }

test "a table is multiplied or divided by a thousand or a million" {
  expect corrections_of(["2", "3"], ["#a = 2000", "#b = 3000"]) == ["a=2000 b=3000"]
  expect corrections_of(["2", "-3"], ["#a = 2000000", "#b < -5000"]) == ["a=2000000 b=-3000000"]
  expect corrections_of(["2000", "3000"], ["#a = 2", "#b = 3"]) == ["a=2 b=3"]
  expect corrections_of(["2000000", "3000000"], ["#a = 2", "#b = 3"]) == ["a=2 b=3"]
  expect corrections_of(["2", "3"], ["#a = 200", "#b = 300"]) == []
}

test "zeros, blanks and figures with another precision stay" {
  figures: List<Text> = ["2", "3~1.0", "0", "", "0.4~0.1", "7~exact"]
  expect corrections_of(figures, ["#a = 2000", "#b = 3000"]) == ["a=2000 b=3000"]
}

test "dividing has to leave every figure a multiple of its step, and multiplying doesn't" {
  expect corrections_of(["2000", "3000", "4500"], ["#a = 2", "#b = 3"]) == []
  expect corrections_of(["2", "3", "0.0001"], ["#a = 2000", "#b = 3000"]) == ["a=2000 b=3000 c=0.1"]
}

test "of two scales that clear as much, the smaller change counts" {
  expect corrections_of(["2", "3"], ["#a >= 100", "#b >= 100"]) == ["a=2000 b=3000"]
  expect corrections_of(["2", "3"], ["#a >= 100", "#b >= 100", "#b >= 5000"])
    == ["a=2000000 b=3000000"]
}

test "a scale that does harm, or clears no more than a suspect, isn't listed" {
  expect corrections_of(["2", "3", "4"], ["#a = 2000", "#b = 3000", "#c <= 5"]) == []
  expect corrections_of(["2", "3"], ["#a + #b = 5000"]) == []
}
