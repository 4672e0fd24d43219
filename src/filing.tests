import ./helpers { number }

const thousands = Precision.rounded(number("1000"))

fn loans(take periods: List<Text>?) -> Table {
  Table { name: "T", rows: ["a", "b"], columns: ["x"], precision: thousands, periods }
}

fn at(row: Str, period: Str = "Q2") -> Address { Address { period, table: "T", row, column: "x" } }

test "a cell is blank until it's given, and takes its table's precision unless it has its own" {
  var filing = Filing(["Q1", "Q2"], [loans(none)])
  filing.add(at("a"), number("0"))
  filing.add(at("b"), none, :exact)

  a = filing.figure(filing.locate(at("a")))
  expect a.amount?.text() == "0" and a.precision == thousands
  b = filing.figure(filing.locate(at("b")))
  expect b.amount is none and b.precision == :exact
  earlier = filing.figure(filing.locate(at("a", "Q1")))
  expect earlier.amount is none and earlier.precision == thousands
  expect filing.address(filing.locate(at("b"))) == at("b")
}

test "a figure needs a cell of its own, in a table that's due" {
  var filing = Filing(["Q1", "Q2"], [loans(["Q2"])])
  filing.add(at("a"), none)
  expect filing.add(at("a"), none) fails Problem { message: "T[a, x] in Q2 is given twice" }
  expect filing.add(at("c"), none) fails Problem { message: "table T has no row c" }
  expect filing.add(at("a", "Q1"), none) fails Problem { message: "table T isn't due in Q1" }
  expect filing.add(at("a", "Q3"), none) fails Problem { message: "the return has no period Q3" }
}

test "tables are distinct, and are due in known periods" {
  expect Filing(["Q1"], [loans(none), loans(none)]) fails Problem {
    message: "the return lists table T twice",
  }

  expect Filing(["Q1"], [loans(["Q2"])]) fails Problem {
    message: "table T: the return has no period Q2",
  }
}
