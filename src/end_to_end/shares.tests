// Checks that divide one sum by another, such as shares, growth rates and cuts of a pot.
import server/scenarios { CommandResult, run_command }
import ./setup { Inputs, Sheet, with_inputs }

fn pot_with_cut(cut: Str) -> Sheet {
  rows: List<Text> = ["a: 9000", "b: 1000", "pot: 1000000", "cut: {cut}"]
  Sheet { name: "T", precision: "1000", columns: "x", rows }
}

test "a share that no true amounts could give fails, and each figure gets a value" with scenarios {
  inputs = Inputs {
    sheets: [
      Sheet {
        name: "T",
        precision: "1000",
        columns: "v",
        rows: ["share: 0.9013~0.0001", "a: 900000", "b: 100000"],
      },
    ],
    checks: [`{"id": "share", "formula": "T[share, v] = T[a, v] / (T[a, v] + T[b, v])"}`],
  }

  stdout = """
    failed          share in Q1: (0.90125 to 0.90135) should be = (0.8995 to 0.9005)

    1 failure: share in Q1
      T[share, v] in Q1 is 0.9013, and 0.9 would clear it
      T[a, v] in Q1 is 900000, and 913000 would clear it
      T[b, v] in Q1 is 100000, and 99000 would clear it

    Verdict: rejected (0 passed, 1 failed, 0 lacking data)

    """
  with_inputs(inputs, () => {
    expect run_command("rules figures") == CommandResult { exit_code: 1, stdout }
  })
}

test "a percentage can reach the end of its range, but not pass it" with scenarios {
  inputs = Inputs {
    sheets: [Sheet { name: "T", precision: "1", columns: "v", rows: ["a: 9", "b: 91"] }],
    checks: [
      `{"id": "at_least", "formula": "T[a, v] / sum(T[*, v]) * 100 >= 9.5"}`,
      `{"id": "above", "formula": "T[a, v] / sum(T[*, v]) * 100 > 9.5"}`,
    ],
  }

  stdout = """
    passed          at_least in Q1
    failed          above in Q1: (8.5 to 9.5) should be > 9.5

    1 failure: above in Q1
      T[a, v] in Q1 is 9, and 10 would clear it
      T[b, v] in Q1 is 91, and 90 would clear it

    Verdict: rejected (1 passed, 1 failed, 0 lacking data)

    """
  with_inputs(inputs, () => {
    expect run_command("rules figures") == CommandResult { exit_code: 1, stdout }
  })
}

test "a growth rate has one earlier amount above and below the line" with scenarios {
  inputs = Inputs {
    periods: ["Q1", "Q2"],
    sheets: [
      Sheet {
        name: "T",
        precision: "1000",
        columns: "v",
        rows: ["growth: . | -55~0.1", "loans: 4500 | 1000"],
      },
    ],
    checks: [
      `{"id": "growth", "formula": "T[growth, v] = 100 * (T[loans, v] - T[loans, v, -1]) / T[loans, v, -1]"}`,
    ],
  }

  stdout = """
    failed          growth in Q2: (-55.05 to -54.95) should be = (-90 to -62.5)

    1 failure: growth in Q2
      T[growth, v] in Q2 is -55, and -77.8 would clear it
      T[loans, v] in Q2 is 1000, and 2000 would clear it
      T[loans, v] in Q1 is 4500, and 2000 would clear it

    Verdict: rejected (0 passed, 1 failed, 0 lacking data)

    """
  with_inputs(inputs, () => {
    expect run_command("rules figures") == CommandResult { exit_code: 1, stdout }
  })
}

test "a share that rounding explains passes with any signs, unless its divisor could be zero"
    with scenarios {
  inputs = Inputs {
    sheets: [
      Sheet {
        name: "T",
        precision: "1000",
        columns: "share a b",
        rows: [
          "high: 0.9005~0.0001 900000 100000",
          "low: 0.8995~0.0001 900000 100000",
          "negative: 0.9005~0.0001 -900000 -100000",
          "mixed: 1.5015~0.0001 900000 -300000",
          "alone: 1~0.0001 5000 _",
          "nil: 0~0.0001 0 0",
        ],
      },
    ],
    checks: [
      `{"id": "share", "blanks": "zero", "formula": "T[$row, share] = T[$row, a] / sum(T[$row, a..b])"}`,
    ],
  }

  stdout = """
    passed          share in Q1, row high
    passed          share in Q1, row low
    passed          share in Q1, row negative
    passed          share in Q1, row mixed
    passed          share in Q1, row alone
    lacking data    share in Q1, row nil: a divisor could be zero

    Verdict: incomplete (5 passed, 0 failed, 1 lacking data)

    """
  with_inputs(inputs, () => {
    expect run_command("rules figures") == CommandResult { exit_code: 3, stdout }
  })
}

test "a cut that's more than the whole pot fails, though its divisor is a span" with scenarios {
  inputs = Inputs {
    sheets: [pot_with_cut("1050000")],
    checks: [`{"id": "share", "formula": "T[cut, x] = T[a, x] * T[pot, x] / sum(T[a..b, x])"}`],
  }

  stdout = """
    failed          share in Q1: (1049500 to 1050500) should be = (849575 to 950475)

    1 failure: share in Q1
      T[a, x] in Q1 is 9000, and -21000 would clear it
      T[b, x] in Q1 is 1000, and 0 would clear it
      T[pot, x] in Q1 is 1000000, and 1167000 would clear it
      T[cut, x] in Q1 is 1050000, and 900000 would clear it

    Verdict: rejected (0 passed, 1 failed, 0 lacking data)

    """
  with_inputs(inputs, () => {
    expect run_command("rules figures") == CommandResult { exit_code: 1, stdout }
  })
}

test "each row's cut can reach either end of its range, but not pass it" with scenarios {
  inputs = Inputs {
    sheets: [
      Sheet {
        name: "T",
        precision: "1000",
        columns: "a b pot cut",
        rows: [
          "under: 9000 1000 1000000 849000",
          "low: 9000 1000 1000000 850000",
          "high: 9000 1000 1000000 950000",
          "over: 9000 1000 1000000 951000",
        ],
      },
    ],
    checks: [
      `{"id": "share", "formula": "T[$row, cut] = T[$row, a] * T[$row, pot] / sum(T[$row, a..b])"}`,
    ],
  }

  stdout = """
    failed          share in Q1, row under: (848500 to 849500) should be = (849575 to 950475)
    passed          share in Q1, row low
    passed          share in Q1, row high
    failed          share in Q1, row over: (950500 to 951500) should be = (849575 to 950475)

    1 failure: share in Q1, row under
      T[under, cut] in Q1 is 849000 (two digits may be swapped), and 894000 would clear it
      T[under, a] in Q1 is 9000, and 6000 would clear it
      T[under, b] in Q1 is 1000, and 2000 would clear it
      T[under, pot] in Q1 is 1000000, and 943000 would clear it

    1 failure: share in Q1, row over
      T[over, cut] in Q1 is 951000 (two digits may be swapped), and 915000 would clear it
      T[over, a] in Q1 is 9000, and 19000 would clear it
      T[over, b] in Q1 is 1000, and 0 would clear it
      T[over, pot] in Q1 is 1000000, and 1057000 would clear it

    Verdict: rejected (2 passed, 2 failed, 0 lacking data)

    """
  with_inputs(inputs, () => {
    expect run_command("rules figures") == CommandResult { exit_code: 1, stdout }
  })
}

test "a wrong cut fails, whichever factor is named through $row" with scenarios {
  inputs = Inputs {
    sheets: [pot_with_cut("800000")],
    checks: [
      `{"id": "first", "formula": "T[cut, x] = T[$row, x] * T[pot, x] / sum(T[a..b, x])", "rows": ["a"]}`,
      `{"id": "second", "formula": "T[cut, x] = T[a, x] * T[$row, x] / (T[a, x] + T[b, x])", "rows": ["pot"]}`,
    ],
  }

  stdout = """
    failed          first in Q1, row a: (799500 to 800500) should be = (849575 to 950475)
    failed          second in Q1, row pot: (799500 to 800500) should be = (849575 to 950475)

    2 linked failures: first in Q1, row a; second in Q1, row pot
      T[a, x] in Q1 is 9000, and 4000 would clear them all
      T[b, x] in Q1 is 1000, and 2000 would clear them all
      T[pot, x] in Q1 is 1000000, and 889000 would clear them all
      T[cut, x] in Q1 is 800000, and 900000 would clear them all

    Verdict: rejected (0 passed, 2 failed, 0 lacking data)

    """
  with_inputs(inputs, () => {
    expect run_command("rules figures") == CommandResult { exit_code: 1, stdout }
  })
}
