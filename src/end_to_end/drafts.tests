// What `--draft` puts in, and how it writes its file.
import server/scenarios { CommandResult, check_concurrent, read_file, run_command, write_file }
import ./setup { Inputs, Sheet, with_inputs }

const carried = `{"id": "carried", "formula": "T[open, x] = T[close, x, -1]"}`
const fee_check = `{"id": "fee", "formula": "B[fee, v] >= 0"}`

fn fee_of(value: Str) -> Sheet {
  Sheet { name: "B", precision: "1", columns: "v", rows: ["fee: {value}"] }
}

test "a draft has each clear-cut value, and can be judged again" with scenarios {
  inputs = Inputs {
    sheets: [
      Sheet {
        name: "Loans",
        precision: "1000",
        columns: "good bad all",
        rows: [
          "homes: 410000 72000 437000",
          "firms: 320000 55000 375000",
          "total: 730000 82000 812000",
        ],
      },
      Sheet {
        name: "Assets",
        precision: "1000",
        columns: "v",
        rows: ["cash: 120000", "bonds: 830000", "total: 990000"],
      },
      Sheet { name: "Funds", precision: "1000", columns: "v", rows: ["total: 950000"] },
      Sheet { name: "Key", precision: "1000", columns: "v", rows: ["size: 950000"] },
    ],
    checks: [
      `{"id": "down", "formula": "Loans[total, $column] = sum(Loans[homes..firms, $column])"}`,
      `{"id": "across", "formula": "Loans[$row, all] = Loans[$row, good] + Loans[$row, bad]"}`,
      `{"id": "adds", "formula": "Assets[total, v] = Assets[cash, v] + Assets[bonds, v]"}`,
      `{"id": "balances", "formula": "Assets[total, v] = Funds[total, v]"}`,
      `{"id": "size", "formula": "Key[size, v] = Assets[total, v]"}`,
    ],
  }

  stdout = """
    failed          down in Q1, column bad: (81500 to 82500) should be = (126000 to 128000)
    failed          across in Q1, row homes: (436500 to 437500) should be = (481000 to 483000)
    failed          adds in Q1: (989500 to 990500) should be = (949000 to 951000)
    failed          balances in Q1: (989500 to 990500) should be = (949500 to 950500)
    failed          size in Q1: (949500 to 950500) should be = (989500 to 990500)

    3 linked failures: adds in Q1; balances in Q1; size in Q1
      Assets[total, v] in Q1 is 990000, and 950000 would clear them all

    2 linked failures: down in Q1, column bad; across in Q1, row homes
      Loans[homes, bad] in Q1 is 72000 (two digits may be swapped), and 27000 would clear them all

    Draft: put in Assets[total, v] in Q1; Loans[homes, bad] in Q1

    Verdict: rejected (4 passed, 5 failed, 0 lacking data)

    """
  with_inputs(inputs, () => {
    expect run_command("rules figures --brief --draft draft")
      == CommandResult { exit_code: 1, stdout }
    expect read_file("draft")
      == inputs.figures().replace(",72000,", ",27000,").replace(",990000,", ",950000,")
    expect run_command("rules draft --brief")
      == CommandResult { stdout: "Verdict: ready (9 passed, 0 failed, 0 lacking data)\n" }
  })
}

test "a draft leaves a cluster alone if more cells would do as well, or it only fails a bound"
    with scenarios {
  inputs = Inputs {
    sheets: [
      Sheet { name: "A", precision: "1", columns: "v", rows: ["x: 31", "y: 42", "total: 90"] },
      fee_of("-17"),
    ],
    checks: [`{"id": "adds", "formula": "A[total, v] = A[x, v] + A[y, v]"}`, fee_check],
  }

  stdout = """
    failed          adds in Q1: (89.5 to 90.5) should be = (72 to 74)
    failed          fee in Q1: (-17.5 to -16.5) should be >= 0

    1 failure: adds in Q1
      A[x, v] in Q1 is 31, and 48 would clear it
      2 more cells would do as well

    1 failure: fee in Q1
      B[fee, v] in Q1 is -17 (its sign may be wrong), and 17 would clear it

    Draft: nothing was put in

    Verdict: rejected (0 passed, 2 failed, 0 lacking data)

    """
  with_inputs(inputs, () => {
    expect run_command("rules figures --suspects 1 --draft draft")
      == CommandResult { exit_code: 1, stdout }
    expect read_file("draft") == inputs.figures()
  })
}

test "a draft doesn't hide a breach of a bound" with scenarios {
  inputs = Inputs {
    sheets: [
      Sheet {
        name: "T",
        precision: "1000",
        columns: "x",
        rows: ["capital: 60000", "risk: 1000000"],
      },
      Sheet { name: "U", precision: "1000", columns: "x", rows: ["risk: 1000000"] },
    ],
    checks: [
      `{"id": "ratio", "formula": "T[capital, x] / T[risk, x] >= 0.08"}`,
      `{"id": "tie", "formula": "T[risk, x] = U[risk, x]"}`,
    ],
  }

  stdout = """
    failed          ratio in Q1: (0.0594702648676 to 0.0605302651326) should be >= 0.08
    passed          tie in Q1

    1 failure: ratio in Q1
      T[capital, x] in Q1 is 60000, and 80000 would clear it

    Draft: nothing was put in

    Verdict: rejected (1 passed, 1 failed, 0 lacking data)

    """
  with_inputs(inputs, () => {
    expect run_command("rules figures --draft draft") == CommandResult { exit_code: 1, stdout }
    expect read_file("draft") == inputs.figures()
  })
}

test "a draft doesn't change an earlier period to fit a later one" with scenarios {
  inputs = Inputs {
    periods: ["Q1", "Q2"],
    sheets: [
      Sheet {
        name: "T",
        precision: "1",
        columns: "x",
        rows: ["open: . | 900", "move: . | 10", "close: 500 | 910"],
      },
    ],
    checks: [
      carried,
      `{"id": "rolls", "formula": "T[close, x] = T[open, x] + T[move, x]", "periods": ["Q2"]}`,
    ],
  }

  stdout = """
    failed          carried in Q2: (899.5 to 900.5) should be = (499.5 to 500.5)
    passed          rolls in Q2

    1 failure: carried in Q2
      T[close, x] in Q1 is 500, and 900 would clear it

    Draft: nothing was put in

    Verdict: rejected (1 passed, 1 failed, 0 lacking data)

    """
  with_inputs(inputs, () => {
    expect run_command("rules figures --draft draft") == CommandResult { exit_code: 1, stdout }
    expect read_file("draft") == inputs.figures()
  })
}

test "a draft has the values that clear an equality of their own period" with scenarios {
  inputs = Inputs {
    periods: ["Q1", "Q2"],
    sheets: [
      Sheet {
        name: "T",
        precision: "1",
        columns: "x",
        rows: ["open: 470 | 500", "move: 30 | 10", "close: 640 | 510"],
      },
      Sheet {
        name: "F",
        precision: "1",
        columns: "x",
        rows: ["fee: -17", "cost: 17", "share: 31"],
        due: ["Q2"],
      },
    ],
    checks: [
      carried,
      `{"id": "rolls", "formula": "T[close, x] = T[open, x] + T[move, x]"}`,
      `{"id": "sign", "formula": "F[fee, x] >= 0"}`,
      `{"id": "paid", "formula": "F[fee, x] = F[cost, x]"}`,
      `{"id": "cap", "formula": "F[share, x] <= 25"}`,
    ],
  }

  stdout = """
    failed          carried in Q2: (499.5 to 500.5) should be = (639.5 to 640.5)
    failed          rolls in Q1: (639.5 to 640.5) should be = (499 to 501)
    failed          sign in Q2: (-17.5 to -16.5) should be >= 0
    failed          paid in Q2: (-17.5 to -16.5) should be = (16.5 to 17.5)
    failed          cap in Q2: (30.5 to 31.5) should be <= 25

    2 linked failures: carried in Q2; rolls in Q1
      T[close, x] in Q1 is 640, and 500 would clear them all

    2 linked failures: sign in Q2; paid in Q2
      F[fee, x] in Q2 is -17 (its sign may be wrong), and 17 would clear them all

    1 failure: cap in Q2
      F[share, x] in Q2 is 31, and 25 would clear it

    Draft: put in T[close, x] in Q1; F[fee, x] in Q2

    Verdict: rejected (1 passed, 5 failed, 0 lacking data)

    """
  judged_again = """
    failed          cap in Q2: (30.5 to 31.5) should be <= 25

    1 failure: cap in Q2
      F[share, x] in Q2 is 31, and 25 would clear it

    Verdict: rejected (5 passed, 1 failed, 0 lacking data)

    """
  with_inputs(inputs, () => {
    expect run_command("rules figures --brief --draft draft")
      == CommandResult { exit_code: 1, stdout }
    expect read_file("draft") == inputs.figures().replace(",640,", ",500,").replace(",-17,", ",17,")
    expect run_command("rules draft --brief")
      == CommandResult { exit_code: 1, stdout: judged_again }
  })
}

test "a draft leaves a correction alone, and is written with nothing put in" with scenarios {
  inputs = Inputs {
    sheets: [Sheet { name: "T", precision: "1", columns: "x", rows: ["a: 70", "b: 30"] }],
    checks: [
      `{"id": "first", "formula": "T[a, x] = 30"}`,
      `{"id": "second", "formula": "T[b, x] = 70"}`,
    ],
  }

  stdout = """
    failed          first in Q1: (69.5 to 70.5) should be = 30
    failed          second in Q1: (29.5 to 30.5) should be = 70

    1 failure: first in Q1
      T[a, x] in Q1 is 70, and 30 would clear it

    1 failure: second in Q1
      T[b, x] in Q1 is 30, and 70 would clear it

    Correction: swap two figures, which would clear first in Q1; second in Q1
      T[a, x] in Q1 is 70, and would be 30
      T[b, x] in Q1 is 30, and would be 70

    Draft: nothing was put in

    Verdict: rejected (0 passed, 2 failed, 0 lacking data)

    """
  with_inputs(inputs, () => {
    expect run_command("rules figures --draft draft") == CommandResult { exit_code: 1, stdout }
    expect read_file("draft") == inputs.figures()
  })
}

test "a draft gives a blank its line, and the JSON lists it last" with scenarios {
  inputs = Inputs {
    sheets: [
      Sheet {
        name: "T",
        precision: "0.5",
        columns: "x y",
        rows: ["homes: 10.0 10.0", "firms, small: 7.5 .", "total: 17.5 17.5"],
      },
    ],
    checks: [
      `{"id": "down", "formula": "T[total, $column] = sum(T[homes..\"firms, small\", $column])", "blanks": "zero"}`,
      `{"id": "same", "formula": "T[$row, x] = T[$row, y]", "blanks": "zero"}`,
    ],
    header: "value,period,table,row,column",
  }

  stdout = `{"verdict":"rejected","counts":{"passed":3,"failed":2,"lacking_data":0},`
    + `"results":[{"at":{"check":"down","period":"Q1","column":"y"},"outcome":"failed",`
    + `"mismatch":{"left":{"low":"17.25","high":"17.75"},"comparison":"=","right":{"low":"9.75","high":"10.25"}}},`
    + `{"at":{"check":"same","period":"Q1","row":"firms, small"},"outcome":"failed",`
    + `"mismatch":{"left":{"low":"7.25","high":"7.75"},"comparison":"=","right":{"low":"0","high":"0"}}}],`
    + `"not_applicable":[],"empty_tables":[],"clusters":[{`
    + `"failures":[{"check":"down","period":"Q1","column":"y"},{"check":"same","period":"Q1","row":"firms, small"}],`
    + `"suspects":[{"cell":{"period":"Q1","table":"T","row":"firms, small","column":"y"},"suggested":"7.5",`
    + `"clears":[{"check":"down","period":"Q1","column":"y"},{"check":"same","period":"Q1","row":"firms, small"}]}],`
    + `"unlisted":0,"unexplained":[],"common_cells":[]}],`
    + `"corrections":[],"unlisted_corrections":0,"search_cut_short":false,`
    + `"draft":[{"cell":{"period":"Q1","table":"T","row":"firms, small","column":"y"},"suggested":"7.5"}]}`
    + "\n"
  judged_again = """
    passed          down in Q1, column x
    passed          down in Q1, column y
    passed          same in Q1, row homes
    passed          same in Q1, row firms, small
    passed          same in Q1, row total

    Verdict: ready (5 passed, 0 failed, 0 lacking data)

    """
  with_inputs(inputs, () => {
    expect run_command("rules figures --json --brief --draft draft")
      == CommandResult { exit_code: 1, stdout }
    expect read_file("draft") == "{inputs.figures()}7.5,Q1,T,\"firms, small\",y\n"
    expect run_command("rules draft") == CommandResult { stdout: judged_again }
  })
}

test "a draft is written whatever the verdict" with scenarios {
  (value, exit_code) = each(("17", u8(0)), ("_", u8(3)))
  inputs = Inputs { sheets: [fee_of(value)], checks: [fee_check] }
  with_inputs(inputs, () => {
    run = run_command("rules figures --json --draft draft")
    expect run.exit_code == exit_code and run.stdout.ends_with(`,"draft":[]}` + "\n")
    expect read_file("draft") == inputs.figures()
  })
}

test "the report names five of the cells that were put in, and counts the rest" with scenarios {
  inputs = Inputs {
    sheets: [
      Sheet {
        name: "T",
        precision: "1",
        columns: "a b c d e f g",
        rows: ["r: -1 -2 -3 -4 -5 -6 -7"],
      },
    ],
    checks: [`{"id": "sign", "formula": "T[r, $column] = abs(T[r, $column])"}`],
  }

  with_inputs(inputs, () => {
    expect run_command("rules figures --draft draft").stdout.contains(
      "\n\nDraft: put in T[r, a] in Q1; T[r, b] in Q1; T[r, c] in Q1; T[r, d] in Q1; T[r, e] in Q1; and 2 more\n\nVerdict: "
    )

    expect read_file("draft") == inputs.figures().replace("-", "")
  })
}

test "a draft never replaces a file" with scenarios {
  name = each("old.csv", "figures", "rules")
  inputs = Inputs { sheets: [fee_of("-17")], checks: [fee_check] }
  with_inputs(inputs, () => {
    write_file("old.csv", "keep me\n")
    before = read_file(name)
    expect run_command("rules figures --draft {name}")
      == CommandResult { exit_code: 2, stderr: "crosscheck: {name}: it already exists\n" }
    expect read_file(name) == before
  })
}

test "of two runs that draft to one file, just one does" with scenarios {
  inputs = Inputs { sheets: [fee_of("-17")], checks: [fee_check] }
  with_inputs(inputs, () => {
    write_file("other", inputs.figures().replace("-17", "-25"))
    check_concurrent("rules figures --draft draft", "rules other --draft draft")
  })
}

test "bad input gives no draft" with scenarios {
  inputs = Inputs { sheets: [fee_of("n/a")], checks: [fee_check] }
  with_inputs(inputs, () => {
    run = run_command("rules figures --draft draft")
    expect run.exit_code == 2 and run.stdout == "" and read_file("draft") is none
  })
}

test "a draft that can't be written gives no report" with scenarios {
  inputs = Inputs { sheets: [fee_of("-17")], checks: [fee_check] }
  with_inputs(inputs, () => {
    expect run_command("rules figures --draft missing/draft.csv") == CommandResult {
      exit_code: 4,
      stderr: "crosscheck: missing/draft.csv: no such file or folder\n",
    }
  })
}

test "a draft breaks no passing check, and the rest of the report stays as it was" with scenarios {
  inputs = Inputs {
    sheets: [Sheet { name: "T", precision: "1", columns: "x", rows: ["a: 30", "b: 30"] }],
    checks: [
      `{"id": "each", "formula": "T[$row, x] = 60"}`,
      `{"id": "cap", "formula": "T[a, x] + T[b, x] <= 100"}`,
    ],
  }

  with_inputs(inputs, () => {
    plain = run_command("rules figures")
    stdout = plain.stdout.replace("Verdict: ", "Draft: put in T[a, x] in Q1\n\nVerdict: ")
    expect run_command("rules figures --draft draft") == CommandResult { ..plain, stdout }
    expect read_file("draft") == inputs.figures().replace("a,x,30", "a,x,60")
    expect run_command("rules draft").stdout.contains("passed          cap in Q1\n")
  })
}

test "a draft skips a value that would break a cap, and goes on to the next" with scenarios {
  inputs = Inputs {
    sheets: [Sheet { name: "T", precision: "1", columns: "x", rows: ["a: 30", "b: 20", "c: 1"] }],
    checks: [
      `{"id": "a", "formula": "T[a, x] = 60"}`,
      `{"id": "b", "formula": "T[b, x] = 61"}`,
      `{"id": "c", "formula": "T[c, x] = 5"}`,
      `{"id": "cap", "formula": "sum(T[*, x]) <= 100"}`,
    ],
  }

  stdout = """
    failed          a in Q1: (29.5 to 30.5) should be = 60
    failed          b in Q1: (19.5 to 20.5) should be = 61
    failed          c in Q1: (0.5 to 1.5) should be = 5

    1 failure: a in Q1
      T[a, x] in Q1 is 30, and 60 would clear it

    1 failure: b in Q1
      T[b, x] in Q1 is 20, and 61 would clear it

    1 failure: c in Q1
      T[c, x] in Q1 is 1, and 5 would clear it

    Draft: put in T[a, x] in Q1; T[c, x] in Q1

    Verdict: rejected (1 passed, 3 failed, 0 lacking data)

    """
  judged_again = """
    passed          a in Q1
    failed          b in Q1: (19.5 to 20.5) should be = 61
    passed          c in Q1
    passed          cap in Q1

    1 failure: b in Q1
      no change to one cell was found that helps and does no harm

    Verdict: rejected (3 passed, 1 failed, 0 lacking data)

    """
  with_inputs(inputs, () => {
    expect run_command("rules figures --brief --draft draft")
      == CommandResult { exit_code: 1, stdout }
    expect read_file("draft") == "{inputs.header}\nQ1,T,a,x,60,\nQ1,T,b,x,20,\nQ1,T,c,x,5,\n"
    expect run_command("rules draft") == CommandResult { exit_code: 1, stdout: judged_again }
  })
}
