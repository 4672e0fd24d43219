// How each check comes out, which tables are empty, and the verdict.
import server/scenarios { CommandResult, run_command }
import ./setup { Inputs, Sheet, parts_and_total, with_inputs }

const loans_add =
  `{"id": "adds", "blanks": "zero", "formula": "Loans[total, v] = sum(Loans[firms..banks, v])"}`

fn loans_of(firms: Str, banks: Str, total: Str) -> Sheet {
  rows: List<Text> = ["firms: {firms}", "banks: {banks}", "total: {total}"]
  Sheet { name: "Loans", precision: "1000", columns: "v", rows }
}

test "a return that agrees within rounding is ready" with scenarios {
  with_inputs(parts_and_total("100", "200", "310"), () => {
    stdout = """
      passed          adds in Q1
      passed          share in Q1, row a, column x
      not applicable  grows

      Verdict: ready (2 passed, 0 failed, 0 lacking data)

      """
    expect run_command("rules figures") == CommandResult { stdout }
  })
}

test "a failure shows the difference, if the sides' ranges seem to allow it" with scenarios {
  inputs = parts_and_total("100", "200", "320")
    .replacing_in_checks("T[total,x] = sum(T[a..b,x])", "2 * T[total,x] = sum(T[*,x])")
  with_inputs(inputs, () => {
    stdout = run_command("rules figures").stdout
    expect stdout.starts_with(
      "failed          adds in Q1: (630 to 650) should be = (605 to 635), but they share a figure and differ by (5 to 35)\n"
    )

    expect stdout.contains("T[b, x] in Q1 is 200, and 220 would clear it\n")
  })
}

test "a check that lacks data says what it lacks" with scenarios {
  with_inputs(parts_and_total("0", "_", "0"), () => {
    stdout = """
      lacking data    adds in Q1: no figure for T[b, x] in Q1
      lacking data    share in Q1, row a, column x: a divisor could be zero
      not applicable  grows

      Verdict: incomplete (0 passed, 0 failed, 2 lacking data)

      """
    expect run_command("rules figures") == CommandResult { exit_code: 3, stdout }
    expect run_command("rules figures --brief") == CommandResult { exit_code: 3, stdout }
  })
}

test "a return with no figures is incomplete, though its checks take blanks for zero"
    with scenarios {
  inputs = Inputs { sheets: [loans_of(".", ".", ".")], checks: [loans_add] }

  stdout = """
    passed          adds in Q1
    empty table     Loans in Q1

    Verdict: incomplete (1 passed, 0 failed, 0 lacking data)

    """
  with_inputs(inputs, () => {
    expect run_command("rules figures") == CommandResult { exit_code: 3, stdout }
  })
}

test "a table isn't empty if it has a 0, or isn't due" with scenarios {
  inputs = Inputs {
    periods: ["Q1", "Q2"],
    sheets: [Sheet { ..loans_of(".", ".", "0"), due: ["Q2"] }],
    checks: [loans_add],
  }

  stdout = `{"verdict":"ready","counts":{"passed":1,"failed":0,"lacking_data":0},`
    + `"results":[{"at":{"check":"adds","period":"Q2"},"outcome":"passed"}],`
    + `"not_applicable":[],"empty_tables":[],"clusters":[],`
    + `"corrections":[],"unlisted_corrections":0,"search_cut_short":false}`
    + "\n"
  with_inputs(inputs, () => {
    expect run_command("rules figures --json") == CommandResult { stdout }
  })
}

test "empty tables go by period and then as in the rules, even if no check reads them"
    with scenarios {
  inputs = Inputs {
    periods: ["Q1", "Q2"],
    sheets: [
      Sheet { name: "Memo", precision: "exact", columns: "v", rows: ["staff: . | ."] },
      loans_of(". | 5000", ". | .", "_ | 5000"),
    ],
    checks: [loans_add],
  }

  stdout = `{"verdict":"incomplete","counts":{"passed":2,"failed":0,"lacking_data":0},`
    + `"results":[],"not_applicable":[],"empty_tables":[{"period":"Q1","table":"Memo"},`
    + `{"period":"Q1","table":"Loans"},{"period":"Q2","table":"Memo"}],"clusters":[],`
    + `"corrections":[],"unlisted_corrections":0,"search_cut_short":false}`
    + "\n"
  with_inputs(inputs, () => {
    expect run_command("rules figures --json --brief") == CommandResult { exit_code: 3, stdout }
  })
}

test "a failure rejects a return that has an empty table, and both are reported" with scenarios {
  inputs = Inputs {
    sheets: [
      Sheet { name: "Assets", precision: "1000", columns: "v", rows: ["loans: 7000"] },
      loans_of(".", ".", "."),
    ],
    checks: [
      loans_add,
      `{"id": "tie", "blanks": "zero", "formula": "Assets[loans, v] = Loans[total, v]"}`,
      `{"id": "kept", "formula": "Loans[total, v] >= Loans[total, v, -1]"}`,
    ],
  }

  stdout = """
    failed          tie in Q1: (6500 to 7500) should be = 0
    not applicable  kept
    empty table     Loans in Q1

    1 failure: tie in Q1
      Assets[loans, v] in Q1 is 7000, and 0 would clear it

    Verdict: rejected (1 passed, 1 failed, 0 lacking data)

    """
  with_inputs(inputs, () => {
    expect run_command("rules figures --brief") == CommandResult { exit_code: 1, stdout }
  })
}

test "a quoted name, a repeated total, min and max are all judged" with scenarios {
  inputs = Inputs {
    sheets: [
      Sheet {
        name: "F 01",
        precision: "10",
        columns: "x",
        rows: ["a: 100", "b: 200", "total: 320"],
      },
      Sheet { name: "G", precision: "10", columns: "x", rows: ["low: 100", "high: _"] },
    ],
    checks: [
      `{"id": "twice", "formula": "2 * 'F 01'[total, x] = sum('F 01'[*, x])"}`,
      `{"id": "least", "formula": "G[low, x] = min('F 01'[a..b, x])"}`,
      `{"id": "most", "formula": "G[high, x] = max('F 01'[a..b, x])"}`,
    ],
  }

  stdout = """
    failed          twice in Q1: (630 to 650) should be = (605 to 635), but they share a figure and differ by (5 to 35)
    passed          least in Q1
    lacking data    most in Q1: no figure for G[high, x] in Q1

    1 failure: twice in Q1
      F 01[total, x] in Q1 is 320, and 300 would clear it
      F 01[a, x] in Q1 is 100, and 110 would clear it
      F 01[b, x] in Q1 is 200, and 220 would clear it

    Verdict: rejected (1 passed, 1 failed, 1 lacking data)

    """
  with_inputs(inputs, () => {
    expect run_command("rules figures") == CommandResult { exit_code: 1, stdout }
  })
}

test "the first table to use $row supplies the rows, even in a division" with scenarios {
  inputs = Inputs {
    sheets: [
      Sheet { name: "T", precision: "exact", columns: "x", rows: ["a: 40", "b: 20", "c: 900"] },
      Sheet { name: "U", precision: "exact", columns: "x", rows: ["b: 4", "a: 2"] },
    ],
    checks: [`{"id": "scaled", "formula": "U[$row, x] * T[$row, x] / U[a, x] <= 50"}`],
  }

  stdout = """
    passed          scaled in Q1, row b
    passed          scaled in Q1, row a

    Verdict: ready (2 passed, 0 failed, 0 lacking data)

    """
  with_inputs(inputs, () => {
    expect run_command("rules figures") == CommandResult { stdout }
  })
}
