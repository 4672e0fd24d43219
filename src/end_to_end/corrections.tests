// The corrections that are listed for mistakes that touch several cells.
import server/scenarios { CommandResult, run_command }
import ./setup { Inputs, Sheet, with_inputs }

test "a table in thousands is multiplied, apart from its ratio, and five cells are named"
    with scenarios {
  inputs = Inputs {
    sheets: [
      Sheet {
        name: "Assets",
        precision: "1000",
        columns: "v",
        rows: ["cash: 2100000", "loans: 8400000", "total: 10500000"],
      },
      Sheet {
        name: "Loans",
        precision: "1000",
        columns: "v",
        rows: [
          "homes: 4310", "firms: 3144", "banks: 0", "cards: 512", "cars: _", "funds: 260",
          "other: 173", "total: 8400", "share: 0.8~0.01",
        ],
      },
    ],
    checks: [
      `{"id": "assets", "formula": "Assets[total, v] = Assets[cash, v] + Assets[loans, v]"}`,
      `{"id": "loans", "blanks": "zero", "formula": "Loans[total, v] = sum(Loans[homes..other, v])"}`,
      `{"id": "tie", "formula": "Assets[loans, v] = Loans[total, v]"}`,
      `{"id": "share", "formula": "Loans[share, v] = Loans[total, v] / Assets[total, v]"}`,
    ],
  }

  stdout = """
    failed          tie in Q1: (8399500 to 8400500) should be = (7900 to 8900)
    failed          share in Q1: (0.795 to 0.805) should be = (0.000752345126423 to 0.000847659412353)

    2 linked failures: tie in Q1; share in Q1
      Loans[share, v] in Q1 is 0.8, and 0 would clear share in Q1
      no suspect clears tie in Q1

    Correction: multiply Loans by 1000, which would clear tie in Q1; share in Q1
      Loans[homes, v] in Q1 is 4310, and would be 4310000
      Loans[firms, v] in Q1 is 3144, and would be 3144000
      Loans[cards, v] in Q1 is 512, and would be 512000
      Loans[funds, v] in Q1 is 260, and would be 260000
      Loans[other, v] in Q1 is 173, and would be 173000
      and 1 more

    Verdict: rejected (2 passed, 2 failed, 0 lacking data)

    """
  with_inputs(inputs, () => {
    expect run_command("rules figures --brief") == CommandResult { exit_code: 1, stdout }
  })
}

test "a table that's a thousand times too large is divided" with scenarios {
  inputs = Inputs {
    sheets: [
      Sheet {
        name: "Assets",
        precision: "1000",
        columns: "v",
        rows: ["cash: 211000", "loans: 406000", "total: 617000"],
      },
      Sheet {
        name: "Loans",
        precision: "1000",
        columns: "v",
        rows: ["firms: 310000000", "banks: 95000000", "total: 406000000"],
      },
    ],
    checks: [
      `{"id": "assets", "formula": "Assets[total, v] = Assets[cash, v] + Assets[loans, v]"}`,
      `{"id": "loans", "formula": "Loans[total, v] = Loans[firms, v] + Loans[banks, v]"}`,
      `{"id": "tie", "formula": "Assets[loans, v] = Loans[total, v]"}`,
    ],
  }

  stdout = """
    passed          assets in Q1
    failed          loans in Q1: (405999500 to 406000500) should be = (404999000 to 405001000)
    failed          tie in Q1: (405500 to 406500) should be = (405999500 to 406000500)

    2 linked failures: loans in Q1; tie in Q1
      Loans[total, v] in Q1 is 406000000 (it may be in the wrong units), and 406000 would clear tie in Q1
      Loans[firms, v] in Q1 is 310000000, and 311000000 would clear loans in Q1
      Loans[banks, v] in Q1 is 95000000, and 96000000 would clear loans in Q1

    Correction: divide Loans by 1000, which would clear loans in Q1; tie in Q1
      Loans[firms, v] in Q1 is 310000000, and would be 310000
      Loans[banks, v] in Q1 is 95000000, and would be 95000
      Loans[total, v] in Q1 is 406000000, and would be 406000

    Verdict: rejected (1 passed, 2 failed, 0 lacking data)

    """
  with_inputs(inputs, () => {
    expect run_command("rules figures") == CommandResult { exit_code: 1, stdout }
  })
}

test "two swapped figures are named, though no change to one cell helps" with scenarios {
  inputs = Inputs {
    sheets: [
      Sheet {
        name: "Loans",
        precision: "1",
        columns: "good bad total",
        rows: ["homes: 310 41 561", "firms: 520 17 327", "banks: 95 6 101", "total: 925 64 989"],
      },
    ],
    checks: [
      `{"id": "across", "formula": "Loans[$row, total] = sum(Loans[$row, good..bad])"}`,
      `{"id": "down", "formula": "Loans[total, $column] = sum(Loans[homes..banks, $column])"}`,
    ],
  }

  stdout = """
    failed          across in Q1, row homes: (560.5 to 561.5) should be = (350 to 352)
    failed          across in Q1, row firms: (326.5 to 327.5) should be = (536 to 538)

    1 failure: across in Q1, row homes
      no change to one cell was found that helps and does no harm

    1 failure: across in Q1, row firms
      no change to one cell was found that helps and does no harm

    Correction: swap two figures, which would clear across in Q1, row homes; across in Q1, row firms
      Loans[homes, good] in Q1 is 310, and would be 520
      Loans[firms, good] in Q1 is 520, and would be 310

    Verdict: rejected (5 passed, 2 failed, 0 lacking data)

    """
  with_inputs(inputs, () => {
    expect run_command("rules figures --brief") == CommandResult { exit_code: 1, stdout }
  })
}

test "a wrong figure that was copied to a second table is moved in both" with scenarios {
  inputs = Inputs {
    sheets: [
      Sheet {
        name: "Funds",
        precision: "1000",
        columns: "v",
        rows: ["deposits: 815000", "equity: 127000", "total: 905000"],
      },
      Sheet {
        name: "Capital",
        precision: "1000",
        columns: "v",
        rows: ["equity: 127000", "deductions: 13000", "net: 76000"],
      },
    ],
    checks: [
      `{"id": "adds", "formula": "Funds[total, v] = Funds[deposits, v] + Funds[equity, v]"}`,
      `{"id": "tie", "formula": "Capital[equity, v] = Funds[equity, v]"}`,
      `{"id": "net", "formula": "Capital[net, v] = Capital[equity, v] - Capital[deductions, v]"}`,
    ],
  }

  stdout = """
    failed          adds in Q1: (904500 to 905500) should be = (941000 to 943000)
    failed          net in Q1: (75500 to 76500) should be = (113000 to 115000)

    1 failure: adds in Q1
      Funds[deposits, v] in Q1 is 815000, and 778000 would clear it
      Funds[total, v] in Q1 is 905000, and 942000 would clear it

    1 failure: net in Q1
      Capital[deductions, v] in Q1 is 13000, and 51000 would clear it
      Capital[net, v] in Q1 is 76000, and 114000 would clear it

    Correction: move each by 37000, which would clear adds in Q1; net in Q1
      Funds[equity, v] in Q1 is 127000, and would be 90000
      Capital[equity, v] in Q1 is 127000, and would be 90000

    Verdict: rejected (1 passed, 2 failed, 0 lacking data)

    """
  with_inputs(inputs, () => {
    expect run_command("rules figures --brief") == CommandResult { exit_code: 1, stdout }
  })
}

test "the amount is rounded to the step of each cell" with scenarios {
  inputs = Inputs {
    sheets: [
      Sheet {
        name: "Assets",
        precision: "1",
        columns: "v",
        rows: ["cash: 2113", "loans: 9172", "total: 10525"],
      },
      Sheet {
        name: "Areas",
        precision: "100",
        columns: "v",
        rows: ["home: 6100", "abroad: 2300", "total: 9200"],
      },
    ],
    checks: [
      `{"id": "assets", "formula": "Assets[total, v] = Assets[cash, v] + Assets[loans, v]"}`,
      `{"id": "tie", "formula": "Areas[total, v] = Assets[loans, v]"}`,
      `{"id": "areas", "formula": "Areas[total, v] = Areas[home, v] + Areas[abroad, v]"}`,
    ],
  }

  stdout = """
    failed          assets in Q1: (10524.5 to 10525.5) should be = (11284 to 11286)
    failed          areas in Q1: (9150 to 9250) should be = (8300 to 8500)

    1 failure: assets in Q1
      Assets[cash, v] in Q1 is 2113, and 1353 would clear it
      Assets[total, v] in Q1 is 10525, and 11285 would clear it

    1 failure: areas in Q1
      Areas[abroad, v] in Q1 is 2300 (two digits may be swapped), and 3200 would clear it
      Areas[home, v] in Q1 is 6100, and 6900 would clear it

    Correction: move each by 760, which would clear assets in Q1; areas in Q1
      Assets[loans, v] in Q1 is 9172, and would be 8412
      Areas[total, v] in Q1 is 9200, and would be 8400

    Verdict: rejected (1 passed, 2 failed, 0 lacking data)

    """
  with_inputs(inputs, () => {
    expect run_command("rules figures --brief") == CommandResult { exit_code: 1, stdout }
  })
}

test "equally good corrections beyond the quota are counted" with scenarios {
  inputs = Inputs {
    sheets: [
      Sheet {
        name: "Loans",
        precision: "1",
        columns: "good bad total",
        rows: ["homes: 520 41 561", "firms: 360 17 377", "banks: 95 6 101", "total: 975 64 1039"],
      },
      Sheet {
        name: "Sectors",
        precision: "1",
        columns: "v",
        rows: ["homes: 561", "firms: 327", "banks: 101", "total: 989"],
      },
    ],
    checks: [
      `{"id": "across", "formula": "Loans[$row, total] = sum(Loans[$row, good..bad])"}`,
      `{"id": "down", "formula": "Loans[total, $column] = sum(Loans[homes..banks, $column])"}`,
      `{"id": "sectors", "formula": "Sectors[total, v] = sum(Sectors[homes..banks, v])"}`,
      `{"id": "tie", "formula": "Sectors[$row, v] = Loans[$row, total]"}`,
    ],
  }

  stdout = """
    failed          tie in Q1, row firms: (326.5 to 327.5) should be = (376.5 to 377.5)
    failed          tie in Q1, row total: (988.5 to 989.5) should be = (1038.5 to 1039.5)

    1 failure: tie in Q1, row firms
      no change to one cell was found that helps and does no harm

    1 failure: tie in Q1, row total
      no change to one cell was found that helps and does no harm

    Correction: move each by 50, which would clear tie in Q1, row firms; tie in Q1, row total
      Sectors[firms, v] in Q1 is 327, and would be 377
      Sectors[total, v] in Q1 is 989, and would be 1039

    Correction: move each by 50, which would clear tie in Q1, row firms; tie in Q1, row total
      Loans[firms, good] in Q1 is 360, and would be 310
      Loans[firms, total] in Q1 is 377, and would be 327
      Loans[total, good] in Q1 is 975, and would be 925
      Loans[total, total] in Q1 is 1039, and would be 989

    1 more correction would do as well

    Verdict: rejected (10 passed, 2 failed, 0 lacking data)

    """
  with_inputs(inputs, () => {
    expect run_command("rules figures --brief --suspects 2")
      == CommandResult { exit_code: 1, stdout }
  })
}

test "two mistakes of one size that no passing check ties together stay apart" with scenarios {
  inputs = Inputs {
    sheets: [
      Sheet {
        name: "Loans",
        precision: "1000",
        columns: "good bad total",
        rows: ["firms: 310000 17000 377000", "banks: 95000 6000 151000"],
      },
    ],
    checks: [`{"id": "across", "formula": "Loans[$row, total] = sum(Loans[$row, good..bad])"}`],
  }

  stdout = """
    failed          across in Q1, row firms: (376500 to 377500) should be = (326000 to 328000)
    failed          across in Q1, row banks: (150500 to 151500) should be = (100000 to 102000)

    1 failure: across in Q1, row firms
      Loans[firms, good] in Q1 is 310000, and 360000 would clear it
      2 more cells would do as well

    1 failure: across in Q1, row banks
      Loans[banks, good] in Q1 is 95000, and 145000 would clear it
      2 more cells would do as well

    Verdict: rejected (0 passed, 2 failed, 0 lacking data)

    """
  with_inputs(inputs, () => {
    expect run_command("rules figures --brief --suspects 1")
      == CommandResult { exit_code: 1, stdout }
  })
}

test "the JSON has each correction in full, and leaves out the value of a blank" with scenarios {
  inputs = Inputs {
    sheets: [
      Sheet {
        name: "Loans",
        precision: "1",
        columns: "good bad total",
        rows: ["firms: 95 _ 95", "banks: 310 17 327"],
      },
      Sheet { name: "Sectors", precision: "1", columns: "v", rows: ["firms: 327", "banks: 95"] },
    ],
    checks: [
      `{"id": "across", "blanks": "zero", "formula": "Loans[$row, total] = sum(Loans[$row, good..bad])"}`,
      `{"id": "tie", "formula": "Sectors[$row, v] = Loans[$row, total]"}`,
    ],
  }

  stdout = `{"verdict":"rejected","counts":{"passed":2,"failed":2,"lacking_data":0},`
    + `"results":[{"at":{"check":"tie","period":"Q1","row":"firms"},"outcome":"failed",`
    + `"mismatch":{"left":{"low":"326.5","high":"327.5"},"comparison":"=","right":{"low":"94.5","high":"95.5"}}},`
    + `{"at":{"check":"tie","period":"Q1","row":"banks"},"outcome":"failed",`
    + `"mismatch":{"left":{"low":"94.5","high":"95.5"},"comparison":"=","right":{"low":"326.5","high":"327.5"}}}],`
    + `"not_applicable":[],"empty_tables":[],"clusters":[{"failures":[{"check":"tie","period":"Q1","row":"firms"}],`
    + `"suspects":[{"cell":{"period":"Q1","table":"Sectors","row":"firms","column":"v"},"reported":"327","suggested":"95",`
    + `"clears":[{"check":"tie","period":"Q1","row":"firms"}]}],`
    + `"unlisted":0,"unexplained":[],"common_cells":[]},`
    + `{"failures":[{"check":"tie","period":"Q1","row":"banks"}],`
    + `"suspects":[{"cell":{"period":"Q1","table":"Sectors","row":"banks","column":"v"},"reported":"95","suggested":"327",`
    + `"clears":[{"check":"tie","period":"Q1","row":"banks"}]}],`
    + `"unlisted":0,"unexplained":[],"common_cells":[]}],`
    + `"corrections":[{"action":"swap two figures","changes":[{"cell":{"period":"Q1","table":"Sectors","row":"firms","column":"v"},"reported":"327","suggested":"95"},`
    + `{"cell":{"period":"Q1","table":"Sectors","row":"banks","column":"v"},"reported":"95","suggested":"327"}],`
    + `"clears":[{"check":"tie","period":"Q1","row":"firms"},`
    + `{"check":"tie","period":"Q1","row":"banks"}]},`
    + `{"action":"swap rows firms and banks","changes":[{"cell":{"period":"Q1","table":"Loans","row":"firms","column":"good"},"reported":"95","suggested":"310"},`
    + `{"cell":{"period":"Q1","table":"Loans","row":"firms","column":"bad"},"suggested":"17"},`
    + `{"cell":{"period":"Q1","table":"Loans","row":"firms","column":"total"},"reported":"95","suggested":"327"},`
    + `{"cell":{"period":"Q1","table":"Loans","row":"banks","column":"good"},"reported":"310","suggested":"95"},`
    + `{"cell":{"period":"Q1","table":"Loans","row":"banks","column":"bad"},"reported":"17"},`
    + `{"cell":{"period":"Q1","table":"Loans","row":"banks","column":"total"},"reported":"327","suggested":"95"}],`
    + `"clears":[{"check":"tie","period":"Q1","row":"firms"},`
    + `{"check":"tie","period":"Q1","row":"banks"}]}],`
    + `"unlisted_corrections":0,"search_cut_short":false}`
    + "\n"
  with_inputs(inputs, () => {
    expect run_command("rules figures --json --brief") == CommandResult { exit_code: 1, stdout }
  })
}

test "if two tables differ in their units, either may be corrected" with scenarios {
  inputs = Inputs {
    sheets: [
      Sheet {
        name: "Loans",
        precision: "1000",
        columns: "v",
        rows: ["homes: 410000000", "firms: 325000000", "total: 735000000"],
      },
      Sheet {
        name: "Key",
        precision: "1000",
        columns: "v",
        rows: ["homes: 410000", "firms: 325000"],
      },
    ],
    checks: [
      `{"id": "adds", "formula": "Loans[total, v] = sum(Loans[homes..firms, v])"}`,
      `{"id": "tie", "formula": "Key[$row, v] = Loans[$row, v]"}`,
    ],
  }

  stdout = """
    failed          tie in Q1, row homes: (409500 to 410500) should be = (409999500 to 410000500)
    failed          tie in Q1, row firms: (324500 to 325500) should be = (324999500 to 325000500)

    1 failure: tie in Q1, row homes
      Key[homes, v] in Q1 is 410000 (it may be in the wrong units), and 410000000 would clear it

    1 failure: tie in Q1, row firms
      Key[firms, v] in Q1 is 325000 (it may be in the wrong units), and 325000000 would clear it

    Correction: multiply Key by 1000, which would clear tie in Q1, row homes; tie in Q1, row firms
      Key[homes, v] in Q1 is 410000, and would be 410000000
      Key[firms, v] in Q1 is 325000, and would be 325000000

    Correction: divide Loans by 1000, which would clear tie in Q1, row homes; tie in Q1, row firms
      Loans[homes, v] in Q1 is 410000000, and would be 410000
      Loans[firms, v] in Q1 is 325000000, and would be 325000
      Loans[total, v] in Q1 is 735000000, and would be 735000

    Verdict: rejected (1 passed, 2 failed, 0 lacking data)

    """
  with_inputs(inputs, () => {
    expect run_command("rules figures --brief") == CommandResult { exit_code: 1, stdout }
  })
}

test "two whole columns are swapped back" with scenarios {
  inputs = Inputs {
    sheets: [
      Sheet {
        name: "Loans",
        precision: "exact",
        columns: "gross impaired net",
        rows: ["homes: 30 410 380", "firms: 55 320 265", "total: 85 730 645"],
      },
    ],
    checks: [
      `{"id": "net", "formula": "Loans[$row, net] = Loans[$row, gross] - Loans[$row, impaired]"}`,
      `{"id": "adds", "formula": "Loans[total, $column] = sum(Loans[homes..firms, $column])"}`,
    ],
  }

  stdout = """
    failed          net in Q1, row homes: 380 should be = -380
    failed          net in Q1, row firms: 265 should be = -265
    failed          net in Q1, row total: 645 should be = -645

    1 failure: net in Q1, row homes
      no change to one cell was found that helps and does no harm

    1 failure: net in Q1, row firms
      no change to one cell was found that helps and does no harm

    1 failure: net in Q1, row total
      no change to one cell was found that helps and does no harm

    Correction: swap columns gross and impaired, which would clear net in Q1, row homes; net in Q1, row firms; net in Q1, row total
      Loans[homes, gross] in Q1 is 30, and would be 410
      Loans[homes, impaired] in Q1 is 410, and would be 30
      Loans[firms, gross] in Q1 is 55, and would be 320
      Loans[firms, impaired] in Q1 is 320, and would be 55
      Loans[total, gross] in Q1 is 85, and would be 730
      and 1 more

    Verdict: rejected (3 passed, 3 failed, 0 lacking data)

    """
  with_inputs(inputs, () => {
    expect run_command("rules figures --brief") == CommandResult { exit_code: 1, stdout }
  })
}
