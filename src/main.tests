// These tests run the real main on a simulated machine.
import json
import server/scenarios { CommandResult, check_concurrent, read_file, run_command, write_file }

const header = "period,table,row,column,value,precision\n"

// Runs the command on a return of its own. `figures` has the lines below the header.
fn expect_report(own_rules: Str, figures: Str, options: Str, expected: CommandResult) {
  scenarios.run(main, autostart: false, () => {
    write_file("rules", own_rules)
    write_file("figures", header + figures)
    expect run_command("rules figures {options}") == expected
  })
}

fn rules_of(periods: Str, tables: [Text], checks: [Text]) -> Text {
  "\{\"periods\": {periods}, \"tables\": [{tables.join(",")}], \"checks\": [{checks.join(",")}]}"
}

fn table_t(rows: Str, columns: Str, precision: Str) -> Text {
  "\{\"name\": \"T\", \"rows\": {rows}, \"columns\": {columns}, \"precision\": \"{precision}\"}"
}

// A table and its figures in Q1. Each row has its name and then its figures, where "_" is a blank
// and "0.8~0.01" has a precision of its own.
data Sheet { name: Text, precision: Text, columns: Text, rows: List<Text> }

fn Sheet.table(self) -> Text {
  rows = json.encode(@rows.map(row => copy row.cut(' ').0))
  columns = json.encode(@columns.words().map(name => copy name))
  "\{\"name\": \"{@name}\", \"rows\": {rows}, \"columns\": {columns}, \"precision\": \"{@precision}\"}"
}

fn Sheet.figures(self) -> Text {
  var lines = ""
  for row in @rows {
    words = row.words().list()
    for at, column in @columns.words().list() {
      (value, precision) = words[at + 1].cut('~')
      lines.add("Q1,{@name},{words[0]},{column},{value.replace("_", "")},{precision else ""}\n")
    }
  }

  lines
}

fn expect_rejection(sheets: [Sheet], checks: [Text], options: Str, stdout: Str) {
  own_rules = rules_of(`["Q1"]`, sheets.map(sheet => sheet.table()), checks)
  figures = sheets.map(sheet => sheet.figures()).join("")
  expect_report(own_rules, figures, options, CommandResult { exit_code: 1, stdout })
}

test "a table in thousands is multiplied, apart from its ratio, and five cells are named"
    with scenarios {
  sheets: List<Sheet> = [
    Sheet {
      name: "Assets",
      precision: "1000",
      columns: "v",
      rows: ["cash 2100000", "loans 8400000", "total 10500000"],
    },
    Sheet {
      name: "Loans",
      precision: "1000",
      columns: "v",
      rows: [
        "homes 4310", "firms 3144", "banks 0", "cards 512", "cars _", "funds 260", "other 173",
        "total 8400", "share 0.8~0.01",
      ],
    },
  ]

  checks: List<Text> = [
    `{"id": "assets", "formula": "Assets[total, v] = Assets[cash, v] + Assets[loans, v]"}`,
    `{"id": "loans", "blanks": "zero", "formula": "Loans[total, v] = sum(Loans[homes..other, v])"}`,
    `{"id": "tie", "formula": "Assets[loans, v] = Loans[total, v]"}`,
    `{"id": "share", "formula": "Loans[share, v] = Loans[total, v] / Assets[total, v]"}`,
  ]

  stdout = """
    failed          tie in Q1: (8399500 to 8400500) should be = (7900 to 8900)
    failed          share in Q1: (0.795 to 0.805) should be = (0.000752345126423 to 0.000847659412353)

    2 linked failures: tie in Q1; share in Q1
      Loans[share, v] in Q1 is 0.8, and 0 would clear share in Q1
      no suspect clears tie in Q1

    Correction: multiply Loans by 1000, which would clear tie in Q1; share in Q1
      Loans[homes, v] in Q1 is 4310, and would be 4310000
      Loans[firms, v] in Q1 is 3144, and would be 3144000
      Loans[cards, v] in Q1 is 512, and would be 512000
      Loans[funds, v] in Q1 is 260, and would be 260000
      Loans[other, v] in Q1 is 173, and would be 173000
      and 1 more

    Verdict: rejected (2 passed, 2 failed, 0 lacking data)

    """
  expect_rejection(sheets, checks, "--brief", stdout)
}

test "a table that's a thousand times too large is divided" with scenarios {
  sheets: List<Sheet> = [
    Sheet {
      name: "Assets",
      precision: "1000",
      columns: "v",
      rows: ["cash 211000", "loans 406000", "total 617000"],
    },
    Sheet {
      name: "Loans",
      precision: "1000",
      columns: "v",
      rows: ["firms 310000000", "banks 95000000", "total 406000000"],
    },
  ]

  checks: List<Text> = [
    `{"id": "assets", "formula": "Assets[total, v] = Assets[cash, v] + Assets[loans, v]"}`,
    `{"id": "loans", "formula": "Loans[total, v] = Loans[firms, v] + Loans[banks, v]"}`,
    `{"id": "tie", "formula": "Assets[loans, v] = Loans[total, v]"}`,
  ]

  stdout = """
    passed          assets in Q1
    failed          loans in Q1: (405999500 to 406000500) should be = (404999000 to 405001000)
    failed          tie in Q1: (405500 to 406500) should be = (405999500 to 406000500)

    2 linked failures: loans in Q1; tie in Q1
      Loans[total, v] in Q1 is 406000000 (it may be in the wrong units), and 406000 would clear tie in Q1
      Loans[firms, v] in Q1 is 310000000, and 311000000 would clear loans in Q1
      Loans[banks, v] in Q1 is 95000000, and 96000000 would clear loans in Q1

    Correction: divide Loans by 1000, which would clear loans in Q1; tie in Q1
      Loans[firms, v] in Q1 is 310000000, and would be 310000
      Loans[banks, v] in Q1 is 95000000, and would be 95000
      Loans[total, v] in Q1 is 406000000, and would be 406000

    Verdict: rejected (1 passed, 2 failed, 0 lacking data)

    """
  expect_rejection(sheets, checks, "", stdout)
}

test "two swapped figures are named, though no change to one cell helps" with scenarios {
  sheets: List<Sheet> = [
    Sheet {
      name: "Loans",
      precision: "1",
      columns: "good bad total",
      rows: ["homes 310 41 561", "firms 520 17 327", "banks 95 6 101", "total 925 64 989"],
    },
  ]

  checks: List<Text> = [
    `{"id": "across", "formula": "Loans[$row, total] = sum(Loans[$row, good..bad])"}`,
    `{"id": "down", "formula": "Loans[total, $column] = sum(Loans[homes..banks, $column])"}`,
  ]

  stdout = """
    failed          across in Q1, row homes: (560.5 to 561.5) should be = (350 to 352)
    failed          across in Q1, row firms: (326.5 to 327.5) should be = (536 to 538)

    1 failure: across in Q1, row homes
      no change to one cell was found that helps and does no harm

    1 failure: across in Q1, row firms
      no change to one cell was found that helps and does no harm

    Correction: swap two figures, which would clear across in Q1, row homes; across in Q1, row firms
      Loans[homes, good] in Q1 is 310, and would be 520
      Loans[firms, good] in Q1 is 520, and would be 310

    Verdict: rejected (5 passed, 2 failed, 0 lacking data)

    """
  expect_rejection(sheets, checks, "--brief", stdout)
}

test "a wrong figure that was copied to a second table is moved in both" with scenarios {
  sheets: List<Sheet> = [
    Sheet {
      name: "Funds",
      precision: "1000",
      columns: "v",
      rows: ["deposits 815000", "equity 127000", "total 905000"],
    },
    Sheet {
      name: "Capital",
      precision: "1000",
      columns: "v",
      rows: ["equity 127000", "deductions 13000", "net 76000"],
    },
  ]

  checks: List<Text> = [
    `{"id": "adds", "formula": "Funds[total, v] = Funds[deposits, v] + Funds[equity, v]"}`,
    `{"id": "tie", "formula": "Capital[equity, v] = Funds[equity, v]"}`,
    `{"id": "net", "formula": "Capital[net, v] = Capital[equity, v] - Capital[deductions, v]"}`,
  ]

  stdout = """
    failed          adds in Q1: (904500 to 905500) should be = (941000 to 943000)
    failed          net in Q1: (75500 to 76500) should be = (113000 to 115000)

    1 failure: adds in Q1
      Funds[deposits, v] in Q1 is 815000, and 778000 would clear it
      Funds[total, v] in Q1 is 905000, and 942000 would clear it

    1 failure: net in Q1
      Capital[deductions, v] in Q1 is 13000, and 51000 would clear it
      Capital[net, v] in Q1 is 76000, and 114000 would clear it

    Correction: move each by 37000, which would clear adds in Q1; net in Q1
      Funds[equity, v] in Q1 is 127000, and would be 90000
      Capital[equity, v] in Q1 is 127000, and would be 90000

    Verdict: rejected (1 passed, 2 failed, 0 lacking data)

    """
  expect_rejection(sheets, checks, "--brief", stdout)
}

test "the amount is rounded to the step of each cell" with scenarios {
  sheets: List<Sheet> = [
    Sheet {
      name: "Assets",
      precision: "1",
      columns: "v",
      rows: ["cash 2113", "loans 9172", "total 10525"],
    },
    Sheet {
      name: "Areas",
      precision: "100",
      columns: "v",
      rows: ["home 6100", "abroad 2300", "total 9200"],
    },
  ]

  checks: List<Text> = [
    `{"id": "assets", "formula": "Assets[total, v] = Assets[cash, v] + Assets[loans, v]"}`,
    `{"id": "tie", "formula": "Areas[total, v] = Assets[loans, v]"}`,
    `{"id": "areas", "formula": "Areas[total, v] = Areas[home, v] + Areas[abroad, v]"}`,
  ]

  stdout = """
    failed          assets in Q1: (10524.5 to 10525.5) should be = (11284 to 11286)
    failed          areas in Q1: (9150 to 9250) should be = (8300 to 8500)

    1 failure: assets in Q1
      Assets[cash, v] in Q1 is 2113, and 1353 would clear it
      Assets[total, v] in Q1 is 10525, and 11285 would clear it

    1 failure: areas in Q1
      Areas[abroad, v] in Q1 is 2300 (two digits may be swapped), and 3200 would clear it
      Areas[home, v] in Q1 is 6100, and 6900 would clear it

    Correction: move each by 760, which would clear assets in Q1; areas in Q1
      Assets[loans, v] in Q1 is 9172, and would be 8412
      Areas[total, v] in Q1 is 9200, and would be 8400

    Verdict: rejected (1 passed, 2 failed, 0 lacking data)

    """
  expect_rejection(sheets, checks, "--brief", stdout)
}

test "equally good corrections beyond the quota are counted" with scenarios {
  sheets: List<Sheet> = [
    Sheet {
      name: "Loans",
      precision: "1",
      columns: "good bad total",
      rows: ["homes 520 41 561", "firms 360 17 377", "banks 95 6 101", "total 975 64 1039"],
    },
    Sheet {
      name: "Sectors",
      precision: "1",
      columns: "v",
      rows: ["homes 561", "firms 327", "banks 101", "total 989"],
    },
  ]

  checks: List<Text> = [
    `{"id": "across", "formula": "Loans[$row, total] = sum(Loans[$row, good..bad])"}`,
    `{"id": "down", "formula": "Loans[total, $column] = sum(Loans[homes..banks, $column])"}`,
    `{"id": "sectors", "formula": "Sectors[total, v] = sum(Sectors[homes..banks, v])"}`,
    `{"id": "tie", "formula": "Sectors[$row, v] = Loans[$row, total]"}`,
  ]

  stdout = """
    failed          tie in Q1, row firms: (326.5 to 327.5) should be = (376.5 to 377.5)
    failed          tie in Q1, row total: (988.5 to 989.5) should be = (1038.5 to 1039.5)

    1 failure: tie in Q1, row firms
      no change to one cell was found that helps and does no harm

    1 failure: tie in Q1, row total
      no change to one cell was found that helps and does no harm

    Correction: move each by 50, which would clear tie in Q1, row firms; tie in Q1, row total
      Sectors[firms, v] in Q1 is 327, and would be 377
      Sectors[total, v] in Q1 is 989, and would be 1039

    Correction: move each by 50, which would clear tie in Q1, row firms; tie in Q1, row total
      Loans[firms, good] in Q1 is 360, and would be 310
      Loans[firms, total] in Q1 is 377, and would be 327
      Loans[total, good] in Q1 is 975, and would be 925
      Loans[total, total] in Q1 is 1039, and would be 989

    1 more correction would do as well

    Verdict: rejected (10 passed, 2 failed, 0 lacking data)

    """
  expect_rejection(sheets, checks, "--brief --suspects 2", stdout)
}

test "two mistakes of one size that no passing check ties together stay apart" with scenarios {
  sheets: List<Sheet> = [
    Sheet {
      name: "Loans",
      precision: "1000",
      columns: "good bad total",
      rows: ["firms 310000 17000 377000", "banks 95000 6000 151000"],
    },
  ]

  checks: List<Text> = [
    `{"id": "across", "formula": "Loans[$row, total] = sum(Loans[$row, good..bad])"}`,
  ]

  stdout = """
    failed          across in Q1, row firms: (376500 to 377500) should be = (326000 to 328000)
    failed          across in Q1, row banks: (150500 to 151500) should be = (100000 to 102000)

    1 failure: across in Q1, row firms
      Loans[firms, good] in Q1 is 310000, and 360000 would clear it
      2 more cells would do as well

    1 failure: across in Q1, row banks
      Loans[banks, good] in Q1 is 95000, and 145000 would clear it
      2 more cells would do as well

    Verdict: rejected (0 passed, 2 failed, 0 lacking data)

    """
  expect_rejection(sheets, checks, "--brief --suspects 1", stdout)
}

test "the JSON has each correction in full, and leaves out the value of a blank" with scenarios {
  sheets: List<Sheet> = [
    Sheet {
      name: "Loans",
      precision: "1",
      columns: "good bad total",
      rows: ["firms 95 _ 95", "banks 310 17 327"],
    },
    Sheet { name: "Sectors", precision: "1", columns: "v", rows: ["firms 327", "banks 95"] },
  ]

  checks: List<Text> = [
    `{"id": "across", "blanks": "zero", "formula": "Loans[$row, total] = sum(Loans[$row, good..bad])"}`,
    `{"id": "tie", "formula": "Sectors[$row, v] = Loans[$row, total]"}`,
  ]

  stdout = `{"verdict":"rejected","counts":{"passed":2,"failed":2,"lacking_data":0},`
    + `"results":[{"at":{"check":"tie","period":"Q1","row":"firms"},"outcome":"failed",`
    + `"mismatch":{"left":{"low":"326.5","high":"327.5"},"comparison":"=","right":{"low":"94.5","high":"95.5"}}},`
    + `{"at":{"check":"tie","period":"Q1","row":"banks"},"outcome":"failed",`
    + `"mismatch":{"left":{"low":"94.5","high":"95.5"},"comparison":"=","right":{"low":"326.5","high":"327.5"}}}],`
    + `"not_applicable":[],"empty_tables":[],"clusters":[{"failures":[{"check":"tie","period":"Q1","row":"firms"}],`
    + `"suspects":[{"cell":{"period":"Q1","table":"Sectors","row":"firms","column":"v"},"reported":"327","suggested":"95",`
    + `"clears":[{"check":"tie","period":"Q1","row":"firms"}]}],`
    + `"unlisted":0,"unexplained":[],"common_cells":[]},`
    + `{"failures":[{"check":"tie","period":"Q1","row":"banks"}],`
    + `"suspects":[{"cell":{"period":"Q1","table":"Sectors","row":"banks","column":"v"},"reported":"95","suggested":"327",`
    + `"clears":[{"check":"tie","period":"Q1","row":"banks"}]}],`
    + `"unlisted":0,"unexplained":[],"common_cells":[]}],`
    + `"corrections":[{"action":"swap two figures","changes":[{"cell":{"period":"Q1","table":"Sectors","row":"firms","column":"v"},"reported":"327","suggested":"95"},`
    + `{"cell":{"period":"Q1","table":"Sectors","row":"banks","column":"v"},"reported":"95","suggested":"327"}],`
    + `"clears":[{"check":"tie","period":"Q1","row":"firms"},`
    + `{"check":"tie","period":"Q1","row":"banks"}]},`
    + `{"action":"swap rows firms and banks","changes":[{"cell":{"period":"Q1","table":"Loans","row":"firms","column":"good"},"reported":"95","suggested":"310"},`
    + `{"cell":{"period":"Q1","table":"Loans","row":"firms","column":"bad"},"suggested":"17"},`
    + `{"cell":{"period":"Q1","table":"Loans","row":"firms","column":"total"},"reported":"95","suggested":"327"},`
    + `{"cell":{"period":"Q1","table":"Loans","row":"banks","column":"good"},"reported":"310","suggested":"95"},`
    + `{"cell":{"period":"Q1","table":"Loans","row":"banks","column":"bad"},"reported":"17"},`
    + `{"cell":{"period":"Q1","table":"Loans","row":"banks","column":"total"},"reported":"327","suggested":"95"}],`
    + `"clears":[{"check":"tie","period":"Q1","row":"firms"},`
    + `{"check":"tie","period":"Q1","row":"banks"}]}],`
    + `"unlisted_corrections":0,"search_cut_short":false}`
    + "\n"
  expect_rejection(sheets, checks, "--json --brief", stdout)
}

fn with_sheets(sheets: [Sheet], checks: [Text], scene: fn(Str)) {
  figures = header + sheets.map(sheet => sheet.figures()).join("")
  scenarios.run(main, autostart: false, () => {
    write_file("rules", rules_of(`["Q1"]`, sheets.map(sheet => sheet.table()), checks))
    write_file("figures", figures)
    scene(figures)
    expect read_file("figures") == figures
  })
}

test "a draft has each clear-cut value, and can be judged again" with scenarios {
  sheets: List<Sheet> = [
    Sheet {
      name: "Loans",
      precision: "1000",
      columns: "good bad all",
      rows: ["homes 410000 72000 437000", "firms 320000 55000 375000", "total 730000 82000 812000"],
    },
    Sheet {
      name: "Assets",
      precision: "1000",
      columns: "v",
      rows: ["cash 120000", "bonds 830000", "total 990000"],
    },
    Sheet { name: "Funds", precision: "1000", columns: "v", rows: ["total 950000"] },
    Sheet { name: "Key", precision: "1000", columns: "v", rows: ["size 950000"] },
  ]

  checks: List<Text> = [
    `{"id": "down", "formula": "Loans[total, $column] = sum(Loans[homes..firms, $column])"}`,
    `{"id": "across", "formula": "Loans[$row, all] = Loans[$row, good] + Loans[$row, bad]"}`,
    `{"id": "adds", "formula": "Assets[total, v] = Assets[cash, v] + Assets[bonds, v]"}`,
    `{"id": "balances", "formula": "Assets[total, v] = Funds[total, v]"}`,
    `{"id": "size", "formula": "Key[size, v] = Assets[total, v]"}`,
  ]

  stdout = """
    failed          down in Q1, column bad: (81500 to 82500) should be = (126000 to 128000)
    failed          across in Q1, row homes: (436500 to 437500) should be = (481000 to 483000)
    failed          adds in Q1: (989500 to 990500) should be = (949000 to 951000)
    failed          balances in Q1: (989500 to 990500) should be = (949500 to 950500)
    failed          size in Q1: (949500 to 950500) should be = (989500 to 990500)

    3 linked failures: adds in Q1; balances in Q1; size in Q1
      Assets[total, v] in Q1 is 990000, and 950000 would clear them all

    2 linked failures: down in Q1, column bad; across in Q1, row homes
      Loans[homes, bad] in Q1 is 72000 (two digits may be swapped), and 27000 would clear them all

    Draft: put in Assets[total, v] in Q1; Loans[homes, bad] in Q1

    Verdict: rejected (4 passed, 5 failed, 0 lacking data)

    """
  with_sheets(sheets, checks, figures => {
    expect run_command("rules figures --brief --draft draft")
      == CommandResult { exit_code: 1, stdout }
    expect read_file("draft")
      == figures.replace(",72000,", ",27000,").replace(",990000,", ",950000,")
    expect run_command("rules draft --brief")
      == CommandResult { stdout: "Verdict: ready (9 passed, 0 failed, 0 lacking data)\n" }
  })
}

const fee_check = `{"id": "fee", "formula": "B[fee, v] >= 0"}`

fn fee_of(value: Str) -> Sheet {
  Sheet { name: "B", precision: "1", columns: "v", rows: ["fee {value}"] }
}

test "a draft leaves a cluster alone if more cells would do as well, or it only fails a bound"
    with scenarios {
  parts = Sheet { name: "A", precision: "1", columns: "v", rows: ["x 31", "y 42", "total 90"] }
  adds = `{"id": "adds", "formula": "A[total, v] = A[x, v] + A[y, v]"}`
  stdout = """
    failed          adds in Q1: (89.5 to 90.5) should be = (72 to 74)
    failed          fee in Q1: (-17.5 to -16.5) should be >= 0

    1 failure: adds in Q1
      A[x, v] in Q1 is 31, and 48 would clear it
      2 more cells would do as well

    1 failure: fee in Q1
      B[fee, v] in Q1 is -17 (its sign may be wrong), and 17 would clear it

    Draft: nothing was put in

    Verdict: rejected (0 passed, 2 failed, 0 lacking data)

    """
  with_sheets([parts, fee_of("-17")], [adds, fee_check], figures => {
    expect run_command("rules figures --suspects 1 --draft draft")
      == CommandResult { exit_code: 1, stdout }
    expect read_file("draft") == figures
  })
}

test "a draft doesn't hide a breach of a bound" with scenarios {
  sheets: List<Sheet> = [
    Sheet { name: "T", precision: "1000", columns: "x", rows: ["capital 60000", "risk 1000000"] },
    Sheet { name: "U", precision: "1000", columns: "x", rows: ["risk 1000000"] },
  ]

  checks: List<Text> = [
    `{"id": "ratio", "formula": "T[capital, x] / T[risk, x] >= 0.08"}`,
    `{"id": "tie", "formula": "T[risk, x] = U[risk, x]"}`,
  ]

  stdout = """
    failed          ratio in Q1: (0.0594702648676 to 0.0605302651326) should be >= 0.08
    passed          tie in Q1

    1 failure: ratio in Q1
      T[capital, x] in Q1 is 60000, and 80000 would clear it

    Draft: nothing was put in

    Verdict: rejected (1 passed, 1 failed, 0 lacking data)

    """
  with_sheets(sheets, checks, figures => {
    expect run_command("rules figures --draft draft") == CommandResult { exit_code: 1, stdout }
    expect read_file("draft") == figures
  })
}

const balances =
  `{"name": "T", "rows": ["open", "move", "close"], "columns": ["x"], "precision": "1"}`

const carried = `{"id": "carried", "formula": "T[open, x] = T[close, x, -1]"}`

test "a draft doesn't change an earlier period to fit a later one" with scenarios {
  rolls = `{"id": "rolls", "formula": "T[close, x] = T[open, x] + T[move, x]", "periods": ["Q2"]}`
  figures = "{header}Q1,T,close,x,500,\nQ2,T,open,x,900,\nQ2,T,move,x,10,\nQ2,T,close,x,910,\n"
  stdout = """
    failed          carried in Q2: (899.5 to 900.5) should be = (499.5 to 500.5)
    passed          rolls in Q2

    1 failure: carried in Q2
      T[close, x] in Q1 is 500, and 900 would clear it

    Draft: nothing was put in

    Verdict: rejected (1 passed, 1 failed, 0 lacking data)

    """
  scenarios.run(main, autostart: false, () => {
    write_file("rules", rules_of(`["Q1", "Q2"]`, [balances], [carried, rolls]))
    write_file("figures", figures)
    expect run_command("rules figures --draft draft") == CommandResult { exit_code: 1, stdout }
    expect read_file("draft") == figures
  })
}

test "a draft has the values that clear an equality of their own period" with scenarios {
  fees = `{"name": "F", "rows": ["fee", "cost", "share"], "columns": ["x"], "precision": "1", "periods": ["Q2"]}`
  checks: List<Text> = [
    carried,
    `{"id": "rolls", "formula": "T[close, x] = T[open, x] + T[move, x]"}`,
    `{"id": "sign", "formula": "F[fee, x] >= 0"}`,
    `{"id": "paid", "formula": "F[fee, x] = F[cost, x]"}`,
    `{"id": "cap", "formula": "F[share, x] <= 25"}`,
  ]

  figures = header
    + "Q1,T,open,x,470,\nQ1,T,move,x,30,\nQ1,T,close,x,640,\n"
    + "Q2,T,open,x,500,\nQ2,T,move,x,10,\nQ2,T,close,x,510,\n"
    + "Q2,F,fee,x,-17,\nQ2,F,cost,x,17,\nQ2,F,share,x,31,\n"
  stdout = """
    failed          carried in Q2: (499.5 to 500.5) should be = (639.5 to 640.5)
    failed          rolls in Q1: (639.5 to 640.5) should be = (499 to 501)
    failed          sign in Q2: (-17.5 to -16.5) should be >= 0
    failed          paid in Q2: (-17.5 to -16.5) should be = (16.5 to 17.5)
    failed          cap in Q2: (30.5 to 31.5) should be <= 25

    2 linked failures: carried in Q2; rolls in Q1
      T[close, x] in Q1 is 640, and 500 would clear them all

    2 linked failures: sign in Q2; paid in Q2
      F[fee, x] in Q2 is -17 (its sign may be wrong), and 17 would clear them all

    1 failure: cap in Q2
      F[share, x] in Q2 is 31, and 25 would clear it

    Draft: put in T[close, x] in Q1; F[fee, x] in Q2

    Verdict: rejected (1 passed, 5 failed, 0 lacking data)

    """
  judged_again = """
    failed          cap in Q2: (30.5 to 31.5) should be <= 25

    1 failure: cap in Q2
      F[share, x] in Q2 is 31, and 25 would clear it

    Verdict: rejected (5 passed, 1 failed, 0 lacking data)

    """
  scenarios.run(main, autostart: false, () => {
    write_file("rules", rules_of(`["Q1", "Q2"]`, [balances, fees], checks))
    write_file("figures", figures)
    expect run_command("rules figures --brief --draft draft")
      == CommandResult { exit_code: 1, stdout }
    expect read_file("draft") == figures.replace(",640,", ",500,").replace(",-17,", ",17,")
    expect run_command("rules draft --brief")
      == CommandResult { exit_code: 1, stdout: judged_again }
  })
}

test "a draft leaves a correction alone, and is written with nothing put in" with scenarios {
  sheet = Sheet { name: "T", precision: "1", columns: "x", rows: ["a 70", "b 30"] }
  checks: List<Text> = [
    `{"id": "first", "formula": "T[a, x] = 30"}`,
    `{"id": "second", "formula": "T[b, x] = 70"}`,
  ]
  stdout = """
    failed          first in Q1: (69.5 to 70.5) should be = 30
    failed          second in Q1: (29.5 to 30.5) should be = 70

    1 failure: first in Q1
      T[a, x] in Q1 is 70, and 30 would clear it

    1 failure: second in Q1
      T[b, x] in Q1 is 30, and 70 would clear it

    Correction: swap two figures, which would clear first in Q1; second in Q1
      T[a, x] in Q1 is 70, and would be 30
      T[b, x] in Q1 is 30, and would be 70

    Draft: nothing was put in

    Verdict: rejected (0 passed, 2 failed, 0 lacking data)

    """
  with_sheets([sheet], checks, figures => {
    expect run_command("rules figures --draft draft") == CommandResult { exit_code: 1, stdout }
    expect read_file("draft") == figures
  })
}

test "a draft gives a blank its line, and the JSON lists it last" with scenarios {
  checks: List<Text> = [
    `{"id": "down", "formula": "T[total, $column] = sum(T[homes..\"firms, small\", $column])", "blanks": "zero"}`,
    `{"id": "same", "formula": "T[$row, x] = T[$row, y]", "blanks": "zero"}`,
  ]

  table = table_t(`["homes", "firms, small", "total"]`, `["x", "y"]`, "0.5")
  figures = """
    value,period,table,row,column
    10.0,Q1,T,homes,x
    10.0,Q1,T,homes,y
    7.5,Q1,T,"firms, small",x
    17.5,Q1,T,total,x
    17.5,Q1,T,total,y

    """
  stdout = `{"verdict":"rejected","counts":{"passed":3,"failed":2,"lacking_data":0},`
    + `"results":[{"at":{"check":"down","period":"Q1","column":"y"},"outcome":"failed",`
    + `"mismatch":{"left":{"low":"17.25","high":"17.75"},"comparison":"=","right":{"low":"9.75","high":"10.25"}}},`
    + `{"at":{"check":"same","period":"Q1","row":"firms, small"},"outcome":"failed",`
    + `"mismatch":{"left":{"low":"7.25","high":"7.75"},"comparison":"=","right":{"low":"0","high":"0"}}}],`
    + `"not_applicable":[],"empty_tables":[],"clusters":[{`
    + `"failures":[{"check":"down","period":"Q1","column":"y"},{"check":"same","period":"Q1","row":"firms, small"}],`
    + `"suspects":[{"cell":{"period":"Q1","table":"T","row":"firms, small","column":"y"},"suggested":"7.5",`
    + `"clears":[{"check":"down","period":"Q1","column":"y"},{"check":"same","period":"Q1","row":"firms, small"}]}],`
    + `"unlisted":0,"unexplained":[],"common_cells":[]}],`
    + `"corrections":[],"unlisted_corrections":0,"search_cut_short":false,`
    + `"draft":[{"cell":{"period":"Q1","table":"T","row":"firms, small","column":"y"},"suggested":"7.5"}]}`
    + "\n"
  judged_again = """
    passed          down in Q1, column x
    passed          down in Q1, column y
    passed          same in Q1, row homes
    passed          same in Q1, row firms, small
    passed          same in Q1, row total

    Verdict: ready (5 passed, 0 failed, 0 lacking data)

    """
  scenarios.run(main, autostart: false, () => {
    write_file("rules", rules_of(`["Q1"]`, [table], checks))
    write_file("figures", figures)
    expect run_command("rules figures --json --brief --draft draft")
      == CommandResult { exit_code: 1, stdout }
    expect read_file("draft") == "{figures}7.5,Q1,T,\"firms, small\",y\n"
    expect run_command("rules draft") == CommandResult { stdout: judged_again }
  })
}

test "a draft is written whatever the verdict" with scenarios {
  (value, exit_code) = each(("17", u8(0)), ("_", u8(3)))
  with_sheets([fee_of(value)], [fee_check], figures => {
    run = run_command("rules figures --json --draft draft")
    expect run.exit_code == exit_code and run.stdout.ends_with(`,"draft":[]}` + "\n")
    expect read_file("draft") == figures
  })
}

test "the report names five of the cells that were put in, and counts the rest" with scenarios {
  sheet = Sheet {
    name: "T",
    precision: "1",
    columns: "a b c d e f g",
    rows: ["r -1 -2 -3 -4 -5 -6 -7"],
  }

  with_sheets(
    [sheet],
    [`{"id": "sign", "formula": "T[r, $column] = abs(T[r, $column])"}`],
    figures => {
      expect run_command("rules figures --draft draft").stdout.contains(
        "\n\nDraft: put in T[r, a] in Q1; T[r, b] in Q1; T[r, c] in Q1; T[r, d] in Q1; T[r, e] in Q1; and 2 more\n\nVerdict: "
      )

      expect read_file("draft") == figures.replace("-", "")
    },
  )
}

test "a draft never replaces a file" with scenarios {
  name = each("old.csv", "figures", "rules")
  with_sheets([fee_of("-17")], [fee_check], _ => {
    write_file("old.csv", "keep me\n")
    before = read_file(name)
    expect run_command("rules figures --draft {name}")
      == CommandResult { exit_code: 2, stderr: "crosscheck: {name}: it already exists\n" }
    expect read_file(name) == before
  })
}

test "of two runs that draft to one file, just one does" with scenarios {
  with_sheets([fee_of("-17")], [fee_check], figures => {
    write_file("other", figures.replace("-17", "-25"))
    check_concurrent("rules figures --draft draft", "rules other --draft draft")
  })
}

test "bad input gives no draft" with scenarios {
  with_sheets([fee_of("n/a")], [fee_check], _ => {
    run = run_command("rules figures --draft draft")
    expect run.exit_code == 2 and run.stdout == "" and read_file("draft") is none
  })
}

test "a draft that can't be written gives no report" with scenarios {
  with_sheets([fee_of("-17")], [fee_check], _ => {
    expect run_command("rules figures --draft missing/draft.csv") == CommandResult {
      exit_code: 4,
      stderr: "crosscheck: missing/draft.csv: no such file or folder\n",
    }
  })
}

test "a draft breaks no passing check, and the rest of the report stays as it was" with scenarios {
  sheet = Sheet { name: "T", precision: "1", columns: "x", rows: ["a 30", "b 30"] }
  checks: List<Text> = [
    `{"id": "each", "formula": "T[$row, x] = 60"}`,
    `{"id": "cap", "formula": "T[a, x] + T[b, x] <= 100"}`,
  ]

  with_sheets([sheet], checks, figures => {
    plain = run_command("rules figures")
    stdout = plain.stdout.replace("Verdict: ", "Draft: put in T[a, x] in Q1\n\nVerdict: ")
    expect run_command("rules figures --draft draft") == CommandResult { ..plain, stdout }
    expect read_file("draft") == figures.replace("a,x,30", "a,x,60")
    expect run_command("rules draft").stdout.contains("passed          cap in Q1\n")
  })
}
