// The clusters of failures, and the values that are suggested for one cell.
import server/scenarios { CommandResult, run_command }
import ./setup { Inputs, Sheet, parts_and_total, with_inputs }

// Returns the report's paragraph on the first cluster.
fn first_cluster(inputs: Inputs) -> Text {
  var stdout = ""
  with_inputs(inputs, () => { stdout = run_command("rules figures").stdout })
  stdout.split_text("\n\n").get(1) else ""
}

test "a failure shows both sides' ranges, and its suspects" with scenarios {
  with_inputs(parts_and_total("100", "200", "320"), () => {
    stdout = """
      failed          adds in Q1: (315 to 325) should be = (290 to 310)
      not applicable  grows

      1 failure: adds in Q1
        T[b, x] in Q1 is 200, and 220 would clear it
        T[a, x] in Q1 is 100, and 120 would clear it
        1 more cell would do as well

      Verdict: rejected (1 passed, 1 failed, 0 lacking data)

      """
    expect run_command("rules figures --brief --suspects 2")
      == CommandResult { exit_code: 1, stdout }
    expect run_command("rules figures --suspects 0").exit_code == 2
  })
}

test "a figure that looks mistyped is the first suspect" with scenarios {
  with_inputs(parts_and_total("1300", "200", "330"), () => {
    expect run_command("rules figures --suspects 1").stdout
      .contains("  T[a, x] in Q1 is 1300 (it may be in the wrong units), and 130 would clear it\n")
  })
}

test "a suggested value keeps its sign" with scenarios {
  with_inputs(parts_and_total("100", "200", "50"), () => {
    expect run_command("rules figures").stdout
      .contains("T[b, x] in Q1 is 200, and -50 would clear it\n")
    expect run_command("rules figures --json").stdout.contains(`"reported":"200","suggested":"-50"`)
  })
}

test "a cluster says which failures each suspect clears, and which are left" with scenarios {
  cap = `{"id": "cap", "formula": "T[total,x] <= 300"}`
  too_high = parts_and_total("100", "200", "340")
  expect first_cluster(too_high.with_checks_first([cap])) == """
    2 linked failures: cap in Q1; adds in Q1
      T[total, x] in Q1 is 340, and 300 would clear them all
    """

  floor = `{"id": "floor", "formula": "T[total,x] >= 900"}`
  expect first_cluster(too_high.with_checks_first([cap, floor])) == """
    3 linked failures: cap in Q1; floor in Q1; adds in Q1
      T[total, x] in Q1 is 340, and 300 would clear cap in Q1; adds in Q1
      no suspect clears floor in Q1
    """

  caps = `{"id": "cap", "formula": "T[$row,x] <= 150 - T[b,x]"}`
  expect first_cluster(parts_and_total("100", "200", "300").with_checks_first([caps])) == """
    3 linked failures: cap in Q1, row a; cap in Q1, row b; cap in Q1, row total
      no change to one cell was found that helps and does no harm
      the unexplained failures most often read T[b, x] in Q1
    """
}

test "a rate in the wrong units is a suspect, though it leaves a failure" with scenarios {
  inputs = Inputs {
    sheets: [
      Sheet { name: "T", precision: "exact", columns: "x", rows: ["rate: 4.25"] },
      Sheet {
        name: "L",
        precision: "100",
        columns: "base fee",
        rows: ["homes: 1000000 42500", "firms: 2000000 85000"],
      },
    ],
    checks: [
      `{"id": "fee", "formula": "L[$row, fee] = L[$row, base] * T[rate, x]"}`,
      `{"id": "floor", "formula": "T[rate, x] >= 9"}`,
    ],
  }

  stdout = """
    failed          fee in Q1, row homes: (42450 to 42550) should be = (4249787.5 to 4250212.5)
    failed          fee in Q1, row firms: (84950 to 85050) should be = (8499787.5 to 8500212.5)
    failed          floor in Q1: 4.25 should be >= 9

    3 linked failures: fee in Q1, row homes; fee in Q1, row firms; floor in Q1
      T[rate, x] in Q1 is 4.25 (it may be in the wrong units), and 0.0425 would clear fee in Q1, row homes; fee in Q1, row firms
      no suspect clears floor in Q1

    Verdict: rejected (0 passed, 3 failed, 0 lacking data)

    """
  with_inputs(inputs, () => {
    expect run_command("rules figures --brief") == CommandResult { exit_code: 1, stdout }
  })
}
