// The form of the command's output, and what it does with bad input or a closed pipe.
import server/scenarios { CommandResult, run_command, start_command, write_file }
import ./setup { Inputs, Sheet, parts_and_total, with_inputs }

test "the report can be JSON" with scenarios {
  with_inputs(parts_and_total("100", "200", "320"), () => {
    expect run_command("rules figures --brief --json --suspects 1").stdout
      == `{"verdict":"rejected","counts":{"passed":1,"failed":1,"lacking_data":0},`
        + `"results":[{"at":{"check":"adds","period":"Q1"},"outcome":"failed","mismatch":`
        + `{"left":{"low":"315","high":"325"},"comparison":"=","right":{"low":"290","high":"310"}}}],`
        + `"not_applicable":["grows"],"empty_tables":[],"clusters":[{"failures":[{"check":"adds","period":"Q1"}],`
        + `"suspects":[{"cell":{"period":"Q1","table":"T","row":"b","column":"x"},"reported":"200",`
        + `"suggested":"220","clears":[{"check":"adds","period":"Q1"}]}],`
        + `"unlisted":2,"unexplained":[],"common_cells":[]}],`
        + `"corrections":[],"unlisted_corrections":0,"search_cut_short":false}`
        + "\n"
  })
}

test "a name can't forge a line of the report" with scenarios {
  inputs = parts_and_total("100", "200", "320").replacing_in_checks("grows", `\nVerdict: ready`)
  with_inputs(inputs, () => {
    expect not run_command("rules figures").stdout.contains("\nVerdict: ready")
  })
}

test "bad input gives no verdict" with scenarios {
  with_inputs(parts_and_total("100", "2e2", "300"), () => {
    expect run_command("rules figures") == CommandResult {
      exit_code: 2,
      stderr: "crosscheck: figures: line 3: the value \"2e2\" isn't a plain decimal such as -1200.50\n",
    }

    expect run_command("rules x")
      == CommandResult { exit_code: 2, stderr: "crosscheck: x: no such file or folder\n" }
    expect run_command("rules").exit_code == 2
  })
}

test "a check that can't be read or expanded gives no verdict" with scenarios {
  inputs = parts_and_total("100", "200", "300")
  with_inputs(inputs.replacing_in_checks("T[a..b,x]", "T[a..c,x]"), () => {
    stderr = "crosscheck: rules: check adds: table T has no row c\n"
    expect run_command("rules figures") == CommandResult { exit_code: 2, stderr }
  })

  with_inputs(inputs.replacing_in_checks("sum(", "total("), () => {
    stderr = "crosscheck: rules: check adds: expected sum, min, max or abs, at character 14\n"
    expect run_command("rules figures") == CommandResult { exit_code: 2, stderr }
  })
}

test "a reader that goes away ends the tool with 141" with scenarios {
  with_inputs(parts_and_total("100", "200", "300"), () => {
    process = start_command("rules figures")
    process.close_output()
    expect process.wait_for_exit(1m) == 141
  })
}

test "a cell that's given twice is bad input, even with the same value" with scenarios {
  inputs = Inputs {
    sheets: [Sheet { name: "T", precision: "1", columns: "x", rows: ["a: 5"] }],
    checks: [`{"id": "sign", "formula": "T[a, x] >= 0"}`],
  }

  with_inputs(inputs, () => {
    write_file("other", inputs.figures() + "Q1,T,a,x,5,\n")
    stderr = "crosscheck: other: line 3: T[a, x] in Q1 is given twice\n"
    expect run_command("rules other") == CommandResult { exit_code: 2, stderr }
  })
}
