// The tests in this folder run the real main on a simulated machine. Each describes a return as
// `Inputs`, and runs the command inside `with_inputs`. The first test of any file is one to copy.
//
// - verdicts.tests: outcomes, empty tables and the verdict
// - shares.tests: checks that divide one sum by another
// - suspects.tests: clusters, and the values that are suggested for one cell
// - corrections.tests: mistakes that touch several cells
// - drafts.tests: what `--draft` writes
// - command.tests: the output's form, bad input and closed pipes
import json
import server/scenarios { read_file, write_file }
import ../main

// Each check is written as it is in the rules' JSON.
pub data Inputs {
  periods: List<Text> = ["Q1"],
  sheets: List<Sheet>,
  checks: List<Text>,
  header: Text = "period,table,row,column,value,precision",
}

// A table and its figures. A row is written as "name: 1 2 | 3 4", with a figure for each column and
// a bar between the periods in which the table is due. "_" is a line with no value, "." is no line
// at all, and "0.8~0.01" has a precision of its own.
pub data Sheet {
  name: Text,
  precision: Text,
  columns: Text,
  rows: List<Text>,
  due: List<Text>? = none,
}

// Plays the scene with the files `rules` and `figures`, and expects it to leave both as they were.
pub fn with_inputs(inputs: Inputs, scene: fn()) {
  scenarios.run(main.main, autostart: false, () => {
    write_file("rules", inputs.rules())
    write_file("figures", inputs.figures())
    scene()
    expect read_file("rules") == inputs.rules() and read_file("figures") == inputs.figures()
  })
}

// A small return, for a test that needs nothing special. Its last check applies nowhere.
pub fn parts_and_total(a: Str, b: Str, total: Str) -> Inputs {
  rows: List<Text> = ["a: {a}", "b: {b}", "total: {total}"]
  Inputs {
    sheets: [Sheet { name: "T", precision: "10", columns: "x", rows }],
    checks: [
      `{"id": "adds", "formula": "T[total,x] = sum(T[a..b,x])"}`,
      `{"id": "share", "formula": "T[$row,$column] / T[total,x] >= 0", "rows": ["a"]}`,
      `{"id": "grows", "formula": "T[total,x] >= T[total,x,-1]"}`,
    ],
    header: "period,table,row,column,value",
  }
}

pub fn Inputs.with_checks_first(self, checks: List<Text>) -> Inputs {
  Inputs { ..self, checks: checks + @checks }
}

pub fn Inputs.replacing_in_checks(self, before: Str, after: Str) -> Inputs {
  Inputs { ..self, checks: @checks.map(check => check.replace(before, after)) }
}

fn Inputs.rules(self) -> Text {
  tables = @sheets.map(sheet => sheet.table()).join(", ")
  checks = @checks.join(",\n")
  "\{\"periods\": {json.encode(@periods)},\n\"tables\": [{tables}],\n\"checks\": [{checks}]}"
}

fn Sheet.table(self) -> Text {
  rows = json.encode(@rows.map(row => copy row.cut(':').0))
  columns = json.encode(@columns.words().map(name => copy name))
  due = @due.map(periods => ", \"periods\": {json.encode(periods)}") else ""
  "\{\"name\": \"{@name}\", \"rows\": {rows}, \"columns\": {columns}, \"precision\": \"{@precision}\"{due}}"
}

// The lines go by table, and then by period, row and column.
pub fn Inputs.figures(self) -> Text {
  var text = "{@header}\n"
  for sheet in @sheets {
    for at, period in sheet.due else @periods { text.add(sheet.lines(at, period, @header)) }
  }

  text
}

// `at` is the period's position among those in which the table is due.
fn Sheet.lines(self, at: Size, period: Str, header: Str) -> Text {
  var text = ""
  for row in @rows {
    (name, some(by_period)) = row.cut(':') else panic("a row's name ends with a colon")
    figures = by_period.split('|').list()[at].words().list()
    for position, column in @columns.words().list() {
      if figures[position] == "." { continue }
      (value, precision) = figures[position].cut('~')
      fields = header.split(',').map(field => match field {
        "period" => "{period}"
        "table" => "{@name}"
        "row" => if name.contains(",") { "\"{name}\"" } else { "{name}" }
        "column" => "{column}"
        "value" => value.replace("_", "")
        "precision" => "{precision else ""}"
        else => panic("the figures have no such column")
      })

      text.add("{fields.join(",")}\n")
    }
  }

  text
}
