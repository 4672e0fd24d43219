// Reads the two files that the command takes: the rules, in JSON, and the figures, in CSV.
import csv
import json { Json }
import ./check { Check }
import ./expression { Blanks }
import ./figure { Precision }
import ./filing { Address, Filing, Table }
import ./formula { Formula }
import ./fraction { Fraction }
import ./problem { Problem }

data RulesFile is Json { periods: List<Text>, tables: List<TableEntry>, checks: List<CheckEntry> }

data TableEntry {
  name: Text,
  rows: List<Text>,
  columns: List<Text>,
  precision: Text,
  periods: List<Text>?,
}

data CheckEntry {
  id: Text,
  formula: Text,
  blanks: Blanks = :lacking,
  periods: List<Text>?,
  rows: List<Text>?,
  columns: List<Text>?,
}

// Returns a filing with no figures yet, and its checks.
pub fn read_rules(text: Str) -> (Filing, List<Check>) {
  // A misspelled field would change what's checked, so unknown fields are refused.
  rules = json.decode_strict<RulesFile>(text) catch e { fail Problem { message: "{e}" } }
  tables = rules.tables.map(entry => entry.table() catch e { fail e.within("table {entry.name}") })
  checks = rules.checks.map(entry => entry.check() catch e { fail e.within("check {entry.id}") })
  (Filing(rules.periods, tables), checks)
}

fn TableEntry.table(self) -> Table {
  precision = Precision.parse(@precision)
  Table { name: @name, rows: @rows, columns: @columns, precision, periods: @periods }
}

fn CheckEntry.check(self) -> Check {
  formula = Formula.parse(@formula)
  Check { id: @id, formula, blanks: @blanks, periods: @periods, rows: @rows, columns: @columns }
}

const required_columns: List<Text> = ["period", "table", "row", "column", "value"]

// Adds each line's figure to the filing. If it fails, the earlier lines have been added.
pub fn read_figures(text: Str, edit filing: Filing) {
  {
    var reader = csv.named_reader(text, ',')
    check_header(reader.names)
    while reader.next() {
      add_figure(reader, edit filing) catch e { fail e.within("line {reader.line}") }
    }
  } catch csv.ParseError(e) {
    fail Problem { message: "{e}" }
  }
}

// An unknown column is refused, since a misspelled "precision" would otherwise be ignored.
fn check_header(names: [Text]) {
  if names.filter(name => name != "precision").sorted() != required_columns.sorted() {
    fail Problem {
      message: "the header has to be {required_columns.join(",")}, and may add precision",
    }
  }
}

fn read_address(reader: csv.Reader) -> Address {
  Address {
    period: field(reader, "period"),
    table: field(reader, "table"),
    row: field(reader, "row"),
    column: field(reader, "column"),
  }
}

fn add_figure(reader: csv.Reader, edit filing: Filing) {
  address = read_address(reader)
  amount = read_amount(field(reader, "value").trim())
  precision = (reader.get("precision") else "").trim()
  filing.add(address, amount, if precision.is_empty() { none } else { Precision.parse(precision) })
}

fn read_amount(value: Str) -> Fraction? {
  // Only an empty value is a blank.
  claim if succeeds { (result is none) == value.is_empty() }

  if value.is_empty() { none } else { Fraction.parse(value) }
}

fn field(reader: csv.Reader, name: Str) -> Str {
  reader.get(name) else panic("the header was checked")
}

// A line of the figures, just as it was given. The precision is empty if there's no such column.
pub data Line { address: Address, value: Text, precision: Text }

// Returns the header and the lines, without looking up their names or reading their values.
pub fn read_lines(text: Str) -> (List<Text>, List<Line>) {
  var reader = csv.named_reader(text, ','), lines = List<Line>()
  check_header(reader.names)
  while reader.next() {
    precision = reader.get("precision") else ""
    lines.push(Line { address: read_address(reader), value: field(reader, "value"), precision })
  }

  (reader.names, lines)
}
