// Writes a draft's CSV, which is the figures as they were given, with some new values in them.
import csv
import ./filing { Address }
import ./input { Line, read_lines }
import ./problem { Problem }

// Returns the figures with these values in their cells, and every other field as it was.
pub fn with_values(text: Str, values: Map<Address, Text>) -> Text {
  (header, lines) = read_lines(text) catch csv.ParseError(e) { fail Problem { message: "{e}" } }
  var writer = csv.Writer.for_programs(',', line_ending: :lf)
  writer.write_row(header)
  for line in put_in(lines, values) { writer.write_row(header.map(name => field_of(line, name))) }
  writer.take_text()
}

// A cell that has no line gets one at the end.
fn put_in(lines: [Line], values: Map<Address, Text>) -> List<Line> {
  // The lines keep their order and their other fields, and only those cells' values change.
  claim result.size >= lines.size and every at, line in lines {
    result[at].address == line.address
      and result[at].precision == line.precision
      and (values.has(line.address) or result[at].value == line.value)
  }

  // Each of the values is in a line, and in every line for its cell.
  claim every address, _ in values { result.any(line => line.address == address) }
  claim every line in result {
    not values.has(line.address) or line.value == values[line.address]
  }

  // A new line is for one of those cells, has no precision and repeats no other.
  claim every at in lines.size..result.size {
    values.has(result[at].address)
      and result[at].precision == ""
      and every earlier in 0..at { result[earlier].address != result[at].address }
  }

  kept = lines.map(line => Line { ..line, value: values.get(line.address) else line.value })
  given = Set.of(lines.map(line => line.address))
  added = values.keys().filter(address => not given.has(address))
  kept + added.map(address => Line { address, value: values[address], precision: "" })
}

fn field_of(line: Line, name: Str) -> Text {
  match name {
    "period" => line.address.period
    "table" => line.address.table
    "row" => line.address.row
    "column" => line.address.column
    "value" => line.value
    "precision" => line.precision
    else => panic("the header was checked")
  }
}
