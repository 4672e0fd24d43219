// An ordered list of distinct names: a table's rows or columns, or a filing's periods or tables.
import ./problem { Problem }

// `noun` and `owner` are for messages, as in "table F01 has no row r999".
pub type Axis {
  pub readonly names: List<Text>,
  positions: Map<Text, Size>,
  owner: Text,
  noun: Text,
}
  claim @names.size > 0
  claim every position, name in @names { @positions.get(name) == position }
  claim every name, position in @positions { position < @names.size and @names[position] == name }

// Some of an axis's names. A span includes both ends, and follows the axis's own order.
pub type Selection = all | one(Text) | span(first: Text, last: Text)

pub fn Axis.new(owner: Str, noun: Str, names: [Text]) -> Axis {
  claim if succeeds { result.names == names }

  if names.is_empty() { fail Problem { message: "{owner} has no {noun}s" } }

  var positions = Map<Text, Size>()
  for position, name in names {
    if name.is_blank() {
      fail Problem { message: "{owner} has a {noun} with no name" }
    }

    if positions.has(name) {
      fail Problem { message: "{owner} lists {noun} {name} twice" }
    }

    positions[name] = position
  }

  Axis { names, positions, owner, noun }
}

pub fn Axis.has(self, name: Str) -> Bool {
  claim result == @names.has(name)

  @positions.has(name)
}

pub fn Axis.position(self, name: Str) -> Size {
  claim succeeds == @names.has(name)
  claim if succeeds { @names.find(name) == result }

  @positions.get(name) else fail Problem { message: "{@owner} has no {@noun} {name}" }
}

// The positions that a selection stands for. There are none if it has a name that the axis lacks.
pub spec fn Axis.selected(self, selection: Selection) -> [Size] {
  claim every position in result { position < @names.size }

  match selection {
    :all => range_list(0, @names.size)
    :one(name) => if @names.find(name) is some(position) { [position] } else { [] }
    :span(first, last) => {
      start = @names.find(first) else return []
      end = @names.find(last) else return []
      range_list(start, end + 1)
    }
  }
}

// Returns the selected positions in order. There's always at least one.
pub fn Axis.select(self, selection: Selection) -> List<Size> {
  claim succeeds == (@selected(selection).size > 0)
  claim if succeeds { result == @selected(selection) }

  (start, end) = match selection {
    :all => (0, @names.size - 1)
    :one(name) => (@position(name), @position(name))
    :span(first, last) => (@position(first), @position(last))
  }

  if start > end {
    fail Problem { message: "in {@owner}, {@noun} {@names[start]} comes after {@names[end]}" }
  }

  var selected = List<Size>()
  for position in start..=end { selected.push(position) }

  selected
}

test "a span follows the axis and not the alphabet" {
  rows = Axis("table T", "row", ["cash", "loans", "bonds", "total"])
  expect rows.select(:span("cash", "bonds")) == [0, 1, 2]
  expect rows.select(:one("total")) == [3] and rows.select(:all) == [0, 1, 2, 3]
  expect rows.select(:span("bonds", "cash")) fails Problem {
    message: "in table T, row bonds comes after cash",
  }

  expect rows.select(:one("gold")) fails Problem { message: "table T has no row gold" }
}

test "names have to be there, and distinct" {
  expect Axis("table T", "row", []) fails Problem { message: "table T has no rows" }
  expect Axis("table T", "row", [" "]) fails Problem { message: "table T has a row with no name" }
  expect Axis("table T", "row", ["a", "a"]) fails Problem { message: "table T lists row a twice" }
}
