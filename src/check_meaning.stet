// What a check means, in the words of the claims. Nothing here runs.
part of check

// A check applies in the periods, rows and columns that it lists, if each table is due in the
// period that the formula reads it for.
pub spec fn Check.applies(self, filing: Filing, place: Place) -> Bool {
  references = @formula.mentions()
  is_listed(filing.periods, @periods, place.period)
    and references.all(reference => is_due(filing, reference, place.period))
    and steps_through(filing, references, :row, @rows, place.row)
    and steps_through(filing, references, :column, @columns, place.column)
}

// With no entries, the whole axis is listed.
spec fn is_listed(axis: Axis, entries: List<Text>?, position: Int) -> Bool {
  listed = entries else return 0 <= position < axis.names.size
  listed.any(entry => axis.selected(read_entry(axis, entry)).has(position))
}

spec fn is_due(filing: Filing, reference: Reference, period: Int) -> Bool {
  layout_of(filing, reference) is some(layout) and layout.due.has(period - reference.periods_back)
}

// Whether $row or $column takes this name. It takes just none if no reference uses it.
spec fn steps_through(
  filing: Filing,
  references: [Reference],
  direction: Direction,
  entries: List<Text>?,
  name: Text?,
) -> Bool {
  first = references.first_where(each => direction.index(each) is :current) else return name is none
  layout = layout_of(filing, first) else return false
  axis = direction.axis(layout)
  name is some(wanted)
    and axis.names.find(wanted) is some(position)
    and is_listed(axis, entries, position)
}

spec fn layout_of(filing: Filing, reference: Reference) -> Layout? {
  filing.layouts.get(try filing.tables.names.find(reference.table))
}

spec fn Direction.index(self, reference: Reference) -> Index {
  match self {
    :row => reference.rows
    :column => reference.columns
  }
}

spec fn Direction.axis(self, layout: Layout) -> Axis {
  match self {
    :row => layout.rows
    :column => layout.columns
  }
}
