// The places where checks apply, and the list that names each of them once.

// One check in one period, row and column. `check` is a position in the list of checks. A check
// that isn't repeated across rows has no row, and likewise for columns.
pub data Place { check: Size, period: Size, row: Text?, column: Text? }

// A check applies to every combination of these.
pub data Coverage { periods: Set<Size>, rows: Set<Text?>, columns: Set<Text?> }

pub spec fn Coverage.has(self, place: Place) -> Bool {
  @periods.has(place.period) and @rows.has(place.row) and @columns.has(place.column)
}

pub spec fn is_covered(coverages: [Coverage], place: Place) -> Bool {
  place.check < coverages.size and coverages[place.check].has(place)
}

pub fn list_places(coverages: [Coverage]) -> List<Place> {
  claim every place: Place {
    result.count_of(place) == if is_covered(coverages, place) { 1 } else { 0 }
  }

  var places = Set<Place>()
  for check, coverage in coverages {
    invariant every place: Place {
      places.has(place) == (place.check < check and is_covered(coverages, place))
    }

    coverage.add_places(check, edit places)
  }

  places.keys()
}

fn Coverage.add_places(self, check: Size, edit places: Set<Place>) {
  claim every place: Place {
    places.has(place) == ((old places).has(place) or (place.check == check and @has(place)))
  }

  for period in @periods { @add_period(check, period, edit places) }
}

fn Coverage.add_period(self, check: Size, period: Size, edit places: Set<Place>) {
  claim every place: Place {
    places.has(place)
      == ((old places).has(place)
        or (place.check == check
          and place.period == period
          and @rows.has(place.row)
          and @columns.has(place.column)))
  }

  for row in @rows { @add_row(check, period, row, edit places) }
}

fn Coverage.add_row(self, check: Size, period: Size, row: Text?, edit places: Set<Place>) {
  claim every place: Place {
    places.has(place)
      == ((old places).has(place)
        or (place.check == check
          and place.period == period
          and place.row == row
          and @columns.has(place.column)))
  }

  for column in @columns { places.add(Place { check, period, row, column }) }
}
