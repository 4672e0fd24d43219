// The range of one sum divided by another, for each amount that the search tries in one cell.
//
// Plot the top against the bottom for all true amounts, and they fill a polygon. Each cell gives it
// two opposite edges, whose slope is the ratio of the cell's weights. A new amount only moves the
// polygon, and may stretch those edges. So all the cells share one outline, and each try is a
// binary search of its corners, however long the sums are.
import ./expression { Expression }
import ./figure { Cell }
import ./fraction { Fraction }
import ./quotient { Pair, components_of }
import ./range { Range }

// Half of the polygon, measured from its centre and at twice its size. Edge `n` goes from corner
// `n` to the next, in direction `n`. The steepest comes first, and parallel edges are joined.
data Outline { directions: List<Pair>, corners: List<Pair> }

// How one cell bears on a quotient. `width` is that of its range as it was reported.
pub type Lever { outline: Frozen<Outline>, edge: Size, direction: Pair, width: Fraction }

data Edge { item: Expression, direction: Pair, width: Fraction }

// Returns a lever for each wanted cell in the two sums.
pub fn levers_of(top: Expression, bottom: Expression, wanted: Set<Cell>) -> Map<Cell, Lever> {
  components = components_of(top, bottom, :zero) else panic("a blank is taken for zero")
  var edges = components.map(each => Edge {
    item: each.item,
    direction: rightward(each.weights),
    width: width(each.range),
  })

  edges.sort_with((a, b) => is_steeper(a.direction, b.direction))

  var corner = Pair.zero()
  for edge in edges {
    corner = corner.plus(edge.direction.times(edge.width.negated()))
  }

  var directions = List<Pair>(), corners = List<Pair>(), positions = List<Size>()
  for edge in edges {
    if directions.last() is not some(last) or is_steeper(last, edge.direction) {
      directions.push(edge.direction)
      corners.push(corner)
    }

    positions.push(directions.size - 1)
    corner = corner.plus(edge.direction.times(edge.width.plus(edge.width)))
  }

  corners.push(corner)
  outline = Frozen.of(Outline { directions, corners })
  var levers = Map<Cell, Lever>()
  for at, edge in edges {
    if edge.item is :cell(cell, _) and wanted.has(cell) {
      levers[cell] = Lever {
        outline,
        edge: positions[at],
        direction: edge.direction,
        width: edge.width,
      }
    }
  }

  levers
}

fn width(range: Range) -> Fraction { range.high.minus(range.low) }

// An edge can be followed either way. This picks the way that raises the bottom, or else the top.
fn rightward(weights: Pair) -> Pair {
  if (weights.bottom.sign(), weights.top.sign()) < (0, 0) {
    weights.times(Fraction.from_int(-1))
  } else {
    weights
  }
}

fn is_steeper(a: Pair, b: Pair) -> Bool {
  b.bottom.sign() > 0 and (a.bottom.sign() == 0 or a.ratio().compare(b.ratio()) > 0)
}

// Returns the quotient's range when the cell's is `figure`, and that gives the two sums these
// ranges. It's none if the bottom could be zero.
pub fn Lever.range(self, top: Range, bottom: Range, figure: Range) -> Range? {
  if bottom.holds_zero() { return none }

  centre = Pair { top: top.low.plus(top.high), bottom: bottom.low.plus(bottom.high) }
  stretch = width(figure).minus(@width)
  first = @tangent(centre, stretch)

  // The other half of the polygon is this half of its mirror image, which has the same ratios.
  last = @tangent(centre.times(Fraction.from_int(-1)), stretch)
  Range { low: first.lesser(last), high: first.greater(last) }
}

// Returns the ratio at the corner where a line from the origin touches the outline. That's the
// first one whose next edge is less steep than the line.
fn Lever.tangent(self, centre: Pair, stretch: Fraction) -> Fraction {
  var low = 0, high = @outline.directions.size
  loop {
    middle = (low + high) / 2
    ratio = centre.plus(@corner(middle, stretch)).ratio()
    if low == high { return ratio }
    if @outline.directions[middle].is_over(ratio) { low = middle + 1 } else { high = middle }
  }
}

// Returns a corner of the outline, once the cell's range is wider by `stretch`.
fn Lever.corner(self, at: Size, stretch: Fraction) -> Pair {
  corner = @outline.corners[at]
  if stretch.sign() == 0 { return corner }
  corner.plus(@direction.times(if at <= @edge { stretch.negated() } else { stretch }))
}
