// An equation with the ranges of its parts worked out. Judging it with a new amount in one cell
// only works out the parts that hold the cell, so a long sum costs little more than a short one.
// change.stet compares it with the other ways to judge a check again.
import ./change { Change, changed, changed_equation, substitute }
import ./equation { Comparison, Equation, Outcome }
import ./expression { Binary, Blanks, Expression, Unary }
import ./figure { Cell }
import ./range { Range }

pub type Tally {
  left: Frozen<Node>,
  comparison: Comparison,
  right: Frozen<Node>,
  blanks: Blanks,
  repeats_a_cell: Bool,
}
  claim @left.is_right(@blanks) and @right.is_right(@blanks)
  claim @repeats_a_cell
    == not Expression.binary(:add, @left.side(), @right.side()).reads_no_cell_twice()

// `range` is the rough one. Tallies that differ in a few cells share the rest of their nodes.
data Node { shape: Shape, range: Range?, extent: Extent? }

type Shape =
  | short(Expression)
  | unary(Unary, Frozen<Node>)
  | binary(Binary, Frozen<Node>, Frozen<Node>)

// The least and the greatest cell that a node reads. A span lists its cells in order, so its
// halves' extents don't overlap.
data Extent { first: Cell, last: Cell }

// A part that reads no more cells than this is worked out whole, which saves memory.
const most_short_cells = 16

pub spec fn Tally.equation(self) -> Equation {
  Equation { left: @left.side(), comparison: @comparison, right: @right.side(), blanks: @blanks }
}

spec fn Node.side(self) -> Expression {
  match @shape {
    :short(side) => side
    :unary(operator, operand) => :unary(operator, operand.side())
    :binary(operator, left, right) => :binary(operator, left.side(), right.side())
  }
}

spec fn Node.is_right(self, blanks: Blanks) -> Bool {
  @range == @side().rough_range(blanks) and covers(@extent, @side()) and @shape.is_right(blanks)
}

spec fn Shape.is_right(self, blanks: Blanks) -> Bool {
  match self {
    :short(_) => true
    :unary(_, operand) => operand.is_right(blanks)
    :binary(_, left, right) => left.is_right(blanks) and right.is_right(blanks)
  }
}

spec fn covers(extent: Extent?, side: Expression) -> Bool {
  every cell: Cell { not side.reads(cell) or could_read(extent, cell) }
}

pub fn Tally.new(equation: Equation) -> Tally {
  claim result.equation() == equation

  Tally {
    left: node_of(equation.left, equation.blanks),
    comparison: equation.comparison,
    right: node_of(equation.right, equation.blanks),
    blanks: equation.blanks,
    repeats_a_cell: equation.repeats_a_cell(),
  }
}

pub fn Tally.with_change(self, change: Change) -> Tally {
  claim result.equation() == changed_equation(@equation(), [change])

  Tally {
    ..self,
    left: node_with(@left, change, @blanks),
    right: node_with(@right, change, @blanks),
  }
}

// If a cell repeats and the rough ranges leave the outcome in doubt, it's judged in full.
pub fn Tally.outcome(self) -> Outcome {
  claim result == @equation().judgment()

  glance = @comparison.glance(@left.range, @right.range)
  if glance.is_certain or not @repeats_a_cell { return glance.outcome }

  (left, right) = (@left.expression(), @right.expression())
  Equation { left, comparison: @comparison, right, blanks: @blanks }.careful_outcome()
}

fn node_of(side: Expression, blanks: Blanks) -> Frozen<Node> {
  claim result.side() == side and result.is_right(blanks)

  is_long = side.breadth() > most_short_cells
  shape: Shape = match side {
    :unary(operator, operand) if is_long => :unary(operator, node_of(operand, blanks))
    :binary(operator, left, right) if is_long =>
      :binary(operator, node_of(left, blanks), node_of(right, blanks))
    else => :short(side)
  }

  Frozen.of(Node { range: shape.range(blanks), shape, extent: extent_of(side) })
}

fn node_with(node: Frozen<Node>, change: Change, blanks: Blanks) -> Frozen<Node> {
  proved require node.is_right(blanks)
  claim result.side() == changed(node.side(), [change]) and result.is_right(blanks)

  if not could_read(node.extent, change.cell) { return node }
  shape: Shape = match node.shape {
    :short(side) => :short(substitute(side, cell => change.amount_for(cell)))
    :unary(operator, operand) => :unary(operator, node_with(operand, change, blanks))
    :binary(operator, left, right) =>
      :binary(operator, node_with(left, change, blanks), node_with(right, change, blanks))
  }

  Frozen.of(Node { range: shape.range(blanks), shape, extent: node.extent })
}

fn Shape.range(self, blanks: Blanks) -> Range? {
  match self {
    :short(side) => side.range(blanks, :rough)
    :unary(operator, operand) => operator.apply(try operand.range)
    :binary(operator, left, right) => operator.apply(try left.range, try right.range)
  }
}

fn Node.expression(self) -> Expression {
  claim result == @side()

  match @shape {
    :short(side) => side
    :unary(operator, operand) => :unary(operator, operand.expression())
    :binary(operator, left, right) => :binary(operator, left.expression(), right.expression())
  }
}

fn could_read(extent: Extent?, cell: Cell) -> Bool {
  extent is some(cells) and cells.first <= cell <= cells.last
}

fn extent_of(side: Expression) -> Extent? {
  claim covers(result, side)

  match side {
    :number(_) => none
    :cell(cell, _) => Extent { first: cell, last: cell }
    :unary(_, operand) => extent_of(operand)
    :binary(_, left, right) => {
      a = extent_of(left) else return extent_of(right)
      b = extent_of(right) else return a
      Extent { first: min(a.first, b.first), last: max(a.last, b.last) }
    }
  }
}
