// A correction that a search has found, before it's confirmed, and the order that they're listed
// in.
import ./correction { Action, Amounts }
import ./figure { Cell }
import ./filing { Filing }
import ./fraction { Fraction }

// The likeliest kind comes first.
pub type Kind = units | swap | same_amount

pub type Candidate {
  pub readonly action: Action,
  pub readonly amounts: Amounts,
  pub readonly cells: List<Cell>,   // by table, row and column
  pub readonly clears: List<Size>,  // positions in the findings
  change: Fraction,                 // how far its cells move in all
}

pub fn Candidate.new(
  action: Action,
  amounts: Amounts,
  clears: [Size],
  filing: Filing,
) -> Candidate {
  zero = Fraction.from_int(0)
  var change = copy zero
  for cell, amount in amounts {
    change = change.plus((amount else zero).minus(filing.figure(cell).amount else zero).absolute())
  }

  Candidate { action, amounts, cells: amounts.keys().sorted(), clears, change }
}

pub fn Candidate.kind(self) -> Kind {
  match @action {
    :multiply(_) | :divide(_) => :units
    :swap_figures | :swap_rows(_, _) | :swap_columns(_, _) => :swap
    :move_each(_) => :same_amount
  }
}

pub fn Candidate.is_before(self, other: Candidate) -> Bool {
  if @rank() != other.rank() { return @rank() < other.rank() }
  if @cells != other.cells { return @cells < other.cells }
  order = @change.compare(other.change)
  if order != 0 { return order < 0 }

  @action is :swap_rows(_, _) and other.action is :swap_columns(_, _)
}

fn Candidate.rank(self) -> (Int, Int, Int, Int) {
  (-@clears.size, Int(@kind()), @cells.size, -@cells[0].period)
}
