// A correction that a search has found, before it's confirmed, and the order that they're listed
// in.
import ./correction { Action, Amounts }
import ./figure { Cell }
import ./filing { Filing }
import ./fraction { Fraction }

// The likeliest kind comes first.
pub type Kind = units | swap | same_amount

pub type Candidate {
  pub readonly action: Action,
  pub readonly amounts: Amounts,
  pub readonly cells: List<Cell>,   // by table, row and column
  pub readonly clears: List<Size>,  // positions in the findings
  change: Fraction,                 // how far its cells move in all
}

pub fn Candidate.new(
  action: Action,
  amounts: Amounts,
  clears: [Size],
  filing: Filing,
) -> Candidate {
  zero = Fraction.from_int(0)
  var change = copy zero
  for cell, amount in amounts {
    change = change.plus((amount else zero).minus(filing.figure(cell).amount else zero).absolute())
  }

  Candidate { action, amounts, cells: amounts.keys().sorted(), clears, change }
}

pub fn Candidate.kind(self) -> Kind {
  match @action {
    :multiply(_) | :divide(_) => :units
    :swap_figures | :swap_rows(_, _) | :swap_columns(_, _) => :swap
    :move_each(_) => :same_amount
  }
}

pub fn Candidate.is_before(self, other: Candidate) -> Bool {
  if @rank() != other.rank() { return @rank() < other.rank() }
  if @cells != other.cells { return @cells < other.cells }
  if is_less(@change, other.change) is some(answer) { return answer }

  // The rest only makes the choice between two forms independent of the order of the search.
  (:move_each(amount), :move_each(other_amount)) = (@action, other.action)
    else return @action is :swap_rows(_, _) and other.action is :swap_columns(_, _)
  if is_less(amount, other_amount) is some(answer) { return answer }
  for cell in @cells {
    (some(a), some(b)) = (@amounts[cell], other.amounts[cell]) else panic("blanks don't move")
    if is_less(a, b) is some(answer) { return answer }
  }

  false
}

// Returns none for a tie.
fn is_less(a: Fraction, b: Fraction) -> Bool? {
  order = a.compare(b)
  if order == 0 { none } else { order < 0 }
}

fn Candidate.rank(self) -> (Int, Int, Int, Int) {
  (-@clears.size, Int(@kind()), @cells.size, -@cells[0].period)
}
