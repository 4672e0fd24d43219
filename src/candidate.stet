// The corrections that a search has found, before they're confirmed, and the order that they're
// listed in.
import ./change { Amounts, Change }
import ./correction { Action }
import ./figure { Cell }
import ./filing { Filing }
import ./fraction { Fraction }

// One wrong column can give millions, and each is needed until the search ends, if only to be
// counted. So they're packed into a few long lists, and share their cells and their actions.
pub type Candidates {
  entries: List<Entry> = [],
  numbers: List<u32> = [],
  texts: Text = "",
  actions: List<Action> = [],
  cells: List<Cell> = [],
  cell_numbers: Map<Cell, u32> = Map(),
}

// One candidate. In `numbers` it has its cells, by table, row and column, and then its failures. In
// `texts` it has each cell's new amount and a comma. The search pays a step or more for each
// number, so a u32 can count them.
data Entry {
  action: u32,
  cells_start: u32,
  clears_start: u32,
  clears_end: u32,
  texts_start: Size,
  texts_end: Size,
}

// An entry, as it's read.
pub type Candidate {
  pub readonly action: read Action,
  pub readonly clears: [u32],  // positions in the findings
  numbers: [u32],              // positions in `cells`
  cells: [Cell],
  texts: Str,
}

// The likeliest kind comes first.
pub type Kind = units | swap | same_amount

pub fn Candidates.new() -> Candidates { Candidates {} }

// The changes have to be in their cells' order, as `write_out` returns them.
pub fn Candidates.add(edit self, action: Action, changes: [Change], clears: [Size]) {
  if @actions.last() != action { @actions.push(action) }

  (cells_start, texts_start) = (u32(@numbers.size), @texts.size)
  for change in changes {
    number = @cell_numbers.get_or_insert(change.cell, u32(@cells.size))
    if number == @cells.size { @cells.push(change.cell) }
    @numbers.push(number)
    @texts.add("{change.text else ""},")
  }

  clears_start = u32(@numbers.size)
  for at in clears { @numbers.push(u32(at)) }
  @entries.push(Entry {
    action: u32(@actions.size - 1),
    cells_start,
    clears_start,
    clears_end: u32(@numbers.size),
    texts_start,
    texts_end: @texts.size,
  })
}

pub fn Candidates.count(self) -> Size { @entries.size }

pub fn Candidates.get(self, at: Size) -> Candidate { @unpack(@entries[at]) }

fn Candidates.unpack(self, entry: Entry) -> Candidate {
  Candidate {
    action: @actions[entry.action],
    clears: @numbers[entry.clears_start..entry.clears_end],
    numbers: @numbers[entry.cells_start..entry.clears_start],
    cells: @cells,
    texts: @texts[entry.texts_start..entry.texts_end],
  }
}

// Keeps just the first form of each set of cells, and puts the likeliest first.
pub fn Candidates.put_in_order(edit self, filing: Filing) {
  var entries = replace(edit @entries, [])

  // Forms of one set of cells may clear different numbers of failures, and so be far apart in the
  // final order. Sorting by cells brings them together, without a map of millions of sets.
  entries.sort_with((a, b) => @unpack(a).has_earlier_cells(@unpack(b)))
  @keep_first_forms(edit entries, filing)

  entries.sort_with((a, b) => @unpack(a).is_before(@unpack(b), filing))
  @entries = entries
}

// Keeps the likeliest of each run of entries that have the same cells. It works in place, since a
// second list could take as much memory again.
fn Candidates.keep_first_forms(self, edit entries: List<Entry>, filing: Filing) {
  var kept = 0
  for at in 0..entries.size {
    candidate = @unpack(entries[at])
    if kept == 0 or candidate.numbers != @unpack(entries[kept - 1]).numbers {
      kept += 1
    } else if not candidate.is_before(@unpack(entries[kept - 1]), filing) {
      continue
    }

    entries[kept - 1] = entries[at]
  }

  entries.truncate(kept)
}

pub fn Candidate.amounts(self) -> Amounts {
  var amounts = Amounts()
  texts = @texts.split(',').list()
  for at, number in @numbers {
    amounts[@cells[number]] = if texts[at].is_empty() {
      none
    } else {
      Fraction.parse(texts[at]) catch _ { panic("it was written as a change") }
    }
  }

  amounts
}

pub fn Candidate.kind(self) -> Kind {
  match @action {
    :multiply(_) | :divide(_) => :units
    :swap_figures | :swap_rows(_, _) | :swap_columns(_, _) => :swap
    :move_each(_) => :same_amount
  }
}

fn Candidate.is_before(self, other: Candidate, filing: Filing) -> Bool {
  if @rank() != other.rank() { return @rank() < other.rank() }
  if @numbers != other.numbers { return @has_earlier_cells(other) }

  (amounts, others) = (@amounts(), other.amounts())
  if is_less(distance(amounts, filing), distance(others, filing)) is some(answer) { return answer }

  // The rest only makes the choice between two forms independent of the order of the search.
  (:move_each(amount), :move_each(other_amount)) = (@action, other.action)
    else return @action is :swap_rows(_, _) and other.action is :swap_columns(_, _)
  if is_less(amount, other_amount) is some(answer) { return answer }
  for cell, moved in amounts {
    (some(a), some(b)) = (moved, others[cell]) else panic("blanks don't move")
    if is_less(a, b) is some(answer) { return answer }
  }

  false
}

// Fewer cells come first.
fn Candidate.has_earlier_cells(self, other: Candidate) -> Bool {
  if @numbers.size != other.numbers.size { return @numbers.size < other.numbers.size }
  for at, number in @numbers {
    if number != other.numbers[at] { return @cells[number] < @cells[other.numbers[at]] }
  }

  false
}

// How far the cells move in all.
fn distance(amounts: Amounts, filing: Filing) -> Fraction {
  zero = Fraction.from_int(0)
  var total = copy zero
  for cell, amount in amounts {
    total = total.plus((amount else zero).minus(filing.figure(cell).amount else zero).absolute())
  }

  total
}

// Returns none for a tie.
fn is_less(a: Fraction, b: Fraction) -> Bool? {
  order = a.compare(b)
  if order == 0 { none } else { order < 0 }
}

fn Candidate.rank(self) -> (Int, Int, Int, Int) {
  (-@clears.size, Int(@kind()), @numbers.size, -@cells[@numbers[0]].period)
}
