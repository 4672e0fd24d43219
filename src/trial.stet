// What the searches for corrections share: it tries amounts on the checks, and keeps those that
// work. Each method that spends the budget fails with OutOfSteps once that's gone.
import ./balance { Balance, Push }
import ./budget { Budget }
import ./candidate { Candidates }
import ./change { Amounts, outcome_with, write_out }
import ./cluster { Cluster }
import ./correction { Action }
import ./equation { Equation, Outcome }
import ./figure { Cell, Figure }
import ./filing { Filing, TableInPeriod, table_of }
import ./fraction { Fraction }
import ./readers { Readers }

// Failures are given by their positions in the findings.
pub type Trial {
  pub readonly filing: read Filing,
  pub readonly readers: read Readers,
  pub candidates: Candidates,
  pub budget: Budget,
  failures_by_table: Map<TableInPeriod, List<Size>>,
  most_cleared: Map<Size, Int>,  // for a failure, the most that a suspect clears along with it
  gauges: Map<Size, Gauge>,      // for each finding that has been tried
}

data Gauge { breadth: Int, balance: Balance? }

fn Gauge.new(equation: Equation, edit budget: Budget) -> Gauge {
  breadth = equation.breadth()
  budget.allow_for_side(equation.left)
  budget.allow_for_side(equation.right)
  budget.spend(:store, breadth)
  Gauge { breadth, balance: Balance.of(equation) }
}

pub fn Trial.new(filing: Filing, readers: Readers, clusters: [Cluster], budget: Budget) -> Trial {
  var failures_by_table = Map<TableInPeriod, List<Size>>()
  for at, finding in readers.findings {
    if finding.outcome is not :failed { continue }
    finding.equation.each_cell((cell, _) => {
      edit failures = failures_by_table.get_or_insert(table_of(cell), [])
      if failures.last() != at { failures.push(at) }
    })
  }

  var most_cleared = Map<Size, Int>()
  for cluster in clusters {
    for suspect in cluster.suspects {
      for at in suspect.clears {
        edit most = most_cleared.get_or_insert(at, 0)
        most = max(most, suspect.clears.size)
      }
    }
  }

  Trial {
    filing,
    readers,
    candidates: Candidates(),
    budget,
    failures_by_table,
    most_cleared,
    gauges: Map(),
  }
}

// Whether clearing this failure, and `count` in all, is more than any suspect that clears it does.
pub fn Trial.beats_suspects(self, failure: Size, count: Int) -> Bool {
  count > (@most_cleared.get(failure) else 0)
}

// Whether a correction could be listed, if these were all the failures that read its cells. The
// searches skip by this and not by what's really cleared, since a set's first form hides its others
// even if it isn't listed itself.
fn Trial.is_promising(self, failures: [Size]) -> Bool {
  failures.any(at => @beats_suspects(at, failures.size))
}

// Returns the tables in which a correction could be listed.
pub fn Trial.promising_tables(self) -> List<TableInPeriod> {
  @failures_by_table.filter_map((at, failures) => if @is_promising(failures) { at } else { none })
}

// Returns the failures that read a period in which a correction could be listed. Those that the
// suspects explain least come first.
pub fn Trial.promising_failures(self) -> List<Size> {
  var by_period = Map<Size, Set<Size>>(), promising = Set<Size>()
  for at, failures in @failures_by_table {
    by_period.get_or_insert(at.period, Set()).extend(failures)
  }

  for _, failures in by_period {
    if @is_promising(failures.keys()) { promising.add_all(failures) }
  }

  promising.keys().sorted_by(at => (@most_cleared.get(at) else 0, at))
}

// Returns the failures that read the table.
pub fn Trial.failures_in(self, table: TableInPeriod) -> [Size] { @failures_by_table[table] }

pub fn Trial.equation(self, at: Size) -> read Equation { @readers.findings[at].equation }

pub fn Trial.was(self, at: Size) -> Outcome { @readers.findings[at].outcome }

// Returns a figure that a search is about to work with.
pub fn Trial.figure(edit self, cell: Cell) -> Frozen<Figure> {
  figure = @filing.figure(cell)
  @budget.allow_for_figure(figure)
  @budget.spend(:calculate)
  figure
}

// Returns the positions of the findings that read any of these cells, in order.
pub fn Trial.readers_of(edit self, amounts: Amounts) -> List<Size> {
  cells = amounts.keys()
  @budget.spend(:look_up, cells.sum(cell => 1 + @readers.of(cell).size))
  @readers.of_any(cells)
}

fn Trial.prepare(edit self, at: Size) {
  if not @gauges.has(at) {
    @gauges[at] = Gauge(@readers.findings[at].equation, edit @budget)
  }
}

pub fn Trial.outcome(edit self, at: Size, amounts: Amounts) -> Outcome {
  @prepare(at)
  gauge = @gauges[at]
  if gauge.balance is some(balance) { return balance.outcome(amounts, edit @budget) }

  @budget.spend(:judge, gauge.breadth)
  outcome_with(@equation(at), amounts)
}

// Returns the left side minus the right, on the figures as reported, if both are sums.
pub fn Trial.gap(edit self, at: Size) -> Fraction? {
  @prepare(at)
  @gauges[at].balance?.gap
}

// How many times the check reads a cell.
pub fn Trial.breadth(edit self, at: Size) -> Int {
  @prepare(at)
  @gauges[at].breadth
}

// If the check doesn't pass with these amounts, any cure has to make one of these pushes.
pub fn Trial.pushes(edit self, at: Size, amounts: Amounts) -> List<Push> {
  breadth = @breadth(at)
  @budget.spend(:look_up, breadth)
  if @gauges[at].balance is some(balance) { return balance.pushes(amounts) }

  cells = @equation(at).cells()
  cells.keys().flat_map(cell => [true, false].map(is_upward => Push { cell, is_upward }))
}

// Returns the failures that the amounts clear, or none of them if those cells aren't promising.
pub fn Trial.cleared_by(edit self, amounts: Amounts) -> List<Size> {
  failures = @readers_of(amounts).filter(at => @was(at) is :failed)
  if not @is_promising(failures) { return [] }
  failures.filter(at => @outcome(at, amounts) is :passed)
}

// Whether no outcome would change, except to a pass.
pub fn Trial.is_harmless(edit self, amounts: Amounts) -> Bool {
  @readers_of(amounts).all(at => {
    outcome = @outcome(at, amounts)
    outcome == @was(at) or outcome is :passed
  })
}

// Keeps the amounts as a candidate, unless they can't be written.
pub fn Trial.keep(edit self, action: Action, amounts: Amounts, clears: [Size]) {
  @budget.spend(:store, amounts.size)
  if write_out(amounts) is some(changes) { @candidates.add(action, changes, clears) }
}
