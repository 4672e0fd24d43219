// What the searches for corrections share: it tries amounts on the checks, and keeps those that
// work.
import ./balance { Balance }
import ./candidate { Candidate }
import ./cluster { Cluster }
import ./correction { Action, Amounts, Change, outcome_with }
import ./equation { Equation, Outcome }
import ./figure { Cell }
import ./filing { Filing, TableInPeriod, table_of }
import ./suggestion { Readers }

// Failures are given by their positions in the findings.
pub type Trial {
  pub readonly filing: read Filing,
  pub readonly readers: read Readers,
  pub readonly candidates: Map<List<Cell>, Candidate>,  // the first form of each set of cells
  failures_by_table: Map<TableInPeriod, List<Size>>,
  most_cleared: Map<Size, Int>,   // for a failure, the most that a suspect clears along with it
  balances: Map<Size, Balance?>,  // for each finding that has been tried
}

pub fn Trial.new(filing: Filing, readers: Readers, clusters: [Cluster]) -> Trial {
  var failures_by_table = Map<TableInPeriod, List<Size>>()
  for at, finding in readers.findings {
    if finding.outcome is not :failed { continue }
    finding.equation.each_cell((cell, _) => {
      edit failures = failures_by_table.get_or_insert(table_of(cell), [])
      if failures.last() != at { failures.push(at) }
    })
  }

  var most_cleared = Map<Size, Int>()
  for cluster in clusters {
    for suspect in cluster.suspects {
      for at in suspect.clears {
        edit most = most_cleared.get_or_insert(at, 0)
        most = max(most, suspect.clears.size)
      }
    }
  }

  Trial { filing, readers, candidates: Map(), failures_by_table, most_cleared, balances: Map() }
}

// Whether clearing this failure, and `count` in all, is more than any suspect that clears it does.
pub fn Trial.beats_suspects(self, failure: Size, count: Int) -> Bool {
  count > (@most_cleared.get(failure) else 0)
}

// Whether a correction could be listed, if these were all the failures that read its cells. The
// searches skip by this and not by what's really cleared, since a set's first form hides its others
// even if it isn't listed itself.
fn Trial.is_promising(self, failures: [Size]) -> Bool {
  failures.any(at => @beats_suspects(at, failures.size))
}

// Returns the tables in which a correction could be listed.
pub fn Trial.promising_tables(self) -> List<TableInPeriod> {
  @failures_by_table.filter_map((at, failures) => if @is_promising(failures) { at } else { none })
}

// Returns the failures that read the table.
pub fn Trial.failures_in(self, table: TableInPeriod) -> [Size] { @failures_by_table[table] }

pub fn Trial.equation(self, at: Size) -> read Equation { @readers.findings[at].equation }

pub fn Trial.was(self, at: Size) -> Outcome { @readers.findings[at].outcome }

pub fn Trial.outcome(edit self, at: Size, amounts: Amounts) -> Outcome {
  equation = @readers.findings[at].equation
  balance = @balances.get_or_insert_by(at, () => Balance.of(equation))
  balance?.outcome(amounts) else outcome_with(equation, amounts)
}

// Returns the failures that the amounts clear, or none of them if those cells aren't promising.
pub fn Trial.cleared_by(edit self, amounts: Amounts) -> List<Size> {
  failures = @readers.of_any(amounts.keys()).filter(at => @was(at) is :failed)
  if not @is_promising(failures) { return [] }
  failures.filter(at => @outcome(at, amounts) is :passed)
}

// Keeps the amounts as a candidate, unless they do harm or their cells have a better form.
pub fn Trial.offer(edit self, action: Action, amounts: Amounts, clears: [Size]) {
  for at in @readers.of_any(amounts.keys()) {
    outcome = @outcome(at, amounts)
    if outcome != @was(at) and outcome is not :passed { return }
  }

  if amounts.any((cell, amount) => Change.written(cell, amount) is none) { return }

  candidate = Candidate(action, amounts, clears, @filing)
  if @candidates.get(candidate.cells) is some(kept) and not candidate.is_before(kept) { return }
  @candidates[copy candidate.cells] = candidate
}
