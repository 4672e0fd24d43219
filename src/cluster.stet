// Groups the failures that share cells, and picks the cells that best explain each group.
import ./figure { Cell }
import ./finding { Finding }
import ./proposal { Proposal, propose }
import ./quota { Merit, Quota, Roster }
import ./readers { Readers }
import ./suggestion { Gate, Suggestion }

// Failures are given by their positions in the findings.
pub data Cluster {
  failures: List<Size>,
  suspects: List<Suggestion>,  // the likeliest first
  unlisted: Int,               // how many more cells would do as well as one of the suspects
  unexplained: List<Size>,     // the failures that no suspect clears
  common_cells: List<Cell>,    // the cells that most of those read, if any two read the same one
}

// A cell is a suspect for a failure if no other cell that clears it clears more. Of those that tie,
// each failure can bring in `suspects_per_failure`. The largest cluster comes first.
pub fn explain(readers: Readers, suspects_per_failure: Quota) -> List<Cluster> {
  claim every cluster in result, suspect in cluster.suspects { suspect.is_sound(readers.findings) }

  by_cell = Map.of(propose(readers.findings), proposal => (proposal.cell, copy proposal))
  var groups = group_failures(readers)
  groups.sort_by(group => -group.failures.size)
  var gate = Gate(readers), clusters = List<Cluster>()
  for group in groups {
    invariant gate.readers.findings == readers.findings
    invariant every cluster in clusters, suspect in cluster.suspects {
      suspect.is_sound(readers.findings)
    }

    var proposals = group.cells.filter_map(cell => by_cell.get(cell).map(found => copy found))
    proposals.sort_by(proposal => rank(proposal, readers))
    clusters.push(explain_group(group.failures, proposals, edit gate, suspects_per_failure))
  }

  clusters
}

data Group { failures: List<Size>, cells: Set<Cell> }

// Two failures are in one group if they read the same cell, or are linked by others that do.
fn group_failures(readers: Readers) -> List<Group> {
  findings = readers.findings
  var groups = List<Group>(), is_waiting = findings.map(finding => finding.outcome is :failed)
  for start in 0..findings.size {
    if not replace(edit is_waiting[start], false) { continue }

    var failures: List<Size> = [start], cells = Set<Cell>(), done = 0
    while done < failures.size {
      findings[failures[done]].equation.each_cell((cell, _) => {
        if not cells.has(cell) {
          cells.add(cell)
          for at in readers.of(cell) {
            if replace(edit is_waiting[at], false) { failures.push(at) }
          }
        }
      })

      done += 1
    }

    groups.push(Group { failures: failures.sorted(), cells })
  }

  groups
}

// A cell is likelier to be wrong if it clears more failures, if a slip of the hand accounts for it,
// if fewer passing checks vouch for it, and if it's from a later period, since the earlier ones
// were checked when they were filed.
fn rank(proposal: Proposal, readers: Readers) -> (Int, Bool, Int, Int, Cell) {
  vouchers = readers.of(proposal.cell).count(at => readers.findings[at].outcome is :passed)
  (-proposal.clears.size, not proposal.undoes_slip, vouchers, -proposal.cell.period, proposal.cell)
}

// `proposals` are in order of rank.
fn explain_group(
  failures: [Size],
  proposals: [Proposal],
  edit gate: Gate,
  suspects_per_failure: Quota,
) -> Cluster {
  claim gate.readers.findings == old gate.readers.findings
  claim every suspect in result.suspects { suspect.is_sound(gate.readers.findings) }

  var suspects = List<Suggestion>(), roster = Roster(suspects_per_failure)
  for proposal in proposals {
    if not roster.offer(Merit { clears: proposal.clears.size }, proposal.clears) { continue }
    suspect = gate.confirm(proposal.cell, proposal.amount) else continue

    // As it's written, the value may clear other failures than the search expected.
    roster.record(Merit { clears: suspect.clears.size }, suspect.clears)
    suspects.push(suspect)
  }

  unexplained = failures.filter(at => not roster.has_cure_for(at))
  common_cells = most_read_cells(unexplained, gate.readers.findings)
  Cluster { failures, suspects, unlisted: roster.unlisted, unexplained, common_cells }
}

fn most_read_cells(failures: [Size], findings: [Finding]) -> List<Cell> {
  var counts = Map<Cell, Int>()
  for at in failures {
    for cell in findings[at].equation.cells() { counts.increment(cell) }
  }

  most = counts.values().max() else return []
  if most < 2 { return [] }
  counts.filter_map((cell, count) => if count == most { cell } else { none }).sorted()
}
