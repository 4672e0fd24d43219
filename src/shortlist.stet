// Runs the searches for mistakes that touch several cells, and picks the corrections to list.
import ./amount { try_amounts }
import ./budget { Budget, OutOfSteps, usual_steps }
import ./candidate { Candidate, Candidates, Kind }
import ./change { Amounts }
import ./cluster { Cluster, Quota }
import ./correction { Correction, confirm }
import ./filing { Filing }
import ./readers { Readers }
import ./swap { try_swaps }
import ./trial { Trial }
import ./units { try_units }

pub data Shortlist {
  corrections: List<Correction>,  // the likeliest first
  unlisted: Int,                  // how many more would do as well as one of those
  is_cut_short: Bool,             // whether some may have been missed
}

// A correction is listed if it's among the best for some failure that it clears. Of those that tie,
// each failure can bring in `quota`. The search stops after `steps`, and a quarter as many more are
// then allowed for confirming what it found.
pub fn find_corrections(
  filing: Filing,
  readers: Readers,
  clusters: [Cluster],
  quota: Quota,
  steps: Int = usual_steps,
) -> Shortlist {
  claim every correction in result.corrections { correction.is_sound(readers.findings) }

  var trial = Trial(filing, readers, clusters, Budget(steps)), is_cut_short = false
  search(edit trial) catch OutOfSteps(_) { is_cut_short = true }
  trial.budget.add(steps / 4)

  var candidates = replace(edit trial.candidates, Candidates())
  candidates.put_in_order(filing)

  var corrections = List<Correction>(), unlisted = 0, standings = Map<Size, Standing>()
  for at in 0..candidates.count() {
    candidate = candidates.get(at)
    fewest_rivals = listed_rivals(candidate, standings, trial).min() else continue
    if fewest_rivals >= quota {
      unlisted += 1
      continue
    }

    amounts = candidate.amounts()
    pay_to_confirm(edit trial, amounts) catch OutOfSteps(_) {
      return Shortlist { corrections, unlisted, is_cut_short: true }
    }

    correction = confirm(readers, candidate.action, amounts) else continue
    record(candidate, edit standings)
    corrections.push(correction)
  }

  Shortlist { corrections, unlisted, is_cut_short }
}

// The cheapest searches come first, so that they're done even if the steps run out.
fn search(edit trial: Trial) {
  try_units(edit trial)
  try_amounts(edit trial, 2)
  try_swaps(edit trial)
  try_amounts(edit trial, 3)
  try_amounts(edit trial, 4)
}

fn pay_to_confirm(edit trial: Trial, amounts: Amounts) {
  cells = trial.readers_of(amounts).sum(at => trial.breadth(at))
  trial.budget.spend(:judge, cells)
}

// For one failure: how many failures its best corrections clear, their kind, and how many of them
// are listed.
data Standing { clears: Int, kind: Kind, listed: Int = 0 }

// For each failure that the candidate is among the best for, counts the corrections so far.
fn listed_rivals(candidate: Candidate, standings: Map<Size, Standing>, trial: Trial) -> List<Int> {
  count = candidate.clears.size
  candidate.clears.filter_map(at => {
    if not trial.beats_suspects(at, count) { return none }
    best = standings.get(at) else return 0
    if count == best.clears and candidate.kind() == best.kind { best.listed } else { none }
  })
}

fn record(candidate: Candidate, edit standings: Map<Size, Standing>) {
  first = Standing { clears: candidate.clears.size, kind: candidate.kind() }
  for at in candidate.clears { standings.get_or_insert(at, first).listed += 1 }
}
