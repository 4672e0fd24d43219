// Runs the searches for mistakes that touch several cells, and picks the corrections to list.
import ./budget { Budget, OutOfSteps, usual_steps }
import ./candidate { Candidate, Candidates }
import ./change { Amounts }
import ./cluster { Cluster }
import ./correction { Correction, confirm }
import ./filing { Filing }
import ./quota { Merit, Quota, Roster }
import ./readers { Readers }
import ./same_amount { try_same_amount }
import ./swap { try_swaps }
import ./trial { Trial }
import ./units { try_units }

pub data Shortlist {
  corrections: List<Correction>,  // the likeliest first
  unlisted: Int,                  // how many more would do as well as one of those
  is_cut_short: Bool,             // whether some may have been missed
}

// A correction is listed if it's among the best for some failure that it clears. Of those that tie,
// each failure can bring in `quota`. The search stops after `steps`, and a quarter as many more are
// then allowed for confirming what it found.
pub fn find_corrections(
  filing: Filing,
  readers: Readers,
  clusters: [Cluster],
  quota: Quota,
  steps: Int = usual_steps,
) -> Shortlist {
  claim every correction in result.corrections { correction.is_sound(readers.findings) }

  var trial = Trial(filing, readers, clusters, Budget(steps)), is_cut_short = false
  search(edit trial) catch OutOfSteps(_) { is_cut_short = true }
  trial.budget.add(steps / 4)

  var candidates = replace(edit trial.candidates, Candidates())
  candidates.put_in_order(filing)

  var corrections = List<Correction>(), roster = Roster(quota)
  for at in 0..candidates.count() {
    candidate = candidates.get(at)
    merit = merit_of(candidate)
    if not roster.offer(merit, failures_won(candidate, trial)) { continue }

    amounts = candidate.amounts()
    pay_to_confirm(edit trial, amounts) catch OutOfSteps(_) {
      return Shortlist { corrections, unlisted: roster.unlisted, is_cut_short: true }
    }

    correction = confirm(readers, candidate.action, amounts) else continue
    roster.record(merit, candidate.clears.map(failure => Size(failure)))
    corrections.push(correction)
  }

  Shortlist { corrections, unlisted: roster.unlisted, is_cut_short }
}

// The cheapest searches come first, so that they're done even if the steps run out.
fn search(edit trial: Trial) {
  try_units(edit trial)
  try_same_amount(edit trial, 2)
  try_swaps(edit trial)
  try_same_amount(edit trial, 3)
  try_same_amount(edit trial, 4)
}

fn pay_to_confirm(edit trial: Trial, amounts: Amounts) {
  cells = trial.readers_of(amounts).sum(at => trial.breadth(at))
  trial.budget.spend(:judge, cells)
}

// Of two that clear as many failures, the one of the earlier kind is the better.
fn merit_of(candidate: Candidate) -> Merit {
  Merit { clears: candidate.clears.size, tie_break: -Int(candidate.kind()) }
}

// Returns the failures for which it does better than every suspect. No others can bring it in.
fn failures_won(candidate: Candidate, trial: Trial) -> List<Size> {
  count = candidate.clears.size
  candidate.clears.filter_map(at => if trial.beats_suspects(at, count) { Size(at) } else { none })
}
