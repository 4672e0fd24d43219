// Limits how many equally good cures are listed for one failure, and counts the rest. Suspects and
// corrections each have a roster, and differ only in the merit and the failures that they give it.

pub type Quota = Int where it >= 1

pub const usual_quota: Quota = 5

// The greater is the better. `tie_break` decides between cures that clear as many failures.
pub data Merit { clears: Int, tie_break: Int = 0 }

Merit is Ordered

// Cures have to be offered best first. Failures are given by their positions in the findings.
pub type Roster {
  pub readonly unlisted: Int = 0,  // how many more would do as well as one that's listed
  quota: Quota,
  standings: Map<Size, Standing> = Map(),
}

// For one failure: the merit of the first cure that was listed, and how many have been.
data Standing { best: Merit, listed: Int = 0 }

pub fn Roster.new(quota: Quota) -> Roster { Roster { quota } }

// Returns true if, for one of these failures, the cure is among the best and there's still room.
// If it's among the best only where there's no room, it's counted as unlisted.
pub fn Roster.offer(edit self, merit: Merit, failures: [Size]) -> Bool {
  var is_among_best = false
  for at in failures {
    standing = @standings.get(at) else return true
    if merit < standing.best { continue }
    if standing.listed < @quota { return true }
    is_among_best = true
  }

  if is_among_best { @unlisted += 1 }
  false
}

// A cure that's listed takes up room for each failure that it clears.
pub fn Roster.record(edit self, merit: Merit, clears: [Size]) {
  for at in clears {
    @standings.get_or_insert(at, Standing { best: merit }).listed += 1
  }
}

pub fn Roster.has_cure_for(self, failure: Size) -> Bool { @standings.has(failure) }
