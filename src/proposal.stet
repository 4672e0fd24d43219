// For each cell in a failed check, searches for the amount that clears most failures and does no
// harm.
import big { Integer }
import ./curve { Curve, face_value_curves, gap_curves }
import ./equation { Outcome }
import ./figure { Cell, Figure }
import ./finding { Finding }
import ./fraction { Fraction }
import ./grid { Grid, Stretch, distance }
import ./profile { Profile, outcome_at }
import ./slip { guesses }

// What the search expects of an amount, before it's confirmed. `clears` has positions in the
// findings.
pub data Proposal { cell: Cell, amount: Fraction, clears: List<Size>, undoes_slip: Bool }

// A finding that reads the cell, and how it depends on it. Only a failed equality has an
// `imbalance`, which is its gap if the other figures are taken just as they were reported.
data Dependent { at: Size, gap: Curve, imbalance: Curve? }
data Response { at: Size, was: Outcome, profile: Profile, imbalance: Curve? }

pub fn propose(findings: [Finding]) -> List<Proposal> {
  var figures = Map<Cell, Figure>()
  for finding in findings {
    if finding.outcome is :failed {
      finding.equation.each_cell((cell, figure) => { figures[cell] = copy figure })
    }
  }

  wanted = Set.of(figures.keys())
  var dependents = Map<Cell, List<Dependent>>()
  for at, finding in findings {
    var is_involved = false
    finding.equation.each_cell((cell, _) => if wanted.has(cell) { is_involved = true })
    if not is_involved { continue }

    var imbalances = if finding.outcome is :failed and finding.equation.comparison is :equal {
      face_value_curves(finding.equation, wanted)
    } else {
      Map<Cell, Curve>()
    }

    for cell, gap in take gap_curves(finding.equation, wanted) {
      imbalance = imbalances.swap_remove(cell)
      dependents.get_or_insert(cell, []).push(Dependent { at, gap, imbalance })
    }
  }

  figures.filter_map((cell, figure) => {
    readers = dependents.get(cell) else panic("a failed check has a curve for each of its cells")
    match figure.precision {
      :rounded(step) =>
        propose_on(Grid { step, precision: figure.precision }, cell, figure, readers, findings)
      :exact => propose_exact(cell, figure, readers, findings)
    }
  })
}

// How many more decimals an exact figure may get than it or anything beside it has. A rate can need
// any number, so the search has to stop somewhere, and a spreadsheet keeps no more digits.
const extra_decimals = 17

// An exact figure is tried with the decimals that it has, then with as many as anything that it's
// compared with, and then with more. It only gains decimals if that clears more failures.
fn propose_exact(
  cell: Cell,
  figure: Figure,
  dependents: [Dependent],
  findings: [Finding],
) -> Proposal? {
  own = figure.amount?.decimals() else 0
  var nearby = own
  for dependent in dependents {
    dependent.gap.each_constant(range => { nearby = max(nearby, range.low.decimals() else 0) })
  }

  plain = propose_on(Grid.exact(own), cell, figure, dependents, findings)
  cleared = plain?.clears.size else 0
  if cleared == dependents.count(each => findings[each.at].outcome is :failed) { return plain }

  // Each grid holds the coarser ones, so the finest shows how many failures can be cleared.
  limit = nearby + extra_decimals
  finest = propose_on(Grid.exact(limit), cell, figure, dependents, findings) else return plain
  if finest.clears.size <= cleared { return plain }

  for decimals in nearby..limit {
    proposal = propose_on(Grid.exact(decimals), cell, figure, dependents, findings) else continue
    if proposal.clears.size >= finest.clears.size { return proposal }
  }

  finest
}

// A profile costs far more than trying one amount, and most checks that didn't fail never get in
// the way. So each of those joins the search only once an amount has harmed it.
fn propose_on(
  grid: Grid,
  cell: Cell,
  figure: Figure,
  dependents: [Dependent],
  findings: [Finding],
) -> Proposal? {
  var responses = List<Response>(), has_joined = List.filled(dependents.size, false)
  var proposal: Proposal? = none
  loop {
    known = responses.size
    for at, dependent in dependents {
      finding = findings[dependent.at]
      if not has_joined[at] and dependent.matters(finding, grid, proposal) {
        has_joined[at] = true
        responses.push(dependent.response(finding, grid))
      }
    }

    if responses.size == known { return proposal }
    proposal = try best_proposal(grid, cell, figure, responses)
  }
}

fn Dependent.matters(self, finding: Finding, grid: Grid, proposal: read Proposal?) -> Bool {
  if finding.outcome is :failed { return true }
  tried = proposal else return false
  figure = grid.precision.range_around(tried.amount)
  effect(finding.outcome, outcome_at(@gap, finding.equation.comparison, figure)).harms > 0
}

fn Dependent.response(self, finding: Finding, grid: Grid) -> Response {
  profile = Profile(@gap, finding.equation.comparison, grid)
  Response { at: @at, was: finding.outcome, profile, imbalance: @imbalance }
}

fn best_proposal(grid: Grid, cell: Cell, figure: Figure, responses: [Response]) -> Proposal? {
  reported = grid.nearest(figure.amount else Fraction.from_int(0))
  var stretches = best_stretches(responses)
  stretches.sort_by(each => distance(each.nearest(reported), reported))
  nearest = try stretches.first()?.nearest(reported)
  meant = meant_position(figure, grid, stretches, responses, nearest.sign() != reported.sign())
  position = meant else balancing_position(grid, reported, stretches, responses) else nearest
  clears = responses.filter_map(each => if each.is_cleared_at(position) { each.at } else { none })
  Proposal { cell, amount: grid.amount(position), clears, undoes_slip: meant is not none }
}

// Returns a position in one of the stretches that undoes a slip. Many amounts meet a bound by
// chance, so it has to balance an equality, or restore a sign that must change in any case.
fn meant_position(
  figure: Figure,
  grid: Grid,
  stretches: [Stretch],
  responses: [Response],
  must_change_sign: Bool,
) -> Integer? {
  for guess in guesses(figure) {
    position = grid.nearest(guess.amount)
    if not stretches.any(each => each.has(position)) { continue }
    if grid.amount(position).compare(guess.amount) != 0 { continue }

    if guess.slip is :wrong_sign and must_change_sign { return position }
    if responses.any(each => each.clears_an_equality_at(position)) { return position }
  }

  none
}

fn Response.is_cleared_at(self, position: Integer) -> Bool {
  @was is :failed and @profile.around(position).0 is :passed
}

fn Response.clears_an_equality_at(self, position: Integer) -> Bool {
  @imbalance is not none and @is_cleared_at(position)
}

data Effect { clears: Int = 0, harms: Int = 0 }

fn effect(was: Outcome, outcome: Outcome) -> Effect {
  match (was, outcome) {
    (:failed, :passed) => Effect { clears: 1 }
    (:passed, :failed | :lacking_data) | (:lacking_data, :failed) => Effect { harms: 1 }
    else => Effect {}
  }
}

fn Effect.add(edit self, other: Effect, times: Int = 1) {
  @clears += times * other.clears
  @harms += times * other.harms
}

// Sweeps over all positions, and returns the harmless stretches that clear the most failures.
fn best_stretches(responses: [Response]) -> List<Stretch> {
  var total = Effect {}, changes = Map<Integer, Effect>()
  for response in responses {
    var before = effect(response.was, response.profile.first)
    total.add(before)
    for shift in response.profile.shifts {
      after = effect(response.was, shift.outcome)
      if after == before { continue }

      edit change = changes.get_or_insert(shift.at, Effect {})
      change.add(after)
      change.add(before, times: -1)
      before = after
    }
  }

  var starts = changes.keys()
  starts.sort_with((a, b) => a.compare(b) < 0)

  var best = List<Stretch>(), most = 1, first: Integer? = none
  for at in 0..=starts.size {
    next: read Integer? = starts.get(at)
    if total.harms == 0 and total.clears >= most {
      if total.clears > most { best.clear() }
      most = total.clears
      best.push(Stretch { first, last: next.map(start => start.sub_int(1)) })
    }

    if next is some(start) { total.add(changes.get(start) else panic("it's a key")) }
    first = next
  }

  best
}

// An equality passes for a few amounts around the one that balances it, which is the likeliest.
// Returns the position that's closest to that, in the first stretch that clears such an equality.
fn balancing_position(
  grid: Grid,
  reported: Integer,
  stretches: [Stretch],
  responses: [Response],
) -> Integer? {
  for stretch in stretches {
    position = stretch.nearest(reported)

    // If it clears several, the one that fewest amounts meet says most about the right one.
    var cleared = responses.filter(each => each.clears_an_equality_at(position))
    cleared.sort_by(each => each.profile.around(position).1.width())
    for equality in cleared {
      if equality.balance_near(position, grid) is some(balance) { return stretch.nearest(balance) }
    }
  }

  none
}

// Looks only among the positions around this one at which the equality passes.
fn Response.balance_near(self, position: Integer, grid: Grid) -> Integer? {
  rounding = Grid { step: grid.step, precision: :rounded(grid.step) }
  (_, passing) = @profile.around(position)
  balances = Profile(try @imbalance, :equal, rounding).passes().map(each => each.nearest(position))
  balances.filter(each => passing.has(each)).min_by(each => distance(each, position))
}
