// For each cell in a failed check, searches for the amount that clears most failures and does no
// harm.
import big { Integer }
import ./curve { Curve, gap_curves }
import ./equation { Outcome }
import ./figure { Cell, Figure }
import ./finding { Finding }
import ./fraction { Fraction }
import ./grid { Grid, Stretch }
import ./profile { Profile, outcome_at }
import ./slip { corrections }

// What the search expects of an amount, before it's confirmed. `clears` has positions in the
// findings.
pub data Proposal { cell: Cell, amount: Fraction, clears: List<Size>, undoes_slip: Bool }

// A finding that reads the cell, and how it depends on it.
data Dependent { at: Size, gap: Curve }
data Response { at: Size, was: Outcome, is_equality: Bool, profile: Profile }

pub fn propose(findings: [Finding]) -> List<Proposal> {
  var figures = Map<Cell, Figure>()
  for finding in findings {
    if finding.outcome is :failed {
      finding.equation.each_cell((cell, figure) => { figures[cell] = copy figure })
    }
  }

  wanted = Set.of(figures.keys())
  var dependents = Map<Cell, List<Dependent>>()
  for at, finding in findings {
    var is_involved = false
    finding.equation.each_cell((cell, _) => if wanted.has(cell) { is_involved = true })
    if not is_involved { continue }

    for cell, gap in take gap_curves(finding.equation, wanted) {
      dependents.get_or_insert(cell, []).push(Dependent { at, gap })
    }
  }

  figures.filter_map((cell, figure) => {
    readers = dependents.get(cell) else panic("a failed check has a curve for each of its cells")
    match figure.precision {
      :rounded(step) =>
        propose_on(Grid { step, precision: figure.precision }, cell, figure, readers, findings)
      :exact => propose_exact(cell, figure, readers, findings)
    }
  })
}

// How many more decimals an exact figure may get than it or anything beside it has. A rate can need
// any number, so the search has to stop somewhere, and a spreadsheet keeps no more digits.
const extra_decimals = 17

// An exact figure is tried with the decimals that it has, then with as many as anything that it's
// compared with, and then with more. It only gains decimals if that clears more failures.
fn propose_exact(
  cell: Cell,
  figure: Figure,
  dependents: [Dependent],
  findings: [Finding],
) -> Proposal? {
  own = figure.amount?.decimals() else 0
  var nearby = own
  for dependent in dependents {
    dependent.gap.each_constant(range => { nearby = max(nearby, range.low.decimals() else 0) })
  }

  plain = propose_on(Grid.exact(own), cell, figure, dependents, findings)
  cleared = plain?.clears.size else 0
  if cleared == dependents.count(each => findings[each.at].outcome is :failed) { return plain }

  // Each grid holds the coarser ones, so the finest shows how many failures can be cleared.
  limit = nearby + extra_decimals
  finest = propose_on(Grid.exact(limit), cell, figure, dependents, findings) else return plain
  if finest.clears.size <= cleared { return plain }

  for decimals in nearby..limit {
    proposal = propose_on(Grid.exact(decimals), cell, figure, dependents, findings) else continue
    if proposal.clears.size >= finest.clears.size { return proposal }
  }

  finest
}

// A profile costs far more than trying one amount, and most checks that didn't fail never get in
// the way. So each of those joins the search only once an amount has harmed it.
fn propose_on(
  grid: Grid,
  cell: Cell,
  figure: Figure,
  dependents: [Dependent],
  findings: [Finding],
) -> Proposal? {
  var responses = List<Response>(), has_joined = List.filled(dependents.size, false)
  var proposal: Proposal? = none
  loop {
    known = responses.size
    for at, dependent in dependents {
      finding = findings[dependent.at]
      if not has_joined[at] and dependent.matters(finding, grid, proposal) {
        has_joined[at] = true
        responses.push(dependent.response(finding, grid))
      }
    }

    if responses.size == known { return proposal }
    proposal = try best_proposal(grid, cell, figure, responses)
  }
}

fn Dependent.matters(self, finding: Finding, grid: Grid, proposal: read Proposal?) -> Bool {
  if finding.outcome is :failed { return true }
  tried = proposal else return false
  figure = grid.precision.range_around(tried.amount)
  effect(finding.outcome, outcome_at(@gap, finding.equation.comparison, figure)).harms > 0
}

fn Dependent.response(self, finding: Finding, grid: Grid) -> Response {
  comparison = finding.equation.comparison
  profile = Profile(@gap, comparison, grid)
  Response { at: @at, was: finding.outcome, is_equality: comparison is :equal, profile }
}

fn best_proposal(grid: Grid, cell: Cell, figure: Figure, responses: [Response]) -> Proposal? {
  reported = grid.nearest(figure.amount else Fraction.from_int(0))
  stretches = best_stretches(responses)
  stretch = try stretches.min_by(each => distance(each.nearest(reported), reported))
  nearest = stretch.nearest(reported)
  meant = meant_position(figure, grid, stretches, responses, nearest.sign() != reported.sign())
  position = meant else stretch.nearest(balancing_position(responses, nearest) else nearest)
  clears = responses.filter_map(each => if each.is_cleared_at(position) { each.at } else { none })
  Proposal { cell, amount: grid.amount(position), clears, undoes_slip: meant is not none }
}

// Returns a position in one of the stretches that undoes a slip. Many amounts meet a bound by
// chance, so it has to balance an equality, or restore a sign that must change in any case.
fn meant_position(
  figure: Figure,
  grid: Grid,
  stretches: [Stretch],
  responses: [Response],
  must_change_sign: Bool,
) -> Integer? {
  for correction in corrections(figure) {
    position = grid.nearest(correction.amount)
    if not stretches.any(each => each.nearest(position) == position) { continue }
    if grid.amount(position).compare(correction.amount) != 0 { continue }

    if correction.slip is :wrong_sign and must_change_sign { return position }
    if responses.any(each => each.is_equality and each.is_cleared_at(position)) { return position }
  }

  none
}

fn Response.is_cleared_at(self, position: Integer) -> Bool {
  @was is :failed and @profile.around(position).0 is :passed
}

// An Integer can't be a sort key, so this returns its length and digits, which sort as it would.
fn distance(a: Integer, b: Integer) -> (Int, Text) {
  digits = a.sub(b).abs().decimal()
  (digits.size, digits)
}

data Effect { clears: Int = 0, harms: Int = 0 }

fn effect(was: Outcome, outcome: Outcome) -> Effect {
  match (was, outcome) {
    (:failed, :passed) => Effect { clears: 1 }
    (:passed, :failed | :lacking_data) | (:lacking_data, :failed) => Effect { harms: 1 }
    else => Effect {}
  }
}

fn Effect.add(edit self, other: Effect, times: Int = 1) {
  @clears += times * other.clears
  @harms += times * other.harms
}

// Sweeps over all positions, and returns the harmless stretches that clear the most failures.
fn best_stretches(responses: [Response]) -> List<Stretch> {
  var total = Effect {}, changes = Map<Integer, Effect>()
  for response in responses {
    var before = effect(response.was, response.profile.first)
    total.add(before)
    for shift in response.profile.shifts {
      after = effect(response.was, shift.outcome)
      if after == before { continue }

      edit change = changes.get_or_insert(shift.at, Effect {})
      change.add(after)
      change.add(before, times: -1)
      before = after
    }
  }

  var starts = changes.keys()
  starts.sort_with((a, b) => a.compare(b) < 0)

  var best = List<Stretch>(), most = 1, first: Integer? = none
  for at in 0..=starts.size {
    next: read Integer? = starts.get(at)
    if total.harms == 0 and total.clears >= most {
      if total.clears > most { best.clear() }
      most = total.clears
      best.push(Stretch { first, last: next.map(start => start.sub_int(1)) })
    }

    if next is some(start) { total.add(changes.get(start) else panic("it's a key")) }
    first = next
  }

  best
}

// An equality passes for a few amounts around the one that balances it, which is the likeliest.
// Returns the middle of the narrowest such stretch that holds `position`.
fn balancing_position(responses: [Response], position: Integer) -> Integer? {
  bounded = responses.filter_map(response => {
    if not response.is_equality or not response.is_cleared_at(position) { return none }
    (_, stretch) = response.profile.around(position)
    (try stretch.first, try stretch.last)
  })

  (first, last) = try bounded.min_by(((first, last)) => distance(first, last))
  first.add(last).shr(1)
}
