// The gate that every suggested value goes through. The search that proposes values needs no proof,
// since `confirm` judges again each check that reads the cell.
import ./change { Change, changed_equation, is_cleared }
import ./equation { Outcome }
import ./figure { Cell }
import ./finding { Finding }
import ./fraction { Fraction }
import ./readers { Readers }
import ./tally { Tally }

// A new amount for one cell, at that cell's precision. `text` is how the report writes the amount,
// and `clears` has positions in the findings.
pub data Suggestion { cell: Cell, amount: Fraction, text: Text, clears: List<Size> }

// Typing in its text gives its amount. With that one change, the failures that it lists pass, what
// passed still passes, and nothing starts to fail.
internal spec fn Suggestion.is_sound(self, findings: [Finding]) -> Bool {
  change = Change { cell: @cell, amount: @amount, text: @text }
  @amount.is_read_from(@text)
    and @clears.size > 0
    and @clears.all(at => at < findings.size and is_cleared(findings[at], [change]))
    and findings.all(finding => is_no_worse(finding, [change]))
}

spec fn is_no_worse(finding: Finding, changes: [Change]) -> Bool {
  outcome = changed_equation(finding.equation, changes).judgment()
  match finding.outcome {
    :passed => outcome is :passed
    :lacking_data => outcome is not :failed
    :failed => true
  }
}

// Every row of a long sum may have a suspect, so each finding's tally is kept for the next.
pub type Gate { pub readonly readers: read Readers, tallies: Map<Size, Tally> }
  claim every at, tally in @tallies { @readers.findings.get(at)?.equation == tally.equation() }

pub fn Gate.new(readers: Readers) -> Gate { Gate { readers, tallies: Map() } }

// Returns none if the amount would do harm, would clear nothing or has too many digits to read.
pub fn Gate.confirm(edit self, cell: Cell, proposed: Fraction) -> Suggestion? {
  claim @readers.findings == old @readers.findings
  claim if result is some(suggestion) { suggestion.is_sound(@readers.findings) }

  // The user will type in what the report says, so that's the amount to judge.
  text = proposed.text()
  amount = Fraction.parse(text) catch _ { return none }
  change = Change { cell, amount, text }

  var clears = List<Size>()
  (findings, positions) = (@readers.findings, @readers.of(cell))
  for done, at in positions {
    invariant @readers.findings == findings
    invariant clears.all(each => each < findings.size and is_cleared(findings[each], [change]))
    invariant every each in positions[..done] {
      each < findings.size and is_no_worse(findings[each], [change])
    }

    match (findings[at].outcome, @outcome_after(at, change)) {
      (:failed, :passed) => clears.push(at)
      (:failed, _) | (_, :passed) | (:lacking_data, :lacking_data) => {}
      else => return none
    }
  }

  if clears.is_empty() { return none }
  Suggestion { cell, amount, text, clears }
}

fn Gate.outcome_after(edit self, at: Size, change: Change) -> Outcome {
  claim @readers.findings == old @readers.findings
  claim at < @readers.findings.size
    and result == changed_equation(@readers.findings[at].equation, [change]).judgment()

  if not @tallies.has(at) { @tallies[at] = Tally(@readers.findings[at].equation) }
  @tallies[at].with_change(change).outcome()
}
