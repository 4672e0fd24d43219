// The gate that every suggested value goes through. The search that proposes values needs no proof,
// since `confirm` judges again each check that reads the cell.
import ./equation { Outcome }
import ./figure { Cell }
import ./finding { Finding }
import ./fraction { Fraction }
import ./readers { Readers }
import ./tally { Tally, changed_equation }

// A new amount for one cell, at that cell's precision. `text` is how the report writes the amount,
// and `clears` has positions in the findings.
pub data Suggestion { cell: Cell, amount: Fraction, text: Text, clears: List<Size> }

// Typing in its text gives its amount. With that one change, the failures that it lists pass, what
// passed still passes, and nothing starts to fail.
internal spec fn Suggestion.is_sound(self, findings: [Finding]) -> Bool {
  @amount.is_read_from(@text)
    and @clears.size > 0
    and @clears.all(at => at < findings.size and is_cleared(findings[at], @cell, @amount))
    and findings.all(finding => is_unharmed(finding, @cell, @amount))
}

spec fn is_cleared(finding: Finding, cell: Cell, amount: Fraction) -> Bool {
  finding.outcome is :failed
    and changed_equation(finding.equation, cell, amount).judgment() is :passed
}

spec fn is_unharmed(finding: Finding, cell: Cell, amount: Fraction) -> Bool {
  outcome = changed_equation(finding.equation, cell, amount).judgment()
  match finding.outcome {
    :passed => outcome is :passed
    :lacking_data => outcome is not :failed
    :failed => true
  }
}

// Every row of a long sum may have a suspect, so each finding's tally is kept for the next.
pub type Gate { pub readonly readers: read Readers, tallies: Map<Size, Tally> }
  claim every at, tally in @tallies { @readers.findings.get(at)?.equation == tally.equation() }

pub fn Gate.new(readers: Readers) -> Gate { Gate { readers, tallies: Map() } }

// Returns none if the amount would do harm, would clear nothing or has too many digits to read.
pub fn Gate.confirm(edit self, cell: Cell, proposed: Fraction) -> Suggestion? {
  claim @readers.findings == old @readers.findings
  claim if result is some(suggestion) { suggestion.is_sound(@readers.findings) }

  // The user will type in what the report says, so that's the amount to judge.
  text = proposed.text()
  amount = Fraction.parse(text) catch _ { return none }

  var clears = List<Size>()
  (findings, positions) = (@readers.findings, @readers.of(cell))
  for done, at in positions {
    invariant @readers.findings == findings
    invariant clears.all(each => each < findings.size and is_cleared(findings[each], cell, amount))
    invariant every each in positions[..done] {
      each < findings.size and is_unharmed(findings[each], cell, amount)
    }

    match (findings[at].outcome, @outcome_with(at, cell, amount)) {
      (:failed, :passed) => clears.push(at)
      (:failed, _) | (_, :passed) | (:lacking_data, :lacking_data) => {}
      else => return none
    }
  }

  if clears.is_empty() { return none }
  Suggestion { cell, amount, text, clears }
}

fn Gate.outcome_with(edit self, at: Size, cell: Cell, amount: Fraction) -> Outcome {
  claim @readers.findings == old @readers.findings
  claim at < @readers.findings.size
    and result == changed_equation(@readers.findings[at].equation, cell, amount).judgment()

  if not @tallies.has(at) { @tallies[at] = Tally(@readers.findings[at].equation) }
  @tallies[at].with_amount(cell, amount).outcome()
}
