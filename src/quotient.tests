import ./equation { Outcome }
import ./expression { Blanks }
import ./helpers { Division, Entry, checks_of, column_of }
import ./report { judge }

// Returns the top and the bottom, in halves, for every way that each figure could be off by half a
// step. A quotient is at its least and its greatest at two of these.
fn model_corners(entries: [Entry], division: Division) -> List<(Int, Int)> {
  var corners: List<(Int, Int)> = [(2 * division.top[3], 2 * division.bottom[3])]
  for at, entry in entries {
    amount = entry.amount else continue
    corners = corners.flat_map(((top, bottom)) => [-entry.step, entry.step].map(error => {
      truth = 2 * amount + error
      (top + division.top[at] * truth, bottom + division.bottom[at] * truth)
    }))
  }

  corners
}

fn outcomes_of(entries: [Entry], formulas: [Text], blanks: Blanks) -> List<Outcome> {
  filing = column_of(entries.map(entry => entry.text()) + ["1~exact"])
  judge(filing, checks_of(formulas, blanks)).findings.map(finding => finding.outcome)
}

test "a sum divided by a sum reaches just as far as true amounts could take it" (
  entries: [Entry; 3],
  division: Division,
  blanks: Blanks,
) {
  side = division.text()
  var corners = model_corners(entries, division)
  could_be_zero = corners.any(each => each.1 <= 0) and corners.any(each => each.1 >= 0)
  if could_be_zero or (blanks is :lacking and entries.any(entry => entry.amount is none)) {
    expect outcomes_of(entries, ["{side} = 1"], blanks) == [:lacking_data]
    return
  }

  corners.sort_with((a, b) => a.0 * b.1 < b.0 * a.1)
  ends = [corners[0], corners[corners.size - 1]].map(((top, bottom)) => "{top} / {bottom}")
  reached: List<Text> = ["{side} = {ends[0]}", "{side} = {ends[1]}"]
  beyond: List<Text> = ["{side} < {ends[0]}", "{side} > {ends[1]}"]
  expect outcomes_of(entries, reached + beyond, blanks) == [:passed, :passed, :failed, :failed]
}

test "a constant counts as a number, however it's written" {
  entries = [
    Entry { amount: 9, step: 1 },
    Entry { amount: 1, step: 1 },
    Entry { amount: 0, step: 0 },
  ]
  formulas: List<Text> = ["#a / (#a + max(0.5, 0)) >= 0.95", "#a / (#a + abs(-0.5)) > 0.95"]
  expect outcomes_of(entries, formulas, :lacking) == [:passed, :failed]
}
