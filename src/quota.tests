// Offers each cure in turn, and returns which were listed, and how many more were counted.
fn listing(quota: Quota, cures: [(Int, List<Size>)]) -> (List<Bool>, Int) {
  var roster = Roster(quota), listed = List<Bool>()
  for (tie_break, clears) in cures {
    merit = Merit { clears: clears.size, tie_break }
    has_room = roster.offer(merit, clears)
    if has_room { roster.record(merit, clears) }
    listed.push(has_room)
  }

  (listed, roster.unlisted)
}

test "cures that tie beyond the quota are counted" {
  expect listing(2, [(0, [7]), (0, [7]), (0, [7]), (0, [8])]) == ([true, true, false, true], 1)
}

test "a worse cure is neither listed nor counted" {
  expect listing(5, [(0, [7, 8]), (1, [7])]) == ([true, false], 0)
  expect listing(5, [(1, [7]), (0, [7])]) == ([true, false], 0)
}

test "one failure with room is enough, and a cure is counted only once" {
  expect listing(1, [(0, [7, 8]), (0, [8, 9]), (0, [7, 9])]) == ([true, true, false], 1)
}
