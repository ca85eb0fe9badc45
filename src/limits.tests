table outcome(letter: u8) -> Outcome {
  'A'  => :home(:first)
  'B'  => :home(:second)
  '_'  => :gap
  else => :conflict
}

fn nights(letters: Str) -> List<Outcome> { letters.bytes.map(outcome) }

test "time apart may reach the limit, but not pass it" {
  expect long_times_apart(nights("BBABBB"), :first, 2) == [Run { start: 3, end: 6 }]
  expect long_times_apart(nights("BBABBB"), :second, 2) == []
}

test "open nights can't hide a long time apart" {
  expect long_times_apart(nights("ABB_BXA"), :first, 4) == [Run { start: 1, end: 6 }]
  expect longest_certain_time_apart(nights("BB_BX"), :first) == 2
  expect longest_certain_time_apart(nights("_X"), :first) == 0
}

test "a short stay has a handover on each side" {
  expect short_stays(nights("BABABBAB_BXBAB"), :second, 2) == [Run { start: 2, end: 3 }]
}
