const opening = "parents: Ann, Mary Jo\nchildren: Kit, Lou\ncheck: 2027-01-01 through 2027-12-31\n"

fn mistake_in(text: Str) -> Text {
  _ = read_plan(text) catch e {
    return if e.line is some(number) { "{number}: {e.message}" } else { e.message }
  }

  "none"
}

// The lines given start at line 4.
fn mistake_after_opening(lines: Str) -> Text { mistake_in(opening + lines) }

test "case, spacing, comments and Windows line endings make no difference" {
  plain = opening + "clause: A\n  nights: July 4\n  with: Mary Jo, in odd years\n  for: Lou\n"
  untidy = "\u{feff}{opening}\r\n# Note\r\nCLAUSE :A\r\n\tNights: july\t4\r\n with: mary  jo ,In Odd Years\r\n for: LOU, Lou"
  expect read_plan(untidy) == read_plan(plain)
  expect read_plan(plain).clauses[0].shares == [Share { parent: :second, turn: :odd_years }]
  expect read_plan(plain).clauses[0].children == [1]
}

test mistake_in {
  ""                    => `the plan needs a "parents:" line`
  "parents: Ann"        => "1: expected two names, with a comma between"
  "parents: Ann, ANN"   => `1: there's already a parent named "ANN"`
  "parents: Ann,"       => `1: a parent's name can't be empty, or have "," or ">" in it`
  "parents:"            => "1: expected something on each side of the colon"
  "parents Ann"         => `1: expected a colon, as in "clause: Weekends"`
  "  parents: Ann, Bo"  => "1: this line is indented, but there's no heading above it"
  "parents: \u{1b}A, B" => "1: this line has a control character in it"
}

test "a line that's out of place is refused" {
  expect mistake_after_opening("children: Max") == `4: the plan already has a "children:" line`
  expect mistake_after_opening("  for: Kit") == `4: nothing can be indented under "check"`
  expect mistake_after_opening("with: Ann").starts_with(`4: "with" doesn't belong here`)
  expect mistake_after_opening("clause: A\n exept: x").starts_with(`5: "exept" doesn't belong here`)
}

test "a clause that's incomplete, repeated or about strangers is refused" {
  clause = "clause: A\n nights: July 4\n"
  expect mistake_after_opening(clause) == `4: this clause needs a "with:" line`
  expect mistake_after_opening("{clause} with: Bo") == `6: there's no parent named "Bo"`
  expect mistake_after_opening("{clause} for: Max") == `6: there's no child named "Max"`
  expect mistake_after_opening("{clause} with: Ann\n{clause}")
    == `7: there's already a clause named "A"`
  expect mistake_after_opening("{clause} with: Ann, often")
    .starts_with(`6: expected "in odd years"`)
  expect mistake_after_opening("{clause} with: Ann, every other week from 2027-01-01")
    .starts_with("6: weeks can only alternate")
}
