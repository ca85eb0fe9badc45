import ./reader

// The fortnight starts on a Monday.
fn fortnight(sections: Str) -> List<Schedule> {
  opening = "parents: Ann, Bo\nchildren: Kit, Lou\ncheck: 2027-12-27 through 2028-01-09\n"
  for_each_child(reader.read_plan(opening + sections))
}

// A letter for each night of each child: A or B for a home, _ for a gap and X for a conflict.
fn letters(sections: Str) -> List<Text> {
  fortnight(sections).map(child => child.rulings.map(night => letter(night.outcome)).join(""))
}

table letter(outcome: ruling.Outcome) -> Str {
  :home(:first)  => "A"
  :home(:second) => "B"
  :gap           => "_"
  :conflict      => "X"
}

test "weeks alternate from the date given, and not before it" {
  expect letters("""
    clause: Weekends
      nights: every Friday until Monday
      with: Ann, every other week from 2027-12-17
      with: Bo, every other week from 2027-12-24
    clause: Midweek
      nights: every Tuesday
      with: Bo, every other week from 2028-01-11
    """)[0]
    == "____AAA____BBB"
}

test "a holiday doesn't change hands at New Year" {
  expect letters("""
    clause: New Year
      nights: December 30 through January 2
      with: Ann, in odd years
      with: Bo, in even years
    """)[0]
    == "___AAAA_______"
}

test "`only`, `except` and `for` narrow a clause" {
  expect letters("""
    clause: Most nights
      nights: every Monday for 7 nights
      only: 2027-12-28 through 2028-01-02
      only: Saturday
      except: Thursday
      for: Lou
      with: Bo
    """)
    == ["______________", "_BB_BBB_____B_"]
}

// Kit's nights, if Bo has these and nobody has the rest.
fn visit_around(days_off: [Str], nights: Str) -> Text {
  listed = days_off.map(dates => " days off: {dates}\n").join("")
  calendar = "calendar: Oak\n covers: 2027-09-01 through 2028-08-31\n{listed}"
  letters("{calendar}clause: Visit\n nights: {nights}\n with: Bo")[0]
}

test "a stay isn't cut short by the end of the one before it" {
  expect visit_around(["2027-12-30", "2027-12-31"], "1 day before days off through days off")
    == "__BBB_________"
  expect letters("""
    clause: Fortnights
      nights: every Monday until 2 weeks after Monday
      with: Bo, every 4 weeks from 2027-12-27
    """)[0]
    == "BBBBBBBBBBBBBB"
}

test "a stay inside a break that's too short for it doesn't run on to the next break" {
  days_off: [Str] = ["2027-12-28", "2028-01-06 through 2028-01-09"]
  expect visit_around(days_off, "first day of days off until last day of days off")
    == "__________BBB_"
}

test "each child follows their own school's calendar" {
  sections = """
    calendar: Oak
      for: Kit
      covers: 2027-09-01 through 2028-08-31
      winter break: 2027-12-20 through 2027-12-29
    calendar: Elm
      for: Lou
      covers: 2027-09-01 through 2028-08-31
      winter break: 2027-12-20 through 2028-01-04
    clause: Usual
      nights: every Monday for 7 nights
      with: Ann
    clause: Winter
      nights: winter break
      with: Bo
    """
  expect letters(sections) == ["XXXAAAAAAAAAAA", "XXXXXXXXXAAAAA"]
  expect letters("{sections}\npriority: Winter > Usual") == ["BBBAAAAAAAAAAA", "BBBBBBBBBAAAAA"]
}

test "a clause with a pick gives nothing until it's picked" {
  expect letters("clause: Trip\n nights: December 28 for 9 nights\n pick: 3 nights\n with: Bo")[0]
    == "______________"
}

test "a recorded pick gives just its stay, to the parent of the year that it's picked from" {
  trip = """
    clause: Trip
      nights: December 28 for 9 nights
      pick: 3 nights
      with: Ann, in odd years
      with: Bo, in even years
    """
  expect letters("{trip}\n picked: 2028-01-02\n picked: 2028-12-28")[0] == "______AAA_____"

  // The date would do for 2028 too.
  expect letters("{trip}\n nights: January 1 for 9 nights\n picked: 2028-01-02")[0]
    == "______AAA_____"
  expect letters("{trip}\n nights: January 1 for 9 nights\n picked: 2028-01-04")[0]
    == "________BBB___"
}

test "a pick can run from one week's nights into the next's, and yields as any clause does" {
  expect letters("""
    clause: Trip
      nights: every Monday for 7 nights
      pick: 4 nights
      picked: 2028-01-07
      for: Lou
      with: Bo
    clause: Party
      nights: January 8
      with: Ann
    priority: Party > Trip
    """)
    == ["____________A_", "___________BAB"]
}
