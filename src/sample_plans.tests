// Plans that the tests of the whole command share, each with a place for the lines under test.
import ./main { with_plan }

pub const school_year = "2027-09-01 through 2028-08-31"

// Alex has Mia on all but the special nights, whose lines start at line 8.
pub fn with_special(checked: Str, special: Str, rest: Str, scene: fn()) {
  text = """
    parents: Alex, Sam
    children: Mia
    check: {checked}
    clause: Base
      nights: every Monday through Sunday
      with: Alex
    clause: Special
      {special}
    priority: Special > Base
    {rest}
    """
  with_plan(text, scene)
}

// Alex has school nights, and weekends alternate. The lines about Sam's pick start at line 13.
pub fn with_vacation(last_year: Int, pick: Str, limits: Str, scene: fn()) {
  text = """
    parents: Alex, Sam
    children: Mia
    check: 2027-01-01 through {last_year}-12-31
    clause: School nights
      nights: every Monday through Thursday
      with: Alex
    clause: Weekends
      nights: every Friday until Monday
      with: Sam, every other week from 2027-01-01
      with: Alex, every other week from 2027-01-08
    clause: Vacation
      nights: summer break
      {pick}
      with: Sam
    priority: Vacation > School nights, Weekends
    {limits}
    calendar: Oak
      covers: 2027-01-01 through 2028-12-31
      summer break: 2027-06-19 through 2027-08-08
      summer break: 2028-06-17 through 2028-08-06
    """
  with_plan(text, scene)
}

// Alex has every night but for Sam's pick of up to 14 in July. The lines given start at line 10.
pub fn july_plan(picked: Str) -> Text {
  """
    parents: Alex, Sam
    children: Mia
    check: 2028-01-01 through 2028-12-31
    clause: Home
      nights: every Monday through Sunday
      with: Alex
    clause: Vacation
      nights: July 1 through July 31
      pick: 14 nights
      {picked}
      with: Sam

    """
}

pub const vacation_first = "priority: Vacation > Home\n"

pub const both_limits = "limit: at most 14 nights apart\nlimit: at least 2 nights between handovers"
