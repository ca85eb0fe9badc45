// Runs the command on plans without picks, and compares the whole report.
import server/scenarios { CommandResult, run_command }
import ./main { with_plan }
import ./sample_plans { school_year, with_special }

test "priorities on separate lines don't make a chain" with scenarios {
  text = """
    parents: Alex, Sam
    children: Mia
    check: 2027-07-01 through 2027-07-07
    clause: Home
      nights: every Monday through Sunday
      with: Alex
    clause: Birthday
      nights: July 4
      with: Sam
    clause: Fair
      nights: July 5
      with: Sam
    priority: Birthday > Fair
    priority: Fair > Home
    """
  with_plan(text, () => {
    expect run_command("plan") == CommandResult {
      exit_code: 1,
      stdout: """
        CONFLICT between "Home" and "Birthday"
          They give these nights to different homes, and neither has priority.
          Mia, 1 night:
            Sun 2027-07-04

        Checked the nights of Thu 2027-07-01 through Wed 2027-07-07.
          Mia: 5 with Alex, 1 with Sam, 0 unassigned, 1 in conflict
        1 finding.

        """,
    }
  })
}

test "a gap on the last night checked is next to one clause, and each child has their own gaps"
    with scenarios {
  text = """
    parents: Alex, Sam
    children: Mia, Leo
    check: 2027-03-01 through 2027-03-14
    clause: School nights
      nights: every Monday through Thursday
      with: Alex
    clause: Weekends
      nights: every Friday until Sunday
      with: Sam
    clause: Swimming
      nights: March 14
      for: Leo
      with: Sam
    """
  with_plan(text, () => {
    expect run_command("plan") == CommandResult {
      exit_code: 1,
      stdout: """
        GAP between "School nights" and "Weekends"
          No clause gives these nights a home.
          Mia and Leo, 1 night:
            Sun 2027-03-07

        GAP next to "Weekends"
          No clause gives these nights a home.
          Mia, 1 night:
            Sun 2027-03-14

        Checked the nights of Mon 2027-03-01 through Sun 2027-03-14.
          Mia: 8 with Alex, 4 with Sam, 2 unassigned, 0 in conflict
          Leo: 8 with Alex, 5 with Sam, 1 unassigned, 0 in conflict
        2 findings.

        """,
    }
  })
}

test "a short stay is listed under its own clause and those on either side" with scenarios {
  text = """
    parents: Alex, Sam
    children: Mia
    check: 2027-03-01 through 2027-03-14
    clause: Home
      nights: every Monday through Sunday
      with: Alex
    clause: Midweek
      nights: every Wednesday
      with: Sam
    priority: Midweek > Home
    limit: at least 2 nights between handovers
    """
  with_plan(text, () => {
    expect run_command("plan") == CommandResult {
      exit_code: 1,
      stdout: """
        CLOSE HANDOVERS: fewer than 2 nights between them
          Under "Home" and "Midweek":
            Wed 2027-03-03: Mia, 1 night with Sam
            Wed 2027-03-10: Mia, 1 night with Sam

        Checked the nights of Mon 2027-03-01 through Sun 2027-03-14.
          Mia: 12 with Alex, 2 with Sam, 0 unassigned, 0 in conflict
        1 finding.

        """,
    }
  })
}

test "a break's middle night is in both halves, and makes the time apart a range" with scenarios {
  text = """
    parents: Alex, Sam
    children: Mia
    check: 2027-12-01 through 2028-01-31
    clause: Home
      nights: every Monday through Sunday
      with: Alex
    clause: Early winter
      nights: first half of winter break
      with: Sam
    clause: Late winter
      nights: second half of winter break
      with: Alex
    priority: Early winter > Home
    limit: at most 7 nights apart
      from: Alex
    calendar: Oak
      covers: 2027-09-01 through 2028-08-31
      winter break: 2027-12-20 through 2028-01-03
    """
  with_plan(text, () => {
    expect run_command("plan") == CommandResult {
      exit_code: 1,
      stdout: """
        CONFLICT between "Early winter" and "Late winter"
          They give these nights to different homes, and neither has priority.
          Mia, 1 night:
            Mon 2027-12-27

        TOO LONG APART: more than 7 nights
          Under "Early winter" and "Late winter":
            Mon 2027-12-20 through Mon 2027-12-27: Mia, 7 to 8 nights away from Alex

        Checked the nights of Wed 2027-12-01 through Mon 2028-01-31.
          Mia: 54 with Alex, 7 with Sam, 0 unassigned, 1 in conflict
        2 findings.

        """,
    }
  })
}

test "a whole year passes with `through`, but is an unclear end with `until`" with scenarios {
  text = """
    parents: Alex, Sam
    children: Mia
    check: 2027-09-01 through 2028-08-31
    clause: Year
      nights: August 15 until August 15
      with: Alex
    clause: Same year
      nights: August 15 through August 14
      with: Alex
    """
  with_plan(text, () => {
    expect run_command("plan") == CommandResult {
      exit_code: 1,
      stdout: """
        UNCLEAR END in "Year"
          From these nights on, its end is missing, or came before its start.
          Mia, 2 nights:
            Wed 2027-09-01, Tue 2028-08-15

        Checked the nights of Wed 2027-09-01 through Thu 2028-08-31.
          Mia: 366 with Alex, 0 with Sam, 0 unassigned, 0 in conflict
        1 finding.

        """,
    }
  })
}

test "`only:` lines add up, and a calendar that's named for one child is for all" with scenarios {
  text = """
    parents: Alex, Sam
    children: Mia, Leo
    check: 2027-03-01 through 2027-04-30
    clause: Home
      nights: every Monday through Sunday
      with: Alex
    clause: Saturdays
      nights: every Saturday
      only: spring break
      only: April 10
      with: Sam
    priority: Saturdays > Home
    calendar: Mia
      covers: 2026-09-01 through 2027-08-31
      spring break: 2027-03-20 through 2027-03-28
    """
  with_plan(text, () => {
    expect run_command("plan") == CommandResult {
      stdout: """
        Checked the nights of Mon 2027-03-01 through Fri 2027-04-30.
          Mia: 58 with Alex, 3 with Sam, 0 unassigned, 0 in conflict
          Leo: 58 with Alex, 3 with Sam, 0 unassigned, 0 in conflict
        No findings.

        """,
    }
  })
}

test "a break that's misspelled in one year is missing, and its misspelling is unused"
    with scenarios {
  text = """
    parents: Alex, Sam
    children: Mia
    check: 2028-03-01 through 2028-03-31
    clause: Home
      nights: every Monday through Sunday
      with: Alex
    clause: Spring
      nights: spring break
      with: Sam
    priority: Spring > Home
    calendar: Oak
      covers: 2026-09-01 through 2029-08-31
      spring break: 2027-03-20 through 2027-03-28
      sprng break: 2028-03-25 through 2028-04-02
      spring break: 2029-03-24 through 2029-04-01
    """
  with_plan(text, () => {
    expect run_command("plan") == CommandResult {
      exit_code: 1,
      stdout: """
        MISSING BREAK "spring break"
          The calendar skips a year of it around these nights. Check its spelling and dates.
          Mia, 31 nights:
            Wed 2028-03-01 through Fri 2028-03-31

        Checked the nights of Wed 2028-03-01 through Fri 2028-03-31.
          Mia: 31 with Alex, 0 with Sam, 0 unassigned, 0 in conflict
        Not used by any clause or limit: "sprng break".
        1 finding.

        """,
    }
  })
}

test "names that nothing uses are listed once each, and aren't findings" with scenarios {
  rest = """
    limit: at least 1 night between handovers
      except: summer break
    calendar: Oak
      covers: {school_year}
      teacher day: 2027-10-15
      techer day: 2028-02-18
      Picture Day: 2027-09-20
      picture day: 2028-04-10
      teacher day: 2028-05-05
      summer break: 2028-06-10 through 2028-08-27
    """
  with_special(school_year, "nights: teacher day\n with: Sam", rest, () => {
    expect run_command("plan") == CommandResult {
      stdout: """
        Checked the nights of Wed 2027-09-01 through Thu 2028-08-31.
          Mia: 364 with Alex, 2 with Sam, 0 unassigned, 0 in conflict
        Not used by any clause or limit: "techer day" and "picture day".
        No findings.

        """,
    }
  })
}
