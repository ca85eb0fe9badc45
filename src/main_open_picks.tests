// Runs the command on plans that have a year still to be picked.
import server/scenarios { CommandResult, run_command }
import ./main { with_plan }
import ./sample_plans { both_limits, school_year, with_special, with_vacation }

const skiing = """
  parents: Alex, Sam
  children: Mia, Leo
  check: 2027-09-01 through 2029-08-31
  clause: Home
    nights: every Monday through Sunday
    with: Alex
  clause: Skiing
    nights: winter break
    except: December 24 through December 25
    pick: 8 nights
    with: Sam
  priority: Skiing > Home
  calendar: Oak
    for: Mia
    covers: 2027-09-01 through 2029-08-31
    winter break: 2027-12-18 through 2028-01-04
    winter break: 2028-12-21 through 2029-01-03
  calendar: Elm
    for: Leo
    covers: 2027-09-01 through 2029-08-31
    winter break: 2027-12-22 through 2028-01-03
    winter break: 2028-12-16 through 2029-01-01
  """

const skiing_report = """
  NO ROOM TO PICK in "Skiing"
    A stay of 8 nights can't be picked in 2028.

  Checked the nights of Wed 2027-09-01 through Fri 2029-08-31.
    Mia: 731 with Alex, 0 with Sam, 0 unassigned, 0 in conflict
    Leo: 731 with Alex, 0 with Sam, 0 unassigned, 0 in conflict
  Still to be picked: "Skiing" in 2027 and 2028.
  1 finding.

  """

test "a pick has to fit the breaks of all its children" with scenarios {
  with_plan(skiing, () => {
    expect run_command("plan") == CommandResult { exit_code: 1, stdout: skiing_report }
    expect run_command("plan --picks").stdout == """
      Picks of "Skiing" in 2027, for Sam: 2 of 2 clear
          Sun 2027-12-26 through Mon 2027-12-27

      Picks of "Skiing" in 2028, for Sam: 0 of 0 clear

      {skiing_report}
      """
  })
}

test "the open years come before the unused names, and aren't findings" with scenarios {
  with_plan("{skiing}\n  day off: 2028-02-18".replace("8 nights", "7 nights"), () => {
    ran = run_command("plan")
    expect ran.exit_code == 0
    expect ran.stdout.ends_with("""
      0 in conflict
      Still to be picked: "Skiing" in 2027 and 2028.
      Not used by any clause or limit: "day off".
      No findings.

      """)
  })
}

test "a pick could collide with a holiday, or with another pick" with scenarios {
  text = """
    parents: Alex, Sam
    children: Mia, Leo
    check: 2027-01-01 through 2028-12-31
    clause: Home
      nights: every Monday through Sunday
      with: Alex
    clause: Fourth
      nights: July 4
      with: Alex, in odd years
      with: Sam, in even years
    clause: Lake
      nights: July 1 through July 20
      pick: 7 nights
      with: Sam
    clause: Camping
      nights: July 15 through August 10
      pick: 7 nights
      for: Leo
      with: Alex
    priority: Fourth, Lake > Home
    """
  with_plan(text, () => {
    expect run_command("plan") == CommandResult {
      exit_code: 1,
      stdout: """
        POSSIBLE CONFLICT between "Fourth" and "Lake"
          A pick could give these nights to different homes, and neither has priority.
          Mia and Leo, 1 night:
            Sun 2027-07-04

        POSSIBLE CONFLICT between "Lake" and "Camping"
          A pick could give these nights to different homes, and neither has priority.
          Leo, 12 nights:
            Thu 2027-07-15 through Tue 2027-07-20,
            Sat 2028-07-15 through Thu 2028-07-20

        Checked the nights of Fri 2027-01-01 through Sun 2028-12-31.
          Mia: 730 with Alex, 1 with Sam, 0 unassigned, 0 in conflict
          Leo: 730 with Alex, 1 with Sam, 0 unassigned, 0 in conflict
        Still to be picked: "Lake" in 2027 and 2028.
        Still to be picked: "Camping" in 2027 and 2028.
        2 findings.

        """,
    }
  })
}

const risky_report = """
  RISKY PICK in "Vacation"
    Picks from these first nights break "at most 14 nights apart":
      Sat 2027-06-19 through Mon 2027-06-21,
      Fri 2027-07-02 through Mon 2027-07-05,
      Fri 2027-07-16 through Mon 2027-07-19

  RISKY PICK in "Vacation"
    Picks from these first nights break "at least 2 nights between handovers":
      Tue 2027-06-22, Thu 2027-07-01, Tue 2027-07-06, Thu 2027-07-15,
      Tue 2027-07-20

  Checked the nights of Fri 2027-01-01 through Fri 2027-12-31.
    Mia: 286 with Alex, 79 with Sam, 0 unassigned, 0 in conflict
  Still to be picked: "Vacation" in 2027.
  2 findings.

  """

test "the risky picks are listed for each limit" with scenarios {
  with_vacation(2027, "pick: 14 nights", both_limits, () => {
    expect run_command("plan") == CommandResult { exit_code: 1, stdout: risky_report }
    expect run_command("plan --picks").stdout == """
      Picks of "Vacation" in 2027, for Sam: 22 of 38 clear
          Wed 2027-06-23 through Wed 2027-06-30,
          Wed 2027-07-07 through Wed 2027-07-14,
          Wed 2027-07-21 through Mon 2027-07-26

      {risky_report}
      """
  })
}

test "there's no room within the limits if every pick is risky" with scenarios {
  with_vacation(
    2027,
    "pick: 15 nights, within the limits",
    "limit: at most 14 nights apart",
    () => {
      expect run_command("plan") == CommandResult {
        exit_code: 1,
        stdout: """
          NO ROOM TO PICK in "Vacation"
            A stay of 15 nights can't be picked in 2027.

          Checked the nights of Fri 2027-01-01 through Fri 2027-12-31.
            Mia: 286 with Alex, 79 with Sam, 0 unassigned, 0 in conflict
          Still to be picked: "Vacation" in 2027.
          1 finding.

          """,
      }
    },
  )
}

test "there may be room to pick in a summer that the calendar doesn't reach" with scenarios {
  special = "nights: spring break\n nights: summer break\n pick: 14 nights\n with: Sam"
  calendar = """
    calendar: Oak
      covers: 2027-06-01 through 2028-05-31
      summer break: 2027-06-12 through 2027-08-29
      spring break: 2028-03-25 through 2028-04-02
    """
  with_special("2027-09-01 through 2028-05-31", special, calendar, () => {
    expect run_command("plan") == CommandResult {
      exit_code: 1,
      stdout: """
        NO ROOM TO PICK in "Special"
          A stay of 14 nights can't be picked in 2028.
          The calendars don't cover all of 2028, so there may be room.

        Checked the nights of Wed 2027-09-01 through Wed 2028-05-31.
          Mia: 274 with Alex, 0 with Sam, 0 unassigned, 0 in conflict
        Still to be picked: "Special" in 2028.
        1 finding.

        """,
    }
  })
}

test "there may be room to pick in just the years that have a date without a calendar"
    with scenarios {
  special = "nights: spring break\n pick: 14 nights\n with: Sam"
  calendar = """
    calendar: Oak
      covers: 2027-01-02 through 2029-06-30
      spring break: 2027-03-27 through 2027-04-04
      spring break: 2028-03-25 through 2028-04-02
      spring break: 2029-03-24 through 2029-04-01
    """
  with_special("2027-03-01 through 2029-04-30", special, calendar, () => {
    expect run_command("plan") == CommandResult {
      exit_code: 1,
      stdout: """
        NO ROOM TO PICK in "Special"
          A stay of 14 nights can't be picked in 2027, 2028 and 2029.
          The calendars don't cover all of 2027 and 2029, so there may be room.

        Checked the nights of Mon 2027-03-01 through Mon 2029-04-30.
          Mia: 792 with Alex, 0 with Sam, 0 unassigned, 0 in conflict
        Still to be picked: "Special" in 2027, 2028 and 2029.
        1 finding.

        """,
    }
  })
}

test "--picks lists just the open years, and leaves out what's risky" with scenarios {
  pick = "pick: 14 nights, within the limits\n starting: every Friday\n picked: 2027-07-09"
  with_vacation(2028, pick, "limit: at most 14 nights apart", () => {
    expect run_command("plan --picks") == CommandResult {
      stdout: """
        Picks of "Vacation" in 2028, for Sam: 3 of 5 clear
            Fri 2028-06-23, Fri 2028-07-07, Fri 2028-07-21

        Checked the nights of Fri 2027-01-01 through Sun 2028-12-31.
          Mia: 561 with Alex, 170 with Sam, 0 unassigned, 0 in conflict
        Still to be picked: "Vacation" in 2028.
        No findings.

        """,
    }
  })
}

test "a pick isn't clear if it yields a night, or has one that isn't checked" with scenarios {
  text = """
    parents: Alex, Sam
    children: Mia
    check: 2027-07-01 through 2027-07-28
    clause: Home
      nights: every Monday through Sunday
      with: Alex
    clause: Birthday
      nights: July 3
      with: Alex
    clause: First choice
      nights: July 1 through July 31
      pick: 7 nights
      picked: 2027-07-12
      with: Alex, in odd years
      with: Sam, in even years
    clause: Second choice
      nights: July 1 through July 31
      pick: 7 nights
      with: Sam, in odd years
      with: Alex, in even years
    priority: Birthday > First choice > Second choice > Home
    """
  with_plan(text, () => {
    expect run_command("plan --nights --picks") == CommandResult {
      stdout: """
        Nights of Mia
          Thu 2027-07-01 through Fri 2027-07-02  with Alex, by "Home"
          Sat 2027-07-03                         with Alex, by "Home" and "Birthday"
          Sun 2027-07-04 through Sun 2027-07-11  with Alex, by "Home"
          Mon 2027-07-12 through Sun 2027-07-18  with Alex, by "Home" and "First choice"
          Mon 2027-07-19 through Wed 2027-07-28  with Alex, by "Home"

        Picks of "Second choice" in 2027, for Sam: 6 of 25 clear
            Sun 2027-07-04 through Mon 2027-07-05,
            Mon 2027-07-19 through Thu 2027-07-22

        Checked the nights of Thu 2027-07-01 through Wed 2027-07-28.
          Mia: 28 with Alex, 0 with Sam, 0 unassigned, 0 in conflict
        Still to be picked: "Second choice" in 2027.
        No findings.

        """,
    }
  })
}

test "no pick is clear in a year that has no calendar" with scenarios {
  special = "nights: July 1 through July 31\n except: camp\n pick: 7 nights\n with: Sam"
  calendar = """
    calendar: Oak
      covers: 2028-01-01 through 2028-12-31
      camp: 2028-07-10 through 2028-07-20
    """
  with_special("2028-01-01 through 2029-12-31", special, calendar, () => {
    expect run_command("plan --picks") == CommandResult {
      exit_code: 1,
      stdout: """
        Picks of "Special" in 2028, for Sam: 8 of 8 clear
            Sat 2028-07-01 through Mon 2028-07-03,
            Fri 2028-07-21 through Tue 2028-07-25

        Picks of "Special" in 2029, for Sam: 0 of 25 clear

        NO CALENDAR for "camp"
          No calendar that lists it covers these nights, or dates that they depend on.
          Mia, 365 nights:
            Mon 2029-01-01 through Mon 2029-12-31

        Checked the nights of Sat 2028-01-01 through Mon 2029-12-31.
          Mia: 731 with Alex, 0 with Sam, 0 unassigned, 0 in conflict
        Still to be picked: "Special" in 2028 and 2029.
        1 finding.

        """,
    }
  })
}

test "a pick that could start before the calendar begins gets NO CALENDAR" with scenarios {
  special = """
    nights: January 1 through December 31
      pick: 14 nights
      starting: summer break
      starting: winter break
      with: Sam
    """
  rest = """
    clause: Labor Day
      nights: first Monday of September
      with: Alex
    calendar: Oak
      covers: {school_year}
      winter break: 2027-12-18 through 2028-01-02
      summer break: 2028-06-10 through 2028-08-27
    """
  with_special(school_year, special, rest, () => {
    expect run_command("plan") == CommandResult {
      exit_code: 1,
      stdout: """
        NO CALENDAR for "summer break"
          No calendar that lists it covers these nights, or dates that they depend on.
          Mia, 13 nights:
            Wed 2027-09-01 through Mon 2027-09-13

        NO CALENDAR for "winter break"
          No calendar that lists it covers these nights, or dates that they depend on.
          Mia, 13 nights:
            Wed 2027-09-01 through Mon 2027-09-13

        Checked the nights of Wed 2027-09-01 through Thu 2028-08-31.
          Mia: 366 with Alex, 0 with Sam, 0 unassigned, 0 in conflict
        Still to be picked: "Special" in 2027 and 2028.
        2 findings.

        """,
    }
  })
}
