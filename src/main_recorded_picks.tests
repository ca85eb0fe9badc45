// Runs the command on plans in which a pick has been recorded.
import server/scenarios { CommandResult, run_command }
import ./main { with_plan }
import ./sample_plans { both_limits, july_plan, vacation_first, with_vacation }

test "a risky pick that's recorded breaks its limit, even if it was ruled out" with scenarios {
  with_vacation(
    2027,
    "pick: 14 nights, within the limits\n picked: 2027-07-02",
    both_limits,
    () => {
      ran = run_command("plan")
      expect ran.stdout.starts_with("TOO LONG APART: more than 14 nights\n")
      expect ran.stdout.ends_with("0 in conflict\n1 finding.\n")
    },
  )
}

const ten_nights_apart = "limit: at most 10 nights apart\n from: Alex\n"

test "a shorter stay gives just its nights, and keeps a limit that a whole pick breaks"
    with scenarios {
  text = july_plan("picked: 2028-07-07 for 10 nights") + vacation_first + ten_nights_apart
  with_plan(text, () => {
    expect run_command("plan --nights") == CommandResult {
      stdout: """
        Nights of Mia
          Sat 2028-01-01 through Thu 2028-07-06  with Alex, by "Home"
          Fri 2028-07-07 through Sun 2028-07-16  with Sam, by "Vacation"
          Mon 2028-07-17 through Sun 2028-12-31  with Alex, by "Home"

        Checked the nights of Sat 2028-01-01 through Sun 2028-12-31.
          Mia: 356 with Alex, 10 with Sam, 0 unassigned, 0 in conflict
        No findings.

        """,
    }
  })
}

test "a week can be the last of summer, though a whole pick couldn't start there" with scenarios {
  calendar = """
    calendar: Oak
      covers: 2027-09-01 through 2029-08-31
      summer break: 2028-06-10 through 2028-08-27
      summer break: 2029-06-14 through 2029-08-26
    """
  text = july_plan("picked: 2028-08-21 for 7 nights")
    .replace("July 1 through July 31", "summer break")
    .replace("Mia", "Mia, Leo")
  with_plan(text + vacation_first + calendar, () => {
    expect run_command("plan --picks") == CommandResult {
      stdout: """
        Checked the nights of Sat 2028-01-01 through Sun 2028-12-31.
          Mia: 359 with Alex, 7 with Sam, 0 unassigned, 0 in conflict
          Leo: 359 with Alex, 7 with Sam, 0 unassigned, 0 in conflict
        No findings.

        """,
    }
  })
}

test "a shorter stay needs a priority, as any clause does" with scenarios {
  with_plan(july_plan("picked: 2028-07-04 for 1 night"), () => {
    expect run_command("plan") == CommandResult {
      exit_code: 1,
      stdout: """
        CONFLICT between "Home" and "Vacation"
          They give these nights to different homes, and neither has priority.
          Mia, 1 night:
            Tue 2028-07-04

        Checked the nights of Sat 2028-01-01 through Sun 2028-12-31.
          Mia: 365 with Alex, 0 with Sam, 0 unassigned, 1 in conflict
        1 finding.

        """,
    }
  })
}

test "a shorter stay can break a limit" with scenarios {
  text = july_plan("starting: every Friday\n picked: 2028-07-14 for 11 nights")
  with_plan(text + vacation_first + ten_nights_apart, () => {
    expect run_command("plan") == CommandResult {
      exit_code: 1,
      stdout: """
        TOO LONG APART: more than 10 nights
          Under "Vacation":
            Fri 2028-07-14 through Mon 2028-07-24: Mia, 11 nights away from Alex

        Checked the nights of Sat 2028-01-01 through Sun 2028-12-31.
          Mia: 355 with Alex, 11 with Sam, 0 unassigned, 0 in conflict
        1 finding.

        """,
    }
  })
}

test "a shorter stay uses up its year, and its unused nights aren't carried over" with scenarios {
  text = july_plan("picked: 2027-07-02 for 14 nights\n picked: 2028-07-07 for 5 nights")
    .replace("2028-01-01 through 2028-12-31", "2027-01-01 through 2029-12-31")
  with_plan(text + vacation_first, () => {
    expect run_command("plan --picks") == CommandResult {
      stdout: """
        Picks of "Vacation" in 2029, for Sam: 18 of 18 clear
            Sun 2029-07-01 through Wed 2029-07-18

        Checked the nights of Fri 2027-01-01 through Mon 2029-12-31.
          Mia: 1077 with Alex, 19 with Sam, 0 unassigned, 0 in conflict
        Still to be picked: "Vacation" in 2029.
        No findings.

        """,
    }
  })
}

test "a vacation that's lost to a stated priority brings no finding" with scenarios {
  with_plan(july_plan(each("", "picked: 2028-07-07")) + "priority: Home > Vacation", () => {
    ran = run_command("plan")
    expect ran.exit_code == 0
    expect ran.stdout.contains("Mia: 366 with Alex, 0 with Sam")
  })
}
