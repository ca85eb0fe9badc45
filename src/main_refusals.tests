// Runs the command on plans that it refuses, and on the nearest ones that it accepts.
import server/scenarios { CommandResult, run_command }
import ./main { one_week, with_plan }
import ./sample_plans { july_plan, school_year, vacation_first, with_special, with_vacation }

fn refusal(message: Str) -> CommandResult {
  CommandResult { exit_code: 2, stderr: "plan-gaps: {message}\n" }
}

test "a comment can't hide what an editor shows as the next line" with scenarios {
  with_plan("{one_week}\n# Our limits\u{2028}limit: at most 3 nights apart", () => {
    expect run_command("plan") == CommandResult {
      exit_code: 2,
      stderr: "plan-gaps: line 10: this line has a control character in it\n",
    }
  })
}

test "a pick that's recorded under a calendar is refused" with scenarios {
  calendar = """
    calendar: Oak
      covers: {school_year}
      summer break: 2028-06-10 through 2028-08-27
      picked: 2028-07-07
    """
  with_special(school_year, "nights: summer break\n pick: 14 nights\n with: Sam", calendar, () => {
    expect run_command("plan")
      == refusal(`line 15: "picked:" belongs under a clause, and can't be the name of a break`)
  })
}

test "priorities that run in a circle over three lines are refused" with scenarios {
  text = """
    parents: Alex, Sam
    children: Mia
    check: 2027-07-01 through 2027-07-07
    clause: Home
      nights: every Monday through Sunday
      with: Alex
    clause: Birthday
      nights: July 4
      with: Sam
    clause: Fair
      nights: July 5
      with: Sam
    priority: Birthday > Fair
    priority: Fair > Home
    priority: Home > Birthday
    """
  with_plan(text, () => {
    expect run_command("plan")
      == refusal("line 15: the priorities contradict each other: Home > Birthday > Fair > Home")
  })
}

const year_2027 = "2027-01-01 through 2027-12-31"

const oak_2027 = "calendar: Oak\n covers: 2026-12-01 through 2028-01-31\n"

test "a break that would be cut short at a weekday is refused, with both readings" with scenarios {
  calendar = "{oak_2027} spring break: 2027-03-20 through 2027-03-28"
  with_special(year_2027, "nights: spring break until Monday\n with: Sam", calendar, () => {
    expect run_command("plan") == refusal(
      `line 8: these nights would end partway through the break that begins on 2027-03-20: write `
        + `"first day of spring break until Monday" if that's meant, or else `
        + `"spring break until Monday after spring break"`
    )
  })
}

test "a break can run until a weekday that leaves it whole, or from its first day" with scenarios {
  special = """
    nights: spring break until Monday
      nights: teacher day until Monday
      nights: July 4 through Sunday
      nights: first day of fall break until Monday
      with: Sam
    """
  calendar = oak_2027 + """
      spring break: 2027-03-22 through 2027-03-26
      teacher day: 2027-10-15
      fall break: 2027-11-20 through 2027-11-28
    """
  with_special(year_2027, special, calendar, () => {
    expect run_command("plan") == CommandResult {
      stdout: """
        Checked the nights of Fri 2027-01-01 through Fri 2027-12-31.
          Mia: 352 with Alex, 13 with Sam, 0 unassigned, 0 in conflict
        No findings.

        """,
    }
  })
}

test "a stay from before a break that would end inside it is refused" with scenarios {
  special = "nights: Friday before spring break until Monday\n with: Sam"
  calendar = """
    calendar: Oak
      covers: 2027-06-01 through 2028-12-31
      spring break: 2028-03-25 through 2028-04-02
    """
  with_special(school_year, special, calendar, () => {
    expect run_command("plan") == refusal(
      `line 8: these nights would end partway through the break that begins on 2028-03-25: write `
        + `"Friday before first day of spring break until Monday" if that's meant, or else `
        + `"Friday before spring break until Monday after spring break"`
    )
  })
}

test "a stay can count back from a first day or a day off, or run until after its break"
    with scenarios {
  special = """
    nights: Friday before first day of fall break until Monday
      nights: Friday before teacher day until Monday
      nights: Friday before spring break until Monday after spring break
      nights: exam days
      with: Sam
    """
  calendar = """
    calendar: Oak
      covers: 2027-06-01 through 2028-12-31
      fall break: 2027-11-20 through 2027-11-28
      fall break: 2028-11-18 through 2028-11-26
      teacher day: 2028-02-21
      spring break: 2028-03-25 through 2028-04-02
      exam days: 2028-05-10 through 2028-05-11
      exam days: 2028-05-16 through 2028-05-17
    """
  with_special(school_year, special, calendar, () => {
    expect run_command("plan --nights") == CommandResult {
      stdout: """
        Nights of Mia
          Wed 2027-09-01 through Thu 2027-11-18  with Alex, by "Base"
          Fri 2027-11-19 through Sun 2027-11-21  with Sam, by "Special"
          Mon 2027-11-22 through Thu 2028-02-17  with Alex, by "Base"
          Fri 2028-02-18 through Sun 2028-02-20  with Sam, by "Special"
          Mon 2028-02-21 through Thu 2028-03-23  with Alex, by "Base"
          Fri 2028-03-24 through Sun 2028-04-02  with Sam, by "Special"
          Mon 2028-04-03 through Tue 2028-05-09  with Alex, by "Base"
          Wed 2028-05-10 through Thu 2028-05-11  with Sam, by "Special"
          Fri 2028-05-12 through Mon 2028-05-15  with Alex, by "Base"
          Tue 2028-05-16 through Wed 2028-05-17  with Sam, by "Special"
          Thu 2028-05-18 through Thu 2028-08-31  with Alex, by "Base"

        Checked the nights of Wed 2027-09-01 through Thu 2028-08-31.
          Mia: 346 with Alex, 20 with Sam, 0 unassigned, 0 in conflict
        No findings.

        """,
    }
  })
}

const one_night = `these nights start on a Friday, so "through Friday" is just that night: for a `
  + `week write "until Friday", or "for 8 nights" to include the next Friday`

test "a weekday through the same weekday is refused, in a clause" with scenarios {
  special = "nights: every Friday through Friday\n with: Sam, every other week from 2027-01-01"
  with_special(year_2027, special, "", () => {
    expect run_command("plan") == refusal("line 8: {one_night}")
  })
}

test "a weekday through the same weekday is refused, in a limit" with scenarios {
  limit = "limit: at most 7 nights apart\n except: first Friday of July through Friday"
  with_special(year_2027, "nights: every Saturday\n with: Sam", limit, () => {
    expect run_command("plan") == refusal("line 12: {one_night}")
  })
}

fn split_break(line: Int, other: Int) -> CommandResult {
  refusal(
    "line {line}: this \"winter break\" touches or overlaps the one on line {other}: "
      + "write the whole break as one line"
  )
}

test "a break that's split at New Year is refused, even across two calendars" with scenarios {
  special = "nights: winter break\n with: Sam, in odd years\n with: Alex, in even years"
  calendars = """
    calendar: Oak 2027
      covers: 2027-01-01 through 2027-12-31
      winter break: 2027-12-18 through 2027-12-31
    calendar: Oak 2028
      covers: 2028-01-01 through 2028-08-31
      winter break: 2028-01-01 through 2028-01-03
    """
  with_special(school_year, special, calendars, () => {
    expect run_command("plan") == split_break(17, 14)
  })
}

test "a break whose two lines overlap is refused" with scenarios {
  calendar = """
    calendar: Oak
      covers: {school_year}
      winter break: 2027-12-18 through 2028-01-02
      winter break: 2027-12-20 through 2028-01-03
    """
  with_special(school_year, "nights: first half of winter break\n with: Sam", calendar, () => {
    expect run_command("plan") == split_break(14, 13)
  })
}

test "a break that's listed without its weekend is refused" with scenarios {
  special = "nights: winter break\n with: Sam, in even years\n with: Alex, in odd years"
  calendar = """
    calendar: Oak
      covers: 2028-06-01 through 2029-10-31
      winter break: 2028-12-18 through 2028-12-29
      winter break: 2029-01-01 through 2029-01-05
    """
  with_special("2028-09-01 through 2029-08-31", special, calendar, () => {
    expect run_command("plan") == refusal(
      `line 15: this "winter break" is only 2 nights from the one on line 14: `
        + "write the whole break as one line"
    )
  })
}

test "a break's lines can repeat, be single days side by side, or be for other children"
    with scenarios {
  text = """
    parents: Alex, Sam
    children: Mia, Leo
    check: {school_year}
    clause: Base
      nights: every Monday through Sunday
      with: Alex
    clause: Special
      nights: winter break
      nights: teacher day
      with: Sam
    priority: Special > Base
    calendar: Oak
      for: Mia
      covers: {school_year}
      winter break: 2027-12-18 through 2028-01-02
      winter break: 2027-12-18 through 2028-01-02
      teacher day: 2028-02-17
      teacher day: 2028-02-18
    calendar: Elm
      for: Leo
      covers: {school_year}
      winter break: 2027-12-20 through 2028-01-03
      teacher day: 2028-02-18
    """
  with_plan(text, () => {
    expect run_command("plan") == CommandResult {
      stdout: """
        Checked the nights of Wed 2027-09-01 through Thu 2028-08-31.
          Mia: 348 with Alex, 18 with Sam, 0 unassigned, 0 in conflict
          Leo: 350 with Alex, 16 with Sam, 0 unassigned, 0 in conflict
        No findings.

        """,
    }
  })
}

test "a pick that would run past its break is refused" with scenarios {
  with_vacation(2027, "pick: 14 nights\n picked: 2027-07-27", "", () => {
    expect run_command("plan")
      == refusal("line 14: this clause has no pick of 14 nights that can start on 2027-07-27")
  })
}

test "a year's second pick is refused" with scenarios {
  with_vacation(2027, "pick: 14 nights\n picked: 2027-06-19\n picked: 2027-07-26", "", () => {
    expect run_command("plan") == refusal("line 15: line 14 already has the pick for 2027")
  })
}

test "a stay is refused if it's too long, doesn't fit or is the year's second" with scenarios {
  (lines, message) = each(
    (
      "picked: 2028-07-07 for 15 nights",
      `line 10: expected a number from 1 to the pick's 14, but found "15"`,
    ),
    (
      "picked: 2028-07-26 for 7 nights",
      "line 10: this clause has no pick of 7 nights that can start on 2028-07-26",
    ),
    (
      "picked: 2028-07-01 for 7 nights\n picked: 2028-07-20 for 7 nights",
      "line 11: line 10 already has the pick for 2028",
    ),
  )

  with_plan(july_plan(lines) + vacation_first, () => {
    expect run_command("plan") == refusal(message)
  })
}
