import server/scenarios { CommandResult, run_command }

pub const one_week = """
  parents: Ann, Bo
  children: Kit
  check: 2027-03-01 through 2027-03-07
  clause: Weekdays
    nights: every Monday until Friday
    with: Ann
  clause: Weekends
    nights: every Friday until Monday
    with: Bo
  """

pub fn with_plan(text: Str, scene: fn()) {
  scenarios.run(main, autostart: false, files: [("plan", text)], scene)
}

test "a plan with no findings exits with 0" with scenarios {
  with_plan(one_week, () => {
    expect run_command("plan") == CommandResult {
      stdout: """
        Checked the nights of Mon 2027-03-01 through Sun 2027-03-07.
          Kit: 4 with Ann, 3 with Bo, 0 unassigned, 0 in conflict
        No findings.

        """,
    }
  })
}

test "a plan with findings exits with 1" with scenarios {
  with_plan(one_week.replace("until Friday", "through Friday"), () => {
    ran = run_command("plan")
    expect ran.exit_code == 1
    expect ran.stdout.ends_with("4 with Ann, 2 with Bo, 0 unassigned, 1 in conflict\n1 finding.\n")
  })
}

test "a plan that can't be read exits with 2, and gets no verdict" with scenarios {
  with_plan(one_week.replace("with: Bo", "with: Cy"), () => {
    expect run_command("plan") == CommandResult {
      exit_code: 2,
      stderr: "plan-gaps: line 9: there's no parent named \"Cy\"\n",
    }

    expect run_command("x")
      == CommandResult { exit_code: 2, stderr: "plan-gaps: \"x\": no such file or folder\n" }
  })
}

test "an empty plan, or a wrong option, exits with 2" with scenarios {
  with_plan("", () => {
    expect run_command("plan")
      == CommandResult { exit_code: 2, stderr: "plan-gaps: the plan needs a \"parents:\" line\n" }
    expect run_command("plan --days").exit_code == 2
  })
}

test "a plan whose only finding is a doubt exits with 1" with scenarios {
  visit = "clause: Visit\n with: Bo\n nights: "
  calendar = "calendar: Oak\n covers: 2026-09-01 through 2027-03-07\n fall break: 2026-10-12"
  (doubtful, unused) = each(
    ("Easter until Easter", "Not used by any clause or limit: \"fall break\".\n"),
    ("Friday before fall break for 10 nights", ""),
  )
  with_plan("{one_week}\n{calendar}\n{visit}{doubtful}\npriority: Visit > Weekdays", () => {
    ran = run_command("plan")
    expect ran.exit_code == 1
    expect ran.stdout.ends_with("0 unassigned, 0 in conflict\n{unused}1 finding.\n")
  })
}

test "--nights lists every night before the findings" with scenarios {
  flawed =
    one_week.replace("until Friday", "through Friday").replace("until Monday", "until Sunday")
  with_plan(flawed, () => {
    expect run_command("plan --nights").stdout == """
      Nights of Kit
        Mon 2027-03-01 through Thu 2027-03-04  with Ann, by "Weekdays"
        Fri 2027-03-05                         CONFLICT of "Weekdays" and "Weekends"
        Sat 2027-03-06                         with Bo, by "Weekends"
        Sun 2027-03-07                         GAP

      {run_command("plan").stdout}
      """
  })
}

const draft_plan: Str = embed "../examples/draft.plan"
const draft_findings: Str = embed "../examples/draft.findings"
const agreed_plan: Str = embed "../examples/agreed.plan"

test "the example draft has the findings shown beside it" with scenarios {
  with_plan(draft_plan, () => {
    expect run_command("plan") == CommandResult { exit_code: 1, stdout: draft_findings }
  })
}

test "the mended example has no findings" with scenarios {
  with_plan(agreed_plan, () => { expect run_command("plan").exit_code == 0 })
}

const readme: Str = embed "../README.md"
const short_plan: Str = embed "../examples/short.plan"
const vacation_plan: Str = embed "../examples/vacation.plan"

// Whether README.md has the text as a whole indented block.
fn is_shown(text: Str) -> Bool {
  lines = text.lines().map(line => if line.is_empty() { "\n" } else { "    {line}\n" })
  readme.contains(":\n\n{lines.join("")}\n")
}

test "README.md shows its plans, their commands and their reports as they are" with scenarios {
  (text, name, options) = each((short_plan, "short", ""), (vacation_plan, "vacation", " --picks"))
  expect is_shown(text)
  expect readme.contains("    tmp/main examples/{name}.plan{options}\n")
  with_plan(text, () => { expect is_shown(run_command("plan{options}").stdout) })
}

test "README.md's plans have no findings once they're mended as it says" with scenarios {
  text = each(
    short_plan.replace("through Saturday", "through Sunday")
      + "priority: Thanksgiving > School nights",
    vacation_plan.replace("picked: 2027-07-09", "picked: 2027-07-09\n  picked: 2028-07-07"),
  )
  with_plan(text, () => { expect run_command("plan").exit_code == 0 })
}

test "--picks adds nothing for a plan that has none" with scenarios {
  with_plan(draft_plan, () => { expect run_command("plan --picks") == run_command("plan") })
}
