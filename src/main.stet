import cli
import io
import system
import ./doubts
import ./listing
import ./picks
import ./reader
import ./report
import ./schedule
import ./trials

// Unrolls a parenting plan, and reports the nights on which its clauses collide, leave a child
// unassigned or break its limits. Exits with 0 if there are none, 1 if there are some, and 2 if the
// plan can't be read. README.md says how to write a plan.
data Options {
  plan: cli.File,  // the file that holds the plan
  nights: Bool,    // also list where each child spends every night
  picks: Bool,     // also list the picks that can be booked in each open year
}

Options is cli.Cli { plan as "PLAN" }

fn main() -> u8 {
  options = cli.read<Options>("plan-gaps") catch e { return cli.report(e) }
  text = io.read_text(options.plan.path()) catch e { return io.report(2, "plan-gaps: {e}") }
  agreed = reader.read_plan(text) catch mistake {
    place = if mistake.line is some(number) { "line {number}: " } else { "" }
    return io.report(2, "plan-gaps: {system.unquoted_line(place + mistake.message)}")
  }

  schedules = schedule.for_each_child(agreed)
  doubted = doubts.find(agreed)
  open = picks.open_years(agreed)
  tried = trials.try_all(agreed, schedules, doubted, open)
  found = report.paragraphs(agreed, schedules, doubted) + report.pick_paragraphs(agreed, tried)
  nights = if options.nights { listing.text(agreed, schedules) } else { "" }
  clear = if options.picks { report.clear_picks(agreed, tried) } else { "" }
  output = nights + clear + report.text(agreed, schedules, open, found)
  io.write_stdout(output) catch e { return io.report(3, "plan-gaps: output was lost: {e}") }

  if found.is_empty() { 0 } else { 1 }
}
