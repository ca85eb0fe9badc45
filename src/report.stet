// Puts the findings into words. Nothing here is ordered or laid out by a parent or their name.
part pick_report

import ./breaches { Breach }
import ./days { Stretch }
import ./doubts { Doubt }
import ./findings { Pair }
import ./pick_findings
import ./picks { OpenYear }
import ./plan { ChildId, Limit, Plan, Rule }
import ./possible_conflicts
import ./ruling { ClauseId }
import ./runs { Run }
import ./schedule { Night, Schedule }
import ./tally { ChildNight, Tally }
import ./trials { Tried, Trial }
import ./wording

spec fn is_kept(limit: Limit, agreed: Plan, schedules: [Schedule]) -> Bool {
  every child in limit.children {
    every run: Run {
      every parent: ruling.Parent {
        child >= schedules.size
          or not breaches.breaks(run, parent, agreed, limit, child, schedules[child])
      }
    }
  }
}

// Returns a paragraph for each finding.
pub fn paragraphs(agreed: Plan, schedules: [Schedule], doubted: Tally<Doubt>) -> List<Text> {
  proved require doubts.are_of(doubted, agreed)

  // A plan with no findings has a home for every night, keeps its limits and has its calendars.
  claim if result.is_empty() {
    every at: ChildNight {
      not findings.has_outcome(schedules, at, :gap)
        and not findings.has_outcome(schedules, at, :conflict)
    }
  }

  claim if result.is_empty() {
    every limit in agreed.limits { is_kept(limit, agreed, schedules) }
  }

  claim if result.is_empty() {
    every name: Text {
      every at: ChildNight { not doubts.needs_uncovered_break(agreed, name, at) }
    }
  }

  claim if result.is_empty() {
    every child in 0..agreed.children.size {
      every id: ClauseId { not doubts.has_unclear_end(agreed, child, id) }
    }
  }

  doubted.by_cause.map((cause, nights) => doubt(agreed, cause, nights))
    + findings.conflicts(schedules).by_cause.map((pair, nights) => conflict(agreed, pair, nights))
    + findings.gaps(schedules).by_cause.map((pair, nights) => gap(agreed, pair, nights))
    + agreed.limits.filter_map(limit => broken_limit(agreed, schedules, limit))
}

pub fn text(agreed: Plan, schedules: [Schedule], open: [OpenYear], found: [Text]) -> Text {
  all_nights = wording.dates(agreed, Run { start: 0, end: agreed.checked.size() })
  var summary = "Checked the nights of {all_nights}.\n"
  for child, nights in schedules {
    summary.add("  {agreed.children[child]}: {totals(agreed, nights)}\n")
  }

  summary.add(still_to_be_picked(agreed, open))
  unused = agreed.unused_period_names().map(name => "\"{name}\"")
  if not unused.is_empty() {
    summary.add("Not used by any clause or limit: {wording.listed(unused)}.\n")
  }

  verdict = if found.is_empty() { "No findings." } else { "{found.size.with_noun("finding")}." }
  (found + ["{summary}{verdict}\n"]).join("\n")
}

fn totals(agreed: Plan, nights: Schedule) -> Text {
  homes = ruling.Parent.all.map(
    parent => "{nights.count(:home(parent))} with {wording.parent(agreed, parent)}"
  )
  "{homes.join(", ")}, {nights.count(:gap)} unassigned, {nights.count(:conflict)} in conflict"
}

fn doubt(agreed: Plan, cause: Doubt, nights: [ChildNight]) -> Text {
  heading = match cause {
    :no_calendar(period) => "NO CALENDAR for \"{period}\"\n"
      + "  No calendar that lists it covers these nights, or dates that they depend on.\n"
    :missing_break(period) => "MISSING BREAK \"{period}\"\n"
      + "  The calendar skips a year of it around these nights. Check its spelling and dates.\n"
    :unclear_end(clause) => "UNCLEAR END in {wording.clause(agreed, clause)}\n"
      + "  From these nights on, its end is missing, or came before its start.\n"
  }

  heading + dates_by_child(agreed, nights)
}

fn conflict(agreed: Plan, pair: Pair, nights: [ChildNight]) -> Text {
  heading = if pair.earlier == pair.later {
    "CONFLICT within {wording.clause(agreed, pair.earlier)}\n  It gives these nights to both homes.\n"
  } else {
    "CONFLICT between {both(agreed, pair)}\n"
      + "  They give these nights to different homes, and neither has priority.\n"
  }

  heading + dates_by_child(agreed, nights)
}

fn gap(agreed: Plan, neighbors: Pair?, nights: [ChildNight]) -> Text {
  place = match neighbors {
    none => "throughout"
    some(pair) if pair.earlier == pair.later => "next to {wording.clause(agreed, pair.earlier)}"
    some(pair) => "between {both(agreed, pair)}"
  }

  "GAP {place}\n  No clause gives these nights a home.\n{dates_by_child(agreed, nights)}"
}

fn both(agreed: Plan, pair: Pair) -> Text { wording.clauses(agreed, [pair.earlier, pair.later]) }

fn broken_limit(agreed: Plan, schedules: [Schedule], limit: Limit) -> Text? {
  claim if result is none { is_kept(limit, agreed, schedules) }

  found = breaches.find(agreed, schedules, limit)
  if found.is_empty() { return none }

  var paragraph = match limit.rule {
    :most_nights_apart(most) => "TOO LONG APART: more than {most.with_noun("night")}\n"
    :least_nights_between_handovers(least) =>
      "CLOSE HANDOVERS: fewer than {least.with_noun("night")} between them\n"
  }

  for clauses, entries in found.entry_list().group_by(entry => entry.key.clauses) {
    paragraph.add("  Under {wording.clauses(agreed, clauses)}:\n")
    for entry in entries {
      paragraph.add(breach_line(agreed, limit.rule, entry.key, entry.value))
    }
  }

  paragraph
}

fn breach_line(agreed: Plan, rule: Rule, breach: Breach, children: [ChildId]) -> Text {
  who = wording.listed(children.map(child => agreed.children[child]))
  at_least = if breach.certain_nights < breach.run.size() {
    "{breach.certain_nights.with_commas()} to "
  } else {
    ""
  }

  length = at_least + breach.run.size().with_noun("night")
  parent = wording.parent(agreed, breach.parent)
  relation = match rule {
    :most_nights_apart(_) => "away from"
    :least_nights_between_handovers(_) => "with"
  }

  "    {wording.dates(agreed, breach.run)}: {who}, {length} {relation} {parent}\n"
}

// Children who are affected on just the same nights share one list.
fn dates_by_child(agreed: Plan, affected: [ChildNight]) -> Text {
  var names_by_nights = Map<List<Night>, List<Text>>()
  for child, own in affected.group_by(at => at.child) {
    names_by_nights.get_or_insert(own.map(at => at.night), []).push(agreed.children[child])
  }

  var lists = ""
  for nights, names in names_by_nights {
    var is_affected = List.filled(agreed.checked.size(), false)
    for night in nights { is_affected[night] = true }
    count = is_affected.count(flag => flag)
    lists.add("  {wording.listed(names)}, {count.with_noun("night")}:\n")
    lists.add(wording.filled_lines(runs.of(is_affected).map(run => wording.dates(agreed, run))))
  }

  lists
}
