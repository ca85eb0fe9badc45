// Puts into words what's found about the picks that are still to be made.
part of report

// Returns a paragraph for each finding.
pub fn pick_paragraphs(agreed: Plan, tried: [Tried]) -> List<Text> {
  by_clause = tried.group_by(each => each.open.clause)
  conflicts = possible_conflicts.find(agreed, tried.map(each => each.open)).by_cause
    .entry_list()
    .sorted_by(entry => (entry.key.earlier, entry.key.later))
  by_clause.filter_map((clause, own) => no_room(agreed, clause, own))
    + conflicts.map(entry => possible_conflict(agreed, entry.key, entry.value))
    + by_clause.entry_list().flat_map(entry => risky_picks(agreed, entry.key, entry.value))
}

fn no_room(agreed: Plan, clause: ClauseId, tried: [Tried]) -> Text? {
  found = try pick_findings.no_room(agreed, clause, tried)
  length = agreed.pick_of(clause).nights.with_noun("night")
  paragraph = "NO ROOM TO PICK in {wording.clause(agreed, clause)}\n"
    + "  A stay of {length} can't be picked in {wording.years(found.years)}.\n"
  if found.uncovered_years.is_empty() { return paragraph }

  uncovered = wording.years(found.uncovered_years)
  "{paragraph}  The calendars don't cover all of {uncovered}, so there may be room.\n"
}

fn possible_conflict(agreed: Plan, pair: Pair, nights: [ChildNight]) -> Text {
  heading = if pair.earlier == pair.later {
    "POSSIBLE CONFLICT within {wording.clause(agreed, pair.earlier)}\n"
      + "  Picks for two years could give these nights to both homes.\n"
  } else {
    "POSSIBLE CONFLICT between {both(agreed, pair)}\n"
      + "  A pick could give these nights to different homes, and neither has priority.\n"
  }

  heading + dates_by_child(agreed, nights)
}

fn risky_picks(agreed: Plan, clause: ClauseId, tried: [Tried]) -> List<Text> {
  pick_findings.risky(agreed, clause, tried).map(found => {
    limit = wording.limit(agreed.limits[found.limit].rule)
    "RISKY PICK in {wording.clause(agreed, clause)}\n"
      + "  Picks from these first nights break \"{limit}\":\n"
      + first_nights(found.trials)
  })
}

// Has a paragraph for each open year, which says what can be booked.
pub fn clear_picks(agreed: Plan, tried: [Tried]) -> Text {
  var listed = ""
  for each in tried {
    clear = each.trials.filter(trial => trial.is_clear())
    listed.add(
      "Picks of {wording.clause(agreed, each.open.clause)} in {each.open.year}, "
        + "for {wording.parent(agreed, each.open.parent)}: "
        + "{clear.size} of {each.trials.size} clear\n"
    )

    if not clear.is_empty() { listed.add(first_nights(clear)) }
    listed.add("\n")
  }

  listed
}

fn first_nights(listed: [Trial]) -> Text {
  nights = listed.map(trial => Stretch { first: trial.stay.first, last: trial.stay.first })
  wording.filled_lines(days.joined(nights).map(wording.stretch))
}

fn still_to_be_picked(agreed: Plan, open: [OpenYear]) -> Text {
  var lines = ""
  for clause, own in open.group_by(each => each.clause) {
    years = wording.years(own.map(each => each.year))
    lines.add("Still to be picked: {wording.clause(agreed, clause)} in {years}.\n")
  }

  lines
}
