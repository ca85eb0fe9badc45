// Puts into words what's found about the picks that are still to be made.
part of report

// Returns a paragraph for each finding.
pub fn pick_paragraphs(agreed: Plan, tried: [Tried]) -> List<Text> {
  by_clause = tried.group_by(each => each.open.clause)
  conflicts = possible_conflicts.find(agreed, tried.map(each => each.open)).by_cause
    .entry_list()
    .sorted_by(entry => (entry.key.earlier, entry.key.later))
  by_clause.filter_map((clause, own) => no_room(agreed, clause, own))
    + conflicts.map(entry => possible_conflict(agreed, entry.key, entry.value))
    + by_clause.entry_list().flat_map(entry => risky_picks(agreed, entry.key, entry.value))
}

fn no_room(agreed: Plan, clause: ClauseId, tried: [Tried]) -> Text? {
  pick = agreed.pick_of(clause)
  without_room = tried
    .filter(each => each.trials.all(trial => pick.is_within_limits and not trial.risks.is_empty()))
    .map(each => each.open)
  if without_room.is_empty() { return none }

  paragraph = "NO ROOM TO PICK in {wording.clause(agreed, clause)}\n"
    + "  A stay of {pick.nights.with_noun("night")} can't be picked in {years(without_room)}.\n"
  uncovered = doubts.uncovered_dates(agreed, agreed.clauses[clause])
  unsure =
    without_room.filter(open => not days.common([days.of_year(open.year)], uncovered).is_empty())
  if unsure.is_empty() { return paragraph }

  "{paragraph}  The calendars don't cover all of {years(unsure)}, so there may be room.\n"
}

fn possible_conflict(agreed: Plan, pair: Pair, nights: [ChildNight]) -> Text {
  heading = if pair.earlier == pair.later {
    "POSSIBLE CONFLICT within {wording.clause(agreed, pair.earlier)}\n"
      + "  Picks for two years could give these nights to both homes.\n"
  } else {
    "POSSIBLE CONFLICT between {both(agreed, pair)}\n"
      + "  A pick could give these nights to different homes, and neither has priority.\n"
  }

  heading + dates_by_child(agreed, nights)
}

fn risky_picks(agreed: Plan, clause: ClauseId, tried: [Tried]) -> List<Text> {
  var found = List<Text>()
  if agreed.pick_of(clause).is_within_limits { return found }

  for id, limit in agreed.limits {
    risky = tried.flat_map(each => each.trials.filter(trial => trial.risks.has(id)))
    if risky.is_empty() { continue }
    found.push(
      "RISKY PICK in {wording.clause(agreed, clause)}\n"
        + "  Picks from these first nights break \"{wording.limit(limit.rule)}\":\n"
        + first_nights(risky)
    )
  }

  found
}

// Has a paragraph for each open year, which says what can be booked.
pub fn clear_picks(agreed: Plan, tried: [Tried]) -> Text {
  var listed = ""
  for each in tried {
    clear = each.trials.filter(trial => trial.is_clear())
    listed.add(
      "Picks of {wording.clause(agreed, each.open.clause)} in {each.open.year}, "
        + "for {wording.parent(agreed, each.open.parent)}: "
        + "{clear.size} of {each.trials.size} clear\n"
    )

    if not clear.is_empty() { listed.add(first_nights(clear)) }
    listed.add("\n")
  }

  listed
}

fn first_nights(listed: [Trial]) -> Text {
  nights = listed.map(trial => Stretch { first: trial.stay.first, last: trial.stay.first })
  wording.filled_lines(days.joined(nights).map(wording.stretch))
}

fn still_to_be_picked(agreed: Plan, open: [OpenYear]) -> Text {
  open
    .group_by(each => each.clause)
    .map((clause, own) => "Still to be picked: {wording.clause(agreed, clause)} in {years(own)}.\n")
    .join("")
}

fn years(open: [OpenYear]) -> Text { wording.listed(open.map(each => "{each.year}")) }
