// Puts into words what's found about the picks that are still to be made.
part of report

// Returns a paragraph for each finding.
pub fn pick_paragraphs(agreed: Plan, open: [OpenYear]) -> List<Text> {
  without_room = open.filter(each => each.stays.is_empty()).group_by(each => each.clause)
  conflicts = possible_conflicts.find(agreed, open).by_cause
    .entry_list()
    .sorted_by(entry => (entry.key.earlier, entry.key.later))
  without_room.map((clause, own) => no_room(agreed, clause, own))
    + conflicts.map(entry => possible_conflict(agreed, entry.key, entry.value))
}

fn no_room(agreed: Plan, clause: ClauseId, open: [OpenYear]) -> Text {
  length = agreed.pick_of(clause).nights.with_noun("night")
  "NO ROOM TO PICK in {wording.clause(agreed, clause)}\n"
    + "  A stay of {length} can't be picked in {years(open)}.\n"
}

fn possible_conflict(agreed: Plan, pair: Pair, nights: [ChildNight]) -> Text {
  heading = if pair.earlier == pair.later {
    "POSSIBLE CONFLICT within {wording.clause(agreed, pair.earlier)}\n"
      + "  Picks for two years could give these nights to both homes.\n"
  } else {
    "POSSIBLE CONFLICT between {both(agreed, pair)}\n"
      + "  A pick could give these nights to different homes, and neither has priority.\n"
  }

  heading + dates_by_child(agreed, nights)
}

fn still_to_be_picked(agreed: Plan, open: [OpenYear]) -> Text {
  open
    .group_by(each => each.clause)
    .map((clause, own) => "Still to be picked: {wording.clause(agreed, clause)} in {years(own)}.\n")
    .join("")
}

fn years(open: [OpenYear]) -> Text { wording.listed(open.map(each => "{each.year}")) }
