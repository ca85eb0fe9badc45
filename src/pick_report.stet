// Puts into words what's found about the picks that are still to be made.
part of report

// Returns a paragraph for each finding.
pub fn pick_paragraphs(agreed: Plan, open: [OpenYear]) -> List<Text> {
  open
    .filter(each => each.stays.is_empty())
    .group_by(each => each.clause)
    .map((clause, own) => no_room(agreed, clause, own))
}

fn no_room(agreed: Plan, clause: ClauseId, open: [OpenYear]) -> Text {
  length = agreed.pick_of(clause).nights.with_noun("night")
  "NO ROOM TO PICK in {wording.clause(agreed, clause)}\n"
    + "  A stay of {length} can't be picked in {years(open)}.\n"
}

fn still_to_be_picked(agreed: Plan, open: [OpenYear]) -> Text {
  open
    .group_by(each => each.clause)
    .map((clause, own) => "Still to be picked: {wording.clause(agreed, clause)} in {years(own)}.\n")
    .join("")
}

fn years(open: [OpenYear]) -> Text { wording.listed(open.map(each => "{each.year}")) }
