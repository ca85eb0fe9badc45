import ./draft_picks
import ./model_picks
import ./reader
import ./trials { tried_in }

fn pick_findings_of(text: Str) -> List<Text> {
  agreed = reader.read_plan(text)
  pick_paragraphs(agreed, tried_in(agreed))
}

test "the possible conflicts are the model's, with each pair once and in order" (seed: u64) {
  draft = draft_picks.generate(seed)
  found = pick_findings_of(draft.text()).filter(paragraph => paragraph.starts_with("POSSIBLE"))
  expect found.flat_map(paragraph => facts_in(paragraph, draft)).sorted()
    == model_picks.possible_conflicts(draft, model_picks.open_years(draft)).keys().sorted()

  // The clauses are named by their places.
  pairs = found.map(paragraph => paragraph.cut('\n').0.split('"').filter_map(part => part.to_int()))
  for at in 1..pairs.size { expect pairs[at - 1] < pairs[at] }
}

const one_july = "parents: Ann, Bo\nchildren: Kit\ncheck: 2027-07-01 through 2027-07-31\n"

fn picked_from(name: Str, nights: Str, parent: Str) -> Text {
  "clause: {name}\n nights: {nights}\n pick: 2 nights\n with: {parent}\n"
}

test "a conflict is possible even if another pick could settle it" {
  sections = one_july
    + usually_with_ann
    + picked_from("Lake", "July 3 for 2 nights", "Bo")
    + picked_from("Camp", "July 3 for 2 nights", "Ann")
  expect pick_findings_of("{sections}priority: Camp > Lake").join("") == """
    POSSIBLE CONFLICT between "Usual" and "Lake"
      A pick could give these nights to different homes, and neither has priority.
      Kit, 2 nights:
        Sat 2027-07-03 through Sun 2027-07-04

    """
}

test "a clause that's set aside can still set a pick aside" {
  sections = one_july
    + usually_with_ann
    + picked_from("Lake", "July 3 for 2 nights", "Bo")
    + "clause: Fair\n nights: July 3 for 2 nights\n with: Ann\n"
  expect pick_findings_of("{sections}priority: Fair > Lake") == []

  visit = "clause: Visit\n nights: July 3\n with: Bo\npriority: Visit > Fair > Lake"
  expect pick_findings_of(sections + visit) == []
}

test "one clause's picks for two years can meet" {
  clause =
    picked_from("Turns", "July 3 for 367 nights", "Ann, in odd years\n with: Bo, in even years")
  expect pick_findings_of(one_july + clause).join("") == """
    POSSIBLE CONFLICT within "Turns"
      Picks for two years could give these nights to both homes.
      Kit, 1 night:
        Sun 2027-07-04

    """
}

fn possible_conflict_with_usual(dates: Str) -> Text {
  "POSSIBLE CONFLICT between \"Usual\" and \"Lake\"\n"
    + "  A pick could give these nights to different homes, and neither has priority.\n"
    + "  Kit, {dates}\n"
}

test "a conflict is possible on a night that only a shorter stay could have" {
  lake = picked_from("Lake", "July 3 through July 10\n starting: Saturday", "Bo")
  expect pick_findings_of(one_july + usually_with_ann + lake) == [
    possible_conflict_with_usual(
      "3 nights:\n    Sat 2027-07-03 through Sun 2027-07-04, Sat 2027-07-10"
    ),
  ]
}

test "a year with no room for a whole pick can still have a possible conflict" {
  lake = picked_from("Lake", "July 3", "Bo")
  expect pick_findings_of(one_july + usually_with_ann + lake) == [
    "NO ROOM TO PICK in \"Lake\"\n  A stay of 2 nights can't be picked in 2027.\n",
    possible_conflict_with_usual("1 night:\n    Sat 2027-07-03"),
  ]
}

test "a shorter stay that's an earlier year's brings no possible conflict in the later one" {
  january = "parents: Ann, Bo\nchildren: Kit\ncheck: 2027-01-01 through 2027-01-31\n"
  nights = "December 30 through January 1\n nights: January 1\n picked: 2026-12-30"
  expect pick_findings_of(january + usually_with_ann + picked_from("Lake", nights, "Bo")) == []
}

test "a pick that's risky can start before the dates checked" {
  trip = picked_from("Lake", "June 29 through July 2", "Bo") + "priority: Lake > Usual\n"
  limit = "limit: at most 1 nights apart\n from: Bo"
  expect pick_findings_of(one_july + usually_with_ann + trip + limit).join("") == """
    RISKY PICK in "Lake"
      Picks from these first nights break "at most 1 night apart":
        Wed 2027-06-30 through Thu 2027-07-01

    """
}

test "a pick that gives a child their first settled night brings every breach that was untested" {
  sections = one_july + picked_from("Lake", "July 3 for 2 nights", "Bo")
  found = pick_findings_of("{sections}limit: at most 30 nights apart\n from: Ann")
  expect found.join("").ends_with("\"at most 30 nights apart\":\n    Sat 2027-07-03\n")
}

test "a pick isn't clear if any break leaves one of its children without a calendar that night" {
  camp = """
    clause: Camp
      nights: last day of camp for 3 nights
      for: Lou
      with: Ann
    calendar: Oak
      covers: 2027-07-01 through 2027-07-08
      camp: 2027-07-06
    """
  (children, expected) = each(
    ("Kit", "9 of 9 clear\n    Thu 2027-07-01 through Fri 2027-07-09"),
    ("Kit, Lou", "5 of 9 clear\n    Sat 2027-07-03 through Wed 2027-07-07"),
  )
  lake = picked_from("Lake", "July 1 through July 10\n for: {children}", "Ann")
  opening = one_july.replace("Kit", "Kit, Lou")
  agreed = reader.read_plan(opening + usually_with_ann + lake + camp)
  expect clear_picks(agreed, tried_in(agreed)).trim_end().ends_with(expected)
}

// Splits a paragraph into the lines above its dates, and those dates.
fn heading_and_days(paragraph: Str) -> (Text, List<Int>) {
  (heading, listed) = paragraph.trim_end().cut_text("\n    ")
  (heading, (listed else "").split(',').list().flat_map(dates_in).map(night => night.day_number()))
}

fn days_without_calendar(agreed: Plan) -> Set<(Int, Int)> {
  var listed = Set<(Int, Int)>()
  for cause, nights in doubts.find(agreed).by_cause {
    if cause is not :no_calendar(_) { continue }
    for at in nights { listed.add((Int(at.child), agreed.checked.first + at.night)) }
  }

  listed
}

test "the picks that are risky, clear or without room are the model's" (seed: u64) {
  draft = draft_picks.generate(seed)
  agreed = reader.read_plan(draft.text())
  tried = tried_in(agreed)
  no_calendar = days_without_calendar(agreed)
  expected = model_picks.open_years(draft)
    .map(open => (open, model_picks.verdicts(draft, open, no_calendar)))
  found = pick_paragraphs(agreed, tried)
  expect found
    .map(
      paragraph => ["NO R", "POSS", "RISK"].find_where(kind => paragraph.starts_with(kind)) else 3
    )
    .is_sorted()
  expect found
      .filter(paragraph => not paragraph.starts_with("POSSIBLE"))
      .map(each => heading_and_days(each))
    == model_picks.findings(draft, expected)

  listed = clear_picks(agreed, tried).split_text("\n\n").filter(each => not each.is_empty())
  expect listed.map(heading_and_days) == expected.map(((open, verdicts)) => {
    clear = verdicts.filter(verdict => verdict.is_clear).map(verdict => verdict.first)
    whose = "Picks of \"{open.clause}\" in {open.year}, for {["Ann", "Bo"][open.parent]}"
    ("{whose}: {clear.size} of {verdicts.size} clear", clear)
  })
}

test "swapping the parents' names changes nothing in the findings about picks" (seed: u64) {
  draft = draft_picks.generate(seed)
  found = pick_findings_of(draft.text())
  expect pick_findings_of(draft.swapped_text("Bo, Ann")) == found
  expect pick_findings_of(draft.swapped_text("Ann, Bo")) == found
}

test "the random plans have every kind of finding about picks, and clear picks too" {
  var all_found = ""
  for seed in 0..20 {
    draft = draft_picks.generate(u64(seed))
    agreed = reader.read_plan(draft.text())
    tried = tried_in(agreed)
    all_found.add(pick_paragraphs(agreed, tried).join("") + clear_picks(agreed, tried))
  }

  kinds = [
    "NO ROOM", "may be room", "POSSIBLE CONFLICT", "apart\":", "handovers\":", "clear\n    ",
    "clear\n\n",
  ]
  expect kinds.filter(kind => not all_found.contains(kind)) == []
}
