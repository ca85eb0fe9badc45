import random
import time { Date }
import ./draft_nights { Season }
import ./draft_picks
import ./drafts { Draft }
import ./listing
import ./model
import ./reader

pub fn findings_of(text: Str) -> List<Text> {
  agreed = reader.read_plan(text)
  paragraphs(agreed, schedule.for_each_child(agreed), doubts.find(agreed))
}

// March 2027 starts on a Monday.
pub fn findings_in_march(sections: Str) -> Text {
  opening = "parents: Ann, Bo\nchildren: Kit, Lou\ncheck: 2027-03-01 through 2027-03-31\n"
  findings_of(opening + sections).join("").trim_end()
}

pub const usually_with_ann = "clause: Usual\n nights: every Monday for 7 nights\n with: Ann\n"

test "a pair of clauses is reported once, with all its dates, whoever has which side" {
  expect findings_in_march("""
    clause: Weeks
      nights: every Monday for 7 nights
      with: Ann, every other week from 2027-03-01
      with: Bo, every other week from 2027-03-08
    clause: Dinners
      nights: every Tuesday until Thursday
      only: March 1 through March 9
      with: Bo, every other week from 2027-03-02
      with: Ann, every other week from 2027-03-09
    """)
    == """
      CONFLICT between "Weeks" and "Dinners"
        They give these nights to different homes, and neither has priority.
        Kit and Lou, 3 nights:
          Tue 2027-03-02 through Wed 2027-03-03, Tue 2027-03-09
      """
}

test "a clause can conflict with itself" {
  expect findings_in_march(
    usually_with_ann + """
        with: Bo, every 9 weeks from 2027-03-08
      """
  ) == """
    CONFLICT within "Usual"
      It gives these nights to both homes.
      Kit and Lou, 7 nights:
        Mon 2027-03-08 through Sun 2027-03-14
    """
}

test "a clause that has no nights brings no finding" {
  nights = each("2037-03-10", "March 10\n except: March 10")
  expect findings_in_march("{usually_with_ann}clause: Visit\n nights: {nights}\n with: Bo") == ""
}

test "a gap is reported under the clauses on either side of it" {
  expect findings_in_march("""
    clause: Weekdays
      nights: every Monday through Thursday
      with: Ann
    clause: Weekends
      nights: every Friday until Sunday
      with: Bo
    clause: Swimming
      nights: March 14
      for: Lou
      with: Bo
    """)
    == """
      GAP between "Weekdays" and "Weekends"
        No clause gives these nights a home.
        Kit, 4 nights:
          Sun 2027-03-07, Sun 2027-03-14, Sun 2027-03-21, Sun 2027-03-28
        Lou, 3 nights:
          Sun 2027-03-07, Sun 2027-03-21, Sun 2027-03-28
      """
}

test "gaps at the ends of the dates checked, and a child who was forgotten" {
  expect findings_in_march("{usually_with_ann} for: Kit\n only: March 2 through March 30") == """
    GAP next to "Usual"
      No clause gives these nights a home.
      Kit, 2 nights:
        Mon 2027-03-01, Wed 2027-03-31
    GAP throughout
      No clause gives these nights a home.
      Lou, 31 nights:
        Mon 2027-03-01 through Wed 2027-03-31
    """
}

const visit_to_bo = "clause: Visit\n nights: March 10\n with: Bo\npriority: Visit > Usual\n"

test "a broken limit names its stretches, and the clauses that make them" {
  expect findings_in_march(
    usually_with_ann + visit_to_bo + """
      limit: at most 8 nights apart
      limit: at least 2 nights between handovers
        for: Lou
      """
  ) == """
    TOO LONG APART: more than 8 nights
      Under "Usual":
        Mon 2027-03-01 through Tue 2027-03-09: Kit and Lou, 9 nights away from Bo
        Thu 2027-03-11 through Wed 2027-03-31: Kit and Lou, 21 nights away from Bo
    CLOSE HANDOVERS: fewer than 2 nights between them
      Under "Usual" and "Visit":
        Wed 2027-03-10: Lou, 1 night with Bo
    """
}

test "a limit can be for one parent, and can exempt a stretch that's wholly inside some dates" {
  sections = "{usually_with_ann}{visit_to_bo}limit: at most 9 nights apart\n"
  expect findings_in_march(sections + each(" from: Ann", " except: March 11 through March 31"))
    == ""
  expect findings_in_march(sections + each(" from: Bo", " except: March 12 through March 31"))
    .ends_with("21 nights away from Bo")
}

test "an exception whose end is unclear lets off nothing" {
  sections = "{usually_with_ann}{visit_to_bo}limit: at most 9 nights apart\n"
  expect findings_in_march("{sections} except: Easter until Easter")
    .ends_with("21 nights away from Bo")
}

test "time apart that depends on an open night is given as a range" {
  disputed = "{usually_with_ann}clause: Visit\n nights: March 10\n with: Bo\n"
  expect findings_in_march("{disputed}limit: at most 25 nights apart")
    .ends_with("Kit and Lou, 21 to 31 nights away from Bo")
}

test "time apart that's all one gap is under no clause" {
  sections = "{usually_with_ann} except: March 10 for 5 nights\n"
  expect findings_in_march("{sections}limit: at most 4 nights apart\n from: Ann").ends_with("""
    Under no clause:
        Wed 2027-03-10 through Sun 2027-03-14: Kit and Lou, 0 to 5 nights away from Ann
    """)
}

// Reads "Mon 2027-03-01", or two of those with "through" between them.
fn dates_in(run: Str) -> List<Date> {
  ends = run.words().filter_map(word => Date.parse(word))
  if ends is [first, last] { first.through(last) } else { ends }
}

// Whether a night lacks a calendar though one covers it. doubts.tests checks those.
fn is_near_edge(draft: Draft, trouble: Str, child: Str, night: Date) -> Bool {
  season = Season.all.first_where(each => trouble == model.no_calendar(each)) else return false
  model.is_covered(
    draft,
    drafts.children.find(child) else panic("no such child"),
    season,
    night.day_number(),
  )
}

// Reads a finding back, in the form of the model's facts.
fn facts_in(paragraph: Str, draft: Draft) -> List<Text> {
  lines = paragraph.lines()
  var facts = List<Text>(), children = List<Str>(), under = ""
  for line in lines {
    named = drafts.children.filter(child => line.contains(child))
    if not named.is_empty() { children = named }
    if line.starts_with("  Under") { under = line.trim() }
    if not line.starts_with("    ") { continue }

    (listed, breach) = line.cut(':')
    nights = listed.split(',').list().flat_map(run => dates_in(run))
    for child in children {
      if breach is some(details) and details.cut(',').1 is some(length) {
        facts.push(
          "{lines[0]}, {under}, {child}, {nights[0]} to {nights[nights.size - 1]},{length}"
        )
      } else {
        modeled = nights.filter(night => not is_near_edge(draft, lines[0], child, night))
        facts.extend(modeled.map(night => "{lines[0]}, {child}, {night}"))
      }
    }
  }

  facts
}

test "the findings say just what a plain model does, and say it once" (seed: u64) {
  expect_model_findings(drafts.generate(seed))
}

test "the findings are the model's in a plan with picks, where only recorded ones give nights" (
  seed: u64,
) {
  expect_model_findings(draft_picks.generate(seed))
}

fn expect_model_findings(draft: Draft) {
  found = findings_of(draft.text())
  expect found.flat_map(paragraph => facts_in(paragraph, draft)).sorted()
    == model.facts(draft, ["Ann", "Bo"]).keys().sorted()
  expect Set.of(found.map(paragraph => paragraph.cut('\n').0)).size == found.size
}

test "the listing of the nights, and their totals, are the model's" (seed: u64) {
  draft = drafts.generate(seed)
  agreed = reader.read_plan(draft.text())
  schedules = schedule.for_each_child(agreed)
  for child, listed in listing.text(agreed, schedules).trim_end().split_text("\n\n").list() {
    found = listed.lines()[1..].flat_map(line => {
      (run, home) = line.trim().cut_text("  ")
      dates_in(run).map(night => (night, Text((home else panic("no home")).trim())))
    })

    homes = model.homes(draft, child, ["Ann", "Bo"])
    expect found
      == List.filled_by(homes.size, at => (draft_nights.date(draft.checked.first + at), homes[at]))

    [ann, bo, gaps, conflicts] = ["with Ann", "with Bo", "GAP", "CONFLICT"].map(
      kind => homes.count(home => home.starts_with(kind))
    ) else panic("there are four")
    expect text(agreed, schedules, [], []).lines()[1 + child]
      == "  {drafts.children[child]}: {ann} with Ann, {bo} with Bo, {gaps} unassigned, {conflicts} in conflict"
  }
}

test "the report names just the breaks that nothing uses, in the order first listed" (seed: u64) {
  var rng = random.new(seed), draft = drafts.generate(seed)
  for edit calendar in draft.calendars { rng.shuffle(edit calendar.breaks) }
  agreed = reader.read_plan(draft.text())
  unused = match model.unused_names(draft) {
    [] => ""
    [only] => "Not used by any clause or limit: {only}.\n"
    [one, other] => "Not used by any clause or limit: {one} and {other}.\n"
    three => "Not used by any clause or limit: {three[0]}, {three[1]} and {three[2]}.\n"
  }

  expect text(agreed, schedule.for_each_child(agreed), [], [])
    .ends_with(" in conflict\n{unused}No findings.\n")
}

test "swapping the parents' names changes nothing else in the findings" (seed: u64) {
  draft = drafts.generate(seed)
  found = findings_of(draft.text())
  expected =
    found.map(paragraph => paragraph.replace("Ann", "@").replace("Bo", "Ann").replace("@", "Bo"))
  expect findings_of(draft.swapped_text("Bo, Ann")) == expected

  // Nor does it matter who's listed first.
  expect findings_of(draft.swapped_text("Ann, Bo")) == expected
}

test "conflicts that begin on one night come in the same order, whoever is listed first" {
  var sections = "children: Kit\ncheck: 2027-07-04\n"
  for id, name in ["Ann", "Bo", "Bo", "Ann"] {
    sections.add("clause: {id}\n nights: July 4\n with: {name}\n")
  }

  found = findings_of("parents: Ann, Bo\n{sections}")
  expect found.size == 4
  expect findings_of("parents: Bo, Ann\n{sections}") == found
}

test "the random plans have every kind of finding" {
  var all_found = ""
  for seed in 0..40 {
    all_found.add(findings_of(drafts.generate(u64(seed)).text()).join(""))
  }

  kinds = [
    "CONFLICT between", "CONFLICT within", "GAP between", "GAP next to", "GAP throughout",
    "TOO LONG APART", "CLOSE HANDOVERS", "NO CALENDAR", "MISSING BREAK", "UNCLEAR END",
  ]
  expect kinds.filter(kind => not all_found.contains(kind)) == []
}
