import random
import time { Date }
import ./draft_nights { Season }
import ./draft_picks
import ./drafts { Draft }
import ./listing
import ./model
import ./reader

// March 2027 starts on a Monday.
fn findings_in_march(sections: Str) -> Text {
  opening = "parents: Ann, Bo\nchildren: Kit, Lou\ncheck: 2027-03-01 through 2027-03-31\n"
  findings_of(opening + sections).join("").trim_end()
}

pub const usually_with_ann = "clause: Usual\n nights: every Monday for 7 nights\n with: Ann\n"

test "a pair of clauses is reported once, with all its dates, whoever has which side" {
  expect findings_in_march("""
    clause: Weeks
      nights: every Monday for 7 nights
      with: Ann, every other week from 2027-03-01
      with: Bo, every other week from 2027-03-08
    clause: Dinners
      nights: every Tuesday until Thursday
      only: March 1 through March 9
      with: Bo, every other week from 2027-03-02
      with: Ann, every other week from 2027-03-09
    """)
    == """
      CONFLICT between "Weeks" and "Dinners"
        They give these nights to different homes, and neither has priority.
        Kit and Lou, 3 nights:
          Tue 2027-03-02 through Wed 2027-03-03, Tue 2027-03-09
      """
}

test "a clause can conflict with itself" {
  expect findings_in_march(
    usually_with_ann + """
        with: Bo, every 9 weeks from 2027-03-08
      """
  ) == """
    CONFLICT within "Usual"
      It gives these nights to both homes.
      Kit and Lou, 7 nights:
        Mon 2027-03-08 through Sun 2027-03-14
    """
}

test "a gap is reported under the clauses on either side of it" {
  expect findings_in_march("""
    clause: Weekdays
      nights: every Monday through Thursday
      with: Ann
    clause: Weekends
      nights: every Friday until Sunday
      with: Bo
    clause: Swimming
      nights: March 14
      for: Lou
      with: Bo
    """)
    == """
      GAP between "Weekdays" and "Weekends"
        No clause gives these nights a home.
        Kit, 4 nights:
          Sun 2027-03-07, Sun 2027-03-14, Sun 2027-03-21, Sun 2027-03-28
        Lou, 3 nights:
          Sun 2027-03-07, Sun 2027-03-21, Sun 2027-03-28
      """
}

test "gaps at the ends of the dates checked, and a child who was forgotten" {
  expect findings_in_march("{usually_with_ann} for: Kit\n only: March 2 through March 30") == """
    GAP next to "Usual"
      No clause gives these nights a home.
      Kit, 2 nights:
        Mon 2027-03-01, Wed 2027-03-31
    GAP throughout
      No clause gives these nights a home.
      Lou, 31 nights:
        Mon 2027-03-01 through Wed 2027-03-31
    """
}

const short_calendar =
  "calendar: Oak\n for: Kit\n covers: 2026-09-01 through 2027-03-29\n fall break: 2026-10-12\n"

test "a calendar that runs out, or that a child lacks, is a finding if a clause needs it" {
  expect findings_in_march(short_calendar + usually_with_ann) == ""

  use = each("except: fall break", "nights: 1 day after fall break until Monday")
  expect findings_in_march("{short_calendar}{usually_with_ann} {use}") == """
    NO CALENDAR for "fall break"
      No calendar that lists it covers these nights, or dates that they depend on.
      Kit, 2 nights:
        Tue 2027-03-30 through Wed 2027-03-31
      Lou, 31 nights:
        Mon 2027-03-01 through Wed 2027-03-31
    """
}

test "a term that follows an unlisted break lacks a calendar, however short the other terms are" {
  expect findings_in_march(
    usually_with_ann + """
      clause: Term time
        nights: 1 day after holidays until holidays
        with: Bo
      calendar: Oak
        covers: 2027-03-01 through 2027-12-31
        holidays: 2027-06-19 through 2027-08-29
        holidays: 2027-10-23 through 2027-10-31
        holidays: 2027-12-18 through 2028-01-02
      """
  ) == """
    NO CALENDAR for "holidays"
      No calendar that lists it covers these nights, or dates that they depend on.
      Kit and Lou, 31 nights:
        Mon 2027-03-01 through Wed 2027-03-31
    """
}

test "a break that's misspelled in one year is a finding" {
  expect findings_in_march(
    usually_with_ann + """
      clause: Spring
        nights: spring break
        with: Bo
      calendar: Oak
        covers: 2025-09-01 through 2028-08-31
        spring break: 2026-03-21 through 2026-03-29
        sprng break: 2027-03-20 through 2027-03-28
        spring break: 2028-03-25 through 2028-04-02
      """
  ) == """
    MISSING BREAK "spring break"
      The calendar skips a year of it around these nights. Check its spelling and dates.
      Kit and Lou, 31 nights:
        Mon 2027-03-01 through Wed 2027-03-31
    """
}

test "a stay with no end is a finding, even if it began before the dates checked" {
  start = each("2027-03-01", "2026-12-01")
  expect findings_in_march("{usually_with_ann} nights: {start} through 2026-03-05") == """
    UNCLEAR END in "Usual"
      From these nights on, its end is missing, or came before its start.
      Kit and Lou, 1 night:
        Mon 2027-03-01
    """
}

test "the nights on which a pick can start need a calendar and a clear end, as others do" {
  trip = "clause: Trip\n nights: July 4\n with: Bo\n pick: 1 night\n starting: "
  sections = short_calendar + usually_with_ann + trip
  expect findings_in_march("{sections}fall break").starts_with(`NO CALENDAR for "fall break"`)
  expect findings_in_march("{sections}Easter until Easter").starts_with(`UNCLEAR END in "Trip"`)
}

const two_school_years = """
  calendar: Oak
    covers: 2026-01-01 through 2028-08-31
    summer break: 2026-06-13 through 2026-08-30
    winter break: 2026-12-21 through 2027-01-03
    summer break: 2027-06-12 through 2027-08-29
    winter break: 2027-12-22 through 2028-01-02
    summer break: 2028-06-10 through 2028-08-27
  """

// The findings for 2027, if Bo has these nights and Ann has the rest.
fn findings_with_visit(nights: Str) -> Text {
  opening =
    "parents: Ann, Bo\nchildren: Kit\ncheck: 2027-01-01 through 2027-12-31\n{two_school_years}\n"
  visit = "clause: Visit\n nights: {nights}\n with: Bo\npriority: Visit > Usual\n"
  findings_of(opening + usually_with_ann + visit).join("").trim_end()
}

test "an end that comes just before its start is a finding, even if it does so every time" {
  (nights, dates) = each(
    ("first day of winter break until December 20", "Fri 2027-01-01, Wed 2027-12-22"),
    ("first day of winter break through December 20", "Fri 2027-01-01, Wed 2027-12-22"),
    ("second Sunday of May until second Sunday of May", "Fri 2027-01-01, Sun 2027-05-09"),
    ("last day of winter break until winter break", "Sun 2027-01-03"),
    ("July 4 until July 4", "Fri 2027-01-01, Sun 2027-07-04"),
    ("July 10 through July 5", "Fri 2027-01-01, Sat 2027-07-10"),
    ("summer break until May 9", "Sat 2027-06-12"),
    ("second Saturday of every month through second Sunday of every month", "Sat 2027-08-14"),
  )
  lines = findings_with_visit(nights).lines()
  expect lines.size == 4
  expect lines[0] == `UNCLEAR END in "Visit"`
  expect lines[3].trim() == dates
}

test "a stay that's meant to go most of the way round isn't" {
  nights = each(
    "every Friday until Friday",
    "September 1 through June 15",
    "1 day after summer break until summer break",
    "summer break until May 8",
    "August 1 through June 30",
    "January 1 through December 31",
    "August 15 through August 14",
    "2027-01-01 through December 31",
    "first Monday of every month until last Friday of every month",
    "last Friday of every month until first Monday of every month",
  )
  expect findings_with_visit(nights) == ""
}

const visit_to_bo = "clause: Visit\n nights: March 10\n with: Bo\npriority: Visit > Usual\n"

test "a broken limit names its stretches, and the clauses that make them" {
  expect findings_in_march(
    usually_with_ann + visit_to_bo + """
      limit: at most 8 nights apart
      limit: at least 2 nights between handovers
        for: Lou
      """
  ) == """
    TOO LONG APART: more than 8 nights
      Under "Usual":
        Mon 2027-03-01 through Tue 2027-03-09: Kit and Lou, 9 nights away from Bo
        Thu 2027-03-11 through Wed 2027-03-31: Kit and Lou, 21 nights away from Bo
    CLOSE HANDOVERS: fewer than 2 nights between them
      Under "Usual" and "Visit":
        Wed 2027-03-10: Lou, 1 night with Bo
    """
}

test "a limit can be for one parent, and can exempt a stretch that's wholly inside some dates" {
  sections = "{usually_with_ann}{visit_to_bo}limit: at most 9 nights apart\n"
  expect findings_in_march(sections + each(" from: Ann", " except: March 11 through March 31"))
    == ""
  expect findings_in_march(sections + each(" from: Bo", " except: March 12 through March 31"))
    .ends_with("21 nights away from Bo")
}

test "an exception whose end is unclear lets off nothing" {
  sections = "{usually_with_ann}{visit_to_bo}limit: at most 9 nights apart\n"
  expect findings_in_march("{sections} except: Easter until Easter")
    .ends_with("21 nights away from Bo")
}

test "an exception that needs a break needs a calendar too" {
  expect findings_in_march(
    usually_with_ann + """
      limit: at most 9 nights apart
        for: Kit
        except: 2027-02-01 until spring break
      calendar: Oak
        covers: 2027-09-01 through 2028-08-31
        spring break: 2028-03-25 through 2028-04-02
      """
  ) == """
    NO CALENDAR for "spring break"
      No calendar that lists it covers these nights, or dates that they depend on.
      Kit, 31 nights:
        Mon 2027-03-01 through Wed 2027-03-31
    """
}

test "time apart that depends on an open night is given as a range" {
  disputed = "{usually_with_ann}clause: Visit\n nights: March 10\n with: Bo\n"
  expect findings_in_march("{disputed}limit: at most 25 nights apart")
    .ends_with("Kit and Lou, 21 to 31 nights away from Bo")
}

test "time apart that's all one gap is under no clause" {
  sections = "{usually_with_ann} except: March 10 for 5 nights\n"
  expect findings_in_march("{sections}limit: at most 4 nights apart\n from: Ann").ends_with("""
    Under no clause:
        Wed 2027-03-10 through Sun 2027-03-14: Kit and Lou, 0 to 5 nights away from Ann
    """)
}

fn findings_of(text: Str) -> List<Text> {
  agreed = reader.read_plan(text)
  paragraphs(agreed, schedule.for_each_child(agreed))
}

// Reads "Mon 2027-03-01", or two of those with "through" between them.
pub fn dates_in(run: Str) -> List<Date> {
  ends = run.words().filter_map(word => Date.parse(word))
  if ends is [first, last] { first.through(last) } else { ends }
}

// Whether a night lacks a calendar though one covers it. doubts.tests checks those.
fn is_near_edge(draft: Draft, trouble: Str, child: Str, night: Date) -> Bool {
  season = Season.all.first_where(each => trouble == model.no_calendar(each)) else return false
  model.is_covered(
    draft,
    drafts.children.find(child) else panic("no such child"),
    season,
    night.day_number(),
  )
}

// Reads a finding back, in the form of the model's facts.
pub fn facts_in(paragraph: Str, draft: Draft) -> List<Text> {
  lines = paragraph.lines()
  var facts = List<Text>(), children = List<Str>(), under = ""
  for line in lines {
    named = drafts.children.filter(child => line.contains(child))
    if not named.is_empty() { children = named }
    if line.starts_with("  Under") { under = line.trim() }
    if not line.starts_with("    ") { continue }

    (listed, breach) = line.cut(':')
    nights = listed.split(',').list().flat_map(run => dates_in(run))
    for child in children {
      if breach is some(details) and details.cut(',').1 is some(length) {
        facts.push(
          "{lines[0]}, {under}, {child}, {nights[0]} to {nights[nights.size - 1]},{length}"
        )
      } else {
        modeled = nights.filter(night => not is_near_edge(draft, lines[0], child, night))
        facts.extend(modeled.map(night => "{lines[0]}, {child}, {night}"))
      }
    }
  }

  facts
}

test "the findings say just what a plain model does, and say it once" (seed: u64) {
  expect_model_findings(drafts.generate(seed))
}

test "the findings are the model's in a plan with picks, where only recorded ones give nights" (
  seed: u64,
) {
  expect_model_findings(draft_picks.generate(seed))
}

fn expect_model_findings(draft: Draft) {
  found = findings_of(draft.text())
  expect found.flat_map(paragraph => facts_in(paragraph, draft)).sorted()
    == model.facts(draft, ["Ann", "Bo"]).keys().sorted()
  expect Set.of(found.map(paragraph => paragraph.cut('\n').0)).size == found.size
}

test "the listing of the nights, and their totals, are the model's" (seed: u64) {
  draft = drafts.generate(seed)
  agreed = reader.read_plan(draft.text())
  schedules = schedule.for_each_child(agreed)
  for child, listed in listing.text(agreed, schedules).trim_end().split_text("\n\n").list() {
    found = listed.lines()[1..].flat_map(line => {
      (run, home) = line.trim().cut_text("  ")
      dates_in(run).map(night => (night, Text((home else panic("no home")).trim())))
    })

    homes = model.homes(draft, child, ["Ann", "Bo"])
    expect found
      == List.filled_by(homes.size, at => (draft_nights.date(draft.checked.first + at), homes[at]))

    [ann, bo, gaps, conflicts] = ["with Ann", "with Bo", "GAP", "CONFLICT"].map(
      kind => homes.count(home => home.starts_with(kind))
    ) else panic("there are four")
    expect text(agreed, schedules, [], []).lines()[1 + child]
      == "  {drafts.children[child]}: {ann} with Ann, {bo} with Bo, {gaps} unassigned, {conflicts} in conflict"
  }
}

test "the report names just the breaks that nothing uses, in the order first listed" (seed: u64) {
  var rng = random.new(seed), draft = drafts.generate(seed)
  for edit calendar in draft.calendars { rng.shuffle(edit calendar.breaks) }
  agreed = reader.read_plan(draft.text())
  unused = match model.unused_names(draft) {
    [] => ""
    [only] => "Not used by any clause or limit: {only}.\n"
    [one, other] => "Not used by any clause or limit: {one} and {other}.\n"
    three => "Not used by any clause or limit: {three[0]}, {three[1]} and {three[2]}.\n"
  }

  expect text(agreed, schedule.for_each_child(agreed), [], [])
    .ends_with(" in conflict\n{unused}No findings.\n")
}

test "swapping the parents' names changes nothing else in the findings" (seed: u64) {
  draft = drafts.generate(seed)
  found = findings_of(draft.text())
  expected =
    found.map(paragraph => paragraph.replace("Ann", "@").replace("Bo", "Ann").replace("@", "Bo"))
  expect findings_of(draft.swapped_text("Bo, Ann")) == expected

  // Nor does it matter who's listed first.
  expect findings_of(draft.swapped_text("Ann, Bo")) == expected
}

test "conflicts that begin on one night come in the same order, whoever is listed first" {
  var sections = "children: Kit\ncheck: 2027-07-04\n"
  for id, name in ["Ann", "Bo", "Bo", "Ann"] {
    sections.add("clause: {id}\n nights: July 4\n with: {name}\n")
  }

  found = findings_of("parents: Ann, Bo\n{sections}")
  expect found.size == 4
  expect findings_of("parents: Bo, Ann\n{sections}") == found
}

test "the random plans have every kind of finding" {
  var all_found = ""
  for seed in 0..40 {
    all_found.add(findings_of(drafts.generate(u64(seed)).text()).join(""))
  }

  kinds = [
    "CONFLICT between", "CONFLICT within", "GAP between", "GAP next to", "GAP throughout",
    "TOO LONG APART", "CLOSE HANDOVERS", "NO CALENDAR", "MISSING BREAK", "UNCLEAR END",
  ]
  expect kinds.filter(kind => not all_found.contains(kind)) == []
}
