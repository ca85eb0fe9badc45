import random
import ./draft_nights { Break, Dates, Nights, Season }
import ./drafts
import ./outline { Mistake }
import ./reader
import ./report { findings_in_march, findings_of, usually_with_ann }
import ./runs

const breaks = [
  "spring break: 2027-03-22 through 2027-03-28",
  "winter break: 2027-12-18 through 2028-01-02",
  "summer break: 2028-06-10 through 2028-08-27",
]

pub fn nights_without_calendar(agreed: Plan) -> List<Bool> {
  var is_listed = List.filled(agreed.checked.size(), false)
  for cause, nights in find(agreed).by_cause {
    if cause is not :no_calendar(_) { continue }
    for at in nights { is_listed[at.night] = true }
  }

  is_listed
}

// The nights that lack a calendar, in a check of 2027-09-01 through 2028-03-19.
pub fn without_calendar(lines: Str, covers: Str = "2027-09-01 through 2028-03-19") -> Text {
  agreed = reader.read_plan("""
    parents: Ann, Bo
    children: Kit
    check: 2027-09-01 through 2028-03-19
    calendar: Oak
      covers: {covers}
      {breaks.join("\n  ")}
    clause: Visit
      with: Bo
      nights: {lines}
    """)
  first = agreed.checked.first
  runs.of(nights_without_calendar(agreed))
    .map(run => "{days.date(first + run.start)} {days.date(first + run.end - 1)}")
    .join(", ")
}

pub fn plan_with(nights: Nights, checked: Dates, covers: Dates, listed: [Break]) -> Plan {
  reader.read_plan("""
    parents: Ann, Bo
    children: Kit
    check: {checked.phrase()}
    calendar: Oak
      covers: {covers.phrase()}
      {listed.map(each => "{each.season.phrase()}: {each.dates.phrase()}").join("\n  ")}
    clause: Visit
      nights: {nights.phrase()}
      with: Ann, in odd years
      with: Bo, in even years
    """)
}

const short_calendar =
  "calendar: Oak\n for: Kit\n covers: 2026-09-01 through 2027-03-29\n fall break: 2026-10-12\n"

test "a calendar that runs out, or that a child lacks, is a finding if a clause needs it" {
  expect findings_in_march(short_calendar + usually_with_ann) == ""

  use = each("except: fall break", "nights: 1 day after fall break until Monday")
  expect findings_in_march("{short_calendar}{usually_with_ann} {use}") == """
    NO CALENDAR for "fall break"
      No calendar that lists it covers these nights, or dates that they depend on.
      Kit, 2 nights:
        Tue 2027-03-30 through Wed 2027-03-31
      Lou, 31 nights:
        Mon 2027-03-01 through Wed 2027-03-31
    """
}

test "a term that follows an unlisted break lacks a calendar, however short the other terms are" {
  expect findings_in_march(
    usually_with_ann + """
      clause: Term time
        nights: 1 day after holidays until holidays
        with: Bo
      calendar: Oak
        covers: 2027-03-01 through 2027-12-31
        holidays: 2027-06-19 through 2027-08-29
        holidays: 2027-10-23 through 2027-10-31
        holidays: 2027-12-18 through 2028-01-02
      """
  ) == """
    NO CALENDAR for "holidays"
      No calendar that lists it covers these nights, or dates that they depend on.
      Kit and Lou, 31 nights:
        Mon 2027-03-01 through Wed 2027-03-31
    """
}

test "an exception that needs a break needs a calendar too" {
  expect findings_in_march(
    usually_with_ann + """
      limit: at most 9 nights apart
        for: Kit
        except: 2027-02-01 until spring break
      calendar: Oak
        covers: 2027-09-01 through 2028-08-31
        spring break: 2028-03-25 through 2028-04-02
      """
  ) == """
    NO CALENDAR for "spring break"
      No calendar that lists it covers these nights, or dates that they depend on.
      Kit, 31 nights:
        Mon 2027-03-01 through Wed 2027-03-31
    """
}

test "the nights on which a pick can start need a calendar and a clear end, as others do" {
  trip = "clause: Trip\n nights: July 4\n with: Bo\n pick: 1 night\n starting: "
  sections = short_calendar + usually_with_ann + trip
  expect findings_in_march("{sections}fall break").starts_with(`NO CALENDAR for "fall break"`)
  expect findings_in_march("{sections}Easter until Easter").starts_with(`UNCLEAR END in "Trip"`)
}

test "a break that's misspelled in one year is a finding" {
  expect findings_in_march(
    usually_with_ann + """
      clause: Spring
        nights: spring break
        with: Bo
      calendar: Oak
        covers: 2025-09-01 through 2028-08-31
        spring break: 2026-03-21 through 2026-03-29
        sprng break: 2027-03-20 through 2027-03-28
        spring break: 2028-03-25 through 2028-04-02
      """
  ) == """
    MISSING BREAK "spring break"
      The calendar skips a year of it around these nights. Check its spelling and dates.
      Kit and Lou, 31 nights:
        Mon 2027-03-01 through Wed 2027-03-31
    """
}

test "a year's break that's left out, misnamed or put in the wrong year is noticed" (seed: u64) {
  var rng = random.new(seed)
  start = rng.between(0, 40_000)
  var listed = draft_nights.breaks(edit rng, Dates { first: start, last: start + 400 })

  // A break that's closer to the calendar's edge might just have moved over it.
  covers = Dates {
    first: listed[0].dates.first - 60,
    last: listed[listed.size - 1].dates.last + 60,
  }

  at = rng.below(listed.size)
  lost = copy listed[at]
  checked = Dates { first: lost.dates.first, last: lost.dates.first }
  expect find(plan_with(:whole(lost.season), checked, covers, listed)).by_cause.is_empty()

  match each("left out", "misnamed", "copied from another year", "wrong year") {
    "left out" => _ = listed.remove(at)
    "misnamed" => listed[at].season = Season.all[(Int(lost.season) + 1) % 3]
    "copied from another year" => listed[at].dates = listed[(at + 3) % listed.size].dates
    else => {
      dates = Dates { first: lost.dates.first - 365, last: lost.dates.last - 365 }
      moved = Break { ..lost, dates }
      splits_another = listed.any(other => {
        drafts.meet(other, moved) and other != moved and other.dates.size() + dates.size() > 2
      })

      listed[at] = moved
      if splits_another {
        expect plan_with(:whole(lost.season), checked, covers, listed) fails Mistake { .. }
        return
      }
    }
  }

  expect find(plan_with(:whole(lost.season), checked, covers, listed)).by_cause.size == 1
}

test "a stay with no end is a finding, even if it began before the dates checked" {
  start = each("2027-03-01", "2026-12-01")
  expect findings_in_march("{usually_with_ann} nights: {start} through 2026-03-05") == """
    UNCLEAR END in "Usual"
      From these nights on, its end is missing, or came before its start.
      Kit and Lou, 1 night:
        Mon 2027-03-01
    """
}

const two_school_years = """
  calendar: Oak
    covers: 2026-01-01 through 2028-08-31
    summer break: 2026-06-13 through 2026-08-30
    winter break: 2026-12-21 through 2027-01-03
    summer break: 2027-06-12 through 2027-08-29
    winter break: 2027-12-22 through 2028-01-02
    summer break: 2028-06-10 through 2028-08-27
  """

// The findings for 2027, if Bo has these nights and Ann has the rest.
fn findings_with_visit(nights: Str) -> Text {
  opening =
    "parents: Ann, Bo\nchildren: Kit\ncheck: 2027-01-01 through 2027-12-31\n{two_school_years}\n"
  visit = "clause: Visit\n nights: {nights}\n with: Bo\npriority: Visit > Usual\n"
  findings_of(opening + usually_with_ann + visit).join("").trim_end()
}

test "an end that comes just before its start is a finding, even if it does so every time" {
  (nights, dates) = each(
    ("first day of winter break until December 20", "Fri 2027-01-01, Wed 2027-12-22"),
    ("first day of winter break through December 20", "Fri 2027-01-01, Wed 2027-12-22"),
    ("second Sunday of May until second Sunday of May", "Fri 2027-01-01, Sun 2027-05-09"),
    ("last day of winter break until winter break", "Sun 2027-01-03"),
    ("July 4 until July 4", "Fri 2027-01-01, Sun 2027-07-04"),
    ("July 10 through July 5", "Fri 2027-01-01, Sat 2027-07-10"),
    ("summer break until May 9", "Sat 2027-06-12"),
    ("second Saturday of every month through second Sunday of every month", "Sat 2027-08-14"),
  )
  lines = findings_with_visit(nights).lines()
  expect lines.size == 4
  expect lines[0] == `UNCLEAR END in "Visit"`
  expect lines[3].trim() == dates
}

test "a stay that's meant to go most of the way round has no unclear end" {
  nights = each(
    "every Friday until Friday",
    "September 1 through June 15",
    "1 day after summer break until summer break",
    "summer break until May 8",
    "August 1 through June 30",
    "January 1 through December 31",
    "August 15 through August 14",
    "2027-01-01 through December 31",
    "first Monday of every month until last Friday of every month",
    "last Friday of every month until first Monday of every month",
  )
  expect findings_with_visit(nights) == ""
}
