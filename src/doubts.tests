import random
import ./draft_nights { Break, Dates, Nights, Season }
import ./drafts
import ./outline { Mistake }
import ./reader
import ./runs

const breaks = [
  "spring break: 2027-03-22 through 2027-03-28",
  "winter break: 2027-12-18 through 2028-01-02",
  "summer break: 2028-06-10 through 2028-08-27",
]

pub fn nights_without_calendar(agreed: Plan) -> List<Bool> {
  var is_listed = List.filled(agreed.checked.size(), false)
  for cause, nights in find(agreed).by_cause {
    if cause is not :no_calendar(_) { continue }
    for at in nights { is_listed[at.night] = true }
  }

  is_listed
}

// The nights that lack a calendar, in a check of 2027-09-01 through 2028-03-19.
pub fn without_calendar(lines: Str, covers: Str = "2027-09-01 through 2028-03-19") -> Text {
  agreed = reader.read_plan("""
    parents: Ann, Bo
    children: Kit
    check: 2027-09-01 through 2028-03-19
    calendar: Oak
      covers: {covers}
      {breaks.join("\n  ")}
    clause: Visit
      with: Bo
      nights: {lines}
    """)
  first = agreed.checked.first
  runs.of(nights_without_calendar(agreed))
    .map(run => "{days.date(first + run.start)} {days.date(first + run.end - 1)}")
    .join(", ")
}

pub fn plan_with(nights: Nights, checked: Dates, covers: Dates, listed: [Break]) -> Plan {
  reader.read_plan("""
    parents: Ann, Bo
    children: Kit
    check: {checked.phrase()}
    calendar: Oak
      covers: {covers.phrase()}
      {listed.map(each => "{each.season.phrase()}: {each.dates.phrase()}").join("\n  ")}
    clause: Visit
      nights: {nights.phrase()}
      with: Ann, in odd years
      with: Bo, in even years
    """)
}

test "a year's break that's left out, misnamed or put in the wrong year is noticed" (seed: u64) {
  var rng = random.new(seed)
  start = rng.between(0, 40_000)
  var listed = draft_nights.breaks(edit rng, Dates { first: start, last: start + 400 })

  // A break that's closer to the calendar's edge might just have moved over it.
  covers = Dates {
    first: listed[0].dates.first - 60,
    last: listed[listed.size - 1].dates.last + 60,
  }

  at = rng.below(listed.size)
  lost = copy listed[at]
  checked = Dates { first: lost.dates.first, last: lost.dates.first }
  expect find(plan_with(:whole(lost.season), checked, covers, listed)).by_cause.is_empty()

  match each("left out", "misnamed", "copied from another year", "wrong year") {
    "left out" => _ = listed.remove(at)
    "misnamed" => listed[at].season = Season.all[(Int(lost.season) + 1) % 3]
    "copied from another year" => listed[at].dates = listed[(at + 3) % listed.size].dates
    else => {
      dates = Dates { first: lost.dates.first - 365, last: lost.dates.last - 365 }
      moved = Break { ..lost, dates }
      splits_another = listed.any(other => {
        drafts.meet(other, moved) and other != moved and other.dates.size() + dates.size() > 2
      })

      listed[at] = moved
      if splits_another {
        expect plan_with(:whole(lost.season), checked, covers, listed) fails Mistake { .. }
        return
      }
    }
  }

  expect find(plan_with(:whole(lost.season), checked, covers, listed)).by_cause.size == 1
}
