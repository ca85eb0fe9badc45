import random
import ./draft_nights { Break, Dates, Day, Landmark, Nights, Season }
import ./drafts { Draft }
import ./outline { Mistake }
import ./possible_conflicts
import ./reader
import ./runs

const breaks = [
  "spring break: 2027-03-22 through 2027-03-28",
  "winter break: 2027-12-18 through 2028-01-02",
  "summer break: 2028-06-10 through 2028-08-27",
]

fn nights_without_calendar(agreed: Plan) -> List<Bool> {
  var is_listed = List.filled(agreed.checked.size(), false)
  for cause, nights in find(agreed).by_cause {
    if cause is not :no_calendar(_) { continue }
    for at in nights { is_listed[at.night] = true }
  }

  is_listed
}

// The nights that lack a calendar, in a check of 2027-09-01 through 2028-03-19.
fn without_calendar(lines: Str, covers: Str = "2027-09-01 through 2028-03-19") -> Text {
  agreed = reader.read_plan("""
    parents: Ann, Bo
    children: Kit
    check: 2027-09-01 through 2028-03-19
    calendar: Oak
      covers: {covers}
      {breaks.join("\n  ")}
    clause: Visit
      with: Bo
      nights: {lines}
    """)
  first = agreed.checked.first
  runs.of(nights_without_calendar(agreed))
    .map(run => "{days.date(first + run.start)} {days.date(first + run.end - 1)}")
    .join(", ")
}

test "a break just after the dates covered can reach back into them" {
  (lines, expected) = each(
    ("Friday before spring break for 2 nights", "2028-03-17 2028-03-19"),
    ("2 days before spring break through spring break", "2028-03-18 2028-03-19"),
    ("March 10 until spring break", "2028-03-10 2028-03-19"),
    ("March 1 until 3 days before summer break", "2028-03-17 2028-03-19"),
    ("every Monday\n  only: 1 day before spring break", "2028-03-19 2028-03-19"),
    ("every Monday\n  except: 1 week before spring break", "2028-03-13 2028-03-19"),
  )
  expect without_calendar(lines) == expected
}

test "a break just before them can run on into them" {
  (lines, expected) = each(
    ("last day of winter break for 10 nights", "2027-09-01 2027-09-09"),
    ("winter break until Monday after winter break", "2027-09-01 2027-09-05"),
    ("first day of winter break until Friday", "2027-09-01 2027-09-02"),
    ("summer break until September 15", "2027-09-01 2027-09-14"),
    ("last day of summer break until winter break", "2027-09-01 2027-12-17"),
    ("last day of summer break until summer break", "2027-09-01 2028-03-19"),
    (
      "1 day after winter break until last day of winter break",
      "2027-09-01 2028-01-01, 2028-01-03 2028-03-19",
    ),
    ("August 20 until winter break", "2027-09-01 2027-12-17"),
  )
  expect without_calendar(lines) == expected
}

test "a calendar has to cover just the dates from which a break could reach" {
  visit = "Friday before spring break for 10 nights"
  expect without_calendar(visit) == "2027-09-01 2027-09-05, 2028-03-17 2028-03-19"
  expect without_calendar(visit, "2027-08-29 through 2028-03-23")
    == "2027-09-01 2027-09-05, 2028-03-17 2028-03-19"
  expect without_calendar(visit, "2027-08-28 through 2028-03-24") == ""
}

test "a stay that ends by its own break doesn't run on to the next one that's listed" {
  (lines, expected) = each(
    ("winter break until last day of winter break", "2027-09-01 2027-11-24"),
    ("winter break until 3 days after first day of winter break", "2027-09-01 2027-11-26"),
  )
  expect without_calendar(lines, "2027-11-25 through 2028-03-19") == expected
}

test "a yearly stay may be of any length if its end comes at uneven times" {
  days_off = ["2027-12-01", "2028-01-17"].map(day => "\n  day off: {day}").join("")
  expect without_calendar("winter break through day off", "2027-09-01 through 2028-03-19{days_off}")
    == "2027-09-01 2027-12-01"
}

test "no other break begins during one that's listed" {
  expect without_calendar("winter break for 10 nights", "2027-12-25 through 2028-03-19")
    == "2027-09-01 2027-12-26"
}

test "a break that couldn't reach the dates covered isn't needed" {
  lines = each(
    "winter break",
    "second half of winter break",
    "first day of winter break until last day of winter break",
    "first day of winter break until December 26",
    "December 26 through winter break",
    "second Friday after first day of summer break for 14 nights",
    "2 weeks before last day of summer break for 14 nights",
  )
  expect without_calendar(lines) == ""
}

const all_year = "January 1 through December 31"

fn picking(nights: Str, starting: Str) -> Text {
  "{nights}\n  pick: 14 nights\n  starting: {starting}"
}

test "a pick reaches as far from an unlisted break as its clause lets it" {
  (nights, starting, expected) = each(
    (all_year, "summer break", "2027-09-01 2027-09-13"),
    (all_year, "second half of summer break", "2027-09-01 2027-09-13"),
    (all_year, "Monday after summer break", "2027-09-01 2027-09-19"),
    (all_year, "Friday before spring break", "2027-09-01 2027-09-09, 2028-03-17 2028-03-19"),
    ("August 1 through September 5", "summer break", "2027-09-01 2027-09-05"),
    ("{all_year}\n  except: September 4", "summer break", "2027-09-01 2027-09-03"),
  )
  expect without_calendar(picking(nights, starting)) == expected
}

test "a break that no pick could reach the dates covered from isn't needed" {
  (nights, starting) = each(
    (all_year, "first day of summer break"),
    (all_year, "first half of summer break"),
    ("July 1 through July 31", "summer break"),
    ("September 1 through September 30", "summer break"),
    ("summer break", "summer break"),
    ("summer break", "every Friday"),
    ("{all_year}\n  except: summer break", "every Friday"),
    ("{all_year}\n  picked: 2027-12-18", "winter break"),
  )
  expect without_calendar(picking(nights, starting)) == ""
}

test "a pick's way from its first night can depend on a break in any of its lines" {
  nights = each(
    "summer break\n  nights: September 1 through September 30",
    "{all_year}\n  only: summer break\n  only: September 1 through September 30",
  )
  expect without_calendar(picking(nights, "every Friday")) == "2027-09-01 2027-09-02"
}

test "but it doesn't run into a listed break from another of that name" {
  expect without_calendar(picking("winter break", "every Friday"), "2027-12-18 through 2028-03-19")
    == "2027-09-01 2027-12-17"
}

test "a year may still be open if an unlisted break would give its stay to the year before" {
  lines = "winter break\n  nights: January 1 through September 9\n  pick: 2 nights\n  picked:"
  expect without_calendar("{lines} 2027-01-01") == "2027-09-01 2027-09-09, 2027-12-18 2028-01-02"
  expect without_calendar("{lines} 2027-03-01") == ""
}

fn plan_with(nights: Nights, checked: Dates, covers: Dates, listed: [Break]) -> Plan {
  reader.read_plan("""
    parents: Ann, Bo
    children: Kit
    check: {checked.phrase()}
    calendar: Oak
      covers: {covers.phrase()}
      {listed.map(each => "{each.season.phrase()}: {each.dates.phrase()}").join("\n  ")}
    clause: Visit
      nights: {nights.phrase()}
      with: Ann, in odd years
      with: Bo, in even years
    """)
}

fn outcomes(agreed: Plan) -> List<ruling.Outcome> {
  schedule.for_each_child(agreed)[0].rulings.map(night => night.outcome)
}

// The nights that change unreported if the calendar is cut down to the dates checked. This doesn't
// use the rule for how far a break reaches. It puts the missing breaks back.
fn missed_by_cutting(nights: Nights, checked: Dates, all_breaks: [Break]) -> List<Text> {
  years = Dates {
    first: all_breaks[0].dates.first,
    last: all_breaks[all_breaks.size - 1].dates.last,
  }

  whole = plan_with(nights, checked, years, all_breaks)

  // With the whole calendar, only the line itself can be at fault.
  doubts = find(whole).by_cause.keys()
  expect doubts.all(cause => cause is :unclear_end(_))
  if not doubts.is_empty() { return [] }

  kept =
    all_breaks.filter(each => each.dates.last >= checked.first and each.dates.first <= checked.last)
  cut = plan_with(nights, checked, checked, kept)
  reported = nights_without_calendar(cut)
  (right, found) = (outcomes(whole), outcomes(cut))
  List
    .filled_by(right.size, night => night)
    .filter(night => found[night] != right[night] and not reported[night])
    .map(night => "{draft_nights.date(checked.first + night)} of {nights.phrase()}")
}

test "cutting a calendar short changes no night that isn't reported" (seed: u64) {
  var rng = random.new(seed)
  start = rng.between(0, 40_000)
  all_breaks = draft_nights.breaks(edit rng, Dates { first: start, last: start + 1500 })

  // The cuts are close to a break, and leave one of each season between them.
  before = rng.between(6, 8)
  after = before + rng.between(4, 6)
  checked = Dates {
    first: all_breaks[before].dates.last + rng.between(-3, 20),
    last: all_breaks[after].dates.first - rng.between(-3, 20),
  }

  for _ in 0..10 {
    expect missed_by_cutting(draft_nights.any_kind(edit rng, checked), checked, all_breaks) == []
  }
}

test "nor does it if one name has several breaks a year, unevenly spaced" (seed: u64) {
  var rng = random.new(seed), all_breaks = List<Break>(), last = 20_000
  for _ in 0..40 {
    first = last + rng.between(20, 150)
    last = first + rng.below(15)
    all_breaks.push(Break { season: :spring, dates: Dates { first, last } })
  }

  for _ in 0..10 {
    before = rng.between(15, 20)
    checked = Dates {
      first: all_breaks[before].dates.last + rng.between(-3, 19),
      last: all_breaks[before + rng.between(3, 6)].dates.first - rng.between(-3, 19),
    }

    sides: [Landmark; 2] = [:first_of(:spring), :last_of(:spring)]
    start = draft_nights.moved(edit rng, sides[rng.below(2)])
    end = draft_nights.moved(edit rng, sides[rng.below(2)])
    expect missed_by_cutting(:between(start, end, rng.chance(0.5)), checked, all_breaks) == []
  }
}

// Nights that are likely to lie in the break, or run on from it.
fn nights_near(edit rng: random.Rng, near: Break) -> Nights {
  sides: [Landmark; 2] = [:first_of(near.season), :last_of(near.season)]
  side = draft_nights.moved(edit rng, sides[rng.below(2)])
  after = draft_nights.date(near.dates.last + rng.between(-8, 2))
  match rng.below(8) {
    0 | 1 => :whole(near.season)
    2 => :half(near.season, rng.chance(0.5))
    3 => :lasting(side, rng.between(1, 15))
    4 | 5 => :lasting(Day { landmark: :yearly(after.month, after.day) }, rng.between(1, 40))
    6 => draft_nights.weekly(edit rng)
    else => draft_nights.any_kind(edit rng, near.dates)
  }
}

fn pick_near(edit rng: random.Rng, near: Break) -> drafts.Clause {
  var starting = List.filled_by(rng.below(3), _ => nights_near(edit rng, near))
  if rng.chance(0.3) { starting = [:lasting(Day { landmark: :weekly(5) }, 1)] }
  drafts.Clause {
    nights: List.filled_by(rng.between(1, 3), _ => nights_near(edit rng, near)),
    shares: if rng.chance(0.6) { [(1, :always)] } else { [(0, :odd_years), (1, :even_years)] },
    only: List.filled_by(max(rng.between(-4, 2), 0), _ => nights_near(edit rng, near)),
    except: List.filled_by(max(rng.between(-2, 1), 0), _ => nights_near(edit rng, near)),
    only_child: none,
    pick: drafts.Pick { nights: rng.between(2, 30), is_within_limits: false, starting },
  }
}

// Nothing has priority over Ann's nights, so each night that Bo could pick is a possible conflict.
fn against_ann(draft: Draft) -> Plan {
  usual = "clause: Usual\n nights: every Monday for 7 nights\n with: Ann\n"
  reader.read_plan(draft.text() + usual)
}

fn possible_nights(agreed: Plan) -> Set<schedule.Night> {
  found = possible_conflicts.find(agreed, picks.open_years(agreed))
  Set.of(found.by_cause.values().flat_map(nights => nights.map(at => at.night)))
}

// The possible conflicts that go unreported if Kit's calendar is cut down to `covers`.
fn hidden_by_cutting(draft: Draft, covers: Dates) -> List<Text> {
  var short = copy draft
  short.calendars[0].covers = [covers]
  short.calendars[0].breaks.retain(
    each => each.dates.last >= covers.first and each.dates.first <= covers.last
  )
  (whole, cut) = (against_ann(draft), against_ann(short)) catch mistake {
    expect mistake.message.starts_with("this clause has no pick of")
    return []
  }

  if find(whole).by_cause.has(:unclear_end(0)) { return [] }
  reported = possible_nights(cut).union(Set.of(listed_as_no_calendar(cut).map(at => at.night)))
  possible_nights(whole)
    .difference(reported)
    .map(night => "{draft_nights.date(draft.checked.first + night)} of {short.text()}")
}

test "cutting a calendar short hides no possible conflict" (seed: u64) {
  var rng = random.new(seed)
  start = rng.between(0, 40_000)
  all_breaks = draft_nights.breaks(edit rng, Dates { first: start, last: start + 1500 })
  years = Dates {
    first: all_breaks[0].dates.first,
    last: all_breaks[all_breaks.size - 1].dates.last,
  }

  calendars = List.filled_by(2, child => drafts.Calendar {
    only_child: Int(child),
    covers: [years],
    breaks: all_breaks,
  })

  for _ in 0..20 {
    before = rng.between(6, 8)
    after = before + rng.between(4, 6)
    covers = Dates {
      first: all_breaks[before].dates.last + rng.between(-1, 6),
      last: all_breaks[after].dates.first - rng.between(-1, 6),
    }

    near = all_breaks[if rng.chance(0.7) { before } else { after }]
    var clause = pick_near(edit rng, near)
    if rng.chance(0.2) and edit clause.pick is some(pick) {
      pick.picked.push(drafts.Choice { year: 0, parent: 1, first: near.dates.last, nights: 1 })
    }

    checked = Dates { first: covers.first + rng.below(5), last: covers.last - rng.below(5) }
    draft = Draft { checked, calendars, clauses: [clause], priorities: [], limits: [] }
    expect hidden_by_cutting(draft, covers).first() == none
  }
}

test "a year's break that's left out, misnamed or put in the wrong year is noticed" (seed: u64) {
  var rng = random.new(seed)
  start = rng.between(0, 40_000)
  var listed = draft_nights.breaks(edit rng, Dates { first: start, last: start + 400 })

  // A break that's closer to the calendar's edge might just have moved over it.
  covers = Dates {
    first: listed[0].dates.first - 60,
    last: listed[listed.size - 1].dates.last + 60,
  }

  at = rng.below(listed.size)
  lost = copy listed[at]
  checked = Dates { first: lost.dates.first, last: lost.dates.first }
  expect find(plan_with(:whole(lost.season), checked, covers, listed)).by_cause.is_empty()

  match each("left out", "misnamed", "copied from another year", "wrong year") {
    "left out" => _ = listed.remove(at)
    "misnamed" => listed[at].season = Season.all[(Int(lost.season) + 1) % 3]
    "copied from another year" => listed[at].dates = listed[(at + 3) % listed.size].dates
    else => {
      dates = Dates { first: lost.dates.first - 365, last: lost.dates.last - 365 }
      moved = Break { ..lost, dates }
      splits_another = listed.any(other => {
        drafts.meet(other, moved) and other != moved and other.dates.size() + dates.size() > 2
      })

      listed[at] = moved
      if splits_another {
        expect plan_with(:whole(lost.season), checked, covers, listed) fails Mistake { .. }
        return
      }
    }
  }

  expect find(plan_with(:whole(lost.season), checked, covers, listed)).by_cause.size == 1
}
