import random
import ./doubts { without_calendar }
import ./draft_nights { Break, Dates, Day, Landmark, Nights }
import ./drafts { Draft }
import ./possible_conflicts
import ./reader
import ./report

const all_year = "January 1 through December 31"

fn picking(nights: Str, starting: Str) -> Text {
  "{nights}\n  pick: 14 nights\n  starting: {starting}"
}

test "a pick reaches as far from an unlisted break as its clause lets it" {
  (nights, starting, expected) = each(
    (all_year, "summer break", "2027-09-01 2027-09-13"),
    (all_year, "second half of summer break", "2027-09-01 2027-09-13"),
    (all_year, "Monday after summer break", "2027-09-01 2027-09-19"),
    (all_year, "Friday before spring break", "2027-09-01 2027-09-09, 2028-03-17 2028-03-19"),
    ("August 1 through September 5", "summer break", "2027-09-01 2027-09-05"),
    ("{all_year}\n  except: September 4", "summer break", "2027-09-01 2027-09-03"),
  )
  expect without_calendar(picking(nights, starting)) == expected
}

test "a break that no pick could reach the dates covered from isn't needed" {
  (nights, starting) = each(
    (all_year, "first day of summer break"),
    (all_year, "first half of summer break"),
    ("July 1 through July 31", "summer break"),
    ("September 1 through September 30", "summer break"),
    ("summer break", "summer break"),
    ("summer break", "every Friday"),
    ("{all_year}\n  except: summer break", "every Friday"),
    ("{all_year}\n  picked: 2027-12-18", "winter break"),
  )
  expect without_calendar(picking(nights, starting)) == ""
}

test "a pick's way from its first night can depend on a break in any of its lines" {
  nights = each(
    "summer break\n  nights: September 1 through September 30",
    "{all_year}\n  only: summer break\n  only: September 1 through September 30",
  )
  expect without_calendar(picking(nights, "every Friday")) == "2027-09-01 2027-09-02"
}

test "a pick can run into its year from an unlisted break that ends the day before" {
  expect report.findings_of("""
    parents: Ann, Bo
    children: Kit
    check: 2028-01-01 through 2028-03-19
    clause: Usual
      nights: every Monday for 7 nights
      with: Bo
    clause: Trip
      nights: camp
      nights: January 1 through January 31
      pick: 14 nights
      starting: every Friday
      with: Bo
    calendar: Oak
      covers: 2028-01-01 through 2028-12-31
      camp: 2028-07-01 through 2028-07-10
    """)
      .join("")
    == """
      NO CALENDAR for "camp"
        No calendar that lists it covers these nights, or dates that they depend on.
        Kit, 6 nights:
          Sat 2028-01-01 through Thu 2028-01-06

      """
}

test "a pick doesn't run into a listed break from an unlisted one of that name" {
  expect without_calendar(picking("winter break", "every Friday"), "2027-12-18 through 2028-03-19")
    == "2027-09-01 2027-12-17"
}

test "a year may still be open if an unlisted break would give its stay to the year before" {
  lines = "winter break\n  nights: January 1 through September 9\n  pick: 2 nights\n  picked:"
  expect without_calendar("{lines} 2027-01-01") == "2027-09-01 2027-09-09, 2027-12-18 2028-01-02"
  expect without_calendar("{lines} 2027-03-01") == ""
}

// Nights that are likely to lie in the break, or run on from it.
fn nights_near(edit rng: random.Rng, near: Break) -> Nights {
  sides: [Landmark; 2] = [:first_of(near.season), :last_of(near.season)]
  side = draft_nights.moved(edit rng, sides[rng.below(2)])
  after = draft_nights.date(near.dates.last + rng.between(-8, 2))
  match rng.below(8) {
    0 | 1 => :whole(near.season)
    2 => :half(near.season, rng.chance(0.5))
    3 => :lasting(side, rng.between(1, 15))
    4 | 5 => :lasting(Day { landmark: :yearly(after.month, after.day) }, rng.between(1, 40))
    6 => draft_nights.weekly(edit rng)
    else => draft_nights.any_kind(edit rng, near.dates)
  }
}

fn pick_near(edit rng: random.Rng, near: Break) -> drafts.Clause {
  var starting = List.filled_by(rng.below(3), _ => nights_near(edit rng, near))
  if rng.chance(0.3) { starting = [:lasting(Day { landmark: :weekly(5) }, 1)] }
  drafts.Clause {
    nights: List.filled_by(rng.between(1, 3), _ => nights_near(edit rng, near)),
    shares: if rng.chance(0.6) { [(1, :always)] } else { [(0, :odd_years), (1, :even_years)] },
    only: List.filled_by(max(rng.between(-4, 2), 0), _ => nights_near(edit rng, near)),
    except: List.filled_by(max(rng.between(-2, 1), 0), _ => nights_near(edit rng, near)),
    only_child: none,
    pick: drafts.Pick { nights: rng.between(2, 30), is_within_limits: false, starting },
  }
}

// Nothing has priority over Ann's nights, so each night that Bo could pick is a possible conflict.
fn against_ann(draft: Draft) -> Plan {
  usual = "clause: Usual\n nights: every Monday for 7 nights\n with: Ann\n"
  reader.read_plan(draft.text() + usual)
}

fn possible_nights(agreed: Plan) -> Set<schedule.Night> {
  found = possible_conflicts.find(agreed, open_years(agreed))
  Set.of(found.by_cause.values().flat_map(nights => nights.map(at => at.night)))
}

// The possible conflicts that go unreported if Kit's calendar is cut down to `covers`.
fn hidden_by_cutting(draft: Draft, covers: Dates) -> List<Text> {
  var short = copy draft
  short.calendars[0].covers = [covers]
  short.calendars[0].breaks.retain(
    each => each.dates.last >= covers.first and each.dates.first <= covers.last
  )
  (whole, cut) = (against_ann(draft), against_ann(short)) catch mistake {
    expect mistake.message.starts_with("this clause has no pick of")
    return []
  }

  if doubts.find(whole).by_cause.has(:unclear_end(0)) { return [] }
  no_calendar = doubts.listed_as_no_calendar(doubts.find(cut))
  reported = possible_nights(cut).union(Set.of(no_calendar.map(at => at.night)))
  possible_nights(whole)
    .difference(reported)
    .map(night => "{draft_nights.date(draft.checked.first + night)} of {short.text()}")
}

test "cutting a calendar short hides no possible conflict" (seed: u64) {
  var rng = random.new(seed)
  start = rng.between(0, 40_000)
  all_breaks = draft_nights.breaks(edit rng, Dates { first: start, last: start + 1500 })
  years = Dates {
    first: all_breaks[0].dates.first,
    last: all_breaks[all_breaks.size - 1].dates.last,
  }

  calendars = List.filled_by(2, child => drafts.Calendar {
    only_child: Int(child),
    covers: [years],
    breaks: all_breaks,
  })

  for _ in 0..20 {
    before = rng.between(6, 8)
    after = before + rng.between(4, 6)
    covers = Dates {
      first: all_breaks[before].dates.last + rng.between(-1, 6),
      last: all_breaks[after].dates.first - rng.between(-1, 6),
    }

    near = all_breaks[if rng.chance(0.7) { before } else { after }]
    var clause = pick_near(edit rng, near)
    if rng.chance(0.2) and edit clause.pick is some(pick) {
      pick.picked.push(drafts.Choice { year: 0, parent: 1, first: near.dates.last, nights: 1 })
    }

    checked = Dates { first: covers.first + rng.below(5), last: covers.last - rng.below(5) }
    draft = Draft { checked, calendars, clauses: [clause], priorities: [], limits: [] }
    expect hidden_by_cutting(draft, covers).first() == none
  }
}
