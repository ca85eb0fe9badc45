import random
import ./doubts { nights_without_calendar, plan_with, without_calendar }
import ./draft_nights { Break, Dates, Landmark, Nights }
import ./plan { Plan }
import ./ruling
import ./schedule

test "a break just after the dates covered can reach back into them" {
  (lines, expected) = each(
    ("Friday before spring break for 2 nights", "2028-03-17 2028-03-19"),
    ("2 days before spring break through spring break", "2028-03-18 2028-03-19"),
    ("March 10 until spring break", "2028-03-10 2028-03-19"),
    ("March 1 until 3 days before summer break", "2028-03-17 2028-03-19"),
    ("every Monday\n  only: 1 day before spring break", "2028-03-19 2028-03-19"),
    ("every Monday\n  except: 1 week before spring break", "2028-03-13 2028-03-19"),
  )
  expect without_calendar(lines) == expected
}

test "a break just before the dates covered can run on into them" {
  (lines, expected) = each(
    ("last day of winter break for 10 nights", "2027-09-01 2027-09-09"),
    ("winter break until Monday after winter break", "2027-09-01 2027-09-05"),
    ("first day of winter break until Friday", "2027-09-01 2027-09-02"),
    ("summer break until September 15", "2027-09-01 2027-09-14"),
    ("last day of summer break until winter break", "2027-09-01 2027-12-17"),
    ("last day of summer break until summer break", "2027-09-01 2028-03-19"),
    (
      "1 day after winter break until last day of winter break",
      "2027-09-01 2028-01-01, 2028-01-03 2028-03-19",
    ),
    ("August 20 until winter break", "2027-09-01 2027-12-17"),
  )
  expect without_calendar(lines) == expected
}

test "a calendar has to cover just the dates from which a break could reach" {
  visit = "Friday before spring break for 10 nights"
  expect without_calendar(visit) == "2027-09-01 2027-09-05, 2028-03-17 2028-03-19"
  expect without_calendar(visit, "2027-08-29 through 2028-03-23")
    == "2027-09-01 2027-09-05, 2028-03-17 2028-03-19"
  expect without_calendar(visit, "2027-08-28 through 2028-03-24") == ""
}

test "a stay that ends by its own break doesn't run on to the next one that's listed" {
  (lines, expected) = each(
    ("winter break until last day of winter break", "2027-09-01 2027-11-24"),
    ("winter break until 3 days after first day of winter break", "2027-09-01 2027-11-26"),
  )
  expect without_calendar(lines, "2027-11-25 through 2028-03-19") == expected
}

test "a yearly stay may be of any length if its end comes at uneven times" {
  days_off = ["2027-12-01", "2028-01-17"].map(day => "\n  day off: {day}").join("")
  expect without_calendar("winter break through day off", "2027-09-01 through 2028-03-19{days_off}")
    == "2027-09-01 2027-12-01"
}

test "no other break begins during one that's listed" {
  expect without_calendar("winter break for 10 nights", "2027-12-25 through 2028-03-19")
    == "2027-09-01 2027-12-26"
}

test "a break that couldn't reach the dates covered isn't needed" {
  lines = each(
    "winter break",
    "second half of winter break",
    "first day of winter break until last day of winter break",
    "first day of winter break until December 26",
    "December 26 through winter break",
    "second Friday after first day of summer break for 14 nights",
    "2 weeks before last day of summer break for 14 nights",
  )
  expect without_calendar(lines) == ""
}

fn outcomes(agreed: Plan) -> List<ruling.Outcome> {
  schedule.for_each_child(agreed)[0].rulings.map(night => night.outcome)
}

// The nights that change unreported if the calendar is cut down to the dates checked. This doesn't
// use the rule for how far a break reaches. It puts the missing breaks back.
fn missed_by_cutting(nights: Nights, checked: Dates, all_breaks: [Break]) -> List<Text> {
  years = Dates {
    first: all_breaks[0].dates.first,
    last: all_breaks[all_breaks.size - 1].dates.last,
  }

  whole = plan_with(nights, checked, years, all_breaks)

  // With the whole calendar, only the line itself can be at fault.
  causes = doubts.find(whole).by_cause.keys()
  expect causes.all(cause => cause is :unclear_end(_))
  if not causes.is_empty() { return [] }

  kept =
    all_breaks.filter(each => each.dates.last >= checked.first and each.dates.first <= checked.last)
  cut = plan_with(nights, checked, checked, kept)
  reported = nights_without_calendar(cut)
  (right, found) = (outcomes(whole), outcomes(cut))
  List
    .filled_by(right.size, night => night)
    .filter(night => found[night] != right[night] and not reported[night])
    .map(night => "{draft_nights.date(checked.first + night)} of {nights.phrase()}")
}

test "cutting a calendar short changes no night that isn't reported" (seed: u64) {
  var rng = random.new(seed)
  start = rng.between(0, 40_000)
  all_breaks = draft_nights.breaks(edit rng, Dates { first: start, last: start + 1500 })

  // The cuts are close to a break, and leave one of each season between them.
  before = rng.between(6, 8)
  after = before + rng.between(4, 6)
  checked = Dates {
    first: all_breaks[before].dates.last + rng.between(-3, 20),
    last: all_breaks[after].dates.first - rng.between(-3, 20),
  }

  for _ in 0..10 {
    expect missed_by_cutting(draft_nights.any_kind(edit rng, checked), checked, all_breaks) == []
  }
}

test "cutting short a calendar of unevenly spaced breaks changes no unreported night" (seed: u64) {
  var rng = random.new(seed), all_breaks = List<Break>(), last = 20_000
  for _ in 0..40 {
    first = last + rng.between(20, 150)
    last = first + rng.below(15)
    all_breaks.push(Break { season: :spring, dates: Dates { first, last } })
  }

  for _ in 0..10 {
    before = rng.between(15, 20)
    checked = Dates {
      first: all_breaks[before].dates.last + rng.between(-3, 19),
      last: all_breaks[before + rng.between(3, 6)].dates.first - rng.between(-3, 19),
    }

    sides: [Landmark; 2] = [:first_of(:spring), :last_of(:spring)]
    start = draft_nights.moved(edit rng, sides[rng.below(2)])
    end = draft_nights.moved(edit rng, sides[rng.below(2)])
    expect missed_by_cutting(:between(start, end, rng.chance(0.5)), checked, all_breaks) == []
  }
}
