import random
import ./dates
import ./draft_nights { Break, Dates, Season }
import ./model_nights
import ./phrases

fn rule(landmark: Landmark, shift: Shift = :by_days(0)) -> DayRule { DayRule { landmark, shift } }

fn through(start: DayRule, day: DayRule) -> Span { :between(start, End { word: :through, day }) }

fn until(start: DayRule, day: DayRule) -> Span { :between(start, End { word: :until, day }) }

fn unroll_2027(span: Span) -> Unrolled {
  span.unroll(dates.stretch("2027-01-01", "2027-12-31"), [
    Period { name: "summer", nights: dates.stretch("2027-06-17", "2027-08-22") },
    Period { name: "summer", nights: dates.stretch("2026-06-10", "2026-08-23") },
    Period { name: "winter", nights: dates.stretch("2026-12-26", "2027-01-09") },
  ])
}

fn in_2027(span: Span) -> List<Text> {
  unroll_2027(span).occurrences.map(found => {
    "{days.date(found.nights.first)} {days.date(found.nights.last)} of {found.year}"
  })
}

test "`through` includes the night of its end, and `until` doesn't" {
  thanksgiving = rule(:yearly_weekday(:fourth, :thursday, 11))
  expect in_2027(through(thanksgiving, rule(:weekly(:sunday)))) == ["2027-11-25 2027-11-28 of 2027"]
  expect in_2027(until(thanksgiving, rule(:weekly(:sunday)))) == ["2027-11-25 2027-11-27 of 2027"]
  expect in_2027(through(thanksgiving, rule(:weekly(:thursday))))
    == ["2027-11-25 2027-11-25 of 2027"]
  expect in_2027(until(thanksgiving, rule(:weekly(:thursday)))) == ["2027-11-25 2027-12-01 of 2027"]
}

test "a stay that began before the dates checked is found, and keeps its year" {
  expect in_2027(:lasting(rule(:yearly(12, 31)), 2))
    == ["2026-12-31 2027-01-01 of 2026", "2027-12-31 2028-01-01 of 2027"]
  expect in_2027(:lasting(rule(:yearly(1, 1), :by_days(3653)), 1))
    == ["2027-01-02 2027-01-02 of 2017"]
  expect in_2027(:lasting(rule(:last_day_of("winter")), 1)) == ["2027-01-09 2027-01-09 of 2026"]
}

test "a stay that ended long before the dates checked isn't found" {
  expect in_2027(through(rule(:once(dates.day("2001-01-01"))), rule(:yearly(12, 31)))) == []
}

test "a weekday before or after a day is never that day" {
  expect in_2027(:lasting(rule(:easter, :weekday_before(1, :sunday)), 1))
    == ["2027-03-21 2027-03-21 of 2027"]
  expect in_2027(:lasting(rule(:easter, :weekday_after(2, :sunday)), 1))
    == ["2027-04-11 2027-04-11 of 2027"]
}

test "days come only as often as the calendar has them" {
  expect in_2027(:lasting(rule(:yearly(2, 29)), 1)) == []
  expect in_2027(:lasting(rule(:monthly(:fifth, :friday)), 1)).size == 5
  expect in_2027(:lasting(rule(:weekly(:friday)), 1)).size == 53
  expect in_2027(:lasting(rule(:weekly(:saturday)), 1)).size == 52
}

test "halves share the middle night of an odd period, and none of an even one" {
  expect in_2027(:period("winter", :first_half)) == ["2026-12-26 2027-01-02 of 2026"]
  expect in_2027(:period("winter", :second_half)) == ["2027-01-02 2027-01-09 of 2026"]
  expect Part.first_half.of(Stretch { first: 1, last: 4 }) == Stretch { first: 1, last: 2 }
  expect Part.second_half.of(Stretch { first: 1, last: 4 }) == Stretch { first: 3, last: 4 }
}

test "an end that's missing, or that came before the start this year, is doubtful" {
  summer = rule(:first_day_of("summer"))
  expect unroll_2027(through(summer, rule(:yearly(6, 30)))).doubtful_starts == []
  end = each(rule(:yearly(6, 15)), rule(:first_day_of("winter")))
  expect unroll_2027(through(summer, end)).doubtful_starts == [dates.day("2027-06-17")]
}

test "a start from before the calendar begins doesn't run on to its first period" {
  expect in_2027(through(rule(:yearly(12, 20)), rule(:last_day_of("winter"))))
    == ["2026-12-20 2027-01-09 of 2026"]
}

test "two days off in one week can both run until Monday" {
  days_off =
    ["2027-03-04", "2027-03-05"].map(day => Period { name: "off", nights: dates.stretch(day, day) })
  span = until(rule(:first_day_of("off")), rule(:weekly(:monday)))
  found = span.unroll(dates.stretch("2027-01-01", "2027-12-31"), days_off).occurrences
  expect found.map(occurrence => occurrence.nights.size()) == [4, 3]
}

fn read(phrase: Str) -> Span {
  phrases.span(phrase, Map.of(Season.all, each => (each.phrase(), List<Period>())))
}

fn as_stretch(given: Dates) -> Stretch { Stretch { first: given.first, last: given.last } }

fn as_period(given: Break) -> Period {
  Period { name: given.season.phrase(), nights: as_stretch(given.dates) }
}

test "a phrase has the stays and the unclear ends that walking the calendar finds" (seed: u64) {
  var rng = random.new(seed)
  checked = draft_nights.checked(edit rng)
  listed = draft_nights.breaks(edit rng, checked).filter(_ => rng.chance(0.8))
  for _ in 0..5 {
    nights = draft_nights.any_kind(edit rng, checked)
    found = read(nights.phrase()).unroll(as_stretch(checked), listed.map(as_period))
    expected = model_nights.read(nights, checked, listed)
    expect (nights.phrase(), found.occurrences.map(stay => (stay.nights, stay.year)))
      == (nights.phrase(), expected.stays.map(stay => (as_stretch(stay.dates), stay.year)))
    expect (nights.phrase(), Set.of(found.doubtful_starts))
      == (nights.phrase(), Set.of(expected.unclear))
  }
}

// The breaks may be in any order, side by side or even overlapping.
test "a stay from a break's start to its end is the same whatever other breaks there are" (
  seed: u64,
) {
  var rng = random.new(seed)
  checked = Stretch { first: -100, last: 300 }
  listed = List.filled_by(rng.between(2, 6), _ => {
    first = rng.below(100)
    as_period(Break { season: :spring, dates: Dates { first, last: first + rng.below(30) } })
  })

  start = draft_nights.moved(edit rng, :first_of(:spring))
  end = draft_nights.moved(edit rng, :last_of(:spring))
  span = read(draft_nights.Nights.between(start, end, rng.chance(0.5)).phrase())
  together = span.unroll(checked, listed)
  alone = listed.map(period => span.unroll(checked, [period]))
  expect Set.of(together.occurrences) == Set.of(alone.flat_map(each => each.occurrences))
  expect Set.of(together.doubtful_starts) == Set.of(alone.flat_map(each => each.doubtful_starts))
}

test "a stay until some days after its own start has that many nights" (seed: u64) {
  var rng = random.new(seed)
  checked = draft_nights.checked(edit rng)
  listed = draft_nights.breaks(edit rng, checked).map(as_period)
  count = rng.between(1, 500)
  day = each("Monday", "last Friday of every month", "July 4", "Easter", "last day of winter break")
  expect read("{day} until {count} days after {day}").unroll(as_stretch(checked), listed)
    == read("{day} for {count} nights").unroll(as_stretch(checked), listed)
}

test "an end that's moved a week further gives other stays, or is refused" (seed: u64) {
  var rng = random.new(seed)
  checked = draft_nights.checked(edit rng)
  listed = draft_nights.breaks(edit rng, checked).map(as_period)
  for _ in 0..10 {
    :between(start, end, is_until) = draft_nights.any_kind(edit rng, checked) else continue

    // "Monday until Monday" already ends a week after its start.
    if start.landmark == end.landmark and end.steps >= 0 { continue }
    week = if end.weekday is none { 7 } else { 1 }
    further = draft_nights.Day {
      ..end,
      steps: end.steps + if end.steps < 0 { -week } else { week },
    }

    (phrase, changed) = (
      draft_nights.Nights.between(start, end, is_until).phrase(),
      draft_nights.Nights.between(start, further, is_until).phrase(),
    )
    stays = read(phrase).unroll(as_stretch(checked), listed).occurrences
    other = read(changed) catch _ { continue }
    if stays.is_empty() { continue }
    expect (changed, other.unroll(as_stretch(checked), listed).occurrences) != (changed, stays)
  }
}

// This doesn't ask what kind of day the start is. It walks the calendar to see where it falls.
test "a stay through a weekday is refused just if it would always be one night" (seed: u64) {
  var rng = random.new(seed)
  first = rng.between(0, 40_000)
  years = Dates { first, last: first + 20 * 365 }
  listed = draft_nights.breaks(edit rng, years)
  landmark =
    draft_nights.landmark(edit rng, Dates { first: first + 99, last: first + 999 }, :spring)
  start = draft_nights.moved(edit rng, landmark)
  starts = model_nights.read(:lasting(start, 1), years, listed).stays.map(stay => stay.dates.first)
  for weekday in 1..=7 {
    end = draft_nights.Day { landmark: :weekly(weekday) }
    phrase = draft_nights.Nights.between(start, end, false).phrase()
    is_one_night = starts.all(day => draft_nights.date(day).weekday() == weekday)
    expect (phrase, is_refused(phrase)) == (phrase, is_one_night)
    expect not is_refused(draft_nights.Nights.between(start, end, true).phrase())
  }
}

fn is_refused(phrase: Str) -> Bool {
  _ = read(phrase) catch _ { return true }
  false
}
