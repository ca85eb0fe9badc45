// Calendar arithmetic. A night goes by the day on whose evening it begins.
import time { Date, Month }

// Days since 1970-01-01. A clause may reach past the years that a Date can hold.
pub type Day = Int

pub type Year = Int

pub table Weekday | title: Str {
  monday          | "Monday"
  tuesday         | "Tuesday"
  wednesday       | "Wednesday"
  thursday        | "Thursday"
  friday          | "Friday"
  saturday        | "Saturday"
  sunday          | "Sunday"
}

// The nights from `first` through `last`, of which there's at least one.
pub data Stretch { first: Day, last: Day } where first <= last

pub fn Stretch.size(self) -> Int { @last - @first + 1 }

pub fn Stretch.has(self, day: Day) -> Bool { @first <= day <= @last }

pub fn Stretch.overlap(self, other: Stretch) -> Stretch? {
  first = max(@first, other.first)
  last = min(@last, other.last)
  if first <= last { Stretch { first, last } } else { none }
}

// It's 0 if they touch or overlap.
pub fn Stretch.nights_between(self, other: Stretch) -> Int {
  max(max(@first, other.first) - min(@last, other.last) - 1, 0)
}

// All the days that have a Date.
pub fn dated() -> Stretch {
  Stretch {
    first: Date { year: 0, month: 1, day: 1 }.day_number(),
    last: Date { year: 9999, month: 12, day: 31 }.day_number(),
  }
}

// The runs of days that have a Date and are in none of the stretches.
pub fn outside(stretches: [Stretch]) -> List<Stretch> {
  var found = List<Stretch>(), first = dated().first
  for stretch in stretches.sorted_by(each => each.first) {
    if first < stretch.first { found.push(Stretch { first, last: stretch.first - 1 }) }
    first = max(first, stretch.last + 1)
  }

  last = dated().last
  if first <= last { found.push(Stretch { first, last }) }
  found
}

// The runs of days that have a Date and are in any of the stretches.
pub fn joined(stretches: [Stretch]) -> List<Stretch> {
  outside(outside(stretches.filter_map(stretch => stretch.overlap(dated()))))
}

// The runs of days that are in both lists of runs, which have to be in order. It's quickest if the
// first is the shorter.
pub fn common(few: [Stretch], many: [Stretch]) -> List<Stretch> {
  few.flat_map(run => meeting(run, many).filter_map(other => other.overlap(run)))
}

// Those of the runs, which have to be in order, that have one of the dates.
pub fn meeting(dates: Stretch, runs: [Stretch]) -> [Stretch] {
  start = runs.partition_point(run => run.last < dates.first)
  end = runs.partition_point(run => run.first <= dates.last)
  runs[start..end]
}

pub fn date(day: Day) -> Date { Date.from_day_number(day) }

// The calendar repeats every 400 years, so this also works for years that have no Date.
pub fn first_of_month(year: Year, month: Month) -> Day {
  days_in_400_years = 146_097
  within_cycle = Date { year: year.floor_mod(400), month, day: 1 }
  within_cycle.day_number() + days_in_400_years * year.floor_div(400)
}

pub fn of_year(year: Year) -> Stretch {
  Stretch { first: first_of_month(year, 1), last: first_of_month(year + 1, 1) - 1 }
}

pub fn day_of_month(year: Year, month: Month, day: time.Day) -> Day? {
  if day <= time.days_in_month(year, month) { first_of_month(year, month) + day - 1 } else { none }
}

// Day 0 was a Thursday.
pub fn weekday(day: Day) -> Weekday { Weekday.all[(day + 3).floor_mod(7)] }

pub fn on_or_after(day: Day, wanted: Weekday) -> Day {
  day + (Int(wanted) - Int(weekday(day))).floor_mod(7)
}

pub fn on_or_before(day: Day, wanted: Weekday) -> Day { on_or_after(day - 6, wanted) }

// Which of a month's Mondays, say, is meant.
pub type Ordinal = first | second | third | fourth | fifth | last

// Returns none for a fifth that the month doesn't have.
pub fn weekday_of_month(ordinal: Ordinal, wanted: Weekday, year: Year, month: Month) -> Day? {
  first = first_of_month(year, month)
  last = first + time.days_in_month(year, month) - 1
  if ordinal == :last { return on_or_before(last, wanted) }
  day = on_or_after(first, wanted) + 7 * Int(ordinal)
  if day <= last { day } else { none }
}

// Western Easter Sunday: the Sunday after the church's first full moon of spring.
pub fn easter(year: Year) -> Day {
  golden_number = year.floor_mod(19) + 1
  century = year.floor_div(100) + 1
  dropped_leap_days = (3 * century).floor_div(4) - 12
  moon_correction = (8 * century + 5).floor_div(25) - 5
  var epact = (11 * golden_number + 20 + moon_correction - dropped_leap_days).floor_mod(30)
  if epact == 24 or (epact == 25 and golden_number > 11) { epact += 1 }

  equinox = first_of_month(year, 3) + 20
  full_moon = equinox + (23 - epact).floor_mod(30)
  on_or_after(full_moon + 1, :sunday)
}
