// Recurring runs of nights, such as "the fourth Thursday of November until Monday", and how they
// unroll into dates.
part unlisted

import time { Month }
import ./days { Day, Ordinal, Stretch, Weekday, Year }

const half_a_year = 182

// How far a yearly day is taken to move from one year to another, and so how much a break or a stay
// can vary in length. Easter moves the most.
pub const five_weeks = 35

// A number of nights, days or weeks. The bound is the number of days that have a Date.
pub type Count = Int where 1 <= it <= 3_652_425

// One line of a school calendar, such as one year's spring break.
pub data Period { name: Text, nights: Stretch }

// A day that comes once, or again and again.
pub type Landmark =
  | once(Day)
  | yearly(month: Month, day: time.Day)
  | yearly_weekday(Ordinal, Weekday, Month)
  | monthly(Ordinal, Weekday)
  | weekly(Weekday)
  | easter
  | first_day_of(period: Text)
  | last_day_of(period: Text)

pub type Shift = by_days(Int) | weekday_after(Count, Weekday) | weekday_before(Count, Weekday)

pub data DayRule { landmark: Landmark, shift: Shift = :by_days(0) }

pub type Part = whole | first_half | second_half

// A stay has the night of the day that it runs `through`, but not of the one that it runs `until`.
pub type EndWord = through | until

pub data End { word: EndWord, day: DayRule }

// The last night of a stay whose end falls on this day.
pub fn End.last_night(self, day: Day) -> Day {
  match @word {
    :through => day
    :until => day - 1
  }
}

pub type Span =
  | lasting(start: DayRule, nights: Count)
  | between(start: DayRule, end: End)
  | period(Text, Part)

// One time that a span comes round. `year` is that of the holiday or period that it starts from, so
// that all of a winter break belongs to one year.
pub data Occurrence { nights: Stretch, year: Year }

// `doubtful_starts` has the first night of each occurrence whose end is missing or came too early.
pub data Unrolled { occurrences: List<Occurrence>, doubtful_starts: List<Day> = [] }

data DayInYear { day: Day, year: Year }

// Returns none unless the span comes every week.
pub fn Span.weekly_start(self) -> Weekday? {
  start = match self {
    :lasting(rule, _) | :between(rule, _) => rule
    :period(_, _) => return none
  }

  if start.landmark is :weekly(_) { start.fixed_weekday() } else { none }
}

// The day of the week that the rule's own words put it on every time, if they do.
pub fn DayRule.fixed_weekday(self) -> Weekday? {
  count = match @shift {
    :by_days(count) => count
    :weekday_after(_, weekday) | :weekday_before(_, weekday) => return weekday
  }

  from = match @landmark {
    :once(day) => days.weekday(day)
    :yearly_weekday(_, weekday, _) | :monthly(_, weekday) | :weekly(weekday) => weekday
    :easter => Weekday.sunday
    :yearly(_, _) | :first_day_of(_) | :last_day_of(_) => return none
  }

  days.weekday(days.on_or_after(0, from) + count)
}

// Returns none unless the rule is just a day of the week, and isn't moved.
pub fn DayRule.weekday_alone(self) -> Weekday? {
  if @landmark is :weekly(weekday) and @shift == :by_days(0) { weekday } else { none }
}

// How many days a day of the week is moved by. Returns none for any other landmark.
pub fn DayRule.weekly_move(self) -> Int? {
  :weekly(weekday) = @landmark else return none
  day = days.on_or_after(0, weekday)
  @shift.apply(day) - day
}

pub spec fn Span.uses_period(self, name: Text) -> Bool {
  match self {
    :lasting(start, _) => start.uses_period(name)
    :between(start, end) => start.uses_period(name) or end.day.uses_period(name)
    :period(own, _) => own == name
  }
}

spec fn DayRule.uses_period(self, name: Text) -> Bool {
  @landmark is :first_day_of(own) | :last_day_of(own) and own == name
}

pub fn Span.period_names(self) -> List<Text> {
  claim every name: Text { result.has(name) == @uses_period(name) }

  match self {
    :lasting(start, _) => start.period_names()
    :between(start, end) => start.period_names() + end.day.period_names()
    :period(name, _) => [name]
  }
}

fn DayRule.period_names(self) -> List<Text> {
  if @landmark is :first_day_of(name) | :last_day_of(name) { [name] } else { [] }
}

// The names of the breaks that the spans use, each once.
pub fn names_in(used: [Span]) -> List<Text> {
  claim every name: Text {
    result.has(name) == any span in used { span.uses_period(name) }
  }

  Set.of(used.flat_map(span => span.period_names())).keys()
}

// Returns the occurrences that have a night in `checked`, without cutting them short.
pub fn Span.unroll(self, checked: Stretch, periods: [Period]) -> Unrolled {
  var unrolled = match self {
    :lasting(start, nights) => {
      starts = start.days(years_around(checked, start.reach() + nights), periods)
      Unrolled { occurrences: starts.map(first => first.through(first.day + nights - 1)) }
    }
    :between(start, end) => pair_up(start, end, checked, periods)
    :period(name, part) => Unrolled {
      occurrences: named(periods, name)
        .map(period => Occurrence { nights: part.of(period.nights), year: period.year() }),
    }
  }

  unrolled.occurrences.retain(occurrence => occurrence.nights.overlap(checked) is not none)
  unrolled
}

// The days on which the occurrences that belong to these years would start.
pub fn Span.starts_in(self, years: [Year], periods: [Period]) -> List<Day> {
  starts = match self {
    :lasting(start, _) | :between(start, _) => start.days(years, periods)
    :period(name, part) => named(periods, name)
      .map(period => DayInYear { day: part.of(period.nights).first, year: period.year() })
  }

  wanted = Set.of(years)
  starts.filter(first => wanted.has(first.year)).map(first => first.day)
}

// A stay's first night. It has an `own_last_night` if its end is counted from the same day or
// break, and otherwise takes the next end that comes.
data Start { day: Day, year: Year, own_last_night: Day? }

// The days on which a span that runs from one day to another can start and end, both in order.
data Marks { starts: List<Start>, last_nights: List<Day> }

fn Marks.new(start: DayRule, end: End, checked: Stretch, periods: [Period]) -> Marks {
  years = years_around(checked, start.reach() + end.day.reach())
  last_nights = end.day.days(years, periods).map(found => end.last_night(found.day))
  is_in_step = start.landmark.beginning() == end.day.landmark.beginning()

  // "Friday until Friday" ends in the next week, but a stay from a break's first day to its last
  // never ends in the next break.
  spans_a_break = start.landmark is :first_day_of(_) and end.day.landmark is :last_day_of(_)
  var starts = List<Start>()
  for at, first in start.days(years, periods) {
    has_own = is_in_step and (spans_a_break or first.day <= last_nights[at])
    own_last_night = if has_own { some(last_nights[at]) } else { none }
    starts.push(Start { day: first.day, year: first.year, own_last_night })
  }

  Marks { starts: starts.sorted_by(first => first.day), last_nights: last_nights.sorted() }
}

fn Landmark.beginning(self) -> Landmark {
  if self is :last_day_of(name) { :first_day_of(name) } else { self }
}

fn Marks.last_night_from(self, day: Day) -> Day? {
  @last_nights.get(@last_nights.partition_point(last => last < day))
}

fn Marks.last_night_before(self, day: Day) -> Day? {
  @last_nights.get(@last_nights.partition_point(last => last < day) - 1)
}

fn Marks.start_after(self, day: Day) -> Day? {
  @starts.get(@starts.partition_point(start => start.day <= day))?.day
}

// Returns none if no end gives the stay a night.
fn Marks.last_night_of(self, first: Start) -> Day? {
  if first.own_last_night is some(own) {
    return if first.day <= own { own } else { none }
  }

  last = try @last_night_from(first.day)
  if is_near_enough(first.day, last, @start_after(first.day)) { last } else { none }
}

fn Marks.stay_from(self, first: Start) -> Occurrence? {
  last = try @last_night_of(first)
  Occurrence { nights: Stretch { first: first.day, last }, year: first.year }
}

fn pair_up(start: DayRule, end: End, checked: Stretch, periods: [Period]) -> Unrolled {
  marks = Marks(start, end, checked, periods)
  can_miss_end = not is_plainly_ordered(start, end)
  var occurrences = List<Occurrence>(), doubtful_starts = List<Day>()
  for first in marks.starts {
    if marks.stay_from(first) is some(stay) {
      occurrences.push(stay)
      if first.own_last_night is not none { continue }
      missed_end = marks.last_night_before(first.day) else continue
      is_checked = stay.nights.overlap(checked) is not none
      if is_checked and can_miss_end and just_missed(missed_end, stay.nights) {
        doubtful_starts.push(first.day)
      }
    } else {
      is_left_open = marks.last_night_from(first.day) is none
        and is_latest_start_by(checked.first, first.day, marks.start_after(first.day))
      if checked.has(first.day) or is_left_open { doubtful_starts.push(first.day) }
    }
  }

  doubtful_starts.append(overrunning_starts(occurrences, checked))
  Unrolled { occurrences, doubtful_starts: Set.of(doubtful_starts).keys() }
}

// Whether the stay is long only because an end came just too early, so that it ran on to the next
// year's or the next month's. A school year is long too, but starts a whole summer after its end.
fn just_missed(last_night: Day, stay: Stretch) -> Bool {
  nights_between = stay.first - last_night - 1
  (nights_between < five_weeks and stay.size() > half_a_year)
    or (nights_between < 7 and stay.size() > 21)
}

// Whether the words show that the stay goes most of the way round, as "August 1 through June 30"
// does. "July 10 through July 5" is likelier to be a slip.
fn is_plainly_ordered(start: DayRule, end: End) -> Bool {
  if start.shift != :by_days(0) or end.day.shift != :by_days(0) { return false }
  if start.landmark is :monthly(:first, _) and end.day.landmark is :monthly(:fourth | :last, _) {
    return true
  }

  :yearly(end_month, end_day) = end.day.landmark else return false
  (month, day) = match start.landmark {
    :yearly(start_month, start_day) => (start_month, start_day)
    :once(found) => (days.date(found).month, days.date(found).day)
    else => return false
  }

  month != end_month or (end.word == :through and end_day == day - 1)
}

fn is_latest_start_by(day: Day, start: Day, next_start: Day?) -> Bool {
  start <= day and not (next_start is some(next) and next <= day)
}

// In a year that no calendar lists, "March 20 through spring break" would run to a later year's
// break. Starts that are close together, such as two days off in one week, do share their end.
fn is_near_enough(first_night: Day, last_night: Day, next_start: Day?) -> Bool {
  next = next_start else return true
  last_night < next or last_night - first_night <= half_a_year
}

// "Summer break through June 15" runs for a year if school ends on June 17. That shows as an
// occurrence that's over half a year longer than another.
fn overrunning_starts(occurrences: [Occurrence], checked: Stretch) -> List<Day> {
  stretches = occurrences.map(occurrence => occurrence.nights)
  shortest = stretches.map(nights => nights.size()).min() else return []
  stretches
    .filter(
      nights => nights.size() - shortest > half_a_year and nights.overlap(checked) is not none
    )
    .map(nights => nights.first)
}

fn DayInYear.through(self, last: Day) -> Occurrence {
  Occurrence { nights: Stretch { first: @day, last }, year: @year }
}

// The middle night of an odd period is in both halves. To give it to one would settle an ambiguity
// that the parents haven't.
fn Part.of(self, nights: Stretch) -> Stretch {
  half = nights.size().ceil_div(2)
  match self {
    :whole => nights
    :first_half => Stretch { first: nights.first, last: nights.first + half - 1 }
    :second_half => Stretch { first: nights.last - half + 1, last: nights.last }
  }
}

fn named(periods: [Period], name: Str) -> List<Period> {
  periods.filter(period => period.name == name)
}

fn Period.year(self) -> Year { days.date(@nights.first).year }

// The years whose landmarks can matter: those within `reach` days of `checked`, and enough more for
// a yearly start to meet its end.
fn years_around(checked: Stretch, reach: Int) -> List<Year> {
  margin = 2 + reach.ceil_div(365)
  first = days.date(checked.first).year - margin
  last = days.date(checked.last).year + margin
  List.filled_by(last - first + 1, offset => first + offset)
}

// The most days by which the rule's day can differ from its landmark.
fn DayRule.reach(self) -> Int {
  match @shift {
    :by_days(count) => count.abs()
    :weekday_after(count, _) | :weekday_before(count, _) => 7 * count
  }
}

fn DayRule.days(self, years: [Year], periods: [Period]) -> List<DayInYear> {
  @landmark.days(years, periods).map(found => DayInYear { ..found, day: @shift.apply(found.day) })
}

pub fn Shift.apply(self, day: Day) -> Day {
  match self {
    :by_days(count) => day + count
    :weekday_after(count, weekday) => days.on_or_after(day + 1, weekday) + 7 * (count - 1)
    :weekday_before(count, weekday) => days.on_or_before(day - 1, weekday) - 7 * (count - 1)
  }
}

// A landmark that recurs by a rule is listed for `years`, and any other in full.
fn Landmark.days(self, years: [Year], periods: [Period]) -> List<DayInYear> {
  match self {
    :once(day) => [DayInYear { day, year: days.date(day).year }]
    :yearly(month, day) => each_year(years, 1, (year, _) => days.day_of_month(year, month, day))
    :yearly_weekday(ordinal, weekday, month) =>
      each_year(years, 1, (year, _) => days.weekday_of_month(ordinal, weekday, year, month))
    :monthly(ordinal, weekday) => each_year(
      years,
      12,
      (year, index) => days.weekday_of_month(ordinal, weekday, year, index + 1),
    )
    :weekly(weekday) => each_year(years, 53, (year, index) => weekday_of_year(index, weekday, year))
    :easter => each_year(years, 1, (year, _) => days.easter(year))
    :first_day_of(name) => named(periods, name)
      .map(period => DayInYear { day: period.nights.first, year: period.year() })
    :last_day_of(name) =>
      named(periods, name).map(period => DayInYear { day: period.nights.last, year: period.year() })
  }
}

// Asks `find` for up to `times` days of each year.
fn each_year(years: [Year], times: Int, find: fn(Year, Int) -> Day?) -> List<DayInYear> {
  var found = List<DayInYear>()
  for year in years {
    for index in 0..times {
      if find(year, index) is some(day) { found.push(DayInYear { day, year }) }
    }
  }

  found
}

fn weekday_of_year(index: Int, weekday: Weekday, year: Year) -> Day? {
  day = days.on_or_after(days.first_of_month(year, 1), weekday) + 7 * index
  if day < days.first_of_month(year + 1, 1) { day } else { none }
}
