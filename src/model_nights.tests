// A slow, plain reading of a phrase for nights, which shares no code with the program. Where the
// program works dates out, this walks the calendar and asks of each day whether it fits.
import time { Date }
import ./draft_nights { Break, Dates, Day, Landmark, Nights, date }

pub data Stay { dates: Dates, year: Int }

// The stays that have a night checked, and the first nights of those whose end is unclear.
pub data Reading { stays: List<Stay>, unclear: List<Int> = [] }

pub fn read(nights: Nights, checked: Dates, breaks: [Break]) -> Reading {
  var reading = match nights {
    :lasting(start, count) => Reading {
      stays: marks(start, checked, 3, breaks).map(mark => mark.stay_through(mark.day + count - 1)),
    }
    :between(start, end, is_until) => between(start, end, is_until, checked, breaks)
    :whole(season) | :half(season, _) => Reading {
      stays: breaks.filter(each => each.season == season).map(each => part(nights, each.dates)),
    }
  }

  reading.stays.retain(stay => meet(stay.dates, checked))
  reading
}

fn meet(one: Dates, other: Dates) -> Bool { one.has(other.first) or other.has(one.first) }

fn part(nights: Nights, whole: Dates) -> Stay {
  left_out = whole.size() / 2
  dates = match nights {
    :half(_, true) => Dates { ..whole, last: whole.last - left_out }
    :half(_, false) => Dates { ..whole, first: whole.first + left_out }
    else => whole
  }

  Stay { dates, year: date(whole.first).year }
}

fn between(start: Day, end: Day, is_until: Bool, checked: Dates, breaks: [Break]) -> Reading {
  // These are the years in which the program looks for the line's shortest stay.
  margin = if start.steps == 0 and end.steps == 0 { 2 } else { 3 }
  starts = marks(start, checked, margin, breaks)
  start_days = starts.map(mark => mark.day)
  ends = marks(end, checked, margin, breaks)
    .map(mark => Mark { ..mark, day: mark.day - if is_until { 1 } else { 0 } })
  last_nights = ends.map(mark => mark.day)
  spans_a_break = start.landmark is :first_of(_) and end.landmark is :last_of(_)
  var stays = List<Stay>(), with_own_end = List<Stay>(), unclear = List<Int>()
  for mark in starts {
    next = start_days.first_where(day => day > mark.day) else Int.max_value()
    last = last_nights.first_where(day => day >= mark.day)
    own = ends.first_where(
      each => each.source == mark.source and (spans_a_break or each.day >= mark.day)
    )?.day
    if own is some(own_day) and own_day >= mark.day {
      stays.push(mark.stay_through(own_day))
      with_own_end.push(mark.stay_through(own_day))
    } else if own is none and last is some(day) and (day < next or day - mark.day <= 182) {
      stays.push(mark.stay_through(day))
    } else if checked.has(mark.day) or (last is none and mark.day < checked.first < next) {
      unclear.push(mark.day)
    }
  }

  shortest = stays.map(stay => stay.dates.size()).min() else 0
  for stay in stays.filter(stay => meet(stay.dates, checked)) {
    size = stay.dates.size()
    days_back = if size > 182 { 35 } else if size > 21 { 7 } else { 0 }
    is_missed = not with_own_end.has(stay)
      and last_nights.any(day => stay.dates.first - days_back <= day < stay.dates.first)
    if size > shortest + 182 or (is_missed and not is_meant(start, end, is_until)) {
      unclear.push(stay.dates.first)
    }
  }

  Reading { stays, unclear }
}

fn is_meant(start: Day, end: Day, is_until: Bool) -> Bool {
  from = if start.landmark is :on(day) {
    Landmark.yearly(date(day).month, date(day).day)
  } else {
    start.landmark
  }

  start.steps == 0 and end.steps == 0 and match (from, end.landmark) {
    (:counted(1, _, none), :counted(4 | 6, _, none)) => true
    (:yearly(month, day), :yearly(end_month, end_day)) =>
      month != end_month or (not is_until and end_day + 1 == day)
    else => false
  }
}

// What a day was counted from.
type Source = school(Break) | day(Landmark, Int)

data Mark { day: Int, year: Int, source: Source }

fn Mark.stay_through(self, last: Int) -> Stay {
  Stay { dates: Dates { first: @day, last }, year: @year }
}

// The days that a phrase names, in order, from `margin` years before `checked` to as many after.
fn marks(named: Day, checked: Dates, margin: Int, breaks: [Break]) -> List<Mark> {
  first = Date { year: date(checked.first).year - margin, month: 1, day: 1 }.day_number()
  last = Date { year: date(checked.last).year + margin, month: 12, day: 31 }.day_number()
  var found = List<Mark>()
  for day in first..=last {
    for source in sources_on(named.landmark, day, breaks) {
      year = date(if source is :school(each) { each.dates.first } else { day }).year
      found.push(Mark { day: walk(day, named.steps, named.weekday), year, source })
    }
  }

  found
}

fn walk(from: Int, steps: Int, weekday: Int?) -> Int {
  var day = from, left = steps.abs()
  while left > 0 {
    day += steps.sign()
    if weekday is none or weekday == Int(date(day).weekday()) { left -= 1 }
  }

  day
}

// What puts the landmark on this day, if anything does.
fn sources_on(landmark: Landmark, day: Int, breaks: [Break]) -> List<Source> {
  today = date(day)
  is_on = match landmark {
    :on(once) => day == once
    :yearly(month, number) => today.month == month and today.day == number
    :counted(place, weekday, month) => today.weekday() == weekday
      and (month is none or month == Int(today.month))
      and if place == 6 { date(day + 7).month != today.month } else { (today.day + 6) / 7 == place }
    :weekly(weekday) => today.weekday() == weekday
    :easter => 31 * today.month + today.day - 1 == easter_code(today.year)
    :first_of(season) => return breaks
      .filter(each => each.season == season and each.dates.first == day)
      .map(each => Source.school(each))
    :last_of(season) => return breaks
      .filter(each => each.season == season and each.dates.last == day)
      .map(each => Source.school(each))
  }

  if is_on { [:day(landmark, day)] } else { [] }
}

// Meeus's algorithm, with his letters. The result is 31 times the month, plus the day, less 1.
fn easter_code(year: Int) -> Int {
  (a, b, c) = (year % 19, year / 100, year % 100)
  h = (19 * a + b - b / 4 - (b - (b + 8) / 25 + 1) / 3 + 15) % 30
  l = (32 + 2 * (b % 4) + 2 * (c / 4) - h - c % 4) % 7
  h + l - 7 * ((a + 11 * h + 22 * l) / 451) + 114
}
