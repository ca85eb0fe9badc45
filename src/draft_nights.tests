// Random phrases for nights, and random school breaks, as data that the model can read and as text
// that the program can. Days are day numbers, and weekdays run from 1 for Monday to 7.
import random
import time { Date }

pub data Dates { first: Int, last: Int }

pub fn Dates.has(self, day: Int) -> Bool { @first <= day <= @last }

pub fn Dates.size(self) -> Int { @last - @first + 1 }

pub fn Dates.phrase(self) -> Text { "{date(@first)} through {date(@last)}" }

pub fn date(day: Int) -> Date { Date.from_day_number(day) }

// `usual_start` is counted from January 1.
pub table Season | usual_start: Int | usual_nights: Int {
  spring         | 85               | 9
  summer         | 162              | 75
  winter         | 355              | 12
}

pub fn Season.phrase(self) -> Text { "{@name} break" }

pub data Break { season: Season, dates: Dates }

// A `place` of 6 means the last, and no `month` means every month.
pub type Landmark =
  | on(Int)
  | yearly(month: Int, day: Int)
  | counted(place: Int, weekday: Int, month: Int?)
  | weekly(Int)
  | easter
  | first_of(Season)
  | last_of(Season)

// Moved by `steps` days, or if there's a `weekday`, by that many of those.
pub data Day { landmark: Landmark, steps: Int = 0, weekday: Int? = none }

pub type Nights =
  | lasting(Day, Int)
  | between(start: Day, end: Day, is_until: Bool)
  | whole(Season)
  | half(Season, is_first: Bool)

pub const weekdays: [Str; 7] = [
  "Monday", "Tuesday", "Wednesday", "Thursday", "Friday", "Saturday", "Sunday",
]

const places: [Str; 6] = ["first", "second", "third", "fourth", "fifth", "last"]

fn Landmark.phrase(self) -> Text {
  match self {
    :on(day) => "{date(day)}"
    :yearly(month, day) => "{time.month_names[month - 1]} {day}"
    :counted(place, weekday, month) => {
      which: Str = if month is some(number) { time.month_names[number - 1] } else { "every month" }
      "{places[place - 1]} {weekdays[weekday - 1]} of {which}"
    }
    :weekly(weekday) => "every {weekdays[weekday - 1]}"
    :easter => "Easter"
    :first_of(season) => "first day of {season.phrase()}"
    :last_of(season) => "last day of {season.phrase()}"
  }
}

// A stay from before a break's name alone may be refused if it runs to a weekday.
fn Day.phrase(self, runs_to_weekday: Bool = false) -> Text {
  if @steps == 0 { return @landmark.phrase() }
  count = @steps.abs()
  distance = match @weekday {
    some(weekday) => "{places[count - 1]} {weekdays[weekday - 1]}"
    none if count % 7 == 0 => (count / 7).with_noun("week")
    none => count.with_noun("day")
  }

  match @landmark {
    :first_of(season) if @steps < 0 and not runs_to_weekday => "{distance} before {season.phrase()}"
    :last_of(season) if @steps > 0 => "{distance} after {season.phrase()}"
    else => "{distance} {if @steps < 0 { "before" } else { "after" }} {@landmark.phrase()}"
  }
}

pub fn Nights.phrase(self) -> Text {
  match self {
    :lasting(start, 1) => start.phrase()
    :lasting(start, count) => "{start.phrase()} for {count} nights"
    :between(start, end, is_until) => {
      from = start.phrase(runs_to_weekday: end.landmark is :weekly(_) and end.steps == 0)
      "{from} {if is_until { "until" } else { "through" }} {end.phrase()}"
    }
    :whole(season) => season.phrase()
    :half(season, is_first) =>
      "{if is_first { "first" } else { "second" }} half of {season.phrase()}"
  }
}

// Up to three years, which may be on either side of 1970, or of 2100 with its missing leap day.
pub fn checked(edit rng: random.Rng) -> Dates {
  first = rng.between(-2000, 50_000)
  Dates { first, last: first + rng.below(if rng.chance(0.2) { 1100 } else { 400 }) }
}

// Each season's break in every year from the one before `around` to the one after it.
pub fn breaks(edit rng: random.Rng, around: Dates) -> List<Break> {
  var found = List<Break>()
  for year in date(around.first).year - 1..=date(around.last).year + 1 {
    for season in Season.all {
      first = Date { year, month: 1, day: 1 }.day_number() + season.usual_start + rng.between(-8, 8)
      last = first + season.usual_nights + rng.between(-9, 5)
      found.push(Break { season, dates: Dates { first, last } })
    }
  }

  found
}

pub fn weekly(edit rng: random.Rng) -> Nights {
  start = moved(edit rng, :weekly(rng.between(1, 7)))
  if rng.chance(0.4) { return :lasting(start, rng.between(1, 9)) }
  end = Day { landmark: :weekly(rng.between(1, 7)) }
  :between(start, end, rng.chance(0.5) or is_same_weekday(start, end))
}

pub fn any_kind(edit rng: random.Rng, around: Dates) -> Nights {
  season = Season.all[rng.below(3)]
  start = moved(edit rng, landmark(edit rng, around, season))
  match rng.below(8) {
    0 => :whole(season)
    1 => :half(season, rng.chance(0.5))
    2 | 3 => :lasting(start, rng.between(1, if rng.chance(0.1) { 300 } else { 15 }))
    else => loop {
      // An end that's near its start is the likeliest to be misread.
      other = if rng.chance(0.7) { season } else { Season.all[rng.below(3)] }
      from = if rng.chance(0.15) { start.landmark } else { landmark(edit rng, around, other) }
      end = moved(edit rng, from)
      if can_end(start, end) {
        return :between(start, end, rng.chance(0.5) or is_same_weekday(start, end))
      }
    }
  }
}

// The program refuses the others.
fn can_end(start: Day, end: Day) -> Bool {
  if end.landmark is :weekly(weekday) {
    steps_in_a_week = if end.weekday is none { 7 } else if end.weekday == weekday { 1 } else { 2 }
    return end.steps.abs() < steps_in_a_week
      or (start.landmark == end.landmark and start.steps <= 0 < end.steps)
  }

  end.landmark is not :yearly(2, 29) | :counted(5, _, _)
    and rarity(end.landmark) <= rarity(start.landmark)
}

// Whether the end is just the weekday that the start is always on. The program refuses "through"
// it.
fn is_same_weekday(start: Day, end: Day) -> Bool {
  :weekly(wanted) = end.landmark else return false
  if end.steps != 0 { return false }
  if start.weekday is some(weekday) { return weekday == wanted }
  from: Int = match start.landmark {
    :on(day) => date(day).weekday()
    :counted(_, weekday, _) | :weekly(weekday) => weekday
    :easter => 7
    else => return false
  }

  (from + start.steps - wanted) % 7 == 0
}

table rarity(landmark: Landmark) -> Int {
  :weekly(_)           => 0
  :counted(_, _, none) => 1
  :on(_)               => 3
  else                 => 2
}

pub fn landmark(edit rng: random.Rng, around: Dates, season: Season) -> Landmark {
  near = date(season.usual_start + rng.between(-25, 25))
  match rng.below(10) {
    0 => :on(rng.between(around.first - 60, around.last + 60))
    1 | 2 => if rng.chance(0.1) { :yearly(2, 29) } else { :yearly(near.month, near.day) }
    3 => :counted(rng.between(1, 6), rng.between(1, 7), Int(near.month))
    4 => :counted(rng.between(1, 6), rng.between(1, 7), none)
    5 => :weekly(rng.between(1, 7))
    6 => :easter
    7 | 8 => :first_of(season)
    else => :last_of(season)
  }
}

pub fn moved(edit rng: random.Rng, landmark: Landmark) -> Day {
  sign = if rng.chance(0.5) { 1 } else { -1 }
  match rng.below(5) {
    0 => Day { landmark, steps: sign * rng.between(1, 21) }
    1 => Day { landmark, steps: sign * rng.between(1, 3), weekday: rng.between(1, 7) }
    else => Day { landmark }
  }
}
