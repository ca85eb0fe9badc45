// Refuses the ends of stays that the parents could mean in two ways, or that would lose nights.
part of phrases

fn check_end(start: WrittenDay, end: End, periods: PeriodsByName) {
  check_each_start_has_an_end(start.rule, end.day)
  weekday = end.day.weekday_alone() else return
  if end.word == :through { check_not_same_weekday(start.rule, weekday) }
  check_no_break_is_cut_short(start, end, weekday, periods)
}

// Refuses an end that can't be matched with each start, since the stay would take another's.
fn check_each_start_has_an_end(start: DayRule, end: DayRule) {
  if end.landmark is :yearly(2, 29) | :yearly_weekday(:fifth, _, _) | :monthly(:fifth, _) {
    fail BadPhrase { message: "the nights can't end on a day that doesn't always come" }
  }

  if times_a_year(end.landmark) < times_a_year(start.landmark) {
    fail BadPhrase {
      message: "the nights start more often than they end: to keep them to some dates, use \"only:\"",
    }
  }

  if not is_week_clear(start, end) {
    fail BadPhrase {
      message: "it's unclear which week the nights end in: count them, as in \"for 10 nights\"",
    }
  }
}

fn times_a_year(landmark: Landmark) -> Int {
  match landmark {
    :once(_) => 0
    :yearly(_, _) | :yearly_weekday(_, _, _) | :easter | :first_day_of(_) | :last_day_of(_) => 1
    :monthly(_, _) => 12
    :weekly(_) => 52
  }
}

// Every Monday is "1 week after Monday", unless that's counted from the stay's own Monday.
fn is_week_clear(start: DayRule, end: DayRule) -> Bool {
  end_move = end.weekly_move() else return true
  end_move.abs() < 7
    or (start.landmark == end.landmark and start.weekly_move() is some(move) and move < end_move)
}

// "Every Friday through Friday" would be one night, where a week is likelier to be meant.
fn check_not_same_weekday(start: DayRule, weekday: Weekday) {
  if start.fixed_weekday() == weekday {
    day = weekday.title
    fail BadPhrase {
      message: "these nights start on a {day}, so \"through {day}\" is just that night: for a week "
        + "write \"until {day}\", or \"for 8 nights\" to include the next {day}",
    }
  }
}

// "Spring break until Monday" may mean the Monday in the break or the one after it, and so may
// "Friday before spring break until Monday". `weekday` is the end's.
fn check_no_break_is_cut_short(
  start: WrittenDay,
  end: End,
  weekday: Weekday,
  periods: PeriodsByName,
) {
  :first_day_of(name) = start.rule.landmark else return
  if not start.is_from_name_alone { return }

  for period in periods[name] {
    last_night = last_night_from(start.rule.shift.apply(period.nights.first), end, weekday)
    if period.nights.size() > 1 and last_night < period.nights.last {
      fail cuts_short(period, last_night, start, "{end.word.name} {weekday.title}")
    }
  }
}

// The last night of a stay that ends on the first such weekday to leave it a night.
fn last_night_from(first_night: Day, end: End, weekday: Weekday) -> Day {
  soonest = end.last_night(days.on_or_after(first_night, weekday))
  if soonest < first_night { soonest + 7 } else { soonest }
}

// Offers both readings, in the words that the start was written in.
fn cuts_short(period: Period, last_night: Day, start: WrittenDay, end_phrase: Str) -> BadPhrase {
  place = if last_night < period.nights.first { "before" } else { "partway through" }
  back = start.shift_words.map(word => "{Weekday.from_name(word)?.title else word} ").join("")
  phrase = "{period.name} {end_phrase}"
  BadPhrase {
    message: "these nights would end {place} the break that begins on "
      + "{days.date(period.nights.first)}: write \"{back}first day of {phrase}\" if that's meant, "
      + "or else \"{back}{phrase} after {period.name}\"",
  }
}
