// Finds the nights that could be changed by a break on dates that no calendar covers. Such a break
// reaches into the covered dates if a stay starts before it, or runs on after it.
part of spans

// A run of dates in which a break of this name may lie, though no calendar lists one there.
pub data UnknownRun { name: Text, dates: Stretch }

// The days on which a start or a last night could fall, because of one run of unknown dates.
data Possible { unknown: UnknownRun, days: Stretch }

// Returns the nights that depend on a break of this name that `periods` doesn't list.
pub fn Span.uncertain_nights(
  self,
  name: Str,
  checked: Stretch,
  periods: [Period],
  unknown: [UnknownRun],
) -> List<Stretch> {
  if not @period_names().has(name) { return [] }
  (start, end) = match self {
    :period(_, part) => return part.possible_nights(name, periods, unknown)
    :lasting(start, nights) => return start.possible_days(periods, unknown)
      .filter(first => first.unknown.name == name)
      .map(first => Stretch { first: first.days.first, last: first.days.last + nights - 1 })
    :between(start, end) => (start, end)
  }

  marks = Marks(start, end, checked, periods)
  ends = end.possible_last_nights(periods, unknown)
  var uncertain = List<Stretch>()
  for first in start.possible_days(periods, unknown) {
    if first.unknown.name != name { continue }
    own_end = ends.first_where(last => is_own_break(start, first, end.day, last))?.days.last
    last = own_end else marks.furthest_reach(first.days.last, ends)
    uncertain.push(Stretch { first: first.days.first, last: max(first.days.last, last) })
  }

  for last in ends {
    if last.unknown.name != name { continue }
    uncertain.append(marks.starts.filter_map(first => marks.changed_by_end(first, last.days)))
  }

  uncertain
}

// How short an unlisted break may be. Without this, a summer break could begin on August 31.
fn fewest_nights(name: Str, periods: [Period]) -> Int {
  shortest = named(periods, name).map(period => period.nights.size()).min() else 1
  max(shortest - five_weeks, 1)
}

// The runs in which a break of this name and length would fit.
fn with_room(unknown: [UnknownRun], name: Str, nights: Int) -> List<UnknownRun> {
  unknown.filter(run => run.name == name and run.dates.size() >= nights)
}

// The nights that this part could have, of the breaks that would fit in the unknown dates.
fn Part.possible_nights(
  self,
  name: Str,
  periods: [Period],
  unknown: [UnknownRun],
) -> List<Stretch> {
  days_to_last = fewest_nights(name, periods) - 1
  with_room(unknown, name, days_to_last + 1).map(run => {
    earliest = Stretch { ..run.dates, last: run.dates.first + days_to_last }
    latest = Stretch { ..run.dates, first: run.dates.last - days_to_last }
    Stretch { first: @of(earliest).first, last: @of(latest).last }
  })
}

// The rule's days, for the breaks that would fit in the unknown dates.
fn DayRule.possible_days(self, periods: [Period], unknown: [UnknownRun]) -> List<Possible> {
  (:first_day_of(name) | :last_day_of(name)) = @landmark else return []
  days_to_last = fewest_nights(name, periods) - 1
  with_room(unknown, name, days_to_last + 1).map(run => {
    earliest = run.dates.first + if @landmark is :last_day_of(_) { days_to_last } else { 0 }
    latest = earliest + run.dates.size() - 1 - days_to_last
    Possible {
      unknown: run,
      days: Stretch { first: @shift.apply(earliest), last: @shift.apply(latest) },
    }
  })
}

fn End.possible_last_nights(self, periods: [Period], unknown: [UnknownRun]) -> List<Possible> {
  @day.possible_days(periods, unknown).map(each => Possible {
    ..each,
    days: Stretch { first: @last_night(each.days.first), last: @last_night(each.days.last) },
  })
}

// Whether a stay ends by the same break that it starts from, and not by the next one.
fn is_own_break(start: DayRule, first: Possible, end: DayRule, last: Possible) -> Bool {
  if first.unknown != last.unknown { return false }
  if start.landmark == end.landmark { return first.days.last <= last.days.last }
  start.landmark is :first_day_of(_)
}

// The last night that a stay could reach if it starts by `latest_start`.
fn Marks.furthest_reach(self, latest_start: Day, ends: [Possible]) -> Day {
  limit = @most_nights().map(nights => latest_start + nights - 1) else Int.max_value()
  if @last_night_from(latest_start) is some(last) and last <= limit { return last }
  ends.filter(last => last.days.first <= limit).map(last => min(last.days.last, limit)).max()
    else latest_start
}

// A yearly stay is taken to be about as long as the others, or a winter break in August would run
// "until December 26". Stays that come more often, such as terms, say nothing of each other.
fn Marks.most_nights(self) -> Int? {
  if not (are_yearly(@starts.map(first => first.day)) and are_yearly(@last_nights)) { return none }
  (try @starts.filter_map(first => @stay_from(first)?.nights.size()).max()) + five_weeks
}

// The same day may be in two calendars.
fn are_yearly(in_order: [Day]) -> Bool {
  for at in 1..in_order.size {
    if 0 < in_order[at] - in_order[at - 1] <= half_a_year { return false }
  }

  true
}

// The nights that a stay would lose, or gain, if it had a last night among these days.
fn Marks.changed_by_end(self, first: Start, last_nights: Stretch) -> Stretch? {
  if first.own_last_night is not none { return none }
  listed = @last_night_from(first.day) else Int.max_value()
  sooner = try last_nights.overlap(Stretch { first: first.day, last: listed })
  if sooner.first == listed { return none }
  if @stay_from(first) is not none { return Stretch { first: sooner.first + 1, last: listed } }
  if not is_near_enough(first.day, sooner.first, @start_after(first.day)) { return none }
  Stretch { first: first.day, last: sooner.last }
}
