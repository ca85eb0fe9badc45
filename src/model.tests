// A slow, plain checker that shares no code with the program.
import ./draft_nights { Nights, Season, date }
import ./drafts { Calendar, Draft, Limit, Turn }
import ./model_nights { Stay }

// What a report has to say, as a line for each finding, child, and night or stretch.
pub fn facts(draft: Draft, names: [Str; 2]) -> Set<Text> {
  var found = Set<Text>()
  for child, name in drafts.children {
    nights = standing(draft, child)
    for at, says in nights {
      troubles = conflicts(says) + gaps(nights, at)
      for trouble in troubles {
        found.add("{trouble}, {name}, {date(draft.checked.first + at)}")
      }
    }

    for limit in draft.limits { found.extend(breaches(draft, child, nights, limit, names)) }
    for (trouble, day) in doubts(draft, child) { found.add("{trouble}, {name}, {date(day)}") }
  }

  found
}

// Where the child spends each night, in the words of `--nights`.
pub fn homes(draft: Draft, child: Int, names: [Str; 2]) -> List<Text> {
  standing(draft, child).map(says => {
    if says.is_empty() { return "GAP" }
    if is_with(says, says[0].parent) { return "with {names[says[0].parent]}, by {clauses([says])}" }
    "CONFLICT of {clauses([says])}"
  })
}

// The seasons that a calendar lists and no line of nights mentions, whichever child it's for.
pub fn unused_names(draft: Draft) -> List<Text> {
  written = draft.clauses.flat_map(clause => clause.phrases())
    + draft.limits.flat_map(limit => limit.except)
  var names = List<Text>()
  for each in draft.calendars.flat_map(calendar => calendar.breaks) {
    if not written.any(nights => seasons_in(nights).has(each.season)) {
      names.push_unique("\"{each.season.phrase()}\"")
    }
  }

  names
}

pub data Say { clause: Int, parent: Int }

fn calendars(draft: Draft, child: Int) -> List<Calendar> {
  draft.calendars.filter(calendar => calendar.only_child != 1 - child)
}

fn read(draft: Draft, child: Int, nights: Nights) -> model_nights.Reading {
  model_nights.read(nights, draft.checked, calendars(draft, child).flat_map(each => each.breaks))
}

pub fn stays(draft: Draft, child: Int, listed: [Nights]) -> List<Stay> {
  listed.flat_map(nights => read(draft, child, nights).stays)
}

pub fn is_turn(turn: Turn, stay: Stay) -> Bool {
  match turn {
    :always => true
    :odd_years => stay.year % 2 == 1
    :even_years => stay.year % 2 == 0
    :weeks(apart, from) => stay.dates.first >= from and (stay.dates.first - from) % (7 * apart) < 7
  }
}

// For each night checked, what the clauses say that no priority sets aside.
fn standing(draft: Draft, child: Int) -> List<List<Say>> {
  said(draft, child).map(says => not_set_aside(draft, says))
}

pub fn said(draft: Draft, child: Int) -> List<List<Say>> {
  var nights = List.filled(draft.checked.size(), List<Say>())
  for id, clause in draft.clauses {
    if clause.only_child == 1 - child { continue }
    if clause.pick is some(pick) {
      for choice in pick.picked {
        for day in choice.first..choice.first + choice.nights {
          if draft.checked.has(day) {
            nights[day - draft.checked.first].push_unique(Say { clause: id, parent: choice.parent })
          }
        }
      }

      continue
    }

    (only, except) = (stays(draft, child, clause.only), stays(draft, child, clause.except))
    for stay in stays(draft, child, clause.nights) {
      for day in stay.dates.first..=stay.dates.last {
        if not draft.checked.has(day) or except.any(other => other.dates.has(day)) { continue }
        if clause.only.size > 0 and not only.any(other => other.dates.has(day)) { continue }
        for (parent, turn) in clause.shares {
          if is_turn(turn, stay) {
            nights[day - draft.checked.first].push_unique(Say { clause: id, parent })
          }
        }
      }
    }
  }

  nights
}

pub fn not_set_aside(draft: Draft, says: [Say]) -> List<Say> {
  says.filter(
    say => says.all(
      rival => rival.parent == say.parent or not draft.priorities.has((rival.clause, say.clause))
    )
  )
}

// This leaves out the covered nights that a break could reach from beyond a calendar's edge.
fn doubts(draft: Draft, child: Int) -> List<(Text, Int)> {
  var found = List<(Text, Int)>(), needed = Set<Season>()
  for id, clause in draft.clauses {
    if clause.only_child == 1 - child { continue }
    for nights in clause.phrases() {
      needed.extend(seasons_in(nights))
      for day in read(draft, child, nights).unclear {
        found.push(("UNCLEAR END in \"{id}\"", max(day, draft.checked.first)))
      }
    }
  }

  for limit in draft.limits {
    if limit.only_child != 1 - child { needed.extend(limit.except.flat_map(seasons_in)) }
  }

  for season in needed {
    for day in draft.checked.first..=draft.checked.last {
      if not is_covered(draft, child, season, day) { found.push((no_calendar(season), day)) }
    }

    for day in skipped_days(draft, child, season) {
      found.push(("MISSING BREAK \"{season.phrase()}\"", day))
    }
  }

  found
}

// The days checked in a wait for the break that, with its shortest, comes to over 400 covered days.
fn skipped_days(draft: Draft, child: Int, season: Season) -> List<Int> {
  listed =
    calendars(draft, child).flat_map(each => each.breaks).filter(each => each.season == season)
  shortest = listed.map(each => each.dates.size()).min() else 0
  around = List.filled_by(draft.checked.size() + 800, at => {
    day = draft.checked.first - 400 + at
    (day, is_covered(draft, child, season, day) and not listed.any(each => each.dates.has(day)))
  })

  var found = List<Int>()
  for run in around.chunks_by(((_, is_waiting)) => is_waiting) {
    if run[0].1 and run.size + shortest > 400 { found.extend(run.map(((day, _)) => day)) }
  }

  found.filter(day => draft.checked.has(day))
}

pub fn seasons_in(nights: Nights) -> List<Season> {
  Season.all.filter(season => nights.phrase().contains(season.name))
}

pub fn no_calendar(season: Season) -> Text { "NO CALENDAR for \"{season.phrase()}\"" }

pub fn is_covered(draft: Draft, child: Int, season: Season, day: Int) -> Bool {
  draft.calendars.any(calendar => {
    calendar.only_child != 1 - child
      and calendar.covers.any(dates => dates.has(day))
      and calendar.breaks.any(each => each.season == season)
  })
}

fn pair(one: Say, another: Say, if_same: Str) -> Text {
  (low, high) = (min(one.clause, another.clause), max(one.clause, another.clause))
  if low == high { "{if_same} \"{low}\"" } else { "between \"{low}\" and \"{high}\"" }
}

pub fn conflicts(says: [Say]) -> List<Text> {
  says.flat_map(one => {
    says
      .filter(other => other.parent != one.parent)
      .map(other => "CONFLICT {pair(one, other, "within")}")
  })
}

fn gaps(nights: [List<Say>], at: Int) -> List<Text> {
  if nights[at].size > 0 { return [] }
  before = nights[..at].last_where(says => says.size > 0)
  after = nights[at..].first_where(says => says.size > 0)
  if before is some(left) and after is some(right) {
    return left.flat_map(one => right.map(other => "GAP {pair(one, other, "next to")}"))
  }

  side = (before else after) else return ["GAP throughout"]
  side.map(say => "GAP next to \"{say.clause}\"")
}

fn breaches(
  draft: Draft,
  child: Int,
  nights: [List<Say>],
  limit: Limit,
  names: [Str; 2],
) -> List<Text> {
  var found = List<Text>()
  if limit.only_child == 1 - child { return found }
  if not nights.any(says => is_with(says, 0) or is_with(says, 1)) { return found }
  exempt = exempt_stays(draft, child, limit)
  for parent, name in names {
    if limit.from == 1 - parent { continue }
    var end: Int = 0
    for stretch in nights.chunks_by(says => is_with(says, parent)) {
      start = end
      end += stretch.size
      days = List.filled_by(stretch.size, at => draft.checked.first + start + at)
      if days.all(day => exempt.any(stay => stay.dates.has(day))) { continue }

      is_home = is_with(stretch[0], parent)
      has_handovers =
        [start - 1, end].all(side => nights.get(side) is some(says) and is_with(says, 1 - parent))
      what = "{drafts.children[child]}, {date(days[0])} to {date(days[days.size - 1])}"
      length = stretch.size.with_noun("night")
      if limit.is_apart and not is_home and stretch.size > limit.nights {
        heading = "TOO LONG APART: more than {limit.nights.with_noun("night")}"
        least = longest_with(stretch, 1 - parent)
        range = if least == stretch.size { length } else { "{least.with_commas()} to {length}" }
        found.push("{heading}, Under {clauses(stretch)}:, {what}, {range} away from {name}")
      }

      if not limit.is_apart and is_home and has_handovers and stretch.size < limit.nights {
        heading = "CLOSE HANDOVERS: fewer than {limit.nights.with_noun("night")} between them"
        found.push(
          "{heading}, Under {clauses(nights[start - 1..end + 1])}:, {what}, {length} with {name}"
        )
      }
    }
  }

  found
}

pub fn exempt_stays(draft: Draft, child: Int, limit: Limit) -> List<Stay> {
  limit.except.flat_map(phrase => {
    reading = read(draft, child, phrase)
    reading.stays.filter(stay => not reading.unclear.has(stay.dates.first))
  })
}

fn longest_with(nights: [List<Say>], parent: Int) -> Int {
  var longest = 0, so_far = 0
  for says in nights {
    so_far = if is_with(says, parent) { so_far + 1 } else { 0 }
    longest = max(longest, so_far)
  }

  longest
}

fn clauses(nights: [List<Say>]) -> Text {
  var names = Set.of(nights.flat_map(says => says.map(say => "\"{say.clause}\""))).keys().sorted()
  last = names.pop() else return "no clause"
  if names.is_empty() { last } else { "{names.join(", ")} and {last}" }
}

pub fn is_with(says: [Say], parent: Int) -> Bool {
  says.size > 0 and says.all(say => say.parent == parent)
}
