// A slow, plain checker that shares no code with the program. Where the program unrolls clauses
// forward, this looks back from each night for a start that reaches it.
import time { Date }
import ./drafts { Draft, Nights, Turn }

// What a report has to say, as a line for each finding, child and night.
pub fn facts(draft: Draft, names: [Str; 2]) -> Set<Text> {
  var found = Set<Text>()
  dates = drafts.checked()
  for child, name in drafts.children {
    nights = dates.map(date => standing(draft, child, date))
    for at, date in dates {
      troubles = conflicts(nights[at]) + gaps(nights, at) + breaches(draft, nights, at, names)
      for trouble in troubles { found.add("{trouble}, {name}, {date}") }
    }
  }

  found
}

data Say { clause: Int, parent: Int }

// How many nights start on this date.
fn length_from(nights: Nights, child: Int, start: Date) -> Int {
  match nights {
    :weekdays if start.weekday() == 1 => 4
    :weekends if start.weekday() == 5 => 3
    :long_weeks if start.weekday() == 3 => 8
    :monthly if start.weekday() == 6 and 8 <= start.day <= 14 => 2
    :thanksgiving if start.weekday() == 4 and start.month == 11 and 22 <= start.day <= 28 => 4
    :new_year if start.month == 12 and start.day == 30 => 4
    :winter | :late_winter if start == drafts.winter_break(child)[0] =>
      drafts.winter_break(child).size
    else => 0
  }
}

fn starts_reaching(night: Date, nights: Nights, child: Int) -> List<Date> {
  (night.plus_days(-20) else panic("in range")).through(night).filter(start => {
    elapsed = time.days_between(start, night)
    length = length_from(nights, child, start)
    elapsed < length and (nights != :late_winter or elapsed >= length / 2)
  })
}

fn is_turn(turn: Turn, start: Date) -> Bool {
  elapsed = time.days_between(drafts.date("2027-11-01"), start)
  match turn {
    :always => true
    :odd_years => start.year == 2027
    :even_years => start.year == 2028
    :week_one => elapsed >= 0 and elapsed % 14 < 7
    :week_two => elapsed % 14 >= 7
  }
}

fn standing(draft: Draft, child: Int, night: Date) -> List<Say> {
  var says = List<Say>()
  for id, clause in draft.clauses {
    if clause.only_child == 1 - child { continue }
    if clause.except is some(nights) and starts_reaching(night, nights, child).size > 0 { continue }
    for start in starts_reaching(night, clause.nights, child) {
      for (parent, turn) in clause.shares {
        if is_turn(turn, start) { says.push(Say { clause: id, parent }) }
      }
    }
  }

  says.filter(
    say => says.all(
      rival => rival.parent == say.parent or not draft.priorities.has((rival.clause, say.clause))
    )
  )
}

fn pair(one: Say, another: Say, if_same: Str) -> Text {
  (low, high) = (min(one.clause, another.clause), max(one.clause, another.clause))
  if low == high { "{if_same} \"{low}\"" } else { "between \"{low}\" and \"{high}\"" }
}

fn conflicts(says: [Say]) -> List<Text> {
  says.flat_map(one => {
    says
      .filter(other => other.parent != one.parent)
      .map(other => "CONFLICT {pair(one, other, "within")}")
  })
}

fn gaps(nights: [List<Say>], at: Int) -> List<Text> {
  if nights[at].size > 0 { return [] }
  before = nights[..at].last_where(says => says.size > 0)
  after = nights[at..].first_where(says => says.size > 0)
  if before is some(left) and after is some(right) {
    return left.flat_map(one => right.map(other => "GAP {pair(one, other, "next to")}"))
  }

  side = (before else after) else return ["GAP throughout"]
  side.map(say => "GAP next to \"{say.clause}\"")
}

fn breaches(draft: Draft, nights: [List<Say>], at: Int, names: [Str; 2]) -> List<Text> {
  var found = List<Text>()
  if not nights.any(says => is_with(says, 0) or is_with(says, 1)) { return found }
  for parent, name in names {
    is_home = is_with(nights[at], parent)
    var before: Int = at, after: Int = at
    while before >= 0 and is_with(nights[before], parent) == is_home { before -= 1 }
    while after < nights.size and is_with(nights[after], parent) == is_home { after += 1 }

    length = after - before - 1
    has_handovers =
      [before, after].all(side => nights.get(side) is some(says) and is_with(says, 1 - parent))
    if not is_home and length > draft.most_apart { found.push("from {name}") }
    if is_home and has_handovers and length < draft.least_stay { found.push("with {name}") }
  }

  found
}

fn is_with(says: [Say], parent: Int) -> Bool {
  says.size > 0 and says.all(say => say.parent == parent)
}
