// A slow, plain account of picks, which shares no code with the program.
import time { Date }
import ./draft_nights { Dates, date }
import ./drafts { Choice, Clause, Draft, Limit }
import ./model { Say }
import ./model_nights { Stay }

// `stays` has the whole picks.
pub data Open { clause: Int, year: Int, parent: Int, stays: List<Dates> }

pub fn open_years(draft: Draft) -> List<Open> {
  var found = List<Open>()
  for id, clause in draft.clauses {
    pick = clause.pick else continue
    all_choices = choices(draft, clause)
    covered = children_of(clause).flat_map(child => otherwise_covered(draft, clause, child))
    for year, nights in covered.sorted_by(night => night.year).group_by(night => night.year) {
      if pick.picked.any(choice => choice.year == year) { continue }
      stays = all_choices
        .filter(choice => choice.year == year and choice.nights == pick.nights)
        .map(choice => choice.dates())
      found.push(Open { clause: id, year, parent: nights[0].parent, stays })
    }
  }

  found
}

// A line for each pair, child and night that some choice of stays, whole or shorter, would put in
// conflict.
pub fn possible_conflicts(draft: Draft, open: [Open]) -> Set<Text> {
  offered = open.map(each => {
    Set.of(
      choices_for(draft, each.clause, each.year)
        .flat_map(choice => List.filled_by(choice.nights, at => choice.first + at))
    )
  })

  var found = Set<Text>()
  for child, name in drafts.children {
    for at, says in model.said(draft, child) {
      day = draft.checked.first + at
      var ways = [says].map(each => copy each)
      for place, each in open {
        if draft.clauses[each.clause].only_child != 1 - child and offered[place].has(day) {
          ways.append(ways.map(way => way + [Say { clause: each.clause, parent: each.parent }]))
        }
      }

      conflicts = ways.map(way => model.conflicts(model.not_set_aside(draft, way)))
      for conflict in conflicts.flat_map(each => each) {
        if not conflicts[0].has(conflict) { found.add("POSSIBLE {conflict}, {name}, {date(day)}") }
      }
    }
  }

  found
}

// What recording a pick alone would do. `risks` has the places of the limits that it newly breaks.
pub data Verdict { first: Int, risks: Set<Int>, is_clear: Bool }

// `no_calendar` has each child and day that the report lists under NO CALENDAR.
pub fn verdicts(draft: Draft, open: Open, no_calendar: Set<(Int, Int)>) -> List<Verdict> {
  var found = open.stays.map(stay => Verdict {
    first: stay.first,
    risks: Set(),
    is_clear: draft.checked.has(stay.first) and draft.checked.has(stay.last),
  })

  for child in children_of(draft.clauses[open.clause]) {
    said = model.said(draft, child)
    before = said.map(says => home(draft, says))
    exempt = draft.limits.map(limit => model.exempt_stays(draft, child, limit))
    known = List.filled_by(exempt.size, id => breaches(draft, draft.limits[id], exempt[id], before))
    for at, stay in open.stays {
      var after = copy before
      for day in max(stay.first, draft.checked.first)..min(stay.last, draft.checked.last) + 1 {
        night = day - draft.checked.first
        after[night] = home(draft, said[night] + [Say { clause: open.clause, parent: open.parent }])
        if after[night] != open.parent or no_calendar.has((child, day)) {
          found[at].is_clear = false
        }
      }

      for id, limit in draft.limits {
        if limit.only_child == 1 - child { continue }
        if not known[id].has_all(breaches(draft, limit, exempt[id], after)) {
          found[at].risks.add(id)
          found[at].is_clear = false
        }
      }
    }
  }

  found
}

// The parent who has a night, if it's settled.
fn home(draft: Draft, says: [Say]) -> Int? {
  standing = model.not_set_aside(draft, says)
  [0, 1].first_where(parent => model.is_with(standing, parent))
}

// The parent, the first night and the length of each stretch that breaks the limit.
fn breaches(draft: Draft, limit: Limit, exempt: [Stay], homes: [Int?]) -> Set<(Int, Int, Int)> {
  var found = Set<(Int, Int, Int)>()
  if homes.all(each => each is none) { return found }
  for parent in 0..2 {
    if limit.from == 1 - parent { continue }
    var end: Int = 0
    for stretch in homes.chunks_by(each => each == parent) {
      start = end
      end += stretch.size
      is_broken = if limit.is_apart {
        stretch[0] != parent and stretch.size > limit.nights
      } else {
        stretch[0] == parent
          and stretch.size < limit.nights
          and [start - 1, end].all(side => 0 <= side < homes.size and homes[side] == 1 - parent)
      }

      if not is_broken { continue }
      days = List.filled_by(stretch.size, at => draft.checked.first + start + at)
      if not days.all(day => exempt.any(stay => stay.dates.has(day))) {
        found.add((parent, start, stretch.size))
      }
    }
  }

  found
}

// The findings of no room and of risky picks, in order, each as its lines and its dates.
pub fn findings(draft: Draft, tried: [(Open, List<Verdict>)]) -> List<(Text, List<Int>)> {
  var no_room = List<(Text, List<Int>)>(), risky = List<(Text, List<Int>)>()
  for id, clause in draft.clauses {
    pick = clause.pick else continue
    own = tried.filter(each => each.0.clause == id)
    years = own
      .filter(
        each => not each.1.any(verdict => verdict.risks.is_empty() or not pick.is_within_limits)
      )
      .map(each => each.0.year)
    if not years.is_empty() {
      stay = "A stay of {pick.nights.with_noun("night")}"
      var lines = "NO ROOM TO PICK in \"{id}\"\n  {stay} can't be picked in {in_words(years)}."
      unsure = years.filter(year => lacks_a_date(draft, clause, year))
      if not unsure.is_empty() {
        lines.add("\n  The calendars don't cover all of {in_words(unsure)}, so there may be room.")
      }

      no_room.push((lines, []))
    }

    for place, limit in draft.limits {
      days =
        own.flat_map(each => each.1).filter(each => each.risks.has(place)).map(each => each.first)
      if pick.is_within_limits or days.is_empty() { continue }
      count = limit.nights.with_noun("night")
      rule = if limit.is_apart {
        "at most {count} apart"
      } else {
        "at least {count} between handovers"
      }

      risky.push(
        ("RISKY PICK in \"{id}\"\n  Picks from these first nights break \"{rule}\":", days.sorted())
      )
    }
  }

  no_room + risky
}

fn in_words(years: [Int]) -> Text {
  var words = years.map(year => "{year}")
  last = words.pop() else panic("there's a year")
  if words.is_empty() { last } else { "{words.join(", ")} and {last}" }
}

fn lacks_a_date(draft: Draft, clause: Clause, year: Int) -> Bool {
  seasons = clause.phrases().flat_map(model.seasons_in)
  Date { year, month: 1, day: 1 }.through(Date { year, month: 12, day: 31 }).any(day => {
    children_of(clause).any(child => {
      seasons.any(season => not model.is_covered(draft, child, season, day.day_number()))
    })
  })
}

// Every stay that can be recorded, whole or shorter, from some years before the dates checked to
// some years after, in order of date.
pub fn choices(draft: Draft, clause: Clause) -> List<Choice> {
  pick = clause.pick else return []
  wide = Draft {
    ..draft,
    checked: Dates { first: draft.checked.first - 1200, last: draft.checked.last + 1200 },
  }

  children = children_of(clause)
  covered = children.map(child => Set.of(otherwise_covered(wide, clause, child)))
  starts = children.map(child => days_in(wide, child, pick.starting))
  var found = List<Choice>(), seen = Set<(Int, Int)>()
  for night in covered[0].keys().sorted_by(night => (night.first, night.year)) {
    if pick.starting.size > 0 and not starts.all(own => own.has(night.first)) { continue }
    for nights in 1..=pick.nights {
      last = Choice { ..night, first: night.first + nights - 1 }
      if not covered.all(own => own.has(last)) { break }

      // A stay that fits two years is the earlier's.
      if seen.add((night.first, nights)) { found.push(Choice { ..night, nights }) }
    }
  }

  found
}

pub fn choices_for(draft: Draft, clause: Int, year: Int) -> List<Choice> {
  choices(draft, draft.clauses[clause]).filter(choice => choice.year == year)
}

fn children_of(clause: Clause) -> List<Int> {
  if clause.only_child is some(child) { [child] } else { [0, 1] }
}

// Each night checked that the clause would give the child if it had no pick, as a pick of one
// night.
fn otherwise_covered(draft: Draft, clause: Clause, child: Int) -> List<Choice> {
  (only, except) = (days_in(draft, child, clause.only), days_in(draft, child, clause.except))
  var found = List<Choice>()
  for stay in model.stays(draft, child, clause.nights) {
    for day in stay.dates.first..=stay.dates.last {
      if not draft.checked.has(day) or except.has(day) { continue }
      if clause.only.size > 0 and not only.has(day) { continue }
      for (parent, turn) in clause.shares {
        if model.is_turn(turn, stay) {
          found.push(Choice { year: stay.year, parent, first: day, nights: 1 })
        }
      }
    }
  }

  found
}

fn days_in(draft: Draft, child: Int, listed: [draft_nights.Nights]) -> Set<Int> {
  Set.of(
    model.stays(draft, child, listed)
      .flat_map(stay => List.filled_by(stay.dates.size(), at => stay.dates.first + at))
  )
}
