// A slow, plain account of picks, which shares no code with the program.
import ./draft_nights { Dates, date }
import ./drafts { Choice, Clause, Draft }
import ./model { Say }

pub data Open { clause: Int, year: Int, parent: Int, stays: List<Dates> }

pub fn open_years(draft: Draft) -> List<Open> {
  var found = List<Open>()
  for id, clause in draft.clauses {
    pick = clause.pick else continue
    all_choices = choices(draft, clause)
    covered = children_of(clause).flat_map(child => otherwise_covered(draft, clause, child))
    for year, nights in covered.sorted_by(night => night.year).group_by(night => night.year) {
      if pick.picked.any(choice => choice.year == year) { continue }
      stays = all_choices
        .filter(choice => choice.year == year)
        .map(choice => Dates { first: choice.first, last: choice.first + pick.nights - 1 })
      found.push(Open { clause: id, year, parent: nights[0].parent, stays })
    }
  }

  found
}

// A line for each pair, child and night that some choice of picks would put in conflict.
pub fn possible_conflicts(draft: Draft, open: [Open]) -> Set<Text> {
  var found = Set<Text>()
  for child, name in drafts.children {
    for at, says in model.said(draft, child) {
      day = draft.checked.first + at
      var ways = [says].map(each => copy each)
      for each in open {
        if draft.clauses[each.clause].only_child != 1 - child
            and each.stays.any(stay => stay.has(day)) {
          ways.append(ways.map(way => way + [Say { clause: each.clause, parent: each.parent }]))
        }
      }

      conflicts = ways.map(way => model.conflicts(model.not_set_aside(draft, way)))
      for conflict in conflicts.flat_map(each => each) {
        if not conflicts[0].has(conflict) { found.add("POSSIBLE {conflict}, {name}, {date(day)}") }
      }
    }
  }

  found
}

// Every pick from some years before the dates checked to some years after, in order of date.
pub fn choices(draft: Draft, clause: Clause) -> List<Choice> {
  pick = clause.pick else return []
  wide = Draft {
    ..draft,
    checked: Dates { first: draft.checked.first - 1200, last: draft.checked.last + 1200 },
  }

  children = children_of(clause)
  covered = children.map(child => Set.of(otherwise_covered(wide, clause, child)))
  starts = children.map(child => days_in(wide, child, pick.starting))
  var found = List<Choice>()
  for night in covered[0].keys().sorted_by(night => (night.first, night.year)) {
    fits = covered.all(own => {
      List
        .filled_by(pick.nights, at => Choice { ..night, first: night.first + at })
        .all(each => own.has(each))
    })

    can_start = pick.starting.is_empty() or starts.all(own => own.has(night.first))
    if fits and can_start and found.last()?.first != night.first { found.push(night) }
  }

  found
}

fn children_of(clause: Clause) -> List<Int> {
  if clause.only_child is some(child) { [child] } else { [0, 1] }
}

// Each night checked that the clause would give the child if it had no pick, as a pick of one
// night.
fn otherwise_covered(draft: Draft, clause: Clause, child: Int) -> List<Choice> {
  (only, except) = (days_in(draft, child, clause.only), days_in(draft, child, clause.except))
  var found = List<Choice>()
  for stay in model.stays(draft, child, clause.nights) {
    for day in stay.dates.first..=stay.dates.last {
      if not draft.checked.has(day) or except.has(day) { continue }
      if clause.only.size > 0 and not only.has(day) { continue }
      for (parent, turn) in clause.shares {
        if model.is_turn(turn, stay) { found.push(Choice { year: stay.year, parent, first: day }) }
      }
    }
  }

  found
}

fn days_in(draft: Draft, child: Int, listed: [draft_nights.Nights]) -> Set<Int> {
  Set.of(
    model.stays(draft, child, listed)
      .flat_map(stay => List.filled_by(stay.dates.size(), at => stay.dates.first + at))
  )
}
