// Finds the picks that a clause allows, whatever the priorities and the other clauses.
part unlisted_picks

import ./days { Stretch, Year }
import ./plan { ChildId, Clause, Pick, Plan }
import ./ruling { Bid, ClauseId, Parent }
import ./schedule
import ./spans { Occurrence, Period, Span, UnknownRun }

// A year whose pick is still to be made. `stays` has the possible whole picks, in order, and
// `longest_shorter_stays` the shorter ones that aren't inside another. So any stay that can be
// recorded for the year is inside one of these.
pub data OpenYear {
  clause: ClauseId,
  year: Year,
  parent: Parent,
  stays: List<Stretch>,
  longest_shorter_stays: List<Stretch>,
}

pub fn OpenYear.bid(self) -> Bid { Bid { clause: @clause, parent: @parent } }

pub spec fn OpenYear.has_stay(self, stay: Stretch) -> Bool {
  @stays.has(stay) or @longest_shorter_stays.has(stay)
}

// Returns them in order of clause, and then of year.
pub fn open_years(agreed: Plan) -> List<OpenYear> {
  var open = List<OpenYear>()
  for id, clause in agreed.clauses {
    pick = clause.pick else continue
    covers = clause.children.map(child => cover(clause, agreed.checked, agreed.periods_of(child)))
    years = years_in(covers).filter(year => not pick.picked.any(stay => stay.year == year))
    longest = longest_stays(agreed, clause, pick, dates_of(agreed, clause, years))
    for year in years {
      share = clause.shares.first_where(share => share.turn.comes_in(year))
        else panic("a year has nights only if it's someone's turn")
      own: List<Stretch> = longest.get(year) else []
      open.push(OpenYear {
        clause: id,
        year,
        parent: share.parent,
        stays: own.filter(stay => stay.size() == pick.nights),
        longest_shorter_stays: own.filter(stay => stay.size() < pick.nights),
      })
    }
  }

  open
}

// The dates checked, widened to hold all the clause's nights of these years.
fn dates_of(agreed: Plan, clause: Clause, years: [Year]) -> Stretch {
  var dates = agreed.checked
  for child in clause.children {
    periods = agreed.periods_of(child)
    starts = clause.nights.flat_map(span => span.starts_in(years, periods))
    with_starts = widened(agreed.checked, starts.map(day => Stretch { first: day, last: day }))
    own = schedule.unroll(clause.nights, with_starts, periods)
    dates = widened(dates, own.map(found => found.nights))
  }

  dates
}

fn widened(dates: Stretch, stretches: [Stretch]) -> Stretch {
  var whole = dates
  for stretch in days.joined(stretches) {
    whole = Stretch { first: min(whole.first, stretch.first), last: max(whole.last, stretch.last) }
  }

  whole
}

// The stay that's recorded by picking these nights. Returns none if they fit no year.
pub fn stay_of(agreed: Plan, clause: Clause, pick: Pick, nights: Stretch) -> Occurrence? {
  claim if result is some(stay) { stay.nights == nights }

  for year, stays in longest_stays(agreed, clause, pick, try nights.overlap(days.dated())) {
    if stays.has(nights) { return Occurrence { nights, year } }
  }

  none
}

// The stays within the dates that can be recorded for each year, in order, but for those that are
// inside a longer one. One that fits two years is the earlier's, since `picked:` can't say which.
fn longest_stays(
  agreed: Plan,
  clause: Clause,
  pick: Pick,
  dates: Stretch,
) -> Map<Year, List<Stretch>> {
  var starts: List<Stretch> = [dates], covers = List<Cover>()
  for child in clause.children {
    periods = agreed.periods_of(child)
    starts = days.common(starts, kept_to(pick.starting, dates, periods))
    covers.push(cover(clause, dates, periods))
  }

  // For each of the dates, the most nights from it that fit an earlier year.
  var taken = List<Int>.filled(dates.size(), 0)
  var by_year = Map<Year, List<Stretch>>()
  for year in years_in(covers) {
    var room: List<Stretch> = [dates], stays = List<Stretch>()
    for own in covers { room = days.common(room, own.get(year) else []) }
    for run in room {
      for firsts in days.common([run], starts) {
        for first in firsts.first..=firsts.last {
          stay = Stretch { first, last: min(first + pick.nights - 1, run.last) }
          if stay.size() <= taken[first - dates.first] { continue }
          taken[first - dates.first] = stay.size()

          // Near the end of a run, each stay is cut off on the same night as the one before it.
          is_inside_previous = stays.last() is some(previous) and previous.last == stay.last
          if not is_inside_previous { stays.push(stay) }
        }
      }
    }

    by_year[year] = stays
  }

  by_year
}

// The runs of nights that a clause would give one child if it had no pick, under their years.
type Cover = Map<Year, List<Stretch>>

fn cover(clause: Clause, dates: Stretch, periods: [Period]) -> Cover {
  allowed = days.common(
    kept_to(clause.only, dates, periods),
    days.outside(stretches_of(clause.except, dates, periods)),
  )

  in_turn = schedule.unroll(clause.nights, dates, periods)
    .filter(found => clause.shares.any(share => share.turn.includes(found)))
  var by_year = Cover()
  for year, own in in_turn.group_by(found => found.year) {
    nights = days.common(days.joined(own.map(found => found.nights)), allowed)
    if not nights.is_empty() { by_year[year] = nights }
  }

  by_year
}

fn years_in(covers: [Cover]) -> List<Year> {
  Set.of(covers.flat_map(own => own.keys())).keys().sorted()
}

// The runs of the dates that are in any of the spans, or all of the dates if there are no spans.
fn kept_to(listed: [Span], dates: Stretch, periods: [Period]) -> List<Stretch> {
  if listed.is_empty() { return [dates] }
  days.common([dates], days.joined(stretches_of(listed, dates, periods)))
}

fn stretches_of(listed: [Span], dates: Stretch, periods: [Period]) -> List<Stretch> {
  schedule.unroll(listed, dates, periods).map(found => found.nights)
}
