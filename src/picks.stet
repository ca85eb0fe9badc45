// Finds the picks that a clause allows, whatever the priorities and the other clauses.
import ./days { Day, Stretch, Year }
import ./plan { Clause, Pick, Plan }
import ./ruling { Bid, ClauseId, Parent }
import ./schedule
import ./spans { Occurrence, Period, Span }

// A year whose pick is still to be made. `stays` has the possible picks, in order.
pub data OpenYear { clause: ClauseId, year: Year, parent: Parent, stays: List<Stretch> }

pub fn OpenYear.bid(self) -> Bid { Bid { clause: @clause, parent: @parent } }

// Returns them in order of clause, and then of year.
pub fn open_years(agreed: Plan) -> List<OpenYear> {
  var open = List<OpenYear>()
  for id, clause in agreed.clauses {
    pick = clause.pick else continue
    covers = clause.children.map(child => cover(clause, agreed.checked, agreed.periods_of(child)))
    years = years_in(covers).filter(year => not pick.picked.any(stay => stay.year == year))
    stays = stays_by_year(agreed, clause, pick, dates_of(agreed, clause, years))
    for year in years {
      share = clause.shares.first_where(share => share.turn.comes_in(year))
        else panic("a year has nights only if it's someone's turn")
      open.push(OpenYear { clause: id, year, parent: share.parent, stays: stays.get(year) else [] })
    }
  }

  open
}

// The dates checked, widened to hold all the clause's nights of these years.
fn dates_of(agreed: Plan, clause: Clause, years: [Year]) -> Stretch {
  var dates = agreed.checked
  for child in clause.children {
    periods = agreed.periods_of(child)
    starts = clause.nights.flat_map(span => span.starts_in(years, periods))
    with_starts = widened(agreed.checked, starts.map(day => Stretch { first: day, last: day }))
    own = schedule.unroll(clause.nights, with_starts, periods)
    dates = widened(dates, own.map(found => found.nights))
  }

  dates
}

fn widened(dates: Stretch, stretches: [Stretch]) -> Stretch {
  var whole = dates
  for stretch in days.joined(stretches) {
    whole = Stretch { first: min(whole.first, stretch.first), last: max(whole.last, stretch.last) }
  }

  whole
}

fn stays_by_year(
  agreed: Plan,
  clause: Clause,
  pick: Pick,
  dates: Stretch,
) -> Map<Year, List<Stretch>> {
  var stays = Map<Year, List<Stretch>>()
  for at, owner in years_by_first_night(agreed, clause, pick, dates) {
    year = owner else continue
    stays.get_or_insert(year, []).push(pick.nights_from(dates.first + at))
  }

  stays
}

// The stay that's recorded by picking this first night. Returns none if no pick can start on it.
pub fn stay_from(agreed: Plan, clause: Clause, pick: Pick, first: Day) -> Occurrence? {
  nights = pick.nights_from(first)
  year = try years_by_first_night(agreed, clause, pick, try nights.overlap(days.dated()))[0]
  Occurrence { nights, year }
}

// For each of the dates, the year whose pick can start on it and end within them. A date that would
// do for two years is the earlier's, since `picked:` couldn't say which is meant.
fn years_by_first_night(agreed: Plan, clause: Clause, pick: Pick, dates: Stretch) -> List<Year?> {
  var starts: List<Stretch> = [dates], covers = List<Cover>()
  for child in clause.children {
    periods = agreed.periods_of(child)
    starts = days.common(starts, kept_to(pick.starting, dates, periods))
    covers.push(cover(clause, dates, periods))
  }

  var years = List<Year?>.filled(dates.size(), none)
  for year in years_in(covers) {
    var room: List<Stretch> = [dates]
    for own in covers { room = days.common(room, own.get(year) else []) }
    fitting = room
      .filter(run => run.size() >= pick.nights)
      .map(run => Stretch { first: run.first, last: run.last - pick.nights + 1 })
    for run in days.common(fitting, starts) {
      for edit owner in years[run.first - dates.first..=run.last - dates.first] {
        if owner is none { owner = year }
      }
    }
  }

  years
}

// The runs of nights that a clause would give one child if it had no pick, under their years.
type Cover = Map<Year, List<Stretch>>

fn cover(clause: Clause, dates: Stretch, periods: [Period]) -> Cover {
  allowed = days.common(
    kept_to(clause.only, dates, periods),
    days.outside(nights_in(clause.except, dates, periods)),
  )

  in_turn = schedule.unroll(clause.nights, dates, periods)
    .filter(found => clause.shares.any(share => share.turn.includes(found)))
  var by_year = Cover()
  for year, own in in_turn.group_by(found => found.year) {
    nights = days.common(days.joined(own.map(found => found.nights)), allowed)
    if not nights.is_empty() { by_year[year] = nights }
  }

  by_year
}

fn years_in(covers: [Cover]) -> List<Year> {
  Set.of(covers.flat_map(own => own.keys())).keys().sorted()
}

// The runs of the dates that are in any of the spans, or all of the dates if there are no spans.
fn kept_to(listed: [Span], dates: Stretch, periods: [Period]) -> List<Stretch> {
  if listed.is_empty() { return [dates] }
  days.common([dates], days.joined(nights_in(listed, dates, periods)))
}

fn nights_in(listed: [Span], dates: Stretch, periods: [Period]) -> List<Stretch> {
  schedule.unroll(listed, dates, periods).map(found => found.nights)
}
