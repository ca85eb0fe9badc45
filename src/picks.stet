// Finds the picks that a clause allows, whatever the priorities and the other clauses.
import ./days { Day, Stretch, Year }
import ./plan { Clause, Pick, Plan }
import ./schedule
import ./spans { Occurrence, Period, Span }

// The stay that's recorded by picking this first night. Returns none if no pick can start on it.
pub fn stay_from(agreed: Plan, clause: Clause, pick: Pick, first: Day) -> Occurrence? {
  nights = Stretch { first, last: first + pick.nights - 1 }
  year = try years_by_first_night(agreed, clause, pick, try nights.overlap(days.dated()))[0]
  Occurrence { nights, year }
}

// For each of the dates, the year whose pick can start on it and end within them. A date that would
// do for two years is the earlier's, since `picked:` couldn't say which is meant.
fn years_by_first_night(agreed: Plan, clause: Clause, pick: Pick, dates: Stretch) -> List<Year?> {
  var starts: List<Stretch> = [dates], covers = List<Cover>()
  for child in clause.children {
    periods = agreed.periods_of(child)
    starts = days.common(starts, kept_to(pick.starting, dates, periods))
    covers.push(cover(clause, dates, periods))
  }

  var years = List<Year?>.filled(dates.size(), none)
  for year in years_in(covers) {
    var room: List<Stretch> = [dates]
    for own in covers { room = days.common(room, own.get(year) else []) }
    fitting = room
      .filter(run => run.size() >= pick.nights)
      .map(run => Stretch { first: run.first, last: run.last - pick.nights + 1 })
    for run in days.common(fitting, starts) {
      for edit owner in years[run.first - dates.first..=run.last - dates.first] {
        if owner is none { owner = year }
      }
    }
  }

  years
}

// The runs of nights that a clause would give one child if it had no pick, under their years.
type Cover = Map<Year, List<Stretch>>

fn cover(clause: Clause, dates: Stretch, periods: [Period]) -> Cover {
  allowed = days.common(
    kept_to(clause.only, dates, periods),
    days.outside(nights_in(clause.except, dates, periods)),
  )

  in_turn = schedule.unroll(clause.nights, dates, periods)
    .filter(found => clause.shares.any(share => share.turn.includes(found)))
  var by_year = Cover()
  for year, own in in_turn.group_by(found => found.year) {
    nights = days.common(days.joined(own.map(found => found.nights)), allowed)
    if not nights.is_empty() { by_year[year] = nights }
  }

  by_year
}

fn years_in(covers: [Cover]) -> List<Year> {
  Set.of(covers.flat_map(own => own.keys())).keys().sorted()
}

// The runs of the dates that are in any of the spans, or all of the dates if there are no spans.
fn kept_to(listed: [Span], dates: Stretch, periods: [Period]) -> List<Stretch> {
  if listed.is_empty() { return [dates] }
  days.common([dates], days.joined(nights_in(listed, dates, periods)))
}

fn nights_in(listed: [Span], dates: Stretch, periods: [Period]) -> List<Stretch> {
  schedule.unroll(listed, dates, periods).map(found => found.nights)
}
