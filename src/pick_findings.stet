// Decides, from the trials of one clause's open years, which have no room and which picks are
// risky.
import ./days { Year }
import ./doubts
import ./plan { LimitId, Pick, Plan }
import ./ruling { ClauseId }
import ./trials { Trial, Tried }

// `uncovered_years` has those of the `years` that the calendars don't wholly cover.
pub data NoRoom { years: List<Year>, uncovered_years: List<Year> }

// Returns none if every open year has room.
pub fn no_room(agreed: Plan, clause: ClauseId, tried: [Tried]) -> NoRoom? {
  pick = agreed.pick_of(clause)
  years = tried.filter(each => not has_room(pick, each.trials)).map(each => each.open.year)
  if years.is_empty() { return none }

  uncovered = doubts.uncovered_dates(agreed, agreed.clauses[clause])
  NoRoom {
    years,
    uncovered_years: years.filter(
      year => not days.meeting(days.of_year(year), uncovered).is_empty()
    ),
  }
}

// A year needs a whole pick that the clause allows, so one that has no picks at all has no room.
fn has_room(pick: Pick, year: [Trial]) -> Bool {
  year.any(trial => trial.risks.is_empty() or not pick.is_within_limits)
}

// The picks that would bring a new breach of one limit.
pub data Risky { limit: LimitId, trials: List<Trial> }

// A clause that's "within the limits" has ruled its risky picks out, so they aren't a finding.
pub fn risky(agreed: Plan, clause: ClauseId, tried: [Tried]) -> List<Risky> {
  var found = List<Risky>()
  if agreed.pick_of(clause).is_within_limits { return found }

  for limit in 0..agreed.limits.size {
    breaking = tried.flat_map(each => each.trials.filter(trial => trial.risks.has(limit)))
    if not breaking.is_empty() { found.push(Risky { limit, trials: breaking }) }
  }

  found
}
