// Finds where a clause couldn't be unrolled for certain, so that the plan isn't called clear there.
import ./days { Stretch }
import ./plan { ChildId, Clause, Plan }
import ./ruling { ClauseId }
import ./schedule
import ./spans { Period }
import ./tally { ChildNight, Tally }

pub type Doubt = no_calendar(period: Text) | unclear_end(ClauseId)

pub fn find(agreed: Plan) -> Tally<Doubt> {
  var found = Tally<Doubt>()
  for child in 0..agreed.children.size {
    add_missing_calendars(edit found, agreed, child)
    add_unclear_ends(edit found, agreed, child)
  }

  found
}

fn add_missing_calendars(edit found: Tally<Doubt>, agreed: Plan, child: ChildId) {
  periods = agreed.periods_of(child)
  counted = agreed.clauses
    .filter(clause => clause.children.has(child))
    .flat_map(clause => clause.spans())
    .filter(span => not span.period_names().is_empty())
  needed = Set.of(counted.flat_map(span => span.period_names())).keys()
  unknown = needed.flat_map(name => unknown_dates(agreed, child, name))
  for name in needed {
    covered = covered_dates(agreed, child, name)
    uncertain =
      counted.flat_map(span => span.uncertain_nights(name, agreed.checked, periods, unknown))
    is_uncertain = schedule.flags(uncertain, agreed.checked)
    for night in 0..agreed.checked.size() {
      is_covered = covered.any(stretch => stretch.has(agreed.checked.first + night))
      if is_uncertain[night] or not is_covered {
        found.add([:no_calendar(name)], ChildNight { child, night })
      }
    }
  }
}

fn covered_dates(agreed: Plan, child: ChildId, name: Str) -> List<Stretch> {
  agreed.calendars_of(child)
    .filter(calendar => calendar.periods.any(period => period.name == name))
    .flat_map(calendar => calendar.covers)
}

// Where there may be breaks of this name that aren't listed. None would overlap one that is.
fn unknown_dates(agreed: Plan, child: ChildId, name: Str) -> List<Period> {
  listed = agreed.periods_of(child).filter(period => period.name == name)
  days.outside(covered_dates(agreed, child, name) + listed.map(period => period.nights))
    .map(nights => Period { name, nights })
}

fn add_unclear_ends(edit found: Tally<Doubt>, agreed: Plan, child: ChildId) {
  periods = agreed.periods_of(child)
  for id, clause in agreed.clauses {
    if not clause.children.has(child) { continue }
    for start in clause.spans()
        .flat_map(span => span.unroll(agreed.checked, periods).doubtful_starts) {
      // A stay that began before the dates checked is in doubt from the first of them.
      found.add([:unclear_end(id)], ChildNight {
        child,
        night: max(start - agreed.checked.first, 0),
      })
    }
  }
}
