// Finds where a clause couldn't be unrolled for certain, so that the plan isn't called clear there.
import ./plan { ChildId, Clause, Plan }
import ./ruling { ClauseId }
import ./tally { ChildNight, Tally }

pub type Doubt = no_calendar(period: Text) | unclear_end(ClauseId)

pub fn find(agreed: Plan) -> Tally<Doubt> {
  var found = Tally<Doubt>()
  for child in 0..agreed.children.size {
    add_missing_calendars(edit found, agreed, child)
    add_unclear_ends(edit found, agreed, child)
  }

  found
}

fn add_missing_calendars(edit found: Tally<Doubt>, agreed: Plan, child: ChildId) {
  needed = agreed.clauses
    .filter(clause => clause.children.has(child))
    .flat_map(clause => clause.spans())
    .flat_map(span => span.period_names())
  for name in Set.of(needed) {
    covered = agreed.calendars_of(child)
      .filter(calendar => calendar.periods.any(period => period.name == name))
      .flat_map(calendar => calendar.covers)
    for night in 0..agreed.checked.size() {
      if not covered.any(stretch => stretch.has(agreed.checked.first + night)) {
        found.add([:no_calendar(name)], ChildNight { child, night })
      }
    }
  }
}

fn add_unclear_ends(edit found: Tally<Doubt>, agreed: Plan, child: ChildId) {
  periods = agreed.periods_of(child)
  for id, clause in agreed.clauses {
    if not clause.children.has(child) { continue }
    for start in clause.spans()
        .flat_map(span => span.unroll(agreed.checked, periods).doubtful_starts) {
      // A stay that began before the dates checked is in doubt from the first of them.
      found.add([:unclear_end(id)], ChildNight {
        child,
        night: max(start - agreed.checked.first, 0),
      })
    }
  }
}
