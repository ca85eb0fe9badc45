// Gathers the stretches that break one of the plan's limits, with the clauses that make each.
import ./days { Stretch }
import ./limits
import ./plan { ChildId, Limit, Plan, Rule }
import ./ruling { ClauseId, Parent }
import ./runs { Run }
import ./schedule { Schedule }

// `parent` is the one whom the child is away from, or has a short stay with. `certain_nights` is
// how long the stretch is at the least, however its gaps and conflicts are settled.
pub data Breach { run: Run, certain_nights: Int, parent: Parent, clauses: List<ClauseId> }

// Returns each breach with the children whom it affects, in order of date.
pub fn find(agreed: Plan, schedules: [Schedule], limit: Limit) -> Map<Breach, List<ChildId>> {
  var found = List<(Breach, ChildId)>()
  for child in limit.children {
    exempt = exempt_nights(agreed, limit, child)
    nights = schedules[child].rulings.map(night => night.outcome)

    // With no settled night there's no pattern to test, and every night is reported already.
    if not nights.any(night => night is :home(_)) { continue }
    for parent in limit.parents {
      breaking = match limit.rule {
        :most_nights_apart(most) => limits.long_times_apart(nights, parent, most)
        :least_nights_between_handovers(least) => limits.short_stays(nights, parent, least)
      }

      for run in breaking {
        if not exempt[run.start..run.end].has(false) { continue }
        clauses = clauses_behind(run, limit.rule, schedules[child])
        certain_nights = match limit.rule {
          :most_nights_apart(_) =>
            limits.longest_certain_time_apart(nights[run.start..run.end], parent)
          :least_nights_between_handovers(_) => run.size()
        }

        found.push((Breach { run, certain_nights, parent, clauses }, child))
      }
    }
  }

  // Without the tie-breakers, the first parent's breaches would come first.
  found.sort_by(((breach, child)) => (breach.run.start, breach.run.end, child))
  var children = Map<Breach, List<ChildId>>()
  for (breach, child) in found { children.get_or_insert(breach, []).push(child) }

  children
}

// An exception whose end is unclear exempts nothing.
fn exempt_nights(agreed: Plan, limit: Limit, child: ChildId) -> List<Bool> {
  var exempt = List<Stretch>()
  for span in limit.except {
    unrolled = span.unroll(agreed.checked, agreed.periods_of(child))
    stretches = unrolled.occurrences.map(occurrence => occurrence.nights)
    exempt.extend(stretches.filter(nights => not unrolled.doubtful_starts.has(nights.first)))
  }

  schedule.flags(exempt, agreed.checked)
}

// A short stay is also made by the clauses on either side of it.
fn clauses_behind(run: Run, rule: Rule, nights: Schedule) -> List<ClauseId> {
  involved = match rule {
    :most_nights_apart(_) => nights.rulings[run.start..run.end]
    :least_nights_between_handovers(_) => nights.rulings[run.start - 1..run.end + 1]
  }

  Set.of(involved.flat_map(night => night.in_force.map(bid => bid.clause))).keys().sorted()
}
