// Gathers the stretches that break one of the plan's limits, with the clauses that make each.
import ./days { Stretch }
import ./limits
import ./plan { ChildId, Limit, Plan, Rule }
import ./ruling { ClauseId, Outcome, Parent, Ruling }
import ./runs { Run }
import ./schedule { Schedule }
import ./spans { Unrolled }

// `parent` is the one whom the child is away from, or has a short stay with. `certain_nights` is
// how long the stretch is at the least, however its gaps and conflicts are settled.
pub data Breach { run: Run, certain_nights: Int, parent: Parent, clauses: List<ClauseId> }

// Whether a stay in the limit's `except` has the night. One whose end is unclear doesn't count.
pub spec fn is_exempt(agreed: Plan, limit: Limit, child: ChildId, night: Int) -> Bool {
  agreed.periods_of(child) returns _ and any span in limit.except {
    span.unroll(agreed.checked, agreed.periods_of(child)) returns _
      and surely_has(
        span.unroll(agreed.checked, agreed.periods_of(child)),
        agreed.checked.first + night,
      )
  }
}

spec fn surely_has(unrolled: Unrolled, day: Int) -> Bool {
  any found in unrolled.occurrences {
    found.nights.first <= day <= found.nights.last
      and not unrolled.doubtful_starts.has(found.nights.first)
  }
}

pub spec fn passes(run: Run, rule: Rule, nights: [Outcome], parent: Parent) -> Bool {
  match rule {
    :most_nights_apart(most) =>
      limits.is_time_apart(run, nights, parent) and run.end - run.start > most
    :least_nights_between_handovers(least) =>
      limits.is_between_handovers(run, nights, parent) and run.end - run.start < least
  }
}

// Whether the run breaks the limit, for this child and this parent.
pub spec fn breaks(
  run: Run,
  parent: Parent,
  agreed: Plan,
  limit: Limit,
  child: ChildId,
  nights: Schedule,
) -> Bool {
  limit.parents.has(parent)
    and passes(run, limit.rule, nights.outcomes(), parent)
    and (any night in run.start..run.end { not is_exempt(agreed, limit, child, night) })
    and any night in nights.outcomes() { night is :home(_) }
}

// Whether the breach has the right lower figure and the right clauses for its run.
pub spec fn Breach.is_accurate(self, rule: Rule, nights: Schedule) -> Bool {
  margin = if rule is :most_nights_apart(_) { 0 } else { 1 }
  margin <= @run.start
    and @run.end + margin <= nights.rulings.size
    and (match rule {
      :most_nights_apart(_) => limits.is_longest_stay(
        @certain_nights,
        nights.outcomes()[@run.start..@run.end],
        @parent.other(),
      )
      :least_nights_between_handovers(_) => @certain_nights == @run.end - @run.start
    })
    and every clause: ClauseId {
      @clauses.has(clause)
        == any night in @run.start - margin..@run.end + margin { nights.is_in_force(clause, night) }
    }
}

pub spec fn lists(found: Map<Breach, List<ChildId>>, breach: Breach, child: ChildId) -> Bool {
  found.get(breach) is some(children) and children.has(child)
}

// Whether `found` has just the runs that break the limit, and describes each of them rightly.
pub spec fn are_exact(
  found: Map<Breach, List<ChildId>>,
  agreed: Plan,
  schedules: [Schedule],
  limit: Limit,
) -> Bool {
  (every breach: Breach {
    every child: ChildId {
      if lists(found, breach, child) {
        limit.children.has(child)
          and child < schedules.size
          and breaks(breach.run, breach.parent, agreed, limit, child, schedules[child])
          and breach.is_accurate(limit.rule, schedules[child])
      }
    }
  })
    and every child in limit.children {
      every run: Run {
        every parent: Parent {
          if child < schedules.size
              and breaks(run, parent, agreed, limit, child, schedules[child]) {
            any breach: Breach {
              lists(found, breach, child) and breach.run == run and breach.parent == parent
            }
          }
        }
      }
    }
}

// Returns each breach with the children whom it affects, in order of date.
pub fn find(agreed: Plan, schedules: [Schedule], limit: Limit) -> Map<Breach, List<ChildId>> {
  claim are_exact(result, agreed, schedules, limit)

  var found = List<(Breach, ChildId)>()
  for done, child in limit.children {
    invariant every (breach, listed) in found {
      limit.children.has(listed)
        and listed < schedules.size
        and breaks(breach.run, breach.parent, agreed, limit, listed, schedules[listed])
        and breach.is_accurate(limit.rule, schedules[listed])
    }

    invariant every earlier in limit.children[..done] {
      every run: Run {
        every parent: Parent {
          if earlier < schedules.size
              and breaks(run, parent, agreed, limit, earlier, schedules[earlier]) {
            any (breach, listed) in found {
              listed == earlier and breach.run == run and breach.parent == parent
            }
          }
        }
      }
    }

    for_child = of_child(agreed, limit, child, schedules[child])
    found.append(for_child.map(breach => (breach, child)))
  }

  by_breach(found)
}

fn by_breach(take found: List<(Breach, ChildId)>) -> Map<Breach, List<ChildId>> {
  claim every breach: Breach {
    every child: ChildId {
      lists(result, breach, child) == (old found).has((breach, child))
    }
  }

  // Without the tie-breakers, the first parent's breaches would come first.
  found.sort_by(((breach, child)) => (breach.run.start, breach.run.end, child))
  var children = Map<Breach, List<ChildId>>()
  for done, (breach, child) in found {
    invariant every other: Breach {
      every listed: ChildId {
        lists(children, other, listed) == found[..done].has((other, listed))
      }
    }

    children.get_or_insert(breach, []).push(child)
  }

  children
}

fn of_child(agreed: Plan, limit: Limit, child: ChildId, nights: Schedule) -> List<Breach> {
  claim every breach in result {
    breaks(breach.run, breach.parent, agreed, limit, child, nights)
      and breach.is_accurate(limit.rule, nights)
  }

  claim every run: Run {
    every parent: Parent {
      if breaks(run, parent, agreed, limit, child, nights) {
        any breach in result { breach.run == run and breach.parent == parent }
      }
    }
  }

  // With no settled night there's no pattern to test, and every night is reported already.
  outcomes = nights.rulings.map(night => night.outcome)
  if not outcomes.any(night => night is :home(_)) { return [] }

  exempt = exempt_nights(agreed, limit, child)
  limit.parents.flat_map(parent => {
    runs_past(limit.rule, outcomes, parent, exempt)
      .map(run => describe(run, parent, limit.rule, nights))
  })
}

pub fn runs_past(rule: Rule, nights: [Outcome], parent: Parent, exempt: [Bool]) -> List<Run> {
  require exempt.size == nights.size

  claim every run: Run {
    result.has(run)
      == (passes(run, rule, nights, parent)
        and any night in run.start..run.end { not exempt[night] })
  }

  passing = match rule {
    :most_nights_apart(most) => limits.long_times_apart(nights, parent, most)
    :least_nights_between_handovers(least) => limits.short_stays(nights, parent, least)
  }

  passing.filter(run => exempt[run.start..run.end].has(false))
}

// An exception whose end is unclear exempts nothing.
pub fn exempt_nights(agreed: Plan, limit: Limit, child: ChildId) -> List<Bool> {
  claim result.size == agreed.checked.last - agreed.checked.first + 1
  claim every night in 0..result.size { result[night] == is_exempt(agreed, limit, child, night) }

  periods = agreed.periods_of(child)
  schedule.flags(
    limit.except.flat_map(span => sure_stays(span.unroll(agreed.checked, periods))),
    agreed.checked,
  )
}

fn sure_stays(unrolled: Unrolled) -> List<Stretch> {
  claim every day: Int {
    surely_has(unrolled, day) == any stay in result { stay.first <= day <= stay.last }
  }

  unrolled.occurrences
    .map(occurrence => occurrence.nights)
    .filter(nights => not unrolled.doubtful_starts.has(nights.first))
}

fn describe(run: Run, parent: Parent, rule: Rule, nights: Schedule) -> Breach {
  claim result.run == run and result.parent == parent and result.is_accurate(rule, nights)

  own = nights.rulings[run.start..run.end]
  match rule {
    :most_nights_apart(_) => {
      certain_nights = limits.longest_certain_time_apart(own.map(night => night.outcome), parent)
      Breach { run, certain_nights, parent, clauses: clauses_in(own) }
    }
    // A short stay is also made by the clauses on either side of it.
    :least_nights_between_handovers(_) => {
      clauses = clauses_in(nights.rulings[run.start - 1..run.end + 1])
      Breach { run, certain_nights: run.size(), parent, clauses }
    }
  }
}

fn clauses_in(nights: [Ruling]) -> List<ClauseId> {
  claim every clause: ClauseId {
    result.has(clause) == any night in nights {
      any bid in night.in_force { bid.clause == clause }
    }
  }

  Set.of(nights.flat_map(night => night.in_force.map(bid => bid.clause))).keys().sorted()
}
