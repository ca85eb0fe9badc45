// Gathers the conflicts and the gaps of all the children, under the pairs of clauses at fault.
import ./plan { ChildId }
import ./ruling { Bid, ClauseId, Outcome, Ruling }
import ./runs { Run }
import ./schedule { Schedule }
import ./tally { ChildNight, Tally }

// Two clauses, in the plan's order. They're the same if a clause is at odds with itself.
pub data Pair { earlier: ClauseId, later: ClauseId } where earlier <= later

pub fn Pair.new(one: ClauseId, another: ClauseId) -> Pair {
  claim (result.earlier == one and result.later == another)
    or (result.earlier == another and result.later == one)

  Pair { earlier: min(one, another), later: max(one, another) }
}

// Whether both clauses are in force that night, for different parents.
pub spec fn collides(pair: Pair, night: Ruling) -> Bool {
  any one in night.in_force {
    any another in night.in_force {
      one.parent != another.parent and one.clause == pair.earlier and another.clause == pair.later
    }
  }
}

pub fn colliding_pairs(night: Ruling) -> List<Pair> {
  claim every pair: Pair { result.has(pair) == collides(pair, night) }
  claim result.is_empty() == (night.outcome != :conflict)

  for_first = night.in_force.filter(bid => bid.parent == :first)
  for_second = night.in_force.filter(bid => bid.parent == :second)

  // Unsorted, the order of the findings would depend on which parent is listed first.
  pairs_across(for_first, for_second).sorted_by(pair => (pair.earlier, pair.later))
}

// Pairs each clause on one side with each on the other.
fn pairs_across(left: [Bid], right: [Bid]) -> List<Pair> {
  claim every pair: Pair {
    result.has(pair) == any one in left {
      any another in right { pair == Pair(one.clause, another.clause) }
    }
  }

  claim result.is_empty() == (left.is_empty() or right.is_empty())

  Set.of(left.flat_map(one => right.map(another => Pair(one.clause, another.clause)))).keys()
}

pub spec fn collides_at(pair: Pair, schedules: [Schedule], at: ChildNight) -> Bool {
  at.child < schedules.size
    and at.night < schedules[at.child].rulings.size
    and collides(pair, schedules[at.child].rulings[at.night])
}

pub fn conflicts(schedules: [Schedule]) -> Tally<Pair> {
  claim every pair: Pair {
    every at: ChildNight { result.lists(pair, at) == collides_at(pair, schedules, at) }
  }

  claim every at: ChildNight { result.mentions(at) == has_outcome(schedules, at, :conflict) }

  var found = Tally<Pair>()
  for child, nights in schedules {
    for night, decided in nights.rulings {
      invariant lists_conflicts_before(found, schedules, child, night)

      found.add(colliding_pairs(decided), ChildNight { child, night })
    }
  }

  prove every at: ChildNight {
    if has_outcome(schedules, at, :conflict) { found.mentions(at) }
  } by {
    conflict_has_a_pair(schedules[at.child].rulings[at.night])
  }

  found
}

proof fn conflict_has_a_pair(night: Ruling) {
  require night.outcome == :conflict

  claim any pair: Pair { collides(pair, night) }

  if night.in_force.first_where(bid => bid.parent == :first) is some(one)
      and night.in_force.first_where(bid => bid.parent == :second) is some(another) {
    prove collides(Pair(one.clause, another.clause), night)
  }
}

spec fn lists_conflicts_before(
  found: Tally<Pair>,
  schedules: [Schedule],
  child: Int,
  night: Int,
) -> Bool {
  every pair: Pair {
    every at: ChildNight {
      found.lists(pair, at)
        == (collides_at(pair, schedules, at)
          and (at.child < child or (at.child == child and at.night < night)))
    }
  }
}

pub spec fn has_outcome(schedules: [Schedule], at: ChildNight, outcome: Outcome) -> Bool {
  at.child < schedules.size
    and at.night < schedules[at.child].rulings.size
    and schedules[at.child].rulings[at.night].outcome == outcome
}

// Whether the pair has a clause from each side of the gap. A gap at either end of the dates checked
// has one side, whose clauses are paired with themselves.
pub spec fn flanks(sides: Pair?, gap: Run, nights: Schedule) -> Bool {
  (before, after) = (gap.start - 1, gap.end)
  pair = sides else return before < 0 and after == nights.rulings.size
  if before < 0 or after == nights.rulings.size {
    return pair.earlier == pair.later
      and (nights.is_in_force(pair.earlier, before) or nights.is_in_force(pair.earlier, after))
  }

  (nights.is_in_force(pair.earlier, before) and nights.is_in_force(pair.later, after))
    or (nights.is_in_force(pair.later, before) and nights.is_in_force(pair.earlier, after))
}

pub spec fn is_gap_between(sides: Pair?, nights: Schedule, night: Int) -> Bool {
  any gap: Run {
    nights.has_run(gap, :gap) and gap.start <= night < gap.end and flanks(sides, gap, nights)
  }
}

// Lists each gap under the clauses on either side of it, or under none if it has no neighbor.
pub fn gaps(schedules: [Schedule]) -> Tally<Pair?> {
  claim every at: ChildNight { result.mentions(at) == has_outcome(schedules, at, :gap) }
  claim every pair: Pair? {
    every at: ChildNight {
      result.lists(pair, at)
        == (at.child < schedules.size and is_gap_between(pair, schedules[at.child], at.night))
    }
  }

  var found = Tally<Pair?>()
  for child, nights in schedules { add_gaps(edit found, child, nights, nights.runs_of(:gap)) }

  found
}

fn add_gaps(edit found: Tally<Pair?>, child: ChildId, nights: Schedule, unassigned: [Run]) {
  proved require every gap in unassigned { nights.has_run(gap, :gap) }

  claim every at: ChildNight {
    found.mentions(at)
      == ((old found).mentions(at) or (at.child == child and runs.include(unassigned, at.night)))
  }

  claim every pair: Pair? {
    every at: ChildNight {
      found.lists(pair, at)
        == ((old found).lists(pair, at)
          or (at.child == child and any gap in unassigned {
            gap.start <= at.night < gap.end and flanks(pair, gap, nights)
          }))
    }
  }

  for gap in unassigned { found.add_run(neighbors(gap, nights), child, gap) }
}

fn neighbors(gap: Run, nights: Schedule) -> List<Pair?> {
  proved require nights.has_run(gap, :gap)

  claim not result.is_empty()
  claim every pair: Pair? { result.has(pair) == flanks(pair, gap, nights) }

  before: List<Bid> = nights.rulings.get(gap.start - 1)?.in_force else []
  after: List<Bid> = nights.rulings.get(gap.end)?.in_force else []
  if before.is_empty() and after.is_empty() { return [none] }
  if before.is_empty() or after.is_empty() {
    return (before + after).map(bid => some(Pair(bid.clause, bid.clause)))
  }

  pairs_across(before, after).map(pair => some(pair))
}
