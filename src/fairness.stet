// Proves that swapping the parents throughout a plan changes nothing else in the findings. None of
// this runs.
import ./breaches { Breach, breaks }
import ./findings { Pair }
import ./plan { ChildId, Clause, Limit, Plan }
import ./ruling { Bid, ClauseId, Outcome, Parent }
import ./schedule { Schedule }
import ./tally { ChildNight }
import ./terms { applies, stands, yields }

// Whether the plans differ only in that every `with:` names the other parent. Their names and
// their limits don't matter here.
pub spec fn is_swap(one: Plan, other: Plan) -> Bool {
  other.children == one.children
    and other.checked == one.checked
    and other.calendars == one.calendars
    and other.priorities == one.priorities
    and other.clauses.size == one.clauses.size
    and every id in 0..one.clauses.size { is_swapped_clause(one.clauses[id], other.clauses[id]) }
}

spec fn is_swapped_clause(one: Clause, other: Clause) -> Bool {
  other == Clause { ..one, shares: other.shares }
    and other.shares.size == one.shares.size
    and every at in 0..one.shares.size {
      other.shares[at].turn == one.shares[at].turn
        and other.shares[at].parent != one.shares[at].parent
    }
}

pub spec fn is_swapped_limit(one: Limit, other: Limit) -> Bool {
  other == Limit { ..one, parents: other.parents }
    and every parent: Parent { other.parents.has(parent.other()) == one.parents.has(parent) }
}

spec fn opposite(bid: Bid) -> Bid { Bid { clause: bid.clause, parent: bid.parent.other() } }

spec fn reversed(outcome: Outcome) -> Outcome {
  if outcome is :home(parent) { :home(parent.other()) } else { outcome }
}

// Whether each night is in the other home, by the same clauses, or else still a gap or a conflict.
pub spec fn mirrors(one: Schedule, other: Schedule) -> Bool {
  other.rulings.size == one.rulings.size and every night in 0..one.rulings.size {
    other.rulings[night].outcome == reversed(one.rulings[night].outcome) and every bid: Bid {
      other.rulings[night].in_force.has(opposite(bid)) == one.rulings[night].in_force.has(bid)
    }
  }
}

pub spec fn all_mirror(one: [Schedule], other: [Schedule]) -> Bool {
  other.size == one.size and every child in 0..one.size { mirrors(one[child], other[child]) }
}

pub proof fn nights_change_homes(one: Plan, other: Plan) {
  require is_swap(one, other)

  claim if schedule.for_each_child(one) returns first {
    if schedule.for_each_child(other) returns second { all_mirror(first, second) }
  }

  prove every child: ChildId {
    every first: Schedule {
      every second: Schedule {
        if first.follows(one, child) and second.follows(other, child) { mirrors(first, second) }
      }
    }
  } by {
    schedules_mirror(one, other, child, first, second)
  }
}

proof fn schedules_mirror(
  one: Plan,
  other: Plan,
  child: ChildId,
  first: Schedule,
  second: Schedule,
) {
  require is_swap(one, other), first.follows(one, child), second.follows(other, child)

  claim mirrors(first, second)

  prove every night in 0..first.rulings.size {
    second.rulings[night].outcome == reversed(first.rulings[night].outcome) and every bid: Bid {
      second.rulings[night].in_force.has(opposite(bid)) == first.rulings[night].in_force.has(bid)
    }
  } by {
    same_clauses_stand(one, other, child, night)
    outcomes_reverse(first.rulings[night], second.rulings[night])
  }
}

proof fn outcomes_reverse(one: ruling.Ruling, other: ruling.Ruling) {
  require every bid: Bid { other.in_force.has(opposite(bid)) == one.in_force.has(bid) }

  claim other.outcome == reversed(one.outcome)
}

proof fn same_clauses_stand(one: Plan, other: Plan, child: ChildId, night: Int) {
  require is_swap(one, other)

  claim every bid: Bid {
    stands(opposite(bid), other, child, night) == stands(bid, one, child, night)
  }

  prove every bid: Bid {
    applies(opposite(bid), other, child, night) == applies(bid, one, child, night)
  }

  prove every bid: Bid {
    applies(bid, other, child, night) == applies(opposite(bid), one, child, night)
  }

  prove every bid: Bid {
    yields(opposite(bid), other, child, night) == yields(bid, one, child, night)
  }
}

pub proof fn same_pairs_are_named(one: [Schedule], other: [Schedule]) {
  require all_mirror(one, other)

  claim every pair: Pair {
    every at: ChildNight {
      findings.conflicts(other).lists(pair, at) == findings.conflicts(one).lists(pair, at)
    }
  }

  claim every pair: Pair? {
    every at: ChildNight {
      findings.gaps(other).lists(pair, at) == findings.gaps(one).lists(pair, at)
    }
  }

  prove every child in 0..one.size {
    every pair: Pair? {
      every night: Int {
        findings.is_gap_between(pair, other[child], night)
          == findings.is_gap_between(pair, one[child], night)
      }
    }
  } by {
    same_gaps(one[child], other[child])
  }

  prove every pair: Pair {
    every at: ChildNight {
      findings.collides_at(pair, other, at) == findings.collides_at(pair, one, at)
    }
  } by {
    if at.child < one.size and at.night < one[at.child].rulings.size {
      same_collision(one[at.child].rulings[at.night], other[at.child].rulings[at.night], pair)
    }
  }
}

proof fn same_collision(one: ruling.Ruling, other: ruling.Ruling, pair: Pair) {
  require every bid: Bid { other.in_force.has(opposite(bid)) == one.in_force.has(bid) }

  claim findings.collides(pair, other) == findings.collides(pair, one)
}

proof fn same_clauses_in_force(one: Schedule, other: Schedule, clause: ClauseId, night: Int) {
  require mirrors(one, other)

  claim other.is_in_force(clause, night) == one.is_in_force(clause, night)
}

proof fn same_gaps(one: Schedule, other: Schedule) {
  require mirrors(one, other)

  claim every pair: Pair? {
    every night: Int {
      findings.is_gap_between(pair, other, night) == findings.is_gap_between(pair, one, night)
    }
  }

  prove every clause: ClauseId {
    every night: Int {
      other.is_in_force(clause, night) == one.is_in_force(clause, night)
    }
  }
}

spec fn is_twin(one: Breach, other: Breach) -> Bool {
  other.run == one.run
    and other.parent != one.parent
    and other.certain_nights == one.certain_nights
    and every clause: ClauseId { other.clauses.has(clause) == one.clauses.has(clause) }
}

spec fn has_twins(found: Map<Breach, List<ChildId>>, others: Map<Breach, List<ChildId>>) -> Bool {
  every breach: Breach {
    every child: ChildId {
      if breaches.lists(found, breach, child) {
        any twin: Breach {
          breaches.lists(others, twin, child) and is_twin(breach, twin)
        }
      }
    }
  }
}

// Swapping back is a swap too, so this also shows that no breach is added.
pub proof fn same_limits_are_broken(
  one: Plan,
  other: Plan,
  limit: Limit,
  swapped: Limit,
  first: [Schedule],
  second: [Schedule],
) {
  require is_swap(one, other), is_swapped_limit(limit, swapped), all_mirror(first, second)

  claim if breaches.find(one, first, limit) returns found {
    if breaches.find(other, second, swapped) returns others { has_twins(found, others) }
  }

  prove every child in 0..first.size {
    every breach: Breach {
      if breaks(breach.run, breach.parent, one, limit, child, first[child]) {
        breaks(breach.run, breach.parent.other(), other, swapped, child, second[child])
      }
    }
  }

  prove every child in 0..first.size {
    every breach: Breach {
      every twin: Breach {
        if breach.is_accurate(limit.rule, first[child])
            and twin.is_accurate(limit.rule, second[child])
            and twin.run == breach.run
            and twin.parent != breach.parent {
          is_twin(breach, twin)
        }
      }
    }
  } by {
    same_description(first[child], second[child], limit.rule, breach, twin)
  }
}

proof fn same_description(
  first: Schedule,
  second: Schedule,
  rule: plan.Rule,
  breach: Breach,
  twin: Breach,
) {
  require mirrors(first, second), breach.is_accurate(rule, first), twin.is_accurate(rule, second)
  require twin.run == breach.run, twin.parent != breach.parent

  claim is_twin(breach, twin)

  prove every clause: ClauseId {
    every night: Int {
      second.is_in_force(clause, night) == first.is_in_force(clause, night)
    }
  } by {
    same_clauses_in_force(first, second, clause, night)
  }

  spec own = first.outcomes()[breach.run.start..breach.run.end]
  spec own_after = second.outcomes()[breach.run.start..breach.run.end]
  prove every night in 0..own.size { own_after[night] == reversed(own[night]) }
}
