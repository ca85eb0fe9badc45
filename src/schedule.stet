// Unrolls a plan into a ruling on each night of each child.
import ./days { Day, Stretch }
import ./plan { ChildId, Clause, Pick, Plan, Turn }
import ./ruling { Bid, ClauseId, Outcome, Parent, Priority, Ruling }
import ./runs { Run }
import ./spans { Occurrence, Period, Span }
import ./terms { applies, gives, is_picked, occurs, stands, yields }

// A night's place among those that are checked.
pub type Night = Size

// One child's nights, with a ruling for each Night.
pub data Schedule { rulings: List<Ruling> }

pub spec fn Schedule.outcomes(self) -> [Outcome] { @rulings.map(night => night.outcome) }

pub spec fn Schedule.is_in_force(self, clause: ClauseId, night: Int) -> Bool {
  0 <= night < @rulings.size and any bid in @rulings[night].in_force { bid.clause == clause }
}

pub fn Schedule.count(self, outcome: Outcome) -> Int {
  @rulings.count(night => night.outcome == outcome)
}

// Whether every night of the run has this outcome, and the nights beside it don't.
pub spec fn Schedule.has_run(self, run: Run, outcome: Outcome) -> Bool {
  run.end <= @rulings.size
    and (every night in run.start..run.end { @rulings[night].outcome == outcome })
    and (run.start == 0 or @rulings[run.start - 1].outcome != outcome)
    and (run.end == @rulings.size or @rulings[run.end].outcome != outcome)
}

pub fn Schedule.runs_of(self, outcome: Outcome) -> List<Run> {
  claim every run: Run { result.has(run) == @has_run(run, outcome) }
  claim every night: Night {
    runs.include(result, night) == (night < @rulings.size and @rulings[night].outcome == outcome)
  }

  runs.of(@rulings.map(night => night.outcome == outcome))
}

// Whether each night is ruled on by just the clauses that stand for this child on that night.
pub spec fn Schedule.follows(self, agreed: Plan, child: ChildId) -> Bool {
  @rulings.size == agreed.checked.last - agreed.checked.first + 1
    and every night in 0..@rulings.size {
      every bid: Bid {
        @rulings[night].in_force.has(bid) == stands(bid, agreed, child, night)
      }
    }
}

// A night is a gap just when no clause gives it to anyone. A parent gets only a night that a clause
// gives them, and loses one only to a clause for that child and night that has a stated priority.
pub proof fn no_night_is_taken_unfairly(
  agreed: Plan,
  child: ChildId,
  nights: Schedule,
  night: Night,
) {
  require nights.follows(agreed, child), night < nights.rulings.size

  spec outcome = nights.rulings[night].outcome
  claim (outcome == :gap) == every bid: Bid { not applies(bid, agreed, child, night) }
  claim if outcome is :home(parent) {
    any won: Bid { won.parent == parent and applies(won, agreed, child, night) }
  }

  claim every lost: Bid {
    if applies(lost, agreed, child, night) and outcome == :home(lost.parent.other()) {
      any won: Bid {
        applies(won, agreed, child, night)
          and won.parent != lost.parent
          and agreed.priorities.has(Priority { higher: won.clause, lower: lost.clause })
      }
    }
  }
}

// A bid, with a flag for each Night that says whether it's made then.
pub data Grant { bid: Bid, applies: List<Bool> }

pub spec fn makes(grants: [Grant], bid: Bid, night: Int) -> Bool {
  any grant in grants { grant.bid == bid and grant.applies.get(night) == true }
}

pub fn bids_on(grants: [Grant], night: Night) -> List<Bid> {
  claim every bid: Bid { result.has(bid) == makes(grants, bid, night) }

  grants.filter_map(grant => if grant.applies[night] { some(grant.bid) } else { none })
}

pub fn for_each_child(agreed: Plan) -> List<Schedule> {
  claim result.size == agreed.children.size
  claim every child in 0..result.size { result[child].follows(agreed, child) }

  List.filled_by(agreed.children.size, child => for_child(agreed, child))
}

fn for_child(agreed: Plan, child: ChildId) -> Schedule {
  claim result.follows(agreed, child)

  grants = grants_for(agreed, child)
  Schedule {
    rulings: List.filled_by(agreed.checked.size(), night => decide(agreed, child, grants, night)),
  }
}

fn decide(agreed: Plan, child: ChildId, grants: [Grant], night: Night) -> Ruling {
  proved require every bid: Bid {
    makes(grants, bid, night) == applies(bid, agreed, child, night)
  }

  claim every bid: Bid {
    result.in_force.has(bid) == stands(bid, agreed, child, night)
  }

  bids = bids_on(grants, night)
  prove every bid: Bid {
    ruling.is_outranked(bid, bids, agreed.priorities) == yields(bid, agreed, child, night)
  }

  ruling.decide(bids, agreed.priorities)
}

pub fn grants_for(agreed: Plan, child: ChildId) -> List<Grant> {
  claim every night in 0..agreed.checked.last - agreed.checked.first + 1 {
    every bid: Bid {
      makes(result, bid, night) == applies(bid, agreed, child, night)
    }
  }

  periods = agreed.periods_of(child)
  var grants = List<Grant>()
  for id, clause in agreed.clauses {
    invariant every night in 0..agreed.checked.last - agreed.checked.first + 1 {
      every bid: Bid {
        makes(grants, bid, night) == (bid.clause < id and applies(bid, agreed, child, night))
      }
    }

    if not clause.children.has(child) { continue }
    grants.append(grants_of(id, clause, agreed.checked, periods))
  }

  grants
}

fn grants_of(id: ClauseId, clause: Clause, checked: Stretch, periods: [Period]) -> List<Grant> {
  claim every night in 0..checked.last - checked.first + 1 {
    every bid: Bid {
      makes(result, bid, night)
        == (bid.clause == id and gives(clause, bid.parent, checked, periods, checked.first + night))
    }
  }

  if clause.pick is some(pick) {
    return clause.shares.map(share => Grant {
      bid: Bid { clause: id, parent: share.parent },
      applies: picked_nights(pick, share.turn, checked),
    })
  }

  occurrences = unroll(clause.nights, checked, periods)
  is_within = flags_in_turn(unroll(clause.only, checked, periods), :always, checked)
  is_excepted = flags_in_turn(unroll(clause.except, checked, periods), :always, checked)
  clause.shares.map(share => {
    is_turn = flags_in_turn(occurrences, share.turn, checked)
    Grant {
      bid: Bid { clause: id, parent: share.parent },
      applies: List.filled_by(checked.size(), night => {
        is_turn[night] and (clause.only.is_empty() or is_within[night]) and not is_excepted[night]
      }),
    }
  })
}

fn picked_nights(pick: Pick, turn: Turn, checked: Stretch) -> List<Bool> {
  claim result.size == checked.last - checked.first + 1
  claim every night in 0..result.size {
    result[night] == is_picked(pick, turn, checked.first + night)
  }

  flags(pick.picked.filter(stay => turn.comes_in(stay.year)).map(stay => stay.nights), checked)
}

pub fn unroll(listed: [Span], checked: Stretch, periods: [Period]) -> List<Occurrence> {
  claim every found: Occurrence { result.has(found) == occurs(found, listed, checked, periods) }

  listed.flat_map(span => span.unroll(checked, periods).occurrences)
}

fn flags_in_turn(occurrences: [Occurrence], turn: Turn, checked: Stretch) -> List<Bool> {
  claim result.size == checked.last - checked.first + 1
  claim every night in 0..result.size {
    result[night] == any found in occurrences {
      found.nights.first <= checked.first + night <= found.nights.last and turn.has(found)
    }
  }

  flags(occurrences.filter(found => turn.includes(found)).map(found => found.nights), checked)
}

// Says for each Night whether it's in one of the stretches.
pub fn flags(stretches: [Stretch], checked: Stretch) -> List<Bool> {
  claim result.size == checked.last - checked.first + 1
  claim every night in 0..result.size {
    result[night]
      == any stretch in stretches { stretch.first <= checked.first + night <= stretch.last }
  }

  var is_inside = List.filled(checked.size(), false)
  for stretch in stretches {
    inside = stretch.overlap(checked) else continue
    for day in inside.first..=inside.last { is_inside[day - checked.first] = true }
  }

  is_inside
}
