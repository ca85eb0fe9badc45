// Unrolls a plan into a ruling on each night of each child.
import ./days { Day, Stretch }
import ./plan { ChildId, Clause, Plan }
import ./ruling { Bid, ClauseId, Outcome, Priority, Ruling }
import ./runs { Run }
import ./spans { Occurrence, Period, Span }

// A night's place among those that are checked.
pub type Night = Size

// One child's nights, with a ruling for each Night.
pub data Schedule { rulings: List<Ruling> }

pub fn Schedule.count(self, outcome: Outcome) -> Int {
  @rulings.count(night => night.outcome == outcome)
}

pub fn Schedule.runs_of(self, outcome: Outcome) -> List<Run> {
  claim every night: Night {
    runs.include(result, night) == (night < @rulings.size and @rulings[night].outcome == outcome)
  }

  runs.of(@rulings.map(night => night.outcome == outcome))
}

// A bid, with a flag for each Night that says whether it's made then.
data Grant { bid: Bid, applies: List<Bool> }

pub fn for_each_child(agreed: Plan) -> List<Schedule> {
  claim result.size == agreed.children.size
  claim every child in result {
    child.rulings.size == agreed.checked.last - agreed.checked.first + 1
  }

  List.filled_by(agreed.children.size, child => for_child(agreed, child))
}

fn for_child(agreed: Plan, child: ChildId) -> Schedule {
  claim result.rulings.size == agreed.checked.last - agreed.checked.first + 1

  periods = agreed.periods_of(child)
  var grants = List<Grant>()
  for id, clause in agreed.clauses {
    if not clause.children.has(child) { continue }
    grants.append(grants_of(id, clause, agreed.checked, periods))
  }

  Schedule { rulings: decide_each(agreed.checked.size(), grants, agreed.priorities) }
}

fn decide_each(night_count: Size, grants: [Grant], priorities: Set<Priority>) -> List<Ruling> {
  claim result.size == night_count

  List.filled_by(night_count, night => {
    bids = grants.filter_map(grant => if grant.applies[night] { some(grant.bid) } else { none })
    ruling.decide(bids, priorities)
  })
}

fn grants_of(id: ClauseId, clause: Clause, checked: Stretch, periods: [Period]) -> List<Grant> {
  occurrences = unroll(clause.nights, checked, periods)
  is_within = flags(unroll(clause.only, checked, periods).map(found => found.nights), checked)
  is_excepted = flags(unroll(clause.except, checked, periods).map(found => found.nights), checked)
  clause.shares.map(share => {
    turns = occurrences.filter(found => share.turn.includes(found))
    is_turn = flags(turns.map(found => found.nights), checked)
    Grant {
      bid: Bid { clause: id, parent: share.parent },
      applies: List.filled_by(checked.size(), night => {
        is_turn[night] and (clause.only.is_empty() or is_within[night]) and not is_excepted[night]
      }),
    }
  })
}

fn unroll(listed: [Span], checked: Stretch, periods: [Period]) -> List<Occurrence> {
  listed.flat_map(span => span.unroll(checked, periods).occurrences)
}

// Says for each Night whether it's in one of the stretches.
pub fn flags(stretches: [Stretch], checked: Stretch) -> List<Bool> {
  var is_inside = List.filled(checked.size(), false)
  for stretch in stretches {
    inside = stretch.overlap(checked) else continue
    for day in inside.first..=inside.last { is_inside[day - checked.first] = true }
  }

  is_inside
}
