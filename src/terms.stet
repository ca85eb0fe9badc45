// What a plan says about one child's night, in the terms that the claims use. None of this runs.
import ./days { Stretch }
import ./plan { ChildId, Clause, Pick, Plan, Turn }
import ./ruling { Bid, Parent, Priority }
import ./spans { Occurrence, Period, Span }

// Whether one of the spans comes round as this occurrence. The proofs take the dates from `unroll`.
pub spec fn occurs(found: Occurrence, listed: [Span], checked: Stretch, periods: [Period]) -> Bool {
  any span in listed {
    span.unroll(checked, periods) returns _ and span.unroll(checked, periods).occurrences.has(found)
  }
}

// Whether one of the spans has this day, in an occurrence that falls in the turn.
spec fn has_day_in_turn(
  listed: [Span],
  turn: Turn,
  checked: Stretch,
  periods: [Period],
  day: Int,
) -> Bool {
  any found: Occurrence {
    occurs(found, listed, checked, periods)
      and found.nights.first <= day <= found.nights.last
      and turn.has(found)
  }
}

// Whether a recorded stay has this day, in a year of the turn.
pub spec fn is_picked(pick: Pick, turn: Turn, day: Int) -> Bool {
  any stay in pick.picked {
    stay.nights.first <= day <= stay.nights.last and turn.comes_in(stay.year)
  }
}

pub spec fn gives(
  clause: Clause,
  parent: Parent,
  checked: Stretch,
  periods: [Period],
  day: Int,
) -> Bool {
  if clause.pick is some(pick) {
    return any share in clause.shares {
      share.parent == parent and is_picked(pick, share.turn, day)
    }
  }

  (any share in clause.shares {
    share.parent == parent and has_day_in_turn(clause.nights, share.turn, checked, periods, day)
  })
    and (clause.only.is_empty() or has_day_in_turn(clause.only, :always, checked, periods, day))
    and not has_day_in_turn(clause.except, :always, checked, periods, day)
}

// Whether the bid's clause is for this child, and by their calendars gives the night to its parent.
pub spec fn applies(bid: Bid, agreed: Plan, child: ChildId, night: Int) -> Bool {
  bid.clause < agreed.clauses.size
    and agreed.clauses[bid.clause].children.has(child)
    and agreed.periods_of(child) returns _
    and gives(
      agreed.clauses[bid.clause],
      bid.parent,
      agreed.checked,
      agreed.periods_of(child),
      agreed.checked.first + night,
    )
}

// Whether a clause that gives the night to the other parent has a stated priority over the bid's.
pub spec fn yields(bid: Bid, agreed: Plan, child: ChildId, night: Int) -> Bool {
  any rival: Bid {
    applies(rival, agreed, child, night)
      and rival.parent != bid.parent
      and agreed.priorities.has(Priority { higher: rival.clause, lower: bid.clause })
  }
}

// Priorities that would set every clause aside set none aside.
pub spec fn stands(bid: Bid, agreed: Plan, child: ChildId, night: Int) -> Bool {
  applies(bid, agreed, child, night)
    and (not yields(bid, agreed, child, night) or every other: Bid {
      if applies(other, agreed, child, night) { yields(other, agreed, child, night) }
    })
}
