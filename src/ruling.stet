// Decides one child's night, from the clauses that apply to it and the stated priorities.

// A parent's place on the plan's `parents` line. Names never reach this module.
pub type Parent = first | second

pub fn Parent.other(self) -> Parent {
  claim result != self

  if self == :first { :second } else { :first }
}

// A clause's place in the plan.
pub type ClauseId = Size

// A clause's say that a night belongs to a parent.
pub data Bid { clause: ClauseId, parent: Parent }

pub data Priority { higher: ClauseId, lower: ClauseId }

pub type Outcome = home(Parent) | gap | conflict

// `in_force` has the bids that no priority set aside.
pub type Ruling { pub readonly outcome: Outcome, pub readonly in_force: List<Bid> }
  claim (@outcome == :gap) == @in_force.is_empty()
  claim if @outcome is :home(parent) {
    every bid in @in_force { bid.parent == parent }
  }
  claim (@outcome == :conflict) == (favors(@in_force, :first) and favors(@in_force, :second))

pub spec fn favors(bids: [Bid], parent: Parent) -> Bool { bids.any(bid => bid.parent == parent) }

fn is_set_aside(bid: Bid, bids: [Bid], priorities: Set<Priority>) -> Bool {
  bids.any(rival => {
    rival.parent != bid.parent
      and priorities.has(Priority { higher: rival.clause, lower: bid.clause })
  })
}

// Whether each of the other parent's bids yields to one of this parent's, by a stated priority.
pub spec fn prevails(parent: Parent, bids: [Bid], priorities: Set<Priority>) -> Bool {
  every lost in bids {
    lost.parent == parent or any won in bids {
      won.parent == parent and priorities.has(Priority { higher: won.clause, lower: lost.clause })
    }
  }
}

// Whether a bid for the other parent has a stated priority over this one.
pub spec fn is_outranked(bid: Bid, bids: [Bid], priorities: Set<Priority>) -> Bool {
  any rival in bids {
    rival.parent != bid.parent
      and priorities.has(Priority { higher: rival.clause, lower: bid.clause })
  }
}

pub fn decide(bids: [Bid], priorities: Set<Priority>) -> Ruling {
  claim (result.outcome == :gap) == bids.is_empty()
  claim every parent: Parent {
    (result.outcome == :home(parent))
      == (prevails(parent, bids, priorities) and not prevails(parent.other(), bids, priorities))
  }

  // Nobody gets a night that no clause gives them, and without priorities no dispute is settled.
  claim if result.outcome is :home(parent) { favors(bids, parent) }
  claim if priorities.is_empty() and favors(bids, :first) and favors(bids, :second) {
    result.outcome == :conflict
  }

  claim every bid in result.in_force { bids.has(bid) }
  claim every bid in bids {
    result.in_force.has(bid)
      == (not is_outranked(bid, bids, priorities)
        or every other in bids { is_outranked(other, bids, priorities) })
  }

  standing = bids.filter(bid => not is_set_aside(bid, bids, priorities))

  // Priorities that run in a circle can set every bid aside, and then they settle nothing.
  in_force = if standing.is_empty() { copy bids } else { standing }
  for_first = in_force.any(bid => bid.parent == :first)
  for_second = in_force.any(bid => bid.parent == :second)
  Ruling { outcome: outcome_of(for_first, for_second), in_force }
}

table outcome_of(for_first: Bool, for_second: Bool) -> Outcome {
  true  | true  => :conflict
  true  | false => :home(:first)
  false | true  => :home(:second)
  false | false => :gap
}
