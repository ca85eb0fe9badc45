// What one pick would do to a plan, in the terms that the claims use, and a proof that recording it
// does just that. None of this runs.
import ./breaches
import ./days { Stretch }
import ./notices { Notice }
import ./plan { ChildId, Limit, Plan }
import ./risks
import ./ruling { Bid, Outcome, Parent, Priority }
import ./runs { Run }
import ./schedule { Schedule }
import ./terms { applies }

// Whether each of the other parent's bids yields to one of this parent's, once `extra` is made too.
pub spec fn prevails(parent: Parent, extra: Bid, agreed: Plan, child: ChildId, night: Int) -> Bool {
  every lost: Bid {
    if lost.parent != parent and (lost == extra or applies(lost, agreed, child, night)) {
      any won: Bid {
        won.parent == parent
          and (won == extra or applies(won, agreed, child, night))
          and agreed.priorities.has(Priority { higher: won.clause, lower: lost.clause })
      }
    }
  }
}

pub spec fn outcome(extra: Bid, agreed: Plan, child: ChildId, night: Int) -> Outcome {
  opaque

  for_first = prevails(:first, extra, agreed, child, night)
  for_second = prevails(:second, extra, agreed, child, night)
  if for_first == for_second {
    :conflict
  } else if for_first {
    :home(:first)
  } else {
    :home(:second)
  }
}

// The child's outcomes, if the bid is also made on the nights of the stay.
pub spec fn outcomes(
  bid: Bid,
  stay: Stretch,
  agreed: Plan,
  child: ChildId,
  before: Schedule,
) -> [Outcome] {
  claim result.size == before.rulings.size
  claim every night in 0..result.size {
    result[night]
      == if stay.first <= agreed.checked.first + night <= stay.last {
        outcome(bid, agreed, child, night)
      } else {
        before.rulings[night].outcome
      }
  }

  range_list(0, before.rulings.size).map(night => {
    if stay.first <= agreed.checked.first + night <= stay.last {
      outcome(bid, agreed, child, night)
    } else {
      before.rulings.get(night)?.outcome else :gap
    }
  })
}

pub spec fn exemptions(agreed: Plan, limit: Limit, child: ChildId) -> [Bool] {
  claim result.size == agreed.checked.last - agreed.checked.first + 1
  claim every night in 0..result.size {
    result[night] == breaches.is_exempt(agreed, limit, child, night)
  }

  range_list(0, agreed.checked.last - agreed.checked.first + 1)
    .map(night => breaches.is_exempt(agreed, limit, child, night))
}

pub spec fn is_risky(
  limit: Limit,
  bid: Bid,
  stay: Stretch,
  agreed: Plan,
  child: ChildId,
  before: Schedule,
) -> Bool {
  risks.is_risky(
    limit,
    exemptions(agreed, limit, child),
    before.outcomes(),
    outcomes(bid, stay, agreed, child, before),
  )
}

pub proof fn recording_has_these_outcomes(
  agreed: Plan,
  notice: Notice,
  recorded: Plan,
  child: ChildId,
  before: Schedule,
  after: Schedule,
) {
  require notices.records(recorded, agreed, [notice]), agreed.periods_of(child) returns _
  require before.follows(agreed, child), after.follows(recorded, child)

  claim every night in 0..after.rulings.size {
    after.rulings[night].outcome
      == if notice.is_for(agreed, child, night) {
        outcome(notice.bid, agreed, child, night)
      } else {
        before.rulings[night].outcome
      }
  } by {
    notices.only_their_bids_are_added(recorded, agreed, [notice], child, night)
    if notice.is_for(agreed, child, night) {
      one_more_bid(agreed, recorded, notice.bid, child, night, after.rulings[night])
    } else {
      same_bids(agreed, recorded, child, night, before.rulings[night], after.rulings[night])
    }
  }
}

proof fn one_more_bid(
  agreed: Plan,
  recorded: Plan,
  extra: Bid,
  child: ChildId,
  night: Int,
  after: ruling.Ruling,
) {
  require recorded.priorities == agreed.priorities
  require every bid: Bid {
    applies(bid, recorded, child, night) == (bid == extra or applies(bid, agreed, child, night))
  }

  require every bid: Bid {
    after.in_force.has(bid) == terms.stands(bid, recorded, child, night)
  }

  claim after.outcome == outcome(extra, agreed, child, night)

  is_the_outcome(after.outcome, extra, agreed, child, night)
}

pub proof fn is_the_outcome(found: Outcome, extra: Bid, agreed: Plan, child: ChildId, night: Int) {
  spec for_first = prevails(:first, extra, agreed, child, night)
  spec for_second = prevails(:second, extra, agreed, child, night)

  require found != :gap
  require (found == :home(:first)) == (for_first and not for_second)
  require (found == :home(:second)) == (for_second and not for_first)

  claim found == outcome(extra, agreed, child, night) by {
    unfold outcome(extra, agreed, child, night)
  }
}

proof fn same_bids(
  agreed: Plan,
  recorded: Plan,
  child: ChildId,
  night: Int,
  before: ruling.Ruling,
  after: ruling.Ruling,
) {
  require recorded.priorities == agreed.priorities
  require every bid: Bid {
    applies(bid, recorded, child, night) == applies(bid, agreed, child, night)
  }

  require every bid: Bid {
    before.in_force.has(bid) == terms.stands(bid, agreed, child, night)
  }

  require every bid: Bid {
    after.in_force.has(bid) == terms.stands(bid, recorded, child, night)
  }

  claim after.outcome == before.outcome
}

// Whether a stretch breaks the limit once a pick is recorded, and didn't with that parent and
// dates.
pub spec fn has_new_breach(
  limit: Limit,
  child: ChildId,
  agreed: Plan,
  before: Schedule,
  recorded: Plan,
  after: Schedule,
) -> Bool {
  any run: Run {
    any parent: Parent {
      breaches.breaks(run, parent, recorded, limit, child, after)
        and not breaches.breaks(run, parent, agreed, limit, child, before)
    }
  }
}

pub proof fn recording_has_these_risks(
  agreed: Plan,
  notice: Notice,
  recorded: Plan,
  child: ChildId,
  before: Schedule,
  after: Schedule,
  limit: Limit,
) {
  require notices.records(recorded, agreed, [notice]), agreed.periods_of(child) returns _
  require before.follows(agreed, child), after.follows(recorded, child)

  claim has_new_breach(limit, child, agreed, before, recorded, after)
    == (agreed.clauses[notice.bid.clause].children.has(child)
      and is_risky(limit, notice.bid, notice.stay.nights, agreed, child, before))

  recording_has_these_outcomes(agreed, notice, recorded, child, before, after)
  spec expected = outcomes(notice.bid, notice.stay.nights, agreed, child, before)
  if agreed.clauses[notice.bid.clause].children.has(child) {
    prove every night in 0..expected.size { after.outcomes()[night] == expected[night] }
    prove after.outcomes() == expected
  } else {
    prove after.outcomes() == before.outcomes()
  }

  spec exempt = exemptions(agreed, limit, child)
  prove every night: Int {
    breaches.is_exempt(recorded, limit, child, night)
      == breaches.is_exempt(agreed, limit, child, night)
  }

  prove every run: Run {
    every parent: Parent {
      breaches.breaks(run, parent, agreed, limit, child, before)
        == risks.breaks(run, parent, limit, exempt, before.outcomes())
    }
  }

  prove every run: Run {
    every parent: Parent {
      breaches.breaks(run, parent, recorded, limit, child, after)
        == risks.breaks(run, parent, limit, exempt, after.outcomes())
    }
  }
}
