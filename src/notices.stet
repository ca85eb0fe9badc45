// What it means to record picks in a plan, in the terms that the claims use. None of this runs.
import ./plan { ChildId, Clause, Plan }
import ./ruling { Bid, ClauseId }
import ./spans { Occurrence }
import ./terms { applies }

// A `picked:` line, with the clause that it's in and the parent whose year it is.
pub data Notice { bid: Bid, stay: Occurrence }

// Whether `recorded` is `agreed` with these `picked:` lines added.
pub spec fn records(recorded: Plan, agreed: Plan, given: [Notice]) -> Bool {
  recorded == Plan { ..agreed, clauses: recorded.clauses }
    and recorded.clauses.size == agreed.clauses.size
    and (every id in 0..agreed.clauses.size {
      adds(recorded.clauses[id], agreed.clauses[id], id, given)
    })
    and every notice in given {
      notice.bid.clause < agreed.clauses.size
        and is_by_picker(notice, agreed.clauses[notice.bid.clause])
    }
}

spec fn adds(after: Clause, before: Clause, id: ClauseId, given: [Notice]) -> Bool {
  earlier = before.pick else return after == before
  later = after.pick else return false
  after == Clause { ..before, pick: after.pick } and every stay: Occurrence {
    later.picked.has(stay)
      == (earlier.picked.has(stay)
        or any notice in given { notice.bid.clause == id and notice.stay == stay })
  }
}

// Whether the clause has a pick, which in that year is for that parent alone.
spec fn is_by_picker(notice: Notice, clause: Clause) -> Bool {
  clause.pick is not none
    and (any share in clause.shares { share.turn.comes_in(notice.stay.year) })
    and every share in clause.shares {
      if share.turn.comes_in(notice.stay.year) { share.parent == notice.bid.parent }
    }
}

pub spec fn Notice.is_for(self, agreed: Plan, child: ChildId, night: Int) -> Bool {
  @bid.clause < agreed.clauses.size
    and agreed.clauses[@bid.clause].children.has(child)
    and @stay.nights.first <= agreed.checked.first + night <= @stay.nights.last
}

pub proof fn only_their_bids_are_added(
  recorded: Plan,
  agreed: Plan,
  given: [Notice],
  child: ChildId,
  night: Int,
) {
  require records(recorded, agreed, given), agreed.periods_of(child) returns _

  claim every bid: Bid {
    applies(bid, recorded, child, night)
      == (applies(bid, agreed, child, night)
        or any notice in given { notice.bid == bid and notice.is_for(agreed, child, night) })
  }
}

// On a night outside all its recorded stays, a clause with a pick gives nothing to anyone.
pub proof fn no_other_night_is_given(agreed: Plan, bid: Bid, child: ChildId, night: Int) {
  require applies(bid, agreed, child, night)

  claim if agreed.clauses[bid.clause].pick is some(pick) {
    any stay in pick.picked {
      stay.nights.first <= agreed.checked.first + night <= stay.nights.last
    }
  }
}
