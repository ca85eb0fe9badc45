// Finds the conflicts that picks for the open years could bring, alone or together.
import ./days { Stretch }
import ./findings { Pair }
import ./notices { Notice }
import ./picks { OpenYear }
import ./plan { ChildId, Plan }
import ./ruling { Bid, Priority }
import ./schedule { Grant, Schedule, makes }
import ./tally { ChildNight, Tally }
import ./terms { applies, stands, yields }

// Whether a possible pick or a shorter stay that would make the bid has this day.
spec fn has_day(bid: Bid, open: [OpenYear], day: Int) -> Bool {
  any each in open {
    each.bid() == bid
      and any stay: Stretch { each.has_stay(stay) and stay.first <= day <= stay.last }
  }
}

spec fn is_offered(bid: Bid, agreed: Plan, open: [OpenYear], child: ChildId, night: Int) -> Bool {
  bid.clause < agreed.clauses.size
    and agreed.clauses[bid.clause].children.has(child)
    and has_day(bid, open, agreed.checked.first + night)
}

spec fn are_sides(one: Bid, another: Bid, pair: Pair) -> Bool {
  one.parent != another.parent and one.clause == pair.earlier and another.clause == pair.later
}

// Whether the bid is made or offered, and yields neither to its rival nor to any that's made.
spec fn holds_out(bid: Bid, rival: Bid, agreed: Plan, open: [OpenYear], at: ChildNight) -> Bool {
  (applies(bid, agreed, at.child, at.night) or is_offered(bid, agreed, open, at.child, at.night))
    and not yields(bid, agreed, at.child, at.night)
    and not agreed.priorities.has(Priority { higher: rival.clause, lower: bid.clause })
}

// Whether picks could bring the pair into a conflict that it isn't in already.
spec fn could_collide(pair: Pair, agreed: Plan, open: [OpenYear], at: ChildNight) -> Bool {
  at.child < agreed.children.size
    and agreed.checked.first + at.night <= agreed.checked.last
    and (any one: Bid {
      any another: Bid {
        are_sides(one, another, pair)
          and holds_out(one, another, agreed, open, at)
          and holds_out(another, one, agreed, open, at)
      }
    })
    and every one: Bid {
      every another: Bid {
        not (are_sides(one, another, pair)
          and stands(one, agreed, at.child, at.night)
          and stands(another, agreed, at.child, at.night))
      }
    }
}

// However many picks are recorded, whole or shorter, a conflict was there before or was listed as
// possible. This supposes that the priorities don't run in a circle, so that they leave some clause
// standing.
pub proof fn no_conflict_is_unforeseen(
  agreed: Plan,
  open: [OpenYear],
  given: [Notice],
  recorded: Plan,
  before: Schedule,
  after: Schedule,
  pair: Pair,
  at: ChildNight,
) {
  require notices.records(recorded, agreed, given)
  require every notice in given {
    any each in open {
      each.bid() == notice.bid and any stay: Stretch {
        each.has_stay(stay)
          and stay.first <= notice.stay.nights.first
          and notice.stay.nights.last <= stay.last
      }
    }
  }

  require at.child < agreed.children.size, agreed.periods_of(at.child) returns _
  require before.follows(agreed, at.child), after.follows(recorded, at.child)
  require at.night < after.rulings.size, findings.collides(pair, after.rulings[at.night])
  require any bid: Bid {
    applies(bid, recorded, at.child, at.night) and not yields(bid, recorded, at.child, at.night)
  }

  claim if find(agreed, open) returns possible {
    findings.collides(pair, before.rulings[at.night]) or possible.lists(pair, at)
  }

  notices.only_their_bids_are_added(recorded, agreed, given, at.child, at.night)
  prove every notice in given {
    if notice.is_for(agreed, at.child, at.night) {
      is_offered(notice.bid, agreed, open, at.child, at.night)
    }
  }

  prove findings.collides(pair, before.rulings[at.night]) or could_collide(pair, agreed, open, at)
}

pub fn find(agreed: Plan, open: [OpenYear]) -> Tally<Pair> {
  claim every pair: Pair {
    every at: ChildNight {
      if could_collide(pair, agreed, open, at) { result.lists(pair, at) }
    }
  }

  var found = Tally<Pair>()
  for child in 0..agreed.children.size {
    invariant every pair: Pair {
      every at: ChildNight {
        if at.child < child and could_collide(pair, agreed, open, at) { found.lists(pair, at) }
      }
    }

    add_for_child(edit found, agreed, open, child)
  }

  found
}

fn add_for_child(edit found: Tally<Pair>, agreed: Plan, open: [OpenYear], child: ChildId) {
  claim found.includes(old found)
  claim every pair: Pair {
    every at: ChildNight {
      if at.child == child and could_collide(pair, agreed, open, at) { found.lists(pair, at) }
    }
  }

  offers = offers_for(agreed, open, child)
  if offers.is_empty() { return }

  grants = schedule.grants_for(agreed, child)
  for night in 0..agreed.checked.size() {
    invariant every pair: Pair {
      every at: ChildNight {
        if at.child == child and at.night < night and could_collide(pair, agreed, open, at) {
          found.lists(pair, at)
        }
      }
    }

    at = ChildNight { child, night }
    found.add(pairs_on(agreed, open, grants, offers, at), at)
  }
}

fn pairs_on(
  agreed: Plan,
  open: [OpenYear],
  grants: [Grant],
  offers: [Grant],
  at: ChildNight,
) -> List<Pair> {
  proved require every bid: Bid {
    makes(grants, bid, at.night) == applies(bid, agreed, at.child, at.night)
  }

  proved require every bid: Bid {
    if is_offered(bid, agreed, open, at.child, at.night) { makes(offers, bid, at.night) }
  }

  claim every pair: Pair {
    if could_collide(pair, agreed, open, at) { result.has(pair) }
  }

  offered = schedule.bids_on(offers, at.night)
  if offered.is_empty() { return [] }

  made = schedule.bids_on(grants, at.night)
  prove every bid: Bid {
    ruling.is_outranked(bid, made, agreed.priorities) == yields(bid, agreed, at.child, at.night)
  }

  decided = ruling.decide(made, agreed.priorities)
  prove every bid: Bid {
    decided.in_force.has(bid) == stands(bid, agreed, at.child, at.night)
  }

  prove every pair: Pair {
    if could_collide(pair, agreed, open, at) { not findings.collides(pair, decided) }
  }

  prove every pair: Pair {
    if could_collide(pair, agreed, open, at) {
      any one in offered {
        any another in offered { meets_with(pair, made, one, another, agreed.priorities) }
      }
    }
  } by {
    one_or_two_offers_are_enough(pair, made, offered, agreed.priorities)
  }

  new_pairs(made, offered, agreed.priorities, Set.of(findings.colliding_pairs(decided)))
}

// The bids that picks could make for the child, each with the nights that one of them has.
fn offers_for(agreed: Plan, open: [OpenYear], child: ChildId) -> List<Grant> {
  claim every night in 0..agreed.checked.last - agreed.checked.first + 1 {
    every bid: Bid {
      if is_offered(bid, agreed, open, child, night) { makes(result, bid, night) }
    }
  }

  Set.of(open.map(each => each.bid()))
    .keys()
    .filter(bid => agreed.clauses[bid.clause].children.has(child))
    .map(bid => Grant { bid, applies: nights_offered(bid, open, agreed.checked) })
}

fn nights_offered(bid: Bid, open: [OpenYear], checked: Stretch) -> List<Bool> {
  claim result.size == checked.last - checked.first + 1
  claim every night in 0..result.size { result[night] == has_day(bid, open, checked.first + night) }

  own = open.filter(each => each.bid() == bid)
  schedule.flags(own.flat_map(each => each.stays + each.longest_shorter_stays), checked)
}

// Whether the bids would collide as the pair, if they were both among those made.
spec fn meet(one: Bid, another: Bid, pair: Pair, made: [Bid], priorities: Set<Priority>) -> Bool {
  are_sides(one, another, pair)
    and not ruling.is_outranked(one, made, priorities)
    and not ruling.is_outranked(another, made, priorities)
    and not priorities.has(Priority { higher: one.clause, lower: another.clause })
    and not priorities.has(Priority { higher: another.clause, lower: one.clause })
}

// The pairs that would collide if some of the offered bids were made, and aren't `known` to. A
// further bid can only set others aside, so it's enough to try them one and two at a time.
fn new_pairs(
  made: [Bid],
  offered: [Bid],
  priorities: Set<Priority>,
  known: Set<Pair>,
) -> List<Pair> {
  claim every pair: Pair {
    every one in offered {
      every another in offered {
        if meets_with(pair, made, one, another, priorities) { result.has(pair) or known.has(pair) }
      }
    }
  }

  var pairs = List<Pair>()
  for done, first in offered {
    invariant every pair: Pair {
      every one in offered[..done] {
        every another in offered {
          if meets_with(pair, made, one, another, priorities) { pairs.has(pair) }
        }
      }
    }

    pairs.append(offered.flat_map(second => colliding_with(made, first, second, priorities)))
  }

  Set.of(pairs).keys().filter(pair => not known.has(pair))
}

spec fn meets_with(
  pair: Pair,
  made: [Bid],
  one: Bid,
  another: Bid,
  priorities: Set<Priority>,
) -> Bool {
  meet(one, another, pair, made, priorities)
    or (one == another and any third in made {
      meet(one, third, pair, made, priorities) or meet(third, one, pair, made, priorities)
    })
}

fn colliding_with(made: [Bid], one: Bid, another: Bid, priorities: Set<Priority>) -> List<Pair> {
  claim every pair: Pair {
    if meets_with(pair, made, one, another, priorities) { result.has(pair) }
  }

  findings.colliding_pairs(ruling.decide(made + [one, another], priorities))
}

proof fn one_or_two_offers_are_enough(
  pair: Pair,
  made: [Bid],
  offered: [Bid],
  priorities: Set<Priority>,
) {
  claim every one: Bid {
    every another: Bid {
      if meet(one, another, pair, made, priorities)
          and ((offered.has(one) and (offered.has(another) or made.has(another)))
            or (made.has(one) and offered.has(another))) {
        any first in offered {
          any second in offered { meets_with(pair, made, first, second, priorities) }
        }
      }
    }
  }
}
