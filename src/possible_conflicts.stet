// Finds the conflicts that picks for the open years could bring, alone or together.
import ./findings { Pair }
import ./picks { OpenYear }
import ./plan { ChildId, Plan }
import ./ruling { Bid, Priority }
import ./schedule { Grant }
import ./tally { ChildNight, Tally }

pub fn find(agreed: Plan, open: [OpenYear]) -> Tally<Pair> {
  var found = Tally<Pair>()
  for child in 0..agreed.children.size {
    offers = offers_for(agreed, open, child)
    if offers.is_empty() { continue }

    grants = schedule.grants_for(agreed, child)
    for night in 0..agreed.checked.size() {
      offered = schedule.bids_on(offers, night)
      if offered.is_empty() { continue }

      pairs = new_pairs(schedule.bids_on(grants, night), offered, agreed.priorities)
      found.add(pairs, ChildNight { child, night })
    }
  }

  found
}

// The bids that picks could make for the child, each with the nights that one of them has.
fn offers_for(agreed: Plan, open: [OpenYear], child: ChildId) -> List<Grant> {
  open
    .filter(each => agreed.clauses[each.clause].children.has(child))
    .group_by(each => each.bid())
    .map((bid, own) => Grant {
      bid,
      applies: schedule.flags(own.flat_map(each => each.stays), agreed.checked),
    })
}

// The pairs that would collide if some of the offered bids were made, and don't already. A further
// bid can only set others aside, so it's enough to try them one and two at a time.
fn new_pairs(made: [Bid], offered: [Bid], priorities: Set<Priority>) -> List<Pair> {
  known = Set.of(colliding(made, priorities))
  pairs = offered.flat_map(one => {
    offered.flat_map(another => colliding(made + [one, another], priorities))
  })

  Set.of(pairs).keys().filter(pair => not known.has(pair))
}

fn colliding(bids: [Bid], priorities: Set<Priority>) -> List<Pair> {
  findings.colliding_pairs(ruling.decide(bids, priorities))
}
