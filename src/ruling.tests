// Clause n bids for `parents[n]`.
fn ruling_on(parents: [Parent], stated: [(Size, Size)]) -> Ruling {
  bids = List.filled_by(parents.size, clause => Bid { clause, parent: parents[clause] })
  decide(bids, Set.of(stated.map(((higher, lower)) => Priority { higher, lower })))
}

test "a night with no clause is a gap, and clauses that agree don't conflict" {
  expect ruling_on([], []).outcome == :gap
  expect ruling_on([:second, :second], []).outcome == :home(:second)
}

test "only a priority between the clauses in dispute settles it" {
  expect ruling_on([:first, :second], []).outcome == :conflict
  expect ruling_on([:first, :second], [(1, 0)]).outcome == :home(:second)
  expect ruling_on([:first, :second], [(0, 7), (7, 1)]).outcome == :conflict
  expect ruling_on([:first, :first, :second], [(0, 1)]).outcome == :conflict
}

test "a clause that was set aside is no party to a conflict" {
  ruling = ruling_on([:first, :second, :first], [(1, 2)])
  expect ruling.outcome == :conflict
  expect ruling.in_force.map(bid => bid.clause) == [0, 1]
}

test "priorities that contradict each other settle nothing" {
  expect ruling_on([:first, :second], [(0, 1), (1, 0)]).outcome == :conflict
}
