// Tests whether a change to some of a child's nights brings a new breach of a limit.
import ./breaches
import ./plan { Limit }
import ./ruling { Outcome, Parent }
import ./runs { Run }

// `during` has the new outcomes of the stay's nights, and `exempt` the limit's exceptions.
pub fn brings_breach(
  limit: Limit,
  exempt: [Bool],
  before: [Outcome],
  stay: Run,
  during: [Outcome],
) -> Bool {
  require exempt.size == before.size, stay.end <= before.size, during.size == stay.size()

  if during == before[stay.start..stay.end] { return false }

  near = surroundings(before, stay)
  after = before[near.start..stay.start] + during + before[stay.end..near.end]
  has_new_breach(limit, exempt[near.start..near.end], before[near.start..near.end], after)
}

// Widens the stay until it has a night in each home on each side, or reaches the last night there.
// No stretch that touches the stay goes further, and the others don't change.
fn surroundings(nights: [Outcome], stay: Run) -> Run {
  var start = stay.start, end = stay.end
  for parent in Parent.all {
    earlier = nights[..stay.start].find_last_where(night => night == :home(parent))
    later = nights[stay.end..].find_where(night => night == :home(parent))
    start = min(start, earlier else 0)
    end = max(end, later.map(at => stay.end + at + 1) else nights.size)
  }

  Run { start, end }
}

fn has_new_breach(limit: Limit, exempt: [Bool], before: [Outcome], after: [Outcome]) -> Bool {
  limit.parents.any(parent => {
    found = broken_runs(limit, exempt, after, parent)
    if found.is_empty() { return false }
    known = Set.of(broken_runs(limit, exempt, before, parent))
    found.any(run => not known.has(run))
  })
}

fn broken_runs(limit: Limit, exempt: [Bool], nights: [Outcome], parent: Parent) -> List<Run> {
  if not nights.any(night => night is :home(_)) { return [] }
  breaches.runs_past(limit.rule, nights, parent, exempt)
}
