// Tests whether a change to some of a child's nights brings a new breach of a limit.
import ./breaches
import ./plan { Limit, Rule }
import ./ruling { Outcome, Parent }
import ./runs { Run }

pub spec fn breaks(
  run: Run,
  parent: Parent,
  limit: Limit,
  exempt: [Bool],
  nights: [Outcome],
) -> Bool {
  limit.parents.has(parent)
    and breaches.passes(run, limit.rule, nights, parent)
    and (any night in run.start..run.end { exempt.get(night) == false })
    and any night in nights { night is :home(_) }
}

// Whether some stretch breaks the limit afterward, and didn't before with that parent and dates.
pub spec fn is_risky(limit: Limit, exempt: [Bool], before: [Outcome], after: [Outcome]) -> Bool {
  any run: Run {
    any parent: Parent {
      breaks(run, parent, limit, exempt, after) and not breaks(run, parent, limit, exempt, before)
    }
  }
}

// `during` has the new outcomes of the stay's nights, and `exempt` the limit's exceptions.
pub fn brings_breach(
  limit: Limit,
  exempt: [Bool],
  before: [Outcome],
  stay: Run,
  during: [Outcome],
) -> Bool {
  require exempt.size == before.size, stay.end <= before.size, during.size == stay.size()

  claim result
    == is_risky(limit, exempt, before, before[..stay.start] + during + before[stay.end..])

  if during == before[stay.start..stay.end] { return false }

  near = surroundings(before, stay)
  after = before[near.start..stay.start] + during + before[stay.end..near.end]
  spec whole = before[..stay.start] + during + before[stay.end..]
  proof only_the_surroundings_matter(limit, exempt, before, whole, stay, near)
  has_new_breach(limit, exempt[near.start..near.end], before[near.start..near.end], after)
}

// Widens the stay until it has a night in each home on each side, or there are no more nights.
// No stretch that touches the stay goes further, and the others don't change.
fn surroundings(nights: [Outcome], stay: Run) -> Run {
  require stay.end <= nights.size

  claim surrounds(result, stay, nights)

  (one, other) = (reach(nights, stay, :first), reach(nights, stay, :second))
  Run { start: min(one.start, other.start), end: max(one.end, other.end) }
}

fn reach(nights: [Outcome], stay: Run, parent: Parent) -> Run {
  require stay.end <= nights.size

  claim reaches(result, stay, nights, parent)

  earlier = nights[..stay.start].find_last_where(night => night == :home(parent))
  later = nights[stay.end..].find_where(night => night == :home(parent))
  Run { start: earlier else 0, end: later.map(at => stay.end + at + 1) else nights.size }
}

spec fn reaches(near: Run, stay: Run, nights: [Outcome], parent: Parent) -> Bool {
  near.start <= stay.start
    and stay.end <= near.end <= nights.size
    and (near.start == 0 or any at in near.start..stay.start { nights[at] == :home(parent) })
    and (near.end == nights.size or any at in stay.end..near.end { nights[at] == :home(parent) })
}

spec fn surrounds(near: Run, stay: Run, nights: [Outcome]) -> Bool {
  reaches(near, stay, nights, :first) and reaches(near, stay, nights, :second)
}

fn has_new_breach(limit: Limit, exempt: [Bool], before: [Outcome], after: [Outcome]) -> Bool {
  require exempt.size == before.size, after.size == before.size

  claim result == is_risky(limit, exempt, before, after)

  limit.parents.any(parent => {
    found = broken_runs(limit, exempt, after, parent)
    if found.is_empty() { return false }
    known = Set.of(broken_runs(limit, exempt, before, parent))
    found.any(run => not known.has(run))
  })
}

fn broken_runs(limit: Limit, exempt: [Bool], nights: [Outcome], parent: Parent) -> List<Run> {
  require exempt.size == nights.size

  claim if limit.parents.has(parent) {
    every run: Run {
      result.has(run) == breaks(run, parent, limit, exempt, nights)
    }
  }

  if not nights.any(night => night is :home(_)) { return [] }
  breaches.runs_past(limit.rule, nights, parent, exempt)
}

spec fn differs_only_in(stay: Run, before: [Outcome], after: [Outcome]) -> Bool {
  after.size == before.size
    and every at in 0..before.size { stay.start <= at < stay.end or after[at] == before[at] }
}

spec fn is_new(
  run: Run,
  parent: Parent,
  limit: Limit,
  exempt: [Bool],
  before: [Outcome],
  after: [Outcome],
) -> Bool {
  breaks(run, parent, limit, exempt, after) and not breaks(run, parent, limit, exempt, before)
}

proof fn only_the_surroundings_matter(
  limit: Limit,
  exempt: [Bool],
  before: [Outcome],
  after: [Outcome],
  stay: Run,
  near: Run,
) {
  require exempt.size == before.size,
    differs_only_in(stay, before, after),
    surrounds(near, stay, before)

  spec (from, to) = (near.start, near.end)
  claim is_risky(limit, exempt, before, after)
    == is_risky(limit, exempt[from..to], before[from..to], after[from..to])

  if from == 0 and to == before.size {
    prove exempt[from..to] == exempt and before[from..to] == before and after[from..to] == after
    return
  }

  prove (any night in before[from..to] { night is :home(_) })
    and any night in after[from..to] { night is :home(_) }
  prove (any night in before { night is :home(_) }) and any night in after { night is :home(_) }
  prove surrounds(near, stay, after)
  spec inner = Run { start: stay.start - from, end: stay.end - from }
  prove differs_only_in(inner, before[from..to], after[from..to])

  prove every run: Run {
    every parent: Parent {
      if is_new(run, parent, limit, exempt, before, after) {
        is_risky(limit, exempt[from..to], before[from..to], after[from..to])
      }
    }
  } by {
    if is_new(run, parent, limit, exempt, before, after) {
      far_runs_are_unchanged(limit.rule, before, after, stay, run, parent)
      near_runs_are_inside(limit.rule, after, stay, near, run, parent)
      spec moved = Run { start: run.start - from, end: run.end - from }
      near_runs_are_seen(limit, exempt, before, stay, near, run, moved, parent)
      near_runs_are_seen(limit, exempt, after, stay, near, run, moved, parent)
      prove is_new(moved, parent, limit, exempt[from..to], before[from..to], after[from..to])
    }
  }

  prove every moved: Run {
    every parent: Parent {
      if is_new(moved, parent, limit, exempt[from..to], before[from..to], after[from..to]) {
        is_risky(limit, exempt, before, after)
      }
    }
  } by {
    if is_new(moved, parent, limit, exempt[from..to], before[from..to], after[from..to]) {
      far_runs_are_unchanged(limit.rule, before[from..to], after[from..to], inner, moved, parent)
      spec run = Run { start: moved.start + from, end: moved.end + from }
      near_runs_are_seen(limit, exempt, before, stay, near, run, moved, parent)
      near_runs_are_seen(limit, exempt, after, stay, near, run, moved, parent)
      prove is_new(run, parent, limit, exempt, before, after)
    }
  }
}

spec fn touches(run: Run, stay: Run) -> Bool { run.start <= stay.end and stay.start <= run.end }

proof fn far_runs_are_unchanged(
  rule: Rule,
  before: [Outcome],
  after: [Outcome],
  stay: Run,
  run: Run,
  parent: Parent,
) {
  require differs_only_in(stay, before, after)

  claim touches(run, stay)
    or breaches.passes(run, rule, before, parent) == breaches.passes(run, rule, after, parent)
}

proof fn near_runs_are_inside(
  rule: Rule,
  nights: [Outcome],
  stay: Run,
  near: Run,
  run: Run,
  parent: Parent,
) {
  require surrounds(near, stay, nights),
    touches(run, stay),
    breaches.passes(run, rule, nights, parent)

  claim near.start <= run.start and run.end <= near.end
}

// `moved` is the run, counted from the start of `near`.
proof fn near_runs_are_seen(
  limit: Limit,
  exempt: [Bool],
  nights: [Outcome],
  stay: Run,
  near: Run,
  run: Run,
  moved: Run,
  parent: Parent,
) {
  require exempt.size == nights.size,
    surrounds(near, stay, nights),
    touches(run, stay),
    run.end <= near.end
  require moved.start == run.start - near.start, moved.end == run.end - near.start
  require any night in nights[near.start..near.end] { night is :home(_) }

  claim breaks(run, parent, limit, exempt, nights)
    == breaks(moved, parent, limit, exempt[near.start..near.end], nights[near.start..near.end])
}

pub proof fn is_spliced(before: [Outcome], stay: Run, during: [Outcome], after: [Outcome]) {
  require stay.end <= before.size, during.size == stay.end - stay.start, after.size == before.size
  require every at in 0..after.size {
    after[at] == if stay.start <= at < stay.end { during[at - stay.start] } else { before[at] }
  }

  claim after == before[..stay.start] + during + before[stay.end..]
}
