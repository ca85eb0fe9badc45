// Finds where a clause couldn't be unrolled for certain, so that the plan isn't called clear there.
import ./days { Stretch }
import ./picks { CalendarNeed }
import ./plan { ChildId, Clause, Plan }
import ./ruling { ClauseId }
import ./schedule
import ./spans { Period, Span, UnknownRun }
import ./tally { ChildNight, Tally }

pub type Doubt = no_calendar(period: Text) | missing_break(period: Text) | unclear_end(ClauseId)

// Whether the span is on a line of a clause or a limit that's for this child.
spec fn is_used(span: Span, agreed: Plan, child: ChildId) -> Bool {
  (any clause in agreed.clauses { clause.children.has(child) and clause.has_span(span) })
    or any limit in agreed.limits { limit.children.has(child) and limit.except.has(span) }
}

spec fn is_covered(agreed: Plan, child: ChildId, name: Text, day: Int) -> Bool {
  any calendar in agreed.calendars {
    calendar.children.has(child)
      and (any period in calendar.periods { period.name == name })
      and any stretch in calendar.covers { stretch.first <= day <= stretch.last }
  }
}

// Whether a child needs the break, and none of their calendars that list it has the night.
pub spec fn needs_uncovered_break(agreed: Plan, name: Text, at: ChildNight) -> Bool {
  at.child < agreed.children.size
    and agreed.checked.first + at.night <= agreed.checked.last
    and (any span: Span { is_used(span, agreed, at.child) and span.uses_period(name) })
    and not is_covered(agreed, at.child, name, agreed.checked.first + at.night)
}

spec fn lists_uncovered(found: Tally<Doubt>, agreed: Plan, children_done: Int) -> Bool {
  every name: Text {
    every at: ChildNight {
      if at.child < children_done and needs_uncovered_break(agreed, name, at) {
        found.lists(:no_calendar(name), at)
      }
    }
  }
}

// Whether a line of the child's clause has a stay whose end is unclear, by the dates from `unroll`.
pub spec fn has_unclear_end(agreed: Plan, child: ChildId, id: ClauseId) -> Bool {
  id < agreed.clauses.size
    and agreed.clauses[id].children.has(child)
    and agreed.periods_of(child) returns _
    and is_unclear(agreed.clauses[id], agreed.checked, agreed.periods_of(child))
}

spec fn is_unclear(clause: Clause, checked: Stretch, periods: [Period]) -> Bool {
  any span: Span {
    clause.has_span(span)
      and span.unroll(checked, periods) returns _
      and not span.unroll(checked, periods).doubtful_starts.is_empty()
  }
}

pub spec fn names_child(found: Tally<Doubt>, cause: Doubt, child: ChildId) -> Bool {
  any at: ChildNight { at.child == child and found.lists(cause, at) }
}

pub fn find(agreed: Plan) -> Tally<Doubt> {
  claim lists_uncovered(result, agreed, agreed.children.size)
  claim every child in 0..agreed.children.size {
    every id: ClauseId {
      if has_unclear_end(agreed, child, id) { names_child(result, :unclear_end(id), child) }
    }
  }

  by_picks = agreed.clauses.flat_map(clause => needs_of_pick(agreed, clause))
  var found = Tally<Doubt>()
  for child in 0..agreed.children.size {
    // Without this, the proof needs a much longer search.
    invariant every earlier in 0..child {
      every id: ClauseId {
        if has_unclear_end(agreed, earlier, id) { names_child(found, :unclear_end(id), earlier) }
      }
    }

    add_missing_calendars(edit found, agreed, child, by_picks)
    add_missing_breaks(edit found, agreed, child)
    add_unclear_ends(edit found, agreed, child)
  }

  found
}

// Whether these are the plan's doubts. The report and the trials of picks share one search for
// them.
pub spec fn are_of(found: Tally<Doubt>, agreed: Plan) -> Bool {
  find(agreed) returns _ and found == find(agreed)
}

// Whether the report has the night under NO CALENDAR, for any break.
pub spec fn is_listed_as_no_calendar(agreed: Plan, at: ChildNight) -> Bool {
  find(agreed) returns _ and any name: Text { find(agreed).lists(:no_calendar(name), at) }
}

pub fn listed_as_no_calendar(found: Tally<Doubt>) -> Set<ChildNight> {
  claim every at: ChildNight {
    result.has(at) == any name: Text { found.lists(:no_calendar(name), at) }
  }

  Set.of(
    found.by_cause.entry_list()
      .filter(entry => entry.key is :no_calendar(_))
      .flat_map(entry => entry.value)
  )
}

fn needs_of_pick(agreed: Plan, clause: Clause) -> List<CalendarNeed> {
  pick = clause.pick else return []
  names = spans.names_in(clause.spans())
  picks.calendar_needs(agreed, clause, pick, clause.children.map(child => picks.Breaks {
    child,
    listed: agreed.periods_of(child),
    unknown: names.flat_map(name => unknown_runs(agreed, child, name)),
  }))
}

fn add_missing_calendars(
  edit found: Tally<Doubt>,
  agreed: Plan,
  child: ChildId,
  by_picks: [CalendarNeed],
) {
  claim found.includes(old found)
  claim every name: Text {
    every at: ChildNight {
      if at.child == child and needs_uncovered_break(agreed, name, at) {
        found.lists(:no_calendar(name), at)
      }
    }
  }

  periods = agreed.periods_of(child)
  used = spans_of(agreed, child)
  needed = spans.names_in(used)
  unknown = needed.flat_map(name => unknown_runs(agreed, child, name))
  for done, name in needed {
    invariant every earlier in needed[..done] {
      every at: ChildNight {
        if at.child == child and needs_uncovered_break(agreed, earlier, at) {
          found.lists(:no_calendar(earlier), at)
        }
      }
    }

    uncertain = used.flat_map(span => span.uncertain_nights(name, agreed.checked, periods, unknown))
      + by_picks
        .filter(each => each.child == child and each.name == name)
        .flat_map(each => each.nights)
    add_missing_calendar(edit found, agreed, child, name, uncertain)
  }
}

fn add_missing_calendar(
  edit found: Tally<Doubt>,
  agreed: Plan,
  child: ChildId,
  name: Text,
  uncertain: [Stretch],
) {
  claim found.includes(old found)
  claim every at: ChildNight {
    if at.child == child and needs_uncovered_break(agreed, name, at) {
      found.lists(:no_calendar(name), at)
    }
  }

  is_known = schedule.flags(covered_dates(agreed, child, name), agreed.checked)
  is_uncertain = schedule.flags(uncertain, agreed.checked)
  for night in 0..agreed.checked.size() {
    if is_uncertain[night] or not is_known[night] {
      found.add([:no_calendar(name)], ChildNight { child, night })
    }
  }
}

fn spans_of(agreed: Plan, child: ChildId) -> List<Span> {
  claim every span: Span { result.has(span) == is_used(span, agreed, child) }

  agreed.clauses.filter(clause => clause.children.has(child)).flat_map(clause => clause.spans())
    + agreed.limits.filter(limit => limit.children.has(child)).flat_map(limit => limit.except)
}

fn covered_dates(agreed: Plan, child: ChildId, name: Text) -> List<Stretch> {
  claim every day: Int {
    is_covered(agreed, child, name, day)
      == any stretch in result { stretch.first <= day <= stretch.last }
  }

  agreed.calendars_of(child)
    .filter(calendar => calendar.periods.any(period => period.name == name))
    .flat_map(calendar => calendar.covers)
}

// The runs of dates that lack a calendar, for one of the clause's children and one of its breaks.
pub fn uncovered_dates(agreed: Plan, clause: Clause) -> List<Stretch> {
  names = spans.names_in(clause.spans())
  days.joined(clause.children.flat_map(child => {
    names.flat_map(name => days.outside(covered_dates(agreed, child, name)))
  }))
}

fn listed_dates(agreed: Plan, child: ChildId, name: Text) -> List<Stretch> {
  agreed.periods_of(child).filter(period => period.name == name).map(period => period.nights)
}

// Where there may be breaks of this name that aren't listed. None would overlap one that is.
fn unknown_runs(agreed: Plan, child: ChildId, name: Text) -> List<UnknownRun> {
  days.outside(covered_dates(agreed, child, name) + listed_dates(agreed, child, name))
    .map(dates => UnknownRun { name, dates })
}

fn add_missing_breaks(edit found: Tally<Doubt>, agreed: Plan, child: ChildId) {
  claim found.includes(old found)

  for name in spans.names_in(spans_of(agreed, child)) {
    for night, is_skipped in schedule.flags(skipped_years(agreed, child, name), agreed.checked) {
      if is_skipped {
        found.add([:missing_break(name)], ChildNight { child, night })
      }
    }
  }
}

// The runs of covered dates that are too long to have no break of this name, if it comes each year.
fn skipped_years(agreed: Plan, child: ChildId, name: Text) -> List<Stretch> {
  listed = listed_dates(agreed, child, name)
  shortest = listed.map(nights => nights.size()).min() else return []
  days.outside(listed + days.outside(covered_dates(agreed, child, name)))
    .filter(without => without.size() + shortest > 365 + spans.five_weeks)
}

fn add_unclear_ends(edit found: Tally<Doubt>, agreed: Plan, child: ChildId) {
  claim found.includes(old found)
  claim every id: ClauseId {
    if has_unclear_end(agreed, child, id) { names_child(found, :unclear_end(id), child) }
  }

  periods = agreed.periods_of(child)
  for id, clause in agreed.clauses {
    invariant every earlier: ClauseId {
      if earlier < id and has_unclear_end(agreed, child, earlier) {
        names_child(found, :unclear_end(earlier), child)
      }
    }

    if not clause.children.has(child) { continue }
    for done, start in doubtful_starts(clause, agreed.checked, periods) {
      invariant done == 0 or names_child(found, :unclear_end(id), child)

      // A stay that began before the dates checked is in doubt from the first of them.
      found.add([:unclear_end(id)], ChildNight {
        child,
        night: max(start - agreed.checked.first, 0),
      })
    }
  }
}

fn doubtful_starts(clause: Clause, checked: Stretch, periods: [Period]) -> List<days.Day> {
  claim result.is_empty() != is_unclear(clause, checked, periods)

  clause.spans().flat_map(span => span.unroll(checked, periods).doubtful_starts)
}
