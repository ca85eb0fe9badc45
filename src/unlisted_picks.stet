// Finds the nights that could be picked if there's a break on dates that no calendar covers. A stay
// ties its nights together, so one that's in doubt puts others in doubt too.
//
// Each child's `Breaks` give the `LineChanges` that an unlisted break could make, and the
// `WidestClause` that those could add up to. The widest clauses give each year's `Room`, and a
// change that a stay in that room could meet is a `CalendarNeed`.
part of picks

// One child's breaks, and the runs of dates in which there may be others of each name.
pub data Breaks { child: ChildId, listed: List<Period>, unknown: List<UnknownRun> }

// The nights that a clause's lines could gain or lose for a child, by an unlisted break of one
// name. `firsts` are those of `starting:`, and `nights` those of `nights:`, `only:` and `except:`.
data LineChanges { child: ChildId, name: Text, firsts: List<Stretch>, nights: List<Stretch> }

// The most that a clause could allow one child, whatever the unlisted breaks.
data WidestClause {
  listed: Cover,           // what its `nights:` lines give now
  gained: List<Stretch>,   // what they could come to give, in any year
  allowed: List<Stretch>,  // what `only:` and `except:` could allow
  firsts: List<Stretch>,   // what `starting:` could allow
}

// Where one year's stay could come to lie, for all the clause's children.
data Room { runs: List<Stretch>, firsts: List<Stretch>, most_nights: Int }

// The nights that get NO CALENDAR for this child and this break, because of a pick.
pub data CalendarNeed { child: ChildId, name: Text, nights: List<Stretch> }

// `children` has the breaks of each of the clause's children.
pub fn calendar_needs(
  agreed: Plan,
  clause: Clause,
  pick: Pick,
  children: [Breaks],
) -> List<CalendarNeed> {
  dates = with_margin(agreed.checked, pick.nights - 1)
  changes = children.flat_map(own => own.line_changes(clause, pick, dates))
  if changes.is_empty() { return [] }

  widest = children.map(own => own.widest_clause(clause, pick, dates))
  known_stays = longest_stays(agreed, clause, pick, dates)
  unchanged = days.outside(changes.flat_map(each => each.nights))
  years_to_try(clause, agreed.checked, widest).flat_map(year => {
    room = most_room(widest, year, pick)
    if pick.picked.first_where(stay => stay.year == year) is some(stay) {
      return needs_of_recorded_year(stay, clause, children, room)
    }

    by_first = needs_by_first_night(changes, room)
    warned = (known_stays.get(year) else []) + by_first.flat_map(need => need.nights)
    by_first + needs_by_other_nights(changes, room, unchanged, warned)
  })
}

// A recorded stay gives just its own nights. But if it might be another year's, its year is open.
fn needs_of_recorded_year(
  stay: Occurrence,
  clause: Clause,
  children: [Breaks],
  room: Room,
) -> List<CalendarNeed> {
  nights = room.reached_from(room.firsts)
  children.flat_map(own => {
    own.could_move(stay, clause).map(name => CalendarNeed { child: own.child, name, nights })
  })
}

// All the nights of a stay depend on the break if its first night does.
fn needs_by_first_night(changes: [LineChanges], room: Room) -> List<CalendarNeed> {
  changes.map(each => each.need(room.reached_from(days.common(room.firsts, each.firsts))))
}

// A night also depends on the break if it could share a stay with one that the other lines could
// gain. That only matters where there'd be no warning without it: a night that isn't `unchanged`
// has NO CALENDAR by its own line, and one that's `warned` is in a known stay or has a need
// already.
fn needs_by_other_nights(
  changes: [LineChanges],
  room: Room,
  unchanged: [Stretch],
  warned: [Stretch],
) -> List<CalendarNeed> {
  reachable = room.reached_from(room.firsts)
  hidden = days.common(days.common(reachable, unchanged), days.outside(warned))
  changes.map(each => each.need(days.common(hidden, room.sharing_a_stay_with(each.nights))))
}

fn LineChanges.need(self, nights: [Stretch]) -> CalendarNeed {
  CalendarNeed { child: @child, name: @name, nights }
}

fn with_margin(dates: Stretch, margin: Int) -> Stretch {
  widened(dates, [Stretch { first: dates.first - margin, last: dates.last + margin }])
}

// A year that has no nights yet may get some from an unlisted break.
fn years_to_try(clause: Clause, checked: Stretch, widest: [WidestClause]) -> List<Year> {
  var years = Set.of(years_in(widest.map(own => own.listed)))
  for year in days.date(checked.first).year..=days.date(checked.last).year { years.add(year) }
  years.keys().filter(year => clause.shares.any(share => share.turn.comes_in(year)))
}

fn most_room(widest: [WidestClause], year: Year, pick: Pick) -> Room {
  listed: List<List<Stretch>> = widest.map(own => own.listed.get(year) else [])
  dates = widened(days.of_year(year), listed.join([]))
  var runs: List<Stretch> = [with_margin(dates, pick.nights - 1)]

  // Nothing says which year a gained night would be in. A run that only touches the year's dates
  // counts too, since it could join the year's nights, and a stay could cross between them.
  touching = with_margin(dates, 1)
  for at, own in widest {
    nights = days.joined(listed[at] + days.meeting(touching, own.gained))
    runs = days.common(days.common(runs, nights), own.allowed)
  }

  var firsts = copy runs
  for own in widest { firsts = days.common(firsts, own.firsts) }
  Room { runs, firsts, most_nights: pick.nights }
}

fn Room.reached_from(self, firsts: [Stretch]) -> List<Stretch> {
  @spread(firsts, before: 0, after: @most_nights - 1)
}

fn Room.sharing_a_stay_with(self, nights: [Stretch]) -> List<Stretch> {
  @spread(nights, before: @most_nights - 1, after: @most_nights - 1)
}

// The nights up to so many before and after one of the marked ones, in the same run.
fn Room.spread(self, marked: [Stretch], before: Int, after: Int) -> List<Stretch> {
  days.joined(@runs.flat_map(run => {
    days.common([run], marked).map(each => Stretch {
      first: max(each.first - before, run.first),
      last: min(each.last + after, run.last),
    })
  }))
}

fn Breaks.line_changes(self, clause: Clause, pick: Pick, dates: Stretch) -> List<LineChanges> {
  apart = @kept_apart()
  giving = clause.nights + clause.only
  excepted = days.joined(stretches_of(clause.except, dates, @listed))
  spans.names_in(clause.spans()).map(name => LineChanges {
    child: @child,
    name,
    firsts: @uncertain(pick.starting, [name], dates),
    nights: days.joined(
      apart.uncertain(giving, [name], dates)
        + days.common(apart.uncertain(clause.except, [name], dates), excepted)
    ),
  })
}

fn Breaks.widest_clause(self, clause: Clause, pick: Pick, dates: Stretch) -> WidestClause {
  (apart, names) = (@kept_apart(), spans.names_in(clause.spans()))
  surely_excepted = clause.except.flat_map(span => {
    days.common(
      kept_to([span], dates, @listed),
      days.outside(apart.uncertain([span], names, dates)),
    )
  })

  within =
    days.joined(kept_to(clause.only, dates, @listed) + apart.uncertain(clause.only, names, dates))
  WidestClause {
    listed: cover(Clause { ..clause, only: [], except: [] }, dates, @listed),
    gained: apart.uncertain(clause.nights, names, dates),
    allowed: days.common(within, days.outside(surely_excepted)),
    firsts: days.joined(
      kept_to(pick.starting, dates, @listed) + @uncertain(pick.starting, names, dates)
    ),
  }
}

// The runs of nights that the lines could gain or lose by an unlisted break with one of the names.
fn Breaks.uncertain(self, lines: [Span], names: [Text], dates: Stretch) -> List<Stretch> {
  days.joined(names.flat_map(name => {
    lines.flat_map(span => span.uncertain_nights(name, dates, @listed, @unknown))
  }))
}

// No stay runs from a listed break into an unlisted one of its name, since the two lines would be
// refused, unless they're single days.
fn Breaks.kept_apart(self) -> Breaks {
  @with_unknown_in(
    name => days.outside(
      @listed
        .filter(period => period.name == name and period.nights.size() > 1)
        .map(period => with_margin(period.nights, 1))
    )
  )
}

// Keeps each name's unknown dates to the runs that are given for it.
fn Breaks.with_unknown_in(self, runs_for: fn(Str) -> List<Stretch>) -> Breaks {
  var unknown = List<UnknownRun>()
  for name, own in @unknown.group_by(run => run.name) {
    kept = days.common(own.map(run => run.dates), runs_for(name))
    unknown.extend(kept.map(dates => UnknownRun { name, dates }))
  }

  Breaks { ..self, unknown }
}

// The names of the breaks that could give a recorded stay to another year, and so open its own. One
// from the year before could run on into it, or one could cut its year short before it.
fn Breaks.could_move(self, stay: Occurrence, clause: Clause) -> List<Text> {
  year = days.of_year(stay.year)
  earlier = @with_unknown_in(name => {
    longest =
      @listed.filter(period => period.name == name).map(period => period.nights.size()).max() else 1
    [Stretch { first: Int.min_value(), last: year.first + longest + spans.five_weeks }]
  })

  past_new_year = clause.nights.filter(span => {
    stay.nights.last > year.last and not stretches_of([span], stay.nights, @listed).is_empty()
  })

  spans.names_in(clause.nights).filter(name => {
    changed = earlier.uncertain(clause.nights, [name], stay.nights)
      + @uncertain(past_new_year, [name], stay.nights)
    changed.any(run => run.overlap(stay.nights) is not none)
  })
}
