// Finds the nights that could be picked if there's a break on dates that no calendar covers. A stay
// ties its nights together, so one that's in doubt puts others in doubt too.
part of picks

// Nights that depend on a break of this name that the child's calendars don't list.
pub data Uncertain { child: ChildId, name: Text, nights: List<Stretch> }

// Such nights of a clause's lines. `firsts` are those of `starting:`, and `nights` of the others.
data InDoubt { child: ChildId, name: Text, firsts: List<Stretch>, nights: List<Stretch> }

// The most that a clause could allow one child, whatever the unlisted breaks. `listed` has what its
// `nights:` lines give now, and `gained` what they could come to give, in any year.
data Leeway { listed: Cover, gained: List<Stretch>, allowed: List<Stretch>, firsts: List<Stretch> }

// One child's breaks, and the runs of dates in which there may be others of each name.
pub data Breaks { child: ChildId, listed: List<Period>, unknown: List<UnknownRun> }

// `children` has the breaks of each of the clause's children.
pub fn uncertain_nights(
  agreed: Plan,
  clause: Clause,
  pick: Pick,
  children: [Breaks],
) -> List<Uncertain> {
  var found = List<Uncertain>()
  dates = with_margin(agreed.checked, pick.nights - 1)
  in_doubt = children.flat_map(own => own.doubts_about(clause, pick, dates))
  if in_doubt.is_empty() { return found }

  leeways = children.map(own => own.leeway(clause, pick, dates))
  known_stays = longest_stays(agreed, clause, pick, dates)
  beyond_doubt = days.outside(in_doubt.flat_map(doubt => doubt.nights))
  for year in years_to_try(clause, agreed.checked, leeways) {
    room = most_room(leeways, year, pick)
    var firsts = copy room
    for own in leeways { firsts = days.common(firsts, own.firsts) }
    reachable = spread(firsts, room, 0, pick.nights - 1)
    if pick.picked.first_where(stay => stay.year == year) is some(stay) {
      for own in children {
        names = own.could_move(stay, clause)
        found.extend(names.map(name => Uncertain { child: own.child, name, nights: reachable }))
      }

      continue
    }

    by_start = in_doubt.map(doubt => {
      doubt.reaching(spread(days.common(firsts, doubt.firsts), room, 0, pick.nights - 1))
    })

    // The other lines only matter for the nights that would otherwise go without a warning.
    warned = (known_stays.get(year) else []) + by_start.flat_map(each => each.nights)
    hidden = days.common(days.common(reachable, beyond_doubt), days.outside(warned))
    found.append(
      by_start + in_doubt.map(doubt => {
        doubt.reaching(
          days.common(hidden, spread(doubt.nights, room, pick.nights - 1, pick.nights - 1))
        )
      })
    )
  }

  found
}

fn InDoubt.reaching(self, nights: [Stretch]) -> Uncertain {
  Uncertain { child: @child, name: @name, nights }
}

fn with_margin(dates: Stretch, margin: Int) -> Stretch {
  widened(dates, [Stretch { first: dates.first - margin, last: dates.last + margin }])
}

// A year that has no nights yet may get some from an unlisted break.
fn years_to_try(clause: Clause, checked: Stretch, leeways: [Leeway]) -> List<Year> {
  var years = Set.of(years_in(leeways.map(own => own.listed)))
  for year in days.date(checked.first).year..=days.date(checked.last).year { years.add(year) }
  years.keys().filter(year => clause.shares.any(share => share.turn.comes_in(year)))
}

// The runs of nights that the year's stay could come to lie in, for all the children.
fn most_room(leeways: [Leeway], year: Year, pick: Pick) -> List<Stretch> {
  listed: List<List<Stretch>> = leeways.map(own => own.listed.get(year) else [])
  dates = widened(days.of_year(year), listed.join([]))
  var room: List<Stretch> = [with_margin(dates, pick.nights - 1)]

  // Nothing says which year a gained night would be in. A run that only touches the year's dates
  // counts too, since it could join the year's nights, and a stay could cross from one to the
  // other.
  touching = with_margin(dates, 1)
  for at, own in leeways {
    nights = days.joined(listed[at] + days.meeting(touching, own.gained))
    room = days.common(days.common(room, nights), own.allowed)
  }

  room
}

// The nights up to so many before and after one of the marked ones, in the same run of the room.
fn spread(marked: [Stretch], room: [Stretch], before: Int, after: Int) -> List<Stretch> {
  days.joined(room.flat_map(run => {
    days.common([run], marked).map(each => Stretch {
      first: max(each.first - before, run.first),
      last: min(each.last + after, run.last),
    })
  }))
}

fn Breaks.doubts_about(self, clause: Clause, pick: Pick, dates: Stretch) -> List<InDoubt> {
  apart = @kept_apart()
  giving = clause.nights + clause.only
  excepted = days.joined(nights_in(clause.except, dates, @listed))
  spans.names_in(clause.spans()).map(name => InDoubt {
    child: @child,
    name,
    firsts: @uncertain(pick.starting, [name], dates),
    nights: days.joined(
      apart.uncertain(giving, [name], dates)
        + days.common(apart.uncertain(clause.except, [name], dates), excepted)
    ),
  })
}

fn Breaks.leeway(self, clause: Clause, pick: Pick, dates: Stretch) -> Leeway {
  (apart, names) = (@kept_apart(), spans.names_in(clause.spans()))
  surely_excepted = clause.except.flat_map(span => {
    days.common(
      kept_to([span], dates, @listed),
      days.outside(apart.uncertain([span], names, dates)),
    )
  })

  within =
    days.joined(kept_to(clause.only, dates, @listed) + apart.uncertain(clause.only, names, dates))
  Leeway {
    listed: cover(Clause { ..clause, only: [], except: [] }, dates, @listed),
    gained: apart.uncertain(clause.nights, names, dates),
    allowed: days.common(within, days.outside(surely_excepted)),
    firsts: days.joined(
      kept_to(pick.starting, dates, @listed) + @uncertain(pick.starting, names, dates)
    ),
  }
}

// The runs of nights that the lines could gain or lose by an unlisted break with one of the names.
fn Breaks.uncertain(self, lines: [Span], names: [Text], dates: Stretch) -> List<Stretch> {
  days.joined(names.flat_map(name => {
    lines.flat_map(span => span.uncertain_nights(name, dates, @listed, @unknown))
  }))
}

// No stay runs from a listed break into an unlisted one of its name, since the two lines would be
// refused, unless they're single days.
fn Breaks.kept_apart(self) -> Breaks {
  @with_unknown_in(
    name => days.outside(
      @listed
        .filter(period => period.name == name and period.nights.size() > 1)
        .map(period => with_margin(period.nights, 1))
    )
  )
}

// Keeps each name's unknown dates to the runs that are given for it.
fn Breaks.with_unknown_in(self, runs_for: fn(Str) -> List<Stretch>) -> Breaks {
  var unknown = List<UnknownRun>()
  for name, own in @unknown.group_by(run => run.name) {
    kept = days.common(own.map(run => run.dates), runs_for(name))
    unknown.extend(kept.map(dates => UnknownRun { name, dates }))
  }

  Breaks { ..self, unknown }
}

// The names of the breaks that could give a recorded stay to another year, and so open its own. One
// from the year before could run on into it, or one could cut its year short before it.
fn Breaks.could_move(self, stay: Occurrence, clause: Clause) -> List<Text> {
  year = days.of_year(stay.year)
  earlier = @with_unknown_in(name => {
    longest =
      @listed.filter(period => period.name == name).map(period => period.nights.size()).max() else 1
    [Stretch { first: Int.min_value(), last: year.first + longest + spans.five_weeks }]
  })

  past_new_year = clause.nights.filter(span => {
    stay.nights.last > year.last and not nights_in([span], stay.nights, @listed).is_empty()
  })

  spans.names_in(clause.nights).filter(name => {
    changed = earlier.uncertain(clause.nights, [name], stay.nights)
      + @uncertain(past_new_year, [name], stay.nights)
    changed.any(run => run.overlap(stay.nights) is not none)
  })
}
