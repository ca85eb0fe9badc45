// What the parents have agreed.
import ./days { Day, Stretch, Year }
import ./ruling { ClauseId, Parent, Priority }
import ./spans { Count, Occurrence, Period, Span }

// A child's place on the plan's `children` line.
pub type ChildId = Size

pub data Plan {
  parents: [Text; 2],
  children: List<Text>,
  checked: Stretch,
  clauses: List<Clause>,
  priorities: Set<Priority>,
  calendars: List<Calendar>,
  limits: List<Limit>,
}

pub fn Plan.calendars_of(self, child: ChildId) -> List<Calendar> {
  claim every calendar: Calendar {
    result.has(calendar) == (@calendars.has(calendar) and calendar.children.has(child))
  }

  @calendars.filter(calendar => calendar.children.has(child))
}

pub fn Plan.periods_of(self, child: ChildId) -> List<Period> {
  claim every period: Period {
    result.has(period) == any calendar in @calendars {
      calendar.children.has(child) and calendar.periods.has(period)
    }
  }

  @calendars_of(child).flat_map(calendar => calendar.periods)
}

pub fn Plan.pick_of(self, clause: ClauseId) -> read Pick {
  @clauses[clause].pick else panic("the clause has a pick")
}

spec fn Plan.lists_period(self, name: Text) -> Bool {
  any calendar in @calendars {
    any period in calendar.periods { period.name == name }
  }
}

spec fn Plan.has_span(self, span: Span) -> Bool {
  (any clause in @clauses { clause.has_span(span) })
    or any limit in @limits { limit.except.has(span) }
}

// The names in the calendars that no clause or limit uses, for any child, in the order first
// listed.
pub fn Plan.unused_period_names(self) -> List<Text> {
  claim every name: Text {
    result.has(name)
      == (@lists_period(name) and not any span: Span { @has_span(span) and span.uses_period(name) })
  }

  used = Set.of(spans.names_in(@spans()))
  Set.of(@listed_period_names()).keys().filter(name => not used.has(name))
}

fn Plan.listed_period_names(self) -> List<Text> {
  claim every name: Text { result.has(name) == @lists_period(name) }

  @calendars.flat_map(calendar => calendar.periods).map(period => period.name)
}

fn Plan.spans(self) -> List<Span> {
  claim every span: Span { result.has(span) == @has_span(span) }

  @clauses.flat_map(clause => clause.spans()) + @limits.flat_map(limit => limit.except)
}

// `covers` has the dates for which the calendar is known.
pub data Calendar { children: List<ChildId>, covers: List<Stretch>, periods: List<Period> }

// A clause covers the nights that are in any of `nights`, in any of `only` if it has some, and in
// none of `except`. If it has a `pick`, it gives just those of them that are picked.
pub data Clause {
  name: Text,
  children: List<ChildId>,
  nights: List<Span>,
  only: List<Span>,
  except: List<Span>,
  shares: List<Share>,
  pick: Pick?,
}

pub spec fn Clause.has_span(self, span: Span) -> Bool {
  @nights.has(span)
    or @only.has(span)
    or @except.has(span)
    or (@pick is some(pick) and pick.starting.has(span))
}

pub fn Clause.spans(self) -> List<Span> {
  claim every span: Span { result.has(span) == @has_span(span) }

  starting: List<Span> = @pick?.starting else []
  @nights + @only + @except + starting
}

// Once a year, a parent picks up to this many nights in a row. The first is in any of `starting`,
// if it has some. `picked` has the stays that are recorded, each in a different year.
pub data Pick {
  nights: Count,
  is_within_limits: Bool,
  starting: List<Span>,
  picked: List<Occurrence> = [],
}

pub data Share { parent: Parent, turn: Turn }

// Which occurrences of a clause go to a parent.
pub type Turn = always | odd_years | even_years | weeks(apart: Count, from: Day)

pub spec fn Turn.has(self, occurrence: Occurrence) -> Bool {
  match self {
    :always => true
    :odd_years => occurrence.year.floor_mod(2) == 1
    :even_years => occurrence.year.floor_mod(2) == 0
    :weeks(apart, from) =>
      occurrence.nights.first >= from and (occurrence.nights.first - from) % (7 * apart) < 7
  }
}

pub fn Turn.includes(self, occurrence: Occurrence) -> Bool {
  claim result == @has(occurrence)

  start = occurrence.nights.first
  match self {
    :always => true
    :odd_years => occurrence.year % 2 != 0
    :even_years => occurrence.year % 2 == 0
    :weeks(apart, from) => start >= from and ((start - from) / 7) % apart == 0
  }
}

// Whether a pick for this year goes to the turn's parent.
pub fn Turn.comes_in(self, year: Year) -> Bool {
  claim result
    == not ((self == :odd_years and year.floor_mod(2) == 0)
      or (self == :even_years and year.floor_mod(2) == 1))

  match self {
    :always | :weeks(_, _) => true
    :odd_years => year % 2 != 0
    :even_years => year % 2 == 0
  }
}

// A limit's place in the plan.
pub type LimitId = Size

// A stretch that lies wholly inside `except` doesn't break the limit.
pub data Limit { rule: Rule, children: List<ChildId>, parents: List<Parent>, except: List<Span> }

pub type Rule = most_nights_apart(Count) | least_nights_between_handovers(Count)
