// Random plans, as data that the model can read and as text that the program can.
import random
import ./draft_nights { Break, Dates, Nights, Season, date }

pub type Turn = always | odd_years | even_years | weeks(apart: Int, from: Int)

fn Turn.phrase(self) -> Text {
  match self {
    :always => ""
    :odd_years => ", in odd years"
    :even_years => ", in even years"
    :weeks(2, from) => ", every other week from {date(from)}"
    :weeks(apart, from) => ", every {apart} weeks from {date(from)}"
  }
}

// Parents are 0 and 1, and so are children.
pub data Clause {
  nights: List<Nights>,
  shares: List<(Int, Turn)>,
  only: List<Nights>,
  except: List<Nights>,
  only_child: Int?,
  pick: Pick? = none,
}

pub data Pick {
  nights: Int,
  is_within_limits: Bool,
  starting: List<Nights>,
  picked: List<Choice> = [],
}

// One way to make a year's pick, whole or shorter.
pub data Choice { year: Int, parent: Int, first: Int, nights: Int }

pub fn Choice.dates(self) -> Dates { Dates { first: @first, last: @first + @nights - 1 } }

fn Pick.lines(self) -> Text {
  within = if @is_within_limits { ", within the limits" } else { "" }
  " pick: {@nights} nights{within}\n{lines("starting", @starting)}"
    + @picked.map(choice => @picked_line(choice)).join("")
}

fn Pick.picked_line(self, choice: Choice) -> Text {
  length = if choice.nights == @nights { "" } else { " for {choice.nights.with_noun("night")}" }
  " picked: {date(choice.first)}{length}\n"
}

// The phrases on all of its lines of nights.
pub fn Clause.phrases(self) -> List<Nights> {
  starting: List<Nights> = @pick?.starting else []
  @nights + @only + @except + starting
}

pub data Calendar { only_child: Int?, covers: List<Dates>, breaks: List<Break> }

pub fn Calendar.shares_a_child(self, other: Calendar) -> Bool {
  @only_child is none or other.only_child is none or @only_child == other.only_child
}

// A limit on time apart, or else on the nights between handovers.
pub data Limit { is_apart: Bool, nights: Int, only_child: Int?, from: Int?, except: List<Nights> }

pub data Draft {
  checked: Dates,
  calendars: List<Calendar>,
  clauses: List<Clause>,
  priorities: List<(Int, Int)>,
  limits: List<Limit>,
}

pub const children: [Str; 2] = ["Kit", "Lou"]

pub fn generate(seed: u64) -> Draft {
  var rng = random.new(seed)
  checked = draft_nights.checked(edit rng)
  clauses = List.filled_by(rng.between(1, 7), _ => generate_clause(edit rng, checked))
  priorities = generate_priorities(edit rng, clauses.size)
  Draft {
    checked,
    calendars: generate_calendars(edit rng, checked),
    clauses,
    priorities,
    limits: rng.sample([1, 2, 3, 4, 5, 7, 12, 30], 3)
      .map(nights => generate_limit(edit rng, nights, checked)),
  }
}

// The priorities follow one order, since a plan whose priorities run in a circle is refused.
pub fn generate_priorities(edit rng: random.Rng, clauses: Size) -> List<(Int, Int)> {
  var order = List.filled_by(clauses, id => Int(id)), priorities = List<(Int, Int)>()
  rng.shuffle(edit order)
  for place, higher in order {
    for lower in order[place + 1..] {
      if rng.chance(0.6) { priorities.push((higher, lower)) }
    }
  }

  priorities
}

fn one_or_both(edit rng: random.Rng, chance_of_one: F64) -> Int? {
  if rng.chance(chance_of_one) { rng.below(2) } else { none }
}

// The first calendar lists every season, since a plan that names an unknown break is refused.
fn generate_calendars(edit rng: random.Rng, checked: Dates) -> List<Calendar> {
  var calendars = List<Calendar>()
  for place in 0..rng.between(1, 3) {
    left_out = if place > 0 and rng.chance(0.5) { rng.choice(Season.all) } else { none }
    var breaks = draft_nights.breaks(edit rng, checked).filter(each => each.season != left_out)
    if rng.chance(0.5) { _ = breaks.remove(rng.below(breaks.size)) }
    var calendar = Calendar {
      only_child: one_or_both(edit rng, 0.5),
      covers: List.filled_by(rng.between(1, 2), _ => {
        first = checked.first - rng.between(-60, 400)
        Dates { first, last: max(first, checked.last + rng.between(-200, 400)) }
      }),
      breaks,
    }

    listed =
      calendars.filter(other => other.shares_a_child(calendar)).flat_map(other => other.breaks)
    calendar.breaks = calendar.breaks.filter_map(each => agreeing_with(listed, each))
    calendars.push(calendar)
  }

  calendars
}

// A split break is refused, so one that meets a listed one takes its dates, or else is left out.
fn agreeing_with(listed: [Break], drawn: Break) -> Break? {
  met = listed.first_where(other => meet(other, drawn)) else return drawn
  if listed.all(other => other == met or not meet(other, met)) { met } else { none }
}

// Whether they have one name, and at most three nights between them.
pub fn meet(one: Break, other: Break) -> Bool {
  one.season == other.season
    and one.dates.first <= other.dates.last + 4
    and other.dates.first <= one.dates.last + 4
}

pub fn generate_clause(edit rng: random.Rng, checked: Dates) -> Clause {
  is_weekly = rng.chance(0.5)
  nights = List.filled_by(if rng.chance(0.2) { 2 } else { 1 }, _ => {
    if is_weekly { draft_nights.weekly(edit rng) } else { draft_nights.any_kind(edit rng, checked) }
  })

  shares = List.filled_by(rng.between(1, 2), _ => {
    turn: Turn = match rng.below(if is_weekly { 6 } else { 4 }) {
      0 | 1 => :always
      2 => :odd_years
      3 => :even_years
      else => :weeks(rng.between(2, 3), a_start(nights[0], checked.first + rng.between(-30, 30)))
    }

    (rng.below(2), turn)
  })

  Clause {
    nights,
    shares,
    only: a_few(edit rng, checked),
    except: a_few(edit rng, checked),
    only_child: one_or_both(edit rng, 0.2),
  }
}

fn generate_limit(edit rng: random.Rng, nights: Int, checked: Dates) -> Limit {
  is_apart = rng.chance(0.5)
  Limit {
    is_apart,
    nights,
    only_child: one_or_both(edit rng, 0.3),
    from: if is_apart { one_or_both(edit rng, 0.4) } else { none },
    except: a_few(edit rng, checked) + a_few(edit rng, checked),
  }
}

fn a_few(edit rng: random.Rng, checked: Dates) -> List<Nights> {
  count = if rng.chance(0.3) { rng.between(1, 2) } else { 0 }
  List.filled_by(count, _ => draft_nights.any_kind(edit rng, checked))
}

// A day near this one on which weekly nights start.
fn a_start(nights: Nights, near: Int) -> Int {
  (:lasting(start, _) | :between(start, _, _)) = nights else panic("not weekly")
  :weekly(weekday) = start.landmark else panic("not weekly")
  near - date(near).weekday() + (start.weekday else (weekday + start.steps))
}

fn lines(key: Str, listed: [Nights]) -> Text {
  listed.map(nights => " {key}: {nights.phrase()}\n").join("")
}

fn for_line(only_child: Int?) -> Text {
  only_child.map(child => " for: {children[child]}\n") else ""
}

pub fn Draft.text(self) -> Text { "parents: Ann, Bo\n{@sections(["Ann", "Bo"])}" }

// The text with the names swapped in every `with:` and `from:`, under this `parents` line.
pub fn Draft.swapped_text(self, parents: Str) -> Text {
  "parents: {parents}\n{@sections(["Bo", "Ann"])}"
}

// The text of the plan, but for its `parents` line.
fn Draft.sections(self, names: [Str; 2]) -> Text {
  var text = "children: Kit, Lou\ncheck: {@checked.phrase()}\n"
  for calendar in @calendars {
    text.add("calendar: School\n{for_line(calendar.only_child)}")
    for dates in calendar.covers { text.add(" covers: {dates.phrase()}\n") }
    for each in calendar.breaks { text.add(" {each.season.phrase()}: {each.dates.phrase()}\n") }
  }

  for id, clause in @clauses {
    text.add("clause: {id}\n{lines("nights", clause.nights)}{for_line(clause.only_child)}")
    text.add(lines("only", clause.only) + lines("except", clause.except))
    for (parent, turn) in clause.shares { text.add(" with: {names[parent]}{turn.phrase()}\n") }
    if clause.pick is some(pick) { text.add(pick.lines()) }
  }

  for (higher, lower) in @priorities { text.add("priority: {higher} > {lower}\n") }

  for limit in @limits {
    (bound, what) = if limit.is_apart { ("most", "apart") } else { ("least", "between handovers") }
    text.add("limit: at {bound} {limit.nights} nights {what}\n")
    text.add(for_line(limit.only_child) + lines("except", limit.except))
    if limit.from is some(parent) { text.add(" from: {names[parent]}\n") }
  }

  text
}
