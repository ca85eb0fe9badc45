// Reads the text of a plan. Any line that isn't understood is a Mistake, and none is skipped.
import graph
import unicode
import ./days
import ./outline { Line, Mistake, Section }
import ./phrases { PeriodsByName }
import ./picks
import ./plan { Calendar, ChildId, Clause, Limit, Pick, Plan, Share }
import ./ruling { Parent, Priority }
import ./spans { Occurrence, Period, Span }
import ./splits

const headings: [Str] = ["parents", "children", "check", "calendar", "clause", "priority", "limit"]
const clause_keys: [Str] = ["nights", "with", "for", "only", "except", "pick", "starting", "picked"]

pub fn read_plan(text: Str) -> Plan {
  claim if succeeds { has_no_split_break(result) }

  sections = outline.sections(text)
  var agreed = read_sections(sections)
  check_no_break_is_split(agreed, headed(sections, "calendar"))
  record_picks(edit agreed, headed(sections, "clause"))
  agreed
}

// Reads all but the `picked:` lines.
fn read_sections(sections: [Section]) -> Plan {
  for section in sections { section.heading.check_key(headings) }

  parents_line = single_line(sections, "parents")
  parents = Names.listed_on(parents_line, "parent")
  [first, second] =
    parents.names else fail parents_line.mistake("expected two names, with a comma between")
  children = Names.listed_on(single_line(sections, "children"), "child")
  checked = single_line(sections, "check").parse(phrases.stretch)

  calendars = headed(sections, "calendar").map(section => read_calendar(section, children))
  periods = calendars.flat_map(calendar => calendar.periods).group_by(period => period.name)

  vocabulary = Vocabulary { parents, children, periods }
  var clause_names = Names { kind: "clause" }, clauses = List<Clause>()
  for section in headed(sections, "clause") {
    clause_names.add(section.heading.value, section.heading)
    clauses.push(read_clause(section, vocabulary))
  }

  priorities = read_priorities(headed(sections, "priority"), clause_names)
  limits = headed(sections, "limit").map(section => read_limit(section, vocabulary))
  Plan {
    parents: [first, second],
    children: children.names,
    checked,
    clauses,
    priorities,
    calendars,
    limits,
  }
}

// Where a pick can start depends on the rest of the plan, so the `picked:` lines are read last.
fn record_picks(edit agreed: Plan, clauses: [Section]) {
  claim agreed.children == old agreed.children and agreed.calendars == old agreed.calendars

  for id, section in clauses {
    picked = read_picked(section.lines("picked"), agreed, agreed.clauses[id])
    if edit agreed.clauses[id].pick is some(pick) { pick.picked = picked }
  }
}

fn headed(sections: [Section], key: Str) -> List<Section> {
  sections.filter(section => section.heading.key == key)
}

fn single_line(sections: [Section], key: Str) -> Line {
  match headed(sections, key) {
    [] => fail Mistake { line: none, message: "the plan needs a \"{key}:\" line" }
    [section] => {
      section.check_details([])
      section.heading
    }
    [_, again, ..] => fail again.heading.mistake("the plan already has a \"{key}:\" line")
  }
}

fn read_calendar(section: Section, children: Names) -> Calendar {
  Calendar {
    children: children.chosen_by(section.lines("for")),
    covers: section.required_lines("covers").map(line => line.parse(phrases.stretch)),
    periods: period_lines(section).map(read_period),
  }
}

fn period_lines(calendar: Section) -> List<Line> {
  calendar.details.filter(line => line.key is not "for" | "covers")
}

fn read_period(line: Line) -> Period {
  if clause_keys.has(line.key) {
    fail line.mistake("\"{line.key}:\" belongs under a clause, and can't be the name of a break")
  }

  if phrases.is_day(line.key) {
    fail line.mistake("\"{line.key}\" already means a day: try \"{line.key} break\"")
  }

  Period { name: line.key, nights: line.parse(phrases.stretch) }
}

spec fn has_no_split_break(agreed: Plan) -> Bool {
  every child in 0..agreed.children.size {
    agreed.periods_of(child) returns _ and splits.are_all_whole(agreed.periods_of(child))
  }
}

fn check_no_break_is_split(agreed: Plan, calendars: [Section]) {
  claim succeeds == has_no_split_break(agreed)

  for child in 0..agreed.children.size {
    (one, other) = splits.find(agreed.periods_of(child)) else continue
    numbers = (
      line_number_of(one, child, agreed.calendars, calendars),
      line_number_of(other, child, agreed.calendars, calendars),
    )
    how_near = match one.nights.nights_between(other.nights) {
      0 => "touches or overlaps"
      nights => "is only {nights.with_noun("night")} from"
    }

    fail Mistake {
      line: max(numbers.0, numbers.1),
      message: "this \"{one.name}\" {how_near} the one on line "
        + "{min(numbers.0, numbers.1)}: write the whole break as one line",
    }
  }
}

// The first line that lists the break for the child. The calendars are in the order of their
// sections, and each one's breaks in the order of its lines.
fn line_number_of(
  period: Period,
  child: ChildId,
  calendars: [Calendar],
  sections: [Section],
) -> Int {
  for at, calendar in calendars {
    if calendar.children.has(child) and calendar.periods.find(period) is some(place) {
      return period_lines(sections[at])[place].number
    }
  }

  panic("it was read from one of the child's calendars")
}

// The names that a clause or a limit can refer to.
data Vocabulary { parents: Names, children: Names, periods: PeriodsByName }

fn read_clause(section: Section, vocabulary: Vocabulary) -> Clause {
  section.check_details(clause_keys)
  nights = read_spans(section.required_lines("nights"), vocabulary.periods)
  clause = Clause {
    name: section.heading.value,
    children: vocabulary.children.chosen_by(section.lines("for")),
    only: read_spans(section.lines("only"), vocabulary.periods),
    except: read_spans(section.lines("except"), vocabulary.periods),
    shares: section.required_lines("with")
      .map(line => read_share(line, nights, vocabulary.parents)),
    nights,
    pick: read_pick(section, vocabulary.periods),
  }

  if section.lines("pick") is [line] {
    check_one_picker(line, clause.shares, section.lines("with"))
  }

  clause
}

fn read_pick(clause: Section, periods: PeriodsByName) -> Pick? {
  match clause.lines("pick") {
    [] => {
      stray = try clause.details.first_where(line => line.key is "starting" | "picked")
      fail stray.mistake("\"{stray.key}:\" needs a \"pick:\" line in its clause")
    }
    [line] => {
      (nights, is_within_limits) = line.parse(phrases.pick)
      Pick { nights, is_within_limits, starting: read_spans(clause.lines("starting"), periods) }
    }
    [_, again, ..] => fail again.mistake("this clause already has a \"pick:\" line")
  }
}

// Whether there's a stay for each line, with just the nights that its phrase names.
spec fn are_as_written(stays: [Occurrence], lines: [Line], pick: Pick) -> Bool {
  stays.size == lines.size and every at in 0..lines.size {
    phrases.picked(lines[at].value, pick.nights) returns nights and stays[at].nights == nights
  }
}

fn read_picked(lines: [Line], agreed: Plan, clause: Clause) -> List<Occurrence> {
  claim if succeeds and clause.pick is some(pick) { are_as_written(result, lines, pick) }

  pick = clause.pick else return []
  var stays = List<Occurrence>()
  for line in lines {
    nights = line.parse(text => phrases.picked(text, pick.nights))
    stay = picks.stay_of(agreed, clause, pick, nights) else fail line.mistake(
      "this clause has no pick of {nights.size().with_noun("night")} that can start on "
        + "{days.date(nights.first)}"
    )
    if stays.find_where(other => other.year == stay.year) is some(earlier) {
      fail line.mistake("line {lines[earlier].number} already has the pick for {stay.year}")
    }

    stays.push(stay)
  }

  stays
}

// A year has one pick, so it can't be both parents'. Each share was read from one of `with_lines`.
fn check_one_picker(pick_line: Line, shares: [Share], with_lines: [Line]) {
  for at, share in shares {
    rival = shares[..at].find_where(other => {
      other.parent != share.parent
        and (other.turn, share.turn) is not (:odd_years, :even_years) | (:even_years, :odd_years)
    }) else continue

    fail pick_line.mistake(
      "line {with_lines[rival].number} and line {with_lines[at].number} give this pick to both "
        + "parents: write a clause for each, or give one odd years and the other even years"
    )
  }
}

fn read_spans(lines: [Line], periods: PeriodsByName) -> List<Span> {
  lines.map(line => line.parse(text => phrases.span(text, periods)))
}

fn read_share(line: Line, nights: [Span], parents: Names) -> Share {
  (name, rest) = line.value.cut(',')
  parent = Parent.all[parents.find(name, line)]
  phrase = rest else return Share { parent, turn: :always }
  turn = line.parse(_ => phrases.turn(phrase))
  if turn is :weeks(_, from) { check_first_turn(line, from, nights) }
  Share { parent, turn }
}

// "From" a Saturday could mean the weekend that it's in, or the next one.
fn check_first_turn(line: Line, from: days.Day, nights: [Span]) {
  starts = nights.filter_map(span => span.weekly_start())
  if starts.size < nights.size {
    fail line.mistake("weeks can only alternate if the nights are weekly, as \"every Friday\" is")
  }

  weekday = days.weekday(from)
  if not starts.has(weekday) {
    fail line.mistake(
      "{days.date(from)} is a {weekday.title}, but the nights start on a {starts[0].title}"
    )
  }
}

fn read_limit(section: Section, vocabulary: Vocabulary) -> Limit {
  rule = section.heading.parse(phrases.limit_rule)
  match rule {
    :most_nights_apart(_) => section.check_details(["for", "except", "from"])
    :least_nights_between_handovers(_) => section.check_details(["for", "except"])
  }

  Limit {
    rule,
    children: vocabulary.children.chosen_by(section.lines("for")),
    parents: vocabulary.parents.chosen_by(section.lines("from")).map(place => Parent.all[place]),
    except: read_spans(section.lines("except"), vocabulary.periods),
  }
}

// On a line such as `A, B > C > D`, each clause has priority over all that follow a later `>`.
fn read_priorities(sections: [Section], clauses: Names) -> Set<Priority> {
  var stated = List<(Int, Int)>()
  for section in sections {
    section.check_details([])
    line = section.heading
    if not line.value.has('>') {
      fail line.mistake("expected \">\", as in \"Holidays > Weekends\"")
    }

    var above = List<Size>()
    for names in line.value.split('>') {
      rank = clauses.find_each(names, line)
      for higher in above { stated.extend(rank.map(lower => (Int(higher), Int(lower)))) }
      above.extend(rank)
    }

    if graph.dependency_order(List.filled_by(clauses.names.size, id => Int(id)), stated)
        is :cycle(circle) {
      names = (circle + [circle[0]]).map(id => clauses.names[id]).join(" > ")
      fail line.mistake("the priorities contradict each other: {names}")
    }
  }

  Set.of(stated.map(((higher, lower)) => Priority { higher, lower }))
}

// The names of the parents, the children or the clauses, as they were first written.
data Names { kind: Text, names: List<Text> = [], places: Map<Text, Size> = Map() }

fn Names.listed_on(line: Line, kind: Str) -> Names {
  var names = Names { kind }
  for name in line.value.split(',') { names.add(unicode.trim(name), line) }
  names
}

fn Names.add(edit self, name: Str, line: Line) {
  if name.is_empty() or name.has(',') or name.has('>') {
    fail line.mistake("a {@kind}'s name can't be empty, or have \",\" or \">\" in it")
  }

  key = phrases.key(name)
  if @places.has(key) {
    fail line.mistake("there's already a {@kind} named \"{name}\"")
  }

  @places[key] = @names.size
  @names.push(name)
}

fn Names.find(self, name: Str, line: Line) -> Size {
  @places.get(phrases.key(name))
    else fail line.mistake("there's no {@kind} named \"{unicode.trim(name)}\"")
}

fn Names.find_each(self, list: Str, line: Line) -> List<Size> {
  list.split(',').map(name => @find(name, line))
}

// The places of the names on these lines, or of every name if there are no lines.
fn Names.chosen_by(self, lines: [Line]) -> List<Size> {
  named = lines.flat_map(line => @find_each(line.value, line))
  @places.values().filter(place => lines.is_empty() or named.has(place))
}
