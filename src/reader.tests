import random
import ./draft_nights { Break, Dates, date }
import ./draft_picks
import ./drafts
import ./model_picks

const opening = "parents: Ann, Mary Jo\nchildren: Kit, Lou\ncheck: 2027-01-01 through 2027-12-31\n"

fn mistake_in(text: Str) -> Text {
  _ = read_plan(text) catch e {
    return if e.line is some(number) { "{number}: {e.message}" } else { e.message }
  }

  "none"
}

// The lines given start at line 4.
fn mistake_after_opening(lines: Str) -> Text { mistake_in(opening + lines) }

test "case, spacing, comments and Windows line endings make no difference" {
  plain = opening + "clause: A\n  nights: July 4\n  with: Mary Jo, in odd years\n  for: Lou\n"
  untidy = "\u{feff}{opening}\r\n# Note\r\nCLAUSE :A\r\n\tNights: july\t4\r\n with: mary  jo ,In Odd Years\r\n for: LOU, Lou"
  expect read_plan(untidy) == read_plan(plain)
  expect read_plan(plain).clauses[0].shares == [Share { parent: :second, turn: :odd_years }]
  expect read_plan(plain).clauses[0].children == [1]
}

test "a `#` after a value is part of it" {
  agreed = read_plan(opening.replace("Kit, Lou", "Kit, Lou # twins, both at Oak"))
  expect agreed.children == ["Kit", "Lou # twins", "both at Oak"]
}

test mistake_in {
  ""                    => `the plan needs a "parents:" line`
  "parents: Ann"        => "1: expected two names, with a comma between"
  "parents: Ann, ANN"   => `1: there's already a parent named "ANN"`
  "parents: Ann,"       => `1: a parent's name can't be empty, or have "," or ">" in it`
  "parents:"            => "1: expected something on each side of the colon"
  "parents Ann"         => `1: expected a colon, as in "clause: Weekends"`
  "  parents: Ann, Bo"  => "1: this line is indented, but there's no heading above it"
  "parents: \u{1b}A, B" => "1: this line has a control character in it"
}

test "a line that's out of place is refused" {
  expect mistake_after_opening("children: Max") == `4: the plan already has a "children:" line`
  expect mistake_after_opening("  for: Kit") == `4: nothing can be indented under "check"`
  expect mistake_after_opening("with: Ann").starts_with(`4: "with" doesn't belong here`)
  expect mistake_after_opening("clause: A\n exept: x").starts_with(`5: "exept" doesn't belong here`)
}

test "a clause that's incomplete, repeated or about strangers is refused" {
  clause = "clause: A\n nights: July 4\n"
  expect mistake_after_opening(clause) == `4: this clause needs a "with:" line`
  expect mistake_after_opening("{clause} with: Bo") == `6: there's no parent named "Bo"`
  expect mistake_after_opening("{clause} for: Max") == `6: there's no child named "Max"`
  expect mistake_after_opening("{clause} with: Ann\n{clause}")
    == `7: there's already a clause named "A"`
  expect mistake_after_opening("{clause} with: Ann, often")
    .starts_with(`6: expected "in odd years"`)
  expect mistake_after_opening("{clause} with: Ann, every other week from 2027-01-01")
    .starts_with("6: weeks can only alternate")
}

// The lines given start at line 13.
fn after_three_clauses(lines: Str) -> Text {
  clauses = ["A", "B", "C"].map(name => "clause: {name}\n nights: July 4\n with: Ann\n")
  opening + clauses.join("") + lines
}

fn priorities_from(lines: Str) -> Text {
  stated = read_plan(after_three_clauses(lines)).priorities
  stated.map(priority => "{priority.higher}>{priority.lower}").join(" ")
}

test priorities_from {
  "priority: A > B > C"              => "0>1 0>2 1>2"
  "priority: C, A > B"               => "2>1 0>1"
  "priority: A > B\npriority: B > C" => "0>1 1>2"
}

test "priorities that are malformed or contradictory are refused" {
  (lines, expected) = each(
    ("priority: A over B", `13: expected ">", as in "Holidays > Weekends"`),
    ("priority: A > D", `13: there's no clause named "D"`),
    ("priority: A > A", "13: the priorities contradict each other: A > A"),
    ("priority: A > B\npriority: B > A", "14: the priorities contradict each other: A > B > A"),
  )
  expect mistake_in(after_three_clauses(lines)) == expected
}

test "a clause can use a calendar that comes after it" {
  clause = "clause: A\n nights: Fall Break\n with: Ann\n"
  calendar =
    "calendar: Oak\n for: Lou\n covers: 2027-01-01 until 2028-01-01\n fall break: 2027-10-11"
  agreed = read_plan(opening + clause + calendar)
  expect agreed.clauses[0].nights == [:period("fall break", :whole)]
  expect agreed.calendars[0].children == [1]
}

test "a calendar says what it covers, and can't redefine a day" {
  expect mistake_after_opening("calendar: Oak") == `4: this calendar needs a "covers:" line`
  expect mistake_after_opening("calendar: Oak\n covers: 2027-01-01\n Easter: 2027-03-29")
    == `6: "easter" already means a day: try "easter break"`
}

test "a limit that isn't understood is refused" {
  expect mistake_after_opening("limit: a week apart").starts_with("4: expected a limit")
  expect mistake_after_opening("limit: at least 2 nights between handovers\n from: Ann")
    == `5: "from" doesn't belong here: expected one of for, except`
}

test "alternate weeks are counted from a day on which the nights start" {
  clause = "clause: A\n nights: every Friday until Monday\n with: Ann, every other week from"
  expect mistake_after_opening("{clause} 2027-01-01") == "none"
  expect mistake_after_opening("{clause} 2027-01-02")
    == "6: 2027-01-02 is a Saturday, but the nights start on a Friday"
}

test "no line is passed over: a stray word on either side of its colon is refused" (seed: u64) {
  text = drafts.generate(seed).text()
  expect mistake_in(text) == "none"

  lines = text.lines()
  for at, line in lines {
    // The parents choose the names of people, clauses, schools and breaks, so any word can be in
    // one.
    key = line.cut(':').0.trim()
    var altered = List<Text>()
    if key != "covers" and not key.ends_with(" break") {
      altered.push(line.replace(":", " maybe:"))
    }

    if key is not "parents" | "children" | "clause" | "calendar" { altered.push("{line} maybe") }
    for stray in altered {
      changed =
        "{lines[..at].map(before => "{before}\n").join("")}{stray}\n{lines[at + 1..].join("\n")}"
      expect mistake_in(changed).starts_with("{at + 1}: ")
    }
  }
}

test "no line of a clause is taken for a break, even if it has just a date" (seed: u64) {
  text = draft_picks.generate(seed).text()
  above = text + calendar_for("Kit")
  for line in headed(outline.sections(text), "clause").flat_map(clause => clause.details) {
    if line.key == "for" { continue }  // A calendar has that line too.
    for moved in ["{line.key}: {line.value}", "{line.key.upper_ascii()} : 2027-07-07"] {
      expect mistake_in("{above} {moved}")
        .starts_with("{above.lines().size + 1}: \"{line.key}:\" belongs under a clause")
    }

    expect mistake_in("{above} {line.key} day: 2027-07-07") == "none"
  }
}

test "a line is read or refused, whatever comes before it and however that ends" (seed: u64) {
  lines = drafts.generate(seed).text().lines()
  var rng = random.new(seed)
  at = rng.below(lines.size)
  before = lines[..at].join("\n") + each("", "\n", "\n# Note", "\n  # Note")
  for line_end in ["\n", "\r\n", "\r", "\u{b}", "\u{c}", "\u{85}", "\u{2028}", "\u{2029}"] {
    found = read_plan("{before}{line_end}{lines[at..].join("\n")}") catch _ {
      expect not line_end.ends_with("\n")
      continue
    }

    is_same_plan = found == read_plan(lines.join("\n"))
    expect (line_end, lines[at], is_same_plan) == (line_end, lines[at], true)
  }
}

test "a break's name is the same if it was pasted with a no-break space" {
  calendar = "calendar: Oak\n covers: 2027-01-01\n spring\u{a0}break: 2027-03-22"
  expect read_plan(opening + calendar).calendars[0].periods[0].name == "spring break"
}

test "a plan reads the same with any kind of space between its words" (seed: u64) {
  text = drafts.generate(seed).text()
  for space in ["  ", "\t", "\u{a0}", "\u{2003}", "\u{2009}", "\u{202f}", "\u{3000}"] {
    expect read_plan(text.replace(" ", space)) == read_plan(text)
  }
}

// Each kind of line that has nights on it. The nights go at the end, on line 7.
const places_for_nights: [Str] = [
  "clause: A\n with: Ann\n for: Kit\n nights:",
  "clause: A\n with: Ann\n nights: July 4\n only:",
  "clause: A\n with: Ann\n nights: July 4\n except:",
  "limit: at most 7 nights apart\n for: Kit\n from: Ann\n except:",
  "limit: at least 2 nights between handovers\n for: Kit\n for: Lou\n except:",
]

fn calendar_for(children: Str) -> Text {
  "calendar: School\n for: {children}\n covers: 2027-01-01 through 2027-12-31\n"
}

// Whether each break has a stay, by this plan's first clause, that holds all of its nights.
fn holds_every_break(agreed: Plan, name: Str) -> Bool {
  agreed.calendars.flat_map(calendar => calendar.periods).all(period => {
    stays = agreed.clauses[0].nights[0].unroll(period.nights, [period]).occurrences
    period.name != name or stays.any(stay => stay.nights.overlap(period.nights) == period.nights)
  })
}

// Lists a break of this name for each child and for both, most of them of one or two days. A break
// counts even if it's another child's, or far from the dates checked.
fn random_calendars(edit rng: random.Rng, name: Str, chance_of_longer: F64) -> Text {
  var calendars = ""
  for at, children in ["Kit", "Lou", "Kit, Lou"] {
    first = 15_000 + 5000 * at + rng.below(1000)
    last = first + rng.below(if rng.chance(chance_of_longer) { 10 } else { 2 })
    calendars.add("{calendar_for(children)} {name}: {Dates { first, last }.phrase()}\n")
    calendars.add(" other break: {Dates { first, last: first + 20 }.phrase()}\n")
  }

  calendars
}

// Nights such as "Friday before spring break until Monday". `back` is "Friday before ", or empty.
data UpToWeekday { back: Text, name: Text, end: Text, calendars: Text }

// Expects that the nights are refused with both readings just if `is_cut_short` holds of the one
// from the break's first day, and that they're otherwise read that way.
fn UpToWeekday.expect_refusal_if(self, edit rng: random.Rng, is_cut_short: fn(Plan) -> Bool) {
  from_first_day = "{@back}first day of {@name} {@end}"
  to_after = "{@back}{@name} {@end} after {@name}"
  clause = "{opening}{places_for_nights[0]}"
  expect holds_every_break(read_plan("{clause} {to_after}\n{@calendars}"), @name)

  before = "{opening}{places_for_nights[rng.below(places_for_nights.size)]}"
  written = if rng.chance(0.2) { @end.replace(" ", " every ") } else { @end }
  text = "{before} {@back}{@name} {written}\n{@calendars}"
  if is_cut_short(read_plan("{clause} {from_first_day}\n{@calendars}")) {
    expect mistake_in(text).starts_with("7: ")
    expect mistake_in(text)
      .ends_with("\"{from_first_day}\" if that's meant, or else \"{to_after}\"")
  } else {
    expect read_plan(text) == read_plan("{before} {from_first_day}\n{@calendars}")
  }
}

test "a break's name up to a weekday is refused just if it would lose a night of one" (seed: u64) {
  var rng = random.new(seed)
  name = each("spring break", "day for staff", "first day of term")
  calendars = random_calendars(edit rng, name, 0.3)
  for weekday in draft_nights.weekdays {
    end = "{if rng.chance(0.5) { "until" } else { "through" }} {weekday}"
    nights = UpToWeekday { back: "", name, end, calendars }
    nights.expect_refusal_if(edit rng, agreed => not holds_every_break(agreed, name))
  }
}

// Whether a stay by this plan's first clause ends before its break of over one day does.
fn ends_before_a_break(agreed: Plan, name: Str) -> Bool {
  agreed.calendars.flat_map(calendar => calendar.periods).any(period => {
    around = days.Stretch { first: period.nights.first - 40, last: period.nights.last }
    stays = agreed.clauses[0].nights[0].unroll(around, [period]).occurrences
    period.name == name and period.nights.size() > 1 and stays[0].nights.last < period.nights.last
  })
}

test "a stay from before a break's name to a weekday is refused just if it ends early" (seed: u64) {
  var rng = random.new(seed)
  name = each("spring break", "day for staff", "first day of term", "week before exams")
  calendars = random_calendars(edit rng, name, 0.2)
  for at, weekday in draft_nights.weekdays {
    // "Through" the start's own weekday has a refusal of its own.
    is_until = rng.chance(0.5)
    from = draft_nights.weekdays[(at + rng.between(if is_until { 0 } else { 1 }, 6)) % 7]
    end = "{if is_until { "until" } else { "through" }} {weekday}"
    for back in ["{from}", "second {from}", rng.between(1, 8).with_noun("day"), "1 week"] {
      nights = UpToWeekday { back: "{back} before ", name, end, calendars }
      nights.expect_refusal_if(edit rng, agreed => ends_before_a_break(agreed, name))
    }
  }
}

test "a break of over two days is refused wherever it's cut in two" (seed: u64) {
  var rng = random.new(seed), draft = drafts.generate(seed)
  home = rng.below(draft.calendars.size)
  long = draft.calendars[home].breaks.filter(each => each.dates.size() > 2)
  whole = rng.choice(long) else return
  cut = rng.between(whole.dates.first + 1, whole.dates.last)

  // The second piece goes anywhere in the same calendar, or in another that shares a child.
  draft.calendars[home].breaks.retain(each => each != whole)
  draft.calendars[home].breaks.push(Break {
    ..whole,
    dates: Dates { ..whole.dates, last: cut - 1 },
  })

  other = rng.below(draft.calendars.size)
  is_shared = draft.calendars[home].shares_a_child(draft.calendars[other])
  edit breaks = draft.calendars[if is_shared { other } else { home }].breaks
  breaks.insert(rng.below(breaks.size + 1), Break {
    ..whole,
    dates: Dates { ..whole.dates, first: cut },
  })

  expect mistake_in(draft.text()).ends_with("as one line")
}

data Listed { line: Int, children: Text, name: Text, dates: Dates }

fn Listed.nights_from(self, other: Listed) -> Int {
  run = Dates {
    first: min(@dates.first, other.dates.first),
    last: max(@dates.last, other.dates.last),
  }

  List
    .filled_by(run.size(), at => run.first + at)
    .count(day => not @dates.has(day) and not other.dates.has(day))
}

// Whether the lines are of one child's break, and leave out no more of it than a long weekend.
fn Listed.is_split_from(self, other: Listed) -> Bool {
  @name == other.name
    and ["Kit", "Lou"].any(child => @children.contains(child) and other.children.contains(child))
    and @nights_from(other) <= 3
    and @dates != other.dates
    and @dates.size() + other.dates.size() > 2
}

test "calendars are refused just if two lines split a break, and those two are named" (seed: u64) {
  var rng = random.new(seed)
  for _ in 0..20 {
    var text = copy opening, listed = List<Listed>()
    for _ in 0..rng.between(1, 3) {
      children = ["Kit", "Lou", "Kit, Lou"][rng.below(3)]
      text.add(calendar_for(children))
      for _ in 0..rng.between(1, 4) {
        name = ["spring break", "day off"][rng.below(2)]
        first = 20_800 + rng.below(12)
        dates = Dates { first, last: first + max(rng.between(-2, 4), 0) }
        text.add(" {name}: {dates.phrase()}\n")
        listed.push(Listed { line: text.lines().size, children, name, dates })
      }
    }

    allowed = listed.flat_map(later => {
      listed
        .filter(earlier => earlier.line < later.line and earlier.is_split_from(later))
        .map(earlier => {
          how_near = match earlier.nights_from(later) {
            0 => "touches or overlaps"
            nights => "is only {nights.with_noun("night")} from"
          }

          "{later.line}: this \"{later.name}\" {how_near} the one on line {earlier.line}: "
            + "write the whole break as one line"
        })
    })

    expect if allowed.is_empty() {
      mistake_in(text) == "none"
    } else {
      allowed.has(mistake_in(text))
    }
  }
}

// The lines given start at line 6.
fn mistake_in_july(lines: Str) -> Text {
  mistake_after_opening("clause: A\n nights: July 1 through July 31\n {lines}")
}

const not_a_pick = `6: expected a pick, such as "14 nights" or "14 nights, within the limits"`

test mistake_in_july {
  "pick: 1 Night\n with: Ann"                     => "none"
  "pick: 0 nights\n with: Ann"                    => `6: expected a number from 1 to 3652425, but found "0"`
  "pick: 2 weeks\n with: Ann"                     => not_a_pick
  "pick: 7 nights ,Within the limits\n with: Ann" => "none"
  "pick: 7 nights, within reason\n with: Ann"     => not_a_pick
  "with: Ann\n starting: Friday"                  => `7: "starting:" needs a "pick:" line in its clause`
  "pick: 7 nights\n pick: 7 nights\n with: Ann"   => `7: this clause already has a "pick:" line`
}

test "a pick is for both parents only if one has odd years and the other even years" {
  turns = ["", ", in odd years", ", in even years", ", every other week from 2027-01-01"]
  (one, other) = (each(0..4), each(0..4))
  clause = "clause: A\n nights: Friday\n pick: 1 night\n with: Ann{turns[one]}\n"
  expect mistake_after_opening("{clause} with: Ann{turns[other]}") == "none"
  expect mistake_after_opening("{clause} with: Mary Jo{turns[other]}")
    == if one * other == 2 {
      "none"
    } else {
      "6: line 7 and line 8 give this pick to both parents: write a clause for each, or give one "
        + "odd years and the other even years"
    }
}

test "a third share can't give a year's pick to both parents" {
  shares = "with: Ann, in odd years\n with: Mary Jo, in even years\n with: Mary Jo, in odd years"
  expect mistake_in_july("pick: 7 nights\n {shares}").starts_with("6: line 7 and line 9 give")
}

test "a name that only says when a pick starts is used" {
  clause = "clause: A\n nights: July 4\n pick: 1 night\n starting: day off\n with: Ann\n"
  agreed = read_plan("{opening}{clause}{calendar_for("Kit")} day off: 2027-07-04")
  expect agreed.unused_period_names() == []
}

fn refusal_of_start(date: Str) -> Text {
  mistake_in_july(
    "pick: 7 nights\n picked: {date}\n with: Ann, in odd years\n except: July 10\n"
      + " starting: Thursday through Sunday"
  ).replace("this clause has no pick of 7 nights that can start on {date}", "no pick")
}

test refusal_of_start {
  "2027-07-01" => "none"
  "2027-07-03" => "none"
  "2027-07-04" => "7: no pick"
  "2027-07-11" => "none"
  "2027-07-12" => "7: no pick"
  "2027-07-25" => "none"
  "2027-07-29" => "7: no pick"
  "2028-07-01" => "7: no pick"
  "2029-07-01" => "none"
  "9999-12-31" => "7: no pick"
  "July 1"     => `7: expected a date, such as 2027-03-31, but found "July 1"`
}

test "a date needs a pick, and a year has one date, even if its nights run past New Year" {
  expect mistake_in_july("with: Ann\n picked: 2027-07-01")
    == `7: "picked:" needs a "pick:" line in its clause`

  clause = "clause: A\n nights: December 20 through January 5\n pick: 2 nights\n with: Ann\n"
  first = "{clause} picked: 2027-12-20\n picked: "
  expect mistake_after_opening(first + each("2027-01-02", "2028-12-20")) == "none"
  expect mistake_after_opening(first + each("2028-01-02", "2027-12-20"))
    == "9: line 8 already has the pick for 2027"
}

fn refusal_of_stay(stay: Str) -> Text {
  mistake_in_july(
    "pick: 7 nights\n picked: {stay}\n with: Ann, in odd years\n except: July 10\n"
      + " starting: Thursday through Sunday"
  )
}

const not_a_stay = `7: expected a stay, such as "2028-07-07 for 10 nights"`

test refusal_of_stay {
  "2027-07-01 for 1 night"      => "none"
  "2027-07-01  For 7 NIGHTS"    => "none"
  "2027-07-04 for 6 nights"     => "none"
  "2027-07-30 for 2 nights"     => "none"
  "2027-07-04 for 7 nights"     => "7: this clause has no pick of 7 nights that can start on 2027-07-04"
  "2027-07-30 for 3 nights"     => "7: this clause has no pick of 3 nights that can start on 2027-07-30"
  "2027-07-12 for 1 night"      => "7: this clause has no pick of 1 night that can start on 2027-07-12"
  "2028-07-01 for 2 nights"     => "7: this clause has no pick of 2 nights that can start on 2028-07-01"
  "2027-07-01 for 0 nights"     => `7: expected a number from 1 to the pick's 7, but found "0"`
  "2027-07-01 for -1 nights"    => `7: expected a number from 1 to the pick's 7, but found "-1"`
  "2027-07-01 for 8 nights"     => `7: expected a number from 1 to the pick's 7, but found "8"`
  "2027-07-01 for two nights"   => `7: expected a number from 1 to the pick's 7, but found "two"`
  "2027-07-01 for 1 week"       => not_a_stay
  "2027-07-01 for 2"            => not_a_stay
  "2027-07-01 for 2 nights too" => not_a_stay
  "Friday for 2 nights"         => `7: expected a date, such as 2027-03-31, but found "friday"`
}

// The year of a stay, where the first two nights of January could be either year's.
fn year_of_stay(stay: Str) -> Int {
  nights = " nights: December 20 through January 2\n nights: January 1 through January 31\n"
  agreed = read_plan("{opening}clause: A\n{nights} pick: 7 nights\n with: Ann\n picked: {stay}")
  agreed.pick_of(0).picked[0].year
}

test year_of_stay {
  "2028-01-01 for 1 night"  => 2027
  "2028-01-01 for 2 nights" => 2027
  "2028-01-01 for 3 nights" => 2028
  "2028-01-01"              => 2028
  "2028-01-03 for 1 night"  => 2028
}

test "a shorter stay can end on the last date that there is, but not after it" {
  clause = "clause: A\n nights: December 28 for 8 nights\n pick: 7 nights\n with: Ann\n"
  expect mistake_after_opening("{clause} picked: 9999-12-30 for 2 nights") == "none"
  expect mistake_after_opening("{clause} picked: 9999-12-30 for 3 nights")
    == "8: this clause has no pick of 3 nights that can start on 9999-12-30"
}

test "a stay has just the nights written, and a date alone is the whole pick" (seed: u64) {
  var rng = random.new(seed), draft = draft_picks.generate(seed)
  for edit clause in draft.clauses {
    if edit clause.pick is some(pick) { pick.picked.clear() }
  }

  text = draft.text()
  for id, clause in draft.clauses {
    choices = model_picks.choices(draft, clause)
    whole = choices.filter(choice => choice.nights == clause.pick?.nights)
    for choice in rng.sample(choices, 2) + rng.sample(whole, 1) {
      heading = "clause: {id}\n"
      line = "{heading} picked: {date(choice.first)}"
      agreed = read_plan(text.replace(heading, "{line} for {choice.nights} nights\n"))
      expect agreed.pick_of(id).picked.map(stay => (stay.nights.first, stay.nights.size()))
        == [(choice.first, choice.nights)]
      if whole.has(choice) {
        expect read_plan(text.replace(heading, "{line}\n")) == agreed
      }
    }
  }
}
