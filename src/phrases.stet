// Reads the English phrases that name days and spans of nights.
part ends

import time { Date, Month }
import unicode
import ./days { Day, Ordinal, Stretch, Weekday }
import ./plan { Rule, Turn }
import ./spans { Count, DayRule, End, EndWord, Landmark, Period, Span }

pub data BadPhrase { message: Text }

// The breaks that the school calendars list, under the keys of their names.
pub type PeriodsByName = Map<Text, List<Period>>

// The form in which names and phrases are compared, which ignores case and spacing.
pub fn key(text: Str) -> Text { unicode.words(unicode.name_key(text)).join(" ") }

pub fn span(text: Str, periods: PeriodsByName) -> Span {
  phrase = key(text)
  if periods.has(phrase) { return :period(phrase, :whole) }
  if phrase.strip_prefix("first half of ") is some(name) and periods.has(name) {
    return :period(name, :first_half)
  }

  if phrase.strip_prefix("second half of ") is some(name) and periods.has(name) {
    return :period(name, :second_half)
  }

  words = phrase.words().list()
  if written_day(words, periods) is some(day) { return :lasting(day.rule, 1) }

  // A period's name may have a joining word in it, so each one is tried.
  for at, word in words {
    if is_joining_word(word) and written_day(words[..at], periods) is some(start) {
      return span_from(start, words[at..], periods)
    }
  }

  fail not_a_day(words[..words.find_where(word => is_joining_word(word)) else words.size])
}

pub fn is_day(phrase: Str) -> Bool { written_day(phrase.words().list(), Map()) is not none }

fn is_joining_word(word: Str) -> Bool { word is "for" | "through" | "until" | "to" }

fn not_a_day(words: [Str]) -> BadPhrase {
  BadPhrase {
    message: "expected a day, such as \"July 4\", \"last Monday of May\" or a name from a school "
      + "calendar, but found \"{words.join(" ")}\"",
  }
}

fn span_from(start: WrittenDay, rest: [Str], periods: PeriodsByName) -> Span {
  if rest is ["for", number, "night" | "nights"] { return :lasting(start.rule, count(number)) }

  word = EndWord.from_name(rest[0]) else fail BadPhrase {
    message: "\"{rest.join(" ")}\" is unclear: write \"through\" the last night, \"until\" the "
      + "day of the handover, or \"for 3 nights\"",
  }

  end = End { word, day: end_day(word, rest[1..], periods) }
  check_end(start, end, periods)
  :between(start.rule, end)
}

// After "through", a break's name alone is its last day.
fn end_day(word: EndWord, words: [Str], periods: PeriodsByName) -> DayRule {
  name = words.join(" ")
  if word == :through and periods.has(name) { return DayRule { landmark: :last_day_of(name) } }
  written_day(words, periods)?.rule else fail not_a_day(words)
}

// A day, with what its rule doesn't keep of how it was written.
data WrittenDay {
  rule: DayRule,
  shift_words: List<Text>,   // such as "friday" and "before", if it's moved
  is_from_name_alone: Bool,  // as in "spring break", but not "first day of spring break"
}

fn written_day(words: [Str], periods: PeriodsByName) -> WrittenDay? {
  if landmark(words, periods) is some(found) {
    return WrittenDay {
      rule: DayRule { landmark: found },
      shift_words: [],
      is_from_name_alone: periods.has(words.join(" ")),
    }
  }

  at = try words.find_where(word => word is "before" | "after")
  is_after = words[at] == "after"
  name = words[at + 1..].join(" ")
  is_from_name_alone = periods.has(name)
  from: Landmark = if is_after and is_from_name_alone {
    :last_day_of(name)
  } else {
    try landmark(words[at + 1..], periods)
  }

  WrittenDay {
    rule: DayRule { landmark: from, shift: try shift(words[..at], is_after) },
    shift_words: words[..at + 1].map(word => Text(word)),
    is_from_name_alone,
  }
}

fn shift(words: [Str], is_after: Bool) -> spans.Shift? {
  sign = if is_after { 1 } else { -1 }
  (place, name) = match words {
    [number, "day" | "days"] => return :by_days(sign * (try count_or_none(number)))
    [number, "week" | "weeks"] => return :by_days(sign * 7 * (try count_or_none(number)))
    [day] => (1, day)
    [ordinal, day] if ordinal != "last" => (Int(try Ordinal.from_name(ordinal)) + 1, day)
    else => return none
  }

  weekday = try Weekday.from_name(name)
  if is_after { :weekday_after(place, weekday) } else { :weekday_before(place, weekday) }
}

fn landmark(words: [Str], periods: PeriodsByName) -> Landmark? {
  if periods.has(words.join(" ")) { return :first_day_of(words.join(" ")) }
  match words {
    ["first" | "last", "day", "of", ..] => {
      name = words[3..].join(" ")
      if not periods.has(name) { return none }
      if words[0] == "first" { :first_day_of(name) } else { :last_day_of(name) }
    }
    ["easter"] | ["easter", "sunday"] => :easter
    [word] if Date.parse(word) is some(found) => :once(found.day_number())
    [day] | ["every", day] => :weekly(try Weekday.from_name(day))
    [left, right] => day_of_month(left, right) else day_of_month(right, left)
    [ordinal, day, "of", "every", "month"] =>
      :monthly(try Ordinal.from_name(ordinal), try Weekday.from_name(day))
    [ordinal, day, "of" | "in", name] =>
      :yearly_weekday(try Ordinal.from_name(ordinal), try Weekday.from_name(day), try month(name))
    else => none
  }
}

fn day_of_month(month_name: Str, number: Str) -> Landmark? {
  leap_year = 2000
  found = try Date.of(leap_year, try month(month_name), try number.to_int())
  :yearly(found.month, found.day)
}

fn month(word: Str) -> Month? {
  (try time.month_names.find_where(name => name.equals_no_case_ascii(word))) + 1
}

fn count_or_none(word: Str) -> Count? { Count.of(try word.to_int()) }

pub fn count(word: Str) -> Count {
  count_or_none(word)
    else fail BadPhrase { message: "expected a number from 1 to 3652425, but found \"{word}\"" }
}

pub fn date(word: Str) -> Day {
  found = Date.parse(word)
    else fail BadPhrase { message: "expected a date, such as 2027-03-31, but found \"{word}\"" }
  found.day_number()
}

pub fn stretch(text: Str) -> Stretch {
  phrase = key(text)
  (first, last) = match phrase.words().list() {
    [only] => (date(only), date(only))
    [start, "through", end] => (date(start), date(end))
    [start, "until", end] => (date(start), date(end) - 1)
    else => fail BadPhrase { message: "expected dates, such as \"2027-03-27 through 2027-04-04\"" }
  }

  if last < first {
    fail BadPhrase { message: "these dates end before their first night" }
  }

  Stretch { first, last }
}

pub fn turn(text: Str) -> Turn {
  phrase = key(text)
  match phrase.words().list() {
    ["in", "odd", "years"] => :odd_years
    ["in", "even", "years"] => :even_years
    ["every", "other", "week", "from", start] => :weeks(2, date(start))
    ["every", number, "weeks", "from", start] => :weeks(count(number), date(start))
    else => fail BadPhrase {
      message: "expected \"in odd years\", \"in even years\" or \"every other week from\" a date",
    }
  }
}

// Returns the number of nights, and whether they're "within the limits".
pub fn pick(text: Str) -> (Count, Bool) {
  phrase = key(text.replace(",", " , "))
  match phrase.words().list() {
    [number, "night" | "nights"] => (count(number), false)
    [number, "night" | "nights", ",", "within", "the", "limits"] => (count(number), true)
    else => fail BadPhrase {
      message: "expected a pick, such as \"14 nights\" or \"14 nights, within the limits\"",
    }
  }
}

// The nights on a `picked:` line, where a date alone stands for the whole pick.
pub fn picked(text: Str, whole: Count) -> Stretch {
  claim if succeeds { result.last - result.first < whole }

  phrase = key(text)
  (first, nights) = match phrase.words().list() {
    [start, "for", number, "night" | "nights"] => (date(start), count_up_to(whole, number))
    [_, "for", ..] => fail BadPhrase {
      message: "expected a stay, such as \"2028-07-07 for 10 nights\"",
    }
    else => (date(text), whole)
  }

  Stretch { first, last: first + nights - 1 }
}

fn count_up_to(whole: Count, word: Str) -> Count {
  if count_or_none(word) is some(nights) and nights <= whole { return nights }
  fail BadPhrase { message: "expected a number from 1 to the pick's {whole}, but found \"{word}\"" }
}

pub fn limit_rule(text: Str) -> Rule {
  phrase = key(text)
  match phrase.words().list() {
    ["at", "most", number, "night" | "nights", "apart"] => :most_nights_apart(count(number))
    ["at", "least", number, "night" | "nights", "between", "handovers"] =>
      :least_nights_between_handovers(count(number))
    else => fail BadPhrase {
      message: "expected a limit, such as \"at most 7 nights apart\" or "
        + "\"at least 2 nights between handovers\"",
    }
  }
}
