import ./dates

// Returns the first and last nights of the phrase's first occurrence from March 2027, or why it's
// refused.
fn nights_of(phrase: Str) -> Text {
  periods = [
    spans.Period { name: "easter break", nights: dates.stretch("2027-03-29", "2027-04-02") },
    spans.Period { name: "day for staff", nights: dates.stretch("2027-05-03", "2027-05-03") },
  ]
  read = span(phrase, periods.group_by(period => period.name)) catch e { return e.message }
  found = read.unroll(dates.stretch("2027-03-01", "2028-12-31"), periods).occurrences
  nights = found.first()?.nights else return "never"
  "{days.date(nights.first)} {days.date(nights.last)}"
}

test nights_of {
  "every Friday until Monday"                     => "2027-03-05 2027-03-07"
  "MONDAY  through thursday"                      => "2027-03-01 2027-03-04"
  "July 4"                                        => "2027-07-04 2027-07-04"
  "29 February"                                   => "2028-02-29 2028-02-29"
  "last Monday in May for 1 night"                => "2027-05-31 2027-05-31"
  "third Friday of every month for 2 nights"      => "2027-03-19 2027-03-20"
  "2 days before Easter through Monday"           => "2027-03-26 2027-03-29"
  "1 week after 2027-06-01 until 2027-06-10"      => "2027-06-08 2027-06-09"
  "Easter break"                                  => "2027-03-29 2027-04-02"
  "first half of Easter break"                    => "2027-03-29 2027-03-31"
  "second half of Easter break"                   => "2027-03-31 2027-04-02"
  "last day of Easter break"                      => "2027-04-02 2027-04-02"
  "Friday before Easter break until Monday after Easter break" => "2027-03-26 2027-04-04"
  "second Monday after first day of Easter break" => "2027-04-12 2027-04-12"
  "March 20 through Easter break"                 => "2027-03-20 2027-04-02"
  "March 20 until Easter break"                   => "2027-03-20 2027-03-28"
  "day for staff for 2 nights"                    => "2027-05-03 2027-05-04"
}

test "a phrase that's unknown, or could be read two ways, is refused" {
  expect nights_of("Friday to Sunday").starts_with("\"to sunday\" is unclear")
  expect nights_of("July 4 for 3 days").starts_with("\"for 3 days\" is unclear")
  expect nights_of("Firday until Monday").ends_with("but found \"firday\"")
  expect nights_of("May 1 until June 31").ends_with("but found \"june 31\"")
  expect nights_of("first day of fall break").ends_with("but found \"first day of fall break\"")
  expect nights_of("July 4 for 0 nights").starts_with("expected a number")
  expect nights_of("every Friday until 2027-06-30").starts_with("the nights start more often")
  expect nights_of("February 1 through February 29").ends_with("doesn't always come")
}

test "an end that's a week after any Monday is refused, since every Monday is" {
  expect nights_of("March 5 until 1 week after Monday")
    == `it's unclear which week the nights end in: count them, as in "for 10 nights"`
}

test "a start that's always on one weekday can't run through that weekday" {
  phrase = each(
    "Friday before Easter break through Friday",
    "Easter through Sunday",
    "2 days before Easter through every Friday",
    "2027-03-05 through Friday",
  )
  expect nights_of(phrase).contains("for 8 nights")
}

test "a start can run through a weekday that it only happens to be on, or until its own" {
  expect nights_of("July 4 through Sunday") == "2027-07-04 2027-07-04"
  expect nights_of("first day of Easter break through Monday") == "2027-03-29 2027-03-29"
  expect nights_of("2027-03-05 until Friday") == "2027-03-05 2027-03-11"
}

test "a stay that would be over before its break begins is refused in those words" {
  expect nights_of("Friday before Easter break until Monday")
    .starts_with("these nights would end before the break that begins on 2027-03-29: write")
}

test "a moved weekday as an end is taken as written, even if it cuts a break short" {
  expect nights_of("Easter break until 1 day after Tuesday") == "2027-03-29 2027-03-30"
  expect nights_of("Easter break until Wednesday").starts_with("these nights would end partway")
}

test "a stretch of dates has at least one night" {
  expect stretch("2027-01-01 until 2027-01-02") == stretch("2027-01-01")
  expect stretch("2027-01-01 through 2027-01-02").size() == 2
  expect stretch(
    each("2027-01-01 until 2027-01-01", "2027-02-29", "2027-01-01 to 2027-01-02")
  ) fails BadPhrase { .. }
}
