import ./dates

test "weekdays agree with the library's" (day: time.DayNumber) {
  expect Int(weekday(day)) + 1 == date(day).weekday()
}

test "a month's weekdays are those found by counting" (
  ordinal: Ordinal,
  wanted: Weekday,
  year: time.Year,
  month: Month,
) {
  first = Date { year, month, day: 1 }
  found = first.through(first.with_day(31))
    .filter(candidate => candidate.weekday() == Int(wanted) + 1)
    .map(candidate => Int(candidate.day_number()))
  expected = if ordinal == :last { found.last() } else { found.get(Int(ordinal)) }
  expect weekday_of_month(ordinal, wanted, year, month) == expected
}

test "Easter, with its earliest and latest dates and the years that need the epact's exceptions" {
  known = each("2027-03-28", "2028-04-16", "2285-03-22", "2038-04-25", "2049-04-18", "2076-04-19")
  expect easter(date(dates.day(known)).year) == dates.day(known)
}

test "`outside` has just the days that are in no stretch" (ends: List<(i8, i8)>, day: i8) {
  stretches = ends.map(((one, other)) => Stretch { first: min(one, other), last: max(one, other) })
  expect outside(stretches).any(run => run.has(day)) != stretches.any(run => run.has(day))
}

type Near = Int where 0 <= it <= 20

fn stretches_of(ends: [(Near, Near)]) -> List<Stretch> {
  ends.map(((one, other)) => Stretch { first: min(one, other), last: max(one, other) })
}

test "the runs in common are whole, in order, and have just the days in both" (
  one: List<(Near, Near)>,
  other: List<(Near, Near)>,
) {
  (left, right) = (stretches_of(one), stretches_of(other))
  found = common(joined(left), joined(right))
  for at in 1..found.size { expect found[at - 1].last + 1 < found[at].first }
  for day in -1..22 {
    expect found.any(run => run.has(day))
      == (left.any(run => run.has(day)) and right.any(run => run.has(day)))
  }
}
