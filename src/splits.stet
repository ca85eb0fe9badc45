// Finds a break that's been written as two lines. Each would have its own year, halves and ends.
import ./spans { Period }

// A school that lists only weekdays may leave this many nights out of a break.
const long_weekend = 3

// Whether two lines of one name have at most three nights between them, and aren't the same or both
// single days.
spec fn are_pieces(one: Period, other: Period) -> Bool {
  one.name == other.name
    and one.nights.first - other.nights.last - 1 <= 3
    and other.nights.first - one.nights.last - 1 <= 3
    and one.nights != other.nights
    and (one.nights.first < one.nights.last or other.nights.first < other.nights.last)
}

pub spec fn are_all_whole(periods: [Period]) -> Bool {
  every one in periods {
    every other in periods { not are_pieces(one, other) }
  }
}

pub fn find(periods: [Period]) -> (Period, Period)? {
  claim if result is some((one, other)) {
    periods.has(one) and periods.has(other) and are_pieces(one, other)
  } else {
    are_all_whole(periods)
  }

  for _, named in periods.group_by(period => period.name) {
    if find_among(named) is some(pieces) { return pieces }
  }

  none
}

// If any two are pieces of one break, so are two that are next to each other by date.
fn find_among(named: [Period]) -> (Period, Period)? {
  proved require every one in named {
    every other in named { one.name == other.name }
  }

  claim if result is some((one, other)) {
    named.has(one) and named.has(other) and are_pieces(one, other)
  } else {
    are_all_whole(named)
  }

  in_order = named.sorted_by(period => period.nights.first)
  for at in 1..in_order.size {
    invariant are_all_whole(in_order[..min(at, in_order.size)])

    (earlier, later) = (in_order[at - 1].nights, in_order[at].nights)
    is_allowed = earlier == later or (earlier.size() == 1 and later.size() == 1)
    if earlier.nights_between(later) <= long_weekend and not is_allowed {
      return (in_order[at - 1], in_order[at])
    }
  }

  none
}
