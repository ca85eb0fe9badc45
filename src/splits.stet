// Finds a break that's been written as two lines. Each would have its own year, halves and ends.
import ./spans { Period }

// Returns two lines of one name that overlap or touch, unless they're the same or both single days.
pub fn find(periods: [Period]) -> (Period, Period)? {
  for _, named in periods.group_by(period => period.name) {
    if find_among(named) is some(pieces) { return pieces }
  }

  none
}

// If any two are pieces of one break, so are two that are next to each other by date.
fn find_among(named: [Period]) -> (Period, Period)? {
  in_order = named.sorted_by(period => period.nights.first)
  for at in 1..in_order.size {
    (earlier, later) = (in_order[at - 1].nights, in_order[at].nights)
    is_allowed = earlier == later or (earlier.size() == 1 and later.size() == 1)
    if later.first <= earlier.last + 1 and not is_allowed {
      return (in_order[at - 1], in_order[at])
    }
  }

  none
}
