// Helpers that let tests write days as dates.
import time
import ./days { Day, Stretch }

pub fn day(text: Str) -> Day {
  (time.Date.parse(text) else panic("not a date")).day_number()
}

pub fn stretch(first: Str, last: Str) -> Stretch { Stretch { first: day(first), last: day(last) } }
