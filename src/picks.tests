import random
import ./dates { stretch }
import ./draft_nights { Dates }
import ./draft_picks
import ./model_picks
import ./reader

test "just the model's stays can be recorded, and each is for the model's year" (seed: u64) {
  var rng = random.new(seed)
  draft = draft_picks.generate(seed)
  agreed = reader.read_plan(draft.text())
  for id, clause in agreed.clauses {
    pick = clause.pick else continue
    choices = model_picks.choices(draft, draft.clauses[id])
    near = choices
      .map(choice => choice.first)
      .filter(day => draft.checked.first - 400 <= day <= draft.checked.last + 400)
    for _ in 0..20 {
      first = (rng.choice(near) else draft.checked.first) + rng.between(-8, 8)
      for nights in [pick.nights, rng.between(1, pick.nights + 1)] {
        stay = Stretch { first, last: first + nights - 1 }
        expect stay_of(agreed, clause, pick, stay)?.year
          == choices.first_where(choice => choice.first == first and choice.nights == nights)?.year
      }
    }
  }
}

test "the open years, their parents and their possible picks are the model's" (seed: u64) {
  draft = draft_picks.generate(seed)
  agreed = reader.read_plan(draft.text())
  found = open_years(agreed).map(open => model_picks.Open {
    clause: open.clause,
    year: open.year,
    parent: Int(open.parent),
    stays: open.stays.map(stay => Dates { first: stay.first, last: stay.last }),
  })

  expect found == model_picks.open_years(draft)
}

fn stays_of(checked: Str, nights: Str) -> List<Stretch> {
  opening = "parents: Ann, Bo\nchildren: Kit\ncheck: {checked}\n"
  agreed = reader.read_plan("{opening}clause: A\n with: Bo\n pick: 3 nights\n nights: {nights}")
  open_years(agreed).flat_map(open => open.stays)
}

test "an open year has all of its picks, however few of its nights are checked" {
  expect stays_of("2027-07-01", "July 1\n nights: 400 days after May 1 for 3 nights")
    == [stretch("2028-06-04", "2028-06-06")]
  expect stays_of("2027-07-01", "every Monday for 7 nights").size == 362
}

test "no pick runs outside the years that have dates" {
  nights = "December 28 for 8 nights"
  expect stays_of("0000-01-01", nights)
    == [stretch("0000-01-01", "0000-01-03"), stretch("0000-01-02", "0000-01-04")]
  expect stays_of("9999-12-31", nights)
    == [stretch("9999-12-28", "9999-12-30"), stretch("9999-12-29", "9999-12-31")]
}
