// Random plans, as data that the model can read and as text that the program can.
import random
import time { Date }

pub table Nights | phrase: Str {
  weekdays       | "every Monday until Friday"
  weekends       | "every Friday through Sunday"
  long_weeks     | "every Wednesday for 8 nights"
  monthly        | "second Saturday of every month for 2 nights"
  thanksgiving   | "fourth Thursday of November until Monday"
  new_year       | "December 30 through January 2"
  winter         | "winter break"
  late_winter    | "second half of winter break"
}

// Week one begins on Monday 2027-11-01.
pub type Turn = always | odd_years | even_years | week_one | week_two

fn Turn.phrase(self, nights: Nights) -> Text {
  first_start = match nights {
    :long_weeks => 3
    :weekends => 5
    else => 1
  }

  match self {
    :always => ""
    :odd_years => ", in odd years"
    :even_years => ", in even years"
    :week_one => ", every other week from 2027-11-{first_start.zero_pad(2)}"
    :week_two => ", every other week from 2027-11-{(first_start + 7).zero_pad(2)}"
  }
}

// Parents are 0 and 1, and so are children.
pub data Clause { nights: Nights, shares: List<(Int, Turn)>, except: Nights?, only_child: Int? }

pub data Draft {
  clauses: List<Clause>,
  priorities: List<(Int, Int)>,
  most_apart: Int,
  least_stay: Int,
}

pub const children: [Str; 2] = ["Kit", "Lou"]
const winter_breaks: [(Str, Str); 2] = [("2027-12-18", "2028-01-02"), ("2027-12-25", "2028-01-10")]

pub fn date(text: Str) -> Date { Date.parse(text) else panic("not a date") }

pub fn checked() -> List<Date> { date("2027-11-07").through(date("2028-01-20")) }

pub fn winter_break(child: Int) -> List<Date> {
  date(winter_breaks[child].0).through(date(winter_breaks[child].1))
}

pub fn generate(seed: u64) -> Draft {
  var rng = random.new(seed), clauses = List<Clause>(), priorities = List<(Int, Int)>()
  for _ in 0..rng.between(1, 7) { clauses.push(generate_clause(edit rng)) }

  // The priorities follow one order, since a plan whose priorities run in a circle is refused.
  var order = List.filled_by(clauses.size, id => Int(id))
  rng.shuffle(edit order)
  for place, higher in order {
    for lower in order[place + 1..] {
      if rng.chance(0.6) { priorities.push((higher, lower)) }
    }
  }

  Draft { clauses, priorities, most_apart: rng.between(1, 12), least_stay: rng.between(1, 5) }
}

fn generate_clause(edit rng: random.Rng) -> Clause {
  is_weekly = rng.chance(0.5)
  nights = Nights.all[if is_weekly { rng.below(3) } else { rng.between(3, 7) }]
  var shares = List<(Int, Turn)>()
  for _ in 0..rng.between(1, 2) {
    shares.push((rng.below(2), Turn.all[rng.below(if is_weekly { 5 } else { 3 })]))
  }

  except = if rng.chance(0.3) { rng.choice(Nights.all) } else { none }
  Clause { nights, shares, except, only_child: if rng.chance(0.2) { rng.below(2) } else { none } }
}

// The text of the plan, but for its `parents` line.
pub fn Draft.sections(self, names: [Str; 2]) -> Text {
  var text = "children: Kit, Lou\ncheck: 2027-11-07 through 2028-01-20\n"
  for child, (first, last) in winter_breaks {
    text.add("calendar: School\n for: {children[child]}\n covers: 2027-09-01 until 2028-09-01\n")
    text.add(" winter break: {first} through {last}\n")
  }

  for id, clause in @clauses {
    text.add("clause: {id}\n nights: {clause.nights.phrase}\n")
    for (parent, turn) in clause.shares {
      text.add(" with: {names[parent]}{turn.phrase(clause.nights)}\n")
    }

    if clause.except is some(nights) { text.add(" except: {nights.phrase}\n") }
    if clause.only_child is some(child) { text.add(" for: {children[child]}\n") }
  }

  for (higher, lower) in @priorities { text.add("priority: {higher} > {lower}\n") }

  text.add("limit: at most {@most_apart} nights apart\n")
  text + "limit: at least {@least_stay} nights between handovers\n"
}
