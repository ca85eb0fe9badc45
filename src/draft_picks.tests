// Random plans in which parents pick nights.
import random
import ./draft_nights { Dates, Day, Nights, Season }
import ./drafts { Clause, Draft, Pick, Turn }
import ./model_picks

pub fn generate(seed: u64) -> Draft {
  var rng = random.new(seed), draft = drafts.generate(rng.next())
  draft.checked.last = min(draft.checked.last, draft.checked.first + 450)
  draft.limits.truncate(rng.below(8))
  draft.clauses.truncate(rng.below(3))
  if rng.chance(0.6) {
    draft.clauses.push(each_week(rng.between(1, 4), rng.below(2)))
  }

  // Picks that are for one season are the likeliest to meet.
  season = Season.all[rng.below(3)]
  for _ in 0..rng.between(1, 3) {
    clause = generate_clause(edit rng, draft, season)
    draft.clauses.insert(rng.below(draft.clauses.size + 1), clause)
  }

  // Most plans have a usual home, or few of their nights would be settled.
  draft.priorities = drafts.generate_priorities(edit rng, draft.clauses.size)
  if rng.chance(0.8) {
    usual = draft.clauses.size
    draft.clauses.push(each_week(7, rng.below(2)))
    for id in 0..usual {
      if rng.chance(0.9) { draft.priorities.push((id, usual)) }
    }
  }

  draft
}

fn each_week(nights: Int, parent: Int) -> Clause {
  Clause {
    nights: [:lasting(Day { landmark: :weekly(5) }, nights)],
    shares: [(parent, :always)],
    only: [],
    except: [],
    only_child: none,
  }
}

fn generate_clause(edit rng: random.Rng, draft: Draft, season: Season) -> Clause {
  var clause = drafts.generate_clause(edit rng, draft.checked)
  if rng.chance(0.8) {
    clause.nights =
      List.filled_by(rng.between(1, 2), _ => in_season(edit rng, draft.checked, season))
    clause.only.clear()
    clause.shares = [(0, :always)]
  }

  parent = rng.below(2)
  for edit share in clause.shares { share.0 = parent }
  if rng.chance(0.4) {
    clause.shares = [(parent, Turn.odd_years), (1 - parent, Turn.even_years)]
  }

  var pick = Pick {
    nights: rng.between(1, if rng.chance(0.7) { 5 } else { 16 }),
    is_within_limits: rng.chance(0.3),
    starting: List.filled_by(max(rng.between(-2, 2), 0), _ => {
      if rng.chance(0.7) { draft_nights.weekly(edit rng) } else { :half(season, true) }
    }),
  }

  clause.pick = pick
  if rng.chance(0.3) {
    least = if rng.chance(0.5) { pick.nights } else { 1 }
    choices = model_picks.choices(draft, clause).filter(choice => choice.nights >= least)
    if rng.choice(choices) is some(choice) { pick.picked.push(choice) }
    clause.pick = pick
  }

  clause
}

fn in_season(edit rng: random.Rng, checked: Dates, season: Season) -> Nights {
  start = draft_nights.moved(edit rng, draft_nights.landmark(edit rng, checked, season))
  if start.landmark is :weekly(_) | :counted(_, _, none) { return :whole(season) }
  match rng.below(4) {
    0 => :whole(season)
    1 => :half(season, rng.chance(0.5))
    else => :lasting(start, rng.between(1, 30))
  }
}
