import random
import ./draft_picks
import ./drafts { Choice, Draft }
import ./findings
import ./model_picks
import ./possible_conflicts
import ./reader

pub fn tried_in(agreed: Plan) -> List<Tried> {
  try_all(agreed, schedule.for_each_child(agreed), doubts.find(agreed), picks.open_years(agreed))
}

const agreed_plan: Str = embed "../examples/agreed.plan"

test "Sam has 188 summer picks in the mended example, and 11 of them are risky" {
  fixed = "second Friday after first day of summer break for 14 nights"
  agreed = reader.read_plan(agreed_plan.replace(fixed, "summer break\n  pick: 14 nights"))
  tried = tried_in(agreed)
  expect tried.sum(each => each.trials.size) == 188
  expect tried.sum(each => each.trials.count(trial => not trial.risks.is_empty())) == 11
}

// Adds a `picked:` line.
fn record(edit draft: Draft, open: OpenYear, stay: Stretch) {
  edit pick = draft.clauses[open.clause].pick else panic("it has a pick")
  pick.picked.push(Choice {
    year: open.year,
    parent: Int(open.parent),
    first: stay.first,
    nights: stay.size(),
  })
}

// Each stretch that breaks the limit, by its child, parent and dates.
fn stretches(
  agreed: Plan,
  schedules: [Schedule],
  id: LimitId,
) -> Set<(ChildId, ruling.Parent, Run)> {
  Set.of(
    breaches.find(agreed, schedules, agreed.limits[id])
      .entry_list()
      .flat_map(entry => entry.value.map(child => (child, entry.key.parent, entry.key.run)))
  )
}

test "writing a pick into the plan does just what its trial said" (seed: u64) {
  var rng = random.new(seed)
  draft = draft_picks.generate(seed)
  agreed = reader.read_plan(draft.text())
  before = schedule.for_each_child(agreed)
  for each in tried_in(agreed) {
    clear = each.trials.filter(trial => trial.is_clear())
    for trial in rng.sample(each.trials, 2) + rng.sample(clear, 1) {
      var changed = copy draft
      record(edit changed, each.open, trial.stay)
      recorded = reader.read_plan(changed.text())
      after = schedule.for_each_child(recorded)
      for id in 0..agreed.limits.size {
        expect trial.risks.has(id)
          != stretches(agreed, before, id).has_all(stretches(recorded, after, id))
      }

      nights = List.filled_by(trial.stay.size(), at => trial.stay.first + at - agreed.checked.first)
      expect trial.is_settled == agreed.clauses[each.open.clause].children.all(child => {
        nights.all(night => after[child].rulings.get(night)?.outcome == :home(each.open.parent))
      })
    }
  }
}

test "however the open years are picked, each new conflict was listed as possible" (seed: u64) {
  var rng = random.new(seed)
  draft = draft_picks.generate(seed)
  agreed = reader.read_plan(draft.text())
  open = picks.open_years(agreed)
  known = findings.conflicts(schedule.for_each_child(agreed)).by_cause
  possible = possible_conflicts.find(agreed, open).by_cause
  any_length = open.map(each => {
    model_picks.choices_for(draft, each.clause, each.year)
      .map(choice => Stretch { first: choice.first, last: choice.dates().last })
  })

  for round in 0..10 {
    var changed = copy draft
    for at, each in open {
      stay = if round < 5 { rng.choice(each.stays) } else { rng.choice(any_length[at]) }
      if rng.chance(0.8) and stay is some(nights) { record(edit changed, each, nights) }
    }

    for pair, nights in findings.conflicts(
      schedule.for_each_child(reader.read_plan(changed.text()))
    ).by_cause {
      listed = Set.of((known.get(pair) else []) + (possible.get(pair) else []))
      expect nights.filter(at => not listed.has(at)) == []
    }
  }
}
