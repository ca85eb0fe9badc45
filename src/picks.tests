import random
import ./draft_picks
import ./model_picks
import ./reader

test "a pick can start on just the model's dates, and is for the model's year" (seed: u64) {
  var rng = random.new(seed)
  draft = draft_picks.generate(seed)
  agreed = reader.read_plan("parents: Ann, Bo\n{draft.sections(["Ann", "Bo"])}")
  for id, clause in agreed.clauses {
    pick = clause.pick else continue
    choices = model_picks.choices(draft, draft.clauses[id])
    near = choices
      .map(choice => choice.first)
      .filter(day => draft.checked.first - 400 <= day <= draft.checked.last + 400)
    for _ in 0..20 {
      first = (rng.choice(near) else draft.checked.first) + rng.between(-8, 8)
      expect stay_from(agreed, clause, pick, first)?.year
        == choices.first_where(choice => choice.first == first)?.year
    }
  }
}
