import random
import ./plan { Rule }

const outcomes: [Outcome] = [:home(:first), :home(:second), :gap, :conflict]

// Runs of like nights, with some kinds missing altogether.
fn random_nights(edit rng: random.Rng, size: Size) -> List<Outcome> {
  kinds = rng.sample(outcomes, rng.between(1, 4))
  var kind = 0
  List.filled_by(size, _ => {
    if rng.chance(0.4) { kind = rng.below(kinds.size) }
    kinds[kind]
  })
}

test "looking near the stay finds just what looking at every night does" (seed: u64) {
  var rng = random.new(seed)
  for _ in 0..100 {
    before = random_nights(edit rng, rng.between(1, 24))
    start = rng.below(before.size)
    stay = Run { start, end: min(start + rng.between(1, 5), before.size) }
    during = random_nights(edit rng, stay.size())
    exempt = random_nights(edit rng, before.size).map(night => night == :gap)
    count = rng.between(1, 5)
    rule: Rule = if rng.chance(0.5) {
      :most_nights_apart(count)
    } else {
      :least_nights_between_handovers(count)
    }

    limit = Limit {
      rule,
      children: [0],
      parents: rng.sample(Parent.all, rng.between(1, 2)),
      except: [],
    }

    after = before[..stay.start] + during + before[stay.end..]
    expect brings_breach(limit, exempt, before, stay, during)
      == has_new_breach(limit, exempt, before, after)
  }
}
