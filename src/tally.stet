// Collects affected nights under their causes, so that each cause is reported once.
import ./plan { ChildId }
import ./runs { Run }
import ./schedule { Night }

pub data ChildNight { child: ChildId, night: Night }

pub type Tally<Cause: Key + Copy + Owned> { pub readonly by_cause: Map<Cause, List<ChildNight>> }

pub spec fn Tally.lists(self, cause: Cause, at: ChildNight) -> Bool {
  @by_cause.get(cause) is some(nights) and nights.has(at)
}

pub spec fn Tally.mentions(self, at: ChildNight) -> Bool {
  any cause: Cause { @lists(cause, at) }
}

pub spec fn Tally.includes(self, earlier: Tally<Cause>) -> Bool {
  every cause: Cause {
    every at: ChildNight {
      if earlier.lists(cause, at) { @lists(cause, at) }
    }
  }
}

pub fn Tally.new() -> Tally<Cause> { Tally { by_cause: Map() } }

pub fn Tally.add(edit self, causes: [Cause], at: ChildNight) {
  claim every other: Cause {
    every night: ChildNight {
      @lists(other, night)
        == ((old self).lists(other, night) or (causes.has(other) and night == at))
    }
  }

  for done, cause in causes {
    invariant every other: Cause {
      every night: ChildNight {
        @lists(other, night)
          == ((old self).lists(other, night) or (causes[..done].has(other) and night == at))
      }
    }

    @by_cause.get_or_insert(cause, []).push(at)
  }
}

pub fn Tally.add_run(edit self, causes: [Cause], child: ChildId, run: Run) {
  require not causes.is_empty()

  claim every at: ChildNight {
    @mentions(at)
      == ((old self).mentions(at) or (at.child == child and run.start <= at.night < run.end))
  }

  claim every cause: Cause {
    every at: ChildNight {
      @lists(cause, at)
        == ((old self).lists(cause, at)
          or (causes.has(cause) and at.child == child and run.start <= at.night < run.end))
    }
  }

  for night in run.start..run.end {
    @add(causes, ChildNight { child, night })
    prove @lists(causes[0], ChildNight { child, night })
  }
}
