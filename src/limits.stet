// Tests one child's nights against the parents' limits.
import ./ruling { Outcome, Parent }
import ./runs { Run }

// Whether the child isn't with the parent on any night of the run, and is on the nights beside it.
pub spec fn is_time_apart(run: Run, nights: [Outcome], parent: Parent) -> Bool {
  run.end <= nights.size
    and (every at in run.start..run.end { nights[at] != :home(parent) })
    and (run.start == 0 or nights[run.start - 1] == :home(parent))
    and (run.end == nights.size or nights[run.end] == :home(parent))
}

// Gaps and conflicts count as nights apart, since they may be settled that way.
pub fn long_times_apart(nights: [Outcome], parent: Parent, most: Int) -> List<Run> {
  claim every run: Run {
    result.has(run) == (is_time_apart(run, nights, parent) and run.end - run.start > most)
  }

  runs.of(nights.map(night => night != :home(parent))).filter(run => run.size() > most)
}

pub spec fn is_all_with(run: Run, nights: [Outcome], parent: Parent) -> Bool {
  run.end <= nights.size and every at in run.start..run.end { nights[at] == :home(parent) }
}

// Whether `count` is the most nights in a row that are settled for the parent.
pub spec fn is_longest_stay(count: Int, nights: [Outcome], parent: Parent) -> Bool {
  (every run: Run {
    if is_all_with(run, nights, parent) { run.end - run.start <= count }
  })
    and (count == 0 or any run: Run {
      is_all_with(run, nights, parent) and run.end - run.start == count
    })
}

// The longest time apart that remains if every gap and conflict is settled in this parent's favor.
pub fn longest_certain_time_apart(nights: [Outcome], parent: Parent) -> Int {
  claim is_longest_stay(result, nights, parent.other())

  runs.of(nights.map(night => night == :home(parent.other()))).map(run => run.size()).max() else 0
}

// Whether the child is with the parent for the run, and with the other just before and after it.
pub spec fn is_between_handovers(run: Run, nights: [Outcome], parent: Parent) -> Bool {
  0 < run.start
    and run.end < nights.size
    and (every at in run.start..run.end { nights[at] == :home(parent) })
    and nights[run.start - 1] == :home(parent.other())
    and nights[run.end] == :home(parent.other())
}

pub fn short_stays(nights: [Outcome], parent: Parent, least: Int) -> List<Run> {
  claim every run: Run {
    result.has(run) == (is_between_handovers(run, nights, parent) and run.end - run.start < least)
  }

  away = Outcome.home(parent.other())
  runs.of(nights.map(night => night == :home(parent))).filter(stay => {
    stay.size() < least and nights.get(stay.start - 1) == away and nights.get(stay.end) == away
  })
}
