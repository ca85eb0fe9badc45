// Finds the unbroken runs of nights that have something in common.

// The places from `start` up to `end`, which is left out.
pub data Run { start: Size, end: Size } where start < end

pub fn Run.size(self) -> Int { @end - @start }

// Whether the run has only flagged places, and can't be made longer at either end.
pub spec fn is_whole_run(run: Run, flags: [Bool]) -> Bool {
  run.end <= flags.size
    and (every at in run.start..run.end { flags[at] })
    and (run.start == 0 or not flags[run.start - 1])
    and (run.end == flags.size or not flags[run.end])
}

pub spec fn include(found: [Run], at: Int) -> Bool {
  any run in found { run.start <= at < run.end }
}

pub fn of(flags: [Bool]) -> List<Run> {
  claim every run: Run { result.has(run) == is_whole_run(run, flags) }
  claim every at in 0..flags.size {
    if flags[at] { include(result, at) }
  }

  var found = List<Run>(), start = 0
  for at, is_flagged in flags {
    invariant 0 <= start <= at and (start == 0 or not flags[start - 1])
    invariant every inside in start..at { flags[inside] }
    invariant every run: Run {
      found.has(run) == (is_whole_run(run, flags) and run.end < at)
    }

    if not is_flagged {
      if start < at { found.push(Run { start, end: at }) }
      start = at + 1
    }
  }

  if start < flags.size { found.push(Run { start, end: flags.size }) }
  found
}

expect of([]) == []
expect of([true, true, false, false, true]) == [Run { start: 0, end: 2 }, Run { start: 4, end: 5 }]
