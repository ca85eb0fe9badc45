// Tries each pick of each open year, as though it alone were recorded.
import ./breaches
import ./days { Stretch }
import ./doubts { Doubt }
import ./if_picked
import ./notices { Notice }
import ./picks { OpenYear }
import ./plan { ChildId, LimitId, Plan }
import ./risks
import ./ruling { Bid, Outcome }
import ./runs { Run }
import ./schedule { Grant, Night, Schedule }
import ./tally { ChildNight, Tally }
import ./terms { applies }

// `risks` has the limits of which the pick would bring a new breach, once for each child whom it
// would affect. `is_settled` says whether all its nights would be checked and settled with its
// parent, for all the clause's children, and `has_calendars` whether none is under NO CALENDAR.
pub data Trial { stay: Stretch, risks: List<LimitId>, is_settled: Bool, has_calendars: Bool }

pub fn Trial.is_clear(self) -> Bool {
  claim result == (@is_settled and @has_calendars and every id: LimitId { not @risks.has(id) })

  @is_settled and @has_calendars and @risks.is_empty()
}

// An open year, with a trial of each of its picks.
pub data Tried { open: OpenYear, trials: List<Trial> }

// Whether the trial has just the limits that its pick is risky for, and says rightly if it's
// settled and has its calendars.
spec fn Trial.is_accurate(self, bid: Bid, agreed: Plan, schedules: [Schedule]) -> Bool {
  children = agreed.clauses.get(bid.clause)?.children else return false
  (every id: LimitId {
    @risks.has(id) == any child in children { is_risk(id, bid, @stay, agreed, schedules, child) }
  })
    and @is_settled
      == (agreed.checked.first <= @stay.first
        and @stay.last <= agreed.checked.last
        and every child in children { is_won(bid, @stay, agreed, child) })
    and @has_calendars == every child in children { not has_listed_night(@stay, agreed, child) }
}

spec fn is_risk(
  id: LimitId,
  bid: Bid,
  stay: Stretch,
  agreed: Plan,
  schedules: [Schedule],
  child: ChildId,
) -> Bool {
  id < agreed.limits.size
    and agreed.limits[id].children.has(child)
    and child < schedules.size
    and if_picked.is_risky(agreed.limits[id], bid, stay, agreed, child, schedules[child])
}

spec fn is_won(bid: Bid, stay: Stretch, agreed: Plan, child: ChildId) -> Bool {
  every night in stay.first - agreed.checked.first..stay.last - agreed.checked.first + 1 {
    if_picked.outcome(bid, agreed, child, night) == :home(bid.parent)
  }
}

// Whether one of the stay's checked nights is listed under NO CALENDAR for the child.
spec fn has_listed_night(stay: Stretch, agreed: Plan, child: ChildId) -> Bool {
  any night: Night {
    stay.first <= agreed.checked.first + night <= min(stay.last, agreed.checked.last)
      and doubts.is_listed_as_no_calendar(agreed, ChildNight { child, night })
  }
}

spec fn all_follow(schedules: [Schedule], agreed: Plan) -> Bool {
  schedules.size == agreed.children.size and every child in 0..schedules.size {
    agreed.periods_of(child) returns _ and schedules[child].follows(agreed, child)
  }
}

// Recording a pick breaks just the limits that its trial names. So a clear one brings no new
// breach, and it gives its parent all its nights.
pub proof fn recording_does_as_tried(
  agreed: Plan,
  notice: Notice,
  recorded: Plan,
  before: [Schedule],
  after: [Schedule],
  trial: Trial,
) {
  require notices.records(recorded, agreed, [notice]),
    all_follow(before, agreed),
    all_follow(after, recorded)
  require trial.stay == notice.stay.nights, trial.is_accurate(notice.bid, agreed, before)

  spec children = agreed.clauses[notice.bid.clause].children

  require every child in children { child < before.size }

  claim every id in 0..agreed.limits.size {
    trial.risks.has(id) == any child in agreed.limits[id].children {
      child < before.size
        and if_picked.has_new_breach(
          agreed.limits[id],
          child,
          agreed,
          before[child],
          recorded,
          after[child],
        )
    }
  }

  spec (first, last) =
    (trial.stay.first - agreed.checked.first, trial.stay.last - agreed.checked.first)
  claim trial.is_settled
    == (0 <= first and trial.stay.last <= agreed.checked.last and every child in children {
      every night in first..last + 1 {
        after[child].rulings[night].outcome == :home(notice.bid.parent)
      }
    })

  prove every child in 0..before.size {
    every id in 0..agreed.limits.size {
      if_picked.has_new_breach(
        agreed.limits[id],
        child,
        agreed,
        before[child],
        recorded,
        after[child],
      )
        == (children.has(child)
          and if_picked.is_risky(
            agreed.limits[id],
            notice.bid,
            trial.stay,
            agreed,
            child,
            before[child],
          ))
    }
  } by {
    if_picked.recording_has_these_risks(
      agreed,
      notice,
      recorded,
      child,
      before[child],
      after[child],
      agreed.limits[id],
    )
  }

  prove every child in children {
    every night in 0..after[child].rulings.size {
      if first <= night <= last {
        after[child].rulings[night].outcome == if_picked.outcome(notice.bid, agreed, child, night)
      }
    }
  } by {
    if_picked.recording_has_these_outcomes(
      agreed,
      notice,
      recorded,
      child,
      before[child],
      after[child],
    )
  }
}

// One child's nights while nobody has given notice. `exempt` has each limit's exceptions.
data Baseline {
  grants: List<Grant>,
  outcomes: List<Outcome>,
  exempt: List<List<Bool>>,
  no_calendar: List<Bool>,
}

spec fn Baseline.is_of(self, agreed: Plan, child: ChildId, nights: Schedule) -> Bool {
  @outcomes == nights.outcomes()
    and @outcomes.size == agreed.checked.last - agreed.checked.first + 1
    and (every night in 0..@outcomes.size {
      every bid: Bid {
        schedule.makes(@grants, bid, night) == applies(bid, agreed, child, night)
      }
    })
    and @no_calendar.size == @outcomes.size
    and (every night in 0..@no_calendar.size {
      @no_calendar[night] == doubts.is_listed_as_no_calendar(agreed, ChildNight { child, night })
    })
    and @exempt.size == agreed.limits.size
    and every id in 0..@exempt.size {
      @exempt[id] == if_picked.exemptions(agreed, agreed.limits[id], child)
    }
}

fn Baseline.new(
  agreed: Plan,
  child: ChildId,
  nights: Schedule,
  no_calendar: Set<ChildNight>,
) -> Baseline {
  require nights.rulings.size == agreed.checked.size()
  proved require every at: ChildNight {
    no_calendar.has(at) == doubts.is_listed_as_no_calendar(agreed, at)
  }

  claim result.is_of(agreed, child, nights)

  Baseline {
    grants: schedule.grants_for(agreed, child),
    outcomes: nights.rulings.map(night => night.outcome),
    exempt: agreed.limits.map(limit => breaches.exempt_nights(agreed, limit, child)),
    no_calendar: List.filled_by(nights.rulings.size, night => no_calendar.has(ChildNight {
      child,
      night,
    })),
  }
}

// The outcome that a night would have with one more bid.
fn outcome_with(
  extra: Bid,
  agreed: Plan,
  child: ChildId,
  grants: [Grant],
  night: Night,
) -> Outcome {
  proved require every bid: Bid {
    schedule.makes(grants, bid, night) == applies(bid, agreed, child, night)
  }

  claim result == if_picked.outcome(extra, agreed, child, night)

  bids = schedule.bids_on(grants, night) + [extra]
  prove every bid: Bid {
    bids.has(bid) == (bid == extra or applies(bid, agreed, child, night))
  }

  prove every parent: ruling.Parent {
    ruling.prevails(parent, bids, agreed.priorities)
      == if_picked.prevails(parent, extra, agreed, child, night)
  }

  decided = ruling.decide(bids, agreed.priorities).outcome
  proof if_picked.is_the_outcome(decided, extra, agreed, child, night)
  decided
}

pub fn try_all(
  agreed: Plan,
  schedules: [Schedule],
  doubted: Tally<Doubt>,
  open: [OpenYear],
) -> List<Tried> {
  proved require doubts.are_of(doubted, agreed)

  claim result.size == open.size
  claim every at in 0..open.size { result[at].is_of(open[at], agreed, schedules) }

  // No pick is called clear on a night that has NO CALENDAR.
  claim every each in result {
    every trial in each.trials {
      if trial.is_clear() {
        every child in agreed.clauses[each.open.clause].children {
          not has_listed_night(trial.stay, agreed, child)
        }
      }
    }
  }

  if open.is_empty() { return [] }

  no_calendar = doubts.listed_as_no_calendar(doubted)
  baselines =
    List.filled_by(schedules.size, child => Baseline(agreed, child, schedules[child], no_calendar))
  open.map(each => try_year(agreed, schedules, baselines, each))
}

// Whether it has an accurate trial of each of the year's picks.
spec fn Tried.is_of(self, open: OpenYear, agreed: Plan, schedules: [Schedule]) -> Bool {
  @open == open and @trials.size == open.stays.size and every at in 0..@trials.size {
    @trials[at].stay == open.stays[at] and @trials[at].is_accurate(open.bid(), agreed, schedules)
  }
}

spec fn are_of(baselines: [Baseline], agreed: Plan, schedules: [Schedule]) -> Bool {
  baselines.size == schedules.size
    and every child in 0..schedules.size { baselines[child].is_of(agreed, child, schedules[child]) }
}

fn try_year(agreed: Plan, schedules: [Schedule], baselines: [Baseline], open: OpenYear) -> Tried {
  proved require are_of(baselines, agreed, schedules)

  claim result.is_of(open, agreed, schedules)

  Tried {
    open,
    trials: open.stays.map(stay => try_pick(agreed, schedules, baselines, open.bid(), stay)),
  }
}

fn try_pick(
  agreed: Plan,
  schedules: [Schedule],
  baselines: [Baseline],
  bid: Bid,
  stay: Stretch,
) -> Trial {
  proved require are_of(baselines, agreed, schedules)

  claim result.stay == stay and result.is_accurate(bid, agreed, schedules)

  var trial = Trial {
    stay,
    risks: [],
    is_settled: stay.overlap(agreed.checked) == stay,
    has_calendars: true,
  }

  for child in agreed.clauses[bid.clause].children {
    own = try_for_child(agreed, schedules, child, baselines[child], bid, stay)
    trial.risks.append(own.risks)
    trial.is_settled = trial.is_settled and own.is_settled
    trial.has_calendars = trial.has_calendars and own.has_calendars
  }

  trial
}

// The trial that the pick would have if its clause were for this child alone.
fn try_for_child(
  agreed: Plan,
  schedules: [Schedule],
  child: ChildId,
  before: Baseline,
  bid: Bid,
  stay: Stretch,
) -> Trial {
  proved require child < schedules.size and before.is_of(agreed, child, schedules[child])

  claim every id: LimitId {
    result.risks.has(id) == is_risk(id, bid, stay, agreed, schedules, child)
  }

  claim result.is_settled
    == (agreed.checked.first <= stay.first
      and stay.last <= agreed.checked.last
      and is_won(bid, stay, agreed, child))

  claim result.has_calendars != has_listed_night(stay, agreed, child)

  spec after = if_picked.outcomes(bid, stay, agreed, child, schedules[child])
  checked = stay.overlap(agreed.checked)
    else return Trial { stay, risks: [], is_settled: false, has_calendars: true }
  run = Run {
    start: checked.first - agreed.checked.first,
    end: checked.last - agreed.checked.first + 1,
  }

  during = List.filled_by(
    run.size(),
    at => outcome_with(bid, agreed, child, before.grants, run.start + at),
  )

  proof risks.is_spliced(before.outcomes, run, during, after)
  var broken = List<LimitId>()
  for id, limit in agreed.limits {
    invariant every other: LimitId {
      broken.has(other) == (other < id and is_risk(other, bid, stay, agreed, schedules, child))
    }

    if limit.children.has(child)
        and risks.brings_breach(limit, before.exempt[id], before.outcomes, run, during) {
      broken.push(id)
    }
  }

  Trial {
    stay,
    risks: broken,
    is_settled: checked == stay and during.all(night => night == :home(bid.parent)),
    has_calendars: not before.no_calendar[run.start..run.end].has(true),
  }
}
