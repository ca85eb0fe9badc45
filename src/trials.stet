// Tries each pick of each open year, as though it alone were recorded.
import ./breaches
import ./days { Stretch }
import ./picks { OpenYear }
import ./plan { ChildId, LimitId, Plan }
import ./risks
import ./ruling { Bid, Outcome }
import ./runs { Run }
import ./schedule { Grant, Schedule }

// `risks` has the limits of which the pick would bring a new breach. `is_settled` says whether all
// its nights would be checked and settled with its parent, for all the clause's children.
pub data Trial { stay: Stretch, risks: List<LimitId>, is_settled: Bool }

pub fn Trial.is_clear(self) -> Bool { @is_settled and @risks.is_empty() }

// An open year, with a trial of each of its picks.
pub data Tried { open: OpenYear, trials: List<Trial> }

// One child's nights while nobody has given notice. `exempt` has each limit's exceptions.
data Baseline { grants: List<Grant>, outcomes: List<Outcome>, exempt: List<List<Bool>> }

fn Baseline.new(agreed: Plan, child: ChildId, nights: Schedule) -> Baseline {
  Baseline {
    grants: schedule.grants_for(agreed, child),
    outcomes: nights.rulings.map(night => night.outcome),
    exempt: agreed.limits.map(limit => breaches.exempt_nights(agreed, limit, child)),
  }
}

// The outcomes that the run's nights would have with one more bid.
fn Baseline.outcomes_with(self, agreed: Plan, bid: Bid, run: Run) -> List<Outcome> {
  List.filled_by(run.size(), at => {
    ruling.decide(schedule.bids_on(@grants, run.start + at) + [bid], agreed.priorities).outcome
  })
}

pub fn try_all(agreed: Plan, schedules: [Schedule], open: [OpenYear]) -> List<Tried> {
  if open.is_empty() { return [] }

  baselines = List.filled_by(schedules.size, child => Baseline(agreed, child, schedules[child]))
  open.map(each => Tried {
    open: each,
    trials: each.stays.map(stay => try_pick(agreed, baselines, each.bid(), stay)),
  })
}

fn try_pick(agreed: Plan, baselines: [Baseline], bid: Bid, stay: Stretch) -> Trial {
  checked = stay.overlap(agreed.checked) else return Trial { stay, risks: [], is_settled: false }
  run = Run {
    start: checked.first - agreed.checked.first,
    end: checked.last - agreed.checked.first + 1,
  }

  var trial = Trial { stay, risks: [], is_settled: checked == stay }
  for child in agreed.clauses[bid.clause].children {
    before = baselines[child]
    during = before.outcomes_with(agreed, bid, run)
    if during.any(night => night != :home(bid.parent)) { trial.is_settled = false }
    for id, limit in agreed.limits {
      if limit.children.has(child)
          and risks.brings_breach(limit, before.exempt[id], before.outcomes, run, during) {
        trial.risks.push_unique(id)
      }
    }
  }

  trial
}
