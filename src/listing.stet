// Writes out the unrolled plan, so that the parents can see how it was read.
import ./plan { Plan }
import ./ruling { Ruling }
import ./runs { Run }
import ./schedule { Schedule }
import ./wording

pub fn text(agreed: Plan, schedules: [Schedule]) -> Text {
  var lines = ""
  for child, nights in schedules {
    lines.add("Nights of {agreed.children[child]}\n")
    var start = 0
    for alike in nights.rulings.chunks_by(night => describe(agreed, night)) {
      run = Run { start, end: start + alike.size }
      lines.add("  {wording.dates(agreed, run).pad_end(37)}  {describe(agreed, alike[0])}\n")
      start = run.end
    }

    lines.add("\n")
  }

  lines
}

fn describe(agreed: Plan, night: Ruling) -> Text {
  clauses = wording.clauses(agreed, Set.of(night.in_force.map(bid => bid.clause)).keys())
  match night.outcome {
    :home(parent) => "with {wording.parent(agreed, parent)}, by {clauses}"
    :gap => "GAP"
    :conflict => "CONFLICT of {clauses}"
  }
}
