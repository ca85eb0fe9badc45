// How dates, names and lists are written for the parents.
import ./days { Day, Stretch, Year }
import ./plan { Plan, Rule }
import ./ruling { ClauseId, Parent }
import ./runs { Run }

const page_width = 80

fn date(day: Day) -> Text { "{days.weekday(day).title.first_bytes(3)} {days.date(day)}" }

pub fn stretch(nights: Stretch) -> Text {
  first = date(nights.first)
  if nights.size() == 1 { first } else { "{first} through {date(nights.last)}" }
}

pub fn dates(agreed: Plan, run: Run) -> Text {
  stretch(Stretch {
    first: agreed.checked.first + run.start,
    last: agreed.checked.first + run.end - 1,
  })
}

pub fn years(in_order: [Year]) -> Text { listed(in_order.map(year => "{year}")) }

pub fn limit(rule: Rule) -> Text {
  match rule {
    :most_nights_apart(most) => "at most {most.with_noun("night")} apart"
    :least_nights_between_handovers(least) =>
      "at least {least.with_noun("night")} between handovers"
  }
}

pub fn clause(agreed: Plan, id: ClauseId) -> Text { "\"{agreed.clauses[id].name}\"" }

pub fn clauses(agreed: Plan, ids: [ClauseId]) -> Text {
  if ids.is_empty() { "no clause" } else { listed(ids.map(id => clause(agreed, id))) }
}

pub fn parent(agreed: Plan, which: Parent) -> Str { agreed.parents[Int(which)] }

pub fn listed(names: [Text]) -> Text {
  if names.size < 2 { return names.join("") }
  "{names[..names.size - 1].join(", ")} and {names[names.size - 1]}"
}

// Fills indented lines with the items, leaving room for a comma after each.
pub fn filled_lines(items: [Text]) -> Text {
  var lines = List<Text>()
  for item in items {
    if lines.last() is some(line) and "{line}, {item},".size <= page_width {
      lines[lines.size - 1].add(", {item}")
    } else {
      lines.push("    {item}")
    }
  }

  "{lines.join(",\n")}\n"
}

expect listed(["Kit"]) == "Kit"
expect listed(["Kit", "Lou", "Max"]) == "Kit, Lou and Max"
expect filled_lines(["a".repeat(72), "b", "c"]) == "    {"a".repeat(72)}, b,\n    c\n"
