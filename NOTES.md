# Notes

## Open questions
- **Do priorities carry over?** If A > B and B > C are on separate lines, nobody has stated A > C,
  so A against C is still reported. `A > B > C` on one line states all three.
- **Is an overlap a conflict if both clauses name the same parent?** Taken as no: nobody would
  argue.
- **Do limits count nights that are gaps or conflicts?** Time apart is reported if such nights could
  take it over the limit. A short stay is reported only if both of its handovers are certain, since
  almost any open night could be made into one. So one that's too short however the night beside it
  is settled only shows once that's done.
- **Should limits look past the dates checked?** They don't, so a long stay that's cut by the first
  or last date may pass, and a gap there is listed under one clause and not its usual pair.
- **Is a pair that both collides and leaves a gap reported once, or once for each?** Once for each,
  since they need different mends.
- **When has an end come before its start, and when is the stay just long?** `September 1 through
  June 15` is a school year, so only a near miss counts: a stay of over half a year that begins
  under five weeks after one of the line's ends, or of over three weeks that begins under a week
  after one. So `every Friday until Friday` is a week. A long stay that's meant can be written with
  `except:`, or with fixed dates (see below). So `July 1 through June 15`, as a slip for July 15,
  passes. The alternative is to have every stay of over half a year marked as meant.
- **What could lie outside the dates that a calendar covers?** A break in any season, since the
  checker doesn't know when spring is. It's only taken to be at most five weeks shorter than the
  shortest listed under its name, and a yearly stay that runs from it to some other day to be at
  most five weeks longer than the line's longest.
- **Does every break that's named come each year?** Taken as yes, so that a slip in one year's line
  is noticed. It's missing if a run of covered dates without it, plus its shortest length, comes to
  over 400 days. That overlooks one of several in a year, and one within some weeks of a calendar's
  edge.

## Rules that must always hold
1. Every night, each child is in exactly one home, or we're told that it's a gap or a conflict.
2. Neither of us loses a night that a clause gives us, except by a priority that we stated.
3. Swapping our names throughout changes nothing else in the findings.
4. We hear of each troublesome pair of clauses once, with all the dates affected.
5. Every stretch that breaks one of our limits is reported, and none that's sure to keep it.
6. A plan is never called clear if a line of it wasn't understood, or a school calendar ran out.
7. A stay written as a break's name until or through a weekday holds every night of that break, or
   the plan is refused.
8. Cutting a break's line in two never quietly changes where a child sleeps, unless both pieces are
   single days.
9. Every name in a calendar is used by a clause or a limit, or the report says that it isn't.

## Other rules
- A priority only sets a clause aside in favor of one that names the other parent. A clause that's
  set aside on a night is no party to that night's conflicts.
- Priorities that run in a circle, however long, are refused as a contradiction.
- Alternate weeks give no nights before their `from` date, which has to fall on a weekday on which
  the clause's nights start.
- A stay that began before the dates checked still counts inside them, but limits see only the
  nights that are checked.
- February 29 and a month's fifth Friday are skipped when they don't come, and can't end a stay.
- `every Monday` as an end counts as a weekday alone, as `Monday` does. One that's moved, as in
  `1 day after Sunday`, doesn't, and is taken as written.
- An end can't be a day of the week that's moved by a week or more (`July 4 until 1 week after
  Monday`), unless the start is counted from that same day and comes first.
- A stay whose end is missing gives no nights. One that just missed its end, or is over half a year
  longer than the same line's shortest in the years around, is taken as written. All are reported as
  an unclear end. But one that gives no nights and began before the dates checked is only reported
  if it's the line's latest, and no end follows it at all.
- A stay that's counted from a break's first day to its last has a missing end if the break is too
  short to give it a night.
- No end is missed between fixed dates in different months (`August 1 through June 30`), in a whole
  year (`August 15 through August 14`), or from a month's first weekday to its fourth or last.
- In a limit's `except:`, a stay whose end is unclear lets off nothing, and isn't itself reported.
- Unless it skips a year, a calendar is trusted to list all the breaks it names in the dates it
  covers.
- A gap with several clauses beside it is listed under each pair of them.
- Limits aren't tested for a child who has no settled night at all.
- Names and phrases ignore case and spacing. The name of a parent, a child or a clause can't have a
  comma or a `>` in it. Reading stops at the first mistake.
- A line with a control character or a mark of text direction in it is refused, even a comment.
