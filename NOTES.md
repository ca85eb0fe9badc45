# Notes

## Open questions
None.

## Rules that must always hold
1. Every night, each child is in exactly one home, or we're told that it's a gap or a conflict.
2. Neither of us loses a night that a clause gives us, except by a priority that we stated.
3. Swapping our names throughout changes nothing else in the findings.
4. We hear of each troublesome pair of clauses once, with all the dates affected.
5. Every stretch that breaks one of our limits is reported, and none that's sure to keep it.
6. A plan is never called clear if a line of it wasn't understood, or a school calendar ran out.
7. A stay written as a break's name until or through a weekday holds every night of that break, or
   the plan is refused. One from before a break's name to a weekday never quietly ends before that
   break does, unless the break is one day.
8. Cutting a break's line in two, even with up to three nights left out between, never quietly
   changes where a child sleeps, unless both pieces are single days.
9. Every name in a calendar is used by a clause or a limit, or the report says that it isn't.
10. However we pick, a whole pick or a shorter stay, recording it brings no conflict that POSSIBLE
    CONFLICT didn't list, by pair, child and night.
11. Recording a clear pick, which is a whole one, gives that parent all its nights, and brings no
    new breach of a limit.
12. A recorded stay gives no night beyond those that we wrote down.
13. Writing out the whole pick's length gives the same report as the date alone.
14. No pick is called clear on a night that has NO CALENDAR.
15. A possible conflict is never hidden by a calendar's edge: if covering more dates would show it,
    within README.md's five weeks, its nights already have NO CALENDAR.

## Other rules
- A > B and B > C on separate lines don't state A > C, so A against C is still reported.
- Clauses that overlap and name the same parent aren't in conflict.
- A pair that collides, leaves a gap or could collide by a pick is reported once for each. A night
  on which it already collides isn't listed again as a possible conflict.
- A priority only sets a clause aside in favor of one that names the other parent. A clause that's
  set aside on a night is no party to that night's conflicts.
- Priorities that run in a circle, however long, are refused as a contradiction.
- Alternate weeks give no nights before their `from` date, which has to fall on a weekday on which
  the clause's nights start.
- A stay that began before the dates checked still counts inside them, but limits see only the
  nights that are checked. So a long stay that's cut by the first or last date may pass, and a gap
  there is listed under one clause and not its usual pair.
- Time apart is reported if gaps and conflicts could take it over the limit. A short stay is
  reported only if both of its handovers are certain, so one beside an open night only shows once
  that's settled.
- February 29 and a month's fifth Friday are skipped when they don't come, and can't end a stay.
- `every Monday` as an end counts as a weekday alone, as `Monday` does. One that's moved, as in
  `1 day after Sunday`, doesn't, and is taken as written.
- `Friday before spring break through Friday` is refused as `every Friday through Friday` is.
- An end can't be a day of the week that's moved by a week or more (`July 4 until 1 week after
  Monday`), unless the start is counted from that same day and comes first.
- A stay whose end is missing gives no nights. One that just missed its end, or is over half a year
  longer than the same line's shortest in the years around, is taken as written. All are reported as
  an unclear end. But one that gives no nights and began before the dates checked is only reported
  if it's the line's latest, and no end follows it at all.
- A stay that's counted from a break's first day to its last has a missing end if the break is too
  short to give it a night.
- In a limit's `except:`, a stay whose end is unclear lets off nothing, and isn't itself reported.
- A split break is refused even if nothing uses its name, or it's outside the dates checked.
- A name counts as used if any clause or limit has it, even one for a child at another school.
- A gap with several clauses beside it is listed under each pair of them.
- Limits aren't tested for a child who has no settled night at all.
- A pick is possible even if some or all of its nights aren't checked, and a `picked:` stay has to
  fit even in a year that isn't checked. No pick has a night outside the years 0000 to 9999.
- A shorter stay can be recorded in a year that has NO ROOM TO PICK, which is then no longer
  reported.
- `starting:` has to hold for all the clause's children, each by their own calendars.
- If a pick is for several children, NO CALENDAR lists only those whose calendars fall short, though
  the conflict that's hidden could be another's.
- A night that a pick could only reach by an unlisted break in `nights:`, `only:` or `except:` is
  listed for each of those breaks that's in doubt within a pick's length of it.
- A year whose pick is recorded brings no NO CALENDAR by that pick, unless an unlisted break might
  give the stay to another year. Then all the nights that could be picked in its year get it.
- A risky pick can be recorded, even `within the limits`. It's then reported as any breach is.
- A pick that only shortens a stretch that's too long is risky if what's left is still too long.
- A year's second `picked:` is refused even if it has the same date.
- Names and phrases ignore case and spacing. The name of a parent, a child or a clause can't have a
  comma or a `>` in it. Reading stops at the first mistake.
- A line with a control character or a mark of text direction in it is refused, even a comment.
