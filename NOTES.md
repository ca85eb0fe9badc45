# Notes

## Open questions
None.

## Rules that must always hold
1. Every night, each child is in exactly one home, or we're told that it's a gap or a conflict.
2. Neither of us loses a night that a clause gives us, except by a priority that we stated.
3. Swapping our names throughout changes nothing else in the findings.
4. We hear of each troublesome pair of clauses once, with all the dates affected.
5. Every stretch that breaks one of our limits is reported, and none that's sure to keep it.
6. Nothing is called clear on a guess. A plan isn't, if a line of it wasn't understood or a school
   calendar ran out, and a pick isn't, if one of its nights has NO CALENDAR. If covering more dates
   would show a possible conflict, within README.md's five weeks, its nights already have
   NO CALENDAR.
7. A stay written as a break's name until or through a weekday holds every night of that break, or
   the plan is refused. One from before a break's name to a weekday never quietly ends before that
   break does, unless the break is one day.
8. Cutting a break's line in two, even with up to three nights left out between, never quietly
   changes where a child sleeps, unless both pieces are single days.
9. Every name in a calendar is used by a clause or a limit, or the report says that it isn't.
10. Recording a pick brings no surprise. However we pick, a whole pick or a shorter stay, it brings
    no conflict that POSSIBLE CONFLICT didn't list, by pair, child and night. A clear pick, which is
    a whole one, also gives that parent all its nights, and brings no new breach of a limit.
11. A recorded stay gives no night beyond those that we wrote down. A date alone gives the same
    report as writing out the whole pick's length.

## Other rules

Reading a plan:
- Reading stops at the first mistake.
- Names and phrases ignore case and spacing. The name of a parent, a child or a clause can't have a
  comma or a `>` in it.
- A line is refused, even a comment, if it has a control character other than a tab, a line or
  paragraph separator, or a mark of text direction. But at either end of a line, a form feed, a
  vertical tab, a carriage return, a next-line character (U+0085) or one of those separators is
  taken as a space, so at the start it indents the line.
- A split break is refused even if nothing uses its name, or it's outside the dates checked.

Days and ends:
- Alternate weeks give no nights before their `from` date, which has to fall on a weekday on which
  the clause's nights start.
- February 29 and a month's fifth Friday are skipped when they don't come, and can't end a stay.
- `every Monday` as an end counts as a weekday alone, as `Monday` does.
- An end can't be a day of the week that's moved by a week or more (`July 4 until 1 week after
  Monday`), unless the start is counted from that same day and comes first.
- A stay with an UNCLEAR END is taken as written if it runs on to a later end. It gives no nights if
  its end is missing, as when it's counted from a break's first day to its last and the break is too
  short to give it a night. One that gives no nights and began before the dates checked is only
  reported if it's the line's latest, and no end follows it at all.

Conflicts and gaps:
- A priority only sets a clause aside in favor of one that names the other parent. A clause that's
  set aside on a night is no party to that night's conflicts.
- A pair that collides, leaves a gap or could collide by a pick is reported once for each. A night
  on which it already collides isn't listed again as a possible conflict.
- A gap with several clauses beside it is listed under each pair of them. One that reaches the first
  or last date checked is listed under one clause, and not its usual pair.

Limits:
- A stay that began before the dates checked still counts inside them. But a long one that's cut by
  the first or last date may keep a limit that the whole stay would break.
- Time apart is reported if gaps and conflicts could take it over the limit, but a short stay beside
  one only shows once that night is settled.
- In a limit's `except:`, a stay whose end is unclear lets off nothing, and isn't itself reported.

Picks:
- A pick is possible even if some or all of its nights aren't checked, and a `picked:` stay has to
  fit even in a year that isn't checked. No pick has a night outside the years 0000 to 9999.
- `starting:` has to hold for all the clause's children, each by their own calendars.
- A shorter stay can be recorded in a year that has NO ROOM TO PICK, which is then no longer
  reported. A risky pick can be recorded too, even `within the limits`, and is then reported as any
  breach is.
- A pick that only shortens a stretch that's too long is risky if what's left is still too long.
- For a pick, NO CALENDAR lists only the children whose calendars fall short, though the conflict
  that's hidden could be another's. A night that the pick could only reach by an unlisted break in
  `nights:`, `only:` or `except:` is listed for each of those breaks that's in doubt within a pick's
  length of it.
- A year whose pick is recorded brings no NO CALENDAR by that pick, unless an unlisted break might
  give the stay to another year. Then all the nights that could be picked in its year get it.
