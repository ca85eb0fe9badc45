# Gaps in a Parenting Plan

`plan-gaps` is for two parents who want to catch the ambiguities in their parenting agreement before
those become arguments. You write the agreement's clauses in a text file, and it works out where
each child sleeps on every night of the coming years. It reports the nights on which the clauses
collide, leave a child without a home, or break your own limits. It never settles a conflict unless
you've stated a priority.

## A first plan

This is [examples/short.plan](examples/short.plan):

    parents: Alex, Sam
    children: Mia
    check: 2027-11-15 through 2027-12-02

    clause: School nights
      nights: every Monday through Thursday
      with: Alex

    clause: Weekends
      nights: every Friday through Saturday
      with: Sam

    clause: Thanksgiving
      nights: fourth Thursday of November
      with: Sam

Build the program and check the plan, from the project's top folder:

    stet build
    tmp/main examples/short.plan

It prints this report:

    CONFLICT between "School nights" and "Thanksgiving"
      They give these nights to different homes, and neither has priority.
      Mia, 1 night:
        Thu 2027-11-25

    GAP between "School nights" and "Weekends"
      No clause gives these nights a home.
      Mia, 2 nights:
        Sun 2027-11-21, Sun 2027-11-28

    Checked the nights of Mon 2027-11-15 through Thu 2027-12-02.
      Mia: 11 with Alex, 4 with Sam, 2 unassigned, 1 in conflict
    2 findings.

Both parents have Thanksgiving, and nobody has the Sundays. To mend the plan, change
`through Saturday` to `through Sunday`, and add the line `priority: Thanksgiving > School nights`.
The report then ends with "No findings."

For a fuller agreement, see [a three-year draft](examples/draft.plan),
[its findings](examples/draft.findings) and [the plan that mends them](examples/agreed.plan).
Add `--nights` to see where each child spends every night, and so how a plan was read:

    tmp/main examples/agreed.plan --nights

## Reading the report

Each pair of clauses is reported once, with all its dates. These are the kinds of finding, of which
the last three are about [picks](#picking-vacation-weeks):

| Finding | Meaning |
|-|-|
| CONFLICT | Clauses give a night to different homes, and no stated priority settles it. |
| GAP | No clause covers a night. It's listed under the clauses on either side. |
| TOO LONG APART | A stretch passes the limit. "12 to 17 nights" depends on a gap or a conflict in it. |
| CLOSE HANDOVERS | A stay between two handovers is shorter than the limit. |
| NO CALENDAR | A clause or a limit needs a school break, and no calendar covers these nights, or the dates from which a break could reach them. |
| MISSING BREAK | A calendar skips a year of a break that's needed, perhaps by a slip in its name or its dates. |
| UNCLEAR END | A stay has no end, or its end comes just before its start, so it runs on to the next year's or month's. |
| NO ROOM TO PICK | An open year has no possible whole pick, or only risky ones if it's `within the limits`. |
| POSSIBLE CONFLICT | Picks for open years, whole or shorter, alone or together, could put two clauses in conflict. |
| RISKY PICK | Whole picks from these first nights would bring a new breach of a limit. |

If the calendars list names that nothing in the plan uses, the report says so just before its last
line. That isn't a finding, but look there for a slip in a name:

    Not used by any clause or limit: "techer day" and "picture day".

The exit code is 0 with no findings, 1 with some, 2 if the plan or the command line can't be read,
and 3 if the output was lost.

## Writing a plan

A plan is a text file. Details are indented under their heading, headings come in any order, and a
line that starts with `#` is a comment. A `#` after a value isn't a comment, but part of the value.
`check:` gives the dates to look at. **A date stands for the night that begins that evening.** This
plan has every kind of heading:

    parents: Alex, Sam
    children: Mia, Leo
    check: 2027-09-03 through 2028-08-31

    clause: School nights
      nights: every Monday through Thursday
      with: Alex

    clause: Weekends
      nights: every Friday until Monday
      with: Sam, every other week from 2027-09-03
      with: Alex, every other week from 2027-09-10

    clause: Winter
      nights: winter break
      with: Sam, in odd years
      with: Alex, in even years

    priority: Winter > Weekends, School nights

    limit: at most 14 nights apart
    limit: at least 2 nights between handovers

    calendar: Oak School
      covers: 2027-09-01 through 2028-08-31
      winter break: 2027-12-18 through 2028-01-02
      teacher day: 2028-02-18

**Clauses** say who has which nights. Each of these lines may be repeated.

| Line | Meaning |
|-|-|
| `nights:` | These are the nights that the clause covers. |
| `with:` | This names a parent, alone or with `, in odd years`, `, in even years`, `, every other week from DATE` or `, every 3 weeks from DATE`. DATE is the first night of their first turn. |
| `only:`, `except:` | These are nights to keep to, or to leave out, as in `only: summer break`. |
| `for:` | This names the children, if the clause isn't for all of them. |

Several `only:` lines add up, so the clause keeps the nights that are in any of them.

**Nights** are written in one of these ways. "Friday to Sunday" is refused, since people read it
both ways.

| Nights | Meaning |
|-|-|
| `DAY`, `DAY for 3 nights` | This is that night, or that many from it. |
| `DAY through DAY` | The second day's night is included. |
| `DAY until DAY` | The handover is on the second day, so its night isn't. |
| `winter break` | This is a name from the child's school calendar. |
| `first half of winter break`, `second half of …` | If the break has a middle night, it's in both halves, so it shows as a conflict. |

A DAY is `2027-07-04`, `July 4`, `every Friday` or `Friday`, `last Monday of May`,
`third Friday of every month`, `Easter` (Western), `first day of spring break` or
`last day of spring break`. It can be moved once, as in `2 days before Easter`,
`1 week after July 4`, `Friday before spring break` or `second Monday after spring break`.
A break's name alone is its last day after `through` or `after`, and elsewhere its first.

**Priorities** settle a conflict. In `A > B, C > D`, each clause wins over all that follow a later
`>`. Nothing else is a priority: not the order of the clauses, not being a holiday, and not a chain
of separate lines. Priorities that run in a circle, however long, are refused as a contradiction.

**Limits** are on the time apart from a parent, or on the nights between two handovers. One can have
`for:` some children, and `except:` some nights, which lets off a stretch that's wholly inside them.
A limit on time apart can be `from:` one parent.

**Calendars** list each school break once for every year, under names of your choice. `covers:`
gives the dates for which the calendar is known, and `for:` the children at that school. A calendar
without `for:` is for every child, whatever its name, even if it's `calendar: Mia`. Write each break
as one line, and spell it the same way each year, since another spelling names another break.

## Picking vacation weeks

A *pick* is for terms such as "up to two weeks in summer, by notice". In
[examples/vacation.plan](examples/vacation.plan), Sam has picked the weeks for 2027, but not yet
those for 2028:

    parents: Alex, Sam
    children: Mia
    check: 2027-01-01 through 2028-12-31

    clause: School nights
      nights: every Monday through Thursday
      with: Alex

    clause: Weekends
      nights: every Friday until Monday
      with: Sam, every other week from 2027-01-01
      with: Alex, every other week from 2027-01-08

    clause: Vacation
      nights: summer break
      pick: 14 nights
      starting: every Friday
      picked: 2027-07-09
      with: Sam

    priority: Vacation > School nights, Weekends

    limit: at most 14 nights apart

    calendar: Oak School
      covers: 2027-01-01 through 2028-12-31
      summer break: 2027-06-19 through 2027-08-08
      summer break: 2028-06-17 through 2028-08-06

Add `--picks` to see which weeks can be booked:

    tmp/main examples/vacation.plan --picks

It prints this report:

    Picks of "Vacation" in 2028, for Sam: 3 of 5 clear
        Fri 2028-06-23, Fri 2028-07-07, Fri 2028-07-21

    RISKY PICK in "Vacation"
      Picks from these first nights break "at most 14 nights apart":
        Fri 2028-06-30, Fri 2028-07-14

    Checked the nights of Fri 2027-01-01 through Sun 2028-12-31.
      Mia: 561 with Alex, 170 with Sam, 0 unassigned, 0 in conflict
    Still to be picked: "Vacation" in 2028.
    1 finding.

A stay from June 30 or July 14 would run on into Sam's own weekend, which makes 17 nights away from
Alex. If Sam picks July 7, add `picked: 2028-07-07` to the clause, and there are no findings.

| Line | Meaning |
|-|-|
| `pick: 14 nights` | Once a year, the parent picks up to that many nights in a row, from those that the clause would otherwise cover for all its children, whatever the priorities. A clause can have one such line. |
| `pick: 14 nights, within the limits` | This is the same, but risky picks have been ruled out, so they aren't reported. |
| `starting:` | These are the nights on which a pick can start. It's read like `only:`. |
| `picked: 2028-07-07` | This is one year's first night, on which a whole pick has to be able to start. The clause gives just that stay in that year, and priorities and limits apply as usual. |
| `picked: 2028-07-07 for 10 nights` | This records a stay from 1 night up to the whole pick. Only those nights have to fit, so a week can be the last of summer. |

A year has one `picked:`. A shorter stay uses it up, and the unused nights aren't carried over.

A year that's still to be picked is *open*. The clause gives nothing then, so the other findings,
the totals and `--nights` are as though nobody gave notice. Every whole pick of every open year is
tried by itself. It's *risky* if it would bring a new breach of a limit. It's *clear* if it
wouldn't, and would give the parent all its nights. `--picks` counts the clear picks and the
possible ones, and lists the first nights of the clear ones. [The fine print](#picks) has the exact
rules.

## What's proved, and what's tested

In short, it's proved that once a plan has been read and turned into dates, no conflict, gap or
broken limit is missed, and that swapping the parents finds the same ones. Reading the plan, working
out the dates and printing the report are only tested.

The proofs start from the plan as it was read, and from the dates that each phrase for nights
unrolls into. They stop before the findings are put into words. Between those, these are proved:
- Each child has one ruling for each night checked: one home, a gap or a conflict.
- That ruling comes from just the clauses that are for that child and have that night, by the
  child's own calendars and each clause's turns, `only:` and `except:`, or by its recorded stays if
  it has a pick. It's a gap just when there's no such clause. A parent gets only a night that one of
  them gives, and loses one to the other home only by a stated priority between two of them.
- A night is listed under a pair of clauses as a conflict just when they give it to different
  parents, and no priority sets either aside. It's listed as a gap just when it is one, under just
  the pairs of clauses on either side. No conflict or gap is left out.
- A limit's breaches are just the stretches that pass it, for the children and parents that it
  names, apart from those inside its `except:` and a child with no settled night. Each has the right
  clauses, and the 12 in "12 to 17 nights" is its longest run that's settled for the other parent.
  Only the nights checked count, and a short stay only if it and both nights beside it are settled.
- Swapping the parents in every `with:` and `from:` moves each settled night to the other home. The
  same pairs are named for the same conflicts and gaps, and the same stretches break each limit, for
  the other parent. That the findings keep their order is only tested.
- If there are no findings, there's no gap, conflict or breach, no unclear end was found in a
  clause, and a calendar covers every night checked for each break that a child's clauses or limits
  name.
- Every plan is checked for a split break as it's read. That check fails just when two lines of one
  name for one child overlap or have at most three nights between them, and aren't the same dates or
  both single days.
- The unused names are just those that a calendar lists and no clause or limit uses.
- A clause with a pick gives no night outside its recorded stays. A stay is never stretched or cut
  to fit, and is never longer than `pick:` allows.
- However many picks are recorded, whole or shorter, each conflict was either there before or listed
  as possible, by pair, child and night.
- A whole pick is risky for a limit just when recording it alone brings a new breach of that limit.
- A whole pick is clear just when it isn't risky, none of its nights is listed under NO CALENDAR,
  and recording it would leave them all checked and with its parent, for all the clause's children.

The proofs about picks hold for the open years and stays that the program found. Finding those is
only tested. So are reading a `picked:` line, giving its stay to the right clause, year and parent,
and refusing priorities that run in a circle, which the proof about conflicts relies on.

These are only tested:
- Tests check the reading of a plan, that no line of it is passed over, and the line numbers in a
  refusal.
- For the two refusals of a weekday as an end, random breaks have to keep every night or be refused,
  and random starts are followed for twenty years to see if they're always on one weekday.
- To test how phrases turn into dates, and which ends are unclear, random phrases of every kind are
  compared with a walk through the calendar.
- To test which covered nights a break could reach from beyond a calendar's edge, random calendars
  are cut short. Every night that changes, or loses a possible conflict, has to be reported. That
  rests on the five weeks that are [assumed below](#what-it-can-miss).
- Tests check that a missing break is found, and that no calendar or end is doubted without cause.
- Random plans are compared with a plain checker that tries every pick, and random picks are written
  into them. That tests the open years and their possible picks, NO ROOM TO PICK, that no possible
  conflict is listed without cause, the findings about picks after a swap of names, and `--picks`.
- Random plans also test which shorter stays fit, and for which year, and that writing out a whole
  pick's length gives the same plan as its date alone, and so the same report.
- Tests check the printed report, with each pair in it once and each unused name once and in order,
  and also `--nights` and the exit code. On random plans of up to three years, the report is
  compared with a separate, plain checker (but for those nights near a calendar's edge), and with
  the report after the parents' names are swapped.

Arithmetic and indexes are checked as the program runs. A slip there stops it with no verdict.

## The fine print

### Years and ends

A holiday or a break belongs wholly to the year in which it begins, so it doesn't change hands at
New Year. That goes by `nights:`, so weekends with `only: winter break` each have their own year.

A stay ends when its second DAY next comes. But if both are counted from the same day or break, as
in `1 day before teacher day through teacher day`, each stay keeps its own end.

Two ways to end on a weekday are refused, in a clause or a limit, since they'd lose nights:
- `spring break until Monday`, or `through` a weekday, if it would end before the last night of any
  break of that name, in any calendar. Write `first day of spring break until Monday` or
  `spring break until Monday after spring break`. `teacher day until Monday` holds its whole break,
  so it's fine. The same goes for a start that counts back from the name alone, as in
  `Friday before spring break until Monday`, though a break of one day doesn't count. Write
  `Friday before first day of spring break until Monday` or
  `Friday before spring break until Monday after spring break`.
- `through` the weekday that the start's own words always put it on, as in
  `every Friday through Friday`, `Easter through Sunday` or `2027-07-02 through Friday`. Write
  `until Friday` or `for 8 nights`. `July 4 through Sunday` is fine, and is one night in a year when
  July 4 is a Sunday.

### Calendars

If a stay reaches beyond its break, as `Friday before spring break for 10 nights` does, the calendar
has to cover that much more than the dates checked, at each end. A break that a clause or a limit
names has to come every year. For one that doesn't, write its dates in place of its name. A break
can't be named `nights`, `with`, `only`, `except`, `pick`, `starting` or `picked`, which belong
under a clause.

Write each break as one line, even if it runs past New Year. If it falls in two calendars, put the
whole line in both. Two lines of one name for the same child are refused if they overlap, or three
nights or fewer lie between them, in one calendar or two, unless they have just the same dates or
are both single days. **Pieces that are further apart are separate breaks,** each with its own year,
halves and ends.

### Picks

Years go as for odd and even years, and a pick can be for both parents only if one has the odd years
and the other the even. A year is *open* if it has no `picked:`, and the clause would otherwise
cover a child's checked night from it.

A whole pick is *risky* if recording it alone brings a stretch that breaks a limit, and wasn't there
before with the same child, parent and dates. It's *clear* if it isn't risky, and all its nights
would be checked and settled with its parent, for all the clause's children. None of those nights
may be listed under NO CALENDAR, for any break, for one of those children.

**A stay that fits two years is the earlier year's,** since `picked:` can't say which is meant. Say
that a clause has both `winter break` and `January 1 through January 31`, and the break's last night
is January 2. Then `picked: 2028-01-01 for 2 nights` is 2027's pick, for that year's parent, and is
refused if 2027 already has one. `for 3 nights` only fits 2028, so it's that year's.

`--picks`, RISKY PICK and NO ROOM TO PICK go by whole picks. POSSIBLE CONFLICT also has the nights
that only a shorter stay could reach, so that no stay brings a conflict without warning.

Picks are found from the breaks that are listed. So the checked nights that a pick could reach from
a break in `starting:` that no calendar covers get NO CALENDAR for that break. With 14 nights from
any day of summer, and a calendar that begins on September 1, that's September 1 through 13, if the
clause covers them. A night that only an unlisted break in `nights:`, `only:` or `except:` would let
a pick reach gets it too. And NO ROOM TO PICK can have a last line:

    The calendars don't cover all of 2028, so there may be room.

It has those of the finding's years in which, for one of the clause's children and one of the breaks
that the clause names, some date isn't covered by a calendar that lists that break.

### What it can miss

**A vacation that's lost to a stated priority brings no finding.** With `priority: Home > Vacation`,
even a recorded stay gives no night that "Home" gives to the other parent. For an open year, only
`--picks` shows it, by counting no pick as clear.

**A clause that has no nights brings no finding for that,** as when its dates are in the wrong year,
or its `except:` leaves nothing. Look at `--nights` to see that each clause applies.

**A moved weekday as an end is taken as written, and can cut a break short.**
`spring break until 1 day after Sunday` gives just two nights of a break that begins on a Saturday,
though `spring break until Monday` would be refused.

**Limits are tried against one open pick at a time.** Two picks that are each clear can break a
limit together, or one can take nights from the other. So record each pick as it's made, and run the
check again before the next.

**A shorter stay is only tried against the limits once it's recorded.** It can break one even from a
first night that's listed as clear, as when a single night puts two handovers too close.

**"There may be room" goes by January 1 through December 31,** though a year's nights can lie
outside those dates. So if a calendar ends on December 31, and `November 1 until spring break` could
have room in the months after, the line is left out. Nor does it look at a break that only a limit
names. And it can be there when no break on the missing dates would make room.

**A long stay may pass as meant.** `July 1 through June 15` does, even if it's a slip for July 15.
A stay that runs on to a later end is an UNCLEAR END only if:
- it's over half a year long, and begins under five weeks after one of its line's ends,
- it's over three weeks long, and begins under a week after one, or
- it's over half a year longer than its line's shortest stay in the years around.

So `September 1 through June 15` is a school year, `every Friday until Friday` is a week, and
`July 10 through July 5` is reported. The first two tests are also skipped for these, so they pass
however close the end comes before the start:
- fixed dates in different months, such as `July 1 through June 15`,
- a whole year that's written with `through`, such as `August 15 through August 14`,
- `first Monday of every month` to a fourth or last weekday of every month, and
- a stay that keeps its own end, such as `July 4 until 360 days after July 4`.

A whole year passes only with `through`, so `August 15 until August 15` is an UNCLEAR END. A stay
`for` some nights, or from one full date to a later one, always passes. Any other long stay that's
meant can be written with `except:`.

**MISSING BREAK only notices a whole year without the break:** a run of covered dates that, with the
shortest break of that name, comes to over 400 days. Otherwise the calendar is trusted. So it
overlooks one of several in a year, such as a teacher day, one within some weeks of a calendar's
edge, and dates that are wrong by only some weeks. A slip in such a break's name shows in the line
of unused names, but one that's left out doesn't show at all.

**Beyond a calendar's edge, five weeks are assumed.** A break that isn't listed could be there in
any season. It's taken to be at most five weeks shorter than the shortest listed under its name, and
a yearly stay from it to some other day to be at most five weeks longer than its line's longest. If
your school's breaks vary by more, nights that depend on one may not get NO CALENDAR, so have
`covers:` reach well past the dates checked.
