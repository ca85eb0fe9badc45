# Gaps in a Parenting Plan

`plan-gaps` unrolls a shared parenting agreement over the coming years. It reports the nights on
which its clauses collide, leave a child without a home, or break the parents' own limits.

    stet build
    tmp/main examples/draft.plan             # the findings
    tmp/main examples/agreed.plan --nights   # where each child spends every night, too

Each pair of clauses is reported once, with all its dates. This is the first of
[the draft's findings](examples/draft.findings):

    CONFLICT between "Weekends" and "Thanksgiving"
      They give these nights to different homes, and neither has priority.
      Mia and Leo, 6 nights:
        Fri 2027-11-26 through Sun 2027-11-28,
        Fri 2029-11-23 through Sun 2029-11-25

| Finding | Meaning |
|-|-|
| CONFLICT | Clauses give a night to different homes, and no stated priority settles it. |
| GAP | No clause covers a night. It's listed under the clauses on either side. |
| TOO LONG APART | A stretch passes the limit. "12 to 17 nights" depends on a gap or a conflict in it. |
| CLOSE HANDOVERS | A stay between two handovers is shorter than the limit. |
| NO CALENDAR | A clause needs a school break, and no calendar covers these nights, or the dates from which a break could reach them. |
| UNCLEAR END | A stay has no end, or its end comes just before its start, so it runs on to the next year's or month's. |

The exit code is 0 with no findings, 1 with some, 2 if the plan or the command line can't be read,
and 3 if the output was lost.

## Writing a plan

A plan is a text file. Details are indented under their heading, headings come in any order, and a
line that starts with `#` is a comment. **A date stands for the night that begins that evening.**

    parents: Alex, Sam
    children: Mia, Leo
    check: 2027-09-03 through 2028-08-31

    clause: School nights
      nights: every Monday through Thursday
      with: Alex

    clause: Weekends
      nights: every Friday until Monday
      with: Sam, every other week from 2027-09-03
      with: Alex, every other week from 2027-09-10

    clause: Winter
      nights: winter break
      with: Sam, in odd years
      with: Alex, in even years

    priority: Winter > Weekends, School nights

    limit: at most 14 nights apart
    limit: at least 2 nights between handovers

    calendar: Oak School
      covers: 2027-09-01 through 2028-08-31
      winter break: 2027-12-18 through 2028-01-02
      teacher day: 2028-02-18

**Clauses.** Each of these lines may be repeated.

| Line | Meaning |
|-|-|
| `nights:` | The nights that the clause covers. |
| `with:` | A parent, alone or with `, in odd years`, `, in even years`, `, every other week from DATE` or `, every 3 weeks from DATE`. DATE is the first night of their first turn. |
| `only:`, `except:` | Nights to keep to, or to leave out, as in `only: summer break`. |
| `for:` | The children, if it isn't for all of them. |

A holiday or a break belongs wholly to the year in which it begins, so it doesn't change hands at
New Year.

**Nights** are written in one of these ways. "Friday to Sunday" is refused, since people read it
both ways.

| Nights | Meaning |
|-|-|
| `DAY`, `DAY for 3 nights` | That night, or that many from it. |
| `DAY through DAY` | The second day's night is included. |
| `DAY until DAY` | The handover is on the second day, so its night isn't. |
| `winter break` | A name from the child's school calendar. |
| `first half of winter break`, `second half of …` | If the break has a middle night, it's in both halves, so it shows as a conflict. |

A DAY is `2027-07-04`, `July 4`, `every Friday` or `Friday`, `last Monday of May`,
`third Friday of every month`, `Easter` (Western), `first day of spring break` or
`last day of spring break`. It can be moved once, as in `2 days before Easter`,
`1 week after July 4`, `Friday before spring break` or `second Monday after spring break`.

**Priorities.** In `A > B, C > D`, each clause wins over all that follow a later `>`. Nothing else
is a priority: not the order of the clauses, not being a holiday, and not a chain of separate lines.

**Limits** can have `for:` some children, and `except:` some nights, which lets off a stretch that's
wholly inside them. A limit on time apart can be `from:` one parent.

**Calendars** list each break once for every year, under names of your choice. `covers:` gives the
dates for which the calendar is known, and `for:` the children at that school, if not all. If a
stay reaches beyond its break, as `Friday before spring break for 10 nights` does, the calendar has
to cover that much more than the dates checked, at each end.

## What's proved, and what's tested

Proved, given which clauses apply on each night:
- Each child has one ruling for each night checked: one home, a gap or a conflict.
- The step that rules on a night calls it a gap just when no clause applies. It picks a home only
  if each clause for the other parent yields to a stated priority. Swapping the parents in every
  clause swaps that home, and leaves a gap a gap and a conflict a conflict.
- Every conflict is listed under a pair of clauses that apply that night and name different
  parents, and no other night is. The list of gaps has exactly the nights that are gaps.
- The searches for long times apart and short stays find exactly the stretches that pass a limit.

Only tested: reading the plan, turning clauses and calendars into dates and handing those to the
ruling, which pairs are named for a gap or when more than two clauses meet, missing calendars and
unclear ends, applying each limit with its `for`, `from` and `except`, and the printed report. On
random plans, the report is compared with a separate, plain checker, and with the report after the
parents' names are swapped.

Checked at run time: arithmetic and indexes. A slip there stops the program with no verdict.
