# Reviews

## 2027-01-08, at 3b15ee7

Two bugs, both where a pick meets the edge of a school calendar.

I tried about 50 plans by hand, and 9,000 random ones: with the names swapped, with more dates
checked, with the calendar cut short, and with 5,500 stays recorded. I also tried an example cut
off at every byte, doubled, linked, piped and in other encodings, names in other scripts, the
report as its own input, a full disk, and plans of up to 273 years. Nothing panicked.

### Bug 1: a plan is called clear, though a pick depends on a break that no calendar covers

    parents: Alex, Sam
    children: Mia
    check: 2027-09-01 through 2028-08-31
    clause: Home
      nights: every Monday through Sunday
      with: Alex
    clause: Labor Day
      nights: first Monday of September
      with: Alex
    clause: Trip
      nights: January 1 through December 31
      pick: 14 nights
      starting: summer break
      starting: winter break
      with: Sam
    priority: Trip > Home
    calendar: Oak
      covers: 2027-09-01 through 2028-08-31
      winter break: 2027-12-18 through 2028-01-02
      summer break: 2028-06-10 through 2028-08-27

**Right answer:** NO CALENDAR for "summer break" in early September 2027, and exit code 1. A trip
that starts late in the summer of 2027 runs into the nights checked, and no calendar covers that
summer. README.md promises the finding if no calendar covers "the dates from which a break could
reach them", and rule 6 in NOTES.md says that such a plan is never called clear. The same stay
without a pick, `nights: last day of summer break for 14 nights`, does get it, for September 1 to 13.

**What it did:** `No findings.`, and exit code 0. That hides a real finding. Add these lines to the
calendar, and it reports a POSSIBLE CONFLICT between "Labor Day" and "Trip" on 2027-09-06:

      covers: 2027-06-01 through 2027-08-31
      summer break: 2027-06-12 through 2027-08-29

### Bug 2: NO ROOM TO PICK is reported for a year that has room, because the calendar ran out

    parents: Alex, Sam
    children: Mia
    check: 2027-09-01 through 2028-05-31
    clause: Home
      nights: every Monday through Sunday
      with: Alex
    clause: Trip
      nights: spring break
      nights: summer break
      pick: 14 nights
      with: Sam
    priority: Trip > Home
    calendar: Oak
      covers: 2027-06-01 through 2028-05-31
      summer break: 2027-06-12 through 2027-08-29
      spring break: 2028-03-25 through 2028-04-02

**Right answer:** that the calendar doesn't reach the summer of 2028, or else no finding. By
NOTES.md, a pick is possible even if its nights aren't checked, so the program can't know that
there's none.

**What it did:** NO ROOM TO PICK, "A stay of 14 nights can't be picked in 2028.", with no word about
the calendar. So Sam is told that the agreement leaves no vacation that year. Add these lines, and
there are no findings, and 66 possible picks:

      covers: 2028-06-01 through 2028-08-31
      summer break: 2028-06-10 through 2028-08-27

It happens at a calendar's start too, as in bug 1's plan without `starting: winter break`.

### For the owner to decide

Each of these was seen, and follows README.md or NOTES.md, or isn't ruled out by them.

These give "No findings.":
- **A vacation can be lost to a priority.** With `priority: Home > Trip`, a recorded trip gives Sam
  no night. An open year has no finding either, and only `--picks` shows "0 of 66 clear".
- **Two open picks can break a limit together.** Two of 14 nights, back to back, make 28 apart.
  That shows only once one is recorded.
- **A shorter stay can break a limit** from a clear first night, which shows only once it's recorded.
- **A stay is cut at the first date checked.** With `check:` from 2027-09-03,
  `2027-08-20 for 24 nights` passes `at most 14 nights apart`.
- **A clause that's set aside can still set another aside.** A and C give a night to Alex, and B
  and D give it to Sam. `A > B`, `B > C` and `C > D` settle it for Alex, though C has lost, and
  nothing is stated between A and D.
- **`teacher day until Monday` is a whole week** if that day is a Monday. So is
  `December 25 until Monday` in 2028.
- **`spring break until 1 day after Sunday`** gives 2 of the break's 9 nights, where
  `until Monday` is refused.
- **Slips in dates can pass.** `July 1 through June 15` gives 350 nights. `2039-12-20 through
  2029-12-27` gives none, and nothing says that its clause never applies. A calendar's last spring
  break can end in August.
- **A winter break that begins on January 1** is in the same year as the next one, so one parent
  gets both.

And these are smaller:
- A stay that fits two years is the earlier's, so it can go to the other parent without warning.
- A stay that's sure to be too short isn't reported while a night beside it is in conflict.
- `August 15 until August 15` is an UNCLEAR END, though README.md says that "a whole year" passes.
  Only the form with `through` does.
- If one parent has no nights but a pick, the time grows as the square of the years. With three
  children and a summer pick, 18 years take 0.2 s, 73 take 2.5 s and 273 take 46 s. So a slip in
  the last year of `check:` can look like a hang.

## 2027-01-08, a second look, at be2199a

No new bug. The code hasn't changed since the review above, so its two bugs are still open.

I looked at children in different schools, alternate weeks, limits with `for:`, `from:` and
`except:`, the ends of stays, misplaced lines and the command line. I tried:
- About 80 phrases, 30 plans and a dozen command lines by hand.
- 4,000 random plans against a checker written for this review, which agreed on every night,
  conflict and breach. They had up to two schools, calendars in several pieces, breaks that come
  three times a year, turns of one to four weeks, and their headings in any order.
- 3,000 random picks for two schools, with up to three stays recorded in turn for each. The checker
  agreed on the open years, the counts of picks, and which stays fit which year. These calendars,
  and those above, reached years past the dates checked, to keep clear of the two known bugs.
- 10,000 copies of an example with lines or words dropped, repeated, moved or replaced. None
  panicked.
- 18 years, three children and up to 20 picks that can fall on any night. The slowest took 4 s.

### For the owner to decide

Each of these was seen, isn't listed above, and follows README.md or NOTES.md, or isn't ruled out.

These give "No findings.":
- **A calendar's last summer can be left out.** With `covers: 2027-09-01 through 2029-06-30`, the
  same dates checked, and only the summer of 2028 listed, the summer clause gives nothing in June
  2029. That's an ordinary school year, whose last break may not be published yet. It passes through
  July 14 too. So does leaving out one of a year's three half terms.
- **A calendar that's named for a child is for all of them.** With `calendar: Mia` and
  `calendar: Leo`, and no `for:`, each child gets both spring breaks if they don't touch.
- **Two `only:` lines widen a clause.** Weekends with `only: summer break` and
  `only: 2029-01-01 through 2030-12-31` are every weekend of those years, and 2028's summer ones
  too. A reader could expect just the summers from 2029, and README.md doesn't say which it is.
- **A break that's written without its weekend is two breaks.** With `winter break` on 2028-12-18
  through 12-29, and again on 2029-01-01 through 01-05, each piece has its own halves and year. So
  it changes hands at New Year. The pieces don't touch, so they aren't refused.
- **Odd and even years may never alternate.** `nights: 2027-09-03 through 2030-08-29` with
  `only: summer break` is all 2027's, so the parent with the odd years gets all three summers. With
  a `pick:`, there's one pick for the three.
- **A pick from weekly nights has its New Year on a Monday.** With `nights: every Monday through
  Sunday`, `picked: 2028-01-01 for 2 nights` uses up 2027's pick, and goes to 2027's parent. A week
  from that date is refused. And `only: 2028-01-01 through 2030-12-31` brings NO ROOM TO PICK in
  2027.
- **`Friday before spring break until Monday` is 3 nights,** and ends early in the break, though
  `spring break until Monday` is refused for that.
- **`within the limits` can hide that there's no room.** No pick of 14 nights can keep `at most 7
  nights apart`. But if `check:` ends on August 15, the last picks of summer are only partly
  checked, and count as room. Only `--picks` shows "0 of 66 clear".
- **A clause's line under a calendar is read as a break.** `picked: 2028-07-07` or
  `except: 2028-07-07`, added at the end of the file, does nothing. It shows as an unused name.
- **Commenting out just a `clause:` line** gives its nights to the clause above, with that clause's
  priorities. Nothing is said if both name the same parent.
- **A slip in a break's name is hidden if another child's school uses that name,** and the break
  comes several times a year.
- **A slip in the year of `every other week from`** can leave a clause with no nights at all.

And these are smaller:
- Two limits with the same number, one `from:` each parent, give RISKY PICK paragraphs that don't
  say which is which.
- A `#` after a value isn't a comment. `children: Mia, Leo # twins, both at Oak` is three children.
- A form feed at either end of a line, or a line separator at its start, is taken as a space, though
  NOTES.md says that a line with a control character is refused. I found no way to hide a line by it.
