# Reviews

## 2027-01-08, at 3b15ee7

Two bugs, both where a pick meets the edge of a school calendar.

I tried about 50 plans by hand, and 9,000 random ones: with the names swapped, with more dates
checked, with the calendar cut short, and with 5,500 stays recorded. I also tried an example cut
off at every byte, doubled, linked, piped and in other encodings, names in other scripts, the
report as its own input, a full disk, and plans of up to 273 years. Nothing panicked.

### Bug 1: a plan is called clear, though a pick depends on a break that no calendar covers

    parents: Alex, Sam
    children: Mia
    check: 2027-09-01 through 2028-08-31
    clause: Home
      nights: every Monday through Sunday
      with: Alex
    clause: Labor Day
      nights: first Monday of September
      with: Alex
    clause: Trip
      nights: January 1 through December 31
      pick: 14 nights
      starting: summer break
      starting: winter break
      with: Sam
    priority: Trip > Home
    calendar: Oak
      covers: 2027-09-01 through 2028-08-31
      winter break: 2027-12-18 through 2028-01-02
      summer break: 2028-06-10 through 2028-08-27

**Right answer:** NO CALENDAR for "summer break" in early September 2027, and exit code 1. A trip
that starts late in the summer of 2027 runs into the nights checked, and no calendar covers that
summer. README.md promises the finding if no calendar covers "the dates from which a break could
reach them", and rule 6 in NOTES.md says that such a plan is never called clear. The same stay
without a pick, `nights: last day of summer break for 14 nights`, does get it, for September 1 to 13.

**What it did:** `No findings.`, and exit code 0. That hides a real finding. Add these lines to the
calendar, and it reports a POSSIBLE CONFLICT between "Labor Day" and "Trip" on 2027-09-06:

      covers: 2027-06-01 through 2027-08-31
      summer break: 2027-06-12 through 2027-08-29

### Bug 2: NO ROOM TO PICK is reported for a year that has room, because the calendar ran out

    parents: Alex, Sam
    children: Mia
    check: 2027-09-01 through 2028-05-31
    clause: Home
      nights: every Monday through Sunday
      with: Alex
    clause: Trip
      nights: spring break
      nights: summer break
      pick: 14 nights
      with: Sam
    priority: Trip > Home
    calendar: Oak
      covers: 2027-06-01 through 2028-05-31
      summer break: 2027-06-12 through 2027-08-29
      spring break: 2028-03-25 through 2028-04-02

**Right answer:** that the calendar doesn't reach the summer of 2028, or else no finding. By
NOTES.md, a pick is possible even if its nights aren't checked, so the program can't know that
there's none.

**What it did:** NO ROOM TO PICK, "A stay of 14 nights can't be picked in 2028.", with no word about
the calendar. So Sam is told that the agreement leaves no vacation that year. Add these lines, and
there are no findings, and 66 possible picks:

      covers: 2028-06-01 through 2028-08-31
      summer break: 2028-06-10 through 2028-08-27

It happens at a calendar's start too, as in bug 1's plan without `starting: winter break`.

### For the owner to decide

Each of these was seen, and follows README.md or NOTES.md, or isn't ruled out by them.

These give "No findings.":
- **A vacation can be lost to a priority.** With `priority: Home > Trip`, a recorded trip gives Sam
  no night. An open year has no finding either, and only `--picks` shows "0 of 66 clear".
- **Two open picks can break a limit together.** Two of 14 nights, back to back, make 28 apart.
  That shows only once one is recorded.
- **A shorter stay can break a limit** from a clear first night, which shows only once it's recorded.
- **A stay is cut at the first date checked.** With `check:` from 2027-09-03,
  `2027-08-20 for 24 nights` passes `at most 14 nights apart`.
- **A clause that's set aside can still set another aside.** A and C give a night to Alex, and B
  and D give it to Sam. `A > B`, `B > C` and `C > D` settle it for Alex, though C has lost, and
  nothing is stated between A and D.
- **`teacher day until Monday` is a whole week** if that day is a Monday. So is
  `December 25 until Monday` in 2028.
- **`spring break until 1 day after Sunday`** gives 2 of the break's 9 nights, where
  `until Monday` is refused.
- **Slips in dates can pass.** `July 1 through June 15` gives 350 nights. `2039-12-20 through
  2029-12-27` gives none, and nothing says that its clause never applies. A calendar's last spring
  break can end in August.
- **A winter break that begins on January 1** is in the same year as the next one, so one parent
  gets both.

And these are smaller:
- A stay that fits two years is the earlier's, so it can go to the other parent without warning.
- A stay that's sure to be too short isn't reported while a night beside it is in conflict.
- `August 15 until August 15` is an UNCLEAR END, though README.md says that "a whole year" passes.
  Only the form with `through` does.
- If one parent has no nights but a pick, the time grows as the square of the years. With three
  children and a summer pick, 18 years take 0.2 s, 73 take 2.5 s and 273 take 46 s. So a slip in
  the last year of `check:` can look like a hang.
