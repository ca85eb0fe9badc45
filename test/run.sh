#!/bin/sh
# Runs the built program on the longest plan that it accepts, on a crowded one, on a long calendar,
# on many picks, on one that it can't read, and with nowhere to write.
set -eu

expect_exit() {
  expected=$1
  shift
  code=0
  "$PROGRAM" "$@" > out 2> err || code=$?
  [ "$code" = "$expected" ] || { echo "$*: exited with $code, not $expected: $(cat err)"; exit 1; }
}

expect_text() {
  grep -qF -- "$2" "$1" || { echo "expected '$2' in $1, which ends: $(tail -n 5 "$1")"; exit 1; }
}

cat > longest.plan <<'PLAN'
parents: Ann, Bo
children: Kit
check: 0000-01-01 through 9999-12-31
clause: Usual
  nights: every Monday until Sunday
  with: Ann
clause: Thanksgiving
  nights: fourth Thursday of November
  with: Bo, in odd years
clause: Good Friday
  nights: 2 days before Easter
  with: Bo
priority: Good Friday > Usual
limit: at most 365 nights apart
limit: at least 2 nights between handovers
PLAN

# The gaps are the 521,775 Sundays. The weeks that are cut off at each end leave none.
expect_exit 1 longest.plan --nights
expect_text out 'Kit: 3115650 with Ann, 10000 with Bo, 521775 unassigned, 5000 in conflict'
[ "$(grep -c '^CONFLICT' out)" = 1 ]
[ "$(grep -c '1 night with Bo$' out)" = 10000 ]

# Each of one parent's 700 clauses collides with each of the other's. This takes about a second.
printf 'parents: P0, P1\nchildren: Kit\ncheck: 2027-07-04\n' > crowded.plan
for id in $(seq 1400); do
  printf 'clause: %d\n  nights: July 4\n  with: P%d\n' "$id" $((id % 2))
done >> crowded.plan
(ulimit -t 15; expect_exit 1 crowded.plan)
expect_text out '490,000 findings.'

# 100,000 lines of one name, latest first, and as many names that nothing uses. This takes a second.
printf 'parents: Ann, Bo\nchildren: Kit\ncheck: 2027-01-01 through 2027-12-31
clause: Usual\n  nights: every Monday through Sunday\n  nights: day off until Monday\n  with: Ann
calendar: Oak\n  covers: 0000-01-01 through 9999-12-31\n' > calendar.plan
awk 'BEGIN { for (year = 9999; year >= 0; year--) for (month = 1; month <= 10; month++)
  printf "  day off: %04d-%02d-01\n  trip %d %d: %04d-%02d-01\n", year, month, year, month, year, month
}' >> calendar.plan
(ulimit -t 15; expect_exit 0 calendar.plan)
expect_text out '"trip 0 9" and "trip 0 10".'
echo '  day off: 9999-10-02 through 9999-10-03' >> calendar.plan
(ulimit -t 15; expect_exit 2 calendar.plan)
expect_text err 'line 200010: this "day off" touches or overlaps the one on line 28:'

# Three children, three limits and four summer picks for Bo, from 2027 through the year given.
write_picks() {
  printf 'parents: Ann, Bo\nchildren: Kit, Lou, Max\ncheck: 2027-01-01 through %d-12-31
limit: at most 14 nights apart\nlimit: at most 17 nights apart
limit: at least 2 nights between handovers
clause: Usual\n  nights: every Monday through Sunday\n  with: Ann\n' "$1"
  for id in 1 2 3 4; do
    printf 'clause: Trip %d\n  nights: June 10 through August 31\n  pick: 14 nights\n  with: Bo
priority: Trip %d > Usual\n' "$id" "$id"
  done
}

# Bo has no other night, so each pick is tried against all eighteen years. This takes a second.
write_picks 2044 > picks.plan
(ulimit -t 15; expect_exit 1 picks.plan --picks)
[ "$(grep -c ': 0 of 70 clear$' out)" = 72 ]

# With weekends, only the nights near a pick are looked at. Five centuries take about a second.
write_picks 2526 > picks.plan
printf 'clause: Weekends\n  nights: every Friday until Monday\n  with: Bo
priority: Weekends > Usual\n' >> picks.plan
(ulimit -t 15; expect_exit 1 picks.plan --picks)
[ "$(grep -c ' of 70 clear$' out)" = 2000 ]

printf 'parents: \377\n' > damaged.plan
expect_exit 2 damaged.plan
expect_text err 'UTF-8'

# Stays that reach as far as a phrase allows, from breaks at both ends of the years that have dates.
cat > far.plan <<'PLAN'
parents: Ann, Bo
children: Kit
check: 2027-01-01 through 2027-12-31
calendar: Oak
  covers: 2027-01-01 through 2027-12-31
  long break: 0000-01-01
  long break: 9999-12-31
clause: Far
  nights: 3652425 weeks before long break until 3652425 weeks after long break
  nights: long break for 3652425 nights
  with: Ann
PLAN
expect_exit 1 far.plan
expect_text out 'NO CALENDAR for "long break"'

# The longest pick, from the longest stay, has one start.
printf 'parents: Ann, Bo\nchildren: Kit\ncheck: 2027-01-01 through 2027-12-31
clause: Far\n  nights: 0000-01-01 for 3652425 nights\n  pick: 3652425 nights\n  with: Ann
' > pick.plan
expect_exit 1 pick.plan --picks
expect_text out 'Picks of "Far" in 0, for Ann: 0 of 1 clear'

# The longest stay that's shorter can start a night later.
echo '  picked: 0000-01-02 for 3652424 nights' >> pick.plan
expect_exit 0 pick.plan --picks
expect_text out 'Kit: 365 with Ann, 0 with Bo'

# The longest pick, from a calendar that has two edges in every year. This takes two seconds.
printf 'parents: Ann, Bo\nchildren: Kit\ncheck: 0000-01-01 through 9999-12-31
clause: Usual\n  nights: every Monday through Sunday\n  with: Ann
clause: Trip\n  nights: camp\n  pick: 3652425 nights\n  starting: camp\n  with: Bo
priority: Trip > Usual\ncalendar: Oak\n' > edges.plan
awk 'BEGIN { for (year = 0; year <= 9999; year++)
  printf "  covers: %04d-02-01 through %04d-12-31\n  camp: %04d-06-10\n", year, year, year
}' >> edges.plan
(ulimit -t 15; expect_exit 1 edges.plan)
expect_text out '9998 and 9999, so there may be room.'

if [ -w /dev/full ]; then
  code=0
  "$PROGRAM" far.plan > /dev/full 2> err || code=$?
  [ "$code" = 3 ] || { echo "lost output: exited with $code, not 3"; exit 1; }
fi
