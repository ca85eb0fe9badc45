CONFLICT between "Weekends" and "Thanksgiving"
  They give these nights to different homes, and neither has priority.
  Mia and Leo, 6 nights:
    Fri 2027-11-26 through Sun 2027-11-28,
    Fri 2029-11-23 through Sun 2029-11-25

CONFLICT between "Early winter" and "Late winter"
  They give these nights to different homes, and neither has priority.
  Mia and Leo, 1 night:
    Wed 2028-12-27

CONFLICT between "Fourth of July" and "Summer weeks"
  They give these nights to different homes, and neither has priority.
  Mia and Leo, 1 night:
    Wed 2029-07-04

GAP between "School nights" and "Spring"
  No clause gives these nights a home.
  Mia and Leo, 3 nights:
    Sun 2028-04-02, Sun 2029-04-01, Sun 2030-03-31

TOO LONG APART: more than 14 nights
  Under "Weekends", "Midweek", "Fourth of July" and "Summer weeks":
    Fri 2028-06-23 through Sun 2028-07-09: Mia and Leo, 17 nights away from Alex
    Fri 2029-06-22 through Sun 2029-07-08: Mia and Leo, 12 to 17 nights away from Alex
    Fri 2030-06-21 through Sun 2030-07-07: Mia and Leo, 17 nights away from Alex

Checked the nights of Fri 2027-09-03 through Thu 2030-08-29.
  Mia: 660 with Alex, 421 with Sam, 3 unassigned, 8 in conflict
  Leo: 660 with Alex, 421 with Sam, 3 unassigned, 8 in conflict
5 findings.
