parents: Alex, Sam
children: Mia
check: 2027-01-01 through 2028-12-31

clause: School nights
  nights: every Monday through Thursday
  with: Alex

clause: Weekends
  nights: every Friday until Monday
  with: Sam, every other week from 2027-01-01
  with: Alex, every other week from 2027-01-08

clause: Vacation
  nights: summer break
  pick: 14 nights
  starting: every Friday
  picked: 2027-07-09
  with: Sam

priority: Vacation > School nights, Weekends

limit: at most 14 nights apart

calendar: Oak School
  covers: 2027-01-01 through 2028-12-31
  summer break: 2027-06-19 through 2027-08-08
  summer break: 2028-06-17 through 2028-08-06
