# draft.plan, after the parents have talked through its findings.
parents: Alex, Sam
children: Mia, Leo
check: 2027-09-03 through 2030-08-29

clause: School nights
  nights: every Monday through Thursday
  with: Alex

clause: Weekends
  nights: every Friday until Monday
  with: Sam, every other week from 2027-09-03
  with: Alex, every other week from 2027-09-10
  except: spring break

clause: Midweek
  nights: every Wednesday
  with: Sam

clause: Thanksgiving
  nights: fourth Thursday of November until Monday
  with: Alex, in odd years
  with: Sam, in even years

clause: Early winter
  nights: first half of winter break
  with: Sam, in odd years
  with: Alex, in even years

clause: Late winter
  nights: second half of winter break
  with: Alex, in odd years
  with: Sam, in even years

clause: Spring
  nights: spring break
  with: Alex, in odd years
  with: Sam, in even years

clause: Fourth of July
  nights: July 4
  with: Alex, in odd years
  with: Sam, in even years

clause: Summer weeks
  nights: second Friday after first day of summer break for 14 nights
  with: Sam

priority: Thanksgiving, Early winter, Late winter, Spring > Midweek > School nights
priority: Summer weeks > Fourth of July > Midweek, School nights, Weekends
priority: Early winter > Late winter > Weekends
priority: Thanksgiving > Weekends

limit: at most 14 nights apart
  except: summer break
limit: at most 17 nights apart

calendar: Oak School
  covers: 2027-09-01 through 2030-08-31
  winter break: 2027-12-18 through 2028-01-02
  spring break: 2028-03-25 through 2028-04-02
  summer break: 2028-06-10 through 2028-08-27
  winter break: 2028-12-21 through 2029-01-02
  spring break: 2029-03-24 through 2029-04-01
  summer break: 2029-06-14 through 2029-08-26
  winter break: 2029-12-22 through 2030-01-06
  spring break: 2030-03-23 through 2030-03-31
  summer break: 2030-06-13 through 2030-08-25
