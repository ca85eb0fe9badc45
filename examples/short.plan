parents: Alex, Sam
children: Mia
check: 2027-11-15 through 2027-12-02

clause: School nights
  nights: every Monday through Thursday
  with: Alex

clause: Weekends
  nights: every Friday through Saturday
  with: Sam

clause: Thanksgiving
  nights: fourth Thursday of November
  with: Sam
