# This is autumn.txt after the first trip, now that the boat on November 12 is canceled.
start 2027-10-24

# The ferry
season summer, 2027-03-26 to 2027-10-24
  out  mon wed thu sat, 07:15 to 09:30
  back mon wed thu sat, 16:45 to 19:00
season winter, 2027-10-25 to 2028-03-23
  out  tue fri, 09:00 to 11:15
  back tue fri, 14:30 to 16:45
no-ferry 2027-11-12
no-ferry 2027-12-24 to 2028-01-02

# The vet
work mon tue wed thu fri sat, 08:00 to 18:00
nights 3
away 2027-10-04 to 2027-10-10

# The jobs
job Kilbride TB test, 4h, 2027-10-01 to 2027-10-22
  done 2027-10-20, 09:30
  then reading, 2h30m, 68 to 76 hours later
  done 2027-10-23
job Ardmore scanning, 6h, 2027-10-11 to 2027-11-05
  done 2027-10-21
job Balnahard calf vaccine, 1h30m, 2027-10-01 to 2027-10-31
  done 2027-10-20
  then booster, 1h, 21 to 28 days later
job North Croft dehorning, 2h, 2027-11-01 to 2027-11-30
job Hill Farm TB test, 3h, 2027-12-20 to 2027-12-31
  then reading, 2h, 68 to 76 hours later
