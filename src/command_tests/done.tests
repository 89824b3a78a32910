// Plans that start in the middle of the year, with some visits done.
import server/scenarios { CommandResult }
import ../main { expect_run }
import ./files { until_january }

test "an owed reading is booked alone, and a job that's done is left out" with scenarios {
  lines = """
    nights 3
    start 2027-10-19
    job Kilbride TB test, 3h, 2027-10-01 to 2027-10-15
      done 2027-10-18, 14:00
      then reading, 2h, 68 to 76 hours later
    job Ardmore scanning, 4h, 2027-10-01 to 2027-10-31
      done 2027-10-18
    """

  stdout = """
    Day trip
      Thu 2027-10-21  07:15-09:30  Ferry out
      Thu 2027-10-21  10:00-12:00  Kilbride TB test: reading (follows Mon 2027-10-18)
      Thu 2027-10-21  16:45-19:00  Ferry back

    1 of 1 job booked, with 2 crossings and 0 nights on the island.

    """

  expect_run("plan in", until_january(lines), CommandResult { stdout })
}

test "an owed booster comes before two other jobs" with scenarios {
  boats: List<Text> = ["out thu, 07:15 to 09:30", "back thu, 16:45 to 19:00"]
  lines = """
    nights 0
    start 2027-10-19
    job Ardmore scanning, 210m, 2027-10-21 to 2027-10-22
    job North Croft dehorning, 210m, 2027-10-21 to 2027-10-22
    job Balnahard vaccine, 4h, 2027-09-25 to 2027-10-10
      done 2027-09-30
      then booster, 4h, 21 to 27 days later
    """

  stdout = """
    Day trip
      Thu 2027-10-21  07:15-09:30  Ferry out
      Thu 2027-10-21  09:30-13:30  Balnahard vaccine: booster (follows Thu 2027-09-30)
      Thu 2027-10-21  16:45-19:00  Ferry back

    Not placed
      Ardmore scanning: no room was found for it beside the jobs that are booked
      North Croft dehorning: no room was found for it beside the jobs that are booked

    1 of 3 jobs booked, with 2 crossings and 0 nights on the island.

    """

  expect_run("plan in", until_january(lines, boats), CommandResult { exit_code: 1, stdout })
}

test "what was due before the start is listed, to the minute" with scenarios {
  lines = """
    nights 3
    start 2027-10-21
    job Kilbride TB test, 3h, 2027-10-01 to 2027-10-22
      done 2027-10-17, 19:59
      then reading, 2h, 68 to 76 hours later
    job Hill Farm TB test, 3h, 2027-10-01 to 2027-10-22
      done 2027-10-17, 20:00
      then reading, 2h, 68 to 76 hours later
    job Ardmore scanning, 4h, 2027-10-01 to 2027-10-20
    job North Croft dehorning, 2h, 2027-10-01 to 2027-10-21
    """

  stdout = """
    Day trip
      Thu 2027-10-21  07:15-09:30  Ferry out
      Thu 2027-10-21  09:30-11:30  North Croft dehorning
      Thu 2027-10-21  16:45-19:00  Ferry back

    Not placed
      Kilbride TB test: it was due before the plan starts
      Hill Farm TB test: no possible stay fits its follow-up at the required gap
      Ardmore scanning: it was due before the plan starts

    1 of 4 jobs booked, with 2 crossings and 0 nights on the island.

    """

  expect_run("plan in", until_january(lines), CommandResult { exit_code: 1, stdout })
}
