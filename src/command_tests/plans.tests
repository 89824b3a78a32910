// What the `plan` command prints for plain jobs and pairs.
import server/scenarios { CommandResult }
import ../main { expect_run }
import ./files { in_two_seasons, winter_above_summer }

test "the itineraries are printed, and then the jobs that weren't placed" with scenarios {
  jobs = """
    job Kilbride test, 3h, 2027-10-11 to 2027-10-24
      then reading, 2h, 3 days later
    job Hill Farm test, 1h, 2027-10-25
      then reading, 1h, 3 days later
    job Croft dehorning, 1h30m, 2027-10-19 to 2027-10-22
    job Ardmore scanning, 4h, 2027-10-27
    """

  stdout = """
    Day trip
      Mon 2027-10-18  07:00-09:00  Ferry out
      Mon 2027-10-18  09:00-12:00  Kilbride test (reading on Thu 2027-10-21)
      Mon 2027-10-18  16:00-18:00  Ferry back

    Day trip
      Thu 2027-10-21  07:00-09:00  Ferry out
      Thu 2027-10-21  09:00-11:00  Kilbride test: reading (follows Mon 2027-10-18)
      Thu 2027-10-21  11:00-12:30  Croft dehorning
      Thu 2027-10-21  16:00-18:00  Ferry back

    Stay of 1 night
      Tue 2027-10-26  10:00-12:00  Ferry out
      Wed 2027-10-27  08:00-12:00  Ardmore scanning
      Wed 2027-10-27  13:00-15:00  Ferry back

    Not placed
      Hill Farm test: no possible stay fits its follow-up at the required gap

    3 of 4 jobs booked, with 6 crossings and 1 night on the island.

    """

  expect_run("plan in", in_two_seasons(jobs), CommandResult { exit_code: 1, stdout })
}

test "the exit code is 0 if no job is left over" with scenarios {
  stdout = "0 of 0 jobs booked, with 0 crossings and 0 nights on the island.\n"
  expect_run("plan in", in_two_seasons(""), CommandResult { stdout })
}

test "a stay may span two seasons and a day with no ferry, to give a job a whole working day"
    with scenarios {
  file = """
    {winter_above_summer(winter_starts: "2027-10-25")}
    no-ferry 2027-10-25
    work mon tue wed thu fri, 08:00 to 18:00
    nights 2
    job Ardmore scanning, 10h, 2027-10-25
    job Kilbride scanning, 10h1m, 2027-11-01
    job North Croft dehorning, 2h, 2027-11-01 to 2027-11-30
    """

  stdout = """
    Stay of 2 nights
      Sun 2027-10-24  07:15-09:30  Ferry out
      Mon 2027-10-25  08:00-18:00  Ardmore scanning
      Tue 2027-10-26  14:30-16:45  Ferry back

    Not placed
      Kilbride scanning: it has a visit that's longer than a working day
      North Croft dehorning: its window is outside the timetable's seasons

    1 of 3 jobs booked, with 2 crossings and 2 nights on the island.

    """

  expect_run("plan in", file, CommandResult { exit_code: 1, stdout })
}
