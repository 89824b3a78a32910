// Plans with days when a farm can't have her.
import server/scenarios { CommandResult }
import ../main { expect_run }
import ./files { in_october }

test "a job keeps off its not-on days, while she sees another farm" with scenarios {
  lines = """
    nights 0
    job Ardmore scanning, 180m, 2027-10-04 to 2027-10-18
      not-on 2027-10-04 to 2027-10-07
      not-on 2027-10-14 to 2027-10-20
    job North Croft dehorning, 120m, 2027-10-07 to 2027-10-07
    """

  stdout = """
    Day trip
      Thu 2027-10-07  07:00-09:00  Ferry out
      Thu 2027-10-07  09:00-11:00  North Croft dehorning
      Thu 2027-10-07  16:00-18:00  Ferry back

    Day trip
      Mon 2027-10-11  07:00-09:00  Ferry out
      Mon 2027-10-11  09:00-12:00  Ardmore scanning
      Mon 2027-10-11  16:00-18:00  Ferry back

    2 of 2 jobs booked, with 4 crossings and 0 nights on the island.

    """

  expect_run("plan in", in_october(lines), CommandResult { stdout })
}

test "a follow-up keeps off its job's not-on days too" with scenarios {
  lines = """
    nights 0
    job Balnahard vaccine, 90m, 2027-10-04 to 2027-10-04
      then booster, 60m, 21 to 24 days later
      not-on 2027-10-25
    """

  stdout = """
    Day trip
      Mon 2027-10-04  07:00-09:00  Ferry out
      Mon 2027-10-04  09:00-10:30  Balnahard vaccine (booster on Thu 2027-10-28)
      Mon 2027-10-04  16:00-18:00  Ferry back

    Day trip
      Thu 2027-10-28  07:00-09:00  Ferry out
      Thu 2027-10-28  09:00-10:00  Balnahard vaccine: booster (follows Mon 2027-10-04)
      Thu 2027-10-28  16:00-18:00  Ferry back

    1 of 1 job booked, with 4 crossings and 0 nights on the island.

    """

  expect_run("plan in", in_october(lines), CommandResult { stdout })
}

test "a stay may span a farm's not-on days" with scenarios {
  lines = """
    nights 3
    job Ardmore scanning, 180m, 2027-10-04 to 2027-10-07
      not-on 2027-10-04 to 2027-10-05
      not-on 2027-10-07
    job North Croft dehorning, 120m, 2027-10-05 to 2027-10-05
    """

  stdout = """
    Stay of 3 nights
      Mon 2027-10-04  07:00-09:00  Ferry out
      Tue 2027-10-05  08:00-10:00  North Croft dehorning
      Wed 2027-10-06  08:00-11:00  Ardmore scanning
      Thu 2027-10-07  16:00-18:00  Ferry back

    2 of 2 jobs booked, with 2 crossings and 3 nights on the island.

    """

  expect_run("plan in", in_october(lines), CommandResult { stdout })
}

test "the farm is only the reason for a job that could otherwise be booked" with scenarios {
  lines = """
    nights 0
    job Ardmore scanning, 180m, 2027-10-04 to 2027-10-08
      not-on 2027-10-04
      not-on 2027-10-07
    job Hill Farm health plan, 90m, 2027-10-05 to 2027-10-06
      not-on 2027-10-05 to 2027-10-06
    job North Croft dehorning, 120m, 2027-10-04 to 2027-10-04
    """

  stdout = """
    Day trip
      Mon 2027-10-04  07:00-09:00  Ferry out
      Mon 2027-10-04  09:00-11:00  North Croft dehorning
      Mon 2027-10-04  16:00-18:00  Ferry back

    Not placed
      Ardmore scanning: its farm can't take it on any day that would do
      Hill Farm health plan: no possible stay has enough working time in its window

    1 of 3 jobs booked, with 2 crossings and 0 nights on the island.

    """

  expect_run("plan in", in_october(lines), CommandResult { exit_code: 1, stdout })
}

test "a test isn't booked if its farm can't take the reading" with scenarios {
  lines = """
    nights 0
    job Kilbride TB test, 3h, 2027-10-04
      then reading, 2h, 68 to 76 hours later
      not-on 2027-10-07
    """

  stdout = """
    Not placed
      Kilbride TB test: its farm can't take it on any day that would do

    0 of 1 job booked, with 0 crossings and 0 nights on the island.

    """

  expect_run("plan in", in_october(lines), CommandResult { exit_code: 1, stdout })
}

test "a done visit on a not-on day is still a fact" with scenarios {
  lines = """
    nights 0
    start 2027-10-05
    job Balnahard vaccine, 90m, 2027-10-04 to 2027-10-04
      done 2027-10-04
      then booster, 60m, 21 to 24 days later
      not-on 2027-10-04
      not-on 2027-10-25 to 2027-10-27
    """

  stdout = """
    Day trip
      Thu 2027-10-28  07:00-09:00  Ferry out
      Thu 2027-10-28  09:00-10:00  Balnahard vaccine: booster (follows Mon 2027-10-04)
      Thu 2027-10-28  16:00-18:00  Ferry back

    1 of 1 job booked, with 2 crossings and 0 nights on the island.

    """

  expect_run("plan in", in_october(lines), CommandResult { stdout })
}
