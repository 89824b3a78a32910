// Plans that have a pair with a gap in hours.
import server/scenarios { CommandResult }
import ../main { expect_run }
import ./files { until_january }

test "a reading waits until it's due" with scenarios {
  boats: List<Text> = ["out mon, 11:45 to 14:00", "back thu, 16:45 to 19:00"]
  lines = """
    nights 3
    away 2027-01-01 to 2027-10-01
    job Kilbride TB test, 3h, 2027-10-18
      then reading, 2h, 68 to 76 hours later
    """

  stdout = """
    Stay of 3 nights
      Mon 2027-10-18  11:45-14:00  Ferry out
      Mon 2027-10-18  14:00-17:00  Kilbride TB test (reading on Thu 2027-10-21)
      Thu 2027-10-21  10:00-12:00  Kilbride TB test: reading (follows Mon 2027-10-18)
      Thu 2027-10-21  16:45-19:00  Ferry back

    1 of 1 job booked, with 2 crossings and 3 nights on the island.

    """

  expect_run("plan in", until_january(lines, boats), CommandResult { stdout })
}

test "a test waits for the boat that its reading needs, and so takes a later boat back"
    with scenarios {
  boats: List<Text> = [
    "out mon, 06:00 to 08:15",
    "out thu, 11:15 to 13:30",
    "back mon thu, 10:30 to 12:45",
    "back mon thu, 16:45 to 19:00",
  ]
  lines = """
    nights 0
    job Kilbride TB test, 2h, 2027-10-18
      then reading, 1h, 72 hours later
    """

  stdout = """
    Day trip
      Mon 2027-10-18  06:00-08:15  Ferry out
      Mon 2027-10-18  13:30-15:30  Kilbride TB test (reading on Thu 2027-10-21)
      Mon 2027-10-18  16:45-19:00  Ferry back

    Day trip
      Thu 2027-10-21  11:15-13:30  Ferry out
      Thu 2027-10-21  13:30-14:30  Kilbride TB test: reading (follows Mon 2027-10-18)
      Thu 2027-10-21  16:45-19:00  Ferry back

    1 of 1 job booked, with 4 crossings and 0 nights on the island.

    """

  expect_run("plan in", until_january(lines, boats), CommandResult { stdout })
}

test "a day's visits change places to keep a reading in time" with scenarios {
  boats: List<Text> = ["out mon, 11:45 to 14:00", "back thu, 14:00 to 16:15"]
  lines = """
    nights 3
    job Kilbride TB test, 3h, 2027-10-18
      then reading, 2h, 68 to 76 hours later
    job Ardmore, top field, 4h, 2027-10-21
    """

  stdout = """
    Stay of 3 nights
      Mon 2027-10-18  11:45-14:00  Ferry out
      Mon 2027-10-18  14:00-17:00  Kilbride TB test (reading on Thu 2027-10-21)
      Thu 2027-10-21  08:00-12:00  Ardmore, top field
      Thu 2027-10-21  12:00-14:00  Kilbride TB test: reading (follows Mon 2027-10-18)
      Thu 2027-10-21  14:00-16:15  Ferry back

    2 of 2 jobs booked, with 2 crossings and 3 nights on the island.

    """

  expect_run("plan in", until_january(lines, boats), CommandResult { stdout })
}

test "keeping the hours costs a night" with scenarios {
  boats: List<Text> = ["out mon, 11:45 to 14:00", "back thu fri, 11:59 to 14:15"]
  lines = """
    nights 4
    job Kilbride TB test, 3h, 2027-10-18
      then reading, 2h, 68 to 76 hours later
    """

  stdout = """
    Stay of 4 nights
      Mon 2027-10-18  11:45-14:00  Ferry out
      Mon 2027-10-18  14:00-17:00  Kilbride TB test (reading on Thu 2027-10-21)
      Thu 2027-10-21  10:00-12:00  Kilbride TB test: reading (follows Mon 2027-10-18)
      Fri 2027-10-22  11:59-14:15  Ferry back

    1 of 1 job booked, with 2 crossings and 4 nights on the island.

    """

  expect_run("plan in", until_january(lines, boats), CommandResult { stdout })
}

test "a pair that can't keep its hours even alone is listed" with scenarios {
  boats: List<Text> = ["out mon, 11:45 to 14:00", "back thu, 11:59 to 14:15"]
  lines = """
    nights 3
    job Kilbride TB test, 3h, 2027-10-18
      then reading, 2h, 68 to 76 hours later
    job Croft, 12, 1h, 2027-10-19
    """

  stdout = """
    Stay of 3 nights
      Mon 2027-10-18  11:45-14:00  Ferry out
      Tue 2027-10-19  08:00-09:00  Croft, 12
      Thu 2027-10-21  11:59-14:15  Ferry back

    Not placed
      Kilbride TB test: no possible stay fits its follow-up at the required gap

    1 of 2 jobs booked, with 2 crossings and 3 nights on the island.

    """

  expect_run("plan in", until_january(lines, boats), CommandResult { exit_code: 1, stdout })
}
