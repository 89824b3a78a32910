// Planning again with --keep.
import server/scenarios { CommandResult }
import ../main { expect_replan }
import ./files { in_october, until_january }

// Dates that are kept, and visits that move

test "a date is kept, though that costs another trip" with scenarios {
  lines = """
    nights 0
    job Ardmore scanning, 4h, 2027-10-18 to 2027-10-29
    job North Croft dehorning, 2h, 2027-10-28 to 2027-10-29
    """

  printed = """
    Day trip
      Mon 2027-10-18  07:15-09:30  Ferry out
      Mon 2027-10-18  09:30-13:30  Ardmore scanning
      Mon 2027-10-18  16:45-19:00  Ferry back

    1 of 1 job booked, with 2 crossings and 0 nights on the island.

    """

  stdout = """
    Day trip
      Mon 2027-10-18  07:15-09:30  Ferry out
      Mon 2027-10-18  09:30-13:30  Ardmore scanning
      Mon 2027-10-18  16:45-19:00  Ferry back

    Day trip
      Thu 2027-10-28  07:15-09:30  Ferry out
      Thu 2027-10-28  09:30-11:30  North Croft dehorning
      Thu 2027-10-28  16:45-19:00  Ferry back

    2 of 2 jobs booked, with 4 crossings and 0 nights on the island.

    """

  expect_replan(until_january(lines), printed, CommandResult { stdout })
}

test "a canceled boat moves just its own visits, which are listed in their old order"
    with scenarios {
  file = """
    season autumn, 2027-10-01 to 2028-01-31
      out mon thu, 07:15 to 09:30
      back mon thu, 16:45 to 19:00
    no-ferry 2027-10-21 to 2027-10-21
    work mon tue wed thu fri, 08:00 to 18:00
    nights 0
    job North Croft dehorning, 2h, 2027-10-21 to 2027-10-22
    job Kilbride TB test, 3h, 2027-10-18 to 2027-10-25
      then reading, 2h, 68 to 76 hours later
    job Ardmore scanning, 2h, 2027-10-18 to 2027-10-29
    """

  printed = """
    Day trip
      Mon 2027-10-18  07:15-09:30  Ferry out
      Mon 2027-10-18  09:30-12:30  Kilbride TB test (reading on Thu 2027-10-21)
      Mon 2027-10-18  12:30-14:30  Ardmore scanning
      Mon 2027-10-18  14:30-15:30  Glebe health plan
      Mon 2027-10-18  16:45-19:00  Ferry back

    Day trip
      Thu 2027-10-21  07:15-09:30  Ferry out
      Thu 2027-10-21  09:30-11:30  North Croft dehorning
      Thu 2027-10-21  11:30-13:30  Kilbride TB test: reading (follows Mon 2027-10-18)
      Thu 2027-10-21  16:45-19:00  Ferry back

    4 of 4 jobs booked, with 4 crossings and 0 nights on the island.

    """

  stdout = """
    Day trip
      Mon 2027-10-18  07:15-09:30  Ferry out
      Mon 2027-10-18  09:30-11:30  Ardmore scanning
      Mon 2027-10-18  16:45-19:00  Ferry back

    Day trip
      Mon 2027-10-25  07:15-09:30  Ferry out
      Mon 2027-10-25  09:30-12:30  Kilbride TB test (reading on Thu 2027-10-28)
      Mon 2027-10-25  16:45-19:00  Ferry back

    Day trip
      Thu 2027-10-28  07:15-09:30  Ferry out
      Thu 2027-10-28  09:30-11:30  Kilbride TB test: reading (follows Mon 2027-10-25)
      Thu 2027-10-28  16:45-19:00  Ferry back

    Not placed
      North Croft dehorning: no possible stay has enough working time in its window

    Moved
      Kilbride TB test (was Mon 2027-10-18, now Mon 2027-10-25)
      North Croft dehorning (was Thu 2027-10-21, now not placed)
      Kilbride TB test: reading (was Thu 2027-10-21, now Thu 2027-10-28)

    2 of 3 jobs booked, with 6 crossings and 0 nights on the island.

    """

  expect_replan(file, printed, CommandResult { exit_code: 1, stdout })
}

test "a missed visit has moved, and the old plan's own moves are ignored" with scenarios {
  file = """
    season autumn, 2027-10-01 to 2028-01-31
      out mon thu, 07:15 to 09:30
      back mon thu, 16:45 to 19:00
    no-ferry 2027-10-21 to 2027-10-21
    work mon tue wed thu fri, 08:00 to 18:00
    nights 0
    start 2027-10-26
    job Kilbride TB test, 3h, 2027-10-18 to 2027-10-25
      done 2027-10-25, 09:30
      then reading, 2h, 68 to 76 hours later
    job Ardmore scanning, 2h, 2027-10-18 to 2027-11-01
    job Glebe scanning, 315m, 2027-10-28 to 2027-10-28
    """

  printed = """
    Day trip
      Mon 2027-10-18  07:15-09:30  Ferry out
      Mon 2027-10-18  09:30-11:30  Ardmore scanning
      Mon 2027-10-18  16:45-19:00  Ferry back

    Day trip
      Mon 2027-10-25  07:15-09:30  Ferry out
      Mon 2027-10-25  09:30-12:30  Kilbride TB test (reading on Thu 2027-10-28)
      Mon 2027-10-25  16:45-19:00  Ferry back

    Day trip
      Thu 2027-10-28  07:15-09:30  Ferry out
      Thu 2027-10-28  09:30-11:30  Kilbride TB test: reading (follows Mon 2027-10-25)
      Thu 2027-10-28  16:45-19:00  Ferry back

    Not placed
      North Croft dehorning: no possible stay has enough working time in its window

    Moved
      Kilbride TB test (was Mon 2027-10-18, now Mon 2027-10-25)
      North Croft dehorning (was Thu 2027-10-21, now not placed)
      Kilbride TB test: reading (was Thu 2027-10-21, now Thu 2027-10-28)

    2 of 3 jobs booked, with 6 crossings and 0 nights on the island.

    """

  stdout = """
    Day trip
      Thu 2027-10-28  07:15-09:30  Ferry out
      Thu 2027-10-28  09:30-11:30  Kilbride TB test: reading (follows Mon 2027-10-25)
      Thu 2027-10-28  11:30-16:45  Glebe scanning
      Thu 2027-10-28  16:45-19:00  Ferry back

    Day trip
      Mon 2027-11-01  07:15-09:30  Ferry out
      Mon 2027-11-01  09:30-11:30  Ardmore scanning
      Mon 2027-11-01  16:45-19:00  Ferry back

    Moved
      Ardmore scanning (was Mon 2027-10-18, now Mon 2027-11-01)

    3 of 3 jobs booked, with 4 crossings and 0 nights on the island.

    """

  expect_replan(file, printed, CommandResult { stdout })
}

test "a visit that has to leave a not-on day has moved, and an old plan may blame a farm"
    with scenarios {
  lines = """
    nights 0
    job Ardmore scanning, 180m, 2027-10-04 to 2027-10-07
      not-on 2027-10-04
    job North Croft dehorning, 120m, 2027-10-04 to 2027-10-07
    job Kilbride health plan, 90m, 2027-10-04 to 2027-10-04
    job Hill Farm castration, 60m, 2027-10-11 to 2027-10-11
      not-on 2027-10-11
    """

  printed = """
    Day trip
      Mon 2027-10-04  07:00-09:00  Ferry out
      Mon 2027-10-04  09:00-12:00  Ardmore scanning
      Mon 2027-10-04  12:00-14:00  North Croft dehorning
      Mon 2027-10-04  14:00-15:30  Kilbride health plan
      Mon 2027-10-04  16:00-18:00  Ferry back

    Not placed
      Hill Farm castration: its farm can't take it on any day that would do

    3 of 4 jobs booked, with 2 crossings and 0 nights on the island.

    """

  stdout = """
    Day trip
      Mon 2027-10-04  07:00-09:00  Ferry out
      Mon 2027-10-04  09:00-11:00  North Croft dehorning
      Mon 2027-10-04  11:00-12:30  Kilbride health plan
      Mon 2027-10-04  16:00-18:00  Ferry back

    Day trip
      Thu 2027-10-07  07:00-09:00  Ferry out
      Thu 2027-10-07  09:00-12:00  Ardmore scanning
      Thu 2027-10-07  16:00-18:00  Ferry back

    Not placed
      Hill Farm castration: its farm can't take it on any day that would do

    Moved
      Ardmore scanning (was Mon 2027-10-04, now Thu 2027-10-07)

    3 of 4 jobs booked, with 4 crossings and 0 nights on the island.

    """

  expect_replan(in_october(lines), printed, CommandResult { exit_code: 1, stdout })
}

test "both halves of a pair have moved if its farm can no longer take the reading" with scenarios {
  lines = """
    nights 0
    job Kilbride TB test, 3h, 2027-10-04
      then reading, 2h, 68 to 76 hours later
      not-on 2027-10-07
    """

  printed = """
    Day trip
      Mon 2027-10-04  07:00-09:00  Ferry out
      Mon 2027-10-04  09:00-12:00  Kilbride TB test (reading on Thu 2027-10-07)
      Mon 2027-10-04  16:00-18:00  Ferry back

    Day trip
      Thu 2027-10-07  07:00-09:00  Ferry out
      Thu 2027-10-07  09:00-11:00  Kilbride TB test: reading (follows Mon 2027-10-04)
      Thu 2027-10-07  16:00-18:00  Ferry back

    1 of 1 job booked, with 4 crossings and 0 nights on the island.

    """

  stdout = """
    Not placed
      Kilbride TB test: its farm can't take it on any day that would do

    Moved
      Kilbride TB test (was Mon 2027-10-04, now not placed)
      Kilbride TB test: reading (was Thu 2027-10-07, now not placed)

    0 of 1 job booked, with 0 crossings and 0 nights on the island.

    """

  expect_replan(in_october(lines), printed, CommandResult { exit_code: 1, stdout })
}

test "an owed follow-up that has moved is spelled as the file now does" with scenarios {
  lines = """
    nights 0
    start 2027-10-05
    no-ferry 2027-10-25
    job Balnahard Vaccine, 90m, 2027-10-04
      done 2027-10-04
      then Booster, 1h, 21 to 24 days later
    """

  printed = """
    Day trip
      Mon 2027-10-25  07:00-09:00  Ferry out
      Mon 2027-10-25  09:00-10:00  Balnahard vaccine: booster (follows Mon 2027-10-04)
      Mon 2027-10-25  16:00-18:00  Ferry back

    1 of 1 job booked, with 2 crossings and 0 nights on the island.

    """

  stdout = """
    Day trip
      Thu 2027-10-28  07:00-09:00  Ferry out
      Thu 2027-10-28  09:00-10:00  Balnahard Vaccine: Booster (follows Mon 2027-10-04)
      Thu 2027-10-28  16:00-18:00  Ferry back

    Moved
      Balnahard Vaccine: Booster (was Mon 2027-10-25, now Thu 2027-10-28)

    1 of 1 job booked, with 2 crossings and 0 nights on the island.

    """

  expect_replan(in_october(lines), printed.replace("\n", "\r\n"), CommandResult { stdout })
}

test "a job that's named like half of a pair moves under its whole name" with scenarios {
  lines = """
    nights 0
    job Glebe (sale on Thu 2027-10-21), 2h, 2027-10-11 to 2027-10-14
      # then check, 1h, 3 days later
      not-on 2027-10-11
    """

  printed = """
    Day trip
      Mon 2027-10-11  07:00-09:00  Ferry out
      Mon 2027-10-11  09:00-11:00  Glebe (sale on Thu 2027-10-21)
      Mon 2027-10-11  16:00-18:00  Ferry back

    1 of 1 job booked, with 2 crossings and 0 nights on the island.

    """

  stdout = """
    Day trip
      Thu 2027-10-14  07:00-09:00  Ferry out
      Thu 2027-10-14  09:00-11:00  Glebe (sale on Thu 2027-10-21)
      Thu 2027-10-14  16:00-18:00  Ferry back

    Moved
      Glebe (sale on Thu 2027-10-21) (was Mon 2027-10-11, now Thu 2027-10-14)

    1 of 1 job booked, with 2 crossings and 0 nights on the island.

    """

  expect_replan(in_october(lines), printed, CommandResult { stdout })
}

// Old plans that are refused

test "an old plan with no totals is refused" with scenarios {
  lines = """
    nights 0
    job Ardmore scanning, 4h, 2027-10-18 to 2027-10-29
    job North Croft dehorning, 2h, 2027-10-28 to 2027-10-29
    """

  printed = """
    Day trip
      Mon 2027-10-18  07:15-09:30  Ferry out
      Mon 2027-10-18  09:30-13:30  Ardmore scanning
      Mon 2027-10-18  16:45-19:00  Ferry back

    """

  stderr = "vetcross: can't keep \"old.txt\": the plan is cut short\n"
  expect_replan(until_january(lines), printed, CommandResult { exit_code: 2, stderr })
}

test "an old plan that has lost a visit's line is refused" with scenarios {
  lines = """
    nights 0
    job Balnahard vaccine, 90m, 2027-10-04
      then booster, 1h, 21 days later
    job North Croft dehorning, 2h, 2027-10-25
    """

  printed = """
    Day trip
      Mon 2027-10-04  07:00-09:00  Ferry out
      Mon 2027-10-04  09:00-10:30  Balnahard vaccine (booster on Mon 2027-10-25)
      Mon 2027-10-04  16:00-18:00  Ferry back

    Day trip
      Mon 2027-10-25  07:00-09:00  Ferry out
      Mon 2027-10-25  09:00-10:00  Balnahard vaccine: booster (follows Mon 2027-10-04)
      Mon 2027-10-25  10:00-12:00  North Croft dehorning
      Mon 2027-10-25  16:00-18:00  Ferry back

    2 of 2 jobs booked, with 4 crossings and 0 nights on the island.

    """

  (lost, mistake) = each(
    ("North Croft", "line 11: expected a plan's trip, or totals that go with the lines above"),
    ("follows", "line 3: the other half of this pair is missing"),
  )

  left = printed.lines().filter(line => not line.contains(lost)).join("\n")
  stderr = "vetcross: can't keep \"old.txt\": {mistake}\n"
  expect_replan(in_october(lines), left, CommandResult { exit_code: 2, stderr })
}
