// These tests run the real main, and the real Python, on a simulated machine.
import server/scenarios { CommandResult, run_command, write_file }
import ./samples { autumn_lines }

// Runs a command on a machine where the file named "in" holds this text.
fn expect_run(arguments: Str, file: Str, expected: CommandResult) {
  scenarios.run(main, autostart: false, () => {
    write_file("in", file)
    expect run_command(arguments) == expected
  })
}

fn expect_replan(file: Str, printed: [u8], expected: CommandResult) {
  scenarios.run(main, autostart: false, () => {
    write_file("in", file)
    write_file("old.txt", printed)
    expect run_command("plan in --keep old.txt") == expected
  })
}

fn expect_both_refuse(file: Str, mistake: Str) {
  command = each("plan", "sailings")
  expect_run("{command} in", file, CommandResult { exit_code: 2, stderr: "vetcross: {mistake}\n" })
}

fn expect_same_sailings_with(lines: Str) {
  scenarios.run(main, autostart: false, () => {
    write_file("before", autumn_lines)
    write_file("after", in_two_seasons(lines))
    expect run_command("sailings after") == run_command("sailings before")
  })
}

// A whole file, for a vet who works from 08:00 to 18:00 on weekdays.
fn with_work(timetable: Str, lines: Str) -> Text {
  "{timetable}\nwork mon tue wed thu fri, 08:00 to 18:00\n{lines}"
}

// She may stay one night. These lines start at line 10.
fn in_two_seasons(lines: Str) -> Text { with_work(autumn_lines, "nights 1\n{lines}") }

// These lines start at line 5.
fn in_october(lines: Str) -> Text {
  timetable = """
    season autumn, 2027-10-01 to 2027-10-31
      out mon thu, 07:00 to 09:00
      back mon thu, 16:00 to 18:00
    """

  with_work(timetable, lines)
}

const usual_boats: List<Text> = ["out mon thu, 07:15 to 09:30", "back mon thu, 16:45 to 19:00"]

// With the usual boats, these lines start at line 5.
fn until_january(lines: Str, boats: [Text] = usual_boats) -> Text {
  with_work("season autumn, 2027-10-01 to 2028-01-31\n  {boats.join("\n  ")}", lines)
}

// Winter's lines come first, though summer is the earlier. That ends on October 24.
fn winter_above_summer(winter_starts: Str) -> Text {
  """
    season winter, {winter_starts} to 2027-10-31
      out tue fri, 09:00 to 11:15
      back tue fri, 14:30 to 16:45
    season summer, 2027-10-18 to 2027-10-24
      out mon sun, 07:15 to 09:30
      back mon sun, 16:45 to 19:00
    """
}

const example: [u8] = embed "../examples/autumn.txt"
const replan_example: [u8] = embed "../examples/replan.txt"

test "the sailings are listed in order" with scenarios {
  stdout = """
    Mon 2027-10-11  07:00-09:00  Ferry out
    Mon 2027-10-11  16:00-18:00  Ferry back
    Tue 2027-10-26  10:00-12:00  Ferry out
    Wed 2027-10-27  13:00-15:00  Ferry back

    """

  file = "{autumn_lines}\nno-ferry 2027-10-12 to 2027-10-25\nno-ferry 2027-11-01 to 2027-11-30"
  expect_run("sailings in", file, CommandResult { stdout })
}

test "a mistake in the file is reported" with scenarios {
  stderr = "vetcross: line 8: the weekdays are missing\n"
  file = "{autumn_lines}\nout , 07:00 to 09:00"
  expect_run("sailings in", file, CommandResult { exit_code: 2, stderr })
}

test "a missing file is reported" with scenarios {
  stderr = "vetcross: \"other\": no such file or folder\n"
  expect_run("sailings other", "", CommandResult { exit_code: 2, stderr })
}

test "the itineraries are printed, and then the jobs that weren't placed" with scenarios {
  jobs = """
    job Kilbride test, 3h, 2027-10-11 to 2027-10-24
      then reading, 2h, 3 days later
    job Hill Farm test, 1h, 2027-10-25
      then reading, 1h, 3 days later
    job Croft dehorning, 1h30m, 2027-10-19 to 2027-10-22
    job Ardmore scanning, 4h, 2027-10-27
    """

  stdout = """
    Day trip
      Mon 2027-10-18  07:00-09:00  Ferry out
      Mon 2027-10-18  09:00-12:00  Kilbride test (reading on Thu 2027-10-21)
      Mon 2027-10-18  16:00-18:00  Ferry back

    Day trip
      Thu 2027-10-21  07:00-09:00  Ferry out
      Thu 2027-10-21  09:00-11:00  Kilbride test: reading (follows Mon 2027-10-18)
      Thu 2027-10-21  11:00-12:30  Croft dehorning
      Thu 2027-10-21  16:00-18:00  Ferry back

    Stay of 1 night
      Tue 2027-10-26  10:00-12:00  Ferry out
      Wed 2027-10-27  08:00-12:00  Ardmore scanning
      Wed 2027-10-27  13:00-15:00  Ferry back

    Not placed
      Hill Farm test: no possible stay fits its follow-up at the required gap

    3 of 4 jobs booked, with 6 crossings and 1 night on the island.

    """

  expect_run("plan in", in_two_seasons(jobs), CommandResult { exit_code: 1, stdout })
}

test "the exit code is 0 if no job is left over" with scenarios {
  stdout = "0 of 0 jobs booked, with 0 crossings and 0 nights on the island.\n"
  expect_run("plan in", in_two_seasons(""), CommandResult { stdout })
}

test "the README's example takes four crossings" with scenarios {
  scenarios.run(main, autostart: false, () => {
    write_file("in", example)
    summary = run_command("plan in").stdout.lines().last()
    expect summary == "4 of 5 jobs booked, with 4 crossings and 3 nights on the island."
  })
}

test "both commands refuse a no-ferry day in the wrong year" with scenarios {
  file = in_two_seasons("no-ferry 2026-10-18\njob Ardmore, 1h, 2027-10-18 to 2027-10-21")
  mistake = "this line has no day inside the timetable's seasons, "
    + "which run from 2027-10-11 to 2027-11-07"

  expect_both_refuse(file, "line 10: {mistake}")
}

test "a reading waits until it's due" with scenarios {
  boats: List<Text> = ["out mon, 11:45 to 14:00", "back thu, 16:45 to 19:00"]
  lines = """
    nights 3
    away 2027-01-01 to 2027-10-01
    job Kilbride TB test, 3h, 2027-10-18
      then reading, 2h, 68 to 76 hours later
    """

  stdout = """
    Stay of 3 nights
      Mon 2027-10-18  11:45-14:00  Ferry out
      Mon 2027-10-18  14:00-17:00  Kilbride TB test (reading on Thu 2027-10-21)
      Thu 2027-10-21  10:00-12:00  Kilbride TB test: reading (follows Mon 2027-10-18)
      Thu 2027-10-21  16:45-19:00  Ferry back

    1 of 1 job booked, with 2 crossings and 3 nights on the island.

    """

  expect_run("plan in", until_january(lines, boats), CommandResult { stdout })
}

test "a test waits for the boat that its reading needs, and so takes a later boat back"
    with scenarios {
  boats: List<Text> = [
    "out mon, 06:00 to 08:15",
    "out thu, 11:15 to 13:30",
    "back mon thu, 10:30 to 12:45",
    "back mon thu, 16:45 to 19:00",
  ]
  lines = """
    nights 0
    job Kilbride TB test, 2h, 2027-10-18
      then reading, 1h, 72 hours later
    """

  stdout = """
    Day trip
      Mon 2027-10-18  06:00-08:15  Ferry out
      Mon 2027-10-18  13:30-15:30  Kilbride TB test (reading on Thu 2027-10-21)
      Mon 2027-10-18  16:45-19:00  Ferry back

    Day trip
      Thu 2027-10-21  11:15-13:30  Ferry out
      Thu 2027-10-21  13:30-14:30  Kilbride TB test: reading (follows Mon 2027-10-18)
      Thu 2027-10-21  16:45-19:00  Ferry back

    1 of 1 job booked, with 4 crossings and 0 nights on the island.

    """

  expect_run("plan in", until_january(lines, boats), CommandResult { stdout })
}

test "a day's visits change places to keep a reading in time" with scenarios {
  boats: List<Text> = ["out mon, 11:45 to 14:00", "back thu, 14:00 to 16:15"]
  lines = """
    nights 3
    job Kilbride TB test, 3h, 2027-10-18
      then reading, 2h, 68 to 76 hours later
    job Ardmore, top field, 4h, 2027-10-21
    """

  stdout = """
    Stay of 3 nights
      Mon 2027-10-18  11:45-14:00  Ferry out
      Mon 2027-10-18  14:00-17:00  Kilbride TB test (reading on Thu 2027-10-21)
      Thu 2027-10-21  08:00-12:00  Ardmore, top field
      Thu 2027-10-21  12:00-14:00  Kilbride TB test: reading (follows Mon 2027-10-18)
      Thu 2027-10-21  14:00-16:15  Ferry back

    2 of 2 jobs booked, with 2 crossings and 3 nights on the island.

    """

  expect_run("plan in", until_january(lines, boats), CommandResult { stdout })
}

test "a pair that can't keep its hours even alone is listed" with scenarios {
  boats: List<Text> = ["out mon, 11:45 to 14:00", "back thu, 11:59 to 14:15"]
  lines = """
    nights 3
    job Kilbride TB test, 3h, 2027-10-18
      then reading, 2h, 68 to 76 hours later
    job Croft, 12, 1h, 2027-10-19
    """

  stdout = """
    Stay of 3 nights
      Mon 2027-10-18  11:45-14:00  Ferry out
      Tue 2027-10-19  08:00-09:00  Croft, 12
      Thu 2027-10-21  11:59-14:15  Ferry back

    Not placed
      Kilbride TB test: no possible stay fits its follow-up at the required gap

    1 of 2 jobs booked, with 2 crossings and 3 nights on the island.

    """

  expect_run("plan in", until_january(lines, boats), CommandResult { exit_code: 1, stdout })
}

test "keeping the hours costs a night" with scenarios {
  boats: List<Text> = ["out mon, 11:45 to 14:00", "back thu fri, 11:59 to 14:15"]
  lines = """
    nights 4
    job Kilbride TB test, 3h, 2027-10-18
      then reading, 2h, 68 to 76 hours later
    """

  stdout = """
    Stay of 4 nights
      Mon 2027-10-18  11:45-14:00  Ferry out
      Mon 2027-10-18  14:00-17:00  Kilbride TB test (reading on Thu 2027-10-21)
      Thu 2027-10-21  10:00-12:00  Kilbride TB test: reading (follows Mon 2027-10-18)
      Fri 2027-10-22  11:59-14:15  Ferry back

    1 of 1 job booked, with 2 crossings and 4 nights on the island.

    """

  expect_run("plan in", until_january(lines, boats), CommandResult { stdout })
}

test "a gap of less than 24 hours is refused" with scenarios {
  stderr = "vetcross: line 11: a follow-up has to be at least 24 hours later\n"
  file =
    in_two_seasons("job Kilbride TB test, 3h, 2027-10-18\nthen reading, 2h, 23 to 76 hours later")
  expect_run("plan in", file, CommandResult { exit_code: 2, stderr })
}

test "an owed reading is booked alone, and a job that's done is left out" with scenarios {
  lines = """
    nights 3
    start 2027-10-19
    job Kilbride TB test, 3h, 2027-10-01 to 2027-10-15
      done 2027-10-18, 14:00
      then reading, 2h, 68 to 76 hours later
    job Ardmore scanning, 4h, 2027-10-01 to 2027-10-31
      done 2027-10-18
    """

  stdout = """
    Day trip
      Thu 2027-10-21  07:15-09:30  Ferry out
      Thu 2027-10-21  10:00-12:00  Kilbride TB test: reading (follows Mon 2027-10-18)
      Thu 2027-10-21  16:45-19:00  Ferry back

    1 of 1 job booked, with 2 crossings and 0 nights on the island.

    """

  expect_run("plan in", until_january(lines), CommandResult { stdout })
}

test "an owed booster comes before two other jobs" with scenarios {
  boats: List<Text> = ["out thu, 07:15 to 09:30", "back thu, 16:45 to 19:00"]
  lines = """
    nights 0
    start 2027-10-19
    job Ardmore scanning, 210m, 2027-10-21 to 2027-10-22
    job North Croft dehorning, 210m, 2027-10-21 to 2027-10-22
    job Balnahard vaccine, 4h, 2027-09-25 to 2027-10-10
      done 2027-09-30
      then booster, 4h, 21 to 27 days later
    """

  stdout = """
    Day trip
      Thu 2027-10-21  07:15-09:30  Ferry out
      Thu 2027-10-21  09:30-13:30  Balnahard vaccine: booster (follows Thu 2027-09-30)
      Thu 2027-10-21  16:45-19:00  Ferry back

    Not placed
      Ardmore scanning: no room was found for it beside the jobs that are booked
      North Croft dehorning: no room was found for it beside the jobs that are booked

    1 of 3 jobs booked, with 2 crossings and 0 nights on the island.

    """

  expect_run("plan in", until_january(lines, boats), CommandResult { exit_code: 1, stdout })
}

test "what was due before the start is listed, to the minute" with scenarios {
  lines = """
    nights 3
    start 2027-10-21
    job Kilbride TB test, 3h, 2027-10-01 to 2027-10-22
      done 2027-10-17, 19:59
      then reading, 2h, 68 to 76 hours later
    job Hill Farm TB test, 3h, 2027-10-01 to 2027-10-22
      done 2027-10-17, 20:00
      then reading, 2h, 68 to 76 hours later
    job Ardmore scanning, 4h, 2027-10-01 to 2027-10-20
    job North Croft dehorning, 2h, 2027-10-01 to 2027-10-21
    """

  stdout = """
    Day trip
      Thu 2027-10-21  07:15-09:30  Ferry out
      Thu 2027-10-21  09:30-11:30  North Croft dehorning
      Thu 2027-10-21  16:45-19:00  Ferry back

    Not placed
      Kilbride TB test: it was due before the plan starts
      Hill Farm TB test: no possible stay fits its follow-up at the required gap
      Ardmore scanning: it was due before the plan starts

    1 of 4 jobs booked, with 2 crossings and 0 nights on the island.

    """

  expect_run("plan in", until_january(lines), CommandResult { exit_code: 1, stdout })
}

test "a done test needs its time if its gap is in hours" with scenarios {
  lines = """
    nights 3
    start 2027-10-19
    job Kilbride TB test, 3h, 2027-10-01 to 2027-10-22
      done 2027-10-18
      then reading, 2h, 68 to 76 hours later
    """

  stderr = "vetcross: line 8: this visit's follow-up has a gap in hours, "
    + "so write \"done DATE, HH:MM\"\n"
  expect_run("plan in", until_january(lines), CommandResult { exit_code: 2, stderr })
}

test "a missed visit has moved, and the old plan's own moves are ignored" with scenarios {
  file = """
    season autumn, 2027-10-01 to 2028-01-31
      out mon thu, 07:15 to 09:30
      back mon thu, 16:45 to 19:00
    no-ferry 2027-10-21 to 2027-10-21
    work mon tue wed thu fri, 08:00 to 18:00
    nights 0
    start 2027-10-26
    job Kilbride TB test, 3h, 2027-10-18 to 2027-10-25
      done 2027-10-25, 09:30
      then reading, 2h, 68 to 76 hours later
    job Ardmore scanning, 2h, 2027-10-18 to 2027-11-01
    job Glebe scanning, 315m, 2027-10-28 to 2027-10-28
    """

  printed = """
    Day trip
      Mon 2027-10-18  07:15-09:30  Ferry out
      Mon 2027-10-18  09:30-11:30  Ardmore scanning
      Mon 2027-10-18  16:45-19:00  Ferry back

    Day trip
      Mon 2027-10-25  07:15-09:30  Ferry out
      Mon 2027-10-25  09:30-12:30  Kilbride TB test (reading on Thu 2027-10-28)
      Mon 2027-10-25  16:45-19:00  Ferry back

    Day trip
      Thu 2027-10-28  07:15-09:30  Ferry out
      Thu 2027-10-28  09:30-11:30  Kilbride TB test: reading (follows Mon 2027-10-25)
      Thu 2027-10-28  16:45-19:00  Ferry back

    Not placed
      North Croft dehorning: no possible stay has enough working time in its window

    Moved
      Kilbride TB test (was Mon 2027-10-18, now Mon 2027-10-25)
      North Croft dehorning (was Thu 2027-10-21, now not placed)
      Kilbride TB test: reading (was Thu 2027-10-21, now Thu 2027-10-28)

    2 of 3 jobs booked, with 6 crossings and 0 nights on the island.

    """

  stdout = """
    Day trip
      Thu 2027-10-28  07:15-09:30  Ferry out
      Thu 2027-10-28  09:30-11:30  Kilbride TB test: reading (follows Mon 2027-10-25)
      Thu 2027-10-28  11:30-16:45  Glebe scanning
      Thu 2027-10-28  16:45-19:00  Ferry back

    Day trip
      Mon 2027-11-01  07:15-09:30  Ferry out
      Mon 2027-11-01  09:30-11:30  Ardmore scanning
      Mon 2027-11-01  16:45-19:00  Ferry back

    Moved
      Ardmore scanning (was Mon 2027-10-18, now Mon 2027-11-01)

    3 of 3 jobs booked, with 4 crossings and 0 nights on the island.

    """

  expect_replan(file, printed, CommandResult { stdout })
}

test "an old plan with no totals is refused" with scenarios {
  lines = """
    nights 0
    job Ardmore scanning, 4h, 2027-10-18 to 2027-10-29
    job North Croft dehorning, 2h, 2027-10-28 to 2027-10-29
    """

  printed = """
    Day trip
      Mon 2027-10-18  07:15-09:30  Ferry out
      Mon 2027-10-18  09:30-13:30  Ardmore scanning
      Mon 2027-10-18  16:45-19:00  Ferry back

    """

  stderr = "vetcross: can't keep \"old.txt\": the plan is cut short\n"
  expect_replan(until_january(lines), printed, CommandResult { exit_code: 2, stderr })
}

test "an old plan that's missing, empty, not text or not a plan is refused by name" with scenarios {
  scenarios.run(main, autostart: false, () => {
    write_file("in", in_two_seasons(""))
    write_file("empty", "")
    write_file("binary", [u8(0xff), 0xfe])
    for name in ["missing", "empty", "binary", "in"] {
      ran = run_command("plan in --keep {name}")
      expect ran.exit_code == 2 and ran.stdout == "" and ran.stderr.contains("\"{name}\": ")
    }
  })
}

test "a date is kept, though that costs another trip" with scenarios {
  lines = """
    nights 0
    job Ardmore scanning, 4h, 2027-10-18 to 2027-10-29
    job North Croft dehorning, 2h, 2027-10-28 to 2027-10-29
    """

  printed = """
    Day trip
      Mon 2027-10-18  07:15-09:30  Ferry out
      Mon 2027-10-18  09:30-13:30  Ardmore scanning
      Mon 2027-10-18  16:45-19:00  Ferry back

    1 of 1 job booked, with 2 crossings and 0 nights on the island.

    """

  stdout = """
    Day trip
      Mon 2027-10-18  07:15-09:30  Ferry out
      Mon 2027-10-18  09:30-13:30  Ardmore scanning
      Mon 2027-10-18  16:45-19:00  Ferry back

    Day trip
      Thu 2027-10-28  07:15-09:30  Ferry out
      Thu 2027-10-28  09:30-11:30  North Croft dehorning
      Thu 2027-10-28  16:45-19:00  Ferry back

    2 of 2 jobs booked, with 4 crossings and 0 nights on the island.

    """

  expect_replan(until_january(lines), printed, CommandResult { stdout })
}

test "a canceled boat moves just its own visits, which are listed in their old order"
    with scenarios {
  file = """
    season autumn, 2027-10-01 to 2028-01-31
      out mon thu, 07:15 to 09:30
      back mon thu, 16:45 to 19:00
    no-ferry 2027-10-21 to 2027-10-21
    work mon tue wed thu fri, 08:00 to 18:00
    nights 0
    job North Croft dehorning, 2h, 2027-10-21 to 2027-10-22
    job Kilbride TB test, 3h, 2027-10-18 to 2027-10-25
      then reading, 2h, 68 to 76 hours later
    job Ardmore scanning, 2h, 2027-10-18 to 2027-10-29
    """

  printed = """
    Day trip
      Mon 2027-10-18  07:15-09:30  Ferry out
      Mon 2027-10-18  09:30-12:30  Kilbride TB test (reading on Thu 2027-10-21)
      Mon 2027-10-18  12:30-14:30  Ardmore scanning
      Mon 2027-10-18  14:30-15:30  Glebe health plan
      Mon 2027-10-18  16:45-19:00  Ferry back

    Day trip
      Thu 2027-10-21  07:15-09:30  Ferry out
      Thu 2027-10-21  09:30-11:30  North Croft dehorning
      Thu 2027-10-21  11:30-13:30  Kilbride TB test: reading (follows Mon 2027-10-18)
      Thu 2027-10-21  16:45-19:00  Ferry back

    4 of 4 jobs booked, with 4 crossings and 0 nights on the island.

    """

  stdout = """
    Day trip
      Mon 2027-10-18  07:15-09:30  Ferry out
      Mon 2027-10-18  09:30-11:30  Ardmore scanning
      Mon 2027-10-18  16:45-19:00  Ferry back

    Day trip
      Mon 2027-10-25  07:15-09:30  Ferry out
      Mon 2027-10-25  09:30-12:30  Kilbride TB test (reading on Thu 2027-10-28)
      Mon 2027-10-25  16:45-19:00  Ferry back

    Day trip
      Thu 2027-10-28  07:15-09:30  Ferry out
      Thu 2027-10-28  09:30-11:30  Kilbride TB test: reading (follows Mon 2027-10-25)
      Thu 2027-10-28  16:45-19:00  Ferry back

    Not placed
      North Croft dehorning: no possible stay has enough working time in its window

    Moved
      Kilbride TB test (was Mon 2027-10-18, now Mon 2027-10-25)
      North Croft dehorning (was Thu 2027-10-21, now not placed)
      Kilbride TB test: reading (was Thu 2027-10-21, now Thu 2027-10-28)

    2 of 3 jobs booked, with 6 crossings and 0 nights on the island.

    """

  expect_replan(file, printed, CommandResult { exit_code: 1, stdout })
}

test "the README's replan moves two visits, and then no more" with scenarios {
  moved = """
    Moved
      Balnahard calf vaccine: booster (was Fri 2027-11-12, now Tue 2027-11-16)
      North Croft dehorning (was Fri 2027-11-12, now Tue 2027-11-16)


    """

  scenarios.run(main, autostart: false, () => {
    write_file("in", example)
    write_file("old", run_command("plan in").stdout)
    write_file("in", replan_example)
    second = run_command("plan in --keep old").stdout
    expect second.contains(moved)

    write_file("old", second)
    expect run_command("plan in --keep old").stdout == second.replace(moved, "")
  })
}

test "the sailings are the same with start and done lines" with scenarios {
  expect_same_sailings_with("start 2027-10-26\njob A, 1h, 2027-10-11\ndone 2027-10-11")
}

test "a not-on line isn't given to the job above one that's commented out" with scenarios {
  lines = """
    nights 0
    job Ardmore scanning, 180m, 2027-10-04 to 2027-10-07
    # job North Croft dehorning, 2h, 2027-10-04 to 2027-10-07
      not-on 2027-10-04
    """

  stderr = "vetcross: line 8: this not-on line is below a job that's commented out\n"
  expect_run("plan in", in_october(lines), CommandResult { exit_code: 2, stderr })
}

test "a not-on line in the wrong year is refused" with scenarios {
  lines = """
    nights 0
    job Ardmore scanning, 180m, 2027-10-04 to 2027-10-07
      not-on 2027-10-04
      not-on 2026-10-07
    """

  stderr = "vetcross: line 8: this line has no day inside the timetable's seasons, "
    + "which run from 2027-10-01 to 2027-10-31\n"
  expect_run("sailings in", in_october(lines), CommandResult { exit_code: 2, stderr })
}

test "the sailings are the same with not-on lines" with scenarios {
  expect_same_sailings_with("job A, 1h, 2027-10-11\nnot-on 2027-10-11 to 2027-11-07")
}

test "a job keeps off its not-on days, while she sees another farm" with scenarios {
  lines = """
    nights 0
    job Ardmore scanning, 180m, 2027-10-04 to 2027-10-18
      not-on 2027-10-04 to 2027-10-07
      not-on 2027-10-14 to 2027-10-20
    job North Croft dehorning, 120m, 2027-10-07 to 2027-10-07
    """

  stdout = """
    Day trip
      Thu 2027-10-07  07:00-09:00  Ferry out
      Thu 2027-10-07  09:00-11:00  North Croft dehorning
      Thu 2027-10-07  16:00-18:00  Ferry back

    Day trip
      Mon 2027-10-11  07:00-09:00  Ferry out
      Mon 2027-10-11  09:00-12:00  Ardmore scanning
      Mon 2027-10-11  16:00-18:00  Ferry back

    2 of 2 jobs booked, with 4 crossings and 0 nights on the island.

    """

  expect_run("plan in", in_october(lines), CommandResult { stdout })
}

test "a follow-up keeps off its job's not-on days too" with scenarios {
  lines = """
    nights 0
    job Balnahard vaccine, 90m, 2027-10-04 to 2027-10-04
      then booster, 60m, 21 to 24 days later
      not-on 2027-10-25
    """

  stdout = """
    Day trip
      Mon 2027-10-04  07:00-09:00  Ferry out
      Mon 2027-10-04  09:00-10:30  Balnahard vaccine (booster on Thu 2027-10-28)
      Mon 2027-10-04  16:00-18:00  Ferry back

    Day trip
      Thu 2027-10-28  07:00-09:00  Ferry out
      Thu 2027-10-28  09:00-10:00  Balnahard vaccine: booster (follows Mon 2027-10-04)
      Thu 2027-10-28  16:00-18:00  Ferry back

    1 of 1 job booked, with 4 crossings and 0 nights on the island.

    """

  expect_run("plan in", in_october(lines), CommandResult { stdout })
}

test "a stay may span a farm's not-on days" with scenarios {
  lines = """
    nights 3
    job Ardmore scanning, 180m, 2027-10-04 to 2027-10-07
      not-on 2027-10-04 to 2027-10-05
      not-on 2027-10-07
    job North Croft dehorning, 120m, 2027-10-05 to 2027-10-05
    """

  stdout = """
    Stay of 3 nights
      Mon 2027-10-04  07:00-09:00  Ferry out
      Tue 2027-10-05  08:00-10:00  North Croft dehorning
      Wed 2027-10-06  08:00-11:00  Ardmore scanning
      Thu 2027-10-07  16:00-18:00  Ferry back

    2 of 2 jobs booked, with 2 crossings and 3 nights on the island.

    """

  expect_run("plan in", in_october(lines), CommandResult { stdout })
}

test "the farm is only the reason for a job that could otherwise be booked" with scenarios {
  lines = """
    nights 0
    job Ardmore scanning, 180m, 2027-10-04 to 2027-10-08
      not-on 2027-10-04
      not-on 2027-10-07
    job Hill Farm health plan, 90m, 2027-10-05 to 2027-10-06
      not-on 2027-10-05 to 2027-10-06
    job North Croft dehorning, 120m, 2027-10-04 to 2027-10-04
    """

  stdout = """
    Day trip
      Mon 2027-10-04  07:00-09:00  Ferry out
      Mon 2027-10-04  09:00-11:00  North Croft dehorning
      Mon 2027-10-04  16:00-18:00  Ferry back

    Not placed
      Ardmore scanning: its farm can't take it on any day that would do
      Hill Farm health plan: no possible stay has enough working time in its window

    1 of 3 jobs booked, with 2 crossings and 0 nights on the island.

    """

  expect_run("plan in", in_october(lines), CommandResult { exit_code: 1, stdout })
}

test "a visit that has to leave a not-on day has moved, and an old plan may blame a farm"
    with scenarios {
  lines = """
    nights 0
    job Ardmore scanning, 180m, 2027-10-04 to 2027-10-07
      not-on 2027-10-04
    job North Croft dehorning, 120m, 2027-10-04 to 2027-10-07
    job Kilbride health plan, 90m, 2027-10-04 to 2027-10-04
    job Hill Farm castration, 60m, 2027-10-11 to 2027-10-11
      not-on 2027-10-11
    """

  printed = """
    Day trip
      Mon 2027-10-04  07:00-09:00  Ferry out
      Mon 2027-10-04  09:00-12:00  Ardmore scanning
      Mon 2027-10-04  12:00-14:00  North Croft dehorning
      Mon 2027-10-04  14:00-15:30  Kilbride health plan
      Mon 2027-10-04  16:00-18:00  Ferry back

    Not placed
      Hill Farm castration: its farm can't take it on any day that would do

    3 of 4 jobs booked, with 2 crossings and 0 nights on the island.

    """

  stdout = """
    Day trip
      Mon 2027-10-04  07:00-09:00  Ferry out
      Mon 2027-10-04  09:00-11:00  North Croft dehorning
      Mon 2027-10-04  11:00-12:30  Kilbride health plan
      Mon 2027-10-04  16:00-18:00  Ferry back

    Day trip
      Thu 2027-10-07  07:00-09:00  Ferry out
      Thu 2027-10-07  09:00-12:00  Ardmore scanning
      Thu 2027-10-07  16:00-18:00  Ferry back

    Not placed
      Hill Farm castration: its farm can't take it on any day that would do

    Moved
      Ardmore scanning (was Mon 2027-10-04, now Thu 2027-10-07)

    3 of 4 jobs booked, with 4 crossings and 0 nights on the island.

    """

  expect_replan(in_october(lines), printed, CommandResult { exit_code: 1, stdout })
}

test "a done visit on a not-on day is still a fact" with scenarios {
  lines = """
    nights 0
    start 2027-10-05
    job Balnahard vaccine, 90m, 2027-10-04 to 2027-10-04
      done 2027-10-04
      then booster, 60m, 21 to 24 days later
      not-on 2027-10-04
      not-on 2027-10-25 to 2027-10-27
    """

  stdout = """
    Day trip
      Thu 2027-10-28  07:00-09:00  Ferry out
      Thu 2027-10-28  09:00-10:00  Balnahard vaccine: booster (follows Mon 2027-10-04)
      Thu 2027-10-28  16:00-18:00  Ferry back

    1 of 1 job booked, with 2 crossings and 0 nights on the island.

    """

  expect_run("plan in", in_october(lines), CommandResult { stdout })
}

test "a test isn't booked if its farm can't take the reading" with scenarios {
  lines = """
    nights 0
    job Kilbride TB test, 3h, 2027-10-04
      then reading, 2h, 68 to 76 hours later
      not-on 2027-10-07
    """

  stdout = """
    Not placed
      Kilbride TB test: its farm can't take it on any day that would do

    0 of 1 job booked, with 0 crossings and 0 nights on the island.

    """

  expect_run("plan in", in_october(lines), CommandResult { exit_code: 1, stdout })
}

test "a done line isn't given to the job above one that's commented out with a note"
    with scenarios {
  lines = """
    nights 0
    start 2027-10-10
    job Ardmore scanning, 1h, 2027-10-18
    # finished: Job North Croft dehorning, 1h, 2027-10-04
      done 2027-10-04
    """

  expect_both_refuse(
    in_october(lines),
    "line 9: this done line is below a job that's commented out",
  )
}

test "a no-break space doesn't hide a season that's commented out" with scenarios {
  file = """
    season autumn, 2027-10-01 to 2027-10-31
      out mon thu, 07:00 to 09:00
      back mon thu, 16:00 to 18:00
    #\u{a0}season winter, 2027-11-01 to 2028-03-23
      out tue fri, 09:00 to 11:15
      back tue fri, 14:30 to 16:45
    """

  expect_both_refuse(file, "line 5: this sailing is below a season that's commented out")
}

test "an old plan that has lost a visit's line is refused" with scenarios {
  lines = """
    nights 0
    job Balnahard vaccine, 90m, 2027-10-04
      then booster, 1h, 21 days later
    job North Croft dehorning, 2h, 2027-10-25
    """

  printed = """
    Day trip
      Mon 2027-10-04  07:00-09:00  Ferry out
      Mon 2027-10-04  09:00-10:30  Balnahard vaccine (booster on Mon 2027-10-25)
      Mon 2027-10-04  16:00-18:00  Ferry back

    Day trip
      Mon 2027-10-25  07:00-09:00  Ferry out
      Mon 2027-10-25  09:00-10:00  Balnahard vaccine: booster (follows Mon 2027-10-04)
      Mon 2027-10-25  10:00-12:00  North Croft dehorning
      Mon 2027-10-25  16:00-18:00  Ferry back

    2 of 2 jobs booked, with 4 crossings and 0 nights on the island.

    """

  (lost, mistake) = each(
    ("North Croft", "line 11: expected a plan's trip, or totals that go with the lines above"),
    ("follows", "line 3: the other half of this pair is missing"),
  )

  left = printed.lines().filter(line => not line.contains(lost)).join("\n")
  stderr = "vetcross: can't keep \"old.txt\": {mistake}\n"
  expect_replan(in_october(lines), left, CommandResult { exit_code: 2, stderr })
}

test "extra values on a line don't replace the real ones" with scenarios {
  (line, mistake) = each(
    (
      "then reading, 1h, 68 to 76 hours later, then booster, 1h, 21 to 28 days later",
      `the name has the duration "1h" in it, so write one duration, such as 2h30m`,
    ),
    (
      "season winter, 2027-01-01 to 2027-03-25, 2027-11-01 to 2027-12-31",
      `the name has "2027-01-01 to 2027-03-25" in it, so write the season's days as one DATE to DATE`,
    ),
  )

  file = in_october("nights 0\njob Glebe TB test, 2h, 2027-10-04\n  {line}")
  expect_both_refuse(file, "line 7: {mistake}")
}

test "2.30h isn't booked as 2h18m" with scenarios {
  file = in_october("nights 0\njob Ardmore scanning, 2.30h, 2027-10-18")
  mistake = `"2.30h" might mean hours and minutes, so write a duration such as 2h30m or 2.5h`
  expect_both_refuse(file, "line 6: {mistake}")
}

test "a reading can't be done before its test" with scenarios {
  lines = """
    nights 0
    start 2027-10-25
    job Kilbride TB test, 3h, 2027-10-18
      done 2027-10-18, 09:00
      then reading, 2h, 68 to 76 hours later
      done 2027-10-11
    """

  mistake = "this follow-up can't be done before its job's first visit, which was on 2027-10-18"
  expect_both_refuse(in_october(lines), "line 10: {mistake}")
}

test "a late reading, a name with commas, decimal hours and notes aren't slips" with scenarios {
  lines = """
    nights 0
    start 2027-10-15
    job Kilbride TB test, 3h, 2027-10-04
      done 2027-10-04, 09:00
      then reading, 2h, 68 to 76 hours later
      done 2027-10-14
    job Ardmore, top field, 12, 1.25h, 2027-10-18
    # a big job, so phone first
    # two jobs last year, 40 head
      then check, 1.5h, 3 days later
    """

  stdout = """
    Day trip
      Mon 2027-10-18  07:00-09:00  Ferry out
      Mon 2027-10-18  09:00-10:15  Ardmore, top field, 12 (check on Thu 2027-10-21)
      Mon 2027-10-18  16:00-18:00  Ferry back

    Day trip
      Thu 2027-10-21  07:00-09:00  Ferry out
      Thu 2027-10-21  09:00-10:30  Ardmore, top field, 12: check (follows Mon 2027-10-18)
      Thu 2027-10-21  16:00-18:00  Ferry back

    1 of 1 job booked, with 4 crossings and 0 nights on the island.

    """

  expect_run("plan in", in_october(lines), CommandResult { stdout })
}

test "the seasons may be in any order" with scenarios {
  stdout = """
    Mon 2027-10-18  07:15-09:30  Ferry out
    Mon 2027-10-18  16:45-19:00  Ferry back
    Sun 2027-10-24  07:15-09:30  Ferry out
    Sun 2027-10-24  16:45-19:00  Ferry back
    Tue 2027-10-26  09:00-11:15  Ferry out
    Tue 2027-10-26  14:30-16:45  Ferry back

    """

  file = "{winter_above_summer(winter_starts: "2027-10-25")}\nno-ferry 2027-10-29\n"
  expect_run("sailings in", file, CommandResult { stdout })
}

test "a day between two seasons is reported" with scenarios {
  stderr = "vetcross: Mon 2027-10-25 is in no season, between summer and winter\n"
  file = winter_above_summer(winter_starts: "2027-10-26")
  expect_run("sailings in", file, CommandResult { exit_code: 2, stderr })
}

test "a stay may span two seasons and a day with no ferry, to give a job a whole working day"
    with scenarios {
  file = """
    {winter_above_summer(winter_starts: "2027-10-25")}
    no-ferry 2027-10-25
    work mon tue wed thu fri, 08:00 to 18:00
    nights 2
    job Ardmore scanning, 10h, 2027-10-25
    job Kilbride scanning, 10h1m, 2027-11-01
    job North Croft dehorning, 2h, 2027-11-01 to 2027-11-30
    """

  stdout = """
    Stay of 2 nights
      Sun 2027-10-24  07:15-09:30  Ferry out
      Mon 2027-10-25  08:00-18:00  Ardmore scanning
      Tue 2027-10-26  14:30-16:45  Ferry back

    Not placed
      Kilbride scanning: it has a visit that's longer than a working day
      North Croft dehorning: its window is outside the timetable's seasons

    1 of 3 jobs booked, with 2 crossings and 2 nights on the island.

    """

  expect_run("plan in", file, CommandResult { exit_code: 1, stdout })
}

test "the first not-on line above its job's follow-up is the one that's reported" with scenarios {
  lines = """
    nights 0
    job Kilbride TB test, 3h, 2027-10-04 to 2027-10-18
      not-on 2027-10-04
      not-on 2027-10-11
      then reading, 2h, 68 to 76 hours later
    """

  rule = "a not-on line has to be directly below the last of its job's job, then and done lines"
  expect_both_refuse(in_october(lines), "line 7: {rule}, but it's above line 9")
}

test "a visit that's done on the start day is reported before a stray day below it" with scenarios {
  lines = """
    nights 0
    job Ardmore scanning, 3h, 2027-10-04 to 2027-10-18
      done 2027-10-11
    away 2026-10-20
    start 2027-10-11
    """

  mistake = "a done visit has to be before the start, which is 2027-10-11"
  expect_both_refuse(in_october(lines), "line 7: {mistake}")
}

test "both halves of a pair have moved if its farm can no longer take the reading" with scenarios {
  lines = """
    nights 0
    job Kilbride TB test, 3h, 2027-10-04
      then reading, 2h, 68 to 76 hours later
      not-on 2027-10-07
    """

  printed = """
    Day trip
      Mon 2027-10-04  07:00-09:00  Ferry out
      Mon 2027-10-04  09:00-12:00  Kilbride TB test (reading on Thu 2027-10-07)
      Mon 2027-10-04  16:00-18:00  Ferry back

    Day trip
      Thu 2027-10-07  07:00-09:00  Ferry out
      Thu 2027-10-07  09:00-11:00  Kilbride TB test: reading (follows Mon 2027-10-04)
      Thu 2027-10-07  16:00-18:00  Ferry back

    1 of 1 job booked, with 4 crossings and 0 nights on the island.

    """

  stdout = """
    Not placed
      Kilbride TB test: its farm can't take it on any day that would do

    Moved
      Kilbride TB test (was Mon 2027-10-04, now not placed)
      Kilbride TB test: reading (was Thu 2027-10-07, now not placed)

    0 of 1 job booked, with 0 crossings and 0 nights on the island.

    """

  expect_replan(in_october(lines), printed, CommandResult { exit_code: 1, stdout })
}

test "an owed follow-up that has moved is spelled as the file now does" with scenarios {
  lines = """
    nights 0
    start 2027-10-05
    no-ferry 2027-10-25
    job Balnahard Vaccine, 90m, 2027-10-04
      done 2027-10-04
      then Booster, 1h, 21 to 24 days later
    """

  printed = """
    Day trip
      Mon 2027-10-25  07:00-09:00  Ferry out
      Mon 2027-10-25  09:00-10:00  Balnahard vaccine: booster (follows Mon 2027-10-04)
      Mon 2027-10-25  16:00-18:00  Ferry back

    1 of 1 job booked, with 2 crossings and 0 nights on the island.

    """

  stdout = """
    Day trip
      Thu 2027-10-28  07:00-09:00  Ferry out
      Thu 2027-10-28  09:00-10:00  Balnahard Vaccine: Booster (follows Mon 2027-10-04)
      Thu 2027-10-28  16:00-18:00  Ferry back

    Moved
      Balnahard Vaccine: Booster (was Mon 2027-10-25, now Thu 2027-10-28)

    1 of 1 job booked, with 2 crossings and 0 nights on the island.

    """

  expect_replan(in_october(lines), printed.replace("\n", "\r\n"), CommandResult { stdout })
}

test "a job that's named like half of a pair moves under its whole name" with scenarios {
  lines = """
    nights 0
    job Glebe (sale on Thu 2027-10-21), 2h, 2027-10-11 to 2027-10-14
      # then check, 1h, 3 days later
      not-on 2027-10-11
    """

  printed = """
    Day trip
      Mon 2027-10-11  07:00-09:00  Ferry out
      Mon 2027-10-11  09:00-11:00  Glebe (sale on Thu 2027-10-21)
      Mon 2027-10-11  16:00-18:00  Ferry back

    1 of 1 job booked, with 2 crossings and 0 nights on the island.

    """

  stdout = """
    Day trip
      Thu 2027-10-14  07:00-09:00  Ferry out
      Thu 2027-10-14  09:00-11:00  Glebe (sale on Thu 2027-10-21)
      Thu 2027-10-14  16:00-18:00  Ferry back

    Moved
      Glebe (sale on Thu 2027-10-21) (was Mon 2027-10-11, now Thu 2027-10-14)

    1 of 1 job booked, with 2 crossings and 0 nights on the island.

    """

  expect_replan(in_october(lines), printed, CommandResult { stdout })
}
