// Mistakes in the vet's file, and lines that only look like them.
import server/scenarios { CommandResult }
import ../main { expect_both_refuse, expect_run }
import ../samples { autumn_lines }
import ./files { in_october, in_two_seasons, until_january, winter_above_summer }

// The timetable and days off

test "a mistake in the file is reported" with scenarios {
  stderr = "vetcross: line 8: the weekdays are missing\n"
  file = "{autumn_lines}\nout , 07:00 to 09:00"
  expect_run("sailings in", file, CommandResult { exit_code: 2, stderr })
}

test "a day between two seasons is reported" with scenarios {
  stderr = "vetcross: Mon 2027-10-25 is in no season, between summer and winter\n"
  file = winter_above_summer(winter_starts: "2027-10-26")
  expect_run("sailings in", file, CommandResult { exit_code: 2, stderr })
}

test "both commands refuse a no-ferry day in the wrong year" with scenarios {
  file = in_two_seasons("no-ferry 2026-10-18\njob Ardmore, 1h, 2027-10-18 to 2027-10-21")
  mistake = "this line has no day inside the timetable's seasons, "
    + "which run from 2027-10-11 to 2027-11-07"

  expect_both_refuse(file, "line 10: {mistake}")
}

test "a not-on line in the wrong year is refused" with scenarios {
  lines = """
    nights 0
    job Ardmore scanning, 180m, 2027-10-04 to 2027-10-07
      not-on 2027-10-04
      not-on 2026-10-07
    """

  stderr = "vetcross: line 8: this line has no day inside the timetable's seasons, "
    + "which run from 2027-10-01 to 2027-10-31\n"
  expect_run("sailings in", in_october(lines), CommandResult { exit_code: 2, stderr })
}

// Values on a line

test "a gap of less than 24 hours is refused" with scenarios {
  stderr = "vetcross: line 11: a follow-up has to be at least 24 hours later\n"
  file =
    in_two_seasons("job Kilbride TB test, 3h, 2027-10-18\nthen reading, 2h, 23 to 76 hours later")
  expect_run("plan in", file, CommandResult { exit_code: 2, stderr })
}

test "extra values on a line don't replace the real ones" with scenarios {
  (line, mistake) = each(
    (
      "then reading, 1h, 68 to 76 hours later, then booster, 1h, 21 to 28 days later",
      `the name has the duration "1h" in it, so write one duration, such as 2h30m`,
    ),
    (
      "season winter, 2027-01-01 to 2027-03-25, 2027-11-01 to 2027-12-31",
      `the name has "2027-01-01 to 2027-03-25" in it, so write the season's days as one DATE to DATE`,
    ),
  )

  file = in_october("nights 0\njob Glebe TB test, 2h, 2027-10-04\n  {line}")
  expect_both_refuse(file, "line 7: {mistake}")
}

test "2.30h isn't booked as 2h18m" with scenarios {
  file = in_october("nights 0\njob Ardmore scanning, 2.30h, 2027-10-18")
  mistake = `"2.30h" might mean hours and minutes, so write a duration such as 2h30m or 2.5h`
  expect_both_refuse(file, "line 6: {mistake}")
}

// Lines below one that's commented out

test "a no-break space doesn't hide a season that's commented out" with scenarios {
  file = """
    season autumn, 2027-10-01 to 2027-10-31
      out mon thu, 07:00 to 09:00
      back mon thu, 16:00 to 18:00
    #\u{a0}season winter, 2027-11-01 to 2028-03-23
      out tue fri, 09:00 to 11:15
      back tue fri, 14:30 to 16:45
    """

  expect_both_refuse(file, "line 5: this sailing is below a season that's commented out")
}

test "a done line isn't given to the job above one that's commented out with a note"
    with scenarios {
  lines = """
    nights 0
    start 2027-10-10
    job Ardmore scanning, 1h, 2027-10-18
    # finished: Job North Croft dehorning, 1h, 2027-10-04
      done 2027-10-04
    """

  expect_both_refuse(
    in_october(lines),
    "line 9: this done line is below a job that's commented out",
  )
}

test "a not-on line isn't given to the job above one that's commented out" with scenarios {
  lines = """
    nights 0
    job Ardmore scanning, 180m, 2027-10-04 to 2027-10-07
    # job North Croft dehorning, 2h, 2027-10-04 to 2027-10-07
      not-on 2027-10-04
    """

  stderr = "vetcross: line 8: this not-on line is below a job that's commented out\n"
  expect_run("plan in", in_october(lines), CommandResult { exit_code: 2, stderr })
}

// A job's done and not-on lines

test "a done test needs its time if its gap is in hours" with scenarios {
  lines = """
    nights 3
    start 2027-10-19
    job Kilbride TB test, 3h, 2027-10-01 to 2027-10-22
      done 2027-10-18
      then reading, 2h, 68 to 76 hours later
    """

  stderr = "vetcross: line 8: this visit's follow-up has a gap in hours, "
    + "so write \"done DATE, HH:MM\"\n"
  expect_run("plan in", until_january(lines), CommandResult { exit_code: 2, stderr })
}

test "a reading can't be done before its test" with scenarios {
  lines = """
    nights 0
    start 2027-10-25
    job Kilbride TB test, 3h, 2027-10-18
      done 2027-10-18, 09:00
      then reading, 2h, 68 to 76 hours later
      done 2027-10-11
    """

  mistake = "this follow-up can't be done before its job's first visit, which was on 2027-10-18"
  expect_both_refuse(in_october(lines), "line 10: {mistake}")
}

test "a visit that's done on the start day is reported before a stray day below it" with scenarios {
  lines = """
    nights 0
    job Ardmore scanning, 3h, 2027-10-04 to 2027-10-18
      done 2027-10-11
    away 2026-10-20
    start 2027-10-11
    """

  mistake = "a done visit has to be before the start, which is 2027-10-11"
  expect_both_refuse(in_october(lines), "line 7: {mistake}")
}

test "the first not-on line above its job's follow-up is the one that's reported" with scenarios {
  lines = """
    nights 0
    job Kilbride TB test, 3h, 2027-10-04 to 2027-10-18
      not-on 2027-10-04
      not-on 2027-10-11
      then reading, 2h, 68 to 76 hours later
    """

  rule = "a not-on line has to be directly below the last of its job's job, then and done lines"
  expect_both_refuse(in_october(lines), "line 7: {rule}, but it's above line 9")
}

// What isn't a mistake

test "a late reading, a name with commas, decimal hours and notes aren't slips" with scenarios {
  lines = """
    nights 0
    start 2027-10-15
    job Kilbride TB test, 3h, 2027-10-04
      done 2027-10-04, 09:00
      then reading, 2h, 68 to 76 hours later
      done 2027-10-14
    job Ardmore, top field, 12, 1.25h, 2027-10-18
    # a big job, so phone first
    # two jobs last year, 40 head
      then check, 1.5h, 3 days later
    """

  stdout = """
    Day trip
      Mon 2027-10-18  07:00-09:00  Ferry out
      Mon 2027-10-18  09:00-10:15  Ardmore, top field, 12 (check on Thu 2027-10-21)
      Mon 2027-10-18  16:00-18:00  Ferry back

    Day trip
      Thu 2027-10-21  07:00-09:00  Ferry out
      Thu 2027-10-21  09:00-10:30  Ardmore, top field, 12: check (follows Mon 2027-10-18)
      Thu 2027-10-21  16:00-18:00  Ferry back

    1 of 1 job booked, with 4 crossings and 0 nights on the island.

    """

  expect_run("plan in", in_october(lines), CommandResult { stdout })
}
