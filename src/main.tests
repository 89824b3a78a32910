// These tests run the real main, and the real Python, on a simulated machine.
import server/scenarios { CommandResult, run_command, write_file }
import ./samples { autumn_lines }

// Runs a command on a machine where the file named "in" holds this text.
fn expect_run(arguments: Str, file: Str, expected: CommandResult) {
  scenarios.run(main, autostart: false, () => {
    write_file("in", file)
    expect run_command(arguments) == expected
  })
}

test "the sailings are listed in order" with scenarios {
  stdout = """
    Mon 2027-10-11  07:00-09:00  Ferry out
    Mon 2027-10-11  16:00-18:00  Ferry back
    Tue 2027-10-26  10:00-12:00  Ferry out
    Wed 2027-10-27  13:00-15:00  Ferry back

    """

  file = "{autumn_lines}\nno-ferry 2027-10-12 to 2027-10-25\nno-ferry 2027-11-01 to 2027-11-30"
  expect_run("sailings in", file, CommandResult { stdout })
}

test "a mistake in the file is reported" with scenarios {
  stderr = "vetcross: line 8: the weekdays are missing\n"
  file = "{autumn_lines}\nout , 07:00 to 09:00"
  expect_run("sailings in", file, CommandResult { exit_code: 2, stderr })
}

test "a missing file is reported" with scenarios {
  stderr = "vetcross: \"other\": no such file or folder\n"
  expect_run("sailings other", "", CommandResult { exit_code: 2, stderr })
}

fn with_terms(jobs: Str) -> Text {
  "{autumn_lines}\nwork mon tue wed thu fri, 08:00 to 18:00\nnights 1\n{jobs}"
}

test "the itineraries are printed, and then the jobs that weren't placed" with scenarios {
  jobs = """
    job Kilbride test, 3h, 2027-10-11 to 2027-10-24
      then reading, 2h, 3 days later
    job Hill Farm test, 1h, 2027-10-25
      then reading, 1h, 3 days later
    job Croft dehorning, 1h30m, 2027-10-19 to 2027-10-22
    job Ardmore scanning, 4h, 2027-10-27
    """

  stdout = """
    Day trip
      Mon 2027-10-18  07:00-09:00  Ferry out
      Mon 2027-10-18  09:00-12:00  Kilbride test (reading on Thu 2027-10-21)
      Mon 2027-10-18  16:00-18:00  Ferry back

    Day trip
      Thu 2027-10-21  07:00-09:00  Ferry out
      Thu 2027-10-21  09:00-11:00  Kilbride test: reading (follows Mon 2027-10-18)
      Thu 2027-10-21  11:00-12:30  Croft dehorning
      Thu 2027-10-21  16:00-18:00  Ferry back

    Stay of 1 night
      Tue 2027-10-26  10:00-12:00  Ferry out
      Wed 2027-10-27  08:00-12:00  Ardmore scanning
      Wed 2027-10-27  13:00-15:00  Ferry back

    Not placed
      Hill Farm test: no possible stay fits its follow-up at the required gap

    3 of 4 jobs booked, with 6 crossings and 1 night on the island.

    """

  expect_run("plan in", with_terms(jobs), CommandResult { exit_code: 1, stdout })
}

test "the exit code is 0 if no job is left over" with scenarios {
  stdout = "0 of 0 jobs booked, with 0 crossings and 0 nights on the island.\n"
  expect_run("plan in", with_terms(""), CommandResult { stdout })
}

const example: [u8] = embed "../examples/autumn.txt"

test "the README's example takes four crossings" with scenarios {
  scenarios.run(main, autostart: false, () => {
    write_file("in", example)
    summary = run_command("plan in").stdout.lines().last()
    expect summary == "4 of 5 jobs booked, with 4 crossings and 3 nights on the island."
  })
}

test "both commands refuse a no-ferry day in the wrong year" with scenarios {
  command = each("plan", "sailings")
  stderr = "vetcross: line 10: this line has no day inside the timetable's seasons, "
    + "which run from 2027-10-11 to 2027-11-07\n"

  file = with_terms("no-ferry 2026-10-18\njob Ardmore, 1h, 2027-10-18 to 2027-10-21")
  expect_run("{command} in", file, CommandResult { exit_code: 2, stderr })
}
