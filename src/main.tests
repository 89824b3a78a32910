// These tests run the real main, and the real Python, on a simulated machine.
import server/scenarios { CommandResult, run_command, write_file }
import ./samples { autumn_lines }

// Runs a command on a machine where the file named "in" holds this text.
fn expect_run(arguments: Str, file: Str, expected: CommandResult) {
  scenarios.run(main, autostart: false, () => {
    write_file("in", file)
    expect run_command(arguments) == expected
  })
}

test "the sailings are listed in order" with scenarios {
  stdout = """
    Mon 2027-10-11  07:00-09:00  Ferry out
    Mon 2027-10-11  16:00-18:00  Ferry back
    Tue 2027-10-26  10:00-12:00  Ferry out
    Wed 2027-10-27  13:00-15:00  Ferry back

    """

  file = "{autumn_lines}\nno-ferry 2027-10-12 to 2027-10-25\nno-ferry 2027-11-01 to 2027-11-30"
  expect_run("sailings in", file, CommandResult { stdout })
}

test "a mistake in the file is reported" with scenarios {
  stderr = "vetcross: line 8: the weekdays are missing\n"
  file = "{autumn_lines}\nout , 07:00 to 09:00"
  expect_run("sailings in", file, CommandResult { exit_code: 2, stderr })
}

test "a missing file is reported" with scenarios {
  stderr = "vetcross: \"other\": no such file or folder\n"
  expect_run("sailings other", "", CommandResult { exit_code: 2, stderr })
}
