// These tests run the real main, and the real Python, on a simulated machine. This file has the
// ways to run it, README.md's examples and files that can't be used. The tests of each other
// subject are in command_tests/.
import server/scenarios { CommandResult, run_command, write_file }
import ./command_tests/files { in_two_seasons }
import ./samples { autumn_lines }

// Runs a command on a machine where the file named "in" holds this text.
pub fn expect_run(arguments: Str, file: Str, expected: CommandResult) {
  scenarios.run(main, autostart: false, () => {
    write_file("in", file)
    expect run_command(arguments) == expected
  })
}

pub fn expect_replan(file: Str, printed: [u8], expected: CommandResult) {
  scenarios.run(main, autostart: false, () => {
    write_file("in", file)
    write_file("old.txt", printed)
    expect run_command("plan in --keep old.txt") == expected
  })
}

pub fn expect_both_refuse(file: Str, mistake: Str) {
  command = each("plan", "sailings")
  expect_run("{command} in", file, CommandResult { exit_code: 2, stderr: "vetcross: {mistake}\n" })
}

pub fn expect_same_sailings_with(lines: Str) {
  scenarios.run(main, autostart: false, () => {
    write_file("before", autumn_lines)
    write_file("after", in_two_seasons(lines))
    expect run_command("sailings after") == run_command("sailings before")
  })
}

const example: [u8] = embed "../examples/autumn.txt"
const replan_example: [u8] = embed "../examples/replan.txt"

test "the README's example takes four crossings" with scenarios {
  scenarios.run(main, autostart: false, () => {
    write_file("in", example)
    summary = run_command("plan in").stdout.lines().last()
    expect summary == "4 of 5 jobs booked, with 4 crossings and 3 nights on the island."
  })
}

test "the README's replan moves two visits, and then no more" with scenarios {
  moved = """
    Moved
      Balnahard calf vaccine: booster (was Fri 2027-11-12, now Tue 2027-11-16)
      North Croft dehorning (was Fri 2027-11-12, now Tue 2027-11-16)


    """

  scenarios.run(main, autostart: false, () => {
    write_file("in", example)
    write_file("old", run_command("plan in").stdout)
    write_file("in", replan_example)
    second = run_command("plan in --keep old").stdout
    expect second.contains(moved)

    write_file("old", second)
    expect run_command("plan in --keep old").stdout == second.replace(moved, "")
  })
}

test "a missing file is reported" with scenarios {
  stderr = "vetcross: \"other\": no such file or folder\n"
  expect_run("sailings other", "", CommandResult { exit_code: 2, stderr })
}

test "an old plan that's missing, empty, not text or not a plan is refused by name" with scenarios {
  scenarios.run(main, autostart: false, () => {
    write_file("in", in_two_seasons(""))
    write_file("empty", "")
    write_file("binary", [u8(0xff), 0xfe])
    for name in ["missing", "empty", "binary", "in"] {
      ran = run_command("plan in --keep {name}")
      expect ran.exit_code == 2 and ran.stdout == "" and ran.stderr.contains("\"{name}\": ")
    }
  })
}
