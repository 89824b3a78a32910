// The command line. README.md says how to use it.
import cli
import io
import system
import ./layout
import ./planner
import ./reader { BadFile }
import ./report
import ./sailings { WrongCalendar }

const exit_some_unplaced: u8 = 1
const exit_bad_input: u8 = 2
const exit_failed: u8 = 3

// Plans an island vet's ferry crossings.
data Options { command: Command }

type Command =
  | plan(file: cli.File)      // plan the trips for a file's jobs
  | sailings(file: cli.File)  // list the sailings that a file's timetable gives

Options is cli.Cli { command as "COMMAND" }

data LostOutput { cause: io.Error }

fn print(text: Str) {
  io.write_stdout(text) catch cause { fail LostOutput { cause } }
}

fn print_plan(file: cli.File) -> u8 {
  // All that's printed is a checked plan for the request that was read.
  claim if succeeds {
    last reader.read_request returned asked
      and last planner.make_plan returned made
      and identical(made.asked, asked)
      and io.printed() == layout.whole_plan(made)
      and result == if made.draft.unplaced.size == 0 { 0 } else { 1 }
  }

  made = planner.make_plan(reader.read_request(io.read_text(file.path())))
  print(report.plan_text(made))
  if made.draft.unplaced.is_empty() { 0 } else { exit_some_unplaced }
}

fn list_sailings(file: cli.File) -> u8 {
  ferry = reader.read_timetable(io.read_text(file.path()))
  print(report.sailings_text(sailings.expand(ferry)))
  0
}

fn run(command: Command) -> u8 {
  match command {
    :plan(file) => print_plan(file)
    :sailings(file) => list_sailings(file)
  }
}

fn complain(exit_code: u8, message: Str) -> u8 {
  io.report(exit_code, "vetcross: {system.unquoted_line(message)}")
}

fn main() -> u8 {
  // The `plan` command gives just the plan and its exit code, or else a code that says it failed.
  claim not (last cli.read<Options> returned chosen and chosen.command is :plan(_))
    or (print_plan called and print_plan never returned _ and result >= 2)
    or (last planner.make_plan returned made
      and io.printed() == layout.whole_plan(made)
      and last print_plan returned exit_code
      and result == exit_code)

  options = cli.read<Options>("vetcross") catch e { return cli.report(e) }
  run(options.command) catch failure {
    match failure {
      io.Error(e) => complain(exit_bad_input, "{e}")
      BadFile(e) => complain(exit_bad_input, "{e}")
      WrongCalendar(e) => complain(exit_failed, "Python gave the wrong dates for {e.season}")
      LostOutput(e) => complain(exit_failed, "the output is incomplete: {e.cause}")
    }
  }
}
