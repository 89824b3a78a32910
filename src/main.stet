// The command line. README.md says how to use it.
import cli
import io
import system
import ./draft { Visit }
import ./fields { BadFile }
import ./layout
import ./matching
import ./old_plan
import ./planner
import ./reader
import ./report
import ./request { Request }
import ./sailings { WrongCalendar }

const exit_some_unplaced: u8 = 1
const exit_bad_input: u8 = 2
const exit_failed: u8 = 3

// Plans an island vet's ferry crossings.
data Options { command: Command }

type Command =
  | plan(file: cli.File, PlanOptions)  // plan the trips for a file's jobs
  | sailings(file: cli.File)           // list the sailings that a file's timetable gives

data PlanOptions {
  keep: cli.File?,  // a plan that was printed earlier, whose dates are to be kept
}

Options is cli.Cli { command as "COMMAND" }
PlanOptions is cli.Cli { keep as "--keep OLD" }

data BadOldPlan { file: Text, mistake: BadFile }
data LostOutput { cause: io.Error }

fn print(text: Str) {
  io.write_stdout(text) catch cause { fail LostOutput { cause } }
}

// Returns the old plan's visits that have still to be made.
fn read_promised(asked: Request, keep: cli.File?) -> List<Visit> {
  claim if keep is none { succeeds and result.size == 0 }

  file = keep else return []
  visits = old_plan.read_visits(io.read_text(file.path()), asked) catch BadFile(mistake) {
    fail BadOldPlan { file: "{file.path()}", mistake }
  }

  matching.still_due(asked, visits)
}

fn print_plan(file: cli.File, keep: cli.File?) -> u8 {
  // All that's printed is a checked plan for the request that was read.
  claim if succeeds {
    last reader.read_request returned asked
      and last read_promised(_, keep) returned promised
      and last planner.make_plan returned made
      and identical(made.asked, asked)
      and io.printed() == layout.whole_plan(made, promised)
      and result == if made.draft.unplaced.size == 0 { 0 } else { 1 }
  }

  asked = reader.read_request(io.read_text(file.path()))
  promised = read_promised(asked, keep)
  made = planner.make_plan(asked, promised)
  print(report.plan_text(made, promised))
  if made.draft.unplaced.is_empty() { 0 } else { exit_some_unplaced }
}

fn list_sailings(file: cli.File) -> u8 {
  ferry = reader.read_timetable(io.read_text(file.path()))
  print(report.sailings_text(sailings.expand(ferry)))
  0
}

fn run(command: Command) -> u8 {
  match command {
    :plan(file, options) => print_plan(file, options.keep)
    :sailings(file) => list_sailings(file)
  }
}

fn complain(exit_code: u8, message: Str) -> u8 {
  io.report(exit_code, "vetcross: {system.unquoted_line(message)}")
}

fn main() -> u8 {
  // The `plan` command gives just the plan and its exit code, or else a code that says it failed.
  claim not (last cli.read<Options> returned chosen and chosen.command is :plan(_, _))
    or (print_plan called and print_plan never returned _ and result >= 2)
    or (last planner.make_plan returned made
      and last read_promised returned promised
      and io.printed() == layout.whole_plan(made, promised)
      and last print_plan returned exit_code
      and result == exit_code)

  options = cli.read<Options>("vetcross") catch e { return cli.report(e) }
  run(options.command) catch failure {
    match failure {
      io.Error(e) => complain(exit_bad_input, "{e}")
      BadFile(e) => complain(exit_bad_input, "{e}")
      BadOldPlan(e) => complain(exit_bad_input, "can't keep \"{e.file}\": {e.mistake}")
      WrongCalendar(e) => complain(exit_failed, "Python gave the wrong dates for {e.season}")
      LostOutput(e) => complain(exit_failed, "the output is incomplete: {e.cause}")
    }
  }
}
