import random
import ./fields { BadFile }
import ./planner
import ./report
import ./samples { autumn_request }

// Plans the first jobs, and returns the job and the part that each visit is among the second.
fn matched(before: Str, after: Str) -> List<(Size, Part)> {
  printed = report.plan_text(planner.make_plan(autumn_request("nights 0\n{before}")))
  asked = autumn_request("nights 0\nstart 2027-10-19\n{after}")
  still_due(asked, old_plan.read_visits(printed, asked)).map(visit => (visit.job, visit.part))
}

fn job_line(name: Str) -> Text { "job {name}, 1h, 2027-10-18\n" }
fn then_line(name: Str) -> Text { "then {name}, 1h, 3 days later\n" }

const done_line = "done 2027-10-18\n"

test "names are matched however their letters were typed" {
  before = job_line("Baile M\u{f2}r") + then_line("reading")
  after = job_line("other") + job_line("BAILE MO\u{300}R\u{a0}") + then_line("Reading")
  expect matched(before, after) == [(1, :first), (1, :follow_up)]
}

test "a visit that's done or no longer in the file is left out" {
  pair = job_line("A") + then_line("a")
  expect matched(pair, job_line("A") + done_line + then_line("a")) == [(0, :follow_up)]
  expect matched(pair, job_line("A") + done_line + then_line("a") + done_line) == []
  expect matched(pair, job_line("A") + then_line("b")) == [(0, :first)]
  expect matched(pair, job_line("A")) == [(0, :first)]
  expect matched(pair, job_line("B") + then_line("a")) == []
  expect matched(job_line("A"), pair) == [(0, :first)]
  expect matched(job_line("A (a on Thu 2027-10-14)"), pair) == []
}

test "a job that's named like half of a pair is taken for one, once it's no longer in the file" {
  pair = job_line("A") + then_line("a")
  name = each("A (a on Thu 2027-10-21)", "A: a (follows Mon 2027-10-18)")
  expect matched(job_line(name), pair + job_line(name.upper_ascii())) == [(1, :first)]
  expect matched(job_line(name), pair + job_line(name) + done_line) == []
  expect matched(job_line(name), pair) fails BadFile { line: 3, .. }
}

test "a job that's named like a follow-up is only taken for it if it has no visit of its own" {
  pair = job_line("A") + then_line("a")
  expect matched(job_line("A: a"), pair) == [(0, :follow_up)]
  expect matched(job_line("A: a"), pair + job_line("A: a")) == [(1, :first)]
  expect matched(job_line("A: a"), pair + job_line("A: a") + done_line) == []
  expect matched(job_line("A: a") + pair, pair) == [(0, :first), (0, :follow_up)]
}

test "a printed plan gives back its own visits, however odd their names" (seed: u64) {
  names = [
    "A",
    "A: b",
    "A: b: c",
    "A (b",
    "A (b)",
    "Ferry out",
    "Ferry back",
    "Moved",
    "Day trip",
    "A  b",
    "A (b on Thu 2027-10-21)",
    "A: b (follows Mon 2027-10-18)",
  ]

  var rng = random.new(seed), lines = "nights 3\nstart 2027-10-18\n"
  for id, name in rng.sample(names, 7) {
    lines.add("job {name}, {20 + id}m, 2027-10-18 to 2027-10-21\n")
    if rng.chance(0.3) { lines.add("done 2027-10-{rng.between(16, 17)}\n") }
    if rng.chance(0.6) {
      lines.add("then {["b", "c", "b: c", "b (c"][rng.below(4)]}, {40 + id}m, 3 days later\n")
    }
  }

  made = planner.make_plan(autumn_request(lines))
  visits = old_plan.read_visits(report.plan_text(made), made.asked)
  expect still_due(made.asked, visits) == made.draft.visits()
}
