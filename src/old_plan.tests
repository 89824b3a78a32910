import random
import ./plan { Plan }
import ./planner
import ./report
import ./samples { autumn_lines, autumn_request, hours, october }

const whole = """
  Stay of 3 nights
    Mon 2027-10-18  07:00-09:00  Ferry out
    Mon 2027-10-18  09:00-11:00  Kilbride (top) (reading on Thu 2027-10-21)
    Tue 2027-10-19  08:00-09:00  Ferry back
    Thu 2027-10-21  08:00-09:00  Kilbride (top): reading (follows Mon 2027-10-18)
    Thu 2027-10-21  16:00-18:00  Ferry back

  Day trip
    Mon 2027-10-25  07:00-09:00  Ferry out
    Mon 2027-10-25  09:00-10:00  Glebe: booster (follows Fri 2027-10-01)
    Mon 2027-10-25  16:00-18:00  Ferry back

  Not placed
    Croft: it was due before the plan starts

  Moved
    Croft (was Mon 2027-10-11, now not placed)
    Ferry back (was Mon 2027-10-11, now Tue 2027-10-19)

  3 of 4 jobs booked, with 4 crossings and 3 nights on the island.
  """

fn visits_in(text: Str) -> List<OldVisit> { read_visits(text, autumn_request("nights 0")) }

fn mistake_in(text: Str) -> Text {
  _ = visits_in(text) catch e { return "{e}" }
  "nothing"
}

expect visits_in("0 of 0 jobs booked, with 0 crossings and 0 nights on the island.\n") == []

test "a plan's visits are read, with what each may mean" {
  visits = visits_in(whole)
  expect visits.map(visit => (visit.entry.day, visit.entry.hours)) == [
    (october(18), hours(9, 11)),
    (october(19), hours(8, 9)),
    (october(21), hours(8, 9)),
    (october(25), hours(9, 10)),
  ]

  expect visits[1].meanings == [Meaning { job: "Ferry back" }]
  expect visits.flat_map(visit => visit.meanings[1..]) == [
    Meaning { job: "Kilbride (top)", is_paired: true },
    Meaning { job: "Kilbride (top)", follow_up: ("reading", october(18)), is_paired: true },
    Meaning { job: "Glebe", follow_up: ("booster", october(11) - 10) },
  ]
}

test "a Windows editor's habits make no difference" {
  expect visits_in("\u{feff}{whole}\n\n".replace("\n", " \r\n")) == visits_in(whole)
}

test "a plan is refused wherever it's cut short, at either end" {
  for size in 0..whole.size {
    expect visits_in(whole.first_bytes(size)) fails BadFile { .. }
    expect visits_in(whole.last_bytes(size)) fails BadFile { .. }
  }
}

test "what isn't a plan is refused" {
  wrong_totals = "expected a plan's trip, or totals that go with the lines above"
  expect mistake_in(" \n") == "it's empty"
  expect mistake_in(whole.lines()[..6].join("\n")) == "the plan is cut short"
  expect mistake_in(autumn_lines) == "line 1: {wrong_totals}"
  expect mistake_in("Mon 2027-10-11  07:00-09:00  Ferry out\n") == "line 1: {wrong_totals}"
  expect mistake_in(whole.replace("3 of 4", "2 of 3")) == "line 20: {wrong_totals}"
  expect mistake_in("{whole}\n{whole}") == "line 21: expected nothing after the totals"
  expect mistake_in(whole.replace("now not", "not"))
    == `line 17: expected a line of the section "Moved"`

  (right, wrong) = each(("Tue", "Wed"), ("of 3", "of 2"), ("10-19", "10-26"), ("Ferry out", "Boat"))
  expect mistake_in(whole.replace(right, wrong)) == "line 1: this isn't a whole trip"
}

test "a follow-up may stand alone only if it follows a day before the first trip" {
  // The first visit is now a day after the first boat.
  later = whole
    .replace("Mon 2027-10-18  09:00", "Tue 2027-10-19  06:00")
    .replace("follows Mon 2027-10-18", "follows Tue 2027-10-19")
  date = each(16..=26)
  expect mistake_in(later.replace("Fri 2027-10-01", dates.day_text(october(date))))
    == if date < 18 { "nothing" } else { "line 10: the other half of this pair is missing" }
}

test "a visit can't hide behind a control character" {
  expect visits_in(whole.replace("back\n  Thu", "back\x00  Thu")) fails BadFile { line: 1, .. }
}

test "a damaged plan is refused or has all of its visits" (position: u16, new_byte: u8) {
  var bytes = copy whole.bytes
  bytes[Int(position) % whole.size] = new_byte
  text = bytes.utf8() else return  // The command refuses such a file as unreadable.
  visits = visits_in(text) catch _ { return }
  expect visits.map(visit => visit.entry.day) == visits_in(whole).map(visit => visit.entry.day)
}

// Some of its jobs are pairs, and some of those are owed.
fn plan_with_names(seed: u64, names: [Str]) -> Plan {
  var rng = random.new(seed), lines = "nights {3 * rng.below(2)}\nstart 2027-10-18\n"
  for name in rng.sample(names, rng.between(1, names.size)) {
    lines.add("job {name}, 20m, 2027-10-{[18, 18, 21][rng.below(3)]}\n")
    if rng.chance(0.5) { continue }

    if rng.chance(0.3) { lines.add("done 2027-10-17\n") }
    lines.add("then {["b", "b", "c", "b: c", "b (c"][rng.below(5)]}, 20m, 3 to 4 days later\n")
  }

  planner.make_plan(autumn_request(lines))
}

// Returns whether these lines are accepted, with totals that have so many more jobs booked.
fn is_accepted(made: Plan, lines: [Str], more_booked: Int = 0) -> Bool {
  job_count = made.asked.jobs.size + more_booked
  booked = job_count - made.draft.unplaced.size
  travel = lines[lines.size - 1].cut(',').1 else panic("the totals come last")
  totals = "{booked} of {job_count.with_noun("job")} booked,{travel}"
  _ = read_visits("{lines[..lines.size - 1].join("\n")}\n{totals}", made.asked) catch _ {
    return false
  }

  true
}

test "a plan is refused if any visit is lost or doubled, or its count is wrong" (seed: u64) {
  made = plan_with_names(seed, [
    "A",
    "B",
    "C (top)",
    "D: top",
    "E (b on Thu 2027-10-21)",
    "F: b (follows Mon 2027-10-18)",
  ])

  printed = report.plan_text(made)
  lines = printed.lines()
  for more in -2..=2 { expect is_accepted(made, lines, more) == (more == 0) }

  for visit in made.draft.visits() {
    at = lines.find_where(line => line.starts_with("  {dates.day_text(visit.day)}  {visit.hours}"))
      else panic("every visit is printed")
    expect not is_accepted(made, lines[..at + 1] + lines[at..])

    // No count makes up for half of a pair.
    left = lines[..at] + lines[at + 1..]
    leeway = if made.asked.jobs[visit.job].second_visit() is none { 0 } else { 2 }
    for more in -leeway..=leeway { expect not is_accepted(made, left, more) }
  }
}

test "a plan is accepted with its own file, even if jobs are named like its pairs" (seed: u64) {
  made = plan_with_names(seed, [
    "A",
    "A: b",
    "A (b",
    "A (b on Thu 2027-10-21)",
    "A (b: c on Thu 2027-10-21)",
    "A (b (c on Thu 2027-10-21)",
    "A (b on Mon 2027-10-18)",
    "A: b (follows Mon 2027-10-18)",
    "A: b: c (follows Mon 2027-10-18)",
    "A: b (follows Sun 2027-10-17)",
  ])

  expect is_accepted(made, report.plan_text(made).lines())
}
