// The text that the commands print.
import ./dates { Day, Hours }
import ./draft { Part, Stay, Visit }
import ./plan { Plan }
import ./request { Job }
import ./timetable { Sailing }

// The day of each booked part of each job.
type VisitDays = Map<(Size, Part), Day>

pub fn sailings_text(sailings: [Sailing]) -> Text {
  sailings.map(sailing => "{sailing_line(sailing)}\n").join("")
}

pub fn plan_text(made: Plan) -> Text {
  days = Map.of(made.draft.visits(), visit => ((visit.job, visit.part), visit.day))
  var sections = made.draft.stays.map(stay => stay_section(stay, made.asked.jobs, days))
  if not made.draft.unplaced.is_empty() { sections.push(unplaced_section(made)) }
  sections.push(summary(made))
  sections.join("\n")
}

fn section(title: Str, lines: [Text]) -> Text {
  "{title}\n" + lines.map(line => "  {line}\n").join("")
}

fn stay_section(stay: Stay, jobs: [Job], days: VisitDays) -> Text {
  title = if stay.nights() == 0 { "Day trip" } else { "Stay of {stay.nights().with_noun("night")}" }
  var lines: List<Text> = [sailing_line(stay.out)]
  for visit in stay.visits {
    lines.push(timed_line(visit.day, visit.hours, describe(visit, jobs[visit.job], days)))
  }

  lines.push(sailing_line(stay.back))
  section(title, lines)
}

// Each half of a pair names the other's day, since moving one of them means moving both.
fn describe(visit: Visit, job: Job, days: VisitDays) -> Text {
  follow_up = job.follow_up else return job.name
  first = days.get((visit.job, :first)) else panic("a plan's pairs are whole")
  second = days.get((visit.job, :follow_up)) else panic("a plan's pairs are whole")
  match visit.part {
    :first => "{job.name} ({follow_up.name} on {dates.day_text(second)})"
    :follow_up => "{job.name}: {follow_up.name} (follows {dates.day_text(first)})"
  }
}

fn unplaced_section(made: Plan) -> Text {
  lines =
    made.draft.unplaced.map(each => "{made.asked.jobs[each.job].name}: {each.reason.explanation}")
  section("Not placed", lines)
}

fn summary(made: Plan) -> Text {
  job_count = made.asked.jobs.size
  booked = (job_count - made.draft.unplaced.size).with_commas()
  crossings = (2 * made.draft.stays.size).with_noun("crossing")
  nights = made.draft.stays.sum(stay => stay.nights()).with_noun("night")
  "{booked} of {job_count.with_noun("job")} booked, with {crossings} and {nights} on the island.\n"
}

fn sailing_line(sailing: Sailing) -> Text {
  timed_line(sailing.day, sailing.hours, "Ferry {sailing.direction.name}")
}

fn timed_line(day: Day, hours: Hours, what: Str) -> Text {
  "{dates.day_text(day)}  {hours}  {what}"
}
