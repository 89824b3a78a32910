// The text that the commands print.
part proofs/report

import ./dates { Day, Hours }
import ./draft { Part, Stay, Unplaced, Visit }
import ./layout
import ./plan { Plan, visits_of }
import ./request { Job }
import ./timetable { Sailing }

// The day of each booked part of each job.
type VisitDays = Map<(Size, Part), Day>

pub fn sailings_text(sailings: [Sailing]) -> Text {
  sailings.map(sailing => "{sailing_line(sailing)}\n").join("")
}

pub fn plan_text(made: Plan, promised: [Visit] = []) -> Text {
  claim result == layout.whole_plan(made, promised)

  days = Map.of(made.draft.visits(), visit => ((visit.job, visit.part), visit.day))
  prove has_days_of(days, made) by { parts_are_booked_once(made) }

  var sections = made.draft.stays.map(stay => stay_section(made, stay, days))
  prove sections.flat_map(each => each.bytes + "\n".bytes)
      == made.draft.stays.flat_map(stay => layout.itinerary(made, stay) + "\n".bytes) by {
    flat_map_same(
      sections,
      each => each.bytes + "\n".bytes,
      made.draft.stays,
      stay => layout.itinerary(made, stay) + "\n".bytes,
    )
  }

  if not made.draft.unplaced.is_empty() { sections.push(unplaced_section(made)) }
  moved = promised.filter(was => days.get((was.job, was.part)) != was.day)
  prove moved == layout.moved(made, promised)
  if not moved.is_empty() { sections.push(moved_section(made, moved, days)) }
  totals = summary(made)
  proof blank_lines(sections, totals)
  sections.push(totals)
  sections.join("\n")
}

fn section(title: Str, lines: [Text]) -> Text {
  claim result == title.bytes + "\n".bytes + lines.flat_map(line => layout.indented(line))

  "{title}\n" + lines.map(line => "  {line}\n").join("")
}

fn stay_section(made: Plan, stay: Stay, days: VisitDays) -> Text {
  proved require made.draft.stays.has(stay) and has_days_of(days, made)
  claim result == layout.itinerary(made, stay)

  title = if stay.nights() == 0 { "Day trip" } else { "Stay of {stay.nights().with_noun("night")}" }
  var lines: List<Text> = [sailing_line(stay.out)]
  for at, visit in stay.visits {
    invariant lines.flat_map(line => layout.indented(line))
      == layout.indented(layout.entry(stay.out.day, stay.out.hours, "Ferry out"))
        + stay.visits[..at].flat_map(
          each => layout.indented(layout.entry(each.day, each.hours, layout.work(made, each)))
        )

    lines.push(timed_line(visit.day, visit.hours, describe(made, visit, days)))
  }

  lines.push(sailing_line(stay.back))
  section(title, lines)
}

// Each half of a pair names the other's day, since moving one of them means moving both.
fn describe(made: Plan, visit: Visit, days: VisitDays) -> Text {
  proved require visits_of(made.draft).has(visit) and has_days_of(days, made)
  claim result == layout.work(made, visit)

  job = made.asked.jobs[visit.job]
  follow_up = job.follow_up else return job.name
  proof has_other_half(made, visit)
  first = follow_up.first_done?.day
    else days.get((visit.job, :first))
    else panic("a plan's pairs are whole")
  second = days.get((visit.job, :follow_up)) else panic("a plan's pairs are whole")
  match visit.part {
    :first => "{job.name} ({follow_up.name} on {dates.day_text(second)})"
    :follow_up => "{job.name}: {follow_up.name} (follows {dates.day_text(first)})"
  }
}

fn unplaced_section(made: Plan) -> Text {
  claim result == layout.not_placed(made)

  lines =
    made.draft.unplaced.map(each => "{made.asked.jobs[each.job].name}: {each.reason.explanation}")
  section("Not placed", lines)
}

fn moved_section(made: Plan, moved: [Visit], days: VisitDays) -> Text {
  proved require has_days_of(days, made) and has_no_other_days(days, made)
  claim result == layout.moves(made, moved)

  lines = moved.map(was => describe_move(made, was, days))
  proof flat_map_same(
    lines,
    line => layout.indented(line),
    moved,
    was => layout.indented(layout.move(made, was)),
  )
  section("Moved", lines)
}

fn describe_move(made: Plan, was: Visit, days: VisitDays) -> Text {
  proved require has_days_of(days, made) and has_no_other_days(days, made)
  claim result == layout.move(made, was)

  job = made.asked.jobs[was.job]
  var name = copy job.name
  if was.part is :follow_up and job.follow_up is some(follow_up) { name.add(": {follow_up.name}") }

  now = if days.get((was.job, was.part)) is some(day) { dates.day_text(day) } else { "not placed" }
  "{name} (was {dates.day_text(was.day)}, now {now})"
}

fn summary(made: Plan) -> Text {
  claim result == layout.totals(made)

  proof totals_add_up(made)
  job_count = made.asked.jobs.size
  booked = (job_count - made.draft.unplaced.size).with_commas()
  crossings = (2 * made.draft.stays.size).with_noun("crossing")
  nights = made.draft.stays.sum(stay => stay.nights()).with_noun("night")
  "{booked} of {job_count.with_noun("job")} booked, with {crossings} and {nights} on the island.\n"
}

fn sailing_line(sailing: Sailing) -> Text {
  claim result == layout.entry(
    sailing.day,
    sailing.hours,
    if sailing.direction is :out { "Ferry out" } else { "Ferry back" },
  )

  timed_line(sailing.day, sailing.hours, "Ferry {sailing.direction.name}")
}

fn timed_line(day: Day, hours: Hours, what: Str) -> Text {
  claim result == layout.entry(day, hours, what)

  "{dates.day_text(day)}  {hours}  {what}"
}
