// What a printed plan has to say, line by line. report.stet is proved to print just this.
import ./dates { Day, Hours }
import ./draft { Part, Stay, Unplaced, Visit }
import ./plan { Plan, part_due, visits_of }
import ./request { FollowUp, Job }

// `promised` has an old plan's visits that have still to be made, in that plan's order.
pub spec fn whole_plan(made: Plan, promised: [Visit]) -> [u8] {
  made.draft.stays.flat_map(stay => itinerary(made, stay) + "\n".bytes)
    + (if made.draft.unplaced.size == 0 { [] } else { not_placed(made) + "\n".bytes })
    + (if moved(made, promised).size == 0 {
      []
    } else {
      moves(made, moved(made, promised)) + "\n".bytes
    })
    + totals(made)
}

pub spec fn itinerary(made: Plan, stay: Stay) -> [u8] {
  title(stay.back.day - stay.out.day)
    + "\n".bytes
    + indented(entry(stay.out.day, stay.out.hours, "Ferry out"))
    + stay.visits.flat_map(visit => indented(entry(visit.day, visit.hours, work(made, visit))))
    + indented(entry(stay.back.day, stay.back.hours, "Ferry back"))
}

pub spec fn title(nights: Int) -> [u8] {
  if nights == 0 { "Day trip".bytes } else { "Stay of ".bytes + counted(nights, "night") }
}

pub spec fn entry(day: Day, hours: Hours, what: [u8]) -> [u8] {
  "{dates.day_text(day)}  {hours}  ".bytes + what
}

// The date in brackets is that of the pair's other visit, which may be done.
pub spec fn work(made: Plan, visit: Visit) -> [u8] {
  job = made.asked.jobs.get(visit.job) else return []
  follow_up = job.follow_up else return job.name.bytes
  other = other_day(made, visit, follow_up) else return []
  match visit.part {
    :first => "{job.name} ({follow_up.name} on {dates.day_text(other)})".bytes
    :follow_up => "{job.name}: {follow_up.name} (follows {dates.day_text(other)})".bytes
  }
}

spec fn other_day(made: Plan, visit: Visit, follow_up: FollowUp) -> Day? {
  if follow_up.first_done is some(done) { return done.day }
  visits_of(made.draft).first_where(each => each.job == visit.job and each.part != visit.part)?.day
}

pub spec fn not_placed(made: Plan) -> [u8] {
  "Not placed\n".bytes + made.draft.unplaced.flat_map(listed => indented(reason(made, listed)))
}

pub spec fn reason(made: Plan, listed: Unplaced) -> [u8] {
  job = made.asked.jobs.get(listed.job) else return []
  "{job.name}: {listed.reason.explanation}".bytes
}

// A visit has moved unless the plan has it on the same day.
pub spec fn moved(made: Plan, promised: [Visit]) -> [Visit] {
  promised.filter(was => {
    not visits_of(made.draft)
      .any(now => now.job == was.job and now.part == was.part and now.day == was.day)
  })
}

pub spec fn moves(made: Plan, visits: [Visit]) -> [u8] {
  "Moved\n".bytes + visits.flat_map(was => indented(move(made, was)))
}

pub spec fn move(made: Plan, was: Visit) -> [u8] {
  now = visits_of(made.draft).first_where(each => each.job == was.job and each.part == was.part)
  visit_name(made, was)
    + " (was {dates.day_text(was.day)}, now ".bytes
    + (if now is some(visit) { dates.day_text(visit.day).bytes } else { "not placed".bytes })
    + ")".bytes
}

pub spec fn visit_name(made: Plan, visit: Visit) -> [u8] {
  job = made.asked.jobs.get(visit.job) else return []
  follow_up = job.follow_up else return job.name.bytes
  if visit.part is :first { job.name.bytes } else { "{job.name}: {follow_up.name}".bytes }
}

// A job counts as booked if its first visit, or its owed follow-up, is in one of the stays.
pub spec fn totals(made: Plan) -> [u8] {
  stays = made.draft.stays
  decimal_with_commas(visits_of(made.draft).count(visit => counts_for_job(visit, made.asked.jobs)))
    + " of ".bytes
    + counted(made.asked.jobs.size, "job")
    + " booked, with ".bytes
    + counted(2 * stays.size, "crossing")
    + " and ".bytes
    + counted(stays.sum(stay => stay.back.day - stay.out.day), "night")
    + " on the island.\n".bytes
}

pub spec fn counts_for_job(visit: Visit, jobs: [Job]) -> Bool {
  jobs.get(visit.job) is some(job) and visit.part == part_due(job)
}

pub spec fn indented(line: [u8]) -> [u8] { "  ".bytes + line + "\n".bytes }

spec fn counted(number: Int, noun: [u8]) -> [u8] {
  decimal_with_commas(number) + " ".bytes + noun + if number == 1 { [] } else { "s".bytes }
}
