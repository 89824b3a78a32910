// What a printed plan has to say, line by line. report.stet is proved to print just this.
import ./dates { Day, Hours }
import ./draft { Part, Stay, Unplaced, Visit }
import ./plan { Plan, visits_of }

pub spec fn whole_plan(made: Plan) -> [u8] {
  made.draft.stays.flat_map(stay => itinerary(made, stay) + "\n".bytes)
    + (if made.draft.unplaced.size == 0 { [] } else { not_placed(made) + "\n".bytes })
    + totals(made)
}

pub spec fn itinerary(made: Plan, stay: Stay) -> [u8] {
  title(stay.back.day - stay.out.day)
    + "\n".bytes
    + indented(entry(stay.out.day, stay.out.hours, "Ferry out"))
    + stay.visits.flat_map(visit => indented(entry(visit.day, visit.hours, work(made, visit))))
    + indented(entry(stay.back.day, stay.back.hours, "Ferry back"))
}

pub spec fn title(nights: Int) -> [u8] {
  if nights == 0 { "Day trip".bytes } else { "Stay of ".bytes + counted(nights, "night") }
}

pub spec fn entry(day: Day, hours: Hours, what: [u8]) -> [u8] {
  "{dates.day_text(day)}  {hours}  ".bytes + what
}

// The date in brackets is that of the pair's other visit.
pub spec fn work(made: Plan, visit: Visit) -> [u8] {
  job = made.asked.jobs.get(visit.job) else return []
  follow_up = job.follow_up else return job.name.bytes
  other = visits_of(made.draft)
      .first_where(each => each.job == visit.job and each.part != visit.part)
    else return []

  match visit.part {
    :first => "{job.name} ({follow_up.name} on {dates.day_text(other.day)})".bytes
    :follow_up => "{job.name}: {follow_up.name} (follows {dates.day_text(other.day)})".bytes
  }
}

pub spec fn not_placed(made: Plan) -> [u8] {
  "Not placed\n".bytes + made.draft.unplaced.flat_map(listed => indented(reason(made, listed)))
}

pub spec fn reason(made: Plan, listed: Unplaced) -> [u8] {
  job = made.asked.jobs.get(listed.job) else return []
  "{job.name}: {listed.reason.explanation}".bytes
}

// A job counts as booked if its first visit is in one of the stays.
pub spec fn totals(made: Plan) -> [u8] {
  stays = made.draft.stays
  decimal_with_commas(visits_of(made.draft).count(visit => visit.part is :first))
    + " of ".bytes
    + counted(made.asked.jobs.size, "job")
    + " booked, with ".bytes
    + counted(2 * stays.size, "crossing")
    + " and ".bytes
    + counted(stays.sum(stay => stay.back.day - stay.out.day), "night")
    + " on the island.\n".bytes
}

pub spec fn indented(line: [u8]) -> [u8] { "  ".bytes + line + "\n".bytes }

spec fn counted(number: Int, noun: [u8]) -> [u8] {
  decimal_with_commas(number) + " ".bytes + noun + if number == 1 { [] } else { "s".bytes }
}
