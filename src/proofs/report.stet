// Why the report's shortcuts give what layout.stet asks for.
part of report

spec fn has_days_of(days: VisitDays, made: Plan) -> Bool {
  every visit in visits_of(made.draft) { days.get((visit.job, visit.part)) == visit.day }
}

spec fn has_no_other_days(days: VisitDays, made: Plan) -> Bool {
  every key, _ in days {
    any visit in visits_of(made.draft) { key == (visit.job, visit.part) }
  }
}

// So a job and a part are enough to look a day up by.
proof fn parts_are_booked_once(made: Plan) {
  spec visits = visits_of(made.draft)

  claim every one in visits {
    every other in visits {
      if one.job == other.job and one.part == other.part { one.day == other.day }
    }
  } by {
    // A job has at most one first visit, and at most one follow-up.
    only_one(visits, one.job, :first)
    only_one(visits, one.job, :follow_up)
  }
}

proof fn only_one(visits: [Visit], id: Int, part: Part) {
  require visits.count(visit => visit.job == id and visit.part == part) <= 1
  claim every i, one in visits {
    every j, other in visits {
      if one.job == id and one.part == part and other.job == id and other.part == part { i == j }
    }
  }
}

proof fn has_other_half(made: Plan, visit: Visit) {
  spec visits = visits_of(made.draft)

  require visits.has(visit), visit.job < made.asked.jobs.size
  require made.asked.jobs[visit.job].follow_up is not none

  claim made.asked.jobs[visit.job].is_owed()
    or any other in visits { other.job == visit.job and other.part != visit.part }
}

// Each of the first `count` jobs adds one to the visits that count or to the listed jobs.
proof fn jobs_add_up(jobs: [Job], visits: [Visit], listed: [Unplaced], count: Int) {
  require count >= 0
  require every id in 0..count {
    visits.count(visit => visit.job == id and layout.counts_for_job(visit, jobs))
        + listed.count(each => each.job == id)
      == 1
  }

  claim visits.count(visit => visit.job < count and layout.counts_for_job(visit, jobs))
      + listed.count(each => each.job < count)
    == count

  if count > 0 {
    spec id = count - 1
    jobs_add_up(jobs, visits, listed, id)
    prove visits.count(visit => visit.job < count and layout.counts_for_job(visit, jobs))
      == visits.count(visit => visit.job < id and layout.counts_for_job(visit, jobs))
        + visits.count(visit => visit.job == id and layout.counts_for_job(visit, jobs))
  }
}

proof fn totals_add_up(made: Plan) {
  spec visits = visits_of(made.draft)
  spec listed = made.draft.unplaced
  spec count = made.asked.jobs.size

  claim visits.count(visit => layout.counts_for_job(visit, made.asked.jobs)) == count - listed.size

  jobs_add_up(made.asked.jobs, visits, listed, count)
}

// A blank line between sections is the same as one after each but the last.
proof fn blank_lines(sections: [Text], last: Text) {
  claim (sections + [last]).join("\n")
    == sections.flat_map(each => each.bytes + "\n".bytes) + last.bytes
}
