// A plan that the vet can rely on. Its claims are those rules of NOTES.md that say what may be
// booked, and the only way to make a Plan is to pass the checks that they follow from. They don't
// cover why a job is listed, what has moved, or how the files are read.
import ./checks
import ./dates
import ./draft { Draft, Part, Stay, Visit }
import ./request { Done, Gap, Job, Request }

pub type Plan { pub readonly asked: Request, pub readonly draft: Draft }
  // **Pairs stay whole.**
  claim every id, job in @asked.jobs {
    part_due(job) is :follow_up or keeps_pair_whole(visits_of(@draft), id, job)
  }

  // **A done visit isn't booked again, and its follow-up is at the required gap from it.**
  claim every id, job in @asked.jobs { books_only_what_is_owed(visits_of(@draft), id, job) }

  // **Real sailings.**
  claim every stay in @draft.stays {
    stay.out.direction is :out
      and stay.back.direction is :back
      and @asked.ferry.is_real(stay.out)
      and @asked.ferry.is_real(stay.back)
  }

  // **The work fits the time ashore.**
  claim every stay in @draft.stays {
    every visit in stay.visits { lands(stay) <= starts(visit) and ends(visit) <= leaves(stay) }
  }

  claim every stay in @draft.stays {
    every visit in stay.visits {
      @asked.vet.weekdays.has(dates.weekday(visit.day))
        and @asked.vet.hours.from <= visit.hours.from
        and visit.hours.until <= @asked.vet.hours.until
    }
  }

  // **Each visit is for a job, takes as long as it needs, and is on time.**
  claim every stay in @draft.stays {
    every visit in stay.visits {
      visit.job < @asked.jobs.size and is_as_asked(visit, @asked.jobs[visit.job])
    }
  }

  // **No visit is on a day when its farm can't take it.**
  claim every stay in @draft.stays {
    every visit in stay.visits {
      visit.job < @asked.jobs.size and every days in @asked.jobs[visit.job].not_on {
        visit.day < days.first or days.last < visit.day
      }
    }
  }

  // **Each job is booked once or listed.**
  claim every id, job in @asked.jobs {
    times_booked(visits_of(@draft), id, part_due(job))
        + @draft.unplaced.count(each => each.job == id)
      == 1
  }

  claim every each in @draft.unplaced { each.job < @asked.jobs.size }

  // **She's never in two places at once,** whether those are two farms or two ferries.
  claim every stay in @draft.stays { never_overlap(stay.visits) }
  claim every j, later in @draft.stays {
    every i in 0..j { @draft.stays[i].back.day < later.out.day }
  }

  // **She's never kept from home, or sent over for nothing.**
  claim every stay in @draft.stays {
    stay.back.day - stay.out.day <= @asked.vet.max_nights
      and stay.visits.size > 0
      and every day in stay.out.day..=stay.back.day {
        every away in @asked.vet.away { not (away.first <= day <= away.last) }
      }
  }

  // **No trip begins before the plan starts.**
  claim every stay in @draft.stays {
    if @asked.vet.start is some(start) { start <= stay.out.day }
  }

pub spec fn visits_of(draft: Draft) -> [Visit] { draft.stays.flat_map(stay => stay.visits) }

spec fn instant(day: Int, minute: Int) -> Int { day * 24 * 60 + minute }
spec fn lands(stay: Stay) -> Int { instant(stay.out.day, stay.out.hours.until) }
spec fn leaves(stay: Stay) -> Int { instant(stay.back.day, stay.back.hours.from) }
spec fn starts(visit: Visit) -> Int { instant(visit.day, visit.hours.from) }
spec fn ends(visit: Visit) -> Int { instant(visit.day, visit.hours.until) }

spec fn never_overlap(visits: [Visit]) -> Bool {
  every j, later in visits {
    every i in 0..j { ends(visits[i]) <= starts(later) }
  }
}

spec fn is_as_asked(visit: Visit, job: Job) -> Bool {
  minutes = ends(visit) - starts(visit)
  match visit.part {
    :first => minutes == job.minutes and job.window.first <= visit.day <= job.window.last
    :follow_up => job.follow_up is some(follow_up) and minutes == follow_up.minutes
  }
}

// The visit that a job is counted by.
pub spec fn part_due(job: Job) -> Part {
  if job.follow_up is some(follow_up) and follow_up.first_done is not none {
    :follow_up
  } else {
    :first
  }
}

spec fn times_booked(visits: [Visit], id: Int, part: Part) -> Int {
  visits.count(visit => visit.job == id and visit.part == part)
}

// A pair has as many follow-ups as first visits, and each is at the required gap from the other.
spec fn keeps_pair_whole(visits: [Visit], id: Int, job: Job) -> Bool {
  follow_up = job.follow_up else return times_booked(visits, id, :follow_up) == 0
  times_booked(visits, id, :follow_up) == times_booked(visits, id, :first)
    and every first in visits {
      every second in visits {
        if first.job == id
            and first.part is :first
            and second.job == id
            and second.part is :follow_up {
          match follow_up.gap {
            :days(gap) => gap.least <= second.day - first.day <= gap.most
            :hours(gap) => 60 * gap.least <= starts(second) - starts(first) <= 60 * gap.most
          }
        }
      }
    }
}

spec fn books_only_what_is_owed(visits: [Visit], id: Int, job: Job) -> Bool {
  if job.follow_up is some(follow_up) and follow_up.first_done is some(done) {
    every visit in visits {
      if visit.job == id {
        visit.part is :follow_up and is_at_gap_from(done, follow_up.gap, visit)
      }
    }
  }
}

spec fn is_at_gap_from(done: Done, required: Gap, visit: Visit) -> Bool {
  match required {
    :days(gap) => gap.least <= visit.day - done.day <= gap.most
    :hours(gap) => done.time is some(time)
      and 60 * gap.least <= starts(visit) - instant(done.day, time) <= 60 * gap.most
  }
}

// Returns none if the draft breaks a rule.
pub fn Plan.checked(take asked: Request, take draft: Draft) -> Plan? {
  claim (result is not none) == old checks.is_sound(asked, draft)
  claim if result is some(plan) { identical(plan.asked, old asked) and plan.draft == old draft }

  if not checks.is_sound(asked, draft) { return none }

  prove every id, job in asked.jobs {
    part_due(job) is :follow_up or keeps_pair_whole(visits_of(draft), id, job)
  } by {
    own_visits_decide(visits_of(draft), id)
  }

  prove every id, job in asked.jobs {
    times_booked(visits_of(draft), id, part_due(job)) + draft.unplaced.count(each => each.job == id)
      == 1
  } by {
    own_visits_decide(visits_of(draft), id)
  }

  Plan { asked, draft }
}

// The checks look at just one job's visits at a time, where the claims count among them all.
proof fn own_visits_decide(visits: [Visit], id: Int) {
  spec own = visits.filter(visit => visit.job == id)
  claim times_booked(visits, id, :first) == own.count(visit => visit.part is :first)
  claim times_booked(visits, id, :follow_up) == own.count(visit => visit.part is :follow_up)
}
