// What it means for visits to make their calls, and to have good times.
part of agenda

pub spec fn minutes_of(calls: [Call]) -> Int { calls.sum(call => call.minutes) }

pub spec fn makes(visit: Visit, call: Call) -> Bool {
  visit.job == call.job
    and visit.part == call.part
    and visit.hours.until - visit.hours.from == call.minutes
}

// The visits make the first of the calls, in turn, between these two times.
pub spec fn fill(visits: [Visit], calls: [Call], day: Day, from: Int, until: Int) -> Bool {
  visits.size <= calls.size
    and (every i, visit in visits {
      makes(visit, calls[i])
        and visit.day == day
        and from <= visit.hours.from
        and visit.hours.until <= until
    })
    and every j, later in visits {
      every i in 0..j { visits[i].hours.until <= later.hours.from }
    }
}

pub spec fn Agenda.has(self, day: Int, call: Call) -> Bool {
  any visit in @visits { visit.day == day and makes(visit, call) }
}

pub spec fn Agenda.has_day(self, day: Int) -> Bool {
  any visit in @visits { visit.day == day }
}

// They're in order of their days, and a job has two only if they're a first visit and, on a later
// day, its follow-up.
pub spec fn are_lined_up(visits: [Visit]) -> Bool {
  every j, later in visits {
    every i in 0..j {
      visits[i].day <= later.day
        and (visits[i].job != later.job
          or (visits[i].day < later.day and visits[i].part is :first and later.part is :follow_up))
    }
  }
}

pub spec fn never_overlap(visits: [Visit]) -> Bool {
  every j, later in visits {
    every i in 0..j {
      visits[i].day != later.day or visits[i].hours.until <= later.hours.from
    }
  }
}

pub spec fn keep_their_gaps(visits: [Visit], jobs: [Job]) -> Bool {
  (every visit in visits { keeps_owed_gap(visit, jobs) }) and every j, later in visits {
    every i in 0..j { keep_any_gap(visits[i], later, jobs) }
  }
}

pub spec fn keeps_owed_gap(visit: Visit, jobs: [Job]) -> Bool {
  if jobs.get(visit.job) is some(job) and job.owed_starts() is some((soonest, latest)) {
    soonest <= visit.day * 24 * 60 + visit.hours.from <= latest
  }
}

pub spec fn keep_any_gap(earlier: Visit, later: Visit, jobs: [Job]) -> Bool {
  if earlier.job == later.job and jobs.get(later.job) is some(job) and job.hour_gap() is some(gap) {
    apart = (later.day - earlier.day) * 24 * 60 + later.hours.from - earlier.hours.from
    60 * gap.least <= apart <= 60 * gap.most
  }
}

// Neither of the visits at `i` and `j`, which is later, has to wait for the other.
spec fn agree(visits: [Visit], jobs: [Job], i: Int, j: Int) -> Bool {
  if 0 <= i < j < visits.size {
    keep_any_gap(visits[i], visits[j], jobs)
      and (j > i + 1
        or visits[i].day != visits[j].day
        or visits[i].hours.until <= visits[j].hours.from)
  }
}

// They differ in nothing but their times of day.
pub spec fn are_alike(visits: [Visit], others: [Visit]) -> Bool {
  visits.size == others.size and every i, visit in visits {
    visit.job == others[i].job
      and visit.part == others[i].part
      and visit.day == others[i].day
      and visit.hours.minutes() == others[i].hours.minutes()
  }
}

// `delayed` is `visits` with some waits added, after which none overlap and every gap is kept.
pub spec fn mends(delayed: [Visit], visits: [Visit], jobs: [Job]) -> Bool {
  are_alike(delayed, visits)
    and never_overlap(delayed)
    and keep_their_gaps(delayed, jobs)
    and every i, visit in visits { visit.hours.from <= delayed[i].hours.from }
}

// Every way to mend the visits has at least this delay.
spec fn Delay.is_needed(self, visits: [Visit], jobs: [Job]) -> Bool {
  @at < visits.size and every delayed: List<Visit> {
    if mends(delayed, visits, jobs) { visits[@at].hours.from + @minutes <= delayed[@at].hours.from }
  }
}

pub spec fn are_for_different_jobs(calls: [Call]) -> Bool {
  every j, later in calls {
    every i in 0..j { calls[i].job != later.job }
  }
}

// If it has a visit for this job on another day, that's the other half of the pair.
pub spec fn Agenda.admits(self, day: Int, call: Call) -> Bool {
  every visit in @visits {
    if visit.job == call.job and visit.day != day {
      visit.part != call.part and (visit.day < day) == (visit.part is :first)
    }
  }
}

pub proof fn days_have_calls(times: Agenda) {
  claim every visit in times.visits { times.has(visit.day, call_for(visit)) }
  claim every day: Day {
    times.has_day(day) == any call: Call { times.has(day, call) }
  }
}
