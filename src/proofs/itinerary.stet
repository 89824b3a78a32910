// Why laying out a workable schedule gives a draft that passes the checks.
part of itinerary

spec fn calls_on(calls: Calls, day: Day) -> [Call] { calls.get(day) else [] }

spec fn has_no_empty_day(calls: Calls) -> Bool {
  every _, todays in calls { todays.size > 0 }
}

// These are just the calls of the first `count` jobs, and each day's are in the order of the jobs.
spec fn are_calls_for(calls: Calls, jobs: [Job], outcomes: [Outcome], count: Int) -> Bool {
  0 <= count <= jobs.size
    and jobs.size == outcomes.size
    and (every day: Day {
      every call in calls_on(calls, day) {
        call.job < count and is_booked_on(call, day, jobs, outcomes)
      }
    })
    and (every day: Day { are_in_job_order(calls_on(calls, day)) })
    and (every day: Day {
      minutes_of(calls_on(calls, day))
        == range_list(0, count).sum(id => outcomes[id].minutes_on(jobs[id], day))
    })
    and every id in 0..count {
      every part: Part {
        if day_of(outcomes[id], part) is some(day) {
          any call in calls_on(calls, day) { call.job == id and call.part == part }
        }
      }
    }
}

spec fn are_in_job_order(calls: [Call]) -> Bool {
  every j, later in calls {
    every i in 0..j { calls[i].job < later.job }
  }
}

// Of the first `count` jobs, each that isn't booked is listed once, and no other job is.
spec fn lists_just(listed: [Unplaced], outcomes: [Outcome], count: Int) -> Bool {
  (every each in listed { each.job < count }) and every id, outcome in outcomes {
    listed.count(each => each.job == id) == if id < count and outcome is :listed(_) { 1 } else { 0 }
  }
}

spec fn has_time_for(shore: Shore, days: Period, calls: Calls) -> Bool {
  every day in days.first..days.last + 1 {
    are_in_job_order(calls_on(calls, day))
      and minutes_of(calls_on(calls, day)) <= shore.room(day, day == days.first, day == days.last)
  }
}

spec fn are_in_order(visits: [Visit]) -> Bool {
  every j, later in visits {
    every i in 0..j { comes_before(visits[i], later) }
  }
}

spec fn comes_before(earlier: Visit, later: Visit) -> Bool {
  earlier.day < later.day
    or (earlier.day == later.day
      and earlier.job != later.job
      and earlier.hours.until <= later.hours.from)
}

spec fn is_in_free_time(visit: Visit, shore: Shore, days: Period) -> Bool {
  days.has(visit.day)
    and shore.period.has(visit.day)
    and shore.on(visit.day).working_hours(visit.day == days.first, visit.day == days.last)
      is some(hours)
    and hours.from <= visit.hours.from
    and visit.hours.until <= hours.until
}

// On each of the stay's days that it has, its visits are in free time, and make just the day's
// calls.
spec fn has_good_times(times: Agenda, shore: Shore, days: Period, calls: Calls) -> Bool {
  (every visit in times.visits {
    not days.has(visit.day) or is_in_free_time(visit, shore, days)
  })
    and every day: Day {
      if times.has_day(day) {
        every call: Call { times.has(day, call) == calls_on(calls, day).has(call) }
      }
    }
}

spec fn keep_their_times(visits: [Visit], times: Agenda) -> Bool {
  every visit in visits { not times.has_day(visit.day) or times.visits.has(visit) }
}

// These are the visits for just the calls on the stay's days before `end`.
spec fn are_visits_before(
  end: Int,
  visits: [Visit],
  shore: Shore,
  days: Period,
  calls: Calls,
) -> Bool {
  are_in_order(visits)
    and (every visit in visits { visit.day < end and is_in_free_time(visit, shore, days) })
    and (every visit in visits {
      any call in calls_on(calls, visit.day) { makes(visit, call) }
    })
    and every day in days.first..min(end, days.last + 1) {
      every call in calls_on(calls, day) {
        any visit in visits { makes(visit, call) }
      }
    }
}

spec fn is_laid_out(stay: Stay, shore: Shore, days: Period, calls: Calls) -> Bool {
  shore.period.has(days.first)
    and shore.period.has(days.last)
    and stay.out.direction is :out
    and stay.out.day == days.first
    and shore.on(days.first).boat_out == stay.out.hours
    and stay.back.direction is :back
    and stay.back.day == days.last
    and shore.on(days.last).boats_back.has(stay.back.hours)
    and are_visits_before(days.last + 1, stay.visits, shore, days, calls)
    and every visit in stay.visits {
      visit.day < days.last or visit.hours.until <= stay.back.hours.from
    }
}

proof fn stay_has_time(jobs: [Job], shore: Shore, schedule: Schedule, calls: Calls, days: Period) {
  require schedule.is_workable(jobs, shore), schedule.stays.has(days)
  require are_calls_for(calls, jobs, schedule.outcomes, jobs.size)
  claim has_time_for(shore, days, calls)
  claim days.last - days.first <= shore.max_nights
  claim any day in days.first..days.last + 1 { calls_on(calls, day).size > 0 }
}

proof fn stay_has_good_times(
  jobs: [Job],
  shore: Shore,
  schedule: Schedule,
  calls: Calls,
  days: Period,
) {
  require schedule.is_workable(jobs, shore), schedule.stays.has(days)
  require are_calls_for(calls, jobs, schedule.outcomes, jobs.size)
  claim has_good_times(schedule.agenda, shore, days, calls)

  spec times = schedule.agenda
  prove every day: Day {
    every call: Call {
      calls_on(calls, day).has(call) == is_booked_on(call, day, jobs, schedule.outcomes)
    }
  }

  prove every visit in times.visits {
    if days.has(visit.day) { is_in_free_time(visit, shore, days) }
  } by {
    prove calls_on(calls, visit.day).has(agenda.call_for(visit))
    spec work = schedule.work[visit.day - shore.period.first]
    prove work.minutes > 0
    prove shore.fits(visit.day, work, visit.day == days.first, visit.day == days.last)
  }
}

proof fn draft_is_sound(
  asked: Request,
  shore: Shore,
  schedule: Schedule,
  calls: Calls,
  made: Draft,
) {
  require shore.is_true_to(asked), schedule.is_workable(asked.jobs, shore)
  require are_calls_for(calls, asked.jobs, schedule.outcomes, asked.jobs.size)
  require made.stays.size == schedule.stays.size
  require every i, stay in made.stays { is_laid_out(stay, shore, schedule.stays[i], calls) }
  require every stay in made.stays { keep_their_times(stay.visits, schedule.agenda) }
  require lists_just(made.unplaced, schedule.outcomes, asked.jobs.size)
  require made.visits() returns _
  claim checks.is_sound(asked, made)

  spec jobs = asked.jobs
  spec outcomes = schedule.outcomes
  prove every i, stay in made.stays { checks.is_sound_stay(asked, stay) } by {
    stay_has_time(jobs, shore, schedule, calls, schedule.stays[i])
    stay_is_sound(asked, shore, outcomes, calls, schedule.stays[i], stay)
  }

  prove every stay in made.stays {
    every visit in stay.visits {
      visit.job < jobs.size and day_of(outcomes[visit.job], visit.part) == visit.day
    }
  } by {
    prove any call in calls_on(calls, visit.day) { makes(visit, call) }
  }

  spec visits = made.visits()
  prove are_in_order(visits) by { joined_in_order(made.stays) }
  prove every visit in visits {
    visit.job < jobs.size and day_of(outcomes[visit.job], visit.part) == visit.day
  }

  prove every id, outcome in outcomes {
    every part: Part {
      if day_of(outcome, part) is not none {
        any visit in visits { visit.job == id and visit.part == part }
      }
    }
  } by {
    booking_is_visited(jobs, shore, schedule, calls, made.stays, id, :first)
    booking_is_visited(jobs, shore, schedule, calls, made.stays, id, :follow_up)
  }

  prove keep_their_times(visits, schedule.agenda)
  prove every id, job in jobs {
    checks.accounts_for_job(
      job,
      visits.filter(visit => visit.job == id),
      made.unplaced.count(each => each.job == id),
    )
  } by {
    hours_are_kept(visits, jobs, outcomes, schedule.agenda, id)
    own_visits_are_whole(visits, id, job, outcomes[id], shore.period)
  }
}

proof fn stay_is_sound(
  asked: Request,
  shore: Shore,
  outcomes: [Outcome],
  calls: Calls,
  days: Period,
  stay: Stay,
) {
  require shore.is_true_to(asked), search.are_right_for(asked.jobs, outcomes, shore.period)
  require are_calls_for(calls, asked.jobs, outcomes, asked.jobs.size)
  require has_time_for(shore, days, calls), days.last - days.first <= shore.max_nights
  require any day in days.first..days.last + 1 { calls_on(calls, day).size > 0 }
  require is_laid_out(stay, shore, days, calls)
  claim checks.is_sound_stay(asked, stay)

  prove every day in days.first..days.last + 1 {
    shore.period.has(day)
      and shore.on(day).is_true_to(asked, day)
      and not shore.on(day).is_unavailable
  }

  prove every away in asked.vet.away { away.last < days.first or days.last < away.first } by {
    prove if away.first <= days.last and days.first <= away.last {
      shore.on(max(away.first, days.first)).is_unavailable
    }
  }

  prove stay.visits.size > 0
  prove every visit in stay.visits {
    asked.vet.works_on(visit.day)
      and asked.vet.hours.from <= visit.hours.from
      and visit.hours.until <= asked.vet.hours.until
  }

  prove every visit in stay.visits {
    visit.day > days.first or visit.hours.from >= stay.out.hours.until
  }

  prove every visit in stay.visits {
    is_booked_on(
      Call { job: visit.job, part: visit.part, minutes: visit.hours.minutes() },
      visit.day,
      asked.jobs,
      outcomes,
    )
  }
}

proof fn joined_in_order(stays: [Stay]) {
  require every stay in stays { are_in_order(stay.visits) }
  require every stay in stays {
    every visit in stay.visits { stay.out.day <= visit.day <= stay.back.day }
  }

  require every j, later in stays {
    every i in 0..j { stays[i].back.day < later.out.day }
  }

  claim are_in_order(stays.flat_map(stay => stay.visits))

  if stays.size > 0 { joined_in_order(stays[..stays.size - 1]) }
}

proof fn booking_is_visited(
  jobs: [Job],
  shore: Shore,
  schedule: Schedule,
  calls: Calls,
  stays: [Stay],
  id: Int,
  part: Part,
) {
  require schedule.is_workable(jobs, shore), 0 <= id < jobs.size
  require are_calls_for(calls, jobs, schedule.outcomes, jobs.size)
  require stays.size == schedule.stays.size
  require every i, stay in stays { is_laid_out(stay, shore, schedule.stays[i], calls) }
  claim if day_of(schedule.outcomes[id], part) is not none {
    any visit in stays.flat_map(stay => stay.visits) { visit.job == id and visit.part == part }
  }

  if day_of(schedule.outcomes[id], part) is some(day) {
    prove cover.is_in_a_stay(schedule.stays, day)
    prove any stay in stays {
      any visit in stay.visits { visit.job == id and visit.part == part }
    }
  }
}

spec fn keep_hours(visits: [Visit], id: Int, job: Job) -> Bool {
  (every visit in visits {
    if visit.job == id and job.owed_starts() is some((soonest, latest)) {
      soonest <= visit.day * 24 * 60 + visit.hours.from <= latest
    }
  })
    and every first in visits {
      every second in visits {
        if first.job == id
            and second.job == id
            and first.day < second.day
            and job.hour_gap() is some(gap) {
          gap.allows((second.day - first.day) * 24 * 60 + second.hours.from - first.hours.from)
        }
      }
    }
}

// Each booked half of a pair with a gap in hours is in the agenda, which keeps that gap.
proof fn hours_are_kept(visits: [Visit], jobs: [Job], outcomes: [Outcome], times: Agenda, id: Int) {
  require 0 <= id < jobs.size, has_whole_pairs(jobs, outcomes)
  require booking.has_times_for(times, jobs, outcomes), keep_their_times(visits, times)
  require every visit in visits {
    if visit.job == id { day_of(outcomes[id], visit.part) == visit.day }
  }

  claim keep_hours(visits, id, jobs[id])

  prove every visit in visits {
    if visit.job == id and jobs[id].is_hourly() { times.visits.has(visit) }
  } by {
    spec minutes = if visit.part is :follow_up and jobs[id].follow_up is some(later) {
      later.minutes
    } else {
      jobs[id].minutes
    }

    prove times.has(visit.day, Call { job: visit.job, part: visit.part, minutes })
  }
}

proof fn own_visits_are_whole(
  visits: [Visit],
  id: Int,
  job: Job,
  outcome: Outcome,
  timetable: Period,
) {
  require are_in_order(visits)
  require if outcome is :booked(made) { made.is_right_for(job, timetable) }
  require every visit in visits {
    if visit.job == id { day_of(outcome, visit.part) == visit.day }
  }

  require every part: Part {
    if day_of(outcome, part) is not none {
      any visit in visits { visit.job == id and visit.part == part }
    }
  }

  require keep_hours(visits, id, job)

  spec own = visits.filter(visit => visit.job == id)
  claim checks.accounts_for_job(job, own, if outcome is :listed(_) { 1 } else { 0 })

  prove every j, later in own {
    every i in 0..j { own[i].day < later.day }
  }

  if own.size >= 2 { prove own[0].day < own[1].day }
}
