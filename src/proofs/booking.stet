// What it means for a diary's agenda to go with the outcomes of the jobs.
part of booking

pub spec fn has_whole_pairs(jobs: [Job], outcomes: [Outcome]) -> Bool {
  outcomes.size == jobs.size and every id, outcome in outcomes {
    if outcome is :booked(made) { made.is_whole(jobs[id]) }
  }
}

pub spec fn Booking.is_whole(self, job: Job) -> Bool {
  if job.is_owed() { return @first is none and @follow_up is not none }

  first = @first else return false
  if @follow_up is some(day) {
    job.follow_up is not none and day > first
  } else {
    job.follow_up is none
  }
}

pub spec fn day_of(outcome: Outcome, part: Part) -> Day? {
  :booked(made) = outcome else return none
  if part is :first { made.first } else { made.follow_up }
}

pub spec fn is_booked_on(call: Call, day: Day, jobs: [Job], outcomes: [Outcome]) -> Bool {
  job = jobs.get(call.job) else return false
  outcome = outcomes.get(call.job) else return false
  day_of(outcome, call.part) == day and match call.part {
    :first => call.minutes == job.minutes
    :follow_up => job.follow_up is some(follow_up) and call.minutes == follow_up.minutes
  }
}

// It keeps every gap in hours, and has only booked visits. It has every one that's half of such a
// pair, and every one that shares a day with any of its own.
pub spec fn has_times_for(times: Agenda, jobs: [Job], outcomes: [Outcome]) -> Bool {
  agenda.keep_their_gaps(times.visits, jobs) and every day: Day {
    every call: Call {
      times.has(day, call)
        == (is_booked_on(call, day, jobs, outcomes)
          and (times.has_day(day) or jobs[call.job].is_hourly()))
    }
  }
}

// It isn't booked, and the diary has times for the jobs that are.
pub spec fn Candidate.is_missing_from(self, diary: Diary) -> Bool {
  diary.holds_agenda() and @is_missing_from_agenda(diary.agenda)
}

spec fn Candidate.is_missing_from_agenda(self, times: Agenda) -> Bool {
  @id < @jobs.size
    and has_whole_pairs(@jobs, @outcomes)
    and @outcomes[@id] is :listed(_)
    and has_times_for(times, @jobs, @outcomes)
}

pub spec fn Candidate.is_booked_in(self, diary: Diary, made: Booking) -> Bool {
  @id < @outcomes.size
    and diary.holds_agenda()
    and has_times_for(diary.agenda, @jobs, @outcomes.with_item_at(@id, :booked(made)))
}

spec fn Candidate.needs_time(self, times: Agenda, made: Booking, part: Part) -> Bool {
  @id < @jobs.size
    and day_of(:booked(made), part) is some(day)
    and (@jobs[@id].is_hourly() or times.has_day(day))
}

// Its call is half of this booking, and its others are all that's booked on that day.
spec fn Candidate.is_newcomer(self, newcomer: Newcomer, made: Booking) -> Bool {
  newcomer.call.job == @id
    and @id < @outcomes.size
    and is_booked_on(newcomer.call, newcomer.day, @jobs, @outcomes.with_item_at(@id, :booked(made)))
    and agenda.are_for_different_jobs(newcomer.others)
    and every call: Call {
      newcomer.others.has(call) == is_booked_on(call, newcomer.day, @jobs, @outcomes)
    }
}

proof fn newcomers_complete_the_agenda(
  candidate: Candidate,
  times: Agenda,
  made: Booking,
  newcomers: [Newcomer],
) {
  require candidate.is_missing_from_agenda(times), made.is_whole(candidate.jobs[candidate.id])
  require every newcomer in newcomers { candidate.is_newcomer(newcomer, made) }
  require every j, later in newcomers {
    every i in 0..j {
      newcomers[i].call.part is :first and later.call.part is :follow_up
    }
  }

  require every part: Part {
    candidate.needs_time(times, made, part)
      == any newcomer in newcomers { newcomer.call.part == part }
  }

  spec jobs = candidate.jobs
  spec outcomes = candidate.outcomes.with_item_at(candidate.id, :booked(made))
  claim timing.can_join(times, newcomers, 0)
  claim if newcomers.size == 0 { has_times_for(times, jobs, outcomes) }
  claim every later: Agenda {
    if timing.have_joined(later, times, newcomers, 0)
        and agenda.keep_their_gaps(later.visits, jobs) {
      has_times_for(later, jobs, outcomes)
    }
  } by {
    joining_completes_the_agenda(candidate, times, made, newcomers, later)
  }

  prove every visit in times.visits {
    is_booked_on(agenda.call_for(visit), visit.day, jobs, candidate.outcomes)
  }
}

proof fn joining_completes_the_agenda(
  candidate: Candidate,
  times: Agenda,
  made: Booking,
  newcomers: [Newcomer],
  later: Agenda,
) {
  require candidate.is_missing_from_agenda(times), made.is_whole(candidate.jobs[candidate.id])
  require every newcomer in newcomers { candidate.is_newcomer(newcomer, made) }
  require every part: Part {
    candidate.needs_time(times, made, part)
      == any newcomer in newcomers { newcomer.call.part == part }
  }

  spec jobs = candidate.jobs
  spec outcomes = candidate.outcomes.with_item_at(candidate.id, :booked(made))

  require timing.have_joined(later, times, newcomers, 0), agenda.keep_their_gaps(later.visits, jobs)

  claim has_times_for(later, jobs, outcomes)

  agenda.days_have_calls(times)
  agenda.days_have_calls(later)
  prove every day: Day {
    later.has_day(day) == (times.has_day(day) or any newcomer in newcomers { newcomer.day == day })
  } by {
    prove every newcomer in newcomers { later.has(newcomer.day, newcomer.call) }
  }
}
