// Turns a schedule's days into sailings and times of day.
part proofs/itinerary

import ./agenda { Agenda, Call, makes, minutes_of, one_after_another }
import ./booking { Outcome, day_of, has_whole_pairs, is_booked_on }
import ./checks
import ./cover
import ./dates { Day, Hours, Period }
import ./draft { Draft, Part, Stay, Unplaced, Visit }
import ./request { Job, Minutes, Request }
import ./search { Schedule }
import ./shore { Shore }
import ./timetable { Sailing }

type Calls = Map<Day, List<Call>>

pub fn lay_out(asked: Request, shore: Shore, schedule: Schedule) -> Draft {
  proved require shore.is_true_to(asked) and schedule.is_workable(asked.jobs, shore)
  claim if result.visits() returns _ { checks.is_sound(asked, result) }

  calls = calls_by_day(asked.jobs, schedule.outcomes)
  prove every days in schedule.stays {
    has_time_for(shore, days, calls) and has_good_times(schedule.agenda, shore, days, calls)
  } by {
    stay_has_time(asked.jobs, shore, schedule, calls, days)
    stay_has_good_times(asked.jobs, shore, schedule, calls, days)
  }

  var stays = List<Stay>()
  for at, days in schedule.stays {
    invariant stays.size == at

    stays.push(lay_out_stay(shore, days, calls, schedule.agenda))
  }

  made = Draft { stays, unplaced: unplaced(schedule.outcomes) }
  prove if made.visits() returns _ { checks.is_sound(asked, made) } by {
    draft_is_sound(asked, shore, schedule, calls, made)
  }

  made
}

fn calls_by_day(jobs: [Job], outcomes: [Outcome]) -> Calls {
  proved require has_whole_pairs(jobs, outcomes)
  claim are_calls_for(result, jobs, outcomes, jobs.size) and has_no_empty_day(result)

  var calls = Calls()
  for id, job in jobs {
    invariant are_calls_for(calls, jobs, outcomes, id) and has_no_empty_day(calls)

    :booked(made) = outcomes[id] else continue
    if made.first is some(day) {
      add_call(edit calls, day, Call { job: id, part: :first, minutes: job.minutes })
    }

    if made.follow_up is some(day) and job.follow_up is some(follow_up) {
      add_call(edit calls, day, Call { job: id, part: :follow_up, minutes: follow_up.minutes })
    }
  }

  calls
}

fn add_call(edit calls: Calls, day: Day, call: Call) {
  claim calls_on(calls, day) == calls_on(old calls, day) + [call]
  claim if has_no_empty_day(old calls) { has_no_empty_day(calls) }
  claim every other: Day {
    other == day or calls_on(calls, other) == calls_on(old calls, other)
  }

  calls.get_or_insert(day, []).push(call)
}

fn unplaced(outcomes: [Outcome]) -> List<Unplaced> {
  claim lists_just(result, outcomes, outcomes.size)

  var listed = List<Unplaced>()
  for id, outcome in outcomes {
    if outcome is :listed(reason) { listed.push(Unplaced { job: id, reason }) }
  }

  listed
}

fn lay_out_stay(shore: Shore, days: Period, calls: Calls, times: Agenda) -> Stay {
  proved require has_time_for(shore, days, calls) and has_no_empty_day(calls)
  proved require has_good_times(times, shore, days, calls)
  claim is_laid_out(result, shore, days, calls) and keep_their_times(result.visits, times)
  claim never panics

  var visits = List<Visit>()
  for day in days.first..days.last + 1 {
    invariant are_visits_before(day, visits, shore, days, calls) and keep_their_times(visits, times)

    todays = calls.get(day) else continue
    prove minutes_of(todays) > 0
    hours = shore.on(day).working_hours(arrives: day == days.first, leaves: day == days.last)
      else panic("work is only booked on a day that has time for it")

    visits.append(lay_out_day(todays, day, hours, times))
  }

  free_from = if visits.last() is some(last) and last.day == days.last {
    last.hours.until
  } else {
    0
  }

  out = shore.on(days.first).boat_out else panic("a stay begins on a day with a boat out")
  back = shore.on(days.last).boats_back.first_where(boat => boat.from >= free_from)
    else panic("a stay's work ends before its last boat")

  Stay {
    out: Sailing { direction: :out, day: days.first, hours: out },
    back: Sailing { direction: :back, day: days.last, hours: back },
    visits,
  }
}

fn lay_out_day(calls: [Call], day: Day, hours: Hours, times: Agenda) -> List<Visit> {
  proved require minutes_of(calls) <= hours.until - hours.from and are_in_job_order(calls)
  proved require every visit in times.visits { visit.day != day or hours.holds(visit.hours) }
  proved require if times.has_day(day) {
    every call: Call { times.has(day, call) == calls.has(call) }
  }

  claim are_in_order(result) and keep_their_times(result, times)
  claim every visit in result { visit.day == day and hours.holds(visit.hours) }
  claim every visit in result {
    any call in calls { makes(visit, call) }
  }

  claim every call in calls {
    any visit in result { makes(visit, call) }
  }

  claim never panics

  timed = times.on(day)
  proof agenda.days_have_calls(times)
  if timed.is_empty() { one_after_another(calls, day, hours) } else { copy timed }
}
