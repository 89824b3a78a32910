// Turns a schedule's days into sailings and times of day.
import ./dates { Day, Hours, Period }
import ./draft { Draft, Part, Stay, Unplaced, Visit }
import ./request { Job, Minutes }
import ./search { Schedule }
import ./shore { Shore }
import ./timetable { Sailing }

// A visit that has a day, but no time yet.
data Call { job: Size, part: Part, minutes: Minutes }

pub fn lay_out(jobs: [Job], shore: Shore, schedule: Schedule) -> Draft {
  var calls = Map<Day, List<Call>>(), unplaced = List<Unplaced>()
  for id, job in jobs {
    match schedule.outcomes[id] {
      :listed(reason) => unplaced.push(Unplaced { job: id, reason })
      :booked(booking) => {
        calls.get_or_insert(booking.first, [])
          .push(Call { job: id, part: :first, minutes: job.minutes })
        if booking.follow_up is some(day) and job.follow_up is some(follow_up) {
          call = Call { job: id, part: :follow_up, minutes: follow_up.minutes }
          calls.get_or_insert(day, []).push(call)
        }
      }
    }
  }

  Draft { stays: schedule.stays.map(days => lay_out_stay(shore, days, calls)), unplaced }
}

fn lay_out_stay(shore: Shore, days: Period, calls: Map<Day, List<Call>>) -> Stay {
  var visits = List<Visit>()
  for day in days.first..=days.last {
    todays = calls.get(day) else continue
    hours = shore.on(day).working_hours(arrives: day == days.first, leaves: day == days.last)
      else panic("work is only booked on a day that has time for it")

    var from = hours.from
    for call in todays {
      until = from + call.minutes
      visits.push(Visit { job: call.job, part: call.part, day, hours: Hours { from, until } })
      from = until
    }
  }

  free_from = if visits.last() is some(last) and last.day == days.last {
    last.hours.until
  } else {
    0
  }

  out = shore.on(days.first).boat_out else panic("a stay begins on a day with a boat out")
  back = shore.on(days.last).boats_back.first_where(boat => boat.from >= free_from)
    else panic("a stay's work ends before its last boat")

  Stay {
    out: Sailing { direction: :out, day: days.first, hours: out },
    back: Sailing { direction: :back, day: days.last, hours: back },
    visits,
  }
}
