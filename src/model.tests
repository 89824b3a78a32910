// Finds the best possible score, or why a job can't be booked, by trying every way to book the
// jobs. It's written from the spec, and uses none of the planner's code.
import ./dates { Period }
import ./draft { Draft, Reason }
import ./request { Job, Request }
import ./timetable { Sailing }

// Jobs not placed, crossings and nights. Lower is better.
pub type Score = (Int, Int, Int)

// `room` has the working minutes of each day, from `first` on. Here and in `work`, days are counted
// from the timetable's first.
data Trip { first: Int, room: List<Int> }

pub fn best_score(asked: Request) -> Score {
  period = asked.ferry.period()
  var work = List.filled(period.size(), 0)
  best_from(asked.jobs, period, every_trip(asked), edit work)
    else panic("she can always stay at home")
}

// Returns the reason to give for each job that the draft lists. That's none for a job that could be
// added, on any stays, with the draft's visits left on their days.
pub fn reasons(asked: Request, made: Draft) -> List<Reason?> {
  period = asked.ferry.period()
  trips = every_trip(asked)
  no_work = List.filled(period.size(), 0)
  var booked_work = copy no_work
  for stay in made.stays {
    for visit in stay.visits {
      booked_work[visit.day - period.first] += visit.hours.until - visit.hours.from
    }
  }

  working_day = asked.vet.hours.until - asked.vet.hours.from
  made.unplaced.map(listed => {
    job = asked.jobs[listed.job]
    if job.minutes > working_day or (job.follow_up?.minutes else 0) > working_day {
      some(Reason.too_long)
    } else if job.window.last < period.first or period.last < job.window.first {
      some(Reason.outside_timetable)
    } else if not can_add(Job { ..job, follow_up: none }, period, trips, no_work) {
      some(Reason.no_stay)
    } else if not can_add(job, period, trips, no_work) {
      some(Reason.no_follow_up)
    } else if not can_add(job, period, trips, booked_work) {
      some(Reason.crowded_out)
    } else {
      none
    }
  })
}

// `work` has the minutes for each day of the timetable.
pub fn has_stays_for(asked: Request, work: [Int]) -> Bool {
  least_travel(every_trip(asked), work) is not none
}

fn can_add(job: Job, period: Period, trips: [Trip], work: [Int]) -> Bool {
  ways_to_do(job, period).any(way => {
    var more = copy work
    for (day, minutes) in way { more[day] += minutes }
    least_travel(trips, more) is not none
  })
}

fn every_sailing(asked: Request) -> List<Sailing> {
  var sailings = List<Sailing>()
  period = asked.ferry.period()
  for day in period.first..=period.last {
    for service in asked.ferry.seasons.flat_map(season => season.services) {
      sailing = Sailing { direction: service.direction, day, hours: service.hours }
      if asked.ferry.is_real(sailing) { sailings.push(sailing) }
    }
  }

  sailings
}

// They're in order of their first days.
fn every_trip(asked: Request) -> List<Trip> {
  vet = asked.vet
  sailings = every_sailing(asked)
  var trips = List<Trip>()
  for out in sailings.filter(sailing => sailing.direction is :out) {
    for back in sailings.filter(sailing => sailing.direction is :back) {
      if not (0 <= back.day - out.day <= vet.max_nights) { continue }
      if vet.away.any(away => away.first <= back.day and out.day <= away.last) { continue }

      room = List.filled_by(back.day - out.day + 1, night => {
        day = out.day + night
        from = max(day * 1440 + vet.hours.from, out.day * 1440 + out.hours.until)
        until = min(day * 1440 + vet.hours.until, back.day * 1440 + back.hours.from)
        if vet.weekdays.has(dates.weekday(day)) { max(until - from, 0) } else { 0 }
      })

      trips.push_unique(Trip { first: out.day - asked.ferry.period().first, room })
    }
  }

  trips
}

// Returns each way to do the job, as a list of (day, minutes).
fn ways_to_do(job: Job, period: Period) -> List<List<(Int, Int)>> {
  var ways = List<List<(Int, Int)>>()
  for due in job.window.first..=job.window.last {
    day = due - period.first
    match job.follow_up {
      none => ways.push([(day, job.minutes)])
      some(later) => {
        :days(range) = later.gap else panic("the model has no times of day yet")
        for gap in range.least..=range.most {
          ways.push([(day, job.minutes), (day + gap, later.minutes)])
        }
      }
    }
  }

  ways.filter(way => way.all(((day, _)) => 0 <= day < period.size()))
}

fn best_from(jobs: [Job], period: Period, trips: [Trip], edit work: List<Int>) -> Score? {
  travel = try least_travel(trips, work)
  job = jobs.first() else return travel

  without = try best_from(jobs[1..], period, trips, edit work)
  var best = (without.0 + 1, without.1, without.2)
  for way in ways_to_do(job, period) {
    for (day, minutes) in way { work[day] += minutes }
    if best_from(jobs[1..], period, trips, edit work) is some(score) and score < best {
      best = score
    }

    for (day, minutes) in way { work[day] -= minutes }
  }

  best
}

// Works backward, so that `from_day[d]` is the least travel for the work on day d and later.
fn least_travel(trips: [Trip], work: [Int]) -> Score? {
  var from_day = List<Score?>.filled(work.size + 1, none), untried = trips.size
  from_day[work.size] = (0, 0, 0)
  for day in reverse 0..work.size {
    if work[day] == 0 { from_day[day] = from_day[day + 1] }
    while untried > 0 and trips[untried - 1].first == day {
      untried -= 1
      room = trips[untried].room
      if any night, minutes in room { work[day + night] > minutes } { continue }

      (_, crossings, nights) = from_day[day + room.size] else continue
      score = (0, crossings + 2, nights + room.size - 1)
      if from_day[day] is some(best) and best <= score { continue }
      from_day[day] = score
    }
  }

  from_day[0]
}
