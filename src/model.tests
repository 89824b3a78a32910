// Finds the best possible score, or why a job can't be booked, by trying every way to book the
// jobs. It's written from the spec, and uses none of the planner's code.
import ./dates { Period }
import ./draft { Draft, Reason, Visit }
import ./request { HourGap, Job, Request }
import ./timetable { Sailing }

// Owed follow-ups not placed, jobs not placed, which include those, and moved visits.
pub data Losses { owed: Int = 0, jobs: Int = 0, moved: Int = 0 }

pub Losses is Ordered

// Those, and then crossings and nights. Lower is better.
pub type Score = (Losses, Int, Int)

// Minutes since midnight. It's empty if `until` isn't after `from`.
data Span { from: Int, until: Int }

// `free` has the working time of each day, from `first` on. Here and below, days are counted from
// the timetable's first.
data Trip { first: Int, free: List<Span> }

// A day's work, and any hours that she has to be free for.
data Need { minutes: Int = 0, hours: Span? = none }

// A visit with no time.
data Task { job: Int, day: Int, minutes: Int }

// The visits that are booked on a day.
data Booked { times: List<Span> = [], keeps_times: Bool = false }

// A search through every way to book the jobs. `tasks` and `work` are for those booked so far.
type Trial {
  jobs: [Job],
  promised: [Visit],
  period: Period,
  trips: [Trip],
  tasks: List<Task>,
  work: List<Need>,
  best: Score?,
}

pub fn best_score(asked: Request, promised: [Visit] = []) -> Score {
  period = asked.ferry.period()
  trips = every_trip(asked)
  var trial = Trial {
    jobs: asked.jobs,
    promised,
    period,
    trips,
    tasks: [],
    work: List.filled(period.size(), Need {}),
    best: none,
  }

  trial.try_bookings(next: 0, losses: Losses {})
  trial.best else panic("she can always stay at home")
}

// Returns the reason to give for each job that the draft lists. That's none for a job that could be
// added, on any stays, with the draft's visits left on their days. On a day that has half of a pair
// with a gap in hours, they're left at their times too. Only other owed follow-ups may be in the
// way of one that's owed.
pub fn reasons(asked: Request, made: Draft) -> List<Reason?> {
  period = asked.ferry.period()
  trips = every_trip(asked)
  no_work = List.filled(period.size(), Booked {})
  all_work = booked_work(asked, made.visits())
  owed_work = booked_work(asked, made.visits().filter(visit => owes(asked.jobs[visit.job])))
  working_day = asked.vet.hours.until - asked.vet.hours.from
  made.unplaced.map(listed => {
    job = asked.jobs[listed.job]
    any_day = Job { ..job, not_on: [] }
    is_owed = owes(job)
    if asked.vet.start is some(start) and was_due_before(job, start) {
      some(Reason.overdue)
    } else if (not is_owed and job.minutes > working_day)
        or (job.follow_up?.minutes else 0) > working_day {
      some(Reason.too_long)
    } else if not is_owed and (job.window.last < period.first or period.last < job.window.first) {
      some(Reason.outside_timetable)
    } else if not is_owed
        and not can_add(Job { ..any_day, follow_up: none }, period, trips, no_work) {
      some(Reason.no_stay)
    } else if not can_add(any_day, period, trips, no_work) {
      some(Reason.no_follow_up)
    } else if not can_add(job, period, trips, no_work) {
      some(Reason.farm_closed)
    } else if not can_add(job, period, trips, if is_owed { owed_work } else { all_work }) {
      some(Reason.crowded_out)
    } else {
      none
    }
  })
}

fn booked_work(asked: Request, visits: [Visit]) -> List<Booked> {
  period = asked.ferry.period()
  var work = List.filled(period.size(), Booked {})
  for visit in visits {
    edit booked = work[visit.day - period.first]
    booked.times.push(Span { from: visit.hours.from, until: visit.hours.until })
    if gap_in_hours(asked.jobs[visit.job]) is not none { booked.keeps_times = true }
  }

  work
}

pub fn owes(job: Job) -> Bool { job.follow_up?.first_done is not none }

fn was_due_before(job: Job, start: Int) -> Bool {
  later = job.follow_up else return job.window.last < start
  done = later.first_done else return job.window.last < start
  match later.gap {
    :days(gap) => done.day + gap.most < start
    :hours(gap) => done_at(job, origin: start) is some(began) and began + 60 * gap.most < 0
  }
}

// Returns when the job's first visit began, if it's done, in minutes since the start of `origin`.
fn done_at(job: Job, origin: Int) -> Int? {
  done = try job.follow_up?.first_done
  1440 * (done.day - origin) + try done.time
}

// `work` has the minutes for each day of the timetable.
pub fn has_stays_for(asked: Request, work: [Int]) -> Bool {
  least_travel(every_trip(asked), work.map(minutes => Need { minutes })) is not none
}

// Returns the job and the start of each of the draft's visits, as they should be on its stays and
// its days. Only a day that has half of a pair with a gap in hours may have an order of its own.
pub fn right_starts(asked: Request, made: Draft) -> List<(Int, Int)>? {
  origin = asked.ferry.period().first
  var order = List<Task>(), free = List.filled(asked.ferry.period().size(), Need {})
  for stay in made.stays {
    for day in stay.out.day..=stay.back.day {
      free[day - origin].hours = free_time(asked, stay.out, stay.back, day)
      var todays = stay.visits.filter(visit => visit.day == day)
      if todays.all(visit => gap_in_hours(asked.jobs[visit.job]) is none) {
        todays.sort_by(visit => visit.job)
      }

      for visit in todays {
        minutes = visit.hours.until - visit.hours.from
        order.push(Task { job: visit.job, day: day - origin, minutes })
      }
    }
  }

  starts = try earliest_starts(asked.jobs, origin, order, free)
  List.filled_by(order.size, at => (order[at].job, starts[at]))
}

fn gap_in_hours(job: Job) -> HourGap? {
  if job.follow_up?.gap is some(:hours(gap)) { gap } else { none }
}

// Returns each task's start in this order, or none if some would have to end after its day's hours.
fn earliest_starts(jobs: [Job], origin: Int, order: [Task], work: [Need]) -> List<Int>? {
  var starts = List<Int>(), ends_by = List<Int>()
  for task in order {
    var hours = try work[task.day].hours
    job = jobs[task.job]
    if gap_in_hours(job) is some(gap) and done_at(job, origin + task.day) is some(began) {
      hours.from = max(hours.from, began + 60 * gap.least)
      hours.until = min(hours.until, began + 60 * gap.most + task.minutes)
    }

    starts.push(hours.from)
    ends_by.push(hours.until)
  }

  loop {
    before = copy starts
    for j, later in order {
      for i, earlier in order[..j] {
        apart = 1440 * (later.day - earlier.day)
        if apart == 0 { starts[j] = max(starts[j], starts[i] + earlier.minutes) }
        if earlier.job == later.job and gap_in_hours(jobs[later.job]) is some(gap) {
          starts[j] = max(starts[j], starts[i] + 60 * gap.least - apart)
          starts[i] = max(starts[i], starts[j] + apart - 60 * gap.most)
        }
      }
    }

    if any at, task in order { starts[at] + task.minutes > ends_by[at] } { return none }
    if starts == before { return starts }
  }
}

fn can_add(job: Job, period: Period, trips: [Trip], booked: [Booked]) -> Bool {
  done: List<(Int, Int)> = if done_at(job, period.first) is some(began) {
    [(began, began)]
  } else {
    []
  }

  ways_to_do(job, period).any(way => {
    var work = booked.map(day => day.need())
    for (day, minutes) in way { work[day].minutes += minutes }
    least_travel(trips, work) is not none and has_times(job, way, trips, booked, edit work, done)
  })
}

fn Booked.need(self) -> Need {
  minutes = @times.sum(time => time.until - time.from)
  if not @keeps_times { return Need { minutes } }
  Need { minutes, hours: Span { from: @times[0].from, until: @times[@times.size - 1].until } }
}

// Tries each of the hours that a trip could give on the way's days. `earlier` has the day of the
// job's first visit and when that could start, once its hours have been chosen.
fn has_times(
  job: Job,
  way: [(Int, Int)],
  trips: [Trip],
  booked: [Booked],
  edit work: List<Need>,
  earlier: [(Int, Int)],
) -> Bool {
  (day, minutes) = way.first() else return least_travel(trips, work) is not none
  need = work[day]
  for hours in hours_on_offer(trips, day, need) {
    starts = booked[day].openings(hours, minutes)
      .map(((soonest, latest)) => (1440 * day + soonest, 1440 * day + latest))

    work[day].hours = hours
    is_found = not starts.is_empty()
      and (earlier.is_empty() or can_keep_hours(job, earlier, starts))
      and has_times(job, way[1..], trips, booked, edit work, starts)

    work[day] = need
    if is_found { return true }
  }

  false
}

fn can_keep_hours(job: Job, firsts: [(Int, Int)], seconds: [(Int, Int)]) -> Bool {
  gap = gap_in_hours(job) else return true
  firsts.any(first => {
    seconds.any(
      second => second.1 - first.0 >= 60 * gap.least and second.0 - first.1 <= 60 * gap.most
    )
  })
}

// Returns the soonest and the latest start of each way to add a visit within these hours.
fn Booked.openings(self, hours: Span, minutes: Int) -> List<(Int, Int)> {
  var ranges = List<(Int, Int)>()
  if @keeps_times {
    var from = hours.from
    for time in @times {
      ranges.push((from, time.from - minutes))
      from = time.until
    }

    ranges.push((from, hours.until - minutes))
  } else {
    var ahead = Set.of([0])
    for time in @times {
      ahead.extend(ahead.keys().map(sum => sum + time.until - time.from))
    }

    for sum in ahead {
      ranges.push((hours.from + sum, hours.until - minutes - (@need().minutes - sum)))
    }
  }

  ranges.filter(((soonest, latest)) => soonest <= latest)
}

// Returns the working hours that some trip has on this day, if they're enough for it.
fn hours_on_offer(trips: [Trip], day: Int, need: Need) -> List<Span> {
  var offers = List<Span>()
  for trip in trips {
    if trip.free.get(day - trip.first) is some(free) and free.meets(need) {
      offers.push_unique(free)
    }
  }

  offers
}

fn Span.meets(self, need: Need) -> Bool {
  need.minutes <= max(@until - @from, 0)
    and if need.hours is some(hours) { @from <= hours.from and hours.until <= @until } else { true }
}

fn every_sailing(asked: Request) -> List<Sailing> {
  var sailings = List<Sailing>()
  period = asked.ferry.period()
  for day in period.first..=period.last {
    for service in asked.ferry.seasons.flat_map(season => season.services) {
      sailing = Sailing { direction: service.direction, day, hours: service.hours }
      if asked.ferry.is_real(sailing) { sailings.push(sailing) }
    }
  }

  sailings
}

// They're in order of their first days.
fn every_trip(asked: Request) -> List<Trip> {
  vet = asked.vet
  sailings = every_sailing(asked)
  var trips = List<Trip>()
  for out in sailings.filter(sailing => sailing.direction is :out) {
    for back in sailings.filter(sailing => sailing.direction is :back) {
      if not (0 <= back.day - out.day <= vet.max_nights) { continue }
      if vet.away.any(away => away.first <= back.day and out.day <= away.last) { continue }
      if vet.start is some(start) and out.day < start { continue }

      free = List.filled_by(back.day - out.day + 1, night => {
        free_time(asked, out, back, out.day + night)
      })

      trips.push_unique(Trip { first: out.day - asked.ferry.period().first, free })
    }
  }

  trips
}

fn free_time(asked: Request, out: Sailing, back: Sailing, day: Int) -> Span {
  vet = asked.vet
  if not vet.weekdays.has(dates.weekday(day)) { return Span { from: 0, until: 0 } }
  Span {
    from: max(vet.hours.from, (out.day - day) * 1440 + out.hours.until),
    until: min(vet.hours.until, (back.day - day) * 1440 + back.hours.from),
  }
}

// Returns each way to do the job, as a list of (day, minutes).
fn ways_to_do(job: Job, period: Period) -> List<List<(Int, Int)>> {
  var ways = List<List<(Int, Int)>>()
  done = job.follow_up?.first_done?.day
  for due in (done else job.window.first)..=(done else job.window.last) {
    day = due - period.first
    match job.follow_up {
      none => ways.push([(day, job.minutes)])
      some(later) => {
        (least, most) = match later.gap {
          :days(range) => (Int(range.least), Int(range.most))
          :hours(range) => (range.least / 24, range.most / 24 + 1)
        }

        first: List<(Int, Int)> = if done is none { [(day, job.minutes)] } else { [] }
        for gap in least..=most { ways.push(first + [(day + gap, later.minutes)]) }
      }
    }
  }

  ways.retain(way => way.all(((day, _)) => 0 <= day < period.size()))
  for days in job.not_on {
    ways.retain(way => not way.any(((day, _)) => days.first <= period.first + day <= days.last))
  }

  ways
}

// Returns the score with no more work or hours than it has now, if that's better than the best.
fn Trial.better_score(self, losses: Losses) -> Score? {
  (crossings, nights) = try least_travel(@trips, @work)
  score = (losses, crossings, nights)
  if @best is some(best) and best <= score { none } else { score }
}

fn Trial.try_bookings(edit self, next: Int, losses: Losses) {
  if @better_score(losses) is none { return }
  if next == @jobs.size {
    hourly = @tasks.filter(task => gap_in_hours(@jobs[task.job]) is not none)
    days = Set.of(hourly.map(task => task.day)).keys().sorted()
    @try_hours(days, done: 0, losses: losses)
    return
  }

  promised = @promised.filter(was => was.job == next)
  for way in ways_to_do(@jobs[next], @period) {
    for (day, minutes) in way {
      @tasks.push(Task { job: next, day, minutes })
      @work[day].minutes += minutes
    }

    moved = promised.count(was => {
      (day, _) = way[if was.part is :first { 0 } else { way.size - 1 }]
      @period.first + day != was.day
    })

    @try_bookings(next + 1, Losses { ..losses, moved: losses.moved + moved })
    for (day, minutes) in way {
      _ = @tasks.pop()
      @work[day].minutes -= minutes
    }
  }

  @try_bookings(next + 1, Losses {
    owed: losses.owed + if owes(@jobs[next]) { 1 } else { 0 },
    jobs: losses.jobs + 1,
    moved: losses.moved + promised.size,
  })
}

// `days` are those that have half of a pair with a gap in hours.
fn Trial.try_hours(edit self, days: [Int], done: Int, losses: Losses) {
  score = @better_score(losses) else return
  if done == days.size {
    if @has_order(@tasks.filter(task => days.has(task.day)), []) { @best = score }
    return
  }

  day = days[done]
  for hours in hours_on_offer(@trips, day, @work[day]) {
    @work[day].hours = hours
    @try_hours(days, done + 1, losses)
  }

  @work[day].hours = none
}

// Returns whether the rest of the tasks can follow these, in any order that keeps their days.
fn Trial.has_order(self, rest: [Task], order: [Task]) -> Bool {
  if earliest_starts(@jobs, @period.first, order, @work) is none { return false }

  day = rest.map(task => task.day).min() else return true
  rest.any(next => {
    next.day == day and @has_order(rest.filter(task => task != next), order + [next])
  })
}

// Works backward, so that `from_day[d]` is the least crossings and nights for the work from day d
// on.
fn least_travel(trips: [Trip], work: [Need]) -> (Int, Int)? {
  var from_day = List<(Int, Int)?>.filled(work.size + 1, none), untried = trips.size
  from_day[work.size] = (0, 0)
  for day in reverse 0..work.size {
    if work[day].minutes == 0 { from_day[day] = from_day[day + 1] }
    while untried > 0 and trips[untried - 1].first == day {
      untried -= 1
      free = trips[untried].free
      if any night, hours in free { not hours.meets(work[day + night]) } { continue }

      (crossings, nights) = from_day[day + free.size] else continue
      score = (crossings + 2, nights + free.size - 1)
      if from_day[day] is some(best) and best <= score { continue }
      from_day[day] = score
    }
  }

  from_day[0]
}
