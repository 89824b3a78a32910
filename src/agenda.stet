// The visits whose times of day are set, which are all those on a day that has half of a pair with
// a gap in hours. Once each day's order is chosen, a visit only ever has to wait for another: for
// the one before it to end, or so as not to start too long before its follow-up, or too soon after
// its first visit, which may be one that's done.
part proofs/agenda

import ./dates { Day, Hours, Minute }
import ./draft { Part, Visit }
import ./request { Job, Minutes }

// Checking one visit takes about as long as this many of the diary's steps.
const effort_per_check = 10

// A visit that has a day, but no time yet.
pub data Call { job: Size, part: Part, minutes: Minutes }

pub type Agenda { pub readonly visits: List<Visit> }
  claim are_lined_up(@visits) and never_overlap(@visits)

// The visit at this position has to start so much later.
data Delay { at: Size, minutes: Minutes }

pub fn Agenda.new() -> Agenda { Agenda { visits: [] } }

pub fn Agenda.on(self, day: Day) -> [Visit] {
  claim are_lined_up(result) and never_overlap(result)
  claim every visit in result { visit.day == day and @visits.has(visit) }
  claim every visit in @visits { visit.day != day or result.has(visit) }

  @visits[@place_of(day)..@place_of(day + 1)]
}

pub fn Agenda.calls_on(self, day: Day) -> List<Call> {
  claim are_for_different_jobs(result) and (result.size > 0) == @has_day(day)
  claim every call: Call { result.has(call) == @has(day, call) }

  @on(day).map(call_for)
}

pub fn call_for(visit: Visit) -> Call {
  Call { job: visit.job, part: visit.part, minutes: visit.hours.minutes() }
}

pub fn Agenda.has_job(self, id: Size) -> Bool { @visits.any(visit => visit.job == id) }

// Returns the hours from the start of the day's first visit to the end of its last.
pub fn Agenda.span_on(self, day: Day) -> Hours? {
  claim every visit in @visits {
    if visit.day == day { result is some(span) and span.holds(visit.hours) }
  }

  todays = @on(day)
  Hours { from: (try todays.first()).hours.from, until: (try todays.last()).hours.until }
}

// Puts these calls in place of the day's visits, in this order and from the start of these hours,
// and then delays any visit that has to wait. Returns none if no waits would keep every gap.
pub fn Agenda.with_day(
  self,
  jobs: [Job],
  day: Day,
  calls: [Call],
  hours: Hours,
  edit effort: Int,
) -> Agenda? {
  proved require minutes_of(calls) <= hours.minutes() and keep_their_gaps(@visits, jobs)
  proved require are_for_different_jobs(calls) and every call in calls { @admits(day, call) }
  claim if result is some(next) {
    keep_their_gaps(next.visits, jobs) and every other: Day {
      every call: Call {
        next.has(other, call) == if other == day { calls.has(call) } else { @has(other, call) }
      }
    }
  }

  from = @place_of(day)
  effort += @visits.size
  var visits = copy @visits
  visits.replace_range(from, @place_of(day + 1), one_after_another(calls, day, hours))
  if not keep_gaps(edit visits, jobs, from, from + calls.size, edit effort) { return none }
  Agenda { visits }
}

// Starts each visit as early as it can in the same order. `soonest` has a time for each, which is
// no later than its start.
pub fn Agenda.brought_forward(self, jobs: [Job], soonest: [Minute]) -> Agenda {
  claim are_alike(result.visits, @visits) and keep_their_gaps(result.visits, jobs)
  claim every i, visit in result.visits { i < soonest.size and soonest[i] <= visit.hours.from }

  // No other times for these visits, in this order, start any of them earlier.
  claim every others: List<Visit> {
    if are_alike(others, @visits)
        and never_overlap(others)
        and keep_their_gaps(others, jobs)
        and every i, other in others { i < soonest.size and soonest[i] <= other.hours.from } {
      every i, other in others { result.visits[i].hours.from <= other.hours.from }
    }
  }

  var visits = copy @visits, effort = 0
  for at, edit visit in visits {
    visit.hours = Hours { from: soonest[at], until: soonest[at] + visit.hours.minutes() }
  }

  if not keep_gaps(edit visits, jobs, 0, visits.size, edit effort) {
    panic("the times that it had would do")
  }

  Agenda { visits }
}

// Leaves out the job's visits, and the rest of each day that then has no half of such a pair.
pub fn Agenda.without(self, jobs: [Job], id: Size) -> Agenda {
  claim if keep_their_gaps(@visits, jobs) { keep_their_gaps(result.visits, jobs) }
  claim every visit in result.visits { visit.job != id and @visits.has(visit) }
  claim every visit in @visits {
    if visit.job != id
        and (result.has_day(visit.day) or (jobs.get(visit.job) is some(job) and job.is_hourly())) {
      result.visits.has(visit)
    }
  }

  var visits = @visits.filter(visit => visit.job != id)
  for gone in @visits {
    if gone.job == id
        and not @on(gone.day).any(other => other.job != id and jobs[other.job].is_hourly()) {
      visits.retain(visit => visit.day != gone.day)
    }
  }

  Agenda { visits }
}

pub fn Agenda.without_days(self, days: [Day]) -> Agenda {
  claim every jobs: List<Job> {
    if keep_their_gaps(@visits, jobs) { keep_their_gaps(result.visits, jobs) }
  }

  claim every visit in result.visits { @visits.has(visit) }
  claim every day: Day {
    every call: Call {
      result.has(day, call) == (@has(day, call) and not days.has(day))
    }
  }

  Agenda { visits: @visits.filter(visit => not days.has(visit.day)) }
}

// Returns every day on which the two differ, and perhaps some others between those.
pub fn Agenda.changed_days(self, other: Agenda) -> List<Day> {
  claim every visit in other.visits { @visits.has(visit) or result.has(visit.day) }

  var ours = @visits[..], theirs = other.visits[..]
  while ours.first() is some(visit) and theirs.first() == visit {
    ours = ours[1..]
    theirs = theirs[1..]
  }

  while ours.last() is some(visit) and theirs.last() == visit {
    invariant (every each in ours { @visits.has(each) })
      and every each in other.visits { @visits.has(each) or theirs.has(each) }

    ours = ours[..ours.size - 1]
    theirs = theirs[..theirs.size - 1]
  }

  var days = ours.map(visit => visit.day) + theirs.map(visit => visit.day)
  days.sort()
  days.dedup()
  days
}

// Returns how many visits are on earlier days.
fn Agenda.place_of(self, day: Int) -> Size {
  claim result <= @visits.size and every i, visit in @visits { (i < result) == (visit.day < day) }

  @visits.partition_point(visit => visit.day < day)
}

pub fn one_after_another(calls: [Call], day: Day, hours: Hours) -> List<Visit> {
  proved require minutes_of(calls) <= hours.until - hours.from
  claim result.size == calls.size and fill(result, calls, day, hours.from, hours.until)

  var visits = List<Visit>(), from = hours.from
  for at, call in calls {
    invariant visits.size == at and from == hours.from + minutes_of(calls[..at])
    invariant fill(visits, calls, day, hours.from, from)

    until = from + call.minutes
    visits.push(Visit { job: call.job, part: call.part, day, hours: Hours { from, until } })
    from = until
  }

  visits
}

// Delays visits as little as it can, until none overlap and every gap is kept. Only the visits
// `from..until` may be at fault to begin with. Returns false if one would run past midnight, or an
// owed follow-up would be too late.
fn keep_gaps(
  edit visits: List<Visit>,
  jobs: [Job],
  from: Size,
  until: Size,
  edit effort: Int,
) -> Bool {
  proved require are_lined_up(visits) and from <= until <= visits.size
  proved require every j in 0..visits.size {
    every i in 0..j {
      from <= i < until or from <= j < until or agree(visits, jobs, i, j)
    }
  }

  proved require every i, visit in visits { from <= i < until or keeps_owed_gap(visit, jobs) }
  claim if result { mends(visits, old visits, jobs) }
  claim every delayed: List<Visit> {
    if mends(delayed, old visits, jobs) { result and mends(delayed, visits, jobs) }
  }

  // They're checked in turn, so that a day's delays pass along it once, and not once each.
  var unsure = List<Size>.filled_by(until - from, offset => from + offset), checked = 0
  prove every at in from..until { unsure[at - from] == at }
  while unsure.get(checked) is some(at) {
    invariant are_alike(visits, old visits) and are_lined_up(visits) and 0 <= checked <= unsure.size

    // If two visits clash, one of them has still to be checked.
    invariant every j in 0..visits.size {
      every i in 0..j {
        agree(visits, jobs, i, j)
          or any n in checked..unsure.size { unsure[n] == i or unsure[n] == j }
      }
    }

    invariant every i, visit in visits {
      keeps_owed_gap(visit, jobs) or any n in checked..unsure.size { unsure[n] == i }
    }

    // No delay so far could have been avoided.
    invariant every delayed: List<Visit> {
      if mends(delayed, old visits, jobs) { mends(delayed, visits, jobs) }
    }

    decreases 2 * visits.sum(visit => 24 * 60 - visit.hours.until) + unsure.size - checked

    effort += effort_per_check
    delay = find_overlap(visits, at) else find_broken_gap(visits, jobs, at) else {
      checked += 1
      continue
    }

    edit hours = visits[delay.at].hours
    if delay.minutes >= 24 * 60 - hours.until { return false }

    hours = Hours { from: hours.from + delay.minutes, until: hours.until + delay.minutes }
    unsure.push(delay.at)
  }

  true
}

fn find_overlap(visits: [Visit], at: Size) -> Delay? {
  claim if result is some(delay) {
    every jobs: List<Job> { delay.is_needed(visits, jobs) }
  }

  claim if result is none {
    every later in max(at, 1)..min(at + 2, visits.size) {
      visits[later - 1].day != visits[later].day
        or visits[later - 1].hours.until <= visits[later].hours.from
    }
  }

  for later in max(at, 1)..min(at + 2, visits.size) {
    overlap = visits[later - 1].hours.until - visits[later].hours.from
    if visits[later - 1].day == visits[later].day and overlap > 0 {
      return Delay { at: later, minutes: overlap }
    }
  }

  none
}

fn find_broken_gap(visits: [Visit], jobs: [Job], at: Size) -> Delay? {
  proved require are_lined_up(visits)
  claim if result is some(delay) { delay.is_needed(visits, jobs) }
  claim if result is none {
    every j, later in visits {
      every i in 0..j {
        (i != at and j != at) or keep_any_gap(visits[i], later, jobs)
      }
    }
  }

  claim if result is none { at < visits.size and keeps_owed_gap(visits[at], jobs) }

  job = visits[at].job
  gap = try jobs[job].hour_gap()
  if jobs[job].owed_starts() is some((soonest, latest)) {
    start = starts(visits[at])
    if start < soonest { return Delay { at, minutes: soonest - start } }

    // The done visit can't wait for this one, so no time today will do.
    if start > latest { return Delay { at, minutes: 24 * 60 } }
  }

  (first, second) = match visits[at].part {
    :first => (at, at + 1 + try visits[at + 1..].find_where(visit => visit.job == job))
    :follow_up => (try visits[..at].find_last_where(visit => visit.job == job), at)
  }

  apart = starts(visits[second]) - starts(visits[first])
  if apart < 60 * gap.least { return Delay { at: second, minutes: 60 * gap.least - apart } }
  if apart > 60 * gap.most { return Delay { at: first, minutes: apart - 60 * gap.most } }
  none
}

fn starts(visit: Visit) -> Int { visit.day * 24 * 60 + visit.hours.from }
