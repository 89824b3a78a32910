// Puts one job into a diary. Both halves of a pair go in together, or neither does.
import ./cover { Cost }
import ./dates { Day, Period }
import ./diary { Diary }
import ./draft { Reason }
import ./request { Job, Vet }

pub data Booking { first: Day, follow_up: Day? }

data Offer { booking: Booking, cost: Cost }

pub fn Booking.has_visit_in(self, period: Period) -> Bool {
  period.has(@first) or (@follow_up is some(day) and period.has(day))
}

// Returns the days of the job's window that the timetable covers, in order.
pub fn due_days(diary: Diary, job: Job) -> List<Day> {
  diary.shore.period.days_between(job.window.first, job.window.last)
}

// Books the job on whichever of `days` adds least to the cost, or on the first of those that tie.
pub fn book(edit diary: Diary, job: Job, days: [Day]) -> Booking? {
  booking = try cheapest(edit diary, job, days)
  add(edit diary, booking.first, job.minutes)
  if booking.follow_up is some(day) and job.follow_up is some(follow_up) {
    add(edit diary, day, follow_up.minutes)
  }

  booking
}

pub fn cancel(edit diary: Diary, job: Job, booking: Booking) {
  diary.remove_work(booking.first, job.minutes)
  if booking.follow_up is some(day) and job.follow_up is some(follow_up) {
    diary.remove_work(day, follow_up.minutes)
  }
}

// Returns why the job couldn't be booked even if it were the only one. The diary is left empty.
pub fn obstacle(edit diary: Diary, vet: Vet, job: Job) -> Reason? {
  require diary.stays.is_empty()

  days = due_days(diary, job)
  if max(job.minutes, job.follow_up?.minutes else 0) > vet.hours.minutes() { return :too_long }
  if days.is_empty() { return :outside_timetable }
  if not can_book(edit diary, Job { ..job, follow_up: none }, days) { return :no_stay }
  if not can_book(edit diary, job, days) { return :no_follow_up }
  none
}

fn can_book(edit diary: Diary, job: Job, days: [Day]) -> Bool {
  days.any(day => cheapest(edit diary, job, [day]) is not none)
}

fn add(edit diary: Diary, day: Day, minutes: Int) {
  if not diary.add_work(day, minutes) { panic("work that fitted when it was tried fits again") }
}

// Tries each day, and leaves the diary as it was.
fn cheapest(edit diary: Diary, job: Job, days: [Day]) -> Booking? {
  start = diary.mark()
  cost_before = diary.cost
  var best: Offer? = none
  for first in days {
    if not diary.add_work(first, job.minutes) { continue }

    if beats(diary.cost, best) and complete(edit diary, job, first) is some(offer) {
      if beats(offer.cost, best) { best = offer }
    }

    diary.undo_to(start)
    if not beats(cost_before, best) { break }  // It's free, so there's no need to look further.
  }

  best?.booking
}

// Finds the best day for the follow-up of a job whose first visit is already in the diary.
fn complete(edit diary: Diary, job: Job, first: Day) -> Offer? {
  cost_before = diary.cost
  follow_up = job.follow_up
    else return Offer { booking: Booking { first, follow_up: none }, cost: cost_before }

  start = diary.mark()
  gap = follow_up.gap
  var best: Offer? = none
  for day in diary.shore.period.days_between(first + gap.least, first + gap.most) {
    if not diary.add_work(day, follow_up.minutes) { continue }

    if beats(diary.cost, best) {
      best = Offer { booking: Booking { first, follow_up: day }, cost: diary.cost }
    }

    diary.undo_to(start)
    if not beats(cost_before, best) { break }
  }

  best
}

fn beats(cost: Cost, best: Offer?) -> Bool {
  if best is some(offer) { cost < offer.cost } else { true }
}
