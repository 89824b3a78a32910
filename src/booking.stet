// Books or cancels one job in a diary, and decides why a job is listed if it can't be booked even
// alone. Both halves of a pair go in together, or neither does.
part proofs/booking

import ./agenda { Agenda, Call }
import ./cover { Cost }
import ./dates { Day, Period }
import ./diary { Diary, less_work_fits }
import ./draft { Part, Reason }
import ./request { Gap, Job, Vet }
import ./timing { Newcomer, Preference }

// An owed follow-up's has no first visit.
pub data Booking { first: Day? = none, follow_up: Day? = none }

pub type Outcome = booked(Booking) | listed(Reason)

// The job at `id`, which isn't booked yet, among all of the jobs and their outcomes. `wish` has
// any days that an old plan gave it.
pub data Candidate {
  id: Size,
  jobs: [Job],
  outcomes: [Outcome],
  wish: Booking = Booking {},
  preference: Preference = :latest,
}

// How many of the job's visits would move, and then the diary's cost. Lower is better.
type Price = (Int, Cost)

// `tried` is the diary as it was with the booking's minutes in it, which shows that they fit.
data Offer { booking: Booking, price: Price, tried: ProofOnly<Diary> }

// Its next visit is due, and it has just the visits that the job needs, at the required gap.
pub spec fn Booking.is_right_for(self, job: Job, timetable: Period) -> Bool {
  @next_day() is some(day)
    and job.is_due(day)
    and timetable.has(day)
    and @has_right_parts(job, timetable)
}

spec fn Booking.has_right_parts(self, job: Job, timetable: Period) -> Bool {
  if job.is_owed() { return @first is none and @follow_up is not none }

  first = @first else return false
  follow_up = job.follow_up else return @follow_up is none
  @follow_up is some(day)
    and timetable.has(day)
    and job.suits_farm(day)
    and suits_days(follow_up.gap, day - first)
}

// It's the times of day that keep a gap in hours.
spec fn suits_days(gap: Gap, days: Int) -> Bool {
  if gap is :days(range) { range.allows(days) } else { days >= 1 }
}

pub spec fn Booking.minutes_on(self, job: Job, day: Int) -> Int {
  first = if @first == day { job.minutes } else { 0 }
  first
    + if @follow_up is some(later) and later == day and job.follow_up is some(follow_up) {
      follow_up.minutes
    } else {
      0
    }
}

pub spec fn Outcome.minutes_on(self, job: Job, day: Int) -> Int {
  if self is :booked(made) { made.minutes_on(job, day) } else { 0 }
}

// Its follow-up is right, and it was tried in this diary. That `already` has so many minutes of its
// next visit.
spec fn Offer.is_good(self, diary: Diary, job: Job, already: Int) -> Bool {
  @booking.has_right_parts(job, diary.shore.period)
    and @tried.is_sound()
    and identical(@tried.shore, diary.shore)
    and @tried.has_times_of(diary)
    and every day: Day {
      @tried.minutes_on(day)
        == diary.minutes_on(day)
          + @booking.minutes_on(job, day)
          - if @booking.next_day() == day { already } else { 0 }
    }
}

// Returns a booking of just the job's next visit.
pub fn Booking.of_next(job: Job, day: Day) -> Booking {
  if job.is_owed() { Booking { follow_up: day } } else { Booking { first: day } }
}

pub fn Booking.has_visit_in(self, period: Period) -> Bool {
  (@first is some(first) and period.has(first)) or (@follow_up is some(day) and period.has(day))
}

pub fn Booking.next_day(self) -> Day? { @first else @follow_up }

pub fn Booking.day_for(self, part: Part) -> Day? {
  if part is :first { @first } else { @follow_up }
}

// Returns how many of this booking's visits are on another day than the wish has for them.
fn Candidate.moves(self, booking: Booking) -> Int {
  move_count(@wish.first, booking.first) + move_count(@wish.follow_up, booking.follow_up)
}

fn move_count(wished: Day?, booked: Day?) -> Int {
  if wished is some(was) and booked is some(now) and now != was { 1 } else { 0 }
}

pub fn Candidate.job(self) -> read Job { @jobs[@id] }

// Returns the open days on which the job's next visit is due, in order.
pub fn due_days(diary: Diary, job: Job) -> List<Day> {
  claim every day in result { job.is_due(day) and diary.shore.period.has(day) }

  (first, last) = job.days_due()
  job.open_days(diary.shore.period, first, last)
}

// Returns the job's open days that could be at the required gap from a first visit, in order.
pub fn follow_up_days(diary: Diary, job: Job, gap: Gap, first: Day) -> List<Day> {
  claim every day in result {
    diary.shore.period.has(day) and job.suits_farm(day) and suits_days(gap, day - first)
  }

  (least, most) = gap.in_days(leeway: diary.shore.on(first).most_minutes())
  job.open_days(diary.shore.period, first + least, first + most)
}

// Books the job on whichever of `days` has the lowest price, or on the first of those that tie.
pub fn book(edit diary: Diary, candidate: Candidate, days: [Day]) -> Booking? {
  proved require diary.is_sound() and candidate.is_missing_from(diary)
  proved require every day in days { candidate.job().is_due(day) }
  claim diary.is_sound() and diary.follows(old diary)
  claim if result is some(made) {
    made.is_right_for(candidate.job(), diary.shore.period) and candidate.is_booked_in(diary, made)
  } else {
    diary.page() == old diary.page()
  }

  claim every day: Day {
    diary.minutes_on(day)
      == old diary.minutes_on(day)
        + if result is some(made) { made.minutes_on(candidate.job(), day) } else { 0 }
  }

  job = candidate.job()
  Offer { booking, tried, .. } = try cheapest(edit diary, candidate, days)
  if booking.first is some(day) {
    proof less_work_fits(diary, tried, day, job.minutes)
    add(edit diary, day, job.minutes)
  }

  if booking.follow_up is some(day) and job.follow_up is some(follow_up) {
    proof less_work_fits(diary, tried, day, follow_up.minutes)
    add(edit diary, day, follow_up.minutes)
  }

  if not set_times(edit diary, candidate, booking) {
    panic("a job that had times when it was tried has them again")
  }

  booking
}

// Books the job on just these days, whatever that costs. Returns false if they have no room for it.
pub fn book_exactly(edit diary: Diary, candidate: Candidate, booking: Booking) -> Bool {
  proved require diary.is_sound() and candidate.is_missing_from(diary)
  proved require booking.is_right_for(candidate.job(), diary.shore.period)
  claim diary.is_sound() and diary.follows(old diary)
  claim if result {
    candidate.is_booked_in(diary, booking)
  } else {
    diary.page() == old diary.page()
  }

  claim every day: Day {
    diary.minutes_on(day)
      == old diary.minutes_on(day)
        + if result { booking.minutes_on(candidate.job(), day) } else { 0 }
  }

  job = candidate.job()
  start = diary.mark()
  if booking.first is some(day) and not diary.add_work(day, job.minutes) { return false }
  if booking.follow_up is some(day) and job.follow_up is some(follow_up) {
    if not diary.add_work(day, follow_up.minutes) {
      diary.undo_to(start)
      return false
    }
  }

  if set_times(edit diary, candidate, booking) { return true }

  diary.undo_to(start)
  false
}

pub fn cancel(edit diary: Diary, jobs: [Job], id: Size, booking: Booking) {
  proved require diary.is_sound() and diary.holds_agenda() and id < jobs.size
  claim diary.is_sound() and diary.follows(old diary) and diary.holds_agenda()
  claim every outcomes: List<Outcome> {
    if id < outcomes.size and has_times_for(old diary.agenda, jobs, outcomes) {
      has_times_for(diary.agenda, jobs, outcomes.with_item_at(id, :listed(:crowded_out)))
    }
  }

  claim every day: Day {
    diary.minutes_on(day) == old diary.minutes_on(day) - booking.minutes_on(jobs[id], day)
  }

  job = jobs[id]
  if diary.agenda.has_job(id) and not diary.set_agenda(diary.agenda.without(jobs, id)) {
    panic("the stays that had time for more visits have time for fewer")
  }

  if booking.first is some(day) { diary.remove_work(day, job.minutes) }
  if booking.follow_up is some(day) and job.follow_up is some(follow_up) {
    diary.remove_work(day, follow_up.minutes)
  }
}

// Returns why the job couldn't be booked even if it were the only one. The diary is left empty.
pub fn obstacle(edit diary: Diary, vet: Vet, job: Job) -> Reason? {
  require diary.stays.is_empty()
  proved require diary.is_sound() and diary.agenda.visits.size == 0
  claim diary.is_back_at(old diary)

  if obstacle_if_farm_is_open(edit diary, vet, Job { ..job, not_on: [] }) is some(reason) {
    return reason
  }

  if job.not_on.is_empty() or can_book(edit diary, job, due_days(diary, job)) { return none }
  :farm_closed
}

// The job has no not-on days.
fn obstacle_if_farm_is_open(edit diary: Diary, vet: Vet, job: Job) -> Reason? {
  proved require diary.is_sound() and diary.agenda.visits.size == 0
  claim diary.is_back_at(old diary)

  days = due_days(diary, job)
  if vet.starts_after(job.days_due().1) { return :overdue }
  if max(job.minutes_due(), job.follow_up?.minutes else 0) > vet.hours.minutes() {
    return :too_long
  }

  if not job.is_owed() {
    if days.is_empty() { return :outside_timetable }
    if not can_book(edit diary, Job { ..job, follow_up: none }, days) { return :no_stay }
  }

  if not can_book(edit diary, job, days) { return :no_follow_up }
  none
}

fn can_book(edit diary: Diary, job: Job, days: [Day]) -> Bool {
  proved require diary.is_sound() and diary.agenda.visits.size == 0
  claim diary.is_back_at(old diary)

  jobs = [job]
  outcomes = [Outcome.listed(:crowded_out)]
  days.any(day => cheapest(edit diary, Candidate { id: 0, jobs, outcomes }, [day]) is not none)
}

inline fn add(edit diary: Diary, day: Day, minutes: Int) {
  proved require any stays: List<Period> { diary.would_fit(stays, day, minutes) }
  proved require diary.is_sound() and minutes > 0
  claim every Diary.add_work(_, _, _) returned is_added { is_added }

  if not diary.add_work(day, minutes) { panic("work that fitted when it was tried fits again") }
}

// Tries each day, and leaves the diary as it was.
fn cheapest(edit diary: Diary, candidate: Candidate, days: [Day]) -> Offer? {
  proved require diary.is_sound() and candidate.is_missing_from(diary)
  claim diary.is_back_at(old diary)
  claim if result is some(offer) {
    offer.booking.next_day() is some(day)
      and days.has(day)
      and offer.is_good(old diary, candidate.job(), already: 0)
  }

  start = diary.mark()
  cost_before = diary.cost
  minutes = candidate.job().minutes_due()
  var best: Offer? = none
  for day in days {
    invariant diary.is_back_at(old diary)

    moves = candidate.moves(Booking.of_next(candidate.job(), day))
    if not beats((moves, cost_before), best) or not diary.add_work(day, minutes) { continue }

    if beats((moves, diary.cost), best) and complete(edit diary, candidate, day) is some(offer) {
      if beats(offer.price, best) { best = offer }
    }

    diary.undo_to(start)
    if not beats((0, cost_before), best) { break }  // It's free, so nothing can be better.
  }

  best
}

// The job's next visit, which may be an owed follow-up, is already in the diary. This finds the
// best day for any visit after that.
fn complete(edit diary: Diary, candidate: Candidate, next_day: Day) -> Offer? {
  proved require diary.is_sound() and candidate.is_missing_from(diary)
  claim diary.is_back_at(old diary)
  claim if result is some(offer) {
    offer.booking.next_day() == next_day
      and offer.is_good(old diary, candidate.job(), already: candidate.job().minutes_due())
  }

  cost_before = diary.cost
  job = candidate.job()
  follow_up =
    job.second_visit() else return offer_for(edit diary, candidate, Booking.of_next(job, next_day))

  start = diary.mark()
  var best: Offer? = none
  for day in follow_up_days(diary, job, follow_up.gap, next_day) {
    invariant diary.is_back_at(old diary)

    booking = Booking { first: next_day, follow_up: day }
    moves = candidate.moves(booking)
    if not beats((moves, cost_before), best) or not diary.add_work(day, follow_up.minutes) {
      continue
    }

    if beats((moves, diary.cost), best)
        and offer_for(edit diary, candidate, booking) is some(offer) {
      if beats(offer.price, best) { best = offer }
    }

    diary.undo_to(start)
    if not beats((0, cost_before), best) { break }
  }

  best
}

// Returns the price with times for a booking whose minutes are in the diary, and leaves it as it
// was.
fn offer_for(edit diary: Diary, candidate: Candidate, booking: Booking) -> Offer? {
  proved require diary.is_sound()
    and candidate.is_missing_from(diary)
    and booking.is_whole(candidate.job())
  claim diary.is_back_at(old diary)
  claim if result is some(offer) {
    offer.booking == booking and identical(offer.tried, old diary)
  }

  start = diary.mark()
  if not set_times(edit diary, candidate, booking) { return none }

  price = (candidate.moves(booking), diary.cost)
  diary.undo_to(start)
  Offer { booking, price, tried: proof_only(old diary) }
}

// Puts those of the booking's visits that need set times into the agenda. Their minutes have to be
// in the diary already. Returns false, and changes nothing, if there are no times for them.
fn set_times(edit diary: Diary, candidate: Candidate, booking: Booking) -> Bool {
  proved require diary.is_sound()
    and candidate.is_missing_from(diary)
    and booking.is_whole(candidate.job())
  claim diary.is_sound() and diary.follows(old diary) and diary.has_minutes_of(old diary)
  claim if result {
    candidate.is_booked_in(diary, booking)
  } else {
    diary.page() == old diary.page()
  }

  if diary.agenda.visits.is_empty() and not candidate.job().is_hourly() { return true }

  first = candidate.newcomer(diary.agenda, booking, :first)
  second = candidate.newcomer(diary.agenda, booking, :follow_up)
  var newcomers = List<Newcomer>()
  if first is some(newcomer) { newcomers.push(newcomer) }
  if second is some(newcomer) { newcomers.push(newcomer) }

  proof newcomers_complete_the_agenda(candidate, diary.agenda, booking, newcomers)
  if newcomers.is_empty() { return true }

  diary.add_effort(candidate.jobs.size)
  timing.fit(edit diary, candidate.jobs, newcomers, candidate.preference)
}

// Returns this half of the booking with the rest of its day, unless it needs no set time.
fn Candidate.newcomer(self, times: Agenda, booking: Booking, part: Part) -> Newcomer? {
  proved require @is_missing_from_agenda(times) and booking.is_whole(@job())
  claim (result is not none) == @needs_time(times, booking, part)
  claim if result is some(newcomer) {
    newcomer.call.part == part and @is_newcomer(newcomer, booking)
  }

  (day, call) = try booking.call(@job(), @id, part)
  timed = times.calls_on(day)
  if not timed.is_empty() { return Newcomer { day, call, others: timed } }
  if not @job().is_hourly() { return none }
  Newcomer { day, call, others: calls_on(@jobs, @outcomes, day) }
}

// Returns this half of the booking, if it has one.
fn Booking.call(self, job: Job, id: Size, part: Part) -> (Day, Call)? {
  match part {
    :first => (try @first, Call { job: id, part, minutes: job.minutes })
    :follow_up => (try @follow_up, Call { job: id, part, minutes: (try job.follow_up).minutes })
  }
}

// They're in the order of the jobs.
fn calls_on(jobs: [Job], outcomes: [Outcome], day: Day) -> List<Call> {
  proved require has_whole_pairs(jobs, outcomes)
  claim agenda.are_for_different_jobs(result)
  claim every call: Call { result.has(call) == is_booked_on(call, day, jobs, outcomes) }

  var calls = List<Call>()
  for id, outcome in outcomes {
    invariant every call: Call {
      calls.has(call) == (call.job < id and is_booked_on(call, day, jobs, outcomes))
    }

    :booked(made) = outcome else continue
    part = if made.first == day { Part.first } else { Part.follow_up }
    if made.call(jobs[id], id, part) is some((its_day, call)) and its_day == day {
      calls.push(call)
    }
  }

  calls
}

fn beats(price: Price, best: Offer?) -> Bool {
  if best is some(offer) { price < offer.price } else { true }
}
