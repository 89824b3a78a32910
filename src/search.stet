// Chooses the day of each visit. It tries to book the most owed follow-ups, then the most jobs,
// then to move the fewest of an old plan's visits, then to make the fewest crossings, and then to
// spend the fewest nights. It doesn't always find the best plan.
part proofs/search

import random { Rng }
import ./agenda { Agenda }
import ./booking { Booking, Candidate, Outcome }
import ./cover { Cost }
import ./dates { Day, Period }
import ./diary { Diary }
import ./draft { Reason, Visit }
import ./request { Job, Request }
import ./shore { Shore, Work }
import ./timing { Preference }

// The search stops after so many rounds or so much effort, and never by the clock, so that a file
// always gets the same plan.
const rounds_per_job = 500
const max_effort = 1_000_000_000
const seed: u64 = 1

// How much one round takes apart, and how many waiting jobs it tries to fit in.
const max_stays_cleared = 3
const max_waiting_tried = 4

// How many booked jobs are moved aside, in most tries at squeezing in another.
const max_moved_aside = 3

// `outcomes` has one for each job, and `work` for each day of the timetable.
pub data Schedule {
  stays: List<Period>,
  outcomes: List<Outcome>,
  agenda: Agenda,
  work: ProofOnly<List<Work>>,
}

// The jobs that a plan leaves out. Here and in Score, lower is better, and each field counts for
// more than all of those after it.
data Shortfall { owed_follow_ups: Int, jobs: Int }
data Score { shortfall: Shortfall, moved_visits: Int, cost: Cost }

Shortfall is Ordered
Score is Ordered

type Search {
  jobs: [Job],
  hopeful: List<Size> = [],  // the jobs that could be booked if they had the diary to themselves
  owed: List<Size> = [],     // those of them that are owed follow-ups
  promised: [Visit] = [],    // an old plan's visits
  diary: Diary,
  outcomes: List<Outcome>,
  effort_outside_diary: Int = 0,
}

// Each booking is right for its job, and the stays have time for them all, at any times that
// are set.
pub spec fn Schedule.is_workable(self, jobs: [Job], shore: Shore) -> Bool {
  are_right_for(jobs, @outcomes, shore.period)
    and @work.size == shore.period.size()
    and (every offset, work in @work {
      work.minutes == minutes_booked(jobs, @outcomes, shore.period.first + offset)
    })
    and cover.covers(shore, @stays, shore.period.first, @work)
    and booking.has_times_for(@agenda, jobs, @outcomes)
    and every visit in @agenda.visits {
      @work.get(visit.day - shore.period.first)?.span is some(span) and span.holds(visit.hours)
    }
}

pub spec fn are_right_for(jobs: [Job], outcomes: [Outcome], timetable: Period) -> Bool {
  outcomes.size == jobs.size and every id, outcome in outcomes {
    if outcome is :booked(made) { made.is_right_for(jobs[id], timetable) }
  }
}

pub spec fn minutes_booked(jobs: [Job], outcomes: [Outcome], day: Int) -> Int {
  range_list(0, min(jobs.size, outcomes.size)).sum(id => outcomes[id].minutes_on(jobs[id], day))
}

// The diary holds just the work and the times of the jobs that are booked.
spec fn Search.is_sound(self) -> Bool {
  @diary.is_sound()
    and @diary.holds_agenda()
    and booking.has_times_for(@diary.agenda, @jobs, @outcomes)
    and are_right_for(@jobs, @outcomes, @diary.shore.period)
    and every day: Day {
      @diary.minutes_on(day) == minutes_booked(@jobs, @outcomes, day)
    }
}

spec fn Search.continues(self, earlier: Search) -> Bool {
  @is_sound() and identical(@jobs, earlier.jobs) and identical(@diary.shore, earlier.diary.shore)
}

pub fn find(asked: Request, shore: Shore, promised: [Visit]) -> Schedule {
  claim result.is_workable(asked.jobs, shore)
  claim terminates

  var search = Search.new(asked, shore)
  if promised.is_empty() {
    search.plan_afresh()
    search.squeeze_in_more()
  } else {
    search.replan(promised)
  }

  Schedule {
    stays: search.diary.stays,
    outcomes: search.outcomes,
    agenda: search.diary.agenda,
    work: proof_only(search.diary.work),
  }
}

// Nothing is booked yet, and each job that couldn't be booked even alone is listed with its reason.
fn Search.new(asked: Request, shore: Shore) -> Search {
  claim result.is_sound() and identical(result.jobs, asked.jobs[..])
  claim identical(result.diary.shore, shore)

  var diary = Diary.new(shore)
  var outcomes = List<Outcome>()
  for id, job in asked.jobs {
    invariant outcomes.size == id and every outcome in outcomes { outcome is :listed(_) }
    invariant diary.is_sound() and identical(diary.shore, shore) and diary.agenda.visits.size == 0
    invariant every day: Day { diary.minutes_on(day) == 0 }

    outcomes.push(:listed(booking.obstacle(edit diary, asked.vet, job) else Reason.crowded_out))
  }

  var search = Search { jobs: asked.jobs, diary, outcomes }
  search.hopeful = search.waiting()
  search.owed = search.hopeful.filter(id => asked.jobs[id].is_owed())
  search
}

// Returns the hopeful jobs that aren't booked.
fn Search.waiting(self) -> List<Size> {
  var ids = List<Size>()
  for id, outcome in @outcomes {
    if outcome is :listed(:crowded_out) { ids.push(id) }
  }

  ids
}

// The owed follow-ups get the first choice of days.
fn Search.plan_afresh(edit self) {
  proved require @is_sound()
  claim @continues(old self)

  @book_waiting(@owed)
  @improve(@owed, max_effort)
  @book_and_improve()
}

// Starts from the old plan. If that leaves a job waiting, making room may take a run of moves, each
// of which looks like a loss. So it then sees whether a plan with no promises books more.
fn Search.replan(edit self, promised: [Visit]) {
  from promised

  proved require @is_sound()
  claim @continues(old self)

  var fresh = copy self
  @promised = promised
  @restore(@hopeful)
  @book_and_improve()
  if @waiting().is_empty() { return }

  fresh.plan_afresh()
  @work_back_from(fresh, max_effort)
  if @waiting().is_empty() { return }

  // Squeezing is slow and scatters the visits, so it's a last resort. Its plan has to book more
  // than the one that was just worked back, which may itself have found room for more.
  fresh.squeeze_in_more()
  @work_back_from(fresh, fresh.extra_effort())
}

// If the fresh plan books more, takes it over, and moves what it can back to the promised days.
fn Search.work_back_from(edit self, fresh: Search, effort_limit: Int) {
  proved require @is_sound() and fresh.continues(self)
  claim @continues(old self)

  if fresh.shortfall() >= @shortfall() { return }

  @diary = fresh.diary
  @outcomes = fresh.outcomes
  @book_and_improve(effort_limit)
}

// Books each job on the day that it was promised, if it can. That puts back the whole of a plan
// that still keeps the rules, since each day gets its old order within its old hours. The pairs
// with gaps in hours go first, as a day's order is only kept once it has one of those.
fn Search.restore(edit self, ids: [Size]) {
  proved require @is_sound()
  claim @continues(old self) and @diary.follows(old @diary)

  for id in ids.sorted_by(id => not @jobs[id].is_hourly()) {
    promised_day = @wish(id).next_day() else continue
    days = booking.due_days(@diary, @jobs[id]).filter(day => day == promised_day)
    @book(id, days, :as_in(@promised))
  }
}

fn Search.wish(self, id: Size) -> Booking {
  var wish = Booking {}
  for visit in @promised {
    if visit.job != id { continue }
    if visit.part is :first { wish.first = visit.day } else { wish.follow_up = visit.day }
  }

  wish
}

// Books what jobs it can, and makes the best plan of them that it finds.
fn Search.book_and_improve(edit self, effort_limit: Int = max_effort) {
  proved require @is_sound()
  claim @continues(old self)

  // It only starts again once it has booked another of those that are owed.
  for _ in 0..@owed.size + 1 {
    @book_waiting(@hopeful)
    @improve(@hopeful, effort_limit)
    @bring_forward(@hopeful)
    @settle_times()
    if not @make_way_for_owed() { return }
  }
}

// Cancels every job that isn't owed, if that makes room for one that is. Returns whether it did.
fn Search.make_way_for_owed(edit self) -> Bool {
  proved require @is_sound()
  claim @continues(old self)

  listed = @listed_owed_count()
  if listed == 0 { return false }

  var trial = copy self
  for id, job in @jobs {
    if not job.is_owed() { trial.cancel(id) }
  }

  trial.book_waiting(@owed)
  if trial.listed_owed_count() == listed { return false }

  self = trial
  true
}

// Takes the windows that open last first, and books each job as early as it can. That's the day
// that the most of the remaining windows share.
fn Search.book_waiting(edit self, ids: [Size]) {
  proved require @is_sound()
  claim @continues(old self) and @listed_count() <= old @listed_count()

  for id in ids.sorted_by(id => -@jobs[id].days_due().0) {
    @book(id, booking.due_days(@diary, @jobs[id]))
    @diary.keep_changes()
  }
}

// Keeps a round that's no better, too, since moving among equal plans is what finds the savings.
fn Search.improve(edit self, hopeful: [Size], effort_limit: Int) {
  proved require @is_sound()
  claim @continues(old self)

  var rng = random.new(seed)
  effort_before = @effort()
  for _ in 0..rounds_per_job * hopeful.size {
    invariant @continues(old self)

    if @effort() - effort_before > effort_limit { break }

    start = @diary.mark()
    score = @score()
    outcomes = copy @outcomes
    @rebook_around(hopeful[rng.below(hopeful.size)], hopeful, edit rng)
    if @score() > score {
      @diary.undo_to(start)
      @outcomes = outcomes
    }

    @diary.keep_changes()
  }
}

// Moves each job to an earlier day if that costs nothing, to leave some slack for bad weather.
fn Search.bring_forward(edit self, ids: [Size]) {
  proved require @is_sound()
  claim @continues(old self)

  for id in ids {
    :booked(made) = @outcomes[id] else continue
    start = @diary.mark()
    score = @score()
    spec before = self
    @cancel(id)
    @book(id, booking.due_days(@diary, @jobs[id]))
    if @score() > score {
      @diary.undo_to(start)
      @outcomes[id] = :booked(made)
      prove @diary.is_back_at(before.diary)
    }

    @diary.keep_changes()
  }
}

// Gives the visits their final times. Those may leave room for another job, and booking that may
// change the stays, so it goes on until no more are booked.
fn Search.settle_times(edit self) {
  proved require @is_sound()
  claim @continues(old self)

  loop {
    invariant @continues(old self)
    decreases @listed_count()

    listed = @listed_count()
    @diary.start_early(@jobs)
    @book_waiting(@hopeful)
    if @listed_count() == listed { return }
  }
}

fn Search.effort(self) -> Int { @diary.effort + @effort_outside_diary }

// The limit on each further step once a plan has been made, so that they about double its time.
fn Search.extra_effort(self) -> Int { min(@effort(), max_effort) / 2 }

fn Search.score(self) -> Score {
  Score { shortfall: @shortfall(), moved_visits: @moved_count(), cost: @diary.cost }
}

fn Search.shortfall(self) -> Shortfall {
  Shortfall { owed_follow_ups: @listed_owed_count(), jobs: @listed_count() }
}

fn Search.moved_count(self) -> Int {
  @promised.count(
    was => not (@outcomes[was.job] is :booked(now) and now.day_for(was.part) == was.day)
  )
}

fn Search.listed_owed_count(self) -> Int { @owed.count(id => @outcomes[id] is :listed(_)) }

fn Search.listed_count(self) -> Int { @outcomes.count(outcome => outcome is :listed(_)) }

// Picks a day when this job is due, cancels the work near it, and books that again in a random
// order.
fn Search.rebook_around(edit self, leader: Size, hopeful: [Size], edit rng: Rng) {
  proved require @is_sound()
  claim @continues(old self) and @diary.follows(old @diary)

  day = rng.choice(booking.due_days(@diary, @jobs[leader]))
    else panic("a hopeful job has a due day")
  area = @area_around(day, edit rng)
  @effort_outside_diary += @jobs.size + @promised.size

  waiting = hopeful.filter(
    id => id != leader and @outcomes[id] is :listed(_) and could_use(@jobs[id], area)
  )
  var ids = rng.sample(waiting, min(waiting.size, max_waiting_tried))
  for id in 0..@jobs.size {
    if id != leader and @outcomes[id] is :booked(made) and made.has_visit_in(area) { ids.push(id) }
  }

  for was in @promised {
    if was.job != leader and area.has(was.day) and @outcomes[was.job] is :booked(_) {
      ids.push_unique(was.job)
    }
  }

  @cancel(leader)
  for id in ids { @cancel(id) }

  // A day that isn't the cheapest for one job may be the only one that several can share.
  if rng.chance(0.5) { @book_at_any_cost(leader, day, edit rng) }
  if @outcomes[leader] is :listed(_) { ids.push(leader) }

  // Going last whenever that fits would never put two pairs in opposite orders on their two days.
  is_shuffled = @jobs[leader].is_hourly() and rng.chance(0.5)
  rng.shuffle(edit ids)
  if not @promised.is_empty() and rng.chance(0.5) { @restore(ids) }

  for id in ids {
    var days = booking.due_days(@diary, @jobs[id])
    rng.shuffle(edit days)
    @effort_outside_diary += days.size
    @book(id, days, if is_shuffled { :shuffled(rng.next()) } else { :latest })
  }
}

// The way to one more job may lead through dearer stays, which `improve` never keeps. So this looks
// on at any cost, and leaves the plan as it was unless it books more.
fn Search.squeeze_in_more(edit self) {
  proved require @is_sound()
  claim @continues(old self)

  if @waiting().is_empty() { return }

  effort_limit = @extra_effort()
  var trial = copy self, rng = random.new(seed)
  for _ in 0..rounds_per_job * @hopeful.size {
    invariant trial.continues(self)

    leader = rng.choice(trial.waiting()) else break
    if trial.effort() - @effort() > effort_limit { break }

    start = trial.diary.mark()
    shortfall = trial.shortfall()
    outcomes = copy trial.outcomes
    trial.squeeze_in(leader, @hopeful, edit rng)
    if trial.shortfall() > shortfall {
      trial.diary.undo_to(start)
      trial.outcomes = outcomes
    }

    trial.diary.keep_changes()
  }

  if trial.shortfall() >= @shortfall() { return }

  self = trial
  @book_and_improve(effort_limit)
}

// Picks a day when this waiting job is due, moves aside some work near it, and books them all
// wherever there's room.
fn Search.squeeze_in(edit self, leader: Size, hopeful: [Size], edit rng: Rng) {
  proved require @is_sound()
  claim @continues(old self) and @diary.follows(old @diary)

  day = rng.choice(booking.due_days(@diary, @jobs[leader]))
    else panic("a hopeful job has a due day")
  area = @area_around(day, edit rng)
  @effort_outside_diary += @jobs.size

  var ids = hopeful.filter(id => @outcomes[id] is :booked(made) and made.has_visit_in(area))
  rng.shuffle(edit ids)

  // Going ahead of them all is slower, so it's just rare enough to get a like share of the effort.
  if rng.below(ids.size + 1) < max_moved_aside {
    if not @book_ahead_of(ids, leader, day, edit rng) { return }
  } else {
    ids.truncate(rng.between(1, max_moved_aside))
    for id in ids { @cancel(id) }
  }

  ids.push(leader)
  rng.shuffle(edit ids)
  for id in ids { @book_anywhere(id, edit rng) }
}

// Cancels the others, books the leader on this day, and puts back those that can keep their days.
// That can move the ends of stays which many short visits hold in place. If the leader has no room
// even then, it returns false and leaves them canceled.
fn Search.book_ahead_of(edit self, others: [Size], leader: Size, day: Day, edit rng: Rng) -> Bool {
  proved require @is_sound() and leader < @jobs.size
  proved require @jobs[leader].is_due(day) and @diary.shore.period.has(day)
  claim @continues(old self) and @diary.follows(old @diary)

  before = copy @outcomes
  for id in others { @cancel(id) }
  if @outcomes[leader] is :listed(_) { @book_at_any_cost(leader, day, edit rng) }
  if @outcomes[leader] is :listed(_) { return false }

  for id in others {
    :booked(was) = before[id] else continue
    days = booking.due_days(@diary, @jobs[id])
    @effort_outside_diary += days.size
    @book(id, days.filter(each => each == was.next_day()))
  }

  true
}

// Books the job on a random one of the days that have room for it, unless it's booked already.
fn Search.book_anywhere(edit self, id: Size, edit rng: Rng) {
  proved require @is_sound()
  claim @continues(old self) and @diary.follows(old @diary)

  var days = booking.due_days(@diary, @jobs[id])
  rng.shuffle(edit days)
  @effort_outside_diary += days.size
  for day in days {
    if @outcomes[id] is :booked(_) { return }
    @book(id, [day], :shuffled(rng.next()))
  }
}

// Returns a period that holds the day, and a few of the stays on one side of it or both.
fn Search.area_around(self, day: Day, edit rng: Rng) -> Period {
  stays = @diary.stays
  count = rng.between(1, max_stays_cleared)
  from = max(stays.partition_point(stay => stay.last < day) - rng.between(0, count), 0)

  var first = day, last = day
  for stay in stays[from..].first_items(count) {
    first = min(first, stay.first)
    last = max(last, stay.last)
  }

  Period { first, last }
}

fn could_use(job: Job, area: Period) -> Bool {
  reach = if job.second_visit() is some(follow_up) {
    follow_up.gap.in_days(24 * 60 - 1).1
  } else {
    0
  }

  (first, last) = job.days_due()
  first <= area.last and area.first <= last + reach
}

fn Search.cancel(edit self, id: Size) {
  proved require @is_sound()
  claim @continues(old self) and @diary.follows(old @diary)
  claim @outcomes == (old @outcomes).with_item_at(id, @outcomes[id]) and @outcomes[id] is :listed(_)

  :booked(made) = @outcomes[id] else return
  booking.cancel(edit @diary, @jobs, id, made)
  proof total_follows_outcome(@jobs, @outcomes, id, :listed(:crowded_out))
  @outcomes[id] = :listed(:crowded_out)
}

// A job that's already booked stays as it is.
fn Search.book(edit self, id: Size, days: [Day], preference: Preference = :latest) {
  proved require @is_sound()
  proved require every day in days { id < @jobs.size and @jobs[id].is_due(day) }
  claim @continues(old self) and @diary.follows(old @diary)
  claim @outcomes == (old @outcomes).with_item_at(id, @outcomes[id])
  claim @listed_count() <= old @listed_count()

  if @outcomes[id] is :booked(_) { return }

  candidate = Candidate { id, jobs: @jobs, outcomes: @outcomes, wish: @wish(id), preference }
  made = booking.book(edit @diary, candidate, days) else return
  proof total_follows_outcome(@jobs, @outcomes, id, :booked(made))
  @outcomes[id] = :booked(made)
}

// Books the next visit on this day, and any follow-up on a random day of its gap, if they have
// room.
fn Search.book_at_any_cost(edit self, id: Size, first: Day, edit rng: Rng) {
  proved require @is_sound() and id < @jobs.size and @outcomes[id] is :listed(_)
  proved require @jobs[id].is_due(first) and @diary.shore.period.has(first)
  claim @continues(old self) and @diary.follows(old @diary)

  var made = Booking.of_next(@jobs[id], first)
  if @jobs[id].second_visit() is some(follow_up) {
    day = rng.choice(booking.follow_up_days(@diary, @jobs[id], follow_up.gap, first)) else return
    made.follow_up = day
  }

  candidate = Candidate { id, jobs: @jobs, outcomes: @outcomes }
  if not booking.book_exactly(edit @diary, candidate, made) { return }
  proof total_follows_outcome(@jobs, @outcomes, id, :booked(made))
  @outcomes[id] = :booked(made)
}
