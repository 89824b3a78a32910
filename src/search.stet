// Chooses the day of each visit. It tries to book the most owed follow-ups, then the most jobs,
// then to move the fewest of an old plan's visits, then to make the fewest crossings, and then to
// spend the fewest nights. It doesn't always find the best plan.
part rounds, proofs/search

import random { Rng }
import ./agenda { Agenda }
import ./booking { Booking, Candidate, Outcome }
import ./cover { Cost }
import ./dates { Day, Period }
import ./diary { Diary }
import ./draft { Reason, Visit }
import ./request { Job, Request }
import ./shore { Shore, Work }
import ./timing { Preference }

// `outcomes` has one for each job, and `work` for each day of the timetable.
pub data Schedule {
  stays: List<Period>,
  outcomes: List<Outcome>,
  agenda: Agenda,
  work: ProofOnly<List<Work>>,
}

// The jobs that a plan leaves out. Here and in Score, lower is better, and each field counts for
// more than all of those after it.
data Shortfall { owed_follow_ups: Int, jobs: Int }
data Score { shortfall: Shortfall, moved_visits: Int, cost: Cost }

Shortfall is Ordered
Score is Ordered

// What a change is judged by. The way to one more job may lead through dearer stays, so `most_jobs`
// looks only at the shortfall.
type Aim = best_score | most_jobs

type Search {
  jobs: [Job],
  hopeful: List<Size> = [],  // the jobs that could be booked if they had the diary to themselves
  owed: List<Size> = [],     // those of them that are owed follow-ups
  promised: [Visit] = [],    // an old plan's visits
  diary: Diary,
  outcomes: List<Outcome>,
  effort_outside_diary: Int = 0,
}

// Each booking is right for its job, and the stays have time for them all, at any times that
// are set.
pub spec fn Schedule.is_workable(self, jobs: [Job], shore: Shore) -> Bool {
  are_right_for(jobs, @outcomes, shore.period)
    and @work.size == shore.period.size()
    and (every offset, work in @work {
      work.minutes == minutes_booked(jobs, @outcomes, shore.period.first + offset)
    })
    and cover.covers(shore, @stays, shore.period.first, @work)
    and booking.has_times_for(@agenda, jobs, @outcomes)
    and every visit in @agenda.visits {
      @work.get(visit.day - shore.period.first)?.span is some(span) and span.holds(visit.hours)
    }
}

pub spec fn are_right_for(jobs: [Job], outcomes: [Outcome], timetable: Period) -> Bool {
  outcomes.size == jobs.size and every id, outcome in outcomes {
    if outcome is :booked(made) { made.is_right_for(jobs[id], timetable) }
  }
}

pub spec fn minutes_booked(jobs: [Job], outcomes: [Outcome], day: Int) -> Int {
  range_list(0, min(jobs.size, outcomes.size)).sum(id => outcomes[id].minutes_on(jobs[id], day))
}

// The diary holds just the work and the times of the jobs that are booked.
spec fn Search.is_sound(self) -> Bool {
  @diary.is_sound()
    and @diary.holds_agenda()
    and booking.has_times_for(@diary.agenda, @jobs, @outcomes)
    and are_right_for(@jobs, @outcomes, @diary.shore.period)
    and every day: Day {
      @diary.minutes_on(day) == minutes_booked(@jobs, @outcomes, day)
    }
}

spec fn Search.continues(self, earlier: Search) -> Bool {
  @is_sound() and identical(@jobs, earlier.jobs) and identical(@diary.shore, earlier.diary.shore)
}

pub fn find(asked: Request, shore: Shore, promised: [Visit]) -> Schedule {
  claim result.is_workable(asked.jobs, shore)
  claim terminates

  var search = Search.new(asked, shore)
  if promised.is_empty() {
    search.plan_afresh()
    search.squeeze_in_more()
  } else {
    search.replan(promised)
  }

  Schedule {
    stays: search.diary.stays,
    outcomes: search.outcomes,
    agenda: search.diary.agenda,
    work: proof_only(search.diary.work),
  }
}

// Nothing is booked yet, and each job that couldn't be booked even alone is listed with its reason.
fn Search.new(asked: Request, shore: Shore) -> Search {
  claim result.is_sound() and identical(result.jobs, asked.jobs[..])
  claim identical(result.diary.shore, shore)

  var diary = Diary.new(shore)
  var outcomes = List<Outcome>()
  for id, job in asked.jobs {
    invariant outcomes.size == id and every outcome in outcomes { outcome is :listed(_) }
    invariant diary.is_sound() and identical(diary.shore, shore) and diary.agenda.visits.size == 0
    invariant every day: Day { diary.minutes_on(day) == 0 }

    outcomes.push(:listed(booking.obstacle(edit diary, asked.vet, job) else Reason.crowded_out))
  }

  var search = Search { jobs: asked.jobs, diary, outcomes }
  search.hopeful = search.waiting()
  search.owed = search.hopeful.filter(id => asked.jobs[id].is_owed())
  search
}

// Returns the hopeful jobs that aren't booked.
fn Search.waiting(self) -> List<Size> {
  var ids = List<Size>()
  for id, outcome in @outcomes {
    if outcome is :listed(:crowded_out) { ids.push(id) }
  }

  ids
}

// The owed follow-ups get the first choice of days.
fn Search.plan_afresh(edit self) {
  proved require @is_sound()
  claim @continues(old self)

  @book_waiting(@owed)
  @run_rounds(:best_score, @owed, max_effort)
  @book_and_improve()
}

// Starts from the old plan. If that leaves a job waiting, making room may take a run of moves, each
// of which looks like a loss. So it then sees whether a plan with no promises books more.
fn Search.replan(edit self, promised: [Visit]) {
  from promised

  proved require @is_sound()
  claim @continues(old self)

  var fresh = copy self
  @promised = promised
  @restore(@hopeful)
  @book_and_improve()
  if @waiting().is_empty() { return }

  fresh.plan_afresh()
  @work_back_from(fresh, max_effort)
  if @waiting().is_empty() { return }

  // Squeezing in is slow, so it waits until working back has failed to find room for every job.
  // The second working back then does nothing, unless the squeezed plan books more than the first
  // did.
  fresh.squeeze_in_more()
  @work_back_from(fresh, fresh.extra_effort())
}

// If the fresh plan books more, takes it over, and moves what it can back to the promised days.
fn Search.work_back_from(edit self, fresh: Search, effort_limit: Int) {
  proved require @is_sound() and fresh.continues(self)
  claim @continues(old self)

  if fresh.shortfall() >= @shortfall() { return }

  @diary = fresh.diary
  @outcomes = fresh.outcomes
  @book_and_improve(effort_limit)
}

// Books each job on the day that it was promised, if it can. That puts back the whole of a plan
// that still keeps the rules, since each day gets its old order within its old hours. The pairs
// with gaps in hours go first, as a day's order is only kept once it has one of those.
fn Search.restore(edit self, ids: [Size]) {
  proved require @is_sound()
  claim @continues(old self) and @diary.follows(old @diary)

  for id in ids.sorted_by(id => not @jobs[id].is_hourly()) {
    promised_day = @wish(id).next_day() else continue
    days = @due_days(id).filter(day => day == promised_day)
    @book(id, days, :as_in(@promised))
  }
}

fn Search.wish(self, id: Size) -> Booking {
  var wish = Booking {}
  for visit in @promised {
    if visit.job != id { continue }
    if visit.part is :first { wish.first = visit.day } else { wish.follow_up = visit.day }
  }

  wish
}

// Books what jobs it can, and makes the best plan of them that it finds.
fn Search.book_and_improve(edit self, effort_limit: Int = max_effort) {
  proved require @is_sound()
  claim @continues(old self)

  // It only starts again once it has booked another of those that are owed.
  for _ in 0..@owed.size + 1 {
    @book_waiting(@hopeful)
    @run_rounds(:best_score, @hopeful, effort_limit)
    @bring_forward(@hopeful)
    @settle_times()
    if not @make_way_for_owed() { return }
  }
}

// Cancels every job that isn't owed, if that makes room for one that is. Returns whether it did.
fn Search.make_way_for_owed(edit self) -> Bool {
  proved require @is_sound()
  claim @continues(old self)

  listed = @listed_owed_count()
  if listed == 0 { return false }

  var trial = copy self
  for id, job in @jobs {
    if not job.is_owed() { trial.cancel(id) }
  }

  trial.book_waiting(@owed)
  if trial.listed_owed_count() == listed { return false }

  self = trial
  true
}

// Takes the windows that open last first, and books each job as early as it can. That's the day
// that the most of the remaining windows share.
fn Search.book_waiting(edit self, ids: [Size]) {
  proved require @is_sound()
  claim @continues(old self) and @listed_count() <= old @listed_count()

  for id in ids.sorted_by(id => -@jobs[id].days_due().0) {
    @book(id, @due_days(id))
    @diary.keep_changes()
  }
}

// Moves each job to an earlier day if that costs nothing, to leave some slack for bad weather.
fn Search.bring_forward(edit self, ids: [Size]) {
  proved require @is_sound()
  claim @continues(old self)

  for id in ids {
    if @outcomes[id] is :listed(_) { continue }

    @try_change(:best_score, (edit search) => {
      search.cancel(id)
      search.book(id, search.due_days(id))
    })
  }
}

// Gives the visits their final times. Those may leave room for another job, and booking that may
// change the stays, so it goes on until no more are booked.
fn Search.settle_times(edit self) {
  proved require @is_sound()
  claim @continues(old self)

  loop {
    invariant @continues(old self)
    decreases @listed_count()

    listed = @listed_count()
    @diary.start_early(@jobs)
    @book_waiting(@hopeful)
    if @listed_count() == listed { return }
  }
}

// Looks on for room for the waiting jobs at any cost, and leaves the plan as it was unless that
// books more.
fn Search.squeeze_in_more(edit self) {
  proved require @is_sound()
  claim @continues(old self)

  if @waiting().is_empty() { return }

  effort_limit = @extra_effort()
  var trial = copy self
  trial.run_rounds(:most_jobs, @hopeful, effort_limit)
  if trial.shortfall() >= @shortfall() { return }

  self = trial
  @book_and_improve(effort_limit)
}

// Makes the change, and undoes it if the plan is then worse. One that's no better is kept, since
// moving among equal plans is what finds the savings.
inline fn Search.try_change(edit self, aim: Aim, change: fn(edit Search)) {
  start = @diary.mark()
  outcomes = copy @outcomes
  before = @score()
  change(edit self)
  is_worse = match aim {
    :best_score => @score() > before
    :most_jobs => @shortfall() > before.shortfall
  }

  if is_worse {
    @diary.undo_to(start)
    @outcomes = outcomes
  }

  @diary.keep_changes()
}

fn Search.effort(self) -> Int { @diary.effort + @effort_outside_diary }

// The limit on each further step once a plan has been made, so that they about double its time.
fn Search.extra_effort(self) -> Int { min(@effort(), max_effort) / 2 }

fn Search.score(self) -> Score {
  Score { shortfall: @shortfall(), moved_visits: @moved_count(), cost: @diary.cost }
}

fn Search.shortfall(self) -> Shortfall {
  Shortfall { owed_follow_ups: @listed_owed_count(), jobs: @listed_count() }
}

fn Search.moved_count(self) -> Int {
  @promised.count(
    was => not (@outcomes[was.job] is :booked(now) and now.day_for(was.part) == was.day)
  )
}

fn Search.listed_owed_count(self) -> Int { @owed.count(id => @outcomes[id] is :listed(_)) }

fn Search.listed_count(self) -> Int { @outcomes.count(outcome => outcome is :listed(_)) }

fn Search.due_days(self, id: Size) -> List<Day> { booking.due_days(@diary, @jobs[id]) }

fn Search.cancel(edit self, id: Size) {
  proved require @is_sound()
  claim @continues(old self) and @diary.follows(old @diary)
  claim @outcomes == (old @outcomes).with_item_at(id, @outcomes[id]) and @outcomes[id] is :listed(_)

  :booked(made) = @outcomes[id] else return
  booking.cancel(edit @diary, @jobs, id, made)
  proof total_follows_outcome(@jobs, @outcomes, id, :listed(:crowded_out))
  @outcomes[id] = :listed(:crowded_out)
}

// A job that's already booked stays as it is.
fn Search.book(edit self, id: Size, days: [Day], preference: Preference = :latest) {
  proved require @is_sound()
  proved require every day in days { id < @jobs.size and @jobs[id].is_due(day) }
  claim @continues(old self) and @diary.follows(old @diary)
  claim @outcomes == (old @outcomes).with_item_at(id, @outcomes[id])
  claim @listed_count() <= old @listed_count()

  if @outcomes[id] is :booked(_) { return }

  candidate = Candidate { id, jobs: @jobs, outcomes: @outcomes, wish: @wish(id), preference }
  made = booking.book(edit @diary, candidate, days) else return
  proof total_follows_outcome(@jobs, @outcomes, id, :booked(made))
  @outcomes[id] = :booked(made)
}

// Books the next visit on this day, and any follow-up on a random day of its gap, if they have
// room.
fn Search.book_at_any_cost(edit self, id: Size, next_day: Day, edit rng: Rng) {
  proved require @is_sound() and id < @jobs.size and @outcomes[id] is :listed(_)
  proved require @jobs[id].is_due(next_day) and @diary.shore.period.has(next_day)
  claim @continues(old self) and @diary.follows(old @diary)

  var made = Booking.of_next(@jobs[id], next_day)
  if @jobs[id].second_visit() is some(follow_up) {
    day = rng.choice(booking.follow_up_days(@diary, @jobs[id], follow_up.gap, next_day)) else return
    made.follow_up = day
  }

  candidate = Candidate { id, jobs: @jobs, outcomes: @outcomes }
  if not booking.book_exactly(edit @diary, candidate, made) { return }
  proof total_follows_outcome(@jobs, @outcomes, id, :booked(made))
  @outcomes[id] = :booked(made)
}
