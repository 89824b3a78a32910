// Betters a plan by trial and error. Each round takes apart the work near one day and books it
// again.
part of search

// The search stops after so many rounds or so much effort, and never by the clock, so that a file
// always gets the same plan.
const rounds_per_job = 500
const max_effort = 1_000_000_000
const seed: u64 = 1

// How much one round takes apart, and how many waiting jobs it tries to fit in.
const max_stays_cleared = 3
const max_waiting_tried = 4

// How many booked jobs are moved aside, in most tries at squeezing in another.
const max_moved_aside = 3

// A round is built around one job, its leader, and a day when that's due. `area` holds the day, and
// the work that may be taken apart.
data Round { leader: Size, day: Day, area: Period }

spec fn Search.can_run(self, round: Round) -> Bool {
  @is_sound()
    and round.leader < @jobs.size
    and @jobs[round.leader].is_due(round.day)
    and @diary.shore.period.has(round.day)
}

// Runs rounds that are led by these jobs, or for `most_jobs` by those of them that are waiting.
fn Search.run_rounds(edit self, aim: Aim, ids: [Size], effort_limit: Int) {
  proved require @is_sound()
  claim @continues(old self)

  var rng = random.new(seed)
  effort_before = @effort()
  for _ in 0..rounds_per_job * ids.size {
    invariant @continues(old self)

    if @effort() - effort_before > effort_limit { break }

    round = @choose_round(aim, ids, edit rng) else break
    @try_change(aim, (edit search) => match aim {
      :best_score => search.rebook_around(round, ids, edit rng)
      :most_jobs => search.squeeze_in(round, edit rng)
    })
  }
}

// Returns none if no job is left to lead one.
fn Search.choose_round(edit self, aim: Aim, ids: [Size], edit rng: Rng) -> Round? {
  leader = match aim {
    :best_score => try rng.choice(ids)
    :most_jobs => try rng.choice(ids.filter(id => @outcomes[id] is :listed(_)))
  }

  day = rng.choice(@due_days(leader)) else panic("a hopeful job has a due day")
  @effort_outside_diary += @jobs.size + @promised.size
  Round { leader, day, area: @area_around(day, edit rng) }
}

// Returns a period that holds the day, and a few of the stays on one side of it or both.
fn Search.area_around(self, day: Day, edit rng: Rng) -> Period {
  stays = @diary.stays
  count = rng.between(1, max_stays_cleared)
  from = max(stays.partition_point(stay => stay.last < day) - rng.between(0, count), 0)

  var first = day, last = day
  for stay in stays[from..].first_items(count) {
    first = min(first, stay.first)
    last = max(last, stay.last)
  }

  Period { first, last }
}

// Returns the jobs that have a visit in the round's area, other than its leader.
fn Search.neighbors(self, round: Round) -> List<Size> {
  @hopeful.filter(
    id => id != round.leader and @outcomes[id] is :booked(made) and made.has_visit_in(round.area)
  )
}

// Cancels the work in the round's area, and books it again in a random order on the cheapest days,
// along with a few of the eligible jobs that are waiting.
fn Search.rebook_around(edit self, round: Round, eligible: [Size], edit rng: Rng) {
  proved require @can_run(round)
  claim @continues(old self) and @diary.follows(old @diary)

  Round { leader, day, area } = round
  waiting = eligible.filter(
    id => id != leader and @outcomes[id] is :listed(_) and could_use(@jobs[id], area)
  )
  var ids = rng.sample(waiting, min(waiting.size, max_waiting_tried))
  ids.append(@neighbors(round))
  for was in @promised {
    if was.job != leader and area.has(was.day) and @outcomes[was.job] is :booked(_) {
      ids.push_unique(was.job)
    }
  }

  @cancel(leader)
  for id in ids { @cancel(id) }

  // A day that isn't the cheapest for one job may be the only one that several can share.
  if rng.chance(0.5) { @book_at_any_cost(leader, day, edit rng) }
  if @outcomes[leader] is :listed(_) { ids.push(leader) }

  // Going last whenever that fits would never put two pairs in opposite orders on their two days.
  is_shuffled = @jobs[leader].is_hourly() and rng.chance(0.5)
  rng.shuffle(edit ids)
  if not @promised.is_empty() and rng.chance(0.5) { @restore(ids) }

  for id in ids {
    var days = @days_to_try(id)
    rng.shuffle(edit days)
    @book(id, days, if is_shuffled { :shuffled(rng.next()) } else { :latest })
  }
}

// Moves aside some of the work in the round's area, and books that and the waiting leader wherever
// there's room.
fn Search.squeeze_in(edit self, round: Round, edit rng: Rng) {
  proved require @can_run(round)
  claim @continues(old self) and @diary.follows(old @diary)

  var ids = @neighbors(round)
  rng.shuffle(edit ids)

  // Going ahead of them all is slower, so it's just rare enough to get a like share of the effort.
  if rng.below(ids.size + 1) < max_moved_aside {
    if not @book_ahead_of(ids, round, edit rng) { return }
  } else {
    ids.truncate(rng.between(1, max_moved_aside))
    for id in ids { @cancel(id) }
  }

  ids.push(round.leader)
  rng.shuffle(edit ids)
  for id in ids { @book_anywhere(id, edit rng) }
}

// Cancels the others, books the leader on this day, and puts back those that can keep their days.
// That can move the ends of stays which many short visits hold in place. If the leader has no room
// even then, it returns false and leaves them canceled.
fn Search.book_ahead_of(edit self, others: [Size], round: Round, edit rng: Rng) -> Bool {
  proved require @can_run(round)
  claim @continues(old self) and @diary.follows(old @diary)

  Round { leader, day, .. } = round
  before = copy @outcomes
  for id in others { @cancel(id) }
  if @outcomes[leader] is :listed(_) { @book_at_any_cost(leader, day, edit rng) }
  if @outcomes[leader] is :listed(_) { return false }

  for id in others {
    :booked(was) = before[id] else continue
    days = @days_to_try(id)
    @book(id, days.filter(each => each == was.next_day()))
  }

  true
}

// Books the job on a random one of the days that have room for it, unless it's booked already.
fn Search.book_anywhere(edit self, id: Size, edit rng: Rng) {
  proved require @is_sound()
  claim @continues(old self) and @diary.follows(old @diary)

  var days = @days_to_try(id)
  rng.shuffle(edit days)
  for day in days {
    if @outcomes[id] is :booked(_) { return }
    @book(id, [day], :shuffled(rng.next()))
  }
}

// Returns the job's due days, and counts the effort of going through them.
fn Search.days_to_try(edit self, id: Size) -> List<Day> {
  days = @due_days(id)
  @effort_outside_diary += days.size
  days
}

// Returns whether either of the job's visits might be in the area.
fn could_use(job: Job, area: Period) -> Bool {
  // No times have been chosen, so a gap in hours may run from any time of day to any other.
  leeway = 24 * 60 - 1
  reach = if job.second_visit() is some(follow_up) { follow_up.gap.in_days(leeway).1 } else { 0 }
  (first, last) = job.days_due()
  first <= area.last and area.first <= last + reach
}
