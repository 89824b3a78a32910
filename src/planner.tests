import ./dates { Period }
import ./draft { Draft, Unplaced }
import ./islands {
  crowded_request, odd_request, random_request, tight_request, under_way, wide_gap_request,
  with_hours, with_not_on,
}
import ./model
import ./reader
import ./report
import ./samples { autumn_lines, autumn_request, day, hours, october }

// Requests that the tests share

type JobCount = Int where 0 <= it <= 25

type FewJobs = Int where 1 <= it <= 12

fn planned(lines: Str) -> Draft { make_plan(autumn_request(lines)).draft }

fn every_kind(seed: u64, job_count: Int) -> List<Request> {
  [
    random_request(seed, job_count),
    odd_request(seed, job_count),
    tight_request(seed, job_count),
    wide_gap_request(seed, job_count),
    crowded_request(seed, job_count),
  ].map(asked => with_hours(seed, asked))
}

fn one_kind(seed: u64, job_count: Int) -> Request { every_kind(seed, job_count)[Int(seed % 5)] }

fn small_requests(seed: u64) -> List<Request> {
  [
    random_request(seed, 5),
    wide_gap_request(seed, 3),
    tight_request(seed, 5),
    crowded_request(seed, 4),
  ].map(asked => with_hours(seed, asked))
}

fn with_farms_closed(seed: u64, fresh: Request) -> Request {
  with_not_on(seed, if seed % 3 == 0 { under_way(seed, fresh) } else { copy fresh })
}

// Checks that the tests share

fn score(asked: Request, promised: [Visit] = []) -> model.Score {
  score_of(asked, make_plan(asked, promised).draft, promised)
}

fn score_of(asked: Request, made: Draft, promised: [Visit]) -> model.Score {
  days = made.visits().map(visit => (visit.job, visit.part, visit.day))
  losses = model.Losses {
    owed: made.unplaced.count(listed => model.owes(asked.jobs[listed.job])),
    jobs: made.unplaced.size,
    moved: promised.count(was => not days.has((was.job, was.part, was.day))),
  }

  (losses, 2 * made.stays.size, made.stays.sum(stay => stay.nights()))
}

// `label` shows which request of a fixed sample failed.
fn expect_best_plan(asked: Request, promised: [Visit] = [], label: Str = "") {
  expect (label, score(asked, promised)) == (label, model.best_score(asked, promised))
}

fn expect_replan_is_no_worse(made: Plan) {
  promised = made.draft.visits()
  expect score(made.asked, promised) <= score_of(made.asked, made.draft, promised)
}

fn expect_true_reasons(made: Plan) {
  given = made.draft.unplaced.map(listed => some(listed.reason))
  expect given == model.reasons(made.asked, made.draft)
}

fn expect_true_reasons_and_earliest_starts(made: Plan) {
  expect_true_reasons(made)
  starts = made.draft.visits().map(visit => (Int(visit.job), Int(visit.hours.from)))
  expect starts == model.right_starts(made.asked, made.draft)
}

// Days, boats and times

expect planned("nights 3") == Draft { stays: [], unplaced: [] }

test "visits follow each other from the landing, in the order of the file" {
  [stay] = planned("nights 0\njob A, 2h, 2027-10-18\njob B, 1h, 2027-10-12 to 2027-10-21").stays
    else panic("one trip does both")

  expect stay.visits.map(visit => (visit.job, visit.day, visit.hours))
    == [(0, october(18), hours(9, 11)), (1, october(18), hours(11, 12))]
}

test "she takes the first boat back that her work allows" {
  (duration, leaves) = each(("3h", 12), ("3h1m", 16))
  stays = planned(
    "back mon, 12:00 to 14:00\nnights 0\njob A, {duration}, 2027-11-01\nout mon, 07:00 to 09:00\nback mon, 16:00 to 18:00"
  ).stays
  expect stays.map(stay => stay.back.hours) == [hours(leaves, leaves + 2)]
}

test "a job is done early in its window if that costs nothing" {
  last = each(18..=31)
  made = planned("nights 3\njob A, 1h, 2027-10-12 to 2027-10-{last}")
  expect made.visits().map(visit => visit.day) == [october(18)]
}

test "a test waits so that its reading can be in time" {
  made = planned("nights 0\njob A, 1h, 2027-10-18\nthen a, 1h, 66 to 69 hours later")
  expect made.visits().map(visit => visit.hours) == [hours(12, 13), hours(9, 10)]
}

test "she starts from home" {
  lines = "nights 3\njob A, 1h, 2027-10-19"
  expect planned("start 2027-10-18\n{lines}").unplaced == []
  expect planned("start 2027-10-19\n{lines}").unplaced == [Unplaced { job: 0, reason: :no_stay }]
}

test "a test's stay moves a day earlier, to leave a night for its reading" {
  file = """
    season daily, 2027-10-04 to 2027-10-31
      out mon tue wed thu fri sat sun, 10:00 to 12:00
      back mon tue wed thu fri sat sun, 13:00 to 15:00
    work mon tue wed thu fri, 08:00 to 18:00
    nights 1
    away 2027-10-15
    job test, 4h, 2027-10-12
      then reading, 4h, 2 days later
    """

  stays = make_plan(reader.read_request(file)).draft.stays
  expect stays.map(stay => (stay.out.day, stay.back.day))
    == [(october(11), october(12)), (october(13), october(14))]
}

test "two follow-ups share a stay, though each would be cheaper on a day trip of its own" {
  file = """
    season autumn, 2027-10-04 to 2027-10-31
      out mon tue fri, 07:00 to 09:00
      back mon wed fri, 16:00 to 18:00
    work mon tue wed thu fri, 08:00 to 18:00
    nights 1
    job A, 2h, 2027-10-04
      then booster, 1h, 14 to 16 days later
    job B, 2h, 2027-10-04
      then booster, 1h, 16 to 18 days later
    """

  stays = make_plan(reader.read_request(file)).draft.stays
  expect stays.map(stay => stay.visits.map(visit => visit.day))
    == [[day("2027-10-04"), day("2027-10-04")], [october(19), october(20)]]
}

test "a request always gets the same plan" {
  asked = random_request(1, job_count: 12)
  expect make_plan(asked).draft == make_plan(asked).draft
}

// Every request gets a sound plan

// `make_plan` panics if the search's plan fails the checks.
fn expect_each_job_booked_or_listed(asked: Request, job_count: Int) {
  made = make_plan(asked).draft
  expect made.visits().count(visit => visit.part is :first) + made.unplaced.size == job_count
}

test "the search always finds a sound plan" (seed: u64, job_count: JobCount) {
  set_time_limit(120s)
  expect_each_job_booked_or_listed(random_request(seed, job_count), job_count)
}

test "the search finds a sound plan for odd requests too" (seed: u64, job_count: JobCount) {
  set_time_limit(120s)
  expect_each_job_booked_or_listed(odd_request(seed, job_count), job_count)
}

test "the search finds a sound plan with gaps in hours too" (seed: u64, job_count: JobCount) {
  set_time_limit(120s)
  expect_each_job_booked_or_listed(with_hours(seed, odd_request(seed, job_count)), job_count)
}

test "a damaged file is refused or planned, and never causes a panic" (
  position: u16,
  new_byte: u8?,
) {
  lines = """
    work mon thu, 08:00 to 18:00
    nights 3
    away 2027-10-12
    job A, 1h30m, 2027-10-11 to 2027-10-25
    then a, 45m, 3 to 4 days later
    job B, 2h, 2027-10-18
    then b, 1h, 68 to 76 hours later
    """

  var bytes = copy "{autumn_lines}\n{lines}".bytes
  at = Int(position) % bytes.size
  if new_byte is some(byte) { bytes[at] = byte } else { bytes.truncate(at) }

  asked = reader.read_request(bytes.utf8_lossy()) catch _ { return }
  expect report.plan_text(make_plan(asked)).ends_with("on the island.\n")
}

// Reasons and starts

test "of two jobs that need the same hours, one is listed" {
  made = planned("nights 0\njob A, 4h, 2027-10-18\njob B, 4h, 2027-10-18")
  expect made.visits().size == 1 and made.unplaced is [Unplaced { reason: :crowded_out, .. }]
}

test "a job is only listed if it can't be added, and with the true reason" (
  seed: u64,
  job_count: FewJobs,
) {
  set_time_limit(120s)
  expect_true_reasons(make_plan(odd_request(seed, job_count)))
  expect_true_reasons(make_plan(tight_request(seed, job_count)))
}

// Each of these once listed a job with a false reason, or one that could have been added.
test "a job isn't listed because a run of stays would have to move" {
  seed = each(9, 98, 363, 383, 518, 592, 719)
  expect_true_reasons(make_plan(tight_request(u64(seed), job_count: 12)))
}

test "with gaps in hours, reasons are true, and visits are in order and as early as they can be" (
  seed: u64,
  job_count: FewJobs,
) {
  set_time_limit(120s)
  for asked in every_kind(seed, job_count) {
    expect_true_reasons_and_earliest_starts(make_plan(asked))
  }
}

test "with follow-ups owed, reasons are true, and visits are in order and as early as they can be" (
  seed: u64,
  job_count: FewJobs,
) {
  set_time_limit(120s)
  for fresh in every_kind(seed, job_count) {
    expect_true_reasons_and_earliest_starts(make_plan(under_way(seed, fresh)))
  }
}

test "with not-on days, reasons are true, starts are earliest, and a replan moves nothing" (
  seed: u64,
  job_count: FewJobs,
) {
  set_time_limit(120s)
  made = make_plan(with_farms_closed(seed, one_kind(seed, job_count)))
  expect_true_reasons_and_earliest_starts(made)
  expect_replan_is_no_worse(made)
}

// A job on its own gets the best plan

test "a job on its own is booked if it can be, in the best way" (seed: u64) {
  expect_best_plan(random_request(seed, job_count: 1))
}

test "a pair with a gap in hours on its own is booked if it can be, in the best way" (seed: u64) {
  for days_only in [wide_gap_request(seed, 1), tight_request(seed, 1), odd_request(seed, 1)] {
    expect_best_plan(with_hours(seed, days_only))
  }
}

test "an owed follow-up on its own is booked if it can be, in the best way" (seed: u64) {
  for fresh in every_kind(seed, job_count: 1) { expect_best_plan(under_way(seed, fresh)) }
}

test "a job with not-on days on its own is booked if it can be, in the best way" (seed: u64) {
  for fresh in every_kind(seed, job_count: 1) { expect_best_plan(with_farms_closed(seed, fresh)) }
}

// Small requests get the best plan

// The search doesn't promise the best plan for every request, so these are a fixed sample.
test "small requests get the best possible plan" {
  set_time_limit(120s)
  for seed in 0..300 {
    expect_best_plan(random_request(u64(seed), job_count: 5), label: "seed {seed}")
  }
}

test "small requests get the best possible plan, however wide their gaps" {
  set_time_limit(120s)
  for seed in 0..300 {
    expect_best_plan(wide_gap_request(u64(seed), job_count: 3), label: "seed {seed}")
  }
}

test "small requests get the best possible plan with gaps in hours too" {
  set_time_limit(120s)
  for seed in u64(0)..150 {
    for days_only in [random_request(seed, 5), wide_gap_request(seed, 3), tight_request(seed, 5)] {
      expect_best_plan(with_hours(seed, days_only), label: "seed {seed}")
    }
  }
}

test "jobs that compete for two days get the best possible plan" {
  set_time_limit(120s)

  // Each of these once missed it, since times never moved earlier or a visit always went last.
  for seed in [127, 131, 164, 166, 378, 482, 571, 730, 909] + List.filled_by(41, seed => seed) {
    expect_best_plan(crowded_request(u64(seed), job_count: 5), label: "seed {seed}")
  }
}

test "small requests get the best possible plan with follow-ups owed too" {
  set_time_limit(120s)
  for seed in u64(0)..60 {
    for kind, fresh in small_requests(seed) {
      expect_best_plan(under_way(seed, fresh), label: "seed {seed}, kind {kind}")
    }
  }
}

test "small requests get the best possible plan with not-on days too" {
  set_time_limit(120s)
  for seed in u64(0)..60 {
    for kind, fresh in small_requests(seed) {
      expect_best_plan(with_farms_closed(seed, fresh), label: "seed {seed}, kind {kind}")
    }
  }
}

// Replanning

// Returns a plan's visits from before its last job was added, and its first was made longer.
fn earlier_visits(take asked: Request) -> List<Visit> {
  asked.jobs[0].minutes = asked.jobs[0].minutes.ceil_div(2)
  _ = asked.jobs.pop()
  make_plan(asked).draft.visits()
}

// Returns a request that has changed since it was planned, and what's left of that plan.
fn changed(seed: u64, fresh: Request) -> (Request, List<Visit>) {
  visits = earlier_visits(fresh)
  var asked = if seed % 3 == 0 { under_way(seed, fresh) } else { copy fresh }
  if seed % 3 == 1 and visits.last() is some(lost) {
    asked.vet.away.push(Period { first: lost.day, last: lost.day })
  }

  promised = visits.filter(was => was.part is :follow_up or not model.owes(asked.jobs[was.job]))
  (asked, promised)
}

test "replanning with its own plan moves nothing and costs no more, unless it books more" (
  seed: u64,
  job_count: FewJobs,
) {
  set_time_limit(120s)
  for fresh in every_kind(seed, job_count) {
    asked = if seed % 2 == 0 { fresh } else { under_way(seed, fresh) }
    expect_replan_is_no_worse(make_plan(asked))
  }
}

test "in a replan, reasons are true, and visits are in order and as early as they can be" (
  seed: u64,
  job_count: FewJobs,
) {
  set_time_limit(120s)
  (asked, promised) = changed(seed, one_kind(seed, job_count))
  expect_true_reasons_and_earliest_starts(make_plan(asked, promised))
}

test "small replans move the fewest visits possible" {
  set_time_limit(120s)
  for seed in u64(0)..90 {
    for kind, fresh in small_requests(seed) {
      (asked, promised) = changed(seed, fresh)
      expect_best_plan(asked, promised, label: "seed {seed}, kind {kind}")
    }
  }
}

test "when a farm can't keep its day, a small replan moves the fewest visits possible" {
  set_time_limit(120s)
  for seed in u64(0)..40 {
    for kind, fresh in small_requests(seed) {
      promised = make_plan(fresh).draft.visits()
      if promised.is_empty() { continue }

      lost = promised[Int(seed) % promised.size]
      var asked = copy fresh
      asked.jobs[lost.job].not_on.push(Period { first: lost.day, last: lost.day })
      expect_best_plan(asked, promised, label: "seed {seed}, kind {kind}")
    }
  }
}
