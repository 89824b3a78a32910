import ./request { Done }
import ./samples { autumn_request, hours, october }

fn sample_jobs() -> List<Job> {
  lines = """
    nights 3
    job A, 2h, 2027-10-18
      then a, 1h, 68 to 76 hours later
    job B, 1h, 2027-10-18
      then b, 1h, 72 hours later
    job plain, 3h, 2027-10-18 to 2027-10-21
    """

  autumn_request(lines).jobs
}

const test_a = Call { job: 0, part: :first, minutes: 120 }
const read_a = Call { job: 0, part: :follow_up, minutes: 60 }
const test_b = Call { job: 1, part: :first, minutes: 60 }
const read_b = Call { job: 1, part: :follow_up, minutes: 60 }
const plain = Call { job: 2, part: :first, minutes: 180 }

// Sets Monday's visits and then Thursday's, each from the hour that's given.
fn two_days(monday: [Call], monday_from: Int, thursday: [Call], thursday_from: Int) -> Agenda? {
  jobs = sample_jobs()
  var effort = 0
  half = try Agenda.new().with_day(jobs, october(18), monday, hours(monday_from, 23), edit effort)
  half.with_day(jobs, october(21), thursday, hours(thursday_from, 23), edit effort)
}

fn start_hours(made: Agenda?) -> List<Int>? {
  (try made).visits.map(visit => visit.hours.from / 60)
}

test "a reading waits for its gap, and so does whatever follows it" {
  expect start_hours(two_days([test_a], 14, [read_a, plain], 8)) == [14, 10, 11]
  expect start_hours(two_days([test_a], 14, [plain, read_a], 8)) == [14, 8, 11]
}

test "a test waits if its reading would be too late, and that delays another reading" {
  expect start_hours(two_days([test_a, test_b], 8, [read_a, read_b], 14)) == [10, 15, 14, 15]
  expect start_hours(two_days([test_b, test_a], 8, [read_b, read_a], 14)) == [14, 15, 14, 15]
  expect start_hours(two_days([test_a, test_b], 8, [plain, read_a, read_b], 10))
    == [9, 14, 10, 13, 14]
}

test "an order that no waits can mend is refused" {
  expect two_days([test_b, test_a], 8, [read_a, plain, read_b], 8) is none
}

test "a day leaves the agenda with its last half of a pair" {
  full = two_days([test_a, test_b], 8, [plain, read_a, read_b], 8) else panic("they fit")
  expect full.span_on(october(21)) == hours(8, 13) and full.span_on(october(20)) is none

  fewer = full.without(sample_jobs(), 0)
  expect fewer.visits == full.visits.filter(visit => visit.job != 0)
  expect fewer.without(sample_jobs(), 1).visits == []
}

// Sets Thursday's visits from 08:00, when A's test was done on Monday at this time.
fn after_done_test(time: Minute, thursday: [Call]) -> Agenda? {
  var jobs = sample_jobs(), effort = 0
  if edit jobs[0].follow_up is some(reading) {
    reading.first_done = Done { day: october(18), time }
  }

  Agenda.new().with_day(jobs, october(21), thursday, hours(8, 23), edit effort)
}

test "an owed reading waits for its gap, and is refused once that has run out" {
  expect start_hours(after_done_test(14 * 60, [read_a, plain])) == [10, 11]
  expect start_hours(after_done_test(7 * 60, [plain, read_a])) == [8, 11]
  expect after_done_test(7 * 60 - 1, [plain, read_a]) is none
}
