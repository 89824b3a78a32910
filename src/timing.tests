import ./dates { Period }
import ./samples { autumn_request, hours, october, shore_for }

// Puts a 2-hour test on Monday the 18th and its 1-hour reading on Thursday the 21st, beside other
// visits on Thursday that take these many hours. On both days, she can land at 09:00 and leave at
// 16:00.
fn fit_pair(nights: Int, gap: Int, others: [Int]) -> Diary? {
  var asked =
    autumn_request("nights {nights}\njob A, 2h, 2027-10-18\nthen a, 1h, {gap} hours later")
  var diary = Diary.new(shore_for(asked)), calls = List<Call>()
  for length in others {
    calls.push(Call { job: asked.jobs.size, part: :first, minutes: 60 * length })
    asked.jobs.push(Job { ..asked.jobs[0], minutes: 60 * length, follow_up: none })
  }

  newcomers = [
    Newcomer { day: october(18), call: Call { job: 0, part: :first, minutes: 120 }, others: [] },
    Newcomer {
      day: october(21),
      call: Call { job: 0, part: :follow_up, minutes: 60 },
      others: calls,
    },
  ]

  for newcomer in newcomers { expect diary.add_work(newcomer.day, newcomer.day_minutes()) }
  before = copy diary
  if fit(edit diary, asked.jobs, newcomers) { return diary }

  expect (diary.work, diary.stays, diary.agenda) == (before.work, before.stays, before.agenda)
  none
}

fn jobs_and_hours(diary: Diary?) -> List<(Size, Hours)>? {
  (try diary).agenda.visits.map(visit => (visit.job, visit.hours))
}

test "a reading goes after the day's other visits if it can" {
  expect jobs_and_hours(fit_pair(nights: 0, gap: 72, others: [1, 2]))
    == [(0, hours(12, 14)), (1, hours(9, 10)), (2, hours(10, 12)), (0, hours(12, 13))]
}

test "the day's other visits are rearranged round a reading that has only one time" {
  expect jobs_and_hours(fit_pair(nights: 0, gap: 69, others: [4, 2]))
    == [(0, hours(14, 16)), (2, hours(9, 11)), (0, hours(11, 12)), (1, hours(12, 16))]
}

test "keeping the hours may cost nights, or be impossible" {
  expect fit_pair(nights: 3, gap: 66, others: [])?.stays
    == [Period { first: october(18), last: october(21) }]
  expect fit_pair(nights: 0, gap: 66, others: []) is none
}
