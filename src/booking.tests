import ./draft { Visit }
import ./request { HourGap }
import ./samples { autumn_request, hours, october, shore_for }

// Books the jobs in the order of their lines.
fn book_all(lines: Str) -> (List<Booking?>, Diary) {
  asked = autumn_request(lines)
  var diary = Diary.new(shore_for(asked))
  var outcomes = asked.jobs.map(_ => Outcome.listed(:crowded_out)), bookings = List<Booking?>()
  for id, job in asked.jobs {
    made = book(edit diary, Candidate { id, jobs: asked.jobs, outcomes }, due_days(diary, job))
    if made is some(days) { outcomes[id] = :booked(days) }
    bookings.push(made)
  }

  (bookings, diary)
}

fn obstacle_to(lines: Str) -> Reason? {
  asked = autumn_request("nights 1\n{lines}")
  var diary = Diary.new(shore_for(asked))
  obstacle(edit diary, asked.vet, asked.jobs[0])
}

test "a job joins a stay that's already being made" {
  (bookings, diary) =
    book_all("nights 3\njob A, 2h, 2027-10-21\njob B, 2h, 2027-10-01 to 2027-10-31")
  expect bookings[1] == Booking { first: october(21), follow_up: none }
  expect diary.cost == Cost { stays: 1, nights: 0 }
}

test "a test isn't done on a day whose reading would have no ferry" {
  lines = "nights 0\njob A, 2h, 2027-10-11 to 2027-10-25\nthen read, 1h, 3 days later"
  expect book_all(lines).0 == [Booking { first: october(18), follow_up: october(21) }]
}

test "a follow-up takes the cheapest day of its gap" {
  lines = "nights 0\njob A, 1h, 2027-10-25\njob B, 1h, 2027-10-11\nthen b, 1h, 7 to 14 days later"
  expect book_all(lines).0[1] == Booking { first: october(11), follow_up: october(25) }
}

test "a pair whose follow-up has no room leaves no trace" {
  lines = "nights 0\njob A, 7h, 2027-10-21\njob B, 1h, 2027-10-18\nthen b, 1h, 3 days later"
  (bookings, diary) = book_all(lines)
  expect bookings[1] is none and diary.cost == Cost { stays: 1, nights: 0 }
}

test "a pair is booked on just the days that are asked for, or not at all" {
  asked = autumn_request("nights 0\njob A, 1h, 2027-10-11\nthen a, 1h, 7 to 14 days later")
  var diary = Diary.new(shore_for(asked))
  outcomes = [Outcome.listed(:crowded_out)]
  pair = Candidate { id: 0, jobs: asked.jobs, outcomes }
  no_boat = Booking { first: october(11), follow_up: october(19) }
  expect not book_exactly(edit diary, pair, no_boat) and diary.stays.is_empty()

  expect book_exactly(edit diary, pair, Booking { ..no_boat, follow_up: october(21) })
  expect diary.stays.map(stay => stay.first) == [october(11), october(21)]
}

test "a gap in hours spans just the days that her working hours allow" {
  (least, most, dates) = each((68, 76, [21, 21]), (58, 86, [20, 22]), (59, 85, [21, 21]))
  asked = autumn_request("nights 3\njob A, 1h, 2027-10-18")
  diary = Diary.new(shore_for(asked))
  days = follow_up_days(diary, asked.jobs[0], :hours(HourGap { least, most }), october(18))
  expect days.first() == october(dates[0]) and days.last() == october(dates[1])
}

test "canceling a pair frees both of its days" {
  lines = "nights 0\njob A, 1h, 2027-10-18\nthen a, 2h, 3 days later"
  var diary = book_all(lines).1
  cancel(edit diary, autumn_request(lines).jobs, 0, Booking {
    first: october(18),
    follow_up: october(21),
  })

  expect diary.stays.is_empty()
}

test "a day's other visits get set times while it has half of a pair with a gap in hours" {
  lines = """
    nights 0
    job A, 1h, 2027-10-18
    job B, 1h, 2027-10-18
      then b, 1h, 72 hours later
    job C, 1h, 2027-10-21
    job D, 1h, 2027-10-25
    """

  var diary = book_all(lines).1
  expect diary.agenda.visits.map(visit => visit.job) == [0, 1, 1, 2]

  pair = Booking { first: october(18), follow_up: october(21) }
  cancel(edit diary, autumn_request(lines).jobs, 1, pair)
  expect diary.agenda.visits == [] and diary.work.all(work => work.span is none)
}

test "each obstacle is named" {
  expect obstacle_to("job A, 7h, 2027-10-18") is none
  expect obstacle_to("job A, 10h1m, 2027-10-18") == :too_long
  expect obstacle_to("job A, 1h, 2027-10-18\nthen a, 11h, 3 days later") == :too_long
  expect obstacle_to("job A, 1h, 2027-11-08 to 9999-12-31") == :outside_timetable
  expect obstacle_to("job A, 1h, 2027-10-12 to 2027-10-17") == :no_stay
  expect obstacle_to("job A, 1h, 2027-10-11\nthen a, 1h, 3 days later") == :no_follow_up
  expect obstacle_to("job A, 1h, 2027-11-02\nthen a, 1h, 7 to 3652058 days later") == :no_follow_up
  expect obstacle_to("job A, 1h, 2027-10-18\nthen a, 1h, 78 hours later") is none
  expect obstacle_to("job A, 1h, 2027-10-18\nthen a, 1h, 79 hours later") == :no_follow_up
  expect obstacle_to("job A, 1h, 2027-10-18\nthen a, 1h, {1 << 56} hours later") == :no_follow_up
  expect obstacle_to("job A, 1h, 2027-10-18\nthen a, 1h, 24 to {1 << 56} hours later") is none
}

test "a job whose window ends before the start is overdue, whatever else is wrong" {
  expect obstacle_to("start 2027-10-18\njob A, 1h, 2027-10-18") is none
  expect obstacle_to("start 2027-10-19\njob A, 1h, 2027-10-18") == :overdue
  expect obstacle_to("start 2027-10-19\njob A, 11h, 2026-10-18") == :overdue
  expect obstacle_to("start 2027-10-19\njob A, 1h, 2027-10-18 to 2027-10-19") == :no_stay
}

test "a pair keeps as many of its old days as it can, whatever that costs" {
  asked =
    autumn_request("nights 3\njob A, 1h, 2027-10-11 to 2027-10-21\nthen a, 1h, 3 to 7 days later")
  (wished, booked) =
    each(((21, 25), (21, 25)), ((21, 31), (21, 25)), ((14, 18), (11, 18)), ((14, 31), (18, 21)))

  var diary = Diary.new(shore_for(asked))
  outcomes = [Outcome.listed(:crowded_out)]
  wish = Booking { first: october(wished.0), follow_up: october(wished.1) }
  pair = Candidate { id: 0, jobs: asked.jobs, outcomes, wish }
  expect book(edit diary, pair, due_days(diary, pair.job()))
    == Booking { first: october(booked.0), follow_up: october(booked.1) }
}

test "two pairs go back into the opposite orders that they had on their two days" {
  pair = "1h, 2027-10-18\nthen reading, 1h, 68 to 76 hours later"
  asked = autumn_request("nights 0\njob A, {pair}\njob B, {pair}")
  visits: List<Visit> = [
    Visit { job: 0, part: :first, day: october(18), hours: hours(10, 11) },
    Visit { job: 1, part: :first, day: october(18), hours: hours(11, 12) },
    Visit { job: 1, part: :follow_up, day: october(21), hours: hours(9, 10) },
    Visit { job: 0, part: :follow_up, day: october(21), hours: hours(10, 11) },
  ]

  var diary = Diary.new(shore_for(asked))
  var outcomes = asked.jobs.map(_ => Outcome.listed(:crowded_out))
  for id in 0..2 {
    candidate = Candidate { id, jobs: asked.jobs, outcomes, preference: :as_in(visits) }
    made = book(edit diary, candidate, [october(18)]) else panic("it fits")
    outcomes[id] = :booked(made)
  }

  expect diary.agenda.visits == visits
}

test "the farm is the obstacle only if the job could be booked without its not-on lines" {
  always = "not-on 0001-01-01 to 9999-12-31"
  expect obstacle_to("job A, 1h, 2027-10-18\n{always}") == :farm_closed
  expect obstacle_to("start 2027-10-19\njob A, 1h, 2027-10-18\n{always}") == :overdue
  expect obstacle_to("job A, 11h, 2027-10-18\n{always}") == :too_long
  expect obstacle_to("job A, 1h, 2027-11-08\n{always}") == :outside_timetable
  expect obstacle_to("job A, 1h, 2027-10-12\n{always}") == :no_stay
  expect obstacle_to("job A, 1h, 2027-10-11\nthen a, 1h, 3 days later\n{always}") == :no_follow_up
}

test "a pair needs a day that its farm can take for each half that isn't done" {
  gap = each("3 days", "68 to 76 hours")
  pair = "job A, 1h, 2027-10-18\nthen a, 1h, {gap} later"
  expect obstacle_to("{pair}\nnot-on 2027-10-19 to 2027-10-20") is none
  expect obstacle_to("{pair}\nnot-on 2027-10-18") == :farm_closed
  expect obstacle_to("{pair}\nnot-on 2027-10-21") == :farm_closed

  owed = "start 2027-10-19\n" + pair.replace("\n", "\ndone 2027-10-18, 09:00\n")
  expect obstacle_to("{owed}\nnot-on 2027-10-18") is none
  expect obstacle_to("{owed}\nnot-on 2027-10-21") == :farm_closed
}
