import ./request { Done }
import ./samples { autumn_request, october, shore_for }

test "other jobs make way for an owed follow-up, but another that's owed doesn't" {
  lines = """
    nights 0
    job A, 4h, 2027-10-21
    job B, 1h, 2027-10-18
      then b, 4h, 3 days later
    job C, 1h, 2027-10-18
      then c, 4h, 3 days later
    """

  var asked = autumn_request(lines)
  for edit job in asked.jobs {
    if edit job.follow_up is some(later) {
      later.first_done = Done { day: october(18), time: none }
    }
  }

  outcomes = asked.jobs.map(_ => Outcome.listed(:crowded_out))
  var search = Search {
    jobs: asked.jobs,
    owed: [1, 2],
    diary: Diary.new(shore_for(asked)),
    outcomes,
  }

  search.book_waiting([0])
  expect search.make_way_for_owed() and search.waiting() == [0, 2]
  expect not search.make_way_for_owed() and search.waiting() == [0, 2]
}
