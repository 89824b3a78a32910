import ./islands { crowded_request, tight_request, under_way, with_hours }
import ./planner
import ./samples { autumn_request, shore_for }

test "other jobs make way for an owed follow-up, but another that's owed doesn't" {
  lines = """
    nights 0
    start 2027-10-19
    job A, 4h, 2027-10-21
    job B, 1h, 2027-10-18
      done 2027-10-18
      then b, 4h, 3 days later
    job C, 1h, 2027-10-18
      done 2027-10-18
      then c, 4h, 3 days later
    """

  asked = autumn_request(lines)
  var search = Search.new(asked, shore_for(asked))
  search.book_waiting([0])
  expect search.make_way_for_owed() and search.waiting() == [0, 2]
  expect not search.make_way_for_owed() and search.waiting() == [0, 2]
}

// The later rounds would often hide a visit that wasn't put back.
test "every visit of a full plan is put back on its day, before any search" (seed: u64) {
  set_time_limit(120s)
  var asked =
    with_hours(seed, if seed % 2 == 0 { crowded_request(seed, 7) } else { tight_request(seed, 10) })
  if seed % 3 == 0 { asked = under_way(seed, asked) }

  promised = planner.make_plan(asked).draft.visits()
  var search = Search.new(asked, shore_for(asked))
  search.promised = promised
  search.restore(search.hopeful)
  expect search.moved_count() == 0
}

test "squeezing in more leaves a plan just as it was, unless it books more" (seed: u64) {
  set_time_limit(120s)
  asked = under_way(seed, with_hours(seed, tight_request(seed, 10)))
  var search = Search.new(asked, shore_for(asked))

  // A finished search would seldom leave it anything to find.
  search.book_waiting(search.hopeful)
  before = copy search
  search.squeeze_in_more()
  if search.shortfall() >= before.shortfall() {
    expect search.outcomes == before.outcomes and search.diary.stays == before.diary.stays
    expect search.diary.agenda == before.diary.agenda
  }
}
