import ./dates
import ./samples { autumn_request, october, shore_for }

// Takes (date in October, minutes), and returns each stay's first and last dates.
fn stays_for(lines: Str, due: [(Int, Int)]) -> List<(Int, Int)>? {
  island = shore_for(autumn_request(lines))
  var work = List.filled(island.period.size(), Work {})
  for (date, minutes) in due { work[october(date) - island.period.first].minutes = minutes }

  stays = try cheapest_stays(island, island.period, work)
  stays.map(stay => (Int(dates.date(stay.first).day), Int(dates.date(stay.last).day)))
}

test "no work needs no stay" { expect stays_for("nights 3", []) == [] }

test "a day trip has the time between its boats, and a minute more needs a longer stay" {
  expect stays_for("nights 3", [(18, 7 * 60)]) == [(18, 18)]
  expect stays_for("nights 3", [(18, 7 * 60 + 1)]) == [(18, 21)]
  expect stays_for("nights 2", [(18, 7 * 60 + 1)]) is none
}

test "a day between the boats has her whole working day, unless it's her day off" {
  expect stays_for("nights 4", [(19, 10 * 60)]) == [(18, 21)]
  expect stays_for("nights 4", [(19, 10 * 60 + 1)]) is none
  expect stays_for("nights 4", [(23, 60)]) == [(21, 25)]
  expect stays_for("nights 4", [(24, 60)]) is none
}

test "one stay is better than two day trips, if she can stay that long" {
  due = [(18, 60), (21, 60)]
  expect stays_for("nights 3", due) == [(18, 21)]
  expect stays_for("nights 2", due) == [(18, 18), (21, 21)]
  expect stays_for("nights 3\naway 2027-10-20", due) == [(18, 18), (21, 21)]
}

test "a stay can go out in summer and come back in winter" {
  expect stays_for("nights 2", [(26, 10 * 60)]) == [(25, 27)]
}

test "two stays don't share a day" { expect stays_for("nights 4", [(20, 60), (22, 60)]) is none }

test "the boat that lands first is taken, even if it leaves later" {
  faster = "out tue, 10:30 to 11:00\nout tue, 10:45 to 13:00"
  expect stays_for("nights 1\n{faster}", [(26, 7 * 60)]) == [(26, 27)]
  expect stays_for("nights 1", [(26, 7 * 60)]) is none
}
