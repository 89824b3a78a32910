type NearbyDay = Int where -5 <= it <= 25

test "a job's open days are those that no not-on line has" (
  ends: List<(NearbyDay, NearbyDay)>,
  first: NearbyDay,
  last: NearbyDay,
) {
  timetable = Period { first: 0, last: 20 }
  not_on = ends.map(((one, other)) => Period { first: min(one, other), last: max(one, other) })
  job = Job { name: "A", minutes: 60, window: timetable, not_on }
  expect job.open_days(timetable, first, last)
    == timetable.days_between(first, last).filter(day => not not_on.any(days => days.has(day)))
}
