import ./samples { autumn_timetable, day, hours, period, summer, winter }

fn sails_out(date: Str, at: Hours) -> Bool {
  autumn_timetable().is_real(Sailing { direction: :out, day: day(date), hours: at })
}

test "each season's sailings run on its first and last days, and no further" {
  expect sails_out("2027-10-11", hours(7, 9)) and sails_out("2027-10-25", hours(7, 9))
  expect not sails_out("2027-10-07", hours(7, 9)) and not sails_out("2027-10-28", hours(7, 9))
  expect sails_out("2027-10-26", hours(10, 12)) and not sails_out("2027-10-19", hours(10, 12))
}

test "a sailing isn't real on the wrong weekday, at the wrong time, or when it's canceled" {
  expect not sails_out("2027-10-12", hours(7, 9))
  expect not sails_out("2027-10-11", hours(7, 8))
  expect not sails_out("2027-10-11", hours(16, 18))
  expect not sails_out("2027-10-14", hours(7, 9)) and sails_out("2027-10-21", hours(7, 9))
}

test "seasons may be given in any order" {
  expect Timetable.new([winter(), summer()], []).period() == period("2027-10-11", "2027-11-07")
}

test "seasons have to meet exactly" {
  early = Season { ..winter(), period: period("2027-10-25", "2027-11-07") }
  late = Season { ..winter(), period: period("2027-10-27", "2027-11-07") }
  expect Timetable.new([summer(), early], []) fails :overlap("summer", "winter", _)
  expect Timetable.new([summer(), late], []) fails :hole("summer", "winter", _)
  expect Timetable.new([], []) fails :no_seasons
}
