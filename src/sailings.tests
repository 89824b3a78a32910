// These tests call the real Python, unless they set its answer with `answer_next`.
import ./samples { autumn_timetable, day, hours, period, summer }
import ./timetable { Season, Service }

fn dates_out(ferry: Timetable) -> List<Text> {
  expand(ferry)
    .filter(sailing => sailing.direction is :out)
    .map(sailing => dates.day_text(sailing.day))
}

fn one_season(days: Period, weekdays: [Weekday]) -> Timetable {
  service = Service { direction: :out, weekdays, hours: hours(7, 9) }
  Timetable.new([Season { name: "all year", period: days, services: [service] }], [])
}

test "the weekdays change where the seasons meet, and a canceled day has no sailing" {
  expect dates_out(autumn_timetable()) == [
    "Mon 2027-10-11", "Mon 2027-10-18", "Thu 2027-10-21", "Mon 2027-10-25", "Tue 2027-10-26",
    "Tue 2027-11-02",
  ]
}

test "a season can hold a new year, a leap day, or either end of the calendar" {
  expect dates_out(one_season(period("2027-12-25", "2028-01-07"), [:sat]))
    == ["Sat 2027-12-25", "Sat 2028-01-01"]
  expect dates_out(one_season(period("2028-02-23", "2028-03-06"), [:tue])) == ["Tue 2028-02-29"]
  expect dates_out(one_season(period("0001-01-01", "0001-01-07"), [:mon])) == ["Mon 0001-01-01"]
  expect dates_out(one_season(period("9999-12-25", "9999-12-31"), [:fri])) == ["Fri 9999-12-31"]
}

test "a sailing that's given twice is listed once" {
  twice = Season { ..summer(), services: summer().services + summer().services }
  expect expand(Timetable.new([twice], [])) == expand(Timetable.new([summer()], []))
}

test "the sailings are exactly the real ones" (first: Day, length: u8, weekdays: List<Weekday>) {
  last = Day.of(first + length) else first
  ferry = one_season(Period { first, last }, weekdays)
  candidates = List.filled_by(last - first + 1, i => Sailing {
    direction: :out,
    day: first + i,
    hours: hours(7, 9),
  })

  expect expand(ferry) == candidates.filter(sailing => ferry.is_real(sailing))
}

test "a wrong answer from Python is refused" {
  mondays = one_season(period("2027-10-11", "2027-10-24"), [:mon])
  answer = each(
    "2027-10-04 2027-10-11",  // before the season
    "2027-10-18 2027-10-25",  // after it
    "2027-10-11 2027-10-19",  // a Tuesday
    "2027-10-11 2027-10-11",
    "2027-10-11",
  )

  FerryCalendar.dates_on.answer_next(answer.words().map(date => dates.date(day(date))))
  expect expand(mondays) fails WrongCalendar { season: "all year" }
}
