import time
import ./fields

expect day_text(0) == "Thu 1970-01-01"
expect day_text(-1) == "Wed 1969-12-31"
expect "{Hours { from: 5, until: 23 * 60 + 59 }}" == "00:05-23:59"

test "weekdays agree with the standard library's" (day: Day) {
  expect Int(weekday(day)) + 1 == time.Date.from_day_number(day).weekday()
}

test "every time of day is printed as it's read" {
  for minute in 1..24 * 60 {
    hours = Hours { from: minute - 1, until: minute }
    expect fields.hours("{hours}".replace("-", " to ")) == hours
  }
}

test "a day is printed as it's read" (day: Day) {
  expect fields.period(day_text(day).trim_prefix(weekday(day).label)).first == day
}
