// Days and times as the ferry's timetable gives them: by the local clock, with no time zone.
import time

// Days since January 1, 1970. The range is that of Python's dates, which is the years 1 to 9999.
pub type Day = Int where -719_162 <= it <= 2_932_896

// A number of days, up to the length of the whole calendar.
pub type DayCount = Int where 0 <= it <= 2_932_896 + 719_162

// A time of day, in minutes since midnight.
pub type Minute = Int where 0 <= it < 24 * 60

// A run of days, which includes both of its ends.
pub data Period { first: Day, last: Day } where first <= last

// A part of one day. Something else may start at the minute when it ends.
pub data Hours { from: Minute, until: Minute } where from < until

pub table Weekday | label: Str {
  mon             | "Mon"
  tue             | "Tue"
  wed             | "Wed"
  thu             | "Thu"
  fri             | "Fri"
  sat             | "Sat"
  sun             | "Sun"
}

pub fn Period.has(self, day: Int) -> Bool { @first <= day <= @last }

pub fn Period.size(self) -> Int { @last - @first + 1 }

// Returns those of its days that are from `first` through `last`, in order.
pub fn Period.days_between(self, first: Int, last: Int) -> List<Day> {
  claim every day in result { first <= day <= last and @has(day) }

  var days = List<Day>()
  for day in max(first, @first)..=min(last, @last) { days.push(day) }
  days
}

pub fn Hours.minutes(self) -> Int { @until - @from }

pub fn Hours.holds(self, inner: Hours) -> Bool { @from <= inner.from and inner.until <= @until }

pub fn weekday(day: Day) -> Weekday {
  // Day 0 is January 1, 1970, which was a Thursday.
  Weekday.all[(day + 3).floor_mod(7)]
}

pub fn date(day: Day) -> time.Date { time.Date.from_day_number(day) }

pub fn day_text(day: Day) -> Text { "{weekday(day).label} {date(day)}" }

fn minute_text(minute: Minute) -> Text { "{(minute / 60).zero_pad(2)}:{(minute % 60).zero_pad(2)}" }

Hours is Shown {
  fn text(self) -> Text { "{minute_text(@from)}-{minute_text(@until)}" }
}
