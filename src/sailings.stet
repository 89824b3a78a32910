// Expands a timetable into dated sailings. Nothing can be proved about the Python that finds the
// dates, so its answers are checked here.
import ./dates { Day, Period, Weekday }
import ./ferry_calendar { FerryCalendar }
import ./timetable { Sailing, Timetable }

// Python's dates for this season weren't the ones that the timetable gives.
pub data WrongCalendar { season: Text }

// Returns every sailing, in the order that they leave.
pub fn expand(ferry: Timetable) -> List<Sailing> {
  claim if succeeds {
    every sailing in result { ferry.is_real(sailing) }
  }

  claim if succeeds { timetable.are_in_order(result) }

  var sailings = List<Sailing>()
  for season in ferry.seasons {
    for service in season.services {
      days = days_on(service.weekdays, season.period)
        else fail WrongCalendar { season: season.name }
      for day in days {
        if ferry.is_canceled(day) { continue }
        sailings.push(Sailing { direction: service.direction, day, hours: service.hours })
      }
    }
  }

  sailings.sort_by(
    sailing => (sailing.day, sailing.hours.from, sailing.hours.until, Int(sailing.direction))
  )
  sailings.dedup()
  sailings
}

// Returns none if Python gives a date that it shouldn't, or leaves one out.
fn days_on(weekdays: [Weekday], period: Period) -> List<Day>? {
  claim if result is some(days) {
    every day in days { period.has(day) and weekdays.has(dates.weekday(day)) }
  }

  var days = List<Day>()
  for date in FerryCalendar.dates_on(weekdays, dates.date(period.first), dates.date(period.last)) {
    day = try Day.of(date.day_number())
    if not period.has(day) or not weekdays.has(dates.weekday(day)) { return none }
    if days.last() is some(previous) and previous >= day { return none }
    days.push(day)
  }

  if days.size == count_days_on(weekdays, period) { days } else { none }
}

fn count_days_on(weekdays: [Weekday], period: Period) -> Int {
  var count = 0
  for day in period.first..=period.last {
    if weekdays.has(dates.weekday(day)) { count += 1 }
  }

  count
}
