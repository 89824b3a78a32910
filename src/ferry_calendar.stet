// Asks Python's calendar which dates fall on given weekdays. ferry_calendar.py answers the port.
import time
import ./dates { Weekday }

pub port FerryCalendar {
  // Returns them in order, from `first` through `last`.
  dates_on(weekdays: [Weekday], first: time.Date, last: time.Date) readonly -> List<time.Date>
}
