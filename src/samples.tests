// Values that the tests of several modules share.
import time
import ./dates { Day, Hours, Period }
import ./reader
import ./request { Request }
import ./sailings
import ./shore { Shore }
import ./timetable { Season, Service, Timetable }

pub fn day(date: Str) -> Day {
  (time.Date.parse(date) else panic("not a date")).day_number()
}

pub fn period(first: Str, last: Str) -> Period { Period { first: day(first), last: day(last) } }
pub fn hours(from: Int, until: Int) -> Hours { Hours { from: from * 60, until: until * 60 } }

// Summer's last day is a Monday, and winter's first is a Tuesday, so both have sailings.
pub fn summer() -> Season {
  Season {
    name: "summer",
    period: period("2027-10-11", "2027-10-25"),
    services: [
      Service { direction: :out, weekdays: [:mon, :thu], hours: hours(7, 9) },
      Service { direction: :back, weekdays: [:mon, :thu], hours: hours(16, 18) },
    ],
  }
}

pub fn winter() -> Season {
  Season {
    name: "winter",
    period: period("2027-10-26", "2027-11-07"),
    services: [
      Service { direction: :out, weekdays: [:tue], hours: hours(10, 12) },
      Service { direction: :back, weekdays: [:wed], hours: hours(13, 15) },
    ],
  }
}

pub fn autumn_timetable() -> Timetable {
  Timetable.new([summer(), winter()], canceled: [period("2027-10-14", "2027-10-14")])
}

// `autumn_timetable`, as the vet would write it.
pub const autumn_lines = """
  season summer, 2027-10-11 to 2027-10-25
    out mon thu, 07:00 to 09:00
    back mon thu, 16:00 to 18:00
  season winter, 2027-10-26 to 2027-11-07
    out tue, 10:00 to 12:00
    back wed, 13:00 to 15:00
  no-ferry 2027-10-14
  """

pub fn october(date: Int) -> Day { day("2027-10-{date}") }

// The autumn timetable with these lines, for a vet who works from 08:00 to 18:00 on all but
// Sundays.
pub fn autumn_request(lines: Str) -> Request {
  reader.read_request("{autumn_lines}\nwork mon tue wed thu fri sat, 08:00 to 18:00\n{lines}")
}

pub fn shore_for(asked: Request) -> Shore { Shore.new(asked, sailings.expand(asked.ferry)) }
