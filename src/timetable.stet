// The ferry's timetable, which says what a real sailing is.
import ./dates { Day, Hours, Period, Weekday }

// `out` is to the island, and `back` is to the mainland.
pub type Direction = out | back

// A crossing that's made every week of a season.
pub data Service { direction: Direction, weekdays: List<Weekday>, hours: Hours }
pub data Season { name: Text, period: Period, services: List<Service> }
pub data Sailing { direction: Direction, day: Day, hours: Hours }

// Each day's sailings are in the order that they leave.
pub spec fn are_in_order(sailings: [Sailing]) -> Bool {
  every j, later in sailings {
    every i in 0..j {
      sailings[i].day != later.day or sailings[i].hours.from <= later.hours.from
    }
  }
}

pub type Timetable { pub readonly seasons: List<Season>, pub readonly canceled: List<Period> }
  claim @seasons.size > 0

  // Each season starts on the day after the one before it ends.
  claim every i in 1..@seasons.size { @seasons[i].period.first == @seasons[i - 1].period.last + 1 }

  // So no day is in two seasons.
  claim every j, later in @seasons {
    every i in 0..j { @seasons[i].period.last < later.period.first }
  }

pub type BadSeasons =
  | no_seasons
  | overlap(earlier: Text, later: Text, day: Day)
  | hole(earlier: Text, later: Text, day: Day)

BadSeasons is Shown {
  fn text(self) -> Text {
    match self {
      :no_seasons => "there's no season"
      :overlap(earlier, later, day) => "{dates.day_text(day)} is in both {earlier} and {later}"
      :hole(earlier, later, day) =>
        "{dates.day_text(day)} is in no season, between {earlier} and {later}"
    }
  }
}

// The seasons may be in any order. A hole between two is refused, as it's likelier to be a slip
// than a time with no ferry.
pub fn Timetable.new(take seasons: List<Season>, take canceled: List<Period>) -> Timetable {
  if seasons.is_empty() { fail BadSeasons.no_seasons }

  seasons.sort_by(season => season.period.first)
  for i in 1..seasons.size {
    earlier = seasons[i - 1]
    later = seasons[i]
    if later.period.first <= earlier.period.last {
      fail BadSeasons.overlap(earlier.name, later.name, later.period.first)
    }

    if later.period.first > earlier.period.last + 1 {
      fail BadSeasons.hole(earlier.name, later.name, earlier.period.last + 1)
    }
  }

  Timetable { seasons, canceled }
}

pub fn Timetable.period(self) -> Period {
  Period { first: @seasons[0].period.first, last: @seasons[@seasons.size - 1].period.last }
}

pub fn Timetable.is_canceled(self, day: Day) -> Bool { @canceled.any(period => period.has(day)) }

pub fn Timetable.is_real(self, sailing: Sailing) -> Bool {
  claim if result {
    every period in @canceled { sailing.day < period.first or period.last < sailing.day }
  }

  claim if result {
    any season in @seasons {
      season.period.first <= sailing.day <= season.period.last and any service in season.services {
        service.direction == sailing.direction
          and service.hours == sailing.hours
          and service.weekdays.has(dates.weekday(sailing.day))
      }
    }
  }

  not @is_canceled(sailing.day) and @seasons.any(season => {
    season.period.has(sailing.day) and season.services.any(service => service.makes(sailing))
  })
}

fn Service.makes(self, sailing: Sailing) -> Bool {
  @direction == sailing.direction
    and @hours == sailing.hours
    and @weekdays.has(dates.weekday(sailing.day))
}
