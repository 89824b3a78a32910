// What each day of the timetable offers the vet: its boats, and her working time on the island.
import ./dates { Day, DayCount, Hours, Period }
import ./request { Request, Vet }
import ./timetable { Sailing }

pub data ShoreDay {
  is_unavailable: Bool = false,  // She's away, or the plan hasn't started.
  work: Hours?,                  // none on her days off
  boat_out: Hours? = none,       // the one that lands first
  boats_back: List<Hours> = [],  // in the order that they leave
}

// What a day's visits need. If they have set times, `span` runs from the first's start to the
// last's end.
pub data Work { minutes: Int = 0, span: Hours? = none }

pub type Shore {
  pub readonly period: Period,
  pub readonly max_nights: DayCount,
  days: List<ShoreDay>,
}
  claim @days.size == @period.last - @period.first + 1

// Each of its boats is a real sailing, and its days off, hours and nights are the vet's.
pub spec fn Shore.is_true_to(self, asked: Request) -> Bool {
  @max_nights == asked.vet.max_nights
    and every day in @period.first..=@period.last { @on(day).is_true_to(asked, day) }
}

pub spec fn ShoreDay.is_true_to(self, asked: Request, day: Day) -> Bool {
  @is_unavailable == asked.vet.is_unavailable(day)
    and (if @work is some(hours) { hours == asked.vet.hours and asked.vet.works_on(day) })
    and (if @boat_out is some(hours) {
      asked.ferry.is_real(Sailing { direction: :out, day, hours })
    })
    and every hours in @boats_back {
      asked.ferry.is_real(Sailing { direction: :back, day, hours })
    }
}

// Unless she's unavailable, a day has room for all of her working time, between any of these boats
// that lands on it and any that leaves.
spec fn Shore.wastes_no_time(self, vet: Vet, sailings: [Sailing], day: Day) -> Bool {
  midnight = 24 * 60
  @room(day, arrives: false, leaves: false) >= working_time(vet, day, 0, midnight)
    and (every out in sailings {
      if out.day == day and out.direction is :out {
        @room(day, arrives: true, leaves: false)
          >= working_time(vet, day, out.hours.until, midnight)
      }
    })
    and every back in sailings {
      if back.day == day and back.direction is :back {
        @room(day, arrives: false, leaves: true) >= working_time(vet, day, 0, back.hours.from)
          and every out in sailings {
            if out.day == day and out.direction is :out {
              @room(day, arrives: true, leaves: true)
                >= working_time(vet, day, out.hours.until, back.hours.from)
            }
          }
      }
    }
}

spec fn working_time(vet: Vet, day: Day, lands: Int, leaves: Int) -> Int {
  if not vet.weekdays.has(dates.weekday(day)) { return 0 }
  max(min(vet.hours.until, leaves) - max(vet.hours.from, lands), 0)
}

// It has this boat, or one that gives her as much time ashore.
spec fn ShoreDay.has_as_good_as(self, sailing: Sailing) -> Bool {
  match sailing.direction {
    :out => @boat_out is some(boat) and boat.until <= sailing.hours.until
    :back => @boats_back.last() is some(boat) and boat.from >= sailing.hours.from
  }
}

// The most work that this day of a stay can have, or -1 if she can't be there at all.
pub spec fn Shore.room(self, day: Int, arrives: Bool, leaves: Bool) -> Int {
  if not (@period.first <= day <= @period.last) { return -1 }
  @days[day - @period.first].room(arrives, leaves)
}

pub spec fn ShoreDay.room(self, arrives: Bool, leaves: Bool) -> Int {
  if @is_unavailable or (arrives and @boat_out is none) or (leaves and @boats_back.size == 0) {
    return -1
  }

  if @working_hours(arrives, leaves) is some(hours) { hours.until - hours.from } else { 0 }
}

// This day of a stay has enough time for the work, and at the right time of day.
pub spec fn Shore.fits(self, day: Int, work: Work, arrives: Bool, leaves: Bool) -> Bool {
  @period.first <= day <= @period.last and @days[day - @period.first].fits(work, arrives, leaves)
}

pub spec fn ShoreDay.fits(self, work: Work, arrives: Bool, leaves: Bool) -> Bool {
  work.minutes <= @room(arrives, leaves)
    and if work.minutes > 0 and work.span is some(span) {
      @working_hours(arrives, leaves) is some(hours)
        and hours.from <= span.from
        and span.until <= hours.until
    }
}

pub fn Shore.new(asked: Request, sailings: [Sailing]) -> Shore {
  proved require every sailing in sailings { asked.ferry.is_real(sailing) }
  proved require timetable.are_in_order(sailings)
  claim result.is_true_to(asked)
  claim result.period == asked.ferry.period()
  claim every day in result.period.first..=result.period.last {
    asked.vet.away.any(away => away.has(day))
      or (asked.vet.start is some(start) and day < start)
      or result.wastes_no_time(asked.vet, sailings, day)
  }

  period = asked.ferry.period()
  vet = asked.vet
  var days = List.filled_by(period.size(), offset => {
    day = period.first + offset
    ShoreDay {
      is_unavailable: vet.is_unavailable(day),
      work: if vet.works_on(day) { vet.hours } else { none },
    }
  })

  for at, sailing in sailings {
    invariant every earlier in sailings[..at] {
      period.has(earlier.day) and days[earlier.day - period.first].has_as_good_as(earlier)
    }

    days[sailing.day - period.first].add_boat(sailing)
  }

  Shore { period, max_nights: vet.max_nights, days }
}

pub fn Shore.on(self, day: Day) -> read ShoreDay { @days[day - @period.first] }

fn ShoreDay.add_boat(edit self, sailing: Sailing) {
  match sailing.direction {
    :out => {
      if @boat_out is some(other) and other.until <= sailing.hours.until { return }
      @boat_out = sailing.hours
    }
    :back => @boats_back.push(sailing.hours)
  }
}

// Returns when she can work, if she arrives on this day, leaves on it, or does both or neither.
pub fn ShoreDay.working_hours(self, arrives: Bool, leaves: Bool) -> Hours? {
  if @is_unavailable { return none }

  work = try @work
  from = if arrives { max(work.from, (try @boat_out).until) } else { work.from }
  until = if leaves { min(work.until, (try @boats_back.last()).from) } else { work.until }
  if from < until { Hours { from, until } } else { none }
}

// Returns whether the day has the boats that she needs, and time for this work, which may be none.
pub fn ShoreDay.allows(self, work: Work, arrives: Bool, leaves: Bool) -> Bool {
  claim if work.minutes >= 0 { result == @fits(work, arrives, leaves) }

  if @is_unavailable or (arrives and @boat_out is none) or (leaves and @boats_back.is_empty()) {
    return false
  }

  if work.minutes == 0 { return true }

  hours = @working_hours(arrives, leaves) else return false
  work.minutes <= hours.minutes() and if work.span is some(span) { hours.holds(span) } else { true }
}

// Returns the time that she has if she's on the island all day.
pub fn ShoreDay.most_minutes(self) -> Int {
  if @working_hours(arrives: false, leaves: false) is some(hours) { hours.minutes() } else { 0 }
}
