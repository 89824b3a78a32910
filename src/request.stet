// What the vet asks for: her jobs, and the terms that she can do them on.
import ./dates { Day, DayCount, Hours, Minute, Period, Weekday }
import ./timetable { Timetable }

// How long a visit takes. It isn't split across days.
pub type Minutes = Int where it >= 1

// The days from a first visit to its follow-up, which is never on the same day.
pub data DayGap { least: DayCount, most: DayCount } where 1 <= least <= most

// The hours from the start of a first visit to the start of its follow-up.
pub data HourGap { least: Size, most: Size } where 24 <= least <= most

pub type Gap = days(DayGap) | hours(HourGap)

// When a visit that has been made began.
pub data Done { day: Day, time: Minute? }

// It's owed if its job's first visit is done.
pub data FollowUp { name: Text, minutes: Minutes, gap: Gap, first_done: Done? = none }
  where gap is :days(_) or first_done is none or first_done?.time is not none

// `window` holds the days on which the first visit is due. A follow-up may be after it.
pub data Job {
  name: Text,
  minutes: Minutes,
  window: Period,
  follow_up: FollowUp? = none,
  not_on: List<Period> = [],  // when its farm can't take either visit
}

pub data Vet {
  weekdays: List<Weekday>,
  hours: Hours,
  max_nights: DayCount,
  away: List<Period> = [],
  start: Day? = none,  // No trip begins before this day.
}

// `finished` has the jobs whose visits are all done, which aren't among `jobs`.
pub data Request { ferry: Timetable, vet: Vet, jobs: List<Job>, finished: List<Job> = [] }

pub fn DayGap.allows(self, days: Int) -> Bool { @least <= days <= @most }

pub fn HourGap.allows(self, minutes: Int) -> Bool { 60 * @least <= minutes <= 60 * @most }

// Returns the fewest and the most days that it can span, if the two visits start at times of day
// that are no more than `leeway` apart.
pub fn Gap.in_days(self, leeway: Minute) -> (Int, Int) {
  match self {
    :days(gap) => (gap.least, gap.most)
    :hours(gap) =>
      ((60 * gap.least - leeway).ceil_div(24 * 60), (60 * gap.most + leeway) / (24 * 60))
  }
}

pub fn Job.hour_gap(self) -> HourGap? {
  if (try @follow_up).gap is :hours(gap) { gap } else { none }
}

pub fn Job.is_hourly(self) -> Bool { @hour_gap() is not none }

pub fn Job.first_done(self) -> Done? { (try @follow_up).first_done }

pub fn Job.is_owed(self) -> Bool { @first_done() is not none }

// Returns the soonest and the latest start of a follow-up that's owed at a gap in hours, in minutes
// since the start of day 0.
pub fn Job.owed_starts(self) -> (Int, Int)? {
  done = try @first_done()
  gap = try @hour_gap()
  began = done.day * 24 * 60 + try done.time
  (began + 60 * gap.least, began + 60 * gap.most)
}

// Returns the first and the last day for its next visit, which is its first unless that's done.
pub fn Job.days_due(self) -> (Int, Int) {
  if @owed_starts() is some((soonest, latest)) {
    (soonest.floor_div(24 * 60), latest.floor_div(24 * 60))
  } else if @first_done() is some(done) and @follow_up?.gap is some(:days(gap)) {
    (done.day + gap.least, done.day + gap.most)
  } else {
    (@window.first, @window.last)
  }
}

pub spec fn Job.is_due(self, day: Int) -> Bool {
  @days_due().0 <= day <= @days_due().1 and @suits_farm(day)
}

pub spec fn Job.suits_farm(self, day: Int) -> Bool {
  every days in @not_on { not days.has(day) }
}

// Returns the timetable's days from `first` through `last` that its farm can take, in order.
pub fn Job.open_days(self, timetable: Period, first: Int, last: Int) -> List<Day> {
  claim every day in result {
    first <= day <= last and timetable.has(day) and @suits_farm(day)
  }

  // A job loses no day but those that its own lines name.
  claim every day in max(first, timetable.first)..=min(last, timetable.last) {
    result.has(day) or any closed in @not_on { closed.first <= day <= closed.last }
  }

  var days = timetable.days_between(first, last)
  if @not_on.is_empty() { return days }

  // Trying every line on every day would be slow for a long window that has many.
  from = max(first, timetable.first)
  var is_open = List.filled(days.size, true)
  for closed in @not_on {
    for at in max(closed.first - from, 0)..min(closed.last + 1 - from, days.size) {
      is_open[at] = false
    }
  }

  days.retain(day => is_open[day - from])
  days
}

pub fn Job.minutes_due(self) -> Minutes {
  if @follow_up is some(follow_up) and @is_owed() { follow_up.minutes } else { @minutes }
}

// Returns its follow-up, if both of its visits have still to be made.
pub fn Job.second_visit(self) -> read FollowUp? {
  if @follow_up is some(follow_up) and not @is_owed() { follow_up } else { none }
}

pub fn Vet.works_on(self, day: Day) -> Bool { @weekdays.has(dates.weekday(day)) }

pub fn Vet.starts_after(self, day: Int) -> Bool { @start is some(start) and day < start }

// Returns whether the day is before the plan starts, or she's away on it.
pub fn Vet.is_unavailable(self, day: Day) -> Bool {
  @starts_after(day) or @away.any(away => away.has(day))
}
