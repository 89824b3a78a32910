// What the vet asks for: her jobs, and the terms that she can do them on.
import ./dates { Day, DayCount, Hours, Period, Weekday }
import ./timetable { Timetable }

// How long a visit takes. It isn't split across days.
pub type Minutes = Int where it >= 1

// The days from a first visit to its follow-up, which is never on the same day.
pub data Gap { least: DayCount, most: DayCount } where 1 <= least <= most

pub data FollowUp { name: Text, minutes: Minutes, gap: Gap }

// `window` holds the days on which the first visit is due. A follow-up may be after it.
pub data Job { name: Text, minutes: Minutes, window: Period, follow_up: FollowUp? = none }

pub data Vet {
  weekdays: List<Weekday>,
  hours: Hours,
  max_nights: DayCount,
  away: List<Period> = [],
}

pub data Request { ferry: Timetable, vet: Vet, jobs: List<Job> }

pub fn Gap.allows(self, days: Int) -> Bool { @least <= days <= @most }

pub fn Vet.works_on(self, day: Day) -> Bool { @weekdays.has(dates.weekday(day)) }
