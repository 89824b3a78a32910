// What a plan is made of, before it has been checked.
import ./dates { Day, Hours }
import ./timetable { Sailing }

// A job with no follow-up has only its first part.
pub type Part = first | follow_up

// `job` is a position in the request's jobs.
pub data Visit { job: Size, part: Part, day: Day, hours: Hours }

// A day trip is a stay whose sailings are on the same day.
pub data Stay { out: Sailing, back: Sailing, visits: List<Visit> }

pub table Reason    | explanation: Str {
  overdue           | "it was due before the plan starts"
  too_long          | "it has a visit that's longer than a working day"
  outside_timetable | "its window is outside the timetable's seasons"
  no_stay           | "no possible stay has enough working time in its window"
  no_follow_up      | "no possible stay fits its follow-up at the required gap"
  farm_closed       | "its farm can't take it on any day that would do"
  crowded_out       | "no room was found for it beside the jobs that are booked"
}

pub data Unplaced { job: Size, reason: Reason }

pub data Draft { stays: List<Stay>, unplaced: List<Unplaced> }

pub fn Stay.nights(self) -> Int { @back.day - @out.day }

pub fn Draft.visits(self) -> List<Visit> { @stays.flat_map(stay => stay.visits) }
