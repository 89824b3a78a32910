// What it means for visits to be in order, and to make their calls.
part of agenda

pub spec fn minutes_of(calls: [Call]) -> Int { calls.sum(call => call.minutes) }

pub spec fn makes(visit: Visit, call: Call) -> Bool {
  visit.job == call.job
    and visit.part == call.part
    and visit.hours.until - visit.hours.from == call.minutes
}

// The visits make the first of the calls, in turn, between these two times.
pub spec fn fill(visits: [Visit], calls: [Call], day: Day, from: Int, until: Int) -> Bool {
  visits.size <= calls.size
    and (every i, visit in visits {
      makes(visit, calls[i])
        and visit.day == day
        and from <= visit.hours.from
        and visit.hours.until <= until
    })
    and every j, later in visits {
      every i in 0..j { visits[i].hours.until <= later.hours.from }
    }
}
