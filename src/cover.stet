// Finds the cheapest stays for work whose days are already chosen.
part proofs/cover

import ./dates { Day, Period }
import ./shore { Shore, Work }

// Fewer stays, and so fewer crossings, are worth any number of nights.
pub data Cost { stays: Int = 0, nights: Int = 0 }

pub Cost is Ordered

pub fn Cost.plus(self, stay: Period) -> Cost {
  Cost { stays: @stays + 1, nights: @nights + stay.last - stay.first }
}

pub fn Cost.minus(self, stay: Period) -> Cost {
  Cost { stays: @stays - 1, nights: @nights - (stay.last - stay.first) }
}

// The stays are in order with no day in common, each has time for its work, and no work is left
// out. Here and below, `work` has an item for each day from `origin` on.
pub spec fn have_time(shore: Shore, stays: [Period], origin: Int, work: [Work]) -> Bool {
  are_in_order(stays)
    and (every stay in stays { has_time(shore, stay.first, stay.last, origin, work) })
    and every day in origin..origin + work.size {
      work[day - origin].minutes == 0 or is_in_a_stay(stays, day)
    }
}

// They have time for the work, and none is idle.
pub spec fn covers(shore: Shore, stays: [Period], origin: Int, work: [Work]) -> Bool {
  have_time(shore, stays, origin, work)
    and every stay in stays { suits(shore, stay.first, stay.last, origin, work) }
}

pub spec fn is_in_a_stay(stays: [Period], day: Int) -> Bool {
  any stay in stays { stay.first <= day <= stay.last }
}

pub spec fn are_in_order(stays: [Period]) -> Bool {
  every j, later in stays {
    every i in 0..j { stays[i].last < later.first }
  }
}

// A stay on these days has time for their work, and there is some.
pub spec fn suits(shore: Shore, first: Int, last: Int, origin: Int, work: [Work]) -> Bool {
  has_time(shore, first, last, origin, work)
    and any day in first..last + 1 { work[day - origin].minutes > 0 }
}

pub spec fn has_time(shore: Shore, first: Int, last: Int, origin: Int, work: [Work]) -> Bool {
  origin <= first <= last < origin + work.size
    and last - first <= shore.max_nights
    and every day in first..last + 1 {
      shore.fits(day, work[day - origin], arrives: day == first, leaves: day == last)
    }
}

// The best way to do the work up to some day, and be home by its end. `came_on` is set if its last
// stay ends on that day.
data Way { cost: Cost, came_on: Day? = none }

// `work` has an item for each day of `period`.
pub fn cheapest_stays(shore: Shore, period: Period, work: [Work]) -> List<Period>? {
  require work.size == period.size()
  proved require every each in work { each.minutes >= 0 }
  claim if result is some(stays) { covers(shore, stays, period.first, work) }
  claim every stays: List<Period> {
    if have_time(shore, stays, period.first, work) { result is not none }
  }

  // `ways[n]` is for the first n days.
  var ways = List<Way?>()
  ways.reserve(work.size + 1)
  ways.push(Way { cost: Cost {} })
  var last_useful = -1  // A stay that ends any later would have none of the work so far.
  for done in 0..work.size {
    // If any stays get her through the days so far, there's a way for them.
    invariant ways.size == done + 1 and misses_nothing(shore, ways, period.first, work)
    invariant every days in 1..done + 1 { ends_well(shore, ways, days, period.first, work) }

    // Days with no work need no more stays, which is why a stay with no work is never the best.
    invariant every idle_from in 0..done + 1 {
      if ways[idle_from] is some(earlier) and every i in idle_from..done { work[i].minutes == 0 } {
        ways[done] is some(now) and now.cost.stays <= earlier.cost.stays
      }
    }

    invariant every i in 0..done { work[i].minutes == 0 or i + shore.max_nights <= last_useful }

    if work[done].minutes > 0 { last_useful = done + shore.max_nights }

    var best: Way? = none
    if done <= last_useful {
      best = cheapest_way_home(shore, period.first, work[..done + 1], ways)
    }

    if work[done].minutes == 0 and ways[done] is some(at_home) and is_better(at_home.cost, best) {
      best = Way { cost: at_home.cost }
    }

    ways.push(best)
  }

  prove every others: List<Period> {
    if have_time(shore, others, period.first, work) { ways[work.size] is not none }
  } by {
    reaches(shore, ways, others, period.first, work, work.size)
  }

  var stays = List<Period>(), last: Int = period.last
  while last >= period.first {
    invariant ways[work.size] is none or ways[last + 1 - period.first] is not none
    invariant every stay in stays {
      last < stay.first and suits(shore, stay.first, stay.last, period.first, work)
    }

    invariant every j, earlier in stays {
      every i in 0..j { earlier.last < stays[i].first }
    }

    invariant every day in last + 1..period.last + 1 {
      work[day - period.first].minutes == 0 or is_in_a_stay(stays, day)
    }

    if (try ways[last + 1 - period.first]).came_on is some(first) {
      stays.push(Period { first, last })
      last = first
    }

    last -= 1
  }

  stays.reverse()
  stays
}

// Tries each stay that ends on the last day of `work`, whose first day is `origin`.
fn cheapest_way_home(shore: Shore, origin: Day, work: [Work], ways: [Way?]) -> Way? {
  proved require every each in work { each.minutes >= 0 }
  claim if result is some(way) {
    way.came_on is some(first)
      and has_time(shore, first, origin + work.size - 1, origin, work)
      and first - origin < ways.size
      and ways[first - origin] is some(before)
      and way.cost.stays == before.cost.stays + 1
  }

  claim every first in origin..origin + min(work.size, ways.size) {
    if ways[first - origin] is not none
        and has_time(shore, first, origin + work.size - 1, origin, work) {
      result is not none
    }
  }

  last = origin + work.size - 1
  if not shore.on(last).allows(work[last - origin], arrives: false, leaves: true) { return none }

  var best: Way? = none
  for first in reverse max(origin, last - shore.max_nights)..last + 1 {
    day = shore.on(first)
    todays = work[first - origin]
    if not day.allows(todays, arrives: false, leaves: false) { break }
    if not day.allows(todays, arrives: true, leaves: first == last) { continue }

    before = ways[first - origin] else continue
    cost = before.cost.plus(Period { first, last })
    if is_better(cost, best) { best = Way { cost, came_on: first } }
  }

  best
}

fn is_better(cost: Cost, best: Way?) -> Bool {
  if best is some(way) { cost < way.cost } else { true }
}
