// Finds the cheapest stays for work whose days are already chosen.
import ./dates { Day, Period }
import ./shore { Shore }

// Fewer stays, and so fewer crossings, are worth any number of nights.
pub data Cost { stays: Int = 0, nights: Int = 0 }

pub Cost is Ordered

pub fn Cost.plus(self, stay: Period) -> Cost {
  Cost { stays: @stays + 1, nights: @nights + stay.last - stay.first }
}

pub fn Cost.minus(self, stay: Period) -> Cost {
  Cost { stays: @stays - 1, nights: @nights - (stay.last - stay.first) }
}

// The best way to do the work up to some day, and be home by its end. `came_on` is set if its last
// stay ends on that day.
data Way { cost: Cost, came_on: Day? = none }

// Returns stays inside `period`, in order and with no day in common, that have time for the work.
// `work` has the minutes for each day of `period`.
pub fn cheapest_stays(shore: Shore, period: Period, work: [Int]) -> List<Period>? {
  require work.size == period.size()

  // `ways[n]` is for the first n days.
  var ways = List<Way?>()
  ways.reserve(work.size + 1)
  ways.push(Way { cost: Cost {} })
  for done in 0..work.size {
    var best = cheapest_way_home(shore, period.first, work[..done + 1], ways)
    if work[done] == 0 and ways[done] is some(at_home) and is_better(at_home.cost, best) {
      best = Way { cost: at_home.cost }
    }

    ways.push(best)
  }

  var stays = List<Period>(), last: Int = period.last
  while last >= period.first {
    if (try ways[last + 1 - period.first]).came_on is some(first) {
      stays.push(Period { first, last })
      last = first
    }

    last -= 1
  }

  stays.reverse()
  stays
}

// Tries each stay that ends on the last day of `work`, whose first day is `origin`.
fn cheapest_way_home(shore: Shore, origin: Day, work: [Int], ways: [Way?]) -> Way? {
  last = origin + work.size - 1
  if not shore.on(last).allows(work[last - origin], arrives: false, leaves: true) { return none }

  var best: Way? = none
  for first in reverse max(origin, last - shore.max_nights)..last + 1 {
    day = shore.on(first)
    minutes = work[first - origin]
    if not day.allows(minutes, arrives: false, leaves: false) { break }
    if not day.allows(minutes, arrives: true, leaves: first == last) { continue }

    before = ways[first - origin] else continue
    cost = before.cost.plus(Period { first, last })
    if is_better(cost, best) { best = Way { cost, came_on: first } }
  }

  best
}

fn is_better(cost: Cost, best: Way?) -> Bool {
  if best is some(way) { cost < way.cost } else { true }
}
