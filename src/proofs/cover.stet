// Why a way is found whenever there's any choice of stays that has time for the work.
part of cover

// Every way that has been found has been taken further, by a day at home and by each possible stay.
spec fn misses_nothing(shore: Shore, ways: [Way?], origin: Int, work: [Work]) -> Bool {
  1 <= ways.size <= work.size + 1
    and ways[0] is not none
    and (every days in 1..ways.size {
      ways[days - 1] is none or work[days - 1].minutes != 0 or ways[days] is not none
    })
    and every days in 1..ways.size {
      every first in origin..origin + days {
        if ways[first - origin] is not none
            and has_time(shore, first, origin + days - 1, origin, work) {
          ways[days] is not none
        }
      }
    }
}

// There's a way to each point at which these stays have her at home.
proof fn reaches(
  shore: Shore,
  ways: [Way?],
  stays: [Period],
  origin: Int,
  work: [Work],
  days: Int,
) {
  require misses_nothing(shore, ways, origin, work), have_time(shore, stays, origin, work)
  require 0 <= days < ways.size
  require every stay in stays { not (stay.first < origin + days <= stay.last) }
  claim ways[days] is not none
  decreases days

  if days > 0 {
    match stays.first_where(stay => stay.last == origin + days - 1) {
      some(stay) => reaches(shore, ways, stays, origin, work, stay.first - origin)
      none => reaches(shore, ways, stays, origin, work, days - 1)
    }
  }
}

// The way for the first `days` days adds a stay that suits its work, or a day at home, to another.
spec fn ends_well(shore: Shore, ways: [Way?], days: Int, origin: Int, work: [Work]) -> Bool {
  some(some(way)) = ways.get(days) else return true
  match way.came_on {
    some(first) =>
      suits(shore, first, origin + days - 1, origin, work) and ways[first - origin] is not none
    none => 1 <= days <= work.size and work[days - 1].minutes == 0 and ways[days - 1] is not none
  }
}
