// What newcomers have to be like, and what an agenda has once they've joined it.
part of timing

pub spec fn Newcomer.has(self, call: Call) -> Bool { call == @call or @others.has(call) }

// With those from `from` on, a job would have two visits only if they're a first visit and, on a
// later day, its follow-up.
pub spec fn can_join(times: Agenda, newcomers: [Newcomer], from: Int) -> Bool {
  (every at, newcomer in newcomers {
    if at >= from {
      agenda.are_for_different_jobs(newcomer.others)
        and (every other in newcomer.others { other.job != newcomer.call.job })
        and every call: Call {
          if newcomer.has(call) { times.admits(newcomer.day, call) }
        }
    }
  })
    and every j, later in newcomers {
      every i in 0..j { newcomers[i].comes_before(later) }
    }
}

pub spec fn Newcomer.comes_before(self, later: Newcomer) -> Bool {
  @day < later.day and every first: Call {
    every second: Call {
      if @has(first) and later.has(second) and first.job == second.job {
        first.part is :first and second.part is :follow_up
      }
    }
  }
}

// The days of the newcomers from `from` on have just their calls, and the others are as before.
pub spec fn have_joined(times: Agenda, before: Agenda, newcomers: [Newcomer], from: Int) -> Bool {
  (every at, newcomer in newcomers {
    if at >= from {
      every call: Call { times.has(newcomer.day, call) == newcomer.has(call) }
    }
  })
    and every day: Day {
      if every at, newcomer in newcomers { at < from or newcomer.day != day } {
        every call: Call { times.has(day, call) == before.has(day, call) }
      }
    }
}

// There are hours for each, which are long enough for all of its day's work.
spec fn have_room(newcomers: [Newcomer], hours: [Hours]) -> Bool {
  hours.size == newcomers.size and every at, newcomer in newcomers {
    agenda.minutes_of(newcomer.others) + newcomer.call.minutes <= hours[at].minutes()
  }
}
