// Finds an order and times for a day's visits when a job joins them, so that every gap in hours is
// kept. The visits that are there already may be delayed, but they keep their order.
part proofs/timing

import random
import ./agenda { Agenda, Call }
import ./cover { Cost }
import ./dates { Day, Hours }
import ./diary { Diary }
import ./draft { Visit }
import ./request { Job }

// A visit that's to join the others on its day, which are in their present order.
pub data Newcomer { day: Day, call: Call, others: List<Call> }

// Which places and hours are tried first for a newcomer.
pub type Preference =
  | latest          // as late among the day's visits as it can go
  | shuffled(u64)   // at random, from this seed
  | as_in([Visit])  // those that it had among these visits, whatever that costs

// The jobs whose visits go ahead of a newcomer, and the time that those take.
data Place { ahead: List<Size>, minutes: Int }

// The soonest and the latest that a visit could start, in minutes since the start of day 0.
data Leeway { soonest: Int, latest: Int }

// What's being tried: a job's one or two newcomers, with the places and the working hours for each.
type Trial { jobs: [Job], newcomers: [Newcomer], places: [List<Place>], hours: [Hours] }

// Puts one job's visits into the agenda, at the least cost that it finds. Their minutes have to be
// in the diary already. Returns false, and changes nothing, if there are no times for them.
pub fn fit(
  edit diary: Diary,
  jobs: [Job],
  newcomers: [Newcomer],
  preference: Preference = :latest,
) -> Bool {
  proved require diary.is_sound() and diary.holds_agenda()
  proved require agenda.keep_their_gaps(diary.agenda.visits, jobs)
    and can_join(diary.agenda, newcomers, 0)
  claim diary.is_sound() and diary.follows(old diary) and diary.has_minutes_of(old diary)
  claim if result {
    diary.holds_agenda()
      and agenda.keep_their_gaps(diary.agenda.visits, jobs)
      and have_joined(diary.agenda, old diary.agenda, newcomers, 0)
  } else {
    diary.page() == old diary.page()
  }

  start = diary.mark()
  cost_before = diary.cost
  var places = newcomers.map(newcomer => places_for(diary.agenda, newcomer))
  var choices = choices_of_hours(diary, newcomers, preference)
  match preference {
    :latest => {}
    :shuffled(seed) => {
      var rng = random.new(seed)
      rng.shuffle(edit choices)
      for edit each in places { rng.shuffle(edit each) }
    }
    :as_in(visits) => for at, edit each in places { newcomers[at].sort_as_in(visits, edit each) }
  }

  // Both days are laid out afresh, or the old times of each would keep the other's from moving
  // earlier.
  before = diary.agenda.without_days(newcomers.map(newcomer => newcomer.day))
  var best: (Cost, Agenda)? = none
  for hours in choices {
    invariant diary.is_back_at(old diary)
    invariant if best is some((_, times)) {
      agenda.keep_their_gaps(times.visits, jobs) and have_joined(times, before, newcomers, 0)
    }

    cost = cost_of_being_free(edit diary, newcomers, hours) else continue
    if best is some((least, _)) and least <= cost { continue }

    trial = Trial { jobs, newcomers, places, hours }
    if not trial.arrange(edit diary, before, done: 0, first: none) { continue }
    if diary.cost <= cost_before or preference is :as_in(_) { return true }

    if best is none or (best is some((least, _)) and diary.cost < least) {
      best = (diary.cost, diary.agenda)
    }

    diary.undo_to(start)
  }

  (_, times) = best else return false
  diary.set_agenda(times)
}

// A day in the agenda keeps its order. Any other may be rearranged round the newcomer, and all that
// matters then is how much of its work goes ahead. The places with the most ahead come first.
fn places_for(times: Agenda, newcomer: Newcomer) -> List<Place> {
  keeps_order = not times.on(newcomer.day).is_empty()
  var places: List<Place> = [Place { ahead: [], minutes: 0 }]
  for call in newcomer.others {
    for at in (if keeps_order { places.size - 1 } else { 0 })..places.size {
      minutes = places[at].minutes + call.minutes
      if places.all(place => place.minutes != minutes) {
        places.push(Place { ahead: places[at].ahead + [call.job], minutes })
      }
    }
  }

  places.sorted_by(place => -place.minutes)
}

// Puts first the places that change least who is ahead of it, compared with these visits.
fn Newcomer.sort_as_in(self, visits: [Visit], edit places: List<Place>) {
  order = visits.filter(visit => visit.day == @day).map(visit => visit.job)
  position = order.find(@call.job) else return
  places.sort_by_int(place => {
    @others.count(other => place.ahead.has(other.job) != order[..position].has(other.job))
  })
}

// Returns the hours from the start of the day's first visit to the end of its last.
fn span_of(visits: [Visit], day: Day) -> Hours? {
  todays = visits.filter(visit => visit.day == day)
  Hours {
    from: try todays.map(visit => visit.hours.from).min(),
    until: try todays.map(visit => visit.hours.until).max(),
  }
}

// Returns each way to choose working hours for the newcomers' days, which depend on whether she
// arrives or leaves on them. The shortest come first, since they leave the most stays possible.
// Any hours that are preferred come before those.
fn choices_of_hours(
  diary: Diary,
  newcomers: [Newcomer],
  preference: Preference,
) -> List<List<Hours>> {
  claim every hours in result { have_room(newcomers, hours) }

  var choices: List<List<Hours>> = [[]]
  for newcomer in newcomers {
    var long_enough = List<Hours>()
    if preference is :as_in(visits) and span_of(visits, newcomer.day) is some(hours) {
      if newcomer.day_minutes() <= hours.minutes() { long_enough.push(hours) }
    }

    for (arrives, leaves) in [(true, true), (true, false), (false, true), (false, false)] {
      hours = diary.shore.on(newcomer.day).working_hours(arrives, leaves) else continue
      if newcomer.day_minutes() <= hours.minutes() { long_enough.push_unique(hours) }
    }

    choices = choices.flat_map(earlier => long_enough.map(hours => earlier + [hours]))
  }

  choices
}

fn Newcomer.day_minutes(self) -> Int { @others.sum(call => call.minutes) + @call.minutes }

// Returns the diary's cost if she had to be free for all of these hours, and leaves it as it was.
fn cost_of_being_free(edit diary: Diary, newcomers: [Newcomer], hours: [Hours]) -> Cost? {
  proved require diary.is_sound()
  claim diary.is_back_at(old diary)

  start = diary.mark()
  var cost: Cost? = none
  for at, newcomer in newcomers {
    cost = if diary.set_span(newcomer.day, hours[at]) { diary.cost } else { none }
    if cost is none { break }
  }

  diary.undo_to(start)
  cost
}

// Gives the diary the first agenda that works. `times` has the first `done` newcomers in it, and
// `first` is when the one before could start.
fn Trial.arrange(self, edit diary: Diary, times: Agenda, done: Size, first: Leeway?) -> Bool {
  proved require diary.is_sound() and diary.holds_agenda()
  proved require agenda.keep_their_gaps(times.visits, @jobs) and can_join(times, @newcomers, done)
  proved require have_room(@newcomers, @hours)
  claim diary.is_sound() and diary.follows(old diary) and diary.has_minutes_of(old diary)
  claim if result {
    diary.holds_agenda()
      and agenda.keep_their_gaps(diary.agenda.visits, @jobs)
      and have_joined(diary.agenda, times, @newcomers, done)
  } else {
    diary.page() == old diary.page()
  }

  decreases max(@newcomers.size - done, 0)

  newcomer = @newcomers.get(done) else return diary.set_agenda(times)
  hours = @hours[done]
  gap = @jobs[newcomer.call.job].hour_gap()
  for place in @places[done] {
    invariant diary.is_back_at(old diary)

    soonest = newcomer.day * 24 * 60 + hours.from + place.minutes
    own = Leeway { soonest, latest: soonest + hours.minutes() - newcomer.day_minutes() }
    if first is some(earlier) and gap is some(range) {
      if own.latest - earlier.soonest < 60 * range.least { continue }
      if own.soonest - earlier.latest > 60 * range.most { continue }
    }

    var effort = 0
    moved = times.with_day(@jobs, newcomer.day, newcomer.in_place(place), hours, edit effort)
    diary.add_effort(effort)
    next = moved else continue
    if @ends_in_time(next, done + 1) and @arrange(edit diary, next, done + 1, own) { return true }
  }

  false
}

fn Trial.ends_in_time(self, times: Agenda, count: Size) -> Bool {
  every at in 0..count {
    times.span_on(@newcomers[at].day) is some(span) and span.until <= @hours[at].until
  }
}

fn Newcomer.in_place(self, place: Place) -> List<Call> {
  proved require agenda.are_for_different_jobs(@others)
    and every other in @others { other.job != @call.job }
  claim agenda.minutes_of(result) == agenda.minutes_of(@others) + @call.minutes
  claim agenda.are_for_different_jobs(result)
    and every call: Call { result.has(call) == @has(call) }

  @others.filter(call => place.ahead.has(call.job))
    + [@call]
    + @others.filter(call => not place.ahead.has(call.job))
}
