// The search's scratch pad: the work on each day, and stays that have time for it. The
// stays follow the work as it's added and removed, and every change can be undone.
part proofs/diary

import ./agenda { Agenda }
import ./cover { Cost }
import ./dates { Day, Hours, Period }
import ./request { Job }
import ./shore { Shore, Work }

pub type Diary {
  pub readonly shore: Shore,
  pub readonly stays: List<Period> = [],  // in order
  pub readonly cost: Cost = Cost {},
  pub readonly effort: Int = 0,   // roughly the steps taken so far, which an undo doesn't give back
  pub readonly work: List<Work>,  // for each day of the timetable
  pub readonly agenda: Agenda = Agenda.new(),
  history: List<Change> = [],
}
  claim @work.size == @shore.period.last - @shore.period.first + 1

type Change =
  | changed_work(day: Day, earlier: Work)
  | replaced_stays(from: Size, until: Size, earlier: List<Period>)
  | replaced_agenda(earlier: Agenda)

// A point in a diary's history.
pub type Mark { pub readonly changes: Size }

// What an undo puts back.
pub spec data Page { work: List<Work>, stays: List<Period>, agenda: Agenda }

pub spec fn Diary.page(self) -> Page { Page { work: @work, stays: @stays, agenda: @agenda } }

spec fn Diary.needs_on(self, day: Int) -> Work { @work.get(day - @shore.period.first) else Work {} }
pub spec fn Diary.minutes_on(self, day: Int) -> Int { @needs_on(day).minutes }
pub spec fn Diary.span_on(self, day: Int) -> Hours? { @needs_on(day).span }

// Its stays have time for all of its work, and none is idle.
pub spec fn Diary.is_sound(self) -> Bool {
  (every each in @work { each.minutes >= 0 })
    and cover.covers(@shore, @stays, @shore.period.first, @work)
}

// She's kept free for each visit of its agenda.
pub spec fn Diary.holds_agenda(self) -> Bool {
  every visit in @agenda.visits {
    @span_on(visit.day) is some(span) and span.holds(visit.hours)
  }
}

pub spec fn Diary.has_times_of(self, other: Diary) -> Bool {
  @agenda == other.agenda and every day: Day { @span_on(day) == other.span_on(day) }
}

pub spec fn Diary.has_minutes_of(self, other: Diary) -> Bool {
  every day: Day { @minutes_on(day) == other.minutes_on(day) }
}

// These stays would have time for its work, and for so much more on this day.
pub spec fn Diary.would_fit(self, stays: [Period], day: Day, minutes: Int) -> Bool {
  @minutes_on(day) + minutes <= 24 * 60
    and @would_take(stays, day, Work { minutes: @minutes_on(day) + minutes, span: @span_on(day) })
}

// These stays would have time for its work, if that were this day's.
spec fn Diary.would_take(self, stays: [Period], day: Day, work: Work) -> Bool {
  origin = @shore.period.first
  @shore.period.has(day)
    and cover.have_time(@shore, stays, origin, @work.with_item_at(day - origin, work))
}

// An undo can still reach `earlier`, and every point that `earlier` could reach.
pub spec fn Diary.follows(self, earlier: Diary) -> Bool {
  identical(@shore, earlier.shore)
    and @history.size >= earlier.history.size
    and every size in 0..earlier.history.size + 1 { @page_at(size) == earlier.page_at(size) }
}

pub spec fn Diary.is_back_at(self, earlier: Diary) -> Bool {
  @follows(earlier) and @page() == earlier.page()
}

spec fn Diary.page_at(self, size: Int) -> Page {
  rewound(@page(), @history, size, @shore.period.first)
}

pub fn Diary.new(take shore: Shore) -> Diary {
  claim result.is_sound() and identical(result.shore, old shore) and result.agenda.visits.size == 0
  claim every day: Day { result.minutes_on(day) == 0 }

  work = List.filled(shore.period.size(), Work {})
  Diary { shore, work }
}

// Returns false, and changes nothing, if no choice of stays has time for it beside the other work.
// The day has to be in the timetable.
pub fn Diary.add_work(edit self, day: Day, minutes: Int) -> Bool {
  proved require @is_sound() and minutes > 0
  claim @is_sound() and @follows(old self) and @has_times_of(old self)
  claim if result { @shore.period.has(day) } else { @page() == old @page() }
  claim every stays: List<Period> {
    if (old self).would_fit(stays, day, minutes) { result }
  }

  claim every other: Day {
    @minutes_on(other) == old @minutes_on(other) + if result and other == day { minutes } else { 0 }
  }

  @effort += 1
  work = @work_on(day)
  minutes <= @shore.on(day).most_minutes() - work.minutes
    and @try_work(day, Work { ..work, minutes: work.minutes + minutes })
}

// Keeps her free for these hours while the day has work, in place of any that were set before.
// Returns false, and changes nothing, if no choice of stays does.
pub fn Diary.set_span(edit self, day: Day, span: Hours?) -> Bool {
  proved require @is_sound()
  claim @is_sound() and @follows(old self) and @has_minutes_of(old self) and @agenda == old @agenda
  claim if not result { @page() == old @page() }
  claim every stays: List<Period> {
    if (old self).would_take(stays, day, Work { minutes: old @minutes_on(day), span }) { result }
  }

  claim every other: Day {
    @span_on(other) == if result and other == day { span } else { old @span_on(other) }
  }

  @effort += 1
  work = @work_on(day)
  span == work.span or @try_work(day, Work { ..work, span })
}

// Keeps her ashore and free for all of its visits. Returns false, and changes nothing, if it finds
// no stays that do.
pub fn Diary.set_agenda(edit self, take times: Agenda) -> Bool {
  proved require @is_sound() and @holds_agenda()
  claim @is_sound() and @follows(old self) and @has_minutes_of(old self) and @holds_agenda()
  claim if result { @agenda == old times } else { @page() == old @page() }

  before = @mark()
  days = @agenda.changed_days(times)
  for at, day in days {
    invariant @is_sound()
      and @follows(old self)
      and @has_minutes_of(old self)
      and @agenda == old @agenda
    invariant every other: Day {
      @span_on(other)
        == if days[..at].has(other) { times.span_on(other) } else { old @span_on(other) }
    }

    if not @set_span(day, times.span_on(day)) {
      @undo_to(before)
      return false
    }
  }

  @history.push(:replaced_agenda(replace(edit @agenda, times)))
  true
}

pub fn Diary.remove_work(edit self, day: Day, minutes: Int) {
  require minutes <= @work_on(day).minutes
  proved require @is_sound() and minutes > 0
  claim @is_sound() and @follows(old self) and @has_times_of(old self)
  claim every Diary.choose_stays_around(_, _, _) returned is_chosen { is_chosen }
  claim every other: Day {
    @minutes_on(other) == old @minutes_on(other) - if other == day { minutes } else { 0 }
  }

  work = @work_on(day)
  @change_work(day, Work { ..work, minutes: work.minutes - minutes })
  if not @choose_stays_around(day, @shore.max_nights) {
    panic("the stays that had time for more work have time for less")
  }
}

// Starts each visit of the agenda as early as the stays allow, and leaves those as they are.
pub fn Diary.start_early(edit self, jobs: [Job]) {
  proved require @is_sound() and @holds_agenda()
  claim @is_sound() and @follows(old self) and @has_minutes_of(old self) and @holds_agenda()
  claim agenda.are_alike(@agenda.visits, old @agenda.visits)
    and agenda.keep_their_gaps(@agenda.visits, jobs)

  soonest = @agenda.visits.map(visit => @hours_on(visit.day).from)
  if not @set_agenda(@agenda.brought_forward(jobs, soonest)) {
    panic("a visit that starts earlier in the same working hours fits the same stay")
  }
}

pub fn Diary.mark(self) -> Mark { Mark { changes: @history.size } }

pub fn Diary.undo_to(edit self, mark: Mark) {
  claim identical(@shore, old @shore)
  claim every earlier: Diary {
    if (old self).follows(earlier) and earlier.mark() == mark { @is_back_at(earlier) }
  }

  while @history.size > mark.changes and @history.pop() is some(change) {
    invariant (old self).follows(self) and @history.size >= min(mark.changes, old @history.size)

    match take change {
      :changed_work(day, earlier) => @work[day - @shore.period.first] = earlier
      :replaced_stays(from, until, earlier) => @replace_stays(from, until, earlier)
      :replaced_agenda(earlier) => @agenda = earlier
    }
  }
}

// Frees the history, after which no earlier Mark can be used.
pub fn Diary.keep_changes(edit self) { @history.clear() }

pub fn Diary.add_effort(edit self, steps: Int) { @effort += steps }

fn Diary.work_on(self, day: Day) -> Work { @work[day - @shore.period.first] }

fn Diary.stay_on(self, day: Day) -> Period? {
  stay = try @stays.get(@stays.partition_point(stay => stay.last < day))
  if stay.has(day) { stay } else { none }
}

fn Diary.hours_on(self, day: Day) -> Hours {
  stay = @stay_on(day) else panic("a visit is in a stay")
  @shore.on(day).working_hours(arrives: stay.first == day, leaves: stay.last == day)
    else panic("a visit is in working hours")
}

fn Diary.try_work(edit self, day: Day, work: Work) -> Bool {
  proved require @is_sound() and work.minutes >= @minutes_on(day)
  claim @is_sound() and @follows(old self) and @shore.period.has(day) and @agenda == old @agenda
  claim if result {
    @work == (old @work).with_item_at(day - @shore.period.first, work)
  } else {
    @page() == old @page()
  }

  claim every stays: List<Period> {
    if (old self).would_take(stays, day, work) { result }
  }

  fits = @stay_on(day) is some(stay)
    and @shore.on(day).allows(work, arrives: stay.first == day, leaves: stay.last == day)

  before = @mark()
  @change_work(day, work)
  if fits or @make_room(day) { return true }

  @undo_to(before)
  false
}

fn Diary.change_work(edit self, day: Day, work: Work) {
  claim @follows(old self) and @stays == old @stays and @shore.period.has(day)
  claim @work == (old @work).with_item_at(day - @shore.period.first, work)
    and @agenda == old @agenda

  @history.push(:changed_work(day, @work_on(day)))
  @work[day - @shore.period.first] = work
}

// Starts with the stays that a stay on this day could touch. Moving one of those can push the next
// along, so it looks further until the work fits, or is known not to. One or the other is so once
// it reaches the whole timetable.
fn Diary.make_room(edit self, day: Day) -> Bool {
  proved require @is_sound_but_for(day) and @shore.period.has(day)
  claim @follows(old self) and @work == old @work and @agenda == old @agenda
  claim if result { @is_sound() }
  claim every stays: List<Period> {
    if cover.have_time(@shore, stays, @shore.period.first, @work) { result }
  }

  var reach: Int = @shore.max_nights
  while not @choose_stays_around(day, reach) {
    // A try that fails changes nothing.
    invariant reach >= @shore.max_nights and @follows(old self) and @page() == old @page()
    decreases max(@work.size + @shore.max_nights - reach, 0)

    if not @could_fit_alone(day, reach - @shore.max_nights) { return false }
    reach = 2 * reach + 1
  }

  true
}

// Returns whether there would be stays for the work within `reach` of the day, if there were no
// other.
fn Diary.could_fit_alone(edit self, day: Day, reach: Int) -> Bool {
  proved require (every each in @work { each.minutes >= 0 })
    and @shore.period.has(day)
    and reach >= 0
  claim identical(self, Diary { ..old self, effort: @effort })
  claim every stays: List<Period> {
    if cover.have_time(@shore, stays, @shore.period.first, @work) { result }
  }

  claim if result and reach >= @work.size {
    any stays: List<Period> { cover.have_time(@shore, stays, @shore.period.first, @work) }
  }

  period = @days_around(day, reach)
  work = List.filled_by(period.size(), offset => {
    if (period.first + offset - day).abs() <= reach {
      @work_on(period.first + offset)
    } else {
      Work {}
    }
  })

  @count_effort(period)
  found = cover.cheapest_stays(@shore, period, work)
  prove every stays: List<Period> {
    if cover.have_time(@shore, stays, @shore.period.first, @work) { found is not none }
  } by {
    near_stays_have_time(self, stays, day, reach, period, work)
  }

  found is not none
}

// Chooses again the stays within `reach` of the day. Leaving the others alone keeps a change as
// quick in a long diary as in a short one, though it can miss a saving that would move them all.
fn Diary.choose_stays_around(edit self, day: Day, reach: Int) -> Bool {
  proved require @is_sound_but_for(day) and @shore.period.has(day) and reach >= 0
  claim @follows(old self) and @work == old @work and @agenda == old @agenda
  claim if result { @is_sound() } else { @stays == old @stays }
  claim if cover.have_time(@shore, old @stays, @shore.period.first, @work) { result }
  claim every stays: List<Period> {
    if reach >= @work.size and cover.have_time(@shore, stays, @shore.period.first, @work) { result }
  }

  from = @stays.partition_point(stay => stay.last < day - reach)
  until = @stays.partition_point(stay => stay.first <= day + reach)

  var period = @days_around(day, reach)
  if from > 0 { period.first = max(period.first, @stays[from - 1].last + 1) }
  if until < @stays.size { period.last = min(period.last, @stays[until].first - 1) }

  @count_effort(period)
  work = @work[period.first - @shore.period.first..period.last + 1 - @shore.period.first]
  proof replaced_stays_have_time(self, day, from, until, period)
  stays = cover.cheapest_stays(@shore, period, work) else return false
  proof replacing_mends(self, day, from, until, period, stays)
  @history.push(:replaced_stays(from, from + stays.size, copy @stays[from..until]))
  @replace_stays(from, until, stays)
  true
}

// Returns the days that a stay could have, if it's within `reach` of this one.
fn Diary.days_around(self, day: Day, reach: Int) -> Period {
  Period {
    first: max(day - reach - @shore.max_nights, @shore.period.first),
    last: min(day + reach + @shore.max_nights, @shore.period.last),
  }
}

fn Diary.count_effort(edit self, period: Period) {
  @effort += period.size() * min(@shore.max_nights + 1, period.size())
}

fn Diary.replace_stays(edit self, from: Size, until: Size, take stays: List<Period>) {
  claim from <= until <= old @stays.size
  claim @stays == (old @stays)[..from] + old stays + (old @stays)[until..]
  claim identical(self, Diary { ..old self, stays: @stays, cost: @cost })

  for stay in @stays[from..until] { @cost = @cost.minus(stay) }
  for stay in stays { @cost = @cost.plus(stay) }
  @stays.replace_range(from, until, stays)
}
