// The search's scratch pad: the minutes of work on each day, and stays that have time for them. The
// stays follow the work as it's added and removed, and every change can be undone.
import ./cover { Cost }
import ./dates { Day, Period }
import ./shore { Shore }

pub type Diary {
  pub readonly shore: Shore,
  pub readonly stays: List<Period> = [],  // in order
  pub readonly cost: Cost = Cost {},
  pub readonly effort: Int = 0,  // roughly the steps taken so far, which an undo doesn't give back
  work: List<Int>,               // for each day of the timetable
  history: List<Change> = [],
}

type Change =
  | added_work(day: Day, minutes: Int)
  | replaced_stays(from: Size, until: Size, earlier: List<Period>)

// A point in a diary's history.
pub type Mark { changes: Size }

pub fn Diary.new(take shore: Shore) -> Diary {
  work = List.filled(shore.period.size(), 0)
  Diary { shore, work }
}

// Returns false, and changes nothing, if no stay has time for it. The day has to be in the
// timetable.
pub fn Diary.add_work(edit self, day: Day, minutes: Int) -> Bool {
  @effort += 1
  on_day = @shore.on(day)
  if minutes > on_day.most_minutes() - @work_on(day) { return false }

  fits = @stay_on(day) is some(stay)
    and on_day.allows(@work_on(day) + minutes, arrives: stay.first == day, leaves: stay.last == day)

  before = @mark()
  @change_work(day, minutes)
  if fits or @choose_stays_around(day) { return true }

  @undo_to(before)
  false
}

pub fn Diary.remove_work(edit self, day: Day, minutes: Int) {
  require minutes <= @work_on(day)

  @change_work(day, -minutes)
  if not @choose_stays_around(day) {
    panic("the stays that had time for more work have time for less")
  }
}

pub fn Diary.mark(self) -> Mark { Mark { changes: @history.size } }

pub fn Diary.undo_to(edit self, mark: Mark) {
  while @history.size > mark.changes and @history.pop() is some(change) {
    match take change {
      :added_work(day, minutes) => @work[day - @shore.period.first] -= minutes
      :replaced_stays(from, until, earlier) => @replace_stays(from, until, earlier)
    }
  }
}

// Frees the history, after which no earlier Mark can be used.
pub fn Diary.keep_changes(edit self) { @history.clear() }

fn Diary.work_on(self, day: Day) -> Int { @work[day - @shore.period.first] }

fn Diary.stay_on(self, day: Day) -> Period? {
  stay = try @stays.get(@stays.partition_point(stay => stay.last < day))
  if stay.has(day) { stay } else { none }
}

fn Diary.change_work(edit self, day: Day, minutes: Int) {
  @work[day - @shore.period.first] += minutes
  @history.push(:added_work(day, minutes))
}

// Chooses again the stays that a stay on this day could touch. Leaving the others alone keeps a
// change as quick in a long diary as in a short one, though it can miss a saving that would move
// them all.
fn Diary.choose_stays_around(edit self, day: Day) -> Bool {
  reach = @shore.max_nights
  from = @stays.partition_point(stay => stay.last < day - reach)
  until = @stays.partition_point(stay => stay.first <= day + reach)

  timetable = @shore.period
  var first = max(day - 2 * reach, timetable.first), last = min(day + 2 * reach, timetable.last)
  if from > 0 { first = max(first, @stays[from - 1].last + 1) }
  if until < @stays.size { last = min(last, @stays[until].first - 1) }

  @effort += (last - first + 1) * (min(reach, last - first) + 1)
  work = @work[first - timetable.first..last + 1 - timetable.first]
  stays = cover.cheapest_stays(@shore, Period { first, last }, work) else return false
  @history.push(:replaced_stays(from, from + stays.size, copy @stays[from..until]))
  @replace_stays(from, until, stays)
  true
}

fn Diary.replace_stays(edit self, from: Size, until: Size, take stays: List<Period>) {
  for stay in @stays[from..until] { @cost = @cost.minus(stay) }
  for stay in stays { @cost = @cost.plus(stay) }
  @stays.replace_range(from, until, stays)
}
