// Why choosing a few stays again leaves the whole diary sound.
part of diary

// All is well but for the work on this day, which has just changed.
spec fn Diary.is_sound_but_for(self, changed: Int) -> Bool {
  origin = @shore.period.first
  (every each in @work { each.minutes >= 0 })
    and cover.are_in_order(@stays)
    and (every stay in @stays {
      origin <= stay.first
        and stay.last < origin + @work.size
        and stay.last - stay.first <= @shore.max_nights
        and (stay.has(changed) or cover.suits(@shore, stay.first, stay.last, origin, @work))
    })
    and every day in origin..origin + @work.size {
      day == changed or @work[day - origin].minutes == 0 or cover.is_in_a_stay(@stays, day)
    }
}

// `period` has the changed day and the stays `from..until`, and no day of any other stay.
spec fn Diary.can_replace(self, changed: Int, from: Int, until: Int, period: Period) -> Bool {
  0 <= from <= until <= @stays.size
    and @shore.period.first <= period.first <= changed <= period.last <= @shore.period.last
    and (every i in 0..from { @stays[i].last < period.first })
    and (every i in from..until {
      period.first <= @stays[i].first and @stays[i].last <= period.last
    })
    and every i in until..@stays.size { period.last < @stays[i].first }
}

proof fn replacing_mends(
  diary: Diary,
  changed: Int,
  from: Int,
  until: Int,
  period: Period,
  stays: [Period],
) {
  spec origin = diary.shore.period.first

  require diary.is_sound_but_for(changed), diary.can_replace(changed, from, until, period)
  require cover.covers(
    diary.shore,
    stays,
    period.first,
    diary.work[period.first - origin..period.last + 1 - origin],
  )

  claim cover.covers(
    diary.shore,
    diary.stays[..from] + stays + diary.stays[until..],
    origin,
    diary.work,
  )
}

// Returns the page as it was when the history had only `size` changes.
spec fn rewound(page: Page, history: [Change], size: Int, origin: Int) -> Page {
  decreases history.size

  last = history.last() else return page
  if history.size <= size { return page }
  rewound(undone(page, last, origin), history[..history.size - 1], size, origin)
}

spec fn undone(page: Page, change: Change, origin: Int) -> Page {
  match change {
    :changed_work(day, earlier) => {
      if not (0 <= day - origin < page.work.size) { return page }
      Page { ..page, work: page.work.with_item_at(day - origin, earlier) }
    }
    :replaced_stays(from, until, earlier) => {
      if not (from <= until <= page.stays.size) { return page }
      Page { ..page, stays: page.stays[..from] + earlier + page.stays[until..] }
    }
    :replaced_agenda(earlier) => Page { ..page, agenda: earlier }
  }
}

// If some stays have time for all of the work, those near a day have time for the work near it.
proof fn near_stays_have_time(
  diary: Diary,
  stays: List<Period>,
  day: Day,
  reach: Int,
  period: Period,
  work: [Work],
) {
  require (every each in diary.work { each.minutes >= 0 }), reach >= 0, diary.shore.period.has(day)
  require cover.have_time(diary.shore, stays, diary.shore.period.first, diary.work)
  require period.first == max(day - reach - diary.shore.max_nights, diary.shore.period.first)
  require period.last == min(day + reach + diary.shore.max_nights, diary.shore.period.last)
  require work.size == period.size()
  require every each in period.first..period.last + 1 {
    work[each - period.first]
      == if day - reach <= each <= day + reach { diary.needs_on(each) } else { Work {} }
  }

  spec near = stays.filter(stay => day - reach <= stay.last and stay.first <= day + reach)
  claim cover.have_time(diary.shore, near, period.first, work)
}

// If the stays have time for the work, so do those that are about to be replaced, for their part of
// it.
proof fn replaced_stays_have_time(
  diary: Diary,
  changed: Int,
  from: Int,
  until: Int,
  period: Period,
) {
  spec origin = diary.shore.period.first
  spec work = diary.work[period.first - origin..period.last + 1 - origin]

  require diary.can_replace(changed, from, until, period)

  claim if cover.have_time(diary.shore, diary.stays, origin, diary.work) {
    cover.have_time(diary.shore, diary.stays[from..until], period.first, work)
  }
}

pub proof fn less_work_fits(diary: Diary, fuller: Diary, day: Day, minutes: Int) {
  require diary.is_sound(), fuller.is_sound(), identical(diary.shore, fuller.shore), minutes > 0
  require every each: Day {
    diary.minutes_on(each) + (if each == day { minutes } else { 0 }) <= fuller.minutes_on(each)
      and diary.span_on(each) == fuller.span_on(each)
  }

  claim diary.would_fit(fuller.stays, day, minutes)
}
