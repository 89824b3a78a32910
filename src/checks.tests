// Each test damages a sound draft in one way, and expects the check to refuse it.
import ./dates { Hours }
import ./draft { Part, Unplaced }
import ./reader
import ./request { DayGap, Done, HourGap }
import ./samples { autumn_lines, hours, october, period }
import ./timetable { Direction, Sailing }

fn sample_request() -> Request {
  lines = """
    work mon tue wed thu, 08:00 to 17:00
    nights 3
    job test, 2h, 2027-10-18 to 2027-10-19
      then reading, 1h, 3 days later
    job dehorning, 1h, 2027-10-11 to 2027-10-26
    job scanning, 1h, 2027-10-26 to 2027-10-27
    job lambing, 1h, 2028-04-01
    """

  reader.read_request("{autumn_lines}\n{lines}")
}

fn sailing(direction: Direction, date: Int, from: Int) -> Sailing {
  Sailing { direction, day: october(date), hours: hours(from, from + 2) }
}

fn visit(job: Size, part: Part, date: Int, from: Int, until: Int) -> Visit {
  Visit { job, part, day: october(date), hours: hours(from, until) }
}

// Its visits start as the ferry lands, follow each other directly, and end as it leaves.
fn sound_draft() -> Draft {
  long_stay = Stay {
    out: sailing(:out, 18, 7),
    back: sailing(:back, 21, 16),
    visits: [
      visit(0, :first, 18, 9, 11),
      visit(1, :first, 18, 11, 12),
      visit(0, :follow_up, 21, 15, 16),
    ],
  }

  overnight = Stay {
    out: sailing(:out, 26, 10),
    back: sailing(:back, 27, 13),
    visits: [visit(2, :first, 26, 16, 17)],
  }

  Draft {
    stays: [long_stay, overnight],
    unplaced: [Unplaced { job: 3, reason: :outside_timetable }],
  }
}

fn is_refused(damage: fn(edit Draft)) -> Bool {
  var draft = sound_draft()
  damage(edit draft)
  not is_sound(sample_request(), draft)
}

fn is_refused_under(change: fn(edit Request)) -> Bool {
  var asked = sample_request()
  change(edit asked)
  not is_sound(asked, sound_draft())
}

fn shifted(span: Hours, minutes: Int) -> Hours {
  Hours { from: span.from + minutes, until: span.until + minutes }
}

expect is_sound(sample_request(), sound_draft())

test "half of a pair, or a pair at the wrong gap" {
  expect is_refused(draft => draft.stays[0].visits.remove_range(2, 3))
  expect is_refused(draft => draft.stays[0].visits.remove_range(0, 1))
  expect is_refused(draft => draft.stays[0].visits[2].day -= 1)
  expect is_refused(draft => {
    draft.stays[0].visits.truncate(2)
    draft.stays[1].visits.push(visit(0, :follow_up, 27, 9, 10))
  })
}

test "a pair that's a minute outside its gap in hours" {
  var asked = sample_request()
  if edit asked.jobs[0].follow_up is some(reading) {
    reading.gap = :hours(HourGap { least: 73, most: 77 })
  }

  // The test starts at 09:00, three days before its reading.
  (from, is_in_time) = each((599, false), (600, true), (840, true), (841, false))
  var draft = sound_draft()
  draft.stays[0].visits[2].hours = Hours { from, until: from + 60 }
  expect is_sound(asked, draft) == is_in_time
}

test "a sailing that isn't real, or goes the wrong way" {
  expect is_refused(draft => draft.stays[1].out = sailing(:out, 26, 7))
  expect is_refused(draft => draft.stays[1].back = sailing(:back, 28, 16))
  expect is_refused(draft => draft.stays[0].back = sailing(:out, 21, 7))
  expect is_refused_under(asked => {
    asked.ferry = Timetable.new(asked.ferry.seasons, [period("2027-10-27", "2027-10-27")])
  })
}

test "work that's a minute outside the time ashore, or overlaps by one" {
  (at, minutes) = each((0, -1), (1, -1), (2, 1))
  expect is_refused(draft => {
    edit moved = draft.stays[0].visits[at]
    moved.hours = shifted(moved.hours, minutes)
  })
}

test "work that's cut short, on the mainland, or outside its window" {
  expect is_refused(draft => draft.stays[0].visits[0].hours.until -= 1)
  expect is_refused(draft => draft.stays[0].visits[2].hours.until -= 1)
  expect is_refused(draft => draft.stays[0].visits.insert(0, Visit {
    ..draft.stays[0].visits.remove(1),
    day: october(11),
  }))

  expect is_refused_under(asked => asked.jobs[2].window.first += 1)
  expect is_refused_under(asked => asked.jobs[1].window.last = october(17))
}

test "a stay that the vet can't make" {
  expect is_refused_under(asked => asked.vet.hours.until -= 1)
  expect is_refused_under(asked => asked.vet.hours = shifted(hours(9, 17), 1))
  expect is_refused_under(asked => asked.vet.weekdays = [:mon, :tue, :wed])
  expect is_refused_under(asked => asked.vet.max_nights = 2)
  date = each(18, 20, 21)
  expect is_refused_under(asked => asked.vet.away = [period("2027-10-{date}", "2027-10-{date}")])
}

test "a stay that begins during another, or has no work" {
  expect is_refused(draft => {
    reading = draft.stays[0].visits.remove(2)
    inner = Stay { out: sailing(:out, 21, 7), back: sailing(:back, 21, 16), visits: [reading] }
    draft.stays.insert(1, inner)
  })

  idle = Stay { out: sailing(:out, 25, 7), back: sailing(:back, 25, 16), visits: [] }
  expect is_refused(draft => draft.stays.insert(1, idle))
}

test "a job that's lost, repeated, both booked and listed, or made up" {
  expect is_refused(draft => draft.unplaced.clear())
  expect is_refused(draft => draft.stays[1].visits.push(visit(2, :first, 27, 9, 10)))
  expect is_refused(draft => draft.stays[1].visits.push(visit(4, :first, 27, 9, 10)))
  job = each(0..5)
  expect is_refused(draft => draft.unplaced.push(Unplaced { job, reason: :crowded_out }))
}

test "a stay that begins before the plan starts" {
  expect is_refused_under(asked => asked.vet.start = october(19))
  expect not is_refused_under(asked => asked.vet.start = october(18))
}

fn with_reading_owed(gap: Gap, done: Done) -> Request {
  var asked = sample_request()
  asked.jobs[0].follow_up = FollowUp { name: "reading", minutes: 60, gap, first_done: done }
  asked
}

// The reading is at 15:00 on the 21st.
fn draft_with_no_test() -> Draft {
  var draft = sound_draft()
  draft.stays[0].visits.remove_range(0, 1)
  draft
}

test "an owed follow-up that's a day outside its gap" {
  (date, is_in_time) = each((16, false), (17, true), (18, true), (19, false))
  done = Done { day: october(date), time: none }
  asked = with_reading_owed(:days(DayGap { least: 3, most: 4 }), done)
  expect is_sound(asked, draft_with_no_test()) == is_in_time
}

test "an owed follow-up that's a minute outside its gap" {
  (time, is_in_time) = each((659, false), (660, true), (1140, true), (1141, false))
  done = Done { day: october(18), time }
  asked = with_reading_owed(:hours(HourGap { least: 68, most: 76 }), done)
  expect is_sound(asked, draft_with_no_test()) == is_in_time
}

test "a done visit that's booked again, or an owed follow-up that's lost, repeated or listed too" {
  done = Done { day: october(18), time: none }
  asked = with_reading_owed(:days(DayGap { least: 3, most: 9 }), done)
  expect not is_sound(asked, sound_draft())

  var draft = draft_with_no_test()
  match each(0..3) {
    0 => draft.stays[0].visits.truncate(1)
    1 => draft.stays[1].visits.push(visit(0, :follow_up, 27, 9, 10))
    else => draft.unplaced.push(Unplaced { job: 0, reason: :crowded_out })
  }

  expect not is_sound(asked, draft)
}

test "either half of a pair on a day when its farm can't take it" {
  (first, last, has_visit) =
    each((11, 17, false), (11, 18, true), (19, 20, false), (21, 31, true), (22, 31, false))
  closed = [period("2027-10-26", "2027-10-26"), period("2027-10-{first}", "2027-10-{last}")]
  expect is_refused_under(asked => asked.jobs[0].not_on = closed) == has_visit
}
