import random
import ./agenda { Call }
import ./draft { Part }
import ./islands { tight_request }
import ./model
import ./samples { autumn_request, hours, october, shore_for }

fn empty_diary(nights: Int) -> Diary { Diary.new(shore_for(autumn_request("nights {nights}"))) }

fn stay(first: Int, last: Int) -> Period { Period { first: october(first), last: october(last) } }

test "a stay grows and shrinks with its work" {
  var diary = empty_diary(nights: 3)
  expect diary.add_work(october(18), 60) and diary.stays == [stay(18, 18)]
  expect diary.add_work(october(21), 60) and diary.stays == [stay(18, 21)]
  expect diary.cost == Cost { stays: 1, nights: 3 }

  diary.remove_work(october(18), 60)
  expect diary.stays == [stay(21, 21)] and diary.cost == Cost { stays: 1, nights: 0 }
}

test "work that doesn't fit changes nothing" {
  var diary = empty_diary(nights: 0)
  expect diary.add_work(october(18), 400)

  before = copy diary
  expect not diary.add_work(october(18), each(21, Int.max_value()))
  expect diary == Diary { ..before, effort: diary.effort }
}

test "a stay grows to keep her ashore at the set time of day" {
  var diary = empty_diary(nights: 3)
  expect diary.add_work(october(21), 60)
  expect diary.set_span(october(21), hours(9, 16)) and diary.stays == [stay(21, 21)]
  expect diary.set_span(october(21), hours(8, 9)) and diary.stays == [stay(18, 21)]

  // The next boat back is on the fourth day, and her working day ends at 18:00.
  before = copy diary
  expect not diary.set_span(october(21), each(hours(16, 17), hours(18, 19)))
  expect diary == Diary { ..before, effort: diary.effort }
}

test "the agenda's visits start as early as the stays allow" {
  jobs = autumn_request("nights 3\njob A, 1h, 2027-10-18\nthen a, 1h, 70 to 74 hours later").jobs
  var diary = empty_diary(nights: 3), effort = 0
  for (date, part) in [(18, Part.first), (21, Part.follow_up)] {
    calls = [Call { job: 0, part, minutes: 60 }]
    late = diary.agenda.with_day(jobs, october(date), calls, hours(14, 15), edit effort)
    expect diary.add_work(october(date), 60) and diary.set_agenda(late else panic("it's in time"))
  }

  diary.start_early(jobs)
  expect diary.agenda.visits.map(visit => visit.hours) == [hours(9, 10), hours(8, 9)]
  expect diary.stays == [stay(18, 21)]
}

type Nights = Int where 0 <= it <= 8
type Offset = Int where 0 <= it < 28
type WholeHours = Int where 1 <= it <= 10
type ClockHour = Int where 7 <= it <= 13
type Step = add(Offset, WholeHours) | remove(u8) | set_span(Offset, ClockHour, WholeHours)

fn Diary.has_time_for_all_work(self) -> Bool {
  every day in @shore.period.first..=@shore.period.last {
    match @stay_on(day) {
      some(stay) => @shore.on(day).allows(@work_on(day), stay.first == day, stay.last == day)
      none => @work_on(day).minutes == 0
    }
  }
}

test "the stays always fit the work, and every step can be undone" (
  nights: Nights,
  steps: List<Step>,
) {
  var diary = empty_diary(nights), added = List<(Day, Int)>(), past = List<Diary>()
  for step in steps {
    past.push(diary)
    match step {
      :add(offset, length) => {
        day = diary.shore.period.first + offset
        if diary.add_work(day, length * 60) { added.push((day, length * 60)) }
      }
      :remove(choice) => if not added.is_empty() {
        (day, minutes) = added.remove(Int(choice) % added.size)
        diary.remove_work(day, minutes)
      }
      :set_span(offset, from, length) =>
        _ = diary.set_span(diary.shore.period.first + offset, hours(from, from + length))
    }

    stays = diary.stays
    expect diary.has_time_for_all_work()
    expect every i in 1..stays.size { stays[i - 1].last < stays[i].first }
    expect diary.cost == Cost { stays: stays.size, nights: stays.sum(each => each.size() - 1) }
  }

  for earlier in past.reversed() {
    diary.undo_to(earlier.mark())
    expect diary == Diary { ..earlier, effort: diary.effort }
  }
}

test "work is only refused if no stays at all would have time for it" (seed: u64) {
  asked = tight_request(seed, job_count: 0)
  var diary = Diary.new(shore_for(asked)), rng = random.new(seed)
  for _ in 0..20 {
    offset = rng.below(diary.work.size)
    minutes = 60 * rng.between(2, 7)
    var wanted = diary.work.map(work => work.minutes)
    wanted[offset] += minutes
    expect diary.add_work(diary.shore.period.first + offset, minutes)
      == model.has_stays_for(asked, wanted)
  }
}
