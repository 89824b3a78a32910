// Random requests.
import random { Rng }
import ./dates { Hours, Period, Weekday }
import ./request { DayGap, Done, FollowUp, HourGap, Job, Request, Vet }
import ./samples { hours }
import ./timetable { Direction, Season, Service, Timetable }

const last_day = 20

// A small request, which covers three weeks and two seasons.
pub fn random_request(seed: u64, job_count: Int) -> Request {
  var rng = random.new(seed)
  change = rng.between(1, last_day)
  seasons = [random_season(edit rng, 0, change - 1), random_season(edit rng, change, last_day)]
  ferry = Timetable.new(seasons, canceled: some_days_off(edit rng)) catch _ { panic("they meet") }
  vet = Vet {
    weekdays: Weekday.all.filter(_ => rng.chance(0.85)),
    hours: hours(rng.between(7, 9), rng.between(15, 19)),
    max_nights: rng.between(0, 5),
    away: some_days_off(edit rng),
  }

  Request { ferry, vet, jobs: List.filled_by(job_count, id => random_job(edit rng, id)) }
}

fn random_season(edit rng: Rng, first: Int, last: Int) -> Season {
  services = [Direction.out, :out, :back, :back].map(direction => {
    departs = if direction is :out { rng.between(6, 13) } else { rng.between(10, 19) }
    Service {
      direction,
      weekdays: Weekday.all.filter(_ => rng.chance(0.35)),
      hours: hours(departs, departs + rng.between(1, 3)),
    }
  })

  Season { name: "from day {first}", period: Period { first, last }, services }
}

fn some_days_off(edit rng: Rng) -> List<Period> {
  List.filled_by(rng.below(2), _ => random_period(edit rng, longest: 2))
}

// It may stick out of the timetable at either end.
fn random_period(edit rng: Rng, longest: Int) -> Period {
  first = rng.between(-2, last_day - 2)
  Period { first, last: first + rng.below(longest) }
}

fn random_job(edit rng: Rng, id: Int) -> Job {
  least = rng.between(1, 5)
  follow_up = FollowUp {
    name: "follow-up",
    minutes: 30 * rng.between(1, 8),
    gap: :days(DayGap { least, most: least + rng.below(2) }),
  }

  Job {
    name: "job {id}",
    minutes: 30 * rng.between(1, 14),
    window: random_period(edit rng, longest: 10),
    follow_up: if rng.chance(0.4) { follow_up } else { none },
  }
}

// Every job is a pair, whose first visit is in the first week, and whose follow-up has many days to
// choose from.
pub fn wide_gap_request(seed: u64, job_count: Int) -> Request {
  var rng = random.stream(seed, 1)
  jobs = List.filled_by(job_count, id => {
    first = rng.between(0, 4)
    least = rng.between(1, 8)
    Job {
      name: "job {id}",
      minutes: 30 * rng.between(1, 8),
      window: Period { first, last: first + rng.below(3) },
      follow_up: FollowUp {
        name: "follow-up",
        minutes: 30 * rng.between(1, 14),
        gap: :days(DayGap { least, most: least + rng.between(2, 7) }),
      },
    }
  })

  Request { ..random_request(seed, job_count: 0), jobs }
}

// Turns most of its gaps into hours. Many are exact, and some are so odd or so wide that they
// might span either of two numbers of days.
pub fn with_hours(seed: u64, take asked: Request) -> Request {
  var rng = random.stream(seed, 2)
  for edit job in asked.jobs {
    if edit job.follow_up is some(follow_up) and follow_up.gap is :days(days) and rng.chance(0.8) {
      least = max(24 * days.least + rng.between(-7, 5), 24)
      width = if rng.chance(0.4) {
        0
      } else {
        rng.below(if rng.chance(0.8) { 9 } else { 40 })
      }

      follow_up.gap = :hours(HourGap { least, most: least + width })
    }
  }

  asked
}

// Starts the plan a few days in, with many of the pairs' first visits done. Most of their
// follow-ups are due in the next few days, and some are overdue.
pub fn under_way(seed: u64, take asked: Request) -> Request {
  var rng = random.stream(seed, 4)
  start = min(asked.ferry.period().first + rng.between(1, 4), latest_day)
  asked.vet.start = start
  for edit job in asked.jobs {
    if edit job.follow_up is some(follow_up) and rng.chance(0.6) {
      day = max(start - 1 - rng.below(follow_up.gap.in_days(leeway: 0).1 + 1), earliest_day)
      time = if rng.chance(0.8) { odd_minutes(edit rng, 8, 17) } else { rng.below(24 * 60) }
      follow_up.first_done = Done { day, time }
    }
  }

  asked
}

// Gives most jobs a few not-on periods near their visits. They're in no order, and may overlap.
pub fn with_not_on(seed: u64, take asked: Request) -> Request {
  var rng = random.stream(seed, 5)
  for edit job in asked.jobs {
    reach = job.follow_up?.gap.in_days(leeway: 0).1 else 0
    near = Period { first: job.window.first, last: min(job.window.last + reach, latest_day) }
    job.not_on = odd_days_off(edit rng, near)
  }

  asked
}

// Its jobs compete for two days, three days apart, so the order of their visits decides what fits.
pub fn crowded_request(seed: u64, job_count: Int) -> Request {
  var rng = random.stream(seed, 3)
  services = List.filled_by(8, index => {
    departs = if index < 4 { rng.between(6, 10) } else { rng.between(13, 18) }
    Service {
      direction: if index < 4 { :out } else { :back },
      weekdays: [dates.weekday([0, 1, 3, 4][index % 4] + if index < 4 { 0 } else { 1 })],
      hours: hours(departs, departs + 2),
    }
  })

  season = Season { name: "one week", period: Period { first: 0, last: 6 }, services }
  ferry = Timetable.new([season], canceled: []) catch _ { panic("there's one season") }
  vet = Vet { weekdays: Weekday.all, hours: hours(8, 18), max_nights: rng.between(0, 5) }
  jobs = List.filled_by(job_count, id => {
    is_pair = rng.chance(0.7)
    day = if is_pair or rng.chance(0.5) { 1 } else { 4 }
    least = rng.between(67, 75)
    follow_up = FollowUp {
      name: "follow-up",
      minutes: 30 * rng.between(1, 5),
      gap: :hours(HourGap { least, most: least + [0, 1, 2, 8][rng.below(4)] }),
    }

    Job {
      name: "job {id}",
      minutes: 30 * rng.between(1, 6),
      window: Period { first: day, last: day },
      follow_up: if is_pair { follow_up } else { none },
    }
  })

  Request { ferry, vet, jobs }
}

// A request of any shape that a file can give: up to ten weeks anywhere in the calendar, with times
// to the minute, and anything from no boats to several a day.
pub fn odd_request(seed: u64, job_count: Int) -> Request {
  var rng = random.new(seed)
  length = rng.between(1, 70)
  first = match rng.below(8) {
    0 => earliest_day
    1 => latest_day - length + 1
    else => rng.between(earliest_day, latest_day - length + 1)
  }

  period = Period { first, last: first + length - 1 }
  seasons = odd_seasons(edit rng, period)
  ferry = Timetable.new(seasons, odd_days_off(edit rng, period)) catch _ { panic("they meet") }
  vet = Vet {
    weekdays: odd_weekdays(edit rng, share: 0.9),
    hours: if rng.chance(0.8) {
      odd_hours(edit rng, 6, 9, 8)
    } else {
      odd_hours(edit rng, 0, 23, 1)
    },
    max_nights: if rng.chance(0.95) { rng.between(0, 8) } else { latest_day - earliest_day },
    away: odd_days_off(edit rng, period),
  }

  Request { ferry, vet, jobs: List.filled_by(job_count, id => odd_job(edit rng, id, period)) }
}

const earliest_day = -719_162
const latest_day = 2_932_896

fn odd_seasons(edit rng: Rng, period: Period) -> List<Season> {
  share = 0.1 + 0.6 * rng.float()
  var seasons = List<Season>(), first: Int = period.first
  while first <= period.last {
    last = min(first + rng.below(50), period.last)
    services = List.filled_by(rng.below(8), index => Service {
      direction: if index % 2 == 0 { :out } else { :back },
      weekdays: odd_weekdays(edit rng, share),
      hours: short_crossing(edit rng),
    })

    seasons.push(Season { name: "from day {first}", period: Period { first, last }, services })
    first = last + 1
  }

  rng.shuffle(edit seasons)
  seasons
}

// There's always one, as in a file.
fn odd_weekdays(edit rng: Rng, share: F64) -> List<Weekday> {
  Weekday.all.filter(_ => rng.chance(share)) + [Weekday.all[rng.below(7)]]
}

// Most are on the hour or a minute off it, so that work often just fits, or just doesn't.
fn odd_minutes(edit rng: Rng, least_hours: Int, most_hours: Int) -> Int {
  offset = if rng.chance(0.8) { rng.between(-1, 1) } else { rng.below(60) }
  60 * rng.between(least_hours, most_hours) + offset
}

fn hours_in_one_day(from: Int, minutes: Int) -> Hours {
  start = from.clamp(0, 24 * 60 - 2)
  Hours { from: start, until: (start + minutes).clamp(start + 1, 24 * 60 - 1) }
}

fn odd_hours(edit rng: Rng, earliest_start: Int, latest_start: Int, least_hours: Int) -> Hours {
  from = odd_minutes(edit rng, earliest_start, latest_start)
  hours_in_one_day(from, odd_minutes(edit rng, least_hours, 14))
}

fn short_crossing(edit rng: Rng) -> Hours {
  from = if rng.chance(0.8) { odd_minutes(edit rng, 6, 18) } else { odd_minutes(edit rng, 0, 24) }
  hours_in_one_day(from, odd_minutes(edit rng, 0, 3))
}

// They're in no order, and may overlap.
fn odd_days_off(edit rng: Rng, period: Period) -> List<Period> {
  List.filled_by(rng.below(4), _ => odd_period(edit rng, period, longest: 4))
}

// It may stick out of `around`, or miss it.
fn odd_period(edit rng: Rng, around: Period, longest: Int) -> Period {
  first = rng.between(around.first - 3, around.last + 1).clamp(earliest_day, latest_day)
  Period { first, last: min(first + rng.below(longest), latest_day) }
}

fn odd_job(edit rng: Rng, id: Int, period: Period) -> Job {
  least = if rng.chance(0.8) { rng.between(1, 8) } else { rng.between(9, 30) }
  follow_up = FollowUp {
    name: "follow-up",
    minutes: max(odd_minutes(edit rng, 0, 9), 1),
    gap: :days(DayGap { least, most: if rng.chance(0.6) { least } else { least + rng.below(8) } }),
  }

  Job {
    name: "job {id}",
    minutes: max(odd_minutes(edit rng, 0, 9), 1),
    window: odd_period(edit rng, period, longest: if rng.chance(0.5) { 3 } else { 20 }),
    follow_up: if rng.chance(0.5) { follow_up } else { none },
  }
}

// The ferry runs daily, but a day trip has too little time for most visits and the windows are
// short. So the stays are packed end to end, and moving one can mean moving a whole run of them.
pub fn tight_request(seed: u64, job_count: Int) -> Request {
  var rng = random.new(seed)
  period = Period { first: 0, last: rng.between(6, last_day) }
  services = [
    Service { direction: :out, weekdays: Weekday.all, hours: hours(10, 12) },
    Service { direction: :back, weekdays: Weekday.all, hours: hours(13, 15) },
  ]

  ferry = Timetable.new(
    [Season { name: "daily", period, services }],
    some_days_off(edit rng),
  ) catch _ {
    panic("there's one season")
  }

  vet = Vet {
    weekdays: Weekday.all,
    hours: hours(8, 18),
    max_nights: rng.between(1, 3),
    away: some_days_off(edit rng),
  }

  jobs = List.filled_by(job_count, id => {
    first = rng.between(period.first, period.last)
    gap = rng.between(1, 6)
    follow_up = FollowUp {
      name: "follow-up",
      minutes: 60 * rng.between(2, 7),
      gap: :days(DayGap { least: gap, most: gap }),
    }

    Job {
      name: "job {id}",
      minutes: 60 * rng.between(2, 7),
      window: Period { first, last: first + rng.below(2) },
      follow_up: if rng.chance(0.5) { follow_up } else { none },
    }
  })

  Request { ferry, vet, jobs }
}
