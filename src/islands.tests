// Small random requests, which cover three weeks and two seasons.
import random { Rng }
import ./dates { Period, Weekday }
import ./request { FollowUp, Gap, Job, Request, Vet }
import ./samples { hours }
import ./timetable { Direction, Season, Service, Timetable }

pub const last_day = 20

pub fn random_request(seed: u64, job_count: Int) -> Request {
  var rng = random.new(seed)
  change = rng.between(1, last_day)
  seasons = [random_season(edit rng, 0, change - 1), random_season(edit rng, change, last_day)]
  ferry = Timetable.new(seasons, canceled: some_days_off(edit rng)) catch _ { panic("they meet") }
  vet = Vet {
    weekdays: Weekday.all.filter(_ => rng.chance(0.85)),
    hours: hours(rng.between(7, 9), rng.between(15, 19)),
    max_nights: rng.between(0, 5),
    away: some_days_off(edit rng),
  }

  Request { ferry, vet, jobs: List.filled_by(job_count, id => random_job(edit rng, id)) }
}

fn random_season(edit rng: Rng, first: Int, last: Int) -> Season {
  services = [Direction.out, :out, :back, :back].map(direction => {
    departs = if direction is :out { rng.between(6, 13) } else { rng.between(10, 19) }
    Service {
      direction,
      weekdays: Weekday.all.filter(_ => rng.chance(0.35)),
      hours: hours(departs, departs + rng.between(1, 3)),
    }
  })

  Season { name: "from day {first}", period: Period { first, last }, services }
}

fn some_days_off(edit rng: Rng) -> List<Period> {
  List.filled_by(rng.below(2), _ => random_period(edit rng, longest: 2))
}

// It may stick out of the timetable at either end.
fn random_period(edit rng: Rng, longest: Int) -> Period {
  first = rng.between(-2, last_day - 2)
  Period { first, last: first + rng.below(longest) }
}

fn random_job(edit rng: Rng, id: Int) -> Job {
  least = rng.between(1, 5)
  follow_up = FollowUp {
    name: "follow-up",
    minutes: 30 * rng.between(1, 8),
    gap: Gap { least, most: least + rng.below(2) },
  }

  Job {
    name: "job {id}",
    minutes: 30 * rng.between(1, 14),
    window: random_period(edit rng, longest: 10),
    follow_up: if rng.chance(0.4) { follow_up } else { none },
  }
}
