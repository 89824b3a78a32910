// Decides whether a draft keeps the rules. It shares none of the search's code, so the search can
// be as clever as it likes.
import ./draft { Draft, Stay, Visit }
import ./request { FollowUp, Gap, Job, Request, Vet }
import ./timetable { Timetable }

pub fn is_sound(asked: Request, draft: Draft) -> Bool {
  stays = draft.stays
  stays.all(stay => is_sound_stay(asked, stay))
    and every i in 1..stays.size { stays[i - 1].back.day < stays[i].out.day }
    and accounts_for_jobs(asked.jobs, draft)
}

pub fn is_sound_stay(asked: Request, stay: Stay) -> Bool {
  visits = stay.visits
  has_real_sailings(asked.ferry, stay)
    and suits_vet(asked.vet, stay)
    and not visits.is_empty()
    and visits.all(visit => is_ashore(stay, visit) and is_in_working_hours(asked.vet, visit))
    and visits.all(visit => does_its_job(asked.jobs, visit))
    and every i in 1..visits.size { is_over_before(visits[i - 1], visits[i]) }
}

fn has_real_sailings(ferry: Timetable, stay: Stay) -> Bool {
  stay.out.direction is :out
    and stay.back.direction is :back
    and ferry.is_real(stay.out)
    and ferry.is_real(stay.back)
}

fn suits_vet(vet: Vet, stay: Stay) -> Bool {
  0 <= stay.nights() <= vet.max_nights
    and vet.away.all(away => away.last < stay.out.day or stay.back.day < away.first)
    and not (vet.start is some(start) and stay.out.day < start)
}

fn is_ashore(stay: Stay, visit: Visit) -> Bool {
  stay.out.day <= visit.day <= stay.back.day
    and (visit.day > stay.out.day or visit.hours.from >= stay.out.hours.until)
    and (visit.day < stay.back.day or visit.hours.until <= stay.back.hours.from)
}

fn is_in_working_hours(vet: Vet, visit: Visit) -> Bool {
  vet.works_on(visit.day)
    and vet.hours.from <= visit.hours.from
    and visit.hours.until <= vet.hours.until
}

fn does_its_job(jobs: [Job], visit: Visit) -> Bool {
  job = jobs.get(visit.job) else return false
  if job.not_on.any(days => days.first <= visit.day <= days.last) { return false }

  minutes = visit.hours.until - visit.hours.from
  match visit.part {
    :first => minutes == job.minutes and job.window.has(visit.day)
    :follow_up => job.follow_up is some(follow_up) and minutes == follow_up.minutes
  }
}

fn is_over_before(earlier: Visit, later: Visit) -> Bool {
  earlier.day < later.day or (earlier.day == later.day and earlier.hours.until <= later.hours.from)
}

fn accounts_for_jobs(jobs: [Job], draft: Draft) -> Bool {
  visits = draft.visits()
  draft.unplaced.all(unplaced => unplaced.job < jobs.size) and every id, job in jobs {
    times_listed = draft.unplaced.count(unplaced => unplaced.job == id)
    accounts_for_job(job, visits.filter(visit => visit.job == id), times_listed)
  }
}

// `visits` are the job's own, in order.
pub fn accounts_for_job(job: Job, visits: [Visit], times_listed: Int) -> Bool {
  match visits {
    [] => times_listed == 1
    [only] => times_listed == 0 and match only.part {
      :first => job.follow_up is none
      :follow_up => job.follow_up is some(follow_up) and is_owed_then(follow_up, only)
    }
    [first, second] => times_listed == 0
      and first.part is :first
      and second.part is :follow_up
      and job.follow_up is some(follow_up)
      and follow_up.first_done is none
      and keeps_gap(follow_up.gap, first, second)
    else => false
  }
}

fn keeps_gap(gap: Gap, first: Visit, second: Visit) -> Bool {
  days = second.day - first.day
  match gap {
    :days(range) => range.allows(days)
    :hours(range) => range.allows(days * 24 * 60 + second.hours.from - first.hours.from)
  }
}

fn is_owed_then(follow_up: FollowUp, visit: Visit) -> Bool {
  done = follow_up.first_done else return false
  days = visit.day - done.day
  match follow_up.gap {
    :days(range) => range.allows(days)
    :hours(range) =>
      done.time is some(began) and range.allows(days * 24 * 60 + visit.hours.from - began)
  }
}
