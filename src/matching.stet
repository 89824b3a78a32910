// Finds which of the file's visits each visit of an old plan is.
import unicode
import ./draft { Part, Visit }
import ./old_plan { Entry, Meaning, OldVisit }
import ./request { Job, Minutes, Request }

// A visit of the file. `id` counts on from its jobs into those that are finished.
data Target { id: Size, part: Part, minutes: Minutes }

// Why an old visit seems to be a target that has its name, from the surest reason to the weakest.
type Evidence =
  | other_half_agrees  // That half is in the old plan, or was done on the day in brackets.
  | whole_name         // The line is just the job's name.
  | lone_follow_up     // Nothing bears out the day that it follows.
  | other_job          // Only the joined names agree, as job "A: b" does with A's follow-up b.

// The old plan's visit at this position has the target's name.
data Match { at: Size, target: Target, evidence: Evidence, has_other_duration: Bool }

// Returns the old visits that have still to be made, in their order.
pub fn still_due(asked: Request, visits: [OldVisit]) -> List<Visit> {
  jobs = asked.jobs + asked.finished
  targets = targets_by_name(jobs)
  var matches = List<Match>()
  for at, visit in visits {
    for meaning in visit.meanings {
      named = targets.get(name_key(meaning.job, meaning.follow_up?.0)) else continue
      for target in named {
        evidence = evidence_for(meaning, jobs[target.id])
        has_other_duration = visit.entry.hours.minutes() != target.minutes
        matches.push(Match { at, target, evidence, has_other_duration })
      }
    }
  }

  // The surest go first. A duration only breaks a tie, and after that the order of the lines does.
  matches.sort_by(each => (Int(each.evidence), each.has_other_duration))

  var found = List<Visit?>.filled(visits.size, none), taken = Set<Target>()
  for Match { at, target, .. } in matches {
    if found[at] is none and taken.add(target) {
      Entry { day, hours, .. } = visits[at].entry
      found[at] = Visit { job: target.id, part: target.part, day, hours }
    }
  }

  found.filter_map(visit => visit).filter(visit => not is_done(visit, asked.jobs))
}

// A job named "A: b" has the same name as job A's follow-up b.
fn targets_by_name(jobs: [Job]) -> Map<Text, List<Target>> {
  var targets = Map<Text, List<Target>>()
  for id, job in jobs {
    first = Target { id, part: :first, minutes: job.minutes }
    targets.get_or_insert(name_key(job.name, none), []).push(first)
    if job.follow_up is some(follow_up) {
      second = Target { id, part: :follow_up, minutes: follow_up.minutes }
      targets.get_or_insert(name_key(job.name, follow_up.name), []).push(second)
    }
  }

  targets
}

fn name_key(job: Str, follow_up: Str?) -> Text {
  key = unicode.name_key(job)
  if follow_up is some(name) { "{key}: {unicode.name_key(name)}" } else { key }
}

fn evidence_for(meaning: Meaning, job: Job) -> Evidence {
  if unicode.name_key(meaning.job) != unicode.name_key(job.name) { return :other_job }
  if meaning.is_paired { return :other_half_agrees }

  (_, follows) = meaning.follow_up else return :whole_name
  if job.first_done()?.day == follows { :other_half_agrees } else { :lone_follow_up }
}

fn is_done(visit: Visit, unfinished: [Job]) -> Bool {
  job = unfinished.get(visit.job) else return true
  visit.part is :first and job.is_owed()
}
