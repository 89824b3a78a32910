// Finds which of the file's visits each visit of an old plan is.
import unicode
import ./draft { Part, Visit }
import ./old_plan { Entry, Meaning, OldVisit }
import ./request { Job, Minutes, Request }

// A visit of the file. `id` counts on from its jobs into those that are finished.
data Target { id: Size, part: Part, minutes: Minutes }

// The old plan's visit at this position has the target's name. The least doubt is the best match.
data Match { at: Size, target: Target, doubt: (Int, Bool) }

// Returns the old visits that have still to be made, in their order.
pub fn still_due(asked: Request, visits: [OldVisit]) -> List<Visit> {
  jobs = asked.jobs + asked.finished
  targets = targets_by_name(jobs)
  var matches = List<Match>()
  for at, visit in visits {
    for meaning in visit.meanings {
      named = targets.get(name_key(meaning.job, meaning.follow_up?.0)) else continue
      for target in named {
        doubt =
          (doubt_about(meaning, jobs[target.id]), visit.entry.hours.minutes() != target.minutes)
        matches.push(Match { at, target, doubt })
      }
    }
  }

  var found = List<Visit?>.filled(visits.size, none), taken = Set<Target>()
  for Match { at, target, .. } in matches.sorted_by(each => each.doubt) {
    if found[at] is none and taken.add(target) {
      Entry { day, hours, .. } = visits[at].entry
      found[at] = Visit { job: target.id, part: target.part, day, hours }
    }
  }

  found.filter_map(visit => visit).filter(visit => not is_done(visit, asked.jobs))
}

// A job named "A: b" has the same name as job A's follow-up b.
fn targets_by_name(jobs: [Job]) -> Map<Text, List<Target>> {
  var targets = Map<Text, List<Target>>()
  for id, job in jobs {
    first = Target { id, part: :first, minutes: job.minutes }
    targets.get_or_insert(name_key(job.name, none), []).push(first)
    if job.follow_up is some(follow_up) {
      second = Target { id, part: :follow_up, minutes: follow_up.minutes }
      targets.get_or_insert(name_key(job.name, follow_up.name), []).push(second)
    }
  }

  targets
}

fn name_key(job: Str, follow_up: Str?) -> Text {
  key = unicode.name_key(job)
  if follow_up is some(name) { "{key}: {unicode.name_key(name)}" } else { key }
}

// The surest match is half of a pair whose other half agrees, and then a line that's a job's whole
// name.
fn doubt_about(meaning: Meaning, job: Job) -> Int {
  if unicode.name_key(meaning.job) != unicode.name_key(job.name) { return 3 }
  if meaning.is_paired { return 0 }

  (_, follows) = meaning.follow_up else return 1
  if job.first_done()?.day == follows { 0 } else { 2 }
}

fn is_done(visit: Visit, unfinished: [Job]) -> Bool {
  job = unfinished.get(visit.job) else return true
  visit.part is :first and job.is_owed()
}
