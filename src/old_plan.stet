// Reads back a plan that report printed.
import unicode
import ./dates { Day, Hours, Period }
import ./draft { Part, Reason }
import ./fields { BadFile }
import ./request { Request }

// A line of an itinerary.
pub data Entry { number: Int, day: Day, hours: Hours, what: Text }

// Whose visit an entry may be. `follow_up` has that visit's name, and the day that it follows.
// `is_paired` means that the plan has the pair's other half too.
pub data Meaning { job: Text, follow_up: (Text, Day)? = none, is_paired: Bool = false }

// A name may have brackets and colons of its own, so an entry can have several meanings.
pub data OldVisit { day: Day, hours: Hours, meanings: List<Meaning> }

// `lines` are those still to be read, with their numbers. The rest is what the others have said.
type Parser { lines: Deque<(Int, Text)>, visits: List<Entry> = [], stays: List<Period> = [] }

// The fewest and the most pairs that a plan may have. They're the same, unless a job is named like
// half of a pair.
data PairCount { least: Int = 0, most: Int = 0 }

const day_size = "Mon 2027-10-18".size

// Returns its visits, in order. Only the request can tell a job that's named like half of a pair
// from a pair that has lost its other half.
pub fn read_visits(text: Str, asked: Request) -> List<OldVisit> {
  var parser = Parser { lines: Deque() }
  for index, line in text.trim_prefix("\u{feff}").lines() {
    if not line.is_blank() { parser.lines.push_back((index + 1, line.trim())) }
  }

  if parser.lines.is_empty() { fail BadFile { line: none, message: "it's empty" } }

  while parser.peek() == "Day trip" or parser.peek().starts_with("Stay of ") { parser.read_stay() }
  listed = parser.skip_section("Not placed", is_listed_job)
  _ = parser.skip_section("Moved", is_move)

  printed = Set.of(parser.visits.map(entry => (entry.day, entry.what)))
  visits = parser.visits.map(entry => {
    OldVisit { day: entry.day, hours: entry.hours, meanings: meanings(entry, printed) }
  })

  job_keys = Set.of((asked.jobs + asked.finished).map(job => unicode.name_key(job.name)))
  parser.read_totals(visits, listed, job_keys)
  visits
}

fn Parser.peek(self) -> Text {
  (_, line) = @lines.first() else fail BadFile { line: none, message: "the plan is cut short" }
  line
}

// Passes the next line, unless it's wrong.
fn Parser.advance(edit self, is_right: Bool, what: Str) {
  line = @lines.pop_front()?.0
  if not is_right { fail BadFile { line, message: "expected {what}" } }
}

fn Parser.read_stay(edit self) {
  title = @peek()
  line = @lines.pop_front()?.0
  var entries = List<Entry>()
  while parse_entry(@peek(), @lines[0].0) is some(entry) {
    entries.push(entry)
    _ = @lines.pop_front()
  }

  days = days_of(title, entries) else fail BadFile { line, message: "this isn't a whole trip" }
  @visits.extend(entries[1..entries.size - 1])
  @stays.push(days)
}

// Returns none unless they make a stay with this title. A job may be named like a sailing, so those
// are known by their places.
fn days_of(title: Str, entries: [Entry]) -> Period? {
  if entries.size < 3 or not entries.map(entry => entry.day).is_sorted() { return none }

  out = entries[0]
  back = entries[entries.size - 1]
  nights = back.day - out.day
  right_title = if nights == 0 { "Day trip" } else { "Stay of {nights.with_noun("night")}" }
  if title == right_title and out.what == "Ferry out" and back.what == "Ferry back" {
    Period { first: out.day, last: back.day }
  } else {
    none
  }
}

fn parse_entry(line: Str, number: Int) -> Entry? {
  (day, some(rest)) = line.cut_text("  ") else return none
  (times, some(what)) = rest.cut_text("  ") else return none
  hours = fields.hours(times.replace("-", " to ")) catch _ { return none }
  name = fields.name(what) catch _ { return none }
  Entry { number, day: try parse_day(day), hours, what: name }
}

fn parse_day(text: Str) -> Day? {
  day = fields.day(try text.cut(' ').1) catch _ { return none }
  if text == dates.day_text(day) { day } else { none }
}

// Returns how many lines it has, which is 0 if the plan has no such section.
fn Parser.skip_section(edit self, title: Str, belongs: fn(Str) -> Bool) -> Int {
  if @peek() != title { return 0 }

  _ = @lines.pop_front()
  var count = 0
  while count == 0 or belongs(@peek()) {
    @advance(belongs(@peek()), "a line of the section \"{title}\"")
    count += 1
  }

  count
}

fn is_listed_job(line: Str) -> Bool {
  Reason.all.any(reason => line.ends_with(": {reason.explanation}"))
}

fn is_move(line: Str) -> Bool {
  front =
    line.strip_suffix(", now not placed)") else cut_day(line, ", now ", ")")?.0 else return false
  cut_day(front, " (was ", "") is not none
}

// They have to add up, which shows that no part of the plan was lost.
fn Parser.read_totals(edit self, visits: [OldVisit], listed: Int, job_keys: Set<Text>) {
  crossings = (2 * @stays.size).with_noun("crossing")
  nights = @stays.sum(stay => stay.last - stay.first).with_noun("night")
  line = @peek()
  var adds_up = false
  if line.strip_suffix(" booked, with {crossings} and {nights} on the island.") is some(counts) {
    pairs = @count_pairs(visits, job_keys)
    adds_up = any booked in visits.size - pairs.most..=visits.size - pairs.least {
      counts == "{booked.with_commas()} of {(booked + listed).with_noun("job")}"
    }
  }

  @advance(adds_up, "a plan's trip, or totals that go with the lines above")
  @advance(@lines.is_empty(), "nothing after the totals")
}

// Fails if a pair has lost either half. `job_keys` has the names of the file's jobs.
fn Parser.count_pairs(self, visits: [OldVisit], job_keys: Set<Text>) -> PairCount {
  var halves = Map<(Part, Text), List<Size>>()
  for at, entry in @visits {
    part = entry.apparent_half() else continue
    halves.get_or_insert((part, entry.what), []).push(at)
  }

  var firsts = PairCount {}, follow_ups = PairCount {}
  for (part, _), alike in halves {
    // Entries that read alike are for different jobs, so each needs a meaning of its own.
    possible = Set.of(alike.flat_map(at => visits[at].meanings))
    paired = possible.count(meaning => meaning.is_paired)
    alone = possible.count(meaning => @may_stand_alone(meaning, job_keys))
    if alike.get(paired + alone) is some(at) {
      fail BadFile { line: @visits[at].number, message: "the other half of this pair is missing" }
    }

    edit count = if part is :first { firsts } else { follow_ups }
    count.least += max(alike.size - alone, 0)
    count.most += min(alike.size, paired)
  }

  PairCount { least: max(firsts.least, follow_ups.least), most: min(firsts.most, follow_ups.most) }
}

// Returns which half of a pair it reads as, if either.
fn Entry.apparent_half(self) -> Part? {
  if cut_day(@what, " on ", ")") is some((names, later)) and names.contains(" (") and later > @day {
    :first
  } else if cut_day(@what, " (follows ", ")") is some((names, _)) and names.contains(": ") {
    :follow_up
  } else {
    none
  }
}

// What reads as half of a pair may be a job's whole name, or a follow-up that was owed.
fn Parser.may_stand_alone(self, meaning: Meaning, job_keys: Set<Text>) -> Bool {
  (_, follows) = meaning.follow_up else return job_keys.has(unicode.name_key(meaning.job))
  @stays.all(stay => follows < stay.first)
}

// `printed` has the day and the text of each of the plan's visits.
fn meanings(entry: Entry, printed: Set<(Day, Text)>) -> List<Meaning> {
  today = dates.day_text(entry.day)
  var found: List<Meaning> = [Meaning { job: entry.what }]
  if cut_day(entry.what, " on ", ")") is some((names, later)) {
    for (job, follow_up) in splits(names, " (") {
      if printed.has((later, "{job}: {follow_up} (follows {today})")) {
        found.push(Meaning { job, is_paired: true })
      }
    }
  }

  if cut_day(entry.what, " (follows ", ")") is some((names, earlier)) {
    for (job, follow_up) in splits(names, ": ") {
      is_paired = printed.has((earlier, "{job} ({follow_up} on {today})"))
      found.push(Meaning { job, follow_up: (follow_up, earlier), is_paired })
    }
  }

  found
}

// If the text ends with `before`, a day and `after`, returns what's in front of those, and the day.
fn cut_day(text: Str, before: Str, after: Str) -> (Text, Day)? {
  rest = try text.strip_suffix(after)
  day = rest.last_bytes(day_size)
  (try rest.strip_suffix("{before}{day}"), try parse_day(day))
}

// Returns each way to cut the text in two at the separator.
fn splits(text: Str, separator: Str) -> List<(Text, Text)> {
  parts = text.split_text(separator).list()
  List.filled_by(
    parts.size - 1,
    at => (parts[..at + 1].join(separator), parts[at + 1..].join(separator)),
  )
}
