// Reads back a plan that report printed.
import unicode
import ./dates { Day, Hours, Period }
import ./draft { Part, Reason }
import ./fields { BadFile }
import ./request { Request }

// A line of an itinerary.
pub data Entry { number: Int, day: Day, hours: Hours, what: Text }

// Whose visit an entry may be. `follow_up` has that visit's name, and the day that it follows.
// `is_paired` means that the plan has the pair's other half too.
pub data Meaning { job: Text, follow_up: (Text, Day)? = none, is_paired: Bool = false }

// A name may have brackets and colons of its own, so an entry can have several meanings.
pub data OldVisit { entry: Entry, meanings: List<Meaning> }

// `lines` are those still to be read, with their numbers.
type Parser { lines: Deque<(Int, Text)> }

// `work` has its entries other than the two sailings.
data Trip { days: Period, work: List<Entry> }

// The plan's last line. `job_counts` is the start of it, such as "4 of 5 jobs".
data Totals { number: Int, job_counts: Text }

// What an entry says, if it ends as half of a pair does. `names` has each way to read the names of
// the job and its follow-up.
data Brackets { part: Part, names: List<(Text, Text)>, other_day: Day }

// The entries that have one text, which reads as half of a pair. They're for different jobs, so
// each needs a meaning of its own: either one whose other half is in the plan, or one that may
// stand alone.
data Halves { part: Part, line_numbers: List<Int>, paired_meanings: Int, lone_meanings: Int }

const day_size = "Mon 2027-10-18".size

// Returns its visits, in order. Only the request can tell a job that's named like half of a pair
// from a pair that has lost its other half.
pub fn read_visits(text: Str, asked: Request) -> List<OldVisit> {
  var parser = Parser.new(text)
  trips = parser.read_trips()
  listed = parser.skip_section("Not placed", is_listed_job)
  _ = parser.skip_section("Moved", is_move)
  totals = parser.read_totals(trips)

  visits = visits_of(trips)
  halves = group_halves(visits, trips, asked)
  refuse_lost_half(halves)
  refuse_wrong_job_counts(totals, visits.size, halves, listed)
  parser.advance(parser.lines.is_empty(), "nothing after the totals")
  visits
}

fn Parser.new(text: Str) -> Parser {
  var lines = Deque<(Int, Text)>()
  for index, line in text.trim_prefix("\u{feff}").lines() {
    if not line.is_blank() { lines.push_back((index + 1, line.trim())) }
  }

  if lines.is_empty() { fail BadFile { line: none, message: "it's empty" } }
  Parser { lines }
}

fn Parser.peek(self) -> Text {
  (_, line) = @lines.first() else fail BadFile { line: none, message: "the plan is cut short" }
  line
}

// Passes the next line, unless it's wrong.
fn Parser.advance(edit self, is_right: Bool, what: Str) {
  line = @lines.pop_front()?.0
  if not is_right { fail BadFile { line, message: "expected {what}" } }
}

fn Parser.read_trips(edit self) -> List<Trip> {
  var trips = List<Trip>()
  while @peek() == "Day trip" or @peek().starts_with("Stay of ") { trips.push(@read_trip()) }
  trips
}

fn Parser.read_trip(edit self) -> Trip {
  title = @peek()
  line = @lines.pop_front()?.0
  var entries = List<Entry>()
  while parse_entry(@peek(), @lines[0].0) is some(entry) {
    entries.push(entry)
    _ = @lines.pop_front()
  }

  days = days_of(title, entries) else fail BadFile { line, message: "this isn't a whole trip" }
  Trip { days, work: entries[1..entries.size - 1] }
}

// Returns none unless they make a stay with this title. A job may be named like a sailing, so those
// are known by their places.
fn days_of(title: Str, entries: [Entry]) -> Period? {
  if entries.size < 3 or not entries.map(entry => entry.day).is_sorted() { return none }

  out = entries[0]
  back = entries[entries.size - 1]
  nights = back.day - out.day
  right_title = if nights == 0 { "Day trip" } else { "Stay of {nights.with_noun("night")}" }
  if title == right_title and out.what == "Ferry out" and back.what == "Ferry back" {
    Period { first: out.day, last: back.day }
  } else {
    none
  }
}

fn parse_entry(line: Str, number: Int) -> Entry? {
  (day, some(rest)) = line.cut_text("  ") else return none
  (times, some(what)) = rest.cut_text("  ") else return none
  hours = fields.hours(times.replace("-", " to ")) catch _ { return none }
  name = fields.name(what) catch _ { return none }
  Entry { number, day: try parse_day(day), hours, what: name }
}

fn parse_day(text: Str) -> Day? {
  day = fields.day(try text.cut(' ').1) catch _ { return none }
  if text == dates.day_text(day) { day } else { none }
}

// Returns how many lines it has, which is 0 if the plan has no such section.
fn Parser.skip_section(edit self, title: Str, belongs: fn(Str) -> Bool) -> Int {
  if @peek() != title { return 0 }

  _ = @lines.pop_front()
  var count = 0
  while count == 0 or belongs(@peek()) {
    @advance(belongs(@peek()), "a line of the section \"{title}\"")
    count += 1
  }

  count
}

fn is_listed_job(line: Str) -> Bool {
  Reason.all.any(reason => line.ends_with(": {reason.explanation}"))
}

fn is_move(line: Str) -> Bool {
  front =
    line.strip_suffix(", now not placed)") else cut_day(line, ", now ", ")")?.0 else return false
  cut_day(front, " (was ", "") is not none
}

// Fails unless their crossings and nights are those of the trips.
fn Parser.read_totals(edit self, trips: [Trip]) -> Totals {
  crossings = (2 * trips.size).with_noun("crossing")
  nights = trips.sum(trip => trip.days.last - trip.days.first).with_noun("night")
  line = @peek()
  number = @lines[0].0
  job_counts = line.strip_suffix(" booked, with {crossings} and {nights} on the island.")
    else fail wrong_totals(number)

  _ = @lines.pop_front()
  Totals { number, job_counts }
}

fn wrong_totals(line: Int) -> BadFile {
  BadFile { line, message: "expected a plan's trip, or totals that go with the lines above" }
}

// An entry that no meaning is left for has lost its other half.
fn refuse_lost_half(halves: [Halves]) {
  for alike in halves {
    if alike.line_numbers.get(alike.paired_meanings + alike.lone_meanings) is some(line) {
      fail BadFile { line, message: "the other half of this pair is missing" }
    }
  }
}

// This shows that no other visit was lost. A pair is two visits but one job, and has one half of
// each kind. The number of pairs is exact, unless a job is named like half of one.
fn refuse_wrong_job_counts(totals: Totals, visit_count: Int, halves: [Halves], listed: Int) {
  firsts = halves.filter(alike => alike.part is :first)
  follow_ups = halves.filter(alike => alike.part is :follow_up)
  fewest_pairs = max(fewest_paired(firsts), fewest_paired(follow_ups))
  most_pairs = min(most_paired(firsts), most_paired(follow_ups))
  for pairs in fewest_pairs..=most_pairs {
    booked = visit_count - pairs
    job_counts = "{booked.with_commas()} of {(booked + listed).with_noun("job")}"
    if totals.job_counts == job_counts { return }
  }

  fail wrong_totals(totals.number)
}

// Those that can't stand alone have to be in pairs.
fn fewest_paired(halves: [Halves]) -> Int {
  halves.sum(alike => max(alike.line_numbers.size - alike.lone_meanings, 0))
}

fn most_paired(halves: [Halves]) -> Int {
  halves.sum(alike => min(alike.line_numbers.size, alike.paired_meanings))
}

// They're in the order of their first lines.
fn group_halves(visits: [OldVisit], trips: [Trip], asked: Request) -> List<Halves> {
  var groups = Map<(Part, Text), List<OldVisit>>()
  for visit in visits {
    part = visit.entry.apparent_half() else continue
    groups.get_or_insert((part, visit.entry.what), []).push(visit)
  }

  job_keys = Set.of((asked.jobs + asked.finished).map(job => unicode.name_key(job.name)))
  groups.map(((part, _), alike) => {
    possible = Set.of(alike.flat_map(visit => visit.meanings))
    Halves {
      part,
      line_numbers: alike.map(visit => visit.entry.number),
      paired_meanings: possible.count(meaning => meaning.is_paired),
      lone_meanings: possible.count(meaning => meaning.may_stand_alone(trips, job_keys)),
    }
  })
}

// What reads as half of a pair may be a job's whole name, or a follow-up that was owed. `job_keys`
// has the names of the file's jobs.
fn Meaning.may_stand_alone(self, trips: [Trip], job_keys: Set<Text>) -> Bool {
  (_, follows) = @follow_up else return job_keys.has(unicode.name_key(@job))
  trips.all(trip => follows < trip.days.first)
}

fn visits_of(trips: [Trip]) -> List<OldVisit> {
  entries = trips.flat_map(trip => trip.work)
  printed = Set.of(entries.map(entry => (entry.day, entry.what)))
  entries.map(entry => OldVisit { entry, meanings: entry.meanings(printed) })
}

// `printed` has the day and the text of each of the plan's visits.
fn Entry.meanings(self, printed: Set<(Day, Text)>) -> List<Meaning> {
  var found: List<Meaning> = [Meaning { job: @what }]
  Brackets { part, names, other_day } = @brackets() else return found
  today = dates.day_text(@day)
  for (job, follow_up) in names {
    match part {
      :first => if printed.has((other_day, "{job}: {follow_up} (follows {today})")) {
        found.push(Meaning { job, is_paired: true })
      }
      :follow_up => {
        is_paired = printed.has((other_day, "{job} ({follow_up} on {today})"))
        found.push(Meaning { job, follow_up: (follow_up, other_day), is_paired })
      }
    }
  }

  found
}

// Returns which half of a pair it reads as, if either. A first visit always names a later day.
fn Entry.apparent_half(self) -> Part? {
  Brackets { part, names, other_day } = try @brackets()
  if names.is_empty() or (part is :first and other_day <= @day) { none } else { part }
}

fn Entry.brackets(self) -> Brackets? {
  if cut_day(@what, " on ", ")") is some((front, other_day)) {
    return Brackets { part: :first, names: splits(front, " ("), other_day }
  }

  (front, other_day) = try cut_day(@what, " (follows ", ")")
  Brackets { part: :follow_up, names: splits(front, ": "), other_day }
}

// If the text ends with `before`, a day and `after`, returns what's in front of those, and the day.
fn cut_day(text: Str, before: Str, after: Str) -> (Text, Day)? {
  rest = try text.strip_suffix(after)
  day = rest.last_bytes(day_size)
  (try rest.strip_suffix("{before}{day}"), try parse_day(day))
}

// Returns each way to cut the text in two at the separator.
fn splits(text: Str, separator: Str) -> List<(Text, Text)> {
  parts = text.split_text(separator).list()
  List.filled_by(
    parts.size - 1,
    at => (parts[..at + 1].join(separator), parts[at + 1..].join(separator)),
  )
}
