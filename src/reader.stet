// Reads the vet's file, in which each line begins with a keyword. README.md describes it.
import unicode
import ./dates { Day, DayCount, Hours, Period, Weekday }
import ./fields { BadFile, BadLine }
import ./outline { Place }
import ./request { Done, FollowUp, Job, Request, Vet }
import ./timetable { Direction, Season, Service, Timetable }

// A no-ferry, away or not-on line.
data DaysOffLine { number: Int, days: Period }
data DoneLine { number: Int, began: Done }

// What a job's own lines say. `done` has the first visit's line and then the follow-up's, and is
// all that records those visits until `to_job` is called.
data JobLines { job: Job, done: List<DoneLine> = [] }

// What the lines so far have said.
type Reader {
  seasons: List<Season> = [],
  canceled: List<Period> = [],
  work: (List<Weekday>, Hours)? = none,
  max_nights: DayCount? = none,
  away: List<Period> = [],
  start: Day? = none,
  days_off: List<DaysOffLine> = [],
  jobs: List<JobLines> = [],
  job_name_keys: Set<Text> = Set(),
  place: Place = Place.new(),
}

pub fn read_timetable(text: Str) -> Timetable {
  (_, ferry) = read_and_check(text)
  ferry
}

pub fn read_request(text: Str) -> Request {
  (reader, ferry) = read_and_check(text)
  var asked = Request { ferry, vet: reader.vet(), jobs: [] }
  for lines in reader.jobs {
    job = lines.to_job()
    if lines.is_finished() { asked.finished.push(job) } else { asked.jobs.push(job) }
  }

  asked
}

// Makes the checks that both commands share, in the order that their mistakes are reported.
fn read_and_check(text: Str) -> (Reader, Timetable) {
  reader = read_lines(text)
  ferry = reader.timetable()
  reader.refuse_wrong_dates(ferry.period())
  (reader, ferry)
}

fn read_lines(text: Str) -> Reader {
  var reader = Reader {}
  for index, line in text.trim_prefix("\u{feff}").lines() {
    number = index + 1
    reader.add_line(number, line.trim()) catch BadLine(e) {
      fail BadFile { line: number, message: e.message }
    }
  }

  reader
}

fn Reader.add_line(edit self, number: Int, line: Str) {
  word = line.words().first() else return
  if word.starts_with("#") {
    @add_comment(line)
    return
  }

  keyword = fields.keyword(word)
  @place.pass_line(number, keyword)

  rest = line.trim_prefix(word).trim()
  match keyword {
    :season => @add_season(rest)
    :out => @add_service(:out, rest)
    :back => @add_service(:back, rest)
    :no_ferry => @canceled.push(@note_days_off(number, rest))
    :work => @set_work(rest)
    :nights => @set_nights(rest)
    :away => @away.push(@note_days_off(number, rest))
    :start => @set_start(rest)
    :job => @add_job(rest)
    :then => @job_above().add_follow_up(rest)
    :done => @job_above().add_done(number, rest)
    :not_on => @add_not_on(number, rest)
  }
}

fn Reader.add_comment(edit self, line: Str) {
  if line.chars.any(is_line_break) {
    fail BadLine { message: "this comment has an unusual line break in it, which may hide a line" }
  }

  @place.pass_comment(line)
}

// An editor may start a new line at any of these, though the file is only split at LF.
fn is_line_break(char: Char) -> Bool { char is '\n'..='\r' | '\u{85}' | '\u{2028}' | '\u{2029}' }

fn Reader.add_season(edit self, text: Str) {
  (name, period) = fields.split_season(text)
  @seasons.push(Season { name: fields.name(name), period: fields.period(period), services: [] })
}

fn Reader.add_service(edit self, direction: Direction, text: Str) {
  edit season = @seasons.last() else fail BadLine { message: "a sailing has to be below a season" }
  (weekdays, hours) = fields.split_last(text, "{direction.name} WEEKDAYS, HH:MM to HH:MM")
  season.services.push(Service {
    direction,
    weekdays: fields.weekdays(weekdays),
    hours: fields.hours(hours),
  })
}

// They're compared with the seasons at the end, since those may be further down.
fn Reader.note_days_off(edit self, number: Int, text: Str) -> Period {
  days = fields.period(text)
  @days_off.push(DaysOffLine { number, days })
  days
}

fn Reader.set_work(edit self, text: Str) {
  if @work is not none { fail BadLine { message: "there's already a work line" } }
  (weekdays, hours) = fields.split_last(text, "work WEEKDAYS, HH:MM to HH:MM")
  @work = (fields.weekdays(weekdays), fields.hours(hours))
}

fn Reader.set_nights(edit self, text: Str) {
  if @max_nights is not none { fail BadLine { message: "there's already a nights line" } }
  @max_nights = fields.day_count(text)
}

fn Reader.set_start(edit self, text: Str) {
  if @start is not none { fail BadLine { message: "there's already a start line" } }
  @start = fields.day(text)
}

fn Reader.add_job(edit self, text: Str) {
  (name, duration, window) = fields.split_visit(text, "job NAME, DURATION, DATE to DATE")

  // The plan tells jobs apart only by their names.
  if not @job_name_keys.add(unicode.name_key(name)) {
    fail BadLine { message: "there's already a job named {name}" }
  }

  job = Job {
    name: fields.name(name),
    minutes: fields.duration(duration),
    window: fields.period(window),
  }

  @jobs.push(JobLines { job })
}

fn Reader.job_above(self) -> edit JobLines {
  @jobs.last() else panic("a job's lines are refused unless they're below one")
}

fn Reader.add_not_on(edit self, number: Int, text: Str) {
  days = @note_days_off(number, text)
  @job_above().job.not_on.push(days)
}

fn JobLines.add_follow_up(edit self, text: Str) {
  (name, duration, gap) = fields.split_visit(text, "then NAME, DURATION, N days later")
  follow_up = FollowUp {
    name: fields.name(name),
    minutes: fields.duration(duration),
    gap: fields.gap(gap),
  }

  if follow_up.gap is :hours(_) and @done is [first] and first.began.time is none {
    fail BadFile {
      line: first.number,
      message: `this visit's follow-up has a gap in hours, so write "done DATE, HH:MM"`,
    }
  }

  @job.follow_up = follow_up
}

fn JobLines.add_done(edit self, number: Int, text: Str) {
  began = fields.done(text)
  if @done is [first] and began.day < first.began.day {
    fail BadLine {
      message: "this follow-up can't be done before its job's first visit, "
        + "which was on {dates.date(first.began.day)}",
    }
  }

  @done.push(DoneLine { number, began })
}

fn JobLines.is_finished(self) -> Bool {
  @done.size == if @job.follow_up is none { 1 } else { 2 }
}

fn JobLines.to_job(self) -> Job {
  var job = @job
  if edit job.follow_up is some(follow_up) { follow_up.first_done = @done.first()?.began }
  job
}

fn Reader.vet(self) -> Vet {
  (weekdays, hours) = @work else fail missing_line("work mon tue wed thu fri, 08:00 to 18:00")
  max_nights = @max_nights else fail missing_line("nights 3")
  Vet { weekdays, hours, max_nights, away: @away, start: @start }
}

fn missing_line(example: Str) -> BadFile {
  BadFile { line: none, message: "the file needs a line such as \"{example}\"" }
}

fn Reader.timetable(self) -> Timetable {
  Timetable.new(@seasons, @canceled) catch e { fail BadFile { line: none, message: "{e}" } }
}

// Fails at the first line whose dates don't go with the seasons or the start.
fn Reader.refuse_wrong_dates(self, seasons: Period) {
  mistakes = [@stray_days_off(seasons), @done_too_late()].filter_map(mistake => mistake)
  first = mistakes.min_by(mistake => mistake.line else panic("each is in a line")) else return
  fail first
}

fn Reader.stray_days_off(self, seasons: Period) -> BadFile? {
  Period { first, last } = seasons
  stray = try @days_off.first_where(line => line.days.last < first or last < line.days.first)
  message = "this line has no day inside the timetable's seasons, "
    + "which run from {dates.date(first)} to {dates.date(last)}"

  BadFile { line: stray.number, message }
}

fn Reader.done_too_late(self) -> BadFile? {
  for DoneLine { number: line, began } in @jobs.flat_map(lines => lines.done) {
    start = @start
      else return BadFile { line, message: "a file with a done line needs a start line too" }
    if began.day >= start {
      message = "a done visit has to be before the start, which is {dates.date(start)}"
      return BadFile { line, message }
    }
  }

  none
}
