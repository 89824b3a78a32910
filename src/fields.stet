// Reads the values that a line of the vet's file is made of.
import time
import unicode
import ./dates { Day, DayCount, Hours, Minute, Period, Weekday }
import ./request { DayGap, Done, Gap, HourGap, Minutes }

pub data BadLine { message: Text }

// `line` is none for a mistake in the file as a whole.
pub data BadFile { line: Int?, message: Text }

BadFile is Shown {
  fn text(self) -> Text {
    if @line is some(line) { "line {line}: {@message}" } else { @message }
  }
}

pub fn expected(what: Str, found: Str) -> BadLine {
  BadLine { message: "expected {what}, but found \"{found.trim()}\"" }
}

pub table Keyword | word: Str {
  season          | "season"
  out             | "out"
  back            | "back"
  no_ferry        | "no-ferry"
  work            | "work"
  nights          | "nights"
  away            | "away"
  start           | "start"
  job             | "job"
  then            | "then"
  done            | "done"
  not_on          | "not-on"
}

pub fn keyword(word: Str) -> Keyword {
  Keyword.all.first_where(each => each.word == word) else fail expected(
    "season, out, back, no-ferry, work, nights, away, start, job, then, done or not-on",
    word,
  )
}

// Splits off what follows the last comma, so that a name, which comes first, may have commas in it.
pub fn split_last(text: Str, form: Str) -> (Str, Str) {
  (before, some(after)) = text.cut_last(',') else fail BadLine { message: "expected \"{form}\"" }
  (before.trim(), after.trim())
}

// Splits "NAME, WHEN", unless some of the season's days might end up in the name.
pub fn split_season(text: Str) -> (Str, Str) {
  (title, when) = split_last(text, "season NAME, DATE to DATE")
  if later_parts(title).first_where(part => is_date_or_range(part)) is some(days) {
    fail BadLine {
      message: "the name has \"{days}\" in it, so write the season's days as one DATE to DATE",
    }
  }

  (title, when)
}

// Splits "NAME, DURATION, WHEN", unless the duration or a part of it might end up in the name.
pub fn split_visit(text: Str, form: Str) -> (Str, Str, Str) {
  (front, when) = split_last(text, form)
  (title, length) = split_last(front, form)
  if later_parts(title).first_where(part => is_duration(part)) is some(extra) {
    fail BadLine {
      message: "the name has the duration \"{extra}\" in it, so write one duration, such as 2h30m",
    }
  }

  if is_last_comma_between_digits(front) {
    fail BadLine {
      message: "the comma before \"{length}\" is between digits, so write 1.5h for 1,5h, or add a space",
    }
  }

  (title, length, when)
}

// Returns each comma-separated part of a name but the first, with plain spaces between its words.
fn later_parts(title: Str) -> List<Text> {
  title.split(',').list()[1..].map(part => unicode.words(part).join(" "))
}

fn is_date_or_range(text: Str) -> Bool {
  ends(text) is some((from, to)) and parse_day(from) is not none and parse_day(to) is not none
}

fn is_last_comma_between_digits(text: Str) -> Bool {
  comma = text.find_last(',') else return false
  [comma - 1, comma + 1].all(at => text.get(at) is some(byte) and byte.is_digit())
}

pub fn name(text: Str) -> Text {
  if text.is_empty() { fail BadLine { message: "the name is missing" } }
  if text.chars.any(char => char.is_unsafe_to_print()) {
    fail BadLine { message: "the name has a tab or another control character in it" }
  }

  text
}

// Reads "A to B" as its two ends, or "A" as both.
fn ends(text: Str) -> (Str, Str)? {
  match text.words().list() {
    [only] => (only, only)
    [first, "to", last] => (first, last)
    else => none
  }
}

pub fn period(text: Str) -> Period {
  (from, to) = ends(text) else fail expected("a date, or \"DATE to DATE\"", text)
  first = day(from)
  last = day(to)
  if last < first { fail BadLine { message: "{to} is before {from}" } }
  Period { first, last }
}

pub fn day(text: Str) -> Day {
  parse_day(text) else fail expected("a date such as 2027-03-26", text)
}

fn parse_day(text: Str) -> Day? { Day.of((try time.Date.parse(text)).day_number()) }

pub fn hours(text: Str) -> Hours {
  [first, "to", last] = text.words().list() else fail expected("\"HH:MM to HH:MM\"", text)
  from = minute(first)
  until = minute(last)
  if until <= from {
    fail BadLine { message: "{last} isn't after {first} on the same day" }
  }

  Hours { from, until }
}

fn minute(text: Str) -> Minute {
  if time.TimeOfDay.parse(text) is some(clock) and text.size == "HH:MM".size {
    return Int(clock.hour) * 60 + clock.minute
  }

  fail expected("a time such as 07:15", text)
}

// Reads "DATE" or "DATE, HH:MM".
pub fn done(text: Str) -> Done {
  (date, clock) = text.cut(',')
  Done {
    day: day(date.trim()),
    time: if clock is some(given) { minute(given.trim()) } else { none },
  }
}

pub fn weekdays(text: Str) -> List<Weekday> {
  if text.is_blank() { fail BadLine { message: "the weekdays are missing" } }
  text.words().map(word => {
    Weekday.from_name(word.lower_ascii()) else fail expected("a weekday such as mon", word)
  })
}

pub fn duration(text: Str) -> Minutes {
  if is_ambiguous_duration(text) {
    fail BadLine {
      message: "\"{text}\" might mean hours and minutes, so write a duration such as 2h30m or 2.5h",
    }
  }

  parse_duration(text) else fail expected("a duration such as 45m or 2h30m", text)
}

fn parse_duration(text: Str) -> Minutes? {
  micros = (try time.parse_duration(text)).micros()
  if micros % 1m.micros() == 0 { Minutes.of(micros / 1m.micros()) } else { none }
}

fn is_duration(text: Str) -> Bool {
  parse_duration(text) is not none or is_ambiguous_duration(text)
}

// 2.30h is likelier to mean 2h30m than 2h18m.
fn is_ambiguous_duration(text: Str) -> Bool {
  if time.parse_duration(text) is none { return false }

  text.split('.').list()[1..].any(after_point => {
    (digits, unit) = unicode.split_prefix_where(after_point, char => char.is_digit())
    is_hours = unit.trim_start().lower_ascii().starts_with("h")
    is_hours and digits.size == 2 and digits is not "00" | "25" | "75"
  })
}

pub fn day_count(text: Str) -> DayCount {
  parse_day_count(text) else fail expected("a whole number such as 3", text)
}

fn parse_day_count(text: Str) -> DayCount? { DayCount.of(try text.parse_digits(10)) }

pub fn gap(text: Str) -> Gap {
  match text.words().list() {
    [only, "hours", "later"] => :hours(hour_gap(only, only))
    [from, "to", to, "hours", "later"] => :hours(hour_gap(from, to))
    else => :days(day_gap(text))
  }
}

fn day_gap(text: Str) -> DayGap {
  (from, to) = day_gap_ends(text)
    else fail expected(`a gap such as "3 days later" or "68 to 76 hours later"`, text)
  least = day_count(from)
  most = day_count(to)
  if least == 0 {
    fail BadLine { message: "a follow-up has to be at least 1 day later" }
  }

  if most < least { fail BadLine { message: "{most} is less than {least}" } }
  DayGap { least, most }
}

fn day_gap_ends(text: Str) -> (Str, Str)? {
  ends(try (text.strip_suffix("days later") else text.strip_suffix("day later")))
}

fn hour_gap(from: Str, to: Str) -> HourGap {
  least = hour_count(from)
  most = hour_count(to)
  if least < 24 {
    fail BadLine { message: "a follow-up has to be at least 24 hours later" }
  }

  if most < least { fail BadLine { message: "{most} is less than {least}" } }
  HourGap { least, most }
}

fn hour_count(text: Str) -> Size {
  parse_hour_count(text) else fail expected("a whole number such as 72", text)
}

fn parse_hour_count(text: Str) -> Size? { Size.of(try text.parse_digits(10)) }
