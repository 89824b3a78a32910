// Reads the values that a line of the vet's file is made of.
import time
import ./dates { Day, DayCount, Hours, Minute, Period, Weekday }
import ./request { Gap, Minutes }

pub data BadLine { message: Text }

pub fn expected(what: Str, found: Str) -> BadLine {
  BadLine { message: "expected {what}, but found \"{found.trim()}\"" }
}

// Splits off what follows the last comma, so that a name, which comes first, may have commas in it.
pub fn split_last(text: Str, form: Str) -> (Str, Str) {
  (before, some(after)) = text.cut_last(',') else fail BadLine { message: "expected \"{form}\"" }
  (before.trim(), after.trim())
}

pub fn split_in_three(text: Str, form: Str) -> (Str, Str, Str) {
  (front, third) = split_last(text, form)
  (first, second) = split_last(front, form)
  (first, second, third)
}

pub fn name(text: Str) -> Text {
  if text.is_empty() { fail BadLine { message: "the name is missing" } }
  if text.chars.any(char => char.is_unsafe_to_print()) {
    fail BadLine { message: "the name has a tab or another control character in it" }
  }

  text
}

// Reads "A to B" as its two ends, or "A" as both.
fn ends(text: Str) -> (Str, Str)? {
  match text.words().list() {
    [only] => (only, only)
    [first, "to", last] => (first, last)
    else => none
  }
}

pub fn period(text: Str) -> Period {
  (from, to) = ends(text) else fail expected("a date, or \"DATE to DATE\"", text)
  first = day(from)
  last = day(to)
  if last < first { fail BadLine { message: "{to} is before {from}" } }
  Period { first, last }
}

fn day(text: Str) -> Day {
  parse_day(text) else fail expected("a date such as 2027-03-26", text)
}

fn parse_day(text: Str) -> Day? { Day.of((try time.Date.parse(text)).day_number()) }

pub fn hours(text: Str) -> Hours {
  [first, "to", last] = text.words().list() else fail expected("\"HH:MM to HH:MM\"", text)
  from = minute(first)
  until = minute(last)
  if until <= from {
    fail BadLine { message: "{last} isn't after {first} on the same day" }
  }

  Hours { from, until }
}

fn minute(text: Str) -> Minute {
  if time.TimeOfDay.parse(text) is some(clock) and text.size == "HH:MM".size {
    return Int(clock.hour) * 60 + clock.minute
  }

  fail expected("a time such as 07:15", text)
}

pub fn weekdays(text: Str) -> List<Weekday> {
  if text.is_blank() { fail BadLine { message: "the weekdays are missing" } }
  text.words().map(word => {
    Weekday.from_name(word.lower_ascii()) else fail expected("a weekday such as mon", word)
  })
}

pub fn duration(text: Str) -> Minutes {
  parse_duration(text) else fail expected("a duration such as 45m or 2h30m", text)
}

fn parse_duration(text: Str) -> Minutes? {
  micros = (try time.parse_duration(text)).micros()
  if micros % 1m.micros() == 0 { Minutes.of(micros / 1m.micros()) } else { none }
}

pub fn day_count(text: Str) -> DayCount {
  parse_day_count(text) else fail expected("a whole number such as 3", text)
}

fn parse_day_count(text: Str) -> DayCount? { DayCount.of(try text.parse_digits(10)) }

pub fn gap(text: Str) -> Gap {
  (from, to) = gap_ends(text) else fail expected(`"N days later" or "N to M days later"`, text)
  least = day_count(from)
  most = day_count(to)
  if least == 0 {
    fail BadLine { message: "a follow-up has to be at least 1 day later" }
  }

  if most < least { fail BadLine { message: "{most} is less than {least}" } }
  Gap { least, most }
}

fn gap_ends(text: Str) -> (Str, Str)? {
  ends(try (text.strip_suffix("days later") else text.strip_suffix("day later")))
}
