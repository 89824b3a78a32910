// Reads the values that a line of the vet's file is made of.
import time
import ./dates { Day, Hours, Minute, Period, Weekday }

pub data BadLine { message: Text }

pub fn expected(what: Str, found: Str) -> BadLine {
  BadLine { message: "expected {what}, but found \"{found.trim()}\"" }
}

// Splits off what follows the last comma, so that a name, which comes first, may have commas in it.
pub fn split_last(text: Str, form: Str) -> (Str, Str) {
  (before, some(after)) = text.cut_last(',') else fail BadLine { message: "expected \"{form}\"" }
  (before.trim(), after.trim())
}

pub fn name(text: Str) -> Text {
  if text.is_empty() { fail BadLine { message: "the name is missing" } }
  if text.chars.any(char => char.is_unsafe_to_print()) {
    fail BadLine { message: "the name has a tab or another control character in it" }
  }

  text
}

// Reads "A to B" as its two ends, or "A" as both.
fn ends(text: Str) -> (Str, Str)? {
  match text.words().list() {
    [only] => (only, only)
    [first, "to", last] => (first, last)
    else => none
  }
}

pub fn period(text: Str) -> Period {
  (from, to) = ends(text) else fail expected("a date, or \"DATE to DATE\"", text)
  first = day(from)
  last = day(to)
  if last < first { fail BadLine { message: "{to} is before {from}" } }
  Period { first, last }
}

fn day(text: Str) -> Day {
  parse_day(text) else fail expected("a date such as 2027-03-26", text)
}

fn parse_day(text: Str) -> Day? { Day.of((try time.Date.parse(text)).day_number()) }

pub fn hours(text: Str) -> Hours {
  [first, "to", last] = text.words().list() else fail expected("\"HH:MM to HH:MM\"", text)
  from = minute(first)
  until = minute(last)
  if until <= from {
    fail BadLine { message: "{last} isn't after {first} on the same day" }
  }

  Hours { from, until }
}

fn minute(text: Str) -> Minute {
  if time.TimeOfDay.parse(text) is some(clock) and text.size == "HH:MM".size {
    return Int(clock.hour) * 60 + clock.minute
  }

  fail expected("a time such as 07:15", text)
}

pub fn weekdays(text: Str) -> List<Weekday> {
  if text.is_blank() { fail BadLine { message: "the weekdays are missing" } }
  text.words().map(word => {
    Weekday.from_name(word.lower_ascii()) else fail expected("a weekday such as mon", word)
  })
}
