import random { Rng }
import ./request { DayGap, HourGap }
import ./samples { autumn_lines, autumn_timetable, day, hours, period }

// Days from the timetable's first, which has 28.
type NearbyDay = Int where -3 <= it <= 30

// Returns what's wrong with a file that has these lines after the seven of the timetable.
fn mistake_in(lines: Str) -> Text {
  _ = read_request("{autumn_lines}\n{lines}") catch e { return "{e}" }
  "nothing"
}

// The file has these lines first, and then a start on October 19 and the timetable.
fn expect_both_refuse(lines: Str, number: Int, words: Str) {
  file = "{lines}\nstart 2027-10-19\n{autumn_lines}"
  expect read_timetable(file) fails BadFile { line, message }
    and line == number
    and message.contains(words)
  expect read_request(file) fails BadFile { line, message }
    and line == number
    and message.contains(words)
}

// Returns none if they're refused.
fn seasons_and_jobs(lines: Str) -> (List<Season>, List<Job>)? {
  reader = read_lines(lines) catch _ { return none }
  (reader.seasons, reader.jobs.map(each => each.to_job()))
}

// The timetable

test "a timetable is read" {
  expect read_timetable(autumn_lines).seasons == autumn_timetable().seasons
  expect read_timetable(autumn_lines).canceled == autumn_timetable().canceled
}

test "a mistake in a timetable is reported with its line" {
  (line, message) = each(
    ("season spring", `expected "season NAME, DATE to DATE"`),
    ("season , 2027-11-08", "the name is missing"),
    ("season a\x1bb, 2027-11-08", "the name has a tab or another control character in it"),
    ("no-ferry 2027-02-29", `expected a date such as 2027-03-26, but found "2027-02-29"`),
    ("no-ferry 0000-12-31", `expected a date such as 2027-03-26, but found "0000-12-31"`),
    ("no-ferry 2027-03-02 to 2027-03-01", "2027-03-01 is before 2027-03-02"),
    ("no-ferry", `expected a date, or "DATE to DATE", but found ""`),
    ("out , 07:00 to 09:00", "the weekdays are missing"),
    ("out mon tues, 07:00 to 09:00", `expected a weekday such as mon, but found "tues"`),
    ("out mon, 07:00", `expected "HH:MM to HH:MM", but found "07:00"`),
    ("out mon, 07:00:30 to 09:00", `expected a time such as 07:15, but found "07:00:30"`),
    ("back mon, 23:00 to 24:00", `expected a time such as 07:15, but found "24:00"`),
    ("back mon, 23:00 to 01:00", "01:00 isn't after 23:00 on the same day"),
  )

  expect mistake_in(line) == "line 8: {message}"
}

test "a line with no keyword, or a sailing with no season, is refused" {
  expect mistake_in("ferry mon").ends_with(`but found "ferry"`)
  expect read_timetable("out mon, 07:00 to 09:00") fails BadFile { line: 1, .. }
}

test "a slip at a season's boundary is reported with its day" {
  expect mistake_in("season spring, 2027-11-07 to 2027-12-01")
    == "Sun 2027-11-07 is in both winter and spring"
  expect mistake_in("season spring, 2027-11-09 to 2027-12-01")
    == "Mon 2027-11-08 is in no season, between winter and spring"
  expect read_timetable("") fails BadFile { line: none, message: "there's no season" }
}

// The vet's terms and days off

test "the vet's terms and her jobs are read" {
  lines = """
    work mon sat, 08:00 to 18:00
    nights 2
    away 2027-10-20 to 2027-10-22
    job Hill Farm, lower herd, 2h30m, 2027-10-11 to 2027-10-31
      # A comment doesn't part a job from its follow-up.
      then reading, 45m, 3 to 4 days later
    job Croft #2, 1.5h, 2027-10-18
    """

  asked = read_request("{autumn_lines}\n{lines}")
  away = period("2027-10-20", "2027-10-22")
  expect asked.vet
    == Vet { weekdays: [:mon, :sat], hours: hours(8, 18), max_nights: 2, away: [away] }
  expect asked.jobs == [
    Job {
      name: "Hill Farm, lower herd",
      minutes: 150,
      window: period("2027-10-11", "2027-10-31"),
      follow_up: FollowUp {
        name: "reading",
        minutes: 45,
        gap: :days(DayGap { least: 3, most: 4 }),
      },
    },
    Job { name: "Croft #2", minutes: 90, window: period("2027-10-18", "2027-10-18") },
  ]
}

test "the working hours and the nights are each given exactly once" {
  work = "work mon, 08:00 to 18:00"
  expect mistake_in("{work}\nnights 0") == "nothing"
  expect mistake_in(work) == `the file needs a line such as "nights 3"`
  expect mistake_in("nights 0").starts_with(`the file needs a line such as "work`)
  expect mistake_in("{work}\n{work}") == "line 9: there's already a work line"
  expect mistake_in("nights 0\nnights 1") == "line 9: there's already a nights line"
}

test "a start may be given once, on any line" {
  var lines = "{autumn_lines}\nwork mon, 08:00 to 18:00\nnights 0".lines().map(line => "{line}")
  lines.insert(each(0..=lines.size), "start 2027-10-19")
  expect read_request(lines.join("\n")).vet.start == day("2027-10-19")
  expect mistake_in("start 2027-10-19\nstart 2027-10-19") == "line 9: there's already a start line"
  expect mistake_in("start 2027-10-19 to 2027-10-20").starts_with("line 8: expected a date")
}

test "a line of days off is refused just if it has no day in the timetable, wherever it stands" (
  one: NearbyDay,
  other: NearbyDay,
) {
  keyword = each("no-ferry", "away")
  days = List.filled_by((one - other).abs() + 1, n => day("2027-10-11") + min(one, other) + n)
  var lines = "{autumn_lines}\nwork mon, 08:00 to 18:00\nnights 0".lines().map(line => "{line}")
  at = each(0..=lines.size)
  lines.insert(at, "{keyword} {dates.date(days[0])} to {dates.date(days[days.size - 1])}")
  file = lines.join("\n")
  if days.any(it => autumn_timetable().seasons.any(season => season.period.has(it))) {
    expect read_timetable(file) succeeds
    expect read_request(file) succeeds
  } else {
    expect read_timetable(file) fails BadFile { line: some(line), .. } and line == at + 1
    expect read_request(file) fails BadFile { line: some(line), .. } and line == at + 1
  }
}

test "the first line of days off that misses the timetable is the one that's reported" {
  lines = "away 2027-01-01 to 2027-10-11\nno-ferry 2027-11-07 to 2028-01-01\naway 2027-11-08"
  expect mistake_in("{lines}\nno-ferry 2027-10-10").starts_with("line 10: ")
}

// Jobs and follow-ups

expect fields.gap("1 day later") == :days(DayGap { least: 1, most: 1 })
expect fields.gap("24 hours later") == :hours(HourGap { least: 24, most: 24 })
expect fields.gap("68 to 76 hours later") == :hours(HourGap { least: 68, most: 76 })

test "a mistake in a job is reported with its line" {
  (line, message) = each(
    ("job B, 2027-10-11", `expected "job NAME, DURATION, DATE to DATE"`),
    ("job A, 2h, 2027-10-12", "there's already a job named A"),
    ("job B, 0m, 2027-10-11", `expected a duration such as 45m or 2h30m, but found "0m"`),
    ("job B, 90s, 2027-10-11", `expected a duration such as 45m or 2h30m, but found "90s"`),
    ("job B, 90, 2027-10-11", `expected a duration such as 45m or 2h30m, but found "90"`),
    (
      "then b, 1h, 2 weeks later",
      `expected a gap such as "3 days later" or "68 to 76 hours later", but found "2 weeks later"`,
    ),
    ("then b, 1h, 0 days later", "a follow-up has to be at least 1 day later"),
    ("then b, 1h, 4 to 3 days later", "3 is less than 4"),
    ("then b, 1h, 9999999 days later", `expected a whole number such as 3, but found "9999999"`),
    ("then b, 1h, 23 to 76 hours later", "a follow-up has to be at least 24 hours later"),
    (
      "then b, 1h, 72hours later",
      `expected a gap such as "3 days later" or "68 to 76 hours later", but found "72hours later"`,
    ),
    ("then b, 1h, 76 to 68 hours later", "68 is less than 76"),
    ("then b, 1h, 71.5 hours later", `expected a whole number such as 72, but found "71.5"`),
    ("then b, 1h, 68 to 3d hours later", `expected a whole number such as 72, but found "3d"`),
    ("nights -1", `expected a whole number such as 3, but found "-1"`),
  )

  expect mistake_in("job A, 1h, 2027-10-11\n{line}") == "line 9: {message}"
}

test "a follow-up is refused unless it's directly below a job" {
  between = each("then a, 1h, 2 days later", "away 2027-10-11")
  expect mistake_in("job A, 1h, 2027-10-11\n{between}\nthen b, 1h, 3 days later")
    == "line 10: a follow-up has to be directly below its job, which can have just one"
}

// Names

test "a job's name is the same however its letters were typed" {
  name = each("Baile Mo\u{300}r", "Baile M\u{f2}r\u{a0}", "baile m\u{f2}r")
  expect mistake_in("job Baile M\u{f2}r, 1h, 2027-10-11\njob {name}, 1h, 2027-10-11")
    == "line 9: there's already a job named {name}"
}

test "a season's first day isn't read as a part of its name" {
  expect mistake_in("season spring, 2027-11-08, 2027-12-01")
    == `line 8: the name has "2027-11-08" in it, so write the season's days as one DATE to DATE`

  name = each("summer,2027-03-26", "a, b , 2027-03-26 ", "summer,\u{a0}2027-03-26", ", 2027-03-26")
  expect read_timetable("season {name}, 2027-10-24 to 2027-10-25") fails BadFile { line: 1, .. }
}

test "a season's name may begin with a date, or have one among other words" {
  name = each("2027-03-26", "summer, 2027", "summer, from 2027-03-26", "2027-03-26, b")
  expect read_timetable("season {name}, 2027-10-24").seasons[0].name == name
}

type NamePart = words | duration | days

fn NamePart.examples(self) -> List<Str> {
  match self {
    :words => ["top field", "12", "3 days later", "2h from the pier", "due 2027-10-11", "then b"]
    :duration => ["1h", "45m", "2h 30m", "1.5 hours", "2\u{a0}hours"]
    :days => [
      "2027-01-01",
      "2027-01-01 to 2027-03-25",
      "2027-10-25 to 2027-03-25",
      "2027-01-01\u{a0}to  2027-03-25",
    ]
  }
}

test "a line that has two of its values is refused, and any other keeps its whole name" (
  first: NamePart,
  others: List<NamePart>,
  seed: u64,
) {
  var rng = random.new(seed)
  parts = [first] + others.first_items(4)
  texts = parts.map(part => rng.choice(part.examples()) else panic("each has examples"))
  name = texts.join(each(", ", ",", " ,\u{a0}"))
  (lines, value) = each(
    ("season {name}, 2027-10-11 to 2027-10-24", NamePart.days),
    ("job {name}, 3h, 2027-10-11", NamePart.duration),
    ("job A, 1h, 2027-10-11\nthen {name}, 3h, 3 days later", NamePart.duration),
  )

  if parts[1..].has(value) {
    expect read_lines(lines) fails BadFile { line, .. } and line == lines.lines().size
  } else {
    reader = read_lines(lines)
    job = reader.jobs.first()?.job
    expect (reader.seasons.first()?.name else job?.follow_up?.name else job?.name) == name
  }
}

// Durations

test "a duration with a comma in it isn't read as a name and a shorter or longer one" {
  (duration, message) = each(
    ("2h, 30m", `the name has the duration "2h" in it, so write one duration, such as 2h30m`),
    ("1,5h", `the comma before "5h" is between digits, so write 1.5h for 1,5h, or add a space`),
  )

  expect mistake_in("job Ardmore, {duration}, 2027-10-18") == "line 8: {message}"
  expect mistake_in("job A, 1h, 2027-10-18\nthen reading, {duration}, 3 days later")
    == "line 9: {message}"
}

type WholeHours = Int where 1 <= it <= 12
type Tenths = Int where 1 <= it <= 9

test "however a duration is written, a visit gets its own name and length, or is refused" (
  whole: WholeHours,
  tenths: Tenths,
) {
  name = each("Ardmore", "Ardmore, top field", "Croft 2", "Croft, 12", "Croft, 0", "2h", "2h, B")
  (duration, is_plain) = each(
    ("{whole}h{6 * tenths}m", true),
    ("{whole}h {6 * tenths}m", true),
    ("{whole}.{tenths}h", true),
    ("{whole}h, {6 * tenths}m", false),
    ("{whole}h,{6 * tenths}m", false),
    ("\u{a0}{whole}h , {6 * tenths}m", false),
    ("{whole} hours, {6 * tenths} minutes", false),
    ("{whole},{tenths}h", false),
    ("{whole},{tenths}0 hours", false),
  )

  meant = if is_plain { some((name, 60 * whole + 6 * tenths)) } else { none }
  job = seasons_and_jobs("job {name}, {duration},2027-10-18").map(read => read.1[0])
  expect job.map(it => (it.name[..], Int(it.minutes))) == meant

  pair = seasons_and_jobs("job A,1h,2027-10-18\nthen {name}, {duration},3 days later")
  follow_up = pair?.1[0].follow_up
  expect follow_up.map(it => (it.name[..], Int(it.minutes))) == meant
}

// Returns the minutes of the last visit in these lines, or none if they're refused.
fn last_minutes(lines: Str) -> Int? {
  job = (try seasons_and_jobs(lines)).1[0]
  job.follow_up?.minutes else job.minutes
}

test "hours that might be hours and minutes are neither booked nor lost in a name" {
  (front, unit) = each(("2", "h"), ("2", " hours"), ("02", "hr"), ("PT2", "H"), ("2", "h 0m"))
  (start, end) = each(("job A", "2027-10-18"), ("job A, 1h, 2027-10-18\nthen a", "3 days later"))
  for hundredths in 0..100 {
    duration = "{front}.{hundredths.zero_pad(2)}{unit}"
    meant = Map.of_pairs([(0, 120), (25, 135), (75, 165)]).get(hundredths)
    expect last_minutes("{start}, {duration}, {end}") == meant
    expect last_minutes("{start}, {duration}, top field, 1h, {end}") is none
    expect last_minutes("{start}, {duration} from the pier, 1h, {end}") == 60
  }
}

test "any other number with a point is a decimal" {
  (duration, minutes) =
    each(("2.3h", 138), ("2.300h", 138), ("0.10d", 144), ("1h 1.50m 30s", 62), ("2.5h 10m", 160))
  expect fields.duration(duration) == minutes
}

// Done lines

test "a job whose visits are all done is set aside, and a follow-up that isn't done is owed" {
  lines = """
    work mon, 08:00 to 18:00
    nights 0
    job A, 1h, 2027-10-11
      done 2020-02-29, 23:59
    job B, 1h, 2027-10-11
      # It rained.
      done 2027-10-18,14:00
      then b, 1h, 72 hours later
    job C, 1h, 2027-10-11
      done 2027-10-12
      then c, 1h, 3 days later
      done 2027-10-18
    job D, 1h, 2027-10-11
      then d, 1h, 3 days later
    start 2027-10-19
    """

  asked = read_request("{autumn_lines}\n{lines}")
  expect asked.finished.map(job => job.name) == ["A", "C"]
  expect asked.jobs.map(job => job.name) == ["B", "D"]
  expect asked.jobs[0].first_done() == Done { day: day("2027-10-18"), time: 14 * 60 }
  expect not asked.jobs[1].is_owed()
}

test "a pair that's done is a fact whatever its gap, unless its days are out of order" (
  first: NearbyDay,
) {
  days_later = each(-8..=8)
  lines = """
    work mon, 08:00 to 18:00
    nights 0
    start 2028-01-01
    job A, 1h, 2027-10-11
      done 2027-12-31
    job B, 1h, 2027-10-11
      done {dates.date(day("2027-10-11") + first)}, 14:00
      then b, 1h, {each("3 days", "68 to 76 hours")} later
      done {dates.date(day("2027-10-11") + first + days_later)}{each("", ", 09:00", ", 23:59")}
    """

  file = "{lines}\n{autumn_lines}"
  if days_later >= 0 {
    expect read_request(file).finished.size == 2
  } else {
    expect read_request(file) fails BadFile { line: 9, .. }
  }
}

test "a done line needs a start" {
  expect mistake_in("job A, 1h, 2027-10-11\ndone 2027-10-11")
    == "line 9: a file with a done line needs a start line too"
}

test "both commands refuse a wrong done line, by its number" {
  job = "job A, 1h, 2027-10-11"
  reading = "then a, 1h, 72 hours later"
  done = "done 2027-10-18, 14:00"
  (lines, number, words) = each(
    ("{done}", 1, "directly below"),
    ("{job}\nnights 1\n{done}", 3, "directly below"),
    ("{job}\n{done}\n{done}", 3, "already"),
    ("{job}\n{done}\n{reading}\n{done}\n{done}", 5, "already"),
    ("{job}\n# job B, 1h, 2027-10-11\n{done}", 3, "a job that's commented out"),
    ("{job}\n# {reading}\n{done}", 3, "a follow-up that's commented out"),
    ("{job}\ndone 2027-10-18\n\n{reading}", 2, "HH:MM"),
    ("{job}\ndone 2027-10-15\n{reading}\n{done}", 2, "HH:MM"),
    ("{job}\n{reading}\n{done}", 3, "first visit isn't"),
    ("{job}\ndone 2027-10-19\naway 2020-01-01", 2, "before the start"),
    ("away 2020-01-01\n{job}\ndone 2027-10-19", 1, "no day inside"),
    ("{job}\n{done}\n{reading}\ndone 2027-10-21", 4, "before the start"),
    ("{job}\n{done}\n{reading}\n{done}\n{reading}", 5, "just one"),
    ("{job}\ndone", 2, "expected a date"),
    ("{job}\ndone 2027-10-18 14:00", 2, "expected a date"),
    ("{job}\ndone 2027-10-18,", 2, "expected a time"),
  )

  expect_both_refuse(lines, number, words)
}

// Not-on lines

test "a job's not-on lines are read, below whichever of its lines is the last" {
  pair = "then a, 1h, 3 days later"
  above = each("", pair, "# {pair}", "done 2027-10-11\n{pair}")
  lines = """
    work mon, 08:00 to 18:00
    nights 0
    start 2027-10-12
    job A, 1h, 2027-10-11
    {above}
      not-on 2027-10-20 to 2028-01-01

      # The sales
      not-on 2027-10-21
    job B, 1h, 2027-10-18
      then b, 1h, 3 days later
    job C, 1h, 2027-10-11
      done 2027-10-11
      not-on 2027-10-11
    """

  asked = read_request("{autumn_lines}\n{lines}")
  expect asked.jobs.map(job => job.not_on)
    == [[period("2027-10-20", "2028-01-01"), period("2027-10-21", "2027-10-21")], []]
  expect asked.finished.map(job => job.name) == ["C"] and asked.vet.away == []
}

test "both commands refuse a wrong not-on line, by its number" {
  job = "job A, 1h, 2027-10-11"
  reading = "then a, 1h, 3 days later"
  done = "done 2027-10-18"
  not_on = "not-on 2027-10-21"
  (lines, number, words) = each(
    ("{not_on}\n{job}", 1, "directly below"),
    ("{job}\nnights 1\n{not_on}", 3, "directly below"),
    ("{job}\n{not_on}\naway 2027-10-21\n{not_on}", 4, "directly below"),
    ("{job}\n{not_on}\n{not_on}\n{reading}", 2, "above line 4"),
    ("{job}\n{not_on}\n{done}", 2, "above line 3"),
    ("{job}\n{done}\n{not_on}\n{reading}", 3, "above line 4"),
    ("{job}\n{done}\n{reading}\n{not_on}\n{done}", 4, "above line 5"),
    ("{job}\n# job B, 1h, 2027-10-11\n{not_on}", 3, "a job that's commented out"),
    ("{job}\n{not_on}\n# job B, 1h, 2027-10-11\n# {reading}\n{not_on}", 5, "commented out"),
    ("{job}\nnot-on 2027-01-01 to 2027-10-10", 2, "no day inside"),
    ("{job}\n{done}\n{not_on}\nnot-on 2027-11-08", 4, "no day inside"),
    ("{job}\nnot-on", 2, "expected a date"),
    ("{job}\nnot-on 2027-10-21 to 2027-10-20", 2, "is before"),
  )

  expect_both_refuse(lines, number, words)
}

test "a not-on line isn't blamed for a line below it that would be wrong anyway" {
  pair = "job A, 1h, 2027-10-11\nthen a, 1h, 3 days later\nnot-on 2027-10-21"
  below =
    each("then b, 1h, 3 days later", "done 2027-10-11", "# job B, 1h, 2027-10-11\ndone 2027-10-11")
  expect mistake_in("{pair}\n{below}").starts_with("line {10 + below.lines().size}: ")
}

// Comments

test "a note that only begins with the word job or season is just a comment" {
  lines = """
    # season ends early this year
    out fri, 07:00 to 09:00
    job A, 1h, 2027-10-11
    # job needs the crush
    then a, 1h, 3 days later
    """

  expect mistake_in("work mon, 08:00 to 18:00\nnights 0\n{lines}") == "nothing"
}

test "a follow-up isn't given to the job above one that's commented out" {
  expect mistake_in("job A, 1h, 2027-10-11\n# job B, 2h, 2027-10-18\nthen b, 1h, 3 days later")
    == "line 10: this follow-up is below a job that's commented out"
}

test "a sailing isn't given to the season above one that's commented out" {
  file = autumn_lines.replace("season winter", "# season winter")
  expect read_timetable(file) fails BadFile {
    line: 5,
    message: "this sailing is below a season that's commented out",
  }
}

// Each is a job or a season, and the lines that belong to it.
const blocks = """
  season a, 2027-10-01 to 2027-10-10
    out mon, 07:00 to 09:00

  season b, 2027-10-11 to 2027-10-20
    out tue, 08:00 to 10:00
    back tue, 16:00 to 18:00

  season c, 2027-10-21 to 2027-10-31
    back wed, 13:00 to 15:00

  job A, 1h, 2027-10-04

  job Hill Farm, lower herd, 2h, 2027-10-12
    then reading, 1h, 3 days later

  job C, 3h, 2027-10-19
    then booster, 30m, 21 to 28 days later
  """

test "whichever lines are commented out, each of the rest stays with its own job or season" (
  choices: [Bool; 12],
) {
  mark = each("#", "# ", "  ##\t")
  var file = "", at = 0, has_orphan = false
  var seasons = List<Season>(), jobs = List<Job>()
  for block in blocks.split_text("\n\n") {
    is_heading_kept = choices[at]
    var kept = ""
    for line in block.lines() {
      file.add(if choices[at] { "{line}\n" } else { "{mark}{line}\n" })
      if choices[at] { kept.add("{line}\n") }
      at += 1
    }

    if is_heading_kept {
      alone = read_lines(kept)
      seasons.append(alone.seasons)
      jobs.append(alone.jobs.map(each => each.to_job()))
    } else if not kept.is_empty() {
      has_orphan = true
    }
  }

  expect seasons_and_jobs(file) == if has_orphan { none } else { some((seasons, jobs)) }
}

// Tabs, each of Unicode's spaces that has a width, and two that have none.
const spaces = " \t\u{a0}\u{1680}\u{2000}\u{2001}\u{2002}\u{2003}\u{2004}\u{2005}\u{2006}\u{2007}"
  + "\u{2008}\u{2009}\u{200a}\u{202f}\u{205f}\u{3000}\u{200b}\u{feff}"

fn any_spaces(edit rng: Rng, least: Size) -> Text {
  rng.sample(spaces.char_list(), rng.between(least, 2)).map(space => "{space}").join("")
}

// It may get a note in front, other capitals and other spaces.
fn commented_out(edit rng: Rng, line: Str) -> Text {
  notes = ["", "#", "finished: ", "sold, 2027 ", "M\u{f2}r\u{2014}", "(", "jobs seasons thence "]
  var comment = "#{any_spaces(edit rng, 0)}"
  for char in "{notes[rng.below(notes.size)]}{line}".chars {
    if char == ' ' {
      comment.add(any_spaces(edit rng, if comment.ends_with(",") { 0 } else { 1 }))
    } else {
      comment.push_char(if rng.chance(0.2) { unicode.upper_char(char) } else { char })
    }
  }

  comment
}

test "however a line is commented out, what belongs to it is refused and never handed on" (
  seed: u64,
) {
  seasons = ["season a, 2027-10-01 to 2027-10-10", "season b, 2027-10-11 to 2027-10-20"]
  jobs = ["job A, 1h, 2027-10-18", "job Hill Farm, lower herd, 2h, 2027-10-04"]
  (above, heading, below) = each(
    (seasons[0], seasons[1], "out tue, 08:00 to 10:00"),
    (seasons[0], seasons[1], "back tue, 16:00 to 18:00"),
    (jobs[0], jobs[1], "then b, 1h, 3 days later"),
    (jobs[0], jobs[1], "done 2027-10-04"),
    (jobs[0], jobs[1], "not-on 2027-10-04"),
    (jobs[0], "then a, 1h, 3 days later", "done 2027-10-04"),
  )

  var rng = random.new(seed)
  expect read_lines("{above}\n{below}") succeeds

  file = "{above}\n{commented_out(edit rng, heading)}\n\n# A note\n{below}"
  expect read_lines(file) fails BadFile { line: 5, message } and message.ends_with("commented out")
}

// Line breaks and spacing

test "comments, blank lines, tabs, capitals and a Windows editor's habits make no difference" {
  untidy = autumn_lines.replace("\n", " \r\n\r\n  # A note\r\n").replace("out tue", "out\tTue")
  expect read_timetable("\u{feff}{untidy}").seasons == autumn_timetable().seasons
}

test "a job isn't lost in a comment that ends with an odd line break" {
  expect mistake_in("# The jobs\u{2028}job A, 1h, 2027-10-11")
    == "line 8: this comment has an unusual line break in it, which may hide a line"
}

test "whichever of Unicode's line breaks ends a line, the file means the same or is refused" {
  lines = "# The ferry\n{blocks}\n# Gales\nno-ferry 2027-10-12\n# Leave\naway 2027-10-19".lines()
  at = each(1..lines.size)
  line_break = each("\n", "\r\n", "\r", "\x0b", "\x0c", "\u{85}", "\u{2028}", "\u{2029}")
  file = lines[..at].join("\n") + line_break + lines[at..].join("\n")
  reader = read_lines(file) catch _ {
    expect not line_break.ends_with("\n")
    return
  }

  // A CR before a blank line changes the numbers of the lines below it, but not what they mean.
  expected = read_lines(lines.join("\n"))
  expect Reader { ..reader, days_off: expected.days_off } == expected
}
