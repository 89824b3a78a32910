import ./samples { autumn_lines, autumn_timetable }

// Returns what's wrong with a file that has these lines after the seven of the timetable.
fn mistake_in(lines: Str) -> Text {
  _ = read_timetable("{autumn_lines}\n{lines}") catch e { return "{e}" }
  "nothing"
}

test "a timetable is read" {
  expect read_timetable(autumn_lines).seasons == autumn_timetable().seasons
  expect read_timetable(autumn_lines).canceled == autumn_timetable().canceled
}

test "comments, blank lines, tabs, capitals and a Windows editor's habits make no difference" {
  untidy = autumn_lines.replace("\n", " \r\n\r\n  # A note\r\n").replace("out tue", "out\tTue")
  expect read_timetable("\u{feff}{untidy}").seasons == autumn_timetable().seasons
}

test "a mistake in a timetable is reported with its line" {
  (line, message) = each(
    ("season spring", `expected "season NAME, DATE to DATE"`),
    ("season , 2027-11-08", "the name is missing"),
    ("season a\x1bb, 2027-11-08", "the name has a tab or another control character in it"),
    ("no-ferry 2027-02-29", `expected a date such as 2027-03-26, but found "2027-02-29"`),
    ("no-ferry 0000-12-31", `expected a date such as 2027-03-26, but found "0000-12-31"`),
    ("no-ferry 2027-03-02 to 2027-03-01", "2027-03-01 is before 2027-03-02"),
    ("no-ferry", `expected a date, or "DATE to DATE", but found ""`),
    ("out , 07:00 to 09:00", "the weekdays are missing"),
    ("out mon tues, 07:00 to 09:00", `expected a weekday such as mon, but found "tues"`),
    ("out mon, 07:00", `expected "HH:MM to HH:MM", but found "07:00"`),
    ("out mon, 07:00:30 to 09:00", `expected a time such as 07:15, but found "07:00:30"`),
    ("back mon, 23:00 to 24:00", `expected a time such as 07:15, but found "24:00"`),
    ("back mon, 23:00 to 01:00", "01:00 isn't after 23:00 on the same day"),
  )

  expect mistake_in(line) == "line 8: {message}"
}

test "a line with no keyword, or a sailing with no season, is refused" {
  expect mistake_in("ferry mon").ends_with(`but found "ferry"`)
  expect read_timetable("out mon, 07:00 to 09:00") fails BadFile { line: 1, .. }
}

test "a slip at a season's boundary is reported with its day" {
  expect mistake_in("season spring, 2027-11-07 to 2027-12-01")
    == "Sun 2027-11-07 is in both winter and spring"
  expect mistake_in("season spring, 2027-11-09 to 2027-12-01")
    == "Mon 2027-11-08 is in no season, between winter and spring"
  expect read_timetable("") fails BadFile { line: none, message: "there's no season" }
}
