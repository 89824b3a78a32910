// The timetables that the commands' tests add their own lines to.
import ../samples { autumn_lines }

// A whole file, for a vet who works from 08:00 to 18:00 on weekdays.
fn with_work(timetable: Str, lines: Str) -> Text {
  "{timetable}\nwork mon tue wed thu fri, 08:00 to 18:00\n{lines}"
}

// She may stay one night. These lines start at line 10.
pub fn in_two_seasons(lines: Str) -> Text { with_work(autumn_lines, "nights 1\n{lines}") }

// These lines start at line 5.
pub fn in_october(lines: Str) -> Text {
  timetable = """
    season autumn, 2027-10-01 to 2027-10-31
      out mon thu, 07:00 to 09:00
      back mon thu, 16:00 to 18:00
    """

  with_work(timetable, lines)
}

const usual_boats: List<Text> = ["out mon thu, 07:15 to 09:30", "back mon thu, 16:45 to 19:00"]

// With the usual boats, these lines start at line 5.
pub fn until_january(lines: Str, boats: [Text] = usual_boats) -> Text {
  with_work("season autumn, 2027-10-01 to 2028-01-31\n  {boats.join("\n  ")}", lines)
}

// Winter's lines come first, though summer is the earlier. That ends on October 24.
pub fn winter_above_summer(winter_starts: Str) -> Text {
  """
    season winter, {winter_starts} to 2027-10-31
      out tue fri, 09:00 to 11:15
      back tue fri, 14:30 to 16:45
    season summer, 2027-10-18 to 2027-10-24
      out mon sun, 07:15 to 09:30
      back mon sun, 16:45 to 19:00
    """
}
