// The text that the commands print.
import ./dates
import ./timetable { Sailing }

pub fn sailings_text(sailings: [Sailing]) -> Text {
  sailings.map(sailing => "{sailing_line(sailing)}\n").join("")
}

fn sailing_line(sailing: Sailing) -> Text {
  "{dates.day_text(sailing.day)}  {sailing.hours}  Ferry {sailing.direction.name}"
}
