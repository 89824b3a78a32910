// Reads the vet's file, in which each line begins with a keyword. README.md describes it.
import ./dates { Period }
import ./fields { BadLine }
import ./timetable { Direction, Season, Service, Timetable }

// `line` is none for a mistake in the file as a whole.
pub data BadFile { line: Int?, message: Text }

BadFile is Shown {
  fn text(self) -> Text {
    if @line is some(line) { "line {line}: {@message}" } else { @message }
  }
}

// What the lines so far have said.
type Reader { seasons: List<Season> = [], canceled: List<Period> = [] }

pub fn read_timetable(text: Str) -> Timetable { read_lines(text).timetable() }

fn read_lines(text: Str) -> Reader {
  var reader = Reader {}
  for index, line in text.trim_prefix("\u{feff}").lines() {
    keyword = line.words().first() else continue
    if keyword.starts_with("#") { continue }

    reader.add_line(keyword, line.trim().trim_prefix(keyword).trim()) catch e {
      fail BadFile { line: index + 1, message: e.message }
    }
  }

  reader
}

fn Reader.add_line(edit self, keyword: Str, rest: Str) {
  match keyword {
    "season" => @add_season(rest)
    "out" => @add_service(:out, rest)
    "back" => @add_service(:back, rest)
    "no-ferry" => @canceled.push(fields.period(rest))
    else => fail fields.expected("season, out, back or no-ferry", keyword)
  }
}

fn Reader.add_season(edit self, text: Str) {
  (name, period) = fields.split_last(text, "season NAME, DATE to DATE")
  @seasons.push(Season { name: fields.name(name), period: fields.period(period), services: [] })
}

fn Reader.add_service(edit self, direction: Direction, text: Str) {
  edit season = @seasons.last() else fail BadLine { message: "a sailing has to be below a season" }
  (weekdays, hours) = fields.split_last(text, "{direction.name} WEEKDAYS, HH:MM to HH:MM")
  season.services.push(Service {
    direction,
    weekdays: fields.weekdays(weekdays),
    hours: fields.hours(hours),
  })
}

fn Reader.timetable(self) -> Timetable {
  Timetable.new(@seasons, @canceled) catch e { fail BadFile { line: none, message: "{e}" } }
}
