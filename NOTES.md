# Notes

## Open questions about the spec
- **Is a gap counted in days or in hours?** The spec says "a few days later", so it's counted in
  calendar days. A test on Monday afternoon can be read on Thursday morning, which is under 72
  hours. If a test has a tolerance in hours, the vet has to check the printed times.
- **Which jobs give way when they don't all fit?** The spec gives no priorities, so every job counts
  the same, and a pair counts as one job. Booking one more job is worth any number of crossings.
- **How long may she stay?** With no limit, the fewest crossings would be one stay that lasts all
  year. So she has to give the most nights that a stay may have, and her working hours.

## Rules that must always hold
1. The first half of a paired job is never booked without its follow-up at the required gap.
2. Every stay begins and ends with a real sailing: one that the season of its date runs on that
   weekday, and that isn't canceled.
3. A stay's work fits the time ashore: each visit gets its full duration, in working hours, after the
   ferry lands and before it leaves.
4. Each job is booked once or listed, and never both.
5. A job is only booked inside its due window.
6. The vet is never in two places at once, and is never kept on the island for more nights than she
   allows, or on a day when she's away.
7. A job is only listed if it can't be added to the plan, on any stays, while the booked visits keep
   their days. The reason beside it is true.

## Other rules that a user would notice
- A job's window is for its first visit. The follow-up may fall after it, but has to be inside the
  timetable's seasons.
- A job has at most one follow-up, which is at least one day later.
- A visit isn't split across days, so one that's longer than a working day is listed.
- If several reasons fit a listed job, it gets the first of these: a visit that's too long, a window
  outside the timetable, no stay for its first visit, no stay for its follow-up, and no room.
- A day's visits are in the order of the file, with no break between them, and no time is allowed for
  boarding. To leave some, give an earlier time on the `back` line.
- She takes the boat that lands first on her first day, and the first boat back that her work allows.
- At the end, each job in turn is moved earlier in its window if that adds no crossings or nights.
- A sailing lands on the day that it leaves, and working hours end by 23:59. Times are by the local
  clock, and the clock changes in spring and autumn are ignored.
- A time with no ferry between two seasons is written as a season with no sailings, or as `no-ferry`.
- Two jobs can't have the same name, even with other capitals or an accent that was typed another way.
  A name may have commas, but no control characters.
- If a `season` or a `job` line is commented out, the sailings or the follow-up below it are refused. A
  comment counts as such a line if it begins with that word and has a comma.
- A line ends with LF or CR LF. A comment with any other line break in it is refused.
- Only the first mistake in a file is reported.
- `sailings` doesn't need the `work` and `nights` lines.
