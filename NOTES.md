# Notes

## Open questions about the spec
- **Should a season's name be refused if it ends in a date?** A name may have commas, so
  `season summer, 2027-03-26, 2027-10-24` is a season of one day. That leaves a hole, which is refused,
  unless it's the first season or the only one.

## Rules that must always hold
1. The first half of a paired job is never booked without its follow-up at the required gap. A gap in
   hours is kept by the printed times, from the start of one visit to the start of the other.
2. Every stay begins and ends with a real sailing: one that the season of its date runs on that
   weekday, and that isn't canceled.
3. A stay's work fits the time ashore: each visit gets its full duration, in working hours, after the
   ferry lands and before it leaves.
4. Each job is booked once or listed, and never both.
5. A job is only booked inside its due window.
6. The vet is never in two places at once, and is never kept on the island for more nights than she
   allows, or on a day when she's away.
7. A job is only listed if it can't be added to the plan, on any stays, while the booked visits keep
   their days. On a day that has half of a booked pair with a gap in hours, they keep their times too.
   The reason beside it is true.

## Other rules that a user would notice
- Every job counts the same, and a pair counts as one job. Booking one more is worth any number of
  crossings.
- She has a night at home between two stays, so a job that would need her to go back and come out again
  on the same day is listed.
- A job's window is for its first visit. The follow-up may fall after it, but has to be inside the
  timetable's seasons.
- A job has at most one follow-up, which is at least one day or 24 hours later.
- A visit isn't split across days, so one that's longer than a working day is listed.
- If several reasons fit a listed job, it gets the first of these: a visit that's too long, a window
  outside the timetable, no stay for its first visit, no stay for its follow-up, and no room. A pair that
  can't keep its hours even alone has no stay for its follow-up.
- On a day that has half of a pair with a gap in hours, the visits may come in any order, and she may wait
  before any of them. Given the stays, the days and each day's order, every visit starts as early as the
  rules allow. On other days, the visits are in the order of the file, with no break between them.
- No time is allowed for boarding. To leave some, give an earlier time on the `back` line.
- She takes the boat that lands first on her first day, and the first boat back that her work allows.
- At the end, each job in turn is moved earlier in its window if that adds no crossings or nights.
- A sailing lands on the day that it leaves, and working hours end by 23:59. Times are by the local
  clock, and the clock changes in spring and autumn are ignored.
- A time with no ferry between two seasons is written as a season with no sailings, or as `no-ferry`.
- Two jobs can't have the same name, even with other capitals or an accent that was typed another way.
  A name may have commas, but no control characters.
- A `job` or `then` line is refused if what follows the last comma in its name would do as a visit's
  duration, or if the comma before its duration has a digit directly on each side.
- If a `season` or a `job` line is commented out, the sailings or the follow-up below it are refused. A
  comment counts as such a line if it begins with that word and has a comma.
- A line ends with LF or CR LF. A comment with any other line break in it is refused.
- Both commands refuse a `no-ferry` or `away` line that has no day inside the timetable's seasons.
- Only the first mistake in a file is reported. Those days are compared with the seasons once every line
  has been read, so a line that can't be read is reported before them.
- `sailings` doesn't need the `work` and `nights` lines.
