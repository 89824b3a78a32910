# Notes

## Open questions about the spec
None.

## Rules that must always hold
1. The first half of a paired job is never booked without its follow-up at the required gap. A gap in
   hours is kept by the printed times, from the start of one visit to the start of the other. An owed
   follow-up is booked alone, at the required gap from the visit that's done.
2. Every stay begins and ends with a real sailing: one that the season of its date runs on that
   weekday, and that isn't canceled.
3. A stay's work fits the time ashore: each visit gets its full duration, in working hours, after the
   ferry lands and before it leaves.
4. Each job is booked once or listed, and never both. An owed follow-up counts as a job, and a job whose
   visits are all done doesn't.
5. A job's first visit is only booked inside its due window.
6. The vet is never in two places at once, and is never kept on the island for more nights than she
   allows, or on a day when she's away.
7. A job is only listed if it can't be added to the plan, on any stays, while the booked visits keep
   their days. On a day that has half of a booked pair with a gap in hours, they keep their times too.
   The reason beside it is true. An owed follow-up is only listed if that's so with nothing booked but
   the other owed follow-ups.
8. No done visit is booked again, and no trip begins before `start`.
9. `Moved` names exactly the visits that moved.
10. Replanning an unchanged file with its own plan moves nothing, unless that books more owed follow-ups
    or more jobs.
11. No visit is booked on one of its job's `not-on` days. A done visit is a fact, whatever they say.
12. A line below what counts as a commented-out job or season never goes to another.
13. Every plan that the program prints can be kept with its own file.

## Other rules that a user would notice
### Planning
- Every job that isn't owed counts the same, and a pair counts as one job.
- A job's window is for its first visit. The follow-up may fall after it, but has to be inside the
  timetable's seasons.
- A visit isn't split across days, so one that's longer than a working day is listed.
- She has a night at home between two stays, so a job that would need her to go back and come out again
  on the same day is listed.
- She takes the boat that lands first on her first day, and the first boat back that her work allows. No
  time is allowed for boarding. To leave some, give an earlier time on the `back` line.
- Given the stays, the days and each day's order, every visit starts as early as the rules allow. A day's
  visits are in the order of the file, unless it has half of a pair with a gap in hours.
- At the end, each job in turn is moved earlier in its window if that adds no moves, crossings or nights.
- If several reasons fit a listed job, it gets the first of these: due before the plan starts, a visit
  that's too long, a window outside the timetable, no stay for its first visit, no stay for its follow-up,
  no day that its farm can take, and no room. The first five are judged without its `not-on` lines. A pair
  that can't keep its hours even alone has no stay for its follow-up, and nor has an owed follow-up whose
  gap is outside the timetable.

### The file
- Both commands refuse the same mistakes, except that `sailings` doesn't need the `work` and `nights` lines.
- Only the first mistake is reported. Dates are compared with the seasons and with `start` once every line
  has been read, so a line that can't be read is reported before them.
- A line ends with LF or CR LF. A comment with any other line break in it is refused.
- Times are by the local clock. A sailing lands on the day that it leaves, and working hours end by 23:59.
- A time with no ferry between two seasons is written as a season with no sailings, or as `no-ferry`.
- A `no-ferry`, `away` or `not-on` line is refused if it has no day inside the seasons, even if its job is
  done. But `start` may be outside the seasons, and a `not-on` needn't touch its job's window.
- Two jobs can't have the same name, even with other capitals or an accent that was typed another way.
  No name may have a control character.
- A `job` or `then` line is refused if the comma before its duration has a digit directly on each side.
- A job has at most one follow-up, which is at least one day or 24 hours later.
- A visit has at most one `done`, and a follow-up can only be done if its first visit is. The first visit
  of a pair in hours needs its time even if both are done.
- A misplaced `then`, `done` or `not-on` is refused. If a `not-on` is above its job's `then` or `done`, it's
  the `not-on` that's reported. It belongs to the job, so it may be below a `then` that's commented out.
- One comment can count as several of `season`, `job` and `then`. A word in it ends at anything but a
  letter, a digit or an accent, so `off-season` has the word `season`.

### The old plan
- A follow-up's name is `JOB: FOLLOW-UP`, so renaming either makes it a new visit. If several visits have
  one name, the old plan's brackets and then its durations tell them apart, or else they're matched in order.
- `Moved` spells a name as the file now does. The old plan's own `Not placed` and `Moved` change nothing.
- An old plan is refused if any of its totals doesn't go with the rest of it. Its indenting, its blank lines
  and how its lines end don't matter.
- A line that reads as half of a pair, such as `Glebe (sale on Thu 2027-10-21)` on an earlier day, is taken
  for one unless the file has a job with that whole name, done or not. So the plan is refused once such a
  job is renamed or deleted.
