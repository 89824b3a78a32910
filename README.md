# Island Vet Crossing Planner

`vetcross` chooses a visiting vet's ferry days, so that herd tests and their follow-ups fall inside
their windows with few crossings. It prints her day trips and overnight stays, and then the jobs that
it couldn't place, each with a reason.

## Running it
Building needs Stet, Python 3.11 or later, and a C compiler. Keep the folder vetcross.foreign beside
the program, since it holds the Python that expands the sailings.

    stet build -o tmp/vetcross
    tmp/vetcross sailings examples/autumn.txt    # lists every sailing, to check the timetable
    tmp/vetcross plan examples/autumn.txt

The last of those prints:

```
Stay of 3 nights
  Wed 2027-10-20  07:15-09:30  Ferry out
  Wed 2027-10-20  09:30-13:30  Kilbride TB test (reading on Sat 2027-10-23)
  Wed 2027-10-20  13:30-15:00  Balnahard calf vaccine (booster on Fri 2027-11-12)
  Thu 2027-10-21  08:00-14:00  Ardmore scanning
  Sat 2027-10-23  08:00-10:30  Kilbride TB test: reading (follows Wed 2027-10-20)
  Sat 2027-10-23  16:45-19:00  Ferry back

Day trip
  Fri 2027-11-12  09:00-11:15  Ferry out
  Fri 2027-11-12  11:15-12:15  Balnahard calf vaccine: booster (follows Wed 2027-10-20)
  Fri 2027-11-12  12:15-14:15  North Croft dehorning
  Fri 2027-11-12  14:30-16:45  Ferry back

Not placed
  Hill Farm TB test: no possible stay fits its follow-up at the required gap

4 of 5 jobs booked, with 4 crossings and 3 nights on the island.
```

It exits with 0 if every job is booked, 1 if some aren't, 2 for a mistake in a file or the command
line, and 3 if the output was lost or Python gave wrong dates.

Its aims, in order, are the most owed follow-ups, the most jobs, and the fewest moved visits, crossings and
nights. The search is a heuristic, so a better plan may exist. A file always gets the same plan, and a
year's work takes a few seconds. If some job has no room, it looks for up to about as long again, so an
overbooked year can take about twenty. A timetable of many decades can take minutes or more if `nights` is
in the thousands too. So can a week with hundreds of visits of a few minutes each, if many have gaps in hours.

## Replanning
In the middle of the year, add a `start` line, and a `done` line for each visit that she has made, as
[examples/replan.txt](examples/replan.txt) does. To keep the dates that farmers were given, pass the plan
that was printed before. Save the new plan under another name, or the shell will empty the old one first.

    tmp/vetcross plan examples/autumn.txt > tmp/old.txt
    tmp/vetcross plan examples/replan.txt --keep tmp/old.txt

```
Day trip
  Tue 2027-11-16  09:00-11:15  Ferry out
  Tue 2027-11-16  11:15-12:15  Balnahard calf vaccine: booster (follows Wed 2027-10-20)
  Tue 2027-11-16  12:15-14:15  North Croft dehorning
  Tue 2027-11-16  14:30-16:45  Ferry back

Not placed
  Hill Farm TB test: no possible stay fits its follow-up at the required gap

Moved
  Balnahard calf vaccine: booster (was Fri 2027-11-12, now Tue 2027-11-16)
  North Croft dehorning (was Fri 2027-11-12, now Tue 2027-11-16)

2 of 3 jobs booked, with 2 crossings and 0 nights on the island.
```

- A job whose visits are all done is left out. If only a pair's first visit is done, its follow-up is
  **owed**. That counts as one job, and only other owed follow-ups can crowd it out.
- A job whose window ends before `start` is listed, and so is an owed follow-up whose gap runs out by then.
- The old plan is only a wish, and the file's rules always win. Booking one more job is worth any number of
  moves, so an overbooked year may have many.
- Visits are matched by name. One has **moved** if it now has another day, or none, unless it's done or no
  longer in the file. A new time on the same day isn't a move. Moves don't affect the exit code.
- An old plan that's unreadable, empty, cut short or not a plan is refused. So is one whose count of booked jobs
  doesn't match its visits, or that has lost either half of a pair. A follow-up may stand alone only if it
  follows a day before the plan's first trip.

A replan takes about as long as a plan. If some job has no room it usually takes two or three times that, and
more with many short visits.

## The file
[examples/autumn.txt](examples/autumn.txt) is a whole one. A line that begins with `#` is a comment,
and indenting is optional. A range of dates includes both ends, and can be a single date.

| Line | Meaning |
|-|-|
| `season summer, 2027-03-26 to 2027-10-24` | Seasons have to meet, with no overlap and no day between them. |
| `out mon wed, 07:15 to 09:30` | A weekly sailing to the island in the season above, with when it leaves and lands. |
| `back mon wed, 16:45 to 19:00` | The same, to the mainland. A season can have any number of each. |
| `no-ferry 2027-12-24 to 2028-01-02` | Nothing sails on these days, though a stay can span them. |
| `work mon tue wed, 08:00 to 18:00` | When she can work on the island. It's needed once. |
| `nights 3` | The most nights in one stay, or 0 for only day trips. It's needed once. |
| `away 2027-10-04 to 2027-10-10` | No trip may touch these days. |
| `start 2027-10-19` | No trip begins before this day, and she starts from home. It may appear once, anywhere. |
| `job Kilbride TB test, 2h30m, 2027-10-01 to 2027-10-22` | A name, a duration that includes any driving, and the window when it's due. |
| `then reading, 1h, 3 days later` | A follow-up to the job directly above. The gap can be a range, as in `21 to 28 days later`. |
| `then reading, 1h, 68 to 76 hours later` | The same, with a gap of 24 or more whole hours. It can be exact, as in `72 hours later`. |
| `done 2027-10-18, 14:00` | When the visit of the `job` or `then` directly above began. The file needs a `start` on a later day. The time is optional, except for the first visit of a pair in hours. |
| `not-on 2027-10-21` | None of this job's visits may be on this day, or range of days. A job can have any number, directly after the last of its `job`, `then` and `done` lines. |

Use `not-on` when one farm can't have her, since she can still see the others on those days. If it leaves no
way to book a job that could otherwise be booked alone, the job is listed with "its farm can't take it on any
day that would do". If either half of a pair has no day, neither is booked. A done visit isn't affected.

A gap in hours runs from the start of the first visit to the start of the follow-up, by the printed times,
and includes both ends. To keep it, the visits on those two days may change places, she may wait before
any of them, and she may need a later boat, a night or another trip.

**Clock changes are ignored.** If the clocks change between the two visits, a gap in hours is really an hour
shorter than the printed times say in spring, and an hour longer in autumn.

### Slips that are refused
Both commands refuse a bad line, by its number.

The lines that belong to a commented-out `season`, `job` or `then` are refused, so comment them out too. In a
comment, every kind of space is a space. It counts as such a line if either:

- it begins with that word, in small letters, and has a comma, or
- it has that whole word anywhere, in any capitals, and later a comma and then a digit, with at most spaces
  between those two, as in `# finished: Job B, 1h, 2027-10-04`.

**Any other comment is only a note.** Below `# finished: B, 1h, 2027-10-04`, a `done` still goes to the job
above. And a note such as `# a big job, 40 head` does count, so reword it if the line below is refused.

A name may have commas. But a `job` or `then` is refused if any part of its name but the first is a duration,
and a `season` if one is a date or a range of dates.

Hours with exactly two digits after the point are refused, unless those are 00, 25 or 75. So write `2h30m` or
`2.5h`, and not `2.30h` or `2.50h`. Those still count as durations in a name. **Any others are read as decimals:**
`2.25h` is 2h15m, and `2.3h` is 2h18m.

A follow-up's `done` is refused if it's on an earlier day than its first visit's. **Any other is taken as a fact,**
even if it misses its gap.

## What's proved, checked and tested
### Proved
In every plan (src/plan.stet):

- The first half of a pair is booked only with exactly one follow-up, at the required gap, and a
  follow-up is never booked alone unless it's owed. A gap in hours is kept from one printed start to the other.
- An owed follow-up is booked once, at the required gap from the done visit, or else its job is listed once.
  Its done visit isn't booked again. That a job whose visits are all done is left out is only tested.
- No trip begins before `start`.
- No visit is booked on one of its job's `not-on` days.
- Every stay begins with a sailing out and ends with a sailing back, each of which its date's season
  runs on that weekday at that time, and neither of which is on a `no-ferry` day.
- Each visit gets its full duration, in working hours, after the ferry lands and before it leaves.
- Each other job is either booked once, with its first visit inside its window, or listed once.
- A stay's visits never overlap, and no two stays share a day.
- Every stay has some work, keeps to the limit on nights, and touches no `away` day.

And also:

- Whatever the request, the search ends, and its plan passes the check of those rules (src/planner.stet).
- Unless it fails, the `plan` command prints just that plan, as src/layout.stet lays it out: each stay's
  title, sailings and visits, the other half's date in brackets, the listed jobs, the moves and the totals.
  It then gives the exit code 0 if no job is listed, and 1 otherwise. A failure never gives either of those.
- Of the old plan's visits that were matched with the file's, `Moved` names exactly those that now have
  another day or none, in order and with both days. Reading and matching them is only tested.
- A timetable's seasons meet exactly, so that no day is in two.

These steps of the search are proved, each by itself:

- A day offers all of her working hours between its first landing and its last boat back (src/shore.stet).
- `not-on` lines take only the days that they name out of a job's window or gap (src/request.stet).
- A day is only found too full for a visit if no choice of stays has time for it, while the booked visits
  keep their days and any times that are already set (src/diary.stet).
- Given each day's order and when she's free to start, visits wait no longer than the gaps in hours need
  (src/agenda.stet).

How the search uses those steps is only tested: that it's given every sailing, tries every day that would do,
finds an order and times that keep a gap in hours, and prints the earliest times.

### Where the proofs stop
- They start once the command line, the file and any old plan have been read. So it isn't proved that each
  line goes to the right job or season, or that a damaged old plan is refused.
- They take a date's weekday, and the spelling of a date or a time, as given.
- They're about runs that finish. It isn't proved how long the search takes, that Python answers, or that
  the program never panics or runs out of memory.
- A plan that listed every job would keep the rules above. That jobs get booked, with few moves and
  crossings, and that a listed job's reason is true, are only tested.

### Checked on every run
- Python's dates, for any that's outside its season, on the wrong weekday, repeated or missing.
- The plan, before it's printed. That check is proved to pass, and is kept so that the rules don't depend
  on the search's proof.

### Only tested
- **Reading the file,** weekdays, the spelling of dates and times, and what `sailings` prints. The scripts
  also check every line that's printed for 21 files of 30 to 1,500 jobs, with their own calendar
  (test/audit.py). All but two have `no-ferry` and `away` days, six have gaps in hours, and two have
  thousands of `not-on` lines.
- **Slips and old plans.** The refusals under "Slips that are refused" are tried on generated comments, names,
  durations and dates. Generated plans are accepted with their own files, even if jobs are named like halves
  of pairs, and others are refused with any visit lost or doubled.
- **Order and waits.** Each visit's start is compared with the earliest that the rules allow, on generated
  requests and on those 21 files. A day with no half of a pair in hours has to keep the file's order.
- **Listed jobs.** Each reason is compared with a brute-force model, on generated requests and on those
  21 files. So is that a job with no room can't be added, on any stays, while the booked visits keep their
  days, and their times too on a day that has half of a pair in hours. Moving other visits might still make
  room for it.
- **Full weeks.** Every job is booked in a fixed sample of 68 files of TB tests that all fit, with boats that
  leave few ways to do them (test/tb_weeks.py).
- **Few crossings.** The search matches a brute-force model on generated requests with one job, and on
  fixed samples of 300 with five jobs, 300 with three pairs whose gaps are wide, and 500 with three or five
  jobs where most gaps are in hours. On four years of 30 to 150 jobs that are built around a known plan, it
  makes the fewest crossings possible, with no more nights than that plan. Eight random years of that size,
  two overbooked files and the five files with gaps in hours have limits on jobs, crossings and nights that
  come from the search's own results. Those catch it getting worse, but don't show how near it is to the
  best.
- **Replanning.** An unchanged file moves nothing unless it books more, on generated requests and on five
  files of 60 to 150 jobs. Those five are also replanned after an extra job and after a storm, with every
  printed line checked, and with limits on jobs and moves from the search's own results (test/replans.py).
  The search matches the brute-force model on fixed samples of 240 small requests with follow-ups owed, and
  360 small replans. On generated ones, the model checks the reasons and the starts, and that a listed owed
  follow-up has no room even beside just the other owed ones.
- **Days when a farm can't have her.** With `not-on` lines, the search matches the brute-force model on
  generated requests with one job, on 240 small requests, and on up to 160 small replans in which a visit
  loses its day. The model checks the reasons on generated ones. Two years with many such lines, and two
  replans after one is added, have limits from the search's own results (test/closed_farms.py).
- **That it doesn't panic,** on generated requests of up to 25 jobs and ten weeks, with times to the
  minute, and on damaged files.
