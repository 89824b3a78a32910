# Island Vet Crossing Planner

`vetcross` is for a vet who reaches an island by a ferry that sails on different weekdays in summer and
winter. It chooses her ferry days, so that herd tests and their follow-ups fall inside their windows with
few crossings. It prints her day trips and overnight stays, and then the jobs that it couldn't place, each
with a reason.

## Making a plan
She writes the timetable, her working hours and her jobs in one file, such as
[examples/autumn.txt](examples/autumn.txt):

```
# The ferry
season summer, 2027-03-26 to 2027-10-24
  out  mon wed thu sat, 07:15 to 09:30
  back mon wed thu sat, 16:45 to 19:00
season winter, 2027-10-25 to 2028-03-23
  out  tue fri, 09:00 to 11:15
  back tue fri, 14:30 to 16:45
no-ferry 2027-12-24 to 2028-01-02

# The vet
work mon tue wed thu fri sat, 08:00 to 18:00
nights 3
away 2027-10-04 to 2027-10-10

# The jobs
job Kilbride TB test, 4h, 2027-10-01 to 2027-10-22
  then reading, 2h30m, 68 to 76 hours later
job Ardmore scanning, 6h, 2027-10-11 to 2027-11-05
job Balnahard calf vaccine, 1h30m, 2027-10-01 to 2027-10-31
  then booster, 1h, 21 to 28 days later
job North Croft dehorning, 2h, 2027-11-01 to 2027-11-30
job Hill Farm TB test, 3h, 2027-12-20 to 2027-12-31
  then reading, 2h, 68 to 76 hours later
```

Each `job` line has a name, how long the visit takes and the days when it's due. A `then` line makes the job a
**pair**, by adding a follow-up at a set gap. So Kilbride's test has to be read 68 to 76 hours after it began.

Building the program needs Stet, Python 3.11 or later, and a C compiler. Keep the folder vetcross.foreign
beside the program, since it holds the Python that works out the dates of the sailings.

    stet build -o tmp/vetcross
    tmp/vetcross plan examples/autumn.txt

The second command prints:

```
Stay of 3 nights
  Wed 2027-10-20  07:15-09:30  Ferry out
  Wed 2027-10-20  09:30-13:30  Kilbride TB test (reading on Sat 2027-10-23)
  Wed 2027-10-20  13:30-15:00  Balnahard calf vaccine (booster on Fri 2027-11-12)
  Thu 2027-10-21  08:00-14:00  Ardmore scanning
  Sat 2027-10-23  08:00-10:30  Kilbride TB test: reading (follows Wed 2027-10-20)
  Sat 2027-10-23  16:45-19:00  Ferry back

Day trip
  Fri 2027-11-12  09:00-11:15  Ferry out
  Fri 2027-11-12  11:15-12:15  Balnahard calf vaccine: booster (follows Wed 2027-10-20)
  Fri 2027-11-12  12:15-14:15  North Croft dehorning
  Fri 2027-11-12  14:30-16:45  Ferry back

Not placed
  Hill Farm TB test: no possible stay fits its follow-up at the required gap

4 of 5 jobs booked, with 4 crossings and 3 nights on the island.
```

Hill Farm's test is left out, since the ferry stops for Christmas before it could be read. To check a
timetable, `tmp/vetcross sailings examples/autumn.txt` lists every sailing.

| Exit code | Meaning |
|-|-|
| 0 | Every job is booked, or the sailings were listed. |
| 1 | The plan was printed, but some jobs are **listed** under `Not placed`, as in this example. |
| 2 | There's a mistake in a file or the command line, or vetcross.foreign is missing. |
| 3 | The output was lost, or Python gave wrong dates. |
| 101 | The program panicked, as it does if Python is killed. |

### What to expect of the search
It tries to book the most jobs, then to make the fewest crossings, and then to spend the fewest nights on the
island. It's a heuristic, so a better plan may exist, but a file always gets the same plan.

A year's work takes a few seconds. If some job has no room, it looks for up to about as long again, so an
overbooked year can take about twenty. A timetable of many decades can take minutes or more if `nights` is
in the thousands too. So can a week with hundreds of visits of a few minutes each, if many have gaps in hours.

## The file
A line that begins with `#` is a comment, and indenting is optional. A range of dates includes both ends, and
can be a single date.

| Line | Meaning |
|-|-|
| `season summer, 2027-03-26 to 2027-10-24` | Seasons have to meet, with no overlap and no day between them. |
| `out mon wed, 07:15 to 09:30` | A weekly sailing to the island in the season above, with when it leaves and lands. |
| `back mon wed, 16:45 to 19:00` | The same, to the mainland. A season can have any number of each. |
| `no-ferry 2027-12-24 to 2028-01-02` | Nothing sails on these days, though a stay can span them. |
| `work mon tue wed, 08:00 to 18:00` | When she can work on the island. It's needed once. |
| `nights 3` | The most nights in one stay, or 0 for only day trips. It's needed once. |
| `away 2027-10-04 to 2027-10-10` | No trip may touch these days. |
| `start 2027-10-19` | No trip begins before this day, and she starts from home. It may appear once, anywhere. |
| `job Kilbride TB test, 2h30m, 2027-10-01 to 2027-10-22` | A name, a duration that includes any driving, and the window when it's due. |
| `then reading, 1h, 3 days later` | A follow-up to the job directly above. The gap can be a range, as in `21 to 28 days later`. |
| `then reading, 1h, 68 to 76 hours later` | The same, with a gap of 24 or more whole hours. It can be exact, as in `72 hours later`. |
| `done 2027-10-18, 14:00` | When the visit of the `job` or `then` directly above began. The file needs a `start` on a later day. The time is optional, except for the first visit of a pair in hours. |
| `not-on 2027-10-21` | None of this job's visits may be on this day, or range of days. A job can have any number, directly after the last of its `job`, `then` and `done` lines. |

Use `not-on` when one farm can't have her, since she can still see the others on those days. If it leaves no
way to book a job that could otherwise be booked alone, the job is listed with "its farm can't take it on any
day that would do". If either half of a pair has no day, neither is booked. A done visit isn't affected.

A gap in hours runs from the start of the first visit to the start of the follow-up, by the printed times,
and includes both ends. To keep it, the visits on those two days may change places, she may wait before
any of them, and she may need a later boat, a night or another trip.

**Clock changes are ignored.** If the clocks change between the two visits, a gap in hours is really an hour
shorter than the printed times say in spring, and an hour longer in autumn.

### Slips that are refused
Both commands refuse a bad line, by its number.

The lines that belong to a commented-out `season`, `job` or `then` are refused, so comment them out too. In a
comment, every kind of space is a space. It counts as such a line if either:

- it begins with that word, in small letters, and has a comma, or
- it has that whole word anywhere, in any capitals, and later a comma and then a digit, with at most spaces
  between those two, as in `# finished: Job B, 1h, 2027-10-04`.

**Any other comment is only a note.** Below `# finished: B, 1h, 2027-10-04`, a `done` still goes to the job
above. And a note such as `# a big job, 40 head` does count, so reword it if the line below is refused.

A name may have commas. But a `job` or `then` is refused if any part of its name but the first is a duration,
and a `season` if one is a date or a range of dates.

Hours with exactly two digits after the point are refused, unless those are 00, 25 or 75. So write `2h30m` or
`2.5h`, and not `2.30h` or `2.50h`. Those still count as durations in a name. **Any others are read as decimals:**
`2.25h` is 2h15m, and `2.3h` is 2h18m.

A follow-up's `done` is refused if it's on an earlier day than its first visit's. **Any other is taken as a fact,**
even if it misses its gap.

## Replanning
In the middle of the year, add a `start` line, and a `done` line for each visit that she has made, as
[examples/replan.txt](examples/replan.txt) does. To keep the dates that farmers were given, pass the plan
that was printed before. Save the new plan under another name, or the shell will empty the old one first.

    tmp/vetcross plan examples/autumn.txt > tmp/old.txt
    tmp/vetcross plan examples/replan.txt --keep tmp/old.txt

In that file she has made the first trip, and the boat on November 12 is canceled. So the second command prints:

```
Day trip
  Tue 2027-11-16  09:00-11:15  Ferry out
  Tue 2027-11-16  11:15-12:15  Balnahard calf vaccine: booster (follows Wed 2027-10-20)
  Tue 2027-11-16  12:15-14:15  North Croft dehorning
  Tue 2027-11-16  14:30-16:45  Ferry back

Not placed
  Hill Farm TB test: no possible stay fits its follow-up at the required gap

Moved
  Balnahard calf vaccine: booster (was Fri 2027-11-12, now Tue 2027-11-16)
  North Croft dehorning (was Fri 2027-11-12, now Tue 2027-11-16)

2 of 3 jobs booked, with 2 crossings and 0 nights on the island.
```

- A job whose visits are all done is left out. If only a pair's first visit is done, its follow-up is
  **owed**. That counts as one job, and only other owed follow-ups can crowd it out.
- A job whose window ends before `start` is listed, and so is an owed follow-up whose gap runs out by then.
- The search's aims, in order, are then the most owed follow-ups, the most jobs, and the fewest moved visits,
  crossings and nights.
- The old plan is only a wish, and the file's rules always win. Booking one more job is worth any number of
  moves, so an overbooked year may have many.
- Visits are matched by name. One has **moved** if it now has another day, or none, unless it's done or no
  longer in the file. A new time on the same day isn't a move. Moves don't affect the exit code.
- An old plan that's unreadable, empty, cut short or not a plan is refused. So is one whose count of booked jobs
  doesn't match its visits, or that has lost either half of a pair. A follow-up may stand alone only if it
  follows a day before the plan's first trip.

A replan takes about as long as a plan. If some job has no room it usually takes two or three times that, and
more with many short visits.

## What's proved, checked and tested
`stet prove` proves the program's claims for every input, and `stet test --scripts` runs its tests.

### Proved
These rules hold in every plan (src/plan.stet):

- The first half of a pair is booked only with exactly one follow-up, at the required gap, and a
  follow-up is never booked alone unless it's owed. A gap in hours is kept from one printed start to the other.
- An owed follow-up is booked once, at the required gap from the done visit, or else its job is listed once.
  Its done visit isn't booked again. That a job whose visits are all done is left out is only tested.
- No trip begins before `start`.
- No visit is booked on one of its job's `not-on` days.
- Every stay begins with a sailing out and ends with a sailing back, each of which its date's season
  runs on that weekday at that time, and neither of which is on a `no-ferry` day.
- Each visit gets its full duration, in working hours, after the ferry lands and before it leaves.
- Each other job is either booked once, with its first visit inside its window, or listed once.
- A stay's visits never overlap, and no two stays share a day.
- Every stay has some work, keeps to the limit on nights, and touches no `away` day.

These are proved too:

- Whatever the request, the search ends, and its plan passes the check of those rules (src/planner.stet).
- Unless it fails, the `plan` command prints just that plan, as src/layout.stet lays it out: each stay's
  title, sailings and visits, the other half's date in brackets, the listed jobs, the moves and the totals.
  It then gives the exit code 0 if no job is listed, and 1 otherwise. A failure never gives either of those.
- Of the old plan's visits that were matched with the file's, `Moved` names exactly those that now have
  another day or none, in order and with both days. Reading and matching them is only tested.
- A timetable's seasons meet exactly, so that no day is in two.

These steps of the search are proved, each by itself:

- A day offers all of her working hours between its first landing and its last boat back (src/shore.stet).
- `not-on` lines take only the days that they name out of a job's window or gap (src/request.stet).
- A day is only found too full for a visit if no choice of stays has time for it, while the booked visits
  keep their days and any times that are already set (src/diary.stet).
- Given each day's order and when she's free to start, visits wait no longer than the gaps in hours need
  (src/agenda.stet).

How the search uses those steps is only tested: that it's given every sailing, tries every day that would do,
finds an order and times that keep a gap in hours, and prints the earliest times.

### Where the proofs stop
- They start once the command line, the file and any old plan have been read. So it isn't proved that each
  line goes to the right job or season, or that a damaged old plan is refused.
- They take a date's weekday, and the spelling of a date or a time, as given.
- They're about runs that finish. It isn't proved how long the search takes, that Python answers, or that
  the program never panics or runs out of memory.
- A plan that listed every job would keep the rules above. That jobs get booked, with few moves and
  crossings, and that a listed job's reason is true, are only tested.

### Checked on every run
- The program stops if a date from Python is outside its season, on the wrong weekday, repeated or missing.
- The plan is checked against the rules before it's printed. That check is proved to pass, and is kept so that
  the rules don't depend on the search's proof.

### Only tested
- **Tests of the commands** compare their output and exit codes with examples. They cover what `sailings`
  prints, weekdays, and the spelling of dates and times.
- **Tests of reading** try generated comments, names, durations and dates, to check that slips are refused and
  other lines go to the right job or season. They also check that a printed plan is accepted with its own file,
  and refused if a visit is lost or doubled.
- **Generated requests and damaged files** check that the program doesn't panic, and that replanning an unchanged
  file moves nothing unless it books more.
- **A brute-force model** checks that visits are in the right order and start as early as they can, and that a
  listed job's reason is true. A job has no room if it can't be added while the booked visits keep their days,
  and their times too on a day that has half of a pair in hours. Moving other visits might still make room for
  it. Only other owed follow-ups may leave an owed one with no room.
- **The same model** finds the best possible plan or replan for small requests. The search has to match it on
  generated requests with one job, and on fixed samples with up to five.
- **Scripts in test/** plan files of up to 1,500 jobs with the built program, and replan some of up to 150. They
  check every printed line against the rules, with a calendar of their own. Some files are built around a known
  plan, and must be booked in full, some of them with the fewest crossings possible. The others have limits on
  jobs, moves, crossings and nights that come from the search's own results. Those catch it getting worse, but
  don't show how near it is to the best.
