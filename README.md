# Island Vet Crossing Planner

`vetcross` chooses a visiting vet's ferry days, so that herd tests and their follow-ups fall inside
their windows with few crossings. It prints her day trips and overnight stays, and then the jobs that
it couldn't place, each with a reason.

## Running it
Building needs Stet, Python 3.11 or later, and a C compiler. Keep the folder vetcross.foreign beside
the program, since it holds the Python that expands the sailings.

    stet build -o tmp/vetcross
    tmp/vetcross sailings examples/autumn.txt    # lists every sailing, to check the timetable
    tmp/vetcross plan examples/autumn.txt

The last of those prints:

```
Stay of 3 nights
  Mon 2027-10-18  07:15-09:30  Ferry out
  Mon 2027-10-18  09:30-13:30  Kilbride TB test (reading on Thu 2027-10-21)
  Mon 2027-10-18  13:30-15:00  Balnahard calf vaccine (booster on Tue 2027-11-09)
  Tue 2027-10-19  08:00-14:00  Ardmore scanning
  Thu 2027-10-21  08:00-10:30  Kilbride TB test: reading (follows Mon 2027-10-18)
  Thu 2027-10-21  16:45-19:00  Ferry back

Day trip
  Tue 2027-11-09  09:00-11:15  Ferry out
  Tue 2027-11-09  11:15-12:15  Balnahard calf vaccine: booster (follows Mon 2027-10-18)
  Tue 2027-11-09  12:15-14:15  North Croft dehorning
  Tue 2027-11-09  14:30-16:45  Ferry back

Not placed
  Hill Farm TB test: no possible stay fits its follow-up at the required gap

4 of 5 jobs booked, with 4 crossings and 3 nights on the island.
```

It exits with 0 if every job is booked, 1 if some aren't, 2 for a mistake in the file or the command
line, and 3 if the output was lost or Python gave wrong dates.

It tries first to book the most jobs, then to make the fewest crossings, and then to spend the fewest
nights. The search is a heuristic, so a better plan may exist. A file always gets the same plan, and a
year's work takes up to about five seconds.

## The file
[examples/autumn.txt](examples/autumn.txt) is a whole one. A line that begins with `#` is a comment,
and indenting is optional. A range of dates includes both ends, and can be a single date.

| Line | Meaning |
|-|-|
| `season summer, 2027-03-26 to 2027-10-24` | Seasons have to meet, with no overlap and no day between them. |
| `out mon wed, 07:15 to 09:30` | A weekly sailing to the island in the season above, with when it leaves and lands. |
| `back mon wed, 16:45 to 19:00` | The same, to the mainland. A season can have any number of each. |
| `no-ferry 2027-12-24 to 2028-01-02` | Nothing sails on these days, though a stay can span them. |
| `work mon tue wed, 08:00 to 18:00` | When she can work on the island. It's needed once. |
| `nights 3` | The most nights in one stay, or 0 for only day trips. It's needed once. |
| `away 2027-10-04 to 2027-10-10` | No trip may touch these days. The planner doesn't know today's date, so use this for days that have passed, too. |
| `job Kilbride TB test, 2h30m, 2027-10-01 to 2027-10-22` | A name, a duration that includes any driving, and the window when it's due. |
| `then reading, 1h, 3 days later` | A follow-up to the job directly above. The gap can be a range, as in `21 to 28 days later`. |

**Gaps are in calendar days, not hours.** If a test has to be read within a few hours of 72, check the
printed times.

## What's proved, checked and tested
Every plan is **checked on every run**, before it's printed. If the search ever made one that failed,
the program would stop with a panic and print no plan. It's **proved** (src/plan.stet) that in any
plan that passes the check:

- The first half of a pair is booked only with exactly one follow-up, at the required gap, and a
  follow-up is never booked alone.
- Every stay begins with a sailing out and ends with a sailing back, each of which its date's season
  runs on that weekday at that time, and neither of which is on a `no-ferry` day.
- Each visit gets its full duration, in working hours, after the ferry lands and before it leaves.
- Each job is either booked once, with its first visit inside its window, or listed once.
- A stay's visits never overlap, and no two stays share a day.
- Every stay has some work, keeps to the limit on nights, and touches no `away` day.

It's also proved that a timetable's seasons meet exactly, so that no day is in two. Python's dates are
checked on every run, for any that's outside its season, on the wrong weekday, repeated or missing.

These are **only tested**:

- Reading the file, working out a date's weekday, and printing the plan. A script checks the rules
  again on the printed text of a plan for 1,500 jobs.
- That the search's plans pass the check, on generated requests.
- That jobs get booked at all, with few crossings, and that the reason given for a listed job is right.
  The search matches a brute-force model on generated requests with one job, and on a fixed sample of
  300 with five.
