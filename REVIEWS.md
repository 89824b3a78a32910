# Reviews

## 2027-01-08, at 19483e0
Two bugs, both in reading input. None was found in the planning itself.

### Bugs, worst first
**1. A job or season that's commented out with a no-break space after the `#` gives its lines to the one
above.** That space (U+00A0) looks like any other, and can come from pasted text or a slip of the keys.

    sed 's/^season winter/#\xc2\xa0&/; /^no-ferry/d' examples/autumn.txt > tmp/season.txt
    echo 'job Glebe, 1h, 2027-10-12' >> tmp/season.txt
    tmp/vetcross plan tmp/season.txt
    sed 's/^job Hill/#\xc2\xa0&/' examples/autumn.txt > tmp/job.txt
    tmp/vetcross plan tmp/job.txt

- Right answer: exit code 2, refusing line 6 of the first and line 23 of the second. NOTES.md says that the
  lines which would belong to a commented-out season or job are refused, and with a plain space they are.
- What it did: the first plan begins with `Fri 2027-10-01  09:00-11:15  Ferry out`, a winter boat that doesn't
  run in summer. The second books Hill Farm's TB reading as `North Croft dehorning: reading`, and exits with 0.
- `not-on` and `done` lines go astray in the same way, and a `done` loses a job. With the example's seasons,
  `work` and `nights`, these lines print only `0 of 0 jobs booked…` and exit with 0. A is neither booked nor listed.

      start 2027-10-10
      job A, 1h, 2027-10-18
      #<U+00A0>job B, 1h, 2027-10-04
      done 2027-10-04

**2. An old plan that has lost a visit's line is accepted, and `Moved` then leaves that farmer out.**

    tmp/vetcross plan examples/autumn.txt | grep -v 'North Croft' > tmp/old.txt
    tmp/vetcross plan examples/replan.txt --keep tmp/old.txt

- Right answer: exit code 2 and no plan. The old plan says `4 of 5 jobs booked` but shows three, and NOTES.md
  says that one is refused "if its totals don't go with the rest of it".
- What it did: it printed a plan with no warning. North Croft goes from November 12 to 16, and isn't in `Moved`.
- It also accepts that plan without the booster's line, and the whole plan with its totals changed to `6 of 7`.

### For the owner to decide
README.md, NOTES.md or a ticket allows each of these, but they could hurt.

1. **A word in front of a commented-out job has the same effect as bug 1.** With
   `# finished: job B, 1h, 2027-10-04` as the comment there, job A again vanishes, with exit code 0. Below
   `# sold: job B, …`, B's `then` or `not-on` goes to A. Should those be refused too?
2. **In a busy year, one `not-on` can move far more visits than it needs to.** Plan the year that the script
   below prints, add `not-on 2027-11-03` to farm 66, and replan with `--keep`. It moves 28 visits, in 25 s.
   Eight are enough for the same 144 jobs, 56 crossings and 67 nights: it finds that plan if farm 10 also has
   `not-on 2027-11-30`. And a plan with just 3 moves keeps 143 jobs, as many as before. Two of 90 such replans
   moved 20 or more, and the rest at most 8. Is that good enough, and is one more job worth any number of calls?

   ```python
   # Run with PYTHONPATH=test.
   import random
   from datetime import timedelta
   from ordinary_years import year_with_no_jobs
   from vet_file import *
   r = random.Random(36)
   year = year_with_no_jobs(r, 3)
   for i in range(r.choice([40, 60, 150])):
       due = period("2027-11-01", "2027-11-30") if i < 45 else period("2027-03-26", "2028-02-01")
       day = random_period(r, due, 1).first
       then = r.choice([None, None, Reading(60, 21, 28), Reading(30 * r.randint(2, 5), 68, 76, "hours")])
       year.jobs[f"farm {i}"] = Job(30 * r.randint(2, 10), Period(day, day + timedelta(r.randint(7, 21))), then)
   print("\n".join(year.lines()))
   ```
3. **A replan can drop a job that a long run of moves would save.** Where one `not-on` meant that nine weekly
   tests each had to slip a week, 3 of 32 replans listed a job instead. All three had 129 jobs.
4. **The spring clock change can put a TB reading out of time, and the plan doesn't say so.** With a Friday boat,
   a test on Fri 2027-03-26 at 12:00 was read on Mon 2027-03-29 at 08:00. That's 68 hours by the clock, but
   really 67. Should such a pair be marked?
5. **A renamed visit drops out of `Moved`.** After `then reading` became `then read`, it went from October 21
   to 23 with no line for it. Should old visits that match nothing be shown?

### What else was tried, with no bug found
- About 4,100 random files of 2 to 16 jobs, mixing two seasons, gaps in hours, owed follow-ups and `not-on`. Each
  was planned, replanned unchanged, replanned after a visit lost its day, and replanned again. test/audit.py
  checked every line, and rule 10 of NOTES.md held.
- About 130 ordinary and overbooked files of 12 to 150 jobs, and 350 replans of them, audited in the same way.
- 400 nearly full days of TB tests, each built from a known plan. Every job was booked.
- Odd durations, dates and gaps; `not-on` at the seasons' edges; and names that look like a plan's own lines.
- An old plan that's cut at each byte, doubled, piped in, behind a link or has CR LF; and files that aren't UTF-8.
- 100 to 300 pairs, with windows up to a year and gaps of months, took up to 5 s. With `nights 365` it took 31 s,
  and a few jobs in a timetable that runs to 2099 or 9999 took up to 33 s.

## 2027-01-08, again, at dea8e74
No new bug. The code hasn't changed since the review above, so its two bugs still stand.

### For the owner to decide
README.md, NOTES.md or a ticket allows each of these, but they could hurt. Those after the first use the
seasons, `work` and `nights` of examples/autumn.txt, unless they say otherwise.

1. **A plan can list a fifth of the jobs when all of them fit.** This books 79 of 100 TB tests, and says that
   no room was found for the rest. Replanning the unchanged file books all 100, with the same 4 crossings.

       printf '%s\n' 'season all, 2027-03-26 to 2027-10-24' 'out tue wed thu sat, 09:30 to 10:15' \
         'back mon thu, 10:00 to 12:30' 'back wed thu, 12:45 to 14:00' \
         'work mon tue wed thu fri sat, 08:00 to 18:00' 'nights 12' > tmp/tb.txt
       for i in $(seq 100); do
         echo "job f$i, $((10 + i * 2 % 51))m, 2027-04-05 to 2027-04-18"
         echo "then reading, $((10 + i * 11 % 51))m, 68 to 76 hours later"
       done >> tmp/tb.txt
       tmp/vetcross plan tmp/tb.txt > tmp/old.txt
       tmp/vetcross plan tmp/tb.txt --keep tmp/old.txt

   Rule 7 holds. But README.md only warns of this "if the days are nearly full", and here she's ashore all of
   April 13 for 43 minutes' work. It happens in small files too: with those boats, `nights 6`, and eight
   pairs of 3h visits due on April 6 to 12, it books six, and a replan books all eight. Among files of identical
   jobs, a replan booked more in 5 of about 130 with those boats, and in none of about 1,250 with the example's
   boats or random ones. Is that good enough?
2. **Anything extra on a line can replace what the line says,** since all that's before the last values is taken
   as a name. Each of these is accepted. Should a name with a duration or a range of dates between its commas,
   or after its last one, be refused?
   - `job Glebe, 6h, 2027-10-11 to 2027-10-22  # in spring, 2h, 2027-04-12` books two hours on April 12.
   - `then reading, 1h, 68 to 76 hours later, then booster, 1h, 21 to 28 days later` books one follow-up,
     22 days after a test on October 18. Both of those exit with 0, and only the long name shows the slip.
   - `season winter, 2027-01-01 to 2027-03-25, 2027-10-25 to 2027-12-31` loses January to March, so a job in
     February is listed as "outside the timetable's seasons". A season's name is never in the plan.
3. **A replan made on the island can drop a TB reading that she's there for.** A 4h test on Tue 2027-11-02 gets
   its 4h reading on the Friday of the same stay. Add `done 2027-11-02, 11:15` and `start 2027-11-03`, and it's
   listed with "no possible stay fits its follow-up", since she starts from home. Should she be able to say
   that she's ashore?
4. **`Moved` isn't everyone whom she has to phone.** Should these be shown too?
   - A job that comes back. Add `away 2027-11-01 to 2027-11-30` to the example, and North Croft is "now not
     placed". Take it out and keep that second plan, and it's booked on November 2, with no `Moved` section.
   - A new time. Replanning an unchanged file changed some times in 22 of 30 random years, some with other
     boats. In one, 66 of 140 visits changed, by up to 8h35m, and the totals were the same.
5. **Three slips of the pen pass with no warning.** Should any be refused?
   - `start 2027-01-10` for 2028-01-10, in a file with no `done`, books a job due from December to February on
     2027-12-03, which has passed. A `no-ferry` with that slip is refused.
   - `not-on 2027-11-18` for 2027-10-18, on a job due on October 18 to 23, leaves it booked on October 18.
   - `2.30h` for two and a half hours books 2h18m, and `1.45h` books 1h27m.

### What else was tried, with no bug found
- Chains of four replans on 1,200 small files and 120 of 25 to 80 jobs, with up to four seasons and several
  boats a day. Between replans I changed the boats, her hours or nights, a duration, a gap or the jobs' order,
  dropped a job, or marked visits as done, late or missed. test/audit.py passed every plan, and a change that
  only eased the rules never moved a visit without booking more. One plan's days had stays with fewer crossings.
- 4,200 files of up to 33 jobs, each built round a known plan with waits, owed follow-ups and pairs that span
  stays. Every job was booked, and all but one had no more crossings than that plan.
- The tickets' "same answer as before, as quickly". 300 plans were the same as at e30255a and 8f291d5, and 300
  replans the same as at e30255a, in about the same time.
- Files with dozens of short visits a day, and gaps of up to 2,000 hours. A plan took up to 12 s, and a replan up
  to 37 s. A few replans took four to six times as long as their plans, where README.md says two or three.
- The program behind a link, moved, with no environment or with a false `calendar.py` on PYTHONPATH; closed
  streams; wrong command lines; and every sailing of the years 1 to 9999. Without vetcross.foreign it exits with
  2, and if Python is killed it panics with 101. Both say why and print no plan, though README.md lists neither.
