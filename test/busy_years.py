#!/usr/bin/env python3
"""Plans two overbooked years with the built program, and checks the rules on the text it prints."""
import os
import random
import re
import subprocess
from collections import Counter, namedtuple
from datetime import date, datetime, time, timedelta

JOB_COUNT = 1500
MAX_NIGHTS = 4
FIRST_DAY = date(2027, 3, 26)
WEEKDAYS = "mon tue wed thu fri sat sun".split()
SUMMER = ("mon wed fri sat", {"out": "07:15 to 09:30", "back": "16:45 to 19:00"})
WINTER = ("tue fri", {"out": "09:00 to 11:15", "back": "14:30 to 16:45"})
SEASONS = [
    (FIRST_DAY, date(2027, 10, 24), *SUMMER),
    (date(2027, 10, 25), date(2028, 3, 23), *WINTER),
    (date(2028, 3, 24), date(2028, 10, 22), *SUMMER),
    (date(2028, 10, 23), date(2029, 3, 22), *WINTER),
]

Job = namedtuple("Job", "minutes first last gap")  # Every follow-up takes an hour.
Entry = namedtuple("Entry", "starts ends what")


def random_job(rng):
    first = FIRST_DAY + timedelta(rng.randrange(730))
    gap = rng.choice([None, None, None, (3, 3), (21, 28)])
    return Job(30 * rng.randint(1, 8), first, first + timedelta(rng.randrange(60)), gap)


def request_lines(jobs):
    for number, (first, last, weekdays, times) in enumerate(SEASONS):
        yield f"season {number}, {first} to {last}"
        yield from (f"{direction} {weekdays}, {hours}" for direction, hours in times.items())
    yield "work mon tue wed thu fri sat, 08:00 to 18:00"
    yield f"nights {MAX_NIGHTS}"
    for name, job in jobs.items():
        yield f"job {name}, {job.minutes}m, {job.first} to {job.last}"
        if job.gap:
            yield f"then reading, 1h, {job.gap[0]} to {job.gap[1]} days later"


def parse_entry(line):
    day, starts, ends, what = re.fullmatch(r"  \w+ (\S+)  (\S+)-(\S+)  (.+?)(?: \(.*\))?", line).groups()
    return Entry(datetime.fromisoformat(f"{day} {starts}"), datetime.fromisoformat(f"{day} {ends}"), what)


def check_sailing(entry, direction):
    [(weekdays, times)] = [rest for first, last, *rest in SEASONS if first <= entry.starts.date() <= last]
    assert entry.what == f"Ferry {direction}", entry
    assert WEEKDAYS[entry.starts.weekday()] in weekdays, entry
    assert f"{entry.starts:%H:%M} to {entry.ends:%H:%M}" == times[direction], entry


def check_stays(stays):
    for out, *visits, back in stays:
        check_sailing(out, "out")
        check_sailing(back, "back")
        assert (back.starts.date() - out.starts.date()).days <= MAX_NIGHTS, out
        for visit in visits:
            assert time(8) <= visit.starts.time() and visit.ends.time() <= time(18), visit
            assert WEEKDAYS[visit.starts.weekday()] != "sun", visit

    entries = [entry for stay in stays for entry in stay]
    for earlier, later in zip(entries, entries[1:]):
        assert earlier.ends <= later.starts, (earlier, later)


def check_jobs(jobs, visits, listed):
    expected = Counter(list(jobs))
    expected.update(f"{name}: reading" for name, job in jobs.items() if job.gap and name not in listed)
    assert Counter([visit.what for visit in visits] + listed) == expected

    by_name = {visit.what: visit for visit in visits}
    for name in jobs.keys() - set(listed):
        job, visit = jobs[name], by_name[name]
        assert job.first <= visit.starts.date() <= job.last, visit
        assert visit.ends - visit.starts == timedelta(minutes=job.minutes), visit
        if job.gap:
            reading = by_name[f"{name}: reading"]
            assert job.gap[0] <= (reading.starts.date() - visit.starts.date()).days <= job.gap[1], reading
            assert reading.ends - reading.starts == timedelta(hours=1), reading


def main():
    rng = random.Random(1)
    jobs = {f"farm {number}": random_job(rng) for number in range(JOB_COUNT)}
    with open("request", "w") as file:
        file.write("\n".join(request_lines(jobs)))

    run = subprocess.run([os.environ["PROGRAM"], "plan", "request"], capture_output=True, text=True)
    assert (run.returncode, run.stderr) == (1, ""), run.stderr

    *trips, not_placed, [summary] = [section.splitlines() for section in run.stdout.split("\n\n")]
    stays = [[parse_entry(line) for line in trip[1:]] for trip in trips]
    listed = [line.strip().split(":")[0] for line in not_placed[1:]]
    check_stays(stays)
    check_jobs(jobs, [visit for stay in stays for visit in stay[1:-1]], listed)

    # A plan that listed everything would keep every rule.
    booked = JOB_COUNT - len(listed)
    assert booked >= 1300, summary
    assert summary.startswith(f"{booked:,} of {JOB_COUNT:,} jobs booked, with {2 * len(stays)} crossings")


main()
