"""Runs the built program on a request, and checks every line that it prints against the rules."""
import os
import re
import subprocess
import tempfile
from collections import Counter
from datetime import date
from pathlib import Path
from typing import NamedTuple

from reasons import Booked, Island
from vet_file import WEEKDAYS, Done, Hours, Period, hours


class Entry(NamedTuple):
    day: date
    hours: Hours
    what: str


class Score(NamedTuple):
    booked: int
    crossings: int
    nights: int


class Plan(NamedTuple):
    text: str
    visits: dict  # by name, in order
    score: Score
    moved: int

    def test_a_third_through(self):
        """Returns the first visit of the next pair to begin, a third of the way through the plan."""
        visits = list(self.visits.values())
        return next(visit for visit in visits[len(visits) // 3 :] if " (reading on " in visit.what)


def run_plan(request, old):
    with tempfile.TemporaryDirectory(dir=".") as folder:
        command = [os.environ["PROGRAM"], "plan", f"{folder}/file"]
        Path(folder, "file").write_text("\n".join(request.lines()))
        if old:
            command += ["--keep", f"{folder}/old"]
            Path(folder, "old").write_text(old.text)
        return subprocess.run(command, capture_output=True, text=True)


def audited_score(request):
    return audited_plan(request).score


def audited_plan(request, old=None):
    """`old` is an earlier Plan, whose dates are to be kept."""
    run = run_plan(request, old)
    assert run.stderr == "", run.stderr
    *trips, [summary] = [section.splitlines() for section in run.stdout.split("\n\n")]
    moved = trips.pop() if trips and trips[-1][0] == "Moved" else []
    not_placed = trips.pop()[1:] if trips and trips[-1][0] == "Not placed" else []
    listed = [re.fullmatch(r"  (.+): (.+)", line).groups() for line in not_placed]
    stays = [[parse_entry(line) for line in lines] for _, *lines in trips]
    visits = [visit for stay in stays for visit in stay[1:-1]]

    for (title, *_), stay in zip(trips, stays):
        check_stay(request, title, stay)
    check_order(stays)
    jobs = request.unfinished_jobs()
    check_jobs(jobs, visits, [name for name, _ in listed])
    check_starts(request, stays)
    check_reasons(request, visits, listed)
    by_name = {visit.what.split(" (")[0]: visit for visit in visits}
    moves = list(expected_moves(jobs, old.visits if old else {}, by_name))
    assert moved == (["Moved"] + moves if moves else []), (moved, moves)

    score = Score(len(jobs) - len(listed), 2 * len(stays), sum(map(nights_of, stays)))
    assert summary == (
        f"{score.booked:,} of {counted(len(jobs), 'job')} booked, with "
        f"{counted(score.crossings, 'crossing')} and {counted(score.nights, 'night')} on the island."
    ), summary
    assert run.returncode == (1 if listed else 0), run.returncode
    return Plan(run.stdout, by_name, score, len(moves))


def expected_moves(jobs, old_visits, new_visits):
    for name, was in old_visits.items():
        job, now = jobs.get(job_name(was)), new_visits.get(name)
        is_still_due = job and (job.reading if name.endswith(": reading") else not job.done)
        if is_still_due and not (now and now.day == was.day):
            yield f"  {name} (was {day_text(was.day)}, now {day_text(now.day) if now else 'not placed'})"


def counted(number, noun):
    return f"{number:,} {noun}{'' if number == 1 else 's'}"


def day_text(day):
    return f"{WEEKDAYS[day.weekday()].title()} {day}"


def parse_entry(line):
    label, day, starts, ends, what = re.fullmatch(r"  (\w+) (\S+)  (\d\d:\d\d)-(\d\d:\d\d)  (.+)", line).groups()
    entry = Entry(date.fromisoformat(day), hours(starts, ends), what)
    assert f"{label} {day}" == day_text(entry.day), line
    return entry


def nights_of(stay):
    return (stay[-1].day - stay[0].day).days


def check_stay(request, title, stay):
    out, *visits, back = stay
    for sailing, direction in [(out, "out"), (back, "back")]:
        assert sailing.what == f"Ferry {direction}", sailing
        assert sailing.hours in request.boats(direction, sailing.day), sailing

    nights = nights_of(stay)
    assert title == (f"Stay of {counted(nights, 'night')}" if nights else "Day trip"), (title, out)
    assert visits and nights <= request.max_nights, out
    assert not any(map(request.is_away, Period(out.day, back.day).days())), out
    for visit in visits:
        assert request.works_on(visit.day), visit
        assert request.work_hours.starts <= visit.hours.starts, visit
        assert visit.hours.ends <= request.work_hours.ends, visit


def check_order(stays):
    entries = [entry for stay in stays for entry in stay]
    for earlier, later in zip(entries, entries[1:]):
        assert (earlier.day, earlier.hours.ends) <= (later.day, later.hours.starts), (earlier, later)
    for earlier, later in zip(stays, stays[1:]):
        assert earlier[-1].day < later[0].day, later[0]


def check_jobs(jobs, visits, listed):
    names = [visit.what.split(" (")[0] for visit in visits]
    expected = Counter(name for name, job in jobs.items() if name in listed or not job.is_owed())
    expected.update(f"{name}: reading" for name, job in jobs.items() if job.reading and name not in listed)
    assert Counter(names + listed) == expected

    for visit in visits:
        assert not jobs[job_name(visit)].is_closed_on(visit.day), visit

    by_name = dict(zip(names, visits))
    for name in jobs.keys() - set(listed):
        job, visit = jobs[name], by_name.get(name)
        if job.is_owed():
            check_reading(name, job, job.done[0], by_name[f"{name}: reading"])
            continue
        assert job.window.has(visit.day), visit
        assert visit.hours.ends - visit.hours.starts == job.minutes, visit
        if job.reading:
            reading = by_name[f"{name}: reading"]
            assert visit.what == f"{name} (reading on {day_text(reading.day)})", visit
            check_reading(name, job, Done(visit.day, visit.hours.starts), reading)
        else:
            assert visit.what == name, visit


def check_reading(name, job, first, reading):
    if job.is_hourly():
        assert 60 * job.reading.least <= start_of(reading) - first.instant() <= 60 * job.reading.most, reading
    else:
        assert job.reading.least <= (reading.day - first.day).days <= job.reading.most, reading
    assert reading.hours.ends - reading.hours.starts == job.reading.minutes, reading
    assert reading.what == f"{name}: reading (follows {day_text(first.day)})", reading


def start_of(entry):
    return 1440 * entry.day.toordinal() + entry.hours.starts


def job_name(visit):
    return visit.what.split(" (")[0].removesuffix(": reading")


def timed_days(request, visits):
    return {visit.day for visit in visits if request.jobs[job_name(visit)].is_hourly()}


def check_starts(request, stays):
    """Works out the earliest starts in the printed order, which is the file's unless the day is timed."""
    visits = [visit for stay in stays for visit in stay[1:-1]]
    numbers = {name: number for number, name in enumerate(request.jobs)}
    timed = timed_days(request, visits)
    waits = []  # Each is (a, b, minutes), where b starts at least so long after a.
    for earlier, later in zip(visits, visits[1:]):
        if earlier.day == later.day:
            assert earlier.day in timed or numbers[job_name(earlier)] < numbers[job_name(later)], later
            waits.append((earlier, later, earlier.hours.ends - earlier.hours.starts))

    firsts = {}
    for visit in visits:
        job, first = request.jobs[job_name(visit)], firsts.setdefault(job_name(visit), visit)
        if job.is_hourly() and first != visit:
            waits += [(first, visit, 60 * job.reading.least), (visit, first, -60 * job.reading.most)]

    starts = {
        visit: max(
            1440 * out.day.toordinal() + out.hours.ends, 1440 * visit.day.toordinal() + request.work_hours.starts
        )
        for out, *stay_visits, _ in stays
        for visit in stay_visits
    }
    for visit in visits:
        job = request.jobs[job_name(visit)]
        if job.is_owed() and job.is_hourly():
            starts[visit] = max(starts[visit], job.done[0].instant() + 60 * job.reading.least)
    while late := [(b, starts[a] + minutes) for a, b, minutes in waits if starts[b] < starts[a] + minutes]:
        starts.update(late)
    for visit in visits:
        assert start_of(visit) == starts[visit], visit


def booked_work(request, visits):
    booked = Booked({}, timed_days(request, visits))
    for visit in visits:
        booked.visits.setdefault(visit.day, []).append(visit.hours)
    return booked


def check_reasons(request, visits, listed):
    booked = booked_work(request, visits)
    owed = booked_work(request, [visit for visit in visits if request.jobs[job_name(visit)].is_owed()])
    island = Island(request)
    for name, printed in listed:
        expected = island.reason(request.jobs[name], owed if request.jobs[name].is_owed() else booked)
        assert printed == expected, (name, printed, expected or "it could be added")
