#!/usr/bin/env python3
"""Checks that the plan for an ordinary year of 30 to 150 jobs has few crossings and nights."""
import random
from concurrent.futures import ProcessPoolExecutor
from datetime import timedelta

from audit import Score
from reasons import Island, length
from records import check_plan
from vet_file import Job, Period, Reading
from years import ordinary_year, year_with_no_jobs


def year_with_known_plan(job_count, max_nights):
    """Chooses a stay in each four weeks, and makes jobs that fit them. Returns that plan's score too.

    No plan can book them all with fewer crossings, since each of those four weeks has a job of its own,
    whose window is too far from the next one's for a stay to reach both.
    """
    rng = random.Random(f"known {job_count} {max_nights}")
    request = year_with_no_jobs(rng, max_nights)
    island = Island(request)
    spare, nights = {}, []
    for start in range(0, len(island.days) - 27, 28):
        end = start + 27 - max_nights
        rooms = [(first, list(map(length, stay))) for first in range(start, end) for stay in island.stays_from[first]]
        first, room = rng.choice([(first, room) for first, room in rooms if room[0]])
        spare.update((island.days[first + n], minutes) for n, minutes in enumerate(room))
        nights.append(len(room) - 1)
        spare[island.days[first]] -= 30
        request.jobs[f"farm {len(request.jobs)}"] = Job(30, Period(island.days[start], island.days[end]))

    longest = min(3 * sum(spare.values()) // (2 * job_count), 240)  # This leaves the stays nearly full.
    while len(request.jobs) < job_count:
        minutes = rng.randint(15, longest)
        days = [day for day in spare if spare[day] >= minutes]
        day = rng.choice(days)
        spare[day] -= minutes
        reading = None
        for least, most in rng.choice([[], [(3, 3), (21, 28)]]):
            if later := [each for each in days if least <= (each - day).days <= most]:
                spare[later[0]] -= minutes
                reading = Reading(minutes, least, most)
                break
        window = Period(day - timedelta(rng.randrange(30)), day + timedelta(rng.randrange(30)))
        request.jobs[f"farm {len(request.jobs)}"] = Job(minutes, window, reading)
    return request, Score(job_count, 2 * len(nights), sum(nights))


# By the number of jobs and the most nights in a stay. These are the search's own results, and not known
# to be the best. Five seeds for it agreed on the jobs and the crossings, and the nights are their most.
RECORDS = {
    (30, 0): Score(booked=29, crossings=42, nights=0),
    (30, 3): Score(booked=30, crossings=22, nights=21),
    (45, 2): Score(booked=43, crossings=38, nights=7),
    (60, 1): Score(booked=51, crossings=64, nights=1),
    (60, 4): Score(booked=60, crossings=24, nights=29),
    (90, 3): Score(booked=90, crossings=36, nights=36),
    (120, 2): Score(booked=109, crossings=74, nights=14),
    (150, 3): Score(booked=149, crossings=36, nights=47),
}

if __name__ == "__main__":
    cases = [(ordinary_year(*size), record) for size, record in RECORDS.items()]
    cases += [year_with_known_plan(*size) for size in [(30, 1), (60, 3), (100, 4), (150, 3)]]
    with ProcessPoolExecutor(4) as pool:
        list(pool.map(check_plan, *zip(*cases)))
