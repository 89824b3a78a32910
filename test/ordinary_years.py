#!/usr/bin/env python3
"""Checks that the plan for an ordinary year of 30 to 150 jobs has few crossings and nights."""
import random
from concurrent.futures import ProcessPoolExecutor
from datetime import timedelta

from audit import Score, audited_score
from reasons import Island, length
from vet_file import SUMMER, WINTER, Job, Period, Reading, Request, Season, period, random_period


def year_with_no_jobs(rng, max_nights):
    seasons = [
        Season(period("2027-03-26", "2027-10-24"), SUMMER),
        Season(period("2027-10-25", "2028-03-23"), WINTER),
    ]
    request = Request(seasons, max_nights, no_ferry=[period("2027-12-24", "2028-01-02")])
    request.away = [random_period(rng, request.period(), longest=10) for _ in range(3)]
    return request


def random_year(job_count, max_nights):
    rng = random.Random(f"{job_count} {max_nights}")
    request = year_with_no_jobs(rng, max_nights)
    for number in range(job_count):
        first = random_period(rng, period("2027-03-26", "2028-02-15"), longest=1).first
        window = Period(first, first + timedelta(rng.randint(7, 60)))
        reading = rng.choice([None, None, None, Reading(90, 3, 3), Reading(60, 21, 28)])
        request.jobs[f"farm {number}"] = Job(15 * rng.randint(2, 16), window, reading)
    return request


def year_with_known_plan(job_count, max_nights):
    """Chooses a stay in each four weeks, and makes jobs that fit them. Returns that plan's score too.

    No plan can book them all with fewer crossings, since each of those four weeks has a job of its own,
    whose window is too far from the next one's for a stay to reach both.
    """
    rng = random.Random(f"known {job_count} {max_nights}")
    request = year_with_no_jobs(rng, max_nights)
    island = Island(request)
    spare, nights = {}, []
    for start in range(0, len(island.days) - 27, 28):
        end = start + 27 - max_nights
        rooms = [(first, list(map(length, stay))) for first in range(start, end) for stay in island.stays_from[first]]
        first, room = rng.choice([(first, room) for first, room in rooms if room[0]])
        spare.update((island.days[first + n], minutes) for n, minutes in enumerate(room))
        nights.append(len(room) - 1)
        spare[island.days[first]] -= 30
        request.jobs[f"farm {len(request.jobs)}"] = Job(30, Period(island.days[start], island.days[end]))

    longest = min(3 * sum(spare.values()) // (2 * job_count), 240)  # This leaves the stays nearly full.
    while len(request.jobs) < job_count:
        minutes = rng.randint(15, longest)
        days = [day for day in spare if spare[day] >= minutes]
        day = rng.choice(days)
        spare[day] -= minutes
        reading = None
        for least, most in rng.choice([[], [(3, 3), (21, 28)]]):
            if later := [each for each in days if least <= (each - day).days <= most]:
                spare[later[0]] -= minutes
                reading = Reading(minutes, least, most)
                break
        window = Period(day - timedelta(rng.randrange(30)), day + timedelta(rng.randrange(30)))
        request.jobs[f"farm {len(request.jobs)}"] = Job(minutes, window, reading)
    return request, Score(job_count, 2 * len(nights), sum(nights))


def check(case):
    request, limit = case
    score = audited_score(request)
    assert (
        score.booked >= limit.booked and score.crossings <= limit.crossings and score.nights <= limit.nights
    ), f"{len(request.jobs)} jobs, with up to {request.max_nights} nights: got {score}, but {limit} is possible"


# By the number of jobs and the most nights in a stay. These are the search's own results, and not known
# to be the best. Five seeds for it agreed on the jobs and the crossings, and the nights are their most.
RECORDS = {
    (30, 0): Score(booked=29, crossings=42, nights=0),
    (30, 3): Score(booked=30, crossings=22, nights=21),
    (45, 2): Score(booked=43, crossings=38, nights=7),
    (60, 1): Score(booked=51, crossings=64, nights=1),
    (60, 4): Score(booked=60, crossings=24, nights=29),
    (90, 3): Score(booked=90, crossings=36, nights=36),
    (120, 2): Score(booked=109, crossings=74, nights=14),
    (150, 3): Score(booked=149, crossings=36, nights=47),
}

if __name__ == "__main__":
    cases = [(random_year(*size), record) for size, record in RECORDS.items()]
    cases += [year_with_known_plan(*size) for size in [(30, 1), (60, 3), (100, 4), (150, 3)]]
    with ProcessPoolExecutor(4) as pool:
        list(pool.map(check, cases))
