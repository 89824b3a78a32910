#!/usr/bin/env python3
"""Plans files in which a third of the jobs are tests with a gap in hours, and checks what's printed."""
import random
from concurrent.futures import ProcessPoolExecutor
from datetime import timedelta

from audit import Score
from ordinary_years import check, year_with_no_jobs
from vet_file import DAILY, Job, Period, Reading, period, random_period


def year(job_count, max_nights, least, most):
    rng = random.Random(f"tests {job_count} {max_nights}")
    request = year_with_no_jobs(rng, max_nights)
    for number in range(job_count):
        first = random_period(rng, period("2027-03-26", "2028-02-15"), longest=1).first
        window = Period(first, first + timedelta(rng.randint(7, 60)))
        reading = rng.choice([None, None, None, Reading(60, 21, 28)])
        if number % 3 == 0:
            reading = Reading(15 * rng.randint(2, 8), least, most, "hours")
        request.jobs[f"farm {number}"] = Job(15 * rng.randint(2, 16), window, reading)
    return request


def crowded_fortnight():
    """Its days have dozens of short visits, whose exact gaps leave few of their orders possible."""
    rng = random.Random(1)
    request = year_with_no_jobs(rng, max_nights=3)
    request.away = []
    for number in range(150):
        reading = Reading(rng.randint(20, 60), 72, 72, "hours") if number % 3 == 0 else None
        request.jobs[f"farm {number}"] = Job(rng.randint(20, 60), period("2027-06-02", "2027-06-12"), reading)
    return request


def overbooked_summer():
    """It has short windows, times to the minute, and gaps that aren't whole days."""
    rng = random.Random(2)
    request = year_with_no_jobs(rng, max_nights=2)
    request.seasons = [request.seasons[0]._replace(services=DAILY)]
    request.no_ferry = [random_period(rng, request.period(), longest=3) for _ in range(10)]
    request.away = [random_period(rng, request.period(), longest=4) for _ in range(5)]
    for number in range(300):
        least = max(24 * rng.randint(1, 5) + rng.randint(-7, 7), 24)
        reading = Reading(rng.randint(20, 240), least, least + rng.choice([0, 2, 8, 30]), "hours")
        window = random_period(rng, request.period(), longest=4)
        request.jobs[f"farm {number}"] = Job(rng.randint(20, 400), window, reading if number % 3 == 0 else None)
    return request


# The limits come from the search's own results with a few seeds, and aren't known to be the best.
if __name__ == "__main__":
    cases = [
        (year(60, 0, 68, 76), Score(booked=55, crossings=58, nights=0)),
        (year(150, 3, 68, 76), Score(booked=148, crossings=42, nights=50)),
        (year(150, 4, 72, 72), Score(booked=149, crossings=38, nights=56)),
        (crowded_fortnight(), Score(booked=122, crossings=8, nights=8)),
        (overbooked_summer(), Score(booked=196, crossings=110, nights=94)),
    ]
    with ProcessPoolExecutor(4) as pool:
        list(pool.map(check, cases))
