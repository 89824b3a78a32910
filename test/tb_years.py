#!/usr/bin/env python3
"""Plans files in which a third of the jobs are tests with a gap in hours, and checks what's printed."""
import random
from concurrent.futures import ProcessPoolExecutor
from datetime import timedelta

from audit import Score
from records import check_plan
from vet_file import DAILY, Job, Reading, random_period
from years import crowded_fortnight, tb_year, year_with_no_jobs


def overbooked_summer():
    """It has short windows, times to the minute, and gaps that aren't whole days."""
    rng = random.Random(2)
    request = year_with_no_jobs(rng, max_nights=2)
    request.seasons = [request.seasons[0]._replace(services=DAILY)]
    request.no_ferry = [random_period(rng, request.period(), longest=3) for _ in range(10)]
    request.away = [random_period(rng, request.period(), longest=4) for _ in range(5)]
    for number in range(300):
        least = max(24 * rng.randint(1, 5) + rng.randint(-7, 7), 24)
        reading = Reading(rng.randint(20, 240), least, least + rng.choice([0, 2, 8, 30]), "hours")
        window = random_period(rng, request.period(), longest=4)
        request.jobs[f"farm {number}"] = Job(rng.randint(20, 400), window, reading if number % 3 == 0 else None)
    return request


# The limits come from the search's own results with a few seeds, and aren't known to be the best.
if __name__ == "__main__":
    cases = [
        (tb_year(60, 0, 68, 76), Score(booked=55, crossings=58, nights=0)),
        (tb_year(150, 3, 68, 76), Score(booked=148, crossings=42, nights=50)),
        (tb_year(150, 4, 72, 72), Score(booked=149, crossings=38, nights=56)),
        (crowded_fortnight(), Score(booked=122, crossings=8, nights=8)),
        (overbooked_summer(), Score(booked=196, crossings=110, nights=94)),
    ]
    with ProcessPoolExecutor(4) as pool:
        list(pool.map(check_plan, *zip(*cases)))
