"""Requests that several scripts plan. Their records depend on the seeds, and on the order of the random draws."""
import random
from datetime import timedelta

from vet_file import SUMMER, WINTER, Job, Period, Reading, Request, Season, period, random_period


def year_with_no_jobs(rng, max_nights):
    seasons = [
        Season(period("2027-03-26", "2027-10-24"), SUMMER),
        Season(period("2027-10-25", "2028-03-23"), WINTER),
    ]
    request = Request(seasons, max_nights, no_ferry=[period("2027-12-24", "2028-01-02")])
    request.away = [random_period(rng, request.period(), longest=10) for _ in range(3)]
    return request


def random_year(rng, job_count, max_nights, choose_reading):
    """`choose_reading` is given a job's number, and returns its follow-up or None."""
    request = year_with_no_jobs(rng, max_nights)
    for number in range(job_count):
        first = random_period(rng, period("2027-03-26", "2028-02-15"), longest=1).first
        window = Period(first, first + timedelta(rng.randint(7, 60)))
        reading = choose_reading(number)
        request.jobs[f"farm {number}"] = Job(15 * rng.randint(2, 16), window, reading)
    return request


def ordinary_year(job_count, max_nights):
    """All of its gaps are in days."""
    rng = random.Random(f"{job_count} {max_nights}")
    readings = [None, None, None, Reading(90, 3, 3), Reading(60, 21, 28)]
    return random_year(rng, job_count, max_nights, lambda _: rng.choice(readings))


def tb_year(job_count, max_nights, least_hours, most_hours):
    """Every third job is a test with this gap in hours."""
    rng = random.Random(f"tests {job_count} {max_nights}")

    def choose_reading(number):
        booster = rng.choice([None, None, None, Reading(60, 21, 28)])
        return Reading(15 * rng.randint(2, 8), least_hours, most_hours, "hours") if number % 3 == 0 else booster

    return random_year(rng, job_count, max_nights, choose_reading)


def crowded_fortnight():
    """Its days have dozens of short visits, whose exact gaps leave few of their orders possible."""
    rng = random.Random(1)
    request = year_with_no_jobs(rng, max_nights=3)
    request.away = []
    for number in range(150):
        reading = Reading(rng.randint(20, 60), 72, 72, "hours") if number % 3 == 0 else None
        request.jobs[f"farm {number}"] = Job(rng.randint(20, 60), period("2027-06-02", "2027-06-12"), reading)
    return request
