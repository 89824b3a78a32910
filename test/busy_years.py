#!/usr/bin/env python3
"""Plans overbooked years with the built program, and checks the rules on the text it prints."""
import random
from datetime import date, timedelta

from audit import Score
from records import check_plan
from vet_file import DAILY, SUMMER, WINTER, Job, Period, Reading, Request, Season, period, random_period


def two_busy_years():
    rng = random.Random(1)
    seasons = [
        Season(period("2027-03-26", "2027-10-24"), SUMMER),
        Season(period("2027-10-25", "2028-03-23"), WINTER),
        Season(period("2028-03-24", "2028-10-22"), SUMMER),
        Season(period("2028-10-23", "2029-03-22"), WINTER),
    ]
    request = Request(seasons, max_nights=4)
    for number in range(1500):
        first = date(2027, 3, 26) + timedelta(rng.randrange(730))
        reading = rng.choice([None, None, None, Reading(60, 3, 3), Reading(60, 21, 28)])
        minutes = 30 * rng.randint(1, 8)
        window = Period(first, first + timedelta(rng.randrange(60)))
        request.jobs[f"farm {number}"] = Job(minutes, window, reading)
    return request


def broken_up_year():
    """It has many no-ferry and away days, short windows, and times to the minute."""
    rng = random.Random(2)
    seasons = [
        Season(period("2027-03-26", "2027-10-24"), DAILY),
        Season(period("2027-10-25", "2028-03-23"), WINTER),
    ]
    request = Request(seasons, max_nights=2)
    request.no_ferry = [random_period(rng, request.period(), longest=3) for _ in range(15)]
    request.away = [random_period(rng, request.period(), longest=4) for _ in range(10)]
    for number in range(500):
        least = rng.randint(1, 7)
        reading = Reading(rng.randint(20, 360), least, least + rng.randrange(2))
        window = random_period(rng, period("2027-03-16", "2028-04-02"), longest=4)
        request.jobs[f"farm {number}"] = Job(rng.randint(20, 620), window, rng.choice([None, reading]))
    return request


# A plan that listed everything would keep every rule.
check_plan(two_busy_years(), Score(booked=1400, crossings=230, nights=385))
check_plan(broken_up_year(), Score(booked=155, crossings=164, nights=105))
