#!/usr/bin/env python3
"""Checks that a week or two of TB tests are all booked, when they all fit."""
import random
from concurrent.futures import ProcessPoolExecutor
from datetime import timedelta

from audit import audited_score
from reasons import Island
from vet_file import Job, Period, Reading, Request, Season, Service, hours, period, random_period

# With so few boats back, where one stay ends decides which days the next can have.
BOATS = [
    Service("out", "tue wed thu sat", hours("09:30", "10:15")),
    Service("back", "mon thu", hours("10:00", "12:30")),
    Service("back", "wed thu", hours("12:45", "14:00")),
]


def tests_due(window, max_nights, durations):
    request = Request([Season(period("2027-03-26", "2027-10-24"), BOATS)], max_nights)
    for number, (test, reading) in enumerate(durations, 1):
        request.jobs[f"f{number}"] = Job(test, window, Reading(reading, 68, 76, "hours"))
    return request


def hundred_short_tests():
    durations = [(10 + 2 * i % 51, 10 + 11 * i % 51) for i in range(1, 101)]
    return tests_due(period("2027-04-05", "2027-04-18"), 12, durations)


def shuffled(request, seed):
    jobs = list(request.jobs.items())
    random.Random(seed).shuffle(jobs)
    request.jobs = dict(jobs)
    return request


def random_slots(rng, island, window, minutes):
    """Chooses a run of stays, and returns for each of their days when its visits could start."""
    slots = {}
    at = island.days.index(window.first) - rng.randrange(4)
    while island.days[at] <= window.last + timedelta(3):
        stay = rng.choice(island.stays_from[at] + [[]])
        for day, free in zip(island.days[at:], stay):
            slots[day] = list(range(free.starts, free.ends - minutes + 1, minutes))
        at += max(len(stay), 1)
    return slots


def fill_with_pairs(slots, window):
    """Gives each test the first slot that's left 68 to 76 hours later. Returns how many got one."""
    count = 0
    for day in window.days():
        readings = slots.get(day + timedelta(3), [])
        for test in slots.get(day, []):
            if in_time := [reading for reading in readings if abs(reading - test) <= 4 * 60]:
                readings.remove(in_time[0])
                count += 1
    return count


def tests_with_known_plan(seed):
    """It has as many as the fullest of some random plans."""
    rng = random.Random(seed)
    first = random_period(rng, period("2027-04-05", "2027-04-11"), longest=1).first
    window = Period(first, first + timedelta(rng.randint(4, 9)))
    max_nights, minutes = rng.randint(3, 9), rng.choice([120, 180, 240])
    island = Island(tests_due(window, max_nights, []))
    count = max(fill_with_pairs(random_slots(rng, island, window, minutes), window) for _ in range(500))
    return tests_due(window, max_nights, [(minutes, minutes)] * count)


def listed_count(request):
    return len(request.jobs) - audited_score(request).booked


# The search doesn't promise to book every job that fits, so these are a fixed sample.
if __name__ == "__main__":
    cases = [tests_due(period("2027-04-06", "2027-04-12"), 6, [(180, 180)] * 8), hundred_short_tests()]
    cases += [shuffled(hundred_short_tests(), seed) for seed in range(6)]
    cases += [tests_with_known_plan(seed) for seed in range(60)]
    with ProcessPoolExecutor(4) as pool:
        listed = list(pool.map(listed_count, cases))
    assert not any(listed), listed
