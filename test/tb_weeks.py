#!/usr/bin/env python3
"""Checks that a week or two of TB tests are all booked, when they all fit."""
from concurrent.futures import ProcessPoolExecutor

from audit import audited_score
from vet_file import Job, Reading, Request, Season, Service, hours, period

# With so few boats back, where one stay ends decides which days the next can have.
BOATS = [
    Service("out", "tue wed thu sat", hours("09:30", "10:15")),
    Service("back", "mon thu", hours("10:00", "12:30")),
    Service("back", "wed thu", hours("12:45", "14:00")),
]


def tests_due(window, max_nights, durations):
    request = Request([Season(period("2027-03-26", "2027-10-24"), BOATS)], max_nights)
    for number, (test, reading) in enumerate(durations, 1):
        request.jobs[f"f{number}"] = Job(test, window, Reading(reading, 68, 76, "hours"))
    return request


def hundred_short_tests():
    durations = [(10 + 2 * i % 51, 10 + 11 * i % 51) for i in range(1, 101)]
    return tests_due(period("2027-04-05", "2027-04-18"), 12, durations)


def listed_count(request):
    return len(request.jobs) - audited_score(request).booked


if __name__ == "__main__":
    cases = [tests_due(period("2027-04-06", "2027-04-12"), 6, [(180, 180)] * 8), hundred_short_tests()]
    with ProcessPoolExecutor(4) as pool:
        listed = list(pool.map(listed_count, cases))
    assert not any(listed), listed
