#!/usr/bin/env python3
"""Plans whole years, changes them, and checks what's printed when they're planned again with --keep."""
from concurrent.futures import ProcessPoolExecutor
from dataclasses import replace
from datetime import timedelta

from audit import audited_plan, job_name
from ordinary_years import random_year
from tb_years import crowded_fortnight, year
from vet_file import Done, Job, Period


def with_extra_job(request, plan):
    """It's due on just one day, which has other work."""
    day = list(plan.visits.values())[len(plan.visits) // 2].day
    return replace(request, jobs=request.jobs | {"extra": Job(180, Period(day, day))})


def after_a_storm(request, plan):
    """She follows the plan until a test a third of the way through, and then nothing sails for two days."""
    visits = list(plan.visits.values())
    test = next(visit for visit in visits[len(visits) // 3 :] if " (reading on " in visit.what)
    start = test.day + timedelta(1)
    jobs = dict(request.jobs)
    for visit in visits:
        if visit.day < start:
            job = jobs[job_name(visit)]
            jobs[job_name(visit)] = job._replace(done=job.done + (Done(visit.day, visit.hours.starts),))
    storm = Period(start, start + timedelta(1))
    return replace(request, jobs=jobs, start=start, no_ferry=request.no_ferry + [storm])


def check(case):
    request, limits = case
    plan = audited_plan(request)
    again = audited_plan(request, old=plan)
    assert again.score.booked > plan.score.booked or (again.moved == 0 and again.score <= plan.score), again.score

    for change, (booked, moved) in limits.items():
        replan = audited_plan(change(request, plan), old=plan)
        assert (-replan.score.booked, replan.moved) <= (-booked, moved), (change, replan.score, replan.moved)


# The limits are on jobs booked and visits moved. They're the search's own results, and not known to be the best.
if __name__ == "__main__":
    cases = [
        (crowded_fortnight(), {with_extra_job: (123, 114), after_a_storm: (17, 49)}),
        (year(150, 3, 68, 76), {with_extra_job: (149, 1), after_a_storm: (97, 4)}),
        (year(150, 4, 72, 72), {with_extra_job: (150, 2), after_a_storm: (93, 11)}),
        (random_year(150, 3), {with_extra_job: (150, 1), after_a_storm: (95, 5)}),
        (random_year(60, 4), {with_extra_job: (61, 1), after_a_storm: (40, 5)}),
    ]
    with ProcessPoolExecutor(4) as pool:
        list(pool.map(check, cases))
