#!/usr/bin/env python3
"""Plans whole years, changes them, and checks what's printed when they're planned again with --keep."""
from concurrent.futures import ProcessPoolExecutor
from dataclasses import replace
from datetime import timedelta

from audit import audited_plan, job_name
from records import check_replan
from vet_file import Done, Job, Period
from years import crowded_fortnight, ordinary_year, tb_year


def with_extra_job(request, plan):
    """It's due on just one day, which has other work."""
    day = list(plan.visits.values())[len(plan.visits) // 2].day
    return replace(request, jobs=request.jobs | {"extra": Job(180, Period(day, day))})


def after_a_storm(request, plan):
    """She follows the plan until a test a third of the way through, and then nothing sails for two days."""
    test = plan.test_a_third_through()
    start = test.day + timedelta(1)
    jobs = dict(request.jobs)
    for visit in plan.visits.values():
        if visit.day < start:
            job = jobs[job_name(visit)]
            jobs[job_name(visit)] = job._replace(done=job.done + (Done(visit.day, visit.hours.starts),))
    storm = Period(start, start + timedelta(1))
    return replace(request, jobs=jobs, start=start, no_ferry=request.no_ferry + [storm])


def check_unchanged_and_changed(request, records):
    plan = audited_plan(request)
    again = audited_plan(request, old=plan)
    assert again.score.booked > plan.score.booked or (again.moved == 0 and again.score <= plan.score), again.score

    for change, (booked, moved) in records.items():
        check_replan(change(request, plan), plan, booked, moved)


# The limits are on jobs booked and visits moved. They're the search's own results, and not known to be the best.
if __name__ == "__main__":
    cases = [
        (crowded_fortnight(), {with_extra_job: (123, 114), after_a_storm: (17, 49)}),
        (tb_year(150, 3, 68, 76), {with_extra_job: (149, 1), after_a_storm: (97, 4)}),
        (tb_year(150, 4, 72, 72), {with_extra_job: (150, 2), after_a_storm: (93, 11)}),
        (ordinary_year(150, 3), {with_extra_job: (150, 1), after_a_storm: (95, 5)}),
        (ordinary_year(60, 4), {with_extra_job: (61, 1), after_a_storm: (40, 5)}),
    ]
    with ProcessPoolExecutor(4) as pool:
        list(pool.map(check_unchanged_and_changed, *zip(*cases)))
