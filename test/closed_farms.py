#!/usr/bin/env python3
"""Plans whole years with not-on lines, and checks what's printed."""
import random
from concurrent.futures import ProcessPoolExecutor
from dataclasses import replace

from audit import Score, audited_plan, job_name
from records import check_plan, check_replan
from vet_file import Period
from years import ordinary_year, tb_year


def with_closed_days(request, share):
    """Each job has a line for that share of the year's days, in no order."""
    rng = random.Random(share)
    days = [Period(day, day) for day in request.period().days()]
    count = round(share * len(days))
    jobs = {name: job._replace(not_on=tuple(rng.sample(days, count))) for name, job in request.jobs.items()}
    return replace(request, jobs=jobs)


def check_phone_call(request, booked, moved):
    """A farmer can't keep the day of a test that's a third of the way through the plan."""
    plan = audited_plan(request)
    test = plan.test_a_third_through()
    job = request.jobs[job_name(test)]._replace(not_on=(Period(test.day, test.day),))
    check_replan(replace(request, jobs=request.jobs | {job_name(test): job}), plan, booked, moved)


# The limits are the search's own results, and not known to be the best.
if __name__ == "__main__":
    with ProcessPoolExecutor(4) as pool:
        runs = [
            pool.submit(check_plan, with_closed_days(tb_year(150, 3, 68, 76), 0.15), Score(147, 42, 51)),
            pool.submit(check_plan, with_closed_days(ordinary_year(150, 3), 0.7), Score(132, 62, 57)),
            pool.submit(check_phone_call, tb_year(150, 3, 68, 76), booked=148, moved=2),
            pool.submit(check_phone_call, ordinary_year(60, 4), booked=60, moved=2),
        ]
        for run in runs:
            run.result()
