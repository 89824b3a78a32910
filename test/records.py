"""Checks that a plan or a replan keeps the rules, and is as good as a script's record for it."""
from audit import audited_plan, audited_score


def check_plan(request, record):
    score = audited_score(request)
    assert (
        score.booked >= record.booked and score.crossings <= record.crossings and score.nights <= record.nights
    ), f"{len(request.jobs)} jobs, with up to {request.max_nights} nights: got {score}, but {record} is possible"


def check_replan(request, old, booked, moved):
    """One more job is worth any number of moves."""
    replan = audited_plan(request, old)
    assert (-replan.score.booked, replan.moved) <= (-booked, moved), (
        f"got {replan.score} with {replan.moved} moves, but {booked} jobs with {moved} moves is possible"
    )
