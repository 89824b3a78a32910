"""Works out why a job can't be booked, by trying every day for it and every stay that she could make."""
from collections import Counter
from datetime import timedelta
from itertools import product
from typing import NamedTuple

from vet_file import Hours

OVERDUE = "it was due before the plan starts"
TOO_LONG = "it has a visit that's longer than a working day"
OUTSIDE_TIMETABLE = "its window is outside the timetable's seasons"
NO_STAY = "no possible stay has enough working time in its window"
NO_FOLLOW_UP = "no possible stay fits its follow-up at the required gap"
FARM_CLOSED = "its farm can't take it on any day that would do"
CROWDED_OUT = "no room was found for it beside the jobs that are booked"


class Booked(NamedTuple):
    """The hours of each day's visits, in order, and the days on which they have to keep them."""

    visits: dict
    timed_days: set

    def work(self):
        return Counter({day: sum(map(length, visits)) for day, visits in self.visits.items()})

    def spans(self):
        return {day: Hours(self.visits[day][0].starts, self.visits[day][-1].ends) for day in self.timed_days}

    def openings(self, day, free, minutes):
        """Returns the soonest and the latest start of each way to add a visit within the free hours."""
        visits = self.visits.get(day, [])
        if day in self.timed_days:
            holes = zip([free.starts] + [each.ends for each in visits], [each.starts for each in visits] + [free.ends])
        else:
            sums = {0}
            for visit in visits:
                sums |= {ahead + length(visit) for ahead in sums}
            holes = [(free.starts + ahead, free.ends - (max(sums) - ahead)) for ahead in sums]
        return [(starts, ends - minutes) for starts, ends in holes if ends - starts >= minutes]


NOTHING_BOOKED = Booked({}, set())


def length(hours):
    return max(hours.ends - hours.starts, 0)


def holds(free, span):
    return span is None or (free.starts <= span.starts and span.ends <= free.ends)


def can_keep_hours(reading, days_apart, firsts, seconds):
    least, most = (60 * hours - 1440 * days_apart for hours in (reading.least, reading.most))
    return any(
        latest - first_soonest >= least and soonest - first_latest <= most
        for (first_soonest, first_latest), (soonest, latest) in product(firsts, seconds)
    )


def is_overdue(job, start):
    if not job.is_owed():
        return job.window.last < start
    if job.is_hourly():
        return job.done[0].instant() + 60 * job.reading.most < 1440 * start.toordinal()
    return job.done[0].day + timedelta(job.reading.most) < start


class Island:
    def __init__(self, request):
        self.request = request
        self.days = request.period().days()
        self.stays_from = [list(self.possible_stays(first)) for first in range(len(self.days))]
        self.hours_on_offer = {day: set() for day in self.days}
        for first, stays in enumerate(self.stays_from):
            for stay in stays:
                for day, free in zip(self.days[first:], stay):
                    self.hours_on_offer[day].add(free)

    def possible_stays(self, first):
        """Yields each stay that could begin on this day, as the working hours of each of its days."""
        request = self.request
        for nights in range(min(request.max_nights + 1, len(self.days) - first)):
            days = self.days[first : first + nights + 1]
            if request.is_away(days[-1]):
                return
            for out in request.boats("out", days[0]):
                for back in request.boats("back", days[-1]):
                    yield [
                        self.working_hours(day, out.ends - 1440 * n, back.starts + 1440 * (nights - n))
                        for n, day in enumerate(days)
                    ]

    def working_hours(self, day, lands, leaves):
        work = self.request.work_hours
        return Hours(max(work.starts, lands), min(work.ends, leaves)) if self.request.works_on(day) else Hours(0, 0)

    def has_stays_for(self, minutes_by_day, spans):
        """`spans` has the hours that she has to be free for, on the days that have any."""
        if not all(map(self.request.period().has, minutes_by_day)):
            return False
        work = [minutes_by_day[day] for day in self.days]
        span = [spans.get(day) for day in self.days]
        free_on = {0}  # The days that she can begin at home, with all the earlier work done.
        for first, stays in enumerate(self.stays_from):
            if first in free_on:
                if work[first] == 0:
                    free_on.add(first + 1)
                for stay in stays:
                    if all(work[n] <= length(free) and holds(free, span[n]) for n, free in enumerate(stay, first)):
                        free_on.add(first + len(stay))
        return len(work) in free_on

    def can_add(self, job, booked):
        work, spans = booked.work(), booked.spans()
        for day in [job.done[0].day] if job.is_owed() else job.window.days():
            first = {} if job.is_owed() else {day: job.minutes}
            if not self.has_stays_for(work + Counter(first), spans):
                continue
            ways = [first]
            if job.reading:
                ways = [first | {day + timedelta(gap): job.reading.minutes} for gap in job.reading.day_gaps()]
            for way in ways:
                if any(map(job.is_closed_on, way)):
                    continue
                more = work + Counter(way)
                if self.has_stays_for(more, spans) and self.has_times(job, way, booked, more, spans):
                    return True
        return False

    def has_times(self, job, way, booked, work, spans):
        """Tries all the hours that a stay could give her on the way's one or two days."""
        offers = [[free for free in self.hours_on_offer[day] if holds(free, spans.get(day))] for day in way]
        days = [done.day for done in job.done] + list(way)
        for choice in product(*offers):
            starts = [[(done.minute, done.minute)] for done in job.done]
            starts += [booked.openings(day, free, way[day]) for day, free in zip(way, choice)]
            if job.is_hourly() and not can_keep_hours(job.reading, (max(days) - min(days)).days, *starts):
                continue
            if all(starts) and self.has_stays_for(work, spans | dict(zip(way, choice))):
                return True
        return False

    def reason(self, job, booked):
        """Returns None if the job could be added, with the booked visits left where they are."""
        work = self.request.work_hours
        if is_overdue(job, self.request.start):
            return OVERDUE
        if max(0 if job.is_owed() else job.minutes, job.reading.minutes if job.reading else 0) > work.ends - work.starts:
            return TOO_LONG
        if not job.is_owed() and not any(map(self.request.period().has, job.window.days())):
            return OUTSIDE_TIMETABLE
        if not job.is_owed() and not self.can_add(job._replace(reading=None, not_on=()), NOTHING_BOOKED):
            return NO_STAY
        if not self.can_add(job._replace(not_on=()), NOTHING_BOOKED):
            return NO_FOLLOW_UP
        if not self.can_add(job, NOTHING_BOOKED):
            return FARM_CLOSED
        if not self.can_add(job, booked):
            return CROWDED_OUT
        return None
