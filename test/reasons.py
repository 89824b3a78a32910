"""Works out why a job can't be booked, by trying every day for it and every stay that she could make."""
from collections import Counter
from datetime import timedelta

TOO_LONG = "it has a visit that's longer than a working day"
OUTSIDE_TIMETABLE = "its window is outside the timetable's seasons"
NO_STAY = "no possible stay has enough working time in its window"
NO_FOLLOW_UP = "no possible stay fits its follow-up at the required gap"
CROWDED_OUT = "no room was found for it beside the jobs that are booked"


class Island:
    def __init__(self, request):
        self.request = request
        self.days = request.period().days()
        self.stays_from = [list(self.possible_stays(first)) for first in range(len(self.days))]

    def possible_stays(self, first):
        """Yields each stay that could begin on this day, as the working minutes of each of its days."""
        request = self.request
        for nights in range(min(request.max_nights + 1, len(self.days) - first)):
            days = self.days[first : first + nights + 1]
            if request.is_away(days[-1]):
                return
            for out in request.boats("out", days[0]):
                for back in request.boats("back", days[-1]):
                    yield [
                        self.working_minutes(day, out.ends - 1440 * n, back.starts + 1440 * (nights - n))
                        for n, day in enumerate(days)
                    ]

    def working_minutes(self, day, lands, leaves):
        work = self.request.work_hours
        return max(min(work.ends, leaves) - max(work.starts, lands), 0) if self.request.works_on(day) else 0

    def has_stays_for(self, minutes_by_day):
        if not all(map(self.request.period().has, minutes_by_day)):
            return False
        work = [minutes_by_day[day] for day in self.days]
        free_on = {0}  # The days that she can begin at home, with all the earlier work done.
        for first, stays in enumerate(self.stays_from):
            if first in free_on:
                if work[first] == 0:
                    free_on.add(first + 1)
                for room in stays:
                    if all(work[first + n] <= minutes for n, minutes in enumerate(room)):
                        free_on.add(first + len(room))
        return len(work) in free_on

    def can_add(self, job, work):
        for day in job.window.days():
            with_first = work + Counter({day: job.minutes})
            if not self.has_stays_for(with_first):
                continue
            if not job.reading:
                return True
            for gap in range(job.reading.least, job.reading.most + 1):
                if self.has_stays_for(with_first + Counter({day + timedelta(gap): job.reading.minutes})):
                    return True
        return False

    def reason(self, job, booked_work):
        """Returns None if the job could be added, with the booked work left on its days."""
        work = self.request.work_hours
        if max(job.minutes, job.reading.minutes if job.reading else 0) > work.ends - work.starts:
            return TOO_LONG
        if not any(map(self.request.period().has, job.window.days())):
            return OUTSIDE_TIMETABLE
        if not self.can_add(job._replace(reading=None), Counter()):
            return NO_STAY
        if not self.can_add(job, Counter()):
            return NO_FOLLOW_UP
        if not self.can_add(job, booked_work):
            return CROWDED_OUT
        return None
