"""A request, as the scripts hold it and as the vet would write it. Times are minutes since midnight."""
from dataclasses import dataclass, field
from datetime import date, timedelta
from typing import NamedTuple

WEEKDAYS = "mon tue wed thu fri sat sun".split()


class Period(NamedTuple):
    first: date
    last: date

    def has(self, day):
        return self.first <= day <= self.last

    def days(self):
        return [self.first + timedelta(n) for n in range((self.last - self.first).days + 1)]

    def __str__(self):
        return f"{self.first} to {self.last}"


class Hours(NamedTuple):
    starts: int
    ends: int

    def __str__(self):
        return " to ".join(f"{minute // 60:02}:{minute % 60:02}" for minute in self)


class Service(NamedTuple):
    direction: str
    weekdays: str
    hours: Hours


class Season(NamedTuple):
    period: Period
    services: list


class Reading(NamedTuple):
    minutes: int
    least: int
    most: int
    unit: str = "days"  # or "hours"

    def day_gaps(self):
        if self.unit == "days":
            return range(self.least, self.most + 1)
        return range(self.least // 24, self.most // 24 + 2)


class Done(NamedTuple):
    day: date
    minute: int

    def instant(self):
        return 1440 * self.day.toordinal() + self.minute

    def __str__(self):
        return f"done {self.day}, {self.minute // 60:02}:{self.minute % 60:02}"


class Job(NamedTuple):
    minutes: int
    window: Period
    reading: Reading | None = None
    done: tuple = ()  # a Done for each visit that has been made
    not_on: tuple = ()  # of Periods

    def is_closed_on(self, day):
        return any(days.has(day) for days in self.not_on)

    def is_finished(self):
        return len(self.done) == (2 if self.reading else 1)

    def is_owed(self):
        return bool(self.done) and not self.is_finished()

    def is_hourly(self):
        return bool(self.reading) and self.reading.unit == "hours"


def period(first, last=None):
    return Period(date.fromisoformat(first), date.fromisoformat(last or first))


def minute(text):
    return 60 * int(text[:2]) + int(text[3:])


def hours(starts, ends):
    return Hours(minute(starts), minute(ends))


SUMMER = [
    Service("out", "mon wed fri sat", hours("07:15", "09:30")),
    Service("back", "mon wed fri sat", hours("16:45", "19:00")),
]
WINTER = [
    Service("out", "tue fri", hours("09:00", "11:15")),
    Service("back", "tue fri", hours("14:30", "16:45")),
]

# A day trip has only an hour, so most work needs a night, and the stays get packed end to end.
DAILY = [
    Service("out", " ".join(WEEKDAYS), hours("10:05", "11:58")),
    Service("out", "mon thu", hours("10:20", "11:07")),
    Service("back", " ".join(WEEKDAYS), hours("13:01", "14:54")),
    Service("back", "tue fri", hours("08:40", "10:33")),
]


@dataclass
class Request:
    seasons: list
    max_nights: int
    no_ferry: list = field(default_factory=list)
    away: list = field(default_factory=list)
    jobs: dict = field(default_factory=dict)  # by name
    work_days: str = "mon tue wed thu fri sat"
    work_hours: Hours = hours("08:00", "18:00")
    start: date = date.min

    def unfinished_jobs(self):
        return {name: job for name, job in self.jobs.items() if not job.is_finished()}

    def period(self):
        return Period(self.seasons[0].period.first, self.seasons[-1].period.last)

    def boats(self, direction, day):
        if any(days.has(day) for days in self.no_ferry):
            return []
        return [
            service.hours
            for season in self.seasons if season.period.has(day)
            for service in season.services
            if service.direction == direction and WEEKDAYS[day.weekday()] in service.weekdays
        ]

    def works_on(self, day):
        return WEEKDAYS[day.weekday()] in self.work_days

    def is_away(self, day):
        return day < self.start or any(days.has(day) for days in self.away)

    def lines(self):
        for number, season in enumerate(self.seasons):
            yield f"season {number}, {season.period}"
            yield from (f"{direction} {weekdays}, {times}" for direction, weekdays, times in season.services)
        yield from (f"no-ferry {days}" for days in self.no_ferry)
        yield f"work {self.work_days}, {self.work_hours}"
        yield f"nights {self.max_nights}"
        yield from (f"away {days}" for days in self.away)
        if self.start != date.min:
            yield f"start {self.start}"
        for name, job in self.jobs.items():
            yield f"job {name}, {job.minutes}m, {job.window}"
            yield from map(str, job.done[:1])
            if job.reading:
                minutes, least, most, unit = job.reading
                yield f"then reading, {minutes}m, {least} to {most} {unit} later"
                yield from map(str, job.done[1:])
            yield from (f"not-on {days}" for days in job.not_on)


def random_period(rng, within, longest):
    """It begins inside `within`, and may end after it."""
    first = within.first + timedelta(rng.randrange((within.last - within.first).days + 1))
    return Period(first, first + timedelta(rng.randrange(longest)))
