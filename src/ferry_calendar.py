"""The Python side of ferry_calendar.stet."""
import calendar
from datetime import date

from stet import Weekday

WEEKDAY_NUMBERS = {
    Weekday.mon: calendar.MONDAY,
    Weekday.tue: calendar.TUESDAY,
    Weekday.wed: calendar.WEDNESDAY,
    Weekday.thu: calendar.THURSDAY,
    Weekday.fri: calendar.FRIDAY,
    Weekday.sat: calendar.SATURDAY,
    Weekday.sun: calendar.SUNDAY,
}


def months_between(first: date, last: date):
    for index in range(first.year * 12 + first.month - 1, last.year * 12 + last.month):
        yield index // 12, index % 12 + 1


def dates_on(weekdays: list[Weekday], first: date, last: date) -> list[date]:
    wanted = {WEEKDAY_NUMBERS[weekday] for weekday in weekdays}
    in_whole_months = (
        date(year, month, day)
        for year, month in months_between(first, last)
        for day, weekday in calendar.Calendar().itermonthdays2(year, month)
        if day != 0 and weekday in wanted  # Day 0 pads a month out to whole weeks.
    )
    return [each for each in in_whole_months if first <= each <= last]
