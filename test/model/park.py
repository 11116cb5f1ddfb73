"""A park as the scripts see it, and what its zones need. Nothing in this folder shares code with the
program, so that one slip can't change both."""
from dataclasses import dataclass

DAY, WEEK = 1440, 7 * 1440
EVERY_DAY = list(range(7))
DAY_SETS = [[day for day in EVERY_DAY if bits >> day & 1] for bits in range(1, 128)]


@dataclass
class Zone:
    controller: int
    valve: int
    flow: int
    days: list
    starts: list
    minutes: int
    max_run: int
    soak: int
    max_gap: int
    own_hours: list = ()  # As in Park.hours


@dataclass
class Controller:
    programs: int
    starts: int
    max_minutes: int
    start_step: int = 1
    delay: int = 0
    long_step: int = 1

    def accepts(self, minutes):
        return 1 <= minutes <= self.max_minutes and (minutes <= 60 or minutes % self.long_step == 0)


@dataclass
class Park:
    controllers: list
    zones: list
    supply: int
    hours: list  # (days, opens, closes)
    tolerance: int


def gaps(times, period):
    return [later - earlier for earlier, later in zip(times, times[1:] + [times[0] + period])]


def minutes_in(hours):
    return {minute % WEEK for days, opens, closes in hours for day in days
            for minute in range(day * DAY + opens, (day + (closes < opens)) * DAY + closes)}


def own_minutes(zone, permitted):
    return permitted & minutes_in(zone.own_hours) if zone.own_hours else permitted


def weekly_minutes(zone):
    return len(zone.days) * len(zone.starts) * zone.minutes


def run_lengths(park, zone, runs):
    """Every length that the zone could have in so many runs a week."""
    wanted, controller = weekly_minutes(zone), park.controllers[zone.controller]
    return [minutes for minutes in range(1, zone.max_run + 1)
            if abs(minutes * runs - wanted) * 100 <= wanted * park.tolerance
            and controller.accepts(minutes)]


def closest_length(park, zone, runs):
    return min(run_lengths(park, zone, runs), default=None,
               key=lambda length: abs(length * runs - weekly_minutes(zone)))
