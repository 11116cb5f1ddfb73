"""Tries every schedule with which a program of its own could water one zone."""
from bisect import bisect_left

from .park import DAY, DAY_SETS, WEEK, gaps, minutes_in, own_minutes, run_lengths


def has_starts(free, count, apart, repeats_after):
    """Whether so many of the free times are this far apart, from one watering day to the next too."""
    for first in free:
        last = first
        for _ in range(count - 1):
            if last + apart > free[-1]:
                return False
            last = free[bisect_left(free, last + apart)]
        if last + apart <= first + repeats_after:
            return True
    return False


def rhythms_alone(park, zone, taken=frozenset()):
    """Every set of days and number of starts with which a program of its own could water the zone,
    at any run length and whatever its max_gap. Those with the shortest waits come first."""
    if zone.flow > park.supply:
        return
    controller = park.controllers[zone.controller]
    permitted = own_minutes(zone, minutes_in(park.hours)) - taken
    time_left = [0] * (WEEK + DAY + 1)
    for minute in reversed(range(WEEK + DAY)):
        time_left[minute] = time_left[minute + 1] + 1 if minute % WEEK in permitted else 0
    for days in sorted(DAY_SETS, key=lambda days: max(gaps(days, 7))):
        room = list(map(min, zip(*(time_left[day * DAY:(day + 1) * DAY] for day in days))))
        for count in range(1, controller.starts + 1):
            for minutes in run_lengths(park, zone, len(days) * count):
                free = [start for start in range(0, DAY, controller.start_step)
                        if room[start] >= minutes]
                apart = minutes + max(zone.soak, controller.delay)
                if has_starts(free, count, apart, min(gaps(days, 7)) * DAY):
                    yield days, count
                    break


def least_gap(park, zone, taken=frozenset()):
    """The least max_gap with which a program of its own could water the zone, if any would do."""
    return next((max(gaps(days, 7)) for days, _ in rhythms_alone(park, zone, taken)), None)
