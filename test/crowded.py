#!/usr/bin/env python3
"""Replays small parks whose zones mostly need a night each, so that some are left out."""
import random
from functools import cache

from model.checker import check
from model.generators import USUAL_DAYS
from model.park import DAY_SETS, EVERY_DAY, Controller, Park, Zone, closest_length, gaps


def crowded_park(rng, count):
    """There's a program for every zone, so only time is short."""
    zones = []
    for valve in range(1, count + 1):
        days, minutes = rng.choice(USUAL_DAYS[1:]), rng.randint(25, 45)
        zones.append(Zone(0, valve, 50, days, [rng.choice([240, 300, 1260])], minutes,
                          minutes + rng.randint(0, 20), 30, min(max(gaps(days, 7)) + 1, 7)))
    hours = [(EVERY_DAY, 240, 240 + rng.randint(45, 60))]
    return Park([Controller(4, 1, 240)], zones, 100, hours, rng.choice([0, 0, 2, 10]))


def all_fit(park):
    """Whether every zone could have runs of their full length. It tries the zones in every order
    and on any days, each as early as those before it allow."""
    _, opens, closes = park.hours[0]
    choices = [[(days, length) for days in DAY_SETS if max(gaps(days, 7)) <= zone.max_gap
                if (length := closest_length(park, zone, len(days)))] for zone in park.zones]

    @cache
    def fit(waiting, free_from):
        for zone in waiting:
            for days, length in choices[zone]:
                end = max(free_from[day] for day in days) + length
                after = tuple(end if day in days else free_from[day] for day in EVERY_DAY)
                if end <= closes and fit(waiting - {zone}, after):
                    return True
        return not waiting

    return fit(frozenset(range(len(park.zones))), (opens,) * 7)


for seed in range(200):
    print("crowded park", seed)
    rng = random.Random(seed)
    check(crowded_park(rng, rng.randint(3, 4)))

# The search doesn't try everything, so it's allowed to miss one fit in fifty.
parks = list(filter(all_fit, (crowded_park(random.Random(seed), 3) for seed in range(300))))
missed = sum(check(park) > 0 for park in parks)
assert missed * 50 <= len(parks), f"{missed} of {len(parks)} parks lost a zone that fits"
