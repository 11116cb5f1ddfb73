#!/usr/bin/env python3
"""Replays small parks whose zones mostly need a night each, so that some are left out."""
import random

from replay import EVERY_DAY, USUAL_DAYS, Park, Zone, check, gaps


def crowded_park(rng):
    """There's a program for every zone, so only time is short."""
    zones = []
    for valve in range(1, rng.randint(3, 4) + 1):
        days, minutes = rng.choice(USUAL_DAYS[1:]), rng.randint(25, 45)
        zones.append(Zone(0, valve, 50, days, [rng.choice([240, 300, 1260])], minutes,
                          minutes + rng.randint(0, 20), 30, min(max(gaps(days, 7)) + 1, 7)))
    hours = [(EVERY_DAY, 240, 240 + rng.randint(45, 60))]
    return Park([(4, 1, 240)], zones, 100, hours, rng.choice([0, 0, 2, 10]))


for seed in range(200):
    print("crowded park", seed)
    check(crowded_park(random.Random(seed)))
