#!/usr/bin/env python3
"""Replays parks that have no steps, delays or own hours."""
import random

from model.checker import check, check_lone
from model.generators import USUAL_DAYS, lone_park, odd_park
from model.park import EVERY_DAY, Controller, Park, Zone, gaps


def tight_park(rng, controllers, fullness):
    """A park made from a plan that fills this much of its hours, so every zone is known to fit.
    The old schedules have other days and times. The supply allows two valves at once."""
    zones = []
    for controller in range(controllers):
        valves = rng.sample(range(1, 13), 12)
        for days, starts in [(EVERY_DAY, 1), ([0, 2, 4], 2), ([1, 3, 5], 2)]:
            cuts = [0] + sorted(rng.sample(range(4, 40, 4), 3)) + [40]
            for length in gaps(cuts, 0)[:-1]:
                weekly = len(days) * starts * length
                old_days = rng.choice([each for each in USUAL_DAYS if weekly % len(each) == 0])
                zones.append(Zone(controller, valves.pop(), rng.randint(35, 50), old_days,
                                  [rng.randrange(0, 400, 10)], weekly // len(old_days),
                                  length + rng.randint(0, 2), 40 - length, max(gaps(days, 7))))
    night = 120 * ((controllers + 1) // 2)
    return Park([Controller(3, 3, 240)] * controllers, zones, 100,
                [(EVERY_DAY, 0, int(night / fullness))], 2)


for seed in range(60):
    print("odd park", seed)
    check(odd_park(random.Random(seed)))

for seed in range(150):
    print("lone park", seed)
    check_lone(lone_park(random.Random(seed)))

for seed in range(4):
    print("tight park", seed)
    assert check(tight_park(random.Random(seed), controllers=1, fullness=1)) == 0
    assert check(tight_park(random.Random(seed), controllers=8, fullness=0.9)) == 0
