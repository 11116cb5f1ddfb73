#!/usr/bin/env python3
"""Replays parks that only fit with shorter runs, and expects every zone to be placed. An
argument says how many."""
import random
import sys

from model.checker import check
from model.park import DAY, EVERY_DAY, Controller, Park, Zone


def overrun_park(rng, controllers, valves):
    """Daily zones that take turns with the supply, and overrun the hours by 2 to 8 percent. They
    are known to fit within the tolerance, sometimes with no minute to spare."""
    while True:
        lengths = [rng.randint(8, 40) for _ in range(controllers * valves)]
        night = int(sum(lengths) / rng.uniform(1.02, 1.08))
        if sum(length - length // 10 for length in lengths) <= night:
            break
    opens, max_gap = rng.randrange(DAY), rng.randint(1, 2)
    zones = [Zone(at % controllers, at + 1, rng.randint(51, 100), EVERY_DAY,
                  [(opens + rng.randrange(night)) % DAY], length, length + rng.randint(0, 10), 30,
                  max_gap) for at, length in enumerate(lengths)]
    return Park([Controller(rng.randint(1, 4), 4, 240)] * controllers, zones, 100,
                [(EVERY_DAY, opens, (opens + night) % DAY)], 10)


count = int(sys.argv[1]) if sys.argv[1:] else 36
for seed in range(count):
    print("two controllers", seed)
    assert check(overrun_park(random.Random(seed), controllers=2, valves=6)) == 0

for seed in range(count // 12):
    print("eight controllers", seed)
    assert check(overrun_park(random.Random(seed), controllers=8, valves=2)) == 0
