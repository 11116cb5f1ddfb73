#!/usr/bin/env python3
"""Replays parks whose controllers have steps and delays."""
import random
from dataclasses import replace

from model.checker import check, check_lone
from model.generators import lone_park, odd_park, with_limits
from model.park import DAY, EVERY_DAY, Controller, Park, Zone


def exact_park(rng):
    """A park made from one night's plan, with no minute to spare, so every zone is known to fit.
    The controllers take turns with the supply, and the old times are anywhere in the night."""
    opens = now = rng.randrange(0, DAY, 60)
    controllers, runs = [], []
    for at in range(rng.randint(2, 3)):
        controller = Controller(2, 2, 240, rng.choice([5, 15, 30]), rng.randint(0, 5), 10)
        lengths = [rng.choice([rng.randint(5, 40), 70, 90]) for _ in range(rng.randint(1, 3))]
        now += -now % controller.start_step + sum(lengths) + controller.delay * (len(lengths) - 1)
        controllers.append(controller)
        runs += [(at, valve + 1, length) for valve, length in enumerate(lengths)]
    zones = [Zone(at, valve, 60, EVERY_DAY, [rng.randrange(opens, now) % DAY],
                  length + rng.randint(0, length // 10), 2 * length, 30, 1)
             for at, valve, length in runs]
    return Park(controllers, zones, 100, [(EVERY_DAY, opens, now % DAY)], 10)


for seed in range(30):
    print("odd park", seed)
    rng = random.Random(seed)
    check(with_limits(rng, odd_park(rng)))

for seed in range(120):
    print("lone park", seed)
    rng = random.Random(seed)
    check_lone(with_limits(rng, lone_park(rng)))

for seed in range(40):
    print("exact park", seed)
    assert check(exact_park(random.Random(seed))) == 0
