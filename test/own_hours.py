#!/usr/bin/env python3
"""Replays parks whose zones have hours of their own."""
import random
from dataclasses import replace

from model.checker import check, check_lone
from model.generators import USUAL_DAYS, lone_park, odd_park, with_limits
from model.park import DAY, DAY_SETS, EVERY_DAY, Controller, Park, Zone, gaps


def any_hours(rng):
    return [(rng.choice([EVERY_DAY, rng.choice(DAY_SETS)]), *rng.sample(range(0, DAY, 20), 2))
            for _ in range(rng.randint(0, 3))]


def window_around(rng, days, opens, closes):
    opens, closes = opens - rng.choice([0, 0, 3, 20]), closes + rng.choice([0, 0, 3, 20])
    return sorted((day + opens // DAY) % 7 for day in days), opens % DAY, closes % DAY


def pinned_park(rng, may_cut):
    """A park made from a plan, so every zone is known to fit. Most have own hours that are hardly
    longer than their turns in that plan, and the old times are anywhere."""
    controllers, zones, now = [], [], rng.randrange(DAY)
    for at in range(rng.randint(1, 2)):
        step, delay = rng.choice([1, 5, 15, 30]), rng.choice([0, 0, 2, 5])
        controllers.append(Controller(rng.randint(1, 2), 2, 240, step, delay))
        unused = rng.sample(range(1, 9), 8)
        for _ in range(controllers[at].programs):
            days, starts, lag = rng.choice(USUAL_DAYS), [], 0
            valves = sorted(unused.pop() for _ in range(rng.randint(1, 4)))
            full = [rng.randint(5, 30) for _ in valves]
            lengths = [each - may_cut * rng.randint(0, each // 10) for each in full]
            for _ in range(rng.randint(1, 2)):
                now += -now % step
                starts.append(now % DAY)
                now += sum(lengths) + delay * len(lengths) + 5
            for valve, minutes, length in zip(valves, full, lengths):
                own = [window_around(rng, days, each + lag, each + lag + length) for each in starts]
                old_starts = rng.sample(range(0, DAY, 60), len(starts))
                zones.append(Zone(at, valve, 60, days, old_starts, minutes, minutes, 5,
                                  max(gaps(days, 7)), own if rng.random() < 0.6 else ()))
                lag += length + delay
    return Park(controllers, zones, 100, [(EVERY_DAY, 0, DAY)], 10)


for seed in range(30):
    print("odd park", seed)
    rng = random.Random(seed)
    park = with_limits(rng, odd_park(rng)) if seed % 2 else odd_park(rng)
    check(replace(park, zones=[replace(zone, own_hours=any_hours(rng)) for zone in park.zones]))

for seed in range(80):
    print("lone park", seed)
    rng = random.Random(seed)
    park = with_limits(rng, lone_park(rng)) if seed % 2 else lone_park(rng)
    zone = replace(park.zones[0], own_hours=park.hours)
    check_lone(replace(park, zones=[zone], hours=[(EVERY_DAY, 900, 720)]))

for seed in range(60):
    print("pinned park", seed)
    assert check(pinned_park(random.Random(seed), may_cut=seed % 2)) == 0
