#!/usr/bin/env python3
"""Replays parks whose zones have hours of their own."""
import random
from dataclasses import replace

from limits import with_limits
from replay import DAY, DAY_SETS, EVERY_DAY, check, least_gap, lone_park, odd_park


def any_hours(rng):
    return [(rng.choice([EVERY_DAY, rng.choice(DAY_SETS)]), *rng.sample(range(0, DAY, 20), 2))
            for _ in range(rng.randint(0, 3))]


def main():
    for seed in range(30):
        print("odd park", seed)
        rng = random.Random(seed)
        park = with_limits(rng, odd_park(rng)) if seed % 2 else odd_park(rng)
        check(replace(park, zones=[replace(zone, own_hours=any_hours(rng)) for zone in park.zones]))

    for seed in range(80):
        print("lone park", seed)
        rng = random.Random(seed)
        park = with_limits(rng, lone_park(rng)) if seed % 2 else lone_park(rng)
        zone = replace(park.zones[0], own_hours=park.hours)
        park = replace(park, zones=[zone], hours=[(EVERY_DAY, 900, 720)])
        needed = least_gap(park, zone)
        assert check(park) == (needed is None or needed > zone.max_gap)


if __name__ == "__main__":
    main()
