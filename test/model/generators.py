"""Makes random parks of the common kinds. A kind that tests just one thing is in its own script."""
from dataclasses import replace

from .park import DAY, DAY_SETS, EVERY_DAY, Controller, Park, Zone, gaps

STEPS = [1, 2, 3, 4, 5, 6, 10, 12, 15, 20, 30, 60]
USUAL_DAYS = [EVERY_DAY, [0, 2, 4], [1, 3, 5], [0, 3], [1, 4], [2, 5], [6]]


def odd_park(rng):
    """A small park with any days and hours, including ones that cross midnight."""
    def any_days():
        return sorted(rng.sample(EVERY_DAY, rng.randint(1, 7)))

    controllers = [Controller(rng.randint(1, 3), rng.randint(1, 6), rng.choice([20, 240]))
                   for _ in range(rng.randint(1, 3))]
    zones = [Zone(controller, valve, rng.randint(1, 105), any_days(),
                  rng.sample(range(59, DAY, 60), rng.randint(1, 3)), rng.randint(1, 60),
                  rng.randint(5, 90), rng.choice([1, 30, 60, 700, DAY]), rng.randint(1, 7))
             for controller in range(len(controllers))
             for valve in rng.sample(range(1, 13), rng.randint(1, 6))]
    hours = [(rng.choice([EVERY_DAY, any_days()]), *rng.sample(range(DAY), 2))
             for _ in range(rng.randint(1, 3))]
    return Park(controllers, zones, 100, hours, rng.choice([0, 5, 10, 100]))


def usual_park(rng, controllers, valves, supply):
    zones = []
    for controller in range(controllers):
        for valve in range(1, valves + 1):
            days, minutes = rng.choice(USUAL_DAYS), rng.randint(4, 20)
            first = rng.choice([240, 300, 360, 1140, 1260])
            starts = [first + 60 * at for at in range(rng.randint(1, 3))]
            zones.append(Zone(controller, valve, rng.randint(5, 70), days, starts, minutes,
                              minutes + rng.randint(0, 10), 30, min(max(gaps(days, 7)) + 1, 7)))
    return Park([Controller(4, 6, 240)] * controllers, zones, supply, [(EVERY_DAY, 1080, 480)], 10)


def lone_park(rng):
    """One zone, in hours that are about as long as its runs and pauses."""
    count, minutes, soak = rng.randint(1, 3), rng.randint(5, 60), rng.randint(1, 40)
    zone = Zone(0, 1, 50, rng.choice(DAY_SETS), [100 * at for at in range(count)], minutes,
                minutes + rng.randint(0, 30), soak, rng.randint(1, 7))
    opens, night = rng.randrange(DAY), int(count * minutes * rng.uniform(0.7, 1)) + (count - 1) * soak
    hours = [(rng.choice([EVERY_DAY, zone.days]), opens, (opens + night) % DAY)]
    return Park([Controller(1, rng.randint(count, 4), 240)], [zone], 100, hours,
                rng.choice([0, 10, 25, 100]))


def with_limits(rng, park):
    """The same park on controllers with any limits. Some runs grow, to be over an hour."""
    controllers = [replace(each, start_step=rng.choice(STEPS), long_step=rng.choice(STEPS),
                           delay=rng.choice([0, 1, 5, rng.randint(0, 60), 60]))
                   for each in park.controllers]
    zones = [replace(zone, minutes=zone.minutes + 50, max_run=zone.max_run + 50)
             if len(zone.starts) == 1 and rng.random() < 0.5 else zone for zone in park.zones]
    return replace(park, controllers=controllers, zones=zones)
