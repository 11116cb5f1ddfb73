#!/usr/bin/env python3
"""Replays a large office park, then with steps and a delay, and then with own hours for every fourth
zone too. It expects every zone to be placed."""
import random

from model.checker import check
from model.generators import usual_park
from model.park import EVERY_DAY, Controller

park = usual_park(random.Random(0), controllers=10, valves=24, supply=400)
assert check(park) == 0

park.controllers = [Controller(4, 6, 240, start_step=15, delay=2, long_step=10)] * 10
assert check(park) == 0

for zone in park.zones[::8]:
    zone.own_hours = [(EVERY_DAY[:5], 1320, 300), (EVERY_DAY[5:], 1140, 420)]
for zone in park.zones[4::8]:
    zone.own_hours = [(EVERY_DAY, 0, 360)]
assert check(park) == 0
