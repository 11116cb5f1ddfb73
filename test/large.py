#!/usr/bin/env python3
"""Replays a large office park, without and then with steps and a delay, and expects every zone to
be placed."""
import random

from replay import Controller, check, usual_park

park = usual_park(random.Random(0), controllers=10, valves=24, supply=400)
assert check(park) == 0

park.controllers = [Controller(4, 6, 240, start_step=15, delay=2, long_step=10)] * 10
assert check(park) == 0
