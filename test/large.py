#!/usr/bin/env python3
"""Replays a large office park, and expects every zone to be placed."""
import random

from replay import check, usual_park

assert check(usual_park(random.Random(0), controllers=10, valves=24, supply=400)) == 0
