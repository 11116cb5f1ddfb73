#!/usr/bin/env python3
"""Runs the built program on generated parks, keys the settings that it prints into simulated
controllers, and watches a week go by. It shares no code with the program."""
import os
import random
import re
import subprocess
from bisect import bisect_left
from collections import Counter
from dataclasses import astuple, dataclass, replace

DAY, WEEK = 1440, 7 * 1440
DAY_NAMES = "Mon Tue Wed Thu Fri Sat Sun".split()
EVERY_DAY = list(range(7))
DAY_SETS = [[day for day in EVERY_DAY if bits >> day & 1] for bits in range(1, 128)]
DEFAULT_LIMITS = {"start_step": 1, "delay": 0, "long_step": 1}
USUAL_DAYS = [EVERY_DAY, [0, 2, 4], [1, 3, 5], [0, 3], [1, 4], [2, 5], [6]]


@dataclass
class Zone:
    controller: int
    valve: int
    flow: int
    days: list
    starts: list
    minutes: int
    max_run: int
    soak: int
    max_gap: int
    own_hours: list = ()  # As in Park.hours


@dataclass
class Controller:
    programs: int
    starts: int
    max_minutes: int
    start_step: int = 1
    delay: int = 0
    long_step: int = 1

    def accepts(self, minutes):
        return 1 <= minutes <= self.max_minutes and (minutes <= 60 or minutes % self.long_step == 0)


@dataclass
class Park:
    controllers: list
    zones: list
    supply: int
    hours: list  # (days, opens, closes)
    tolerance: int


def clock(minute):
    return f"{minute // 60:02}:{minute % 60:02}"


def day_text(days):
    return " ".join(DAY_NAMES[day] for day in days)


def window_text(days, opens, closes):
    names = "daily" if days == EVERY_DAY else day_text(days)
    return f"{names} {clock(opens)}-{clock(closes or DAY)}"


def times_in(text):
    return [int(hour) * 60 + int(minute) for hour, minute in re.findall(r"(\d\d):(\d\d)", text)]


def gaps(times, period):
    return [later - earlier for earlier, later in zip(times, times[1:] + [times[0] + period])]


def convert(park):
    with open("controllers.csv", "w") as file:
        print("controller,programs,starts,max_minutes,start_step,delay,long_step", file=file)
        for number, controller in enumerate(park.controllers):
            print(f"C{number}", *astuple(controller), sep=",", file=file)
    with open("zones.csv", "w") as file:
        print("zone,controller,valve,flow,days,starts,minutes,max_run,soak,max_gap,own_hours", file=file)
        for number, zone in enumerate(park.zones):
            print(f"Z{number}", f"C{zone.controller}", zone.valve, zone.flow, day_text(zone.days),
                  " ".join(map(clock, zone.starts)), zone.minutes, zone.max_run, zone.soak,
                  zone.max_gap, "; ".join(window_text(*each) for each in zone.own_hours),
                  sep=",", file=file)
    command = [os.environ["PROGRAM"], "zones.csv", "controllers.csv",
               "--supply", str(park.supply), "--tolerance", str(park.tolerance)]
    for days, opens, closes in park.hours:
        command += ["--hours", f"{day_text(days)} {clock(opens)}-{clock(closes)}"]
    return subprocess.run(command, capture_output=True, text=True)


def section(report, title):
    return report.split(f"\n{title}\n")[1].split("\n\n")[0]


def read_programs(settings):
    programs = []
    for text in settings.split("  Program ")[1:]:
        names = re.search("Days: (.*)", text)[1]
        days = [day for day in EVERY_DAY if names == "daily" or DAY_NAMES[day] in names]
        lengths = [(int(v), int(m)) for v, m in re.findall(r"Valve (\d+) +(\d+) min", text)]
        programs.append((days, times_in(text), lengths))
    return programs


def run_controller(programs, controller):
    """Returns each valve's days, run length and opening times."""
    assert len(programs) <= controller.programs
    valves = {}
    for days, starts, lengths in programs:
        assert 1 <= len(starts) <= controller.starts
        assert all(start % controller.start_step == 0 for start in starts)
        opens = [day * DAY + start for day in days for start in starts]
        for valve, minutes in sorted(lengths):
            assert valve not in valves and controller.accepts(minutes)
            valves[valve] = (days, minutes, sorted(opens))
            opens = [(time + minutes + controller.delay) % WEEK for time in opens]

    runs = sorted((time, minutes) for _, minutes, opens in valves.values() for time in opens)
    next_opens = [time for time, _ in runs[1:]] + [time + WEEK for time, _ in runs[:1]]
    for (time, minutes), following in zip(runs, next_opens):
        assert time + minutes + controller.delay <= following
    return valves


def minutes_in(hours):
    return {minute % WEEK for days, opens, closes in hours for day in days
            for minute in range(day * DAY + opens, (day + (closes < opens)) * DAY + closes)}


def own_minutes(zone, permitted):
    return permitted & minutes_in(zone.own_hours) if zone.own_hours else permitted


def weekly_minutes(zone):
    return len(zone.days) * len(zone.starts) * zone.minutes


def run_lengths(park, zone, runs):
    """Every length that the zone could have in so many runs a week."""
    wanted, controller = weekly_minutes(zone), park.controllers[zone.controller]
    return [minutes for minutes in range(1, zone.max_run + 1)
            if abs(minutes * runs - wanted) * 100 <= wanted * park.tolerance
            and controller.accepts(minutes)]


def closest_length(park, zone, runs):
    return min(run_lengths(park, zone, runs), default=None,
               key=lambda length: abs(length * runs - weekly_minutes(zone)))


def watch_week(park, settings):
    """Checks that the settings keep every rule, and returns the valves and the peak flow."""
    permitted = minutes_in(park.hours)
    valves = [run_controller(*each) for each in zip(settings, park.controllers)]
    flow, busy = Counter(), set()
    for zone in park.zones:
        if zone.valve not in valves[zone.controller]:
            continue
        days, minutes, opens = valves[zone.controller][zone.valve]
        assert minutes in run_lengths(park, zone, len(opens))
        assert min(gaps(opens, WEEK)) >= minutes + zone.soak
        assert max(gaps(days, 7)) <= zone.max_gap
        allowed = own_minutes(zone, permitted)
        for minute in ((time + step) % WEEK for time in opens for step in range(minutes)):
            assert minute in allowed and (zone.controller, minute) not in busy
            busy.add((zone.controller, minute))
            flow[minute] += zone.flow
            assert flow[minute] <= park.supply
    return valves, max(flow.values(), default=0)


def keeps_rules(park, settings):
    try:
        watch_week(park, settings)
    except AssertionError:
        return False
    return True


def could_run_for(park, settings, zone, length):
    longer = list(settings)
    longer[zone.controller] = [
        (days, starts, [(valve, length if valve == zone.valve else had) for valve, had in lengths])
        for days, starts, lengths in settings[zone.controller]]
    return keeps_rules(park, longer)


def could_join(park, settings, zone):
    """Whether a printed program could also water the zone, at its closest length or a shorter one."""
    for slot, (days, starts, lengths) in enumerate(settings[zone.controller]):
        runs = len(days) * len(starts)
        closest = closest_length(park, zone, runs)
        for length in run_lengths(park, zone, runs):
            joined = [list(programs) for programs in settings]
            joined[zone.controller][slot] = (days, starts, lengths + [(zone.valve, length)])
            if length <= closest and keeps_rules(park, joined):
                return True
    return False


def has_starts(free, count, apart, repeats_after):
    """Whether so many of the free times are this far apart, from one watering day to the next too."""
    for first in free:
        last = first
        for _ in range(count - 1):
            if last + apart > free[-1]:
                return False
            last = free[bisect_left(free, last + apart)]
        if last + apart <= first + repeats_after:
            return True
    return False


def taken_minutes(park, valves, zone):
    """When the zone's controller is busy, or the other valves leave it too little flow."""
    flow = Counter()
    for other in park.zones:
        _, minutes, opens = valves[other.controller].get(other.valve, ([], 0, []))
        is_own = other.controller == zone.controller
        pause = park.controllers[zone.controller].delay if is_own else 0
        for time in opens:
            for minute in range(time - pause, time + minutes + pause):
                flow[minute % WEEK] += park.supply if is_own else other.flow
    return {minute for minute in flow if flow[minute] + zone.flow > park.supply}


def rhythms_alone(park, zone, taken=frozenset()):
    """Every set of days and number of starts with which a program of its own could water the zone,
    at any run length and whatever its max_gap. Those with the shortest waits come first."""
    if zone.flow > park.supply:
        return
    controller = park.controllers[zone.controller]
    permitted = own_minutes(zone, minutes_in(park.hours)) - taken
    time_left = [0] * (WEEK + DAY + 1)
    for minute in reversed(range(WEEK + DAY)):
        time_left[minute] = time_left[minute + 1] + 1 if minute % WEEK in permitted else 0
    for days in sorted(DAY_SETS, key=lambda days: max(gaps(days, 7))):
        room = list(map(min, zip(*(time_left[day * DAY:(day + 1) * DAY] for day in days))))
        for count in range(1, controller.starts + 1):
            for minutes in run_lengths(park, zone, len(days) * count):
                free = [start for start in range(0, DAY, controller.start_step)
                        if room[start] >= minutes]
                apart = minutes + max(zone.soak, controller.delay)
                if has_starts(free, count, apart, min(gaps(days, 7)) * DAY):
                    yield days, count
                    break


def least_gap(park, zone, taken=frozenset()):
    """The least max_gap with which a program of its own could water the zone, if any would do."""
    return next((max(gaps(days, 7)) for days, _ in rhythms_alone(park, zone, taken)), None)


def check_reason(park, zone, programs, reason):
    needed, controller = least_gap(park, zone), park.controllers[zone.controller]
    unlimited = [replace(each, **DEFAULT_LIMITS) for each in park.controllers]
    if zone.flow > park.supply:
        expected = f"It draws {zone.flow} L/min"
    elif needed is None and least_gap(replace(park, controllers=unlimited), zone):
        limits = [f"{name} {getattr(controller, name)}" for name, default in DEFAULT_LIMITS.items()
                  if getattr(controller, name) != default]
        expected = f"Its controller's limits rule out a program of its own ({', '.join(limits)})."
    elif needed is None and zone.own_hours and least_gap(replace(park, controllers=unlimited),
                                                         replace(zone, own_hours=())):
        expected = "Its own hours rule out a program of its own, which couldn't fit"
    elif needed is None:
        can_match = any(run_lengths(replace(park, controllers=unlimited), zone, days * count)
                        for count in range(1, controller.starts + 1) for days in range(1, 8))
        expected = ("Even a program of its own couldn't fit" if can_match
                    else f"Its {weekly_minutes(zone)} min a week can't be matched")
    elif needed > zone.max_gap:
        expected = (f"Its max_gap of {zone.max_gap} rules out a program of its own, "
                    f"which would need a max_gap of {needed}.")
    else:
        in_use = [(days, len(starts)) for days, starts, _ in programs
                  if max(gaps(days, 7)) <= zone.max_gap]
        has_program = (len(programs) < controller.programs
                       or any(rhythm in in_use for rhythm in rhythms_alone(park, zone)))
        expected = "No time was found" if has_program else "All the programs are taken"
    assert reason.startswith(expected), (reason, expected)


def check_change(zone, change, days, minutes, opens):
    """Checks that a placed zone's changes describe what its valve really does."""
    before, after = weekly_minutes(zone), minutes * len(opens)
    names = "daily" if days == EVERY_DAY else day_text(days)
    now = re.search(f"now +{after} min a week +{names} +{minutes} min at .*", change)[0]
    assert set(times_in(now)) == {time % DAY for time in opens}
    assert now.endswith(f", soak {min(gaps(opens, WEEK)) - minutes} min") == (len(opens) > len(days))

    moved = abs(after - before)
    percent = (moved * 20_000 + before) // (2 * before) / 100
    water = (f"{percent:g}% {'more' if after > before else 'less'} water "
             f"({moved * zone.flow:,} L a week)")
    assert change.splitlines()[0] == (water if moved else "same water")

    old = [day * DAY + start for day in zone.days for start in zone.starts]
    moves = [move for move in ((time - old[0] + DAY) % WEEK - DAY for time in opens)
             if abs(move) < DAY // 2 and sorted((time + move) % WEEK for time in old) == opens]
    smallest = [f"begins {abs(move)} min {'later' if move > 0 else 'earlier'}" if move
                else "same times" for move in moves if abs(move) == min(map(abs, moves))]
    timing = change.splitlines()[1].strip()
    assert not moves or timing in smallest, (change, smallest)
    if told := re.fullmatch(r"begins (\d+) min (later|earlier)", timing):
        move = int(told[1]) * (1 if told[2] == "later" else -1)
        assert sorted((time + move) % WEEK for time in old) == opens, change


def own_hours_lines(park):
    in_order = sorted(enumerate(park.zones), key=lambda each: (each[1].controller, each[1].valve))
    return [f"Own hours for Z{number} (C{zone.controller}, valve {zone.valve}): "
            f"{', '.join(window_text(*each) for each in zone.own_hours)}."
            for number, zone in in_order if zone.own_hours]


def check(park):
    """Checks every rule in NOTES.md, and returns how many zones were left out."""
    outcome = convert(park)
    report = outcome.stdout
    assert report, outcome.stderr
    settings = [read_programs(section(report, f"SETTINGS FOR C{number}"))
                for number in range(len(park.controllers))]
    for number, controller in enumerate(park.controllers):
        delays = re.findall(r"^  Delay between valves: (\d+) min\n",
                            section(report, f"SETTINGS FOR C{number}"))
        assert delays == ([str(controller.delay)] if controller.delay else [])
    assert report.split("\n\n")[0].splitlines()[3:] == own_hours_lines(park)
    valves, peak = watch_week(park, settings)
    left_out = 0
    for number, zone in enumerate(park.zones):
        changes = section(report, f"CHANGES ON C{zone.controller}")
        change = changes.split(f"Valve {zone.valve}, Z{number}: ")[1].split("  Valve")[0]
        wanted = weekly_minutes(zone)
        assert re.search(f"was +{wanted} min a week", change)
        misfit = re.search(rf"  Z{number} \(C{zone.controller}, valve {zone.valve}\)\n +(.*)", report)
        assert (zone.valve in valves[zone.controller]) != bool(misfit)
        if misfit:
            check_reason(park, zone, settings[zone.controller], misfit[1])
            if len(settings[zone.controller]) < park.controllers[zone.controller].programs:
                needed = least_gap(park, zone, taken_minutes(park, valves, zone))
                assert needed is None or needed > zone.max_gap, "a spare program could water it"
            assert not could_join(park, settings, zone), "it could join a printed program"
            left_out += 1
            continue

        days, minutes, opens = valves[zone.controller][zone.valve]
        check_change(zone, change, days, minutes, opens)
        closest = closest_length(park, zone, len(opens))
        assert minutes <= closest
        if minutes < closest:
            longer = min(each for each in run_lengths(park, zone, len(opens)) if each > minutes)
            assert not could_run_for(park, settings, zone, longer)

    assert f"Peak flow: {peak:,} of" in report
    assert sum(map(len, valves)) == len(park.zones) - left_out, "a valve with no zone was given water"
    assert outcome.returncode == (1 if left_out else 0)
    return left_out


def odd_park(rng):
    """A small park with any days and hours, including ones that cross midnight."""
    def any_days():
        return sorted(rng.sample(EVERY_DAY, rng.randint(1, 7)))

    controllers = [Controller(rng.randint(1, 3), rng.randint(1, 6), rng.choice([20, 240]))
                   for _ in range(rng.randint(1, 3))]
    zones = [Zone(controller, valve, rng.randint(1, 105), any_days(),
                  rng.sample(range(59, DAY, 60), rng.randint(1, 3)), rng.randint(1, 60),
                  rng.randint(5, 90), rng.choice([1, 30, 60, 700, DAY]), rng.randint(1, 7))
             for controller in range(len(controllers))
             for valve in rng.sample(range(1, 13), rng.randint(1, 6))]
    hours = [(rng.choice([EVERY_DAY, any_days()]), *rng.sample(range(DAY), 2))
             for _ in range(rng.randint(1, 3))]
    return Park(controllers, zones, 100, hours, rng.choice([0, 5, 10, 100]))


def usual_park(rng, controllers, valves, supply):
    zones = []
    for controller in range(controllers):
        for valve in range(1, valves + 1):
            days, minutes = rng.choice(USUAL_DAYS), rng.randint(4, 20)
            first = rng.choice([240, 300, 360, 1140, 1260])
            starts = [first + 60 * at for at in range(rng.randint(1, 3))]
            zones.append(Zone(controller, valve, rng.randint(5, 70), days, starts, minutes,
                              minutes + rng.randint(0, 10), 30, min(max(gaps(days, 7)) + 1, 7)))
    return Park([Controller(4, 6, 240)] * controllers, zones, supply, [(EVERY_DAY, 1080, 480)], 10)


def tight_park(rng, controllers, fullness):
    """A park made from a plan that fills this much of its hours, so every zone is known to fit.
    The old schedules have other days and times. The supply allows two valves at once."""
    zones = []
    for controller in range(controllers):
        valves = rng.sample(range(1, 13), 12)
        for days, starts in [(EVERY_DAY, 1), ([0, 2, 4], 2), ([1, 3, 5], 2)]:
            cuts = [0] + sorted(rng.sample(range(4, 40, 4), 3)) + [40]
            for length in gaps(cuts, 0)[:-1]:
                weekly = len(days) * starts * length
                old_days = rng.choice([each for each in USUAL_DAYS if weekly % len(each) == 0])
                zones.append(Zone(controller, valves.pop(), rng.randint(35, 50), old_days,
                                  [rng.randrange(0, 400, 10)], weekly // len(old_days),
                                  length + rng.randint(0, 2), 40 - length, max(gaps(days, 7))))
    night = 120 * ((controllers + 1) // 2)
    return Park([Controller(3, 3, 240)] * controllers, zones, 100,
                [(EVERY_DAY, 0, int(night / fullness))], 2)


def lone_park(rng):
    """One zone, in hours that are about as long as its runs and pauses."""
    count, minutes, soak = rng.randint(1, 3), rng.randint(5, 60), rng.randint(1, 40)
    zone = Zone(0, 1, 50, rng.choice(DAY_SETS), [100 * at for at in range(count)], minutes,
                minutes + rng.randint(0, 30), soak, rng.randint(1, 7))
    opens, night = rng.randrange(DAY), int(count * minutes * rng.uniform(0.7, 1)) + (count - 1) * soak
    hours = [(rng.choice([EVERY_DAY, zone.days]), opens, (opens + night) % DAY)]
    return Park([Controller(1, rng.randint(count, 4), 240)], [zone], 100, hours,
                rng.choice([0, 10, 25, 100]))


def main():
    for seed in range(60):
        print("odd park", seed)
        check(odd_park(random.Random(seed)))

    for seed in range(150):
        print("lone park", seed)
        park = lone_park(random.Random(seed))
        needed = least_gap(park, park.zones[0])
        assert check(park) == (needed is None or needed > park.zones[0].max_gap)

    for seed in range(4):
        print("tight park", seed)
        assert check(tight_park(random.Random(seed), controllers=1, fullness=1)) == 0
        assert check(tight_park(random.Random(seed), controllers=8, fullness=0.9)) == 0


if __name__ == "__main__":
    main()
