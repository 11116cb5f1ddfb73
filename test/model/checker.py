"""Checks all that the program prints for a park: its settings, its reasons and its changes."""
import re
from dataclasses import replace

from .alone import least_gap, rhythms_alone
from .command import convert, day_text, read_programs, section, times_in, window_text
from .park import DAY, EVERY_DAY, WEEK, closest_length, gaps, run_lengths, weekly_minutes
from .simulator import could_join, could_run_for, taken_minutes, watch_week

DEFAULT_LIMITS = {"start_step": 1, "delay": 0, "long_step": 1}


def check_reason(park, zone, programs, reason):
    needed, controller = least_gap(park, zone), park.controllers[zone.controller]
    unlimited = [replace(each, **DEFAULT_LIMITS) for each in park.controllers]
    if zone.flow > park.supply:
        expected = f"It draws {zone.flow} L/min"
    elif needed is None and least_gap(replace(park, controllers=unlimited), zone):
        limits = [f"{name} {getattr(controller, name)}" for name, default in DEFAULT_LIMITS.items()
                  if getattr(controller, name) != default]
        expected = f"Its controller's limits rule out a program of its own ({', '.join(limits)})."
    elif needed is None and zone.own_hours and least_gap(replace(park, controllers=unlimited),
                                                         replace(zone, own_hours=())):
        expected = "Its own hours rule out a program of its own, which couldn't fit"
    elif needed is None:
        can_match = any(run_lengths(replace(park, controllers=unlimited), zone, days * count)
                        for count in range(1, controller.starts + 1) for days in range(1, 8))
        expected = ("Even a program of its own couldn't fit" if can_match
                    else f"Its {weekly_minutes(zone)} min a week can't be matched")
    elif needed > zone.max_gap:
        expected = (f"Its max_gap of {zone.max_gap} rules out a program of its own, "
                    f"which would need a max_gap of {needed}.")
    else:
        in_use = [(days, len(starts)) for days, starts, _ in programs
                  if max(gaps(days, 7)) <= zone.max_gap]
        has_program = (len(programs) < controller.programs
                       or any(rhythm in in_use for rhythm in rhythms_alone(park, zone)))
        expected = "No time was found" if has_program else "All the programs are taken"
    assert reason.startswith(expected), (reason, expected)


def check_change(zone, change, days, minutes, opens):
    """Checks that a placed zone's changes describe what its valve really does."""
    before, after = weekly_minutes(zone), minutes * len(opens)
    names = "daily" if days == EVERY_DAY else day_text(days)
    now = re.search(f"now +{after} min a week +{names} +{minutes} min at .*", change)[0]
    assert set(times_in(now)) == {time % DAY for time in opens}
    assert now.endswith(f", soak {min(gaps(opens, WEEK)) - minutes} min") == (len(opens) > len(days))

    moved = abs(after - before)
    percent = (moved * 20_000 + before) // (2 * before) / 100
    water = (f"{percent:g}% {'more' if after > before else 'less'} water "
             f"({moved * zone.flow:,} L a week)")
    assert change.splitlines()[0] == (water if moved else "same water")

    old = [day * DAY + start for day in zone.days for start in zone.starts]
    moves = [move for move in ((time - old[0] + DAY) % WEEK - DAY for time in opens)
             if abs(move) < DAY // 2 and sorted((time + move) % WEEK for time in old) == opens]
    smallest = [f"begins {abs(move)} min {'later' if move > 0 else 'earlier'}" if move
                else "same times" for move in moves if abs(move) == min(map(abs, moves))]
    timing = change.splitlines()[1].strip()
    assert not moves or timing in smallest, (change, smallest)
    if told := re.fullmatch(r"begins (\d+) min (later|earlier)", timing):
        move = int(told[1]) * (1 if told[2] == "later" else -1)
        assert sorted((time + move) % WEEK for time in old) == opens, change


def own_hours_lines(park):
    in_order = sorted(enumerate(park.zones), key=lambda each: (each[1].controller, each[1].valve))
    return [f"Own hours for Z{number} (C{zone.controller}, valve {zone.valve}): "
            f"{', '.join(window_text(*each) for each in zone.own_hours)}."
            for number, zone in in_order if zone.own_hours]


def check(park):
    """Checks every rule in NOTES.md, and returns how many zones were left out."""
    outcome = convert(park)
    report = outcome.stdout
    assert report, outcome.stderr
    settings = [read_programs(section(report, f"SETTINGS FOR C{number}"))
                for number in range(len(park.controllers))]
    for number, controller in enumerate(park.controllers):
        delays = re.findall(r"^  Delay between valves: (\d+) min\n",
                            section(report, f"SETTINGS FOR C{number}"))
        assert delays == ([str(controller.delay)] if controller.delay else [])
    assert report.split("\n\n")[0].splitlines()[3:] == own_hours_lines(park)
    valves, peak = watch_week(park, settings)
    left_out = 0
    for number, zone in enumerate(park.zones):
        changes = section(report, f"CHANGES ON C{zone.controller}")
        change = changes.split(f"Valve {zone.valve}, Z{number}: ")[1].split("  Valve")[0]
        wanted = weekly_minutes(zone)
        assert re.search(f"was +{wanted} min a week", change)
        misfit = re.search(rf"  Z{number} \(C{zone.controller}, valve {zone.valve}\)\n +(.*)", report)
        assert (zone.valve in valves[zone.controller]) != bool(misfit)
        if misfit:
            check_reason(park, zone, settings[zone.controller], misfit[1])
            if len(settings[zone.controller]) < park.controllers[zone.controller].programs:
                needed = least_gap(park, zone, taken_minutes(park, valves, zone))
                assert needed is None or needed > zone.max_gap, "a spare program could water it"
            assert not could_join(park, settings, zone), "it could join a printed program"
            left_out += 1
            continue

        days, minutes, opens = valves[zone.controller][zone.valve]
        check_change(zone, change, days, minutes, opens)
        closest = closest_length(park, zone, len(opens))
        assert minutes <= closest
        if minutes < closest:
            longer = min(each for each in run_lengths(park, zone, len(opens)) if each > minutes)
            assert not could_run_for(park, settings, zone, longer)

    assert f"Peak flow: {peak:,} of" in report
    assert sum(map(len, valves)) == len(park.zones) - left_out, "a valve with no zone was given water"
    assert outcome.returncode == (1 if left_out else 0)
    return left_out


def check_lone(park):
    """Checks a park of one zone, which has to be placed exactly if some schedule could water it."""
    [zone] = park.zones
    needed = least_gap(park, zone)
    assert check(park) == (needed is None or needed > zone.max_gap)
