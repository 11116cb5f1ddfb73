"""Keys settings into simulated controllers, and watches a week go by."""
from collections import Counter

from .park import DAY, WEEK, closest_length, gaps, minutes_in, own_minutes, run_lengths


def run_controller(programs, controller):
    """Returns each valve's days, run length and opening times."""
    assert len(programs) <= controller.programs
    valves = {}
    for days, starts, lengths in programs:
        assert 1 <= len(starts) <= controller.starts
        assert all(start % controller.start_step == 0 for start in starts)
        opens = [day * DAY + start for day in days for start in starts]
        for valve, minutes in sorted(lengths):
            assert valve not in valves and controller.accepts(minutes)
            valves[valve] = (days, minutes, sorted(opens))
            opens = [(time + minutes + controller.delay) % WEEK for time in opens]

    runs = sorted((time, minutes) for _, minutes, opens in valves.values() for time in opens)
    next_opens = [time for time, _ in runs[1:]] + [time + WEEK for time, _ in runs[:1]]
    for (time, minutes), following in zip(runs, next_opens):
        assert time + minutes + controller.delay <= following
    return valves


def watch_week(park, settings):
    """Checks that the settings keep every rule, and returns the valves and the peak flow."""
    permitted = minutes_in(park.hours)
    valves = [run_controller(*each) for each in zip(settings, park.controllers)]
    flow, busy = Counter(), set()
    for zone in park.zones:
        if zone.valve not in valves[zone.controller]:
            continue
        days, minutes, opens = valves[zone.controller][zone.valve]
        assert minutes in run_lengths(park, zone, len(opens))
        assert min(gaps(opens, WEEK)) >= minutes + zone.soak
        assert max(gaps(days, 7)) <= zone.max_gap
        allowed = own_minutes(zone, permitted)
        for minute in ((time + step) % WEEK for time in opens for step in range(minutes)):
            assert minute in allowed and (zone.controller, minute) not in busy
            busy.add((zone.controller, minute))
            flow[minute] += zone.flow
            assert flow[minute] <= park.supply
    return valves, max(flow.values(), default=0)


def keeps_rules(park, settings):
    try:
        watch_week(park, settings)
    except AssertionError:
        return False
    return True


def could_run_for(park, settings, zone, length):
    longer = list(settings)
    longer[zone.controller] = [
        (days, starts, [(valve, length if valve == zone.valve else had) for valve, had in lengths])
        for days, starts, lengths in settings[zone.controller]]
    return keeps_rules(park, longer)


def could_join(park, settings, zone):
    """Whether a printed program could also water the zone, at its closest length or a shorter one."""
    for slot, (days, starts, lengths) in enumerate(settings[zone.controller]):
        runs = len(days) * len(starts)
        closest = closest_length(park, zone, runs)
        for length in run_lengths(park, zone, runs):
            joined = [list(programs) for programs in settings]
            joined[zone.controller][slot] = (days, starts, lengths + [(zone.valve, length)])
            if length <= closest and keeps_rules(park, joined):
                return True
    return False


def taken_minutes(park, valves, zone):
    """When the zone's controller is busy, or the other valves leave it too little flow."""
    flow = Counter()
    for other in park.zones:
        _, minutes, opens = valves[other.controller].get(other.valve, ([], 0, []))
        is_own = other.controller == zone.controller
        pause = park.controllers[zone.controller].delay if is_own else 0
        for time in opens:
            for minute in range(time - pause, time + minutes + pause):
                flow[minute % WEEK] += park.supply if is_own else other.flow
    return {minute for minute in flow if flow[minute] + zone.flow > park.supply}
