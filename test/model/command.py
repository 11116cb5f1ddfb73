"""Runs the built program on a park, and reads the settings that it prints."""
import os
import re
import subprocess
from dataclasses import astuple

from .park import DAY, EVERY_DAY

DAY_NAMES = "Mon Tue Wed Thu Fri Sat Sun".split()


def clock(minute):
    return f"{minute // 60:02}:{minute % 60:02}"


def day_text(days):
    return " ".join(DAY_NAMES[day] for day in days)


def window_text(days, opens, closes):
    names = "daily" if days == EVERY_DAY else day_text(days)
    return f"{names} {clock(opens)}-{clock(closes or DAY)}"


def times_in(text):
    return [int(hour) * 60 + int(minute) for hour, minute in re.findall(r"(\d\d):(\d\d)", text)]


def convert(park):
    with open("controllers.csv", "w") as file:
        print("controller,programs,starts,max_minutes,start_step,delay,long_step", file=file)
        for number, controller in enumerate(park.controllers):
            print(f"C{number}", *astuple(controller), sep=",", file=file)
    with open("zones.csv", "w") as file:
        print("zone,controller,valve,flow,days,starts,minutes,max_run,soak,max_gap,own_hours", file=file)
        for number, zone in enumerate(park.zones):
            print(f"Z{number}", f"C{zone.controller}", zone.valve, zone.flow, day_text(zone.days),
                  " ".join(map(clock, zone.starts)), zone.minutes, zone.max_run, zone.soak,
                  zone.max_gap, "; ".join(window_text(*each) for each in zone.own_hours),
                  sep=",", file=file)
    command = [os.environ["PROGRAM"], "zones.csv", "controllers.csv",
               "--supply", str(park.supply), "--tolerance", str(park.tolerance)]
    for days, opens, closes in park.hours:
        command += ["--hours", f"{day_text(days)} {clock(opens)}-{clock(closes)}"]
    return subprocess.run(command, capture_output=True, text=True)


def section(report, title):
    return report.split(f"\n{title}\n")[1].split("\n\n")[0]


def read_programs(settings):
    programs = []
    for text in settings.split("  Program ")[1:]:
        names = re.search("Days: (.*)", text)[1]
        days = [day for day in EVERY_DAY if names == "daily" or DAY_NAMES[day] in names]
        lengths = [(int(v), int(m)) for v, m in re.findall(r"Valve (\d+) +(\d+) min", text)]
        programs.append((days, times_in(text), lengths))
    return programs
