// The reason that a zone is given for not fitting.
import server/scenarios { run_command, write_file }
import /src/fixtures { controller_sheet, zone_sheet }
import /src/main { Input, expect_report, usual, with_tool }

test "the reason is flow only if a zone draws more than the whole supply" with scenarios {
  expected = """
    Placed 1 of 2 zones, each within 10% of its weekly minutes.
    Peak flow: 100 of 100 L/min.
    Permitted hours: daily 18:00-07:30.

    ZONES THAT DON'T FIT, AND WILL GET NO WATER
      Field (Gate, valve 2)
        It draws 100.01 L/min, and the supply gives 100.

    SETTINGS FOR Gate
      Program A
        Days: Mon Thu
        Starts: 05:00
        Valve 1  20 min  Lawn
      Turn off every program, start and valve that isn't listed.

    CHANGES ON Gate
      Valve 1, Lawn: same water
        same times
        was  40 min a week  Mon Thu  20 min at 05:00
        now  40 min a week  Mon Thu  20 min at 05:00
      Valve 2, Field: doesn't fit, so gets no water
        was  30 min a week  Sun  30 min at 04:00

    """
  input = Input {
    controllers: controller_sheet(["Gate,3,4,240"]),
    zones: zone_sheet([
      "Lawn,Gate,1,100,Mon Thu,05:00,20,20,30,",
      "Field,Gate,2,100.01,Sun,04:00,30,30,30,",
    ]),
    hours: ["18:00-07:30"],
  }

  expect_report(input, 1, expected)
}

test "the reason is the minutes if no runs could add up to them" with scenarios {
  expected = """
    Placed 0 of 1 zone, each within 10% of its weekly minutes.
    Peak flow: 0 of 100 L/min.
    Permitted hours: daily 18:00-07:30.

    ZONES THAT DON'T FIT, AND WILL GET NO WATER
      Slope (Gate, valve 1)
        Its 210 min a week can't be matched in runs of 1 to 10 min, with up to 2 starts a day.

    SETTINGS FOR Gate
      Turn off every program, start and valve that isn't listed.

    CHANGES ON Gate
      Valve 1, Slope: doesn't fit, so gets no water
        was  210 min a week  daily  30 min at 05:00

    """
  input = Input {
    controllers: controller_sheet(["Gate,3,2,240"]),
    zones: zone_sheet(["Slope,Gate,1,40,daily,05:00,30,10,30,1"]),
    hours: ["18:00-07:30"],
  }

  expect_report(input, 1, expected)
}

test "the reason is max_gap if the hours force a longer wait" with scenarios {
  expected = """
    Placed 0 of 1 zone, each within 10% of its weekly minutes.
    Peak flow: 0 of 100 L/min.
    Permitted hours: Mon Tue Wed Thu Fri 00:00-24:00.

    ZONES THAT DON'T FIT, AND WILL GET NO WATER
      Pots (Gate, valve 1)
        Its max_gap of 2 rules out a program of its own, which would need a max_gap of 3.

    SETTINGS FOR Gate
      Turn off every program, start and valve that isn't listed.

    CHANGES ON Gate
      Valve 1, Pots: doesn't fit, so gets no water
        was  35 min a week  daily  5 min at 05:00

    """
  input = Input {
    controllers: controller_sheet(["Gate,3,4,240"]),
    zones: zone_sheet(["Pots,Gate,1,10,daily,05:00,5,70,30,"]),
    hours: ["Mon-Fri 00:00-24:00"],
  }

  expect_report(input, 1, expected)
}

test "the reason is max_gap if the minutes can only be matched on fewer days" with scenarios {
  expected = """
    Placed 0 of 1 zone, each within 10% of its weekly minutes.
    Peak flow: 0 of 100 L/min.
    Permitted hours: daily 00:00-24:00.

    ZONES THAT DON'T FIT, AND WILL GET NO WATER
      Bed (Gate, valve 1)
        Its max_gap of 1 rules out a program of its own, which would need a max_gap of 2.

    SETTINGS FOR Gate
      Turn off every program, start and valve that isn't listed.

    CHANGES ON Gate
      Valve 1, Bed: doesn't fit, so gets no water
        was  10 min a week  Mon  10 min at 05:00

    """
  input = Input {
    controllers: controller_sheet(["Gate,3,4,240"]),
    zones: zone_sheet(["Bed,Gate,1,20,Mon,05:00,10,70,30,1"]),
    hours: ["00:00-24:00"],
  }

  expect_report(input, 1, expected)
}

test "a zone that only its controller's limits rule out is told so" with scenarios {
  expected = """
    Placed 2 of 3 zones, each within 10% of its weekly minutes.
    Peak flow: 20 of 100 L/min.
    Permitted hours: daily 05:05-05:27.

    ZONES THAT DON'T FIT, AND WILL GET NO WATER
      Lawn (Gate, valve 2)
        Its controller's limits rule out a program of its own (start_step 15, delay 2).

    SETTINGS FOR Gate
      Delay between valves: 2 min
      Program A
        Days: daily
        Starts: 05:15
        Valve 1  5 min  Pots
        Valve 4  5 min  Herbs
      Turn off every program, start and valve that isn't listed.

    CHANGES ON Gate
      Valve 1, Pots: same water
        same times
        was  35 min a week  daily  5 min at 05:15
        now  35 min a week  daily  5 min at 05:15
      Valve 2, Lawn: doesn't fit, so gets no water
        was  140 min a week  daily  20 min at 05:05
      Valve 4, Herbs: same water
        begins 2 min later
        was  35 min a week  daily  5 min at 05:20
        now  35 min a week  daily  5 min at 05:22

    """
  input = Input {
    controllers: controller_sheet(["Gate,1,1,240,1,2,15"], ["long_step", "delay", "start_step"]),
    zones: zone_sheet([
      "Pots,Gate,1,10,daily,05:15,5,5,30,1", "Lawn,Gate,2,50,daily,05:05,20,20,30,1",
      "Herbs,Gate,4,20,daily,05:20,5,5,30,1",
    ]),
    hours: ["05:05-05:27"],
  }

  expect_report(input, 1, expected)
}

test "a zone whose own hours are never permitted is listed, and told that they rule it out"
    with scenarios {
  entry = """
      Lawn (Gate, valve 1)
        Its own hours rule out a program of its own, which couldn't fit its runs and pauses into the part of them that's permitted.

    """
  lawn = "Lawn,Gate,1,40,Mon,12:00,20,20,30,,12:00-14:00"
  with_tool(() => {
    write_file("zones.csv", zone_sheet([lawn], ["own_hours"]))
    outcome = run_command("{usual} --supply 100")
    expect outcome.exit_code == 1 and outcome.stdout.contains(entry)
  })
}

test "a zone is left out if even its shortest run overruns the hours" with scenarios {
  expected = """
    Placed 0 of 1 zone, each within 10% of its weekly minutes.
    Peak flow: 0 of 100 L/min.
    Permitted hours: daily 05:00-06:00.

    ZONES THAT DON'T FIT, AND WILL GET NO WATER
      Lawn (Gate, valve 1)
        Even a program of its own couldn't fit its runs and pauses into the permitted hours.

    SETTINGS FOR Gate
      Turn off every program, start and valve that isn't listed.

    CHANGES ON Gate
      Valve 1, Lawn: doesn't fit, so gets no water
        was  469 min a week  daily  67 min at 05:00

    """
  input = Input {
    controllers: controller_sheet(["Gate,3,4,240"]),
    zones: zone_sheet(["Lawn,Gate,1,50,daily,05:00,67,70,30,1"]),
    hours: ["05:00-06:00"],
  }

  expect_report(input, 1, expected)
}

test "the reason is the hours if the minutes can be matched, even beyond max_gap" with scenarios {
  expected = """
    Placed 0 of 1 zone, each within 10% of its weekly minutes.
    Peak flow: 0 of 100 L/min.
    Permitted hours: Mon 05:00-05:05.

    ZONES THAT DON'T FIT, AND WILL GET NO WATER
      Bed (Gate, valve 1)
        Even a program of its own couldn't fit its runs and pauses into the permitted hours.

    SETTINGS FOR Gate
      Turn off every program, start and valve that isn't listed.

    CHANGES ON Gate
      Valve 1, Bed: doesn't fit, so gets no water
        was  10 min a week  Mon  10 min at 05:00

    """
  input = Input {
    controllers: controller_sheet(["Gate,3,4,240"]),
    zones: zone_sheet(["Bed,Gate,1,20,Mon,05:00,10,70,30,1"]),
    hours: ["Mon 05:00-05:05"],
  }

  expect_report(input, 1, expected)
}

test "a reason about the hours gives the pause that a blank soak keeps" with scenarios {
  expected = """
    Placed 0 of 3 zones, each within 10% of its weekly minutes.
    Peak flow: 0 of 100 L/min.
    Permitted hours: daily 19:00-06:00.
    Own hours for Seedlings (Gate, valve 2): daily 03:00-06:00.
    Own hours for Slope (Gate, valve 3): Mon Thu 22:00-02:00.

    ZONES THAT DON'T FIT, AND WILL GET NO WATER
      Ferns (Gate, valve 1)
        Even a program of its own couldn't fit its runs and pauses into the permitted hours. Its soak is blank, so it keeps its old pause of 716 min.
      Seedlings (Gate, valve 2)
        Its own hours rule out a program of its own, which couldn't fit its runs and pauses into the part of them that's permitted. Its soak is blank, so it keeps its old pause of 235 min.
      Slope (Gate, valve 3)
        Its own hours rule out a program of its own, which couldn't fit its runs and pauses into the part of them that's permitted.

    SETTINGS FOR Gate
      Turn off every program, start and valve that isn't listed.

    CHANGES ON Gate
      Valve 1, Ferns: doesn't fit, so gets no water
        was  56 min a week  daily  4 min at 06:30 18:30, soak 716 min
      Valve 2, Seedlings: doesn't fit, so gets no water
        was  70 min a week  daily  5 min at 01:00 05:00, soak 235 min
      Valve 3, Slope: doesn't fit, so gets no water
        was  60 min a week  Mon Thu  10 min at 03:00 04:10 05:20, soak 60 min

    """
  zones: List<Str> = [
    "Ferns,Gate,1,12,daily,06:30 18:30,4,6,,1,",
    "Seedlings,Gate,2,10,daily,01:00 05:00,5,5,,1,03:00-06:00",
    "Slope,Gate,3,50,Mon Thu,03:00 04:10 05:20,10,10,60,,Mon Thu 22:00-02:00",
  ]
  input = Input {
    controllers: controller_sheet(["Gate,3,4,240"]),
    zones: zone_sheet(zones, ["own_hours"]),
    hours: ["19:00-06:00"],
  }

  expect_report(input, 1, expected)
}

test "the reason is time if a taken program would suit a zone's shorter runs" with scenarios {
  expected = """
    Placed 2 of 3 zones, each within 10% of its weekly minutes.
    Peak flow: 10 of 100 L/min.
    Permitted hours: daily 05:00-05:50.

    ZONES THAT DON'T FIT, AND WILL GET NO WATER
      Slope (Gate, valve 3)
        No time was found for it among the other zones, within the hours and the supply.

    SETTINGS FOR Gate
      Program A
        Days: daily
        Starts: 05:00 05:40
        Valve 1  5 min  Pots
        Valve 2  5 min  Ferns
      Turn off every program, start and valve that isn't listed.

    CHANGES ON Gate
      Valve 1, Pots: same water
        same times
        was  70 min a week  daily  5 min at 05:00 05:40, soak 35 min
        now  70 min a week  daily  5 min at 05:00 05:40, soak 35 min
      Valve 2, Ferns: same water
        same times
        was  70 min a week  daily  5 min at 05:05 05:45, soak 35 min
        now  70 min a week  daily  5 min at 05:05 05:45, soak 35 min
      Valve 3, Slope: doesn't fit, so gets no water
        was  154 min a week  daily  22 min at 05:00

    """
  input = Input {
    controllers: controller_sheet(["Gate,1,2,240"]),
    zones: zone_sheet([
      "Pots,Gate,1,10,daily,05:00 05:40,5,5,35,1",
      "Ferns,Gate,2,10,daily,05:05 05:45,5,5,35,1",
      "Slope,Gate,3,50,daily,05:00,22,22,30,1",
    ]),
    hours: ["05:00-05:50"],
  }

  expect_report(input, 1, expected)
}

test "the reason is the programs if all are taken and none suits the zone" with scenarios {
  expected = """
    Placed 2 of 3 zones, each within 10% of its weekly minutes.
    Peak flow: 10 of 100 L/min.
    Permitted hours: daily 18:00-07:30.

    ZONES THAT DON'T FIT, AND WILL GET NO WATER
      Aloes (Gate, valve 3)
        All the programs are taken, and none has days and starts that suit it.

    SETTINGS FOR Gate
      Program A
        Days: daily
        Starts: 05:00
        Valve 1  5 min  Pots
        Valve 2  5 min  Herbs
      Turn off every program, start and valve that isn't listed.

    CHANGES ON Gate
      Valve 1, Pots: same water
        same times
        was  35 min a week  daily  5 min at 05:00
        now  35 min a week  daily  5 min at 05:00
      Valve 2, Herbs: same water
        same times
        was  35 min a week  daily  5 min at 05:05
        now  35 min a week  daily  5 min at 05:05
      Valve 3, Aloes: doesn't fit, so gets no water
        was  10 min a week  Sun  10 min at 05:10

    """
  input = Input {
    controllers: controller_sheet(["Gate,1,1,240"]),
    zones: zone_sheet([
      "Pots,Gate,1,10,daily,05:00,5,5,30,1", "Herbs,Gate,2,8,daily,05:05,5,5,30,1",
      "Aloes,Gate,3,20,Sun,05:10,10,10,30,7",
    ]),
    hours: ["18:00-07:30"],
  }

  expect_report(input, 1, expected)
}
