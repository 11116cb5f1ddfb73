// These tests run the real main on a simulated machine.
import server/scenarios { CommandResult, run_command, start_command, write_file }
import ./fixtures { controller_sheet, zone_header, zone_sheet }

const usual = "zones.csv controllers.csv --hours 18:00-08:00 --tolerance 5"

fn with_tool(scene: fn()) {
  scenarios.run(main, autostart: false, () => {
    write_file("controllers.csv", controller_sheet(["Gate,3,4,240"]))
    write_file("zones.csv", zone_sheet(["Lawn,Gate,1,40,Mon Thu,05:00,20,10,30,"]))
    scene()
  })
}

// The text of the two sheets, and the options. The supply is 100.
data Input { controllers: Text, zones: Text, hours: List<Text>, tolerance: Int = 10 }

fn expect_report(input: Input, exit_code: Int, expected: Str) {
  hours = input.hours.map(window => "--hours '{window}'").join(" ")
  with_tool(() => {
    write_file("controllers.csv", input.controllers)
    write_file("zones.csv", input.zones)
    outcome =
      run_command("zones.csv controllers.csv --supply 100 --tolerance {input.tolerance} {hours}")
    expect outcome.stdout == expected
    expect outcome.exit_code == exit_code
  })
}

fn expect_refusal(file: Str, sheet: [u8], problem: Str) {
  with_tool(() => {
    write_file(file, sheet)
    expect run_command("{usual} --supply 100")
      == CommandResult { exit_code: 2, stderr: "rewater: {file}: {problem}\n" }
  })
}

test "a run that would cause runoff becomes two, with a soak between them" with scenarios {
  expected = """
    Placed 1 of 1 zone, each within 5% of its weekly minutes.
    Peak flow: 40 of 50 L/min.
    Permitted hours: daily 18:00-08:00.

    SETTINGS FOR Gate
      Program A
        Days: Mon Thu
        Starts: 05:00 05:40
        Valve 1  10 min  Lawn
      Turn off every program, start and valve that isn't listed.

    CHANGES ON Gate
      Valve 1, Lawn: same water
        more runs a day, last run 40 min later
        was  40 min a week  Mon Thu  20 min at 05:00
        now  40 min a week  Mon Thu  10 min at 05:00 05:40, soak 30 min

    """
  with_tool(() => {
    expect run_command("{usual} --supply 50") == CommandResult { stdout: expected }
  })
}

test "a zone that doesn't fit makes the exit code 1" with scenarios {
  with_tool(() => {
    outcome = run_command("{usual} --supply 39.99")
    expect outcome.exit_code == 1 and outcome.stdout.starts_with("Placed 0 of 1 zone")
    expect outcome.stderr == "rewater: 1 zone didn't fit\n"
  })
}

test "a bad file is named, and no settings are printed" with scenarios {
  sheet = zone_sheet(["Lawn,Shed,1,40,Mon Thu,05:00,20,10,30,"])
  expect_refusal("zones.csv", sheet, "line 2: no controller is called Shed")
}

test "a missing file is named" with scenarios {
  with_tool(() => {
    expect run_command("{usual} --supply 50".replace("controllers.csv", "x"))
      == CommandResult { exit_code: 2, stderr: "rewater: x: no such file or folder\n" }
  })
}

test "a file that isn't UTF-8 is refused, with advice on saving it" with scenarios {
  latin_1: List<u8> = ['C', 'a', 'f', 0xe9]
  problem = `it isn't UTF-8 text. In Excel, save it as "CSV UTF-8".`
  expect_refusal(each("zones.csv", "controllers.csv"), latin_1, problem)
}

test "the supply, the hours and the tolerance all have to be stated" with scenarios {
  (option, arguments) = each(
    ("--supply", "--hours 18:00-08:00 --tolerance 5"),
    ("--supply", "--supply 0 --hours 18:00-08:00 --tolerance 5"),
    ("--hours", "--supply 50 --tolerance 5"),
    ("--hours", "--supply 50 --hours night --tolerance 5"),
    ("--tolerance", "--supply 50 --hours 18:00-08:00"),
    ("--tolerance", "--supply 50 --hours 18:00-08:00 --tolerance 101"),
  )
  with_tool(() => {
    outcome = run_command("zones.csv controllers.csv {arguments}")
    expect outcome.exit_code == 2 and outcome.stdout == ""
    expect outcome.stderr.lines()[0].contains(option)
  })
}

test "output that's lost makes the exit code 3" with scenarios {
  with_tool(() => {
    process = start_command("{usual} --supply 50")
    process.close_output()
    expect process.wait_for_exit(1m) == 3
  })
}

test "two zones in a program are shortened so that both fit" with scenarios {
  expected = """
    Placed 2 of 2 zones, each within 10% of its weekly minutes.
    Peak flow: 50 of 100 L/min.
    Permitted hours: daily 05:00-06:00.

    SETTINGS FOR Gate
      Program A
        Days: daily
        Starts: 05:00
        Valve 1  30 min  Lawn
        Valve 2  30 min  Bed
      Turn off every program, start and valve that isn't listed.

    CHANGES ON Gate
      Valve 1, Lawn: 9.09% less water (1,050 L a week)
        same times
        was  231 min a week  daily  33 min at 05:00
        now  210 min a week  daily  30 min at 05:00
      Valve 2, Bed: 9.09% less water (420 L a week)
        begins 3 min earlier
        was  231 min a week  daily  33 min at 05:33
        now  210 min a week  daily  30 min at 05:30

    """
  input = Input {
    controllers: controller_sheet(["Gate,1,4,240"]),
    zones: zone_sheet([
      "Lawn,Gate,1,50,daily,05:00,33,40,30,1", "Bed,Gate,2,20,daily,05:33,33,40,30,1",
    ]),
    hours: ["05:00-06:00"],
  }

  expect_report(input, 0, expected)
}

test "zones that take turns with the supply are shortened so that both fit" with scenarios {
  expected = """
    Placed 2 of 2 zones, each within 10% of its weekly minutes.
    Peak flow: 70 of 100 L/min.
    Permitted hours: daily 05:00-06:00.

    SETTINGS FOR Gate
      Program A
        Days: daily
        Starts: 05:00
        Valve 1  30 min  Lawn
      Turn off every program, start and valve that isn't listed.

    SETTINGS FOR Yard
      Program A
        Days: daily
        Starts: 05:30
        Valve 1  30 min  Verge
      Turn off every program, start and valve that isn't listed.

    CHANGES ON Gate
      Valve 1, Lawn: 9.09% less water (1,470 L a week)
        same times
        was  231 min a week  daily  33 min at 05:00
        now  210 min a week  daily  30 min at 05:00

    CHANGES ON Yard
      Valve 1, Verge: 9.09% less water (1,260 L a week)
        begins 3 min earlier
        was  231 min a week  daily  33 min at 05:33
        now  210 min a week  daily  30 min at 05:30

    """
  input = Input {
    controllers: controller_sheet(["Gate,3,4,240", "Yard,3,4,240"]),
    zones: zone_sheet([
      "Lawn,Gate,1,70,daily,05:00,33,40,30,1", "Verge,Yard,1,60,daily,05:33,33,40,30,1",
    ]),
    hours: ["05:00-06:00"],
  }

  expect_report(input, 0, expected)
}

test "a zone that overruns the hours is shortened just enough, and no other is" with scenarios {
  expected = """
    Placed 2 of 2 zones, each within 10% of its weekly minutes.
    Peak flow: 70 of 100 L/min.
    Permitted hours: daily 05:00-06:00.

    SETTINGS FOR Gate
      Program A
        Days: daily
        Starts: 05:00
        Valve 1  60 min  Lawn
      Turn off every program, start and valve that isn't listed.

    SETTINGS FOR Yard
      Program A
        Days: daily
        Starts: 05:00
        Valve 1  20 min  Bed
      Turn off every program, start and valve that isn't listed.

    CHANGES ON Gate
      Valve 1, Lawn: 4.76% less water (1,050 L a week)
        same times
        was  441 min a week  daily  63 min at 05:00
        now  420 min a week  daily  60 min at 05:00

    CHANGES ON Yard
      Valve 1, Bed: same water
        same times
        was  140 min a week  daily  20 min at 05:00
        now  140 min a week  daily  20 min at 05:00

    """
  input = Input {
    controllers: controller_sheet(["Gate,3,4,240", "Yard,3,4,240"]),
    zones: zone_sheet([
      "Lawn,Gate,1,50,daily,05:00,63,70,30,1", "Bed,Yard,1,20,daily,05:00,20,30,30,1",
    ]),
    hours: ["05:00-06:00"],
  }

  expect_report(input, 0, expected)
}

test "shorter runs keep their full soak" with scenarios {
  expected = """
    Placed 1 of 1 zone, each within 10% of its weekly minutes.
    Peak flow: 50 of 100 L/min.
    Permitted hours: daily 05:00-05:50.

    SETTINGS FOR Gate
      Program A
        Days: daily
        Starts: 05:00 05:40
        Valve 1  10 min  Slope
      Turn off every program, start and valve that isn't listed.

    CHANGES ON Gate
      Valve 1, Slope: 9.09% less water (700 L a week)
        last run 1 min earlier
        was  154 min a week  daily  11 min at 05:00 05:41, soak 30 min
        now  140 min a week  daily  10 min at 05:00 05:40, soak 30 min

    """
  input = Input {
    controllers: controller_sheet(["Gate,3,4,240"]),
    zones: zone_sheet(["Slope,Gate,1,50,daily,05:00 05:41,11,11,30,1"]),
    hours: ["05:00-05:50"],
  }

  expect_report(input, 0, expected)
}

test "a zone is left out if even its shortest run overruns the hours" with scenarios {
  expected = """
    Placed 0 of 1 zone, each within 10% of its weekly minutes.
    Peak flow: 0 of 100 L/min.
    Permitted hours: daily 05:00-06:00.

    ZONES THAT DON'T FIT, AND WILL GET NO WATER
      Lawn (Gate, valve 1)
        Even a program of its own couldn't fit its runs and pauses into the permitted hours.

    SETTINGS FOR Gate
      Turn off every program, start and valve that isn't listed.

    CHANGES ON Gate
      Valve 1, Lawn: doesn't fit, so gets no water
        was  469 min a week  daily  67 min at 05:00

    """
  input = Input {
    controllers: controller_sheet(["Gate,3,4,240"]),
    zones: zone_sheet(["Lawn,Gate,1,50,daily,05:00,67,70,30,1"]),
    hours: ["05:00-06:00"],
  }

  expect_report(input, 1, expected)
}

test "no run is shortened if that would place no more zones" with scenarios {
  expected = """
    Placed 1 of 2 zones, each within 10% of its weekly minutes.
    Peak flow: 50 of 100 L/min.
    Permitted hours: daily 05:00-06:00.

    ZONES THAT DON'T FIT, AND WILL GET NO WATER
      Bed (Gate, valve 2)
        No time was found for it among the other zones, within the hours and the supply.

    SETTINGS FOR Gate
      Program A
        Days: daily
        Starts: 05:00
        Valve 1  40 min  Lawn
      Turn off every program, start and valve that isn't listed.

    CHANGES ON Gate
      Valve 1, Lawn: same water
        same times
        was  280 min a week  daily  40 min at 05:00
        now  280 min a week  daily  40 min at 05:00
      Valve 2, Bed: doesn't fit, so gets no water
        was  280 min a week  daily  40 min at 07:00

    """
  input = Input {
    controllers: controller_sheet(["Gate,3,4,240"]),
    zones: zone_sheet([
      "Lawn,Gate,1,50,daily,05:00,40,40,30,1", "Bed,Gate,2,20,daily,07:00,40,40,30,1",
    ]),
    hours: ["05:00-06:00"],
  }

  expect_report(input, 1, expected)
}

test "the reason is max_gap if the hours force a longer wait" with scenarios {
  expected = """
    Placed 0 of 1 zone, each within 10% of its weekly minutes.
    Peak flow: 0 of 100 L/min.
    Permitted hours: Mon Tue Wed Thu Fri 00:00-24:00.

    ZONES THAT DON'T FIT, AND WILL GET NO WATER
      Pots (Gate, valve 1)
        Its max_gap of 2 rules out a program of its own, which would need a max_gap of 3.

    SETTINGS FOR Gate
      Turn off every program, start and valve that isn't listed.

    CHANGES ON Gate
      Valve 1, Pots: doesn't fit, so gets no water
        was  35 min a week  daily  5 min at 05:00

    """
  input = Input {
    controllers: controller_sheet(["Gate,3,4,240"]),
    zones: zone_sheet(["Pots,Gate,1,10,daily,05:00,5,70,30,"]),
    hours: ["Mon-Fri 00:00-24:00"],
  }

  expect_report(input, 1, expected)
}

test "the reason is max_gap if the minutes can only be matched on fewer days" with scenarios {
  expected = """
    Placed 0 of 1 zone, each within 10% of its weekly minutes.
    Peak flow: 0 of 100 L/min.
    Permitted hours: daily 00:00-24:00.

    ZONES THAT DON'T FIT, AND WILL GET NO WATER
      Bed (Gate, valve 1)
        Its max_gap of 1 rules out a program of its own, which would need a max_gap of 2.

    SETTINGS FOR Gate
      Turn off every program, start and valve that isn't listed.

    CHANGES ON Gate
      Valve 1, Bed: doesn't fit, so gets no water
        was  10 min a week  Mon  10 min at 05:00

    """
  input = Input {
    controllers: controller_sheet(["Gate,3,4,240"]),
    zones: zone_sheet(["Bed,Gate,1,20,Mon,05:00,10,70,30,1"]),
    hours: ["00:00-24:00"],
  }

  expect_report(input, 1, expected)
}

test "the reason is the hours if the minutes can be matched, even beyond max_gap" with scenarios {
  expected = """
    Placed 0 of 1 zone, each within 10% of its weekly minutes.
    Peak flow: 0 of 100 L/min.
    Permitted hours: Mon 05:00-05:05.

    ZONES THAT DON'T FIT, AND WILL GET NO WATER
      Bed (Gate, valve 1)
        Even a program of its own couldn't fit its runs and pauses into the permitted hours.

    SETTINGS FOR Gate
      Turn off every program, start and valve that isn't listed.

    CHANGES ON Gate
      Valve 1, Bed: doesn't fit, so gets no water
        was  10 min a week  Mon  10 min at 05:00

    """
  input = Input {
    controllers: controller_sheet(["Gate,3,4,240"]),
    zones: zone_sheet(["Bed,Gate,1,20,Mon,05:00,10,70,30,1"]),
    hours: ["Mon 05:00-05:05"],
  }

  expect_report(input, 1, expected)
}

test "the reason is time if a taken program would suit a zone's shorter runs" with scenarios {
  expected = """
    Placed 2 of 3 zones, each within 10% of its weekly minutes.
    Peak flow: 10 of 100 L/min.
    Permitted hours: daily 05:00-05:50.

    ZONES THAT DON'T FIT, AND WILL GET NO WATER
      Slope (Gate, valve 3)
        No time was found for it among the other zones, within the hours and the supply.

    SETTINGS FOR Gate
      Program A
        Days: daily
        Starts: 05:00 05:40
        Valve 1  5 min  Pots
        Valve 2  5 min  Ferns
      Turn off every program, start and valve that isn't listed.

    CHANGES ON Gate
      Valve 1, Pots: same water
        same times
        was  70 min a week  daily  5 min at 05:00 05:40, soak 35 min
        now  70 min a week  daily  5 min at 05:00 05:40, soak 35 min
      Valve 2, Ferns: same water
        same times
        was  70 min a week  daily  5 min at 05:05 05:45, soak 35 min
        now  70 min a week  daily  5 min at 05:05 05:45, soak 35 min
      Valve 3, Slope: doesn't fit, so gets no water
        was  154 min a week  daily  22 min at 05:00

    """
  input = Input {
    controllers: controller_sheet(["Gate,1,2,240"]),
    zones: zone_sheet([
      "Pots,Gate,1,10,daily,05:00 05:40,5,5,35,1",
      "Ferns,Gate,2,10,daily,05:05 05:45,5,5,35,1",
      "Slope,Gate,3,50,daily,05:00,22,22,30,1",
    ]),
    hours: ["05:00-05:50"],
  }

  expect_report(input, 1, expected)
}

test "a daily lawn goes over midnight to the nearest time" with scenarios {
  expected = """
    Placed 1 of 1 zone, each within 10% of its weekly minutes.
    Peak flow: 50 of 100 L/min.
    Permitted hours: daily 00:00-06:00.

    SETTINGS FOR Gate
      Program A
        Days: daily
        Starts: 00:00
        Valve 1  10 min  Lawn
      Turn off every program, start and valve that isn't listed.

    CHANGES ON Gate
      Valve 1, Lawn: same water
        begins 10 min later
        was  70 min a week  daily  10 min at 23:50
        now  70 min a week  daily  10 min at 00:00

    """
  input = Input {
    controllers: controller_sheet(["Gate,3,4,240"]),
    zones: zone_sheet(["Lawn,Gate,1,50,daily,23:50,10,10,30,1"]),
    hours: ["00:00-06:00"],
  }

  expect_report(input, 0, expected)
}

test "a move over midnight takes a zone's days with it" with scenarios {
  expected = """
    Placed 1 of 1 zone, each within 10% of its weekly minutes.
    Peak flow: 50 of 100 L/min.
    Permitted hours: daily 00:00-06:00.

    SETTINGS FOR Gate
      Program A
        Days: Tue Fri
        Starts: 00:00
        Valve 1  10 min  Lawn
      Turn off every program, start and valve that isn't listed.

    CHANGES ON Gate
      Valve 1, Lawn: same water
        begins 10 min later
        was  20 min a week  Mon Thu  10 min at 23:50
        now  20 min a week  Tue Fri  10 min at 00:00

    """
  input = Input {
    controllers: controller_sheet(["Gate,3,4,240"]),
    zones: zone_sheet(["Lawn,Gate,1,50,Mon Thu,23:50,10,10,30,"]),
    hours: ["00:00-06:00"],
  }

  expect_report(input, 0, expected)
}

test "a move back over the start of the week is a small one" with scenarios {
  expected = """
    Placed 1 of 1 zone, each within 10% of its weekly minutes.
    Peak flow: 50 of 100 L/min.
    Permitted hours: daily 18:00-24:00.

    SETTINGS FOR Gate
      Program A
        Days: Sun
        Starts: 23:40
        Valve 1  20 min  Lawn
      Turn off every program, start and valve that isn't listed.

    CHANGES ON Gate
      Valve 1, Lawn: same water
        begins 30 min earlier
        was  20 min a week  Mon  20 min at 00:10
        now  20 min a week  Sun  20 min at 23:40

    """
  input = Input {
    controllers: controller_sheet(["Gate,3,4,240"]),
    zones: zone_sheet(["Lawn,Gate,1,50,Mon,00:10,20,20,30,"]),
    hours: ["18:00-24:00"],
  }

  expect_report(input, 0, expected)
}

test "runs on both sides of midnight that move together are told one amount" with scenarios {
  expected = """
    Placed 1 of 1 zone, each within 0% of its weekly minutes.
    Peak flow: 50 of 100 L/min.
    Permitted hours: daily 00:00-00:50.

    SETTINGS FOR Gate
      Program A
        Days: daily
        Starts: 00:00 00:40
        Valve 1  10 min  Lawn
      Turn off every program, start and valve that isn't listed.

    CHANGES ON Gate
      Valve 1, Lawn: same water
        begins 30 min later
        was  140 min a week  daily  10 min at 00:10 23:30, soak 30 min
        now  140 min a week  daily  10 min at 00:00 00:40, soak 30 min

    """
  input = Input {
    controllers: controller_sheet(["Gate,3,4,240"]),
    zones: zone_sheet(["Lawn,Gate,1,50,daily,23:30 00:10,10,10,30,1"]),
    hours: ["00:00-00:50"],
    tolerance: 0,
  }

  expect_report(input, 0, expected)
}

test "a zone that stays on its old days is told the whole of a long move" with scenarios {
  expected = """
    Placed 1 of 1 zone, each within 10% of its weekly minutes.
    Peak flow: 50 of 100 L/min.
    Permitted hours: Mon Thu 05:00-05:10.

    SETTINGS FOR Gate
      Program A
        Days: Mon Thu
        Starts: 05:00
        Valve 1  10 min  Lawn
      Turn off every program, start and valve that isn't listed.

    CHANGES ON Gate
      Valve 1, Lawn: same water
        begins 840 min earlier
        was  20 min a week  Mon Thu  10 min at 19:00
        now  20 min a week  Mon Thu  10 min at 05:00

    """
  input = Input {
    controllers: controller_sheet(["Gate,3,4,240"]),
    zones: zone_sheet(["Lawn,Gate,1,50,Mon Thu,19:00,10,10,30,"]),
    hours: ["Mon Thu 05:00-05:10"],
  }

  expect_report(input, 0, expected)
}

test "a zone on other days is told the nearest move" with scenarios {
  expected = """
    Placed 1 of 1 zone, each within 10% of its weekly minutes.
    Peak flow: 50 of 100 L/min.
    Permitted hours: Wed Sat 00:00-06:00.

    SETTINGS FOR Gate
      Program A
        Days: Wed Sat
        Starts: 00:00
        Valve 1  10 min  Lawn
      Turn off every program, start and valve that isn't listed.

    CHANGES ON Gate
      Valve 1, Lawn: same water
        other days, begins 10 min later
        was  20 min a week  Mon Thu  10 min at 23:50
        now  20 min a week  Wed Sat  10 min at 00:00

    """
  input = Input {
    controllers: controller_sheet(["Gate,3,4,240"]),
    zones: zone_sheet(["Lawn,Gate,1,50,Mon Thu,23:50,10,10,30,"]),
    hours: ["Wed Sat 00:00-06:00"],
  }

  expect_report(input, 0, expected)
}

test "a zone whose days all move along by one keeps its time" with scenarios {
  expected = """
    Placed 1 of 1 zone, each within 10% of its weekly minutes.
    Peak flow: 50 of 100 L/min.
    Permitted hours: Tue Fri 04:00-07:00.

    SETTINGS FOR Gate
      Program A
        Days: Tue Fri
        Starts: 05:00
        Valve 1  20 min  Lawn
      Turn off every program, start and valve that isn't listed.

    CHANGES ON Gate
      Valve 1, Lawn: same water
        other days
        was  40 min a week  Mon Thu  20 min at 05:00
        now  40 min a week  Tue Fri  20 min at 05:00

    """
  input = Input {
    controllers: controller_sheet(["Gate,1,1,240"]),
    zones: zone_sheet(["Lawn,Gate,1,50,Mon Thu,05:00,20,30,30,"]),
    hours: ["Tue Fri 04:00-07:00"],
  }

  expect_report(input, 0, expected)
}

test "a long run takes the closest length on its step, and a tie goes to the shorter"
    with scenarios {
  expected = """
    Placed 1 of 1 zone, each within 10% of its weekly minutes.
    Peak flow: 20 of 100 L/min.
    Permitted hours: Sun 20:00-23:00.

    SETTINGS FOR Gate
      Program A
        Days: Sun
        Starts: 20:00
        Valve 1  70 min  Trees
      Turn off every program, start and valve that isn't listed.

    CHANGES ON Gate
      Valve 1, Trees: 6.67% less water (100 L a week)
        same times
        was  75 min a week  Sun  75 min at 20:00
        now  70 min a week  Sun  70 min at 20:00

    """
  input = Input {
    controllers: controller_sheet(["Gate,1,1,240,10"], ["long_step"]),
    zones: zone_sheet(["Trees,Gate,1,20,Sun,20:00,75,120,60,7"]),
    hours: ["Sun 20:00-23:00"],
  }

  expect_report(input, 0, expected)
}

test "a controller with no step makes way for one that has" with scenarios {
  expected = """
    Placed 2 of 2 zones, each within 10% of its weekly minutes.
    Peak flow: 60 of 100 L/min.
    Permitted hours: daily 05:00-05:30.

    SETTINGS FOR Gate
      Program A
        Days: daily
        Starts: 05:00
        Valve 1  10 min  Lawn
      Turn off every program, start and valve that isn't listed.

    SETTINGS FOR Yard
      Program A
        Days: daily
        Starts: 05:10
        Valve 1  20 min  Bed
      Turn off every program, start and valve that isn't listed.

    CHANGES ON Gate
      Valve 1, Lawn: same water
        begins 20 min earlier
        was  70 min a week  daily  10 min at 05:20
        now  70 min a week  daily  10 min at 05:00

    CHANGES ON Yard
      Valve 1, Bed: same water
        begins 10 min later
        was  140 min a week  daily  20 min at 05:00
        now  140 min a week  daily  20 min at 05:10

    """
  input = Input {
    controllers: controller_sheet(["Gate,1,1,240,15", "Yard,1,1,240,"], ["start_step"]),
    zones: zone_sheet([
      "Lawn,Gate,1,60,daily,05:20,10,10,30,1", "Bed,Yard,1,60,daily,05:00,20,20,30,1",
    ]),
    hours: ["05:00-05:30"],
  }

  expect_report(input, 0, expected)
}

test "a long run is shortened by a whole step, to start on a step" with scenarios {
  expected = """
    Placed 1 of 1 zone, each within 10% of its weekly minutes.
    Peak flow: 20 of 100 L/min.
    Permitted hours: Sun 20:05-22:12.

    SETTINGS FOR Gate
      Program A
        Days: Sun
        Starts: 20:15
        Valve 1  110 min  Trees
      Turn off every program, start and valve that isn't listed.

    CHANGES ON Gate
      Valve 1, Trees: 8.33% less water (200 L a week)
        begins 10 min later
        was  120 min a week  Sun  120 min at 20:05
        now  110 min a week  Sun  110 min at 20:15

    """
  input = Input {
    controllers: controller_sheet(["Gate,1,1,240,15,,10"], ["start_step", "delay", "long_step"]),
    zones: zone_sheet(["Trees,Gate,1,20,Sun,20:05,120,125,60,7"]),
    hours: ["Sun 20:05-22:12"],
  }

  expect_report(input, 0, expected)
}

test "a step that doesn't divide 60 is refused" with scenarios {
  sheet = controller_sheet(["Gate,1,1,240,7"], ["start_step"])
  problem = "line 2: start_step: must be a whole number that divides 60"
  expect_refusal("controllers.csv", sheet, problem)
}

test "a program's next start waits for the delay, and then for its step" with scenarios {
  expected = """
    Placed 1 of 1 zone, each within 10% of its weekly minutes.
    Peak flow: 50 of 100 L/min.
    Permitted hours: daily 05:00-05:42.

    SETTINGS FOR Gate
      Delay between valves: 5 min
      Program A
        Days: daily
        Starts: 05:00 05:30
        Valve 1  12 min  Lawn
      Turn off every program, start and valve that isn't listed.

    CHANGES ON Gate
      Valve 1, Lawn: same water
        last run 15 min later
        was  168 min a week  daily  12 min at 05:00 05:15, soak 3 min
        now  168 min a week  daily  12 min at 05:00 05:30, soak 18 min

    """
  input = Input {
    controllers: controller_sheet(["Gate,1,2,240,15,5"], ["start_step", "delay"]),
    zones: zone_sheet(["Lawn,Gate,1,50,daily,05:00 05:15,12,12,,1"]),
    hours: ["05:00-05:42"],
  }

  expect_report(input, 0, expected)
}

test "another controller uses the supply during a pause" with scenarios {
  expected = """
    Placed 3 of 3 zones, each within 10% of its weekly minutes.
    Peak flow: 80 of 100 L/min.
    Permitted hours: daily 05:00-05:25.

    SETTINGS FOR Gate
      Delay between valves: 5 min
      Program A
        Days: daily
        Starts: 05:00
        Valve 1  10 min  Lawn
        Valve 2  10 min  Verge
      Turn off every program, start and valve that isn't listed.

    SETTINGS FOR Yard
      Program A
        Days: daily
        Starts: 05:10
        Valve 1  5 min  Bed
      Turn off every program, start and valve that isn't listed.

    CHANGES ON Gate
      Valve 1, Lawn: same water
        same times
        was  70 min a week  daily  10 min at 05:00
        now  70 min a week  daily  10 min at 05:00
      Valve 2, Verge: same water
        begins 5 min later
        was  70 min a week  daily  10 min at 05:10
        now  70 min a week  daily  10 min at 05:15

    CHANGES ON Yard
      Valve 1, Bed: same water
        begins 10 min earlier
        was  35 min a week  daily  5 min at 05:20
        now  35 min a week  daily  5 min at 05:10

    """
  input = Input {
    controllers: controller_sheet(["Gate,1,1,240,5", "Yard,1,1,240,0"], ["delay"]),
    zones: zone_sheet([
      "Lawn,Gate,1,80,daily,05:00,10,10,30,1", "Verge,Gate,2,80,daily,05:10,10,10,30,1",
      "Bed,Yard,1,70,daily,05:20,5,5,30,1",
    ]),
    hours: ["05:00-05:25"],
  }

  expect_report(input, 0, expected)
}

test "a zone that only its controller's limits rule out is told so" with scenarios {
  expected = """
    Placed 2 of 3 zones, each within 10% of its weekly minutes.
    Peak flow: 20 of 100 L/min.
    Permitted hours: daily 05:05-05:27.

    ZONES THAT DON'T FIT, AND WILL GET NO WATER
      Lawn (Gate, valve 2)
        Its controller's limits rule out a program of its own (start_step 15, delay 2).

    SETTINGS FOR Gate
      Delay between valves: 2 min
      Program A
        Days: daily
        Starts: 05:15
        Valve 1  5 min  Pots
        Valve 4  5 min  Herbs
      Turn off every program, start and valve that isn't listed.

    CHANGES ON Gate
      Valve 1, Pots: same water
        same times
        was  35 min a week  daily  5 min at 05:15
        now  35 min a week  daily  5 min at 05:15
      Valve 2, Lawn: doesn't fit, so gets no water
        was  140 min a week  daily  20 min at 05:05
      Valve 4, Herbs: same water
        begins 2 min later
        was  35 min a week  daily  5 min at 05:20
        now  35 min a week  daily  5 min at 05:22

    """
  input = Input {
    controllers: controller_sheet(["Gate,1,1,240,1,2,15"], ["long_step", "delay", "start_step"]),
    zones: zone_sheet([
      "Pots,Gate,1,10,daily,05:15,5,5,30,1", "Lawn,Gate,2,50,daily,05:05,20,20,30,1",
      "Herbs,Gate,4,20,daily,05:20,5,5,30,1",
    ]),
    hours: ["05:05-05:27"],
  }

  expect_report(input, 1, expected)
}

test "the help describes the optional columns" with scenarios {
  with_tool(() => {
    help = run_command("--help").stdout
    for column in ["start_step", "delay", "long_step", "own_hours"] {
      expect help.contains("\n- {column}: ")
    }
  })
}

test "own hours that can't be read are refused" with scenarios {
  rows: List<Str> = [
    "Verge,Gate,1,40,daily,05:00,10,10,30,1,",
    "Cafe lawn,Gate,2,50,daily,19:00,20,30,30,1,22:00-05:00; after closing",
  ]
  problem = "line 3: own_hours: must be hours such as 22:00-05:00 "
    + "or Mon-Fri 22:00-05:00; Sat Sun 19:00-07:00"
  expect_refusal("zones.csv", zone_sheet(rows, ["own_hours"]), problem)
}

test "a zone moves into its own hours" with scenarios {
  expected = """
    Placed 1 of 1 zone, each within 10% of its weekly minutes.
    Peak flow: 50 of 100 L/min.
    Permitted hours: daily 18:00-07:30.
    Own hours for Cafe lawn (Gate, valve 1): daily 22:00-05:00.

    SETTINGS FOR Gate
      Program A
        Days: daily
        Starts: 22:00
        Valve 1  20 min  Cafe lawn
      Turn off every program, start and valve that isn't listed.

    CHANGES ON Gate
      Valve 1, Cafe lawn: same water
        begins 180 min later
        was  140 min a week  daily  20 min at 19:00
        now  140 min a week  daily  20 min at 22:00

    """
  input = Input {
    controllers: controller_sheet(["Gate,1,1,240"]),
    zones: zone_sheet(["Cafe lawn,Gate,1,50,daily,19:00,20,30,30,1,22:00-05:00"], ["own_hours"]),
    hours: ["18:00-07:30"],
  }

  expect_report(input, 0, expected)
}

test "own hours bind just the zone's valve, and not the rest of its program" with scenarios {
  expected = """
    Placed 3 of 3 zones, each within 10% of its weekly minutes.
    Peak flow: 50 of 100 L/min.
    Permitted hours: daily 18:00-07:30.
    Own hours for Cafe lawn (Gate, valve 2): daily 05:30-05:40.

    SETTINGS FOR Gate
      Delay between valves: 2 min
      Program A
        Days: daily
        Starts: 05:18
        Valve 1  10 min  Verge
        Valve 2  10 min  Cafe lawn
        Valve 3  10 min  Hedge
      Turn off every program, start and valve that isn't listed.

    CHANGES ON Gate
      Valve 1, Verge: same water
        begins 18 min later
        was  70 min a week  daily  10 min at 05:00
        now  70 min a week  daily  10 min at 05:18
      Valve 2, Cafe lawn: same water
        begins 20 min later
        was  70 min a week  daily  10 min at 05:10
        now  70 min a week  daily  10 min at 05:30
      Valve 3, Hedge: same water
        begins 22 min later
        was  70 min a week  daily  10 min at 05:20
        now  70 min a week  daily  10 min at 05:42

    """
  zones: List<Str> = [
    "Verge,Gate,1,40,daily,05:00,10,10,30,1,",
    "Cafe lawn,Gate,2,50,daily,05:10,10,10,30,1,05:30-05:40",
    "Hedge,Gate,3,20,daily,05:20,10,10,30,1,",
  ]
  input = Input {
    controllers: controller_sheet(["Gate,1,1,240,,2"], ["start_step", "delay"]),
    zones: zone_sheet(zones, ["own_hours"]),
    hours: ["18:00-07:30"],
  }

  expect_report(input, 0, expected)
}

test "a zone's runs may be in different windows of its own" with scenarios {
  expected = """
    Placed 1 of 1 zone, each within 10% of its weekly minutes.
    Peak flow: 12 of 100 L/min.
    Permitted hours: daily 18:00-07:30.
    Own hours for Ferns (Gate, valve 1): daily 06:00-06:05, daily 19:00-19:05.

    SETTINGS FOR Gate
      Program A
        Days: daily
        Starts: 06:00 19:00
        Valve 1  5 min  Ferns
      Turn off every program, start and valve that isn't listed.

    CHANGES ON Gate
      Valve 1, Ferns: same water
        begins 30 min earlier
        was  70 min a week  daily  5 min at 06:30 19:30, soak 655 min
        now  70 min a week  daily  5 min at 06:00 19:00, soak 655 min

    """
  zones: List<Str> = ["Ferns,Gate,1,12,daily,06:30 19:30,5,5,20,1, 06:00-06:05 ;19:00-19:05"]
  input = Input {
    controllers: controller_sheet(["Gate,1,2,240"]),
    zones: zone_sheet(zones, ["own_hours"]),
    hours: ["18:00-07:30"],
  }

  expect_report(input, 0, expected)
}

test "own windows that touch are one stretch, even over the end of the week" with scenarios {
  expected = """
    Placed 1 of 1 zone, each within 10% of its weekly minutes.
    Peak flow: 22 of 100 L/min.
    Permitted hours: daily 18:00-07:30.
    Own hours for Trees (Gate, valve 1): Sun 23:50-00:10, Mon 00:10-00:20.

    SETTINGS FOR Gate
      Program A
        Days: Sun
        Starts: 23:50
        Valve 1  30 min  Trees
      Turn off every program, start and valve that isn't listed.

    CHANGES ON Gate
      Valve 1, Trees: same water
        begins 110 min later
        was  30 min a week  Sun  30 min at 22:00
        now  30 min a week  Sun  30 min at 23:50

    """
  zones: List<Str> = ["Trees,Gate,1,22,Sun,22:00,30,60,30,7,Sun 23:50-00:10; Mon 00:10-00:20"]
  input = Input {
    controllers: controller_sheet(["Gate,1,1,240"]),
    zones: zone_sheet(zones, ["own_hours"]),
    hours: ["18:00-07:30"],
  }

  expect_report(input, 0, expected)
}

test "a run is shortened to start on a step and end as its own hours close" with scenarios {
  expected = """
    Placed 1 of 1 zone, each within 10% of its weekly minutes.
    Peak flow: 50 of 100 L/min.
    Permitted hours: daily 18:00-07:30.
    Own hours for Entrance (Gate, valve 1): daily 04:50-05:18.

    SETTINGS FOR Gate
      Program A
        Days: daily
        Starts: 05:00
        Valve 1  18 min  Entrance
      Turn off every program, start and valve that isn't listed.

    CHANGES ON Gate
      Valve 1, Entrance: 10% less water (700 L a week)
        begins 60 min earlier
        was  140 min a week  daily  20 min at 06:00
        now  126 min a week  daily  18 min at 05:00

    """
  input = Input {
    controllers: controller_sheet(["Gate,1,1,240,15,"], ["start_step", "delay"]),
    zones: zone_sheet(["Entrance,Gate,1,50,daily,06:00,20,30,30,1,04:50-05:18"], ["own_hours"]),
    hours: ["18:00-07:30"],
  }

  expect_report(input, 0, expected)
}

test "another controller makes way for a zone's own hours" with scenarios {
  expected = """
    Placed 2 of 2 zones, each within 10% of its weekly minutes.
    Peak flow: 70 of 100 L/min.
    Permitted hours: daily 05:00-05:40.
    Own hours for Entrance (Gate, valve 1): daily 05:20-05:40.

    SETTINGS FOR Gate
      Program A
        Days: daily
        Starts: 05:20
        Valve 1  20 min  Entrance
      Turn off every program, start and valve that isn't listed.

    SETTINGS FOR Yard
      Program A
        Days: daily
        Starts: 05:00
        Valve 1  20 min  Back lawn
      Turn off every program, start and valve that isn't listed.

    CHANGES ON Gate
      Valve 1, Entrance: same water
        begins 20 min later
        was  140 min a week  daily  20 min at 05:00
        now  140 min a week  daily  20 min at 05:20

    CHANGES ON Yard
      Valve 1, Back lawn: same water
        begins 20 min earlier
        was  140 min a week  daily  20 min at 05:20
        now  140 min a week  daily  20 min at 05:00

    """
  zones: List<Str> = [
    "Entrance,Gate,1,60,daily,05:00,20,20,30,1,05:20-05:40",
    "Back lawn,Yard,1,70,daily,05:20,20,20,30,1,",
  ]
  input = Input {
    controllers: controller_sheet(["Gate,1,1,240", "Yard,1,1,240"]),
    zones: zone_sheet(zones, ["own_hours"]),
    hours: ["05:00-05:40"],
  }

  expect_report(input, 0, expected)
}

test "zones whose own hours are far apart get a program each" with scenarios {
  expected = """
    Placed 2 of 2 zones, each within 10% of its weekly minutes.
    Peak flow: 60 of 100 L/min.
    Permitted hours: daily 18:00-07:30.
    Own hours for Entrance (Gate, valve 1): daily 04:00-04:10.
    Own hours for Cafe lawn (Gate, valve 2): daily 23:00-23:10.

    SETTINGS FOR Gate
      Program A
        Days: daily
        Starts: 04:00
        Valve 1  10 min  Entrance
      Program B
        Days: daily
        Starts: 23:00
        Valve 2  10 min  Cafe lawn
      Turn off every program, start and valve that isn't listed.

    CHANGES ON Gate
      Valve 1, Entrance: same water
        begins 60 min earlier
        was  70 min a week  daily  10 min at 05:00
        now  70 min a week  daily  10 min at 04:00
      Valve 2, Cafe lawn: same water
        begins 370 min earlier
        was  70 min a week  daily  10 min at 05:10
        now  70 min a week  daily  10 min at 23:00

    """
  zones: List<Str> = [
    "Cafe lawn,Gate,2,50,daily,05:10,10,10,30,1,23:00-23:10",
    "Entrance,Gate,1,60,daily,05:00,10,10,30,1,04:00-04:10",
  ]
  input = Input {
    controllers: controller_sheet(["Gate,2,1,240"]),
    zones: zone_sheet(zones, ["own_hours"]),
    hours: ["18:00-07:30"],
  }

  expect_report(input, 0, expected)
}

test "a zone whose own hours are never permitted is listed, and told that they rule it out"
    with scenarios {
  entry = """
      Lawn (Gate, valve 1)
        Its own hours rule out a program of its own, which couldn't fit its runs and pauses into the part of them that's permitted.

    """
  lawn = "Lawn,Gate,1,40,Mon,12:00,20,20,30,,12:00-14:00"
  with_tool(() => {
    write_file("zones.csv", zone_sheet([lawn], ["own_hours"]))
    outcome = run_command("{usual} --supply 100")
    expect outcome.exit_code == 1 and outcome.stdout.contains(entry)
  })
}

test "a heading that's nearly own_hours is refused" with scenarios {
  expect_refusal(
    "zones.csv",
    zone_sheet(["Cafe lawn,Gate,1,50,daily,19:00,20,30,30,1,22:00-05:00"], ["own hours"]),
    `the heading "own hours" looks like the column own_hours. Spell it so, or give it another name`,
  )
}

test "a heading that's nearly delay is refused" with scenarios {
  expect_refusal(
    "controllers.csv",
    controller_sheet(["Gate,1,1,240,,5"], ["start_step", "delay (min)"]),
    `the heading "delay (min)" looks like the column delay. Spell it so, or give it another name`,
  )
}

test "ditto marks that swallow a row are refused" with scenarios {
  sheet = """
    {zone_header.trim_end()},notes
    Lawn,Gate,1,50,Mon Thu,05:00,10,10,30,,sprays
    Bed,Gate,2,50,Mon Thu,05:10,10,10,30,,"
    Pots,Gate,3,50,Mon Thu,05:20,10,10,30,,"

    """
  problem = "line 3: a quote mark may have swallowed a row, "
    + "since a cell spans lines and holds at least 10 commas"
  expect_refusal("zones.csv", sheet, problem)
}

test "a note of two lines is ignored, even under a heading like a real column's" with scenarios {
  expected = """
    Placed 1 of 1 zone, each within 10% of its weekly minutes.
    Peak flow: 50 of 100 L/min.
    Permitted hours: daily 18:00-07:30.
    Own hours for Cafe lawn (Gate, valve 1): daily 22:00-05:00.

    SETTINGS FOR Gate
      Program A
        Days: daily
        Starts: 22:00
        Valve 1  20 min  Cafe lawn
      Turn off every program, start and valve that isn't listed.

    CHANGES ON Gate
      Valve 1, Cafe lawn: same water
        begins 180 min later
        was  140 min a week  daily  20 min at 19:00
        now  140 min a week  daily  20 min at 22:00

    """
  note = "\"Tables, chairs and people until late.\nAsk the cafe, not the gate.\""
  lawn = "Cafe lawn,Gate,1,50,daily,19:00,20,30,30,1,22:00-05:00,{note}"
  input = Input {
    controllers: controller_sheet(["Gate,1,1,240"]),
    zones: zone_sheet([lawn], ["own_hours", "Own hours (why)"]),
    hours: ["18:00-07:30"],
  }

  expect_report(input, 0, expected)
}

test "a zone that has no start of its own joins a program, a minute short" with scenarios {
  expected = """
    Placed 5 of 5 zones, each within 10% of its weekly minutes.
    Peak flow: 60 of 100 L/min.
    Permitted hours: daily 00:00-24:00.
    Own hours for Bed (Gate, valve 2): Mon Wed Fri 14:25-14:52, Mon Wed Fri 15:45-15:55.
    Own hours for Lawn (Gate, valve 3): Mon Wed Fri 14:54-15:16, Mon Wed Fri 15:34-16:19.
    Own hours for Path (Gate, valve 5): Mon Wed Fri 15:18-15:33, Mon Wed Fri 16:18-16:53.

    SETTINGS FOR Gate
      Delay between valves: 2 min
      Program A
        Days: Mon Wed Fri
        Starts: 05:00 23:00
        Valve 1  22 min  Hedge
        Valve 4   6 min  Pots
      Program B
        Days: Mon Wed Fri
        Starts: 14:45 15:45
        Valve 2   7 min  Bed
        Valve 3  22 min  Lawn
        Valve 5  15 min  Path
      Turn off every program, start and valve that isn't listed.

    CHANGES ON Gate
      Valve 1, Hedge: same water
        same times
        was  132 min a week  Mon Wed Fri  22 min at 05:00 23:00, soak 1058 min
        now  132 min a week  Mon Wed Fri  22 min at 05:00 23:00, soak 1058 min
      Valve 2, Bed: same water
        begins 885 min later, last run 225 min later
        was  42 min a week  Mon Wed Fri  7 min at 00:00 12:00, soak 713 min
        now  42 min a week  Mon Wed Fri  7 min at 14:45 15:45, soak 53 min
      Valve 3, Lawn: 4.35% less water (360 L a week)
        begins 834 min later, last run 306 min earlier
        was  138 min a week  Mon Wed Fri  23 min at 01:00 21:00, soak 1177 min
        now  132 min a week  Mon Wed Fri  22 min at 14:54 15:54, soak 38 min
      Valve 4, Pots: same water
        begins 144 min later, last run 324 min later
        was  36 min a week  Mon Wed Fri  6 min at 03:00 18:00, soak 894 min
        now  36 min a week  Mon Wed Fri  6 min at 05:24 23:24, soak 1074 min
      Valve 5, Path: 6.25% less water (360 L a week)
        begins 918 min later, last run 18 min later
        was  96 min a week  Mon Wed Fri  16 min at 00:00 16:00, soak 944 min
        now  90 min a week  Mon Wed Fri  15 min at 15:18 16:18, soak 45 min

    """
  zones: List<Str> = [
    "Hedge,Gate,1,60,Mon Wed Fri,05:00 23:00,22,22,5,3,",
    "Bed,Gate,2,60,Mon Wed Fri,00:00 12:00,7,7,5,3,Mon Wed Fri 14:25-14:52; Mon Wed Fri 15:45-15:55",
    "Lawn,Gate,3,60,Mon Wed Fri,01:00 21:00,23,23,5,3,Mon Wed Fri 14:54-15:16; Mon Wed Fri 15:34-16:19",
    "Pots,Gate,4,60,Mon Wed Fri,03:00 18:00,6,6,5,3,",
    "Path,Gate,5,60,Mon Wed Fri,00:00 16:00,16,16,5,3,Mon Wed Fri 15:18-15:33; Mon Wed Fri 16:18-16:53",
  ]
  input = Input {
    controllers: controller_sheet(["Gate,2,2,240,15,2"], ["start_step", "delay"]),
    zones: zone_sheet(zones, ["own_hours"]),
    hours: ["00:00-24:00"],
  }

  expect_report(input, 0, expected)
}

test "a zone whose own hours lie either side of midnight joins a program" with scenarios {
  expected = """
    Placed 4 of 4 zones, each within 10% of its weekly minutes.
    Peak flow: 60 of 100 L/min.
    Permitted hours: daily 18:00-08:00.
    Own hours for Verge (Gate, valve 1): Wed Sat 21:41-22:28, Wed Sat 23:24-00:31.
    Own hours for Lawn (Gate, valve 2): Wed Sat 22:10-22:58, Thu Sun 00:13-00:41.
    Own hours for Bed (Gate, valve 3): Wed Sat 23:00-23:16, Thu Sun 00:43-01:16.
    Own hours for Cafe (Gate, valve 4): Wed Sat 23:15-23:37, Thu Sun 00:38-01:20.

    SETTINGS FOR Gate
      Delay between valves: 2 min
      Program A
        Days: Wed Sat
        Starts: 22:00 23:43
        Valve 1  28 min  Verge
        Valve 2  28 min  Lawn
        Valve 3  14 min  Bed
        Valve 4  21 min  Cafe
      Turn off every program, start and valve that isn't listed.

    CHANGES ON Gate
      Valve 1, Verge: same water
        begins 1260 min later, last run 1243 min later
        was  112 min a week  Wed Sat  28 min at 01:00 03:00, soak 92 min
        now  112 min a week  Wed Sat  28 min at 22:00 23:43, soak 75 min
      Valve 2, Lawn: same water
        begins 1290 min later, last run 1273 min later
        was  112 min a week  Wed Sat  28 min at 01:00 03:00, soak 92 min
        now  112 min a week  Wed Sat  28 min at 22:30 00:13 (next day), soak 75 min
      Valve 3, Bed: same water
        begins 1320 min later, last run 1303 min later
        was  56 min a week  Wed Sat  14 min at 01:00 03:00, soak 106 min
        now  56 min a week  Wed Sat  14 min at 23:00 00:43 (next day), soak 89 min
      Valve 4, Cafe: 8.7% less water (480 L a week)
        begins 1336 min later, last run 1319 min later
        was  92 min a week  Wed Sat  23 min at 01:00 03:00, soak 97 min
        now  84 min a week  Wed Sat  21 min at 23:16 00:59 (next day), soak 82 min

    """
  zones: List<Str> = [
    "Verge,Gate,1,60,Wed Sat,01:00 03:00,28,28,5,4,Wed Sat 21:41-22:28; Wed Sat 23:24-00:31",
    "Lawn,Gate,2,60,Wed Sat,01:00 03:00,28,28,5,4,Wed Sat 22:10-22:58; Thu Sun 00:13-00:41",
    "Bed,Gate,3,60,Wed Sat,01:00 03:00,14,14,5,4,Wed Sat 23:00-23:16; Thu Sun 00:43-01:16",
    "Cafe,Gate,4,60,Wed Sat,01:00 03:00,23,23,5,4,Wed Sat 23:15-23:37; Thu Sun 00:38-01:20",
  ]
  input = Input {
    controllers: controller_sheet(["Gate,1,2,240,1,2"], ["start_step", "delay"]),
    zones: zone_sheet(zones, ["own_hours"]),
    hours: ["18:00-08:00"],
  }

  expect_report(input, 0, expected)
}

test "a reason about the hours gives the pause that a blank soak keeps" with scenarios {
  expected = """
    Placed 0 of 3 zones, each within 10% of its weekly minutes.
    Peak flow: 0 of 100 L/min.
    Permitted hours: daily 19:00-06:00.
    Own hours for Seedlings (Gate, valve 2): daily 03:00-06:00.
    Own hours for Slope (Gate, valve 3): Mon Thu 22:00-02:00.

    ZONES THAT DON'T FIT, AND WILL GET NO WATER
      Ferns (Gate, valve 1)
        Even a program of its own couldn't fit its runs and pauses into the permitted hours. Its soak is blank, so it keeps its old pause of 716 min.
      Seedlings (Gate, valve 2)
        Its own hours rule out a program of its own, which couldn't fit its runs and pauses into the part of them that's permitted. Its soak is blank, so it keeps its old pause of 235 min.
      Slope (Gate, valve 3)
        Its own hours rule out a program of its own, which couldn't fit its runs and pauses into the part of them that's permitted.

    SETTINGS FOR Gate
      Turn off every program, start and valve that isn't listed.

    CHANGES ON Gate
      Valve 1, Ferns: doesn't fit, so gets no water
        was  56 min a week  daily  4 min at 06:30 18:30, soak 716 min
      Valve 2, Seedlings: doesn't fit, so gets no water
        was  70 min a week  daily  5 min at 01:00 05:00, soak 235 min
      Valve 3, Slope: doesn't fit, so gets no water
        was  60 min a week  Mon Thu  10 min at 03:00 04:10 05:20, soak 60 min

    """
  zones: List<Str> = [
    "Ferns,Gate,1,12,daily,06:30 18:30,4,6,,1,",
    "Seedlings,Gate,2,10,daily,01:00 05:00,5,5,,1,03:00-06:00",
    "Slope,Gate,3,50,Mon Thu,03:00 04:10 05:20,10,10,60,,Mon Thu 22:00-02:00",
  ]
  input = Input {
    controllers: controller_sheet(["Gate,3,4,240"]),
    zones: zone_sheet(zones, ["own_hours"]),
    hours: ["19:00-06:00"],
  }

  expect_report(input, 1, expected)
}

test "a zone that begins later is told if its other runs don't follow" with scenarios {
  expected = """
    Placed 2 of 2 zones, each within 10% of its weekly minutes.
    Peak flow: 50 of 100 L/min.
    Permitted hours: daily 00:00-24:00.
    Own hours for Lawn (Gate, valve 1): daily 05:10-05:20, daily 07:50-08:00, daily 19:10-19:20.
    Own hours for Pots (Gate, valve 2): daily 06:20-06:25, daily 18:00-18:05.

    SETTINGS FOR Gate
      Program A
        Days: daily
        Starts: 05:10 07:50 19:10
        Valve 1  10 min  Lawn
      Program B
        Days: daily
        Starts: 06:20 18:00
        Valve 2  5 min  Pots
      Turn off every program, start and valve that isn't listed.

    CHANGES ON Gate
      Valve 1, Lawn: same water
        begins 10 min later, middle runs move
        was  210 min a week  daily  10 min at 05:00 12:00 19:00, soak 410 min
        now  210 min a week  daily  10 min at 05:10 07:50 19:10, soak 150 min
      Valve 2, Pots: same water
        begins 20 min later, last run stays
        was  70 min a week  daily  5 min at 06:00 18:00, soak 715 min
        now  70 min a week  daily  5 min at 06:20 18:00, soak 695 min

    """
  zones: List<Str> = [
    "Lawn,Gate,1,50,daily,05:00 12:00 19:00,10,10,30,1,05:10-05:20; 07:50-08:00; 19:10-19:20",
    "Pots,Gate,2,10,daily,06:00 18:00,5,5,30,1,06:20-06:25; 18:00-18:05",
  ]
  input = Input {
    controllers: controller_sheet(["Gate,2,3,240"]),
    zones: zone_sheet(zones, ["own_hours"]),
    hours: ["00:00-24:00"],
  }

  expect_report(input, 0, expected)
}
