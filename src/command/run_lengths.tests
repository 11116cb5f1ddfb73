// How long the runs are, and when they're shortened.
import server/scenarios
import /src/fixtures { controller_sheet, zone_sheet }
import /src/main { Input, expect_report }

test "a run that's split for its controller may give more water, if that's closest" with scenarios {
  expected = """
    Placed 1 of 1 zone, each within 10% of its weekly minutes.
    Peak flow: 12.5 of 100 L/min.
    Permitted hours: daily 05:00-06:24.

    SETTINGS FOR Gate
      Program A
        Days: daily
        Starts: 05:00 05:38 06:16
        Valve 1  8 min  Bed
      Turn off every program, start and valve that isn't listed.

    CHANGES ON Gate
      Valve 1, Bed: 4.35% more water (87.5 L a week)
        more runs a day, last run 76 min later
        was  161 min a week  daily  23 min at 05:00
        now  168 min a week  daily  8 min at 05:00 05:38 06:16, soak 30 min

    """
  input = Input {
    controllers: controller_sheet(["Gate,1,3,8"]),
    zones: zone_sheet(["Bed,Gate,1,12.5,daily,05:00,23,30,30,1"]),
    hours: ["05:00-06:24"],
  }

  expect_report(input, 0, expected)
}

test "two runs become one, at a time that both windows permit" with scenarios {
  expected = """
    Placed 1 of 1 zone, each within 10% of its weekly minutes.
    Peak flow: 40 of 100 L/min.
    Permitted hours: Mon 05:00-05:20, Sat 04:00-08:00.

    SETTINGS FOR Gate
      Program A
        Days: Mon Sat
        Starts: 05:00
        Valve 1  20 min  Verge
      Turn off every program, start and valve that isn't listed.

    CHANGES ON Gate
      Valve 1, Verge: same water
        fewer runs a day, last run 40 min earlier
        was  40 min a week  Mon Sat  10 min at 05:00 05:40, soak 30 min
        now  40 min a week  Mon Sat  20 min at 05:00

    """
  input = Input {
    controllers: controller_sheet(["Gate,1,1,240"]),
    zones: zone_sheet(["Verge,Gate,1,40,Mon Sat,05:00 05:40,10,20,,"]),
    hours: ["Mon 05:00-05:20", "Sat 04:00-08:00"],
  }

  expect_report(input, 0, expected)
}

test "two zones in a program are shortened so that both fit" with scenarios {
  expected = """
    Placed 2 of 2 zones, each within 10% of its weekly minutes.
    Peak flow: 50 of 100 L/min.
    Permitted hours: daily 05:00-06:00.

    SETTINGS FOR Gate
      Program A
        Days: daily
        Starts: 05:00
        Valve 1  30 min  Lawn
        Valve 2  30 min  Bed
      Turn off every program, start and valve that isn't listed.

    CHANGES ON Gate
      Valve 1, Lawn: 9.09% less water (1,050 L a week)
        same times
        was  231 min a week  daily  33 min at 05:00
        now  210 min a week  daily  30 min at 05:00
      Valve 2, Bed: 9.09% less water (420 L a week)
        begins 3 min earlier
        was  231 min a week  daily  33 min at 05:33
        now  210 min a week  daily  30 min at 05:30

    """
  input = Input {
    controllers: controller_sheet(["Gate,1,4,240"]),
    zones: zone_sheet([
      "Lawn,Gate,1,50,daily,05:00,33,40,30,1", "Bed,Gate,2,20,daily,05:33,33,40,30,1",
    ]),
    hours: ["05:00-06:00"],
  }

  expect_report(input, 0, expected)
}

test "zones that take turns with the supply are shortened so that both fit" with scenarios {
  expected = """
    Placed 2 of 2 zones, each within 10% of its weekly minutes.
    Peak flow: 70 of 100 L/min.
    Permitted hours: daily 05:00-06:00.

    SETTINGS FOR Gate
      Program A
        Days: daily
        Starts: 05:00
        Valve 1  30 min  Lawn
      Turn off every program, start and valve that isn't listed.

    SETTINGS FOR Yard
      Program A
        Days: daily
        Starts: 05:30
        Valve 1  30 min  Verge
      Turn off every program, start and valve that isn't listed.

    CHANGES ON Gate
      Valve 1, Lawn: 9.09% less water (1,470 L a week)
        same times
        was  231 min a week  daily  33 min at 05:00
        now  210 min a week  daily  30 min at 05:00

    CHANGES ON Yard
      Valve 1, Verge: 9.09% less water (1,260 L a week)
        begins 3 min earlier
        was  231 min a week  daily  33 min at 05:33
        now  210 min a week  daily  30 min at 05:30

    """
  input = Input {
    controllers: controller_sheet(["Gate,3,4,240", "Yard,3,4,240"]),
    zones: zone_sheet([
      "Lawn,Gate,1,70,daily,05:00,33,40,30,1", "Verge,Yard,1,60,daily,05:33,33,40,30,1",
    ]),
    hours: ["05:00-06:00"],
  }

  expect_report(input, 0, expected)
}

test "a zone that overruns the hours is shortened just enough, and no other is" with scenarios {
  expected = """
    Placed 2 of 2 zones, each within 10% of its weekly minutes.
    Peak flow: 70 of 100 L/min.
    Permitted hours: daily 05:00-06:00.

    SETTINGS FOR Gate
      Program A
        Days: daily
        Starts: 05:00
        Valve 1  60 min  Lawn
      Turn off every program, start and valve that isn't listed.

    SETTINGS FOR Yard
      Program A
        Days: daily
        Starts: 05:00
        Valve 1  20 min  Bed
      Turn off every program, start and valve that isn't listed.

    CHANGES ON Gate
      Valve 1, Lawn: 4.76% less water (1,050 L a week)
        same times
        was  441 min a week  daily  63 min at 05:00
        now  420 min a week  daily  60 min at 05:00

    CHANGES ON Yard
      Valve 1, Bed: same water
        same times
        was  140 min a week  daily  20 min at 05:00
        now  140 min a week  daily  20 min at 05:00

    """
  input = Input {
    controllers: controller_sheet(["Gate,3,4,240", "Yard,3,4,240"]),
    zones: zone_sheet([
      "Lawn,Gate,1,50,daily,05:00,63,70,30,1", "Bed,Yard,1,20,daily,05:00,20,30,30,1",
    ]),
    hours: ["05:00-06:00"],
  }

  expect_report(input, 0, expected)
}

test "shorter runs keep their full soak" with scenarios {
  expected = """
    Placed 1 of 1 zone, each within 10% of its weekly minutes.
    Peak flow: 50 of 100 L/min.
    Permitted hours: daily 05:00-05:50.

    SETTINGS FOR Gate
      Program A
        Days: daily
        Starts: 05:00 05:40
        Valve 1  10 min  Slope
      Turn off every program, start and valve that isn't listed.

    CHANGES ON Gate
      Valve 1, Slope: 9.09% less water (700 L a week)
        last run 1 min earlier
        was  154 min a week  daily  11 min at 05:00 05:41, soak 30 min
        now  140 min a week  daily  10 min at 05:00 05:40, soak 30 min

    """
  input = Input {
    controllers: controller_sheet(["Gate,3,4,240"]),
    zones: zone_sheet(["Slope,Gate,1,50,daily,05:00 05:41,11,11,30,1"]),
    hours: ["05:00-05:50"],
  }

  expect_report(input, 0, expected)
}

test "no run is shortened if that would place no more zones" with scenarios {
  expected = """
    Placed 1 of 2 zones, each within 10% of its weekly minutes.
    Peak flow: 50 of 100 L/min.
    Permitted hours: daily 05:00-06:00.

    ZONES THAT DON'T FIT, AND WILL GET NO WATER
      Bed (Gate, valve 2)
        No time was found for it among the other zones, within the hours and the supply.

    SETTINGS FOR Gate
      Program A
        Days: daily
        Starts: 05:00
        Valve 1  40 min  Lawn
      Turn off every program, start and valve that isn't listed.

    CHANGES ON Gate
      Valve 1, Lawn: same water
        same times
        was  280 min a week  daily  40 min at 05:00
        now  280 min a week  daily  40 min at 05:00
      Valve 2, Bed: doesn't fit, so gets no water
        was  280 min a week  daily  40 min at 07:00

    """
  input = Input {
    controllers: controller_sheet(["Gate,3,4,240"]),
    zones: zone_sheet([
      "Lawn,Gate,1,50,daily,05:00,40,40,30,1", "Bed,Gate,2,20,daily,07:00,40,40,30,1",
    ]),
    hours: ["05:00-06:00"],
  }

  expect_report(input, 1, expected)
}
