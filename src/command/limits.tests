// Controllers that have a start_step, a delay or a long_step.
import server/scenarios
import /src/fixtures { controller_sheet, zone_sheet }
import /src/main { Input, expect_report }

test "a long run takes the closest length on its step, and a tie goes to the shorter"
    with scenarios {
  expected = """
    Placed 1 of 1 zone, each within 10% of its weekly minutes.
    Peak flow: 20 of 100 L/min.
    Permitted hours: Sun 20:00-23:00.

    SETTINGS FOR Gate
      Program A
        Days: Sun
        Starts: 20:00
        Valve 1  70 min  Trees
      Turn off every program, start and valve that isn't listed.

    CHANGES ON Gate
      Valve 1, Trees: 6.67% less water (100 L a week)
        same times
        was  75 min a week  Sun  75 min at 20:00
        now  70 min a week  Sun  70 min at 20:00

    """
  input = Input {
    controllers: controller_sheet(["Gate,1,1,240,10"], ["long_step"]),
    zones: zone_sheet(["Trees,Gate,1,20,Sun,20:00,75,120,60,7"]),
    hours: ["Sun 20:00-23:00"],
  }

  expect_report(input, 0, expected)
}

test "a controller with no step makes way for one that has" with scenarios {
  expected = """
    Placed 2 of 2 zones, each within 10% of its weekly minutes.
    Peak flow: 60 of 100 L/min.
    Permitted hours: daily 05:00-05:30.

    SETTINGS FOR Gate
      Program A
        Days: daily
        Starts: 05:00
        Valve 1  10 min  Lawn
      Turn off every program, start and valve that isn't listed.

    SETTINGS FOR Yard
      Program A
        Days: daily
        Starts: 05:10
        Valve 1  20 min  Bed
      Turn off every program, start and valve that isn't listed.

    CHANGES ON Gate
      Valve 1, Lawn: same water
        begins 20 min earlier
        was  70 min a week  daily  10 min at 05:20
        now  70 min a week  daily  10 min at 05:00

    CHANGES ON Yard
      Valve 1, Bed: same water
        begins 10 min later
        was  140 min a week  daily  20 min at 05:00
        now  140 min a week  daily  20 min at 05:10

    """
  input = Input {
    controllers: controller_sheet(["Gate,1,1,240,15", "Yard,1,1,240,"], ["start_step"]),
    zones: zone_sheet([
      "Lawn,Gate,1,60,daily,05:20,10,10,30,1", "Bed,Yard,1,60,daily,05:00,20,20,30,1",
    ]),
    hours: ["05:00-05:30"],
  }

  expect_report(input, 0, expected)
}

test "a long run is shortened by a whole step, to start on a step" with scenarios {
  expected = """
    Placed 1 of 1 zone, each within 10% of its weekly minutes.
    Peak flow: 20 of 100 L/min.
    Permitted hours: Sun 20:05-22:12.

    SETTINGS FOR Gate
      Program A
        Days: Sun
        Starts: 20:15
        Valve 1  110 min  Trees
      Turn off every program, start and valve that isn't listed.

    CHANGES ON Gate
      Valve 1, Trees: 8.33% less water (200 L a week)
        begins 10 min later
        was  120 min a week  Sun  120 min at 20:05
        now  110 min a week  Sun  110 min at 20:15

    """
  input = Input {
    controllers: controller_sheet(["Gate,1,1,240,15,,10"], ["start_step", "delay", "long_step"]),
    zones: zone_sheet(["Trees,Gate,1,20,Sun,20:05,120,125,60,7"]),
    hours: ["Sun 20:05-22:12"],
  }

  expect_report(input, 0, expected)
}

test "a program's next start waits for the delay, and then for its step" with scenarios {
  expected = """
    Placed 1 of 1 zone, each within 10% of its weekly minutes.
    Peak flow: 50 of 100 L/min.
    Permitted hours: daily 05:00-05:42.

    SETTINGS FOR Gate
      Delay between valves: 5 min
      Program A
        Days: daily
        Starts: 05:00 05:30
        Valve 1  12 min  Lawn
      Turn off every program, start and valve that isn't listed.

    CHANGES ON Gate
      Valve 1, Lawn: same water
        last run 15 min later
        was  168 min a week  daily  12 min at 05:00 05:15, soak 3 min
        now  168 min a week  daily  12 min at 05:00 05:30, soak 18 min

    """
  input = Input {
    controllers: controller_sheet(["Gate,1,2,240,15,5"], ["start_step", "delay"]),
    zones: zone_sheet(["Lawn,Gate,1,50,daily,05:00 05:15,12,12,,1"]),
    hours: ["05:00-05:42"],
  }

  expect_report(input, 0, expected)
}

test "another controller uses the supply during a pause" with scenarios {
  expected = """
    Placed 3 of 3 zones, each within 10% of its weekly minutes.
    Peak flow: 80 of 100 L/min.
    Permitted hours: daily 05:00-05:25.

    SETTINGS FOR Gate
      Delay between valves: 5 min
      Program A
        Days: daily
        Starts: 05:00
        Valve 1  10 min  Lawn
        Valve 2  10 min  Verge
      Turn off every program, start and valve that isn't listed.

    SETTINGS FOR Yard
      Program A
        Days: daily
        Starts: 05:10
        Valve 1  5 min  Bed
      Turn off every program, start and valve that isn't listed.

    CHANGES ON Gate
      Valve 1, Lawn: same water
        same times
        was  70 min a week  daily  10 min at 05:00
        now  70 min a week  daily  10 min at 05:00
      Valve 2, Verge: same water
        begins 5 min later
        was  70 min a week  daily  10 min at 05:10
        now  70 min a week  daily  10 min at 05:15

    CHANGES ON Yard
      Valve 1, Bed: same water
        begins 10 min earlier
        was  35 min a week  daily  5 min at 05:20
        now  35 min a week  daily  5 min at 05:10

    """
  input = Input {
    controllers: controller_sheet(["Gate,1,1,240,5", "Yard,1,1,240,0"], ["delay"]),
    zones: zone_sheet([
      "Lawn,Gate,1,80,daily,05:00,10,10,30,1", "Verge,Gate,2,80,daily,05:10,10,10,30,1",
      "Bed,Yard,1,70,daily,05:20,5,5,30,1",
    ]),
    hours: ["05:00-05:25"],
  }

  expect_report(input, 0, expected)
}
