// Zones that have hours of their own.
import server/scenarios
import /src/fixtures { controller_sheet, zone_sheet }
import /src/main { Input, expect_report }

test "a zone moves into its own hours" with scenarios {
  expected = """
    Placed 1 of 1 zone, each within 10% of its weekly minutes.
    Peak flow: 50 of 100 L/min.
    Permitted hours: daily 18:00-07:30.
    Own hours for Cafe lawn (Gate, valve 1): daily 22:00-05:00.

    SETTINGS FOR Gate
      Program A
        Days: daily
        Starts: 22:00
        Valve 1  20 min  Cafe lawn
      Turn off every program, start and valve that isn't listed.

    CHANGES ON Gate
      Valve 1, Cafe lawn: same water
        begins 180 min later
        was  140 min a week  daily  20 min at 19:00
        now  140 min a week  daily  20 min at 22:00

    """
  input = Input {
    controllers: controller_sheet(["Gate,1,1,240"]),
    zones: zone_sheet(["Cafe lawn,Gate,1,50,daily,19:00,20,30,30,1,22:00-05:00"], ["own_hours"]),
    hours: ["18:00-07:30"],
  }

  expect_report(input, 0, expected)
}

test "own hours bind just the zone's valve, and not the rest of its program" with scenarios {
  expected = """
    Placed 3 of 3 zones, each within 10% of its weekly minutes.
    Peak flow: 50 of 100 L/min.
    Permitted hours: daily 18:00-07:30.
    Own hours for Cafe lawn (Gate, valve 2): daily 05:30-05:40.

    SETTINGS FOR Gate
      Delay between valves: 2 min
      Program A
        Days: daily
        Starts: 05:18
        Valve 1  10 min  Verge
        Valve 2  10 min  Cafe lawn
        Valve 3  10 min  Hedge
      Turn off every program, start and valve that isn't listed.

    CHANGES ON Gate
      Valve 1, Verge: same water
        begins 18 min later
        was  70 min a week  daily  10 min at 05:00
        now  70 min a week  daily  10 min at 05:18
      Valve 2, Cafe lawn: same water
        begins 20 min later
        was  70 min a week  daily  10 min at 05:10
        now  70 min a week  daily  10 min at 05:30
      Valve 3, Hedge: same water
        begins 22 min later
        was  70 min a week  daily  10 min at 05:20
        now  70 min a week  daily  10 min at 05:42

    """
  zones: List<Str> = [
    "Verge,Gate,1,40,daily,05:00,10,10,30,1,",
    "Cafe lawn,Gate,2,50,daily,05:10,10,10,30,1,05:30-05:40",
    "Hedge,Gate,3,20,daily,05:20,10,10,30,1,",
  ]
  input = Input {
    controllers: controller_sheet(["Gate,1,1,240,,2"], ["start_step", "delay"]),
    zones: zone_sheet(zones, ["own_hours"]),
    hours: ["18:00-07:30"],
  }

  expect_report(input, 0, expected)
}

test "a zone's runs may be in different windows of its own" with scenarios {
  expected = """
    Placed 1 of 1 zone, each within 10% of its weekly minutes.
    Peak flow: 12 of 100 L/min.
    Permitted hours: daily 18:00-07:30.
    Own hours for Ferns (Gate, valve 1): daily 06:00-06:05, daily 19:00-19:05.

    SETTINGS FOR Gate
      Program A
        Days: daily
        Starts: 06:00 19:00
        Valve 1  5 min  Ferns
      Turn off every program, start and valve that isn't listed.

    CHANGES ON Gate
      Valve 1, Ferns: same water
        begins 30 min earlier
        was  70 min a week  daily  5 min at 06:30 19:30, soak 655 min
        now  70 min a week  daily  5 min at 06:00 19:00, soak 655 min

    """
  zones: List<Str> = ["Ferns,Gate,1,12,daily,06:30 19:30,5,5,20,1, 06:00-06:05 ;19:00-19:05"]
  input = Input {
    controllers: controller_sheet(["Gate,1,2,240"]),
    zones: zone_sheet(zones, ["own_hours"]),
    hours: ["18:00-07:30"],
  }

  expect_report(input, 0, expected)
}

test "own windows that touch are one stretch, even over the end of the week" with scenarios {
  expected = """
    Placed 1 of 1 zone, each within 10% of its weekly minutes.
    Peak flow: 22 of 100 L/min.
    Permitted hours: daily 18:00-07:30.
    Own hours for Trees (Gate, valve 1): Sun 23:50-00:10, Mon 00:10-00:20.

    SETTINGS FOR Gate
      Program A
        Days: Sun
        Starts: 23:50
        Valve 1  30 min  Trees
      Turn off every program, start and valve that isn't listed.

    CHANGES ON Gate
      Valve 1, Trees: same water
        begins 110 min later
        was  30 min a week  Sun  30 min at 22:00
        now  30 min a week  Sun  30 min at 23:50

    """
  zones: List<Str> = ["Trees,Gate,1,22,Sun,22:00,30,60,30,7,Sun 23:50-00:10; Mon 00:10-00:20"]
  input = Input {
    controllers: controller_sheet(["Gate,1,1,240"]),
    zones: zone_sheet(zones, ["own_hours"]),
    hours: ["18:00-07:30"],
  }

  expect_report(input, 0, expected)
}

test "a run is shortened to start on a step and end as its own hours close" with scenarios {
  expected = """
    Placed 1 of 1 zone, each within 10% of its weekly minutes.
    Peak flow: 50 of 100 L/min.
    Permitted hours: daily 18:00-07:30.
    Own hours for Entrance (Gate, valve 1): daily 04:50-05:18.

    SETTINGS FOR Gate
      Program A
        Days: daily
        Starts: 05:00
        Valve 1  18 min  Entrance
      Turn off every program, start and valve that isn't listed.

    CHANGES ON Gate
      Valve 1, Entrance: 10% less water (700 L a week)
        begins 60 min earlier
        was  140 min a week  daily  20 min at 06:00
        now  126 min a week  daily  18 min at 05:00

    """
  input = Input {
    controllers: controller_sheet(["Gate,1,1,240,15,"], ["start_step", "delay"]),
    zones: zone_sheet(["Entrance,Gate,1,50,daily,06:00,20,30,30,1,04:50-05:18"], ["own_hours"]),
    hours: ["18:00-07:30"],
  }

  expect_report(input, 0, expected)
}

test "another controller makes way for a zone's own hours" with scenarios {
  expected = """
    Placed 2 of 2 zones, each within 10% of its weekly minutes.
    Peak flow: 70 of 100 L/min.
    Permitted hours: daily 05:00-05:40.
    Own hours for Entrance (Gate, valve 1): daily 05:20-05:40.

    SETTINGS FOR Gate
      Program A
        Days: daily
        Starts: 05:20
        Valve 1  20 min  Entrance
      Turn off every program, start and valve that isn't listed.

    SETTINGS FOR Yard
      Program A
        Days: daily
        Starts: 05:00
        Valve 1  20 min  Back lawn
      Turn off every program, start and valve that isn't listed.

    CHANGES ON Gate
      Valve 1, Entrance: same water
        begins 20 min later
        was  140 min a week  daily  20 min at 05:00
        now  140 min a week  daily  20 min at 05:20

    CHANGES ON Yard
      Valve 1, Back lawn: same water
        begins 20 min earlier
        was  140 min a week  daily  20 min at 05:20
        now  140 min a week  daily  20 min at 05:00

    """
  zones: List<Str> = [
    "Entrance,Gate,1,60,daily,05:00,20,20,30,1,05:20-05:40",
    "Back lawn,Yard,1,70,daily,05:20,20,20,30,1,",
  ]
  input = Input {
    controllers: controller_sheet(["Gate,1,1,240", "Yard,1,1,240"]),
    zones: zone_sheet(zones, ["own_hours"]),
    hours: ["05:00-05:40"],
  }

  expect_report(input, 0, expected)
}

test "zones whose own hours are far apart get a program each" with scenarios {
  expected = """
    Placed 2 of 2 zones, each within 10% of its weekly minutes.
    Peak flow: 60 of 100 L/min.
    Permitted hours: daily 18:00-07:30.
    Own hours for Entrance (Gate, valve 1): daily 04:00-04:10.
    Own hours for Cafe lawn (Gate, valve 2): daily 23:00-23:10.

    SETTINGS FOR Gate
      Program A
        Days: daily
        Starts: 04:00
        Valve 1  10 min  Entrance
      Program B
        Days: daily
        Starts: 23:00
        Valve 2  10 min  Cafe lawn
      Turn off every program, start and valve that isn't listed.

    CHANGES ON Gate
      Valve 1, Entrance: same water
        begins 60 min earlier
        was  70 min a week  daily  10 min at 05:00
        now  70 min a week  daily  10 min at 04:00
      Valve 2, Cafe lawn: same water
        begins 370 min earlier
        was  70 min a week  daily  10 min at 05:10
        now  70 min a week  daily  10 min at 23:00

    """
  zones: List<Str> = [
    "Cafe lawn,Gate,2,50,daily,05:10,10,10,30,1,23:00-23:10",
    "Entrance,Gate,1,60,daily,05:00,10,10,30,1,04:00-04:10",
  ]
  input = Input {
    controllers: controller_sheet(["Gate,2,1,240"]),
    zones: zone_sheet(zones, ["own_hours"]),
    hours: ["18:00-07:30"],
  }

  expect_report(input, 0, expected)
}
