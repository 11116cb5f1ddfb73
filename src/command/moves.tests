// Where a zone moves to, and how it's told, above all across midnight.
import server/scenarios
import /src/fixtures { controller_sheet, zone_sheet }
import /src/main { Input, expect_report }

test "a daily lawn goes over midnight to the nearest time" with scenarios {
  expected = """
    Placed 1 of 1 zone, each within 10% of its weekly minutes.
    Peak flow: 50 of 100 L/min.
    Permitted hours: daily 00:00-06:00.

    SETTINGS FOR Gate
      Program A
        Days: daily
        Starts: 00:00
        Valve 1  10 min  Lawn
      Turn off every program, start and valve that isn't listed.

    CHANGES ON Gate
      Valve 1, Lawn: same water
        begins 10 min later
        was  70 min a week  daily  10 min at 23:50
        now  70 min a week  daily  10 min at 00:00

    """
  input = Input {
    controllers: controller_sheet(["Gate,3,4,240"]),
    zones: zone_sheet(["Lawn,Gate,1,50,daily,23:50,10,10,30,1"]),
    hours: ["00:00-06:00"],
  }

  expect_report(input, 0, expected)
}

test "a move over midnight takes a zone's days with it" with scenarios {
  expected = """
    Placed 1 of 1 zone, each within 10% of its weekly minutes.
    Peak flow: 50 of 100 L/min.
    Permitted hours: daily 00:00-06:00.

    SETTINGS FOR Gate
      Program A
        Days: Tue Fri
        Starts: 00:00
        Valve 1  10 min  Lawn
      Turn off every program, start and valve that isn't listed.

    CHANGES ON Gate
      Valve 1, Lawn: same water
        begins 10 min later
        was  20 min a week  Mon Thu  10 min at 23:50
        now  20 min a week  Tue Fri  10 min at 00:00

    """
  input = Input {
    controllers: controller_sheet(["Gate,3,4,240"]),
    zones: zone_sheet(["Lawn,Gate,1,50,Mon Thu,23:50,10,10,30,"]),
    hours: ["00:00-06:00"],
  }

  expect_report(input, 0, expected)
}

test "a move back over the start of the week is a small one" with scenarios {
  expected = """
    Placed 1 of 1 zone, each within 10% of its weekly minutes.
    Peak flow: 50 of 100 L/min.
    Permitted hours: daily 18:00-24:00.

    SETTINGS FOR Gate
      Program A
        Days: Sun
        Starts: 23:40
        Valve 1  20 min  Lawn
      Turn off every program, start and valve that isn't listed.

    CHANGES ON Gate
      Valve 1, Lawn: same water
        begins 30 min earlier
        was  20 min a week  Mon  20 min at 00:10
        now  20 min a week  Sun  20 min at 23:40

    """
  input = Input {
    controllers: controller_sheet(["Gate,3,4,240"]),
    zones: zone_sheet(["Lawn,Gate,1,50,Mon,00:10,20,20,30,"]),
    hours: ["18:00-24:00"],
  }

  expect_report(input, 0, expected)
}

test "runs on both sides of midnight that move together are told one amount" with scenarios {
  expected = """
    Placed 1 of 1 zone, each within 0% of its weekly minutes.
    Peak flow: 50 of 100 L/min.
    Permitted hours: daily 00:00-00:50.

    SETTINGS FOR Gate
      Program A
        Days: daily
        Starts: 00:00 00:40
        Valve 1  10 min  Lawn
      Turn off every program, start and valve that isn't listed.

    CHANGES ON Gate
      Valve 1, Lawn: same water
        begins 30 min later
        was  140 min a week  daily  10 min at 00:10 23:30, soak 30 min
        now  140 min a week  daily  10 min at 00:00 00:40, soak 30 min

    """
  input = Input {
    controllers: controller_sheet(["Gate,3,4,240"]),
    zones: zone_sheet(["Lawn,Gate,1,50,daily,23:30 00:10,10,10,30,1"]),
    hours: ["00:00-00:50"],
    tolerance: 0,
  }

  expect_report(input, 0, expected)
}

test "a zone that stays on its old days is told the whole of a long move" with scenarios {
  expected = """
    Placed 1 of 1 zone, each within 10% of its weekly minutes.
    Peak flow: 50 of 100 L/min.
    Permitted hours: Mon Thu 05:00-05:10.

    SETTINGS FOR Gate
      Program A
        Days: Mon Thu
        Starts: 05:00
        Valve 1  10 min  Lawn
      Turn off every program, start and valve that isn't listed.

    CHANGES ON Gate
      Valve 1, Lawn: same water
        begins 840 min earlier
        was  20 min a week  Mon Thu  10 min at 19:00
        now  20 min a week  Mon Thu  10 min at 05:00

    """
  input = Input {
    controllers: controller_sheet(["Gate,3,4,240"]),
    zones: zone_sheet(["Lawn,Gate,1,50,Mon Thu,19:00,10,10,30,"]),
    hours: ["Mon Thu 05:00-05:10"],
  }

  expect_report(input, 0, expected)
}

test "a zone on other days is told the nearest move" with scenarios {
  expected = """
    Placed 1 of 1 zone, each within 10% of its weekly minutes.
    Peak flow: 50 of 100 L/min.
    Permitted hours: Wed Sat 00:00-06:00.

    SETTINGS FOR Gate
      Program A
        Days: Wed Sat
        Starts: 00:00
        Valve 1  10 min  Lawn
      Turn off every program, start and valve that isn't listed.

    CHANGES ON Gate
      Valve 1, Lawn: same water
        other days, begins 10 min later
        was  20 min a week  Mon Thu  10 min at 23:50
        now  20 min a week  Wed Sat  10 min at 00:00

    """
  input = Input {
    controllers: controller_sheet(["Gate,3,4,240"]),
    zones: zone_sheet(["Lawn,Gate,1,50,Mon Thu,23:50,10,10,30,"]),
    hours: ["Wed Sat 00:00-06:00"],
  }

  expect_report(input, 0, expected)
}

test "a zone whose days all move along by one keeps its time" with scenarios {
  expected = """
    Placed 1 of 1 zone, each within 10% of its weekly minutes.
    Peak flow: 50 of 100 L/min.
    Permitted hours: Tue Fri 04:00-07:00.

    SETTINGS FOR Gate
      Program A
        Days: Tue Fri
        Starts: 05:00
        Valve 1  20 min  Lawn
      Turn off every program, start and valve that isn't listed.

    CHANGES ON Gate
      Valve 1, Lawn: same water
        other days
        was  40 min a week  Mon Thu  20 min at 05:00
        now  40 min a week  Tue Fri  20 min at 05:00

    """
  input = Input {
    controllers: controller_sheet(["Gate,1,1,240"]),
    zones: zone_sheet(["Lawn,Gate,1,50,Mon Thu,05:00,20,30,30,"]),
    hours: ["Tue Fri 04:00-07:00"],
  }

  expect_report(input, 0, expected)
}

test "a zone that begins later is told if its other runs don't follow" with scenarios {
  expected = """
    Placed 2 of 2 zones, each within 10% of its weekly minutes.
    Peak flow: 50 of 100 L/min.
    Permitted hours: daily 00:00-24:00.
    Own hours for Lawn (Gate, valve 1): daily 05:10-05:20, daily 07:50-08:00, daily 19:10-19:20.
    Own hours for Pots (Gate, valve 2): daily 06:20-06:25, daily 18:00-18:05.

    SETTINGS FOR Gate
      Program A
        Days: daily
        Starts: 05:10 07:50 19:10
        Valve 1  10 min  Lawn
      Program B
        Days: daily
        Starts: 06:20 18:00
        Valve 2  5 min  Pots
      Turn off every program, start and valve that isn't listed.

    CHANGES ON Gate
      Valve 1, Lawn: same water
        begins 10 min later, middle runs move
        was  210 min a week  daily  10 min at 05:00 12:00 19:00, soak 410 min
        now  210 min a week  daily  10 min at 05:10 07:50 19:10, soak 150 min
      Valve 2, Pots: same water
        begins 20 min later, last run stays
        was  70 min a week  daily  5 min at 06:00 18:00, soak 715 min
        now  70 min a week  daily  5 min at 06:20 18:00, soak 695 min

    """
  zones: List<Str> = [
    "Lawn,Gate,1,50,daily,05:00 12:00 19:00,10,10,30,1,05:10-05:20; 07:50-08:00; 19:10-19:20",
    "Pots,Gate,2,10,daily,06:00 18:00,5,5,30,1,06:20-06:25; 18:00-18:05",
  ]
  input = Input {
    controllers: controller_sheet(["Gate,2,3,240"]),
    zones: zone_sheet(zones, ["own_hours"]),
    hours: ["00:00-24:00"],
  }

  expect_report(input, 0, expected)
}
