// Zones that the search misses, and that then join one of its programs.
import server/scenarios
import /src/fixtures { controller_sheet, zone_sheet }
import /src/main { Input, expect_report }

test "a zone that has no start of its own joins a program, a minute short" with scenarios {
  expected = """
    Placed 5 of 5 zones, each within 10% of its weekly minutes.
    Peak flow: 60 of 100 L/min.
    Permitted hours: daily 00:00-24:00.
    Own hours for Bed (Gate, valve 2): Mon Wed Fri 14:25-14:52, Mon Wed Fri 15:45-15:55.
    Own hours for Lawn (Gate, valve 3): Mon Wed Fri 14:54-15:16, Mon Wed Fri 15:34-16:19.
    Own hours for Path (Gate, valve 5): Mon Wed Fri 15:18-15:33, Mon Wed Fri 16:18-16:53.

    SETTINGS FOR Gate
      Delay between valves: 2 min
      Program A
        Days: Mon Wed Fri
        Starts: 05:00 23:00
        Valve 1  22 min  Hedge
        Valve 4   6 min  Pots
      Program B
        Days: Mon Wed Fri
        Starts: 14:45 15:45
        Valve 2   7 min  Bed
        Valve 3  22 min  Lawn
        Valve 5  15 min  Path
      Turn off every program, start and valve that isn't listed.

    CHANGES ON Gate
      Valve 1, Hedge: same water
        same times
        was  132 min a week  Mon Wed Fri  22 min at 05:00 23:00, soak 1058 min
        now  132 min a week  Mon Wed Fri  22 min at 05:00 23:00, soak 1058 min
      Valve 2, Bed: same water
        begins 885 min later, last run 225 min later
        was  42 min a week  Mon Wed Fri  7 min at 00:00 12:00, soak 713 min
        now  42 min a week  Mon Wed Fri  7 min at 14:45 15:45, soak 53 min
      Valve 3, Lawn: 4.35% less water (360 L a week)
        begins 834 min later, last run 306 min earlier
        was  138 min a week  Mon Wed Fri  23 min at 01:00 21:00, soak 1177 min
        now  132 min a week  Mon Wed Fri  22 min at 14:54 15:54, soak 38 min
      Valve 4, Pots: same water
        begins 144 min later, last run 324 min later
        was  36 min a week  Mon Wed Fri  6 min at 03:00 18:00, soak 894 min
        now  36 min a week  Mon Wed Fri  6 min at 05:24 23:24, soak 1074 min
      Valve 5, Path: 6.25% less water (360 L a week)
        begins 918 min later, last run 18 min later
        was  96 min a week  Mon Wed Fri  16 min at 00:00 16:00, soak 944 min
        now  90 min a week  Mon Wed Fri  15 min at 15:18 16:18, soak 45 min

    """
  zones: List<Str> = [
    "Hedge,Gate,1,60,Mon Wed Fri,05:00 23:00,22,22,5,3,",
    "Bed,Gate,2,60,Mon Wed Fri,00:00 12:00,7,7,5,3,Mon Wed Fri 14:25-14:52; Mon Wed Fri 15:45-15:55",
    "Lawn,Gate,3,60,Mon Wed Fri,01:00 21:00,23,23,5,3,Mon Wed Fri 14:54-15:16; Mon Wed Fri 15:34-16:19",
    "Pots,Gate,4,60,Mon Wed Fri,03:00 18:00,6,6,5,3,",
    "Path,Gate,5,60,Mon Wed Fri,00:00 16:00,16,16,5,3,Mon Wed Fri 15:18-15:33; Mon Wed Fri 16:18-16:53",
  ]
  input = Input {
    controllers: controller_sheet(["Gate,2,2,240,15,2"], ["start_step", "delay"]),
    zones: zone_sheet(zones, ["own_hours"]),
    hours: ["00:00-24:00"],
  }

  expect_report(input, 0, expected)
}

test "a zone whose own hours lie either side of midnight joins a program" with scenarios {
  expected = """
    Placed 4 of 4 zones, each within 10% of its weekly minutes.
    Peak flow: 60 of 100 L/min.
    Permitted hours: daily 18:00-08:00.
    Own hours for Verge (Gate, valve 1): Wed Sat 21:41-22:28, Wed Sat 23:24-00:31.
    Own hours for Lawn (Gate, valve 2): Wed Sat 22:10-22:58, Thu Sun 00:13-00:41.
    Own hours for Bed (Gate, valve 3): Wed Sat 23:00-23:16, Thu Sun 00:43-01:16.
    Own hours for Cafe (Gate, valve 4): Wed Sat 23:15-23:37, Thu Sun 00:38-01:20.

    SETTINGS FOR Gate
      Delay between valves: 2 min
      Program A
        Days: Wed Sat
        Starts: 22:00 23:43
        Valve 1  28 min  Verge
        Valve 2  28 min  Lawn
        Valve 3  14 min  Bed
        Valve 4  21 min  Cafe
      Turn off every program, start and valve that isn't listed.

    CHANGES ON Gate
      Valve 1, Verge: same water
        begins 1260 min later, last run 1243 min later
        was  112 min a week  Wed Sat  28 min at 01:00 03:00, soak 92 min
        now  112 min a week  Wed Sat  28 min at 22:00 23:43, soak 75 min
      Valve 2, Lawn: same water
        begins 1290 min later, last run 1273 min later
        was  112 min a week  Wed Sat  28 min at 01:00 03:00, soak 92 min
        now  112 min a week  Wed Sat  28 min at 22:30 00:13 (next day), soak 75 min
      Valve 3, Bed: same water
        begins 1320 min later, last run 1303 min later
        was  56 min a week  Wed Sat  14 min at 01:00 03:00, soak 106 min
        now  56 min a week  Wed Sat  14 min at 23:00 00:43 (next day), soak 89 min
      Valve 4, Cafe: 8.7% less water (480 L a week)
        begins 1336 min later, last run 1319 min later
        was  92 min a week  Wed Sat  23 min at 01:00 03:00, soak 97 min
        now  84 min a week  Wed Sat  21 min at 23:16 00:59 (next day), soak 82 min

    """
  zones: List<Str> = [
    "Verge,Gate,1,60,Wed Sat,01:00 03:00,28,28,5,4,Wed Sat 21:41-22:28; Wed Sat 23:24-00:31",
    "Lawn,Gate,2,60,Wed Sat,01:00 03:00,28,28,5,4,Wed Sat 22:10-22:58; Thu Sun 00:13-00:41",
    "Bed,Gate,3,60,Wed Sat,01:00 03:00,14,14,5,4,Wed Sat 23:00-23:16; Thu Sun 00:43-01:16",
    "Cafe,Gate,4,60,Wed Sat,01:00 03:00,23,23,5,4,Wed Sat 23:15-23:37; Thu Sun 00:38-01:20",
  ]
  input = Input {
    controllers: controller_sheet(["Gate,1,2,240,1,2"], ["start_step", "delay"]),
    zones: zone_sheet(zones, ["own_hours"]),
    hours: ["18:00-08:00"],
  }

  expect_report(input, 0, expected)
}
