import random
import ./fixtures { program_of, site_of, times }
import ./timetable { Timetable }

fn daily_starts(
  rows: [Str],
  minutes: [RunLength],
  starts: StartCount,
  hours: [Str] = ["00:00-24:00"],
  aim: Aim = :old_times,
  limits: Limits = Limits {},
) -> List<ClockTime>? {
  park = site_of(["A,3,4,240"], rows, hours: hours)
  room = Timetable(park).headroom(week.daily)
  rhythm = Rhythm { days: week.daily, starts }
  Frame { room, rhythm, zones: park.controllers[0].zones, limits }.schedule(minutes, aim)?.starts
}

const slope = "Slope,A,1,40,daily,05:00 05:40 06:20,10,10,,"

test "old times are kept where they can be" {
  expect daily_starts([slope], [10], 3) == times("05:00 05:40 06:20")
  expect daily_starts(["Seeds,A,1,5,daily,06:00 18:00,4,5,10,"], [4], 2) == times("06:00 18:00")
}

test "starts are spaced by the longer of the soak and the cycle" {
  bed = "Bed,A,2,40,daily,05:10,60,60,5,"
  (length, spacing) = each((20, 40), (35, 45))
  starts = daily_starts([slope, bed], [10, length], 2) else panic("they fit")
  expect starts[1] - starts[0] == spacing
}

test "starts move into the permitted hours" {
  expect daily_starts([slope], [10], 3, ["02:00-06:00"]) == times("04:30 05:10 05:50")
  expect daily_starts([slope], [10], 3, ["04:31-06:00"]) is none
  expect daily_starts([slope], [10], 3, ["05:00-06:00", "19:00-19:10"])
    == times("05:00 05:40 19:00")
}

test "each of a daily zone's runs moves the short way round the clock" {
  (old_starts, hours, starts) = each(
    ("06:30 18:30", "00:00-07:30", "00:00 06:30"),
    ("06:30 19:00 20:00", "00:00-06:40", "00:00 00:40 06:30"),
    ("02:00 03:00 19:00", "18:00-24:00", "19:00 23:10 23:50"),
    ("07:00 08:00 22:00", "00:00-06:00", "00:00 05:10 05:50"),
  )
  row = "Ferns,A,1,40,daily,{old_starts},10,10,30,"
  expect daily_starts([row], [10], times(starts).size, [hours]) == times(starts)
}

test "the pause before the next day's first run counts too" {
  expect daily_starts(["Clay,A,1,40,daily,05:00,10,10,710,"], [10], 2) is not none
  expect daily_starts(["Clay,A,1,40,daily,05:00,10,10,711,"], [10], 2) is none
}

test "a packed program touches the nearest edge" {
  expect daily_starts([slope], [10], 2, ["02:00-09:00"], :packed_near(200)) == times("02:00 02:40")
  expect daily_starts([slope], [10], 2, ["02:00-09:00"], :packed_near(400)) == times("08:10 08:50")
}

test "drift is how far the runs have moved" {
  zones = site_of(["A,3,4,240"], [slope]).controllers[0].zones
  expect drift(program_of("daily", "05:00 05:40 06:20", [10]), zones) == 0
  expect drift(program_of("daily", "05:07 05:47 06:27", [10]), zones) == 7
  expect drift(program_of("daily", "05:00", [10]), zones) == 40
}

test "drift counts the days that are swapped once the runs are read on their nearest day" {
  zones = site_of(["A,3,4,240"], ["Lawn,A,1,40,Mon Wed Fri,23:50,20,30,30,"]).controllers[0].zones
  (on, start, expected) = each(
    ("Mon Fri", "23:50", 60),
    ("Tue Sat", "00:00", 70),
    ("Mon Fri", "00:00", 310),
    ("Tue Thu Sat", "00:00", 10),
    ("Mon Wed Fri", "00:00", 1430),
    ("Tue Thu Sat", "23:50", 360),
  )
  expect drift(program_of(on, start, [20]), zones) == expected
}

test "three runs fit exactly when some three hours are far enough apart" (seed: u64) {
  var rng = random.new(seed)
  open = rng.sample(List.filled_by(23, hour => hour), rng.between(3, 12))
  apart = rng.between(5, 8)
  windows = open.map(hour => "{hour}:00-{hour + 1}:00")
  row = "Clay,A,1,40,daily,05:00,60,60,{apart * 60 - 60},"

  is_possible = open.any(a => open.any(b => open.any(c => {
    b - a >= apart and c - b >= apart and a + 24 - c >= apart
  })))

  expect (daily_starts([row], [60], 3, windows.map(window => window[..])) is not none)
    == is_possible
}

test "the first run waits if last night's is still soaking" {
  windows: [Str; 3] = ["00:00-05:00", "10:00-11:00", "20:00-23:00"]
  expect daily_starts(["Clay,A,1,40,daily,12:00,60,60,360,"], [60], 3, windows)
    == times("03:00 10:00 20:00")
}

const quarters = Limits { start_step: 15 }

test "starts go to their nearest steps, and no soak is cut short for it" {
  (old_starts, starts) = each(
    ("05:07", "05:00"),
    ("05:08", "05:15"),
    ("23:55", "00:00"),
    ("05:00 05:50 06:50", "05:00 05:45 06:45"),
    ("04:38 05:20", "04:30 05:15"),
  )
  row = "Lawn,A,1,40,daily,{old_starts},12,12,30,"
  expect daily_starts([row], [12], times(starts).size, limits: quarters) == times(starts)
}

test "hours that are long enough are no use without a step in the right place" {
  expect daily_starts([slope], [10], 1, ["05:01-05:24"], limits: quarters) is none
  expect daily_starts([slope], [10], 1, ["05:01-05:25"], limits: quarters) == times("05:15")
}
