import ./fixtures { days, program_of, site_of, times }

test "the report has the misfits, the settings and every zone's changes" {
  park = site_of(
    ["Gate,2,4,240", "Spare,2,4,240"],
    [
      "Slope,Gate,1,40,Mon Thu,05:00 05:40,10,10,,",
      "Bed,Gate,2,12.5,Mon Wed Fri,06:00,10,20,15,",
      "Field,Gate,3,150,Sun,04:00,30,30,30,",
      "Trees,Gate,4,20,Sun,23:00,100,120,30,",
      "Hedge,Gate,10,20,Sun,23:30,20,30,30,",
    ],
    hours: ["22:00-07:00"],
  )
  night = program_of("Sun", "23:00", [0, 0, 0, 95, 20])
  dawn = program_of("Mon Thu", "05:00 05:40", [10, 8, 0, 0, 0])
  expect text(Plan.checked(park, [[night, dawn], []])) == """
    Placed 4 of 5 zones, each within 10% of its weekly minutes.
    Peak flow: 40 of 100 L/min.
    Permitted hours: daily 22:00-07:00.

    ZONES THAT DON'T FIT, AND WILL GET NO WATER
      Field (Gate, valve 3)
        It draws 150 L/min, and the supply gives 100.

    SETTINGS FOR Gate
      Program A
        Days: Mon Thu
        Starts: 05:00 05:40
        Valve 1  10 min  Slope
        Valve 2   8 min  Bed
      Program B
        Days: Sun
        Starts: 23:00
        Valve 4   95 min  Trees
        Valve 10  20 min  Hedge
      Turn off every program, start and valve that isn't listed.

    SETTINGS FOR Spare
      Turn off every program, start and valve that isn't listed.

    CHANGES ON Gate
      Valve 1, Slope: same water
        same times
        was  40 min a week  Mon Thu  10 min at 05:00 05:40, soak 30 min
        now  40 min a week  Mon Thu  10 min at 05:00 05:40, soak 30 min
      Valve 2, Bed: 6.67% more water (25 L a week)
        other days, more runs a day, begins 50 min earlier, last run 10 min earlier
        was  30 min a week  Mon Wed Fri  10 min at 06:00
        now  32 min a week  Mon Thu      8 min at 05:10 05:50, soak 32 min
      Valve 3, Field: doesn't fit, so gets no water
        was  30 min a week  Sun  30 min at 04:00
      Valve 4, Trees: 5% less water (100 L a week)
        same times
        was  100 min a week  Sun  100 min at 23:00
        now   95 min a week  Sun  95 min at 23:00
      Valve 10, Hedge: same water
        begins 65 min later
        was  20 min a week  Sun  20 min at 23:30
        now  20 min a week  Sun  20 min at 00:35 (next day)

    """
}

test "a change to a later run alone is reported" {
  before = Schedule { days: week.daily, starts: times("05:00 05:40 18:00"), minutes: 5 }
  (starts, change) = each(
    ("05:00 05:45 18:00", "middle runs move"),
    ("05:00 05:40 06:20", "last run 700 min earlier"),
    ("05:00 18:00", "fewer runs a day"),
  )
  expect timing_change(before, Schedule { ..before, starts: times(starts) }, 0) == change
}

test "each reason has its own words, and the zone's own numbers" {
  (reason, words) = each(
    (Misfit.too_much_flow, "It draws 120.5 L/min, and the supply gives 100."),
    (
      Misfit.needs_gap(5),
      "Its max_gap of 3 rules out a program of its own, which would need a max_gap of 5.",
    ),
    (
      Misfit.no_run_length,
      "Its 40 min a week can't be matched in runs of 1 to 12 min, with up to 4 starts a day.",
    ),
    (
      Misfit.hours_too_short,
      "Even a program of its own couldn't fit its runs and pauses into the permitted hours.",
    ),
    (Misfit.no_program, "All the programs are taken, and none has days and starts that suit it."),
    (
      Misfit.no_room,
      "No time was found for it among the other zones, within the hours and the supply.",
    ),
  )
  (max_minutes, max_run) = each((12, 240), (240, 12))
  park = site_of(["A,2,4,{max_minutes}"], ["Lawn,A,1,120.5,Mon Thu,05:00,20,{max_run},30,3"])
  controller = park.controllers[0]
  expect explanation(reason, controller.zones[0], controller, park) == words
}

test "a zone that keeps its time after midnight isn't said to move" {
  (old_days, cycle_days) = each(("daily", "daily"), ("Mon", "Sun"))
  before = Schedule { days: days(old_days), starts: times("00:10"), minutes: 20 }
  after = Schedule { days: days(cycle_days), starts: times("23:30"), minutes: 20 }
  expect timing_change(before, after, 40) == "same times"
}

test "a daily zone's runs are lined up round the clock" {
  (old_starts, starts, change) = each(
    ("06:30 18:30", "00:00 06:30", "last run 330 min later"),
    ("06:30 18:30", "05:00 06:30", "last run 630 min later"),
    ("05:00 05:40 18:00", "04:00 05:40 18:00", "begins 60 min earlier, last run stays"),
    ("23:50", "00:00 00:40", "more runs a day, begins 10 min later, last run 50 min later"),
    ("23:50", "00:30 23:50", "more runs a day, last run 40 min later"),
    ("00:10 23:30", "00:00", "fewer runs a day, begins 30 min later, last run 10 min earlier"),
  )
  before = Schedule { days: week.daily, starts: times(old_starts), minutes: 5 }
  expect timing_change(before, Schedule { ..before, starts: times(starts) }, 0) == change
}

test "a tie goes to the program's own day, and then to the calendar's" {
  (old_days, old_starts, starts, lag, change) = each(
    ("daily", "06:00", "18:00", 0, "begins 720 min later"),
    ("daily", "18:00", "06:00", 0, "begins 720 min earlier"),
    ("daily", "12:10", "23:30", 40, "begins 720 min later"),
    ("daily", "06:00 18:00", "00:00 12:00", 0, "begins 360 min earlier"),
    ("daily", "06:00 18:00", "11:00 23:00", 60, "begins 360 min later"),
    ("daily", "00:00 12:00", "11:00 23:00", 420, "begins 360 min later"),
    ("Mon", "06:00", "18:00", 0, "other days, begins 720 min later"),
    ("Mon", "18:00", "06:00", 0, "other days, begins 720 min earlier"),
  )
  before = Schedule { days: days(old_days), starts: times(old_starts), minutes: 5 }
  after = Schedule { days: week.daily, starts: times(starts), minutes: 5 }
  expect timing_change(before, after, lag) == change
}

type Hour = Int where 0 <= it < 24
type Hours = List<Hour> where 1 <= it.size <= 3

// The minutes of the week at which the valve opens.
fn openings(schedule: Schedule, lag: Int) -> Set<Int> {
  Set.of(schedule.days.list().flat_map(day => {
    schedule.starts.map(start => (day * day_minutes + start + lag) % week.week_minutes)
  }))
}

test "a zone has the same times exactly when its valve opens when it used to" (
  some_days: week.Days,
  hours: Hours,
  lag: Hour,
) {
  on = each(week.daily, some_days)
  starts = Set.of(hours).keys().sorted().map(hour => week.ClockTime(hour * 60))
  after = Schedule { days: on, starts, minutes: 5 }
  opens = openings(after, lag * 60)

  // The old schedule has the new times of day, on any days.
  clock = starts.map(start => week.ClockTime((start + lag * 60) % day_minutes)).sorted()
  for old_days in week.all_day_sets() {
    before = Schedule { days: old_days, starts: clock, minutes: 5 }
    expect (timing_change(before, after, lag * 60) == "same times")
      == (openings(before, 0) == opens)
  }
}

type TurnHour = Int where 0 <= it < 48
type Minute = Int where 0 <= it < 60
type Move = Int where -720 < it < 720

fn begins(move: Int) -> Text {
  if move == 0 { return "same times" }
  if move > 0 { "begins {move} min later" } else { "begins {-move} min earlier" }
}

test "runs that all move by one amount are told the smallest that fits, and nothing else" (
  some_days: week.Days,
  hours: Hours,
  minute: Minute,
  lag: TurnHour,
  move: Move,
) {
  // Evenly spaced runs fit several amounts.
  start_hours = each(Set.of(hours).keys().sorted(), [0, 12], [1, 9, 17])
  starts = start_hours.map(hour => week.ClockTime(hour * 60 + minute))
  after = Schedule { days: each(week.daily, some_days), starts, minutes: 5 }
  wait = 60 * (lag % (48 - start_hours[starts.size - 1]))  // A cycle ends by the second midnight.
  opens = openings(after, wait)

  clock = starts.map(start => week.ClockTime((start + wait - move).floor_mod(day_minutes))).sorted()
  for shift in 0..7 {
    before = Schedule { days: after.days.later_by(shift), starts: clock, minutes: 5 }
    moves = clock
      .map(time => (starts[0] + wait - time + 720).floor_mod(day_minutes) - 720)
      .filter(each => each > -720 and openings(before, each + week.week_minutes) == opens)
    least = moves.map(each => each.abs()).min() else continue
    told = timing_change(before, after, wait)
    expect moves.any(each => each.abs() == least and told == begins(each))
  }
}

test "the day before or after is only a reading if the zone then begins under 12 hours away" {
  (old_starts, on, starts, change) = each(
    ("18:00", "Tue", "05:59", "begins 719 min later"),
    ("18:00", "Tue", "06:00", "other days, begins 720 min earlier"),
    ("06:00", "Sun", "18:01", "begins 719 min earlier"),
    ("06:00", "Sun", "18:00", "other days, begins 720 min later"),
    // It goes by the first run, however far or near the others are.
    ("18:00 19:00", "Tue", "05:00 20:00", "begins 660 min later, last run 1500 min later"),
    (
      "11:00 23:00 23:30",
      "Wed",
      "00:00",
      "other days, fewer runs a day, begins 660 min earlier, last run 1410 min earlier",
    ),
  )
  before = Schedule { days: days("Mon"), starts: times(old_starts), minutes: 5 }
  after = Schedule { days: days(on), starts: times(starts), minutes: 5 }
  expect timing_change(before, after, 0) == change
}

test "a run is read on its old days if a day either way allows, and then nearest its old time" (
  some_days: week.Days,
  old_start: week.ClockTime,
  start: week.ClockTime,
  lag: Minute,
) {
  after = Schedule { days: each(week.daily, some_days), starts: [start], minutes: 5 }
  move = start + lag - old_start
  neighbours = [
    (after.days.later_by(1), move - day_minutes),
    (after.days.later_by(6), move + day_minutes),
  ]
  readings = [(after.days, move)] + neighbours.filter(each => each.1.abs() < 720)
  for old_days in week.all_day_sets() {
    (on, nearest) = readings.sorted_by(each => (each.0 != old_days, each.1.abs()))[0]
    expected = if on == old_days {
      begins(nearest)
    } else {
      "other days, {begins(nearest)}".replace(", same times", "")
    }

    before = Schedule { days: old_days, starts: [old_start], minutes: 5 }
    expect timing_change(before, after, lag) == expected
  }
}

test limits_text {
  Limits { start_step: 15, delay: 1, long_step: 10 } => "start_step 15, delay 1, long_step 10"
  Limits { start_step: 2 }                           => "start_step 2"
  Limits { delay: 60, long_step: 2 }                 => "delay 60, long_step 2"
}

test "own hours follow the permitted ones, in the order of the changes, even for a dry zone" {
  park = site_of(
    ["Yard,1,1,240", "Gate,1,1,240"],
    [
      "Cafe,Gate,2,50,daily,05:00,10,10,30,1,22:00-05:00",
      "Verge,Gate,1,50,daily,05:00,10,10,30,1,",
      "Bed,yard,10,50,daily,05:00,10,10,30,1,Sun 03:00-05:00; 02:00-04:00",
      "Pots,Yard,9,50,daily,05:00,10,10,30,1,00:00-24:00",
    ],
    zone_columns: ["own_hours"],
  )
  expect summary(Plan.checked(park, [[], []])).lines()[2..] == [
    "Permitted hours: daily 00:00-24:00.",
    "Own hours for Pots (Yard, valve 9): daily 00:00-24:00.",
    "Own hours for Bed (Yard, valve 10): Sun 03:00-05:00, daily 02:00-04:00.",
    "Own hours for Cafe (Gate, valve 2): daily 22:00-05:00.",
  ]
}

type Pause = Int where 1 <= it < day_minutes - 1

// The reason's words, for a zone whose two old runs had this pause between them.
fn told_with_soak(reason: Misfit, pause: Pause, soak: Str) -> Text {
  row = "Ferns,A,1,12,Mon,00:00 {week.clock_text(pause + 1)},1,6,{soak},"
  park = site_of(["A,2,4,240"], [row])
  explanation(reason, park.controllers[0].zones[0], park.controllers[0], park)
}

test "a blank soak adds its pause to both reasons about hours, and changes no other" (
  pause: Pause,
) {
  (reason, is_about_hours) = each(
    (Misfit.own_hours, true),
    (Misfit.hours_too_short, true),
    (Misfit.too_much_flow, false),
    (Misfit.needs_gap(5), false),
    (Misfit.controller_limits, false),
    (Misfit.no_run_length, false),
    (Misfit.no_program, false),
    (Misfit.no_room, false),
  )
  added = if is_about_hours {
    " Its soak is blank, so it keeps its old pause of {pause} min."
  } else {
    ""
  }

  given = told_with_soak(reason, pause, "{pause}")
  expect not given.contains("soak")
  expect told_with_soak(reason, pause, each("", " ")) == given + added
}

test "a timing line accounts for every run, however each of them moves" {
  count = each(2, 3, 4)
  moves = List.filled_by(count, _ => each(-10, 0, 10))
  old_starts = List.filled_by(count, at => week.ClockTime(300 + 100 * at))
  starts = List.filled_by(count, at => week.ClockTime(old_starts[at] + moves[at] - 25))
  before = Schedule { days: each(week.daily, days("Mon Thu")), starts: old_starts, minutes: 5 }
  after = Schedule { days: each(before.days, days("Tue")), starts, minutes: 5 }
  told = timing_change(before, after, 25)

  (first, last) = (moves[0], moves[count - 1])
  are_alike = moves.all(move => move == first)
  expect (told == begins(first)) == (are_alike and after.days == before.days)
  expect told.ends_with("middle runs move") == (first == last and not are_alike)
  expect told.ends_with("last run stays") == (first != 0 and last == 0)
}

test "a zone with more or fewer runs a day isn't told that some stay or move" {
  before = Schedule { days: week.daily, starts: times("05:00 06:00 07:00"), minutes: 5 }
  (starts, change) = each(
    ("05:10 07:00", "fewer runs a day, begins 10 min later"),
    ("05:10 05:40 06:40 07:10", "more runs a day, begins 10 min later"),
  )
  expect timing_change(before, Schedule { ..before, starts: times(starts) }, 0) == change
}
