import ./fixtures { program_of, site_of, times }
import ./week { Days }

type RunCount = Int where 1 <= it <= 4
type ShortRun = Int where 1 <= it <= 60

test "zones that have a program each keep their schedules" {
  park = site_of(
    ["A,3,4,240"],
    [
      "Slope,A,1,40,Mon Wed Fri,05:00 05:40,10,10,,",
      "Seeds,A,2,5,daily,06:30 18:00,4,5,10,",
      "Trees,A,3,20,Sun,21:00,90,120,30,",
    ],
  )
  programs = plan_for(park).programs[0]
  expect programs.has(program_of("Mon Wed Fri", "05:00 05:40", [10, 0, 0]))

  expect programs.has(program_of("daily", "06:30 18:00", [0, 4, 0]))

  expect programs.has(program_of("Sun", "21:00", [0, 0, 90]))
}

test "compatible zones share a program, with run lengths that keep their water" {
  park = site_of(
    ["A,1,4,240"],
    [
      "Slope,A,1,40,Mon Wed Fri,05:00 05:40,10,10,,",
      "Bank,A,2,40,Mon Wed Fri,05:10 05:50,5,10,,",
      "Bed,A,3,20,Mon Fri,05:15,24,30,20,",
    ],
  )
  expect plan_for(park).programs[0] == [program_of("Mon Wed Fri", "05:00 05:40", [10, 5, 8])]
}

test "controllers run together only if the supply allows" {
  (flow, wait) = each(("50", 0), ("50.01", 20))
  park = site_of(
    ["A,1,1,240", "B,1,1,240"],
    ["East,A,1,50,Mon,05:00,20,20,30,", "West,B,1,{flow},Mon,05:00,20,20,30,"],
  )
  programs = plan_for(park).programs
  expect (programs[0][0].starts[0] - programs[1][0].starts[0]).abs() == wait
}

test "a compromise keeps the days spread through the week" {
  park = site_of(
    ["A,1,1,240"],
    [
      "Lawn,A,1,40,Mon Wed Fri,05:00,20,30,30,",
      "Verge,A,2,40,Tue Thu Sat,05:00,20,30,30,",
      "Slope,A,3,40,Mon Thu,05:00,18,30,30,",
    ],
  )
  expect plan_for(park).programs[0][0].days.longest_gap() == 3
}

test "a crowded night spills over onto the days between" {
  park = site_of(
    ["A,2,1,240"],
    ["East,A,1,50,Mon Wed Fri,05:00,60,60,30,3", "West,A,2,50,Mon Wed Fri,05:00,60,60,30,3"],
    hours: ["05:00-06:00"],
  )
  expect plan_for(park).left_out_count() == 0
}

test "one controller gives up its old time to make room for another" {
  park = site_of(
    ["A,1,1,240", "B,1,1,240"],
    ["East,A,1,60,daily,05:20,20,20,30,1", "West,B,1,60,daily,05:00,40,40,30,1"],
    hours: ["05:00-06:00"],
  )
  expect plan_for(park).programs.flat_map(programs => programs[0].starts) == times("05:40 05:00")
}

test "a lawful schedule is left alone if there's a program for each zone" (
  zones: [(Days, RunCount, ShortRun); 4],
) {
  rows = List.filled_by(zones.size, at => {
    (on, count, minutes) = zones[at]
    starts = List.filled_by(count, run => "{at + run * 4}:00").join(" ")
    "Zone,A,{at + 1},50,{on},{starts},{minutes},60,30,"
  })

  park = site_of(["A,4,4,240"], rows.map(row => row[..]))
  programs = plan_for(park).programs[0]
  for at, zone in park.controllers[0].zones {
    program = programs.first_where(program => program.waters(at)) else panic("it's left out")
    expect program.days == zone.before.days and program.minutes[at] == zone.before.minutes
    expect program.starts.map(start => start + program.lag(at))
      == zone.before.starts.map(start => Int(start))
  }
}

test "a cut is no deeper than the overrun, and is shared within a program" {
  park = site_of(
    ["A,1,4,240"],
    ["Lawn,A,1,50,daily,05:20,35,40,5,1", "Bed,A,2,50,daily,05:55,35,40,5,1"],
    hours: ["05:00-06:04"],
    tolerance: each(10, 100),
  )
  expect plan_for(park).programs[0] == [program_of("daily", "05:00", [32, 32])]
}

test "zones that can move to other days aren't shortened along with one that has to be" {
  park = site_of(
    ["A,2,1,240", "B,1,1,240"],
    [
      "East,A,1,50,Mon Wed Fri,05:00,60,60,30,3",
      "West,A,2,50,Mon Wed Fri,05:00,60,60,30,3",
      "Lawn,B,1,50,daily,05:00,63,70,30,1",
    ],
    hours: ["05:00-06:00"],
    tolerance: 50,
  )
  programs = plan_for(park).programs
  expect programs[1][0].minutes == [60]
  for zone in 0..2 {
    expect programs[0].sum(program => program.minutes[zone] * program.weekly_cycles()) == 180
  }
}

test "a zone isn't left out while there's a spare program and time for it" {
  park = site_of(
    ["A,3,1,240"],
    [
      "Bed,A,1,47,Tue Fri,05:00,31,44,30,5",
      "Lawn,A,2,60,Tue Thu Sat,05:00,38,51,30,4",
      "Verge,A,3,67,Mon Thu,21:00,40,56,30,5",
    ],
    hours: ["04:00-04:52"],
    tolerance: 0,
  )
  expect plan_for(park).left_out_count() == 0
}

test "zones move to make room for another, even if no run could be shorter" {
  park = site_of(
    ["A,4,1,240"],
    [
      "Lawn,A,1,50,Tue Thu Sat,05:00,43,63,30,4",
      "Verge,A,2,50,Tue Thu Sat,21:00,44,49,30,4",
      "Bed,A,3,50,Mon Thu,04:00,34,54,30,5",
    ],
    hours: ["04:00-04:58"],
    tolerance: 0,
  )
  expect plan_for(park).left_out_count() == 0
}

test "zones move to make room for another before any run is shortened" {
  park = site_of(
    ["A,4,1,240"],
    [
      "Bed,A,1,50,Mon Thu,04:00,30,34,30,5",
      "Lawn,A,2,50,Mon Wed Fri,21:00,40,59,30,4",
      "Verge,A,3,50,Mon Wed Fri,05:00,39,44,30,4",
      "Hedge,A,4,50,Tue Fri,21:00,37,42,30,5",
    ],
    hours: ["04:00-04:57"],
  )
  plan = plan_for(park)
  expect plan.left_out_count() == 0
  for at, zone in park.controllers[0].zones {
    program = plan.programs[0].first_where(program => program.waters(at)) else panic("it's placed")
    missing = zone.before.weekly_minutes() - program.minutes[at] * program.weekly_cycles()
    expect 2 * missing <= program.weekly_cycles()
  }
}

test "zones that follow each other across midnight keep their times" {
  park = site_of(
    ["A,1,4,240"],
    ["Lawn,A,1,50,daily,23:30,40,40,30,1", "Bed,A,2,20,daily,00:10,20,40,30,1"],
    hours: ["18:00-07:00"],
  )
  expect plan_for(park).programs[0] == [program_of("daily", "23:30", [40, 20])]
}

type LateStart = Int where 1380 <= it < 1440

test "daily zones that already follow each other are left alone, wherever midnight falls" (
  start: LateStart,
  lengths: [ShortRun; 3],
) {
  rows = List.filled_by(lengths.size, at => {
    opens = (start + lengths[..at].sum()) % week.day_minutes
    "Zone,A,{at + 1},50,daily,{week.clock_text(opens)},{lengths[at]},60,30,1"
  })

  program = plan_for(site_of(["A,1,4,240"], rows.map(row => row[..]))).programs[0][0]
  expect program.starts == [start]
}

test "an evening run goes on to midnight, and not back to just after the morning's" {
  park = site_of(
    ["A,1,4,240"],
    ["Ferns,A,1,12,daily,06:30 18:30,4,6,20,1", "Herbs,A,2,8,Mon-Sat,06:45,10,10,20,"],
    hours: ["00:00-07:30"],
  )
  expect plan_for(park).programs[0] == [program_of("daily", "00:00 06:30", [4, 4])]
}

type WindowLength = Int where 10 <= it < 1440

test "a lone zone's week moves by the least that the hours allow, wherever midnight falls" (
  some_days: Days,
  start: week.ClockTime,
  opens: week.ClockTime,
  length: WindowLength,
  some_step: week.Step,
) {
  step = each(1, Int(some_step))
  on = each(week.daily, some_days)
  park = site_of(
    ["A,1,2,240,{step}"],
    ["Lawn,A,1,50,{on},{week.clock_text(start)},10,10,30,"],
    hours: ["{week.clock_text(opens)}-{week.clock_text((opens + length) % week.day_minutes)}"],
    controller_columns: ["start_step"],
  )
  moves = List
    .filled_by(week.day_minutes + 1, at => at - 720)
    .filter(move => (start + move - opens).floor_mod(week.day_minutes) + 10 <= length)
    .filter(move => (start + move) % step == 0)
  least = moves.map(move => move.abs()).min()
  if least is none and step > 1 { return }  // No step leaves time for the whole run.

  runs = plan_for(park).programs[0][0].runs(park.controllers[0].zones)
  expect moves.filter(move => move.abs() == least).any(move => {
    runs.map(run => (run.start - move).floor_mod(week.week_minutes)).sorted()
      == on.list().map(day => day * week.day_minutes + start)
  })
}

test "zones that follow each other into the next day are left alone, on any days" (
  on: Days,
  start: LateStart,
  lengths: [ShortRun; 3],
) {
  rows = List.filled_by(lengths.size, at => {
    opens = start + lengths[..at].sum()
    own_days = on.later_by(opens / week.day_minutes)
    "Zone,A,{at + 1},50,{own_days},{week.clock_text(opens % week.day_minutes)},{lengths[at]},60,30,"
  })

  program = plan_for(site_of(["A,1,4,240"], rows.map(row => row[..]))).programs[0][0]
  expect program.days == on and program.starts == [start]
}

test "long runs are cut and given back by whole steps" {
  park = site_of(
    ["A,1,1,240,10"],
    ["East,A,1,50,daily,05:00,100,100,5,1", "West,A,2,50,daily,06:40,100,100,5,1"],
    hours: ["05:00-07:59"],
    tolerance: 50,
    controller_columns: ["long_step"],
  )
  expect plan_for(park).programs[0][0].minutes == [90, 80]
}

test "each of a zone's starts goes to its nearest step, on any days" (on: Days) {
  park = site_of(
    ["A,1,3,240,15"],
    ["Lawn,A,1,50,{on},05:00 05:50 06:50,10,10,30,"],
    controller_columns: ["start_step"],
  )
  expect plan_for(park).programs[0] == [program_of("{on}", "05:00 05:45 06:45", [10])]
}

test "zones that already follow each other by the delay are left alone" (
  start: LateStart,
  delay: site.Delay,
) {
  rows = List.filled_by(3, at => {
    opens = (start + at * (10 + delay)) % week.day_minutes
    "Zone,A,{at + 1},50,daily,{week.clock_text(opens)},10,60,30,1"
  })

  park = site_of(["A,1,4,240,{delay}"], rows.map(row => row[..]), controller_columns: ["delay"])
  expect plan_for(park).programs[0]
    == [program_of("daily", week.clock_text(start), [10, 10, 10], delay)]
}

test "a zone with no step of its own follows another, if the pause spans the break in the hours" {
  (delay, minutes) = each((5, 20), (4, 0))
  park = site_of(
    ["A,2,1,240,30,{delay}"],
    ["Pots,A,1,10,daily,05:00,10,10,30,1", "Lawn,A,2,50,daily,05:15,20,20,30,1"],
    hours: ["05:00-05:10", "05:15-05:35"],
    tolerance: 0,
    controller_columns: ["start_step", "delay"],
  )
  expect plan_for(park).programs[0] == [program_of("daily", "05:00", [10, minutes], delay)]
}

// The controller's row ends with a start_step, and the zones' with their own hours.
fn programs_for(controller: Str, zones: [Str], tolerance: site.Percent = 10) -> List<Program> {
  park = site_of(
    [controller],
    zones,
    tolerance: tolerance,
    controller_columns: ["start_step"],
    zone_columns: ["own_hours"],
  )
  plan_for(park).programs[0]
}

test "a zone whose own hours have no step follows just the valves that lead up to them" {
  programs = programs_for("A,2,1,240,30", [
    "Pots,A,1,10,daily,05:00,7,10,30,1,",
    "Bed,A,2,10,daily,05:07,9,10,30,1,",
    "Verge,A,3,10,daily,05:16,5,10,30,1,",
    "Cafe,A,4,50,daily,05:21,8,10,30,1,05:12-05:20",
  ])
  expect programs.size == 2
  expect programs.has(program_of("daily", "05:00", [7, 0, 5, 8]))
}

test "a zone follows another into own hours that open on the day after its program's" (on: Days) {
  next = on.later_by(1)
  programs = programs_for("A,1,1,240,1", [
    "Verge,A,1,10,{on},23:40,30,30,30,,",
    "Cafe,A,2,50,{next},00:10,20,20,30,,{next} 00:00-05:00",
  ])
  expect programs == [program_of("{on}", "23:40", [30, 20])]
}

test "a zone that nothing leads up to doesn't disturb the others" {
  programs = programs_for("A,1,4,240,30", [
    "Verge,A,1,10,Mon Thu,05:00,7,10,30,,",
    "Cafe,A,2,50,daily,05:21,8,10,30,1,05:12-05:20",
  ])
  expect programs == [program_of("Mon Thu", "05:00", [7, 0])]
}

test "a run is cut to just the length that brings the next valve into its own hours" {
  length = each(15..=21)
  window = "05:{length}-05:{length + 1}"
  programs = programs_for(
    "A,1,1,240,30",
    ["Verge,A,1,10,daily,05:00,20,30,30,1,", "Pots,A,2,5,daily,05:20,1,1,30,1,{window}"],
    tolerance: 20,
  )
  expect programs[0].minutes == if 16 <= length <= 20 { [length, 1] } else { [20, 0] }
}

test "a run is cut to fill the time between two zones' own hours" {
  programs = programs_for("A,1,1,240,1", [
    "Entrance,A,1,10,daily,05:00,5,10,30,1,05:00-05:05",
    "Verge,A,2,10,daily,05:05,40,40,30,1,",
    "Cafe,A,3,50,daily,05:45,5,10,30,1,05:43-05:48",
  ])
  expect programs == [program_of("daily", "05:00", [5, 38, 5])]
}

test "a run that leads up to a zone's own hours stays whole, while that zone's is cut" {
  programs = programs_for("A,1,1,240,30", [
    "Verge,A,1,10,daily,05:00,20,30,30,1,",
    "Cafe,A,2,50,daily,05:20,20,30,30,1,05:20-05:38",
  ])
  expect programs == [program_of("daily", "05:00", [20, 18])]
}

test "runs ahead of a zone's own hours get their minutes back, if the start can move by a step" {
  programs = programs_for("A,1,1,240,5", [
    "Verge,A,1,10,daily,05:00,30,30,30,1,",
    "Hedge,A,2,10,daily,05:30,30,30,30,1,",
    "Cafe,A,3,50,daily,06:00,20,30,30,1,06:00-06:18",
  ])
  expect programs == [program_of("daily", "05:00", [30, 30, 18])]
}
