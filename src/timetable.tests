import ./fixtures { days, program_of, site_of }

fn park() -> Site {
  site_of(["A,3,4,240"], ["Small,A,1,30,Mon,5:00,1,1,1,", "Large,A,2,80,Mon,5:00,1,1,1,"], hours: [
    "20:00-08:00",
  ])
}

test "a small valve can share the supply, but a large one waits" {
  zones = park().controllers[0].zones
  var timetable = Timetable(park())
  others = [Run { start: 100, minutes: 50, flow: 70 }]
  timetable.book(others)

  evening = Span { first: 1200, last: 1439 }
  expect timetable.headroom(days("Mon Tue")).free_starts(zones, [10, 20], 0)
    == [Span { first: 0, last: 70 }, Span { first: 140, last: 450 }, evening]

  timetable.release(others)
  expect timetable == Timetable(park())

  timetable.close(others, 0)
  expect timetable.headroom(days("Mon")).free_starts(zones, [10, 0], 0)
    == [Span { first: 0, last: 90 }, Span { first: 150, last: 470 }, evening]
}

test "a controller is busy for its delay on both sides of a run, even over the end of the week" {
  zones = park().controllers[0].zones
  var timetable = Timetable(park())
  timetable.close([Run { start: 2, minutes: 50, flow: 30 }], 5)
  expect timetable.headroom(days("Sun")).free_starts(zones, [10, 0], 5)[1].last == 1427
  expect timetable.headroom(days("Mon")).free_starts(zones, [10, 0], 5)[0].first == 57
}

fn Run.is_open(self, minute: Int) -> Bool { (minute - @start).floor_mod(week_minutes) < @minutes }

type Litres = Int where 1 <= it <= 100
type Short = Int where 0 <= it <= 20

test "the free starts are those found by trying each minute" (
  bookings: [(week.WeekMinute, u8, Litres); 6],
  on: Days,
  small: Short,
  large: Short,
  delay: Delay,
) {
  place = park()
  zones = place.controllers[0].zones
  others = bookings.map(((start, minutes, litres)) => Run {
    start,
    minutes,
    flow: Hundredths.units(litres * 100),
  })

  var timetable = Timetable(place)
  timetable.book(others)
  free = timetable.headroom(on).free_starts(zones, [small, large], delay)

  drawn = List.filled_by(week_minutes, minute => others.sum(other => if other.is_open(minute) {
    other.flow.units
  } else {
    0
  }))

  for start in 0..day_minutes {
    runs = program_of("{on}", week.clock_text(start), [small, large], delay).runs(zones)
    fits = runs.all(run => Int(run.minutes).all_below(step => {
      minute = (run.start + step) % week_minutes
      not (480 <= minute % day_minutes < 1200) and drawn[minute] + run.flow.units <= 10_000
    }))

    expect free.any(span => span.first <= start <= span.last) == fits
  }
}

type Hour = Int where 0 <= it < 24
type HourCount = Int where 1 <= it < 24

// The windows are in whole hours, so that they often touch.
test "the starts that keep to a zone's own hours are those found by trying each minute" (
  windows: [(Days, Hour, HourCount); 3],
  on: Days,
  ahead: RunLength,
  length: u8,
) {
  var is_open = List.filled(week_minutes, false)
  for (window_days, opens, count) in windows {
    for day in window_days.list() {
      for step in 0..count * 60 {
        is_open[(day * day_minutes + opens * 60 + step) % week_minutes] = true
      }
    }
  }

  cell = windows.map(((named, opens, count)) => "{named} {opens}:00-{(opens + count) % 24}:00")
  place = site_of(
    ["A,3,4,240"],
    ["Verge,A,1,30,Mon,5:00,1,1,1,,", "Cafe,A,2,80,Mon,5:00,1,1,1,,{cell.join(";")}"],
    zone_columns: ["own_hours"],
  )
  zones = place.controllers[0].zones
  free = Timetable(place).headroom(on).free_starts(zones, [ahead, length], 0)
  for start in 0..day_minutes {
    runs = program_of("{on}", week.clock_text(start), [ahead, length]).zone_runs(1, 80)
    fits = start + ahead + length <= 2 * day_minutes
      and runs.all(run => Int(length).all_below(step => is_open[(run.start + step) % week_minutes]))
    expect free.any(span => span.first <= start <= span.last) == fits
  }
}
