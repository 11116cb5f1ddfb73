// What the rules mean for someone who watches one valve, minute by minute. The rules speak of run
// lengths and starts, so these would fail if, say, two runs could join up into one long one.
import ./program { Program }
import ./rules
import ./site { Percent, Zone }
import ./week { day_minutes, week_minutes }

// Whenever you look, the valve is shut or will be within the zone's runoff limit.
pub proof fn no_runoff(program: Program, zones: [Zone], tolerance: Percent, at: Size, now: Int) {
  require rules.suits_zones(program, zones, tolerance), at < zones.size
  claim any wait in 0..=zones[at].max_run { program.times_open(at, now + wait) == 0 }

  if program.times_open(at, now) > 0 {
    (day, start) = cause(program, at, now)
    wait = program.minutes[at] - since_opening(program, at, day, start, now)
    shut_while_soaking(program, at, zones[at].soak, day, start, now + wait)
    prove 0 <= wait <= zones[at].max_run and program.times_open(at, now + wait) == 0
  } else {
    prove program.times_open(at, now + 0) == 0
  }
}

// Once it shuts, it stays shut for the zone's whole soak.
pub proof fn no_short_soak(
  program: Program,
  zones: [Zone],
  tolerance: Percent,
  at: Size,
  now: Int,
  wait: Size,
) {
  require rules.suits_zones(program, zones, tolerance), at < zones.size
  require program.times_open(at, now - 1) > 0, program.times_open(at, now) == 0
  require wait < zones[at].soak
  claim program.times_open(at, now + wait) == 0

  (day, start) = cause(program, at, now - 1)
  open_if_started(program, at, day, start, now)
  shut_while_soaking(program, at, zones[at].soak, day, start, now + wait)
}

// How long ago one start, on one day, last opened the valve.
spec fn since_opening(program: Program, at: Int, day: Int, start: Int, now: Int) -> Int {
  require 0 <= at < program.minutes.size, 0 <= start < program.starts.size

  (now - (day * day_minutes + program.starts[start] + program.minutes[..at].sum())).floor_mod(
    week_minutes
  )
}

spec fn is_start(program: Program, day: Int, start: Int) -> Bool {
  0 <= day < 7 and program.days.includes(day) and 0 <= start < program.starts.size
}

// The day and the start that have this valve open.
spec fn cause(program: Program, at: Int, now: Int) -> (Int, Int) {
  opaque

  require 0 <= at < program.minutes.size, program.times_open(at, now) > 0
  claim is_start(program, result.0, result.1)
    and since_opening(program, at, result.0, result.1, now) < program.minutes[at]

  day = range_list(0, 7)
      .find_where(each => program.days.includes(each) and program.open_from(each, at, now) > 0)
    else 0
  prove 0 <= day < 7 and program.days.includes(day) and program.open_from(day, at, now) > 0
  start = program.starts.find_where(each => {
    (now - (day * day_minutes + each + program.minutes[..at].sum())).floor_mod(week_minutes)
      < program.minutes[at]
  })

  (day, start else 0)
}

proof fn open_if_started(program: Program, at: Int, day: Int, start: Int, now: Int) {
  require 0 <= at < program.minutes.size, is_start(program, day, start)
  claim if since_opening(program, at, day, start, now) < program.minutes[at] {
    program.times_open(at, now) > 0
  }

  prove if since_opening(program, at, day, start, now) < program.minutes[at] {
    program.open_from(day, at, now) > 0
  }
}

proof fn shut_while_soaking(program: Program, at: Int, soak: Int, day: Int, start: Int, now: Int) {
  require 0 <= at < program.minutes.size, is_start(program, day, start)
  require rules.starts_apart(program, program.minutes[at] + soak)
  require 0 <= since_opening(program, at, day, start, now) - program.minutes[at] < soak
  claim program.times_open(at, now) == 0

  if program.times_open(at, now) > 0 {
    (other_day, other) = cause(program, at, now)
    prove rules.apart_across(program.starts, other_day - day, program.minutes[at] + soak)
    prove since_opening(program, at, other_day, other, now) >= program.minutes[at]
  }
}
