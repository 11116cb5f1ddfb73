// What the rules mean for someone who watches one valve, minute by minute. The rules speak of run
// lengths and starts, so these would fail if, say, two runs could join up into one long one.
import ./program { Program }
import ./proofs/valves { cause, is_start, open_if_started, since_opening }
import ./rules
import ./site { Percent, Zone }

// Whenever you look, the valve is shut or will be within the zone's runoff limit.
pub proof fn no_runoff(program: Program, zones: [Zone], tolerance: Percent, at: Size, now: Int) {
  require rules.suits_zones(program, zones, tolerance), at < zones.size
  claim any wait in 0..=zones[at].max_run { program.times_open(at, now + wait) == 0 }

  if program.times_open(at, now) > 0 {
    (day, start) = cause(program, at, now)
    wait = program.minutes[at] - since_opening(program, at, day, start, now)
    shut_while_soaking(program, at, zones[at].soak, day, start, now + wait)
  }
}

// Once it shuts, it stays shut for the zone's whole soak.
pub proof fn no_short_soak(
  program: Program,
  zones: [Zone],
  tolerance: Percent,
  at: Size,
  now: Int,
  wait: Size,
) {
  require rules.suits_zones(program, zones, tolerance), at < zones.size
  require program.times_open(at, now - 1) > 0, program.times_open(at, now) == 0
  require wait < zones[at].soak
  claim program.times_open(at, now + wait) == 0

  (day, start) = cause(program, at, now - 1)
  open_if_started(program, at, day, start, now)
  shut_while_soaking(program, at, zones[at].soak, day, start, now + wait)
}

proof fn shut_while_soaking(program: Program, at: Int, soak: Int, day: Int, start: Int, now: Int) {
  require 0 <= at < program.minutes.size, is_start(program, day, start)
  require rules.starts_apart(program, program.minutes[at] + soak)
  require 0 <= since_opening(program, at, day, start, now) - program.minutes[at] < soak
  claim program.times_open(at, now) == 0

  if program.times_open(at, now) > 0 {
    (other_day, other) = cause(program, at, now)

    // The two starts are too far apart for that one's run to be under way.
    prove since_opening(program, at, other_day, other, now) >= program.minutes[at]
  }
}
