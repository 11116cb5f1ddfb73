// What the rules mean for someone who watches a valve, minute by minute. The rules speak of run
// lengths and starts, so these would fail if, say, two runs could join up into one long one.
import ./program { Program, turns }
import ./proofs/valves { cause, is_start, open_if_started, since_opening }
import ./rules
import ./site { Controller, Percent, Site, Zone }
import ./week { day_minutes, week_minutes }

// Whenever you look, the valve is shut or will be within the zone's runoff limit.
pub proof fn no_runoff(program: Program, zones: [Zone], tolerance: Percent, at: Size, now: Int) {
  require rules.suits_zones(program, zones, tolerance), at < zones.size
  claim any wait in 0..=zones[at].max_run { program.times_open(at, now + wait) == 0 }

  if program.times_open(at, now) > 0 {
    (day, start) = cause(program, at, now)
    wait = program.minutes[at] - since_opening(program, at, day, start, now)
    shut_while_soaking(program, at, zones[at].soak, day, start, now + wait)
  }
}

// Once it shuts, it stays shut for the zone's whole soak.
pub proof fn no_short_soak(
  program: Program,
  zones: [Zone],
  tolerance: Percent,
  at: Size,
  now: Int,
  wait: Size,
) {
  require rules.suits_zones(program, zones, tolerance), at < zones.size
  require program.times_open(at, now - 1) > 0, program.times_open(at, now) == 0
  require wait < zones[at].soak
  claim program.times_open(at, now + wait) == 0

  (day, start) = cause(program, at, now - 1)
  open_if_started(program, at, day, start, now)
  shut_while_soaking(program, at, zones[at].soak, day, start, now + wait)
}

// Once any valve shuts, none on that controller opens until the delay has passed, in any program.
pub proof fn no_short_delay(
  controller: Controller,
  programs: [Program],
  site: Site,
  slot: Size,
  at: Size,
  other_slot: Size,
  other_at: Size,
  now: Int,
  wait: Size,
) {
  require rules.kept_by(controller, programs, site)
  require slot < programs.size, at < programs[slot].minutes.size
  require other_slot < programs.size, other_at < programs[other_slot].minutes.size
  require programs[slot].times_open(at, now - 1) > 0, programs[slot].times_open(at, now) == 0
  require wait < controller.limits.delay
  claim programs[other_slot].times_open(other_at, now + wait) == 0

  program = programs[slot]
  other = programs[other_slot]
  prove program.delay == controller.limits.delay and other.delay == controller.limits.delay
  (day, start) = cause(program, at, now - 1)
  open_if_started(program, at, day, start, now)
  prove since_opening(program, at, day, start, now) == program.minutes[at]

  if other.times_open(other_at, now + wait) > 0 {
    (other_day, other_start) = cause(other, other_at, now + wait)
    if slot == other_slot and day == other_day and start == other_start {
      // Within a cycle, each valve's turn includes the pause after it.
      prove rules.busy_for(program) <= 2 * day_minutes + program.delay
      turn_ends_before(program, at, other_at)
      turn_ends_before(program, other_at, at)
    } else {
      // Each of two cycles waits for the other.
      apart = (other_day - day) * day_minutes + other.starts[other_start] - program.starts[start]
      prove apart.floor_mod(week_minutes) >= rules.busy_for(program)
      prove (-apart).floor_mod(week_minutes) >= rules.busy_for(other)
    }

    // And each valve's turn ends within its own cycle.
    turn_ends_before(other, other_at, other.minutes.size)
    turn_ends_before(program, at, program.minutes.size)
  }
}

// Whoever is in a zone while all its own windows are shut stays dry, in any week and from any
// program.
pub proof fn nobody_gets_wet(
  controller: Controller,
  programs: [Program],
  site: Site,
  slot: Size,
  at: Size,
  now: Int,
) {
  require rules.kept_by(controller, programs, site),
    slot < programs.size,
    at < controller.zones.size
  require controller.zones[at].own_hours is some(own)
    and every window in own.windows { not window.is_open(now.floor_mod(week_minutes)) }
  claim programs[slot].times_open(at, now) == 0

  prove rules.within_own_hours(programs[slot], at, controller.zones[at])

  repeats_weekly(programs[slot], at, now)
}

proof fn repeats_weekly(program: Program, at: Size, now: Int) {
  require at < program.minutes.size, program.times_open(at, now.floor_mod(week_minutes)) == 0
  claim program.times_open(at, now) == 0

  if program.times_open(at, now) > 0 {
    (day, start) = cause(program, at, now)
    minute = now.floor_mod(week_minutes)
    open_if_started(program, at, day, start, minute)
  }
}

proof fn turn_ends_before(program: Program, at: Int, later: Int) {
  require 0 <= at < program.minutes.size, later <= program.minutes.size, program.minutes[at] > 0
  claim if at < later {
    turns(program.minutes[..at], program.delay) + program.minutes[at] + program.delay
      <= turns(program.minutes[..later], program.delay)
  }
}

proof fn shut_while_soaking(program: Program, at: Int, soak: Int, day: Int, start: Int, now: Int) {
  require 0 <= at < program.minutes.size, is_start(program, day, start)
  require rules.starts_apart(program, program.minutes[at] + soak)
  require 0 <= since_opening(program, at, day, start, now) - program.minutes[at] < soak
  claim program.times_open(at, now) == 0

  if program.times_open(at, now) > 0 {
    (other_day, other) = cause(program, at, now)

    // The two starts are too far apart for that one's run to be under way.
    prove since_opening(program, at, other_day, other, now) >= program.minutes[at]
  }
}
