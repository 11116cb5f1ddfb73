// Shows that for a zone with the site to itself, the search allows just the starts that the rules
// do.
import /src/hours { Window }
import /src/program { Program, RunLength }
import /src/rules
import /src/site { Controller, Limits, Minutes, Percent, Site, Zone }
import /src/timetable { Headroom, Timetable }
import /src/timing { Frame, Rhythm }
import /src/week { ClockTime, Days, day_minutes, week_minutes }
import ./valves { cause, open_if_started, opened_once, since_opening }

// Rule 8 means the same by "fits" as the check does, so a rule can't be added to just one of them.
pub proof fn agrees_with_the_check(
  program: Program,
  zone: Zone,
  controller: Controller,
  site: Site,
) {
  require site.controllers == [controller], controller.zones == [zone]
  require program.minutes.size == 1, program.minutes[0] > 0
  claim rules.all_kept(site, [[program]])
    == (rules.waters_alone(program, zone, controller, site)
      and rules.waits_at_most(program.days, zone.max_gap))

  prove every now in 0..week_minutes {
    rules.valves_open([program], now) == program.times_open(0, now)
  }

  prove every now in 0..week_minutes {
    rules.total_draw(site.controllers, [[program]], now)
      == program.times_open(0, now) * zone.flow.units
  }

  if rules.all_kept(site, [[program]]) {
    prove rules.kept_by(controller, [program], site)
    day = program.days.list()[0]
    now = day * day_minutes + program.starts[0]
    open_if_started(program, 0, day, 0, now)
    prove rules.total_draw(site.controllers, [[program]], now) >= zone.flow.units
  } else if rules.waters_alone(program, zone, controller, site) {
    prove every now in 0..week_minutes { program.times_open(0, now) <= 1 } by {
      opened_once(program, 0, zone.soak, now)
    }

    prove rules.within_supply(site, [[program]])
  }
}

// The room that these days have when nothing is booked.
pub spec fn is_whole(room: Headroom, days: Days, site: Site) -> Bool {
  room.days == days and every minute in 0..2 * day_minutes {
    room.spare_at(minute)
      == if hours.permit_on(site.hours, days, minute) { site.supply.units } else { 0 }
  }
}

// In this rhythm, a program of its own could water the zone and keep every rule.
pub spec fn can_water(rhythm: Rhythm, zone: Zone, controller: Controller, site: Site) -> Bool {
  rules.waits_at_most(rhythm.days, zone.max_gap) and any program: Program {
    has_rhythm(program, rhythm) and rules.waters_alone(program, zone, controller, site)
  }
}

pub spec fn has_rhythm(program: Program, rhythm: Rhythm) -> Bool {
  program.days == rhythm.days and program.starts.size == rhythm.starts
}

// In this rhythm, runs of this length give the zone its water, aren't too long and can be keyed in.
pub spec fn is_length(
  length: Int,
  rhythm: Rhythm,
  zone: Zone,
  controller: Controller,
  tolerance: Percent,
) -> Bool {
  1 <= length <= min(zone.max_run, controller.max_minutes)
    and controller.limits.accepts_length(length)
    and rules.is_same_water(rules.day_count(rhythm.days) * rhythm.starts * length, zone, tolerance)
}

pub proof fn watering_has_a_length(rhythm: Rhythm, zone: Zone, controller: Controller, site: Site) {
  claim if can_water(rhythm, zone, controller, site) {
    any length in 1..=day_minutes { is_length(length, rhythm, zone, controller, site.tolerance) }
  }

  prove every program: Program {
    if has_rhythm(program, rhythm) and rules.waters_alone(program, zone, controller, site) {
      is_length(program.minutes[0], rhythm, zone, controller, site.tolerance)
    }
  }
}

// If runs of this length fit, the zone can be watered. If the shortest don't, then it can't.
pub proof fn fitting_is_watering(
  room: Headroom,
  rhythm: Rhythm,
  length: Minutes,
  zone: Zone,
  controller: Controller,
  site: Site,
) {
  require is_length(length, rhythm, zone, controller, site.tolerance)
  require rules.waits_at_most(rhythm.days, zone.max_gap), rhythm.starts <= controller.max_starts

  spec limits = controller.limits
  spec fits = any starts: List<ClockTime> {
    Frame { room, rhythm, zones: [zone], limits }.can_use([length], starts)
  }

  spec is_shortest = every shorter in 1..length {
    not is_length(shorter, rhythm, zone, controller, site.tolerance)
  }

  claim if is_whole(room, rhythm.days, site) and fits { can_water(rhythm, zone, controller, site) }
  claim if is_whole(room, rhythm.days, site) and is_shortest and not fits {
    not can_water(rhythm, zone, controller, site)
  }

  if is_whole(room, rhythm.days, site) {
    prove every starts: List<ClockTime> {
      if Frame { room, rhythm, zones: [zone], limits }.can_use([length], starts) {
        can_water(rhythm, zone, controller, site)
      }
    } by {
      program = Program { days: rhythm.days, starts, minutes: [length], delay: limits.delay }
      search_agrees(room, rhythm, program, zone, limits, site)
    }

    prove every program: Program {
      if is_shortest
          and has_rhythm(program, rhythm)
          and rules.waters_alone(program, zone, controller, site) {
        fits
      }
    } by {
      search_agrees(room, rhythm, program, zone, limits, site)
      shorter_fits(room, rhythm, zone, program.minutes[0], length, limits, program.starts)
    }
  }
}

proof fn shorter_fits(
  room: Headroom,
  rhythm: Rhythm,
  zone: Zone,
  longer: RunLength,
  length: RunLength,
  limits: Limits,
  starts: [ClockTime],
) {
  require Frame { room, rhythm, zones: [zone], limits }.can_use([longer], starts), length <= longer
  claim Frame { room, rhythm, zones: [zone], limits }.can_use([length], starts)
}

proof fn search_agrees(
  room: Headroom,
  rhythm: Rhythm,
  program: Program,
  zone: Zone,
  limits: Limits,
  site: Site,
) {
  require is_whole(room, program.days, site)
  require rhythm.days == program.days,
    rhythm.starts == program.starts.size,
    program.delay == limits.delay
  require program.minutes.size == 1, program.minutes[0] > 0
  claim Frame { room, rhythm, zones: [zone], limits }.can_use(program.minutes, program.starts)
    == (zone.flow <= site.supply
      and rules.within_own_hours(program, 0, zone)
      and rules.within_hours(site, [program])
      and rules.in_order(program.starts)
      and (every start in program.starts { start % limits.start_step == 0 })
      and rules.starts_apart(program, program.minutes[0] + zone.soak)
      and rules.starts_apart(program, program.minutes[0] + program.delay))

  least = program.minutes[0] + max(Int(zone.soak), Int(program.delay))

  if Frame { room, rhythm, zones: [zone], limits }.can_use(program.minutes, program.starts) {
    prove room.spare_at(program.starts[0]) >= zone.flow.units
    runs_keep_hours(program, site.hours)
    if zone.own_hours is some(own) { runs_keep_hours(program, own.windows) }
    spaced_is_apart(program, least)
  } else if zone.flow <= site.supply
      and rules.within_own_hours(program, 0, zone)
      and rules.within_hours(site, [program])
      and rules.in_order(program.starts)
      and (every start in program.starts { start % limits.start_step == 0 })
      and rules.starts_apart(program, least) {
    hours_cover_runs(program, site.hours)
    if zone.own_hours is some(own) { hours_cover_runs(program, own.windows) }
    apart_is_spaced(program, least)
  }
}

// The lemmas about windows serve for both the permitted hours and a zone's own.
spec fn stays_within(program: Program, windows: [Window]) -> Bool {
  every now in 0..week_minutes {
    program.times_open(0, now) == 0 or hours.permit(windows, now)
  }
}

spec fn runs_are_permitted(program: Program, windows: [Window]) -> Bool {
  program.minutes.size == 1 and every start in program.starts {
    every minute in start..start + program.minutes[0] {
      hours.permit_on(windows, program.days, minute)
    }
  }
}

proof fn runs_keep_hours(program: Program, windows: [Window]) {
  require runs_are_permitted(program, windows)
  claim stays_within(program, windows)

  prove every now in 0..week_minutes {
    program.times_open(0, now) == 0 or hours.permit(windows, now)
  } by {
    if program.times_open(0, now) > 0 {
      (day, start) = cause(program, 0, now)
      minute = program.starts[start] + since_opening(program, 0, day, start, now)
      prove hours.permit_on(windows, program.days, minute)
    }
  }
}

proof fn hours_cover_runs(program: Program, windows: [Window]) {
  require program.minutes.size == 1, stays_within(program, windows)
  claim runs_are_permitted(program, windows)

  prove every at, start in program.starts {
    every minute in start..start + program.minutes[0] {
      hours.permit_on(windows, program.days, minute)
    }
  } by {
    hours_cover_minute(program, windows, at, minute)
  }
}

proof fn hours_cover_minute(program: Program, windows: [Window], start: Int, minute: Int) {
  require program.minutes.size == 1, stays_within(program, windows)
  require 0 <= start < program.starts.size, 0 <= minute - program.starts[start] < program.minutes[0]
  claim hours.permit_on(windows, program.days, minute)

  prove every day in 0..7 {
    if program.days.includes(day) {
      hours.permit(windows, (day * day_minutes + minute).floor_mod(week_minutes))
    }
  } by {
    now = (day * day_minutes + minute).floor_mod(week_minutes)
    open_if_started(program, 0, day, start, now)
  }
}

// The search only compares each start with the next, where the rules compare every two.
spec fn is_spaced(program: Program, least: Int) -> Bool {
  starts = program.starts
  starts.size > 0
    and (every at in 1..starts.size { starts[at] - starts[at - 1] >= least })
    and starts[0] + program.days.shortest_gap() * day_minutes - starts[starts.size - 1] >= least
}

proof fn spaced_is_apart(program: Program, least: Int) {
  require is_spaced(program, least), least > 0
  claim rules.starts_apart(program, least)

  prove every day in 0..7 {
    every other in 0..7 {
      if program.days.includes(day) and program.days.includes(other) {
        rules.apart_across(program.starts, other - day, least)
      }
    }
  } by {
    days_are_apart(program, least, day, other)
  }
}

proof fn days_are_apart(program: Program, least: Int, day: Int, other: Int) {
  require is_spaced(program, least), least > 0
  require 0 <= day < 7, 0 <= other < 7, program.days.includes(day), program.days.includes(other)
  claim rules.apart_across(program.starts, other - day, least)

  starts = program.starts
  prove every later in 0..starts.size {
    every at in 0..later { starts[later] - starts[at] >= least }
  }

  if other != day {
    // Either way round the week, the two days are at least the shortest gap apart.
    prove program.days.includes(day + (other - day).floor_mod(7))
      and program.days.includes(other + (day - other).floor_mod(7))
  }
}

proof fn apart_is_spaced(program: Program, least: Int) {
  require program.starts.size > 0, rules.in_order(program.starts)
  require rules.starts_apart(program, least), least <= 2 * day_minutes
  claim is_spaced(program, least)

  starts = program.starts
  gap = program.days.shortest_gap()
  day = range_list(0, 7)
      .find_where(each => program.days.includes(each) and program.days.includes(each + gap))
    else 0
  prove program.days.includes(day) and program.days.includes((day + gap) % 7)
  prove rules.apart_across(starts, day - day, least)
  prove every at in 1..starts.size { starts[at] - starts[at - 1] >= least }
  prove rules.apart_across(starts, (day + gap) % 7 - day, least)
  prove starts[0] + gap * day_minutes - starts[starts.size - 1] >= least
}
