// The rules in NOTES.md, for claims to use. They speak only of the settings that get keyed in, and
// call none of the code that they judge.
import ./hours
import ./program { Program, turns }
import ./site { Controller, Percent, Site, Zone }
import ./week { ClockTime, Days, day_minutes, week_minutes }

// `programs` has a list for each of the site's controllers.
pub spec fn all_kept(site: Site, programs: [List<Program>]) -> Bool {
  programs.size == site.controllers.size
    and within_supply(site, programs)
    and every at, controller in site.controllers { kept_by(controller, programs[at], site) }
}

pub spec fn kept_by(controller: Controller, programs: [Program], site: Site) -> Bool {
  programs.size <= controller.max_programs
    and (every program in programs { can_be_keyed_in(program, controller) })
    and (every program in programs { suits_zones(program, controller.zones, site.tolerance) })
    and (every zone in 0..controller.zones.size { programs_with(programs, zone) <= 1 })
    and one_valve_at_a_time(programs)
    and cycles_apart(programs)
    and within_hours(site, programs)
    and keeps_own_hours(programs, controller.zones)
}

// Rule 1.
pub spec fn within_supply(site: Site, programs: [List<Program>]) -> Bool {
  every minute in 0..week_minutes {
    total_draw(site.controllers, programs, minute) <= site.supply.units
  }
}

pub spec fn total_draw(controllers: [Controller], programs: [List<Program>], minute: Int) -> Int {
  range_list(0, controllers.size).sum(at => {
    (programs.get(at) else []).sum(program => program.draw(controllers[at].zones, minute))
  })
}

// Rule 2, for the permitted hours. The programs are one controller's.
pub spec fn within_hours(site: Site, programs: [Program]) -> Bool {
  every minute in 0..week_minutes {
    valves_open(programs, minute) == 0 or hours.permit(site.hours, minute)
  }
}

pub spec fn valves_open(programs: [Program], minute: Int) -> Int {
  programs.sum(program => program.valves_open(minute))
}

// Rule 2, for the zones' own hours.
pub spec fn keeps_own_hours(programs: [Program], zones: [Zone]) -> Bool {
  every program in programs {
    every at, zone in zones { within_own_hours(program, at, zone) }
  }
}

pub spec fn within_own_hours(program: Program, at: Int, zone: Zone) -> Bool {
  own = zone.own_hours else return true
  every minute in 0..week_minutes {
    program.times_open(at, minute) == 0 or hours.permit(own.windows, minute)
  }
}

// Rules 3 to 5, for each zone that the program waters.
pub spec fn suits_zones(program: Program, zones: [Zone], tolerance: Percent) -> Bool {
  program.minutes.size == zones.size and every at, zone in zones {
    length = program.minutes[at]
    length == 0
      or (suits(program, length, zone, tolerance) and waits_at_most(program.days, zone.max_gap))
  }
}

// With runs of this length, the zone gets its weekly minutes and its pauses, and no runoff.
pub spec fn suits(program: Program, length: Int, zone: Zone, tolerance: Percent) -> Bool {
  is_same_water(day_count(program.days) * program.starts.size * length, zone, tolerance)
    and length <= zone.max_run
    and starts_apart(program, length + zone.soak)
}

// A Percent's units are hundredths of one percent.
pub spec fn is_same_water(gets: Int, zone: Zone, tolerance: Percent) -> Bool {
  had = old_minutes(zone)
  had * (10_000 - tolerance.units) <= gets * 10_000 <= had * (10_000 + tolerance.units)
}

pub spec fn old_minutes(zone: Zone) -> Int {
  day_count(zone.before.days) * zone.before.starts.size * zone.before.minutes
}

pub spec fn day_count(days: Days) -> Int { range_list(0, 7).count(day => days.includes(day)) }

// From any of the week's starts, it's at least `least` minutes until any other.
pub spec fn starts_apart(program: Program, least: Int) -> Bool {
  every day in 0..7 {
    every other_day in 0..7 {
      if program.days.includes(day) and program.days.includes(other_day) {
        apart_across(program.starts, other_day - day, least)
      }
    }
  }
}

// The same, from one day's starts to those so many days later.
pub spec fn apart_across(starts: [ClockTime], days_later: Int, least: Int) -> Bool {
  every at, start in starts {
    every other_at, other in starts {
      (days_later == 0 and other_at == at)
        or (days_later * day_minutes + other - start).floor_mod(week_minutes) >= least
    }
  }
}

pub spec fn waits_at_most(days: Days, max_gap: Int) -> Bool {
  every day in 0..7 {
    if days.includes(day) { days.wait_after(day) <= max_gap }
  }
}

// Rule 6. The starts are listed in order, and each cycle ends before the next day does.
pub spec fn can_be_keyed_in(program: Program, controller: Controller) -> Bool {
  1 <= program.starts.size <= controller.max_starts
    and in_order(program.starts)
    and (every start in program.starts { start % controller.limits.start_step == 0 })
    and (every length in program.minutes { length <= controller.max_minutes })
    and (every length in program.minutes { controller.limits.accepts_length(length) })
    and program.delay == controller.limits.delay
    and every start in program.starts {
      start + busy_for(program) - program.delay <= 2 * day_minutes
    }
}

pub spec fn in_order(starts: [ClockTime]) -> Bool {
  every at in 1..starts.size { starts[at - 1] <= starts[at] }
}

pub spec fn one_valve_at_a_time(programs: [Program]) -> Bool {
  every minute in 0..week_minutes { valves_open(programs, minute) <= 1 }
}

// Rule 11. After each start, no other comes until the cycle has ended and the delay has passed.
pub spec fn cycles_apart(programs: [Program]) -> Bool {
  every at, program in programs {
    starts_apart(program, busy_for(program))
      and every other_at, other in programs { other_at == at or waits_for(other, program) }
  }
}

// From a start until the delay after its last valve has passed.
pub spec fn busy_for(program: Program) -> Int { turns(program.minutes, program.delay) }

// `other` never starts while `program` has the controller busy.
pub spec fn waits_for(other: Program, program: Program) -> Bool {
  every day in 0..7 {
    every other_day in 0..7 {
      if program.days.includes(day) and other.days.includes(other_day) {
        waits_across(other, program, other_day - day)
      }
    }
  }
}

// The same, from one day's cycles to the other's starts so many days later.
pub spec fn waits_across(other: Program, program: Program, days_later: Int) -> Bool {
  every start in program.starts {
    every next in other.starts {
      (days_later * day_minutes + next - start).floor_mod(week_minutes) >= busy_for(program)
    }
  }
}

// For rule 7, how many of the programs water this zone.
pub spec fn programs_with(programs: [Program], zone: Int) -> Int {
  programs.count(program => (program.minutes.get(zone) else 0) > 0)
}

// The zones that have to be reported as not fitting.
pub spec fn left_dry(zones: [Zone], programs: [Program]) -> List<Zone> {
  claim (result.size == 0) == every zone in 0..zones.size { programs_with(programs, zone) > 0 }

  range_list(0, zones.size)
    .flat_map(at => if programs_with(programs, at) == 0 { [zones[at]] } else { [] })
}

// For rule 8. Some program, with any days, starts and run length, could water just this zone.
pub spec fn fits_alone(zone: Zone, max_gap: Int, controller: Controller, site: Site) -> Bool {
  any program: Program {
    waters_alone(program, zone, controller, site) and waits_at_most(program.days, max_gap)
  }
}

// As the site's only program and only zone, these would keep the rules, apart from max_gap.
pub spec fn waters_alone(program: Program, zone: Zone, controller: Controller, site: Site) -> Bool {
  program.minutes.size == 1
    and program.minutes[0] > 0
    and zone.flow <= site.supply
    and within_hours(site, [program])
    and within_own_hours(program, 0, zone)
    and suits(program, program.minutes[0], zone, site.tolerance)
    and starts_apart(program, program.minutes[0] + program.delay)
    and can_be_keyed_in(program, controller)
}
