// Checks the rules that every plan keeps. The search only proposes programs, and this module
// decides whether they make a Plan. It's plain on purpose, and doesn't use the search's timetable.
import ./hours { Window }
import ./program { Program, Run, busy_minutes, drawn_by, open_in, runs_of }
import ./rules
import ./site { Controller, Hundredths, Percent, Site, Zone }
import ./week { ClockTime, day_minutes, week_minutes }

// `programs` has a list for each of the site's controllers.
pub type Plan { pub readonly site: Site, pub readonly programs: List<List<Program>> }
  claim rules.all_kept(@site, @programs)

pub type BrokenRule =
  | over_supply
  | outside_hours
  | outside_own_hours
  | weekly_minutes
  | runoff
  | short_soak
  | long_gap
  | beyond_controller
  | valves_overlap
  | short_delay
  | two_programs

pub fn Plan.checked(take site: Site, take programs: List<List<Program>>) -> Plan {
  // It refuses only what breaks a rule, and changes nothing.
  claim succeeds == rules.all_kept(old site, old programs)
  claim if succeeds { result.site == old site and result.programs == old programs }

  if broken_rule(site, programs) is some(rule) { fail rule }
  Plan { site, programs }
}

// The zones that are in none of this controller's programs.
pub fn Plan.left_out(self, at: Size) -> List<Zone> {
  require at < @site.controllers.size
  claim result == rules.left_dry(@site.controllers[at].zones, @programs[at])

  var left_out = List<Zone>()
  for index, zone in @site.controllers[at].zones {
    if not @programs[at].any(program => program.waters(index)) { left_out.push(zone) }
  }

  left_out
}

pub spec fn Plan.places_every_zone(self) -> Bool {
  every at, controller in @site.controllers {
    every zone in 0..controller.zones.size { rules.programs_with(@programs[at], zone) == 1 }
  }
}

pub fn Plan.left_out_count(self) -> Int {
  claim result == range_list(0, @programs.size)
    .sum(at => rules.left_dry(@site.controllers[at].zones, @programs[at]).size)
  claim (result == 0) == @places_every_zone()

  var count = 0
  for at in 0..@programs.size { count += @left_out(at).size }
  count
}

// The most that the open valves ever draw at once.
pub fn Plan.peak_flow(self) -> Hundredths {
  claim every minute in 0..week_minutes {
    rules.total_draw(@site.controllers, @programs, minute) <= result.units
  }

  claim any minute in 0..week_minutes {
    rules.total_draw(@site.controllers, @programs, minute) == result.units
  }

  loads = loads_of(all_runs(@site, @programs))
  Hundredths.units(loads.map(load => load.flow).max() else panic("a week has minutes"))
}

// For each minute of the week, `left` has the units of flow that the other controllers leave.
pub spec fn Plan.leaves(self, at: Int, left: [Int]) -> Bool {
  0 <= at < @programs.size and left.size == week_minutes and every minute in 0..week_minutes {
    left[minute]
      == @site.supply.units
        - rules.total_draw(@site.controllers, @programs.with_item_at(at, []), minute)
  }
}

pub fn Plan.flow_left_for(self, at: Size) -> List<Int> {
  claim @leaves(at, result)

  var others = copy @programs
  others[at] = []
  loads_of(all_runs(@site, others)).map(load => @site.supply.units - load.flow)
}

fn all_runs(site: Site, programs: [List<Program>]) -> List<Run> {
  claim every minute in 0..week_minutes {
    drawn_by(result, minute) == rules.total_draw(site.controllers, programs, minute)
  }

  var runs = List<Run>()
  for at, controller in site.controllers {
    invariant every minute in 0..week_minutes {
      drawn_by(runs, minute) == rules.total_draw(site.controllers[..at], programs, minute)
    }

    runs.append(runs_of(programs[at], controller.zones))
  }

  runs
}

// How many valves are open at some minute, and the units of flow that they draw.
data Load { valves: Int = 0, flow: Int = 0 }

// Returns a load for each minute of the week.
fn loads_of(runs: [Run]) -> List<Load> {
  claim result.size == week_minutes
  claim every minute in 0..week_minutes { result[minute].valves == open_in(runs, minute) }
  claim every minute in 0..week_minutes { result[minute].flow == drawn_by(runs, minute) }

  var loads = List.filled(week_minutes, Load {})
  for run in runs { add_run(edit loads, run) }
  loads
}

fn add_run(edit loads: List<Load>, run: Run) {
  require loads.size == week_minutes
  claim loads.size == week_minutes
  claim every minute in 0..week_minutes {
    loads[minute].valves == (old loads)[minute].valves + Int(run.covers(minute))
      and loads[minute].flow
        == (old loads)[minute].flow + if run.covers(minute) { run.flow.units } else { 0 }
  }

  for step in 0..run.minutes {
    invariant every minute in 0..week_minutes {
      is_done = (minute - run.start).floor_mod(week_minutes) < step
      loads[minute].valves == (old loads)[minute].valves + Int(is_done)
        and loads[minute].flow
          == (old loads)[minute].flow + if is_done { run.flow.units } else { 0 }
    }

    edit load = loads[(run.start + step) % week_minutes]
    load.valves += 1
    load.flow += run.flow.units
  }
}

fn broken_rule(site: Site, programs: [List<Program>]) -> BrokenRule? {
  claim (result is none) == rules.all_kept(site, programs)

  if programs.size != site.controllers.size { return :beyond_controller }
  for at, controller in site.controllers {
    if broken_by_controller(controller, programs[at], site) is some(rule) { return rule }
  }

  for load in loads_of(all_runs(site, programs)) {
    if load.flow > site.supply.units { return :over_supply }
  }

  none
}

fn broken_by_controller(controller: Controller, programs: [Program], site: Site) -> BrokenRule? {
  claim (result is none) == rules.kept_by(controller, programs, site)

  if programs.size > controller.max_programs { return :beyond_controller }
  for program in programs {
    if program.minutes.size != controller.zones.size { return :beyond_controller }
    if not is_accepted_by(controller, program) { return :beyond_controller }
  }

  for at in 0..controller.zones.size {
    count = programs.count(program => program.waters(at))
    prove count == rules.programs_with(programs, at)
    if count > 1 { return :two_programs }
  }

  for program in programs {
    if broken_by_program(program, controller.zones, site.tolerance) is some(rule) { return rule }
  }

  prove every program in programs { rules.can_be_keyed_in(program, controller) }
  broken_by_times(programs, controller.zones, site)
}

fn broken_by_times(programs: [Program], zones: [Zone], site: Site) -> BrokenRule? {
  claim (result is none)
    == (rules.one_valve_at_a_time(programs)
      and rules.within_hours(site, programs)
      and rules.keeps_own_hours(programs, zones)
      and rules.cycles_apart(programs))

  for minute, load in loads_of(runs_of(programs, zones)) {
    if load.valves > 1 { return :valves_overlap }
    if load.valves > 0 and not hours.is_permitted(site.hours, minute) { return :outside_hours }
  }

  if not has_own_hours_kept(programs, zones) { return :outside_own_hours }
  if has_cycles_apart(programs) { none } else { :short_delay }
}

fn has_own_hours_kept(programs: [Program], zones: [Zone]) -> Bool {
  claim result == rules.keeps_own_hours(programs, zones)

  for program in programs {
    for at, zone in zones {
      if not is_within_own_hours(program, at, zone) { return false }
    }
  }

  true
}

pub fn is_within_own_hours(program: Program, at: Size, zone: Zone) -> Bool {
  claim result == rules.within_own_hours(program, at, zone)

  own = zone.own_hours else return true
  program.zone_runs(at, zone.flow).all(run => is_within(run, own.windows))
}

pub fn is_within(run: Run, windows: [Window]) -> Bool {
  claim result == every minute in 0..week_minutes {
    if run.covers(minute) { hours.permit(windows, minute) }
  }

  for step in 0..run.minutes {
    if not hours.is_permitted(windows, (run.start + step) % week_minutes) { return false }
  }

  true
}

fn is_accepted_by(controller: Controller, program: Program) -> Bool {
  claim result == rules.can_be_keyed_in(program, controller)

  limits = controller.limits
  cycle = program.cycle_minutes()
  1 <= program.starts.size <= controller.max_starts
    and program.starts.is_sorted()
    and program.starts.all(start => start % limits.start_step == 0)
    and program.minutes.all(length => length <= controller.max_minutes)
    and program.minutes.all(length => length == 0 or limits.length_at_most(length) == length)
    and program.delay == limits.delay
    and program.starts.all(start => start + cycle <= 2 * day_minutes)
}

pub fn broken_by_program(program: Program, zones: [Zone], tolerance: Percent) -> BrokenRule? {
  require program.minutes.size == zones.size
  claim (result is none) == rules.suits_zones(program, zones, tolerance)

  for at, zone in zones {
    if not program.waters(at) { continue }
    length = program.minutes[at]
    if not is_close(program.weekly_cycles() * length, zone, tolerance) { return :weekly_minutes }
    if length > zone.max_run { return :runoff }
    if not has_starts_apart(program, length + zone.soak) { return :short_soak }
    if program.days.longest_gap() > zone.max_gap { return :long_gap }
  }

  none
}

fn is_close(given: Int, zone: Zone, tolerance: Percent) -> Bool {
  claim result == rules.is_same_water(given, zone, tolerance)

  wanted = zone.before.weekly_minutes()
  (given - wanted).abs() * 10_000 <= wanted * tolerance.units
}

pub fn has_starts_apart(program: Program, least: Int) -> Bool {
  claim result == rules.starts_apart(program, least)

  every day in 0..7 {
    every later_day in 0..7 {
      not program.days.has(day)
        or not program.days.has(later_day)
        or are_apart(program.starts, later_day - day, least)
    }
  }
}

fn are_apart(starts: [ClockTime], days_later: Int, least: Int) -> Bool {
  claim result == rules.apart_across(starts, days_later, least)

  for first, earlier in starts {
    for second, later in starts {
      if days_later == 0 and first == second { continue }
      if (later + days_later * day_minutes - earlier).floor_mod(week_minutes) < least {
        return false
      }
    }
  }

  true
}

fn has_cycles_apart(programs: [Program]) -> Bool {
  claim result == rules.cycles_apart(programs)

  for at, program in programs {
    if not has_starts_apart(program, busy_minutes(program.minutes, program.delay)) { return false }
    for other_at, other in programs {
      if other_at != at and interrupts(other, program) { return false }
    }
  }

  true
}

pub fn interrupts(other: Program, program: Program) -> Bool {
  claim result == not rules.waits_for(other, program)

  any day in 0..7 {
    any other_day in 0..7 {
      program.days.has(day)
        and other.days.has(other_day)
        and interrupts_across(other, program, other_day - day)
    }
  }
}

fn interrupts_across(other: Program, program: Program, days_later: Int) -> Bool {
  claim result == not rules.waits_across(other, program, days_later)

  busy = busy_minutes(program.minutes, program.delay)
  for start in program.starts {
    for next in other.starts {
      if (next + days_later * day_minutes - start).floor_mod(week_minutes) < busy { return true }
    }
  }

  false
}
