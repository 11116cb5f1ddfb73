// The rules that every plan keeps. The search only proposes programs, and this module decides
// whether they make a Plan. It's slow and plain on purpose, and doesn't use the search's timetable.
import ./hours
import ./program { Program, Run }
import ./site { Controller, Hundredths, Percent, Site, Zone }
import ./week { WeekMinute, week_minutes }

// `programs` has a list for each of the site's controllers.
pub type Plan { pub readonly site: Site, pub readonly programs: List<List<Program>> }
  claim broken_rule(@site, @programs) is none

pub type BrokenRule =
  | over_supply
  | outside_hours
  | weekly_minutes
  | runoff
  | short_soak
  | long_gap
  | beyond_controller
  | valves_overlap
  | two_programs

pub fn Plan.checked(take site: Site, take programs: List<List<Program>>) -> Plan {
  if broken_rule(site, programs) is some(rule) { fail rule }
  Plan { site, programs }
}

pub fn Plan.left_out_count(self) -> Int {
  var count = 0
  for at, controller in @site.controllers {
    count += controller.zones.size - @programs[at].sum(program => program.zone_count())
  }

  count
}

// The most that the open valves ever draw at once.
pub fn Plan.peak_flow(self) -> Hundredths {
  runs = all_runs(@site, @programs)
  var peak: Hundredths = 0
  for minute in 0..week_minutes { peak = max(peak, flow_at(runs, minute)) }
  peak
}

fn all_runs(site: Site, programs: [List<Program>]) -> List<Run> {
  var runs = List<Run>()
  for at, controller in site.controllers {
    for program in programs[at] { runs.append(program.runs(controller.zones)) }
  }

  runs
}

fn flow_at(runs: [Run], minute: WeekMinute) -> Hundredths {
  Hundredths.units(runs.sum(run => if run.is_open(minute) { run.flow.units } else { 0 }))
}

fn broken_rule(site: Site, programs: [List<Program>]) -> BrokenRule? {
  if programs.size != site.controllers.size { return :beyond_controller }
  for at, controller in site.controllers {
    if broken_by_controller(controller, programs[at], site.tolerance) is some(rule) { return rule }
  }

  runs = all_runs(site, programs)
  for minute in 0..week_minutes {
    flow = flow_at(runs, minute)
    if flow > site.supply { return :over_supply }
    if flow > 0 and not hours.is_permitted(site.hours, minute) { return :outside_hours }
  }

  none
}

fn broken_by_controller(
  controller: Controller,
  programs: [Program],
  tolerance: Percent,
) -> BrokenRule? {
  if not can_be_keyed_in(controller, programs) { return :beyond_controller }

  for at, zone in controller.zones {
    if programs.count(program => program.waters(at)) > 1 { return :two_programs }
    watering = programs.first_where(program => program.waters(at)) else continue
    zone_runs = watering.zone_runs(controller.zones, at)
    if not gives_weekly_minutes(zone_runs, zone, tolerance) { return :weekly_minutes }
    if zone_runs.any(run => run.minutes > zone.max_run) { return :runoff }
    if not has_pauses(zone_runs, zone.soak) { return :short_soak }
    if watering.days.longest_gap() > zone.max_gap { return :long_gap }
  }

  runs = programs.flat_map(program => program.runs(controller.zones))
  for minute in 0..week_minutes {
    if runs.count(run => run.is_open(minute)) > 1 { return :valves_overlap }
  }

  none
}

fn can_be_keyed_in(controller: Controller, programs: [Program]) -> Bool {
  programs.size <= controller.max_programs and programs.all(program => {
    1 <= program.starts.size <= controller.max_starts
      and program.minutes.size == controller.zones.size
      and program.minutes.all(length => length <= controller.max_minutes)
  })
}

fn gives_weekly_minutes(runs: [Run], zone: Zone, tolerance: Percent) -> Bool {
  wanted = zone.before.weekly_minutes()
  given = runs.sum(run => Int(run.minutes))
  wanted * (10_000 - tolerance.units) <= given * 10_000 <= wanted * (10_000 + tolerance.units)
}

fn has_pauses(runs: [Run], soak: Int) -> Bool {
  every first, earlier in runs {
    every second, later in runs {
      first == second
        or (later.start - earlier.start).floor_mod(week_minutes) >= earlier.minutes + soak
    }
  }
}
