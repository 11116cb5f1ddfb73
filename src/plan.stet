// The rules that every plan keeps. The search only proposes programs, and this module decides
// whether they make a Plan. It's slow and plain on purpose, and doesn't use the search's timetable.
import ./hours
import ./program { Program, Run }
import ./site { Controller, Hundredths, Percent, Site, Zone }
import ./week { WeekMinute, week_minutes }

// `programs` has a list for each of the site's controllers.
pub type Plan { pub readonly site: Site, pub readonly programs: List<List<Program>> }
  claim broken_rule(@site, @programs) is none
  claim @programs.size == @site.controllers.size
  claim every at, controller in @site.controllers {
    every program in @programs[at] { waters_safely(program, controller.zones, @site.tolerance) }
  }

// No run length causes runoff, and each zone in the program gets its old weekly minutes, within the
// tolerance. A Percent's units are hundredths of one percent.
spec fn waters_safely(program: Program, zones: [Zone], tolerance: Percent) -> Bool {
  program.minutes.size == zones.size and every at, zone in zones {
    length = program.minutes[at]
    had = zone.before.days.count() * zone.before.starts.size * zone.before.minutes
    gets = program.days.count() * program.starts.size * length
    is_close = had * (10_000 - tolerance.units) <= gets * 10_000 <= had * (10_000 + tolerance.units)
    length <= zone.max_run and (length == 0 or is_close)
  }
}

pub type BrokenRule =
  | over_supply
  | outside_hours
  | weekly_minutes
  | runoff
  | short_soak
  | long_gap
  | beyond_controller
  | valves_overlap
  | two_programs

pub fn Plan.checked(take site: Site, take programs: List<List<Program>>) -> Plan {
  if broken_rule(site, programs) is some(rule) { fail rule }
  Plan { site, programs }
}

pub fn Plan.left_out_count(self) -> Int {
  var count = 0
  for at, controller in @site.controllers {
    count += controller.zones.size - @programs[at].sum(program => program.zone_count())
  }

  count
}

// The most that the open valves ever draw at once.
pub fn Plan.peak_flow(self) -> Hundredths {
  runs = all_runs(@site, @programs)
  var peak: Hundredths = 0
  for minute in 0..week_minutes { peak = max(peak, flow_at(runs, minute)) }
  peak
}

fn all_runs(site: Site, programs: [List<Program>]) -> List<Run> {
  var runs = List<Run>()
  for at, controller in site.controllers {
    for program in programs[at] { runs.append(program.runs(controller.zones)) }
  }

  runs
}

fn flow_at(runs: [Run], minute: WeekMinute) -> Hundredths {
  Hundredths.units(runs.sum(run => if run.is_open(minute) { run.flow.units } else { 0 }))
}

fn broken_rule(site: Site, programs: [List<Program>]) -> BrokenRule? {
  if programs.size != site.controllers.size { return :beyond_controller }
  for at, controller in site.controllers {
    if broken_by_controller(controller, programs[at], site.tolerance) is some(rule) { return rule }
  }

  runs = all_runs(site, programs)
  for minute in 0..week_minutes {
    flow = flow_at(runs, minute)
    if flow > site.supply { return :over_supply }
    if flow > 0 and not hours.is_permitted(site.hours, minute) { return :outside_hours }
  }

  none
}

fn broken_by_controller(
  controller: Controller,
  programs: [Program],
  tolerance: Percent,
) -> BrokenRule? {
  claim if result is none {
    every program in programs { waters_safely(program, controller.zones, tolerance) }
  }

  if not can_be_keyed_in(controller, programs) { return :beyond_controller }

  for at in 0..controller.zones.size {
    if programs.count(program => program.waters(at)) > 1 { return :two_programs }
  }

  for program in programs {
    if broken_by_program(program, controller.zones, tolerance) is some(rule) { return rule }
  }

  runs = programs.flat_map(program => program.runs(controller.zones))
  for minute in 0..week_minutes {
    if runs.count(run => run.is_open(minute)) > 1 { return :valves_overlap }
  }

  none
}

fn can_be_keyed_in(controller: Controller, programs: [Program]) -> Bool {
  programs.size <= controller.max_programs and programs.all(program => {
    1 <= program.starts.size <= controller.max_starts
      and program.minutes.size == controller.zones.size
      and program.minutes.all(length => length <= controller.max_minutes)
  })
}

fn broken_by_program(program: Program, zones: [Zone], tolerance: Percent) -> BrokenRule? {
  require program.minutes.size == zones.size
  claim if result is none { waters_safely(program, zones, tolerance) }

  for at, zone in zones {
    if not program.waters(at) { continue }
    wanted = zone.before.weekly_minutes()
    given = program.days.count() * program.starts.size * program.minutes[at]
    if (given - wanted).abs() * 10_000 > wanted * tolerance.units { return :weekly_minutes }
    if program.minutes[at] > zone.max_run { return :runoff }
    if not has_pauses(program.zone_runs(at, zone.flow), zone.soak) { return :short_soak }
    if program.days.longest_gap() > zone.max_gap { return :long_gap }
  }

  none
}

fn has_pauses(runs: [Run], soak: Int) -> Bool {
  every first, earlier in runs {
    every second, later in runs {
      first == second
        or (later.start - earlier.start).floor_mod(week_minutes) >= earlier.minutes + soak
    }
  }
}
