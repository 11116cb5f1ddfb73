// Makes sure that no zone is left out if it could join one of its controller's programs. The search
// can miss such a place, so this tries every program and run length.
import ./choices
import ./clash
import ./cost { Cost }
import ./plan { Plan }
import ./program { Program, RunLength }
import ./proofs/alone
import ./rules
import ./site { Limits, Site, Zone }
import ./timing { Rhythm }
import ./week { day_minutes }

// Rule 9. No zone that's left out could join a program, with all the other settings as they are.
pub spec fn is_complete(site: Site, programs: [List<Program>]) -> Bool {
  programs.size == site.controllers.size and every at in 0..programs.size {
    every zone in 0..site.controllers[at].zones.size {
      rules.programs_with(programs[at], zone) > 0 or not could_join(site, programs, at, zone)
    }
  }
}

// `at` is the zone's controller.
spec fn could_join(site: Site, programs: [List<Program>], at: Int, zone: Int) -> Bool {
  opaque

  require 0 <= at < programs.size, at < site.controllers.size
  require 0 <= zone < site.controllers[at].zones.size

  any slot in 0..programs[at].size {
    any length in 1..=day_minutes { fits(site, programs, at, slot, zone, length) }
  }
}

// The zone could join the program in this slot, with runs of this length.
spec fn fits(
  site: Site,
  programs: [List<Program>],
  at: Int,
  slot: Int,
  zone: Int,
  length: RunLength,
) -> Bool {
  require 0 <= at < programs.size, at < site.controllers.size
  require 0 <= slot < programs[at].size, 0 <= zone < site.controllers[at].zones.size

  controller = site.controllers[at]
  is_closest_or_shorter(length, programs[at][slot], controller.zones[zone], controller.limits)
    and keeps_rules(site, programs, at, slot, zone, length)
}

spec fn keeps_rules(
  site: Site,
  programs: [List<Program>],
  at: Int,
  slot: Int,
  zone: Int,
  length: RunLength,
) -> Bool {
  opaque

  require 0 <= at < programs.size, 0 <= slot < programs[at].size

  program = programs[at][slot]
  if not (0 <= zone < program.minutes.size) { return false }

  joined = Program { ..program, minutes: program.minutes.with_item_at(zone, length) }
  rules.all_kept(site, programs.with_item_at(at, programs[at].with_item_at(slot, joined)))
}

// No shorter run that the controller accepts would come as close to the zone's old weekly minutes.
spec fn is_closest_or_shorter(length: Int, program: Program, zone: Zone, limits: Limits) -> Bool {
  runs = rules.day_count(program.days) * program.starts.size
  had = rules.old_minutes(zone)
  every shorter in 1..length {
    if limits.accepts_length(shorter) { (length * runs - had).abs() < (shorter * runs - had).abs() }
  }
}

// The same plan, with one zone that was left out added to a program.
pub fn with_another_zone(plan: Plan) -> Plan? {
  claim (result is none) == is_complete(plan.site, plan.programs)
  claim if result is some(fuller) { fuller.site == plan.site }

  for at, controller in plan.site.controllers {
    for zone in 0..controller.zones.size {
      if plan.programs[at].any(program => program.waters(zone)) { continue }
      if with_zone(plan, at, zone) is some(fuller) { return fuller }
    }
  }

  none
}

// Of the programs that the zone could join, the least cut wins, and then the least change.
fn with_zone(plan: Plan, at: Size, zone: Size) -> Plan? {
  require at < plan.programs.size, at < plan.site.controllers.size
  require zone < plan.site.controllers[at].zones.size
  claim (result is not none) == could_join(plan.site, plan.programs, at, zone)
  claim if result is some(fuller) { fuller.site == plan.site }

  left = plan.flow_left_for(at)
  var best: Place? = none
  for slot in 0..plan.programs[at].size {
    place = place_in(plan, at, slot, zone, left) else continue
    if best is some(other) and other.cost <= place.cost { continue }
    best = place
  }

  best?.plan
}

// A plan in which the zone has joined a program, and what that adds to the cost.
data Place { plan: Plan, cost: Cost }

// It takes the longest run that fits. Every length is tried, since only some may bring the later
// valves to times that suit them.
fn place_in(plan: Plan, at: Size, slot: Size, zone: Size, left: [Int]) -> Place? {
  require at < plan.programs.size, at < plan.site.controllers.size
  require slot < plan.programs[at].size, zone < plan.site.controllers[at].zones.size
  proved require plan.leaves(at, left)
  claim (result is not none)
    == any length in 1..=day_minutes { fits(plan.site, plan.programs, at, slot, zone, length) }
  claim if result is some(place) { place.plan.site == plan.site }

  controller = plan.site.controllers[at]
  zones = controller.zones
  program = plan.programs[at][slot]
  rhythm = Rhythm.of(program)

  // A length that keeps the rules gives the zone a choice in this rhythm.
  prove every length in 1..=day_minutes {
    if keeps_rules(plan.site, plan.programs, at, slot, zone, length) {
      rules.waits_at_most(rhythm.days, zones[zone].max_gap)
        and alone.is_length(length, rhythm, zones[zone], controller, plan.site.tolerance)
    }
  }

  choice =
    try choices.choice_in(rhythm, zones[zone], controller, plan.site.tolerance, :closest_or_shorter)

  // Of those lengths, the choice has just the closest and the shorter ones.
  prove every length in 1..=day_minutes {
    if keeps_rules(plan.site, plan.programs, at, slot, zone, length) {
      choice.shortest <= length
        and is_closest_or_shorter(length, program, zones[zone], controller.limits)
          == (length <= choice.minutes)
    }
  }

  for length in reverse choice.shortest..choice.minutes + 1 {
    fuller = with_run(plan, at, slot, zone, length, left) else continue
    cost = Cost.added_by(zone, choice, fuller.programs[at][slot], zones)
    return Place { plan: fuller, cost }
  }

  none
}

fn with_run(plan: Plan, at: Size, slot: Size, zone: Size, length: RunLength, left: [Int]) -> Plan? {
  require at < plan.programs.size, at < plan.site.controllers.size
  require slot < plan.programs[at].size
  proved require plan.leaves(at, left)
  claim (result is not none) == keeps_rules(plan.site, plan.programs, at, slot, zone, length)
  claim if result is some(fuller) { fuller.site == plan.site }

  var joined = plan.programs[at][slot]
  joined.minutes[zone] = length
  if clash.is_certain(plan, at, slot, joined, zone, left) { return none }

  var programs = plan.programs
  programs[at][slot] = joined
  Plan.checked(plan.site, programs) catch _ { return none }
}
