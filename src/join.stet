// Makes sure that no zone is left out if it could join one of its controller's programs. The search
// can miss such a place, so this tries every program and run length.
import ./amend { RunId, ZoneId, keeps_rules }
import ./choices
import ./clash
import ./cost { Cost }
import ./plan { Plan }
import ./program { Program, RunLength }
import ./proofs/alone
import ./rules
import ./site { Limits, Site, Zone }
import ./timing { Rhythm }
import ./week { day_minutes }

// Rule 9. No zone that's left out could join a program, with all the other settings as they are.
pub spec fn is_complete(site: Site, programs: [List<Program>]) -> Bool {
  programs.size == site.controllers.size and every controller in 0..programs.size {
    every zone in 0..site.controllers[controller].zones.size {
      rules.programs_with(programs[controller], zone) > 0
        or not could_join(site, programs, ZoneId { controller, zone })
    }
  }
}

spec fn could_join(site: Site, programs: [List<Program>], dry: ZoneId) -> Bool {
  opaque

  require dry.is_in(site, programs)

  any slot in 0..programs[dry.controller].size {
    run = RunId { controller: dry.controller, slot, zone: dry.zone }
    any length in 1..=day_minutes { fits(site, programs, run, length) }
  }
}

// The zone could join the program, with runs of this length.
spec fn fits(site: Site, programs: [List<Program>], run: RunId, length: RunLength) -> Bool {
  require run.is_in(site, programs)

  controller = site.controllers[run.controller]
  program = programs[run.controller][run.slot]
  is_closest_or_shorter(length, program, controller.zones[run.zone], controller.limits)
    and keeps_rules(site, programs, run, length)
}

// No shorter run that the controller accepts would come as close to the zone's old weekly minutes.
spec fn is_closest_or_shorter(length: Int, program: Program, zone: Zone, limits: Limits) -> Bool {
  runs = rules.day_count(program.days) * program.starts.size
  had = rules.old_minutes(zone)
  every shorter in 1..length {
    if limits.accepts_length(shorter) { (length * runs - had).abs() < (shorter * runs - had).abs() }
  }
}

// The same plan, with one zone that was left out added to a program.
pub fn with_another_zone(plan: Plan) -> Plan? {
  claim (result is none) == is_complete(plan.site, plan.programs)
  claim if result is some(fuller) { fuller.site == plan.site }

  for dry in amend.dry_zones(plan) {
    if with_zone(plan, dry) is some(fuller) { return fuller }
  }

  none
}

// Of the programs that the zone could join, the one that adds least to the cost wins.
fn with_zone(plan: Plan, dry: ZoneId) -> Plan? {
  proved require dry.is_in(plan.site, plan.programs)
  claim (result is not none) == could_join(plan.site, plan.programs, dry)
  claim if result is some(fuller) { fuller.site == plan.site }

  flow_left = plan.flow_left_for(dry.controller)
  var best: Place? = none
  for slot in 0..plan.programs[dry.controller].size {
    run = RunId { controller: dry.controller, slot, zone: dry.zone }
    place = place_in(plan, run, flow_left) else continue
    if best is some(other) and other.cost <= place.cost { continue }
    best = place
  }

  best?.plan
}

// A plan in which the zone has joined a program, and what that adds to the cost.
data Place { plan: Plan, cost: Cost }

// It takes the longest run that fits. Every length is tried, since only some may bring the later
// valves to times that suit them.
fn place_in(plan: Plan, run: RunId, flow_left: [Int]) -> Place? {
  proved require run.is_in(plan.site, plan.programs), plan.leaves(run.controller, flow_left)
  claim (result is not none)
    == any length in 1..=day_minutes { fits(plan.site, plan.programs, run, length) }
  claim if result is some(place) { place.plan.site == plan.site }

  controller = plan.site.controllers[run.controller]
  zone = controller.zones[run.zone]
  program = plan.programs[run.controller][run.slot]
  rhythm = Rhythm.of(program)

  // A length that keeps the rules gives the zone a choice in this rhythm.
  prove every length in 1..=day_minutes {
    if keeps_rules(plan.site, plan.programs, run, length) {
      rules.waits_at_most(rhythm.days, zone.max_gap)
        and alone.is_length(length, rhythm, zone, controller, plan.site.tolerance)
    }
  }

  choice = try choices.choice_in(rhythm, zone, controller, plan.site.tolerance, :closest_or_shorter)

  // Of those lengths, the choice has just the closest and the shorter ones.
  prove every length in 1..=day_minutes {
    if keeps_rules(plan.site, plan.programs, run, length) {
      choice.shortest <= length
        and is_closest_or_shorter(length, program, zone, controller.limits)
          == (length <= choice.minutes)
    }
  }

  for length in reverse choice.shortest..choice.minutes + 1 {
    if clash.is_certain(plan, run, length, flow_left) { continue }
    fuller = amend.with_length(plan, run, length) else continue
    joined = fuller.programs[run.controller][run.slot]
    cost = Cost.added_by(run.zone, choice, joined, controller.zones)
    return Place { plan: fuller, cost }
  }

  none
}
