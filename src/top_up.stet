// Makes sure that no run stays short if the next length that its controller accepts would keep
// every rule. The search gives minutes back itself, and shares them out more fairly, so this only
// gets any that it missed.
import ./plan { Plan }
import ./program { Program }
import ./rules
import ./site { Site, Zone }
import ./week { day_minutes }

// The next length for any short run would break a rule.
pub spec fn is_full(site: Site, programs: [List<Program>]) -> Bool {
  programs.size == site.controllers.size and every at in 0..programs.size {
    every slot in 0..programs[at].size { not has_room(site, programs, at, slot) }
  }
}

// `at` is a controller, and `slot` is one of its programs.
spec fn has_room(site: Site, programs: [List<Program>], at: Int, slot: Int) -> Bool {
  opaque

  require 0 <= at < programs.size, at < site.controllers.size, 0 <= slot < programs[at].size

  any zone in 0..site.controllers[at].zones.size { could_grow(site, programs, at, slot, zone) }
}

spec fn could_grow(site: Site, programs: [List<Program>], at: Int, slot: Int, zone: Int) -> Bool {
  opaque

  require 0 <= at < programs.size, at < site.controllers.size
  require 0 <= slot < programs[at].size, 0 <= zone < site.controllers[at].zones.size

  program = programs[at][slot]
  length = program.minutes.get(zone) else 0
  if length == 0 or length == day_minutes { return false }

  next = site.controllers[at].limits.length_at_least(length + 1)
  longer = Program { ..program, minutes: program.minutes.with_item_at(zone, next) }
  falls_short(program, length, next, site.controllers[at].zones[zone])
    and rules.all_kept(site, programs.with_item_at(at, programs[at].with_item_at(slot, longer)))
}

// The `next` length would come closer to the zone's old weekly minutes.
spec fn falls_short(program: Program, length: Int, next: Int, zone: Zone) -> Bool {
  runs = rules.day_count(program.days) * program.starts.size
  had = rules.old_minutes(zone)
  (runs * next - had).abs() < (runs * length - had).abs()
}

pub fn topped_up(take plan: Plan) -> Plan {
  claim result.site == old plan.site
  claim is_full(result.site, result.programs)
  claim if is_full(old plan.site, old plan.programs) { result == old plan }

  while with_a_longer_run(plan) is some(fuller) { plan = fuller }
  plan
}

fn with_a_longer_run(plan: Plan) -> Plan? {
  claim (result is none) == is_full(plan.site, plan.programs)
  claim if result is some(fuller) { fuller.site == plan.site }

  for at in 0..plan.programs.size {
    for slot in 0..plan.programs[at].size {
      if grown_program(plan, at, slot) is some(fuller) { return fuller }
    }
  }

  none
}

fn grown_program(plan: Plan, at: Size, slot: Size) -> Plan? {
  require at < plan.programs.size, at < plan.site.controllers.size, slot < plan.programs[at].size
  claim (result is not none) == has_room(plan.site, plan.programs, at, slot)
  claim if result is some(fuller) { fuller.site == plan.site }

  for zone in 0..plan.site.controllers[at].zones.size {
    if grown_run(plan, at, slot, zone) is some(fuller) { return fuller }
  }

  none
}

fn grown_run(plan: Plan, at: Size, slot: Size, zone: Size) -> Plan? {
  require at < plan.programs.size, at < plan.site.controllers.size
  require slot < plan.programs[at].size, zone < plan.site.controllers[at].zones.size
  claim (result is not none) == could_grow(plan.site, plan.programs, at, slot, zone)
  claim if result is some(fuller) { fuller.site == plan.site }

  program = plan.programs[at][slot]
  length = program.minutes[zone]
  if length == 0 or length == day_minutes { return none }
  next = plan.site.controllers[at].limits.length_at_least(length + 1)
  if not is_short(program, length, next, plan.site.controllers[at].zones[zone]) { return none }

  var programs = plan.programs
  programs[at][slot].minutes[zone] = next
  Plan.checked(plan.site, programs) catch _ { return none }
}

fn is_short(program: Program, length: Int, next: Int, zone: Zone) -> Bool {
  claim result == falls_short(program, length, next, zone)

  runs = program.weekly_cycles()
  wanted = zone.before.weekly_minutes()
  (wanted - runs * next).abs() < (wanted - runs * length).abs()
}
