// Makes sure that no run stays short if the next length that its controller accepts would keep
// every rule. The search gives minutes back itself, and shares them out more fairly, so this only
// gets any that it missed.
import ./amend { RunId }
import ./plan { Plan }
import ./program { Program }
import ./rules
import ./site { Site, Zone }
import ./week { day_minutes }

// The next length for any short run would break a rule.
pub spec fn is_full(site: Site, programs: [List<Program>]) -> Bool {
  programs.size == site.controllers.size and every controller in 0..programs.size {
    every slot in 0..programs[controller].size {
      every zone in 0..site.controllers[controller].zones.size {
        not could_grow(site, programs, RunId { controller, slot, zone })
      }
    }
  }
}

spec fn could_grow(site: Site, programs: [List<Program>], run: RunId) -> Bool {
  opaque

  require run.is_in(site, programs)

  controller = site.controllers[run.controller]
  program = programs[run.controller][run.slot]
  length = program.minutes.get(run.zone) else 0
  if length == 0 or length == day_minutes { return false }

  next = controller.limits.length_at_least(length + 1)
  falls_short(program, length, next, controller.zones[run.zone])
    and amend.keeps_rules(site, programs, run, next)
}

// The `next` length would come closer to the zone's old weekly minutes.
spec fn falls_short(program: Program, length: Int, next: Int, zone: Zone) -> Bool {
  runs = rules.day_count(program.days) * program.starts.size
  had = rules.old_minutes(zone)
  (runs * next - had).abs() < (runs * length - had).abs()
}

pub fn topped_up(take plan: Plan) -> Plan {
  claim result.site == old plan.site
  claim is_full(result.site, result.programs)
  claim if is_full(old plan.site, old plan.programs) { result == old plan }

  while with_a_longer_run(plan) is some(fuller) { plan = fuller }
  plan
}

fn with_a_longer_run(plan: Plan) -> Plan? {
  claim (result is none) == is_full(plan.site, plan.programs)
  claim if result is some(fuller) { fuller.site == plan.site }

  for controller in 0..plan.programs.size {
    for slot in 0..plan.programs[controller].size {
      invariant is_full_before(plan, RunId { controller, slot, zone: 0 })

      for zone in 0..plan.site.controllers[controller].zones.size {
        invariant is_full_before(plan, RunId { controller, slot, zone })

        if grown_run(plan, RunId { controller, slot, zone }) is some(fuller) { return fuller }
      }
    }
  }

  none
}

// None of the runs that are tried before this one could grow.
spec fn is_full_before(plan: Plan, next: RunId) -> Bool {
  every run: RunId {
    if run < next and run.is_in(plan.site, plan.programs) {
      not could_grow(plan.site, plan.programs, run)
    }
  }
}

fn grown_run(plan: Plan, run: RunId) -> Plan? {
  proved require run.is_in(plan.site, plan.programs)
  claim (result is not none) == could_grow(plan.site, plan.programs, run)
  claim if result is some(fuller) { fuller.site == plan.site }

  controller = plan.site.controllers[run.controller]
  program = plan.programs[run.controller][run.slot]
  length = program.minutes[run.zone]
  if length == 0 or length == day_minutes { return none }

  next = controller.limits.length_at_least(length + 1)
  if not is_short(program, length, next, controller.zones[run.zone]) { return none }
  amend.with_length(plan, run, next)
}

fn is_short(program: Program, length: Int, next: Int, zone: Zone) -> Bool {
  claim result == falls_short(program, length, next, zone)

  runs = program.weekly_cycles()
  wanted = zone.before.weekly_minutes()
  (wanted - runs * next).abs() < (wanted - runs * length).abs()
}
