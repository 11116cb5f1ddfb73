// Spots a length for one run that's sure to break a rule. The full check goes through every
// controller's week, which is too slow for trying every run length of every zone that's left out.
import ./amend { RunId }
import ./hours
import ./plan {
  Plan, broken_by_program, has_starts_apart, interrupts, is_within, is_within_own_hours,
}
import ./program { Program, Run, RunLength, busy_minutes }
import ./proofs/shares
import ./rules
import ./site { Site, Zone }
import ./week { week_minutes }

// `flow_left` is what the other controllers leave, at each minute of the week.
pub fn is_certain(plan: Plan, run: RunId, length: RunLength, flow_left: [Int]) -> Bool {
  proved require run.is_in(plan.site, plan.programs), plan.leaves(run.controller, flow_left)
  claim if result { not amend.keeps_rules(plan.site, plan.programs, run, length) }

  var changed = copy plan.programs[run.controller][run.slot]
  changed.minutes[run.zone] = length

  // The valves ahead of this one keep their turns.
  zones = plan.site.controllers[run.controller].zones
  for zone in run.zone..zones.size {
    if not has_turns(changed, zones, zone, plan.site, flow_left) {
      proof rules_give_turns(plan, RunId { ..run, zone }, changed, flow_left)
      return true
    }
  }

  for slot, other in plan.programs[run.controller] {
    if slot != run.slot and interrupts(other, changed) { return true }
  }

  not has_starts_apart(changed, busy_minutes(changed.minutes, changed.delay))
    or broken_by_program(changed, zones, plan.site.tolerance) is not none
}

// Whenever the zone's valve is open, it's within both sets of hours, and there's flow left for it.
spec fn turns_suit(
  program: Program,
  zones: [Zone],
  zone: Size,
  site: Site,
  flow_left: [Int],
) -> Bool {
  require zone < zones.size

  flow_left.size == week_minutes
    and rules.within_own_hours(program, zone, zones[zone])
    and every minute in 0..week_minutes {
      if program.times_open(zone, minute) > 0 {
        hours.permit(site.hours, minute) and zones[zone].flow.units <= flow_left[minute]
      }
    }
}

fn has_turns(program: Program, zones: [Zone], zone: Size, site: Site, flow_left: [Int]) -> Bool {
  require zone < zones.size, flow_left.size == week_minutes
  claim result == turns_suit(program, zones, zone, site, flow_left)

  runs = program.zone_runs(zone, zones[zone].flow)
  runs.all(run => has_flow(run, zones[zone], flow_left) and is_within(run, site.hours))
    and is_within_own_hours(program, zone, zones[zone])
}

fn has_flow(run: Run, zone: Zone, flow_left: [Int]) -> Bool {
  require flow_left.size == week_minutes
  claim result == every minute in 0..week_minutes {
    if run.covers(minute) { zone.flow.units <= flow_left[minute] }
  }

  for step in 0..run.minutes {
    if zone.flow.units > flow_left[(run.start + step) % week_minutes] { return false }
  }

  true
}

// If `changed` could replace the run's program and keep every rule, its turns would suit the zone.
proof fn rules_give_turns(plan: Plan, run: RunId, changed: Program, flow_left: [Int]) {
  require run.is_in(plan.site, plan.programs), plan.leaves(run.controller, flow_left)

  spec zones = plan.site.controllers[run.controller].zones
  spec own = plan.programs[run.controller].with_item_at(run.slot, changed)
  spec are_kept = rules.all_kept(plan.site, plan.programs.with_item_at(run.controller, own))
  claim if are_kept { turns_suit(changed, zones, run.zone, plan.site, flow_left) }

  prove every minute in 0..week_minutes {
    if are_kept and changed.times_open(run.zone, minute) > 0 {
      hours.permit(plan.site.hours, minute) and zones[run.zone].flow.units <= flow_left[minute]
    }
  } by {
    shares.open_valve_counts(own, run.slot, zones, run.zone, minute)
    shares.draw_splits(plan.site.controllers, plan.programs, run.controller, own, minute)
  }
}
