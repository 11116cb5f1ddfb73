// Spots a change to one program that's sure to break a rule. The full check goes through every
// controller's week, which is too slow for trying every run length of every zone that's left out.
import ./hours
import ./plan {
  Plan, broken_by_program, has_starts_apart, interrupts, is_within, is_within_own_hours,
}
import ./program { Program, Run, busy_minutes }
import ./proofs/shares
import ./rules
import ./site { Site, Zone }
import ./week { week_minutes }

// `changed` would replace the program in this slot of controller `at`, and differs from it at the
// zone `first`. `left` is the flow that the other controllers leave.
pub fn is_certain(
  plan: Plan,
  at: Size,
  slot: Size,
  changed: Program,
  first: Size,
  left: [Int],
) -> Bool {
  require at < plan.programs.size, at < plan.site.controllers.size, slot < plan.programs[at].size
  proved require plan.leaves(at, left)
  spec own = plan.programs[at].with_item_at(slot, changed)
  claim if result {
    not rules.all_kept(plan.site, plan.programs.with_item_at(at, own))
  }

  zones = plan.site.controllers[at].zones
  for zone in first..zones.size {
    if not has_turns(changed, zone, zones[zone], plan.site, left) {
      proof rules_give_turns(plan, at, slot, changed, zone, left)
      return true
    }
  }

  for other_slot, other in plan.programs[at] {
    if other_slot != slot and interrupts(other, changed) { return true }
  }

  not has_starts_apart(changed, busy_minutes(changed.minutes, changed.delay))
    or broken_by_program(changed, zones, plan.site.tolerance) is not none
}

// Whenever the zone's valve is open, it's within both sets of hours, and there's flow left for it.
spec fn turns_suit(program: Program, at: Int, zone: Zone, site: Site, left: [Int]) -> Bool {
  left.size == week_minutes
    and rules.within_own_hours(program, at, zone)
    and every minute in 0..week_minutes {
      if program.times_open(at, minute) > 0 {
        hours.permit(site.hours, minute) and zone.flow.units <= left[minute]
      }
    }
}

fn has_turns(program: Program, at: Size, zone: Zone, site: Site, left: [Int]) -> Bool {
  require left.size == week_minutes
  claim result == turns_suit(program, at, zone, site, left)

  program.zone_runs(at, zone.flow)
      .all(run => has_flow(run, zone, left) and is_within(run, site.hours))
    and is_within_own_hours(program, at, zone)
}

fn has_flow(run: Run, zone: Zone, left: [Int]) -> Bool {
  require left.size == week_minutes
  claim result == every minute in 0..week_minutes {
    if run.covers(minute) { zone.flow.units <= left[minute] }
  }

  for step in 0..run.minutes {
    if zone.flow.units > left[(run.start + step) % week_minutes] { return false }
  }

  true
}

proof fn rules_give_turns(
  plan: Plan,
  at: Int,
  slot: Int,
  changed: Program,
  zone: Int,
  left: [Int],
) {
  require 0 <= at < plan.programs.size,
    at < plan.site.controllers.size,
    0 <= slot < plan.programs[at].size
  require 0 <= zone < plan.site.controllers[at].zones.size, plan.leaves(at, left)

  spec zones = plan.site.controllers[at].zones
  spec own = plan.programs[at].with_item_at(slot, changed)
  claim if rules.all_kept(plan.site, plan.programs.with_item_at(at, own)) {
    turns_suit(changed, zone, zones[zone], plan.site, left)
  }

  prove every minute in 0..week_minutes {
    if rules.all_kept(plan.site, plan.programs.with_item_at(at, own))
        and changed.times_open(zone, minute) > 0 {
      hours.permit(plan.site.hours, minute) and zones[zone].flow.units <= left[minute]
    }
  } by {
    shares.open_valve_counts(own, slot, zones, zone, minute)
    shares.draw_splits(plan.site.controllers, plan.programs, at, own, minute)
  }
}
