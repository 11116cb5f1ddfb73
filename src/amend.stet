// What the passes after the search share: naming a zone or a run in a plan, listing the zones that
// are left out, and trying another length for one run.
import ./plan { Plan }
import ./program { Program, RunLength }
import ./rules
import ./site { Site }

// A controller's position in the site, and a zone's position on that controller.
pub data ZoneId { controller: Size, zone: Size }

// A zone's run in one of its controller's programs, whose position among them is `slot`. Its length
// is 0 if that program skips the zone.
pub data RunId { controller: Size, slot: Size, zone: Size }

pub RunId is Ordered

pub spec fn ZoneId.is_in(self, site: Site, programs: [List<Program>]) -> Bool {
  @controller < programs.size
    and @controller < site.controllers.size
    and @zone < site.controllers[@controller].zones.size
}

pub spec fn RunId.is_in(self, site: Site, programs: [List<Program>]) -> Bool {
  ZoneId { controller: @controller, zone: @zone }.is_in(site, programs)
    and @slot < programs[@controller].size
}

// With this length for the run, and all else as it is, the programs would keep every rule.
pub spec fn keeps_rules(
  site: Site,
  programs: [List<Program>],
  run: RunId,
  length: RunLength,
) -> Bool {
  opaque

  require run.is_in(site, programs)

  program = programs[run.controller][run.slot]
  if run.zone >= program.minutes.size { return false }

  changed = Program { ..program, minutes: program.minutes.with_item_at(run.zone, length) }
  own = programs[run.controller].with_item_at(run.slot, changed)
  rules.all_kept(site, programs.with_item_at(run.controller, own))
}

// The same plan with another length for one run, unless that would break a rule.
pub fn with_length(plan: Plan, run: RunId, length: RunLength) -> Plan? {
  proved require run.is_in(plan.site, plan.programs)
  claim (result is not none) == keeps_rules(plan.site, plan.programs, run, length)
  claim if result is some(changed) { changed.site == plan.site }

  var programs = plan.programs
  programs[run.controller][run.slot].minutes[run.zone] = length
  Plan.checked(plan.site, programs) catch _ { return none }
}

// The zones that are in no program, in the order of the controllers and valves.
pub fn dry_zones(plan: Plan) -> List<ZoneId> {
  claim every id: ZoneId { result.has(id) == is_dry(plan, id) }

  var dry = List<ZoneId>()
  for controller, programs in plan.programs {
    for zone in 0..plan.site.controllers[controller].zones.size {
      invariant every id: ZoneId {
        dry.has(id) == ((id.controller, id.zone) < (controller, zone) and is_dry(plan, id))
      }

      if not programs.any(program => program.waters(zone)) { dry.push(ZoneId { controller, zone }) }
    }
  }

  dry
}

pub spec fn is_dry(plan: Plan, id: ZoneId) -> Bool {
  id.is_in(plan.site, plan.programs)
    and rules.programs_with(plan.programs[id.controller], id.zone) == 0
}
