// Says when a zone that's left out could join one of its controller's programs.
import ./program { Program, RunLength }
import ./rules
import ./site { Limits, Site, Zone }
import ./week { day_minutes }

// Rule 14. No zone that's left out could join a program, with all the other settings as they are.
pub spec fn is_complete(site: Site, programs: [List<Program>]) -> Bool {
  programs.size == site.controllers.size and every at in 0..programs.size {
    every zone in 0..site.controllers[at].zones.size {
      rules.programs_with(programs[at], zone) > 0 or not could_join(site, programs, at, zone)
    }
  }
}

// `at` is the zone's controller.
spec fn could_join(site: Site, programs: [List<Program>], at: Int, zone: Int) -> Bool {
  opaque

  require 0 <= at < programs.size, at < site.controllers.size
  require 0 <= zone < site.controllers[at].zones.size

  any slot in 0..programs[at].size {
    any length in 1..=day_minutes { fits(site, programs, at, slot, zone, length) }
  }
}

// The program in this slot could give the zone runs of this length, and keep every rule.
spec fn fits(
  site: Site,
  programs: [List<Program>],
  at: Int,
  slot: Int,
  zone: Int,
  length: RunLength,
) -> Bool {
  opaque

  require 0 <= at < programs.size, at < site.controllers.size
  require 0 <= slot < programs[at].size, 0 <= zone < site.controllers[at].zones.size

  controller = site.controllers[at]
  program = programs[at][slot]
  if zone >= program.minutes.size { return false }

  joined = Program { ..program, minutes: program.minutes.with_item_at(zone, length) }
  is_closest_or_shorter(length, program, controller.zones[zone], controller.limits)
    and rules.all_kept(site, programs.with_item_at(at, programs[at].with_item_at(slot, joined)))
}

// No shorter run that the controller accepts would come as close to the zone's old weekly minutes.
spec fn is_closest_or_shorter(length: Int, program: Program, zone: Zone, limits: Limits) -> Bool {
  runs = rules.day_count(program.days) * program.starts.size
  had = rules.old_minutes(zone)
  every shorter in 1..length {
    if limits.accepts_length(shorter) { (length * runs - had).abs() < (shorter * runs - had).abs() }
  }
}
