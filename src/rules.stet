// The rules in NOTES.md, for claims to use. They speak only of the settings that get keyed in, and
// call none of the code that they judge.
import ./hours
import ./program { Program }
import ./site { Controller, Percent, Site, Zone }
import ./week { day_minutes, week_minutes }

// Rule 1. `programs` has a list for each of the site's controllers.
pub spec fn within_supply(site: Site, programs: [List<Program>]) -> Bool {
  every minute in 0..week_minutes {
    total_draw(site.controllers, programs, minute) <= site.supply.units
  }
}

pub spec fn total_draw(controllers: [Controller], programs: [List<Program>], minute: Int) -> Int {
  range_list(0, controllers.size).sum(at => {
    (programs.get(at) else []).sum(program => program.draw(controllers[at].zones, minute))
  })
}

// Rule 2, for one controller's programs.
pub spec fn within_hours(site: Site, programs: [Program]) -> Bool {
  every minute in 0..week_minutes {
    valves_open(programs, minute) == 0 or hours.permit(site.hours, minute)
  }
}

pub spec fn valves_open(programs: [Program], minute: Int) -> Int {
  programs.sum(program => program.valves_open(minute))
}
