// Searches for the programs that place the most zones, and then change them least.
import ./choices
import ./grouping
import ./plan { Plan }
import ./program { Program }
import ./site { Site }
import ./timetable { Timetable }

pub fn plan_for(site: Site) -> Plan {
  var timetable = Timetable(site), all = List<List<Program>>()
  for menu in choices.menus(site) {
    programs = grouping.first_recipe(menu).programs(menu, timetable)
    for program in programs { timetable.book(program.runs(menu.controller.zones)) }
    all.push(programs)
  }

  Plan.checked(site, all) catch rule { panic("the search broke a rule: {rule.name}") }
}
