// Makes sure that no zone is left out if a spare program could water it. The search only samples
// the rhythms, so this tries every one, in the time that its plan has left.
import ./choices
import ./cost { Cost }
import ./plan { Plan }
import ./program { Program, RunLength, runs_of }
import ./site { Controller, Site }
import ./timetable { Timetable }
import ./timing { Frame, Rhythm }
import ./week

// The same plan with one more program, for one zone that was left out.
pub fn with_another_zone(plan: Plan) -> Plan? {
  claim if result is some(fuller) { fuller.site == plan.site }

  for at, controller in plan.site.controllers {
    if plan.programs[at].size == controller.max_programs { continue }
    for zone in 0..controller.zones.size {
      if plan.programs[at].any(program => program.waters(zone)) { continue }
      program = own_program(time_left(plan, at), zone, controller, plan.site) else continue

      var programs = plan.programs
      programs[at].push(program)
      return Plan.checked(plan.site, programs) catch rule {
        panic("a spare program broke a rule: {rule.name}")
      }
    }
  }

  none
}

// What's left for another program on this controller.
fn time_left(plan: Plan, at: Size) -> Timetable {
  var timetable = Timetable(plan.site)
  for other, controller in plan.site.controllers {
    timetable.book(runs_of(plan.programs[other], controller.zones))
  }

  own = plan.site.controllers[at]
  timetable.close(runs_of(plan.programs[at], own.zones), own.limits.delay)
  timetable
}

// Of the programs that could water just this zone, the least cut wins, and then the least change.
fn own_program(timetable: Timetable, zone: Size, controller: Controller, site: Site) -> Program? {
  zones = controller.zones
  var best: Program? = none, best_cost = Cost {}
  for days in week.all_day_sets() {
    room = timetable.headroom(days)
    for starts in 1..=controller.max_starts {
      rhythm = Rhythm { days, starts }
      choice = choices.choice_alone(
        room,
        rhythm,
        zones[zone],
        controller,
        site,
        :closest_or_shorter,
      ) else continue
      shortest = only(zone, choice.shortest, zones.size)
      closest = only(zone, choice.minutes, zones.size)
      frame = Frame(room, rhythm, controller)
      minutes = frame.lengthened(shortest, closest)
      program = frame.schedule(minutes, :old_times) else panic("it fits")

      cost = Cost.added_by(zone, choice, program, zones)
      if best is none or cost < best_cost {
        best = program
        best_cost = cost
      }
    }
  }

  best
}

// Run lengths that skip all but one of `count` zones.
fn only(zone: Size, length: RunLength, count: Size) -> List<RunLength> {
  List.filled_by(count, at => if at == zone { length } else { 0 })
}
