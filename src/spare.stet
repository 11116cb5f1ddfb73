// Makes sure that no zone is left out if a spare program could water it. The search only samples
// the rhythms, so this tries every one, in the time that its plan has left.
import ./amend { ZoneId }
import ./choices
import ./cost { Cost }
import ./plan { Plan }
import ./program { Program, RunLength, runs_of }
import ./timetable { Timetable }
import ./timing { Frame, Rhythm }
import ./week

// The same plan with one more program, for one zone that was left out.
pub fn with_another_program(plan: Plan) -> Plan? {
  claim if result is some(fuller) { fuller.site == plan.site }

  for dry in amend.dry_zones(plan) {
    program = own_program(plan, dry) else continue
    var programs = plan.programs
    programs[dry.controller].push(program)
    return Plan.checked(plan.site, programs) catch rule {
      panic("a spare program broke a rule: {rule.name}")
    }
  }

  none
}

// What's left for another program on this zone's controller.
fn time_left(plan: Plan, dry: ZoneId) -> Timetable {
  var timetable = Timetable(plan.site)
  for index, controller in plan.site.controllers {
    timetable.book(runs_of(plan.programs[index], controller.zones))
  }

  own = plan.site.controllers[dry.controller]
  timetable.close(runs_of(plan.programs[dry.controller], own.zones), own.limits.delay)
  timetable
}

// The program that could water just this zone at the least cost, if its controller has one spare.
fn own_program(plan: Plan, dry: ZoneId) -> Program? {
  controller = plan.site.controllers[dry.controller]
  if plan.programs[dry.controller].size == controller.max_programs { return none }

  zones = controller.zones
  zone = zones[dry.zone]
  timetable = time_left(plan, dry)
  var best: Program? = none, best_cost = Cost {}
  for days in week.all_day_sets() {
    room = timetable.headroom(days)
    for starts in 1..=controller.max_starts {
      rhythm = Rhythm { days, starts }
      choice = choices.choice_alone(room, rhythm, zone, controller, plan.site, :closest_or_shorter)
        else continue
      shortest = only(dry.zone, choice.shortest, zones.size)
      closest = only(dry.zone, choice.minutes, zones.size)
      frame = Frame(room, rhythm, controller)
      minutes = frame.lengthened(shortest, closest)
      program = frame.schedule(minutes, :old_times) else panic("it fits")

      cost = Cost.added_by(dry.zone, choice, program, zones)
      if best is none or cost < best_cost {
        best = program
        best_cost = cost
      }
    }
  }

  best
}

// Run lengths that skip all but one of `count` zones.
fn only(zone: Size, length: RunLength, count: Size) -> List<RunLength> {
  List.filled_by(count, at => if at == zone { length } else { 0 })
}
