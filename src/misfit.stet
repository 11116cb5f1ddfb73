// Works out why a zone is in no program.
import ./choices { Lengths }
import ./program { Program }
import ./site { Controller, DayCount, Percent, Site, Zone }
import ./timetable { Timetable }
import ./timing { Rhythm }
import ./week

// The first four would hold even if it were the only zone.
pub type Misfit =
  | too_much_flow
  | needs_gap(DayCount)  // The least max_gap with which it would fit alone.
  | no_run_length
  | hours_too_short
  | no_program
  | no_room

// `programs` are the ones that the zone's controller has been given.
pub fn Misfit.of(zone: Zone, controller: Controller, programs: [Program], site: Site) -> Misfit {
  if zone.flow > site.supply { return :too_much_flow }

  var rhythms = rhythms_alone(zone, controller, site, :closest)
  if rhythms.is_empty() {
    rhythms = rhythms_alone(zone, controller, site, :closest_or_shorter)
  }

  if rhythms.is_empty() {
    if least_gap(zone, controller, site) is some(gap) { return :needs_gap(gap) }
    return if has_run_length(zone, controller, site.tolerance) {
      :hours_too_short
    } else {
      :no_run_length
    }
  }

  could_join = programs.any(program => rhythms.has(Rhythm.of(program)))
  if could_join or programs.size < controller.max_programs { :no_room } else { :no_program }
}

fn least_gap(zone: Zone, controller: Controller, site: Site) -> DayCount? {
  rhythms = rhythms_alone(Zone { ..zone, max_gap: 7 }, controller, site, :closest_or_shorter)
  try rhythms.map(rhythm => rhythm.days.longest_gap()).min()
}

// Every rhythm in which a program of its own could water the zone.
fn rhythms_alone(zone: Zone, controller: Controller, site: Site, lengths: Lengths) -> List<Rhythm> {
  var rhythms = List<Rhythm>()
  empty = Timetable(site)
  for days in week.all_day_sets() {
    room = empty.headroom(days)
    for starts in 1..=controller.max_starts {
      rhythm = Rhythm { days, starts }
      if choices.choice_alone(room, rhythm, zone, controller, site.tolerance, lengths) is not none {
        rhythms.push(rhythm)
      }
    }
  }

  rhythms
}

fn has_run_length(zone: Zone, controller: Controller, tolerance: Percent) -> Bool {
  week.all_day_sets().any(days => {
    any starts in 1..=controller.max_starts {
      choices.choice_in(Rhythm { days, starts }, zone, controller, tolerance, :closest) is not none
    }
  })
}
