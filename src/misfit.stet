// Works out why a zone is in no program.
import ./choices
import ./program { Program }
import ./proofs/alone
import ./rules
import ./site { Controller, DayCount, Limits, Percent, Site, Zone, default_limits }
import ./timetable { Headroom, Timetable }
import ./timing { Rhythm }
import ./week { Days }

// The first six would hold even if it were the only zone.
pub type Misfit =
  | too_much_flow
  | needs_gap(DayCount)  // The least max_gap with which it would fit alone.
  | controller_limits    // With the default limits, some max_gap would let it fit alone.
  | own_hours            // Even then it wouldn't, unless it also had no hours of its own.
  | no_run_length
  | hours_too_short
  | no_program
  | no_room

// Rule 8. What each reason says, of a zone whose controller has been given these programs.
pub spec fn Misfit.is_true(
  self,
  zone: Zone,
  controller: Controller,
  programs: [Program],
  site: Site,
) -> Bool {
  unlimited = Controller { ..controller, limits: Limits { start_step: 1, delay: 0, long_step: 1 } }
  at_any_hour = Zone { ..zone, own_hours: none }
  match self {
    :too_much_flow => zone.flow > site.supply
    :needs_gap(gap) => gap > zone.max_gap and is_least_gap(gap, zone, controller, site)
    :controller_limits =>
      not rules.fits_alone(zone, 7, controller, site) and rules.fits_alone(zone, 7, unlimited, site)
    :own_hours => not rules.fits_alone(zone, 7, controller, site)
      and not rules.fits_alone(zone, 7, unlimited, site)
      and rules.fits_alone(at_any_hour, 7, unlimited, site)
    :no_run_length => not rules.fits_alone(zone, 7, controller, site)
      and not rules.fits_alone(zone, 7, unlimited, site)
      and not can_match(zone, unlimited, site.tolerance)
    :hours_too_short => not rules.fits_alone(zone, 7, controller, site)
      and not rules.fits_alone(zone, 7, unlimited, site)
      and not rules.fits_alone(at_any_hour, 7, unlimited, site)
      and can_match(zone, unlimited, site.tolerance)
      and zone.flow <= site.supply
    :no_program => rules.fits_alone(zone, zone.max_gap, controller, site)
      and not has_program(zone, controller, programs, site)
    :no_room => rules.fits_alone(zone, zone.max_gap, controller, site)
      and has_program(zone, controller, programs, site)
  }
}

// A program is spare, or has days and a number of starts that would suit the zone alone.
spec fn has_program(zone: Zone, controller: Controller, programs: [Program], site: Site) -> Bool {
  programs.size < controller.max_programs or any program in programs {
    any own: Program {
      own.days == program.days
        and own.starts.size == program.starts.size
        and rules.waters_alone(own, zone, controller, site)
        and rules.waits_at_most(own.days, zone.max_gap)
    }
  }
}

spec fn is_least_gap(gap: Int, zone: Zone, controller: Controller, site: Site) -> Bool {
  rules.fits_alone(zone, gap, controller, site)
    and not rules.fits_alone(zone, gap - 1, controller, site)
}

// Some runs would match the zone's weekly minutes, whatever the hours, its pauses and its max_gap.
spec fn can_match(zone: Zone, controller: Controller, tolerance: Percent) -> Bool {
  any rhythm: Rhythm {
    rhythm.starts <= controller.max_starts and matches_in(rhythm, zone, controller, tolerance)
  }
}

spec fn matches_in(rhythm: Rhythm, zone: Zone, controller: Controller, tolerance: Percent) -> Bool {
  any length in 1..=week.day_minutes {
    alone.is_length(length, rhythm, zone, controller, tolerance)
  }
}

// `programs` are the ones that the zone's controller has been given.
pub fn Misfit.of(zone: Zone, controller: Controller, programs: [Program], site: Site) -> Misfit {
  claim result.is_true(zone, controller, programs, site)

  if zone.flow > site.supply { return :too_much_flow }

  rhythms = rhythms_alone(zone, controller, site)
  if rhythms.is_empty() {
    if least_gap(zone, controller, site) is some(gap) { return :needs_gap(gap) }

    unlimited = Controller { ..controller, limits: default_limits }
    if controller != unlimited and least_gap(zone, unlimited, site) is not none {
      return :controller_limits
    }

    at_any_hour = Zone { ..zone, own_hours: none }
    if zone != at_any_hour and least_gap(at_any_hour, unlimited, site) is not none {
      return :own_hours
    }

    return if has_run_length(zone, unlimited, site.tolerance) {
      :hours_too_short
    } else {
      :no_run_length
    }
  }

  could_join = programs.any(program => rhythms.has(Rhythm.of(program)))
  if could_join or programs.size < controller.max_programs { :no_room } else { :no_program }
}

fn least_gap(zone: Zone, controller: Controller, site: Site) -> DayCount? {
  claim if result is some(gap) { is_least_gap(gap, zone, controller, site) }
  claim if result is none { not rules.fits_alone(zone, 7, controller, site) }

  rhythms = rhythms_alone(Zone { ..zone, max_gap: 7 }, controller, site)
  try rhythms.map(rhythm => rhythm.days.longest_gap()).min()
}

// Every rhythm in which a program of its own could water the zone, at any run length.
fn rhythms_alone(zone: Zone, controller: Controller, site: Site) -> List<Rhythm> {
  claim every rhythm in result { alone.can_water(rhythm, zone, controller, site) }
  claim every program: Program {
    if rules.waters_alone(program, zone, controller, site)
        and rules.waits_at_most(program.days, zone.max_gap) {
      any rhythm in result { alone.has_rhythm(program, rhythm) }
    }
  }

  var rhythms = List<Rhythm>()
  empty = Timetable(site)
  sets = week.all_day_sets()
  for at, days in sets {
    invariant every rhythm in rhythms { alone.can_water(rhythm, zone, controller, site) }
    invariant every rhythm: Rhythm {
      if rhythm.days.bits <= at and is_wanted(rhythm, zone, controller, site) {
        rhythms.has(rhythm)
      }
    }

    room = empty.headroom(days)
    prove days.bits == at + 1
    prove alone.is_whole(room, days, site)
    rhythms.append(rhythms_on(days, room, zone, controller, site))
  }

  prove every program: Program {
    if rules.waters_alone(program, zone, controller, site)
        and rules.waits_at_most(program.days, zone.max_gap) {
      any rhythm in rhythms { alone.has_rhythm(program, rhythm) }
    }
  } by {
    rhythm = Rhythm { days: program.days, starts: program.starts.size }
    prove alone.has_rhythm(program, rhythm) and is_wanted(rhythm, zone, controller, site)
    prove rhythms.has(rhythm)
  }

  rhythms
}

spec fn is_wanted(rhythm: Rhythm, zone: Zone, controller: Controller, site: Site) -> Bool {
  rhythm.starts <= controller.max_starts and alone.can_water(rhythm, zone, controller, site)
}

fn rhythms_on(
  days: Days,
  room: Headroom,
  zone: Zone,
  controller: Controller,
  site: Site,
) -> List<Rhythm> {
  proved require alone.is_whole(room, days, site)
  claim every rhythm in result { alone.can_water(rhythm, zone, controller, site) }
  claim every rhythm: Rhythm {
    if rhythm.days == days and is_wanted(rhythm, zone, controller, site) { result.has(rhythm) }
  }

  var rhythms = List<Rhythm>()
  for starts in 1..controller.max_starts + 1 {
    rhythm = Rhythm { days, starts }
    if choices.choice_alone(room, rhythm, zone, controller, site, :closest_or_shorter) is not none {
      rhythms.push(rhythm)
    }
  }

  rhythms
}

fn has_run_length(zone: Zone, controller: Controller, tolerance: Percent) -> Bool {
  claim result == can_match(zone, controller, tolerance)

  on_any_days = Zone { ..zone, max_gap: 7 }
  for at, days in week.all_day_sets() {
    invariant every done: Rhythm {
      if done.days.bits <= at and done.starts <= controller.max_starts {
        not matches_in(done, zone, controller, tolerance)
      }
    }

    for starts in 1..controller.max_starts + 1 {
      invariant every done: Rhythm {
        if done.days == days and done.starts < starts {
          not matches_in(done, zone, controller, tolerance)
        }
      }

      rhythm = Rhythm { days, starts }
      if choices.choice_in(rhythm, on_any_days, controller, tolerance, :closest) is some(choice) {
        prove alone.is_length(choice.shortest, rhythm, zone, controller, tolerance)
        return true
      }
    }
  }

  false
}
