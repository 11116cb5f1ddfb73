// Works out which rhythms each zone could live with. Zones that have one in common are compatible.
import ./lead_in
import ./program { Program, RunLength }
import ./proofs/alone
import ./rules
import ./run_length
import ./site { Controller, DayCount, Limits, Minutes, Percent, Site, Zone }
import ./timetable { Headroom, Timetable }
import ./timing { Frame, Rhythm }
import ./week { ClockTime, Days, day_minutes }

// How much each kind of change counts, where moving a zone's runs by one minute counts 1.
const cost_of_day_count = 120    // For each day more or fewer in the week.
const cost_of_longer_wait = 300  // For each day that's added to the longest wait.
const cost_of_bunching = 150     // For each day by which the waits become less even.
const cost_of_start = 90         // For each run more or fewer in a day.
const cost_of_percent = 20       // For each percent more or less water.

// Whether a run has to come closest to the weekly minutes, or may be shorter within the tolerance.
pub type Lengths = closest | closest_or_shorter

// A zone's closest run length in some rhythm, and how much of a change that would be. To make room,
// the run may be cut as far as `shortest`.
pub data Choice { minutes: Minutes, shortest: Minutes, cost: Int }

// Every length that the run may have, shortest first.
pub fn Choice.lengths(self, limits: Limits) -> List<RunLength> {
  var lengths = List<RunLength>()
  for length in @shortest..=@minutes {
    if limits.length_at_most(length) == length { lengths.push(length) }
  }

  lengths
}

fn Choice.at_full_length(self) -> Choice { Choice { ..self, shortest: @minutes } }

fn allows_shorter(row: [Choice?]) -> Bool {
  row.any(each => each is some(choice) and choice.shortest < choice.minutes)
}

// When a zone's program would first start on some days, with its cheapest choice and nothing else
// booked, and how far a move that is. If other valves have to lead up to its own hours, the start
// is theirs and their moves count too. If it may follow a pause, the start needn't be on the step.
pub data Spot { start: ClockTime, drift: Int }

// For each rhythm that suits any of a controller's zones, what it would mean for each of them.
pub type Menu {
  pub readonly controller: Controller,
  pub readonly choices: Map<Rhythm, List<Choice?>>,
  pub readonly spots: Map<Days, List<Spot?>>,  // A zone has one on any days that give it a choice.
}

// Returns a menu for each controller. A zone has a choice if it would fit with the site to itself,
// or might by following another valve (see Fit).
pub fn menus(site: Site, lengths: Lengths = :closest) -> List<Menu> {
  var all = site.controllers.map(controller => Menu { controller, choices: Map(), spots: Map() })
  empty = Timetable(site)
  for days in week.all_day_sets() {
    room = empty.headroom(days)
    for edit menu in all { menu.add_days(room, site, lengths) }
  }

  all
}

fn Menu.add_days(edit self, room: Headroom, site: Site, lengths: Lengths) {
  zones = @controller.zones
  var cheapest: List<Fit?> = List.filled(zones.size, none)
  for starts in 1..=@controller.max_starts {
    rhythm = Rhythm { days: room.days, starts }
    has_first_valve = zones.any(zone => {
      choice_alone(room, rhythm, zone, @controller, site, lengths) is not none
    })

    if not has_first_valve { continue }
    frame = Frame(room, rhythm, @controller)
    offers = zones.map(zone => choice_in(rhythm, zone, @controller, site.tolerance, lengths))
    var row: List<Choice?> = List.filled(zones.size, none)
    for zone in 0..zones.size {
      fit = Fit.of(zone, frame, offers) else continue
      row[zone] = fit.choice
      if cheapest[zone] is some(other) and other.choice.cost <= fit.choice.cost { continue }
      cheapest[zone] = fit
    }

    @choices[rhythm] = row
  }

  @spots[room.days] = cheapest.map(fit => fit?.spot())
}

// A zone's choice, with a frame and run lengths in which its turn fits. The zone may have to follow
// another valve for that, since only a program's first turn has to come on the start step and
// before midnight.
data Fit { choice: Choice, frame: Frame, minutes: List<RunLength> }

// `offers` has each zone's choice in the frame's rhythm, whatever the hours and the supply.
fn Fit.of(zone: Size, frame: Frame, offers: [Choice?]) -> Fit? {
  from frame

  choice = try offers[zone]
  turn = just_the_turn(zone, frame)
  if turn.fits([choice.shortest]) {
    return Fit { choice, frame: turn, minutes: [choice.shortest] }
  }

  if frame.zones[zone].own_hours is none { return none }
  Fit { choice, frame, minutes: try leading_up_to(zone, frame, offers) }
}

// A frame for one zone's turn, with no other valves. If a pause can span a break in the hours, some
// valve before the break may lead up to that turn, which then needn't be on the step.
fn just_the_turn(zone: Size, frame: Frame) -> Frame {
  var turn = Frame { ..frame, zones: frame.zones[zone..zone + 1] }
  if frame.room.has_break_within(frame.limits.delay) { turn.limits.start_step = 1 }
  turn
}

// The run lengths of a program in which earlier valves bring this zone's turn into its own hours.
fn leading_up_to(zone: Size, frame: Frame, offers: [Choice?]) -> List<RunLength>? {
  var options = List.filled(offers.size, List<RunLength>())
  for at, offer in offers[..zone + 1] {
    choice = offer else continue
    if at < zone { options[at].push(0) }
    options[at].append(choice.lengths(frame.limits))
  }

  if lead_in.lengths_that_fit(frame, options) is some(minutes) { return minutes }

  // That search can miss a fit, and allowing shorter runs must never take a choice away.
  if not allows_shorter(offers[..zone + 1]) { return none }
  leading_up_to(zone, frame, offers.map(offer => offer?.at_full_length()))
}

fn Fit.spot(self) -> Spot {
  program = @frame.schedule(@minutes, :old_times) else panic("it fits")
  Spot { start: program.starts[0], drift: timing.drift(program, @frame.zones) }
}

// The zone's choice in this rhythm, if it would fit with the room to itself.
pub fn choice_alone(
  room: Headroom,
  rhythm: Rhythm,
  zone: Zone,
  controller: Controller,
  site: Site,
  lengths: Lengths,
) -> Choice? {
  require rhythm.starts <= controller.max_starts
  spec is_alone = alone.is_whole(room, rhythm.days, site)
  claim if is_alone and result is not none { alone.can_water(rhythm, zone, controller, site) }
  claim if is_alone and lengths is :closest_or_shorter and result is none {
    not alone.can_water(rhythm, zone, controller, site)
  }

  // Any program that could water the zone has a length that this would find.
  proof alone.watering_has_a_length(rhythm, zone, controller, site)
  choice = try choice_in(rhythm, zone, controller, site.tolerance, lengths)
  proof alone.fitting_is_watering(room, rhythm, choice.shortest, zone, controller, site)
  frame = Frame { room, rhythm, zones: [zone], limits: controller.limits }
  if frame.fits([choice.shortest]) { choice } else { none }
}

// The same, whatever the hours and the supply.
pub fn choice_in(
  rhythm: Rhythm,
  zone: Zone,
  controller: Controller,
  tolerance: Percent,
  lengths: Lengths,
) -> Choice? {
  spec is_often_enough = rules.waits_at_most(rhythm.days, zone.max_gap)
  claim if result is some(choice) {
    is_often_enough and alone.is_length(choice.shortest, rhythm, zone, controller, tolerance)
  }

  claim every length in 1..=day_minutes {
    if is_often_enough and alone.is_length(length, rhythm, zone, controller, tolerance) {
      result is some(choice) and (lengths is :closest or choice.shortest <= length)
    }
  }

  // No length comes closer to the zone's old weekly minutes than the full one.
  claim every length in 1..=day_minutes {
    if result is some(choice) and alone.is_length(length, rhythm, zone, controller, tolerance) {
      count = rules.day_count(rhythm.days) * rhythm.starts
      had = rules.old_minutes(zone)
      alone.is_length(choice.minutes, rhythm, zone, controller, tolerance)
        and ((choice.minutes * count - had).abs(), choice.minutes)
          <= ((length * count - had).abs(), length)
    }
  }

  wanted = zone.before.weekly_minutes()
  runs = rhythm.days.count() * rhythm.starts
  longest = min(zone.max_run, controller.max_minutes)
  minutes = try run_length.closest(wanted, runs, longest, tolerance, controller.limits)
  if rhythm.days.longest_gap() > zone.max_gap { return none }

  shortest = match lengths {
    :closest => minutes
    :closest_or_shorter =>
      try run_length.shortest(wanted, runs, longest, tolerance, controller.limits)
  }

  cost = cost_of_days(zone.before.days, rhythm.days)
    + cost_of_start * (rhythm.starts - zone.before.starts.size).abs()
    + (cost_of_percent * 100 * (minutes * runs - wanted).abs()).ceil_div(wanted)
  Choice { minutes, shortest, cost }
}

// Plants notice how their days are spaced more than which days they are. Which they are depends on
// the times too, so timing.drift counts that.
fn cost_of_days(before: Days, after: Days) -> Int {
  cost_of_day_count * (after.count() - before.count()).abs()
    + cost_of_longer_wait * max(after.longest_gap() - before.longest_gap(), 0)
    + cost_of_bunching * max(bunching(after) - bunching(before), 0)
}

// A week doesn't divide evenly, so waits that differ by one day count as even.
fn bunching(days: Days) -> Int { max(days.longest_gap() - days.shortest_gap() - 1, 0) }

pub fn Menu.choice(self, rhythm: Rhythm, zone: Size) -> Choice? { (try @choices.get(rhythm))[zone] }

pub fn Menu.has_choice(self, zone: Size) -> Bool { @choices.any((_, row) => row[zone] is not none) }

pub fn Menu.has_shorter_runs(self) -> Bool { @choices.any((_, row) => allows_shorter(row)) }

pub fn Menu.rhythms(self, zone: Size) -> List<Rhythm> {
  @choices.filter_map((rhythm, row) => row[zone].map(_ => rhythm))
}

// The program's run lengths, if each of its zones had this length of its choice.
pub fn Menu.run_lengths(self, program: Program, length: fn(Choice) -> Minutes) -> List<RunLength> {
  List.filled_by(program.minutes.size, zone => {
    if not program.waters(zone) { return 0 }
    length(@choice(Rhythm.of(program), zone) else panic("it came from the menu"))
  })
}
