// Works out which rhythms each zone could live with. Zones that have one in common are compatible.
import ./lead_in
import ./program { Program, RunLength }
import ./proofs/alone
import ./rules
import ./run_length
import ./site { Controller, DayCount, Limits, Minutes, Percent, Site, Zone }
import ./timetable { Headroom, Timetable }
import ./timing { Frame, Rhythm }
import ./week { ClockTime, Days, day_minutes }

// How much each kind of change counts, where moving a zone's runs by one minute counts 1.
const cost_of_day_count = 120    // For each day more or fewer in the week.
const cost_of_longer_wait = 300  // For each day that's added to the longest wait.
const cost_of_bunching = 150     // For each day by which the waits become less even.
const cost_of_start = 90         // For each run more or fewer in a day.
const cost_of_percent = 20       // For each percent more or less water.

// Whether a run has to come closest to the weekly minutes, or may be shorter within the tolerance.
pub type Lengths = closest | closest_or_shorter

// A zone's closest run length in some rhythm, and how much of a change that would be. To make room,
// the run may be cut as far as `shortest`.
pub data Choice { minutes: Minutes, shortest: Minutes, cost: Int }

// Every length that the run may have, shortest first.
pub fn Choice.lengths(self, limits: Limits) -> List<RunLength> {
  var lengths = List<RunLength>()
  for length in @shortest..=@minutes {
    if limits.length_at_most(length) == length { lengths.push(length) }
  }

  lengths
}

// Where a zone would go on some days if it had the site to itself, and how far a move that is.
pub data Spot { start: ClockTime, drift: Int }

// For each rhythm that suits any of a controller's zones, what it would mean for each of them.
pub type Menu {
  pub readonly controller: Controller,
  pub readonly choices: Map<Rhythm, List<Choice?>>,
  pub readonly spots: Map<Days, List<Spot?>>,  // A zone has one on any days that give it a choice.
}

// Returns a menu for each controller. A zone has a choice if it would fit with the site to itself,
// or might by following another valve.
pub fn menus(site: Site, lengths: Lengths = :closest) -> List<Menu> {
  var all = site.controllers.map(controller => Menu { controller, choices: Map(), spots: Map() })
  empty = Timetable(site)
  for days in week.all_day_sets() {
    room = empty.headroom(days)
    for edit menu in all { menu.add_days(days, room, site, lengths) }
  }

  all
}

fn Menu.add_days(edit self, days: Days, room: Headroom, site: Site, lengths: Lengths) {
  // If a pause can span a break in the hours, the valve after it needs no step of its own.
  var for_followers = copy @controller
  if room.has_break_within(@controller.limits.delay) { for_followers.limits.start_step = 1 }

  zones = @controller.zones
  for starts in 1..=@controller.max_starts {
    rhythm = Rhythm { days, starts }
    has_first_valve = zones.any(zone => {
      choice_alone(room, rhythm, zone, @controller, site, lengths) is not none
    })

    if not has_first_valve { continue }
    @choices[rhythm] = List.filled_by(zones.size, zone => {
      choice_alone(room, rhythm, zones[zone], for_followers, site, lengths)
        else following(room, rhythm, zone, @controller, site, lengths)?.choice
    })
  }

  @spots[days] = List.filled_by(zones.size, zone => {
    @find_spot(room, zone, for_followers.limits, site, lengths)
  })
}

// It goes by the zone's cheapest choice on these days.
fn Menu.find_spot(
  self,
  room: Headroom,
  zone: Size,
  limits: Limits,
  site: Site,
  lengths: Lengths,
) -> Spot? {
  days = room.days
  rhythms = List.filled_by(@controller.max_starts, at => Rhythm { days, starts: at + 1 })
  options = rhythms.filter_map(rhythm => @choice(rhythm, zone).map(choice => (rhythm, choice)))
  (rhythm, choice) = try options.min_by(option => option.1.cost)
  zones = @controller.zones
  by_itself = Frame { room, rhythm, zones: zones[zone..zone + 1], limits }
  if Spot.of(by_itself, [choice.shortest]) is some(spot) { return spot }

  led = following(room, rhythm, zone, @controller, site, lengths) else panic("it has a choice")
  Spot.of(Frame(room, rhythm, @controller), led.minutes) else panic("it fits")
}

fn Spot.of(frame: Frame, minutes: [RunLength]) -> Spot? {
  own = try frame.schedule(minutes, :old_times)
  Spot { start: own.starts[0], drift: timing.drift(own, frame.zones) }
}

// A zone's choice, and the run lengths of a program in which earlier valves lead up to it.
data Following { choice: Choice, minutes: List<RunLength> }

// Looks for earlier valves that would bring this zone's turn into its own hours.
fn following(
  room: Headroom,
  rhythm: Rhythm,
  zone: Size,
  controller: Controller,
  site: Site,
  lengths: Lengths,
) -> Following? {
  zones = controller.zones
  if zones[zone].own_hours is none { return none }
  choice = try choice_in(rhythm, zones[zone], controller, site.tolerance, lengths)

  var options = List.filled(zones.size, List<RunLength>())
  options[zone] = choice.lengths(controller.limits)
  for at, earlier in zones[..zone] {
    ahead = choice_in(rhythm, earlier, controller, site.tolerance, lengths) else continue
    options[at] = [0] + ahead.lengths(controller.limits)
  }

  if lead_in.lengths_that_fit(Frame(room, rhythm, controller), options) is some(minutes) {
    return Following { choice, minutes }
  }

  // That search can miss a fit, and allowing shorter runs must never take a choice away.
  if lengths is :closest { return none }
  Following {
    choice,
    minutes: (try following(room, rhythm, zone, controller, site, :closest)).minutes,
  }
}

// The zone's choice in this rhythm, if it would fit with the room to itself.
pub fn choice_alone(
  room: Headroom,
  rhythm: Rhythm,
  zone: Zone,
  controller: Controller,
  site: Site,
  lengths: Lengths,
) -> Choice? {
  require rhythm.starts <= controller.max_starts
  spec is_alone = alone.is_whole(room, rhythm.days, site)
  claim if is_alone and result is not none { alone.can_water(rhythm, zone, controller, site) }
  claim if is_alone and lengths is :closest_or_shorter and result is none {
    not alone.can_water(rhythm, zone, controller, site)
  }

  // Any program that could water the zone has a length that this would find.
  proof alone.watering_has_a_length(rhythm, zone, controller, site)
  choice = try choice_in(rhythm, zone, controller, site.tolerance, lengths)
  proof alone.fitting_is_watering(room, rhythm, choice.shortest, zone, controller, site)
  frame = Frame { room, rhythm, zones: [zone], limits: controller.limits }
  if frame.fits([choice.shortest]) { choice } else { none }
}

// The same, whatever the hours and the supply.
pub fn choice_in(
  rhythm: Rhythm,
  zone: Zone,
  controller: Controller,
  tolerance: Percent,
  lengths: Lengths,
) -> Choice? {
  spec is_often_enough = rules.waits_at_most(rhythm.days, zone.max_gap)
  claim if result is some(choice) {
    is_often_enough and alone.is_length(choice.shortest, rhythm, zone, controller, tolerance)
  }

  claim every length in 1..=day_minutes {
    if is_often_enough and alone.is_length(length, rhythm, zone, controller, tolerance) {
      result is some(choice) and (lengths is :closest or choice.shortest <= length)
    }
  }

  // No length comes closer to the zone's old weekly minutes than the full one.
  claim every length in 1..=day_minutes {
    if result is some(choice) and alone.is_length(length, rhythm, zone, controller, tolerance) {
      count = rules.day_count(rhythm.days) * rhythm.starts
      had = rules.old_minutes(zone)
      alone.is_length(choice.minutes, rhythm, zone, controller, tolerance)
        and ((choice.minutes * count - had).abs(), choice.minutes)
          <= ((length * count - had).abs(), length)
    }
  }

  wanted = zone.before.weekly_minutes()
  runs = rhythm.days.count() * rhythm.starts
  longest = min(zone.max_run, controller.max_minutes)
  minutes = try run_length.closest(wanted, runs, longest, tolerance, controller.limits)
  if rhythm.days.longest_gap() > zone.max_gap { return none }

  shortest = match lengths {
    :closest => minutes
    :closest_or_shorter =>
      try run_length.shortest(wanted, runs, longest, tolerance, controller.limits)
  }

  cost = cost_of_days(zone.before.days, rhythm.days)
    + cost_of_start * (rhythm.starts - zone.before.starts.size).abs()
    + (cost_of_percent * 100 * (minutes * runs - wanted).abs()).ceil_div(wanted)
  Choice { minutes, shortest, cost }
}

// Plants notice how their days are spaced more than which days they are. Which they are depends on
// the times too, so timing.drift counts that.
fn cost_of_days(before: Days, after: Days) -> Int {
  cost_of_day_count * (after.count() - before.count()).abs()
    + cost_of_longer_wait * max(after.longest_gap() - before.longest_gap(), 0)
    + cost_of_bunching * max(bunching(after) - bunching(before), 0)
}

// A week doesn't divide evenly, so waits that differ by one day count as even.
fn bunching(days: Days) -> Int { max(days.longest_gap() - days.shortest_gap() - 1, 0) }

pub fn Menu.choice(self, rhythm: Rhythm, zone: Size) -> Choice? { (try @choices.get(rhythm))[zone] }

pub fn Menu.has_choice(self, zone: Size) -> Bool { @choices.any((_, row) => row[zone] is not none) }

pub fn Menu.has_shorter_runs(self) -> Bool {
  @choices.any(
    (_, row) => row.any(each => each is some(choice) and choice.shortest < choice.minutes)
  )
}

pub fn Menu.rhythms(self, zone: Size) -> List<Rhythm> {
  @choices.filter_map((rhythm, row) => row[zone].map(_ => rhythm))
}

// The program's run lengths, if each of its zones had this length of its choice.
pub fn Menu.run_lengths(self, program: Program, length: fn(Choice) -> Minutes) -> List<RunLength> {
  List.filled_by(program.minutes.size, zone => {
    if not program.waters(zone) { return 0 }
    length(@choice(Rhythm.of(program), zone) else panic("it came from the menu"))
  })
}
