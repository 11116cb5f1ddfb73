// A program on a new controller, and when it opens each valve.
import ./site { Delay, Flow, Zone }
import ./week { ClockTime, Days, WeekMinute, Weekday, day_minutes, week_minutes }

pub type RunLength = Int where 0 <= it <= day_minutes

// At each start on each of the days, the valves run one after another, with the controller's
// `delay` between them. `minutes` has an item for each of the controller's zones, which is 0 if
// this program skips that zone.
pub data Program { days: Days, starts: List<ClockTime>, minutes: List<RunLength>, delay: Delay = 0 }

// One opening of one valve.
pub data Run { start: WeekMinute, minutes: RunLength, flow: Flow }

// How long these runs take, each with the pause after it. A valve that's skipped has no pause.
pub spec fn turns(minutes: [RunLength], delay: Delay) -> Int {
  minutes.sum(length => if length > 0 { length + delay } else { 0 })
}

// How many of the week's starts have this zone's valve open at this minute. This is what a
// controller is taken to do with its settings, and the claims about flow and hours all rest on it.
pub spec fn Program.times_open(self, zone: Int, minute: Int) -> Int {
  claim result >= 0

  range_list(0, 7).filter(day => @days.includes(day)).sum(day => @open_from(day, zone, minute))
}

// The same, for one day's starts.
pub spec fn Program.open_from(self, day: Int, zone: Int, minute: Int) -> Int {
  if not (0 <= zone < @minutes.size) { return 0 }
  @starts.count(start => {
    opens = day * day_minutes + start + turns(@minutes[..zone], @delay)
    (minute - opens).floor_mod(week_minutes) < @minutes[zone]
  })
}

pub spec fn Program.valves_open(self, minute: Int) -> Int {
  range_list(0, @minutes.size).sum(zone => @times_open(zone, minute))
}

// What the open valves draw, in hundredths of a litre a minute.
pub spec fn Program.draw(self, zones: [Zone], minute: Int) -> Int {
  range_list(0, zones.size).sum(zone => @times_open(zone, minute) * zones[zone].flow.units)
}

pub spec fn Run.covers(self, minute: Int) -> Bool {
  (minute - @start).floor_mod(week_minutes) < @minutes
}

pub spec fn open_in(runs: [Run], minute: Int) -> Int { runs.count(run => run.covers(minute)) }

pub spec fn drawn_by(runs: [Run], minute: Int) -> Int {
  runs.sum(run => if run.covers(minute) { run.flow.units } else { 0 })
}

pub fn Program.waters(self, zone: Size) -> Bool { @minutes[zone] > 0 }

pub fn Program.zone_count(self) -> Int { @minutes.count(length => length > 0) }

// How long after the first of these runs begins the controller could open another valve.
pub fn busy_minutes(minutes: [RunLength], delay: Delay) -> Int {
  claim result == turns(minutes, delay)

  var total = 0
  for length in minutes {
    if length > 0 { total += length + delay }
  }

  total
}

// How long after a start this zone's turn comes.
pub fn Program.lag(self, zone: Size) -> Int { busy_minutes(@minutes[..zone], @delay) }

// How long it is from a start until the last valve closes.
pub fn Program.cycle_minutes(self) -> Int { max(busy_minutes(@minutes, @delay) - @delay, 0) }

pub fn Program.weekly_cycles(self) -> Int { @days.count() * @starts.size }

// One day's runs of one zone. A cycle that passes midnight carries on into the next day.
fn Program.day_runs(self, day: Weekday, zone: Size, flow: Flow) -> List<Run> {
  require zone < @minutes.size
  claim every minute in 0..week_minutes { open_in(result, minute) == @open_from(day, zone, minute) }
  claim every minute in 0..week_minutes {
    drawn_by(result, minute) == open_in(result, minute) * flow.units
  }

  lag = @lag(zone)
  @starts.map(start => Run {
    start: (day * day_minutes + start + lag) % week_minutes,
    minutes: @minutes[zone],
    flow,
  })
}

// A week of one zone's runs.
pub fn Program.zone_runs(self, zone: Size, flow: Flow) -> List<Run> {
  claim every minute in 0..week_minutes { open_in(result, minute) == @times_open(zone, minute) }
  claim every minute in 0..week_minutes {
    drawn_by(result, minute) == open_in(result, minute) * flow.units
  }

  if not @waters(zone) { return [] }

  var runs = List<Run>()
  days = @days.list()
  for at, day in days {
    invariant every minute in 0..week_minutes {
      open_in(runs, minute) == days[..at].sum(each => @open_from(each, zone, minute))
    }

    runs.append(@day_runs(day, zone, flow))
  }

  runs
}

pub fn Program.runs(self, zones: [Zone]) -> List<Run> {
  require @minutes.size == zones.size

  // No run is dropped, added or misplaced.
  claim every minute in 0..week_minutes { open_in(result, minute) == @valves_open(minute) }
  claim every minute in 0..week_minutes { drawn_by(result, minute) == @draw(zones, minute) }

  var runs = List<Run>()
  for zone in 0..zones.size {
    invariant every minute in 0..week_minutes {
      drawn_by(runs, minute)
        == range_list(0, zone).sum(at => @times_open(at, minute) * zones[at].flow.units)
    }

    runs.append(@zone_runs(zone, zones[zone].flow))
  }

  runs
}

// A week of one controller's runs.
pub fn runs_of(programs: [Program], zones: [Zone]) -> List<Run> {
  claim every minute in 0..week_minutes {
    open_in(result, minute) == programs.sum(program => program.valves_open(minute))
  }

  claim every minute in 0..week_minutes {
    drawn_by(result, minute) == programs.sum(program => program.draw(zones, minute))
  }

  var runs = List<Run>()
  for program in programs { runs.append(program.runs(zones)) }
  runs
}
