// A program on a new controller, and when it opens each valve.
import ./site { Flow, Zone }
import ./week { ClockTime, Days, WeekMinute, day_minutes, week_minutes }

pub type RunLength = Int where 0 <= it <= day_minutes

// At each start on each of the days, the valves run one after another. `minutes` has an item for
// each of the controller's zones, which is 0 if this program skips that zone.
pub data Program { days: Days, starts: List<ClockTime>, minutes: List<RunLength> }

// One opening of one valve.
pub data Run { start: WeekMinute, minutes: RunLength, flow: Flow }

pub fn Program.waters(self, zone: Size) -> Bool { @minutes[zone] > 0 }

pub fn Program.zone_count(self) -> Int { @minutes.count(length => length > 0) }

// How long after a start this zone's turn comes.
pub fn Program.delay(self, zone: Size) -> Int { @minutes[..zone].sum(length => Int(length)) }

// How long it takes to run all the valves once.
pub fn Program.cycle_minutes(self) -> Int { @delay(@minutes.size) }

pub fn Program.weekly_cycles(self) -> Int { @days.count() * @starts.size }

// A week of one zone's runs. A cycle that passes midnight carries on into the next day.
pub fn Program.zone_runs(self, zones: [Zone], zone: Size) -> List<Run> {
  if not @waters(zone) { return [] }

  @days.list().flat_map(day => @starts.map(start => Run {
    start: (day * day_minutes + start + @delay(zone)) % week_minutes,
    minutes: @minutes[zone],
    flow: zones[zone].flow,
  }))
}

pub fn Program.runs(self, zones: [Zone]) -> List<Run> {
  var runs = List<Run>()
  for zone in 0..zones.size { runs.append(@zone_runs(zones, zone)) }
  runs
}

pub fn Run.is_open(self, minute: WeekMinute) -> Bool {
  claim result == ((minute - @start).floor_mod(week_minutes) < @minutes)

  end = @start + @minutes
  @start <= minute < end or minute + week_minutes < end
}
