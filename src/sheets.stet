// Reads the two CSV files: one of controllers, and one of zones.
import csv
import unicode
import ./own_hours { OwnHours }
import ./rows { error_at, read_rows }
import ./site {
  Controller, DayCount, Delay, Flow, Limits, Minutes, Positive, Schedule, StartCount, Zone,
  default_limits,
}
import ./week { ClockTime, Days, Step }

type Name = Text where is_name(it), "must be a name on one line"

fn is_name(text: Str) -> Bool {
  not text.is_blank() and not text.chars.any(letter => letter.is_unsafe_to_print())
}

data ControllerRow {
  controller: Name,
  programs: Positive,
  starts: StartCount,
  max_minutes: Minutes,
  start_step: Step?,
  delay: Delay?,
  long_step: Step?,
}

const optional_controller_columns: [Str; 3] = ["start_step", "delay", "long_step"]

data ZoneRow {
  zone: Name,
  controller: Name,
  valve: Positive,
  flow: Flow,
  days: Days,
  starts: Text,
  minutes: Minutes,
  max_run: Minutes,
  soak: Minutes?,
  max_gap: DayCount?,
  own_hours: OwnHours?,
}

// `soak` and `max_gap` may be blank, but their columns have to be there.
const optional_zone_columns: [Str; 1] = ["own_hours"]

ControllerRow is csv.Csv
ZoneRow is csv.Csv

// The controllers have no zones yet.
pub fn read_controllers(text: Str) -> List<Controller> {
  var controllers = List<Controller>()
  for (line, row) in read_rows<ControllerRow>(text, optional_controller_columns) {
    if find_controller(controllers, row.controller) is not none {
      fail error_at(line, "{row.controller} is listed twice")
    }

    controllers.push(Controller {
      name: row.controller,
      max_programs: row.programs,
      max_starts: row.starts,
      max_minutes: row.max_minutes,
      limits: Limits {
        start_step: row.start_step else default_limits.start_step,
        delay: row.delay else default_limits.delay,
        long_step: row.long_step else default_limits.long_step,
      },
      zones: [],
    })
  }

  controllers
}

pub fn add_zones(edit controllers: List<Controller>, text: Str) {
  for (line, row) in read_rows<ZoneRow>(text, optional_zone_columns) {
    index = find_controller(controllers, row.controller)
      else fail error_at(line, "no controller is called {row.controller}")
    edit controller = controllers[index]
    if controller.zones.first_where(zone => zone.valve == row.valve) is some(other) {
      fail error_at(line, "valve {row.valve} of {controller.name} already waters {other.name}")
    }

    position = controller.zones.partition_point(zone => zone.valve < row.valve)
    controller.zones.insert(position, read_zone(row, line))
  }
}

fn find_controller(controllers: [Controller], name: Str) -> Int? {
  key = unicode.name_key(name)
  controllers.find_where(controller => unicode.name_key(controller.name) == key)
}

fn read_zone(row: ZoneRow, line: Int) -> Zone {
  starts = read_starts(row.starts)
    else fail error_at(line, "starts: must be times on the 24-hour clock, such as 05:00 05:40")
  pause = week.shortest_interval(row.days, starts) - row.minutes
  if pause < 0 {
    fail error_at(line, "one run starts before the one before it has ended")
  }

  // Without a known pause, two short runs could follow so closely that they act as one long one.
  old_soak = if starts.size > 1 { Minutes.of(pause) } else { none }
  soak = (row.soak else old_soak)
    else fail error_at(line, "soak can't be blank, since the old schedule shows no soaking pause")

  Zone {
    name: row.zone,
    valve: row.valve,
    flow: row.flow,
    before: Schedule { days: row.days, starts, minutes: row.minutes },
    max_run: row.max_run,
    soak,
    max_gap: row.max_gap else min(row.days.longest_gap() + 1, 7),
    own_hours: row.own_hours,
    is_soak_blank: row.soak is none,
  }
}

fn read_starts(text: Str) -> List<ClockTime>? {
  var starts = List<ClockTime>()
  for item in week.list_items(text) { starts.push(try week.read_clock(item)) }
  if starts.is_empty() { none } else { starts.sorted() }
}
