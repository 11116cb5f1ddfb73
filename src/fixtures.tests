// Builds sites and programs for tests, from text that's written as in the input files.
import ./hours { Window }
import ./program { Program, RunLength }
import ./sheets
import ./site { Delay, Flow, Percent, Site }
import ./week { ClockTime, Days }

pub const controller_header = "controller,programs,starts,max_minutes\n"
pub const zone_header = "zone,controller,valve,flow,days,starts,minutes,max_run,soak,max_gap\n"
pub const own_hours_header = "{zone_header.trim_end()},own_hours\n"

// The controllers' header, with these optional columns at the end.
pub fn header_with(columns: [Str]) -> Text {
  "{controller_header.trim_end()}{columns.map(column => ",{column}").join("")}\n"
}

pub fn days(text: Str) -> Days { Days.read(text) else panic("those are days") }

pub fn times(text: Str) -> List<ClockTime> {
  text.words().map(word => week.read_clock(word) else panic("that's a time"))
}

// `minutes` has a run length for each of the controller's zones.
pub fn program_of(
  on: Str,
  starts: Str,
  take minutes: List<RunLength>,
  delay: Delay = 0,
) -> Program {
  Program { days: days(on), starts: times(starts), minutes, delay }
}

pub fn site_of(
  controllers: [Str],
  zones: [Str],
  supply: Flow = 100,
  hours: [Str] = ["00:00-24:00"],
  tolerance: Percent = 10,
  columns: [Str] = [],
  header: Str = zone_header,
) -> Site {
  var filled = sheets.read_controllers(header_with(columns) + controllers.join("\n"))
  sheets.add_zones(edit filled, header + zones.join("\n"))
  windows = hours.map(text => Window.read(text) else panic("that's a window"))
  Site { supply, hours: windows, tolerance, controllers: filled }
}
