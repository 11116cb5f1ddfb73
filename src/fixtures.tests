// Builds sites and programs for tests, from text that's written as in the input files.
import ./hours { Window }
import ./program { Program, RunLength }
import ./sheets
import ./site { Delay, Flow, Percent, Site }
import ./week { ClockTime, Days }

pub const controller_header = "controller,programs,starts,max_minutes\n"
pub const zone_header = "zone,controller,valve,flow,days,starts,minutes,max_run,soak,max_gap\n"

// `columns` are the headings that come after the usual ones.
pub fn controller_sheet(rows: [Str], columns: [Str] = []) -> Text {
  sheet(controller_header, columns, rows)
}

pub fn zone_sheet(rows: [Str], columns: [Str] = []) -> Text { sheet(zone_header, columns, rows) }

fn sheet(header: Str, columns: [Str], rows: [Str]) -> Text {
  "{header.trim_end()}{columns.map(column => ",{column}").join("")}\n{rows.join("\n")}"
}

pub fn days(text: Str) -> Days { Days.read(text) else panic("those are days") }

pub fn times(text: Str) -> List<ClockTime> {
  text.words().map(word => week.read_clock(word) else panic("that's a time"))
}

// `minutes` has a run length for each of the controller's zones.
pub fn program_of(
  on: Str,
  starts: Str,
  take minutes: List<RunLength>,
  delay: Delay = 0,
) -> Program {
  Program { days: days(on), starts: times(starts), minutes, delay }
}

pub fn site_of(
  controllers: [Str],
  zones: [Str],
  supply: Flow = 100,
  hours: [Str] = ["00:00-24:00"],
  tolerance: Percent = 10,
  controller_columns: [Str] = [],
  zone_columns: [Str] = [],
) -> Site {
  var filled = sheets.read_controllers(controller_sheet(controllers, controller_columns))
  sheets.add_zones(edit filled, zone_sheet(zones, zone_columns))
  windows = hours.map(text => Window.read(text) else panic("that's a window"))
  Site { supply, hours: windows, tolerance, controllers: filled }
}
