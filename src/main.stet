// The command line, the files and the exit codes. Nothing else in the program uses a port.
import cli
import io
import system
import ./hours { Window }
import ./planner
import ./report
import ./rows { SheetError }
import ./sheets
import ./site { Flow, Percent, Site }

const exit_left_out: u8 = 1
const exit_bad_input: u8 = 2
const exit_output_lost: u8 = 3

type Windows = List<Window> where it.size > 0

// Converts each zone's own watering schedule into the shared programs of new controllers. Prints
// the settings, every zone's changes, and any zones that don't fit.
//
// ZONES may also have this column. A blank cell means that the zone has none.
// - own_hours: the only windows in which the zone's valve may be open, each as for --hours, with
//   semicolons between them, as in Mon-Fri 22:00-05:00; Sat Sun 19:00-07:00. --hours applies too
//
// CONTROLLERS may also have these columns. A blank cell means the default.
// - start_step: every start is a multiple of this many minutes (it divides 60; default 1)
// - delay: minutes from one valve closing to the next opening (0 to 60; default 0)
// - long_step: a run of over 60 minutes is a multiple of this (it divides 60; default 1)
data Options {
  zones: cli.File,  // CSV of zone,controller,valve,flow,days,starts,minutes,max_run,soak,max_gap
  controllers: cli.File,  // CSV of controller,programs,starts,max_minutes
  supply: Flow,  // the supply's flow, in litres a minute
  hours: Windows,  // when watering is permitted, as in 18:00-08:00 or "Sat Sun 00:00-24:00"
  tolerance: Percent,  // how far a zone's weekly minutes may move, up or down
}

Options is cli.Cli {
  zones as "ZONES"
  controllers as "CONTROLLERS"
  supply as "--supply FLOW"
  hours as "--hours WINDOW"
  tolerance as "--tolerance PERCENT"
}

data BadInput { message: Text }

fn read_sheet<T: Owned>(file: cli.File, parse: fn(Str) -> T fails SheetError) -> T {
  text = io.read_text(file.path()) catch e {
    hint = if e.reason is :not_utf8 { `. In Excel, save it as "CSV UTF-8".` } else { "" }
    fail BadInput { message: "{e.unquoted()}{hint}" }
  }

  parse(text) catch e { fail BadInput { message: "{file.text()}: {e.message}" } }
}

fn read_site(options: Options) -> Site {
  var controllers = read_sheet(options.controllers, text => sheets.read_controllers(text))
  read_sheet(options.zones, text => sheets.add_zones(edit controllers, text))
  Site { supply: options.supply, hours: options.hours, tolerance: options.tolerance, controllers }
}

fn main() -> u8 {
  // Apart from --help, all that's printed is one report, of a checked plan for the site that was
  // read.
  claim never uses Stdout except [io.write_stdout, cli.read, cli.report]
  claim io.write_stdout.calls.size <= 1
  claim before io.write_stdout(output) {
    last read_site returned given
      and last planner.plan_for returned checked
      and checked.site == given
      and output == report.text(checked).bytes
  }

  // It doesn't report success if a zone was left out, or the output was lost.
  claim every planner.plan_for(_) returned checked {
    if result == 0 { checked.places_every_zone() }
  }

  claim if result == 0 { cli.report called or io.write_stdout returned _ }

  // Nor can it pass those by giving up. Input that's read gets its report, and if that's written,
  // the exit code says just whether a zone was left out.
  claim cli.report called or read_site called
  claim after read_site(_) returned _ { io.write_stdout called }
  claim every planner.plan_for(_) returned checked {
    if io.write_stdout returned _ {
      result == if checked.places_every_zone() { 0 } else { 1 }
    }
  }

  options = cli.read<Options>("rewater", reject_repeats: true) catch e { return cli.report(e) }
  site = read_site(options) catch e {
    return io.report(exit_bad_input, "rewater: {system.unquoted_line(e.message)}")
  }

  plan = planner.plan_for(site)
  io.write_stdout(report.text(plan)) catch e {
    return io.report(exit_output_lost, "rewater: the output is incomplete: {e}")
  }

  if plan.left_out_count() == 0 { return 0 }
  left_out = system.unquoted_line(plan.left_out_count().with_noun("zone"))
  io.report(exit_left_out, "rewater: {left_out} didn't fit")
}
