// Writes the settings that get keyed in. The spec functions say exactly what has to be printed.
import ./program { Program }
import ./site { Controller, Delay, Zone }
import ./week

// The controller's delay, if it has one, and every one of its programs, earliest first.
pub spec fn sheet(controller: Controller, programs: [Program]) -> [u8] {
  in_order = earliest_first(programs)
  "SETTINGS FOR {controller.name}\n".bytes
    + delay_line(controller.limits.delay)
    + range_list(0, in_order.size).flat_map(at => entry(at, in_order[at], controller.zones))
    + "  Turn off every program, start and valve that isn't listed.\n".bytes
}

spec fn delay_line(delay: Int) -> [u8] {
  if delay == 0 { return [] }
  "  Delay between valves: ".bytes + signed_decimal(delay) + " min\n".bytes
}

// Its days, all its starts, and a line for each valve that it opens.
spec fn entry(at: Int, program: Program, zones: [Zone]) -> [u8] {
  "  Program ".bytes
    + letters(at)
    + "\n    Days: ".bytes
    + program.days.spelling()
    + "\n    Starts:".bytes
    + program.starts.flat_map(start => " ".bytes + week.clock_face(start))
    + "\n".bytes
    + valve_lines(program, zones)
}

spec fn letters(at: Int) -> [u8] {
  if at < 0 { [] } else { letters(at / 26 - 1) + [u8(65 + at % 26)] }
}

spec fn valve_lines(program: Program, zones: [Zone]) -> [u8] {
  if program.minutes.size != zones.size { return [] }
  (valve_width, length_width) = column_widths(program, zones)
  range_list(0, zones.size)
    .flat_map(at => valve_line(zones[at], program.minutes[at], valve_width, length_width))
}

spec fn valve_line(zone: Zone, length: Int, valve_width: Int, length_width: Int) -> [u8] {
  if length == 0 { return [] }
  "    Valve ".bytes
    + signed_decimal(zone.valve).pad_end(valve_width, ' ')
    + "  ".bytes
    + signed_decimal(length).pad_start(length_width, ' ')
    + " min  {zone.name}\n".bytes
}

pub fn text(controller: Controller, programs: [Program]) -> Text {
  claim result == sheet(controller, programs)

  var entries = ""
  in_order = earliest_first(programs)
  for at, program in in_order {
    invariant entries
      == range_list(0, at).flat_map(done => entry(done, in_order[done], controller.zones))

    entries.add(program_text(at, program, controller.zones))
  }

  "SETTINGS FOR {controller.name}\n{delay_text(controller.limits.delay)}{entries}"
    + "  Turn off every program, start and valve that isn't listed.\n"
}

fn delay_text(delay: Delay) -> Text {
  claim result == delay_line(delay)

  if delay == 0 { "" } else { "  Delay between valves: {delay} min\n" }
}

fn earliest_first(programs: [Program]) -> List<Program> {
  claim is_permutation(result, programs)

  programs.sorted_by(program => program.starts.first() else 0)
}

fn program_text(at: Size, program: Program, zones: [Zone]) -> Text {
  claim result == entry(at, program, zones)

  var starts = ""
  for start in program.starts { starts.add(" {week.clock_text(start)}") }
  "  Program {program_name(at)}\n    Days: {program.days}\n    Starts:{starts}\n"
    + valves_text(program, zones)
}

// Controllers name their programs by letter. After Z comes AA.
fn program_name(index: Size) -> Text {
  claim result == letters(index)

  "{if index < 26 { "" } else { program_name(index / 26 - 1) }}{Char('A' + u8(index % 26))}"
}

fn valves_text(program: Program, zones: [Zone]) -> Text {
  require program.minutes.size == zones.size
  claim result == valve_lines(program, zones)

  (valve_width, length_width) = column_widths(program, zones)
  var out = ""
  for at, zone in zones {
    invariant out == range_list(0, at)
      .flat_map(done => valve_line(zones[done], program.minutes[done], valve_width, length_width))

    if not program.waters(at) { continue }
    valve = "{zone.valve}".pad_end(valve_width)
    length = "{program.minutes[at]}".pad_start(length_width)
    out.add("    Valve {valve}  {length} min  {zone.name}\n")
  }

  out
}

// The most digits in a valve's number and in a run length. These only decide how many spaces there
// are.
fn column_widths(program: Program, zones: [Zone]) -> (Int, Int) {
  require program.minutes.size == zones.size

  var valve_width = 0, length_width = 0
  for at, zone in zones {
    if not program.waters(at) { continue }
    valve_width = max(valve_width, "{zone.valve}".size)
    length_width = max(length_width, "{program.minutes[at]}".size)
  }

  (valve_width, length_width)
}

expect [0, 25, 26].map(index => program_name(index)) == ["A", "Z", "AA"]
