import ./fixtures { controller_header, controller_sheet, days, site_of, times, zone_header }
import ./rows { SheetError }

fn zone_of(row: Str) -> Zone { site_of(["A,3,4,240"], [row]).controllers[0].zones[0] }

fn complaint(zones: [Str], controllers: [Str] = ["A,3,4,240"]) -> Text {
  _ = site_of(controllers, zones) catch e { return e.message }
  "none"
}

test "a row becomes a zone" {
  expect zone_of(" Lawn , a ,7,42.5,Mon Thu,05:40 5:00,10,12,20,3") == Zone {
    name: "Lawn",
    valve: 7,
    flow: 42.5,
    before: Schedule { days: days("Mon Thu"), starts: times("05:00 05:40"), minutes: 10 },
    max_run: 12,
    soak: 20,
    max_gap: 3,
  }
}

test "a blank soak keeps the shortest old pause, even across midnight" {
  expect zone_of("Lawn,A,1,40,Mon,05:00 05:50 06:30,10,12,,").soak == 30
  expect zone_of("Lawn,A,1,40,daily,23:40 00:15,10,12,,").soak == 25
}

test "a blank max_gap allows one more day" {
  expect zone_of("Lawn,A,1,40,Mon Wed Fri,05:00,10,12,30,").max_gap == 4
  expect zone_of("Lawn,A,1,40,Mon,05:00,10,12,30,").max_gap == 7
}

test "zones are put in valve order" {
  park = site_of(["A,3,4,240"], ["X,A,10,1,Mon,5:00,1,1,1,", "Y,A,9,1,Mon,5:00,1,1,1,"])
  expect park.controllers[0].zones.map(zone => zone.name) == ["Y", "X"]
}

test "a spreadsheet's marks, capitals, notes and empty rows are accepted" {
  text = "\u{feff}Starts,Controller,Programs,Max_Minutes,Notes\r\n4,A,3,240,by the gate\r\n,,,,\r\n"
  expect read_controllers(text)
    == [Controller { name: "A", max_programs: 3, max_starts: 4, max_minutes: 240, zones: [] }]
}

test "a mistake is reported with its line" {
  lawn = "Lawn,A,1,40,Mon,05:00,10,12,30,"
  expect complaint([]) == "there are no rows"
  expect complaint([lawn], ["A,3,4,240", "a,1,1,1"]) == "line 3: a is listed twice"
  expect complaint([lawn], ["B,3,4,240"]) == "line 2: no controller is called A"
  expect complaint([lawn, lawn]) == "line 3: valve 1 of A already waters Lawn"
  expect complaint(["Lawn,A,1,40,daily,{each("5:00 5:09", "5:00 5:00", "23:55 0:04")},10,12,30,"])
    == "line 2: one run starts before the one before it has ended"
  expect complaint(["Lawn,A,1,40,daily,{each("5:00", "5:00 5:10")},10,12,,"])
    == "line 2: soak can't be blank, since the old schedule shows no soaking pause"
}

test "a bad cell is reported with its column" {
  (column, row) = each(
    ("zone", ",A,1,40,Mon,05:00,10,12,30,"),
    ("zone", "\"La\nwn\",A,1,40,Mon,05:00,10,12,30,"),
    ("valve", "Lawn,A,0,40,Mon,05:00,10,12,30,"),
    ("flow", "Lawn,A,1,0,Mon,05:00,10,12,30,"),
    ("flow", "Lawn,A,1,1.234,Mon,05:00,10,12,30,"),
    ("days", "Lawn,A,1,40,odd,05:00,10,12,30,"),
    ("starts", "Lawn,A,1,40,Mon,5am,10,12,30,"),
    ("minutes", "Lawn,A,1,40,Mon,05:00,1441,12,30,"),
    ("max_run", "Lawn,A,1,40,Mon,05:00,10,,30,"),
    ("soak", "Lawn,A,1,40,Mon,05:00,10,12,0,"),
    ("max_gap", "Lawn,A,1,40,Mon,05:00,10,12,30,8"),
  )
  expect complaint([row]).starts_with("line 2") and complaint([row]).contains(column)
}

test "a misspelled heading isn't taken for a blank column" {
  var controllers = read_controllers(controller_sheet(["A,3,4,240"]))
  text = zone_header.replace("max_gap", "maxgap") + "Lawn,A,1,40,Mon,05:00,10,12,30,2"
  expect add_zones(edit controllers, text) fails SheetError { .. }
}

test "a damaged row never causes a panic" (position: u8, letter: Char) {
  row = "Lawn,A,1,40.5,Mon-Fri,05:00 05:40,10,12,,3"
  at = position % row.size
  _ = complaint(["{row[..at]}{letter}{row[at + 1..]}"])
}

type Wiring = List<(Bool, u8)> where 1 <= it.size <= 8

test "every row reaches its own controller, in any order, unless a valve is used twice" (
  wiring: Wiring,
) {
  rows = List.filled_by(wiring.size, at => {
    (is_south, valve) = wiring[at]
    "Z{at},{if is_south { "South" } else { "North" }},{Int(valve) + 1},9,Mon,05:00,10,{at + 1},30,"
  })

  park = site_of(["North,1,1,9", "South,1,1,9"], rows.map(row => row[..])) catch e {
    expect Set.of(wiring).size < wiring.size and e.message.contains("already waters")
    return
  }

  expect park.controllers.sum(controller => controller.zones.size) == wiring.size
  for at, (is_south, valve) in wiring {
    expect park.controllers[Int(is_south)].zones.any(zone => {
      zone.name == "Z{at}" and zone.valve == Int(valve) + 1 and zone.max_run == at + 1
    })
  }
}

test "other columns are ignored, even if they share a heading" {
  text = "controller,Checked,programs,Checked,starts,max_minutes\nA,yes,3,no,4,240\n"
  expect read_controllers(text) == read_controllers(controller_sheet(["A,3,4,240"]))
}

const headings: [Str; 6] = ["Notes", " notes", "", "\"Checked, by\"", "starts", "Starts "]

type Heading = Int where 0 <= it < 6
type ExtraColumns = List<(u8, Heading)> where it.size <= 5

test "extra columns change nothing, unless one repeats a column that's read" (
  extras: ExtraColumns,
) {
  var header: List<Str> = ["controller", "programs", "starts", "max_minutes"]
  var row: List<Str> = ["A", "3", "4", "240"]
  for (position, choice) in extras {
    at = Int(position) % (header.size + 1)
    header.insert(at, headings[choice])
    row.insert(at, "9")
  }

  text = "{each("", "\u{feff}", "\r\n")}{header.join(",")}\r\n{row.join(",")}\r\n"
  if extras.any(((_, choice)) => headings[choice].contains("tarts")) {
    expect read_controllers(text) fails SheetError { .. }
  } else {
    expect read_controllers(text) == read_controllers(controller_sheet(["A,3,4,240"]))
  }
}

fn limits_of(column: Str, cell: Str) -> Limits {
  read_controllers(controller_sheet(["A,3,4,240,{cell}"], [column]))[0].limits
}

test "a limit that's blank or missing has its default" {
  expect limits_of(each("start_step", "delay", "long_step", "notes"), each("", " "))
    == Limits { start_step: 1, delay: 0, long_step: 1 }
}

test "a step has to divide 60" {
  step = each(-1..=121)
  if [1, 2, 3, 4, 5, 6, 10, 12, 15, 20, 30, 60].has(step) {
    expect limits_of("start_step", "{step}") == Limits { start_step: step }
    expect limits_of("Long_Step", "{step}") == Limits { long_step: step }
  } else {
    expect limits_of(each("start_step", "long_step"), "{step}") fails SheetError { .. }
  }
}

test "a delay is any whole number of minutes up to 60" {
  delay = each(0, 7, 60)
  expect limits_of("delay", "{delay}") == Limits { delay }
}

test "a bad limit is reported with its line and column" {
  column = each("start_step", "delay", "long_step")
  cell = each("-1", "61", "2.5", "ten", "99999999999999999999")
  expect limits_of(column, cell) fails e and e.message.starts_with("line 2: {column}: ")
}

fn own_hours_of(cell: Str) -> OwnHours? {
  row = "Lawn,A,1,40,Mon,12:00,10,12,30,,\"{cell}\""
  site_of(["A,3,4,240"], [row], zone_columns: ["own_hours"]).controllers[0].zones[0].own_hours
}

test "a zone has no hours of its own if the cell is blank or the column is missing" {
  expect own_hours_of(each("", "  ")) is none
  expect zone_of("Lawn,A,1,40,Mon,12:00,10,12,30,").own_hours is none
}

test "own hours are windows between semicolons, which the old schedule needn't have kept" {
  (cell, shown) = each(
    ("22:00-05:00", "daily 22:00-05:00"),
    (" 6:00-06:05 ;19:00-24:00 ", "daily 06:00-06:05, daily 19:00-24:00"),
    ("Mon-Wed 22:00-05:00;  sat,sun 19:00-07:00", "Mon Tue Wed 22:00-05:00, Sat Sun 19:00-07:00"),
  )
  expect own_hours_of(cell)?.text() == shown
}

test "own hours that can't be read, or have an empty window, are refused by line and column" {
  cell = each(
    "night",
    "06:00-06:00",
    "22:00-23:00 04:00-05:00",
    "Sat;Sun 19:00-07:00",
    ";",
    "22:00-05:00;",
    ";22:00-05:00",
    "22:00-23:00; ;04:00-05:00",
  )
  expect own_hours_of(cell) fails e and e.message.starts_with("line 2: own_hours: must be hours")
}

// What's read from two sheets, if the one that `column` belongs to has these extra headings. Each
// has a cell that would suit that column, and isn't its default.
fn read_under(extras: [Str], column: Str) -> List<Controller> {
  lawn = "Lawn,A,1,40,Mon,05:00,10,12,30,"
  if column != "own_hours" {
    return site_of(
      ["A,3,4,240{",5".repeat(extras.size)}"],
      [lawn],
      controller_columns: extras,
    ).controllers
  }

  site_of(
    ["A,3,4,240"],
    [lawn + ",22:00-05:00".repeat(extras.size)],
    zone_columns: extras,
  ).controllers
}

const fillers: [Str; 8] = ["", "", " ", "_", "-", "2", "é", "\u{a0}"]

test "an optional column is read or refused, however its heading is dressed up" (styles: [u8; 10]) {
  column = each(optional_controller_columns[..] + optional_zone_columns)
  var heading = "{each("", "Valve ")}"
  for at, letter in column.replace("_", "").char_list() {
    heading.add(if styles[at] % 2 == 0 { "{letter}" } else { "{letter}".upper_ascii() })
    heading.add(fillers[styles[at] / 2 % 8])
  }

  heading.add(each("", " (min)"))
  meant = read_under([column], column)
  if heading.trim().equals_no_case_ascii(column) {
    expect read_under([heading], column) == meant
  } else {
    expect read_under([heading], column) fails e
      and e.message.starts_with("the heading \"{heading}\" looks like the column {column}.")
    expect read_under([heading, column.upper_ascii()], column) == meant
  }
}

test "other misspellings are ignored, and so are the other sheet's columns" {
  (heading, column) = each(
    ("own hrs", "own_hours"),
    ("hours (own)", "own_hours"),
    ("dealy", "delay"),
    ("step", "start_step"),
    ("delay (min)", "own_hours"),
    ("own hours", "delay"),
  )
  expect read_under([heading], column) == read_under([], column)
}

type Sheet = controllers | zones

// A header, and then four rows.
fn Sheet.lines(self) -> List<Text> {
  match self {
    :controllers => [controller_header] + List.filled_by(4, at => "C{at},3,4,240")
    :zones => [zone_header] + List.filled_by(4, at => "Z,A,{at + 1},40,Mon,05:00,10,12,30,")
  }
}

// How many rows are read, with a column of notes at this position. The first note is its heading.
fn Sheet.rows_read(self, notes: [Str], position: Int, line_end: Str = "\n") -> Int {
  var text = ""
  for at, line in @lines() {
    var cells = line.trim_end().split(',').list()
    cells.insert(position % (cells.size + 1), notes[at])
    text.add(cells.join(",") + line_end)
  }

  if self is :controllers { return read_controllers(text).size }
  var controllers = read_controllers(controller_sheet(["A,3,4,240"]))
  add_zones(edit controllers, text)
  controllers[0].zones.size
}

test "ditto marks never lose a row, in any column and on any lines" (
  has_ditto: [Bool; 5],
  position: u8,
) {
  notes = has_ditto.map(is_ditto => if is_ditto { "\""[..] } else { "sprays"[..] })
  count = each(Sheet.all).rows_read(notes, position, each("\n", "\r\n")) catch e {
    first = has_ditto.find(true) else panic("a sheet with no quote marks was refused")
    expect e.message.starts_with("line {first + 1}: ") and e.message.contains("quote")
    return
  }

  expect count == 4
}

test "a note is refused just if it spans lines, and has as many commas as separate the headings" {
  (sheet, limit) = each((Sheet.controllers, 4), (Sheet.zones, 10))
  commas = each(0..12)
  gap = each(" ", "\n", "\r\n")
  note = "\"a{",".repeat(commas / 2)}{gap}{",".repeat(commas - commas / 2)}\""
  notes: List<Str> = ["\"Notes, if any\"", "\"two\nlines\"", note, "", ""]
  if gap == " " or commas < limit {
    expect sheet.rows_read(notes, limit) == 4
  } else {
    expect sheet.rows_read(notes, limit) fails e
      and e.message.starts_with("line 4: a quote mark may have swallowed a row")
  }
}

test "ditto marks in different columns are blamed, though their row also lacks a cell" {
  expect read_controllers(
    controller_sheet(["A,3,4,240,\",new", "B,3,4,240,Rain,\"\n"], ["make", "notes"])
  ) fails e and e.message.starts_with("line 2: a quote mark may have swallowed a row")
}
