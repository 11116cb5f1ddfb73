// Reads the two CSV files: one of controllers, and one of zones.
import csv
import unicode
import ./own_hours { OwnHours }
import ./site {
  Controller, DayCount, Delay, Flow, Limits, Minutes, Positive, Schedule, StartCount, Zone,
  default_limits,
}
import ./week { ClockTime, Days, Step }

pub data SheetError { message: Text }

type Name = Text where is_name(it), "must be a name on one line"

fn is_name(text: Str) -> Bool {
  not text.is_blank() and not text.chars.any(letter => letter.is_unsafe_to_print())
}

data ControllerRow {
  controller: Name,
  programs: Positive,
  starts: StartCount,
  max_minutes: Minutes,
  start_step: Step?,
  delay: Delay?,
  long_step: Step?,
}

const optional_columns: [Str; 4] = ["start_step", "delay", "long_step", "own_hours"]

data ZoneRow {
  zone: Name,
  controller: Name,
  valve: Positive,
  flow: Flow,
  days: Days,
  starts: Text,
  minutes: Minutes,
  max_run: Minutes,
  soak: Minutes?,
  max_gap: DayCount?,
  own_hours: OwnHours?,
}

ControllerRow is csv.Csv
ZoneRow is csv.Csv

// The controllers have no zones yet.
pub fn read_controllers(text: Str) -> List<Controller> {
  var controllers = List<Controller>()
  for (line, row) in read_rows<ControllerRow>(text) {
    if find_controller(controllers, row.controller) is not none {
      fail error_at(line, "{row.controller} is listed twice")
    }

    controllers.push(Controller {
      name: row.controller,
      max_programs: row.programs,
      max_starts: row.starts,
      max_minutes: row.max_minutes,
      limits: Limits {
        start_step: row.start_step else default_limits.start_step,
        delay: row.delay else default_limits.delay,
        long_step: row.long_step else default_limits.long_step,
      },
      zones: [],
    })
  }

  controllers
}

pub fn add_zones(edit controllers: List<Controller>, text: Str) {
  for (line, row) in read_rows<ZoneRow>(text) {
    index = find_controller(controllers, row.controller)
      else fail error_at(line, "no controller is called {row.controller}")
    edit controller = controllers[index]
    if controller.zones.first_where(zone => zone.valve == row.valve) is some(other) {
      fail error_at(line, "valve {row.valve} of {controller.name} already waters {other.name}")
    }

    position = controller.zones.partition_point(zone => zone.valve < row.valve)
    controller.zones.insert(position, read_zone(row, line))
  }
}

fn find_controller(controllers: [Controller], name: Str) -> Int? {
  key = unicode.name_key(name)
  controllers.find_where(controller => unicode.name_key(controller.name) == key)
}

fn read_zone(row: ZoneRow, line: Int) -> Zone {
  starts = read_starts(row.starts)
    else fail error_at(line, "starts: must be times on the 24-hour clock, such as 05:00 05:40")
  pause = week.shortest_interval(row.days, starts) - row.minutes
  if pause < 0 {
    fail error_at(line, "one run starts before the one before it has ended")
  }

  // Without a known pause, two short runs could follow so closely that they act as one long one.
  old_soak = if starts.size > 1 { Minutes.of(pause) } else { none }
  soak = (row.soak else old_soak)
    else fail error_at(line, "soak can't be blank, since the old schedule shows no soaking pause")

  Zone {
    name: row.zone,
    valve: row.valve,
    flow: row.flow,
    before: Schedule { days: row.days, starts, minutes: row.minutes },
    max_run: row.max_run,
    soak,
    max_gap: row.max_gap else min(row.days.longest_gap() + 1, 7),
    own_hours: row.own_hours,
    is_soak_blank: row.soak is none,
  }
}

fn read_starts(text: Str) -> List<ClockTime>? {
  var starts = List<ClockTime>()
  for item in week.list_items(text) { starts.push(try week.read_clock(item)) }
  if starts.is_empty() { none } else { starts.sorted() }
}

// Returns each row that isn't empty, with its line number.
fn read_rows<Row: csv.Csv + Owned>(text: Str) -> List<(Int, Row)> {
  var rows = List<(Int, Row)>()
  {
    refuse_swallowed_rows(text)
    wanted = csv.column_names<Row>()
    sheet = without_repeated_extras(text, wanted)
    var reader = csv.named_reader(sheet, ',')
    refuse_near_misses(reader.names, wanted)
    reader.rename_columns(heading => column_name(heading))
    while reader.next() {
      if reader.row.all(cell => cell.is_blank()) { continue }
      options = csv.RecordOptions { allow_missing: optional_columns, trim_cells: true }
      rows.push((reader.line, reader.decode<Row>(options)))
    }
  } catch e {
    fail match e {
      SheetError(bad) => bad
      csv.ParseError(bad) => error_at(bad.line, "{bad.kind.message()}")
      csv.RecordError(bad) => {
        hint = if bad.hint.is_empty() { "" } else { " ({bad.hint})" }
        error_at(bad.line, "{bad.column}: {bad.message}{hint}")
      }
    }
  }

  if rows.is_empty() { fail SheetError { message: "there are no rows" } }
  rows
}

fn column_name(heading: Str) -> Text { heading.trim().lower_ascii() }

// Two ditto marks make one quoted cell of all that's between them. One may be in the header.
fn refuse_swallowed_rows(text: Str) {
  var reader = csv.reader(text, ',')
  if not reader.next() { return }

  commas = reader.row.size - 1
  loop {
    if reader.row.any(cell => cell.has('\n') and cell.count(",") >= commas) {
      fail error_at(
        reader.line,
        "a quote mark may have swallowed a row, "
          + "since a cell spans lines and holds at least {commas.with_noun("comma")}",
      )
    }

    if not reader.next() { return }
  }
}

// An optional column under a heading that's nearly right would be skipped without a word.
fn refuse_near_misses(headings: [Text], wanted: [Text]) {
  for column in optional_columns {
    if not wanted.has(column) or headings.any(each => column_name(each) == column) { continue }
    heading = headings.first_where(each => letters(each).contains(letters(column))) else continue
    fail SheetError {
      message: "the heading \"{heading}\" looks like the column {column}. "
        + "Spell it so, or give it another name",
    }
  }
}

// Just the letters a to z, without capitals.
fn letters(text: Str) -> List<u8> { text.lower_ascii().bytes.filter(byte => byte is 'a'..='z') }

// The reader refuses any heading that's repeated, so this blanks the repeats that won't be read.
fn without_repeated_extras(text: Str, wanted: [Text]) -> Text {
  var header = csv.reader(text, ','), seen = Set<Text>(), changes = List<csv.Change>()
  if not header.next() { return text }

  for at, heading in header.row {
    name = column_name(heading)
    if not wanted.has(name) and not seen.add(name) { changes.push(:set(header.row_number, at, "")) }
  }

  csv.with_changes(text, csv.Writer.for_programs(','), changes) catch csv.MissingRow(_) {
    panic("the header is a row")
  }
}

fn error_at(line: Int, problem: Str) -> SheetError {
  SheetError { message: "line {line}: {problem}" }
}
