// Reads the rows of a sheet that a person keeps. It allows for a spreadsheet's habits, and refuses
// the slips that would lose a row or a column without a word.
import csv

pub data SheetError { message: Text }

pub fn error_at(line: Int, problem: Str) -> SheetError {
  SheetError { message: "line {line}: {problem}" }
}

// Returns each row that isn't empty, with its line number. The sheet needs a column for each field
// of a Row, apart from the `optional` ones.
pub fn read_rows<Row: csv.Csv + Owned>(text: Str, optional: [Str]) -> List<(Int, Row)> {
  rows = decode_rows<Row>(text, optional) catch e {
    fail match e {
      SheetError(bad) => bad
      csv.ParseError(bad) => error_at(bad.line, "{bad.kind.message()}")
      csv.RecordError(bad) => {
        hint = if bad.hint.is_empty() { "" } else { " ({bad.hint})" }
        error_at(bad.line, "{bad.column}: {bad.message}{hint}")
      }
    }
  }

  if rows.is_empty() { fail SheetError { message: "there are no rows" } }
  rows
}

// A sheet with several mistakes is refused for the first that these steps meet.
fn decode_rows<Row: csv.Csv + Owned>(text: Str, optional: [Str]) -> List<(Int, Row)> {
  sheet = Sheet.parse(text) else return []
  readable = sheet.without_repeated_extras(csv.column_names<Row>())
  var reader = csv.named_reader(readable, ',')
  sheet.refuse_near_misses(optional)
  reader.rename_columns(heading => column_name(heading))

  options = csv.RecordOptions { allow_missing: optional, trim_cells: true }
  var rows = List<(Int, Row)>()
  while reader.next() {
    if reader.row.all(cell => cell.is_blank()) { continue }
    rows.push((reader.line, reader.decode<Row>(options)))
  }

  rows
}

// Sound CSV in which no row has been swallowed, and its headings as they were typed.
type Sheet { text: Str, headings: List<Text>, header_row: Size }

// Returns none if there isn't even a header.
fn Sheet.parse(text: Str) -> Sheet? {
  var reader = csv.reader(text, ',')
  if not reader.next() { return none }

  sheet = Sheet { text, headings: reader.row, header_row: reader.row_number }
  loop {
    sheet.refuse_swallowed_row(reader.row, reader.line)
    if not reader.next() { return sheet }
  }
}

// Two ditto marks make one quoted cell of all that's between them. One may be in the header.
fn Sheet.refuse_swallowed_row(self, cells: [Text], line: Int) {
  commas = @headings.size - 1
  if cells.any(cell => cell.has('\n') and cell.count(",") >= commas) {
    fail error_at(
      line,
      "a quote mark may have swallowed a row, "
        + "since a cell spans lines and holds at least {commas.with_noun("comma")}",
    )
  }
}

// An optional column under a heading that's nearly right would be skipped without a word.
fn Sheet.refuse_near_misses(self, optional: [Str]) {
  for column in optional {
    if @headings.any(each => column_name(each) == column) { continue }
    heading = @headings.first_where(each => letters(each).contains(letters(column))) else continue
    fail SheetError {
      message: "the heading \"{heading}\" looks like the column {column}. "
        + "Spell it so, or give it another name",
    }
  }
}

// csv.named_reader only takes its names from the text, and refuses any that's repeated. So this
// returns the text with a blank for each repeat that won't be read.
fn Sheet.without_repeated_extras(self, wanted: [Text]) -> Text {
  var seen = Set<Text>(), changes = List<csv.Change>()
  for at, heading in @headings {
    name = column_name(heading)
    if not wanted.has(name) and not seen.add(name) { changes.push(:set(@header_row, at, "")) }
  }

  csv.with_changes(@text, csv.Writer.for_programs(','), changes) catch csv.MissingRow(_) {
    panic("the header is a row")
  }
}

fn column_name(heading: Str) -> Text { heading.trim().lower_ascii() }

// Just the letters a to z, without capitals.
fn letters(text: Str) -> List<u8> { text.lower_ascii().bytes.filter(byte => byte is 'a'..='z') }
