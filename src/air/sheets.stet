// Reads the volunteers' CSV files into a logbook or placements. Each call takes one and returns it
// with the whole sheet added, so a caller is never left with part of a sheet that was refused.
import csv
import time
import ./logbook { Logbook }
import ./placements { Placements }
import ./scale { Name }
import ./screening { Reading }
import ./series { Factor }
import ./standard { Millionths }

pub data BadRow { line: Int, reason: Text }

pub BadRow is Shown {
  fn text(self) -> Text { "line {@line}: {@reason}" }
}

data ReadingRow is csv.Csv { monitor: Name, time: Text, pollutant: Text, value: Text }
data FactorRow is csv.Csv { monitor: Name, pollutant: Text, from: time.Date, factor: Factor }
data PlaceRow is csv.Csv { monitor: Name, neighborhood: Name?, from: time.Date }

// What monitors and spreadsheets write for an hour that has no value.
const no_value: List<Text> = ["", "-", "na", "n/a", "nan", "none", "null"]

// A time zone is refused, since ignoring it would put the hour in the wrong day.
fn parse_hour(text: Str) -> (time.Date, time.Hour)? {
  (day, clock) = if text.has('T') { text.cut('T') } else { text.cut(' ') }
  start = try time.TimeOfDay.parse(try clock)
  if start.minute != 0 or start.second != 0 or start.ms != 0 { return none }
  (try time.Date.parse(day), start.hour)
}

fn parse_reading(text: Str) -> Reading? {
  if Millionths.read(text) is some(value) { return :measured(value) }

  // Exports have numbers such as 45.333333333333336, and a broken sensor may report 3.4e38 or inf.
  number = text.parse_float() catch e {
    is_wild = e is :too_large or text.to_inf_or_nan() is not none
    return if is_wild { :off_scale } else { none }
  }

  if Millionths.from_float(number, :half_up) is some(rounded) {
    :measured(rounded)
  } else {
    :off_scale
  }
}

const line_breaks = ascii_set("\r\n")

// CSV allows a line break between quotes, but then two ditto marks would hide the rows between
// them.
fn refuse_line_breaks(rows: csv.Reader) {
  if rows.row.any(cell => cell.bytes.find_in(line_breaks) is not none) {
    fail BadRow {
      line: rows.line,
      reason: "a cell has a line break in it, so look for a stray quote",
    }
  }
}

// A stray quote can also make the reader fail, many lines later, so that's reported first.
fn next_row(edit rows: csv.Reader) -> Bool {
  has_row = rows.next() catch e {
    refuse_line_breaks(rows)
    if e.kind != :unclosed_quote { fail e }
    fail BadRow { line: rows.line, reason: "a quote isn't closed, so look for a stray quote" }
  }

  if has_row { refuse_line_breaks(rows) }
  has_row
}

fn column_name(heading: Str) -> Text { heading.trim().lower_ascii() }

// The CSV reader refuses a repeated heading unless it's empty, so this empties the repeats of a
// column that's ignored. One of `columns` may not repeat, since either could be the one meant.
fn without_ignored_repeats(text: Str, columns: [Text]) -> Text {
  var headings = csv.reader(text, ','), seen = Set<Text>(), changes = List<csv.Change>()
  if not next_row(edit headings) { return text }
  for i, heading in headings.row {
    name = column_name(heading)
    if seen.has(name) and not columns.has(name) { changes.push(:set(headings.row_number, i, "")) }
    seen.add(name)
  }

  if changes.is_empty() { return text }

  // The rows below the headings are set aside, so that their mistakes are left to `next_row`.
  var body = text
  for _ in 0..headings.line { body = body.cut('\n').1 else "" }
  top = csv.with_changes(
    text.trim_suffix(body),
    csv.Writer.for_programs(','),
    changes,
  ) catch csv.MissingRow(_) {
    panic("the row of headings was just read")
  }

  top + body
}

// Column names are checked first, so that the wrong file is refused even if it has no rows.
fn open_sheet(text: Str, columns: [Text]) -> csv.Reader {
  var rows = csv.named_reader(text, ',')
  rows.rename_columns(name => column_name(name))
  for column in columns {
    if not rows.names.has(column) {
      fail BadRow { line: 1, reason: "there's no column named {column}" }
    }
  }

  rows
}

// Why a row is refused. `for_each_row` adds its line.
data RowError { reason: Text }

// Passes on each row that isn't empty, and stops at the first that's refused.
fn for_each_row<Row: csv.Csv + Owned>(text: Str, add: fn(Row) fails RowError) {
  columns = csv.column_names<Row>()
  sheet = without_ignored_repeats(text, columns)
  var rows = open_sheet(sheet, columns)
  while next_row(edit rows) {
    if rows.row.all(cell => cell.is_blank()) { continue }
    row = rows.decode<Row>(csv.RecordOptions { trim_cells: true })
    add(row) catch e { fail BadRow { line: rows.line, reason: e.reason } }
  }
}

// The columns are monitor, time, pollutant and value.
pub fn with_readings(take book: Logbook, text: Str) -> Logbook {
  for_each_row<ReadingRow>(text, row => {
    (date, hour) = parse_hour(row.time) else fail RowError {
      reason: "the time must be the start of a local hour, as in 2026-11-01 13:00",
    }

    var reading: Reading? = none
    if not no_value.has(row.value.lower_ascii()) {
      reading = parse_reading(row.value)
        else fail RowError { reason: "the value must be a number, or blank" }
    }

    book.add_reading(row.monitor, row.pollutant, date, hour, reading) catch e {
      fail RowError { reason: "{row.pollutant}: {e.message}" }
    }
  })

  book
}

// The columns are monitor, pollutant, from and factor.
pub fn with_calibrations(take book: Logbook, text: Str) -> Logbook {
  for_each_row<FactorRow>(text, row => {
    book.add_calibration(row.monitor, row.pollutant, row.from, row.factor) catch e {
      fail RowError { reason: "{row.pollutant}: {e.message}" }
    }
  })

  book
}

// The columns are monitor, neighborhood and from. A blank neighborhood means nowhere.
pub fn with_placements(take places: Placements, text: Str) -> Placements {
  for_each_row<PlaceRow>(text, row => {
    places.add(row.monitor, row.neighborhood, row.from) catch _ {
      fail RowError { reason: "{row.monitor}: this date already has a different neighborhood" }
    }
  })

  places
}
