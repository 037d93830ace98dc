import ./samples { date, delhi }
import ./series { Status }

const header = "monitor,time,pollutant,value\n"

// What becomes of a PM2.5 value in the first hour of 1970, where none is a missing hour.
fn status_of(value: Str) -> Status? {
  var book = Logbook(delhi())
  book = with_readings(book, "{header}Okhla,1970-01-01 00:00,PM2.5,{value}\n")
  book.monitors()[0].series[0].hours.get(0)
}

fn readings_refusal(text: Str) -> Text {
  _ = with_readings(Logbook(delhi()), text) catch e { return "{e}" }
  "accepted"
}

fn factors_refusal(rows: Str) -> Text {
  factor_sheet_refusal("monitor,pollutant,from,factor\n{rows}")
}

fn factor_sheet_refusal(text: Str) -> Text {
  _ = with_calibrations(Logbook(delhi()), text) catch e { return "{e}" }
  "accepted"
}

const places_header = "monitor,neighborhood,from\n"

fn places_refusal(text: Str) -> Text {
  _ = with_placements(Placements(), text) catch e { return "{e}" }
  "accepted"
}

test "an hour with no value is missing, and isn't zero" {
  expect status_of(each("", " ", "-", "NA", "n/a", "NaN", "None", "null")) is none
  expect status_of("0") == :valid(0)
}

test "numbers are read as monitors export them" {
  expect status_of("45.333333333333336") == :valid(45.334)
  expect status_of("60.00000000000001") == :valid(60)
  expect status_of("1.5e2") == :valid(150)
}

test "a reading is kept to the nearest millionth" {
  expect parse_reading("7.0000004") == :measured(7)
  expect parse_reading("7.0000006") == :measured(7.000001)
}

test "a wild number is an impossible reading, and doesn't stop the file" {
  expect status_of(each("-999", "65535", "3.4e38", "1e999", "99999999999999999999", "inf", "-inf"))
    == :impossible
}

test "a spreadsheet's export is read" {
  var book = Logbook(delhi())
  book = with_readings(
    book,
    "\u{feff}Value, Pollutant,Note,Time,Monitor\r\n7 , PM2.5,ok,1970-01-02T01:00:00, ओखला\r\n,,,,\r\n",
  )
  book = with_calibrations(book, "Monitor,Pollutant,From,Factor\nओखला,PM2.5,1970-01-02,1.5\n,,,\n")
  expect book.monitors().map(each => each.series[0].valid_at(25)) == [10.5]
}

test "a time has to be the start of a local hour" {
  expect parse_hour("2026-11-01 23:00") == (date("2026-11-01"), 23)
  expect parse_hour(
    each(
      "",
      "2026-11-01",
      "2026-11-01 13:30",
      "2026-11-01 24:00",
      "2026-02-30 01:00",
      "2026-11-01T13:00:00Z",
      "2026-11-01 13:00:01",
      "2026-11-01 13:00:00.001",
      "2026-11-01T13:00+05:30",
    )
  ) is none
}

test "a row that can't be understood is refused with its line" {
  row = "Okhla,2026-11-01 13:00,PM2.5,12\n"
  expect readings_refusal("") == "line 1: there's no column named monitor"
  expect readings_refusal("monitor,time,pollutant\n") == "line 1: there's no column named value"
  expect readings_refusal(header + row.replace(",12", ",1o"))
    == "line 2: the value must be a number, or blank"
  expect readings_refusal(header + row.replace("PM2.5", "PM25"))
    == "line 2: PM25: the standard has no pollutant of this name"
  expect readings_refusal(header + row + row.replace(",12", ",13"))
    == "line 3: PM2.5: this hour already has a different reading"
  expect readings_refusal(header + row.replace("13:00", "1pm")).starts_with("line 2: the time")
  expect readings_refusal(header + row.replace("Okhla", "")).contains("can't be blank")
  expect readings_refusal(header + row.replace("Okhla", "\"a\tb\"")).contains("control character")
}

test "a factor has to be above zero, or it would turn any air clean" {
  expect factors_refusal("Okhla,CO,2026-11-01,{each("0", "-1", "", "1001")}\n").contains("factor")
  expect factors_refusal("Okhla,CO,2026-11-01,1\nOkhla,CO,2026-11-01,2\n")
    == "line 3: CO: this date already has a different factor"
}

test "a factor may be up to 1,000, with up to six places" {
  expect factors_refusal("Okhla,CO,2026-11-01,{each("1000", "0.000001")}\n") == "accepted"
  expect factors_refusal("Okhla,CO,2026-11-01,{each("1000.000001", "1.0000001")}\n")
    .contains("factor")
}

test "a factor for a pollutant that isn't in the standard is refused" {
  expect factors_refusal("Okhla,co,2026-11-01,2\n")
    == "line 2: co: the standard has no pollutant of this name"
}

test "the rows after an empty one are still read, and keep their line numbers" {
  expect readings_refusal("{header},,,\nOkhla,2026-11-01 13:00,PM2.5,x\n")
    == "line 3: the value must be a number, or blank"
  expect factors_refusal(",,,\nOkhla,co,2026-11-01,2\n").starts_with("line 3: co:")
}

test "spaces around a cell aren't part of a name, but its case is" {
  var book = Logbook(delhi())
  book = with_readings(book, "{header}Okhla,1970-01-01 00:00,PM2.5,10\n")
  book = with_calibrations(
    book,
    "monitor,pollutant,from,factor\n Okhla , PM2.5 ,1970-01-01, 2\nokhla,PM2.5,1970-01-01,3\n",
  )
  expect book.monitors().map(each => each.name) == ["Okhla", "okhla"]
  expect book.monitors()[0].series[0].valid_at(0) == 20
}

test "a row or a header that could be read in two ways is refused" {
  // It may be 1,234, which mustn't pass for 1.
  expect readings_refusal("{header}Okhla,2026-11-01 13:00,PM2.5,1,234\n")
    .contains("number of cells")
  expect readings_refusal("monitor,time,pollutant,value,Value\n").contains("the same name")
}

test "the rows before a mistake aren't published" {
  book = Logbook(delhi())
  var text = Text(header)
  for hour in 0..24 {
    smog = if hour < 16 { "{20 + hour % 2}" } else if hour == 16 { "9oo" } else { "{900 + hour}" }
    for name in ["PM2.5", "PM10", "NO2"] {
      text += "Okhla,2026-11-01 {hour.zero_pad(2)}:00,{name},{smog}\n"
    }
  }

  expect with_readings(book, text) fails BadRow { line: 50, .. }
  expect book.monitors().map(each => each.bulletin(date("2026-11-01")).standing) == []
}

type Station = okhla | rohini
type Row { station: Station, slot: Slot }
type Slot = Int where 1 <= it <= 4

table Mistake | reading: Str                  | factor: Str {
  bad_number  | "okhla,2026-11-09 00:00,CO,x" | "okhla,CO,2026-11-09,x"
  bad_name    | "okhla,2026-11-09 00:00,co,1" | "okhla,co,2026-11-09,1"
  short_row   | "okhla"                       | "okhla"
  open_quote  | "\"okhla"                     | "\"okhla"
  conflicting | "okhla,2026-11-01 00:00,CO,2" | "okhla,CO,2026-10-01,3"
}

test "a refused sheet leaves the logbook as it was, wherever its mistake is" (
  rows: List<Row>,
  mistake: Mistake,
  position: u8,
) {
  var book = Logbook(delhi())
  book.add_reading("okhla", "CO", date("2026-11-01"), 0, :measured(1))
  book.add_calibration("okhla", "CO", date("2026-10-01"), 2)
  before = book.monitors()
  period = book.period

  var readings = rows.map(row => "{row.station},2026-11-0{row.slot} 05:00,CO,7")
  var factors = rows.map(row => "{row.station},CO,2026-11-0{row.slot},5")
  at = Int(position) % (rows.size + 1)
  readings.insert(at, mistake.reading)
  factors.insert(at, mistake.factor)

  var refusals = 0
  book = with_readings(book, header + readings.join("\n")) catch _ {
    refusals += 1
    book
  }

  book = with_calibrations(book, "monitor,pollutant,from,factor\n{factors.join("\n")}") catch _ {
    refusals += 1
    book
  }

  expect refusals == 2
  expect book.monitors() == before and book.period == period
}

test "columns that are ignored may share a name" {
  expect readings_refusal(
    "monitor,time,Flag,pollutant,value,Flag\nOkhla,2026-11-01 13:00,a,CO,1,b\n"
  ) == "accepted"
}

table Heading | cell: Str {
  flag        | "Flag"
  lower_flag  | " flag"
  empty       | ""
  space       | " "
  quoted      | "\"Note, if any\""
}

// A sheet of one row, with each extra column put in at its position.
fn widened(heading: Str, row: Str, extras: [(Heading, u8)]) -> Text {
  var names = heading.split(',').map(name => Text(name))
  var cells = row.split(',').map(cell => Text(cell))
  for (extra, position) in extras {
    at = Int(position) % (names.size + 1)
    names.insert(at, extra.cell)
    cells.insert(at, "99")
  }

  "{names.join(",")}\n{cells.join(",")}\n"
}

test "other columns make no difference, whatever they're called" (extras: List<(Heading, u8)>) {
  readings = widened("monitor,time,pollutant,value", "Okhla,1970-01-01 00:00,PM2.5,7", extras)
  factors = widened("monitor,pollutant,from,factor", "Okhla,PM2.5,1970-01-01,2", extras)
  book = with_calibrations(with_readings(Logbook(delhi()), readings), factors)
  expect book.monitors().map(each => (each.name, each.series[0].valid_at(0))) == [("Okhla", 14)]
}

table LineBreak | bytes: Str {
  lf            | "\n"
  cr_lf         | "\r\n"
  cr            | "\r"
}

// A cell's closing quote may be a second ditto mark, or one that belongs to some other cell.
table Closing    | bytes: Str {
  ditto          | `"`
  quoted_note    | `"smoke"`
  earlier_column | `",smoke`
}

type Break { row: u8, column: u8, kind: LineBreak, closing: Closing }

// Returns the sheet with a line break at the end of one cell, and the refusal that it should get.
fn broken(take lines: List<Text>, at: Break) -> (Text, Text) {
  row = Int(at.row) % lines.size
  var cells = lines[row].split(',').map(cell => Text(cell))
  column = Int(at.column) % cells.size
  cells[column] = "\"{cells[column]}{at.kind.bytes}{at.closing.bytes}"
  lines[row] = cells.join(",")
  (lines.join("\n"), "line {row + 1}: a cell has a line break in it, so look for a stray quote")
}

test "a line break in any cell or heading is refused, at the line where its row begins" (
  at: Break,
) {
  extras = each("note,flag", "note,note")
  reading = "Okhla,2026-11-01 13:00,CO,1,a,b"
  (readings, reason) =
    broken(["", "monitor,time,pollutant,value,{extras}", reading, "", ",,,,,", reading], at)
  expect readings_refusal(readings) == reason

  factor = "Okhla,CO,2026-11-01,2,a,b"
  (factors, factors_reason) =
    broken(["monitor,pollutant,from,factor,{extras}", factor, "", ",,,,,", factor], at)
  expect factor_sheet_refusal(factors) == factors_reason

  place = "Van,Okhla,2026-11-01,a,b"
  (places, places_reason) =
    broken(["monitor,neighborhood,from,{extras}", place, "", ",,,,", place], at)
  expect places_refusal(places) == places_reason
}

test "a lone ditto mark is refused at its own line" {
  row = "Okhla,2026-11-01 13:00,CO,1"
  expect readings_refusal("monitor,time,pollutant,value,note\n{row},a\n{row},\"\n{row},b\n")
    == "line 3: a quote isn't closed, so look for a stray quote"
}

test "quotes that close on their own line are still read" {
  expect readings_refusal(
    "\u{feff}monitor,time,pollutant,value,note,\"note\"\r\n\"Okhla\",2026-11-01 13:00,CO,1,\"a, b\",\"\"\"\"\r\n"
  ) == "accepted"
}

test "a spreadsheet's export of neighborhoods is read, and a blank one means nowhere" {
  places = with_placements(
    Placements(),
    "\u{feff}From,Note, Neighborhood,note,Monitor\r\n1970-01-01,a, ओखला ,b, Van\r\n,,,,\r\n"
      + "1970-01-02,a,{each("", " ", "\t", `""`, `" "`)},b,Van\r\n",
  )
  itinerary = places.itinerary("Van")
  expect itinerary.place_at(23) == "ओखला" and itinerary.place_at(24) is none
}

test "a row of neighborhoods that can't be understood is refused with its line" {
  row = "Van,Okhla,2026-11-01\n"
  expect places_refusal("monitor,from\n") == "line 1: there's no column named neighborhood"
  expect places_refusal("monitor,neighborhood,from,From\n").contains("the same name")
  expect places_refusal(places_header + row + row) == "accepted"
  expect places_refusal(places_header + row + ",,\n" + row.replace("Okhla", each("okhla", "")))
    == "line 4: Van: this date already has a different neighborhood"

  mistake = each(",Okhla,2026-11-01", "Van,Okhla,", "Van,Okhla,2026-02-30", "Van,a\tb,2026-11-01")
  expect places_refusal(places_header + mistake).ends_with(", on line 2")
}
