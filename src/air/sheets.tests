import ./samples { date, delhi }
import ./series { Status }

const header = "monitor,time,pollutant,value\n"

// What becomes of a PM2.5 value in the first hour of 1970, where none is a missing hour.
fn status_of(value: Str) -> Status? {
  var book = Logbook(delhi())
  add_readings(edit book, "{header}Okhla,1970-01-01 00:00,PM2.5,{value}\n")
  book.monitors()[0].series[0].hours.get(0)
}

fn readings_refusal(text: Str) -> Text {
  var book = Logbook(delhi())
  add_readings(edit book, text) catch e { return "{e}" }
  "accepted"
}

fn factors_refusal(rows: Str) -> Text {
  var book = Logbook(delhi())
  add_calibrations(edit book, "monitor,pollutant,from,factor\n{rows}") catch e { return "{e}" }
  "accepted"
}

test "an hour with no value is missing, and isn't zero" {
  expect status_of(each("", " ", "-", "NA", "n/a", "NaN", "None", "null")) is none
  expect status_of("0") == :valid(0)
}

test "numbers are read as monitors export them" {
  expect status_of("45.333333333333336") == :valid(45.334)
  expect status_of("60.00000000000001") == :valid(60)
  expect status_of("1.5e2") == :valid(150)
}

test "a wild number is an impossible reading, and doesn't stop the file" {
  expect status_of(each("-999", "65535", "3.4e38", "1e999", "99999999999999999999", "inf", "-inf"))
    == :impossible
}

test "a spreadsheet's export is read" {
  var book = Logbook(delhi())
  add_readings(
    edit book,
    "\u{feff}Value, Pollutant,Note,Time,Monitor\r\n7 , PM2.5,ok,1970-01-02T01:00:00, ओखला\r\n,,,,\r\n",
  )
  add_calibrations(edit book, "Monitor,Pollutant,From,Factor\nओखला,PM2.5,1970-01-02,1.5\n,,,\n")
  expect book.monitors().map(each => each.series[0].valid_at(25)) == [10.5]
}

test "a time has to be the start of a local hour" {
  expect parse_hour("2026-11-01 23:00") == (date("2026-11-01"), 23)
  expect parse_hour(
    each(
      "",
      "2026-11-01",
      "2026-11-01 13:30",
      "2026-11-01 24:00",
      "2026-02-30 01:00",
      "2026-11-01T13:00:00Z",
      "2026-11-01 13:00:01",
    )
  ) is none
}

test "a row that can't be understood is refused with its line" {
  row = "Okhla,2026-11-01 13:00,PM2.5,12\n"
  expect readings_refusal("") == "line 1: there's no column named monitor"
  expect readings_refusal("monitor,time,pollutant\n") == "line 1: there's no column named value"
  expect readings_refusal(header + row.replace(",12", ",1o"))
    == "line 2: the value must be a number, or blank"
  expect readings_refusal(header + row.replace("PM2.5", "PM25"))
    == "line 2: PM25: the standard has no pollutant of this name"
  expect readings_refusal(header + row + row.replace(",12", ",13"))
    == "line 3: PM2.5: this hour already has a different reading"
  expect readings_refusal(header + row.replace("13:00", "1pm")).starts_with("line 2: the time")
  expect readings_refusal(header + row.replace("Okhla", "")).contains("can't be blank")
  expect readings_refusal(header + row.replace("Okhla", "\"a\nb\"")).contains("control character")
}

test "a factor has to be above zero, or it would turn any air clean" {
  expect factors_refusal("Okhla,CO,2026-11-01,{each("0", "-1", "", "1001")}\n").contains("factor")
  expect factors_refusal("Okhla,CO,2026-11-01,1\nOkhla,CO,2026-11-01,2\n")
    == "line 3: CO: this date already has a different factor"
}
