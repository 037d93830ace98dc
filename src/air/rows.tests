import csv
import ./samples { about, date, delhi, hourly, hours_of, logbook_of, monitor_with, placed, row_of }
import ./scale { Concentration }

fn days(first: Str, last: Str) -> Period { Period { first: date(first), last: date(last) } }

fn first_day(hours: [List<Concentration?>]) -> Row { row_of(monitor_with(hours)) }

test "a day with a band gives it, with its index and the pollutant that sets it" {
  expect first_day([hours_of(24, 3), hours_of(24, 260), hours_of(24, 4)]) == Row {
    name: "Okhla",
    date: date("2026-11-01"),
    band: "Poor",
    index: 210,
    pollutant: "PM10",
    standing: :over,
    note: "",
  }
}

test "a day without a band names a pollutant only if that puts it over the limit" {
  unknown = Row {
    name: "Okhla",
    date: date("2026-11-01"),
    band: none,
    index: none,
    pollutant: none,
    standing: :unknown,
    note: "Enough valid hours for 1 pollutant, and a band needs 3.",
  }

  expect first_day([[], hours_of(24, 100)]) == unknown
  expect first_day([[], hours_of(24, 101)]) == Row { ..unknown, pollutant: "PM10", standing: :over }
}

test "a higher proven index goes in the note, and the published one stands" {
  row = first_day([hours_of(15, 900), hours_of(24, 431), hours_of(24, 20), hours_of(24, 10)])
  expect row.band == "Severe" and row.index == 402 and row.pollutant == "PM10"
  expect row.note == "PM2.5 puts the index at 641 or more, but on too few valid hours to set it."
}

test "days with no readings have rows, even a leap day or one at an end of the calendar" {
  silent = monitor_with([])
  expect of_monitor(silent, days("2028-02-28", "2028-03-01")).map(row => "{row.date}")
    == ["2028-02-28", "2028-02-29", "2028-03-01"]

  day = each("0000-01-01", "9999-12-31")
  expect of_monitor(silent, days(day, day)).map(row => row.standing) == [:unknown]
}

test "a neighborhood's note names each hot spot, before the reason that there's no band" {
  book = logbook_of(delhi(), [
    hourly("Market", "PM2.5", about(24, 80)),
    hourly("Park", "PM2.5", about(24, 10)),
    hourly("Depot", "PM2.5", about(24, 70)),
  ])
  places = placed([
    ("Market", "Saket", "2026-11-01"),
    ("Park", "Saket", "2026-11-01"),
    ("Depot", "Saket", "2026-11-01"),
  ])
  saket = neighborhood.gather(book, places)[0]
  [row] = of_neighborhood(saket, days("2026-11-01", "2026-11-01")) else panic("it's one day")
  expect row.name == "Saket" and row.standing == :unknown and row.pollutant is none
  expect row.note
    == [
      "Hot spot: Depot is over the limit.",
      "Hot spot: Market is over the limit.",
      "Enough valid hours for 1 pollutant, and a band needs 3.",
    ].join(" ")
}

fn poor_day() -> Row {
  first_day([hours_of(24, 3), hours_of(24, 260), hours_of(24, 4)])
}

test "a line has an empty cell for whatever the day lacks" {
  expect poor_day().line() == "Okhla,2026-11-01,Poor,210,PM10,over,\n"
  expect first_day([]).line()
    == "Okhla,2026-11-01,,,,unknown,\"Enough valid hours for 0 pollutants, and a band needs 3.\"\n"
}

test "a cell is quoted only for a comma, a quote or a line break" {
  plain = each("", " A ", "=1+1", "007", "a;b\tc", "Ram's", "ओखला", "\u{feff}Okhla")
  expect cell(plain) == plain
  expect cell("a,b") == `"a,b"` and cell(`a"b"`) == `"a""b"""`
  expect cell("a\nb") == "\"a\nb\"" and cell("a\rb") == "\"a\rb\""
}

test "a CSV reader gets back each cell, whatever is in it" (a: Text, b: Text, c: Text, d: Text) {
  extra = each("", ",", `"`, "\n", "\r")
  (name, band, pollutant, note) = (a + extra, extra + b, c + extra + c, d + extra)
  row = Row { ..poor_day(), name, band, pollutant, note }
  expect csv.rows(headings + row.line(), ',')[1..]
    == [[name, "2026-11-01", band, "210", pollutant, "over", note]]
}
