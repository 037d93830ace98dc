import ./samples { date, delhi }

fn pm25_at(station: Monitor, day: Str, hour_of_day: Int) -> scale.Concentration? {
  station.series[0].valid_at(first_hour(date(day)) + hour_of_day)
}

test "a factor applies to one pollutant at one monitor, from its date on" {
  var book = Logbook(delhi())
  book.add_reading("Rohini", "PM2.5", date("2026-11-02"), 0, :measured(100))
  book.add_reading("Okhla", "PM2.5", date("2026-11-02"), 0, :measured(100))
  book.add_reading("Okhla", "PM2.5", date("2026-11-01"), 23, :measured(100))
  book.add_calibration("Okhla", "PM2.5", date("2026-11-02"), 0.8)
  book.add_calibration("Rohini", "PM10", date("2026-01-01"), 3)

  [okhla, rohini] = book.monitors() else panic("there are two monitors")
  expect pm25_at(okhla, "2026-11-01", 23) == 100
  expect pm25_at(okhla, "2026-11-02", 0) == 80
  expect pm25_at(rohini, "2026-11-02", 0) == 100
}

test "a later factor leaves the days before it alone, whichever is added first" {
  var book = Logbook(delhi())
  for day in ["2026-09-30", "2026-11-02", "2026-12-01"] {
    book.add_reading("Okhla", "PM2.5", date(day), 0, :measured(51))
  }

  var factors: List<(time.Date, Factor)> = [(date("2026-10-01"), 1.5), (date("2026-12-01"), 0.9)]
  if each(false, true) { factors.reverse() }
  for (from, factor) in factors { book.add_calibration("Okhla", "PM2.5", from, factor) }

  okhla = book.monitors()[0]
  expect pm25_at(okhla, "2026-09-30", 0) == 51
  expect pm25_at(okhla, "2026-11-02", 0) == 76.5
  expect pm25_at(okhla, "2026-12-01", 0) == 45.9
}

test "a repeat counts once, and a contradiction is refused" {
  var book = Logbook(delhi())
  day = date("2026-11-01")
  for _ in 0..10 {
    book.add_reading("Okhla", "PM2.5", day, 9, :measured(100))
    book.add_calibration("Okhla", "PM2.5", day, 2)
  }

  book.add_reading("Okhla", "PM2.5", day, 9, none)
  expect book.add_reading("Okhla", "PM2.5", day, 9, :measured(10)) fails :conflicting_reading
  expect book.add_calibration("Okhla", "PM2.5", day, 3) fails :conflicting_factor
  expect pm25_at(book.monitors()[0], "2026-11-01", 9) == 200
}

test "an unknown pollutant is refused, and leaves no trace" {
  var book = Logbook(delhi())
  day = date("2026-11-01")
  expect book.add_reading("Okhla", "PM25", day, 0, :measured(1)) fails :unknown_pollutant
  expect book.add_calibration("Okhla", "PM25", day, 1) fails :unknown_pollutant
  expect book.monitors().is_empty() and book.period is none
}

test "a silent monitor is still reported on" {
  var book = Logbook(delhi())
  book.add_calibration("Rohini", "CO", date("2020-01-01"), 1.1)
  book.add_reading("Okhla", "CO", date("2026-11-05"), 0, none)
  book.add_reading("Okhla", "CO", date("2026-11-01"), 0, none)
  expect book.monitors().map(each => each.name) == ["Okhla", "Rohini"]
  expect book.period == Period { first: date("2026-11-01"), last: date("2026-11-05") }
}
