import ./evidence { first_hour }
import ./samples { date, delhi }
import ./series { Status }
import ./standard { Millionths }

fn placed(rows: [(Name, Name?, Str)]) -> Placements {
  var places = Placements()
  for (name, place, from) in rows { places.add(name, place, date(from)) }
  places
}

fn pm25_at(area: Neighborhood, day: Str, hour_of_day: Int) -> Status? {
  area.pooled.series[0].hours.get(first_hour(date(day)) + hour_of_day)
}

test "neighborhoods and their monitors come in order of name, even without readings" {
  places = placed([
    ("Van", "Rohini", "2026-11-01"),
    ("Van", "Okhla", "2030-01-01"),
    ("Spare", none, "2026-11-01"),
    ("Depot", "Rohini", "2026-11-01"),
  ])
  areas = gather(Logbook(delhi()), places)
  expect areas.map(area => area.pooled.name) == ["Okhla", "Rohini"]
  expect areas.map(area => area.members.map(each => each.local.name).join(" "))
    == ["Van", "Depot Van"]
}

test "an hour pools the calibrated readings of just the monitors that stand there" {
  var book = Logbook(delhi())
  for day in ["2026-11-01", "2026-11-02"] {
    book.add_reading("Park", "PM2.5", date(day), 0, :measured(20))
    book.add_reading("Van", "PM2.5", date(day), 0, :measured(200))
    book.add_reading("Stray", "PM2.5", date(day), 0, :measured(900))
  }

  book.add_calibration("Van", "PM2.5", date("2026-10-01"), 0.5)
  places = placed([("Park", "Okhla", "2026-11-01"), ("Van", "Okhla", "2026-11-02")])
  okhla = gather(book, places)[0]
  expect pm25_at(okhla, "2026-11-01", 0) == :valid(20)
  expect pm25_at(okhla, "2026-11-02", 0) == :valid(60)
}

test "moving a stuck monitor doesn't end its run" {
  var book = Logbook(delhi())
  for hour in 0..3 {
    book.add_reading("Van", "PM2.5", date("2026-11-01"), 21 + hour, :measured(45))
    book.add_reading("Van", "PM2.5", date("2026-11-02"), hour, :measured(45))
  }

  areas = gather(book, placed([("Van", "Okhla", "2026-11-01"), ("Van", "Rohini", "2026-11-02")]))
  expect areas.map(area => pm25_at(area, "2026-11-01", 23)) == [:stuck(45), none]
  expect areas.map(area => pm25_at(area, "2026-11-02", 0)) == [none, :stuck(45)]
}

// Adds a whole day that averages `level`, and varies enough not to be stuck.
fn add_day(edit book: Logbook, name: Name, pollutant: Str, day: Str, level: Int) {
  for hour in 0..24 {
    value = Millionths(if hour % 2 == 0 { level - 1 } else { level + 1 })
    book.add_reading(name, pollutant, date(day), hour, :measured(value))
  }
}

fn one_pollutant_is_enough() -> Logbook {
  Logbook(Standard { ..delhi(), min_pollutants: 1, needs_one_of: [] })
}

test "a monitor that's over is a hot spot unless its neighborhood is too, and a day counts once" {
  var book = one_pollutant_is_enough()
  days: List<Str> = ["2026-11-01", "2026-11-02", "2026-11-03"]
  for i, day in days {
    add_day(edit book, "Park", "PM2.5", day, 10)
    add_day(edit book, "Market", "PM2.5", day, [70, 200, 60][i])
    add_day(edit book, "Depot", "PM2.5", day, [61, 200, 60][i])
  }

  places = placed([
    ("Park", "Okhla", "2026-10-01"),
    ("Market", "Okhla", "2026-10-01"),
    ("Depot", "Okhla", "2026-10-01"),
  ])
  okhla = gather(book, places)[0]
  expect days.map(day => okhla.bulletin(date(day)).hot_spots.join(" ")) == ["Depot Market", "", ""]
  expect okhla.tally(Period { first: date("2026-11-01"), last: date("2026-11-04") })
    == NeighborhoodTally { pooled: Tally { within: 2, over: 1, unknown: 1 }, hot_spot_days: 1 }
}

test "a dirty evening counts against a monitor only if it stays where it was" {
  var book = one_pollutant_is_enough()
  for name in ["Van", "Market"] { add_day(edit book, Name(name), "O3", "2026-11-01", 150) }
  for name in ["Park", "School"] { add_day(edit book, Name(name), "O3", "2026-11-01", 2) }
  places = placed([
    ("Market", "Okhla", "2026-10-01"),
    ("Park", "Okhla", "2026-10-01"),
    ("School", "Okhla", "2026-10-01"),
    ("Van", "Okhla", "2026-10-01"),
    ("Van", "Rohini", "2026-11-02"),
  ])
  [okhla, rohini] = gather(book, places).map(area => area.bulletin(date("2026-11-02")))
    else panic("there are two neighborhoods")

  expect okhla.pooled.standing == :unknown and okhla.hot_spots == ["Market"]
  expect okhla.monitors.map(each => each.name) == ["Market", "Park", "School"]
  expect rohini.monitors.map(each => (each.name, each.bulletin.standing)) == [("Van", :unknown)]
  expect rohini.hot_spots.is_empty()
}
