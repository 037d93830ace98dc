import ./clock { first_hour }
import ./samples { about, date, delhi, hourly, logbook_of, placed, standard_of }
import ./series { Status }

fn pm25_at(area: Neighborhood, day: Str, hour_of_day: Int) -> Status? {
  area.pooled.series[0].hours.get(first_hour(date(day)) + hour_of_day)
}

test "neighborhoods and their monitors come in order of name, even without readings" {
  places = placed([
    ("Van", "Rohini", "2026-11-01"),
    ("Van", "Okhla", "2030-01-01"),
    ("Spare", none, "2026-11-01"),
    ("Depot", "Rohini", "2026-11-01"),
  ])
  areas = gather(Logbook(delhi()), places)
  expect areas.map(area => area.pooled.name) == ["Okhla", "Rohini"]
  expect areas.map(area => area.members.map(each => each.local.name).join(" "))
    == ["Van", "Depot Van"]
}

test "an hour pools the calibrated readings of just the monitors that stand there" {
  var book = Logbook(delhi())
  for day in ["2026-11-01", "2026-11-02"] {
    book.add_reading("Park", "PM2.5", date(day), 0, :measured(20))
    book.add_reading("Van", "PM2.5", date(day), 0, :measured(200))
    book.add_reading("Stray", "PM2.5", date(day), 0, :measured(900))
  }

  book.add_calibration("Van", "PM2.5", date("2026-10-01"), 0.5)
  places = placed([("Park", "Okhla", "2026-11-01"), ("Van", "Okhla", "2026-11-02")])
  okhla = gather(book, places)[0]
  expect pm25_at(okhla, "2026-11-01", 0) == :valid(20)
  expect pm25_at(okhla, "2026-11-02", 0) == :valid(60)
}

test "moving a stuck monitor doesn't end its run" {
  var book = Logbook(delhi())
  for hour in 0..3 {
    book.add_reading("Van", "PM2.5", date("2026-11-01"), 21 + hour, :measured(45))
    book.add_reading("Van", "PM2.5", date("2026-11-02"), hour, :measured(45))
  }

  areas = gather(book, placed([("Van", "Okhla", "2026-11-01"), ("Van", "Rohini", "2026-11-02")]))
  expect areas.map(area => pm25_at(area, "2026-11-01", 23)) == [:stuck(45), none]
  expect areas.map(area => pm25_at(area, "2026-11-02", 0)) == [none, :stuck(45)]
}

test "a monitor that's over is a hot spot unless its neighborhood is too, and a day counts once" {
  days: List<Str> = ["2026-11-01", "2026-11-02", "2026-11-03"]
  book = logbook_of(standard_of(["PM2.5"]), [
    hourly("Park", "PM2.5", about(72, 10)),
    hourly("Market", "PM2.5", about(24, 70) + about(24, 200) + about(24, 60)),
    hourly("Depot", "PM2.5", about(24, 61) + about(24, 200) + about(24, 60)),
  ])
  places = placed([
    ("Park", "Okhla", "2026-10-01"),
    ("Market", "Okhla", "2026-10-01"),
    ("Depot", "Okhla", "2026-10-01"),
  ])
  okhla = gather(book, places)[0]
  expect days.map(day => okhla.bulletin(date(day)).hot_spots.join(" ")) == ["Depot Market", "", ""]
  expect okhla.tally(Period { first: date("2026-11-01"), last: date("2026-11-04") })
    == NeighborhoodTally { pooled: Tally { within: 2, over: 1, unknown: 1 }, hot_spot_days: 1 }
}

test "a dirty evening counts against a monitor only if it stays where it was" {
  book = logbook_of(standard_of(["O3"]), [
    hourly("Van", "O3", about(24, 150)),
    hourly("Market", "O3", about(24, 150)),
    hourly("Park", "O3", about(24, 2)),
    hourly("School", "O3", about(24, 2)),
  ])
  places = placed([
    ("Market", "Okhla", "2026-10-01"),
    ("Park", "Okhla", "2026-10-01"),
    ("School", "Okhla", "2026-10-01"),
    ("Van", "Okhla", "2026-10-01"),
    ("Van", "Rohini", "2026-11-02"),
  ])
  [okhla, rohini] = gather(book, places).map(area => area.bulletin(date("2026-11-02")))
    else panic("there are two neighborhoods")

  expect okhla.pooled.standing == :unknown and okhla.hot_spots == ["Market"]
  expect okhla.monitors.map(each => each.name) == ["Market", "Park", "School"]
  expect rohini.monitors.map(each => (each.name, each.bulletin.standing)) == [("Van", :unknown)]
  expect rohini.hot_spots.is_empty()
}
