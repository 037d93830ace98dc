import ./evidence { first_hour }
import ./samples { date, delhi }
import ./series { Status }

fn placed(rows: [(Name, Name?, Str)]) -> Placements {
  var places = Placements()
  for (name, place, from) in rows { places.add(name, place, date(from)) }
  places
}

fn pm25_at(area: Neighborhood, day: Str, hour_of_day: Int) -> Status? {
  area.pooled.series[0].hours.get(first_hour(date(day)) + hour_of_day)
}

test "neighborhoods and their monitors come in order of name, even without readings" {
  places = placed([
    ("Van", "Rohini", "2026-11-01"),
    ("Van", "Okhla", "2030-01-01"),
    ("Spare", none, "2026-11-01"),
    ("Depot", "Rohini", "2026-11-01"),
  ])
  areas = gather(Logbook(delhi()), places)
  expect areas.map(area => area.pooled.name) == ["Okhla", "Rohini"]
  expect areas.map(area => area.members.map(each => each.local.name).join(" "))
    == ["Van", "Depot Van"]
}

test "an hour pools the calibrated readings of just the monitors that stand there" {
  var book = Logbook(delhi())
  for day in ["2026-11-01", "2026-11-02"] {
    book.add_reading("Park", "PM2.5", date(day), 0, :measured(20))
    book.add_reading("Van", "PM2.5", date(day), 0, :measured(200))
    book.add_reading("Stray", "PM2.5", date(day), 0, :measured(900))
  }

  book.add_calibration("Van", "PM2.5", date("2026-10-01"), 0.5)
  places = placed([("Park", "Okhla", "2026-11-01"), ("Van", "Okhla", "2026-11-02")])
  okhla = gather(book, places)[0]
  expect pm25_at(okhla, "2026-11-01", 0) == :valid(20)
  expect pm25_at(okhla, "2026-11-02", 0) == :valid(60)
}

test "moving a stuck monitor doesn't end its run" {
  var book = Logbook(delhi())
  for hour in 0..3 {
    book.add_reading("Van", "PM2.5", date("2026-11-01"), 21 + hour, :measured(45))
    book.add_reading("Van", "PM2.5", date("2026-11-02"), hour, :measured(45))
  }

  areas = gather(book, placed([("Van", "Okhla", "2026-11-01"), ("Van", "Rohini", "2026-11-02")]))
  expect areas.map(area => pm25_at(area, "2026-11-01", 23)) == [:stuck(45), none]
  expect areas.map(area => pm25_at(area, "2026-11-02", 0)) == [none, :stuck(45)]
}
