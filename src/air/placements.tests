import ./samples { date }

fn place_of(places: Placements, monitor_name: Name, day: Str, hour_of_day: Int) -> Text {
  itinerary = places.itinerary(monitor_name)
  itinerary.place_at(first_hour(date(day)) + hour_of_day) else "nowhere"
}

test "a monitor stands where its latest row puts it, whichever is added first" {
  var rows: List<(Name?, Str)> = [
    ("Okhla", "2026-11-01"),
    (none, "2026-11-05"),
    ("Rohini", "2026-11-03"),
  ]
  if each(false, true) { rows.reverse() }
  var places = Placements()
  for (neighborhood, from) in rows { places.add("Van", neighborhood, date(from)) }

  expect place_of(places, "Van", "2026-10-31", 23) == "nowhere"
  expect place_of(places, "Van", "2026-11-01", 0) == "Okhla"
  expect place_of(places, "Van", "2026-11-02", 23) == "Okhla"
  expect place_of(places, "Van", "2026-11-03", 0) == "Rohini"
  expect place_of(places, "Van", "2026-11-05", 0) == "nowhere"
  expect place_of(places, "van", "2026-11-01", 0) == "nowhere"
}

test "a repeated row counts once, and one that differs is refused" {
  var places = Placements()
  day = date("2026-11-01")
  for _ in 0..2 {
    places.add("Van", "Okhla", day)
    places.add("Spare", none, day)
  }

  expect places.add("Van", "Rohini", day) fails ConflictingPlace {}
  expect places.add("Van", none, day) fails ConflictingPlace {}
  expect places.add("Spare", "Okhla", day) fails ConflictingPlace {}
  expect place_of(places, "Van", "2026-11-01", 0) == "Okhla"
  expect places.monitors() == ["Spare", "Van"]
}
