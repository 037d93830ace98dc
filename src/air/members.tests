import ./placements { Placements }
import ./samples { date, hours_of, monitor_with }

test "each neighborhood gets the hours of every stay there, and nobody gets the rest" {
  var places = Placements()
  places.add("Van", "Saket", date("2026-10-01"))
  places.add("Van", "Okhla", date("2026-11-01"))
  places.add("Van", "Rohini", date("2026-11-02"))
  places.add("Van", none, date("2026-11-03"))
  places.add("Van", "Okhla", date("2026-11-04"))

  (gap, first, second) = (hours_of(24, none), hours_of(24, 1), hours_of(24, 2))
  (third, fourth) = (hours_of(24, 3), hours_of(24, 4))
  van = monitor_with([first + second + third + fourth, gap + first])
  parts = split(van, places.itinerary("Van"))

  expect parts.keys().sorted() == ["Okhla", "Rohini", "Saket"]
  expect parts["Okhla"].local == monitor_with([first + gap + gap + fourth])
  expect parts["Rohini"].local == monitor_with([gap + second, gap + first])
  expect parts["Saket"].local == monitor_with([])
}
