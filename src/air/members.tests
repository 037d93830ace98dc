import ./samples { hours_of, monitor_with, placed }

test "each neighborhood gets the hours of every stay there, and nobody gets the rest" {
  places = placed([
    ("Van", "Saket", "2026-10-01"),
    ("Van", "Okhla", "2026-11-01"),
    ("Van", "Rohini", "2026-11-02"),
    ("Van", none, "2026-11-03"),
    ("Van", "Okhla", "2026-11-04"),
  ])

  (gap, first, second) = (hours_of(24, none), hours_of(24, 1), hours_of(24, 2))
  (third, fourth) = (hours_of(24, 3), hours_of(24, 4))
  van = monitor_with([first + second + third + fourth, gap + first])
  parts = split(van, places.itinerary("Van"))

  expect parts.keys().sorted() == ["Okhla", "Rohini", "Saket"]
  expect parts["Okhla"].local == monitor_with([first + gap + gap + fourth])
  expect parts["Rohini"].local == monitor_with([gap + second, gap + first])
  expect parts["Saket"].local == monitor_with([])
}
