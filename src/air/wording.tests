import ./clock { first_hour }
import ./logbook { Logbook }
import ./placements { Placements }
import ./samples { date, delhi, hours_of, monitor_with, pm25, standard_of }
import ./standard { Pollutant, PollutantCount }

fn lines_for(station: Monitor) -> List<Text> {
  bulletin_text(station, date("2026-11-01")).lines().map(line => Text(line))
}

fn all_day(value: Concentration) -> List<Concentration?> { hours_of(24, value) }

test "a bulletin names the pollutant, the reductions and the evidence" {
  var station = monitor_with([all_day(105.5), all_day(260), hours_of(21, 20), hours_of(1, 5)])
  midnight = first_hour(date("2026-11-01"))
  station.series[2].hours[midnight + 22] = :stuck(999)
  station.series[2].hours[midnight + 23] = :impossible
  expect lines_for(station) == [
    "Okhla, 2026-11-01: Poor (index 252), set by PM2.5, over the limit",
    "  To reach Moderate:",
    "    cut PM2.5 by 15.5 µg/m³ (15%), to 90",
    "    cut PM10 by 10 µg/m³ (4%), to 250",
    "  PM2.5 (24 valid hours): 105.5 µg/m³, index 252",
    "  PM10 (24 valid hours): 260 µg/m³, index 210",
    "  NO2 (21 valid hours, 1 stuck, 1 impossible, 1 missing): 20 µg/m³, index 25",
    "  SO2 (1 valid hour, 23 missing): not counted, needs 16 in the day",
    "  CO (0 valid hours, 24 missing): not counted, needs 16 in the day",
    "  O3 (0 valid hours, 24 missing): not counted, needs 16 in the day",
  ]
}

test "the cleanest band has nothing to cut" {
  expect lines_for(monitor_with([all_day(3), all_day(20), all_day(4)]))[..2] == [
    "Okhla, 2026-11-01: Good (index 20), set by PM10, within the limit",
    "  This is the cleanest band.",
  ]
}

test "a cut that rests on too few hours is marked as a minimum" {
  station = monitor_with([hours_of(12, 200), all_day(260), all_day(4), all_day(4)])
  expect lines_for(station)[2..5] == [
    "  PM2.5 may be in a worse band, on hours that are stuck or too few to count.",
    "  To reach Moderate:",
    "    cut PM2.5 by at least 10 µg/m³ (10%), to 90",
  ]
}

test "a bulletin says when hours that are too few to count prove a higher index" {
  station = monitor_with([hours_of(15, 900), all_day(431), all_day(20), all_day(10)])
  expect lines_for(station)[..3] == [
    "Okhla, 2026-11-01: Severe (index 402), set by PM10, over the limit",
    "  PM2.5 puts the index at 641 or more, but on too few valid hours to set it.",
    "  To reach Very Poor:",
  ]
}

test "a warning names the first pollutant that may be in a worse band, and not the worst" {
  station = monitor_with([
    hours_of(2, 90),
    all_day(150),
    all_day(20),
    all_day(10),
    hours_of(1, 11),
    hours_of(1, 900),
  ])
  expect lines_for(station)[..3] == [
    "Okhla, 2026-11-01: Moderate (index 134), set by PM10, over the limit",
    "  CO may be in a worse band, on hours that are stuck or too few to count.",
    "  To reach Satisfactory:",
  ]
}

test "a peak between two gaps isn't hidden behind the cleaner periods that are complete" {
  gap = hours_of(3, none)
  ozone = hours_of(9, 20) + gap + hours_of(5, 265) + gap + hours_of(4, 20)
  expect lines_for(monitor_with([all_day(200), [], all_day(20), [], [], ozone])).last()
    == "  O3 (18 valid hours, 6 missing): 20 µg/m³, index 20, but an incomplete period averages at least 165.625 µg/m³"
}

test "a withheld band comes with its reason" {
  low = all_day(0.5)
  expect lines_for(monitor_with([low]))[..2] == [
    "Okhla, 2026-11-01: unknown, the evidence is too thin to publish a band",
    "  Enough valid hours for 1 pollutant, and a band needs 3.",
  ]

  expect lines_for(monitor_with([[], [], low, low, low]))[1]
    == "  A band needs enough valid hours of PM2.5 or PM10."
  expect lines_for(monitor_with([hours_of(12, 400), low, low, low]))[1]
    == "  PM2.5 is at least Very Poor, but on too few valid hours to set the band."
}

test "a pollutant with no complete average says what that needs" {
  var station = monitor_with([hours_of(20, 5)])
  station.rules.pollutants[0].min_hours_per_average = 22
  expect lines_for(station)[2]
    == "  PM2.5 (20 valid hours, 4 missing): not counted, needs 22 in a period of 24"
}

test "a pollutant with just enough hours in the day is told what its average needs" {
  var station = monitor_with([hours_of(16, 5), hours_of(15, 5)])
  for edit pollutant in station.rules.pollutants[..2] { pollutant.min_hours_per_average = 22 }
  expect lines_for(station)[2..4] == [
    "  PM2.5 (16 valid hours, 8 missing): not counted, needs 22 in a period of 24",
    "  PM10 (15 valid hours, 9 missing): not counted, needs 16 in the day",
  ]
}

test "the reasons and the limit are worded from the standard in use" {
  low = all_day(0.5)
  var station = monitor_with([low, low, low, hours_of(12, 1000), hours_of(5, 1)])
  expect lines_for(station)[1]
    == "  SO2 is at least Poor, but on too few valid hours to set the band."

  station.rules.min_pollutants = 4
  station.rules.pollutants[4].min_hours_per_day = 5
  expect lines_for(station)[1] == "  Enough valid hours for 3 pollutants, and a band needs 4."
  expect lines_for(station)[7]
    == "  CO (5 valid hours, 19 missing): not counted, needs 6 in a period of 8"

  station.rules.limit = "Poor"
  day = Period { first: date("2026-11-01"), last: date("2026-11-01") }
  expect tally_text(station, day).contains("within the limit of Poor,")
}

test "a tally gives all three counts" {
  week = Period { first: date("2026-11-01"), last: date("2026-11-07") }
  clean = hours_of(72, 10)
  expect tally_text(monitor_with([all_day(20) + hours_of(48, 200), clean, clean]), week)
    == "Okhla, 2026-11-01 to 2026-11-07 (7 days): 1 within the limit of Satisfactory, 2 over it, 4 unknown\n"
}

test "a monitor's figures are never printed under another's name" {
  okhla = monitor_with([all_day(400), all_day(500), all_day(20)])
  silent = Monitor { ..monitor_with([]), name: "Dwarka" }
  day = date("2026-11-01")
  period = Period { first: day, last: day }
  expect bulletin_text(okhla, day).starts_with("Okhla, 2026-11-01: Severe")
  expect bulletin_text(silent, day).starts_with("Dwarka, 2026-11-01: unknown")
  expect tally_text(silent, period).ends_with("1 unknown\n")
}

// A pollutant that's judged on the last hour of each day alone.
fn spot_check(name: Str) -> Pollutant {
  Pollutant {
    ..pm25(),
    name,
    average_hours: 1,
    min_hours_per_average: 1,
    min_hours_per_day: 1,
    stuck_hours: 10_000,
  }
}

test "each count in a tally is plain digits, however large" {
  (hot, over, silent) = (each(1, 2, 1000), each(0, 999, 1000), each(0, 1, 12_000))
  rules = Standard { ..standard_of(["PM2.5"]), pollutants: [spot_check("PM2.5")] }
  var book = Logbook(rules), places = Placements()
  first = date("2026-11-01")
  last = first.plus_days(hot + over + silent - 1) else panic("it's in the calendar")
  period = Period { first, last }
  for name in ["Market", "Park"] { places.add(name, "Saket", first) }
  for i, day in period.dates()[..hot + over] {
    book.add_reading("Market", "PM2.5", day, 23, :measured(80))
    if i < hot { book.add_reading("Park", "PM2.5", day, 23, :measured(10)) }
  }

  saket = neighborhood.gather(book, places)[0]
  days = if first == last { "1 day" } else { "{hot + over + silent} days" }
  counts = "Saket, {first} to {last} ({days}): {hot} within the limit of Satisfactory, {over} over it, {silent} unknown"
  hot_days = if hot == 1 { "1 day" } else { "{hot} days" }
  expect tally_text(saket.pooled, period) == "{counts}\n"
  expect neighborhood_tally_text(saket, period) == "{counts}; {hot_days} with a hot spot\n"
}

test "a count of pollutants is plain digits, however large" {
  counted = each(2, 999, 1000)
  like = spot_check("PM2.5")
  sample = monitor_with([all_day(10), []]).series
  station = Monitor {
    name: "Okhla",
    rules: Standard {
      ..delhi(),
      pollutants: List.filled_by(counted + 1, i => Pollutant { ..like, name: "p{i}" }),
      min_pollutants: PollutantCount(counted + 1),
      needs_one_of: [],
    },
    series: List.filled(counted, sample[0]) + [sample[1]],
  }

  expect lines_for(station)[1]
    == "  Enough valid hours for {counted} pollutants, and a band needs {counted + 1}."
}
