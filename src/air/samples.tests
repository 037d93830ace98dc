// Values that the tests of several modules share.
import time
import ./clock { Hour, first_hour }
import ./evidence { Evidence, HourCounts }
import ./logbook { Logbook }
import ./monitor { Monitor }
import ./placements { Placements }
import ./rows { Row }
import ./scale { Concentration, Name }
import ./series { Series, Status }
import ./sheets
import ./standard { Pollutant, PollutantCount, Standard }
import ./tally { Period }

pub const standard_json: [u8] = embed "../../example/standard.json"

pub fn delhi() -> Standard {
  Standard.parse(standard_json) catch e { panic("the example is a valid standard: {e}") }
}

// The example's standard with just these pollutants. By default, any one is enough for a band.
pub fn standard_of(
  names: [Str],
  min_pollutants: PollutantCount = 1,
  needs_one_of: [Name] = [],
) -> Standard {
  whole = delhi()
  pollutants = whole.pollutants.filter(pollutant => names.has(pollutant.name))
  Standard { ..whole, pollutants, min_pollutants, needs_one_of }
}

// It's averaged over the day's 24 hours, of which 16 have to be valid.
pub fn pm25() -> Pollutant { delhi().pollutants[0] }

// It's averaged over 8 hours, of which 6 have to be valid, and the day's highest average counts.
pub fn ozone() -> Pollutant { delhi().pollutants[5] }

// A series with these values from the hour `first` on, in which none is a missing hour.
pub fn series_from(first: Hour, values: [Concentration?]) -> Series {
  var hours = Map<Hour, Status>()
  for i, value in values {
    if value is some(concentration) { hours[first + i] = :valid(concentration) }
  }

  Series { hours }
}

pub fn date(text: Str) -> time.Date { time.Date.parse(text) else panic("{text} is a date") }

// The same value for `count` hours, where none is a missing hour.
pub fn hours_of(count: Size, value: Concentration?) -> List<Concentration?> {
  List.filled(count, value)
}

// The evidence of whole days at these averages, in the example's order: PM2.5, PM10, NO2, SO2, CO
// and O3. A pollutant has no hours if it's none or the list stops before it.
pub fn whole_days(averages: [Concentration?]) -> List<Evidence> {
  List.filled_by(6, i => match averages.get(i) {
    some(some(average)) => Evidence { hours: HourCounts { valid: 24 }, average, proven: average }
    else => Evidence { hours: HourCounts { missing: 24 }, average: none, proven: 0 }
  })
}

// A monitor with these hours from the start of 2026-11-01, in the example's order of pollutants.
pub fn monitor_with(values: [List<Concentration?>]) -> Monitor {
  start = first_hour(date("2026-11-01"))
  var all = values.map(hours => series_from(start, hours))
  all.grow_to(6, Series { hours: Map() })
  Monitor { name: "Okhla", rules: delhi(), series: all }
}

// The monitor's row for 2026-11-01.
pub fn row_of(station: Monitor) -> Row {
  day = date("2026-11-01")
  rows.of_monitor(station, Period { first: day, last: day })[0]
}

// Readings that average `level`, and vary enough not to be stuck.
pub fn about(count: Size, level: Int) -> List<Int> {
  var values = List<Int>()
  for _ in 0..count / 2 { values.extend([level - 1, level + 1]) }
  values.grow_to(count, level)
  values
}

// Rows of readings for one hour after another, counted from the start of 2026-11-01.
pub fn hourly<T: Shown>(monitor: Str, pollutant: Str, values: [T], first: Int = 0) -> Text {
  var text = ""
  for i, value in values {
    (day, hour) = ((first + i) / 24 + 1, (first + i) % 24)
    text += "{monitor},2026-11-{day.zero_pad(2)} {hour.zero_pad(2)}:00,{pollutant},{value}\n"
  }

  text
}

// A sheet of readings, from rows that `hourly` gave.
pub fn sheet_of(readings: [Text]) -> Text { "monitor,time,pollutant,value\n{readings.join("")}" }

pub fn logbook_of(rules: Standard, readings: [Text]) -> Logbook {
  sheets.with_readings(Logbook(rules), sheet_of(readings))
}

// Each move has a monitor, its neighborhood and the date from which it stands there.
pub fn placed(moves: [(Name, Name?, Str)]) -> Placements {
  var places = Placements()
  for (name, place, from) in moves { places.add(name, place, date(from)) }
  places
}
