// Values that the tests of several modules share.
import time
import ./evidence { Evidence, HourCounts }
import ./monitor { Monitor }
import ./scale { Concentration }
import ./screening { Hour }
import ./series { Series, Status }
import ./standard { Standard }

pub const standard_json: [u8] = embed "../../example/standard.json"

pub fn delhi() -> Standard {
  Standard.parse(standard_json) catch e { panic("the example is a valid standard: {e}") }
}

// A series with these values from the hour `first` on, in which none is a missing hour.
pub fn series_from(first: Hour, values: [Concentration?]) -> Series {
  var hours = Map<Hour, Status>()
  for i, value in values {
    if value is some(concentration) { hours[first + i] = :valid(concentration) }
  }

  Series { hours }
}

pub fn date(text: Str) -> time.Date { time.Date.parse(text) else panic("{text} is a date") }

// The same value for `count` hours, where none is a missing hour.
pub fn hours_of(count: Size, value: Concentration?) -> List<Concentration?> {
  List.filled(count, value)
}

// The evidence of whole days at these averages, in the example's order: PM2.5, PM10, NO2, SO2, CO
// and O3. A pollutant has no hours if it's none or the list stops before it.
pub fn whole_days(averages: [Concentration?]) -> List<Evidence> {
  List.filled_by(6, i => match averages.get(i) {
    some(some(average)) => Evidence { hours: HourCounts { valid: 24 }, average, at_least: average }
    else => Evidence { hours: HourCounts { missing: 24 }, average: none, at_least: 0 }
  })
}

// A monitor with these hours from the start of 2026-11-01, in the example's order of pollutants.
pub fn monitor_with(values: [List<Concentration?>]) -> Monitor {
  start = evidence.first_hour(date("2026-11-01"))
  var all = values.map(hours => series_from(start, hours))
  all.grow_to(6, Series { hours: Map() })
  Monitor { name: "Okhla", rules: delhi(), series: all }
}
