// Values that the tests of several modules share.
import time
import ./scale { Concentration }
import ./screening { Hour }
import ./series { Series, Status }
import ./standard { Standard }

pub const standard_json: [u8] = embed "../../example/standard.json"

pub fn delhi() -> Standard {
  Standard.parse(standard_json) catch e { panic("the example is a valid standard: {e}") }
}

// A series with these values from the hour `first` on, in which none is a missing hour.
pub fn series_from(first: Hour, values: [Concentration?]) -> Series {
  var hours = Map<Hour, Status>()
  for i, value in values {
    if value is some(concentration) { hours[first + i] = :valid(concentration) }
  }

  Series { hours }
}

pub fn date(text: Str) -> time.Date { time.Date.parse(text) else panic("{text} is a date") }

// The same value for `count` hours, where none is a missing hour.
pub fn hours_of(count: Size, value: Concentration?) -> List<Concentration?> {
  List.filled(count, value)
}
