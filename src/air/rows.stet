// A row for each day, for a spreadsheet.
import time
import ./monitor { Bulletin, Monitor, Standing }
import ./neighborhood { Neighborhood }
import ./tally { Period }
import ./wording

pub data Row {
  name: Text,
  date: time.Date,
  band: Text?,
  index: Int?,
  pollutant: Text?,  // the one that sets the band, or that puts a day with no band over the limit
  standing: Standing,
  note: Text,  // any hot spots, and then a higher proven index or why there's no band
}

fn Row.new(station: Monitor, day: Bulletin, hot_spots: [Text]) -> Row {
  rules = station.rules
  worst = if day.verdict is :published(top) { top } else { none }
  culprit = worst?.pollutant else day.put_over_by
  Row {
    name: station.name,
    date: day.date,
    band: worst.map(top => Text(rules.bands[top.band].name)),
    index: worst?.index,
    pollutant: culprit.map(position => Text(rules.pollutants[position].name)),
    standing: day.standing,
    note: wording.note_text(rules, day, hot_spots),
  }
}

pub fn of_monitor(station: Monitor, period: Period) -> List<Row> {
  period.dates().map(date => Row(station, station.bulletin(date), hot_spots: []))
}

pub fn of_neighborhood(area: Neighborhood, period: Period) -> List<Row> {
  period.dates().map(date => {
    day = area.bulletin(date)
    Row(area.pooled, day.pooled, day.hot_spots)
  })
}

pub const headings = "name,date,band,index,pollutant,standing,note\n"

const needs_quotes = ascii_set(",\"\r\n")

// The csv package would also quote a name that starts with U+FEFF, and only these may be quoted.
fn cell(text: Str) -> Text {
  if text.bytes.find_in(needs_quotes) is none { return text }
  "\"{text.replace(`"`, `""`)}\""
}

// The row as a line of CSV to go under `headings`, with its line feed.
pub fn Row.line(self) -> Text {
  index = @index.map(number => "{number}") else ""
  cells: [Str] = [@name, "{@date}", @band else "", index, @pollutant else "", @standing.name, @note]
  cells.map(text => cell(text)).join(",") + "\n"
}
