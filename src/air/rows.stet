// A row for each day, for a spreadsheet.
import time
import ./monitor { Bulletin, Monitor, Standing }
import ./neighborhood { Neighborhood }
import ./tally { Period, Tally }
import ./wording

pub data Row {
  name: Text,
  date: time.Date,
  band: Text?,
  index: Int?,
  pollutant: Text?,  // the one that sets the band, or that puts a day with no band over the limit
  standing: Standing,
  note: Text,  // any hot spots, and then any warnings about the band, or why there's none
}

// Whether the row says what the monitor's bulletin does on the row's date, apart from its note.
pub spec fn Row.is_true_of(self, station: Monitor) -> Bool {
  day = station.bulletin(@date)
  rules = station.rules
  @name == station.name and @standing == day.standing and match day.verdict {
    :published(top) => @band == rules.bands.get(top.band)?.name
      and @index == top.index
      and @pollutant == rules.pollutants.get(top.pollutant)?.name
    :withheld(_) => @band is none and @index is none and match day.put_over_by {
      some(culprit) => @pollutant == rules.pollutants.get(culprit)?.name
      none => @pollutant is none
    }
  }
}

// A day without a band never passes for a clean one, and a dirty day never lacks its cause.
pub spec fn Row.is_safe_to_chart(self) -> Bool {
  (@standing != :within or (@band is not none and @index is not none))
    and (@standing == :unknown) == (@pollutant is none)
}

// Whether each day of the period has one row, in order, and there are no others.
pub spec fn covers(all: [Row], period: Period) -> Bool {
  all.size == time.days_between(period.first, period.last) + 1
    and every i, row in all { time.days_between(period.first, row.date) == i }
}

pub spec fn adds_up_to(all: [Row], counts: Tally) -> Bool {
  all.count(row => row.standing == :within) == counts.within
    and all.count(row => row.standing == :over) == counts.over
    and all.count(row => row.standing == :unknown) == counts.unknown
}

proof fn counts_agree(all: [Row], station: Monitor, dates: [time.Date]) {
  require all.size == dates.size
  require every i, row in all { row.standing == station.bulletin(dates[i]).standing }

  claim all.count(row => row.standing == :within)
    == dates.count(date => station.bulletin(date).standing == :within)
  claim all.count(row => row.standing == :over)
    == dates.count(date => station.bulletin(date).standing == :over)
  claim all.count(row => row.standing == :unknown)
    == dates.count(date => station.bulletin(date).standing == :unknown)

  if all.size > 0 {
    counts_agree(all[..all.size - 1], station, dates[..dates.size - 1])
  }
}

fn Row.new(station: Monitor, day: Bulletin, hot_spots: [Text]) -> Row {
  rules = station.rules
  worst = if day.verdict is :published(top) { top } else { none }
  culprit = worst?.pollutant else day.put_over_by
  Row {
    name: station.name,
    date: day.date,
    band: worst.map(top => Text(rules.bands[top.band].name)),
    index: worst?.index,
    pollutant: culprit.map(position => Text(rules.pollutants[position].name)),
    standing: day.standing,
    note: wording.note_text(rules, day, hot_spots),
  }
}

pub fn of_monitor(station: Monitor, period: Period) -> List<Row> {
  claim covers(result, period)
  claim adds_up_to(result, Tally.of_period(station, period))
  claim every row in result { row.is_true_of(station) and row.is_safe_to_chart() }

  all = period.dates().map(date => Row(station, station.bulletin(date), hot_spots: []))
  proof counts_agree(all, station, period.dates())
  all
}

pub fn of_neighborhood(area: Neighborhood, period: Period) -> List<Row> {
  claim covers(result, period)
  claim adds_up_to(result, area.tally(period).pooled)
  claim every row in result { row.is_true_of(area.pooled) and row.is_safe_to_chart() }

  all = period.dates().map(date => {
    day = area.bulletin(date)
    Row(area.pooled, day.pooled, day.hot_spots)
  })

  proof counts_agree(all, area.pooled, period.dates())
  all
}

pub const headings = "name,date,band,index,pollutant,standing,note\n"

const needs_quotes = ascii_set(",\"\r\n")

// The csv package would also quote a name that starts with U+FEFF, and only these may be quoted.
fn cell(text: Str) -> Text {
  if text.bytes.find_in(needs_quotes) is none { return text }
  "\"{text.replace(`"`, `""`)}\""
}

// The row as a line of CSV to go under `headings`, with its line feed.
pub fn Row.line(self) -> Text {
  index = @index.map(number => "{number}") else ""
  cells: [Str] = [@name, "{@date}", @band else "", index, @pollutant else "", @standing.name, @note]
  cells.map(text => cell(text)).join(",") + "\n"
}
