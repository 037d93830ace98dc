// Draws days with every kind of hour, for the tests of gaps and of doubts.
import random
import ../air/clock { first_hour }
import ../air/monitor { Monitor }
import ../air/samples { date, hours_of, monitor_with, row_of }
import ../air/scale { Concentration, Thousandths }
import ../air/series { Status }
import ../air/standard { Pollutant }
import ../air/wording

// A monitor whose PM2.5 has spells of every kind of hour, on 2026-11-01 and the day before, and is
// averaged by rules that are drawn too. Its PM10 is whole, and is enough for a band.
pub fn faulty_monitor(edit rng: random.Rng) -> Monitor {
  var station = monitor_with([[], hours_of(24, Concentration(Thousandths(rng.below(150))))])
  station.rules.min_pollutants = 1
  span = [3, 8, 24][rng.below(3)]
  station.rules.pollutants[0] = Pollutant {
    ..station.rules.pollutants[0],
    average_hours: span,
    daily: if span == 24 and rng.below(2) == 0 { :closing } else { :highest },
    min_hours_per_average: span - rng.below(span / 2 + 1),
    min_hours_per_day: 8 + rng.below(9),
  }

  midnight = first_hour(date("2026-11-01"))
  var hour = midnight - 24
  while hour < midnight + 24 {
    level = Concentration(Thousandths.units(rng.below([20_000, 200_000][rng.below(2)])))
    status: Status? = match rng.below(8) {
      0 | 1 => none
      2 => :stuck(level)
      3 => :impossible
      else => :valid(level)
    }

    for _ in 0..1 + rng.below(5) {
      if status is some(found) { station.series[0].hours[hour] = found }
      hour += 1
    }
  }

  station
}

// Whether the day's bulletin and its row both have these words.
pub fn says(station: Monitor, words: Str) -> Bool {
  wording.bulletin_text(station, date("2026-11-01")).contains(words)
    and row_of(station).note.contains(words)
}
