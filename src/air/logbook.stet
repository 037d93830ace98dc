// Where the library starts: add readings and calibration factors in any order, and then ask for the
// monitors.
import time
import ./evidence { first_hour }
import ./monitor { Monitor }
import ./scale { Name }
import ./screening { Hour, Reading }
import ./series { Calibration, Factor, Series }
import ./standard { Standard }
import ./tally { Period }

pub table Refusal     | message: Str {
  // Skipping it could hide the worst pollutant behind a spelling mistake.
  unknown_pollutant   | "the standard has no pollutant of this name"
  conflicting_reading | "this hour already has a different reading"
  conflicting_factor  | "this date already has a different factor"
}

// One pollutant at one monitor.
data Channel { readings: Map<Hour, Reading> = Map(), calibrations: List<Calibration> = [] }

pub type Logbook {
  rules: Standard,
  channels: Map<Name, List<Channel>> = Map(),  // by monitor, and then by pollutant
  pub readonly period: Period? = none,         // from the first date of a reading to the last
}

pub fn Logbook.new(take rules: Standard) -> Logbook { Logbook { rules } }

fn Logbook.channel(edit self, monitor_name: Name, pollutant: Size) -> edit Channel {
  count = @rules.pollutants.size
  @channels.get_or_insert_by(monitor_name, () => List.filled(count, Channel {}))[pollutant]
}

// Adds the reading for the hour that starts at `hour_of_day`. With none, the hour stays missing,
// but its monitor and date are still reported on. A refusal changes nothing.
pub fn Logbook.add_reading(
  edit self,
  monitor_name: Name,
  pollutant: Str,
  date: time.Date,
  hour_of_day: time.Hour,
  reading: Reading?,
) {
  position = @rules.find_pollutant(pollutant) else fail Refusal.unknown_pollutant
  edit channel = @channel(monitor_name, position)
  if reading is some(reported) {
    kept = channel.readings.get_or_insert(first_hour(date) + hour_of_day, reported)
    if kept != reported { fail Refusal.conflicting_reading }
  }

  known = @period else Period { first: date, last: date }
  @period = Period { first: min(known.first, date), last: max(known.last, date) }
}

// The factor applies from the start of the date `from`. A refusal changes nothing.
pub fn Logbook.add_calibration(
  edit self,
  monitor_name: Name,
  pollutant: Str,
  from: time.Date,
  factor: Factor,
) {
  position = @rules.find_pollutant(pollutant) else fail Refusal.unknown_pollutant
  edit channel = @channel(monitor_name, position)
  start = first_hour(from)
  if channel.calibrations.any(other => other.from == start and other.factor != factor) {
    fail Refusal.conflicting_factor
  }

  channel.calibrations.push_unique(Calibration { from: start, factor })
}

// Every monitor that has a reading or a factor, by name, with its readings screened and calibrated.
pub fn Logbook.monitors(self) -> List<Monitor> {
  @channels.keys().sorted().map(name => {
    var all = List<Series>()
    for i, channel in @channels[name] {
      all.push(Series(@rules.pollutants[i], channel.readings, channel.calibrations))
    }

    Monitor { name, rules: @rules, series: all }
  })
}
