// Where the library starts: add readings and calibration factors in any order, and then ask for the
// monitors.
import time
import ./clock { Hour, first_hour }
import ./monitor { Monitor }
import ./placements { Itinerary, Placements, Rows }
import ./scale { Name }
import ./screening { Reading }
import ./series { Calibration, Factor, Series }
import ./standard { Standard }
import ./tally { Period }

pub table Refusal     | message: Str {
  // Skipping it could hide the worst pollutant behind a spelling mistake.
  unknown_pollutant   | "the standard has no pollutant of this name"
  conflicting_reading | "this hour already has a different reading"
  conflicting_factor  | "this date already has a different factor"
}

// One pollutant at one monitor.
data Channel { readings: Map<Hour, Reading> = Map(), calibrations: List<Calibration> = [] }

// No two factors start together, so only one can be in force.
spec fn Channel.is_unambiguous(self) -> Bool { @calibrations.all_distinct(each => each.from) }

pub type Logbook {
  pub readonly rules: Standard,
  channels: Map<Name, List<Channel>> = Map(),  // by monitor, and then by pollutant
  unread: Set<Name> = Set(),                   // the monitors that only factors have named
  pub readonly period: Period? = none,         // from the first date of a reading to the last
}
  claim every _, channels in @channels { channels.size == @rules.pollutants.size }
  claim every _, channels in @channels {
    every channel in channels { channel.is_unambiguous() }
  }
  claim every name in @unread { @channels.has(name) }

pub spec fn Logbook.has_monitor(self, name: Name) -> Bool { @channels.has(name) }

// Whether any reading has named the monitor, even a blank one.
pub spec fn Logbook.has_heard_from(self, name: Name) -> Bool {
  @has_monitor(name) and not @unread.has(name)
}

// All that has been added for one pollutant at one monitor.
spec fn Logbook.filed(self, name: Name, pollutant: Int) -> Channel {
  channels = @channels.get(name) else return Channel {}
  channels.get(pollutant) else Channel {}
}

pub fn Logbook.new(take rules: Standard) -> Logbook {
  claim identical(result.rules, old rules) and result.period is none
  claim every name: Name { not result.has_monitor(name) }

  Logbook { rules }
}

fn Logbook.channel(edit self, monitor_name: Name, pollutant: Size) -> edit Channel {
  count = @rules.pollutants.size
  @channels.get_or_insert_by(monitor_name, () => List.filled(count, Channel {}))[pollutant]
}

// Adds the reading for the hour that starts at `hour_of_day`. With none, the hour stays missing,
// but its monitor and date are still reported on. A refusal changes nothing.
pub fn Logbook.add_reading(
  edit self,
  monitor_name: Name,
  pollutant: Str,
  date: time.Date,
  hour_of_day: time.Hour,
  reading: Reading?,
) {
  claim never panics
  claim terminates

  spec found = (old self).rules.find_pollutant(pollutant)
  spec hour = first_hour(date) + hour_of_day
  claim fails == match found {
    none => true
    some(p) => reading is some(given)
      and (old self).filed(monitor_name, p).readings.get(hour) is some(earlier)
      and earlier != given
  }

  claim if fails { identical(self, old self) }
  claim identical(@rules, old @rules)
  claim if succeeds {
    every name: Name {
      @has_monitor(name) == (name == monitor_name or (old self).has_monitor(name))
    }
  }

  claim if succeeds {
    every name: Name {
      @has_heard_from(name) == (name == monitor_name or (old self).has_heard_from(name))
    }
  }

  // The reading is filed under its own monitor, pollutant and hour, and nothing else changes.
  claim if succeeds {
    every name: Name, p: Size, at: Hour {
      @filed(name, p).readings.get(at)
        == if name == monitor_name and found == p and at == hour and reading is not none {
          reading
        } else {
          (old self).filed(name, p).readings.get(at)
        }
    }
  }

  claim every name: Name, p: Size {
    @filed(name, p).calibrations == (old self).filed(name, p).calibrations
  }

  // The period grows just enough to take in the date.
  claim if succeeds {
    @period is some(grown) and match old @period {
      some(earlier) =>
        grown.first == min(earlier.first, date) and grown.last == max(earlier.last, date)
      none => grown.first == date and grown.last == date
    }
  }

  position = @rules.find_pollutant(pollutant) else fail Refusal.unknown_pollutant
  edit channel = @channel(monitor_name, position)
  if reading is some(reported) {
    kept = channel.readings.get_or_insert(first_hour(date) + hour_of_day, reported)
    if kept != reported { fail Refusal.conflicting_reading }
  }

  _ = @unread.swap_remove(monitor_name)
  known = @period else Period { first: date, last: date }
  @period = Period { first: min(known.first, date), last: max(known.last, date) }
}

// The factor applies from the start of the date `from`. A refusal changes nothing.
pub fn Logbook.add_calibration(
  edit self,
  monitor_name: Name,
  pollutant: Str,
  from: time.Date,
  factor: Factor,
) {
  claim never panics
  claim terminates

  spec found = (old self).rules.find_pollutant(pollutant)
  spec added = Calibration { from: first_hour(from), factor }
  claim fails == match found {
    none => true
    some(p) => any earlier in (old self).filed(monitor_name, p).calibrations {
      earlier.from == added.from and earlier.factor != factor
    }
  }

  claim if fails { identical(self, old self) }
  claim identical(@rules, old @rules) and @period == old @period
  claim if succeeds {
    every name: Name {
      @has_monitor(name) == (name == monitor_name or (old self).has_monitor(name))
    }
  }

  claim every name: Name { @has_heard_from(name) == (old self).has_heard_from(name) }

  // The factor is filed under its own monitor and pollutant, and every earlier one is kept.
  claim if succeeds {
    every name: Name, p: Size, each: Calibration {
      @filed(name, p).calibrations.has(each)
        == ((old self).filed(name, p).calibrations.has(each)
          or (name == monitor_name and found == p and each == added))
    }
  }

  claim every name: Name, p: Size {
    identical(@filed(name, p).readings, (old self).filed(name, p).readings)
  }

  position = @rules.find_pollutant(pollutant) else fail Refusal.unknown_pollutant
  is_new = not @channels.has(monitor_name)
  edit channel = @channel(monitor_name, position)
  start = first_hour(from)
  if channel.calibrations.any(other => other.from == start and other.factor != factor) {
    fail Refusal.conflicting_factor
  }

  channel.calibrations.push_unique(Calibration { from: start, factor })
  if is_new { @unread.add(monitor_name) }
}

// Whether the monitor's series hold just the readings and factors that were added under its name.
pub spec fn Logbook.gives(self, name: Name, station: Monitor) -> Bool {
  station.name == name
    and identical(station.rules, @rules)
    and every p, pollutant in @rules.pollutants {
      station.series[p].comes_from(
        pollutant,
        @filed(name, p).readings,
        @filed(name, p).calibrations,
      )
    }
}

// If nothing was added under this name, every hour is missing.
pub fn Logbook.monitor(self, name: Name) -> Monitor {
  claim never panics
  claim terminates

  claim @gives(name, result)

  silent = List.filled(@rules.pollutants.size, Channel {})
  var all = List<Series>()
  for i, channel in @channels.get(name) else silent {
    all.push(Series(@rules.pollutants[i], channel.readings, channel.calibrations))
  }

  Monitor { name, rules: @rules, series: all }
}

// Every monitor that has a reading or a factor, by name, with its readings screened and calibrated.
pub fn Logbook.monitors(self) -> List<Monitor> {
  claim never panics
  claim terminates

  spec names = @channels.keys().sorted()
  claim result.size == names.size and every i, name in names { @gives(name, result[i]) }

  @channels.keys().sorted().map(name => @monitor(name))
}

// The monitors that have factors but that no reading names, even a blank one, in order of name.
// Each is either dead or mistyped.
pub fn Logbook.monitors_without_readings(self) -> List<Name> {
  claim never panics
  claim terminates

  claim every name: Name {
    result.has(name) == (@has_monitor(name) and not @has_heard_from(name))
  }

  @unread.keys().sorted()
}

// Whether the monitor has a reading before its first row of neighborhoods, or with no row at all.
pub spec fn Logbook.is_uncovered(self, name: Name, rows: Rows) -> Bool {
  any p in 0..@rules.pollutants.size {
    any hour, _ in @filed(name, p).readings {
      every from, _ in rows { hour < from }
    }
  }
}

fn Logbook.has_reading_before(self, name: Name, itinerary: Itinerary) -> Bool {
  require @channels.has(name)

  claim result == @is_uncovered(name, itinerary.rows)

  prove every p, channel in @channels[name] { identical(channel, @filed(name, p)) }
  @channels[name].any(channel => channel.readings.any((hour, _) => not itinerary.covers(hour)))
}

// The monitors with readings that no row of neighborhoods covers, in order of name.
pub fn Logbook.monitors_not_covered(self, places: Placements) -> List<Name> {
  claim never panics
  claim terminates

  claim every name: Name { result.has(name) == @is_uncovered(name, places.rows(name)) }

  var found = List<Name>()
  names = @channels.keys().sorted()
  for done, name in names {
    invariant every other: Name {
      found.has(other) == (names[..done].has(other) and @is_uncovered(other, places.rows(other)))
    }

    if @has_reading_before(name, places.itinerary(name)) { found.push(name) }
  }

  found
}
