// Finds the readings that can't be trusted.
part screening_proofs

import ./clock { Hour }
import ./standard { Level, Millionths, Pollutant }

// What a monitor reported. `off_scale` stands for a number that's too large to hold.
pub type Reading = measured(Millionths) | off_scale

pub type Screened = trusted(Level) | stuck(Level) | impossible

pub spec fn is_possible(pollutant: Pollutant, reading: Reading) -> Bool {
  reading is :measured(value) and pollutant.min_possible <= value <= pollutant.max_possible
}

// Whether every possible reading from `hour` to `other`, in either direction, equals that of
// `hour`.
pub spec fn is_unchanged(
  pollutant: Pollutant,
  readings: Map<Hour, Reading>,
  hour: Hour,
  other: Hour,
) -> Bool {
  every between, reading in readings {
    if min(hour, other) <= between <= max(hour, other) and is_possible(pollutant, reading) {
      readings.get(hour) == reading
    }
  }
}

// The number of possible readings that repeat this hour's with no change in between, itself
// included.
pub spec fn run_length(pollutant: Pollutant, readings: Map<Hour, Reading>, hour: Hour) -> Int {
  readings.entry_list().count(
    other => is_possible(pollutant, other.value)
      and is_unchanged(pollutant, readings, hour, other.key)
  )
}

pub spec fn is_stuck(pollutant: Pollutant, readings: Map<Hour, Reading>, hour: Hour) -> Bool {
  run_length(pollutant, readings, hour) >= pollutant.stuck_hours
}

fn possible_level(pollutant: Pollutant, reading: Reading) -> Level? {
  :measured(value) = reading else return none
  if pollutant.min_possible <= value <= pollutant.max_possible { value } else { none }
}

// Whether `start..end` is a whole run of one value, which can't be extended either way.
spec fn is_run(levels: [Level], start: Int, end: Int) -> Bool {
  0 <= start < end <= levels.size
    and (every i in start..end { levels[i] == levels[start] })
    and (start == 0 or levels[start - 1] != levels[start])
    and (end == levels.size or levels[end] != levels[start])
}

// Marks every level of a run that's at least `stuck_hours` long, including its first.
fn mark_stuck(levels: [Level], stuck_hours: Int) -> List<Bool> {
  claim result.size == levels.size
  claim every start: Int, end: Int {
    if is_run(levels, start, end) {
      every i in start..end { result[i] == (end - start >= stuck_hours) }
    }
  }

  var marks = List<Bool>()
  while marks.size < levels.size {
    // Each pass begins at the start of a run.
    invariant marks.size == 0
      or marks.size == levels.size
      or levels[marks.size - 1] != levels[marks.size]

    // Each run that has been reached is marked in full.
    invariant every start: Int, end: Int {
      if is_run(levels, start, end) and start < marks.size {
        end <= marks.size and every i in start..end { marks[i] == (end - start >= stuck_hours) }
      }
    }

    first = marks.size
    var next = first + 1
    while next < levels.size and levels[next] == levels[first] { next += 1 }

    marks.grow_by(next - first, next - first >= stuck_hours)
  }

  marks
}

fn possible_in_order(pollutant: Pollutant, readings: Map<Hour, Reading>) -> List<(Hour, Level)> {
  claim is_timeline(pollutant, readings, result)
  claim every hour: Hour {
    run_length(pollutant, readings, hour)
      == result.count(other => is_unchanged(pollutant, readings, hour, other.0))
  }

  var possible =
    readings.filter_map((hour, reading) => (hour, try possible_level(pollutant, reading)))
  spec unsorted = possible
  prove unsorted.all_distinct(each => each.0)
  prove every hour: Hour {
    run_length(pollutant, readings, hour)
      == unsorted.count(other => is_unchanged(pollutant, readings, hour, other.0))
  }

  possible.sort_by_int(((hour, _)) => hour)
  prove possible.all_distinct(each => each.0) by {
    permutation_distinct(possible, unsorted, each => each.0)
  }

  prove every hour: Hour {
    possible.count(other => is_unchanged(pollutant, readings, hour, other.0))
      == unsorted.count(other => is_unchanged(pollutant, readings, hour, other.0))
  } by {
    permutation_filter(
      possible,
      unsorted,
      other => is_unchanged(pollutant, readings, hour, other.0),
    )
  }

  possible
}

// A missing or impossible hour doesn't end a run, since a dropped connection doesn't free a sensor.
fn find_stuck(pollutant: Pollutant, readings: Map<Hour, Reading>) -> Set<Hour> {
  claim every hour, reading in readings {
    if is_possible(pollutant, reading) { result.has(hour) == is_stuck(pollutant, readings, hour) }
  }

  possible = possible_in_order(pollutant, readings)
  levels = possible.map(((_, level)) => level)
  marks = mark_stuck(levels, pollutant.stuck_hours)
  prove every i in 0..possible.size {
    marks[i] == is_stuck(pollutant, readings, possible[i].0)
  } by {
    spec start = run_start(levels, i)
    spec end = run_end(levels, i)
    run_is_counted(pollutant, readings, possible, levels, start, end, i)
  }

  var stuck = Set<Hour>()
  for i, (hour, _) in possible {
    if marks[i] { stuck.add(hour) }
  }

  stuck
}

pub fn screen(pollutant: Pollutant, readings: Map<Hour, Reading>) -> Map<Hour, Screened> {
  // No hour is filled in or lost.
  claim every hour: Hour { result.has(hour) == readings.has(hour) }

  // A reading is discarded exactly if it's impossible or stuck.
  claim every hour, screened in result {
    match screened {
      :trusted(level) => readings[hour] == :measured(level)
        and is_possible(pollutant, readings[hour])
        and not is_stuck(pollutant, readings, hour)
      :stuck(level) => readings[hour] == :measured(level)
        and is_possible(pollutant, readings[hour])
        and is_stuck(pollutant, readings, hour)
      :impossible => not is_possible(pollutant, readings[hour])
    }
  }

  stuck = find_stuck(pollutant, readings)
  var hours = Map<Hour, Screened>()
  for hour, reading in readings {
    hours[hour] = match possible_level(pollutant, reading) {
      none => :impossible
      some(level) if stuck.has(hour) => :stuck(level)
      some(level) => :trusted(level)
    }
  }

  hours
}

// A frozen sensor is never believed, whatever comes before or after.
pub proof fn frozen_hours_are_stuck(
  pollutant: Pollutant,
  readings: Map<Hour, Reading>,
  first: Hour,
  last: Hour,
  value: Reading,
) {
  require is_possible(pollutant, value), last - first + 1 >= pollutant.stuck_hours
  require every hour in first..last + 1 { readings.get(hour) == value }

  claim every hour in first..last + 1 { is_stuck(pollutant, readings, hour) } by {
    hours_are_counted(readings, first, last + 1)
  }
}

// A reading is never called stuck, however high it is, unless it came `stuck_hours` times.
pub proof fn rare_readings_are_kept(
  pollutant: Pollutant,
  readings: Map<Hour, Reading>,
  hour: Hour,
) {
  require readings.entry_list().count(other => readings.get(hour) == other.value)
    < pollutant.stuck_hours

  claim not is_stuck(pollutant, readings, hour)
}
