// Finds the readings that can't be trusted.
import ./standard { Level, Millionths, Pollutant }

// An hour on the local clock, counted from the start of 1970.
pub type Hour = Int

// What a monitor reported. `off_scale` stands for a number that's too large to hold.
pub type Reading = measured(Millionths) | off_scale

pub type Screened = trusted(Level) | stuck | impossible

fn possible_level(pollutant: Pollutant, reading: Reading) -> Level? {
  :measured(value) = reading else return none
  if pollutant.min_possible <= value <= pollutant.max_possible { value } else { none }
}

// Whether `start..end` is a whole run of one value, which can't be extended either way.
spec fn is_run(levels: [Level], start: Int, end: Int) -> Bool {
  0 <= start < end <= levels.size
    and (every i in start..end { levels[i] == levels[start] })
    and (start == 0 or levels[start - 1] != levels[start])
    and (end == levels.size or levels[end] != levels[start])
}

// Marks every level of a run that's at least `stuck_hours` long, including its first.
fn mark_stuck(levels: [Level], stuck_hours: Int) -> List<Bool> {
  claim result.size == levels.size
  claim every start: Int, end: Int {
    if is_run(levels, start, end) {
      every i in start..end { result[i] == (end - start >= stuck_hours) }
    }
  }

  var marks = List<Bool>()
  while marks.size < levels.size {
    invariant marks.size == 0
      or marks.size == levels.size
      or levels[marks.size - 1] != levels[marks.size]

    // Each run that has been reached is marked in full.
    invariant every start: Int, end: Int {
      if is_run(levels, start, end) and start < marks.size {
        end <= marks.size and every i in start..end { marks[i] == (end - start >= stuck_hours) }
      }
    }

    first = marks.size
    var next = first + 1
    while next < levels.size and levels[next] == levels[first] { next += 1 }

    marks.grow_by(next - first, next - first >= stuck_hours)
  }

  marks
}

// A missing or impossible hour doesn't end a run, since a dropped connection doesn't free a sensor.
fn find_stuck(pollutant: Pollutant, readings: Map<Hour, Reading>) -> Set<Hour> {
  var possible =
    readings.filter_map((hour, reading) => (hour, try possible_level(pollutant, reading)))
  possible.sort_by_int(((hour, _)) => hour)
  marks = mark_stuck(possible.map(((_, level)) => level), pollutant.stuck_hours)

  var stuck = Set<Hour>()
  for i, (hour, _) in possible {
    if marks[i] { stuck.add(hour) }
  }

  stuck
}

pub spec fn is_possible(pollutant: Pollutant, reading: Reading) -> Bool {
  reading is :measured(value) and pollutant.min_possible <= value <= pollutant.max_possible
}

pub fn screen(pollutant: Pollutant, readings: Map<Hour, Reading>) -> Map<Hour, Screened> {
  // No hour is filled in or lost.
  claim every hour: Hour { result.has(hour) == readings.has(hour) }
  claim every hour, screened in result {
    match screened {
      :trusted(level) =>
        readings[hour] == :measured(level) and is_possible(pollutant, readings[hour])
      :stuck => is_possible(pollutant, readings[hour])
      :impossible => not is_possible(pollutant, readings[hour])
    }
  }

  stuck = find_stuck(pollutant, readings)
  var hours = Map<Hour, Screened>()
  for hour, reading in readings {
    hours[hour] = match possible_level(pollutant, reading) {
      none => :impossible
      some(_) if stuck.has(hour) => :stuck
      some(level) => :trusted(level)
    }
  }

  hours
}
