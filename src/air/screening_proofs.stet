// Why a run in the sorted list of possible readings is a run on the clock.
part of screening

// Whether the list has just the possible readings, in order of time.
spec fn is_timeline(
  pollutant: Pollutant,
  readings: Map<Hour, Reading>,
  timeline: [(Hour, Level)],
) -> Bool {
  (every later in 0..timeline.size {
    every earlier in 0..later { timeline[earlier].0 < timeline[later].0 }
  })
    and (every each in timeline {
      readings.get(each.0) is some(reading)
        and reading == :measured(each.1)
        and is_possible(pollutant, reading)
    })
    and every hour, reading in readings {
      if is_possible(pollutant, reading) {
        any each in timeline { each.0 == hour }
      }
    }
}

spec fn run_start(levels: [Level], at: Int) -> Int {
  require 0 <= at < levels.size
  claim 0 <= result <= at and every i in result..at + 1 { levels[i] == levels[at] }
  claim result == 0 or levels[result - 1] != levels[at]

  if at > 0 and levels[at - 1] == levels[at] { run_start(levels, at - 1) } else { at }
}

spec fn run_end(levels: [Level], at: Int) -> Int {
  require 0 <= at < levels.size
  decreases levels.size - at
  claim at < result <= levels.size and every i in at..result { levels[i] == levels[at] }
  claim result == levels.size or levels[result] != levels[at]

  if at + 1 < levels.size and levels[at + 1] == levels[at] {
    run_end(levels, at + 1)
  } else {
    at + 1
  }
}

proof fn run_is_counted(
  pollutant: Pollutant,
  readings: Map<Hour, Reading>,
  timeline: [(Hour, Level)],
  levels: [Level],
  start: Int,
  end: Int,
  at: Int,
) {
  require is_timeline(pollutant, readings, timeline)
  require levels.size == timeline.size, every i in 0..levels.size { levels[i] == timeline[i].1 }
  require is_run(levels, start, end), start <= at < end

  spec hour = timeline[at].0
  claim timeline.count(other => is_unchanged(pollutant, readings, hour, other.0)) == end - start

  // The different level just outside each end of the run cuts off every hour beyond it.
  prove every i in 0..start { not is_unchanged(pollutant, readings, hour, timeline[i].0) }
  prove every i in end..timeline.size { not is_unchanged(pollutant, readings, hour, timeline[i].0) }

  prove every i in start..end { is_unchanged(pollutant, readings, hour, timeline[i].0) }
  prove timeline[..start].count(other => is_unchanged(pollutant, readings, hour, other.0)) == 0
  prove timeline[start..end].count(other => is_unchanged(pollutant, readings, hour, other.0))
    == end - start
}

proof fn hours_are_counted(readings: Map<Hour, Reading>, from: Int, to: Int) {
  require from <= to, Int.min_value() <= from, to <= Int.max_value() + 1
  require every hour in from..to { readings.has(hour) }
  decreases to - from

  claim readings.entry_list().count(each => from <= each.key < to) >= to - from

  if from < to { hours_are_counted(readings, from, to - 1) }
}
