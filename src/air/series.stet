// One pollutant's hours at one monitor, screened and calibrated.
import ./clock { Hour }
import ./scale { Concentration, Thousandths }
import ./screening { Reading, is_possible, is_stuck }
import ./standard { Level, Millionths, Pollutant }

pub type Factor = Millionths where 0 < it <= 1000

// A factor applies from its hour until the next one starts, so a new one doesn't rewrite the past.
pub data Calibration { from: Hour, factor: Factor }

// A stuck hour's value is only ever a reason to withhold a band, or to warn of a worse one.
pub type Status = valid(Concentration) | stuck(Concentration) | impossible

// An hour with no entry is missing.
pub data Series { hours: Map<Hour, Status> }

// The factor in force is the latest that has started, or else 1.
pub spec fn is_in_force(calibrations: [Calibration], hour: Hour, factor: Factor) -> Bool {
  if calibrations.all(each => each.from > hour) {
    factor == 1
  } else {
    any latest in calibrations {
      factor == latest.factor
        and latest.from <= hour
        and every other in calibrations { other.from > hour or other.from <= latest.from }
    }
  }
}

// Whether the concentration is the level times the factor, rounded up to a thousandth.
pub spec fn is_product(level: Millionths, factor: Factor, concentration: Concentration) -> Bool {
  exact = level.units * factor.units
  (concentration.units - 1) * 1_000_000_000 < exact <= concentration.units * 1_000_000_000
}

// Whether `timeline` has just these calibrations, in order of their start.
spec fn is_timeline(calibrations: [Calibration], timeline: [Calibration]) -> Bool {
  (every each in calibrations { timeline.has(each) })
    and (every each in timeline { calibrations.has(each) })
    and every later in 0..timeline.size {
      every earlier in 0..later { timeline[earlier].from <= timeline[later].from }
    }
}

fn in_order(calibrations: [Calibration]) -> List<Calibration> {
  claim is_timeline(calibrations, result)

  var timeline = copy calibrations
  timeline.sort_by_int(each => each.from)
  timeline
}

// A sensor may have a factor for every day, so this is a binary search.
fn factor_at(timeline: [Calibration], hour: Hour) -> Factor {
  claim every calibrations: List<Calibration> {
    if is_timeline(calibrations, timeline) { is_in_force(calibrations, hour, result) }
  }

  started = timeline.partition_point(each => each.from <= hour)
  if started == 0 { 1 } else { timeline[started - 1].factor }
}

// Rounds up, so that rounding never makes the air look cleaner.
fn calibrate(level: Level, factor: Factor) -> Concentration {
  claim is_product(level, factor, result)

  Thousandths.units(
    level.units.mul_div(factor.units, 1_000_000_000, :ceiling) else panic("both have a range")
  )
}

// Whether each hour has what its own reading and the factor then in force give, and nothing else.
pub spec fn Series.comes_from(
  self,
  pollutant: Pollutant,
  readings: Map<Hour, Reading>,
  calibrations: [Calibration],
) -> Bool {
  (every hour: Hour { @hours.has(hour) == readings.has(hour) }) and every hour, status in @hours {
    readings.get(hour) is some(reading) and match status {
      :valid(concentration) | :stuck(concentration) => is_possible(pollutant, reading)
        and (status is :stuck(_)) == is_stuck(pollutant, readings, hour)
        and reading is :measured(level)
        and any factor: Factor {
          is_in_force(calibrations, hour, factor) and is_product(level, factor, concentration)
        }
      :impossible => not is_possible(pollutant, reading)
    }
  }
}

// Screening comes first, since the limits and the repeats describe what the sensor itself reports.
pub fn Series.new(
  pollutant: Pollutant,
  readings: Map<Hour, Reading>,
  calibrations: [Calibration],
) -> Series {
  claim result.comes_from(pollutant, readings, calibrations)

  timeline = in_order(calibrations)
  var hours = Map<Hour, Status>()
  for hour, screened in screening.screen(pollutant, readings) {
    hours[hour] = match screened {
      :trusted(level) => :valid(calibrate(level, factor_at(timeline, hour)))
      :stuck(level) => :stuck(calibrate(level, factor_at(timeline, hour)))
      :impossible => :impossible
    }
  }

  Series { hours }
}

pub fn Series.valid_at(self, hour: Hour) -> Concentration? {
  if @hours.get(hour) is some(:valid(concentration)) { concentration } else { none }
}
