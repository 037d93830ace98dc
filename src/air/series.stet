// One pollutant's hours at one monitor, screened and calibrated.
import ./scale { Concentration, Thousandths }
import ./screening { Hour, Reading }
import ./standard { Level, Millionths, Pollutant }

pub type Factor = Millionths where 0 < it <= 1000

// A factor applies from its hour until the next one starts, so a new one doesn't rewrite the past.
pub data Calibration { from: Hour, factor: Factor }

pub type Status = valid(Concentration) | stuck | impossible

// An hour with no entry is missing.
pub data Series { hours: Map<Hour, Status> }

fn factor_at(calibrations: [Calibration], hour: Hour) -> Factor {
  claim if calibrations.all(each => each.from > hour) {
    result == 1
  } else {
    any latest in calibrations {
      result == latest.factor
        and latest.from <= hour
        and every other in calibrations { other.from > hour or other.from <= latest.from }
    }
  }

  latest = calibrations.filter(each => each.from <= hour).max_by(each => each.from) else return 1
  latest.factor
}

// Rounds up, so that rounding never makes the air look cleaner.
fn calibrate(level: Level, factor: Factor) -> Concentration {
  spec exact = level.units * factor.units
  claim (result.units - 1) * 1_000_000_000 < exact <= result.units * 1_000_000_000

  Thousandths.units(
    level.units.mul_div(factor.units, 1_000_000_000, :ceiling) else panic("both have a range")
  )
}

// Screening comes first, since the limits and the repeats describe what the sensor itself reports.
pub fn Series.new(
  pollutant: Pollutant,
  readings: Map<Hour, Reading>,
  calibrations: [Calibration],
) -> Series {
  // A valid hour always comes from a possible reading for that very hour.
  claim every hour, status in result.hours {
    if status is :valid(concentration) {
      readings.has(hour)
        and screening.is_possible(pollutant, readings[hour])
        and readings[hour] is :measured(level)
        and concentration == calibrate(level, factor_at(calibrations, hour))
    }
  }

  // An hour is valid exactly if screening trusted it.
  claim every hour: Hour {
    (result.hours.get(hour) is some(:valid(_)))
      == (screening.screen(pollutant, readings).get(hour) is some(:trusted(_)))
  }

  var hours = Map<Hour, Status>()
  for hour, screened in screening.screen(pollutant, readings) {
    hours[hour] = match screened {
      :trusted(level) => :valid(calibrate(level, factor_at(calibrations, hour)))
      :stuck => :stuck
      :impossible => :impossible
    }
  }

  Series { hours }
}

pub fn Series.valid_at(self, hour: Hour) -> Concentration? {
  if @hours.get(hour) is some(:valid(concentration)) { concentration } else { none }
}
