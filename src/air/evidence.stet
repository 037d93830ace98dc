// What one pollutant's readings say about one day.
part evidence_specs, evidence_proofs

import time
import ./averages { Window, window }
import ./clock { Hour, first_hour, last_hour }
import ./scale { Concentration, band_of }
import ./series { Series }
import ./standard { Pollutant }

pub data HourCounts { valid: Int = 0, stuck: Int = 0, impossible: Int = 0, missing: Int = 0 }

pub data Evidence {
  hours: HourCounts,
  average: Concentration?,  // none if the day has too few valid hours
  proven: Concentration,    // the figure that the valid hours prove, however few they are
  // The band of the highest doubt, or the cleanest if there's none. A doubt comes from stuck hours,
  // or from the valid hours of a patchy day, even if the pollutant is counted. It proves nothing,
  // so this is never a band to publish.
  doubted_band: Size = 0,
}

// The higher of the counted average and the proven figure.
pub fn Evidence.highest_known(self) -> Concentration { max(@proven, @average else 0) }

// Whether the period has enough valid hours, and so does the day that it stands for.
fn is_counted(pollutant: Pollutant, day: Window, period: Window) -> Bool {
  day.valid >= pollutant.min_hours_per_day and period.valid >= pollutant.min_hours_per_average
}

fn counted_figure(pollutant: Pollutant, day: Window, period: Window) -> Concentration? {
  claim every level: Size {
    ((result else 0).units > level)
      == counts_above(pollutant, day.valid, period.valid, period.valid_total.units, level)
  }

  if is_counted(pollutant, day, period) { period.mean() } else { none }
}

// Zeros in the missing hours may complete an average that leaves out the stuck and impossible ones,
// and is higher for that.
fn proven_figure(pollutant: Pollutant, day: Window, period: Window) -> Concentration {
  spec total = period.valid_total.units
  claim every level: Size {
    (result.units > level)
      == (total > level * period.span
        or counts_above(
          pollutant,
          day.valid + day.missing,
          period.valid + period.missing,
          total,
          level,
        ))
  }

  if period.stuck + period.impossible == 0 { return period.mean_with_zeros() }
  spotless = counted_figure(pollutant, day.with_spotless_gaps(), period.with_spotless_gaps())
  max(period.mean_with_zeros(), spotless else 0)
}

// The two means are taken separately, so that a sensor frozen low can't dilute dirty valid hours.
fn doubt_by_means(day: Window, is_all_counted: Bool) -> Concentration {
  spec total = day.valid_total.units
  claim every level: Size {
    (result.units > level)
      == ((not is_all_counted and total > level * day.valid)
        or (day.stuck > 0 and total + day.stuck_total.units > level * (day.valid + day.stuck)))
  }

  valid = if is_all_counted { none } else { day.mean() }
  with_stuck = if day.stuck > 0 { day.trusting_stuck().mean() } else { none }
  max(valid else 0, with_stuck else 0)
}

// The higher of the counted and proven figures that the period would give if stuck hours were
// valid. Without any, there's nothing to doubt.
fn doubt_by_stuck_hours(pollutant: Pollutant, day: Window, period: Window) -> Concentration {
  if day.stuck == 0 and period.stuck == 0 { return 0 }
  (trusted_day, trusted) = (day.trusting_stuck(), period.trusting_stuck())
  max(
    counted_figure(pollutant, trusted_day, trusted) else 0,
    proven_figure(pollutant, trusted_day, trusted),
  )
}

fn highest_average(pollutant: Pollutant, day: Window, periods: [Window]) -> Concentration? {
  claim if result is some(top) {
    any period in periods { counted_figure(pollutant, day, period) == top }
  }

  claim every period in periods {
    if counted_figure(pollutant, day, period) is some(mean) { result is some(top) and mean <= top }
  }

  var highest: Concentration? = none
  for period in periods {
    if counted_figure(pollutant, day, period) is some(mean) { highest = max(mean, highest else 0) }
  }

  highest
}

fn highest_proven(pollutant: Pollutant, day: Window, periods: [Window]) -> Concentration {
  claim every level: Size {
    (result.units > level)
      == any period in periods { proven_figure(pollutant, day, period).units > level }
  }

  var highest: Concentration = 0
  for period in periods {
    highest = max(highest, proven_figure(pollutant, day, period))
  }

  highest
}

fn highest_doubt(pollutant: Pollutant, day: Window, periods: [Window]) -> Concentration {
  spec by_means = doubt_by_means(day, periods.all(period => is_counted(pollutant, day, period)))
  claim every level: Size {
    (result.units > level)
      == (by_means.units > level
        or any period in periods { doubt_by_stuck_hours(pollutant, day, period).units > level })
  }

  var highest = doubt_by_means(day, periods.all(period => is_counted(pollutant, day, period)))
  for period in periods {
    highest = max(highest, doubt_by_stuck_hours(pollutant, day, period))
  }

  highest
}

// `periods` has the hours of each average that can stand for the day.
fn Evidence.of_windows(pollutant: Pollutant, day: Window, periods: [Window]) -> Evidence {
  Evidence {
    hours: HourCounts {
      valid: day.valid,
      stuck: day.stuck,
      impossible: day.impossible,
      missing: day.missing,
    },
    average: highest_average(pollutant, day, periods),
    proven: highest_proven(pollutant, day, periods),
    doubted_band: band_of(pollutant.breakpoints, highest_doubt(pollutant, day, periods)),
  }
}

pub fn Evidence.new(pollutant: Pollutant, series: Series, date: time.Date) -> Evidence {
  claim never panics
  claim terminates

  claim result.hours.describe(series, date)
  claim result.hours.valid + result.hours.stuck + result.hours.impossible + result.hours.missing
    == 24
  claim (result.average is not none) == has_enough_hours(pollutant, series, date)
  claim if result.average is some(top) { is_highest_average(pollutant, series, date, top) }
  claim is_proven_figure(pollutant, series, date, result.proven)
  claim every band: Size {
    (result.doubted_band > band) == has_doubt_above(pollutant, series, date, band)
  }

  day = window(series, last_hour(date), 24)
  span = pollutant.average_hours
  match pollutant.daily {
    :closing => {
      // This is an array, so that a day with one average allocates nothing.
      periods = [window(series, last_hour(date), span)]
      proof periods_follow_the_rules(pollutant, series, date, periods)
      Evidence.of_windows(pollutant, day, periods)
    }
    :highest => {
      first = first_hour(date)
      periods = List.filled_by(24, hour => window(series, first + hour, span))
      prove every last in first..first + 24 { periods[last - first] == window(series, last, span) }
      proof periods_follow_the_rules(pollutant, series, date, periods)
      Evidence.of_windows(pollutant, day, periods)
    }
  }
}
