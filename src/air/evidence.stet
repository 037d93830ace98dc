// What one pollutant's readings say about one day.
part evidence_specs

import time
import ./averages { Window, rolling_average, valid_hours_in, window }
import ./clock { Hour, first_hour, last_hour }
import ./scale { Concentration, band_of }
import ./series { Series }
import ./standard { Pollutant }

pub data HourCounts { valid: Int = 0, stuck: Int = 0, impossible: Int = 0, missing: Int = 0 }

pub data Evidence {
  hours: HourCounts,
  average: Concentration?,  // none if the day has too few valid hours
  proven: Concentration,    // the figure that the valid hours prove, however few they are
  // The band of the highest doubt, or the cleanest if there's none. A doubt comes from stuck hours,
  // or from the valid hours of a patchy day, even if the pollutant is counted. It proves nothing,
  // so this is never a band to publish.
  doubted_band: Size = 0,
}

// The higher of the counted average and the proven figure.
pub fn Evidence.highest_known(self) -> Concentration { max(@proven, @average else 0) }

fn first_end(pollutant: Pollutant, date: time.Date) -> Hour {
  match pollutant.daily {
    :closing => last_hour(date)
    :highest => first_hour(date)
  }
}

// The period's average, if it has enough valid hours, and so does the day that it stands for.
fn counted_figure(pollutant: Pollutant, day: Window, period: Window) -> Concentration? {
  claim every level: Size {
    ((result else 0).units > level)
      == counts_above(pollutant, day.valid, period.valid, period.valid_total.units, level)
  }

  if day.valid < pollutant.min_hours_per_day { return none }
  period.mean(pollutant.min_hours_per_average)
}

// Zeros in the missing hours may complete an average that leaves out the stuck and impossible ones,
// and is higher for that.
fn proven_figure(pollutant: Pollutant, day: Window, period: Window) -> Concentration {
  spec total = period.valid_total.units
  claim every level: Size {
    (result.units > level)
      == (total > level * period.span
        or counts_above(
          pollutant,
          day.valid + day.missing,
          period.valid + period.missing,
          total,
          level,
        ))
  }

  spotless = counted_figure(pollutant, day.with_spotless_gaps(), period.with_spotless_gaps())
  max(period.mean_with_zeros(), spotless else 0)
}

// The two means are taken separately, so that a sensor frozen low can't dilute dirty valid hours.
fn doubt_by_means(day: Window, is_all_counted: Bool) -> Concentration {
  spec total = day.valid_total.units
  claim every level: Size {
    (result.units > level)
      == ((not is_all_counted and total > level * day.valid)
        or (day.stuck > 0 and total + day.stuck_total.units > level * (day.valid + day.stuck)))
  }

  valid = if is_all_counted { none } else { day.mean() }
  with_stuck = if day.stuck > 0 { day.trusting_stuck().mean() } else { none }
  max(valid else 0, with_stuck else 0)
}

// The higher of the counted and proven figures that the period would give if stuck hours were
// valid. Without any, there's nothing to doubt.
fn doubt_by_stuck_hours(pollutant: Pollutant, day: Window, period: Window) -> Concentration {
  if day.stuck == 0 and period.stuck == 0 { return 0 }
  (trusted_day, trusted) = (day.trusting_stuck(), period.trusting_stuck())
  max(
    counted_figure(pollutant, trusted_day, trusted) else 0,
    proven_figure(pollutant, trusted_day, trusted),
  )
}

proof fn figures_follow_the_rules(
  pollutant: Pollutant,
  series: Series,
  date: time.Date,
  last: Hour,
) {
  require first_hour(date) <= last <= last_hour(date)

  spec day = window(series, last_hour(date), 24)
  spec period = window(series, last, pollutant.average_hours)
  claim every level: Size {
    (proven_figure(pollutant, day, period).units > level)
      == is_proven_above(pollutant, series, date, last, level)
  }

  claim every level: Size {
    (doubt_by_stuck_hours(pollutant, day, period).units > level)
      == is_stuck_above(pollutant, series, date, last, level)
  }
}

pub fn Evidence.new(pollutant: Pollutant, series: Series, date: time.Date) -> Evidence {
  claim never panics
  claim terminates

  claim result.hours.describe(series, date)
  claim result.hours.valid + result.hours.stuck + result.hours.impossible + result.hours.missing
    == 24
  claim (result.average is not none) == has_enough_hours(pollutant, series, date)

  // The day's figure is the highest of the averages that can stand for it.
  claim if result.average is some(top) {
    (any last in first_hour(date)..last_hour(date) + 1 {
      stands_for(pollutant, date, last) and rolling_average(pollutant, series, last) == top
    })
      and every last in first_hour(date)..last_hour(date) + 1 {
        if stands_for(pollutant, date, last)
            and rolling_average(pollutant, series, last) is some(mean) {
          mean <= top
        }
      }
  }

  // The proven figure is all that the valid hours prove, and no more.
  claim every last in first_hour(date)..last_hour(date) + 1 {
    if stands_for(pollutant, date, last) {
      not is_proven_above(pollutant, series, date, last, result.proven.units)
    }
  }

  claim result.proven == 0 or any last in first_hour(date)..last_hour(date) + 1 {
    stands_for(pollutant, date, last)
      and is_proven_above(pollutant, series, date, last, result.proven.units - 1)
  }

  claim every band: Size {
    (result.doubted_band > band) == has_doubt_above(pollutant, series, date, band)
  }

  day = window(series, last_hour(date), 24)
  var average: Concentration? = none, proven: Concentration = 0
  var doubt: Concentration = 0, is_all_counted = true
  first = first_end(pollutant, date)
  for last in first..last_hour(date) + 1 {
    invariant every level: Size {
      (proven.units > level)
        == any done in first..last { is_proven_above(pollutant, series, date, done, level) }
    }

    invariant every level: Size {
      (doubt.units > level)
        == any done in first..last { is_stuck_above(pollutant, series, date, done, level) }
    }

    invariant if average is some(top) {
      day.valid >= pollutant.min_hours_per_day
        and any done in first..last { rolling_average(pollutant, series, done) == top }
    }

    invariant every done in first..last {
      if day.valid >= pollutant.min_hours_per_day
          and rolling_average(pollutant, series, done) is some(mean) {
        average is some(top) and mean <= top
      }
    }

    invariant every done in first..last {
      average is not none
        or day.valid < pollutant.min_hours_per_day
        or valid_hours_in(series, done, pollutant.average_hours) < pollutant.min_hours_per_average
    }

    invariant is_all_counted == every done in first..last {
      day.valid >= pollutant.min_hours_per_day
        and valid_hours_in(series, done, pollutant.average_hours) >= pollutant.min_hours_per_average
    }

    proof figures_follow_the_rules(pollutant, series, date, last)
    period = window(series, last, pollutant.average_hours)
    match counted_figure(pollutant, day, period) {
      some(mean) => average = max(mean, average else 0)
      none => is_all_counted = false
    }

    proven = max(proven, proven_figure(pollutant, day, period))
    doubt = max(doubt, doubt_by_stuck_hours(pollutant, day, period))
  }

  prove is_all_counted == not is_patchy(pollutant, series, date)
  doubt = max(doubt, doubt_by_means(day, is_all_counted))
  prove every band in 0..pollutant.breakpoints.size - 1 {
    (doubt > pollutant.breakpoints[band]) == has_doubt_above(pollutant, series, date, band)
  }

  Evidence {
    hours: HourCounts {
      valid: day.valid,
      stuck: day.stuck,
      impossible: day.impossible,
      missing: day.missing,
    },
    average,
    proven,
    doubted_band: band_of(pollutant.breakpoints, doubt),
  }
}
