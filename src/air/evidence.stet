// What one pollutant's readings say about one day.
import time
import ./averages {
  Window, hours_with, rolling_average, stuck_hours_in, stuck_total_in, total_in, valid_hours_in,
  window,
}
import ./clock { Hour, first_hour, last_hour }
import ./scale { Concentration, band_of }
import ./series { Series }
import ./standard { Pollutant }

pub data HourCounts { valid: Int = 0, stuck: Int = 0, impossible: Int = 0, missing: Int = 0 }

pub data Evidence {
  hours: HourCounts,
  average: Concentration?,  // none if the day has too few valid hours
  proven: Concentration,    // the figure that the valid hours prove, however few they are
  // The band of the highest doubt, or the cleanest if there's none. A doubt comes from stuck hours,
  // or from the valid hours of a patchy day, even if the pollutant is counted. It proves nothing,
  // so this is never a band to publish.
  doubted_band: Size = 0,
}

// The higher of the counted average and the proven figure.
pub fn Evidence.highest_known(self) -> Concentration { max(@proven, @average else 0) }

// Whether the average that ends with this hour is one of those that can stand for the day.
pub spec fn stands_for(pollutant: Pollutant, date: time.Date, last: Hour) -> Bool {
  match pollutant.daily {
    :closing => last == last_hour(date)
    :highest => first_hour(date) <= last <= last_hour(date)
  }
}

// Whether the day has enough valid hours, and so does one of the averages that can stand for it.
pub spec fn has_enough_hours(pollutant: Pollutant, series: Series, date: time.Date) -> Bool {
  valid_hours_in(series, last_hour(date), 24) >= pollutant.min_hours_per_day
    and any last in first_hour(date)..last_hour(date) + 1 {
      stands_for(pollutant, date, last)
        and valid_hours_in(series, last, pollutant.average_hours) >= pollutant.min_hours_per_average
    }
}

// Whether the day has too few valid hours, or any of the averages that can stand for it has.
spec fn is_patchy(pollutant: Pollutant, series: Series, date: time.Date) -> Bool {
  valid_hours_in(series, last_hour(date), 24) < pollutant.min_hours_per_day
    or any last in first_hour(date)..last_hour(date) + 1 {
      stands_for(pollutant, date, last)
        and valid_hours_in(series, last, pollutant.average_hours) < pollutant.min_hours_per_average
    }
}

// Whether an average of this total, from this many hours, would be counted on a day with
// `day_hours`, and be above the level. Totals and levels are in thousandths.
spec fn counts_above(
  pollutant: Pollutant,
  day_hours: Int,
  hours: Int,
  total: Int,
  level: Int,
) -> Bool {
  day_hours >= pollutant.min_hours_per_day
    and hours >= pollutant.min_hours_per_average
    and total > level * hours
}

// Whether the valid hours prove that the average that ends with `last` is above the level. Either
// it is with zeros in all its other hours, or it would be counted so with zeros in the missing
// ones.
pub spec fn is_proven_above(
  pollutant: Pollutant,
  series: Series,
  date: time.Date,
  last: Hour,
  level: Int,
) -> Bool {
  (close, span) = (last_hour(date), pollutant.average_hours)
  day_hours = valid_hours_in(series, close, 24) + hours_with(series, close, 24, none)
  hours = valid_hours_in(series, last, span) + hours_with(series, last, span, none)
  total = total_in(series, last, span)
  total > level * span or counts_above(pollutant, day_hours, hours, total, level)
}

// Whether the day or the average that ends with `last` has stuck hours, and that average would be
// counted or proven above the level if they were valid.
pub spec fn is_stuck_above(
  pollutant: Pollutant,
  series: Series,
  date: time.Date,
  last: Hour,
  level: Int,
) -> Bool {
  (close, span) = (last_hour(date), pollutant.average_hours)
  (day_stuck, stuck) = (stuck_hours_in(series, close, 24), stuck_hours_in(series, last, span))
  (day_gaps, gaps) = (hours_with(series, close, 24, none), hours_with(series, last, span, none))
  day_hours = valid_hours_in(series, close, 24) + day_stuck
  hours = valid_hours_in(series, last, span) + stuck
  total = total_in(series, last, span) + stuck_total_in(series, last, span)
  (day_stuck > 0 or stuck > 0)
    and (total > level * span
      or counts_above(pollutant, day_hours, hours, total, level)
      or counts_above(pollutant, day_hours + day_gaps, hours + gaps, total, level))
}

// Whether a doubt lies above this band: the mean of a patchy day's valid hours, the mean of a day's
// valid and stuck hours, or a figure that stuck hours would give. Nothing is above the last band.
pub spec fn has_doubt_above(
  pollutant: Pollutant,
  series: Series,
  date: time.Date,
  band: Size,
) -> Bool {
  if band >= pollutant.breakpoints.size - 1 { return false }
  top = pollutant.breakpoints[band].units
  valid = valid_hours_in(series, last_hour(date), 24)
  valid_total = total_in(series, last_hour(date), 24)
  stuck = stuck_hours_in(series, last_hour(date), 24)
  stuck_total = stuck_total_in(series, last_hour(date), 24)
  (is_patchy(pollutant, series, date) and valid_total > top * valid)
    or (stuck > 0 and valid_total + stuck_total > top * (valid + stuck))
    or any last in first_hour(date)..last_hour(date) + 1 {
      stands_for(pollutant, date, last) and is_stuck_above(pollutant, series, date, last, top)
    }
}

pub spec fn HourCounts.describe(self, series: Series, date: time.Date) -> Bool {
  @valid == valid_hours_in(series, last_hour(date), 24)
    and @stuck == stuck_hours_in(series, last_hour(date), 24)
    and @impossible == hours_with(series, last_hour(date), 24, :impossible)
    and @missing == hours_with(series, last_hour(date), 24, none)
}

fn first_end(pollutant: Pollutant, date: time.Date) -> Hour {
  match pollutant.daily {
    :closing => last_hour(date)
    :highest => first_hour(date)
  }
}

// The period's average, if it has enough valid hours, and so does the day that it stands for.
fn counted_figure(pollutant: Pollutant, day: Window, period: Window) -> Concentration? {
  claim every level: Size {
    ((result else 0).units > level)
      == counts_above(pollutant, day.valid, period.valid, period.valid_total.units, level)
  }

  if day.valid < pollutant.min_hours_per_day { return none }
  period.mean(pollutant.min_hours_per_average)
}

// Zeros in the missing hours may complete an average that leaves out the stuck and impossible ones,
// and is higher for that.
fn proven_figure(pollutant: Pollutant, day: Window, period: Window) -> Concentration {
  spec total = period.valid_total.units
  claim every level: Size {
    (result.units > level)
      == (total > level * period.span
        or counts_above(
          pollutant,
          day.valid + day.missing,
          period.valid + period.missing,
          total,
          level,
        ))
  }

  spotless = counted_figure(pollutant, day.with_spotless_gaps(), period.with_spotless_gaps())
  max(period.mean_with_zeros(), spotless else 0)
}

// The two means are taken separately, so that a sensor frozen low can't dilute dirty valid hours.
fn doubt_by_means(day: Window, is_all_counted: Bool) -> Concentration {
  spec total = day.valid_total.units
  claim every level: Size {
    (result.units > level)
      == ((not is_all_counted and total > level * day.valid)
        or (day.stuck > 0 and total + day.stuck_total.units > level * (day.valid + day.stuck)))
  }

  valid = if is_all_counted { none } else { day.mean() }
  with_stuck = if day.stuck > 0 { day.trusting_stuck().mean() } else { none }
  max(valid else 0, with_stuck else 0)
}

// The higher of the counted and proven figures that the period would give if stuck hours were
// valid. Without any, there's nothing to doubt.
fn doubt_by_stuck_hours(pollutant: Pollutant, day: Window, period: Window) -> Concentration {
  if day.stuck == 0 and period.stuck == 0 { return 0 }
  (trusted_day, trusted) = (day.trusting_stuck(), period.trusting_stuck())
  max(
    counted_figure(pollutant, trusted_day, trusted) else 0,
    proven_figure(pollutant, trusted_day, trusted),
  )
}

proof fn figures_follow_the_rules(
  pollutant: Pollutant,
  series: Series,
  date: time.Date,
  last: Hour,
) {
  require first_hour(date) <= last <= last_hour(date)

  spec day = window(series, last_hour(date), 24)
  spec period = window(series, last, pollutant.average_hours)
  claim every level: Size {
    (proven_figure(pollutant, day, period).units > level)
      == is_proven_above(pollutant, series, date, last, level)
  }

  claim every level: Size {
    (doubt_by_stuck_hours(pollutant, day, period).units > level)
      == is_stuck_above(pollutant, series, date, last, level)
  }
}

pub fn Evidence.new(pollutant: Pollutant, series: Series, date: time.Date) -> Evidence {
  claim never panics
  claim terminates

  claim result.hours.describe(series, date)
  claim result.hours.valid + result.hours.stuck + result.hours.impossible + result.hours.missing
    == 24
  claim (result.average is not none) == has_enough_hours(pollutant, series, date)

  // The day's figure is the highest of the averages that can stand for it.
  claim if result.average is some(top) {
    (any last in first_hour(date)..last_hour(date) + 1 {
      stands_for(pollutant, date, last) and rolling_average(pollutant, series, last) == top
    })
      and every last in first_hour(date)..last_hour(date) + 1 {
        if stands_for(pollutant, date, last)
            and rolling_average(pollutant, series, last) is some(mean) {
          mean <= top
        }
      }
  }

  // The proven figure is all that the valid hours prove, and no more.
  claim every last in first_hour(date)..last_hour(date) + 1 {
    if stands_for(pollutant, date, last) {
      not is_proven_above(pollutant, series, date, last, result.proven.units)
    }
  }

  claim result.proven == 0 or any last in first_hour(date)..last_hour(date) + 1 {
    stands_for(pollutant, date, last)
      and is_proven_above(pollutant, series, date, last, result.proven.units - 1)
  }

  claim every band: Size {
    (result.doubted_band > band) == has_doubt_above(pollutant, series, date, band)
  }

  day = window(series, last_hour(date), 24)
  var average: Concentration? = none, proven: Concentration = 0
  var doubt: Concentration = 0, is_all_counted = true
  first = first_end(pollutant, date)
  for last in first..last_hour(date) + 1 {
    invariant every level: Size {
      (proven.units > level)
        == any done in first..last { is_proven_above(pollutant, series, date, done, level) }
    }

    invariant every level: Size {
      (doubt.units > level)
        == any done in first..last { is_stuck_above(pollutant, series, date, done, level) }
    }

    invariant if average is some(top) {
      day.valid >= pollutant.min_hours_per_day
        and any done in first..last { rolling_average(pollutant, series, done) == top }
    }

    invariant every done in first..last {
      if day.valid >= pollutant.min_hours_per_day
          and rolling_average(pollutant, series, done) is some(mean) {
        average is some(top) and mean <= top
      }
    }

    invariant every done in first..last {
      average is not none
        or day.valid < pollutant.min_hours_per_day
        or valid_hours_in(series, done, pollutant.average_hours) < pollutant.min_hours_per_average
    }

    invariant is_all_counted == every done in first..last {
      day.valid >= pollutant.min_hours_per_day
        and valid_hours_in(series, done, pollutant.average_hours) >= pollutant.min_hours_per_average
    }

    proof figures_follow_the_rules(pollutant, series, date, last)
    period = window(series, last, pollutant.average_hours)
    match counted_figure(pollutant, day, period) {
      some(mean) => average = max(mean, average else 0)
      none => is_all_counted = false
    }

    proven = max(proven, proven_figure(pollutant, day, period))
    doubt = max(doubt, doubt_by_stuck_hours(pollutant, day, period))
  }

  prove is_all_counted == not is_patchy(pollutant, series, date)
  doubt = max(doubt, doubt_by_means(day, is_all_counted))
  prove every band in 0..pollutant.breakpoints.size - 1 {
    (doubt > pollutant.breakpoints[band]) == has_doubt_above(pollutant, series, date, band)
  }

  Evidence {
    hours: HourCounts {
      valid: day.valid,
      stuck: day.stuck,
      impossible: day.impossible,
      missing: day.missing,
    },
    average,
    proven,
    doubted_band: band_of(pollutant.breakpoints, doubt),
  }
}
