// The rules that a day's evidence is proved to follow. They're kept apart from the code that works
// it out, however alike they look, so that one slip can't change both.
part of evidence

import ./averages {
  hours_with, rolling_average, stuck_hours_in, stuck_total_in, total_in, valid_hours_in,
}

// Whether the average that ends with this hour is one of those that can stand for the day.
pub spec fn stands_for(pollutant: Pollutant, date: time.Date, last: Hour) -> Bool {
  match pollutant.daily {
    :closing => last == last_hour(date)
    :highest => first_hour(date) <= last <= last_hour(date)
  }
}

// Whether the day has enough valid hours, and so does one of the averages that can stand for it.
pub spec fn has_enough_hours(pollutant: Pollutant, series: Series, date: time.Date) -> Bool {
  valid_hours_in(series, last_hour(date), 24) >= pollutant.min_hours_per_day
    and any last in first_hour(date)..last_hour(date) + 1 {
      stands_for(pollutant, date, last)
        and valid_hours_in(series, last, pollutant.average_hours) >= pollutant.min_hours_per_average
    }
}

// Whether `top` is the highest of the averages that can stand for the day.
pub spec fn is_highest_average(
  pollutant: Pollutant,
  series: Series,
  date: time.Date,
  top: Concentration,
) -> Bool {
  (any last in first_hour(date)..last_hour(date) + 1 {
    stands_for(pollutant, date, last) and rolling_average(pollutant, series, last) == top
  })
    and every last in first_hour(date)..last_hour(date) + 1 {
      if stands_for(pollutant, date, last)
          and rolling_average(pollutant, series, last) is some(mean) {
        mean <= top
      }
    }
}

// Whether the day has too few valid hours, or any of the averages that can stand for it has.
spec fn is_patchy(pollutant: Pollutant, series: Series, date: time.Date) -> Bool {
  valid_hours_in(series, last_hour(date), 24) < pollutant.min_hours_per_day
    or any last in first_hour(date)..last_hour(date) + 1 {
      stands_for(pollutant, date, last)
        and valid_hours_in(series, last, pollutant.average_hours) < pollutant.min_hours_per_average
    }
}

// Whether an average of this total, from this many hours, would be counted on a day with
// `day_hours`, and be above the level. Totals and levels are in thousandths.
spec fn counts_above(
  pollutant: Pollutant,
  day_hours: Int,
  hours: Int,
  total: Int,
  level: Int,
) -> Bool {
  day_hours >= pollutant.min_hours_per_day
    and hours >= pollutant.min_hours_per_average
    and total > level * hours
}

// Whether the valid hours prove that the average that ends with `last` is above the level. Either
// it is with zeros in all its other hours, or it would be counted so with zeros in the missing
// ones.
pub spec fn is_proven_above(
  pollutant: Pollutant,
  series: Series,
  date: time.Date,
  last: Hour,
  level: Int,
) -> Bool {
  (close, span) = (last_hour(date), pollutant.average_hours)
  day_hours = valid_hours_in(series, close, 24) + hours_with(series, close, 24, none)
  hours = valid_hours_in(series, last, span) + hours_with(series, last, span, none)
  total = total_in(series, last, span)
  total > level * span or counts_above(pollutant, day_hours, hours, total, level)
}

// Whether the figure is all that the valid hours prove, and no more.
pub spec fn is_proven_figure(
  pollutant: Pollutant,
  series: Series,
  date: time.Date,
  figure: Concentration,
) -> Bool {
  (every last in first_hour(date)..last_hour(date) + 1 {
    if stands_for(pollutant, date, last) {
      not is_proven_above(pollutant, series, date, last, figure.units)
    }
  })
    and (figure == 0 or any last in first_hour(date)..last_hour(date) + 1 {
      stands_for(pollutant, date, last)
        and is_proven_above(pollutant, series, date, last, figure.units - 1)
    })
}

// Whether the day or the average that ends with `last` has stuck hours, and that average would be
// counted or proven above the level if they were valid.
pub spec fn is_stuck_above(
  pollutant: Pollutant,
  series: Series,
  date: time.Date,
  last: Hour,
  level: Int,
) -> Bool {
  (close, span) = (last_hour(date), pollutant.average_hours)
  (day_stuck, stuck) = (stuck_hours_in(series, close, 24), stuck_hours_in(series, last, span))
  (day_gaps, gaps) = (hours_with(series, close, 24, none), hours_with(series, last, span, none))
  day_hours = valid_hours_in(series, close, 24) + day_stuck
  hours = valid_hours_in(series, last, span) + stuck
  total = total_in(series, last, span) + stuck_total_in(series, last, span)
  (day_stuck > 0 or stuck > 0)
    and (total > level * span
      or counts_above(pollutant, day_hours, hours, total, level)
      or counts_above(pollutant, day_hours + day_gaps, hours + gaps, total, level))
}

// Whether a doubt lies above this band: the mean of a patchy day's valid hours, the mean of a day's
// valid and stuck hours, or a figure that stuck hours would give. Nothing is above the last band.
pub spec fn has_doubt_above(
  pollutant: Pollutant,
  series: Series,
  date: time.Date,
  band: Size,
) -> Bool {
  if band >= pollutant.breakpoints.size - 1 { return false }
  top = pollutant.breakpoints[band].units
  valid = valid_hours_in(series, last_hour(date), 24)
  valid_total = total_in(series, last_hour(date), 24)
  stuck = stuck_hours_in(series, last_hour(date), 24)
  stuck_total = stuck_total_in(series, last_hour(date), 24)
  (is_patchy(pollutant, series, date) and valid_total > top * valid)
    or (stuck > 0 and valid_total + stuck_total > top * (valid + stuck))
    or any last in first_hour(date)..last_hour(date) + 1 {
      stands_for(pollutant, date, last) and is_stuck_above(pollutant, series, date, last, top)
    }
}

pub spec fn HourCounts.describe(self, series: Series, date: time.Date) -> Bool {
  @valid == valid_hours_in(series, last_hour(date), 24)
    and @stuck == stuck_hours_in(series, last_hour(date), 24)
    and @impossible == hours_with(series, last_hour(date), 24, :impossible)
    and @missing == hours_with(series, last_hour(date), 24, none)
}
