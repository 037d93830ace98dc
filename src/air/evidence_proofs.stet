// Why the figures that the code works out from its windows are those of evidence_specs.stet.
part of evidence

proof fn figures_follow_the_rules(pollutant: Pollutant, series: Series, date: time.Date) {
  spec day = window(series, last_hour(date), 24)
  spec span = pollutant.average_hours
  claim every last in first_hour(date)..last_hour(date) + 1 {
    counted_figure(pollutant, day, window(series, last, span))
      == if day.valid >= pollutant.min_hours_per_day {
        rolling_average(pollutant, series, last)
      } else {
        none
      }
  }

  claim every last in first_hour(date)..last_hour(date) + 1 {
    every level: Size {
      (proven_figure(pollutant, day, window(series, last, span)).units > level)
        == is_proven_above(pollutant, series, date, last, level)
    }
  }

  claim every last in first_hour(date)..last_hour(date) + 1 {
    every level: Size {
      (doubt_by_stuck_hours(pollutant, day, window(series, last, span)).units > level)
        == is_stuck_above(pollutant, series, date, last, level)
    }
  }
}

// Whether these are the hours of each average that can stand for the day, and of no other.
spec fn are_periods(
  periods: [Window],
  pollutant: Pollutant,
  series: Series,
  date: time.Date,
) -> Bool {
  (every period in periods {
    any last in first_hour(date)..last_hour(date) + 1 {
      stands_for(pollutant, date, last) and period == window(series, last, pollutant.average_hours)
    }
  })
    and every last in first_hour(date)..last_hour(date) + 1 {
      if stands_for(pollutant, date, last) {
        periods.has(window(series, last, pollutant.average_hours))
      }
    }
}

proof fn periods_follow_the_rules(
  pollutant: Pollutant,
  series: Series,
  date: time.Date,
  periods: [Window],
) {
  require are_periods(periods, pollutant, series, date)

  spec day = window(series, last_hour(date), 24)
  spec average = highest_average(pollutant, day, periods)
  spec doubt = highest_doubt(pollutant, day, periods)
  claim (average is not none) == has_enough_hours(pollutant, series, date)
  claim if average is some(top) { is_highest_average(pollutant, series, date, top) }
  claim is_proven_figure(pollutant, series, date, highest_proven(pollutant, day, periods))
  claim every band in 0..pollutant.breakpoints.size - 1 {
    (doubt > pollutant.breakpoints[band]) == has_doubt_above(pollutant, series, date, band)
  }

  figures_follow_the_rules(pollutant, series, date)
  prove periods.all(period => is_counted(pollutant, day, period))
    == not is_patchy(pollutant, series, date)
  prove every level: Size {
    (any period in periods { doubt_by_stuck_hours(pollutant, day, period).units > level })
      == any last in first_hour(date)..last_hour(date) + 1 {
        stands_for(pollutant, date, last) and is_stuck_above(pollutant, series, date, last, level)
      }
  }
}
