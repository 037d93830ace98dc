// Compares a day's bulletin with the one that it would have had if its sensors had done better,
// or its cuts had been made.
part of monitor

import ./averages { hours_with, stuck_hours_in, stuck_total_in, total_in, valid_hours_in }
import ./clock { Hour, first_hour, last_hour }
import ./evidence { is_proven_above, is_stuck_above, stands_for }
import ./scale { Concentration }
import ./series { Status }
import ./standard { Pollutant }

// The first hour that the day's evidence depends on.
spec fn reach(pollutant: Pollutant, date: time.Date) -> Int {
  first_end = if pollutant.daily is :closing { last_hour(date) } else { first_hour(date) }
  min(first_hour(date), first_end - pollutant.average_hours + 1)
}

proof fn proven_is_at_most(
  pollutant: Pollutant,
  series: Series,
  date: time.Date,
  top: Concentration,
) {
  require every last in first_hour(date)..last_hour(date) + 1 {
    if stands_for(pollutant, date, last) {
      not is_proven_above(pollutant, series, date, last, top.units)
    }
  }

  claim Evidence(pollutant, series, date).proven <= top
}

// Whether `spotless` has a valid zero for each hour that `patchy` is missing, and is otherwise the
// same, as far back as the day's averages reach.
spec fn fills_gaps(
  pollutant: Pollutant,
  patchy: Series,
  spotless: Series,
  date: time.Date,
) -> Bool {
  every hour in reach(pollutant, date)..last_hour(date) + 1 {
    spotless.hours.get(hour) == some(patchy.hours.get(hour) else :valid(0))
  }
}

spec fn has_zeros_added(patchy: Series, spotless: Series, last: Hour, span: Int) -> Bool {
  valid_hours_in(spotless, last, span)
      == valid_hours_in(patchy, last, span) + hours_with(patchy, last, span, none)
    and hours_with(spotless, last, span, none) == 0
    and total_in(spotless, last, span) == total_in(patchy, last, span)
    and stuck_hours_in(spotless, last, span) == stuck_hours_in(patchy, last, span)
    and stuck_total_in(spotless, last, span) == stuck_total_in(patchy, last, span)
}

proof fn filling_adds_zeros(patchy: Series, spotless: Series, last: Hour, span: Int) {
  require span >= 0, last - span >= Int.min_value()
  require every hour in last - span + 1..last + 1 {
    spotless.hours.get(hour) == some(patchy.hours.get(hour) else :valid(0))
  }

  decreases span

  claim has_zeros_added(patchy, spotless, last, span)

  if span > 0 { filling_adds_zeros(patchy, spotless, last - 1, span - 1) }
}

proof fn spotless_gaps_show_nothing_new(
  pollutant: Pollutant,
  patchy: Series,
  spotless: Series,
  date: time.Date,
) {
  require fills_gaps(pollutant, patchy, spotless, date)

  spec proven = Evidence(pollutant, patchy, date).proven
  spec best = Evidence(pollutant, spotless, date)
  claim best.proven <= proven and (best.average else 0) <= proven
  claim every band: Size {
    if has_doubt_above(pollutant, spotless, date, band) {
      has_doubt_above(pollutant, patchy, date, band)
    }
  }

  filling_adds_zeros(patchy, spotless, last_hour(date), 24)
  prove every last in first_hour(date)..last_hour(date) + 1 {
    if stands_for(pollutant, date, last) {
      has_zeros_added(patchy, spotless, last, pollutant.average_hours)
    }
  }

  proven_is_at_most(pollutant, spotless, date, proven)
}

// A missing hour never counts as clean air, whatever other hours are stuck or impossible.
pub proof fn gaps_never_beat_spotless_air(patchy: Monitor, spotless: Monitor, date: time.Date) {
  require identical(spotless.rules, patchy.rules)
  require every i, pollutant in patchy.rules.pollutants {
    fills_gaps(pollutant, patchy.series[i], spotless.series[i], date)
  }

  spec day = patchy.bulletin(date)
  spec best = spotless.bulletin(date)
  claim if best.standing == :over { day.standing == :over }
  claim if day.verdict is :published(top) and best.verdict is :published(best_top) {
    best_top.band <= top.band
      and (best.proven_worse else best_top).index <= (day.proven_worse else top).index
  }

  // Nor does a gap clear a doubt that spotless air would have left.
  claim every i, pollutant in patchy.rules.pollutants {
    every band: Size {
      if has_doubt_above(pollutant, spotless.series[i], date, band) {
        has_doubt_above(pollutant, patchy.series[i], date, band)
      }
    }
  } by {
    spotless_gaps_show_nothing_new(pollutant, patchy.series[i], spotless.series[i], date)
  }

  spec rules = patchy.rules
  prove every i, pollutant in rules.pollutants {
    best.evidence[i].proven <= day.evidence[i].proven
      and (best.evidence[i].average else 0) <= day.evidence[i].proven
  } by {
    spotless_gaps_show_nothing_new(pollutant, patchy.series[i], spotless.series[i], date)
  }

  prove every i, pollutant in rules.pollutants {
    proven = verdict.rate(rules, i, day.evidence[i].proven)
    best_proven = verdict.rate(rules, i, best.evidence[i].proven)
    best_counted = verdict.rate(rules, i, best.evidence[i].average else 0)
    max(best_proven.band, best_counted.band) <= proven.band
      and max(best_proven.index, best_counted.index) <= proven.index
  } by {
    scale.dirtier_air_never_scores_lower(
      rules.bands,
      pollutant.breakpoints,
      best.evidence[i].proven,
      day.evidence[i].proven,
    )
    scale.dirtier_air_never_scores_lower(
      rules.bands,
      pollutant.breakpoints,
      best.evidence[i].average else 0,
      day.evidence[i].proven,
    )
  }
}

// Whether `trusted` has each of `frozen`'s stuck hours as a valid one, and is otherwise the same,
// as far back as the day's averages reach.
spec fn trusts_stuck(
  pollutant: Pollutant,
  frozen: Series,
  trusted: Series,
  date: time.Date,
) -> Bool {
  every hour in reach(pollutant, date)..last_hour(date) + 1 {
    trusted.hours.get(hour) == match frozen.hours.get(hour) {
      some(:stuck(value)) => some(Status.valid(value))
      other => other
    }
  }
}

spec fn has_stuck_added(frozen: Series, trusted: Series, last: Hour, span: Int) -> Bool {
  valid_hours_in(trusted, last, span)
      == valid_hours_in(frozen, last, span) + stuck_hours_in(frozen, last, span)
    and hours_with(trusted, last, span, none) == hours_with(frozen, last, span, none)
    and total_in(trusted, last, span)
      == total_in(frozen, last, span) + stuck_total_in(frozen, last, span)
    and (stuck_hours_in(frozen, last, span) > 0 or stuck_total_in(frozen, last, span) == 0)
}

proof fn trusting_adds_stuck_hours(frozen: Series, trusted: Series, last: Hour, span: Int) {
  require span >= 0, last - span >= Int.min_value()
  require every hour in last - span + 1..last + 1 {
    trusted.hours.get(hour) == match frozen.hours.get(hour) {
      some(:stuck(value)) => some(Status.valid(value))
      other => other
    }
  }

  decreases span

  claim has_stuck_added(frozen, trusted, last, span)

  if span > 0 {
    trusting_adds_stuck_hours(frozen, trusted, last - 1, span - 1)
  }
}

proof fn trusted_hours_show_nothing_new(
  pollutant: Pollutant,
  frozen: Series,
  trusted: Series,
  date: time.Date,
  band: Size,
) {
  require trusts_stuck(pollutant, frozen, trusted, date), band < pollutant.breakpoints.size - 1
  require not has_doubt_above(pollutant, frozen, date, band)
  require Evidence(pollutant, frozen, date).highest_known() <= pollutant.breakpoints[band]

  spec top = pollutant.breakpoints[band]
  spec found = Evidence(pollutant, trusted, date)
  claim found.highest_known() <= top

  trusting_adds_stuck_hours(frozen, trusted, last_hour(date), 24)
  prove every last in first_hour(date)..last_hour(date) + 1 {
    if stands_for(pollutant, date, last) {
      has_stuck_added(frozen, trusted, last, pollutant.average_hours)
    }
  }

  prove every last in first_hour(date)..last_hour(date) + 1 {
    if stands_for(pollutant, date, last) {
      not is_proven_above(pollutant, frozen, date, last, top.units)
        and not is_stuck_above(pollutant, frozen, date, last, top.units)
    }
  }

  proven_is_at_most(pollutant, trusted, date, top)
  spec own = Evidence(pollutant, frozen, date)
  prove every last in first_hour(date)..last_hour(date) + 1 {
    if stands_for(pollutant, date, last)
        and found.average is not none
        and averages.rolling_average(pollutant, trusted, last) is some(mean) {
      mean <= top
    }
  }
}

// Discarding stuck hours never makes a dirty day pass for a clean one.
pub proof fn stuck_hours_hide_no_dirty_day(frozen: Monitor, trusted: Monitor, date: time.Date) {
  require identical(trusted.rules, frozen.rules)
  require every i, pollutant in frozen.rules.pollutants {
    trusts_stuck(pollutant, frozen.series[i], trusted.series[i], date)
  }

  claim if trusted.bulletin(date).standing == :over { frozen.bulletin(date).standing != :within }

  // Nor does it give a cleaner band without a warning.
  spec rules = frozen.rules
  claim every i, pollutant in rules.pollutants {
    if frozen.bulletin(date).verdict is :published(top)
        and frozen.bulletin(date).may_be_worse is none {
      is_clean_enough(rules, i, trusted.bulletin(date).evidence[i], top.band)
    }
  } by {
    if frozen.bulletin(date).verdict is :published(top)
        and frozen.bulletin(date).may_be_worse is none
        and top.band < rules.bands.size - 1 {
      trusted_hours_show_nothing_new(pollutant, frozen.series[i], trusted.series[i], date, top.band)
    }
  }

  spec limit = rules.limit_band()
  if frozen.bulletin(date).standing == :within and limit < rules.bands.size - 1 {
    prove every i, pollutant in rules.pollutants {
      is_clean_enough(rules, i, trusted.bulletin(date).evidence[i], limit)
    } by {
      trusted_hours_show_nothing_new(pollutant, frozen.series[i], trusted.series[i], date, limit)
    }
  }
}

proof fn whole_hours_leave_no_gaps(series: Series, last: Hour, span: Int) {
  require span >= 0, last - span >= Int.min_value()
  require every hour in last - span + 1..last + 1 { series.hours.get(hour) is some(:valid(_)) }

  decreases span

  claim valid_hours_in(series, last, span) == span
  claim stuck_hours_in(series, last, span) == 0 and hours_with(series, last, span, none) == 0

  if span > 0 { whole_hours_leave_no_gaps(series, last - 1, span - 1) }
}

// A pollutant whose hours are all valid is judged by its counted average alone.
pub proof fn whole_days_raise_no_doubt(pollutant: Pollutant, series: Series, date: time.Date) {
  require every hour in reach(pollutant, date)..last_hour(date) + 1 {
    series.hours.get(hour) is some(:valid(_))
  }

  spec found = Evidence(pollutant, series, date)
  claim found.average is some(average) and found.proven <= average
  claim found.doubted_band == 0

  spec span = pollutant.average_hours
  whole_hours_leave_no_gaps(series, last_hour(date), 24)
  prove every last in first_hour(date)..last_hour(date) + 1 {
    if stands_for(pollutant, date, last) {
      valid_hours_in(series, last, span) == span
        and stuck_hours_in(series, last, span) == 0
        and hours_with(series, last, span, none) == 0
    }
  }

  if found.average is some(average) {
    prove every last in first_hour(date)..last_hour(date) + 1 {
      if stands_for(pollutant, date, last) {
        averages.rolling_average(pollutant, series, last) is some(mean)
          and mean <= average
          and total_in(series, last, span) <= average.units * span
      }
    }

    // With no gaps to fill, each period proves just its own average.
    proven_is_at_most(pollutant, series, date, average)
  }
}

// If every cut in a bulletin is made and no pollutant rises, the day is in a cleaner band.
pub proof fn cuts_reach_a_cleaner_band(station: Monitor, date: time.Date, later: [Evidence]) {
  spec day = station.bulletin(date)

  require later.size == station.series.size
  require every i, each in later {
    if each.average is some(average) {
      average <= max(day.evidence[i].proven, day.evidence[i].average else 0)
        and every cut in day.reductions { cut.pollutant != i or average <= cut.from - cut.amount() }
    }
  }

  claim if day.verdict is :published(top)
      and top.band > 0
      and verdict.judge(station.rules, later) is :published(next) {
    next.band < top.band
  }

  // The pollutant that now sets the band was either clean enough already, or has been cut.
  if day.verdict is :published(top)
      and top.band > 0
      and verdict.judge(station.rules, later) is :published(next)
      and later[next.pollutant].average is some(average) {
    breakpoints = station.rules.pollutants[next.pollutant].breakpoints
    prove scale.is_in_band(breakpoints, average, next.band)
    prove average <= breakpoints[top.band - 1] by {
      cases is_clean_enough(
        station.rules,
        next.pollutant,
        day.evidence[next.pollutant],
        top.band - 1,
      )
    }
  }
}
