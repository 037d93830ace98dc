// What one pollutant's readings say about one day.
import time
import ./averages { EndHour, Window, lower_bound, rolling_average, total_in, valid_hours_in }
import ./scale { Concentration, Thousandths, band_of }
import ./screening { Hour }
import ./series { Series, Status }
import ./standard { Pollutant }

pub data HourCounts { valid: Int = 0, stuck: Int = 0, impossible: Int = 0, missing: Int = 0 }

pub data Evidence {
  hours: HourCounts,
  average: Concentration?,  // none if the day has too few valid hours
  at_least: Concentration,  // what the valid hours prove, however few they are
  // The band that stuck or uncounted hours point to, or the cleanest if there are none. It proves
  // nothing, so it's never one to publish.
  suspected_band: Size = 0,
}

// The highest figure that the valid hours give, by the average or by what they prove.
pub fn Evidence.highest_known(self) -> Concentration { max(@at_least, @average else 0) }

pub fn first_hour(date: time.Date) -> Hour {
  claim result == 24 * date.day_number()

  date.day_number() * 24
}

pub fn last_hour(date: time.Date) -> Hour {
  claim result == 24 * (date.day_number() + 1) - 1

  first_hour(date) + 23
}

// No hour belongs to two days, and none falls between one day and the next.
pub proof fn days_share_out_the_hours(earlier: time.Date, later: time.Date) {
  claim if earlier < later { last_hour(earlier) < first_hour(later) }
  claim if time.days_between(earlier, later) == 1 { last_hour(earlier) + 1 == first_hour(later) }
}

// Whether the average that ends with this hour is one of those that can stand for the day.
pub spec fn stands_for(pollutant: Pollutant, date: time.Date, last: Hour) -> Bool {
  match pollutant.daily {
    :closing => last == last_hour(date)
    :highest => first_hour(date) <= last <= last_hour(date)
  }
}

// Whether the day has enough valid hours, and so does one of the averages that can stand for it.
pub spec fn has_enough_hours(pollutant: Pollutant, series: Series, date: time.Date) -> Bool {
  valid_hours_in(series, last_hour(date), 24) >= pollutant.min_hours_per_day
    and any last in first_hour(date)..last_hour(date) + 1 {
      stands_for(pollutant, date, last)
        and valid_hours_in(series, last, pollutant.average_hours) >= pollutant.min_hours_per_average
    }
}

// The number of the hours in `from..to` that have this status, where none is a missing hour.
pub spec fn hours_with(series: Series, from: Int, to: Int, status: Status?) -> Int {
  range_list(from, to).count(hour => series.hours.get(hour) == status)
}

pub spec fn stuck_hours_in(series: Series, from: Int, to: Int) -> Int {
  range_list(from, to).count(hour => series.hours.get(hour) is some(:stuck(_)))
}

// The sum of those hours, in thousandths.
pub spec fn stuck_total_in(series: Series, from: Int, to: Int) -> Int {
  range_list(from, to)
    .sum(hour => if series.hours.get(hour) is some(:stuck(value)) { value.units } else { 0 })
}

// Whether the day's own hours that are too few to count, or its valid and stuck hours together,
// have a mean above this band. Nothing is above the last band.
pub spec fn may_be_above(
  pollutant: Pollutant,
  series: Series,
  date: time.Date,
  band: Size,
) -> Bool {
  if band >= pollutant.breakpoints.size - 1 { return false }
  top = pollutant.breakpoints[band].units
  valid = valid_hours_in(series, last_hour(date), 24)
  valid_total = total_in(series, last_hour(date), 24)
  stuck = stuck_hours_in(series, first_hour(date), last_hour(date) + 1)
  stuck_total = stuck_total_in(series, first_hour(date), last_hour(date) + 1)
  (not has_enough_hours(pollutant, series, date) and valid_total > top * valid)
    or (stuck > 0 and valid_total + stuck_total > top * (valid + stuck))
}

pub spec fn HourCounts.describe(self, series: Series, date: time.Date) -> Bool {
  (from, to) = (first_hour(date), last_hour(date) + 1)
  @valid == valid_hours_in(series, last_hour(date), 24)
    and @stuck == stuck_hours_in(series, from, to)
    and @impossible == hours_with(series, from, to, :impossible)
    and @missing == hours_with(series, from, to, none)
}

fn count_hours(series: Series, date: time.Date) -> HourCounts {
  claim result.describe(series, date)
  claim result.valid + result.stuck + result.impossible + result.missing == 24

  var counts = HourCounts {}
  for hour in first_hour(date)..last_hour(date) + 1 {
    invariant counts.valid + counts.stuck + counts.impossible + counts.missing
      == hour - first_hour(date)
    invariant counts.valid == range_list(first_hour(date), hour)
      .count(done => averages.valid_value(series, done) is not none)
    invariant counts.stuck == stuck_hours_in(series, first_hour(date), hour)
    invariant counts.impossible == hours_with(series, first_hour(date), hour, :impossible)
    invariant counts.missing == hours_with(series, first_hour(date), hour, none)

    match series.hours.get(hour) {
      some(:valid(_)) => counts.valid += 1
      some(:stuck(_)) => counts.stuck += 1
      some(:impossible) => counts.impossible += 1
      none => counts.missing += 1
    }
  }

  counts
}

fn first_end(pollutant: Pollutant, date: time.Date) -> Hour {
  match pollutant.daily {
    :closing => last_hour(date)
    :highest => first_hour(date)
  }
}

fn highest_average(
  pollutant: Pollutant,
  series: Series,
  from: EndHour,
  to: EndHour,
) -> Concentration? {
  claim every last in from..to {
    if rolling_average(pollutant, series, last) is some(mean) {
      result is some(top) and mean <= top
    }
  }

  claim result is none
    or any last in from..to { rolling_average(pollutant, series, last) == result }

  var highest: Concentration? = none
  for last in from..to {
    mean = rolling_average(pollutant, series, last) else continue
    highest = max(mean, highest else mean)
  }

  highest
}

fn highest_lower_bound(
  pollutant: Pollutant,
  series: Series,
  from: EndHour,
  to: EndHour,
) -> Concentration {
  claim every last in from..to {
    total_in(series, last, pollutant.average_hours) <= result.units * pollutant.average_hours
  }

  claim result == 0 or any last in from..to {
    (result.units - 1) * pollutant.average_hours < total_in(series, last, pollutant.average_hours)
  }

  var highest: Concentration = 0
  for last in from..to { highest = max(highest, lower_bound(pollutant, series, last)) }
  highest
}

fn stuck_window(series: Series, date: time.Date) -> Window {
  claim result.hours == stuck_hours_in(series, first_hour(date), last_hour(date) + 1)
  claim result.total.units == stuck_total_in(series, first_hour(date), last_hour(date) + 1)
  claim 0 <= result.hours <= 24 and 0 <= result.total.units <= result.hours * 1_000_000_000_000

  var total: Thousandths = 0, hours = 0
  for hour in first_hour(date)..last_hour(date) + 1 {
    some(:stuck(concentration)) = series.hours.get(hour) else continue
    total += concentration
    hours += 1
  }

  Window { total, hours }
}

fn band_of_mean(pollutant: Pollutant, total: Thousandths, hours: Int) -> Size {
  require 0 < hours, 0 <= total.units <= hours * 1_000_000_000_000

  claim result < pollutant.breakpoints.size
  claim every band in 0..pollutant.breakpoints.size - 1 {
    (result > band) == (total.units > pollutant.breakpoints[band].units * hours)
  }

  band_of(pollutant.breakpoints, total.div(hours, :ceiling))
}

// The two means are taken separately, so that a sensor frozen low can't dilute dirty valid hours.
fn suspected_band(pollutant: Pollutant, series: Series, date: time.Date, is_counted: Bool) -> Size {
  proved require is_counted == has_enough_hours(pollutant, series, date)

  claim every band: Size {
    (result > band) == may_be_above(pollutant, series, date, band)
  }

  valid = averages.window(series, last_hour(date), 24)
  stuck = stuck_window(series, date)
  var worst: Size = 0
  if not is_counted and valid.hours > 0 {
    worst = band_of_mean(pollutant, valid.total, valid.hours)
  }

  if stuck.hours > 0 {
    worst =
      max(worst, band_of_mean(pollutant, valid.total + stuck.total, valid.hours + stuck.hours))
  }

  worst
}

pub fn Evidence.new(pollutant: Pollutant, series: Series, date: time.Date) -> Evidence {
  claim never panics
  claim terminates

  claim result.hours.describe(series, date)
  claim (result.average is not none) == has_enough_hours(pollutant, series, date)

  // The day's figure is the highest of the averages that can stand for it.
  claim if result.average is some(top) {
    (any last in first_hour(date)..last_hour(date) + 1 {
      stands_for(pollutant, date, last) and rolling_average(pollutant, series, last) == top
    })
      and every last in first_hour(date)..last_hour(date) + 1 {
        if stands_for(pollutant, date, last)
            and rolling_average(pollutant, series, last) is some(mean) {
          mean <= top
        }
      }
  }

  // The lower bound is all that the valid hours prove, and no more.
  claim every last in first_hour(date)..last_hour(date) + 1 {
    if stands_for(pollutant, date, last) {
      total_in(series, last, pollutant.average_hours)
        <= result.at_least.units * pollutant.average_hours
    }
  }

  claim result.at_least == 0 or any last in first_hour(date)..last_hour(date) + 1 {
    stands_for(pollutant, date, last)
      and (result.at_least.units - 1) * pollutant.average_hours
        < total_in(series, last, pollutant.average_hours)
  }

  claim every band: Size {
    (result.suspected_band > band) == may_be_above(pollutant, series, date, band)
  }

  hours = count_hours(series, date)
  (from, to) = (first_end(pollutant, date), last_hour(date) + 1)
  is_complete = hours.valid >= pollutant.min_hours_per_day
  average = if is_complete { highest_average(pollutant, series, from, to) } else { none }
  is_counted = average is not none
  Evidence {
    hours,
    average,
    at_least: highest_lower_bound(pollutant, series, from, to),
    suspected_band: if hours.stuck > 0 or (not is_counted and hours.valid > 0) {
      suspected_band(pollutant, series, date, is_counted)
    } else {
      0
    },
  }
}
