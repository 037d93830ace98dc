// Rolling averages over the hours that are valid.
import ./clock { Hour }
import ./scale { Concentration, Thousandths, max_concentration }
import ./series { Series, Status }
import ./standard { Pollutant, Span, max_span }

// An hour that a period can end with. It leaves out only the very ends of an Int, which no date is
// near.
pub type EndHour = Hour where Int.min_value() + max_span <= it < Int.max_value()

pub spec fn valid_value(series: Series, hour: Int) -> Concentration? {
  if series.hours.get(hour) is some(:valid(concentration)) { concentration } else { none }
}

// The number of valid hours among the `span` hours that end with `last`.
pub spec fn valid_hours_in(series: Series, last: Hour, span: Int) -> Int {
  range_list(last - span + 1, last + 1).count(hour => valid_value(series, hour) is not none)
}

// The sum of those hours, in thousandths.
pub spec fn total_in(series: Series, last: Hour, span: Int) -> Int {
  range_list(last - span + 1, last + 1).sum(hour => (valid_value(series, hour) else 0).units)
}

pub spec fn stuck_hours_in(series: Series, last: Hour, span: Int) -> Int {
  range_list(last - span + 1, last + 1).count(hour => series.hours.get(hour) is some(:stuck(_)))
}

pub spec fn stuck_total_in(series: Series, last: Hour, span: Int) -> Int {
  range_list(last - span + 1, last + 1)
    .sum(hour => if series.hours.get(hour) is some(:stuck(value)) { value.units } else { 0 })
}

// The number of the hours that have this status, where none is a missing hour.
pub spec fn hours_with(series: Series, last: Hour, span: Int, status: Status?) -> Int {
  range_list(last - span + 1, last + 1).count(hour => series.hours.get(hour) == status)
}

type Hours = Int where 0 <= it <= max_span

// All that a figure needs to know about some hours in a row.
internal data Window {
  span: Span,
  valid: Hours,
  stuck: Hours,
  impossible: Hours,
  missing: Hours,
  valid_total: Thousandths,
  stuck_total: Thousandths,
}
  where valid + stuck + impossible + missing == span,
    0 <= valid_total.units <= valid * max_concentration.units,
    0 <= stuck_total.units <= stuck * max_concentration.units

internal fn window(series: Series, last: EndHour, span: Span) -> Window {
  claim result.span == span
  claim result.valid == valid_hours_in(series, last, span)
  claim result.stuck == stuck_hours_in(series, last, span)
  claim result.impossible == hours_with(series, last, span, :impossible)
  claim result.missing == hours_with(series, last, span, none)
  claim result.valid_total.units == total_in(series, last, span)
  claim result.stuck_total.units == stuck_total_in(series, last, span)

  first = last - span + 1
  var valid = 0, stuck = 0, impossible = 0
  var valid_total: Thousandths = 0, stuck_total: Thousandths = 0
  for hour in first..last + 1 {
    invariant hour - first - valid - stuck - impossible
      == range_list(first, hour).count(done => series.hours.get(done) is none)
    invariant valid_total.units
      == range_list(first, hour).sum(done => (valid_value(series, done) else 0).units)
    invariant stuck_total.units
      == range_list(first, hour)
        .sum(done => if series.hours.get(done) is some(:stuck(value)) { value.units } else { 0 })

    match series.hours.get(hour) {
      some(:valid(concentration)) => {
        valid += 1
        valid_total += concentration
      }
      some(:stuck(concentration)) => {
        stuck += 1
        stuck_total += concentration
      }
      some(:impossible) => impossible += 1
      none => {}
    }
  }

  missing = span - valid - stuck - impossible
  Window { span, valid, stuck, impossible, missing, valid_total, stuck_total }
}

// The window as it would be if its missing hours were valid zeros.
internal fn Window.with_spotless_gaps(self) -> Window {
  Window { ..self, valid: @valid + @missing, missing: 0 }
}

// The window as it would be if its stuck hours were valid.
internal fn Window.trusting_stuck(self) -> Window {
  Window {
    ..self,
    valid: @valid + @stuck,
    stuck: 0,
    valid_total: @valid_total + @stuck_total,
    stuck_total: 0,
  }
}

// The mean of the valid hours, or none if there are fewer than `min_hours`. It's rounded up to a
// thousandth, which never moves it across a breakpoint.
internal fn Window.mean(self, min_hours: Span = 1) -> Concentration? {
  claim (result is not none) == (@valid >= min_hours)
  claim if result is some(mean) {
    (mean.units - 1) * @valid < @valid_total.units <= mean.units * @valid
  }

  if @valid < min_hours { return none }
  @valid_total.div(@valid, :ceiling)
}

// The mean with zeros in all the hours that aren't valid.
internal fn Window.mean_with_zeros(self) -> Concentration {
  claim (result.units - 1) * @span < @valid_total.units <= result.units * @span

  @valid_total.div(@span, :ceiling)
}

// The average of the period that ends with the hour `last`, or none if it has too few valid hours.
pub fn rolling_average(pollutant: Pollutant, series: Series, last: EndHour) -> Concentration? {
  claim never panics
  claim terminates

  spec count = valid_hours_in(series, last, pollutant.average_hours)
  spec total = total_in(series, last, pollutant.average_hours)
  claim (result is not none) == (count >= pollutant.min_hours_per_average)
  claim if result is some(mean) { (mean.units - 1) * count < total <= mean.units * count }

  window(series, last, pollutant.average_hours).mean(pollutant.min_hours_per_average)
}

// However many hours are missing, an average is never cleaner than all of its valid hours.
pub proof fn gaps_never_dilute(
  pollutant: Pollutant,
  series: Series,
  last: EndHour,
  lowest: Concentration,
) {
  require every hour in last - pollutant.average_hours + 1..last + 1 {
    if valid_value(series, hour) is some(concentration) { concentration >= lowest }
  }

  claim if rolling_average(pollutant, series, last) is some(mean) { mean >= lowest }

  total_is_at_least(series, last, pollutant.average_hours, lowest)
}

proof fn total_is_at_least(series: Series, last: Hour, span: Int, lowest: Concentration) {
  require span >= 0
  require every hour in last - span + 1..last + 1 {
    if valid_value(series, hour) is some(concentration) { concentration >= lowest }
  }

  decreases span

  claim total_in(series, last, span) >= lowest.units * valid_hours_in(series, last, span)

  if span > 0 { total_is_at_least(series, last - 1, span - 1, lowest) }
}
