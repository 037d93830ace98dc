// Rolling averages over the hours that are valid.
import ./scale { Concentration, Thousandths }
import ./screening { Hour }
import ./series { Series }
import ./standard { Pollutant, Span }

// An hour that a period can end with. It leaves out only the very ends of an Int, which no date is
// near.
pub type EndHour = Hour where Int.min_value() + 8784 <= it < Int.max_value()

pub spec fn valid_value(series: Series, hour: Int) -> Concentration? {
  if series.hours.get(hour) is some(:valid(concentration)) { concentration } else { none }
}

// The number of valid hours among the `span` hours that end with `last`.
pub spec fn valid_hours_in(series: Series, last: Hour, span: Int) -> Int {
  range_list(last - span + 1, last + 1).count(hour => valid_value(series, hour) is not none)
}

// The sum of those hours, in thousandths.
pub spec fn total_in(series: Series, last: Hour, span: Int) -> Int {
  range_list(last - span + 1, last + 1).sum(hour => (valid_value(series, hour) else 0).units)
}

internal data Window { total: Thousandths, hours: Int }

internal fn window(series: Series, last: EndHour, span: Span) -> Window {
  claim result.hours == valid_hours_in(series, last, span)
  claim result.total.units == total_in(series, last, span)
  claim 0 <= result.hours <= span
  claim 0 <= result.total.units <= result.hours * 1_000_000_000_000

  var total: Thousandths = 0, valid_hours = 0
  for hour in last - span + 1..last + 1 {
    concentration = series.valid_at(hour) else continue
    total += concentration
    valid_hours += 1
  }

  Window { total, hours: valid_hours }
}

// The average of the period that ends with the hour `last`, or none if it has too few valid hours.
// It's rounded up to a thousandth, which never moves it across a breakpoint.
pub fn rolling_average(pollutant: Pollutant, series: Series, last: EndHour) -> Concentration? {
  claim never panics
  claim terminates

  spec count = valid_hours_in(series, last, pollutant.average_hours)
  spec total = total_in(series, last, pollutant.average_hours)
  claim (result is not none) == (count >= pollutant.min_hours_per_average)
  claim if result is some(mean) { (mean.units - 1) * count < total <= mean.units * count }

  found = window(series, last, pollutant.average_hours)
  if found.hours < pollutant.min_hours_per_average { return none }
  found.total.div(found.hours, :ceiling)
}

// The least that the period's true average could be, whatever the other hours held. It's a reason
// to distrust a cleaner figure, and is never a figure to publish a band from.
pub fn lower_bound(pollutant: Pollutant, series: Series, last: EndHour) -> Concentration {
  claim never panics
  claim terminates

  spec span = pollutant.average_hours
  claim (result.units - 1) * span < total_in(series, last, span) <= result.units * span

  window(series, last, pollutant.average_hours).total.div(pollutant.average_hours, :ceiling)
}

// However many hours are missing, an average is never cleaner than all of its valid hours.
pub proof fn gaps_never_dilute(
  pollutant: Pollutant,
  series: Series,
  last: EndHour,
  lowest: Concentration,
) {
  require every hour in last - pollutant.average_hours + 1..last + 1 {
    if valid_value(series, hour) is some(concentration) { concentration >= lowest }
  }

  claim if rolling_average(pollutant, series, last) is some(mean) { mean >= lowest }

  total_is_at_least(series, last, pollutant.average_hours, lowest)
}

proof fn total_is_at_least(series: Series, last: Hour, span: Int, lowest: Concentration) {
  require span >= 0
  require every hour in last - span + 1..last + 1 {
    if valid_value(series, hour) is some(concentration) { concentration >= lowest }
  }

  decreases span

  claim total_in(series, last, span) >= lowest.units * valid_hours_in(series, last, span)

  if span > 0 { total_is_at_least(series, last - 1, span - 1, lowest) }
}
