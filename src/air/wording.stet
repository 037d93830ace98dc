// Bulletins and tallies as text for the public.
import time
import ./evidence { Evidence, HourCounts }
import ./monitor { Bulletin, Monitor, Standing }
import ./neighborhood { MonitorDay, Neighborhood }
import ./reductions { Reduction }
import ./scale { Concentration }
import ./standard { Standard }
import ./tally { Period, Tally }
import ./verdict { Rating, Shortfall }

fn figure(concentration: Concentration) -> Text { concentration.text().without_trailing_zeros() }

// Int.with_noun would put commas in a large count, and a report's counts have none.
fn count_text(count: Int, noun: Str) -> Text {
  if count == 1 { "1 {noun}" } else { "{count} {noun}s" }
}

table standing_text(standing: Standing) -> Str {
  :within  => "within the limit"
  :over    => "over the limit"
  :unknown => "unknown"
}

fn shortfall_text(rules: Standard, shortfall: Shortfall) -> Text {
  match shortfall {
    :too_few_pollutants(counted) => {
      "Enough valid hours for {count_text(counted, "pollutant")}, and a band needs {rules.min_pollutants}."
    }
    :no_required_pollutant =>
      "A band needs enough valid hours of {rules.needs_one_of.join(" or ")}."
    :worse_than_counted(pollutant, band) => {
      culprit = rules.pollutants[pollutant].name
      "{culprit} is at least {rules.bands[band].name}, but on too few valid hours to set the band."
    }
    :may_be_over(pollutant) => {
      doubted = rules.pollutants[pollutant].name
      "{doubted} may be over the limit, on hours that are stuck or too few to count."
    }
  }
}

fn higher_index_text(rules: Standard, proven: Rating) -> Text {
  culprit = rules.pollutants[proven.pollutant].name
  "{culprit} puts the index at {proven.index} or more, but on too few valid hours to set it."
}

fn worse_band_text(rules: Standard, pollutant: Size) -> Text {
  doubted = rules.pollutants[pollutant].name
  "{doubted} may be in a worse band, on hours that are stuck or too few to count."
}

fn hot_spot_text(name: Str) -> Text { "Hot spot: {name} is over the limit." }

// The sentences that have to go wherever a verdict does, in a bulletin or in a row.
fn notes(rules: Standard, day: Bulletin, hot_spots: [Text]) -> List<Text> {
  var sentences = hot_spots.map(name => hot_spot_text(name))
  if day.proven_worse is some(proven) { sentences.push(higher_index_text(rules, proven)) }
  if day.may_be_worse is some(doubted) { sentences.push(worse_band_text(rules, doubted)) }
  if day.verdict is :withheld(shortfall) { sentences.push(shortfall_text(rules, shortfall)) }
  sentences
}

internal fn note_text(rules: Standard, day: Bulletin, hot_spots: [Text]) -> Text {
  notes(rules, day, hot_spots).join(" ")
}

fn reduction_text(rules: Standard, cut: Reduction) -> Text {
  pollutant = rules.pollutants[cut.pollutant]
  hedge = if cut.is_minimum { "at least " } else { "" }
  amount = "{hedge}{figure(cut.amount())} {pollutant.unit} ({cut.percent()}%)"
  "cut {pollutant.name} by {amount}, to {figure(cut.to)}"
}

fn hours_text(hours: HourCounts) -> Text {
  var text = count_text(hours.valid, "valid hour")
  if hours.stuck > 0 { text += ", {hours.stuck} stuck" }
  if hours.impossible > 0 { text += ", {hours.impossible} impossible" }
  if hours.missing > 0 { text += ", {hours.missing} missing" }
  text
}

fn evidence_text(rules: Standard, position: Size, found: Evidence) -> Text {
  pollutant = rules.pollutants[position]
  finding = if found.average is some(average) {
    index = verdict.rate(rules, position, average).index
    caveat = if found.proven > average {
      ", but an incomplete period averages at least {figure(found.proven)} {pollutant.unit}"
    } else {
      ""
    }

    "{figure(average)} {pollutant.unit}, index {index}{caveat}"
  } else if found.hours.valid < pollutant.min_hours_per_day {
    "not counted, needs {pollutant.min_hours_per_day} in the day"
  } else {
    "not counted, needs {pollutant.min_hours_per_average} in a period of {pollutant.average_hours}"
  }

  "{pollutant.name} ({hours_text(found.hours)}): {finding}"
}

fn day_text(station: Monitor, day: Bulletin, hot_spots: [Text]) -> Text {
  rules = station.rules
  alerts = notes(rules, day, hot_spots).map(sentence => "  {sentence}\n").join("")
  var text = "{station.name}, {day.date}: "
  match day.verdict {
    :published(worst) => {
      band = "{rules.bands[worst.band].name} (index {worst.index})"
      text += "{band}, set by {rules.pollutants[worst.pollutant].name}, {standing_text(day.standing)}\n"
      text += alerts
      if worst.band == 0 {
        text += "  This is the cleanest band.\n"
      } else {
        text += "  To reach {rules.bands[worst.band - 1].name}:\n"
      }
    }
    :withheld(_) => {
      contrast = if day.standing == :over { "but " } else { "" }
      text += "{standing_text(day.standing)}, {contrast}the evidence is too thin to publish a band\n"
      text += alerts
      if day.put_over_by is some(culprit) {
        text += "  {rules.pollutants[culprit].name} puts the day over the limit.\n"
      }
    }
  }

  for cut in day.reductions { text += "    {reduction_text(rules, cut)}\n" }
  for i, found in day.evidence { text += "  {evidence_text(rules, i, found)}\n" }
  text
}

fn counts_text(station: Monitor, period: Period, counts: Tally) -> Text {
  days = "{period.first} to {period.last} ({count_text(counts.days(), "day")})"
  within = "{counts.within} within the limit of {station.rules.limit}"
  "{station.name}, {days}: {within}, {counts.over} over it, {counts.unknown} unknown"
}

fn monitor_day_text(rules: Standard, day: MonitorDay) -> Text {
  band = match day.bulletin.verdict {
    :published(worst) => rules.bands[worst.band].name[..]
    :withheld(_) => "no band"
  }

  "Monitor {day.name}: {band}, {standing_text(day.bulletin.standing)}"
}

// This and the functions below work out their own figures, so those always go with the name.
pub fn bulletin_text(station: Monitor, date: time.Date) -> Text {
  day_text(station, station.bulletin(date), hot_spots: [])
}

pub fn tally_text(station: Monitor, period: Period) -> Text {
  counts_text(station, period, Tally.of_period(station, period)) + "\n"
}

pub fn neighborhood_bulletin_text(area: Neighborhood, date: time.Date) -> Text {
  day = area.bulletin(date)
  var text = day_text(area.pooled, day.pooled, day.hot_spots)
  for each in day.monitors { text += "  {monitor_day_text(area.pooled.rules, each)}\n" }
  if day.monitors.is_empty() { text += "  No monitors.\n" }
  text
}

pub fn neighborhood_tally_text(area: Neighborhood, period: Period) -> Text {
  counts = area.tally(period)
  var text = counts_text(area.pooled, period, counts.pooled)
  if counts.hot_spot_days > 0 {
    text += "; {count_text(counts.hot_spot_days, "day")} with a hot spot"
  }

  text + "\n"
}
