// A missing hour never counts as clean air, so a day with gaps never reads as cleaner than it would
// if each of them had been spotless.
import random
import ./evidence { first_hour }
import ./monitor { Monitor }
import ./rows
import ./samples { date, delhi, hours_of, monitor_with }
import ./scale { Concentration, Thousandths }
import ./tally { Period }
import ./wording

// A day of spells, each of which is a gap, a peak or ordinary air.
fn patchy_day(edit rng: random.Rng, peak: Concentration) -> List<Concentration?> {
  var hours = List<Concentration?>()
  while hours.size < 24 {
    highest = if rng.below(4) == 0 { peak.units } else { peak.units / 4 }
    level = Concentration(Thousandths.units(rng.below(highest)))
    hours.append(hours_of(1 + rng.below(5), if rng.below(4) == 0 { none } else { level }))
  }

  hours.truncate(24)
  hours
}

// Fills the gaps of the day, and of the day before, where its averages may begin.
fn with_spotless_gaps(take station: Monitor) -> Monitor {
  midnight = first_hour(date("2026-11-01"))
  for edit series in station.series {
    for hour in midnight - 24..midnight + 24 { _ = series.hours.get_or_insert(hour, :valid(0)) }
  }

  station
}

test "a published bulletin shows all that it would if its gaps were spotless" {
  var rng = random.new(1), higher_indexes = 0, higher_figures = 0
  rules = delhi()
  day = date("2026-11-01")
  for _ in 0..1500 {
    station = monitor_with(rules.pollutants.map(each => patchy_day(edit rng, each.breakpoints[4])))
    patchy = station.bulletin(day)
    :published(headline) = patchy.verdict else continue
    lines = wording.bulletin_text(station, day).lines().map(line => Text(line))

    spotless = with_spotless_gaps(station).bulletin(day)
    :published(least) = spotless.verdict else panic("a day without gaps has a band")
    expect least.band <= headline.band
    if least.index > headline.index {
      higher_indexes += 1
      expect lines[1].contains(rules.pollutants[least.pollutant].name)
      expect lines[1].contains(" {least.index} or more")
    } else {
      expect not lines[1].contains(" or more")
    }

    for i, line in lines.last_items(rules.pollutants.size) {
      figure = patchy.evidence[i].average else continue
      floor = spotless.evidence[i].average else panic("a day without gaps has every average")
      if floor > figure {
        higher_figures += 1
        expect line.contains("at least {floor.text().without_trailing_zeros()} ")
      } else {
        expect not line.contains("at least")
      }
    }
  }

  expect higher_indexes >= 20 and higher_figures >= 20
}

test "a row with a band gives an index as high as it would if its gaps were spotless" {
  var rng = random.new(3), higher_indexes = 0
  rules = delhi()
  day = date("2026-11-01")
  for _ in 0..1500 {
    station = monitor_with(rules.pollutants.map(each => patchy_day(edit rng, each.breakpoints[4])))
    row = rows.of_monitor(station, Period { first: day, last: day })[0]
    index = row.index else continue

    :published(least) =
      with_spotless_gaps(station).bulletin(day).verdict else panic("a day without gaps has a band")
    if least.index > index {
      higher_indexes += 1
      culprit = rules.pollutants[least.pollutant].name
      expect row.note.starts_with("{culprit} puts the index at {least.index} or more")
    } else {
      expect row.note == ""
    }
  }

  expect higher_indexes >= 20
}

test "worse air never takes a patchy day out of the count of days over the limit" {
  var rng = random.new(2), bands_lost = 0
  rules = delhi()
  day = date("2026-11-01")
  for _ in 0..1000 {
    var hours = rules.pollutants.map(each => patchy_day(edit rng, each.breakpoints[2]))
    before = monitor_with(hours).bulletin(day)
    if before.standing != :over { continue }

    for edit hour in hours[rng.below(hours.size)] {
      if hour is some(level) { hour = Concentration(level * (1 + rng.below(9))) }
    }

    after = monitor_with(hours).bulletin(day)
    expect after.standing == :over
    if before.verdict is :published(_) and after.verdict is :withheld(_) { bands_lost += 1 }
  }

  expect bands_lost >= 20
}
