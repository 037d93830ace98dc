// A missing hour never counts as clean air, so a day with gaps never reads as cleaner than it would
// if each of them had been spotless.
import random
import ./evidence { first_hour }
import ./monitor { Monitor }
import ./rows
import ./samples { date, delhi, hours_of, monitor_with }
import ./scale { Concentration, Thousandths }
import ./series { Status }
import ./standard { HoursOfDay, Pollutant }
import ./tally { Period }
import ./wording

// A day of spells, each of which is a gap, a peak or ordinary air.
fn patchy_day(edit rng: random.Rng, peak: Concentration) -> List<Concentration?> {
  var hours = List<Concentration?>()
  while hours.size < 24 {
    highest = if rng.below(4) == 0 { peak.units } else { peak.units / 4 }
    level = Concentration(Thousandths.units(rng.below(highest)))
    hours.append(hours_of(1 + rng.below(5), if rng.below(4) == 0 { none } else { level }))
  }

  hours.truncate(24)
  hours
}

// Fills the gaps of the day, and of the day before, where its averages may begin.
fn with_spotless_gaps(take station: Monitor) -> Monitor {
  midnight = first_hour(date("2026-11-01"))
  for edit series in station.series {
    for hour in midnight - 24..midnight + 24 { _ = series.hours.get_or_insert(hour, :valid(0)) }
  }

  station
}

test "a published bulletin shows all that it would if its gaps were spotless" {
  var rng = random.new(1), higher_indexes = 0, higher_figures = 0
  rules = delhi()
  day = date("2026-11-01")
  for _ in 0..1500 {
    station = monitor_with(rules.pollutants.map(each => patchy_day(edit rng, each.breakpoints[4])))
    patchy = station.bulletin(day)
    :published(headline) = patchy.verdict else continue
    lines = wording.bulletin_text(station, day).lines().map(line => Text(line))

    spotless = with_spotless_gaps(station).bulletin(day)
    :published(least) = spotless.verdict else panic("a day without gaps has a band")
    expect least.band <= headline.band
    if least.index > headline.index {
      higher_indexes += 1
      expect lines[1].contains(rules.pollutants[least.pollutant].name)
      expect lines[1].contains(" {least.index} or more")
    } else {
      expect not lines[1].contains(" or more")
    }

    for i, line in lines.last_items(rules.pollutants.size) {
      figure = patchy.evidence[i].average else continue
      floor = spotless.evidence[i].average else panic("a day without gaps has every average")
      if floor > figure {
        higher_figures += 1
        expect line.contains("at least {floor.text().without_trailing_zeros()} ")
      } else {
        expect not line.contains("at least")
      }
    }
  }

  expect higher_indexes >= 20 and higher_figures >= 20
}

test "a row with a band gives an index as high as it would if its gaps were spotless" {
  var rng = random.new(3), higher_indexes = 0
  rules = delhi()
  day = date("2026-11-01")
  for _ in 0..1500 {
    station = monitor_with(rules.pollutants.map(each => patchy_day(edit rng, each.breakpoints[4])))
    row = rows.of_monitor(station, Period { first: day, last: day })[0]
    index = row.index else continue

    :published(least) =
      with_spotless_gaps(station).bulletin(day).verdict else panic("a day without gaps has a band")
    if least.index > index {
      higher_indexes += 1
      culprit = rules.pollutants[least.pollutant].name
      expect row.note.starts_with("{culprit} puts the index at {least.index} or more")
    } else {
      expect row.note == match station.bulletin(day).may_be_worse {
        some(i) => "{rules.pollutants[i].name} may be in a worse band, on hours that are stuck or too few to count."
        none => ""
      }
    }
  }

  expect higher_indexes >= 20
}

test "worse air never takes a patchy day out of the count of days over the limit" {
  var rng = random.new(2), bands_lost = 0
  rules = delhi()
  day = date("2026-11-01")
  for _ in 0..1000 {
    var hours = rules.pollutants.map(each => patchy_day(edit rng, each.breakpoints[2]))
    before = monitor_with(hours).bulletin(day)
    if before.standing != :over { continue }

    for edit hour in hours[rng.below(hours.size)] {
      if hour is some(level) { hour = Concentration(level * (1 + rng.below(9))) }
    }

    after = monitor_with(hours).bulletin(day)
    expect after.standing == :over
    if before.verdict is :published(_) and after.verdict is :withheld(_) { bands_lost += 1 }
  }

  expect bands_lost >= 20
}

// A monitor whose PM2.5 has spells of every kind of hour, on 2026-11-01 and the day before, and is
// averaged by rules that are drawn too. Its PM10 is whole, and is enough for a band.
fn faulty_monitor(edit rng: random.Rng) -> Monitor {
  var station = monitor_with([[], hours_of(24, Concentration(Thousandths(rng.below(150))))])
  station.rules.min_pollutants = 1
  span = [3, 8, 24][rng.below(3)]
  station.rules.pollutants[0] = Pollutant {
    ..station.rules.pollutants[0],
    average_hours: span,
    daily: if span == 24 and rng.below(2) == 0 { :closing } else { :highest },
    min_hours_per_average: span - rng.below(span / 2 + 1),
    min_hours_per_day: 8 + rng.below(9),
  }

  midnight = first_hour(date("2026-11-01"))
  var hour = midnight - 24
  while hour < midnight + 24 {
    level = Concentration(Thousandths.units(rng.below([20_000, 200_000][rng.below(2)])))
    status: Status? = match rng.below(8) {
      0 | 1 => none
      2 => :stuck(level)
      3 => :impossible
      else => :valid(level)
    }

    for _ in 0..1 + rng.below(5) {
      if status is some(found) { station.series[0].hours[hour] = found }
      hour += 1
    }
  }

  station
}

fn row_of(station: Monitor) -> rows.Row {
  day = date("2026-11-01")
  rows.of_monitor(station, Period { first: day, last: day })[0]
}

// Whether the day's bulletin and its row both have these words.
fn says(station: Monitor, words: Str) -> Bool {
  wording.bulletin_text(station, date("2026-11-01")).contains(words)
    and row_of(station).note.contains(words)
}

test "whatever is stuck or impossible, gaps never read as cleaner than spotless air" {
  var rng = random.new(4), put_over = 0, higher_indexes = 0
  day = date("2026-11-01")
  for _ in 0..4000 {
    station = faulty_monitor(edit rng)
    (patchy, spotless) = (station.bulletin(day), with_spotless_gaps(station).bulletin(day))
    if spotless.standing == :over {
      expect patchy.standing == :over
      if patchy.verdict is :withheld(_) { put_over += 1 }
    }

    :published(headline) = patchy.verdict else continue
    :published(least) = spotless.verdict else continue
    expect least.band <= headline.band
    index = (spotless.proven_worse else least).index
    if index > headline.index {
      higher_indexes += 1
      expect says(station, "puts the index at {index} or more")
    }
  }

  expect put_over >= 20 and higher_indexes >= 20
}

// The hours of 2026-11-01, where none is a missing one.
fn pm25_hours(station: Monitor) -> List<Status?> {
  List.filled_by(24, hour => station.series[0].hours.get(first_hour(date("2026-11-01")) + hour))
}

// Each drawn rule has averages that between them cover the day, so none has a reason to pass it.
test "no day is within the limit while its valid hours average over it" {
  var rng = random.new(5), in_doubt = 0
  for _ in 0..4000 {
    var station = faulty_monitor(edit rng)
    values = pm25_hours(station)
      .filter_map(each => if each is some(:valid(value)) { value.units } else { none })
    if values.sum() <= 2 * values.size { continue }

    // The limit is put just under their mean, where it's easiest to miss.
    limit = (values.sum() - 1) / values.size
    station.rules.pollutants[0].breakpoints =
      List.filled_by(6, band => Concentration(Thousandths.units(limit * (band + 1) / 2)))
    day = station.bulletin(date("2026-11-01"))
    expect day.standing != :within
    if day.standing == :unknown and day.evidence[0].average is not none { in_doubt += 1 }
  }

  expect in_doubt >= 10
}

test "a reading over the limit, in any gap, never brings a day in doubt within the limit" {
  var rng = random.new(6), newly_counted = 0
  day = date("2026-11-01")
  for _ in 0..4000 {
    // The day is one hour short of being counted, since that's when a reading changes most.
    var station = faulty_monitor(edit rng)
    valid = pm25_hours(station).count(each => each is some(:valid(_)))
    station.rules.pollutants[0].min_hours_per_day = HoursOfDay.of(valid + 1) else continue
    before = station.bulletin(day)
    if before.verdict is not :withheld(:may_be_over(_)) { continue }

    for hour, status in pm25_hours(station) {
      if status is not none { continue }
      var dirtier = copy station
      dirtier.series[0].hours[first_hour(day) + hour] = :valid(60.001)
      after = dirtier.bulletin(day)
      expect after.standing != :within
      if before.evidence[0].average is none and after.evidence[0].average is not none {
        newly_counted += 1
      }
    }
  }

  expect newly_counted >= 20
}

fn with_stuck_hours_valid(take station: Monitor) -> Monitor {
  for edit series in station.series {
    for _, edit status in series.hours {
      if status is :stuck(value) { status = :valid(value) }
    }
  }

  station
}

test "no day is within the limit if it would be over with its stuck hours valid" {
  var rng = random.new(7), withheld = 0
  day = date("2026-11-01")
  for _ in 0..4000 {
    station = faulty_monitor(edit rng)
    if with_stuck_hours_valid(station).bulletin(day).standing != :over { continue }

    frozen = station.bulletin(day)
    expect frozen.standing != :within
    if frozen.standing == :unknown { withheld += 1 }
  }

  expect withheld >= 20
}

// The mean of PM2.5's hours that day, in thousandths, without or with the stuck ones.
fn pm25_mean(station: Monitor, with_stuck: Bool) -> Int {
  values = pm25_hours(station).filter_map(each => match each {
    some(:valid(value)) => some(value.units)
    some(:stuck(value)) if with_stuck => some(value.units)
    else => none
  })

  if values.is_empty() { 0 } else { values.sum().ceil_div(values.size) }
}

test "a band is published with a warning, or else no hours that it left out point to a worse one" {
  var rng = random.new(8), warned_within = 0, warned_over = 0
  day = date("2026-11-01")
  for _ in 0..4000 {
    station = faulty_monitor(edit rng)
    frozen = station.bulletin(day)
    :published(headline) = frozen.verdict else continue
    top = station.rules.pollutants[0].breakpoints[headline.band].units
    trusted = with_stuck_hours_valid(station).bulletin(day).evidence[0].highest_known().units
    highest =
      max(trusted, max(pm25_mean(station, with_stuck: false), pm25_mean(station, with_stuck: true)))
    if highest <= top {
      expect not row_of(station).note.contains("worse band")
      continue
    }

    expect says(station, "PM2.5 may be in a worse band")
    if frozen.standing == :within { warned_within += 1 } else { warned_over += 1 }
  }

  expect warned_within >= 20 and warned_over >= 20
}
