// A missing hour never counts as clean air, so a day with gaps never reads as cleaner than it would
// if each of them had been spotless.
import random
import server/scenarios { run_command }
import ../air/clock { first_hour }
import ../air/monitor { Monitor }
import ../air/samples { about, date, delhi, hourly, hours_of, monitor_with, row_of, standard_of }
import ../air/scale { Concentration, Thousandths }
import ../air/wording
import ./faulty_days { faulty_monitor, says }
import ./scenes { printed, with_example, write_hours, write_standard }

test "a band needs enough hours of a required pollutant, in the day and in its average"
    with scenarios {
  with_example(() => {
    var rules = standard_of(["PM2.5", "PM10", "NO2"], needs_one_of: ["PM2.5", "PM10"])
    rules.pollutants[0].min_hours_per_average = 22
    write_standard(rules)
    write_hours([
      hourly("Okhla", "PM2.5", about(20, 20)),
      hourly("Okhla", "PM10", about(15, 40)),
      hourly("Okhla", "NO2", about(24, 20)),
    ])
    expect run_command("rules hours") == printed("""
      Okhla, 2026-11-01: unknown, the evidence is too thin to publish a band
        A band needs enough valid hours of PM2.5 or PM10.
        PM2.5 (20 valid hours, 4 missing): not counted, needs 22 in a period of 24
        PM10 (15 valid hours, 9 missing): not counted, needs 16 in the day
        NO2 (24 valid hours): 20 µg/m³, index 25

      Okhla, 2026-11-01 to 2026-11-01 (1 day): 0 within the limit of Satisfactory, 0 over it, 1 unknown
      """)
  })
}

test "a day is still over the limit when its worst pollutant has too few hours" with scenarios {
  with_example(() => {
    write_standard(standard_of(["PM2.5", "PM10"]))
    write_hours([hourly("Okhla", "PM2.5", about(15, 400)), hourly("Okhla", "PM10", about(24, 200))])
    expect run_command("rules hours") == printed("""
      Okhla, 2026-11-01: over the limit, but the evidence is too thin to publish a band
        PM2.5 is at least Very Poor, but on too few valid hours to set the band.
        PM2.5 puts the day over the limit.
        PM2.5 (15 valid hours, 9 missing): not counted, needs 16 in the day
        PM10 (24 valid hours): 200 µg/m³, index 167

      Okhla, 2026-11-01 to 2026-11-01 (1 day): 0 within the limit of Satisfactory, 1 over it, 0 unknown
      """)
  })
}

test "a day with too few pollutants is over exactly if its valid hours show it" with scenarios {
  with_example(() => {
    write_standard(standard_of(["PM2.5", "PM10"], min_pollutants: 2))
    write_hours([
      hourly("Dwarka", "PM10", about(16, 101)),
      hourly("Okhla", "PM2.5", about(12, 120)),
      hourly("Okhla", "PM10", about(24, 90)),
      hourly("Rohini", "PM2.5", about(12, 121)),
      hourly("Rohini", "PM10", about(12, 400)),
      hourly("Saket", "PM2.5", List.filled(24, 999)),
      hourly("Saket", "PM10", about(24, 90)),
    ])
    expect run_command("rules hours") == printed("""
      Dwarka, 2026-11-01: over the limit, but the evidence is too thin to publish a band
        Enough valid hours for 1 pollutant, and a band needs 2.
        PM10 puts the day over the limit.
        PM2.5 (0 valid hours, 24 missing): not counted, needs 16 in the day
        PM10 (16 valid hours, 8 missing): 101 µg/m³, index 101

      Dwarka, 2026-11-01 to 2026-11-01 (1 day): 0 within the limit of Satisfactory, 1 over it, 0 unknown

      Okhla, 2026-11-01: unknown, the evidence is too thin to publish a band
        Enough valid hours for 1 pollutant, and a band needs 2.
        PM2.5 (12 valid hours, 12 missing): not counted, needs 16 in the day
        PM10 (24 valid hours): 90 µg/m³, index 90

      Okhla, 2026-11-01 to 2026-11-01 (1 day): 0 within the limit of Satisfactory, 0 over it, 1 unknown

      Rohini, 2026-11-01: over the limit, but the evidence is too thin to publish a band
        Enough valid hours for 0 pollutants, and a band needs 2.
        PM10 puts the day over the limit.
        PM2.5 (12 valid hours, 12 missing): not counted, needs 16 in the day
        PM10 (12 valid hours, 12 missing): not counted, needs 16 in the day

      Rohini, 2026-11-01 to 2026-11-01 (1 day): 0 within the limit of Satisfactory, 1 over it, 0 unknown

      Saket, 2026-11-01: unknown, the evidence is too thin to publish a band
        Enough valid hours for 1 pollutant, and a band needs 2.
        PM2.5 (0 valid hours, 24 stuck): not counted, needs 16 in the day
        PM10 (24 valid hours): 90 µg/m³, index 90

      Saket, 2026-11-01 to 2026-11-01 (1 day): 0 within the limit of Satisfactory, 0 over it, 1 unknown
      """)
  })
}

test "a blank hour beside impossible ones doesn't beat a spotless hour" with scenarios {
  with_example(() => {
    write_standard(standard_of(["PM10", "CO"]))
    morning = List.filled_by(14, hour => [0.1, 0.3][hour % 2]) + [0.2]
    co = morning + List.filled(3, -999.0) + [2.9, 3.1, 2.9, 3.1, 3.0]
    write_hours([
      hourly("Blank", "CO", co),
      hourly("Blank", "PM10", about(24, 80)),
      hourly("Impossible", "CO", co + [-999.0]),
      hourly("Impossible", "PM10", about(24, 80)),
      hourly("Spotless", "CO", co + [0.0]),
      hourly("Spotless", "PM10", about(24, 80)),
    ])
    expect run_command("rules hours") == printed("""
      Blank, 2026-11-01: over the limit, but the evidence is too thin to publish a band
        CO is at least Moderate, but on too few valid hours to set the band.
        CO puts the day over the limit.
        PM10 (24 valid hours): 80 µg/m³, index 80
        CO (20 valid hours, 3 impossible, 1 missing): 0.217 mg/m³, index 11, but an incomplete period averages at least 2.5 mg/m³

      Blank, 2026-11-01 to 2026-11-01 (1 day): 0 within the limit of Satisfactory, 1 over it, 0 unknown

      Impossible, 2026-11-01: Satisfactory (index 80), set by PM10, within the limit
        CO puts the index at 94 or more, but on too few valid hours to set it.
        To reach Good:
          cut PM10 by 30 µg/m³ (38%), to 50
          cut CO by at least 0.875 mg/m³ (47%), to 1
        PM10 (24 valid hours): 80 µg/m³, index 80
        CO (20 valid hours, 4 impossible): 0.217 mg/m³, index 11, but an incomplete period averages at least 1.875 mg/m³

      Impossible, 2026-11-01 to 2026-11-01 (1 day): 1 within the limit of Satisfactory, 0 over it, 0 unknown

      Spotless, 2026-11-01: Moderate (index 107), set by CO, over the limit
        To reach Satisfactory:
          cut CO by 0.5 mg/m³ (20%), to 2
        PM10 (24 valid hours): 80 µg/m³, index 80
        CO (21 valid hours, 3 impossible): 2.5 mg/m³, index 107

      Spotless, 2026-11-01 to 2026-11-01 (1 day): 0 within the limit of Satisfactory, 1 over it, 0 unknown
      """)
  })
}

test "a blank hour beside stuck ones gives no cleaner a band, index or cut than a spotless hour"
    with scenarios {
  with_example(() => {
    write_standard(standard_of(["PM2.5", "PM10"]))
    write_hours([
      hourly("Okhla", "PM2.5", about(15, 180)),
      hourly("Okhla", "PM2.5", List.filled(8, 5), first: 16),
      hourly("Okhla", "PM10", about(24, 300)),
      hourly("Saket", "PM2.5", about(15, 120)),
      hourly("Saket", "PM2.5", List.filled(8, 5), first: 16),
      hourly("Saket", "PM10", about(24, 300)),
    ])
    expect run_command("rules hours") == printed("""
      Okhla, 2026-11-01: over the limit, but the evidence is too thin to publish a band
        PM2.5 is at least Very Poor, but on too few valid hours to set the band.
        PM2.5 puts the day over the limit.
        PM2.5 (15 valid hours, 8 stuck, 1 missing): not counted, needs 16 in the day
        PM10 (24 valid hours): 300 µg/m³, index 250

      Okhla, 2026-11-01 to 2026-11-01 (1 day): 0 within the limit of Satisfactory, 1 over it, 0 unknown

      Saket, 2026-11-01: Poor (index 250), set by PM10, over the limit
        PM2.5 puts the index at 275 or more, but on too few valid hours to set it.
        To reach Moderate:
          cut PM2.5 by at least 22.5 µg/m³ (20%), to 90
          cut PM10 by 50 µg/m³ (17%), to 250
        PM2.5 (15 valid hours, 8 stuck, 1 missing): not counted, needs 16 in the day
        PM10 (24 valid hours): 300 µg/m³, index 250

      Saket, 2026-11-01 to 2026-11-01 (1 day): 0 within the limit of Satisfactory, 1 over it, 0 unknown
      """)
  })
}

// A day of spells, each of which is a gap, a peak or ordinary air.
fn patchy_day(edit rng: random.Rng, peak: Concentration) -> List<Concentration?> {
  var hours = List<Concentration?>()
  while hours.size < 24 {
    highest = if rng.below(4) == 0 { peak.units } else { peak.units / 4 }
    level = Concentration(Thousandths.units(rng.below(highest)))
    hours.append(hours_of(1 + rng.below(5), if rng.below(4) == 0 { none } else { level }))
  }

  hours.truncate(24)
  hours
}

// Fills the gaps of the day, and of the day before, where its averages may begin.
fn with_spotless_gaps(take station: Monitor) -> Monitor {
  midnight = first_hour(date("2026-11-01"))
  for edit series in station.series {
    for hour in midnight - 24..midnight + 24 { _ = series.hours.get_or_insert(hour, :valid(0)) }
  }

  station
}

test "a published bulletin shows all that it would if its gaps were spotless" {
  var rng = random.new(1), higher_indexes = 0, higher_figures = 0
  rules = delhi()
  day = date("2026-11-01")
  for _ in 0..1500 {
    station = monitor_with(rules.pollutants.map(each => patchy_day(edit rng, each.breakpoints[4])))
    patchy = station.bulletin(day)
    :published(headline) = patchy.verdict else continue
    lines = wording.bulletin_text(station, day).lines().map(line => Text(line))

    spotless = with_spotless_gaps(station).bulletin(day)
    :published(best) = spotless.verdict else panic("a day without gaps has a band")
    expect best.band <= headline.band
    if best.index > headline.index {
      higher_indexes += 1
      expect lines[1].contains(rules.pollutants[best.pollutant].name)
      expect lines[1].contains(" {best.index} or more")
    } else {
      expect not lines[1].contains(" or more")
    }

    for i, line in lines.last_items(rules.pollutants.size) {
      figure = patchy.evidence[i].average else continue
      spotless_figure =
        spotless.evidence[i].average else panic("a day without gaps has every average")
      if spotless_figure > figure {
        higher_figures += 1
        expect line.contains("at least {spotless_figure.text().without_trailing_zeros()} ")
      } else {
        expect not line.contains("at least")
      }
    }
  }

  expect higher_indexes >= 20 and higher_figures >= 20
}

test "a row with a band gives an index as high as it would if its gaps were spotless" {
  var rng = random.new(3), higher_indexes = 0
  rules = delhi()
  day = date("2026-11-01")
  for _ in 0..1500 {
    station = monitor_with(rules.pollutants.map(each => patchy_day(edit rng, each.breakpoints[4])))
    row = row_of(station)
    index = row.index else continue

    :published(best) =
      with_spotless_gaps(station).bulletin(day).verdict else panic("a day without gaps has a band")
    if best.index > index {
      higher_indexes += 1
      culprit = rules.pollutants[best.pollutant].name
      expect row.note.starts_with("{culprit} puts the index at {best.index} or more")
    } else {
      expect row.note == match station.bulletin(day).may_be_worse {
        some(i) => "{rules.pollutants[i].name} may be in a worse band, on hours that are stuck or too few to count."
        none => ""
      }
    }
  }

  expect higher_indexes >= 20
}

test "whatever is stuck or impossible, gaps never read as cleaner than spotless air" {
  var rng = random.new(4), put_over = 0, higher_indexes = 0
  day = date("2026-11-01")
  for _ in 0..4000 {
    station = faulty_monitor(edit rng)
    (patchy, spotless) = (station.bulletin(day), with_spotless_gaps(station).bulletin(day))
    if spotless.standing == :over {
      expect patchy.standing == :over
      if patchy.verdict is :withheld(_) { put_over += 1 }
    }

    :published(headline) = patchy.verdict else continue
    :published(best) = spotless.verdict else continue
    expect best.band <= headline.band
    index = (spotless.proven_worse else best).index
    if index > headline.index {
      higher_indexes += 1
      expect says(station, "puts the index at {index} or more")
    }
  }

  expect put_over >= 20 and higher_indexes >= 20
}

test "worse air never takes a patchy day out of the count of days over the limit" {
  var rng = random.new(2), bands_lost = 0
  rules = delhi()
  day = date("2026-11-01")
  for _ in 0..1000 {
    var hours = rules.pollutants.map(each => patchy_day(edit rng, each.breakpoints[2]))
    before = monitor_with(hours).bulletin(day)
    if before.standing != :over { continue }

    for edit hour in hours[rng.below(hours.size)] {
      if hour is some(level) { hour = Concentration(level * (1 + rng.below(9))) }
    }

    after = monitor_with(hours).bulletin(day)
    expect after.standing == :over
    if before.verdict is :published(_) and after.verdict is :withheld(_) { bands_lost += 1 }
  }

  expect bands_lost >= 20
}
