// Hours that are stuck or too few to count raise a doubt. One that's over the limit withholds a
// band within it, and any other that lies in a worse band brings a warning.
import random
import server/scenarios { run_command }
import ../air/clock { first_hour }
import ../air/monitor { Monitor }
import ../air/samples { about, date, hourly, row_of, standard_of }
import ../air/scale { Concentration, Thousandths }
import ../air/series { Status }
import ../air/standard { HoursOfDay }
import ./faulty_days { faulty_monitor, says }
import ./scenes {
  printed, tabled, with_example, write_factors, write_hours, write_places, write_standard,
}

test "too few hours withhold a band if their mean is over the limit, whatever is stuck"
    with scenarios {
  with_example(() => {
    write_standard(standard_of(["PM2.5", "PM10"]))
    write_hours([
      hourly("Dwarka", "PM2.5", about(15, 60)),
      hourly("Dwarka", "PM10", about(24, 90)),
      hourly("Okhla", "PM2.5", about(15, 95)),
      hourly("Okhla", "PM10", about(24, 90)),
      hourly("Rohini", "PM2.5", about(15, 95) + List.filled(9, 0)),
      hourly("Rohini", "PM10", about(24, 90)),
    ])
    expect run_command("rules hours") == printed("""
      Dwarka, 2026-11-01: Satisfactory (index 90), set by PM10, within the limit
        To reach Good:
          cut PM2.5 by at least 7.5 µg/m³ (20%), to 30
          cut PM10 by 40 µg/m³ (45%), to 50
        PM2.5 (15 valid hours, 9 missing): not counted, needs 16 in the day
        PM10 (24 valid hours): 90 µg/m³, index 90

      Dwarka, 2026-11-01 to 2026-11-01 (1 day): 1 within the limit of Satisfactory, 0 over it, 0 unknown

      Okhla, 2026-11-01: unknown, the evidence is too thin to publish a band
        PM2.5 may be over the limit, on hours that are stuck or too few to count.
        PM2.5 (15 valid hours, 9 missing): not counted, needs 16 in the day
        PM10 (24 valid hours): 90 µg/m³, index 90

      Okhla, 2026-11-01 to 2026-11-01 (1 day): 0 within the limit of Satisfactory, 0 over it, 1 unknown

      Rohini, 2026-11-01: unknown, the evidence is too thin to publish a band
        PM2.5 may be over the limit, on hours that are stuck or too few to count.
        PM2.5 (15 valid hours, 9 stuck): not counted, needs 16 in the day
        PM10 (24 valid hours): 90 µg/m³, index 90

      Rohini, 2026-11-01 to 2026-11-01 (1 day): 0 within the limit of Satisfactory, 0 over it, 1 unknown
      """)
  })
}

test "one more dirty reading doesn't clear a doubt" with scenarios {
  with_example(() => {
    write_standard(standard_of(["PM10", "O3"]))
    var sheet: List<Text> = [
      hourly("Whole", "PM10", about(24, 99)),
      hourly("Whole", "O3", about(24, 99)),
    ]
    for (name, evening_hours) in [("Fifteen", 4), ("Sixteen", 5)] {
      sheet.append([
        hourly(name, "PM10", about(24, 99)),
        hourly(name, "O3", about(6, 20)),
        hourly(name, "O3", about(5, 158), first: 9),
        hourly(name, "O3", about(evening_hours, 158), first: 17),
      ])
    }

    write_hours(sheet)
    expect run_command("rules hours --csv") == tabled("""
      Fifteen,2026-11-01,,,,unknown,"O3 may be over the limit, on hours that are stuck or too few to count."
      Sixteen,2026-11-01,,,,unknown,"O3 may be over the limit, on hours that are stuck or too few to count."
      Whole,2026-11-01,Satisfactory,99,PM10,within,
      """)
  })
}

test "the day before's average doesn't clear a patchy day, but may a whole one" with scenarios {
  with_example(() => {
    var rules = standard_of(["PM2.5", "PM10"])
    rules.pollutants[0].daily = :highest
    rules.pollutants[0].min_hours_per_average = 18
    rules.pollutants[1].average_hours = 48
    rules.pollutants[1].min_hours_per_average = 32
    write_standard(rules)
    write_hours([
      hourly("Gappy", "PM2.5", about(24, 10)),
      hourly("Gappy", "PM2.5", about(16, 88), first: 32),
      hourly("Gappy", "PM10", about(48, 80)),
      hourly("Whole", "PM10", about(24, 20) + about(24, 140)),
    ])
    expect run_command("rules hours --csv --from 2026-11-02 --to 2026-11-02") == tabled("""
      Gappy,2026-11-02,,,,unknown,"PM2.5 may be over the limit, on hours that are stuck or too few to count."
      Whole,2026-11-02,Satisfactory,80,PM10,within,
      """)
  })
}

test "hours that are pinned high withhold a band within the limit, but not one over it"
    with scenarios {
  with_example(() => {
    write_standard(standard_of(["PM2.5", "PM10"]))
    pm25 = about(16, 50) + List.filled(8, 999)
    write_hours([
      hourly("Okhla", "PM2.5", pm25),
      hourly("Okhla", "PM10", about(24, 90)),
      hourly("Rohini", "PM2.5", pm25),
      hourly("Rohini", "PM10", about(24, 200)),
    ])
    expect run_command("rules hours") == printed("""
      Okhla, 2026-11-01: unknown, the evidence is too thin to publish a band
        PM2.5 may be over the limit, on hours that are stuck or too few to count.
        PM2.5 (16 valid hours, 8 stuck): 50 µg/m³, index 84
        PM10 (24 valid hours): 90 µg/m³, index 90

      Okhla, 2026-11-01 to 2026-11-01 (1 day): 0 within the limit of Satisfactory, 0 over it, 1 unknown

      Rohini, 2026-11-01: Moderate (index 167), set by PM10, over the limit
        PM2.5 may be in a worse band, on hours that are stuck or too few to count.
        To reach Satisfactory:
          cut PM10 by 100 µg/m³ (50%), to 100
        PM2.5 (16 valid hours, 8 stuck): 50 µg/m³, index 84
        PM10 (24 valid hours): 200 µg/m³, index 167

      Rohini, 2026-11-01 to 2026-11-01 (1 day): 0 within the limit of Satisfactory, 1 over it, 0 unknown
      """)
  })
}

test "stuck hours are calibrated, and a mean on the breakpoint isn't over" with scenarios {
  with_example(() => {
    write_standard(standard_of(["PM2.5", "PM10"]))
    write_hours([
      hourly("Okhla", "PM2.5", about(16, 100) + List.filled(8, 160)),
      hourly("Okhla", "PM10", about(24, 90)),
      hourly("Rohini", "PM2.5", about(16, 100) + List.filled(8, 161)),
      hourly("Rohini", "PM10", about(24, 90)),
    ])
    write_factors(["Okhla,PM2.5,2026-10-01,0.5", "Rohini,PM2.5,2026-10-01,0.5"])
    expect run_command("rules hours --calibration factors") == printed("""
      Okhla, 2026-11-01: Satisfactory (index 90), set by PM10, within the limit
        To reach Good:
          cut PM2.5 by 20 µg/m³ (40%), to 30
          cut PM10 by 40 µg/m³ (45%), to 50
        PM2.5 (16 valid hours, 8 stuck): 50 µg/m³, index 84
        PM10 (24 valid hours): 90 µg/m³, index 90

      Okhla, 2026-11-01 to 2026-11-01 (1 day): 1 within the limit of Satisfactory, 0 over it, 0 unknown

      Rohini, 2026-11-01: unknown, the evidence is too thin to publish a band
        PM2.5 may be over the limit, on hours that are stuck or too few to count.
        PM2.5 (16 valid hours, 8 stuck): 50 µg/m³, index 84
        PM10 (24 valid hours): 90 µg/m³, index 90

      Rohini, 2026-11-01 to 2026-11-01 (1 day): 0 within the limit of Satisfactory, 0 over it, 1 unknown
      """)
  })
}

test "a stuck afternoon or evening isn't diluted by the rest of the day" with scenarios {
  with_example(() => {
    var rules = standard_of(["PM10", "O3"])
    rules.pollutants[1].stuck_hours = 5
    write_standard(rules)
    write_hours([
      hourly("Afternoon", "PM10", about(24, 20)),
      hourly("Afternoon", "O3", about(6, 10) + List.filled(12, 180) + about(6, 10)),
      hourly("Borderline", "PM10", about(24, 80)),
      hourly("Borderline", "O3", about(6, 10) + List.filled(12, 100) + about(6, 10)),
      hourly("Evening", "PM10", about(48, 20)),
      hourly("Evening", "O3", about(16, 10) + List.filled(8, 180) + about(24, 10)),
      hourly("Gaps", "PM10", about(24, 20)),
      hourly("Gaps", "O3", about(8, 10)),
      hourly("Gaps", "O3", List.filled(5, 180), first: 11),
      hourly("Gaps", "O3", about(5, 10), first: 19),
    ])
    expect run_command("rules hours --csv") == tabled("""
      Afternoon,2026-11-01,,,,unknown,"O3 may be over the limit, on hours that are stuck or too few to count."
      Afternoon,2026-11-02,,,,unknown,"Enough valid hours for 0 pollutants, and a band needs 1."
      Borderline,2026-11-01,Satisfactory,80,PM10,within,
      Borderline,2026-11-02,,,,unknown,"Enough valid hours for 0 pollutants, and a band needs 1."
      Evening,2026-11-01,,,,unknown,"O3 may be over the limit, on hours that are stuck or too few to count."
      Evening,2026-11-02,,,,unknown,"O3 may be over the limit, on hours that are stuck or too few to count."
      Gaps,2026-11-01,,,,unknown,"O3 may be over the limit, on hours that are stuck or too few to count."
      Gaps,2026-11-02,,,,unknown,"Enough valid hours for 0 pollutants, and a band needs 1."
      """)
  })
}

test "a band comes with a warning if a doubt lies in a worse one" with scenarios {
  with_example(() => {
    write_standard(standard_of(["PM2.5", "PM10"]))
    write_hours([
      hourly("Joined", "PM2.5", about(17, 70) + List.filled(3, 999)),
      hourly("Joined", "PM2.5", List.filled(3, 999), first: 21),
      hourly("Joined", "PM10", about(24, 150)),
      hourly("Patchy", "PM2.5", about(4, 45)),
      hourly("Patchy", "PM10", about(24, 20)),
      hourly("Same", "PM2.5", List.filled(24, 90)),
      hourly("Same", "PM10", about(24, 150)),
    ])
    expect run_command("rules hours") == printed("""
      Joined, 2026-11-01: Moderate (index 134), set by PM2.5, over the limit
        PM2.5 may be in a worse band, on hours that are stuck or too few to count.
        To reach Satisfactory:
          cut PM2.5 by 10 µg/m³ (15%), to 60
          cut PM10 by 50 µg/m³ (34%), to 100
        PM2.5 (17 valid hours, 6 stuck, 1 missing): 70 µg/m³, index 134
        PM10 (24 valid hours): 150 µg/m³, index 134

      Joined, 2026-11-01 to 2026-11-01 (1 day): 0 within the limit of Satisfactory, 1 over it, 0 unknown

      Patchy, 2026-11-01: Good (index 20), set by PM10, within the limit
        PM2.5 may be in a worse band, on hours that are stuck or too few to count.
        This is the cleanest band.
        PM2.5 (4 valid hours, 20 missing): not counted, needs 16 in the day
        PM10 (24 valid hours): 20 µg/m³, index 20

      Patchy, 2026-11-01 to 2026-11-01 (1 day): 1 within the limit of Satisfactory, 0 over it, 0 unknown

      Same, 2026-11-01: Moderate (index 134), set by PM10, over the limit
        To reach Satisfactory:
          cut PM10 by 50 µg/m³ (34%), to 100
        PM2.5 (0 valid hours, 24 stuck): not counted, needs 16 in the day
        PM10 (24 valid hours): 150 µg/m³, index 134

      Same, 2026-11-01 to 2026-11-01 (1 day): 0 within the limit of Satisfactory, 1 over it, 0 unknown
      """)
  })
}

test "the warning of a worse band follows any hot spots and a higher index" with scenarios {
  with_example(() => {
    write_standard(standard_of(["PM2.5", "PM10"]))
    write_hours([
      hourly("Market", "PM2.5", about(15, 78)),
      hourly("Market", "PM2.5", about(15, 60), first: 24),
      hourly("Market", "PM2.5", about(15, 100), first: 48),
      hourly("Market", "PM10", about(24, 110) + about(24, 102) + about(24, 110)),
      hourly("Park", "PM2.5", about(15, 38)),
      hourly("Park", "PM2.5", about(15, 30), first: 24),
      hourly("Park", "PM2.5", about(15, 60), first: 48),
      hourly("Park", "PM10", about(24, 10) + about(24, 2) + about(24, 10)),
      hourly("Van", "PM10", about(24, 4), first: 24),
    ])
    write_places(["Market,Saket,2026-10-01", "Park,Saket,2026-10-01", "Van,Saket,2026-10-01"])
    expect run_command("rules hours --csv --neighborhoods places") == tabled("""
      Saket,2026-11-01,Satisfactory,60,PM10,within,"Hot spot: Market is over the limit. PM2.5 puts the index at 61 or more, but on too few valid hours to set it."
      Saket,2026-11-02,Good,36,PM10,within,"Hot spot: Market is over the limit. PM2.5 puts the index at 47 or more, but on too few valid hours to set it. PM2.5 may be in a worse band, on hours that are stuck or too few to count."
      Saket,2026-11-03,,,,unknown,"Hot spot: Market is over the limit. PM2.5 may be over the limit, on hours that are stuck or too few to count."
      """)
    expect run_command("rules hours --neighborhoods places --from 2026-11-02").stdout
      .starts_with("""
        Saket, 2026-11-02: Good (index 36), set by PM10, within the limit
          Hot spot: Market is over the limit.
          PM2.5 puts the index at 47 or more, but on too few valid hours to set it.
          PM2.5 may be in a worse band, on hours that are stuck or too few to count.
          This is the cleanest band.
        """)
  })
}

// The hours of 2026-11-01, where none is a missing one.
fn pm25_hours(station: Monitor) -> List<Status?> {
  List.filled_by(24, hour => station.series[0].hours.get(first_hour(date("2026-11-01")) + hour))
}

// The mean of PM2.5's hours that day, in thousandths, without or with the stuck ones.
fn pm25_mean(station: Monitor, with_stuck: Bool) -> Int {
  values = pm25_hours(station).filter_map(each => match each {
    some(:valid(value)) => some(value.units)
    some(:stuck(value)) if with_stuck => some(value.units)
    else => none
  })

  if values.is_empty() { 0 } else { values.sum().ceil_div(values.size) }
}

fn with_stuck_hours_valid(take station: Monitor) -> Monitor {
  for edit series in station.series {
    for _, edit status in series.hours {
      if status is :stuck(value) { status = :valid(value) }
    }
  }

  station
}

// Each drawn rule has averages that between them cover the day, so none has a reason to pass it.
test "no day is within the limit while its valid hours average over it" {
  var rng = random.new(5), in_doubt = 0
  for _ in 0..4000 {
    var station = faulty_monitor(edit rng)
    values = pm25_hours(station)
      .filter_map(each => if each is some(:valid(value)) { value.units } else { none })
    if values.sum() <= 2 * values.size { continue }

    // The limit is put just under their mean, where it's easiest to miss.
    limit = (values.sum() - 1) / values.size
    station.rules.pollutants[0].breakpoints =
      List.filled_by(6, band => Concentration(Thousandths.units(limit * (band + 1) / 2)))
    day = station.bulletin(date("2026-11-01"))
    expect day.standing != :within
    if day.standing == :unknown and day.evidence[0].average is not none { in_doubt += 1 }
  }

  expect in_doubt >= 10
}

test "a reading over the limit, in any gap, never brings a day in doubt within the limit" {
  var rng = random.new(6), newly_counted = 0
  day = date("2026-11-01")
  for _ in 0..4000 {
    // The day is one hour short of being counted, since that's when a reading changes most.
    var station = faulty_monitor(edit rng)
    valid = pm25_hours(station).count(each => each is some(:valid(_)))
    station.rules.pollutants[0].min_hours_per_day = HoursOfDay.of(valid + 1) else continue
    before = station.bulletin(day)
    if before.verdict is not :withheld(:may_be_over(_)) { continue }

    for hour, status in pm25_hours(station) {
      if status is not none { continue }
      var dirtier = copy station
      dirtier.series[0].hours[first_hour(day) + hour] = :valid(60.001)
      after = dirtier.bulletin(day)
      expect after.standing != :within
      if before.evidence[0].average is none and after.evidence[0].average is not none {
        newly_counted += 1
      }
    }
  }

  expect newly_counted >= 20
}

test "no day is within the limit if it would be over with its stuck hours valid" {
  var rng = random.new(7), withheld = 0
  day = date("2026-11-01")
  for _ in 0..4000 {
    station = faulty_monitor(edit rng)
    if with_stuck_hours_valid(station).bulletin(day).standing != :over { continue }

    frozen = station.bulletin(day)
    expect frozen.standing != :within
    if frozen.standing == :unknown { withheld += 1 }
  }

  expect withheld >= 20
}

test "a band is published with a warning, or else no hours that it left out point to a worse one" {
  var rng = random.new(8), warned_within = 0, warned_over = 0
  day = date("2026-11-01")
  for _ in 0..4000 {
    station = faulty_monitor(edit rng)
    frozen = station.bulletin(day)
    :published(headline) = frozen.verdict else continue
    top = station.rules.pollutants[0].breakpoints[headline.band].units
    trusted = with_stuck_hours_valid(station).bulletin(day).evidence[0].highest_known().units
    highest =
      max(trusted, max(pm25_mean(station, with_stuck: false), pm25_mean(station, with_stuck: true)))
    if highest <= top {
      expect not row_of(station).note.contains("worse band")
      continue
    }

    expect says(station, "PM2.5 may be in a worse band")
    if frozen.standing == :within { warned_within += 1 } else { warned_over += 1 }
  }

  expect warned_within >= 20 and warned_over >= 20
}
