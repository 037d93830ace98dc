// A missing hour never counts as clean air, so a day with gaps never reads as cleaner than it would
// if each of them had been spotless.
import server/scenarios { run_command }
import ../air/samples { about, hourly, standard_of }
import ./scenes { printed, with_example, write_hours, write_standard }

test "a day is still over the limit when its worst pollutant has too few hours" with scenarios {
  with_example(() => {
    write_standard(standard_of(["PM2.5", "PM10"]))
    write_hours([hourly("Okhla", "PM2.5", about(15, 400)), hourly("Okhla", "PM10", about(24, 200))])
    expect run_command("rules hours") == printed("""
      Okhla, 2026-11-01: over the limit, but the evidence is too thin to publish a band
        PM2.5 is at least Very Poor, but on too few valid hours to set the band.
        PM2.5 puts the day over the limit.
        PM2.5 (15 valid hours, 9 missing): not counted, needs 16 in the day
        PM10 (24 valid hours): 200 µg/m³, index 167

      Okhla, 2026-11-01 to 2026-11-01 (1 day): 0 within the limit of Satisfactory, 1 over it, 0 unknown
      """)
  })
}

test "a day with too few pollutants is over exactly if its valid hours show it" with scenarios {
  with_example(() => {
    write_standard(standard_of(["PM2.5", "PM10"], min_pollutants: 2))
    write_hours([
      hourly("Dwarka", "PM10", about(16, 101)),
      hourly("Okhla", "PM2.5", about(12, 120)),
      hourly("Okhla", "PM10", about(24, 90)),
      hourly("Rohini", "PM2.5", about(12, 121)),
      hourly("Rohini", "PM10", about(12, 400)),
      hourly("Saket", "PM2.5", List.filled(24, 999)),
      hourly("Saket", "PM10", about(24, 90)),
    ])
    expect run_command("rules hours") == printed("""
      Dwarka, 2026-11-01: over the limit, but the evidence is too thin to publish a band
        Enough valid hours for 1 pollutant, and a band needs 2.
        PM10 puts the day over the limit.
        PM2.5 (0 valid hours, 24 missing): not counted, needs 16 in the day
        PM10 (16 valid hours, 8 missing): 101 µg/m³, index 101

      Dwarka, 2026-11-01 to 2026-11-01 (1 day): 0 within the limit of Satisfactory, 1 over it, 0 unknown

      Okhla, 2026-11-01: unknown, the evidence is too thin to publish a band
        Enough valid hours for 1 pollutant, and a band needs 2.
        PM2.5 (12 valid hours, 12 missing): not counted, needs 16 in the day
        PM10 (24 valid hours): 90 µg/m³, index 90

      Okhla, 2026-11-01 to 2026-11-01 (1 day): 0 within the limit of Satisfactory, 0 over it, 1 unknown

      Rohini, 2026-11-01: over the limit, but the evidence is too thin to publish a band
        Enough valid hours for 0 pollutants, and a band needs 2.
        PM10 puts the day over the limit.
        PM2.5 (12 valid hours, 12 missing): not counted, needs 16 in the day
        PM10 (12 valid hours, 12 missing): not counted, needs 16 in the day

      Rohini, 2026-11-01 to 2026-11-01 (1 day): 0 within the limit of Satisfactory, 1 over it, 0 unknown

      Saket, 2026-11-01: unknown, the evidence is too thin to publish a band
        Enough valid hours for 1 pollutant, and a band needs 2.
        PM2.5 (0 valid hours, 24 stuck): not counted, needs 16 in the day
        PM10 (24 valid hours): 90 µg/m³, index 90

      Saket, 2026-11-01 to 2026-11-01 (1 day): 0 within the limit of Satisfactory, 0 over it, 1 unknown
      """)
  })
}

test "a blank hour beside impossible ones doesn't beat a spotless hour" with scenarios {
  with_example(() => {
    write_standard(standard_of(["PM10", "CO"]))
    morning = List.filled_by(14, hour => [0.1, 0.3][hour % 2]) + [0.2]
    co = morning + List.filled(3, -999.0) + [2.9, 3.1, 2.9, 3.1, 3.0]
    write_hours([
      hourly("Blank", "CO", co),
      hourly("Blank", "PM10", about(24, 80)),
      hourly("Impossible", "CO", co + [-999.0]),
      hourly("Impossible", "PM10", about(24, 80)),
      hourly("Spotless", "CO", co + [0.0]),
      hourly("Spotless", "PM10", about(24, 80)),
    ])
    expect run_command("rules hours") == printed("""
      Blank, 2026-11-01: over the limit, but the evidence is too thin to publish a band
        CO is at least Moderate, but on too few valid hours to set the band.
        CO puts the day over the limit.
        PM10 (24 valid hours): 80 µg/m³, index 80
        CO (20 valid hours, 3 impossible, 1 missing): 0.217 mg/m³, index 11, but an incomplete period averages at least 2.5 mg/m³

      Blank, 2026-11-01 to 2026-11-01 (1 day): 0 within the limit of Satisfactory, 1 over it, 0 unknown

      Impossible, 2026-11-01: Satisfactory (index 80), set by PM10, within the limit
        CO puts the index at 94 or more, but on too few valid hours to set it.
        To reach Good:
          cut PM10 by 30 µg/m³ (38%), to 50
          cut CO by at least 0.875 mg/m³ (47%), to 1
        PM10 (24 valid hours): 80 µg/m³, index 80
        CO (20 valid hours, 4 impossible): 0.217 mg/m³, index 11, but an incomplete period averages at least 1.875 mg/m³

      Impossible, 2026-11-01 to 2026-11-01 (1 day): 1 within the limit of Satisfactory, 0 over it, 0 unknown

      Spotless, 2026-11-01: Moderate (index 107), set by CO, over the limit
        To reach Satisfactory:
          cut CO by 0.5 mg/m³ (20%), to 2
        PM10 (24 valid hours): 80 µg/m³, index 80
        CO (21 valid hours, 3 impossible): 2.5 mg/m³, index 107

      Spotless, 2026-11-01 to 2026-11-01 (1 day): 0 within the limit of Satisfactory, 1 over it, 0 unknown
      """)
  })
}

test "a blank hour beside stuck ones gives no cleaner a band, index or cut than a spotless hour"
    with scenarios {
  with_example(() => {
    write_standard(standard_of(["PM2.5", "PM10"]))
    write_hours([
      hourly("Okhla", "PM2.5", about(15, 180)),
      hourly("Okhla", "PM2.5", List.filled(8, 5), first: 16),
      hourly("Okhla", "PM10", about(24, 300)),
      hourly("Saket", "PM2.5", about(15, 120)),
      hourly("Saket", "PM2.5", List.filled(8, 5), first: 16),
      hourly("Saket", "PM10", about(24, 300)),
    ])
    expect run_command("rules hours") == printed("""
      Okhla, 2026-11-01: over the limit, but the evidence is too thin to publish a band
        PM2.5 is at least Very Poor, but on too few valid hours to set the band.
        PM2.5 puts the day over the limit.
        PM2.5 (15 valid hours, 8 stuck, 1 missing): not counted, needs 16 in the day
        PM10 (24 valid hours): 300 µg/m³, index 250

      Okhla, 2026-11-01 to 2026-11-01 (1 day): 0 within the limit of Satisfactory, 1 over it, 0 unknown

      Saket, 2026-11-01: Poor (index 250), set by PM10, over the limit
        PM2.5 puts the index at 275 or more, but on too few valid hours to set it.
        To reach Moderate:
          cut PM2.5 by at least 22.5 µg/m³ (20%), to 90
          cut PM10 by 50 µg/m³ (17%), to 250
        PM2.5 (15 valid hours, 8 stuck, 1 missing): not counted, needs 16 in the day
        PM10 (24 valid hours): 300 µg/m³, index 250

      Saket, 2026-11-01 to 2026-11-01 (1 day): 0 within the limit of Satisfactory, 1 over it, 0 unknown
      """)
  })
}
