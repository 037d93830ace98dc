// A neighborhood is judged on its monitors' pooled hours, and its hot spots are named.
import server/scenarios { run_command, write_file }
import ../air/samples { about, hourly, standard_of }
import ./scenes { printed, with_example, write_factors, write_hours, write_places, write_standard }

test "patchy monitors give their neighborhood a band that none of them has" with scenarios {
  with_example(() => {
    write_standard(standard_of(["PM2.5", "PM10"], min_pollutants: 2))
    write_hours([
      hourly("Market", "PM2.5", about(14, 200)),
      hourly("Park", "PM2.5", about(14, 70), first: 10),
      hourly("School", "PM10", about(24, 180)),
    ])
    write_places(["School,Okhla,2026-10-01", "Park,Okhla,2026-10-01", "Market,Okhla,2026-10-01"])
    write_factors(["Market,PM2.5,2026-10-01,0.5"])
    expect run_command("rules hours --neighborhoods places --calibration factors") == printed("""
      Okhla, 2026-11-01: Moderate (index 184), set by PM2.5, over the limit
        To reach Satisfactory:
          cut PM2.5 by 25 µg/m³ (30%), to 60
          cut PM10 by 80 µg/m³ (45%), to 100
        PM2.5 (24 valid hours): 85 µg/m³, index 184
        PM10 (24 valid hours): 180 µg/m³, index 154
        Monitor Market: no band, unknown
        Monitor Park: no band, unknown
        Monitor School: no band, over the limit

      Okhla, 2026-11-01 to 2026-11-01 (1 day): 0 within the limit of Satisfactory, 1 over it, 0 unknown
      """)
  })
}

test "a neighborhood's hour is stuck only if no monitor's is valid" with scenarios {
  with_example(() => {
    write_standard(standard_of(["PM2.5"]))
    write_hours([
      hourly("Market", "PM2.5", about(16, 50) + List.filled(6, 100) + [-1]),
      hourly("Park", "PM2.5", about(16, 40) + List.filled(6, 0)),
      hourly("Depot", "PM2.5", List.filled(24, 999)),
      hourly("School", "PM2.5", about(24, 40)),
    ])
    write_places([
      "Market,Okhla,2026-10-01", "Park,Okhla,2026-10-01", "Depot,Rohini,2026-10-01",
      "School,Rohini,2026-10-01",
    ])
    write_factors(["Market,PM2.5,2026-10-01,1.1"])
    expect run_command("rules hours --neighborhoods places --calibration factors") == printed("""
      Okhla, 2026-11-01: unknown, the evidence is too thin to publish a band
        PM2.5 may be over the limit, on hours that are stuck or too few to count.
        PM2.5 (16 valid hours, 6 stuck, 1 impossible, 1 missing): 47.5 µg/m³, index 80
        Monitor Market: no band, unknown
        Monitor Park: Satisfactory, within the limit

      Okhla, 2026-11-01 to 2026-11-01 (1 day): 0 within the limit of Satisfactory, 0 over it, 1 unknown

      Rohini, 2026-11-01: Satisfactory (index 67), set by PM2.5, within the limit
        To reach Good:
          cut PM2.5 by 10 µg/m³ (25%), to 30
        PM2.5 (24 valid hours): 40 µg/m³, index 67
        Monitor Depot: no band, unknown
        Monitor School: Satisfactory, within the limit

      Rohini, 2026-11-01 to 2026-11-01 (1 day): 1 within the limit of Satisfactory, 0 over it, 0 unknown
      """)
  })
}

test "a monitor's line has no warning, even if it may be in a worse band" with scenarios {
  with_example(() => {
    write_standard(standard_of(["PM2.5", "PM10"]))
    write_hours([
      hourly("Market", "PM2.5", List.filled(24, 999)),
      hourly("Market", "PM10", about(24, 150)),
      hourly("Park", "PM2.5", about(24, 45)),
      hourly("Park", "PM10", about(24, 110)),
    ])
    write_places(["Market,Saket,2026-10-01", "Park,Saket,2026-10-01"])
    expect run_command("rules hours --neighborhoods places") == printed("""
      Saket, 2026-11-01: Moderate (index 120), set by PM10, over the limit
        To reach Satisfactory:
          cut PM10 by 30 µg/m³ (24%), to 100
        PM2.5 (24 valid hours): 45 µg/m³, index 75
        PM10 (24 valid hours): 130 µg/m³, index 120
        Monitor Market: Moderate, over the limit
        Monitor Park: Moderate, over the limit

      Saket, 2026-11-01 to 2026-11-01 (1 day): 0 within the limit of Satisfactory, 1 over it, 0 unknown
      """)
  })
}

test "each pooled hour is rounded up, and an unknown day may have a hot spot" with scenarios {
  with_example(() => {
    write_standard(standard_of(["PM2.5", "PM10"], min_pollutants: 2))
    write_hours([
      hourly("Market", "PM2.5", List.filled_by(24, hour => [49.999, 50.001][hour % 2])),
      hourly("Market", "PM10", about(24, 40)),
      hourly("Park", "PM2.5", List.filled_by(24, hour => [50, 50, 49, 51][hour % 4])),
      hourly("Depot", "PM2.5", about(24, 80)),
      hourly("School", "PM2.5", about(24, 20)),
    ])
    write_places([
      "Market,Okhla,2026-10-01", "Park,Okhla,2026-10-01", "Depot,Rohini,2026-10-01",
      "School,Rohini,2026-10-01",
    ])
    expect run_command("rules hours --neighborhoods places") == printed("""
      Okhla, 2026-11-01: Satisfactory (index 84), set by PM2.5, within the limit
        To reach Good:
          cut PM2.5 by 20.001 µg/m³ (41%), to 30
        PM2.5 (24 valid hours): 50.001 µg/m³, index 84
        PM10 (24 valid hours): 40 µg/m³, index 40
        Monitor Market: Satisfactory, within the limit
        Monitor Park: no band, unknown

      Okhla, 2026-11-01 to 2026-11-01 (1 day): 1 within the limit of Satisfactory, 0 over it, 0 unknown

      Rohini, 2026-11-01: unknown, the evidence is too thin to publish a band
        Hot spot: Depot is over the limit.
        Enough valid hours for 1 pollutant, and a band needs 2.
        PM2.5 (24 valid hours): 50 µg/m³, index 84
        PM10 (0 valid hours, 24 missing): not counted, needs 16 in the day
        Monitor Depot: no band, over the limit
        Monitor School: no band, unknown

      Rohini, 2026-11-01 to 2026-11-01 (1 day): 0 within the limit of Satisfactory, 0 over it, 1 unknown; 1 day with a hot spot
      """)
  })
}

test "a clean park doesn't hide a dirty market" with scenarios {
  with_example(() => {
    write_standard(standard_of(["PM2.5"]))
    write_hours([
      hourly("Depot", "PM2.5", about(24, 70)),
      hourly("Market", "PM2.5", about(24, 95)),
      hourly("Park", "PM2.5", List.filled_by(24, hour => [17, 13][hour % 2])),
    ])
    write_places(["Depot,Okhla,2026-10-01", "Market,Okhla,2026-10-01", "Park,Okhla,2026-10-01"])
    expect run_command("rules hours --neighborhoods places") == printed("""
      Okhla, 2026-11-01: Satisfactory (index 100), set by PM2.5, within the limit
        Hot spot: Depot is over the limit.
        Hot spot: Market is over the limit.
        To reach Good:
          cut PM2.5 by 30 µg/m³ (50%), to 30
        PM2.5 (24 valid hours): 60 µg/m³, index 100
        Monitor Depot: Moderate, over the limit
        Monitor Market: Poor, over the limit
        Monitor Park: Good, within the limit

      Okhla, 2026-11-01 to 2026-11-01 (1 day): 1 within the limit of Satisfactory, 0 over it, 0 unknown; 1 day with a hot spot
      """)
  })
}

test "a hot spot comes even before the line on a higher index" with scenarios {
  with_example(() => {
    write_standard(standard_of(["PM2.5", "PM10"]))
    write_hours([
      hourly("Market", "PM10", about(24, 110)),
      hourly("Park", "PM10", about(24, 10)),
      hourly("Park", "PM2.5", about(15, 60) + List.filled(9, -1)),
    ])
    write_places(["Market,Okhla,2026-10-01", "Park,Okhla,2026-10-01"])
    expect run_command("rules hours --neighborhoods places").stdout.starts_with("""
      Okhla, 2026-11-01: Satisfactory (index 60), set by PM10, within the limit
        Hot spot: Market is over the limit.
        PM2.5 puts the index at 63 or more, but on too few valid hours to set it.
      """)
  })
}

test "a dirty evening stays in its neighborhood when the monitor moves" with scenarios {
  with_example(() => {
    var rules = standard_of(["PM2.5"])
    rules.pollutants[0].daily = :highest
    rules.pollutants[0].min_hours_per_average = 6
    rules.pollutants[0].average_hours = 8
    write_standard(rules)
    write_hours([hourly("Van", "PM2.5", about(16, 20) + about(8, 200) + about(24, 20))])
    write_places(["Van,Okhla,2026-10-01", "Van,Rohini,2026-11-02"])
    expect run_command("rules hours --neighborhoods places") == printed("""
      Okhla, 2026-11-01: Very Poor (index 362), set by PM2.5, over the limit
        To reach Poor:
          cut PM2.5 by 80 µg/m³ (40%), to 120
        PM2.5 (24 valid hours): 200 µg/m³, index 362
        Monitor Van: Very Poor, over the limit

      Okhla, 2026-11-02: over the limit, but the evidence is too thin to publish a band
        Enough valid hours for 0 pollutants, and a band needs 1.
        PM2.5 puts the day over the limit.
        PM2.5 (0 valid hours, 24 missing): not counted, needs 16 in the day
        No monitors.

      Okhla, 2026-11-01 to 2026-11-02 (2 days): 0 within the limit of Satisfactory, 2 over it, 0 unknown

      Rohini, 2026-11-01: unknown, the evidence is too thin to publish a band
        Enough valid hours for 0 pollutants, and a band needs 1.
        PM2.5 (0 valid hours, 24 missing): not counted, needs 16 in the day
        No monitors.

      Rohini, 2026-11-02: Good (index 34), set by PM2.5, within the limit
        This is the cleanest band.
        PM2.5 (24 valid hours): 20 µg/m³, index 34
        Monitor Van: Good, within the limit

      Rohini, 2026-11-01 to 2026-11-02 (2 days): 1 within the limit of Satisfactory, 0 over it, 1 unknown
      """)
  })
}

test "a monitor that comes back is judged on its earlier hours there too" with scenarios {
  with_example(() => {
    var rules = standard_of(["PM2.5"])
    rules.pollutants[0].average_hours = 72
    rules.pollutants[0].min_hours_per_average = 48
    write_standard(rules)
    write_hours([hourly("Van", "PM2.5", about(24, 80) + about(24, 150) + about(24, 20))])
    write_file(
      "places",
      "\u{feff}From,Note,Neighborhood,note,Monitor\r\n2026-11-03,a,Okhla,b,Van\r\n,,,,\r\n"
        + "2026-10-01,a, Okhla ,b,Van\r\n2026-11-02,a,Rohini,b,Van\r\n",
    )
    expect run_command("rules hours --neighborhoods places --from 2026-11-03") == printed("""
      Okhla, 2026-11-03: Satisfactory (index 84), set by PM2.5, within the limit
        To reach Good:
          cut PM2.5 by 20 µg/m³ (40%), to 30
        PM2.5 (24 valid hours): 50 µg/m³, index 84
        Monitor Van: Satisfactory, within the limit

      Okhla, 2026-11-03 to 2026-11-03 (1 day): 1 within the limit of Satisfactory, 0 over it, 0 unknown

      Rohini, 2026-11-03: unknown, the evidence is too thin to publish a band
        Enough valid hours for 0 pollutants, and a band needs 1.
        PM2.5 (0 valid hours, 24 missing): not counted, needs 16 in the day
        No monitors.

      Rohini, 2026-11-03 to 2026-11-03 (1 day): 0 within the limit of Satisfactory, 0 over it, 1 unknown
      """)
  })
}

test "a monitor may move while it's stuck, stand nowhere, or have no readings" with scenarios {
  with_example(() => {
    write_standard(standard_of(["PM2.5"]))
    write_hours([
      hourly("Van", "PM2.5", about(21, 40) + List.filled(6, 45) + about(21, 40) + about(24, 300)),
    ])
    write_places([
      "Van,Okhla,2026-10-01", "Dead,Rohini,2026-10-01", "Van,,2026-11-03", "Van,Rohini,2026-11-02",
    ])
    expect run_command("rules hours --neighborhoods places") == printed("""
      Okhla, 2026-11-01: Satisfactory (index 67), set by PM2.5, within the limit
        To reach Good:
          cut PM2.5 by 10 µg/m³ (25%), to 30
        PM2.5 (21 valid hours, 3 stuck): 40 µg/m³, index 67
        Monitor Van: Satisfactory, within the limit

      Okhla, 2026-11-02: unknown, the evidence is too thin to publish a band
        Enough valid hours for 0 pollutants, and a band needs 1.
        PM2.5 (0 valid hours, 24 missing): not counted, needs 16 in the day
        No monitors.

      Okhla, 2026-11-03: unknown, the evidence is too thin to publish a band
        Enough valid hours for 0 pollutants, and a band needs 1.
        PM2.5 (0 valid hours, 24 missing): not counted, needs 16 in the day
        No monitors.

      Okhla, 2026-11-01 to 2026-11-03 (3 days): 1 within the limit of Satisfactory, 0 over it, 2 unknown

      Rohini, 2026-11-01: unknown, the evidence is too thin to publish a band
        Enough valid hours for 0 pollutants, and a band needs 1.
        PM2.5 (0 valid hours, 24 missing): not counted, needs 16 in the day
        Monitor Dead: no band, unknown

      Rohini, 2026-11-02: Satisfactory (index 67), set by PM2.5, within the limit
        To reach Good:
          cut PM2.5 by 10 µg/m³ (25%), to 30
        PM2.5 (21 valid hours, 3 stuck): 40 µg/m³, index 67
        Monitor Dead: no band, unknown
        Monitor Van: Satisfactory, within the limit

      Rohini, 2026-11-03: unknown, the evidence is too thin to publish a band
        Enough valid hours for 0 pollutants, and a band needs 1.
        PM2.5 (0 valid hours, 24 missing): not counted, needs 16 in the day
        Monitor Dead: no band, unknown

      Rohini, 2026-11-01 to 2026-11-03 (3 days): 1 within the limit of Satisfactory, 0 over it, 2 unknown
      """)
  })
}
