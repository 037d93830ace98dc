// With --csv, each day has one row, which says what its bulletin would.
import server/scenarios { CommandResult, run_command }
import ../air/samples { about, hourly, standard_of }
import ./scenes {
  factors_warning, refused, tabled, uncovered_warning, with_example, write_factors, write_hours,
  write_places, write_standard,
}

test "the table has a row for each monitor and day, even a silent one" with scenarios {
  with_example(() => {
    write_standard(standard_of(["PM2.5", "PM10"]))
    write_hours([
      hourly("Park", "PM2.5", about(24, 30)),
      hourly("Park", "PM10", about(24, 80)),
      hourly("Park", "PM2.5", about(24, 15), first: 48),
      hourly("Park", "PM10", about(24, 20), first: 48),
      hourly("Market", "PM2.5", about(24, 105) + about(24, 60) + about(24, 90)),
      hourly("Market", "PM10", about(24, 175) + about(24, 100) + about(24, 390)),
    ])
    expect run_command("rules hours --csv") == tabled("""
      Market,2026-11-01,Poor,250,PM2.5,over,
      Market,2026-11-02,Satisfactory,100,PM2.5,within,
      Market,2026-11-03,Very Poor,350,PM10,over,
      Park,2026-11-01,Satisfactory,80,PM10,within,
      Park,2026-11-02,,,,unknown,"Enough valid hours for 0 pollutants, and a band needs 1."
      Park,2026-11-03,Good,25,PM2.5,within,
      """)
  })
}

test "with neighborhoods, the table has a row for each of them and each day" with scenarios {
  with_example(() => {
    write_standard(standard_of(["PM2.5", "PM10"]))
    write_hours([
      hourly("Market", "PM2.5", about(24, 100) + about(24, 48)),
      hourly("Van", "PM2.5", about(24, 140) + about(24, 24)),
    ])
    write_places(["Market,Okhla,2026-10-01", "Van,Okhla,2026-10-01", "Van,Rohini,2026-11-02"])
    expect run_command("rules hours --csv --neighborhoods places") == tabled("""
      Okhla,2026-11-01,Poor,300,PM2.5,over,
      Okhla,2026-11-02,Satisfactory,80,PM2.5,within,
      Rohini,2026-11-01,,,,unknown,"Enough valid hours for 0 pollutants, and a band needs 1."
      Rohini,2026-11-02,Good,40,PM2.5,within,
      """)
  })
}

test "the table has the report's period, factors and warnings" with scenarios {
  with_example(() => {
    write_standard(standard_of(["PM2.5", "PM10"]))
    write_hours([hourly("Market", "PM2.5", about(24, 200) + about(24, 90))])
    write_factors(["Market,PM2.5,2026-10-01,0.5", "Depot,PM2.5,2026-10-01,1.1"])
    published = tabled("""
      Depot,2026-11-02,,,,unknown,"Enough valid hours for 0 pollutants, and a band needs 1."
      Depot,2026-11-03,,,,unknown,"Enough valid hours for 0 pollutants, and a band needs 1."
      Market,2026-11-02,Satisfactory,75,PM2.5,within,
      Market,2026-11-03,,,,unknown,"Enough valid hours for 0 pollutants, and a band needs 1."
      """)
    expect run_command("rules hours --csv --calibration factors --from 2026-11-02 --to 2026-11-03")
      == CommandResult { ..published, stderr: factors_warning("Depot") }
  })
}

test "a row without a band names the pollutant that puts the day over" with scenarios {
  with_example(() => {
    write_standard(standard_of(["PM2.5", "PM10"], min_pollutants: 2))
    write_hours([hourly("Okhla", "PM2.5", about(24, 200) + about(24, 20))])
    expect run_command("rules hours --csv") == tabled("""
      Okhla,2026-11-01,,,PM2.5,over,"Enough valid hours for 1 pollutant, and a band needs 2."
      Okhla,2026-11-02,,,,unknown,"Enough valid hours for 1 pollutant, and a band needs 2."
      """)
  })
}

test "a row's note says why its band was withheld" with scenarios {
  with_example(() => {
    write_standard(standard_of(["PM2.5", "PM10"], needs_one_of: ["PM10"]))
    write_hours([
      hourly("Okhla", "PM2.5", about(12, 400)),
      hourly("Okhla", "PM2.5", about(16, 20) + List.filled(8, 999) + about(24, 20), first: 24),
      hourly("Okhla", "PM10", about(48, 40)),
    ])
    expect run_command("rules hours --csv") == tabled("""
      Okhla,2026-11-01,,,PM2.5,over,"PM2.5 is at least Very Poor, but on too few valid hours to set the band."
      Okhla,2026-11-02,,,,unknown,"PM2.5 may be over the limit, on hours that are stuck or too few to count."
      Okhla,2026-11-03,,,,unknown,A band needs enough valid hours of PM10.
      """)
  })
}

test "a row with a band hides neither a hot spot nor a higher index" with scenarios {
  with_example(() => {
    write_standard(standard_of(["PM2.5", "PM10"]))
    write_hours([
      hourly("Market", "PM10", about(24, 110)),
      hourly("Park", "PM10", about(24, 10)),
      hourly("Park", "PM2.5", about(15, 60)),
      hourly("Stray", "PM10", about(24, 900)),
    ])
    write_places(["Market,Okhla,2026-10-01", "Park,Okhla,2026-10-01"])
    published = tabled("""
      Okhla,2026-11-01,Satisfactory,60,PM10,within,"Hot spot: Market is over the limit. PM2.5 puts the index at 63 or more, but on too few valid hours to set it."
      """)
    expect run_command("rules hours --csv --neighborhoods places")
      == CommandResult { ..published, stderr: uncovered_warning("Stray") }
  })
}

test "a name in the table is quoted only if it has to be" with scenarios {
  with_example(() => {
    write_standard(standard_of(["PM2.5", "PM10"]))
    (with_comma, with_quotes) = (`"Okhla, Phase 2"`, `"The ""Van"""`)
    write_hours([
      hourly(with_comma, "PM2.5", about(24, 45)),
      hourly(with_quotes, "PM2.5", about(24, 75)),
      hourly("ओखला", "PM2.5", about(24, 510)),
    ])
    expect run_command("rules hours --csv") == tabled("""
      {with_comma},2026-11-01,Satisfactory,75,PM2.5,within,
      {with_quotes},2026-11-01,Moderate,150,PM2.5,over,
      ओखला,2026-11-01,Severe,600,PM2.5,over,
      """)
  })
}

test "a table can't be had with just the counts, whatever the files are" with scenarios {
  with_example(() => {
    expect run_command("rules {each("hours", "factors", "x")} --csv --tally-only")
      == refused(2, "--csv and --tally-only can't be used together (see --help)")
  })
}

test "a refused run prints no headings" with scenarios {
  with_example(() => {
    write_hours([hourly("Market", "PM2.5", [50]), hourly("Market", "PM2.5", [51])])
    expect run_command("rules hours --csv")
      == refused(1, "hours: line 3: PM2.5: this hour already has a different reading")
    expect run_command("rules empty --csv") == refused(1, "the files name no monitor")
    expect run_command("rules empty --calibration factors --csv")
      == refused(2, "there are no readings, so give both --from and --to")

    write_places([])
    expect run_command("rules empty --neighborhoods places --csv")
      == refused(1, "the files name no neighborhood")

    write_hours([hourly("Okhla", "PM2.5", about(2, 80))])
    write_places(["Okhla,South,2026-10-01"])
    expect run_command("rules hours --csv --neighborhoods places --from 2026-11-02")
      == refused(2, "there are no days from 2026-11-02 to 2026-11-01")
  })
}
