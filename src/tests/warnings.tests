// A monitor that may be dead or mistyped gets a warning on standard error, and the run goes on.
import server/scenarios { CommandResult, run_command, write_file }
import ../air/samples { about, hourly, standard_of }
import ./scenes {
  factors_warning, printed, refused, tallied, uncovered_warning, with_example, write_factors,
  write_hours, write_places, write_standard,
}

test "a mistyped monitor's factor gets a warning, and the report still goes out" with scenarios {
  with_example(() => {
    write_standard(standard_of(["PM2.5", "PM10"]))
    write_hours([hourly("Okhla", "PM2.5", about(24, 50)), hourly("Okhla", "PM10", about(24, 90))])
    write_factors(["okhla,PM2.5,2026-10-01,1.5"])
    published = printed("""
      Okhla, 2026-11-01: Satisfactory (index 90), set by PM10, within the limit
        To reach Good:
          cut PM2.5 by 20 µg/m³ (40%), to 30
          cut PM10 by 40 µg/m³ (45%), to 50
        PM2.5 (24 valid hours): 50 µg/m³, index 84
        PM10 (24 valid hours): 90 µg/m³, index 90

      Okhla, 2026-11-01 to 2026-11-01 (1 day): 1 within the limit of Satisfactory, 0 over it, 0 unknown

      okhla, 2026-11-01: unknown, the evidence is too thin to publish a band
        Enough valid hours for 0 pollutants, and a band needs 1.
        PM2.5 (0 valid hours, 24 missing): not counted, needs 16 in the day
        PM10 (0 valid hours, 24 missing): not counted, needs 16 in the day

      okhla, 2026-11-01 to 2026-11-01 (1 day): 0 within the limit of Satisfactory, 0 over it, 1 unknown
      """)
    expect run_command("rules hours --calibration factors")
      == CommandResult { ..published, stderr: factors_warning("okhla") }
  })
}

// These are in order of name.
table Site    | cell: Str {
  anand_vihar | "Anand Vihar"
  okhla       | "Okhla"
  mistyped    | "okhla"
  in_hindi    | "ओखला"
}

table Entry    | path: Str  | cells: Str {
  reading      | "hours0"   | "2026-11-01 05:00,CO,1"
  blank        | "hours1"   | "2026-11-01 06:00,PM10,"
  long_ago     | "hours1"   | "2020-01-01 00:00,NO2,-999"
  factor       | "factors0" | "CO,2026-10-01,2"
  other_factor | "factors1" | "PM2.5,2027-01-01,3"
}

test "just the monitors with factors and no row of readings get a warning, once each" (
  entries: List<(Site, Entry)>,
) with scenarios {
  with_example(() => {
    var files = Map<Text, Text>()
    for i in 0..2 {
      files["hours{i}"] = "monitor,time,pollutant,value\nRohini,2026-11-01 00:00,CO,1\n"
      files["factors{i}"] = "monitor,pollutant,from,factor\n"
    }

    for (site, entry) in entries { files[entry.path] += "{site.cell},{entry.cells}\n" }
    for path, sheet in files { write_file(path, sheet) }

    unread = Site.all.filter(site => {
      own = entries.filter(each => each.0 == site)
      own.size > 0 and own.all(each => each.1 is :factor | :other_factor)
    })

    outcome = run_command(
      "rules hours0 hours1 --calibration factors0 --calibration factors1 --from 2026-11-01 --tally-only"
    )
    expect outcome.exit_code == 0
    expect outcome.stderr == unread.map(site => factors_warning(site.cell)).join("")
  })
}

test "a monitor that's mistyped in the neighborhoods gets a warning, and the run goes on"
    with scenarios {
  with_example(() => {
    write_standard(standard_of(["PM2.5"]))
    write_hours([
      hourly("Market", "PM2.5", about(48, 300)),
      hourly("Park", "PM2.5", about(48, 20)),
      hourly("Depot", "PM2.5", about(48, 70)),
    ])
    write_places([
      "market,Okhla,2026-10-01", "Park,Okhla,2026-10-01", "Park,Okhla,2026-10-01",
      "Depot,Okhla,2026-10-01",
    ])
    counts = "2 within the limit of Satisfactory, 0 over it, 0 unknown; 2 days with a hot spot"
    expect run_command("rules hours --neighborhoods places --tally-only") == CommandResult {
      stdout: "Okhla, 2026-11-01 to 2026-11-02 (2 days): {counts}\n",
      stderr: uncovered_warning("Market"),
    }
  })
}

test "any reading before a monitor's first row gets one warning, after those of factors"
    with scenarios {
  with_example(() => {
    write_hours([
      hourly("Unlisted", "CO", [1, 2]),
      hourly("Late", "CO", [1], first: 23),
      hourly("Late", "NO2", about(48, 20)),
      hourly("Impossible", "CO", [-1]),
      hourly("Blank", "CO", ["", "NA"]),
      hourly("Punctual", "CO", [1], first: 24),
      hourly("Stored", "CO", [1]),
    ])
    write_places([
      "Late,Okhla,2026-11-02",
      "Impossible,Okhla,2026-11-02",
      "Punctual,Okhla,2026-11-02",
      "Stored,Okhla,2026-11-02",
      "Stored,,2026-11-01",
    ])
    write_factors(["Zoo,CO,2026-10-01,2"])
    command = "rules hours --neighborhoods places --calibration factors --tally-only"
    expect run_command("{command} --from 2026-11-02") == CommandResult {
      ..tallied("2026-11-02 to 2026-11-02 (1 day)", 0, 0, 1),
      stderr: factors_warning("Zoo")
        + uncovered_warning("Impossible")
        + uncovered_warning("Late")
        + uncovered_warning("Unlisted"),
    }

    expect run_command("{command} --from 2026-11-03")
      == refused(2, "there are no days from 2026-11-03 to 2026-11-02")
  })
}
