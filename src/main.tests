// These tests run the real main on a simulated machine.
import json
import server/scenarios { CommandResult, read_file_bytes, run_command, start_command, write_file }
import ./air/samples { about, hourly, sheet_of, standard_json, standard_of }

const readings_csv: [u8] = embed "../example/readings.csv"
const calibration_csv: [u8] = embed "../example/calibration.csv"
const report: [u8] = embed "../example/report.txt"

fn with_example(scene: fn()) {
  scenarios.run(main, autostart: false, () => {
    write_file("rules", standard_json)
    write_file("hours", readings_csv)
    write_file("factors", calibration_csv)
    write_hours([], "empty")
    scene()
  })
}

fn write_standard(rules: Standard) { write_file("rules", json.encode(rules)) }

fn write_hours(rows: [Text], path: Str = "hours") { write_file(path, sheet_of(rows)) }

fn write_factors(rows: [Str], path: Str = "factors") {
  write_file(path, "monitor,pollutant,from,factor\n{rows.join("\n")}\n")
}

fn write_places(rows: [Str], path: Str = "places") {
  write_file(path, "monitor,neighborhood,from\n{rows.join("\n")}\n")
}

fn printed(lines: Str) -> CommandResult { CommandResult { stdout: "{lines}\n" } }

fn tabled(lines: Str) -> CommandResult {
  printed("name,date,band,index,pollutant,standing,note\n{lines}")
}

fn factors_warning(monitor_name: Str) -> Text {
  "airbands: warning: {monitor_name} has calibration factors but no readings\n"
}

fn uncovered_warning(monitor_name: Str) -> Text {
  "airbands: warning: {monitor_name} has readings that no row of neighborhoods covers\n"
}

fn refused(exit_code: u8, message: Str) -> CommandResult {
  CommandResult { exit_code, stderr: "airbands: {message}\n" }
}

fn tallied(days: Str, within: Int, over: Int, unknown: Int) -> CommandResult {
  counts = "{within} within the limit of Satisfactory, {over} over it, {unknown} unknown"
  CommandResult { stdout: "Okhla, {days}: {counts}\n" }
}

test "the example gives its report, even if its readings are given twice" with scenarios {
  with_example(() => {
    expect run_command("rules {each("hours", "hours empty hours")} --calibration factors")
      == CommandResult { stdout: report.utf8_lossy() }
  })
}

// Deals the rows of a CSV file out to `path`0, `path`1 and so on, each with the header.
fn write_in_parts(path: Str, sheet: [u8], count: Int) {
  text = sheet.utf8_lossy()
  lines = text.lines()
  var parts = List.filled(count, "{lines[0]}\n")
  for i, row in lines[1..] { parts[i % count] += "{row}\n" }
  for i, part in parts { write_file("{path}{i}", part) }
}

test "a day's hours may be split among files, in any order" with scenarios {
  with_example(() => {
    write_in_parts("hours", readings_csv, 3)
    files = each("hours0 hours1 hours2", "hours2 hours0 hours1 empty")
    expect run_command("rules {files} --calibration factors")
      == CommandResult { stdout: report.utf8_lossy() }
  })
}

test "every calibration file counts, and not just the last" with scenarios {
  with_example(() => {
    write_in_parts("factors", calibration_csv, 2)
    expect run_command("rules hours --calibration factors0 --calibration factors1")
      == CommandResult { stdout: report.utf8_lossy() }
  })
}

test "files that contradict each other are refused" with scenarios {
  with_example(() => {
    write_hours([hourly("Okhla", "PM2.5", [400], first: 33)], "first")
    write_hours([hourly("Okhla", "PM2.5", [40], first: 33)], "second")
    expect run_command("rules first second")
      == refused(1, "second: line 2: PM2.5: this hour already has a different reading")
  })
}

test "each monitor gets the report that it would get alone, in order of name" with scenarios {
  with_example(() => {
    // It has Okhla's readings, but not its factors, its PM2.5 or its CO, so its counts differ too.
    text = readings_csv.utf8_lossy().replace("Okhla", "Dwarka")
    rows = text.lines().filter(row => not row.contains(",PM2.5,") and not row.contains(",CO,"))
    write_file("dwarka", rows.join("\n"))
    alone = run_command("rules dwarka").stdout
    expect alone.ends_with("1 over it, 2 unknown\n")
    expect run_command("rules hours dwarka --calibration factors")
      == CommandResult { stdout: "{alone}\n{report.utf8_lossy()}" }
  })
}

test "the period may be narrower or wider than the readings" with scenarios {
  with_example(() => {
    expect run_command("rules hours --tally-only --from 2026-11-02")
      == tallied("2026-11-02 to 2026-11-03 (2 days)", 0, 2, 0)

    // The CO on the evening of the 3rd puts the first average of the 4th over the limit too.
    expect run_command("rules hours --tally-only --to 2026-11-30")
      == tallied("2026-11-01 to 2026-11-30 (30 days)", 1, 3, 26)
    expect run_command(
      "rules empty --calibration factors --tally-only --from 2026-11-01 --to 2026-11-01"
    )
      == CommandResult {
        ..tallied("2026-11-01 to 2026-11-01 (1 day)", 0, 0, 1),
        stderr: factors_warning("Okhla"),
      }
  })
}

test "a mistake in a file exits with 1, and nothing is published" with scenarios {
  with_example(() => {
    expect run_command("rules hours factors")
      == refused(1, "factors: line 1: there's no column named time")
    expect run_command("rules hours --calibration hours")
      == refused(1, "hours: line 1: there's no column named from")
    expect run_command("rules empty") == refused(1, "the files name no monitor")

    write_file("latin", [0x80, 0xb5])
    expect run_command("rules latin") == refused(1, "\"latin\": it isn't UTF-8 text")

    write_file("rules", standard_json.replace(`"limit": "Satisfactory"`, `"limit": "Fine"`))
    expect run_command("rules hours") == refused(1, "rules: limit isn't the name of a band")
  })
}

test "a mistake in the command exits with 2" with scenarios {
  with_example(() => {
    expect run_command("rules x") == refused(2, "\"x\": no such file or folder")
    expect run_command("rules hours --from 2026-11-04")
      == refused(2, "there are no days from 2026-11-04 to 2026-11-03")
    expect run_command("rules empty --calibration factors")
      == refused(2, "there are no readings, so give both --from and --to")
    expect run_command("rules").exit_code == 2
  })
}

test "a reader that goes away ends the tool with 141" with scenarios {
  with_example(() => {
    process = start_command("rules hours")
    process.close_output()
    expect process.wait_for_exit(1m) == 141
  })
}

table InputFile | path: Str {
  standard      | "rules"
  readings      | "hours"
  calibration   | "factors"
}

fn is_valid_standard(source: [u8]) -> Bool {
  _ = Standard.parse(source) catch _ { return false }
  true
}

// Changes one byte of a file, or cuts the file short there, and checks what the command makes of
// it.
fn run_damaged(file: InputFile, position: Int, new_byte: u8?) -> CommandResult {
  var contents = read_file_bytes(file.path) else panic("the example has this file")
  index = position % contents.size
  if new_byte is some(byte) { contents[index] = byte } else { contents.truncate(index) }
  write_file(file.path, contents)

  outcome = run_command("rules hours --calibration factors --from 2026-11-01 --to 2026-11-03")
  if outcome.exit_code == 0 {
    expect outcome.stdout.contains("2026-11-01 to 2026-11-03 (3 days)")
  } else {
    // A standard that's still valid can only have renamed a pollutant, so its readings are refused.
    expect outcome.exit_code == 1 and outcome.stdout == ""
    if file == :standard and is_valid_standard(contents) {
      expect outcome.stderr.starts_with("airbands: hours: ")
      expect outcome.stderr.ends_with("the standard has no pollutant of this name\n")
    } else {
      expect outcome.stderr.contains(file.path)
    }
  }

  outcome
}

test "a damaged file is refused, or else every day is still counted" (
  file: InputFile,
  position: u16,
  new_byte: u8?,
) with scenarios {
  with_example(() => { _ = run_damaged(file, position, new_byte) })
}

// Generated damage seldom lands on a pollutant's name.
test "the readings of a pollutant that the standard has renamed are refused" with scenarios {
  with_example(() => {
    quote = standard_json.find_bytes(`"CO"`) else panic("the example has CO")
    expect run_damaged(:standard, quote + 2, ' ')
      == refused(1, "hours: line 5: CO: the standard has no pollutant of this name")
  })
}

test "hours that are pinned high withhold a band within the limit, but not one over it"
    with scenarios {
  with_example(() => {
    write_standard(standard_of(["PM2.5", "PM10"]))
    pm25 = about(16, 50) + List.filled(8, 999)
    write_hours([
      hourly("Okhla", "PM2.5", pm25),
      hourly("Okhla", "PM10", about(24, 90)),
      hourly("Rohini", "PM2.5", pm25),
      hourly("Rohini", "PM10", about(24, 200)),
    ])
    expect run_command("rules hours") == printed("""
      Okhla, 2026-11-01: unknown, the evidence is too thin to publish a band
        PM2.5 may be over the limit, on hours that are stuck or too few to count.
        PM2.5 (16 valid hours, 8 stuck): 50 µg/m³, index 84
        PM10 (24 valid hours): 90 µg/m³, index 90

      Okhla, 2026-11-01 to 2026-11-01 (1 day): 0 within the limit of Satisfactory, 0 over it, 1 unknown

      Rohini, 2026-11-01: Moderate (index 167), set by PM10, over the limit
        PM2.5 may be in a worse band, on hours that are stuck or too few to count.
        To reach Satisfactory:
          cut PM10 by 100 µg/m³ (50%), to 100
        PM2.5 (16 valid hours, 8 stuck): 50 µg/m³, index 84
        PM10 (24 valid hours): 200 µg/m³, index 167

      Rohini, 2026-11-01 to 2026-11-01 (1 day): 0 within the limit of Satisfactory, 1 over it, 0 unknown
      """)
  })
}

test "too few hours withhold a band if their mean is over the limit, whatever is stuck"
    with scenarios {
  with_example(() => {
    write_standard(standard_of(["PM2.5", "PM10"]))
    write_hours([
      hourly("Dwarka", "PM2.5", about(15, 60)),
      hourly("Dwarka", "PM10", about(24, 90)),
      hourly("Okhla", "PM2.5", about(15, 95)),
      hourly("Okhla", "PM10", about(24, 90)),
      hourly("Rohini", "PM2.5", about(15, 95) + List.filled(9, 0)),
      hourly("Rohini", "PM10", about(24, 90)),
    ])
    expect run_command("rules hours") == printed("""
      Dwarka, 2026-11-01: Satisfactory (index 90), set by PM10, within the limit
        To reach Good:
          cut PM2.5 by at least 7.5 µg/m³ (20%), to 30
          cut PM10 by 40 µg/m³ (45%), to 50
        PM2.5 (15 valid hours, 9 missing): not counted, needs 16 in the day
        PM10 (24 valid hours): 90 µg/m³, index 90

      Dwarka, 2026-11-01 to 2026-11-01 (1 day): 1 within the limit of Satisfactory, 0 over it, 0 unknown

      Okhla, 2026-11-01: unknown, the evidence is too thin to publish a band
        PM2.5 may be over the limit, on hours that are stuck or too few to count.
        PM2.5 (15 valid hours, 9 missing): not counted, needs 16 in the day
        PM10 (24 valid hours): 90 µg/m³, index 90

      Okhla, 2026-11-01 to 2026-11-01 (1 day): 0 within the limit of Satisfactory, 0 over it, 1 unknown

      Rohini, 2026-11-01: unknown, the evidence is too thin to publish a band
        PM2.5 may be over the limit, on hours that are stuck or too few to count.
        PM2.5 (15 valid hours, 9 stuck): not counted, needs 16 in the day
        PM10 (24 valid hours): 90 µg/m³, index 90

      Rohini, 2026-11-01 to 2026-11-01 (1 day): 0 within the limit of Satisfactory, 0 over it, 1 unknown
      """)
  })
}

test "stuck hours are calibrated, and a mean on the breakpoint isn't over" with scenarios {
  with_example(() => {
    write_standard(standard_of(["PM2.5", "PM10"]))
    write_hours([
      hourly("Okhla", "PM2.5", about(16, 100) + List.filled(8, 160)),
      hourly("Okhla", "PM10", about(24, 90)),
      hourly("Rohini", "PM2.5", about(16, 100) + List.filled(8, 161)),
      hourly("Rohini", "PM10", about(24, 90)),
    ])
    write_factors(["Okhla,PM2.5,2026-10-01,0.5", "Rohini,PM2.5,2026-10-01,0.5"])
    expect run_command("rules hours --calibration factors") == printed("""
      Okhla, 2026-11-01: Satisfactory (index 90), set by PM10, within the limit
        To reach Good:
          cut PM2.5 by 20 µg/m³ (40%), to 30
          cut PM10 by 40 µg/m³ (45%), to 50
        PM2.5 (16 valid hours, 8 stuck): 50 µg/m³, index 84
        PM10 (24 valid hours): 90 µg/m³, index 90

      Okhla, 2026-11-01 to 2026-11-01 (1 day): 1 within the limit of Satisfactory, 0 over it, 0 unknown

      Rohini, 2026-11-01: unknown, the evidence is too thin to publish a band
        PM2.5 may be over the limit, on hours that are stuck or too few to count.
        PM2.5 (16 valid hours, 8 stuck): 50 µg/m³, index 84
        PM10 (24 valid hours): 90 µg/m³, index 90

      Rohini, 2026-11-01 to 2026-11-01 (1 day): 0 within the limit of Satisfactory, 0 over it, 1 unknown
      """)
  })
}

test "a day is still over the limit when its worst pollutant has too few hours" with scenarios {
  with_example(() => {
    write_standard(standard_of(["PM2.5", "PM10"]))
    write_hours([hourly("Okhla", "PM2.5", about(15, 400)), hourly("Okhla", "PM10", about(24, 200))])
    expect run_command("rules hours") == printed("""
      Okhla, 2026-11-01: over the limit, but the evidence is too thin to publish a band
        PM2.5 is at least Very Poor, but on too few valid hours to set the band.
        PM2.5 puts the day over the limit.
        PM2.5 (15 valid hours, 9 missing): not counted, needs 16 in the day
        PM10 (24 valid hours): 200 µg/m³, index 167

      Okhla, 2026-11-01 to 2026-11-01 (1 day): 0 within the limit of Satisfactory, 1 over it, 0 unknown
      """)
  })
}

test "a day with too few pollutants is over exactly if its valid hours show it" with scenarios {
  with_example(() => {
    write_standard(standard_of(["PM2.5", "PM10"], min_pollutants: 2))
    write_hours([
      hourly("Dwarka", "PM10", about(16, 101)),
      hourly("Okhla", "PM2.5", about(12, 120)),
      hourly("Okhla", "PM10", about(24, 90)),
      hourly("Rohini", "PM2.5", about(12, 121)),
      hourly("Rohini", "PM10", about(12, 400)),
      hourly("Saket", "PM2.5", List.filled(24, 999)),
      hourly("Saket", "PM10", about(24, 90)),
    ])
    expect run_command("rules hours") == printed("""
      Dwarka, 2026-11-01: over the limit, but the evidence is too thin to publish a band
        Enough valid hours for 1 pollutant, and a band needs 2.
        PM10 puts the day over the limit.
        PM2.5 (0 valid hours, 24 missing): not counted, needs 16 in the day
        PM10 (16 valid hours, 8 missing): 101 µg/m³, index 101

      Dwarka, 2026-11-01 to 2026-11-01 (1 day): 0 within the limit of Satisfactory, 1 over it, 0 unknown

      Okhla, 2026-11-01: unknown, the evidence is too thin to publish a band
        Enough valid hours for 1 pollutant, and a band needs 2.
        PM2.5 (12 valid hours, 12 missing): not counted, needs 16 in the day
        PM10 (24 valid hours): 90 µg/m³, index 90

      Okhla, 2026-11-01 to 2026-11-01 (1 day): 0 within the limit of Satisfactory, 0 over it, 1 unknown

      Rohini, 2026-11-01: over the limit, but the evidence is too thin to publish a band
        Enough valid hours for 0 pollutants, and a band needs 2.
        PM10 puts the day over the limit.
        PM2.5 (12 valid hours, 12 missing): not counted, needs 16 in the day
        PM10 (12 valid hours, 12 missing): not counted, needs 16 in the day

      Rohini, 2026-11-01 to 2026-11-01 (1 day): 0 within the limit of Satisfactory, 1 over it, 0 unknown

      Saket, 2026-11-01: unknown, the evidence is too thin to publish a band
        Enough valid hours for 1 pollutant, and a band needs 2.
        PM2.5 (0 valid hours, 24 stuck): not counted, needs 16 in the day
        PM10 (24 valid hours): 90 µg/m³, index 90

      Saket, 2026-11-01 to 2026-11-01 (1 day): 0 within the limit of Satisfactory, 0 over it, 1 unknown
      """)
  })
}

test "two ditto marks get a sheet refused, and don't hide the rows between them" with scenarios {
  with_example(() => {
    write_file(
      "hours",
      [
        `monitor,time,pollutant,value,note`,
        `Okhla,2026-11-01 00:00,PM2.5,50,smoke`,
        `Okhla,2026-11-01 01:00,PM2.5,300,"`,
        `Okhla,2026-11-01 02:00,PM2.5,310,"`,
      ].join("\n") + "\n",
    )
    expect run_command("rules hours")
      == refused(1, "hours: line 3: a cell has a line break in it, so look for a stray quote")
  })
}

test "a mistyped monitor's factor gets a warning, and the report still goes out" with scenarios {
  with_example(() => {
    write_standard(standard_of(["PM2.5", "PM10"]))
    write_hours([hourly("Okhla", "PM2.5", about(24, 50)), hourly("Okhla", "PM10", about(24, 90))])
    write_factors(["okhla,PM2.5,2026-10-01,1.5"])
    published = printed("""
      Okhla, 2026-11-01: Satisfactory (index 90), set by PM10, within the limit
        To reach Good:
          cut PM2.5 by 20 µg/m³ (40%), to 30
          cut PM10 by 40 µg/m³ (45%), to 50
        PM2.5 (24 valid hours): 50 µg/m³, index 84
        PM10 (24 valid hours): 90 µg/m³, index 90

      Okhla, 2026-11-01 to 2026-11-01 (1 day): 1 within the limit of Satisfactory, 0 over it, 0 unknown

      okhla, 2026-11-01: unknown, the evidence is too thin to publish a band
        Enough valid hours for 0 pollutants, and a band needs 1.
        PM2.5 (0 valid hours, 24 missing): not counted, needs 16 in the day
        PM10 (0 valid hours, 24 missing): not counted, needs 16 in the day

      okhla, 2026-11-01 to 2026-11-01 (1 day): 0 within the limit of Satisfactory, 0 over it, 1 unknown
      """)
    expect run_command("rules hours --calibration factors")
      == CommandResult { ..published, stderr: factors_warning("okhla") }
  })
}

// These are in order of name.
table Site    | cell: Str {
  anand_vihar | "Anand Vihar"
  okhla       | "Okhla"
  mistyped    | "okhla"
  in_hindi    | "ओखला"
}

table Entry    | path: Str  | cells: Str {
  reading      | "hours0"   | "2026-11-01 05:00,CO,1"
  blank        | "hours1"   | "2026-11-01 06:00,PM10,"
  long_ago     | "hours1"   | "2020-01-01 00:00,NO2,-999"
  factor       | "factors0" | "CO,2026-10-01,2"
  other_factor | "factors1" | "PM2.5,2027-01-01,3"
}

test "just the monitors with factors and no row of readings get a warning, once each" (
  entries: List<(Site, Entry)>,
) with scenarios {
  with_example(() => {
    var files = Map<Text, Text>()
    for i in 0..2 {
      files["hours{i}"] = "monitor,time,pollutant,value\nRohini,2026-11-01 00:00,CO,1\n"
      files["factors{i}"] = "monitor,pollutant,from,factor\n"
    }

    for (site, entry) in entries { files[entry.path] += "{site.cell},{entry.cells}\n" }
    for path, sheet in files { write_file(path, sheet) }

    unread = Site.all.filter(site => {
      own = entries.filter(each => each.0 == site)
      own.size > 0 and own.all(each => each.1 is :factor | :other_factor)
    })

    outcome = run_command(
      "rules hours0 hours1 --calibration factors0 --calibration factors1 --from 2026-11-01 --tally-only"
    )
    expect outcome.exit_code == 0
    expect outcome.stderr == unread.map(site => factors_warning(site.cell)).join("")
  })
}

test "patchy monitors give their neighborhood a band that none of them has" with scenarios {
  with_example(() => {
    write_standard(standard_of(["PM2.5", "PM10"], min_pollutants: 2))
    write_hours([
      hourly("Market", "PM2.5", about(14, 200)),
      hourly("Park", "PM2.5", about(14, 70), first: 10),
      hourly("School", "PM10", about(24, 180)),
    ])
    write_places(["School,Okhla,2026-10-01", "Park,Okhla,2026-10-01", "Market,Okhla,2026-10-01"])
    write_factors(["Market,PM2.5,2026-10-01,0.5"])
    expect run_command("rules hours --neighborhoods places --calibration factors") == printed("""
      Okhla, 2026-11-01: Moderate (index 184), set by PM2.5, over the limit
        To reach Satisfactory:
          cut PM2.5 by 25 µg/m³ (30%), to 60
          cut PM10 by 80 µg/m³ (45%), to 100
        PM2.5 (24 valid hours): 85 µg/m³, index 184
        PM10 (24 valid hours): 180 µg/m³, index 154
        Monitor Market: no band, unknown
        Monitor Park: no band, unknown
        Monitor School: no band, over the limit

      Okhla, 2026-11-01 to 2026-11-01 (1 day): 0 within the limit of Satisfactory, 1 over it, 0 unknown
      """)
  })
}

test "a clean park doesn't hide a dirty market" with scenarios {
  with_example(() => {
    write_standard(standard_of(["PM2.5"]))
    write_hours([
      hourly("Depot", "PM2.5", about(24, 70)),
      hourly("Market", "PM2.5", about(24, 95)),
      hourly("Park", "PM2.5", List.filled_by(24, hour => [17, 13][hour % 2])),
    ])
    write_places(["Depot,Okhla,2026-10-01", "Market,Okhla,2026-10-01", "Park,Okhla,2026-10-01"])
    expect run_command("rules hours --neighborhoods places") == printed("""
      Okhla, 2026-11-01: Satisfactory (index 100), set by PM2.5, within the limit
        Hot spot: Depot is over the limit.
        Hot spot: Market is over the limit.
        To reach Good:
          cut PM2.5 by 30 µg/m³ (50%), to 30
        PM2.5 (24 valid hours): 60 µg/m³, index 100
        Monitor Depot: Moderate, over the limit
        Monitor Market: Poor, over the limit
        Monitor Park: Good, within the limit

      Okhla, 2026-11-01 to 2026-11-01 (1 day): 1 within the limit of Satisfactory, 0 over it, 0 unknown; 1 day with a hot spot
      """)
  })
}

test "a neighborhood's hour is stuck only if no monitor's is valid" with scenarios {
  with_example(() => {
    write_standard(standard_of(["PM2.5"]))
    write_hours([
      hourly("Market", "PM2.5", about(16, 50) + List.filled(6, 100) + [-1]),
      hourly("Park", "PM2.5", about(16, 40) + List.filled(6, 0)),
      hourly("Depot", "PM2.5", List.filled(24, 999)),
      hourly("School", "PM2.5", about(24, 40)),
    ])
    write_places([
      "Market,Okhla,2026-10-01", "Park,Okhla,2026-10-01", "Depot,Rohini,2026-10-01",
      "School,Rohini,2026-10-01",
    ])
    write_factors(["Market,PM2.5,2026-10-01,1.1"])
    expect run_command("rules hours --neighborhoods places --calibration factors") == printed("""
      Okhla, 2026-11-01: unknown, the evidence is too thin to publish a band
        PM2.5 may be over the limit, on hours that are stuck or too few to count.
        PM2.5 (16 valid hours, 6 stuck, 1 impossible, 1 missing): 47.5 µg/m³, index 80
        Monitor Market: no band, unknown
        Monitor Park: Satisfactory, within the limit

      Okhla, 2026-11-01 to 2026-11-01 (1 day): 0 within the limit of Satisfactory, 0 over it, 1 unknown

      Rohini, 2026-11-01: Satisfactory (index 67), set by PM2.5, within the limit
        To reach Good:
          cut PM2.5 by 10 µg/m³ (25%), to 30
        PM2.5 (24 valid hours): 40 µg/m³, index 67
        Monitor Depot: no band, unknown
        Monitor School: Satisfactory, within the limit

      Rohini, 2026-11-01 to 2026-11-01 (1 day): 1 within the limit of Satisfactory, 0 over it, 0 unknown
      """)
  })
}

test "a dirty evening stays in its neighborhood when the monitor moves" with scenarios {
  with_example(() => {
    var rules = standard_of(["PM2.5"])
    rules.pollutants[0].daily = :highest
    rules.pollutants[0].min_hours_per_average = 6
    rules.pollutants[0].average_hours = 8
    write_standard(rules)
    write_hours([hourly("Van", "PM2.5", about(16, 20) + about(8, 200) + about(24, 20))])
    write_places(["Van,Okhla,2026-10-01", "Van,Rohini,2026-11-02"])
    expect run_command("rules hours --neighborhoods places") == printed("""
      Okhla, 2026-11-01: Very Poor (index 362), set by PM2.5, over the limit
        To reach Poor:
          cut PM2.5 by 80 µg/m³ (40%), to 120
        PM2.5 (24 valid hours): 200 µg/m³, index 362
        Monitor Van: Very Poor, over the limit

      Okhla, 2026-11-02: over the limit, but the evidence is too thin to publish a band
        Enough valid hours for 0 pollutants, and a band needs 1.
        PM2.5 puts the day over the limit.
        PM2.5 (0 valid hours, 24 missing): not counted, needs 16 in the day
        No monitors.

      Okhla, 2026-11-01 to 2026-11-02 (2 days): 0 within the limit of Satisfactory, 2 over it, 0 unknown

      Rohini, 2026-11-01: unknown, the evidence is too thin to publish a band
        Enough valid hours for 0 pollutants, and a band needs 1.
        PM2.5 (0 valid hours, 24 missing): not counted, needs 16 in the day
        No monitors.

      Rohini, 2026-11-02: Good (index 34), set by PM2.5, within the limit
        This is the cleanest band.
        PM2.5 (24 valid hours): 20 µg/m³, index 34
        Monitor Van: Good, within the limit

      Rohini, 2026-11-01 to 2026-11-02 (2 days): 1 within the limit of Satisfactory, 0 over it, 1 unknown
      """)
  })
}

test "a monitor may move while it's stuck, stand nowhere, or have no readings" with scenarios {
  with_example(() => {
    write_standard(standard_of(["PM2.5"]))
    write_hours([
      hourly("Van", "PM2.5", about(21, 40) + List.filled(6, 45) + about(21, 40) + about(24, 300)),
    ])
    write_places([
      "Van,Okhla,2026-10-01", "Dead,Rohini,2026-10-01", "Van,,2026-11-03", "Van,Rohini,2026-11-02",
    ])
    expect run_command("rules hours --neighborhoods places") == printed("""
      Okhla, 2026-11-01: Satisfactory (index 67), set by PM2.5, within the limit
        To reach Good:
          cut PM2.5 by 10 µg/m³ (25%), to 30
        PM2.5 (21 valid hours, 3 stuck): 40 µg/m³, index 67
        Monitor Van: Satisfactory, within the limit

      Okhla, 2026-11-02: unknown, the evidence is too thin to publish a band
        Enough valid hours for 0 pollutants, and a band needs 1.
        PM2.5 (0 valid hours, 24 missing): not counted, needs 16 in the day
        No monitors.

      Okhla, 2026-11-03: unknown, the evidence is too thin to publish a band
        Enough valid hours for 0 pollutants, and a band needs 1.
        PM2.5 (0 valid hours, 24 missing): not counted, needs 16 in the day
        No monitors.

      Okhla, 2026-11-01 to 2026-11-03 (3 days): 1 within the limit of Satisfactory, 0 over it, 2 unknown

      Rohini, 2026-11-01: unknown, the evidence is too thin to publish a band
        Enough valid hours for 0 pollutants, and a band needs 1.
        PM2.5 (0 valid hours, 24 missing): not counted, needs 16 in the day
        Monitor Dead: no band, unknown

      Rohini, 2026-11-02: Satisfactory (index 67), set by PM2.5, within the limit
        To reach Good:
          cut PM2.5 by 10 µg/m³ (25%), to 30
        PM2.5 (21 valid hours, 3 stuck): 40 µg/m³, index 67
        Monitor Dead: no band, unknown
        Monitor Van: Satisfactory, within the limit

      Rohini, 2026-11-03: unknown, the evidence is too thin to publish a band
        Enough valid hours for 0 pollutants, and a band needs 1.
        PM2.5 (0 valid hours, 24 missing): not counted, needs 16 in the day
        Monitor Dead: no band, unknown

      Rohini, 2026-11-01 to 2026-11-03 (3 days): 1 within the limit of Satisfactory, 0 over it, 2 unknown
      """)
  })
}

test "each pooled hour is rounded up, and an unknown day may have a hot spot" with scenarios {
  with_example(() => {
    write_standard(standard_of(["PM2.5", "PM10"], min_pollutants: 2))
    write_hours([
      hourly("Market", "PM2.5", List.filled_by(24, hour => [49.999, 50.001][hour % 2])),
      hourly("Market", "PM10", about(24, 40)),
      hourly("Park", "PM2.5", List.filled_by(24, hour => [50, 50, 49, 51][hour % 4])),
      hourly("Depot", "PM2.5", about(24, 80)),
      hourly("School", "PM2.5", about(24, 20)),
    ])
    write_places([
      "Market,Okhla,2026-10-01", "Park,Okhla,2026-10-01", "Depot,Rohini,2026-10-01",
      "School,Rohini,2026-10-01",
    ])
    expect run_command("rules hours --neighborhoods places") == printed("""
      Okhla, 2026-11-01: Satisfactory (index 84), set by PM2.5, within the limit
        To reach Good:
          cut PM2.5 by 20.001 µg/m³ (41%), to 30
        PM2.5 (24 valid hours): 50.001 µg/m³, index 84
        PM10 (24 valid hours): 40 µg/m³, index 40
        Monitor Market: Satisfactory, within the limit
        Monitor Park: no band, unknown

      Okhla, 2026-11-01 to 2026-11-01 (1 day): 1 within the limit of Satisfactory, 0 over it, 0 unknown

      Rohini, 2026-11-01: unknown, the evidence is too thin to publish a band
        Hot spot: Depot is over the limit.
        Enough valid hours for 1 pollutant, and a band needs 2.
        PM2.5 (24 valid hours): 50 µg/m³, index 84
        PM10 (0 valid hours, 24 missing): not counted, needs 16 in the day
        Monitor Depot: no band, over the limit
        Monitor School: no band, unknown

      Rohini, 2026-11-01 to 2026-11-01 (1 day): 0 within the limit of Satisfactory, 0 over it, 1 unknown; 1 day with a hot spot
      """)
  })
}

test "a hot spot comes even before the line on a higher index" with scenarios {
  with_example(() => {
    write_standard(standard_of(["PM2.5", "PM10"]))
    write_hours([
      hourly("Market", "PM10", about(24, 110)),
      hourly("Park", "PM10", about(24, 10)),
      hourly("Park", "PM2.5", about(15, 60) + List.filled(9, -1)),
    ])
    write_places(["Market,Okhla,2026-10-01", "Park,Okhla,2026-10-01"])
    expect run_command("rules hours --neighborhoods places").stdout.starts_with("""
      Okhla, 2026-11-01: Satisfactory (index 60), set by PM10, within the limit
        Hot spot: Market is over the limit.
        PM2.5 puts the index at 63 or more, but on too few valid hours to set it.
      """)
  })
}

test "rows that put a monitor in two places are refused, even across files" with scenarios {
  with_example(() => {
    conflict = "Market: this date already has a different neighborhood"
    write_places(["Market,Okhla,2026-10-01", "Market,Rohini,2026-10-01"])
    expect run_command("rules hours --neighborhoods places")
      == refused(1, "places: line 3: {conflict}")

    write_places(["Market,Okhla,2026-10-01"], "first")
    write_places(["Market,,2026-10-01"], "second")
    expect run_command("rules hours --neighborhoods first --neighborhoods second")
      == refused(1, "second: line 2: {conflict}")
  })
}

test "the sheets together have to name a neighborhood, which needs no readings" with scenarios {
  with_example(() => {
    write_places([], "bare")
    write_places(["Van,,2026-10-01"], "nowhere")
    write_places(["Van,Okhla,2027-01-01"])
    expect run_command("rules hours --neighborhoods bare --neighborhoods nowhere")
      == refused(1, "the files name no neighborhood")
    expect run_command("rules hours --neighborhoods x")
      == refused(2, "\"x\": no such file or folder")

    command = "rules empty --neighborhoods nowhere --neighborhoods places --neighborhoods bare"
    expect run_command(command) == refused(2, "there are no readings, so give both --from and --to")
    expect run_command("{command} --tally-only --from 2026-11-01 --to 2026-11-01")
      == tallied("2026-11-01 to 2026-11-01 (1 day)", 0, 0, 1)
  })
}

test "a monitor that's mistyped in the neighborhoods gets a warning, and the run goes on"
    with scenarios {
  with_example(() => {
    write_standard(standard_of(["PM2.5"]))
    write_hours([
      hourly("Market", "PM2.5", about(48, 300)),
      hourly("Park", "PM2.5", about(48, 20)),
      hourly("Depot", "PM2.5", about(48, 70)),
    ])
    write_places([
      "market,Okhla,2026-10-01", "Park,Okhla,2026-10-01", "Park,Okhla,2026-10-01",
      "Depot,Okhla,2026-10-01",
    ])
    counts = "2 within the limit of Satisfactory, 0 over it, 0 unknown; 2 days with a hot spot"
    expect run_command("rules hours --neighborhoods places --tally-only") == CommandResult {
      stdout: "Okhla, 2026-11-01 to 2026-11-02 (2 days): {counts}\n",
      stderr: uncovered_warning("Market"),
    }
  })
}

test "any reading before a monitor's first row gets one warning, after those of factors"
    with scenarios {
  with_example(() => {
    write_hours([
      hourly("Unlisted", "CO", [1, 2]),
      hourly("Late", "CO", [1], first: 23),
      hourly("Late", "NO2", about(48, 20)),
      hourly("Impossible", "CO", [-1]),
      hourly("Blank", "CO", ["", "NA"]),
      hourly("Punctual", "CO", [1], first: 24),
      hourly("Stored", "CO", [1]),
    ])
    write_places([
      "Late,Okhla,2026-11-02",
      "Impossible,Okhla,2026-11-02",
      "Punctual,Okhla,2026-11-02",
      "Stored,Okhla,2026-11-02",
      "Stored,,2026-11-01",
    ])
    write_factors(["Zoo,CO,2026-10-01,2"])
    command = "rules hours --neighborhoods places --calibration factors --tally-only"
    expect run_command("{command} --from 2026-11-02") == CommandResult {
      ..tallied("2026-11-02 to 2026-11-02 (1 day)", 0, 0, 1),
      stderr: factors_warning("Zoo")
        + uncovered_warning("Impossible")
        + uncovered_warning("Late")
        + uncovered_warning("Unlisted"),
    }

    expect run_command("{command} --from 2026-11-03")
      == refused(2, "there are no days from 2026-11-03 to 2026-11-02")
  })
}

test "the table has a row for each monitor and day, even a silent one" with scenarios {
  with_example(() => {
    write_standard(standard_of(["PM2.5", "PM10"]))
    write_hours([
      hourly("Park", "PM2.5", about(24, 30)),
      hourly("Park", "PM10", about(24, 80)),
      hourly("Park", "PM2.5", about(24, 15), first: 48),
      hourly("Park", "PM10", about(24, 20), first: 48),
      hourly("Market", "PM2.5", about(24, 105) + about(24, 60) + about(24, 90)),
      hourly("Market", "PM10", about(24, 175) + about(24, 100) + about(24, 390)),
    ])
    expect run_command("rules hours --csv") == tabled("""
      Market,2026-11-01,Poor,250,PM2.5,over,
      Market,2026-11-02,Satisfactory,100,PM2.5,within,
      Market,2026-11-03,Very Poor,350,PM10,over,
      Park,2026-11-01,Satisfactory,80,PM10,within,
      Park,2026-11-02,,,,unknown,"Enough valid hours for 0 pollutants, and a band needs 1."
      Park,2026-11-03,Good,25,PM2.5,within,
      """)
  })
}

test "a row without a band names the pollutant that puts the day over" with scenarios {
  with_example(() => {
    write_standard(standard_of(["PM2.5", "PM10"], min_pollutants: 2))
    write_hours([hourly("Okhla", "PM2.5", about(24, 200) + about(24, 20))])
    expect run_command("rules hours --csv") == tabled("""
      Okhla,2026-11-01,,,PM2.5,over,"Enough valid hours for 1 pollutant, and a band needs 2."
      Okhla,2026-11-02,,,,unknown,"Enough valid hours for 1 pollutant, and a band needs 2."
      """)
  })
}

test "a row's note says why its band was withheld" with scenarios {
  with_example(() => {
    write_standard(standard_of(["PM2.5", "PM10"], needs_one_of: ["PM10"]))
    write_hours([
      hourly("Okhla", "PM2.5", about(12, 400)),
      hourly("Okhla", "PM2.5", about(16, 20) + List.filled(8, 999) + about(24, 20), first: 24),
      hourly("Okhla", "PM10", about(48, 40)),
    ])
    expect run_command("rules hours --csv") == tabled("""
      Okhla,2026-11-01,,,PM2.5,over,"PM2.5 is at least Very Poor, but on too few valid hours to set the band."
      Okhla,2026-11-02,,,,unknown,"PM2.5 may be over the limit, on hours that are stuck or too few to count."
      Okhla,2026-11-03,,,,unknown,A band needs enough valid hours of PM10.
      """)
  })
}

test "a name in the table is quoted only if it has to be" with scenarios {
  with_example(() => {
    write_standard(standard_of(["PM2.5", "PM10"]))
    (with_comma, with_quotes) = (`"Okhla, Phase 2"`, `"The ""Van"""`)
    write_hours([
      hourly(with_comma, "PM2.5", about(24, 45)),
      hourly(with_quotes, "PM2.5", about(24, 75)),
      hourly("ओखला", "PM2.5", about(24, 510)),
    ])
    expect run_command("rules hours --csv") == tabled("""
      {with_comma},2026-11-01,Satisfactory,75,PM2.5,within,
      {with_quotes},2026-11-01,Moderate,150,PM2.5,over,
      ओखला,2026-11-01,Severe,600,PM2.5,over,
      """)
  })
}

test "the table has the report's period, factors and warnings" with scenarios {
  with_example(() => {
    write_standard(standard_of(["PM2.5", "PM10"]))
    write_hours([hourly("Market", "PM2.5", about(24, 200) + about(24, 90))])
    write_factors(["Market,PM2.5,2026-10-01,0.5", "Depot,PM2.5,2026-10-01,1.1"])
    published = tabled("""
      Depot,2026-11-02,,,,unknown,"Enough valid hours for 0 pollutants, and a band needs 1."
      Depot,2026-11-03,,,,unknown,"Enough valid hours for 0 pollutants, and a band needs 1."
      Market,2026-11-02,Satisfactory,75,PM2.5,within,
      Market,2026-11-03,,,,unknown,"Enough valid hours for 0 pollutants, and a band needs 1."
      """)
    expect run_command("rules hours --csv --calibration factors --from 2026-11-02 --to 2026-11-03")
      == CommandResult { ..published, stderr: factors_warning("Depot") }
  })
}

test "with neighborhoods, the table has a row for each of them and each day" with scenarios {
  with_example(() => {
    write_standard(standard_of(["PM2.5", "PM10"]))
    write_hours([
      hourly("Market", "PM2.5", about(24, 100) + about(24, 48)),
      hourly("Van", "PM2.5", about(24, 140) + about(24, 24)),
    ])
    write_places(["Market,Okhla,2026-10-01", "Van,Okhla,2026-10-01", "Van,Rohini,2026-11-02"])
    expect run_command("rules hours --csv --neighborhoods places") == tabled("""
      Okhla,2026-11-01,Poor,300,PM2.5,over,
      Okhla,2026-11-02,Satisfactory,80,PM2.5,within,
      Rohini,2026-11-01,,,,unknown,"Enough valid hours for 0 pollutants, and a band needs 1."
      Rohini,2026-11-02,Good,40,PM2.5,within,
      """)
  })
}

test "a row with a band hides neither a hot spot nor a higher index" with scenarios {
  with_example(() => {
    write_standard(standard_of(["PM2.5", "PM10"]))
    write_hours([
      hourly("Market", "PM10", about(24, 110)),
      hourly("Park", "PM10", about(24, 10)),
      hourly("Park", "PM2.5", about(15, 60)),
      hourly("Stray", "PM10", about(24, 900)),
    ])
    write_places(["Market,Okhla,2026-10-01", "Park,Okhla,2026-10-01"])
    published = tabled("""
      Okhla,2026-11-01,Satisfactory,60,PM10,within,"Hot spot: Market is over the limit. PM2.5 puts the index at 63 or more, but on too few valid hours to set it."
      """)
    expect run_command("rules hours --csv --neighborhoods places")
      == CommandResult { ..published, stderr: uncovered_warning("Stray") }
  })
}

test "a table can't be had with just the counts, whatever the files are" with scenarios {
  with_example(() => {
    expect run_command("rules {each("hours", "factors", "x")} --csv --tally-only")
      == refused(2, "--csv and --tally-only can't be used together (see --help)")
  })
}

test "a refused run prints no headings" with scenarios {
  with_example(() => {
    write_hours([hourly("Market", "PM2.5", [50]), hourly("Market", "PM2.5", [51])])
    expect run_command("rules hours --csv")
      == refused(1, "hours: line 3: PM2.5: this hour already has a different reading")
    expect run_command("rules empty --csv") == refused(1, "the files name no monitor")
    expect run_command("rules empty --calibration factors --csv")
      == refused(2, "there are no readings, so give both --from and --to")

    write_places([])
    expect run_command("rules empty --neighborhoods places --csv")
      == refused(1, "the files name no neighborhood")
  })
}

test "a blank hour beside impossible ones doesn't beat a spotless hour" with scenarios {
  with_example(() => {
    write_standard(standard_of(["PM10", "CO"]))
    morning = List.filled_by(14, hour => [0.1, 0.3][hour % 2]) + [0.2]
    co = morning + List.filled(3, -999.0) + [2.9, 3.1, 2.9, 3.1, 3.0]
    write_hours([
      hourly("Blank", "CO", co),
      hourly("Blank", "PM10", about(24, 80)),
      hourly("Impossible", "CO", co + [-999.0]),
      hourly("Impossible", "PM10", about(24, 80)),
      hourly("Spotless", "CO", co + [0.0]),
      hourly("Spotless", "PM10", about(24, 80)),
    ])
    expect run_command("rules hours") == printed("""
      Blank, 2026-11-01: over the limit, but the evidence is too thin to publish a band
        CO is at least Moderate, but on too few valid hours to set the band.
        CO puts the day over the limit.
        PM10 (24 valid hours): 80 µg/m³, index 80
        CO (20 valid hours, 3 impossible, 1 missing): 0.217 mg/m³, index 11, but an incomplete period averages at least 2.5 mg/m³

      Blank, 2026-11-01 to 2026-11-01 (1 day): 0 within the limit of Satisfactory, 1 over it, 0 unknown

      Impossible, 2026-11-01: Satisfactory (index 80), set by PM10, within the limit
        CO puts the index at 94 or more, but on too few valid hours to set it.
        To reach Good:
          cut PM10 by 30 µg/m³ (38%), to 50
          cut CO by at least 0.875 mg/m³ (47%), to 1
        PM10 (24 valid hours): 80 µg/m³, index 80
        CO (20 valid hours, 4 impossible): 0.217 mg/m³, index 11, but an incomplete period averages at least 1.875 mg/m³

      Impossible, 2026-11-01 to 2026-11-01 (1 day): 1 within the limit of Satisfactory, 0 over it, 0 unknown

      Spotless, 2026-11-01: Moderate (index 107), set by CO, over the limit
        To reach Satisfactory:
          cut CO by 0.5 mg/m³ (20%), to 2
        PM10 (24 valid hours): 80 µg/m³, index 80
        CO (21 valid hours, 3 impossible): 2.5 mg/m³, index 107

      Spotless, 2026-11-01 to 2026-11-01 (1 day): 0 within the limit of Satisfactory, 1 over it, 0 unknown
      """)
  })
}

test "a blank hour beside stuck ones gives no cleaner a band, index or cut than a spotless hour"
    with scenarios {
  with_example(() => {
    write_standard(standard_of(["PM2.5", "PM10"]))
    write_hours([
      hourly("Okhla", "PM2.5", about(15, 180)),
      hourly("Okhla", "PM2.5", List.filled(8, 5), first: 16),
      hourly("Okhla", "PM10", about(24, 300)),
      hourly("Saket", "PM2.5", about(15, 120)),
      hourly("Saket", "PM2.5", List.filled(8, 5), first: 16),
      hourly("Saket", "PM10", about(24, 300)),
    ])
    expect run_command("rules hours") == printed("""
      Okhla, 2026-11-01: over the limit, but the evidence is too thin to publish a band
        PM2.5 is at least Very Poor, but on too few valid hours to set the band.
        PM2.5 puts the day over the limit.
        PM2.5 (15 valid hours, 8 stuck, 1 missing): not counted, needs 16 in the day
        PM10 (24 valid hours): 300 µg/m³, index 250

      Okhla, 2026-11-01 to 2026-11-01 (1 day): 0 within the limit of Satisfactory, 1 over it, 0 unknown

      Saket, 2026-11-01: Poor (index 250), set by PM10, over the limit
        PM2.5 puts the index at 275 or more, but on too few valid hours to set it.
        To reach Moderate:
          cut PM2.5 by at least 22.5 µg/m³ (20%), to 90
          cut PM10 by 50 µg/m³ (17%), to 250
        PM2.5 (15 valid hours, 8 stuck, 1 missing): not counted, needs 16 in the day
        PM10 (24 valid hours): 300 µg/m³, index 250

      Saket, 2026-11-01 to 2026-11-01 (1 day): 0 within the limit of Satisfactory, 1 over it, 0 unknown
      """)
  })
}

test "one more dirty reading doesn't clear a doubt" with scenarios {
  with_example(() => {
    write_standard(standard_of(["PM10", "O3"]))
    var sheet: List<Text> = [
      hourly("Whole", "PM10", about(24, 99)),
      hourly("Whole", "O3", about(24, 99)),
    ]
    for (name, evening_hours) in [("Fifteen", 4), ("Sixteen", 5)] {
      sheet.append([
        hourly(name, "PM10", about(24, 99)),
        hourly(name, "O3", about(6, 20)),
        hourly(name, "O3", about(5, 158), first: 9),
        hourly(name, "O3", about(evening_hours, 158), first: 17),
      ])
    }

    write_hours(sheet)
    expect run_command("rules hours --csv") == tabled("""
      Fifteen,2026-11-01,,,,unknown,"O3 may be over the limit, on hours that are stuck or too few to count."
      Sixteen,2026-11-01,,,,unknown,"O3 may be over the limit, on hours that are stuck or too few to count."
      Whole,2026-11-01,Satisfactory,99,PM10,within,
      """)
  })
}

test "the day before's average doesn't clear a patchy day, but may a whole one" with scenarios {
  with_example(() => {
    var rules = standard_of(["PM2.5", "PM10"])
    rules.pollutants[0].daily = :highest
    rules.pollutants[0].min_hours_per_average = 18
    rules.pollutants[1].average_hours = 48
    rules.pollutants[1].min_hours_per_average = 32
    write_standard(rules)
    write_hours([
      hourly("Gappy", "PM2.5", about(24, 10)),
      hourly("Gappy", "PM2.5", about(16, 88), first: 32),
      hourly("Gappy", "PM10", about(48, 80)),
      hourly("Whole", "PM10", about(24, 20) + about(24, 140)),
    ])
    expect run_command("rules hours --csv --from 2026-11-02 --to 2026-11-02") == tabled("""
      Gappy,2026-11-02,,,,unknown,"PM2.5 may be over the limit, on hours that are stuck or too few to count."
      Whole,2026-11-02,Satisfactory,80,PM10,within,
      """)
  })
}

test "a stuck afternoon or evening isn't diluted by the rest of the day" with scenarios {
  with_example(() => {
    var rules = standard_of(["PM10", "O3"])
    rules.pollutants[1].stuck_hours = 5
    write_standard(rules)
    write_hours([
      hourly("Afternoon", "PM10", about(24, 20)),
      hourly("Afternoon", "O3", about(6, 10) + List.filled(12, 180) + about(6, 10)),
      hourly("Borderline", "PM10", about(24, 80)),
      hourly("Borderline", "O3", about(6, 10) + List.filled(12, 100) + about(6, 10)),
      hourly("Evening", "PM10", about(48, 20)),
      hourly("Evening", "O3", about(16, 10) + List.filled(8, 180) + about(24, 10)),
      hourly("Gaps", "PM10", about(24, 20)),
      hourly("Gaps", "O3", about(8, 10)),
      hourly("Gaps", "O3", List.filled(5, 180), first: 11),
      hourly("Gaps", "O3", about(5, 10), first: 19),
    ])
    expect run_command("rules hours --csv") == tabled("""
      Afternoon,2026-11-01,,,,unknown,"O3 may be over the limit, on hours that are stuck or too few to count."
      Afternoon,2026-11-02,,,,unknown,"Enough valid hours for 0 pollutants, and a band needs 1."
      Borderline,2026-11-01,Satisfactory,80,PM10,within,
      Borderline,2026-11-02,,,,unknown,"Enough valid hours for 0 pollutants, and a band needs 1."
      Evening,2026-11-01,,,,unknown,"O3 may be over the limit, on hours that are stuck or too few to count."
      Evening,2026-11-02,,,,unknown,"O3 may be over the limit, on hours that are stuck or too few to count."
      Gaps,2026-11-01,,,,unknown,"O3 may be over the limit, on hours that are stuck or too few to count."
      Gaps,2026-11-02,,,,unknown,"Enough valid hours for 0 pollutants, and a band needs 1."
      """)
  })
}

test "a band comes with a warning if a doubt lies in a worse one" with scenarios {
  with_example(() => {
    write_standard(standard_of(["PM2.5", "PM10"]))
    write_hours([
      hourly("Joined", "PM2.5", about(17, 70) + List.filled(3, 999)),
      hourly("Joined", "PM2.5", List.filled(3, 999), first: 21),
      hourly("Joined", "PM10", about(24, 150)),
      hourly("Patchy", "PM2.5", about(4, 45)),
      hourly("Patchy", "PM10", about(24, 20)),
      hourly("Same", "PM2.5", List.filled(24, 90)),
      hourly("Same", "PM10", about(24, 150)),
    ])
    expect run_command("rules hours") == printed("""
      Joined, 2026-11-01: Moderate (index 134), set by PM2.5, over the limit
        PM2.5 may be in a worse band, on hours that are stuck or too few to count.
        To reach Satisfactory:
          cut PM2.5 by 10 µg/m³ (15%), to 60
          cut PM10 by 50 µg/m³ (34%), to 100
        PM2.5 (17 valid hours, 6 stuck, 1 missing): 70 µg/m³, index 134
        PM10 (24 valid hours): 150 µg/m³, index 134

      Joined, 2026-11-01 to 2026-11-01 (1 day): 0 within the limit of Satisfactory, 1 over it, 0 unknown

      Patchy, 2026-11-01: Good (index 20), set by PM10, within the limit
        PM2.5 may be in a worse band, on hours that are stuck or too few to count.
        This is the cleanest band.
        PM2.5 (4 valid hours, 20 missing): not counted, needs 16 in the day
        PM10 (24 valid hours): 20 µg/m³, index 20

      Patchy, 2026-11-01 to 2026-11-01 (1 day): 1 within the limit of Satisfactory, 0 over it, 0 unknown

      Same, 2026-11-01: Moderate (index 134), set by PM10, over the limit
        To reach Satisfactory:
          cut PM10 by 50 µg/m³ (34%), to 100
        PM2.5 (0 valid hours, 24 stuck): not counted, needs 16 in the day
        PM10 (24 valid hours): 150 µg/m³, index 134

      Same, 2026-11-01 to 2026-11-01 (1 day): 0 within the limit of Satisfactory, 1 over it, 0 unknown
      """)
  })
}

test "the warning of a worse band follows any hot spots and a higher index" with scenarios {
  with_example(() => {
    write_standard(standard_of(["PM2.5", "PM10"]))
    write_hours([
      hourly("Market", "PM2.5", about(15, 78)),
      hourly("Market", "PM2.5", about(15, 60), first: 24),
      hourly("Market", "PM2.5", about(15, 100), first: 48),
      hourly("Market", "PM10", about(24, 110) + about(24, 102) + about(24, 110)),
      hourly("Park", "PM2.5", about(15, 38)),
      hourly("Park", "PM2.5", about(15, 30), first: 24),
      hourly("Park", "PM2.5", about(15, 60), first: 48),
      hourly("Park", "PM10", about(24, 10) + about(24, 2) + about(24, 10)),
      hourly("Van", "PM10", about(24, 4), first: 24),
    ])
    write_places(["Market,Saket,2026-10-01", "Park,Saket,2026-10-01", "Van,Saket,2026-10-01"])
    expect run_command("rules hours --csv --neighborhoods places") == tabled("""
      Saket,2026-11-01,Satisfactory,60,PM10,within,"Hot spot: Market is over the limit. PM2.5 puts the index at 61 or more, but on too few valid hours to set it."
      Saket,2026-11-02,Good,36,PM10,within,"Hot spot: Market is over the limit. PM2.5 puts the index at 47 or more, but on too few valid hours to set it. PM2.5 may be in a worse band, on hours that are stuck or too few to count."
      Saket,2026-11-03,,,,unknown,"Hot spot: Market is over the limit. PM2.5 may be over the limit, on hours that are stuck or too few to count."
      """)
    expect run_command("rules hours --neighborhoods places --from 2026-11-02").stdout
      .starts_with("""
        Saket, 2026-11-02: Good (index 36), set by PM10, within the limit
          Hot spot: Market is over the limit.
          PM2.5 puts the index at 47 or more, but on too few valid hours to set it.
          PM2.5 may be in a worse band, on hours that are stuck or too few to count.
          This is the cleanest band.
        """)
  })
}

test "a long tally writes all its counts without separators" with scenarios {
  with_example(() => {
    write_standard(standard_of(["PM10"]))
    write_hours([hourly("Okhla", "PM10", about(24, 20))])
    expect run_command("rules hours --tally-only --from 2024-01-01 --to 2026-11-01")
      == tallied("2024-01-01 to 2026-11-01 (1036 days)", 1, 0, 1035)
  })
}
