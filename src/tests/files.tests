// Files are read as they're exported, several make one report, and a mistake in any stops it.
import server/scenarios { CommandResult, read_file_bytes, run_command, write_file }
import ../air/samples { about, hourly, standard_json, standard_of }
import ../air/standard { Standard }
import ./scenes {
  calibration_csv, example_report, printed, readings_csv, refused, tallied, with_example,
  write_factors, write_hours, write_places, write_standard,
}

test "a spreadsheet's export is read, with its wild and its missing values" with scenarios {
  with_example(() => {
    var rules = standard_of(["PM2.5"])
    rules.pollutants[0].min_possible = 1
    write_standard(rules)

    others: List<Text> = ["0.5", "inf", "3.4e38", "2000.000001", "NA", "-", "null", ""]
    var sheet = "\u{feff}Value,Flag, Pollutant ,Time,flag,Monitor\r\n,,,,,\r\n"
    for hour, value in about(16, 45).map(level => "{level}") + others {
      sheet += "{value},a, PM2.5 ,2026-11-01T{hour.zero_pad(2)}:00:00,b, Okhla\r\n"
    }

    write_file("hours", sheet)
    expect run_command("rules hours") == printed("""
      Okhla, 2026-11-01: Satisfactory (index 75), set by PM2.5, within the limit
        To reach Good:
          cut PM2.5 by 15 µg/m³ (34%), to 30
        PM2.5 (16 valid hours, 4 impossible, 4 missing): 45 µg/m³, index 75

      Okhla, 2026-11-01 to 2026-11-01 (1 day): 1 within the limit of Satisfactory, 0 over it, 0 unknown
      """)
  })
}

// Deals the rows of a CSV file out to `path`0, `path`1 and so on, each with the header.
fn write_in_parts(path: Str, sheet: [u8], count: Int) {
  text = sheet.utf8_lossy()
  lines = text.lines()
  var parts = List.filled(count, "{lines[0]}\n")
  for i, row in lines[1..] { parts[i % count] += "{row}\n" }
  for i, part in parts { write_file("{path}{i}", part) }
}

test "a day's hours may be split among files, in any order" with scenarios {
  with_example(() => {
    write_in_parts("hours", readings_csv, 3)
    files = each("hours0 hours1 hours2", "hours2 hours0 hours1 empty")
    expect run_command("rules {files} --calibration factors")
      == CommandResult { stdout: example_report.utf8_lossy() }
  })
}

test "every calibration file counts, and not just the last" with scenarios {
  with_example(() => {
    write_in_parts("factors", calibration_csv, 2)
    expect run_command("rules hours --calibration factors0 --calibration factors1")
      == CommandResult { stdout: example_report.utf8_lossy() }
  })
}

test "files may overlap, and a later one may have the earlier hours or factors" with scenarios {
  with_example(() => {
    write_standard(standard_of(["PM2.5"]))
    write_hours([hourly("Okhla", "PM2.5", about(4, 80) + about(24, 340), first: 20)])
    write_hours([hourly("Okhla", "PM2.5", about(24, 80) + about(6, 340))], "more")
    write_factors(["Okhla,PM2.5,2026-11-02,1.5"], "first")
    write_file(
      "second",
      "Factor,Note,From,note,Pollutant,Monitor\r\n,,,,,\r\n0.5,a,2026-10-01,b,PM2.5, Okhla\r\n",
    )
    expect run_command("rules hours more --calibration first --calibration second") == printed("""
      Okhla, 2026-11-01: Satisfactory (index 67), set by PM2.5, within the limit
        To reach Good:
          cut PM2.5 by 10 µg/m³ (25%), to 30
        PM2.5 (24 valid hours): 40 µg/m³, index 67

      Okhla, 2026-11-02: Severe (index 600), set by PM2.5, over the limit
        To reach Very Poor:
          cut PM2.5 by 260 µg/m³ (51%), to 250
        PM2.5 (24 valid hours): 510 µg/m³, index 600

      Okhla, 2026-11-01 to 2026-11-02 (2 days): 1 within the limit of Satisfactory, 1 over it, 0 unknown
      """)
  })
}

test "files that contradict each other are refused" with scenarios {
  with_example(() => {
    write_hours([hourly("Okhla", "PM2.5", [400], first: 33)], "first")
    write_hours([hourly("Okhla", "PM2.5", [40], first: 33)], "second")
    expect run_command("rules first second")
      == refused(1, "second: line 2: PM2.5: this hour already has a different reading")
  })
}

test "two factors for one date are refused, even across files" with scenarios {
  with_example(() => {
    write_factors(["Okhla,PM2.5,2026-11-02,1.5"], "first")
    write_factors([",,,", "Okhla,PM2.5,2026-11-02,1.4"], "second")
    expect run_command("rules hours --calibration first --calibration second")
      == refused(1, "second: line 3: PM2.5: this date already has a different factor")
  })
}

test "rows that put a monitor in two places are refused, even across files" with scenarios {
  with_example(() => {
    conflict = "Market: this date already has a different neighborhood"
    write_places(["Market,Okhla,2026-10-01", "Market,Rohini,2026-10-01"])
    expect run_command("rules hours --neighborhoods places")
      == refused(1, "places: line 3: {conflict}")

    write_places(["Market,Okhla,2026-10-01"], "first")
    write_places(["Market,,2026-10-01"], "second")
    expect run_command("rules hours --neighborhoods first --neighborhoods second")
      == refused(1, "second: line 2: {conflict}")
  })
}

test "the sheets together have to name a neighborhood, which needs no readings" with scenarios {
  with_example(() => {
    write_places([], "bare")
    write_places(["Van,,2026-10-01"], "nowhere")
    write_places(["Van,Okhla,2027-01-01"])
    expect run_command("rules hours --neighborhoods bare --neighborhoods nowhere")
      == refused(1, "the files name no neighborhood")
    expect run_command("rules hours --neighborhoods x")
      == refused(2, "\"x\": no such file or folder")

    command = "rules empty --neighborhoods nowhere --neighborhoods places --neighborhoods bare"
    expect run_command(command) == refused(2, "there are no readings, so give both --from and --to")
    expect run_command("{command} --tally-only --from 2026-11-01 --to 2026-11-01")
      == tallied("2026-11-01 to 2026-11-01 (1 day)", 0, 0, 1)
  })
}

test "a mistake in a file exits with 1, and nothing is published" with scenarios {
  with_example(() => {
    expect run_command("rules hours factors")
      == refused(1, "factors: line 1: there's no column named time")
    expect run_command("rules hours --calibration hours")
      == refused(1, "hours: line 1: there's no column named from")
    expect run_command("rules empty") == refused(1, "the files name no monitor")

    write_file("latin", [0x80, 0xb5])
    expect run_command("rules latin") == refused(1, "\"latin\": it isn't UTF-8 text")

    write_file("rules", standard_json.replace(`"limit": "Satisfactory"`, `"limit": "Fine"`))
    expect run_command("rules hours") == refused(1, "rules: limit isn't the name of a band")
  })
}

test "a misspelled rule in the standard is refused, and isn't ignored" with scenarios {
  with_example(() => {
    write_file("rules", standard_json.replace("needs_one_of", "need_one_of"))
    expect run_command("rules hours")
      == refused(1, "rules: line 12: need_one_of isn't allowed here. Did you mean needs_one_of?")
  })
}

test "two ditto marks get a sheet refused, and don't hide the rows between them" with scenarios {
  with_example(() => {
    write_file(
      "hours",
      [
        `monitor,time,pollutant,value,note`,
        `Okhla,2026-11-01 00:00,PM2.5,50,smoke`,
        `Okhla,2026-11-01 01:00,PM2.5,300,"`,
        `Okhla,2026-11-01 02:00,PM2.5,310,"`,
      ].join("\n") + "\n",
    )
    expect run_command("rules hours")
      == refused(1, "hours: line 3: a cell has a line break in it, so look for a stray quote")
  })
}

table InputFile | path: Str {
  standard      | "rules"
  readings      | "hours"
  calibration   | "factors"
}

fn is_valid_standard(source: [u8]) -> Bool {
  _ = Standard.parse(source) catch _ { return false }
  true
}

// Changes one byte of a file, or cuts the file short there, and checks what the command makes of
// it.
fn run_damaged(file: InputFile, position: Int, new_byte: u8?) -> CommandResult {
  var contents = read_file_bytes(file.path) else panic("the example has this file")
  index = position % contents.size
  if new_byte is some(byte) { contents[index] = byte } else { contents.truncate(index) }
  write_file(file.path, contents)

  outcome = run_command("rules hours --calibration factors --from 2026-11-01 --to 2026-11-03")
  if outcome.exit_code == 0 {
    expect outcome.stdout.contains("2026-11-01 to 2026-11-03 (3 days)")
  } else {
    // A standard that's still valid can only have renamed a pollutant, so its readings are refused.
    expect outcome.exit_code == 1 and outcome.stdout == ""
    if file == :standard and is_valid_standard(contents) {
      expect outcome.stderr.starts_with("airbands: hours: ")
      expect outcome.stderr.ends_with("the standard has no pollutant of this name\n")
    } else {
      expect outcome.stderr.contains(file.path)
    }
  }

  outcome
}

test "a damaged file is refused, or else every day is still counted" (
  file: InputFile,
  position: u16,
  new_byte: u8?,
) with scenarios {
  with_example(() => { _ = run_damaged(file, position, new_byte) })
}

// Generated damage seldom lands on a pollutant's name.
test "the readings of a pollutant that the standard has renamed are refused" with scenarios {
  with_example(() => {
    quote = standard_json.find_bytes(`"CO"`) else panic("the example has CO")
    expect run_damaged(:standard, quote + 2, ' ')
      == refused(1, "hours: line 5: CO: the standard has no pollutant of this name")
  })
}
