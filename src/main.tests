// The command's report, its period and its exit codes. The tests of each other rule are in tests/.
import server/scenarios { CommandResult, run_command, start_command, write_file }
import ./air/samples { about, hourly, standard_of }
import ./tests/scenes {
  example_report, factors_warning, readings_csv, refused, tallied, with_example, write_hours,
  write_standard,
}

test "the example gives its report, even if its readings are given twice" with scenarios {
  with_example(() => {
    expect run_command("rules {each("hours", "hours empty hours")} --calibration factors")
      == CommandResult { stdout: example_report.utf8_lossy() }
  })
}

test "each monitor gets the report that it would get alone, in order of name" with scenarios {
  with_example(() => {
    // It has Okhla's readings, but not its factors, its PM2.5 or its CO, so its counts differ too.
    text = readings_csv.utf8_lossy().replace("Okhla", "Dwarka")
    rows = text.lines().filter(row => not row.contains(",PM2.5,") and not row.contains(",CO,"))
    write_file("dwarka", rows.join("\n"))
    alone = run_command("rules dwarka").stdout
    expect alone.ends_with("1 over it, 2 unknown\n")
    expect run_command("rules hours dwarka --calibration factors")
      == CommandResult { stdout: "{alone}\n{example_report.utf8_lossy()}" }
  })
}

test "the period may be narrower or wider than the readings" with scenarios {
  with_example(() => {
    expect run_command("rules hours --tally-only --from 2026-11-02")
      == tallied("2026-11-02 to 2026-11-03 (2 days)", 0, 2, 0)

    // The CO on the evening of the 3rd puts the first average of the 4th over the limit too.
    expect run_command("rules hours --tally-only --to 2026-11-30")
      == tallied("2026-11-01 to 2026-11-30 (30 days)", 1, 3, 26)
    expect run_command(
      "rules empty --calibration factors --tally-only --from 2026-11-01 --to 2026-11-01"
    )
      == CommandResult {
        ..tallied("2026-11-01 to 2026-11-01 (1 day)", 0, 0, 1),
        stderr: factors_warning("Okhla"),
      }
  })
}

test "a long tally writes all its counts without separators" with scenarios {
  with_example(() => {
    write_standard(standard_of(["PM10"]))
    write_hours([hourly("Okhla", "PM10", about(24, 20))])
    expect run_command("rules hours --tally-only --from 2024-01-01 --to 2026-11-01")
      == tallied("2024-01-01 to 2026-11-01 (1036 days)", 1, 0, 1035)
  })
}

test "a mistake in the command exits with 2" with scenarios {
  with_example(() => {
    expect run_command("rules x") == refused(2, "\"x\": no such file or folder")
    expect run_command("rules hours --from 2026-11-04")
      == refused(2, "there are no days from 2026-11-04 to 2026-11-03")
    expect run_command("rules empty --calibration factors")
      == refused(2, "there are no readings, so give both --from and --to")
    expect run_command("rules").exit_code == 2
  })
}

test "a reader that goes away ends the tool with 141" with scenarios {
  with_example(() => {
    process = start_command("rules hours")
    process.close_output()
    expect process.wait_for_exit(1m) == 141
  })
}
