// Helpers for the tests that run the real main on a simulated machine.
import json
import server/scenarios { CommandResult, write_file }
import ../air/samples { sheet_of, standard_json }
import ../air/standard { Standard }
import ../main

pub const readings_csv: [u8] = embed "../../example/readings.csv"
pub const calibration_csv: [u8] = embed "../../example/calibration.csv"
pub const example_report: [u8] = embed "../../example/report.txt"

// Runs the scene on a machine that has the example's files as rules, hours and factors, and a sheet
// of no readings as empty.
pub fn with_example(scene: fn()) {
  scenarios.run(main.main, autostart: false, () => {
    write_file("rules", standard_json)
    write_file("hours", readings_csv)
    write_file("factors", calibration_csv)
    write_hours([], "empty")
    scene()
  })
}

pub fn write_standard(rules: Standard) { write_file("rules", json.encode(rules)) }

pub fn write_hours(rows: [Text], path: Str = "hours") { write_file(path, sheet_of(rows)) }

pub fn write_factors(rows: [Str], path: Str = "factors") {
  write_file(path, "monitor,pollutant,from,factor\n{rows.join("\n")}\n")
}

pub fn write_places(rows: [Str], path: Str = "places") {
  write_file(path, "monitor,neighborhood,from\n{rows.join("\n")}\n")
}

pub fn printed(lines: Str) -> CommandResult { CommandResult { stdout: "{lines}\n" } }

pub fn tabled(lines: Str) -> CommandResult {
  printed("name,date,band,index,pollutant,standing,note\n{lines}")
}

pub fn tallied(days: Str, within: Int, over: Int, unknown: Int) -> CommandResult {
  counts = "{within} within the limit of Satisfactory, {over} over it, {unknown} unknown"
  CommandResult { stdout: "Okhla, {days}: {counts}\n" }
}

pub fn refused(exit_code: u8, message: Str) -> CommandResult {
  CommandResult { exit_code, stderr: "airbands: {message}\n" }
}

pub fn factors_warning(monitor_name: Str) -> Text {
  "airbands: warning: {monitor_name} has calibration factors but no readings\n"
}

pub fn uncovered_warning(monitor_name: Str) -> Text {
  "airbands: warning: {monitor_name} has readings that no row of neighborhoods covers\n"
}
