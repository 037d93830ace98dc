// The command that drives the library in air/. It alone reads files and prints.
import cli
import io
import system
import time
import ./air/logbook { Logbook }
import ./air/monitor { Monitor }
import ./air/neighborhood { Neighborhood }
import ./air/placements { Placements }
import ./air/rows { Row }
import ./air/scale { Name }
import ./air/sheets
import ./air/standard { Standard }
import ./air/tally { Period }
import ./air/wording

// Prints daily air quality bulletins by monitor or neighborhood, and counts days against the limit.
data Options {
  standard: cli.File,             // JSON with the index table and the rules
  readings: ReadingFiles,         // CSV with the columns monitor, time, pollutant and value
  calibration: List<cli.File>,    // CSV with the columns monitor, pollutant, from and factor
  neighborhoods: List<cli.File>,  // CSV with the columns monitor, neighborhood and from
  from: time.Date?,               // the first day, if not that of the first reading
  to: time.Date?,                 // the last day, if not that of the last reading
  tally_only: Bool,               // print the counts without the bulletins
  csv: Bool,                      // print a row for each day, in place of bulletins and counts
} where not (csv and tally_only), "--csv and --tally-only can't be used together"

type ReadingFiles = List<cli.File> where it.size > 0

Options is cli.Cli { standard as "STANDARD", readings as "READINGS" }

// Each case holds the message for the user.
type Failure = bad_data(Text) | bad_request(Text) | write_failed(Text)

fn read_text(file: cli.File) -> Text {
  io.read_text(file.path()) catch e {
    fail if e.reason is :not_utf8 { Failure.bad_data("{e}") } else { Failure.bad_request("{e}") }
  }
}

fn load(options: Options) -> Logbook {
  source = read_text(options.standard)
  rules = Standard.parse(source) catch e { fail Failure.bad_data("{options.standard}: {e}") }
  var book = Logbook(rules)
  for file in options.readings {
    text = read_text(file)
    book = sheets.with_readings(book, text) catch e { fail Failure.bad_data("{file}: {e}") }
  }

  for file in options.calibration {
    text = read_text(file)
    book = sheets.with_calibrations(book, text) catch e { fail Failure.bad_data("{file}: {e}") }
  }

  book
}

fn load_placements(files: [cli.File]) -> Placements {
  var places = Placements()
  for file in files {
    text = read_text(file)
    places = sheets.with_placements(places, text) catch e { fail Failure.bad_data("{file}: {e}") }
  }

  places
}

fn choose_period(options: Options, recorded: Period?) -> Period {
  (some(first), some(last)) = (options.from else recorded?.first, options.to else recorded?.last)
    else fail Failure.bad_request("there are no readings, so give both --from and --to")
  if first > last {
    fail Failure.bad_request("there are no days from {first} to {last}")
  }

  Period { first, last }
}

// What a report is about.
trait Subject {
  bulletin_text(self, date: time.Date) -> Text
  tally_text(self, period: Period) -> Text
  table_rows(self, period: Period) -> List<Row>
}

Monitor is Subject {
  fn bulletin_text(self, date: time.Date) -> Text { wording.bulletin_text(self, date) }
  fn tally_text(self, period: Period) -> Text { wording.tally_text(self, period) }
  fn table_rows(self, period: Period) -> List<Row> { rows.of_monitor(self, period) }
}

Neighborhood is Subject {
  fn bulletin_text(self, date: time.Date) -> Text { wording.neighborhood_bulletin_text(self, date) }
  fn tally_text(self, period: Period) -> Text { wording.neighborhood_tally_text(self, period) }
  fn table_rows(self, period: Period) -> List<Row> { rows.of_neighborhood(self, period) }
}

fn write_bulletins<S: Subject>(
  subjects: [S],
  period: Period,
  tally_only: Bool,
  add: fn([u8]) fails io.Error,
) {
  for i, subject in subjects {
    if not tally_only {
      if i > 0 { add("\n") }
      for date in period.dates() { add(subject.bulletin_text(date) + "\n") }
    }

    add(subject.tally_text(period))
  }
}

fn write_table<S: Subject>(subjects: [S], period: Period, add: fn([u8]) fails io.Error) {
  add(rows.headings)
  for subject in subjects {
    for row in subject.table_rows(period) { add(row.line()) }
  }
}

// `noun` says what the subjects are, and `uncovered` has the monitors with readings that no row of
// neighborhoods covers. The warnings come after every refusal, so that a refused run gives none.
fn report<S: Subject>(
  options: Options,
  book: Logbook,
  subjects: [S],
  noun: Str,
  uncovered: [Name],
) {
  if subjects.is_empty() { fail Failure.bad_data("the files name no {noun}") }
  period = choose_period(options, book.period)
  for name in book.monitors_without_readings() {
    io.print_error("airbands: warning: {name} has calibration factors but no readings")
  }

  for name in uncovered {
    io.print_error("airbands: warning: {name} has readings that no row of neighborhoods covers")
  }

  io.with_stdout(add => {
    if options.csv {
      write_table(subjects, period, add)
    } else {
      write_bulletins(subjects, period, options.tally_only, add)
    }
  }) catch e {
    fail Failure.write_failed("the output is incomplete: {e}")
  }
}

fn run(options: Options) {
  book = load(options)
  if options.neighborhoods.is_empty() {
    report(options, book, book.monitors(), "monitor", uncovered: [])
  } else {
    places = load_placements(options.neighborhoods)
    areas = neighborhood.gather(book, places)
    report(options, book, areas, "neighborhood", uncovered: book.monitors_not_covered(places))
  }
}

fn report_error(exit_code: u8, message: Str) -> u8 {
  io.report(exit_code, "airbands: {system.unquoted_line(message)}")
}

fn main() -> u8 {
  options = cli.read<Options>("airbands") catch e { return cli.report(e) }
  run(options) catch failure {
    return match failure {
      :bad_data(message) => report_error(1, message)
      :bad_request(message) => report_error(2, message)
      :write_failed(message) => report_error(3, message)
    }
  }

  0
}
