// The command that drives the library in air/. It alone reads files and prints.
import cli
import io
import system
import time
import ./air/logbook { Logbook }
import ./air/neighborhood
import ./air/placements { Placements }
import ./air/rows { Row }
import ./air/sheets
import ./air/standard { Standard }
import ./air/tally { Period }
import ./air/wording

// Prints daily air quality bulletins by monitor or neighborhood, and counts days against the limit.
data Options {
  standard: cli.File,             // JSON with the index table and the rules
  readings: ReadingFiles,         // CSV with the columns monitor, time, pollutant and value
  calibration: List<cli.File>,    // CSV with the columns monitor, pollutant, from and factor
  neighborhoods: List<cli.File>,  // CSV with the columns monitor, neighborhood and from
  from: time.Date?,               // the first day, if not that of the first reading
  to: time.Date?,                 // the last day, if not that of the last reading
  tally_only: Bool,               // print the counts without the bulletins
  csv: Bool,                      // print a row for each day, in place of bulletins and counts
} where not (csv and tally_only), "--csv and --tally-only can't be used together"

type ReadingFiles = List<cli.File> where it.size > 0

Options is cli.Cli { standard as "STANDARD", readings as "READINGS" }

// Each case holds the message for the user.
type Failure = bad_data(Text) | bad_request(Text) | write_failed(Text)

fn read_text(file: cli.File) -> Text {
  io.read_text(file.path()) catch e {
    fail if e.reason is :not_utf8 { Failure.bad_data("{e}") } else { Failure.bad_request("{e}") }
  }
}

fn load(options: Options) -> Logbook {
  source = read_text(options.standard)
  rules = Standard.parse(source) catch e { fail Failure.bad_data("{options.standard}: {e}") }
  var book = Logbook(rules)
  for file in options.readings {
    text = read_text(file)
    book = sheets.with_readings(book, text) catch e { fail Failure.bad_data("{file}: {e}") }
  }

  for file in options.calibration {
    text = read_text(file)
    book = sheets.with_calibrations(book, text) catch e { fail Failure.bad_data("{file}: {e}") }
  }

  book
}

fn load_placements(files: [cli.File]) -> Placements {
  var places = Placements()
  for file in files {
    text = read_text(file)
    places = sheets.with_placements(places, text) catch e { fail Failure.bad_data("{file}: {e}") }
  }

  places
}

fn choose_period(options: Options, recorded: Period?) -> Period {
  (some(first), some(last)) = (options.from else recorded?.first, options.to else recorded?.last)
    else fail Failure.bad_request("there are no readings, so give both --from and --to")
  if first > last {
    fail Failure.bad_request("there are no days from {first} to {last}")
  }

  Period { first, last }
}

// A subject is a monitor or a neighborhood.
fn print_report<Subject>(
  subjects: [Subject],
  period: Period,
  tally_only: Bool,
  bulletin_text: fn(Subject, time.Date) -> Text,
  tally_text: fn(Subject, Period) -> Text,
) {
  io.with_stdout(
    add => for i, subject in subjects {
      if not tally_only {
        if i > 0 { add("\n") }
        for date in period.dates() { add(bulletin_text(subject, date) + "\n") }
      }

      add(tally_text(subject, period))
    }
  ) catch e {
    fail Failure.write_failed("the output is incomplete: {e}")
  }
}

fn print_table<Subject>(
  subjects: [Subject],
  period: Period,
  rows_of: fn(Subject, Period) -> List<Row>,
) {
  io.with_stdout(add => {
    add(rows.headings)
    for subject in subjects {
      for row in rows_of(subject, period) { add(row.line()) }
    }
  }) catch e {
    fail Failure.write_failed("the output is incomplete: {e}")
  }
}

fn warn_of_unused_factors(book: Logbook) {
  for name in book.monitors_without_readings() {
    io.print_error("airbands: warning: {name} has calibration factors but no readings")
  }
}

fn report_monitors(options: Options, book: Logbook) {
  monitors = book.monitors()
  if monitors.is_empty() { fail Failure.bad_data("the files name no monitor") }
  period = choose_period(options, book.period)
  warn_of_unused_factors(book)
  if options.csv {
    print_table(monitors, period, rows.of_monitor)
  } else {
    print_report(monitors, period, options.tally_only, wording.bulletin_text, wording.tally_text)
  }
}

fn report_neighborhoods(options: Options, book: Logbook) {
  places = load_placements(options.neighborhoods)
  areas = neighborhood.gather(book, places)
  if areas.is_empty() { fail Failure.bad_data("the files name no neighborhood") }
  period = choose_period(options, book.period)
  warn_of_unused_factors(book)
  for name in book.monitors_not_covered(places) {
    io.print_error("airbands: warning: {name} has readings that no row of neighborhoods covers")
  }

  if options.csv {
    print_table(areas, period, rows.of_neighborhood)
  } else {
    print_report(
      areas, period, options.tally_only, wording.neighborhood_bulletin_text,
      wording.neighborhood_tally_text,
    )
  }
}

fn run(options: Options) {
  book = load(options)
  if options.neighborhoods.is_empty() {
    report_monitors(options, book)
  } else {
    report_neighborhoods(options, book)
  }
}

fn report_error(exit_code: u8, message: Str) -> u8 {
  io.report(exit_code, "airbands: {system.unquoted_line(message)}")
}

fn main() -> u8 {
  options = cli.read<Options>("airbands") catch e { return cli.report(e) }
  run(options) catch failure {
    return match failure {
      :bad_data(message) => report_error(1, message)
      :bad_request(message) => report_error(2, message)
      :write_failed(message) => report_error(3, message)
    }
  }

  0
}
