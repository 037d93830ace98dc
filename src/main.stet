// The command that drives the library in air/. It alone reads files and prints.
import cli
import io
import system
import time
import ./air/logbook { Logbook }
import ./air/monitor { Monitor }
import ./air/sheets
import ./air/standard { Standard }
import ./air/tally { Period }
import ./air/wording

// Prints each monitor's daily air quality bulletins, and counts its days against the limit.
data Options {
  standard: cli.File,           // JSON with the index table and the rules
  readings: ReadingFiles,       // CSV with the columns monitor, time, pollutant and value
  calibration: List<cli.File>,  // CSV with the columns monitor, pollutant, from and factor
  from: time.Date?,             // the first day, if not that of the first reading
  to: time.Date?,               // the last day, if not that of the last reading
  tally_only: Bool,             // print the counts without the bulletins
}

type ReadingFiles = List<cli.File> where it.size > 0

Options is cli.Cli { standard as "STANDARD", readings as "READINGS" }

// Each case holds the message for the user.
type Failure = bad_data(Text) | bad_request(Text) | write_failed(Text)

fn read_text(file: cli.File) -> Text {
  io.read_text(file.path()) catch e {
    fail if e.reason is :not_utf8 { Failure.bad_data("{e}") } else { Failure.bad_request("{e}") }
  }
}

fn load(options: Options) -> Logbook {
  source = read_text(options.standard)
  rules = Standard.parse(source) catch e { fail Failure.bad_data("{options.standard}: {e}") }
  var book = Logbook(rules)
  for file in options.readings {
    text = read_text(file)
    book = sheets.with_readings(book, text) catch e { fail Failure.bad_data("{file}: {e}") }
  }

  for file in options.calibration {
    text = read_text(file)
    book = sheets.with_calibrations(book, text) catch e { fail Failure.bad_data("{file}: {e}") }
  }

  book
}

fn choose_period(options: Options, recorded: Period?) -> Period {
  (some(first), some(last)) = (options.from else recorded?.first, options.to else recorded?.last)
    else fail Failure.bad_request("there are no readings, so give both --from and --to")
  if first > last {
    fail Failure.bad_request("there are no days from {first} to {last}")
  }

  Period { first, last }
}

fn print_report(monitors: [Monitor], period: Period, tally_only: Bool) {
  io.with_stdout(
    add => for i, station in monitors {
      if not tally_only {
        if i > 0 { add("\n") }
        for date in period.dates() { add(wording.bulletin_text(station, date) + "\n") }
      }

      add(wording.tally_text(station, period))
    }
  )
}

fn run(options: Options) {
  book = load(options)
  monitors = book.monitors()
  if monitors.is_empty() { fail Failure.bad_data("the files name no monitor") }
  period = choose_period(options, book.period)
  for name in book.monitors_without_readings() {
    io.print_error("airbands: warning: {name} has calibration factors but no readings")
  }

  print_report(monitors, period, options.tally_only) catch e {
    fail Failure.write_failed("the output is incomplete: {e}")
  }
}

fn report_error(exit_code: u8, message: Str) -> u8 {
  io.report(exit_code, "airbands: {system.unquoted_line(message)}")
}

fn main() -> u8 {
  options = cli.read<Options>("airbands") catch e { return cli.report(e) }
  run(options) catch failure {
    return match failure {
      :bad_data(message) => report_error(1, message)
      :bad_request(message) => report_error(2, message)
      :write_failed(message) => report_error(3, message)
    }
  }

  0
}
