// The command: reads the files, and prints the debrief.
import cli
import io
import json
import system
import ./airfield { Airfield }
import ./export { ExportReader, Format }
import ./holds
import ./intake { Intake, Source }
import ./limits { Limits }
import ./log { LogReader }
import ./report
import ./sheet

// Lists every approach in a flight simulator lesson, and where it left the school's limits.
data Options {
  log: cli.FileOrDash,  // the simulator's log, as CSV, or - for standard input
  airfield: cli.File,   // the runways, as JSON
  limits: cli.File,     // the school's limits, as JSON
  format: cli.File?,    // the columns and units of a simulator's own export, as JSON
  skip_damaged: Bool,   // leave out the log's damaged rows, and count them in the debrief
}

Options is cli.Cli {
  log as "LOG", airfield as "--airfield FILE", limits as "--limits FILE", format as "--format FILE"
}

// A file that could be read, but doesn't hold what it should.
data BadInput { message: Text }

fn source_for(options: Options, field: Airfield) -> Source {
  file = options.format else return :plain(LogReader.new())
  reader = ExportReader.new(
    read_json<Format>(file),
    field.elevation_ft,
  ) catch export.NoElevation(_) {
    fail BadInput {
      message: "{options.airfield.text()}: elevation_ft is required, since the format has above_sea",
    }
  }

  :export(reader)
}

fn read_log(file: cli.FileOrDash, take so_far: Intake) -> Intake {
  io.reader_or_stdin(file.path()).each_line(line => so_far.add_line(line)) catch e {
    message: Text = match e {
      sheet.BadRow(bad) => bad.message
      holds.Problem(problem) => problem.message
      io.Error(unreadable) => fail unreadable
    }

    fail BadInput { message: "{file.text()}: line {so_far.line_number}: {message}" }
  }

  so_far.finish() catch bad { fail BadInput { message: "{file.text()}: {bad.message}" } }
  so_far
}

// A misspelled name is refused, so that no setting is silently left out.
fn read_json<T: json.Json + Owned>(file: cli.File) -> T {
  contents = io.read(file.path())
  json.decode_strict<T>(contents, accepts_non_finite: false) catch e {
    // The reader's message spells a tab in a way that JSON refuses.
    why = "{e}".replace(`\x09`, `\t`)
    fail BadInput { message: "{file.text()}: {why}" }
  }
}

fn debrief(options: Options) -> Text {
  field = read_json<Airfield>(options.airfield)
  school = read_json<Limits>(options.limits)
  whole = read_log(options.log, Intake.new(source_for(options, field), options.skip_damaged))
  report.debrief(field, school, whole.lesson, whole.damage)
}

fn report_error(exit_code: u8, message: Str) -> u8 {
  io.report(exit_code, "debrief: {system.unquoted_line(message)}")
}

fn main() -> u8 {
  options = cli.read<Options>("debrief") catch e { return cli.report(e) }
  text = debrief(options) catch e {
    return match e {
      BadInput(bad) => report_error(1, bad.message)
      io.Error(unreadable) => report_error(2, "{unreadable}")
    }
  }

  io.with_stdout(add => add(text)) catch e {
    return report_error(3, "the output is incomplete: {e}")
  }

  0
}
