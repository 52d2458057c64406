// The command: reads the files, and prints the debrief.
import cli
import io
import json
import system
import ./airfield { Airfield }
import ./export { Format }
import ./limits { Limits }
import ./log
import ./report
import ./sheet
import ./timeline { Timeline }

// Lists every approach in a flight simulator lesson, and where it left the school's limits.
data Options {
  log: cli.FileOrDash,  // the simulator's log, as CSV, or - for standard input
  airfield: cli.File,   // the runways, as JSON
  limits: cli.File,     // the school's limits, as JSON
  format: cli.File?,    // the columns and units of a simulator's own export, as JSON
}

Options is cli.Cli {
  log as "LOG", airfield as "--airfield FILE", limits as "--limits FILE", format as "--format FILE"
}

// A file that could be read, but doesn't hold what it should.
data BadInput { message: Text }

type Reader = plain(log.Reader) | export(export.Reader)

fn reader_for(options: Options, field: Airfield) -> Reader {
  file = options.format else return :plain(log.Reader.new())
  reader = export.Reader.new(
    read_json<Format>(file),
    field.elevation_ft,
  ) catch export.NoElevation(_) {
    fail BadInput {
      message: "{options.airfield.text()}: elevation_ft is required, since the format has above_sea",
    }
  }

  :export(reader)
}

fn Reader.add_line(edit self, line: [u8], edit lesson: Timeline) {
  match edit self {
    :plain(reader) => if reader.add_line(line) is some(row) { lesson.add(row) }
    :export(reader) => match reader.add_line(line) {
      some(:live(row)) => lesson.add(row)
      some(:flagged(flags)) => lesson.add_flagged(flags)
      none => {}
    }
  }
}

fn Reader.finish(self) {
  match self {
    :plain(reader) => reader.finish()
    :export(reader) => reader.finish()
  }
}

fn read_log(file: cli.FileOrDash, take reader: Reader) -> Timeline {
  var lesson = Timeline.new(), line_number = 0
  io.reader_or_stdin(file.path()).each_line(line => {
    line_number += 1
    reader.add_line(line, edit lesson)
  }) catch e {
    message: Text = match e {
      sheet.BadRow(bad) => bad.message
      timeline.Problem(problem) => problem.message
      io.Error(unreadable) => fail unreadable
    }

    fail BadInput { message: "{file.text()}: line {line_number}: {message}" }
  }

  reader.finish() catch bad { fail BadInput { message: "{file.text()}: {bad.message}" } }
  lesson.finish()
  lesson
}

// A misspelled name is refused, so that no setting is silently left out.
fn read_json<T: json.Json + Owned>(file: cli.File) -> T {
  contents = io.read(file.path())
  json.decode_strict<T>(contents, accepts_non_finite: false) catch e {
    fail BadInput { message: "{file.text()}: {e}" }
  }
}

fn debrief(options: Options) -> Text {
  field = read_json<Airfield>(options.airfield)
  school = read_json<Limits>(options.limits)
  report.debrief(field, school, read_log(options.log, reader_for(options, field)))
}

fn report_error(exit_code: u8, message: Str) -> u8 {
  io.report(exit_code, "debrief: {system.unquoted_line(message)}")
}

fn main() -> u8 {
  options = cli.read<Options>("debrief") catch e { return cli.report(e) }
  text = debrief(options) catch e {
    return match e {
      BadInput(bad) => report_error(1, bad.message)
      io.Error(unreadable) => report_error(2, "{unreadable}")
    }
  }

  io.with_stdout(add => add(text)) catch e {
    return report_error(3, "the output is incomplete: {e}")
  }

  0
}
