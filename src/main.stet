// The command: reads the files, and prints the debrief.
import cli
import io
import system
import ./log

// Lists every approach in a flight simulator lesson, and where it left the school's limits.
data Options {
  log: cli.FileOrDash,  // the simulator's log, as CSV, or - for standard input
}

Options is cli.Cli { log as "LOG" }

// A file that could be read, but doesn't hold what it should.
data BadInput { message: Text }

fn read_log(file: cli.FileOrDash) -> List<log.Row> {
  var reader = log.Reader.new(), rows = List<log.Row>(), line_number = 0
  io.reader_or_stdin(file.path()).each_line(line => {
    line_number += 1
    if reader.add_line(line) is some(row) { rows.push(row) }
  }) catch log.BadRow(bad) {
    fail BadInput { message: "{file.text()}: line {line_number}: {bad.message}" }
  }

  reader.finish() catch bad { fail BadInput { message: "{file.text()}: {bad.message}" } }
  rows
}

fn debrief(options: Options) -> Text { "{read_log(options.log).size} rows\n" }

fn report_error(exit_code: u8, message: Str) -> u8 {
  io.report(exit_code, "debrief: {system.unquoted_line(message)}")
}

fn main() -> u8 {
  options = cli.read<Options>("debrief") catch e { return cli.report(e) }
  text = debrief(options) catch e {
    return match e {
      BadInput(bad) => report_error(1, bad.message)
      io.Error(unreadable) => report_error(2, "{unreadable}")
    }
  }

  io.with_stdout(add => add(text)) catch e {
    return report_error(3, "the output is incomplete: {e}")
  }

  0
}
