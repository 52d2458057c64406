// The command: reads the files, and prints the debrief.
import cli
import io
import json
import system
import ./airfield { Airfield }
import ./damage { Damage }
import ./export { Format }
import ./limits { Limits }
import ./log
import ./report
import ./sheet
import ./timeline { Flags, Timeline }

// Lists every approach in a flight simulator lesson, and where it left the school's limits.
data Options {
  log: cli.FileOrDash,  // the simulator's log, as CSV, or - for standard input
  airfield: cli.File,   // the runways, as JSON
  limits: cli.File,     // the school's limits, as JSON
  format: cli.File?,    // the columns and units of a simulator's own export, as JSON
  skip_damaged: Bool,   // leave out the log's damaged rows, and count them in the debrief
}

Options is cli.Cli {
  log as "LOG", airfield as "--airfield FILE", limits as "--limits FILE", format as "--format FILE"
}

// A file that could be read, but doesn't hold what it should.
data BadInput { message: Text }

type Reader = plain(log.Reader) | export(export.Reader)

fn reader_for(options: Options, field: Airfield) -> Reader {
  file = options.format else return :plain(log.Reader.new())
  reader = export.Reader.new(
    read_json<Format>(file),
    field.elevation_ft,
  ) catch export.NoElevation(_) {
    fail BadInput {
      message: "{options.airfield.text()}: elevation_ft is required, since the format has above_sea",
    }
  }

  :export(reader)
}

fn Reader.add_line(edit self, line: [u8], edit lesson: Timeline, edit damage: Damage) {
  match edit self {
    :plain(reader) => if reader.add_line(line) is some(row) {
      lesson.add(row)
      damage.follow(row, lesson)
      if damage.may_be_lost_flying(row) { lesson.add_lost_flying(row.time) }
    }
    :export(reader) => match reader.add_line(line) {
      some(:live(row)) => lesson.add(row)
      some(:flagged(flags)) => lesson.add_flagged(flags)
      none => {}
    }
  }
}

fn Reader.may_hide_rows(self) -> Bool {
  match self {
    :plain(reader) => reader.sheet.may_hide_rows()
    :export(reader) => reader.sheet.may_hide_rows()
  }
}

fn Reader.finish(self) {
  match self {
    :plain(reader) => reader.finish()
    :export(reader) => reader.finish()
  }
}

// A log, as far as it has been read.
type Reading {
  reader: Reader,
  skips_damage: Bool,
  line_number: Int = 0,
  lesson: Timeline = Timeline.new(),
  damage: Damage = Damage.new(),
}

fn Reading.add_line(edit self, line: [u8]) {
  // A row that's refused either stops the reading or is counted, and no other is counted.
  claim if succeeds {
    if Reader.add_line failed _ {
      @damage.count == old @damage.count + 1
        and @damage.first_line == (old @damage.first_line else @line_number)
    } else {
      @damage.count == old @damage.count and @damage.first_line == old @damage.first_line
    }
  }

  claim @line_number == old @line_number + 1 and @skips_damage == old @skips_damage

  // A row is only left out for its damage, and with the option, which does nothing to any other.
  claim before Reading.leave_out(_) {
    old @skips_damage and Reader.add_line failed sheet.BadRow { is_damage: true, .. }
  }

  claim if Reader.add_line returned _ { succeeds }

  @line_number += 1
  @reader.add_line(line, edit @lesson, edit @damage) catch sheet.BadRow(bad) {
    if not @skips_damage or not bad.is_damage or @reader.may_hide_rows() { fail bad }
    @leave_out()
  }
}

// What the row still shows of the instructor's actions is kept, or their effects would pass for
// flight.
fn Reading.leave_out(edit self) {
  @damage.leave_out(@line_number)
  match @reader {
    :plain(reader) => {
      if reader.shows(:reposition) { @lesson.add_lost_reposition(@lesson.is_replaying) }
      if reader.shows(:pause) { @damage.lose_pause(@line_number, @lesson) }
      if reader.shows(:replay) and not @lesson.is_replaying { @damage.lose_replay(@line_number) }
      if reader.shows(:resume) { @damage.lose_resume(@lesson) }
      if reader.shows(:replay_end) and @lesson.is_replaying { @damage.lose_replay_end() }
    }
    :export(reader) => {
      flags = reader.surviving_flags(@lesson.ends_in_a_replay())
      if flags.is_slewing { @lesson.add_lost_reposition(flags.is_replaying) }
      if flags.is_paused or flags.is_replaying {
        @lesson.add_flagged(Flags { ..flags, is_slewing: false })
      }
    }
  }
}

fn read_log(file: cli.FileOrDash, take reading: Reading) -> Reading {
  io.reader_or_stdin(file.path()).each_line(line => reading.add_line(line)) catch e {
    message: Text = match e {
      sheet.BadRow(bad) => bad.message
      timeline.Problem(problem) => problem.message
      io.Error(unreadable) => fail unreadable
    }

    fail BadInput { message: "{file.text()}: line {reading.line_number}: {message}" }
  }

  reading.reader.finish() catch bad { fail BadInput { message: "{file.text()}: {bad.message}" } }
  if reading.damage.hiding_line is some(line) {
    fail BadInput {
      message: "{file.text()}: line {line}: a damaged row may begin a pause or a replay, "
        + "so it isn't known which rows were flown",
    }
  }

  reading.lesson.finish()
  reading
}

// A misspelled name is refused, so that no setting is silently left out.
fn read_json<T: json.Json + Owned>(file: cli.File) -> T {
  contents = io.read(file.path())
  json.decode_strict<T>(contents, accepts_non_finite: false) catch e {
    // The reader's message spells a tab in a way that JSON refuses.
    why = "{e}".replace(`\x09`, `\t`)
    fail BadInput { message: "{file.text()}: {why}" }
  }
}

fn debrief(options: Options) -> Text {
  field = read_json<Airfield>(options.airfield)
  school = read_json<Limits>(options.limits)
  start = Reading { reader: reader_for(options, field), skips_damage: options.skip_damaged }
  whole = read_log(options.log, start)
  report.debrief(field, school, whole.lesson, whole.damage)
}

fn report_error(exit_code: u8, message: Str) -> u8 {
  io.report(exit_code, "debrief: {system.unquoted_line(message)}")
}

fn main() -> u8 {
  options = cli.read<Options>("debrief") catch e { return cli.report(e) }
  text = debrief(options) catch e {
    return match e {
      BadInput(bad) => report_error(1, bad.message)
      io.Error(unreadable) => report_error(2, "{unreadable}")
    }
  }

  io.with_stdout(add => add(text)) catch e {
    return report_error(3, "the output is incomplete: {e}")
  }

  0
}
