// Takes a log's lines into its timeline, and decides whether a bad row refuses the log or is left
// out.
import ./damage { Damage }
import ./export { ExportReader }
import ./log { LogReader }
import ./sheet
import ./timeline { Timeline }

pub type Source = plain(LogReader) | export(ExportReader)

// A log, as far as it has been read.
pub type Intake {
  source: Source,
  skips_damage: Bool,
  pub readonly line_number: Int = 0,
  pub readonly lesson: Timeline = Timeline.new(),
  pub readonly damage: Damage = Damage.new(),
}

pub fn Intake.new(take source: Source, skips_damage: Bool) -> Intake {
  Intake { source, skips_damage }
}

pub fn Intake.add_line(edit self, line: [u8]) {
  // A row that's refused either stops the reading or is counted, and no other is counted.
  claim if succeeds {
    if Source.add_line failed _ {
      @damage.count == old @damage.count + 1
        and @damage.first_line == (old @damage.first_line else @line_number)
    } else {
      @damage.count == old @damage.count and @damage.first_line == old @damage.first_line
    }
  }

  claim @line_number == old @line_number + 1 and @skips_damage == old @skips_damage

  // A row is only left out for its damage, and with the option, which does nothing to any other.
  claim before Intake.leave_out(_) {
    old @skips_damage and Source.add_line failed sheet.BadRow { is_damage: true, .. }
  }

  claim if Source.add_line returned _ { succeeds }

  @line_number += 1
  @source.add_line(line, edit @lesson) catch sheet.BadRow(bad) {
    if not @skips_damage or not bad.is_damage or @source.may_hide_rows() { fail bad }
    @leave_out()
  }
}

// What the row still shows of the instructor's actions is kept, or their effects would pass for
// flight.
fn Intake.leave_out(edit self) {
  @damage.leave_out(@line_number)
  match @source {
    :plain(reader) => @lesson.add_lost_actions(@line_number, reader.surviving_actions())
    :export(reader) => @lesson.add_lost_flags(reader.surviving_flags(@lesson.ends_in_a_replay()))
  }
}

pub fn Intake.finish(edit self) {
  @source.finish()
  if @lesson.lost.starts.hiding_line is some(line) {
    fail sheet.BadRow {
      message: "line {line}: a damaged row may begin a pause or a replay, "
        + "so it isn't known which rows were flown",
    }
  }

  @lesson.finish()
}

fn Source.add_line(edit self, line: [u8], edit lesson: Timeline) {
  match edit self {
    :plain(reader) => if reader.add_line(line) is some(row) { lesson.add(row) }
    :export(reader) => match reader.add_line(line) {
      some(:live(row)) => lesson.add(row)
      some(:flagged(flags)) => lesson.add_flagged(flags)
      none => {}
    }
  }
}

fn Source.may_hide_rows(self) -> Bool {
  match self {
    :plain(reader) => reader.sheet.may_hide_rows()
    :export(reader) => reader.sheet.may_hide_rows()
  }
}

fn Source.finish(self) {
  match self {
    :plain(reader) => reader.finish()
    :export(reader) => reader.finish()
  }
}
