// Takes a log's lines into its timeline, and decides whether a bad row refuses the log or is left
// out.
import ./damage { Damage }
import ./export { ExportReader }
import ./log { Flags, LogReader }
import ./sheet
import ./timeline { Timeline }

pub type Source = plain(LogReader) | export(ExportReader)

// A log, as far as it has been read.
pub type Intake {
  source: Source,
  skips_damage: Bool,
  pub readonly line_number: Int = 0,
  pub readonly lesson: Timeline = Timeline.new(),
  pub readonly damage: Damage = Damage.new(),
}

pub fn Intake.new(take source: Source, skips_damage: Bool) -> Intake {
  Intake { source, skips_damage }
}

pub fn Intake.add_line(edit self, line: [u8]) {
  // A row that's refused either stops the reading or is counted, and no other is counted.
  claim if succeeds {
    if Source.add_line failed _ {
      @damage.count == old @damage.count + 1
        and @damage.first_line == (old @damage.first_line else @line_number)
    } else {
      @damage.count == old @damage.count and @damage.first_line == old @damage.first_line
    }
  }

  claim @line_number == old @line_number + 1 and @skips_damage == old @skips_damage

  // A row is only left out for its damage, and with the option, which does nothing to any other.
  claim before Intake.leave_out(_) {
    old @skips_damage and Source.add_line failed sheet.BadRow { is_damage: true, .. }
  }

  claim if Source.add_line returned _ { succeeds }

  @line_number += 1
  @source.add_line(line, edit @lesson, edit @damage) catch sheet.BadRow(bad) {
    if not @skips_damage or not bad.is_damage or @source.may_hide_rows() { fail bad }
    @leave_out()
  }
}

// What the row still shows of the instructor's actions is kept, or their effects would pass for
// flight.
fn Intake.leave_out(edit self) {
  @damage.leave_out(@line_number)
  match @source {
    :plain(reader) => {
      if reader.shows(:reposition) { @lesson.add_lost_reposition(@lesson.holds.is_replaying) }
      if reader.shows(:pause) { @damage.lose_pause(@line_number, @lesson) }
      if reader.shows(:replay) and not @lesson.holds.is_replaying {
        @damage.lose_replay(@line_number)
      }

      if reader.shows(:resume) { @damage.lose_resume(@lesson) }
      if reader.shows(:replay_end) and @lesson.holds.is_replaying { @damage.lose_replay_end() }
    }
    :export(reader) => {
      flags = reader.surviving_flags(@lesson.ends_in_a_replay())
      if flags.is_slewing { @lesson.add_lost_reposition(flags.is_replaying) }
      if flags.is_paused or flags.is_replaying {
        @lesson.add_flagged(Flags { ..flags, is_slewing: false })
      }
    }
  }
}

pub fn Intake.finish(edit self) {
  @source.finish()
  if @damage.hiding_line is some(line) {
    fail sheet.BadRow {
      message: "line {line}: a damaged row may begin a pause or a replay, "
        + "so it isn't known which rows were flown",
    }
  }

  @lesson.finish()
}

fn Source.add_line(edit self, line: [u8], edit lesson: Timeline, edit damage: Damage) {
  match edit self {
    :plain(reader) => if reader.add_line(line) is some(row) {
      lesson.add(row)
      damage.follow(row, lesson)
      if damage.may_be_lost_flying(row) { lesson.add_lost_flying(row.time) }
    }
    :export(reader) => match reader.add_line(line) {
      some(:live(row)) => lesson.add(row)
      some(:flagged(flags)) => lesson.add_flagged(flags)
      none => {}
    }
  }
}

fn Source.may_hide_rows(self) -> Bool {
  match self {
    :plain(reader) => reader.sheet.may_hide_rows()
    :export(reader) => reader.sheet.may_hide_rows()
  }
}

fn Source.finish(self) {
  match self {
    :plain(reader) => reader.finish()
    :export(reader) => reader.finish()
  }
}
