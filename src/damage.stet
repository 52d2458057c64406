// Keeps account of the damaged rows that are left out of a log.
import ./log { Row }
import ./timeline { Timeline }

pub type Damage {
  pub readonly count: Int = 0,
  pub readonly first_line: Int? = none,

  // The line of a row that may have begun a pause or a replay, which nothing has ended yet.
  lost_pause: Int? = none,
  lost_replay: Int? = none,

  // The first such line that a live sample came after. That sample may not have been flown.
  pub readonly hiding_line: Int? = none,

  // Whether a row may have ended the pause or the replay that still seems to be on.
  has_lost_a_resume: Bool = false,
  has_lost_a_replay_end: Bool = false,
}
  // The debrief has its line just if there's a row to count.
  claim @count >= 0 and (@count > 0) == (@first_line is not none)

pub fn Damage.new() -> Damage { Damage {} }

pub fn Damage.leave_out(edit self, line: Int) {
  @count += 1
  @first_line = @first_line else line
}

pub fn Damage.lose_pause(edit self, line: Int) { @lost_pause = @lost_pause else line }

pub fn Damage.lose_replay(edit self, line: Int) { @lost_replay = @lost_replay else line }

pub fn Damage.lose_resume(edit self) { @has_lost_a_resume = true }

pub fn Damage.lose_replay_end(edit self) { @has_lost_a_replay_end = true }

// Whether this row is a sample that isn't counted, but may have been flown.
pub fn Damage.may_be_lost_flying(self, row: Row) -> Bool {
  row.event is :sample(_) and (@has_lost_a_resume or @has_lost_a_replay_end)
}

// Takes a row that's kept, once the lesson has it.
pub fn Damage.follow(edit self, row: Row, lesson: Timeline) {
  // A live sample after a lost start is never forgotten, and nothing else is held against the log.
  claim (@hiding_line is not none)
    == (old @hiding_line is not none
      or (lesson.is_live()
        and row.event is :sample(_)
        and (old @lost_pause is not none or old @lost_replay is not none)))

  // Nothing that a replay may only be showing settles whether the simulator is paused.
  is_settled = row.event is :action(:pause | :resume) and not lesson.may_be_recorded(row.time)
  if is_settled or lesson.is_live() { @has_lost_a_resume = false }

  match row.event {
    :action(:resume) => @lost_pause = none
    :action(:replay) => @has_lost_a_replay_end = false
    :action(:replay_end) => (@lost_replay, @has_lost_a_replay_end) = (none, false)
    :action(_) => {}
    :sample(_) => if lesson.is_live() {
      @hiding_line = @hiding_line else @lost_pause else @lost_replay
    }
  }
}
