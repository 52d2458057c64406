// Keeps account of the damaged rows that are left out of a log.
import ./log { Millis, Row }
import ./recording { Recording }
import ./timeline { Timeline }

// A row that may have begun a pause, which nothing has ended yet.
data LostPause {
  line: Int,
  since: Millis,                        // the last time before it at which the simulator was live
  may_be_recorded: Bool,                // it may be one that the latest replay only shows
  has_passed_for_flight: Bool = false,  // some of its time has, so no resume can mend it
}

pub type Damage {
  pub readonly count: Int = 0,
  pub readonly first_line: Int? = none,

  lost_pause: LostPause? = none,
  lost_replay: Int? = none,  // the line of a row that may have begun a replay in the same way
  recording: Recording = Recording.new(),

  // The line of the first of those that a live sample came after, which may not have been flown.
  pub readonly hiding_line: Int? = none,

  // Whether a row may have ended the pause or the replay that still seems to be on.
  has_lost_a_resume: Bool = false,
  has_lost_a_replay_end: Bool = false,

  has_lost_an_action: Bool = false,  // any end so far, or a pause that has since ended
  was_paused: Bool = false,          // whether the lesson was, after the row before
}
  // The debrief has its line just if there's a row to count.
  claim @count >= 0 and (@count > 0) == (@first_line is not none)

pub fn Damage.new() -> Damage { Damage {} }

pub fn Damage.leave_out(edit self, line: Int) {
  @count += 1
  @first_line = @first_line else line
}

pub fn Damage.lose_pause(edit self, line: Int, lesson: Timeline) {
  claim @lost_pause is some(lost) and (lesson.holds.is_replaying or not lost.may_be_recorded)

  @recording.lose_pause()
  @lost_pause = match @lost_pause {
    none => LostPause {
      line,
      since: lesson.holds.live_until,
      may_be_recorded: lesson.holds.is_replaying,
    }
    some(first) => LostPause { ..first, may_be_recorded: false }
  }
}

pub fn Damage.lose_replay(edit self, line: Int) { @lost_replay = @lost_replay else line }

pub fn Damage.lose_resume(edit self, lesson: Timeline) {
  if lesson.holds.is_paused or @lost_pause is not none {
    (@has_lost_a_resume, @has_lost_an_action) = (true, true)
  }
}

pub fn Damage.lose_replay_end(edit self) {
  (@has_lost_a_replay_end, @has_lost_an_action) = (true, true)
}

// Whether this row is a sample that isn't counted, but may have been flown.
pub fn Damage.may_be_lost_flying(self, row: Row) -> Bool {
  row.event is :sample(_) and (@has_lost_a_resume or @has_lost_a_replay_end)
}

// Takes a row that's kept, once the lesson has it.
pub fn Damage.follow(edit self, row: Row, lesson: Timeline) {
  // A live sample after a lost start is never forgotten, and nothing else is held against the log.
  claim (@hiding_line is not none)
    == (old @hiding_line is not none
      or (lesson.holds.is_live()
        and row.event is :sample(_)
        and (old @lost_pause is not none or old @lost_replay is not none)))

  // Nothing that a replay may be showing ends a pause that was lost outside it.
  claim if old @lost_pause is some(lost)
      and not lost.may_be_recorded
      and lesson.holds.is_replaying
      and row.time <= lesson.holds.replay_from {
    @lost_pause is some(still) and still.line == lost.line and not still.may_be_recorded
  }

  // After a lost replay_end, nobody knows when the replay that seems to be on began.
  may_be_recorded = lesson.holds.replay_covers(row.time) or @has_lost_a_replay_end
  is_settled = row.event is :action(:pause | :resume) and not may_be_recorded
  if is_settled or lesson.holds.is_live() { @has_lost_a_resume = false }

  match row.event {
    // Once an action is lost, a recorded pause may be obeyed as a new one, and its resume ignored.
    :action(:pause) => if may_be_recorded and @has_lost_an_action {
      if lesson.holds.is_paused and not @was_paused { @has_lost_a_resume = true }
    }
    :action(:resume) => if @lost_pause is some(lost) and not lost.has_passed_for_flight {
      was_its_pause =
        lost.may_be_recorded and not @has_lost_a_replay_end and @recording.lacks_pause_of(row.time)
      if was_its_pause or not may_be_recorded { (@lost_pause, @has_lost_an_action) = (none, true) }
    }
    :action(:replay) => {
      @has_lost_a_replay_end = false
      if edit @lost_pause is some(lost) {
        lost.may_be_recorded = false
        lost.has_passed_for_flight = lesson.holds.live_until > lost.since
      }
    }
    :action(:replay_end) => (@lost_replay, @has_lost_a_replay_end) = (none, false)
    :action(:reposition) => {}
    :sample(_) => if lesson.holds.is_live() {
      @hiding_line = @hiding_line else @lost_pause?.line else @lost_replay
    }
  }

  @was_paused = lesson.holds.is_paused
  @recording.follow(row, lesson.holds.is_replaying)
}
