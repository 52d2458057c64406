// Keeps account of the damaged rows that are left out of a log.
import ./log { Event }

pub type Damage {
  pub readonly count: Int = 0,
  pub readonly first_line: Int? = none,

  // The line of a row that may have begun a pause or a replay, which nothing has ended yet.
  lost_pause: Int? = none,
  lost_replay: Int? = none,

  // The first such line that a live sample came after. That sample may not have been flown.
  pub readonly hiding_line: Int? = none,
}
  // The debrief has its line just if there's a row to count.
  claim @count >= 0 and (@count > 0) == (@first_line is not none)

pub fn Damage.new() -> Damage { Damage {} }

pub fn Damage.leave_out(edit self, line: Int) {
  @count += 1
  @first_line = @first_line else line
}

pub fn Damage.lose_pause(edit self, line: Int) { @lost_pause = @lost_pause else line }

pub fn Damage.lose_replay(edit self, line: Int) { @lost_replay = @lost_replay else line }

// Takes a row that's kept, and whether the simulator seems to be live.
pub fn Damage.follow(edit self, event: Event, is_live: Bool) {
  // A live sample after a lost start is never forgotten, and nothing else is held against the log.
  claim (@hiding_line is not none)
    == (old @hiding_line is not none
      or (is_live
        and event is :sample(_)
        and (old @lost_pause is not none or old @lost_replay is not none)))

  match event {
    :action(:resume) => @lost_pause = none
    :action(:replay_end) => @lost_replay = none
    :action(_) => {}
    :sample(_) => if is_live {
      @hiding_line = @hiding_line else @lost_pause else @lost_replay
    }
  }
}
