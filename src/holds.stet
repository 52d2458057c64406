// Follows the pauses and replays that hold the simulator, as the log's rows give them.
import ./log { Millis, Row }

pub table Problem | message: Str {
  time_goes_back  | "time_s goes backward outside a pause or a replay"
  not_paused      | "resume without a pause, so it isn't known which rows were paused"
  not_replaying   | "replay_end without a replay, so it isn't known which rows were replayed"
}

pub data Holds {
  is_paused: Bool = false,
  is_replaying: Bool = false,
  live_until: Millis = 0,   // the last time at which the simulator was live
  replay_from: Millis = 0,  // when the latest replay began
}

pub fn Holds.is_live(self) -> Bool { not @is_paused and not @is_replaying }

// Whether the replay that's on began late enough to be showing a row with this time.
pub fn Holds.replay_covers(self, time: Millis) -> Bool { @is_replaying and time <= @replay_from }

// Whether an action that repeats an earlier one may be new, and not just recorded. A clock that
// stands still gives new actions the time at which the flight stopped.
pub fn Holds.allows_as_new(self, row: Row) -> Bool {
  row.time >= @live_until and (@is_paused or row.event is not :action(:resume))
}

pub fn Holds.after(self, row: Row) -> Holds {
  // A pause or a replay lasts from its own action until the one that ends it.
  claim result.is_paused
    == (row.event is :action(:pause) or (@is_paused and row.event is not :action(:resume)))
  claim result.is_replaying
    == (row.event is :action(:replay) or (@is_replaying and row.event is not :action(:replay_end)))
  claim result.replay_from == if row.event is :action(:replay) { row.time } else { @replay_from }
  claim result.live_until
    == if (@is_paused or @is_replaying) and (result.is_paused or result.is_replaying) {
      @live_until
    } else {
      row.time
    }

  var next = self
  match row.event {
    :action(:pause) => next.is_paused = true
    :action(:resume) => next.is_paused = false
    :action(:replay) => (next.is_replaying, next.replay_from) = (true, row.time)
    :action(:replay_end) => next.is_replaying = false
    :action(:reposition) | :sample(_) => {}
  }

  if @is_live() or next.is_live() { next.live_until = row.time }
  next
}

// Why this row can't come next, if it can't.
pub fn Holds.refusal(self, row: Row, resume_needs_a_pause: Bool) -> Problem? {
  goes_back = row.time < @live_until
  if goes_back and @is_live() { return :time_goes_back }
  match row.event {
    :action(:resume) if resume_needs_a_pause and not @is_paused => :not_paused
    :action(:replay_end) if not @is_replaying => :not_replaying
    else => if goes_back and @after(row).is_live() { :time_goes_back } else { none }
  }
}
