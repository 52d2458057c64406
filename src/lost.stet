// Notes the flying that a lost resume or replay_end may hide.
import ./holds { Holds }
import ./log { Millis, Row }

// The flying that a lost end may have hidden, which the debrief warns of.
pub type LostFlying {
  // For each such hold, when the flight stopped, and when the hold was begun again or else the
  // simulator was live.
  pub readonly spans: Map<Millis, Millis> = Map(),

  // While the simulator seems to be held, the latest time at which it may really have been flying.
  pub readonly until: Millis? = none,
}

pub fn LostFlying.new() -> LostFlying { LostFlying {} }

pub fn LostFlying.follow(edit self, row: Row, before: Holds, after: Holds) {
  proved require after == before.after(row)
  claim notes_lost_flying(old self, self, row, before, after)

  stopped = before.live_until
  noted = @spans.get(stopped)
  match row.event {
    :action(:pause) if before.is_paused and row.time > stopped => @spans[stopped] = row.time
    :action(:replay) if before.is_replaying and row.time > stopped => @spans[stopped] = row.time

    // A replay can only show a resume from within this pause if the log has lost it.
    :action(:resume) if before.is_paused and before.is_replaying => if (noted else stopped)
        < row.time
        < before.replay_from {
      @extend_to(before.replay_from)
    }
    else => {}
  }

  if after.is_live()
      and @until.take() is some(until)
      and (noted.map(end => end < until) else true) {
    @spans[stopped] = row.time
  }
}

pub fn LostFlying.extend_to(edit self, time: Millis) {
  claim @until is some(until) and until >= time and until >= (old @until else 0)

  @until = max(time, @until else time)
}

// The terms of the claims.

// Whether `now` is `was` with all that the row shows of lost flying, and nothing else.
pub spec fn notes_lost_flying(
  was: LostFlying,
  now: LostFlying,
  row: Row,
  before: Holds,
  after: Holds,
) -> Bool {
  is_live = not after.is_paused and not after.is_replaying

  // A hold that's begun again later may have lost its end, so the time that it hid is kept, for
  // good. So is the time until the simulator is live again, if flying may have been lost beyond
  // that.
  has_spans = if is_begun_again(row, before) or (is_live and has_untold_flying(was, before)) {
    now.spans.get(before.live_until) == row.time
  } else {
    identical(now.spans, was.spans)
  }

  // Such flying isn't forgotten before then. A replay that shows a missing resume is a sign of it.
  until: Millis? = if is_live {
    none
  } else if shows_a_missing_resume(was, row, before) {
    max(before.replay_from, was.until else 0)
  } else {
    was.until
  }

  has_spans and now.until == until and every from: Millis {
    if was.spans.has(from) { now.spans.has(from) }
  }
}

spec fn is_begun_again(row: Row, before: Holds) -> Bool {
  row.time > before.live_until and match row.event {
    :action(:pause) => before.is_paused
    :action(:replay) => before.is_replaying
    else => false
  }
}

// Whether flying may have been lost at a time that isn't yet noted for this hold.
spec fn has_untold_flying(flying: LostFlying, before: Holds) -> Bool {
  flying.until is some(until) and until > (flying.spans.get(before.live_until) else -1)
}

// Whether a replay ends a pause with a resume that's timed after the pause and before the replay.
spec fn shows_a_missing_resume(flying: LostFlying, row: Row, before: Holds) -> Bool {
  paused_at = flying.spans.get(before.live_until) else before.live_until
  row.event is :action(:resume)
    and before.is_paused
    and before.is_replaying
    and paused_at < row.time < before.replay_from
}
