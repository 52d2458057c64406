// Follows the pauses and replays that have lost an action. A lost start may refuse the log, since
// held rows would pass for flight. A lost end gets a warning, since flown ones would go uncounted.
import ./holds { Holds }
import ./log { Action, Millis, Row }

pub type LostActions {
  pub readonly starts: LostStarts = LostStarts {},
  pub readonly ends: LostEnds = LostEnds {},
}

pub fn LostActions.new() -> LostActions { LostActions {} }

// Takes the actions that a damaged row may have had. It may show several.
pub fn LostActions.add(edit self, line: Int, shown: [Action], holds: Holds) {
  claim has_same_warnings(old @ends, @ends)

  if shown.has(:pause) { @starts.lose_pause(line, holds) }
  if shown.has(:replay) and not holds.is_replaying {
    @starts.replay_line = @starts.replay_line else line
  }

  if shown.has(:resume) and (holds.is_paused or @starts.pause is not none) {
    (@ends.pause_may_be_over, @ends.has_lost_one) = (true, true)
  }

  if shown.has(:replay_end) and holds.is_replaying {
    (@ends.replay_may_be_over, @ends.has_lost_one) = (true, true)
  }
}

// Takes every row that's kept, even one that's only shown again, with the holds on each side of it.
pub fn LostActions.follow(edit self, row: Row, before: Holds, after: Holds) {
  proved require is_obeyed_if_live(row, before, after)
  claim notes_lost_flying(old @ends, @ends, row, before, after)

  author = author_of(row, after, @ends.replay_may_be_over)
  @starts.follow(row, before, after, author)
  @ends.note_flying(row, before, after)
  @ends.revise(row, before, after, author, @starts.has_mended_a_pause)
}

// Who took an action, as far as its time can tell.
type Author =
  | instructor
  | maybe_this_replay  // the replay that's on may only be showing it
  | maybe_any_replay   // after a lost replay_end, nobody knows when the latest replay began

fn author_of(row: Row, holds: Holds, replay_may_be_over: Bool) -> Author {
  if replay_may_be_over { return :maybe_any_replay }
  if holds.replay_covers(row.time) { :maybe_this_replay } else { :instructor }
}

// The damaged rows that may have begun a hold which nothing has ended yet.
pub type LostStarts {
  pause: LostPause? = none,
  replay_line: Int? = none,

  // The line of the first such row that a live sample came after. That may not have been flown, so
  // the log is refused.
  pub readonly hiding_line: Int? = none,

  has_mended_a_pause: Bool = false,  // a resume has ended some earlier lost pause
  pairing: Pairing = Pairing {},
}

data LostPause {
  line: Int,
  since: Millis,                        // the last time before it at which the simulator was live
  is_alone_in_replay: Bool,             // it came in the latest replay, and no other has been lost
  has_passed_for_flight: Bool = false,  // some of its time has, so no resume can mend it
}

fn LostStarts.lose_pause(edit self, line: Int, holds: Holds) {
  claim @pause is some(lost) and (holds.is_replaying or not lost.is_alone_in_replay)

  @pairing.is_tangled = true
  @pause = match @pause {
    none => LostPause { line, since: holds.live_until, is_alone_in_replay: holds.is_replaying }
    some(first) => LostPause { ..first, is_alone_in_replay: false }
  }
}

fn LostStarts.follow(edit self, row: Row, before: Holds, after: Holds, author: Author) {
  proved require if after.is_replaying and row.time <= after.replay_from {
    author is not :instructor
  }

  // A live sample after a lost start is never forgotten, and nothing else is held against the log.
  claim (@hiding_line is not none)
    == (old @hiding_line is not none
      or (after.is_live()
        and row.event is :sample(_)
        and (old @pause is not none or old @replay_line is not none)))

  // Nothing that a replay may be showing ends a pause that was lost outside it.
  claim if old @pause is some(lost)
      and not lost.is_alone_in_replay
      and after.is_replaying
      and row.time <= after.replay_from {
    @pause is some(still) and still.line == lost.line and not still.is_alone_in_replay
  }

  match row.event {
    :sample(_) => if after.is_live() {
      @hiding_line = @hiding_line else @pause?.line else @replay_line
    }
    :action(:resume) => if @is_pause_ended_by(row.time, author) {
      (@pause, @has_mended_a_pause) = (none, true)
    }
    :action(:replay) => if edit @pause is some(lost) {
      lost.is_alone_in_replay = false
      lost.has_passed_for_flight = after.live_until > lost.since
    }
    :action(:replay_end) => @replay_line = none
    :action(:pause | :reposition) => {}
  }

  @pairing.follow(row, before)
}

fn LostStarts.is_pause_ended_by(self, resume: Millis, author: Author) -> Bool {
  lost = @pause else return false
  not lost.has_passed_for_flight and match author {
    :instructor => true
    :maybe_this_replay => lost.is_alone_in_replay and @pairing.lacks_pause_of(resume)
    :maybe_any_replay => false
  }
}

// Pairs resumes with their pauses, to tell when a replay shows one without the other.
data Pairing {
  // Whether the pause that's on was begun in a replay, or has since met a damaged pause or a
  // replay's own. Its resume may then be recorded without it.
  is_tangled: Bool = false,

  resumes: Set<Millis> = Set(),  // the times of those that ended any other pause outside a replay
  showing: Showing = :nothing_yet,  // how far the latest replay has got
}

type Showing = nothing_yet | flight | a_pause

fn Pairing.follow(edit self, row: Row, before: Holds) {
  match row.event {
    :sample(_) => if @showing is :nothing_yet { @showing = :flight }
    :action(:replay) => @showing = :nothing_yet
    :action(:pause) => (@showing, @is_tangled) = (:a_pause, before.is_replaying)
    :action(:resume) => {
      @showing = :flight
      @is_tangled = @is_tangled or before.is_replaying
      if before.is_paused and not @is_tangled { @resumes.add(row.time) }
    }
    :action(:replay_end | :reposition) => {}
  }
}

// Whether a replay that shows this resume next should first have shown its pause.
fn Pairing.lacks_pause_of(self, resume: Millis) -> Bool {
  @showing is :flight and @resumes.has(resume)
}

// The holds that may have lost their end, and the flying that they may have hidden.
pub type LostEnds {
  // These are about the pause or the replay that still seems to be on.
  pause_may_be_over: Bool = false,
  replay_may_be_over: Bool = false,

  has_lost_one: Bool = false,  // at any time so far

  // While the simulator seems to be held, the latest time at which it may really have been flying.
  pub readonly flown_until: Millis? = none,

  // For each hold to warn of, when the flight stopped, and when the hold was begun again or else
  // the simulator was live.
  pub readonly spans: Map<Millis, Millis> = Map(),
}
  claim every from, to in @spans { from <= to }

fn LostEnds.note_flying(edit self, row: Row, before: Holds, after: Holds) {
  proved require is_obeyed_if_live(row, before, after)
  claim notes_lost_flying(old self, self, row, before, after)

  stopped = before.live_until
  noted = @spans.get(stopped)
  if after.is_live() {
    if @flown_until.take() is some(until) and (noted.map(end => end < until) else true) {
      @spans[stopped] = row.time
    }

    return
  }

  match row.event {
    :sample(_) => if @pause_may_be_over or @replay_may_be_over { @extend_to(row.time) }
    :action(:pause) => if before.is_paused and row.time > stopped { @spans[stopped] = row.time }
    :action(:replay) => if before.is_replaying and row.time > stopped { @spans[stopped] = row.time }

    // A replay can only show a resume from within this pause if the log has lost it.
    :action(:resume) => {
      is_within_pause = before.is_paused and (noted else stopped) < row.time < before.replay_from
      if before.is_replaying and is_within_pause { @extend_to(before.replay_from) }
    }
    :action(:replay_end | :reposition) => {}
  }
}

fn LostEnds.extend_to(edit self, time: Millis) { @flown_until = max(time, @flown_until else time) }

// Decides again whether the pause or the replay that seems to be on may be over.
fn LostEnds.revise(
  edit self,
  row: Row,
  before: Holds,
  after: Holds,
  author: Author,
  has_mended_a_pause: Bool,
) {
  if after.is_live() { @pause_may_be_over = false }
  match row.event {
    :action(:pause | :resume) if author is :instructor => @pause_may_be_over = false

    // Once an action is lost, a recorded pause may be obeyed as a new one, and its resume ignored.
    :action(:pause) => if (@has_lost_one or has_mended_a_pause)
        and after.is_paused
        and not before.is_paused {
      @pause_may_be_over = true
    }
    :action(:replay | :replay_end) => @replay_may_be_over = false
    :action(:resume | :reposition) | :sample(_) => {}
  }
}

// The terms of the claims.

// Whether a row that leaves the simulator live has been obeyed, and didn't take the time backward.
spec fn is_obeyed_if_live(row: Row, before: Holds, after: Holds) -> Bool {
  if not after.is_paused and not after.is_replaying {
    after == before.after(row) and row.time >= before.live_until
  } else {
    true
  }
}

pub spec fn has_same_warnings(was: LostEnds, now: LostEnds) -> Bool {
  identical(now.spans, was.spans) and now.flown_until == was.flown_until
}

// Whether `now` is `was` with all that the row shows of lost flying, and nothing else.
pub spec fn notes_lost_flying(
  was: LostEnds,
  now: LostEnds,
  row: Row,
  before: Holds,
  after: Holds,
) -> Bool {
  is_live = not after.is_paused and not after.is_replaying

  // A hold that's begun again later may have lost its end, so the time that it hid is kept, for
  // good. So is the time until the simulator is live again, if flying may have been lost beyond
  // that.
  has_spans = if is_begun_again(row, before) or (is_live and has_untold_flying(was, before)) {
    now.spans.get(before.live_until) == row.time
  } else {
    identical(now.spans, was.spans)
  }

  // Such flying isn't forgotten before then. A replay that shows a missing resume is a sign of it,
  // and so is a sample in a hold that may be over.
  until: Millis? = if is_live {
    none
  } else if shows_a_missing_resume(was, row, before) {
    max(before.replay_from, was.flown_until else 0)
  } else if row.event is :sample(_) and (was.pause_may_be_over or was.replay_may_be_over) {
    max(row.time, was.flown_until else 0)
  } else {
    was.flown_until
  }

  has_spans and now.flown_until == until and every from: Millis {
    if was.spans.has(from) { now.spans.has(from) }
  }
}

spec fn is_begun_again(row: Row, before: Holds) -> Bool {
  row.time > before.live_until and match row.event {
    :action(:pause) => before.is_paused
    :action(:replay) => before.is_replaying
    else => false
  }
}

// Whether flying may have been lost at a time that isn't yet noted for this hold.
spec fn has_untold_flying(ends: LostEnds, before: Holds) -> Bool {
  ends.flown_until is some(until) and until > (ends.spans.get(before.live_until) else -1)
}

// Whether a replay ends a pause with a resume that's timed after the pause and before the replay.
spec fn shows_a_missing_resume(ends: LostEnds, row: Row, before: Holds) -> Bool {
  paused_at = ends.spans.get(before.live_until) else before.live_until
  row.event is :action(:resume)
    and before.is_paused
    and before.is_replaying
    and paused_at < row.time < before.replay_from
}
