// Follows a log's pauses and replays. Paused and replayed rows end here, and live ones go on to the
// trail.
import ./log { Action, Flags, Millis, Row }
import ./step { Step }
import ./trail { Cut, Stretch, Trail }

pub table Problem | message: Str {
  time_goes_back  | "time_s goes backward outside a pause or a replay"
  not_paused      | "resume without a pause, so it isn't known which rows were paused"
  not_replaying   | "replay_end without a replay, so it isn't known which rows were replayed"
}

pub type Timeline {
  trail: Trail = Trail.new(),
  step: Step = Step {},
  pub readonly is_paused: Bool = false,
  pub readonly is_replaying: Bool = false,
  pub readonly live_until: Millis = 0,   // the last time at which the simulator was live
  taken: Set<(Millis, Action)> = Set(),  // the actions outside replays, which one may show again
  pub readonly replay_from: Millis = 0,  // when the latest replay began

  // While the simulator seems to be held, the latest time at which it may really have been flying.
  lost_until: Millis? = none,

  // For each hold that may have lost its end, when the flight stopped, and when the hold was begun
  // again or else the simulator was live.
  pub readonly unended: Map<Millis, Millis> = Map(),
} where step.live_ms <= live_until and (step.doubted_ms else 0) <= live_until
  // Flying that may have been lost is settled by the time that the simulator is live again.
  claim @lost_until is none or @is_paused or @is_replaying

pub fn Timeline.new() -> Timeline { Timeline {} }

pub fn Timeline.stretches(self) -> [Stretch] { @trail.stretches }

pub fn Timeline.is_live(self) -> Bool { not @is_paused and not @is_replaying }

pub fn Timeline.ends_in_a_replay(self) -> Bool {
  @is_replaying or (@step.flagged?.is_replaying else false)
}

pub fn Timeline.ends_in_a_pause(self) -> Bool {
  @is_paused or (@step.flagged?.is_paused else false)
}

// Whether an action with this time may be one that a replay shows, even if it isn't known as one.
pub fn Timeline.may_be_recorded(self, time: Millis) -> Bool {
  @is_replaying and time <= @replay_from
}

pub fn Timeline.add(edit self, row: Row) {
  spec was_held = old @is_paused or old @is_replaying
  spec is_new = not is_shown_again(old self, row)
  spec is_late_resume = is_new
    and row.event is :action(:resume)
    and not old @is_paused
    and old @step.doubted_ms is not none

  // A row is refused only if it may hide a pause or a replay.
  claim fails == (is_new and may_hide_a_hold(old self, row))

  // An action that a replay only shows again leaves no trace. Just those that were taken outside a
  // replay can be shown again.
  claim if not is_new { succeeds and identical(self, old self) }
  claim if succeeds {
    every time: Millis {
      every action: Action {
        @taken.has((time, action))
          == ((old @taken).has((time, action))
            or (not old @is_replaying and row.time == time and row.event == :action(action)))
      }
    }
  }

  // A pause or a replay lasts from its own action until the one that ends it.
  claim if succeeds and is_new {
    @is_paused
      == (row.event is :action(:pause) or (old @is_paused and row.event is not :action(:resume)))
  }

  claim if succeeds and is_new {
    @is_replaying
      == (row.event is :action(:replay)
        or (old @is_replaying and row.event is not :action(:replay_end)))
  }

  // One that's begun again later may have lost its end, so the time that it hid is kept, for good.
  // So is the time until the simulator is live again, if flying may have been lost beyond that.
  claim if succeeds
      and is_new
      and (is_begun_again(old self, row)
        or (row.event is :action(_) and @is_live() and has_untold_flying(old self))) {
    @unended.get(old @live_until) == row.time
  } else {
    identical(@unended, old @unended)
  }

  // Such flying isn't forgotten before then. A replay that shows a missing resume is a sign of it.
  claim if succeeds and is_new {
    @lost_until
      == if row.event is :action(_) and @is_live() {
        none
      } else if shows_a_missing_resume(old self, row) {
        max(old @replay_from, old @lost_until else 0)
      } else {
        old @lost_until
      }
  }

  claim if succeeds and is_new {
    @replay_from == if row.event is :action(:replay) { row.time } else { old @replay_from }
  }

  claim every from: Millis {
    if (old @unended).has(from) { @unended.has(from) }
  }

  // A paused or replayed sample leaves no trace, and no time passes, even on the closing row.
  claim if was_held and row.event is :sample(_) { succeeds and identical(self, old self) }
  claim if was_held and not is_late_resume { @step.live_ms == old @step.live_ms }
  claim if succeeds {
    @live_until == if was_held and not @is_live() { old @live_until } else { row.time }
  }

  claim if succeeds and not was_held and not is_late_resume and row.event is :action(_) {
    @step.live_ms == old @step.live_ms + row.time - old @live_until
  }

  // A resume that repeats an earlier one in a replay is in doubt, until the next resume or live
  // sample. If a resume comes first, then the pause went on, and none of the time since counts.
  claim if succeeds and is_late_resume { @step.live_ms == old @step.doubted_ms }
  claim if succeeds and is_new {
    @step.doubted_ms == match row.event {
      :action(:resume) if old @is_replaying and (old @taken).has((row.time, :resume)) =>
        @step.live_ms
      :action(:resume) => none
      :sample(_) if not was_held => none
      else => old @step.doubted_ms
    }
  }

  // No row of a replay touches the flight, whatever it shows and whatever its time.
  claim if old @is_replaying { identical(@trail, old @trail) }

  // A reposition in a replay is remembered until the next live sample.
  claim if succeeds and is_new {
    @step.may_have_moved == match row.event {
      :action(:reposition) if old @is_replaying => true
      :sample(_) if not was_held => false
      else => old @step.may_have_moved
    }
  }

  // So are any action, a damaged row's reposition, and flagged rows.
  claim if succeeds and is_new {
    @step.has_acted == (row.event is :action(_) or (was_held and old @step.has_acted))
  }

  claim if succeeds {
    @step.has_lost_a_reposition
      == (old @step.has_lost_a_reposition and (was_held or row.event is :action(_)))
  }

  claim if succeeds {
    @step.flagged == if not was_held and row.event is :sample(_) { none } else { old @step.flagged }
  }

  // Any other reposition closes the stretch just as it was. No other action touches the flight.
  claim if succeeds and not old @is_replaying and row.event is :action(:reposition) {
    trail.is_cut(old @trail, @trail, :reposition)
  }

  claim if row.event is :action(action) and action is not :reposition {
    identical(@trail, old @trail)
  }

  // A live sample is kept, with the step that led to it, and the next step begins afresh.
  claim if not was_held and row.event is :sample(sample) and row.time >= old @live_until {
    whole = Step { ..old @step, live_ms: old @step.live_ms + row.time - old @live_until }
    succeeds
      and @step == Step {}
      and trail.has_taken(old @trail, @trail, whole, row.time, sample)
      and if whole.flagged is not none { trail.shows_no_move(@trail) }
  }

  if @is_live() { @run_until(row.time) }
  match row.event {
    :sample(sample) => if @is_live() { @trail.add(replace(edit @step, Step {}), row.time, sample) }
    :action(action) => if not @is_recorded(row.time, action) { @act(row.time, action) }
  }
}

pub fn Timeline.add_flagged(edit self, flags: Flags) {
  // A flagged row adds no point and no time, and is remembered until the next live sample.
  claim @step.flagged == flags
    and @live_until == old @live_until
    and @is_paused == old @is_paused
    and @is_replaying == old @is_replaying

  // A slew closes the stretch just as it was, unless it's replayed. No other row touches the
  // flight.
  claim if flags.is_slewing and not flags.is_replaying {
    trail.is_cut(old @trail, @trail, :reposition)
  } else {
    identical(@trail, old @trail)
  }

  claim @step.may_have_moved
    == (old @step.may_have_moved or (flags.is_slewing and flags.is_replaying))
  claim @step.has_lost_a_reposition == old @step.has_lost_a_reposition

  @step.flagged = flags
  if flags.is_slewing { @reposition(flags.is_replaying) }
}

// Takes the reposition of a row that's left out, which the next live sample then settles.
pub fn Timeline.add_lost_reposition(edit self, is_in_a_replay: Bool) {
  claim @step.may_have_moved == (old @step.may_have_moved or is_in_a_replay)
  claim @step.has_lost_a_reposition == (old @step.has_lost_a_reposition or not is_in_a_replay)
  claim identical(@trail, old @trail)

  @step.has_acted = true
  if is_in_a_replay { @step.may_have_moved = true } else { @step.has_lost_a_reposition = true }
}

// Takes a time at which the simulator seems to be held, but may have been flying.
pub fn Timeline.add_lost_flying(edit self, time: Millis) {
  require not @is_live()
  claim @lost_until is some(until) and until >= time and until >= (old @lost_until else 0)

  @lost_until = max(time, @lost_until else time)
}

spec fn is_shown_again(before: Timeline, row: Row) -> Bool {
  before.is_replaying
    and row.event is :action(action)
    and before.taken.has((row.time, action))
    and (row.time < before.live_until or (action is :resume and not before.is_paused))
}

// Whether the row ends what never began, or takes the time backward while the simulator is live.
spec fn may_hide_a_hold(before: Timeline, row: Row) -> Bool {
  has_flown = trail.has_flown(before.trail)
  goes_back = row.time < before.live_until
  match row.event {
    :action(:resume) => (has_flown and not before.is_paused and before.step.doubted_ms is none)
      or (goes_back and not before.is_replaying)
    :action(:replay_end) => not before.is_replaying or (goes_back and not before.is_paused)
    else => goes_back and not before.is_paused and not before.is_replaying
  }
}

spec fn is_begun_again(before: Timeline, row: Row) -> Bool {
  row.time > before.live_until and match row.event {
    :action(:pause) => before.is_paused
    :action(:replay) => before.is_replaying
    else => false
  }
}

// Whether flying may have been lost at a time that isn't yet noted for this hold.
spec fn has_untold_flying(before: Timeline) -> Bool {
  before.lost_until is some(until) and until > (before.unended.get(before.live_until) else -1)
}

// Whether a replay ends a pause with a resume that's timed after the pause and before the replay.
spec fn shows_a_missing_resume(before: Timeline, row: Row) -> Bool {
  paused_at = before.unended.get(before.live_until) else before.live_until
  row.event is :action(:resume)
    and before.is_paused
    and before.is_replaying
    and paused_at < row.time < before.replay_from
}

pub fn Timeline.finish(edit self) {
  spec cut = if old @step.may_have_moved { Cut.reposition } else { Cut.end_of_log }

  // The last stretch isn't lost.
  claim trail.is_cut(old @trail, @trail, cut)

  @trail.cut(if @step.may_have_moved { :reposition } else { :end_of_log })
}

fn Timeline.run_until(edit self, time: Millis) {
  if time < @live_until { fail Problem.time_goes_back }
  (@step.live_ms, @live_until) = (@step.live_ms + time - @live_until, time)
}

// Whether this action is one of a replay's recorded rows. A clock that stands still gives new
// actions the time at which the flight stopped, so a repeat from then on is new if it can be.
fn Timeline.is_recorded(self, time: Millis, action: Action) -> Bool {
  can_be_new = time >= @live_until and (@is_paused or action is not :resume)
  @is_replaying and @taken.has((time, action)) and not can_be_new
}

fn Timeline.act(edit self, time: Millis, action: Action) {
  @step.has_acted = true
  if not @is_replaying { @taken.add((time, action)) }

  noted_until = @unended.get(@live_until)
  is_repeat = (action is :pause and @is_paused) or (action is :replay and @is_replaying)
  if is_repeat and time > @live_until { @unended[@live_until] = time }
  match action {
    :pause => @is_paused = true
    :replay => (@is_replaying, @replay_from) = (true, time)
    :reposition => @reposition(@is_replaying)
    :resume => {
      // Many simulators start out paused, and only log the resume.
      has_flown = not @trail.is_empty()
      if not @is_paused {
        if @step.doubted_ms is some(ms) {
          @step.live_ms = ms
        } else if has_flown {
          fail Problem.not_paused
        }
      }

      // A replay can only show a resume from within this pause if the log has lost it.
      if @is_paused and @is_replaying and (noted_until else @live_until) < time < @replay_from {
        @add_lost_flying(@replay_from)
      }

      @is_paused = false
      @step.doubted_ms = if @is_replaying and @taken.has((time, action)) {
        @step.live_ms
      } else {
        none
      }
    }
    :replay_end => {
      if not @is_replaying { fail Problem.not_replaying }
      @is_replaying = false
    }
  }

  // If this action brought the simulator back to life, the time in between is skipped.
  if not @is_paused and not @is_replaying {
    lost_until = @lost_until.take()
    if time < @live_until { fail Problem.time_goes_back }
    if lost_until is some(until) and (noted_until.map(noted => noted < until) else true) {
      @unended[@live_until] = time
    }

    @live_until = time
  }
}

fn Timeline.reposition(edit self, is_in_a_replay: Bool) {
  if is_in_a_replay { @step.may_have_moved = true } else { @trail.cut(:reposition) }
}
