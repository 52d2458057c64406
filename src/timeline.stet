// Sorts a log's rows by whether the simulator was live. Paused and replayed rows end here, and live
// samples go on to the trail.
import ./holds { Holds }
import ./log { Action, Flags, Millis, Row }
import ./lost { LostActions }
import ./step { Step }
import ./trail { Cut, Stretch, Trail }

pub type Timeline {
  pub readonly holds: Holds = Holds {},
  pub readonly lost: LostActions = LostActions.new(),
  taken: Set<(Millis, Action)> = Set(),  // the actions outside replays, which one may show again
  step: Step = Step {},
  trail: Trail = Trail.new(),
}
  // A step never has more time than the log has.
  claim @step.live_ms <= @holds.live_until and (@step.doubted_ms else 0) <= @holds.live_until

  // Flying that may have been lost is settled by the time that the simulator is live again.
  claim @lost.ends.flown_until is none or @holds.is_paused or @holds.is_replaying

pub fn Timeline.new() -> Timeline { Timeline {} }

pub fn Timeline.stretches(self) -> [Stretch] { @trail.stretches }

pub fn Timeline.ends_in_a_replay(self) -> Bool {
  @holds.is_replaying or (@step.flagged?.is_replaying else false)
}

pub fn Timeline.ends_in_a_pause(self) -> Bool {
  @holds.is_paused or (@step.flagged?.is_paused else false)
}

pub fn Timeline.add(edit self, row: Row) {
  spec is_new = not is_shown_again(old self, row)
  spec is_held_sample =
    row.event is :sample(_) and (old @holds.is_paused or old @holds.is_replaying)

  // A row is refused only if it may hide a pause or a replay, and then it changes nothing.
  claim fails == (is_new and may_hide_a_hold(old self, row))
  claim if fails { identical(self, old self) }

  // A held sample changes nothing of the flight, and nor does an action that's only shown again.
  claim if is_held_sample or not is_new { identical(self, Timeline { ..old self, lost: @lost }) }
  claim if not is_new { lost.has_same_warnings(old @lost.ends, @lost.ends) }

  // Any other action or sample is obeyed, and no sign of lost flying is missed.
  claim if succeeds and is_new { has_obeyed(old self, self, row) }
  claim if succeeds {
    lost.notes_lost_flying(old @lost.ends, @lost.ends, row, old @holds, @holds)
  }

  // A recorded action isn't obeyed, but it still shows how far its replay has got.
  is_repeat = @is_repeat(row)
  if is_repeat and not @holds.allows_as_new(row) {
    @lost.follow(row, @holds, @holds)
    return
  }

  // Many simulators start out paused, and only log the resume.
  resume_needs_a_pause = not @trail.is_empty() and @step.doubted_ms is none
  if @holds.refusal(row, resume_needs_a_pause) is some(problem) { fail problem }

  before = @holds
  @step = @step.after(row, before, is_repeat)
  @holds = before.after(row)
  match row.event {
    :sample(sample) => if before.is_live() {
      @trail.add(replace(edit @step, Step {}), row.time, sample)
    }
    :action(action) => if not before.is_replaying {
      @taken.add((row.time, action))
      if action is :reposition { @trail.cut(:reposition) }
    }
  }

  @lost.follow(row, before, @holds)
}

// Whether this row is an action in a replay that has the time of the same one outside it.
fn Timeline.is_repeat(self, row: Row) -> Bool {
  @holds.is_replaying and row.event is :action(action) and @taken.has((row.time, action))
}

pub fn Timeline.add_flagged(edit self, flags: Flags) {
  // A flagged row adds no point and no time, and is remembered until the next live sample.
  claim @holds == old @holds
    and @step == Step {
      ..old @step,
      flagged: flags,
      may_have_moved: old @step.may_have_moved or (flags.is_slewing and flags.is_replaying),
    }

  // A slew closes the stretch, unless it's replayed. No other row touches the flight.
  claim if flags.is_slewing and not flags.is_replaying {
    trail.is_cut(old @trail, @trail, :reposition)
  } else {
    identical(@trail, old @trail)
  }

  @step.flagged = flags
  if not flags.is_slewing { return }
  if flags.is_replaying { @step.may_have_moved = true } else { @trail.cut(:reposition) }
}

// Takes the actions that a row which is left out may have had.
pub fn Timeline.add_lost_actions(edit self, line: Int, shown: [Action]) {
  claim identical(@trail, old @trail) and @holds == old @holds
  claim @step
    == if shown.has(:reposition) {
      (old @step).after_lost_reposition(@holds.is_replaying)
    } else {
      old @step
    }

  if shown.has(:reposition) { @step = @step.after_lost_reposition(@holds.is_replaying) }
  @lost.add(line, shown, @holds)
}

// Takes the flags that can still be read in an export's row which is left out.
pub fn Timeline.add_lost_flags(edit self, flags: Flags) {
  spec moved = if flags.is_slewing {
    (old @step).after_lost_reposition(flags.is_replaying)
  } else {
    old @step
  }

  claim identical(@trail, old @trail) and @holds == old @holds
  claim @step == Step { ..moved, flagged: @step.flagged }

  if flags.is_slewing { @step = @step.after_lost_reposition(flags.is_replaying) }
  if flags.is_paused or flags.is_replaying { @add_flagged(Flags { ..flags, is_slewing: false }) }
}

pub fn Timeline.finish(edit self) {
  spec cut = if old @step.may_have_moved { Cut.reposition } else { Cut.end_of_log }

  // The last stretch isn't lost.
  claim trail.is_cut(old @trail, @trail, cut)

  @trail.cut(if @step.may_have_moved { :reposition } else { :end_of_log })
}

// The terms of the claims.

spec fn repeats_an_action(lesson: Timeline, row: Row) -> Bool {
  lesson.holds.is_replaying
    and row.event is :action(action)
    and lesson.taken.has((row.time, action))
}

spec fn is_shown_again(lesson: Timeline, row: Row) -> Bool {
  repeats_an_action(lesson, row)
    and (row.time < lesson.holds.live_until
      or (row.event is :action(:resume) and not lesson.holds.is_paused))
}

// Whether the row ends what never began, or takes the time backward while the simulator is live.
spec fn may_hide_a_hold(lesson: Timeline, row: Row) -> Bool {
  before = lesson.holds
  goes_back = row.time < before.live_until
  match row.event {
    :action(:resume) => (trail.has_flown(lesson.trail)
        and not before.is_paused
        and lesson.step.doubted_ms is none)
      or (goes_back and not before.is_replaying)
    :action(:replay_end) => not before.is_replaying or (goes_back and not before.is_paused)
    else => goes_back and not before.is_paused and not before.is_replaying
  }
}

// Whether the row has had its effect on the holds, the step and the flight, and no other.
spec fn has_obeyed(was: Timeline, now: Timeline, row: Row) -> Bool {
  before = was.holds
  whole = was.step.after(row, before, repeats_an_action(was, row))

  // A live sample is kept, with the step that led to it, and the next step begins afresh. A
  // reposition outside a replay closes the stretch. No other row touches the flight.
  has_flight = match row.event {
    :sample(sample) if not before.is_paused and not before.is_replaying => now.step == Step {}
      and trail.has_taken(was.trail, now.trail, whole, row.time, sample)
      and if whole.flagged is not none { trail.shows_no_move(now.trail) }
    :action(:reposition) if not before.is_replaying =>
      now.step == whole and trail.is_cut(was.trail, now.trail, :reposition)
    else => now.step == whole and identical(now.trail, was.trail)
  }

  // Just the actions that were taken outside a replay can be shown again.
  has_actions = every time: Millis {
    every action: Action {
      is_this_row = not before.is_replaying and row.time == time and row.event == :action(action)
      now.taken.has((time, action)) == (was.taken.has((time, action)) or is_this_row)
    }
  }

  now.holds == before.after(row) and has_flight and has_actions
}
