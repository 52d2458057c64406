// Gathers what has happened since the last live sample, for the next one to settle.
import ./holds { Holds }
import ./log { Flags, Millis, Row }

// Nothing is known of what was flown in a longer silence.
const longest_step_ms = 10_000

pub data Step {
  live_ms: Millis = 0,

  // After a resume that may only have been a recorded one, the real one may still come. This is
  // what live_ms was then.
  doubted_ms: Millis? = none,

  has_acted: Bool = false,              // the instructor has done something
  may_have_moved: Bool = false,         // a replay had a reposition, which may be a recorded one
  has_lost_a_reposition: Bool = false,  // a damaged row outside any replay had one
  flagged: Flags? = none,               // the flags of the latest flagged row
}

// `before` is the holds before this row. A repeat is an action in a replay that has the time of the
// same one outside it.
pub fn Step.after(self, row: Row, before: Holds, is_repeat: Bool) -> Step {
  spec is_resume = row.event is :action(:resume)

  // No time passes in a hold, even on its closing row. If a resume comes while another is in doubt,
  // then the pause went on, and none of the time since counts.
  claim result.live_ms
    == if is_resume and not before.is_paused and @doubted_ms is some(ms) {
      ms
    } else if before.is_paused or before.is_replaying {
      @live_ms
    } else {
      @live_ms + row.time - before.live_until
    }

  // A resume that's a repeat is in doubt until the next one.
  claim result.doubted_ms
    == if not is_resume { @doubted_ms } else if is_repeat { result.live_ms } else { none }

  // Any action is remembered, and so is a reposition in a replay. Nothing is forgotten.
  claim result.has_acted == (@has_acted or row.event is :action(_))
  claim result.may_have_moved
    == (@may_have_moved or (before.is_replaying and row.event is :action(:reposition)))
  claim result.has_lost_a_reposition == @has_lost_a_reposition and result.flagged == @flagged

  var next = self
  if before.is_live() { next.live_ms += row.time - before.live_until }
  :action(action) = row.event else return next
  next.has_acted = true
  if action is :reposition and before.is_replaying { next.may_have_moved = true }
  if action is :resume {
    if not before.is_paused and @doubted_ms is some(ms) { next.live_ms = ms }
    next.doubted_ms = if is_repeat { next.live_ms } else { none }
  }

  next
}

// The next live sample settles a damaged row's reposition.
pub fn Step.after_lost_reposition(self, is_in_a_replay: Bool) -> Step {
  claim result == Step {
    ..self,
    has_acted: true,
    may_have_moved: @may_have_moved or is_in_a_replay,
    has_lost_a_reposition: @has_lost_a_reposition or not is_in_a_replay,
  }

  var next = Step { ..self, has_acted: true }
  if is_in_a_replay { next.may_have_moved = true } else { next.has_lost_a_reposition = true }
  next
}

pub fn Step.is_across_flags(self) -> Bool { @flagged is not none }

pub fn Step.is_silence(self) -> Bool { @live_ms > longest_step_ms and not @is_across_flags() }

// A silence has no time, since if the aircraft hasn't moved in it, the logger was paused.
pub fn Step.flown_ms(self) -> u32 {
  if @is_silence() or @is_across_flags() { 0 } else { u32(@live_ms) }
}

pub fn Step.has_distance(self) -> Bool { not @may_have_moved and not @is_across_flags() }
