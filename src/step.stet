// Gathers what has happened since the last live sample, for the next one to settle.
import ./log { Flags, Millis }

// Nothing is known of what was flown in a longer silence.
const longest_step_ms = 10_000

pub data Step {
  live_ms: Millis = 0,

  // After a resume that may only have been a recorded one, the real one may still come. This is
  // what live_ms was then.
  doubted_ms: Millis? = none,

  has_acted: Bool = false,              // the instructor has done something
  may_have_moved: Bool = false,         // a replay had a reposition, which may be a recorded one
  has_lost_a_reposition: Bool = false,  // a damaged row outside any replay had one
  flagged: Flags? = none,               // the flags of the latest flagged row
}

pub fn Step.is_across_flags(self) -> Bool { @flagged is not none }

pub fn Step.is_silence(self) -> Bool { @live_ms > longest_step_ms and not @is_across_flags() }

// A silence has no time, since if the aircraft hasn't moved in it, the logger was paused.
pub fn Step.flown_ms(self) -> u32 {
  if @is_silence() or @is_across_flags() { 0 } else { u32(@live_ms) }
}

pub fn Step.has_distance(self) -> Bool { not @may_have_moved and not @is_across_flags() }
