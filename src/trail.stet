// Cuts the live samples into stretches of unbroken flight. All later work is done on one stretch at
// a time, so no maneuver can span a reposition.
import ./geo { Vector }
import ./log { Millis, Sample }
import ./point { Point }
import ./rates { Rates }
import ./step { Step }

// A busy logger may write its last position again for this long.
const longest_repeat_ms = 2000

// A step has no time if it's across flagged rows, or within one second of a log that has only whole
// seconds. So it's tested for a jump as if it took this long.
const timeless_step_ms = 1000

// How far a step may go beyond what its speed explains, before it's taken for a reposition.
const jump_slack_meters = 50.0
const jump_slack_knots = 60.0
const jump_slack_feet = 30.0
const fastest_climb_feet_per_second = 150.0

// Why a stretch ended. A jump is a reposition that the log didn't mark.
pub type Cut = reposition | jump | gap | end_of_log
pub data Stretch { points: List<Point>, cut: Cut }

pub type Trail {
  pub readonly stretches: List<Stretch> = [],
  points: List<Point> = [],  // the stretch that's still open
  first_here: Size = 0,      // which of those points first had the latest position
}
  // In every stretch, the steps and the clock account for just the flight from point to point.
  claim is_unbroken(@points)
  claim every stretch in @stretches {
    not stretch.points.is_empty() and is_unbroken(stretch.points)
  }

  // A position that's repeated for up to 2 s, at over 15 kt, keeps its ground speed and its track.
  claim keeps_its_speed(@points)
  claim every stretch in @stretches { keeps_its_speed(stretch.points) }
  claim @points.is_empty() or is_at_one_position(@points, @first_here, @points.size - 1)

pub fn Trail.new() -> Trail { Trail {} }

pub fn Trail.is_empty(self) -> Bool { @stretches.is_empty() and @points.is_empty() }

pub fn Trail.add(edit self, step: Step, time: Millis, sample: Sample) {
  claim has_taken(old self, self, step, time, sample)
  claim if step.flagged is not none { shows_no_move(self) }

  // This is the slowest part of a row's work, so it's done once for the jump and the distance.
  meters =
    @points.last().map(last => geo.offset(last.sample.position, sample.position).length()) else 0
  if @cut_before(step, time, sample, meters) is some(why) { @cut(why) }
  next = @next_point(step, time, sample, meters)
  if @points.last()?.sample.position != sample.position { @first_here = @points.size }
  @points.push(next)
}

pub fn Trail.cut(edit self, why: Cut) {
  claim is_cut(old self, self, why)

  if @points.is_empty() { return }
  @stretches.push(Stretch { points: replace(edit @points, []), cut: why })
}

// Why the open stretch can't go on to this sample, if it can't.
fn Trail.cut_before(self, step: Step, time: Millis, sample: Sample, meters: F64) -> Cut? {
  last = try @points.last()
  is_in_one_second = time == last.time and time % 1000 == 0 and not step.has_acted
  tested_ms = if step.is_across_flags() or is_in_one_second {
    timeless_step_ms
  } else {
    step.flown_ms()
  }

  has_jumped = is_jump(last.sample, sample, meters, tested_ms)
  if step.may_have_moved and (has_jumped or last.sample.is_on_ground != sample.is_on_ground) {
    return :reposition
  }

  if has_jumped {
    return if step.is_silence() { :gap } else { :jump }
  }

  if step.has_lost_a_reposition { :reposition } else { none }
}

fn Trail.next_point(self, step: Step, time: Millis, sample: Sample, meters: F64) -> Point {
  last = @points.last() else return Point { time, sample }
  step_ms = step.flown_ms()
  clock = last.clock + step_ms

  // Nobody knows how long a move took across flagged rows, even if the log's clock stood still, or
  // if a silence or a pause filled its whole step.
  is_untimed = step.is_across_flags() or (step_ms == 0 and time != last.time)

  // A step that took no time keeps the last rates. One that only lacks its distance has its own, or
  // a landing roll would seem to stop.
  measured: Rates? = if step_ms > 0 { rates.measure(@points, sample, clock) } else { none }
  is_brief_repeat = sample.position == last.sample.position
    and clock - @points[@first_here].clock <= longest_repeat_ms
  keeps_velocity = is_brief_repeat and not last.is_slow()
  Point {
    time,
    sample,
    step_ms,
    step_mm: if step.has_distance() { geo.whole(meters * 1000) } else { 0 },
    clock,
    velocity: if keeps_velocity { last.velocity } else { measured?.velocity else last.velocity },
    sink_fpm: measured?.sink_fpm else last.sink_fpm,
    untimed_steps: if is_untimed { last.untimed_steps + 1 } else { last.untimed_steps },
  }
}

// Doubling the speed allows for true airspeed and for a simulator that runs fast.
fn is_jump(from: Sample, to: Sample, meters: F64, step_ms: Millis) -> Bool {
  seconds = F64(step_ms) / 1000
  knots = 2 * F64(max(from.speed.abs(), to.speed.abs())) + jump_slack_knots
  meters > knots * geo.knot * seconds + jump_slack_meters
    or log.feet_lost(from, to).abs() > fastest_climb_feet_per_second * seconds + jump_slack_feet
}

// The terms of the claims. They repeat the numbers, so that a slip in a constant is caught.

// Whether the sample is kept, and so is every earlier point. If the stretch goes on, the step has
// the live time, or none after a silence of over 10 s. It has no distance after a reposition in a
// replay, and neither across flagged rows.
pub spec fn has_taken(
  before: Trail,
  after: Trail,
  step: Step,
  time: Millis,
  sample: Sample,
) -> Bool {
  added = after.points.last() else return false
  is_across = step.flagged is not none
  is_gap = step.live_ms > 10_000 and not is_across
  step_ms = if is_gap or is_across { 0 } else { step.live_ms }
  is_marked = step.may_have_moved

  // A step across flagged rows, or within one whole second and with no action in it, has to be one
  // that can be flown in 1 s. After a reposition in a replay, the wheel contact has to be the same.
  is_in_one_second = before.points.last()?.time == time and time % 1000 == 0 and not step.has_acted
  can_go_on = before.points.last() is some(from)
    and not is_jump(
      from.sample,
      sample,
      meters_between(from.sample, sample),
      if is_across or is_in_one_second { 1000 } else { step_ms },
    )
    and (not is_marked or from.sample.is_on_ground == sample.is_on_ground)

  // After a damaged row's reposition outside a replay, the sample always opens a stretch.
  goes_on = can_go_on and not step.has_lost_a_reposition
  why: Cut = if is_marked or can_go_on { :reposition } else if is_gap { :gap } else { :jump }
  added.time == time
    and identical(added.sample, sample)
    and if goes_on and before.points.last() is some(last) {
      identical(after.points, before.points + [added])
        and identical(after.stretches, before.stretches)
        and added.step_ms == step_ms
        and added.step_mm
          == if is_marked or is_across { 0 } else { millimeters_between(last.sample, sample) }
    } else {
      after.points.size == 1
        and identical(after.stretches, closed(before.stretches, before.points, why))
    }
}

// Whether the latest point shows nothing for its step, however the aircraft moved: no more time, no
// distance, and either the rates of the point before or none.
pub spec fn shows_no_move(trail: Trail) -> Bool {
  added = trail.points.last() else return false
  added.step_ms == 0
    and added.step_mm == 0
    and if trail.points.size > 1 {
      last = trail.points[trail.points.size - 2]
      identical(added.velocity, last.velocity)
        and added.sink_fpm == last.sink_fpm
        and added.untimed_steps > last.untimed_steps
    } else {
      identical(added.velocity, Vector { east: 0, north: 0 }) and added.sink_fpm == 0
    }
}

// Whether the open stretch has been closed just as it was.
pub spec fn is_cut(before: Trail, after: Trail, why: Cut) -> Bool {
  after.points.is_empty()
    and identical(after.stretches, closed(before.stretches, before.points, why))
}

pub spec fn has_flown(trail: Trail) -> Bool { trail.stretches.size > 0 or trail.points.size > 0 }

spec fn meters_between(from: Sample, to: Sample) -> F64 {
  geo.offset(from.position, to.position).length()
}

spec fn millimeters_between(from: Sample, to: Sample) -> Int {
  geo.whole(meters_between(from, to) * 1000)
}

spec fn closed(stretches: [Stretch], points: List<Point>, cut: Cut) -> [Stretch] {
  if points.is_empty() { stretches } else { stretches + [Stretch { points, cut }] }
}

// The first point has no time and no distance.
spec fn is_unbroken(points: [Point]) -> Bool {
  first = points.first() else return true
  first.step_ms == 0 and first.step_mm == 0 and first.clock == 0 and follows_on(points)
}

// A step has the distance from the point before or none, and the clock goes on by just its time.
pub spec fn follows_on(points: [Point]) -> Bool {
  every at in 1..points.size {
    points[at].clock == points[at - 1].clock + points[at].step_ms
      and (points[at].step_mm == 0
        or points[at].step_mm == millimeters_between(points[at - 1].sample, points[at].sample))
  }
}

spec fn keeps_its_speed(points: [Point]) -> Bool {
  every at in 1..points.size {
    every first in 0..at {
      if is_at_one_position(points, first, at)
          and points[at].clock - points[first].clock <= 2000
          and points[at - 1].velocity.length() > 15.0 * geo.knot {
        identical(points[at].velocity, points[at - 1].velocity)
      }
    }
  }
}

// Whether `first` is a position's first point, and all the points up to `last` repeat it.
spec fn is_at_one_position(points: [Point], first: Int, last: Int) -> Bool {
  0 <= first <= last < points.size
    and (first == 0 or points[first].sample.position != points[first - 1].sample.position)
    and every at in first + 1..=last {
      points[at].sample.position == points[at - 1].sample.position
    }
}
