// Cuts a log into stretches of live, unbroken flight. Paused and replayed rows end here, and all
// later work is done on one stretch at a time, so no maneuver can span a reposition.
import ./geo { Vector }
import ./log { Action, Millis, Row, Sample }
import ./point { Point }
import ./rates

// Nothing is known of what was flown in a longer silence.
const longest_step_ms = 10_000

// A busy logger may write its last position again for this long.
const longest_repeat_ms = 2000

// A step has no time if it's across flagged rows, or within one second of a log that has only whole
// seconds. So it's tested for a jump as if it took this long.
const timeless_step_ms = 1000

// How far a step may go beyond what its speed explains, before it's taken for a reposition.
const jump_slack_meters = 50.0
const jump_slack_knots = 60.0
const jump_slack_feet = 30.0
const fastest_climb_feet_per_second = 150.0

// Why a stretch ended. A jump is a reposition that the log didn't mark.
pub type Cut = reposition | jump | gap | end_of_log
pub data Stretch { points: List<Point>, cut: Cut }

// What a simulator's own export says of a row that isn't live.
pub data Flags { is_paused: Bool = false, is_replaying: Bool = false, is_slewing: Bool = false }

pub table Problem | message: Str {
  time_goes_back  | "time_s goes backward outside a pause or a replay"
  not_paused      | "resume without a pause, so it isn't known which rows were paused"
  not_replaying   | "replay_end without a replay, so it isn't known which rows were replayed"
}

pub type Timeline {
  pub readonly stretches: List<Stretch> = [],
  pub readonly is_paused: Bool = false,
  pub readonly is_replaying: Bool = false,
  pub readonly live_until: Millis = 0,   // the last time at which the simulator was live
  points: List<Point> = [],              // the stretch that's still open
  first_here: Size = 0,                  // which of those points first had the latest position
  live_ms: Millis = 0,                   // live time since the last point
  taken: Set<(Millis, Action)> = Set(),  // the actions outside replays, which one may show again

  // From a resume that may only have been a recorded one until the next live sample, the real one
  // may still come. This is what live_ms was then.
  doubted_ms: Millis? = none,

  // Since the last live sample, a replay had a reposition that may only have been a recorded one.
  may_have_moved: Bool = false,

  // Since the last live sample, a damaged row outside any replay had a reposition.
  has_lost_a_reposition: Bool = false,

  // Since the last live sample, the instructor has done something.
  has_acted: Bool = false,

  // From a flagged row until the next live sample, the flags of the latest one.
  flagged: Flags? = none,

  pub readonly replay_from: Millis = 0,  // when the latest replay began

  // While the simulator seems to be held, the latest time at which it may really have been flying.
  lost_until: Millis? = none,

  // For each hold that may have lost its end, when the flight stopped, and when the hold was begun
  // again or else the simulator was live.
  pub readonly unended: Map<Millis, Millis> = Map(),
} where live_ms <= live_until and (doubted_ms else 0) <= live_until
  // In every stretch, the steps and the clock account for just the flight from point to point.
  claim is_unbroken(@points)
  claim every stretch in @stretches {
    not stretch.points.is_empty() and is_unbroken(stretch.points)
  }

  // A position that's repeated for up to 2 s, at over 15 kt, keeps its ground speed and its track.
  claim keeps_its_speed(@points)
  claim every stretch in @stretches { keeps_its_speed(stretch.points) }
  claim @points.is_empty() or is_at_one_position(@points, @first_here, @points.size - 1)

  // Flying that may have been lost is settled by the time that the simulator is live again.
  claim @lost_until is none or @is_paused or @is_replaying

pub fn Timeline.new() -> Timeline { Timeline {} }

pub fn Timeline.is_live(self) -> Bool { not @is_paused and not @is_replaying }

pub fn Timeline.ends_in_a_replay(self) -> Bool {
  @is_replaying or (@flagged?.is_replaying else false)
}

pub fn Timeline.ends_in_a_pause(self) -> Bool { @is_paused or (@flagged?.is_paused else false) }

// Whether an action with this time may be one that a replay shows, even if it isn't known as one.
pub fn Timeline.may_be_recorded(self, time: Millis) -> Bool {
  @is_replaying and time <= @replay_from
}

pub fn Timeline.add(edit self, row: Row) {
  spec was_held = old @is_paused or old @is_replaying
  spec is_new = not is_shown_again(old self, row)
  spec is_late_resume =
    is_new and row.event is :action(:resume) and not old @is_paused and old @doubted_ms is not none

  // A row is refused only if it may hide a pause or a replay.
  claim fails == (is_new and may_hide_a_hold(old self, row))

  // An action that a replay only shows again leaves no trace. Just those that were taken outside a
  // replay can be shown again.
  claim if not is_new { succeeds and identical(self, old self) }
  claim if succeeds {
    every time: Millis {
      every action: Action {
        @taken.has((time, action))
          == ((old @taken).has((time, action))
            or (not old @is_replaying and row.time == time and row.event == :action(action)))
      }
    }
  }

  // A pause or a replay lasts from its own action until the one that ends it.
  claim if succeeds and is_new {
    @is_paused
      == (row.event is :action(:pause) or (old @is_paused and row.event is not :action(:resume)))
  }

  claim if succeeds and is_new {
    @is_replaying
      == (row.event is :action(:replay)
        or (old @is_replaying and row.event is not :action(:replay_end)))
  }

  // One that's begun again later may have lost its end, so the time that it hid is kept, for good.
  // So is the time until the simulator is live again, if flying may have been lost beyond that.
  claim if succeeds
      and is_new
      and (is_begun_again(old self, row)
        or (row.event is :action(_) and @is_live() and has_untold_flying(old self))) {
    @unended.get(old @live_until) == row.time
  } else {
    identical(@unended, old @unended)
  }

  // Such flying isn't forgotten before then. A replay that shows a missing resume is a sign of it.
  claim if succeeds and is_new {
    @lost_until
      == if row.event is :action(_) and @is_live() {
        none
      } else if shows_a_missing_resume(old self, row) {
        max(old @replay_from, old @lost_until else 0)
      } else {
        old @lost_until
      }
  }

  claim if succeeds and is_new {
    @replay_from == if row.event is :action(:replay) { row.time } else { old @replay_from }
  }

  claim every from: Millis {
    if (old @unended).has(from) { @unended.has(from) }
  }

  // A paused or replayed sample leaves no trace, and no time passes, even on the closing row.
  claim if was_held and row.event is :sample(_) { succeeds and identical(self, old self) }
  claim if was_held and not is_late_resume { @live_ms == old @live_ms }
  claim if succeeds {
    @live_until == if was_held and not @is_live() { old @live_until } else { row.time }
  }

  claim if succeeds and not was_held and not is_late_resume and row.event is :action(_) {
    @live_ms == old @live_ms + row.time - old @live_until
  }

  // A resume that repeats an earlier one in a replay is in doubt, until the next resume or live
  // sample. If a resume comes first, then the pause went on, and none of the time since counts.
  claim if succeeds and is_late_resume { @live_ms == old @doubted_ms }
  claim if succeeds and is_new {
    @doubted_ms == match row.event {
      :action(:resume) if old @is_replaying and (old @taken).has((row.time, :resume)) => @live_ms
      :action(:resume) => none
      :sample(_) if not was_held => none
      else => old @doubted_ms
    }
  }

  // No row of a replay touches the flight, whatever it shows and whatever its time.
  claim if old @is_replaying {
    identical(@points, old @points) and identical(@stretches, old @stretches)
  }

  // A reposition in a replay is remembered until the next live sample.
  claim if succeeds and is_new {
    @may_have_moved == match row.event {
      :action(:reposition) if old @is_replaying => true
      :sample(_) if not was_held => false
      else => old @may_have_moved
    }
  }

  // So are any action, a damaged row's reposition, and flagged rows.
  claim if succeeds and is_new {
    @has_acted == (row.event is :action(_) or (was_held and old @has_acted))
  }

  claim if succeeds {
    @has_lost_a_reposition == (old @has_lost_a_reposition and (was_held or row.event is :action(_)))
  }

  claim if succeeds {
    @flagged == if not was_held and row.event is :sample(_) { none } else { old @flagged }
  }

  // Any other reposition closes the stretch just as it was. No other action touches the flight.
  claim if succeeds and not old @is_replaying and row.event is :action(:reposition) {
    @points.is_empty() and identical(@stretches, closed(old @stretches, old @points, :reposition))
  }

  claim if row.event is :action(action) and action is not :reposition {
    identical(@points, old @points) and identical(@stretches, old @stretches)
  }

  // A live sample is kept, and so is every earlier point. Its step takes the live time since the
  // last one, or none after a silence of over 10 s. It opens a stretch if that step can't be flown.
  // After a reposition in a replay, it also does if the wheel contact has changed, and otherwise
  // its step has no distance. After flagged rows, the step has no time and no distance, is never a
  // gap, and has to be one that can be flown in 1 s. After a damaged row's reposition outside a
  // replay, it always opens a stretch. A step within one whole second, with no action in it, also
  // has to be one that can be flown in 1 s.
  claim if not was_held and row.event is :sample(sample) and row.time >= old @live_until {
    live_ms = old @live_ms + row.time - old @live_until
    is_across = old @flagged is not none
    is_gap = live_ms > 10_000 and not is_across
    step_ms = if is_gap or is_across { 0 } else { live_ms }
    is_marked = old @may_have_moved
    is_in_one_second =
      (old @points).last()?.time == row.time and row.time % 1000 == 0 and not old @has_acted
    can_go_on = (old @points).last() is some(from)
      and not is_jump(
        from.sample,
        sample,
        if is_across or is_in_one_second { 1000 } else { step_ms },
      )
      and (not is_marked or from.sample.is_on_ground == sample.is_on_ground)
    goes_on = can_go_on and not old @has_lost_a_reposition
    cut: Cut = if is_marked or can_go_on { :reposition } else if is_gap { :gap } else { :jump }
    succeeds
      and @live_ms == 0
      and @points.last() is some(point)
      and point.time == row.time
      and identical(point.sample, sample)
      and if goes_on and (old @points).last() is some(last) {
        identical(@points, old @points + [point])
          and identical(@stretches, old @stretches)
          and point.step_ms == step_ms
          and point.step_mm
            == if is_marked or is_across { 0 } else { millimeters_between(last.sample, sample) }
      } else {
        @points.size == 1 and identical(@stretches, closed(old @stretches, old @points, cut))
      }
  }

  // However the aircraft moved across flagged rows, the row after them shows nothing for it: no
  // more time, no distance, and either the rates of the row before them or none.
  claim if succeeds and not was_held and row.event is :sample(_) and old @flagged is not none {
    @points.last() is some(point)
      and point.step_ms == 0
      and point.step_mm == 0
      and if @points.size > 1 {
        before = @points[@points.size - 2]
        identical(point.velocity, before.velocity)
          and point.sink_fpm == before.sink_fpm
          and point.untimed_steps > before.untimed_steps
      } else {
        identical(point.velocity, Vector { east: 0, north: 0 }) and point.sink_fpm == 0
      }
  }

  if @is_live() { @run_until(row.time) }
  match row.event {
    :sample(sample) => if @is_live() { @add_sample(row.time, sample) }
    :action(action) => if not @is_recorded(row.time, action) { @act(row.time, action) }
  }
}

pub fn Timeline.add_flagged(edit self, flags: Flags) {
  // A flagged row adds no point and no time, and is remembered until the next live sample.
  claim @flagged == flags
    and @live_until == old @live_until
    and @is_paused == old @is_paused
    and @is_replaying == old @is_replaying

  // A slew closes the stretch just as it was, unless it's replayed. No other row touches the
  // flight.
  claim if flags.is_slewing and not flags.is_replaying {
    @points.is_empty() and identical(@stretches, closed(old @stretches, old @points, :reposition))
  } else {
    identical(@points, old @points) and identical(@stretches, old @stretches)
  }

  claim @may_have_moved == (old @may_have_moved or (flags.is_slewing and flags.is_replaying))
  claim @has_lost_a_reposition == old @has_lost_a_reposition

  @flagged = flags
  if flags.is_slewing { @reposition(flags.is_replaying) }
}

// Takes the reposition of a row that's left out, which the next live sample then settles.
pub fn Timeline.add_lost_reposition(edit self, is_in_a_replay: Bool) {
  claim @may_have_moved == (old @may_have_moved or is_in_a_replay)
  claim @has_lost_a_reposition == (old @has_lost_a_reposition or not is_in_a_replay)
  claim identical(@points, old @points) and identical(@stretches, old @stretches)

  @has_acted = true
  if is_in_a_replay { @may_have_moved = true } else { @has_lost_a_reposition = true }
}

// Takes a time at which the simulator seems to be held, but may have been flying.
pub fn Timeline.add_lost_flying(edit self, time: Millis) {
  require not @is_live()
  claim @lost_until is some(until) and until >= time and until >= (old @lost_until else 0)

  @lost_until = max(time, @lost_until else time)
}

spec fn is_shown_again(before: Timeline, row: Row) -> Bool {
  before.is_replaying
    and row.event is :action(action)
    and before.taken.has((row.time, action))
    and (row.time < before.live_until or (action is :resume and not before.is_paused))
}

// Whether the row ends what never began, or takes the time backward while the simulator is live.
spec fn may_hide_a_hold(before: Timeline, row: Row) -> Bool {
  has_flown = before.stretches.size > 0 or before.points.size > 0
  goes_back = row.time < before.live_until
  match row.event {
    :action(:resume) => (has_flown and not before.is_paused and before.doubted_ms is none)
      or (goes_back and not before.is_replaying)
    :action(:replay_end) => not before.is_replaying or (goes_back and not before.is_paused)
    else => goes_back and not before.is_paused and not before.is_replaying
  }
}

spec fn is_begun_again(before: Timeline, row: Row) -> Bool {
  row.time > before.live_until and match row.event {
    :action(:pause) => before.is_paused
    :action(:replay) => before.is_replaying
    else => false
  }
}

// Whether flying may have been lost at a time that isn't yet noted for this hold.
spec fn has_untold_flying(before: Timeline) -> Bool {
  before.lost_until is some(until) and until > (before.unended.get(before.live_until) else -1)
}

// Whether a replay ends a pause with a resume that's timed after the pause and before the replay.
spec fn shows_a_missing_resume(before: Timeline, row: Row) -> Bool {
  paused_at = before.unended.get(before.live_until) else before.live_until
  row.event is :action(:resume)
    and before.is_paused
    and before.is_replaying
    and paused_at < row.time < before.replay_from
}

spec fn closed(stretches: [Stretch], points: List<Point>, cut: Cut) -> [Stretch] {
  if points.is_empty() { stretches } else { stretches + [Stretch { points, cut }] }
}

// The first point has no time and no distance.
spec fn is_unbroken(points: [Point]) -> Bool {
  first = points.first() else return true
  first.step_ms == 0 and first.step_mm == 0 and first.clock == 0 and follows_on(points)
}

// A step has the distance from the point before or none, and the clock goes on by just its time.
pub spec fn follows_on(points: [Point]) -> Bool {
  every at in 1..points.size {
    points[at].clock == points[at - 1].clock + points[at].step_ms
      and (points[at].step_mm == 0
        or points[at].step_mm == millimeters_between(points[at - 1].sample, points[at].sample))
  }
}

spec fn keeps_its_speed(points: [Point]) -> Bool {
  every at in 1..points.size {
    every first in 0..at {
      if is_at_one_position(points, first, at)
          and points[at].clock - points[first].clock <= 2000
          and points[at - 1].velocity.length() > 15.0 * geo.knot {
        identical(points[at].velocity, points[at - 1].velocity)
      }
    }
  }
}

// Whether `first` is a position's first point, and all the points up to `last` repeat it.
spec fn is_at_one_position(points: [Point], first: Int, last: Int) -> Bool {
  0 <= first <= last < points.size
    and (first == 0 or points[first].sample.position != points[first - 1].sample.position)
    and every at in first + 1..=last {
      points[at].sample.position == points[at - 1].sample.position
    }
}

pub fn Timeline.finish(edit self) {
  spec cut = if old @may_have_moved { Cut.reposition } else { Cut.end_of_log }

  // The last stretch isn't lost.
  claim @points.is_empty() and identical(@stretches, closed(old @stretches, old @points, cut))

  @cut(if @may_have_moved { :reposition } else { :end_of_log })
}

fn Timeline.run_until(edit self, time: Millis) {
  if time < @live_until { fail Problem.time_goes_back }
  (@live_ms, @live_until) = (@live_ms + time - @live_until, time)
}

// Whether this action is one of a replay's recorded rows. A clock that stands still gives new
// actions the time at which the flight stopped, so a repeat from then on is new if it can be.
fn Timeline.is_recorded(self, time: Millis, action: Action) -> Bool {
  can_be_new = time >= @live_until and (@is_paused or action is not :resume)
  @is_replaying and @taken.has((time, action)) and not can_be_new
}

fn Timeline.act(edit self, time: Millis, action: Action) {
  @has_acted = true
  if not @is_replaying { @taken.add((time, action)) }

  noted_until = @unended.get(@live_until)
  is_repeat = (action is :pause and @is_paused) or (action is :replay and @is_replaying)
  if is_repeat and time > @live_until { @unended[@live_until] = time }
  match action {
    :pause => @is_paused = true
    :replay => (@is_replaying, @replay_from) = (true, time)
    :reposition => @reposition(@is_replaying)
    :resume => {
      // Many simulators start out paused, and only log the resume.
      has_flown = not (@stretches.is_empty() and @points.is_empty())
      if not @is_paused {
        if @doubted_ms is some(ms) { @live_ms = ms } else if has_flown { fail Problem.not_paused }
      }

      // A replay can only show a resume from within this pause if the log has lost it.
      if @is_paused and @is_replaying and (noted_until else @live_until) < time < @replay_from {
        @add_lost_flying(@replay_from)
      }

      @is_paused = false
      @doubted_ms = if @is_replaying and @taken.has((time, action)) { @live_ms } else { none }
    }
    :replay_end => {
      if not @is_replaying { fail Problem.not_replaying }
      @is_replaying = false
    }
  }

  // If this action brought the simulator back to life, the time in between is skipped.
  if not @is_paused and not @is_replaying {
    lost_until = @lost_until.take()
    if time < @live_until { fail Problem.time_goes_back }
    if lost_until is some(until) and (noted_until.map(noted => noted < until) else true) {
      @unended[@live_until] = time
    }

    @live_until = time
  }
}

fn Timeline.reposition(edit self, is_in_a_replay: Bool) {
  if is_in_a_replay { @may_have_moved = true } else { @cut(:reposition) }
}

fn Timeline.add_sample(edit self, time: Millis, sample: Sample) {
  is_after_flags = @flagged is not none

  // If the aircraft hasn't moved in a long silence, then the logger was paused.
  is_gap = @live_ms > longest_step_ms and not is_after_flags
  step_ms: u32 = if is_gap or is_after_flags { 0 } else { u32(@live_ms) }
  if @points.last() is some(last) {
    is_in_one_second = time == last.time and time % 1000 == 0 and not @has_acted
    tested_ms = if is_after_flags or is_in_one_second { timeless_step_ms } else { step_ms }
    has_jumped = is_jump(last.sample, sample, tested_ms)
    if @may_have_moved and (has_jumped or last.sample.is_on_ground != sample.is_on_ground) {
      @cut(:reposition)
    } else if has_jumped {
      @cut(if is_gap { :gap } else { :jump })
    } else if @has_lost_a_reposition {
      @cut(:reposition)
    }
  }

  // The step keeps its rates even if it has no distance, or a landing roll would seem to stop.
  var point = next_point(@points, time, sample, step_ms, is_after_flags)
  if @may_have_moved or is_after_flags { point.step_mm = 0 }
  if @points.last() is some(last) and sample.position == last.sample.position {
    is_brief = point.clock - @points[@first_here].clock <= longest_repeat_ms
    if is_brief and not last.is_slow() { point.velocity = last.velocity }
  } else {
    @first_here = @points.size
  }

  @points.push(point)
  (@live_ms, @doubted_ms, @may_have_moved, @flagged) = (0, none, false, none)
  (@has_lost_a_reposition, @has_acted) = (false, false)
}

fn Timeline.cut(edit self, cut: Cut) {
  if @points.is_empty() { return }
  @stretches.push(Stretch { points: replace(edit @points, []), cut })
}

// Doubling the speed allows for true airspeed and for a simulator that runs fast.
fn is_jump(from: Sample, to: Sample, step_ms: Millis) -> Bool {
  seconds = F64(step_ms) / 1000
  knots = 2 * F64(max(from.speed.abs(), to.speed.abs())) + jump_slack_knots
  geo.offset(from.position, to.position).length() > knots * geo.knot * seconds + jump_slack_meters
    or log.feet_lost(from, to).abs() > fastest_climb_feet_per_second * seconds + jump_slack_feet
}

fn millimeters_between(from: Sample, to: Sample) -> Int {
  geo.whole(geo.offset(from.position, to.position).length() * 1000)
}

fn next_point(
  points: [Point],
  time: Millis,
  sample: Sample,
  step_ms: u32,
  is_after_flags: Bool,
) -> Point {
  last = points.last() else return Point { time, sample }
  step_mm = millimeters_between(last.sample, sample)
  var point = Point { ..last, time, sample, step_ms, step_mm, clock: last.clock + step_ms }

  // Nobody knows how long a move took across flagged rows, even if the log's clock stood still, or
  // if a silence or a pause filled its whole step.
  if is_after_flags or (step_ms == 0 and time != last.time) { point.untimed_steps += 1 }

  // A step that took no time has no rates of its own, so it keeps the last ones.
  if step_ms > 0 and rates.measure(points, sample, point.clock) is some(measured) {
    (point.velocity, point.sink_fpm) = (measured.velocity, measured.sink_fpm)
  }

  point
}
