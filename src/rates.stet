// Takes the ground speed, the track and the sink rate from the points that led to a sample.
import ./geo { Vector }
import ./log { Sample }
import ./point { Point }

// Rates are taken over at least this long, so that rounding in the log doesn't swamp them.
const window_ms = 1000

pub data Rates { velocity: Vector, sink_fpm: Int }

// The sample comes one timed step after the points, at this clock. It has no rates if none of them
// is old enough.
pub fn measure(points: [Point], sample: Sample, clock: Int) -> Rates? {
  window = try window_before(points, clock)
  start = window[0]
  var moved = geo.offset(start.sample.position, sample.position)
  var lost = log.feet_lost(start.sample, sample)

  if window[window.size - 1].untimed_steps > start.untimed_steps {
    for at in 1..window.size {
      (from, to) = (window[at - 1], window[at])
      if to.untimed_steps == from.untimed_steps { continue }
      moved = moved.minus(geo.offset(from.sample.position, to.sample.position))
      lost -= log.feet_lost(from.sample, to.sample)
    }
  }

  seconds = F64(clock - start.clock) / 1000
  Rates { velocity: moved.divided_by(seconds), sink_fpm: geo.whole(lost * 60 / seconds) }
}

// The points since the latest time that's old enough. Rows may share a time, so it begins with the
// first of them, just as the sample that ends it is the first at its own time.
fn window_before(points: [Point], clock: Int) -> [Point]? {
  old_enough = points.partition_point(earlier => earlier.clock <= clock - window_ms)
  if old_enough == 0 { return none }
  since = points[old_enough - 1].clock
  points[points.partition_point(earlier => earlier.clock < since)..]
}
