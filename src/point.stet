// A live sample, with what's known of the flight up to it.
import ./geo { Vector }
import ./log { Millis, Sample }

// An aircraft is only taken to be under way above this speed. So it takes more to be flying, or to
// keep a ground speed through a repeated position, and slowing to it on the wheels is a full stop.
pub const taxi_knots = 15

// A lesson may have millions of these, so two of the fields are narrow, and share a word.
pub data Point {
  time: Millis,  // on the log's clock
  sample: Sample,
  step_ms: u32 = 0,  // live time since the point before
  step_mm: Int = 0,  // distance from the point before, or 0 if it may be a reposition
  clock: Int = 0,    // live milliseconds since the stretch began
  velocity: Vector = Vector { east: 0, north: 0 },
  sink_fpm: Int = 0,

  // How many steps of the stretch so far took a time that nobody knows. The rates leave them out.
  untimed_steps: u32 = 0,
}

pub fn Point.feet(self) -> Int { @sample.height.to_int(:half_up) }

// This leaves out the airspeed, which may have failed.
pub fn Point.is_slow(self) -> Bool { @velocity.length() <= F64(taxi_knots) * geo.knot }
