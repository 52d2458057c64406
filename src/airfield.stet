// The runways, and where a point of the flight lies in relation to them.
import json { Json }
import ./geo { Position, Vector }
import ./log
import ./point { Point }

// How far from a runway an aircraft may be and still be flying its circuit or its approach.
pub const circuit_radius_m = 5 * geo.meters_per_nautical_mile

// The approach is a funnel that widens from the threshold.
const funnel_half_width_m = 100.0
const funnel_degrees = 10.0
const max_degrees_off_course = 30.0

// An aircraft that's higher than this share of the circuit's height is still joining or overflying.
const approach_ceiling_percent = 80

// The runway that an aircraft is aimed at is told from this much of its track.
const aim_ms = 10_000

pub type Side = left | right

// The upper end only keeps the arithmetic safe.
pub type Positive = Int where 1 <= it <= 1_000_000, "must be from 1 to 1000000"

// One direction of a strip, so 09 and 27 are two runways.
pub data Runway {
  name: Text,
  threshold: Position,
  end: Position,
  width_m: Positive,
  circuit_side: Side,
  circuit_height_ft: Positive,
} where geo.offset(threshold, end).length() >= 1, "a runway's threshold and end must be apart"

pub type Runways = List<Runway> where it.size > 0, "must list a runway"

pub data Airfield {
  name: Text,
  runways: Runways,
  elevation_ft: F64? = none,  // for an export whose heights are above the sea
}

pub Airfield is Json

// A Vector as a pilot who is landing on the runway sees it.
pub data Aligned { ahead: F64, left: F64 }

pub fn Runway.length(self) -> F64 { geo.offset(@threshold, @end).length() }

pub fn Runway.align(self, vector: Vector) -> Aligned {
  strip = geo.offset(@threshold, @end)
  forward = strip.divided_by(strip.length())
  Aligned {
    ahead: vector.east * forward.east + vector.north * forward.north,
    left: vector.north * forward.east - vector.east * forward.north,
  }
}

// Meters from the middle of the threshold.
pub fn Runway.locate(self, point: Point) -> Aligned {
  @align(geo.offset(@threshold, point.sample.position))
}

// The angle from the runway's direction to the track over the ground, from -180 to 180.
pub fn Runway.degrees_left(self, point: Point) -> F64 {
  velocity = @align(point.velocity)
  velocity.left.atan2(velocity.ahead).to_degrees()
}

// This is 0 on or over the runway.
pub fn Runway.meters_away(self, point: Point) -> F64 {
  spot = @locate(point)
  beyond_ends = spot.ahead - spot.ahead.clamp(0, @length())
  beyond_ends.hypot(@meters_beside(spot))
}

// Whether the wheels are on this runway, to the nearest meter.
pub fn Runway.is_touched(self, point: Point) -> Bool {
  point.sample.is_on_ground and @meters_away(point) < 0.5
}

fn Runway.meters_beside(self, spot: Aligned) -> F64 {
  (spot.left.abs() - F64(@width_m) / 2).max_ignoring_nan(0)
}

// Whether the aircraft is moving the runway's way, in its funnel or along its length.
pub fn Runway.is_lined_up(self, point: Point) -> Bool {
  spot = @locate(point)
  to_go = (-spot.ahead).max_ignoring_nan(0)
  -circuit_radius_m <= spot.ahead <= @length()
    and @meters_beside(spot) <= funnel_half_width_m + to_go * funnel_degrees.to_radians().tan()
    and point.velocity.length() > 0
    and @degrees_left(point).abs() <= max_degrees_off_course
}

// Past halfway, an aircraft that's lined up is taking off and not arriving.
pub fn Runway.is_on_final(self, point: Point) -> Bool {
  @is_lined_up(point)
    and @locate(point).ahead <= @length() / 2
    and point.sample.height.units * 100
      <= @circuit_height_ft * log.units_per_foot * approach_ceiling_percent
}

pub fn Airfield.is_lined_up(self, point: Point) -> Bool {
  @runways.any(runway => runway.is_lined_up(point))
}

// The runway that the aircraft is using at the end of this track, or else the nearest. One place
// can't tell two runways apart where their centerlines cross, so the drift across each counts too.
// Distances are rounded, so that the angle decides between the two directions of a strip.
pub fn Airfield.runway_at(self, track: [Point]) -> Runway {
  point = track.last() else panic("a track has a point")
  earlier = @start_of_aim(track)
  @runways.min_by(runway => {
    spot = runway.locate(point)
    is_lined_up = runway.is_lined_up(point)
    meters = if is_lined_up {
      runway.meters_beside(spot) + (spot.left - runway.locate(earlier).left).abs()
    } else {
      runway.meters_away(point)
    }

    is_rolling = is_lined_up and runway.is_touched(point)
    (not is_lined_up, not is_rolling, geo.whole(meters), runway.degrees_left(point).abs())
  }) else panic("an airfield has a runway")
}

// Goes back from the end of the track for `aim_ms`, or for as long as it was lined up.
fn Airfield.start_of_aim(self, track: [Point]) -> Point {
  last = track.size - 1
  since = track[last].clock - aim_ms
  before = track[..last].find_last_where(point => point.clock < since or not @is_lined_up(point))
  track[before.map(at => at + 1) else 0]
}
