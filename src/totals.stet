// Adds up the time and the distance that were flown.
import ./point { Point }
import ./trail { Stretch }

pub data Flown { ms: Int = 0, mm: Int = 0 }

// Adds up the steps between these points that began or ended in the air.
pub fn flown(points: [Point]) -> Flown {
  claim result.ms == airborne_ms(points) and result.mm == airborne_mm(points)

  // Nobody is credited with more time than the flight's clock ran, which leaves out every pause.
  claim if points.size > 0 and trail.follows_on(points) {
    0 <= result.ms <= points[points.size - 1].clock - points[0].clock
  }

  var total = Flown {}
  for at in 1..points.size {
    if points[at - 1].sample.is_on_ground and points[at].sample.is_on_ground { continue }
    total.ms += points[at].step_ms
    total.mm += points[at].step_mm
  }

  total
}

pub fn total_flown(stretches: [Stretch]) -> Flown {
  // Each stretch counts once, and nothing between two stretches does.
  claim result.ms == stretches.sum(stretch => airborne_ms(stretch.points))
  claim result.mm == stretches.sum(stretch => airborne_mm(stretch.points))

  parts = stretches.map(stretch => flown(stretch.points))
  Flown { ms: parts.sum(part => part.ms), mm: parts.sum(part => part.mm) }
}

// The terms of the claims.

spec fn airborne_ms(points: [Point]) -> Int {
  range_list(1, points.size)
    .sum(at => if is_airborne_step(points, at) { points[at].step_ms } else { 0 })
}

spec fn airborne_mm(points: [Point]) -> Int {
  range_list(1, points.size)
    .sum(at => if is_airborne_step(points, at) { points[at].step_mm } else { 0 })
}

spec fn is_airborne_step(points: [Point], to: Int) -> Bool {
  0 < to < points.size
    and (not points[to - 1].sample.is_on_ground or not points[to].sample.is_on_ground)
}
