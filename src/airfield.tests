import ./log { Feet, Sample }
import ./pilot { field, position, strip }

// An aircraft at 30 m/s, whose track is in degrees from north.
fn flying(x: F64, y: F64, track: F64, height: Feet = 300) -> Point {
  Point {
    time: 0,
    sample: Sample { position: position(x, y), height, speed: 60, is_on_ground: false },
    velocity: Vector { east: 30 * track.to_radians().sin(), north: 30 * track.to_radians().cos() },
  }
}

test "places are measured from the threshold, as the pilot sees them" {
  spot = strip("04", 0, 0, 600, 800).locate(flying(-380, -340, 0))
  expect spot.ahead.is_near(-500, 0.01) and spot.left.is_near(100, 0.01)
}

test "final is in the funnel, toward the runway, and below the circuit" {
  (point, is_final_for_09) = each(
    (flying(-2000, 400, 110), true),
    (flying(-2000, 0, 90, height: 800), true),
    (flying(400, 0, 90), true),
    (flying(-2000, 0, 90, height: 800.1), false),
    (flying(-2000, 500, 90), false),
    (flying(-2000, 0, 180), false),
    (flying(-10_000, 0, 90), false),
    (flying(600, 0, 90), false),
    (flying(2000, 0, 90), false),
  )
  expect field().runways[0].is_on_final(point) == is_final_for_09
  expect not field().runways[1].is_on_final(point)
}

test "the funnel's edges" {
  runway = field().runways[0]
  side = each(1.0, -1.0)

  // Each pair is just inside an edge, and just outside it. At 2 km, 10° is 352.7 m.
  (inside, outside) = each(
    (flying(-9259, 0, 90), flying(-9261, 0, 90)),
    (flying(499, 0, 90), flying(501, 0, 90)),
    (flying(100, 114 * side, 90), flying(100, 116 * side, 90)),
    (flying(-2000, 467 * side, 90), flying(-2000, 468 * side, 90)),
    (flying(-2000, 0, 90 + 29.9 * side), flying(-2000, 0, 90 + 30.1 * side)),
  )
  expect runway.is_on_final(inside) and not runway.is_on_final(outside)
}

test "an aircraft is lined up as far as the runway's end, if it's moving" {
  runway = field().runways[0]
  expect runway.is_lined_up(flying(999, 0, 90))
  expect not runway.is_lined_up(flying(1001, 0, 90))
  expect not runway.is_lined_up(Point {
    ..flying(100, 0, 90),
    velocity: Vector { east: 0, north: 0 },
  })
}

test "the distance from a runway is to its nearest edge or end" {
  (x, y, meters) =
    each((500.0, 14.0, 0.0), (500.0, -25.0, 10.0), (-30.0, 55.0, 50.0), (1020.0, 0.0, 20.0))
  expect field().runways[0].meters_away(flying(x, y, 90)).is_near(meters, 0.01)
}

test "the runway in use is told from its reverse, a parallel one and one that crosses it" {
  var airfield = field()
  airfield.runways.push(strip("09L", -500, 200, 1000, 200))
  airfield.runways.push(strip("07", 0, -180, 1000, 180))
  expect airfield.runway_at([flying(500, 0, 90)]).name == "09"
  expect airfield.runway_at([flying(500, 0, 270)]).name == "27"
  expect airfield.runway_at([flying(500, 0, 71)]).name == "07"
  expect airfield.runway_at([flying(-1500, 20, 90)]).name == "09"
  expect airfield.runway_at([flying(-1500, 180, 90)]).name == "09L"
  expect field().runway_at([flying(500, -900, 200)]).name == "27"
}

test "an airfield needs a runway, and a runway needs a length" {
  expect json.decode_strict<Airfield>(`{"name":"x","runways":[]}`) fails json.Error { .. }
  text = json.encode(field())
  expect json.decode_strict<Airfield>(text) == field()
  expect json.decode_strict<Airfield>(
    text.replace("{position(1000, 0).longitude}", "0")
  ) fails json.Error { .. }
}

test "a circuit height that would overflow is refused" {
  text = json.encode(field()).replace("_ft\":1000", "_ft\":{Int.max_value()}")
  expect json.decode_strict<Airfield>(text) fails json.Error { .. }
}
