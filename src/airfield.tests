import ./log { Feet, Sample }
import ./pilot { field, position, strip }

// An aircraft at 30 m/s, whose track is in degrees from north.
fn flying(x: F64, y: F64, track: F64, height: Feet = 300) -> Point {
  Point {
    time: 0,
    sample: Sample { position: position(x, y), height, speed: 60, is_on_ground: false },
    velocity: Vector { east: 30 * track.to_radians().sin(), north: 30 * track.to_radians().cos() },
  }
}

test "places are measured from the threshold, as the pilot sees them" {
  spot = strip("04", 0, 0, 600, 800).locate(flying(-380, -340, 0))
  expect spot.ahead.is_near(-500, 0.01) and spot.left.is_near(100, 0.01)
}

test "final is in the funnel, toward the runway, and below the circuit" {
  airfield = field()
  expect airfield.is_on_final(flying(-2000, 400, 110))
  expect airfield.is_on_final(flying(-2000, 0, 90, height: 800))
  expect airfield.is_on_final(flying(400, 0, 90))
  expect not airfield.is_on_final(flying(-2000, 0, 90, height: 800.1))
  expect not airfield.is_on_final(flying(-2000, 500, 90))
  expect not airfield.is_on_final(flying(-2000, 0, 180))
  expect not airfield.is_on_final(flying(-10_000, 0, 90))
  expect not airfield.is_on_final(flying(each(600.0, 2000.0), 0, 90))
}

test "the runway in use is told from its reverse, a parallel one and one that crosses it" {
  var airfield = field()
  airfield.runways.push(strip("09L", -500, 200, 1000, 200))
  airfield.runways.push(strip("07", 0, -180, 1000, 180))
  expect airfield.runway_at(flying(500, 0, 90)).name == "09"
  expect airfield.runway_at(flying(500, 0, 270)).name == "27"
  expect airfield.runway_at(flying(500, 0, 71)).name == "07"
  expect airfield.runway_at(flying(-1500, 20, 90)).name == "09"
  expect airfield.runway_at(flying(-1500, 180, 90)).name == "09L"
  expect field().runway_at(flying(500, -900, 200)).name == "27"
}

test "an airfield needs a runway, and a runway needs a length" {
  expect json.decode_strict<Airfield>(`{"name":"x","runways":[]}`) fails json.Error { .. }
  text = json.encode(field())
  expect json.decode_strict<Airfield>(text) == field()
  expect json.decode_strict<Airfield>(
    text.replace("{position(1000, 0).longitude}", "0")
  ) fails json.Error { .. }
}

test "a circuit height that would overflow is refused" {
  text = json.encode(field()).replace("_ft\":1000", "_ft\":{Int.max_value()}")
  expect json.decode_strict<Airfield>(text) fails json.Error { .. }
}
