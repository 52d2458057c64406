import json
import ./airfield { Airfield }
import ./limits { Range }
import ./pilot { CircuitHeight, Detour, Pilot, field, field_with_heights, school, strip }

fn last_findings(pilot: Pilot, limits: Limits, airfield: Airfield = field()) -> List<Finding> {
  lesson = pilot.lesson()
  all = flights.flights(airfield, lesson.stretches())
  flight = all.last_where(each => each.arrival is not none) else panic("there was an attempt")
  findings(limits, flight, flight.arrival else panic("it has an arrival"))
}

// The measure, the direction and the worst reading of each finding in the last attempt.
fn marks(
  pilot: Pilot,
  limits: Limits = school(),
  airfield: Airfield = field(),
) -> List<(Measure, Direction, Int)> {
  last_findings(pilot, limits, airfield)
    .map(finding => (finding.measure, finding.breach.direction, finding.breach.worst))
}

fn Pilot.flare_and_stop(edit self) {
  @descend_to(10)
  @fly_to(280, 0, 0, knots: 50)
  @stop()
}

test "a good circuit has no findings" {
  var pilot = Pilot.on_final(each(100, 1000))
  pilot.flare_and_stop()
  expect marks(pilot) == []
}

test "speed is judged from the gate down to the flare" {
  var pilot = Pilot.on_final()
  pilot.descend_to(301, knots: 90)
  pilot.descend_to(300, knots: each(75, 76))
  is_fast = pilot.rows[pilot.rows.size - 1].event is :sample(sample) and sample.speed == 76
  pilot.descend_to(50)
  pilot.flare_and_stop()
  expect marks(pilot) == if is_fast { [(:approach_speed, :above, 76)] } else { [] }
}

test "findings come in the order in which they began" {
  var pilot = Pilot.lined_up()
  pilot.take_off()
  pilot.fly_to_final(downwind_height: 850)
  pilot.fly_to(-1000, 40, 300)
  pilot.fly_to(0, 0, 120)
  pilot.fly_to(500, 0, 0, knots: 55)
  pilot.bounce(5)
  pilot.bounce(2)
  pilot.stop()
  expect marks(pilot) == [
    (:downwind_height, :below, -150),
    (:approach_offset, :above, 40),
    (:threshold_height, :above, 120),
    (:approach_speed, :below, 55),
    (:touchdown_distance, :above, 500),
    (:touchdown_sink, :above, 396),  // From 13.3 ft to 6.7 ft in a second.
    (:bounces, :above, 2),
  ]
}

test "each limit marks its own measure, and only past the limit" {
  var pilot = Pilot.on_final()
  pilot.fly_to(-1000, 40, 300)
  pilot.fly_to(0, 0, 120)
  pilot.fly_to(500, 0, 0)
  pilot.bounce(5)
  pilot.stop()
  (name, measure, least, most) = each(
    ("downwind_height_error_ft", Measure.downwind_height, 0, 0),
    ("approach_speed_kt", Measure.approach_speed, 65, 65),
    ("approach_sink_fpm", Measure.approach_sink, 360, 498),
    ("approach_offset_m", Measure.approach_offset, 0, 40),
    ("threshold_height_ft", Measure.threshold_height, 120, 120),
    ("touchdown_distance_m", Measure.touchdown_distance, 500, 500),
    ("touchdown_sink_fpm", Measure.touchdown_sink, 480, 480),
    ("bounces", Measure.bounces, 1, 1),
  )

  expect marks(pilot, one_limit(name, least, most)) == []
  expect marks(pilot, one_limit(name, least + 1, most + 1)) == [(measure, :below, least)]
  expect marks(pilot, one_limit(name, least - 1, most - 1)) == [(measure, :above, most)]
}

fn one_limit(name: Str, min: Int, max: Int) -> Limits {
  json.decode_strict<Limits>("\{\"{name}\":\{\"min\":{min},\"max\":{max}}}")
}

test "the time outside a limit adds up each spell, and leaves out a pause and a replay" {
  var pilot = Pilot.on_final()
  pilot.descend_to(300)
  for knots in [80, 80, 70, 90, 80, 80] {
    pilot.fly_to(pilot.x + 40, 0, pilot.height - 10, knots)
    pilot.pause_after(pilot.rows.size - 1)
    pilot.replay(pilot.rows.filter(row => row.event is :sample(_)))
  }

  pilot.flare_and_stop()
  expect last_findings(pilot, school())
      .map(each => (each.measure, each.breach.worst, each.breach.ms))
    == [(:approach_speed, 90, 5000)]
}

test "a climb away is judged down to its lowest point, and has no touchdown" {
  var pilot = Pilot.on_final()
  pilot.descend_to(300)
  pilot.fly_to(-800, 0, 150)
  pilot.fly_to(1000, 0, 600, knots: 90)
  expect marks(pilot) == [(:approach_sink, :above, 1500)]
}

test "a turn to final below the gate is off the centerline" {
  var pilot = Pilot.lined_up()
  pilot.reposition(-800, 1200, 480)
  pilot.fly_to(-800, 400, 300)
  pilot.fly_to(-800, 0, 250)
  pilot.flare_and_stop()
  expect marks(pilot) == [(:approach_offset, :above, 400)]
}

test "the height at the threshold is found between two rows" {
  var pilot = Pilot.on_final(step_ms: 5000)
  pilot.descend_to(0)
  expect marks(pilot, Limits { threshold_height_ft: Range { max: 0 } })
    == [(:threshold_height, :above, 50)]
}

test "the height is judged in an orbit's turn, where that's abeam the runway" {
  x = each(500.0, -500.0)
  var pilot = Pilot.lined_up()
  pilot.take_off()
  pilot.fly_to(2000, 1200, 1000)
  pilot.fly_to(x, 1200, 1000)
  pilot.fly_to(x, 1800, 1250)
  pilot.fly_to(x + 300, 1800, 1000)
  pilot.fly_to(x + 300, 1200, 1000)
  pilot.fly_to(-2000, 1200, 1000)
  pilot.fly_to(-2000, 0, 550)
  pilot.flare_and_stop()
  expect marks(pilot) == if x > 0 { [(:downwind_height, :above, 250)] } else { [] }
}

type HeightError = Int where -300 <= it <= 300

fn height_marks(error: HeightError) -> List<(Measure, Direction, Int)> {
  if error.abs() <= 100 { return [] }
  [(:downwind_height, if error < 0 { :below } else { :above }, error)]
}

test "the downwind is judged against the height of the runway that it leads to" (
  is_27: Bool,
  own: CircuitHeight,
  other: CircuitHeight,
  error: HeightError,
) {
  var pilot = Pilot.lined_up(step_ms: 4000)
  if each(false, true) { pilot.take_off() } else { pilot.take_off_from_the_other_end(side: 1) }

  pilot.fly_to_final(downwind_height: F64(own + error))
  pilot.flare_and_stop()
  if is_27 { pilot.swap_ends() }
  limits = one_limit("downwind_height_error_ft", -100, 100)
  expect marks(pilot, limits, field_with_heights(is_27, own, other)) == height_marks(error)
}

// These are in hundreds of meters. An orbit toward the airfield stays 200 m from the centerline.
type Downwind = Int where -18 <= it <= 18
type Abeam = Int where 1 <= it <= 9
type Radius = Int where 3 <= it <= 5
data Orbit { x: Downwind, radius: Radius, is_to_left: Bool, is_paused: Bool }
type Orbits = List<Orbit> where it.size <= 3

test "orbits anywhere on downwind neither hide a height error nor make one" (
  orbits: Orbits,
  error: HeightError,
  error_x: Abeam,
  is_left_hand: Bool,
) {
  y = if is_left_hand { 1200.0 } else { -1200.0 }
  var pilot = Pilot.lined_up()
  pilot.take_off()
  pilot.fly_to(2000, y, 1000)
  for x in reverse -20..20 {
    pilot.fly_to(F64(x * 100), y, F64(if x == error_x { 1000 + error } else { 1000 }))
    for orbit in orbits.filter(each => each.x == x) {
      start = pilot.rows.size
      pilot.orbit(180, F64(orbit.radius * if orbit.is_to_left { 100 } else { -100 }))
      if orbit.is_paused { pilot.pause_after((start + pilot.rows.size) / 2) }
    }
  }

  pilot.fly_to(-2000, 0, 550)
  pilot.flare_and_stop()
  expect marks(pilot) == height_marks(error)
}

test "no flying short of the runway hides the downwind's height" (
  detour: Detour,
  error: HeightError,
) {
  var pilot = Pilot.lined_up(step_ms: 2000)
  pilot.take_off()
  pilot.fly_to(2000, 1200, F64(1000 + error))
  pilot.fly_to(-500, 1200, F64(1000 + error))
  pilot.fly_to(-1000, 1200, 1000)
  pilot.fly_detour(detour)
  pilot.fly_to(-3000, 0, 1000)
  pilot.descend_to(550)
  pilot.flare_and_stop()
  expect marks(pilot) == height_marks(error)
}

type Leaving = takeoff | takeoff_after_a_stop_on_09 | touch_and_go | climb_away

// These are in degrees to the left of east, so that a climb-out is a downwind leg for 09.
type Heading = Int where 140 <= it <= 220

// The place that's this far along the heading from one that's abeam runway 09.
fn from_abeam(heading: F64, meters: F64) -> (F64, F64) {
  (600 + meters * heading.to_radians().cos(), 3000 + meters * heading.to_radians().sin())
}

fn Pilot.fly_along(edit self, heading: F64, meters: F64, height: F64) {
  (x, y) = from_abeam(heading, meters)
  @fly_to(x, y, height)
}

// Leaves a second strip, and climbs straight ahead until it's abeam 09, `error` above the circuit.
// It then turns by `turn` degrees for one row, flies on to the west, and lands on 09.
fn marks_after_leaving(
  leaving: Leaving,
  degrees: Heading,
  turn: F64,
  error: HeightError,
) -> List<(Measure, Direction, Int)> {
  (heading, height) = (F64(degrees), F64(1000 + error))
  (threshold, end) = (from_abeam(heading, -1200), from_abeam(heading, -200))
  var pilot = Pilot {}, airfield = field()
  airfield.runways.push(strip("other", threshold.0, threshold.1, end.0, end.1))
  match leaving {
    :takeoff => {
      pilot.place(threshold.0, threshold.1, 0, knots: 0)
      pilot.wait(5)
    }
    :takeoff_after_a_stop_on_09 => {
      pilot.place(-2000, 0, 550)
      pilot.flare_and_stop()
      pilot.fly_to(threshold.0, threshold.1, 0)
    }
    :touch_and_go | :climb_away => {
      (x, y) = from_abeam(heading, -3000)
      pilot.place(x, y, 550)
    }
  }

  pilot.fly_along(heading, -1000, if leaving is :climb_away { 100 } else { 0 })
  pilot.fly_along(heading, 0, height)
  pilot.fly_along(heading + turn, 30, height)
  pilot.fly_to(-2000, pilot.y, height)
  pilot.fly_to(-2000, 0, 550)
  pilot.flare_and_stop()
  marks(pilot, school(), airfield)
}

type Turn = Int where -180 <= it <= 180 and it.abs() != 45

test "the downwind's height is judged from the first turn of over 45° after leaving any runway" (
  leaving: Leaving,
  heading: Heading,
  turn: Turn,
  error: HeightError,
) {
  expect marks_after_leaving(leaving, heading, F64(turn), error)
    == if turn.abs() > 45 { height_marks(error) } else { [] }
}

test "a climb-out lasts through a turn of 45°, to either side" {
  turn = each(44.9, 45.1)
  expect marks_after_leaving(each(Leaving.all), 180, turn * each(1.0, -1.0), -200)
    == if turn > 45 { height_marks(-200) } else { [] }
}

test "standing still in a climb-out isn't a turn" {
  var pilot = Pilot {}, airfield = field()
  airfield.runways.push(strip("25", 2000, 2000, 1000, 1750))
  pilot.place(2000, 2000, 0, knots: 0)
  pilot.wait(5)
  pilot.fly_to(1800, 1950, 0)
  pilot.fly_to(1200, 1800, 200)
  pilot.wait(2)
  pilot.fly_to(-2000, 1000, 1000)
  pilot.fly_to(-2000, 0, 550)
  pilot.flare_and_stop()
  expect marks(pilot, school(), airfield) == []
}

test "a flight that begins in the air has no climb-out" {
  var pilot = Pilot {}
  pilot.place(1500, 1200, 800)
  pilot.fly_to(-2000, 1200, 800)
  pilot.fly_to(-2000, 0, 550)
  pilot.flare_and_stop()
  expect marks(pilot) == height_marks(-200)
}

test "a silence on final doesn't double the sink rate" {
  var pilot = Pilot.on_final()
  pilot.descend_to(300)
  pilot.fly_to(-800, 0, 240)
  pilot.time += 60_000
  pilot.fly_to(-600, 0, 180)
  expect marks(pilot) == []
}
