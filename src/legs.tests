import ./pilot { Pilot, field, timeline_of }

const five_legs: List<Leg> = [:upwind, :crosswind, :downwind, :base, :final]

// The legs, whether they're a whole circuit, and the side, for a flight that ends at runway 09.
fn flown(pilot: Pilot, has_departed: Bool = true) -> (List<Leg>, Bool, Side?) {
  runway = field().runways[0]
  points = timeline_of(pilot.rows).stretches[0].points
    .filter(point => not point.sample.is_on_ground and point.clock >= 2000)
  runs = recognize(runway, points, has_departed, arrives: true)
  expect runs[0].first == 0 and runs[runs.size - 1].last == points.size - 1
  for at in 1..runs.size { expect runs[at].first == runs[at - 1].last + 1 }
  (runs.map(run => run.leg), is_whole_circuit(runs), side_flown(runway, points, runs))
}

test "a circuit has five legs, on either side" {
  var pilot = Pilot.lined_up(each(200, 1000, 4000))
  (y, side) = each((1.0, Side.left), (-1.0, Side.right))
  pilot.take_off()
  pilot.fly_to_final(y)
  pilot.descend_to(0)
  expect flown(pilot) == (five_legs, true, side)
}

test "an oval circuit with a wobble has the same legs" {
  var pilot = Pilot.lined_up()
  pilot.take_off()
  for step in 1..=18 {
    angle = F64(step * 10).to_radians()
    pilot.fly_to(2000 + 500 * angle.sin(), 500 - 500 * angle.cos(), 1000)
  }

  pilot.fly_to(500, 1000, 1000)
  pilot.fly_to(480, 900, 1000)
  pilot.fly_to(-1000, 1000, 1000)
  for step in 1..=18 {
    angle = F64(step * 10).to_radians()
    pilot.fly_to(-1000 - 500 * angle.sin(), 500 + 500 * angle.cos(), F64(1000 - 38 * step))
  }

  pilot.descend_to(0)
  expect flown(pilot) == (five_legs, true, :left)
}

test "an early turn after a climb away is still crosswind" {
  var pilot = Pilot {}
  pilot.place(-1500, 0, 400)
  pilot.fly_to(-300, 0, 900)
  pilot.fly_to(-300, 1000, 1000)
  pilot.fly_to(-2000, 1000, 1000)
  pilot.fly_to(-2000, 0, 550)
  pilot.descend_to(0)
  expect flown(pilot) == (five_legs, true, :left)
}

test "a join on base is only part of a circuit" {
  var pilot = Pilot {}
  pilot.place(-2000, each(1500.0, -1500.0), 1000)
  pilot.fly_to(-2000, 0, 550)
  pilot.descend_to(0)
  expect flown(pilot, has_departed: false) == ([:base, :final], false, none)
}

test "a trip away from the airfield isn't a circuit" {
  var pilot = Pilot.lined_up()
  pilot.take_off()
  pilot.fly_to(2000, 12_000, 2000)
  pilot.fly_to_final()
  pilot.descend_to(0)
  expect flown(pilot)
    == ([:upwind, :crosswind, :other, :crosswind, :downwind, :base, :final], false, :left)
}
