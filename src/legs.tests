import ./pilot { Pilot, field }

const five_legs: List<Leg> = [:upwind, :crosswind, :downwind, :base, :final]

// The legs, whether they're a whole circuit, and the side, for a flight that ends at runway 09.
fn flown(pilot: Pilot, has_departed: Bool = true) -> (List<Leg>, Bool, Side?) {
  runway = field().runways[0]
  points = pilot.lesson()
    .stretches()[0].points
    .filter(point => not point.sample.is_on_ground and point.clock >= 2000)
  runs = recognize(runway, points, has_departed, arrives: true)
  expect runs[0].first == 0 and runs[runs.size - 1].last == points.size - 1
  for at in 1..runs.size { expect runs[at].first == runs[at - 1].last + 1 }
  (runs.map(run => run.leg), is_whole_circuit(runs), side_flown(runway, points, runs))
}

test "a circuit has five legs, on either side" {
  var pilot = Pilot.lined_up(each(200, 1000, 4000))
  (y, side) = each((1.0, Side.left), (-1.0, Side.right))
  pilot.take_off()
  pilot.fly_to_final(y)
  pilot.descend_to(0)
  expect flown(pilot) == (five_legs, true, side)
}

test "a course that's held for 5 s is a leg, and a briefer one isn't" {
  last_step_ms = each(999, 1000)
  var pilot = Pilot {}
  pilot.place(2000, 1200, 1000)
  pilot.fly_to(3000, 1200, 1000)
  for _ in 0..5 { pilot.fly_to(3000, pilot.y + 30, 1000) }
  pilot.time += last_step_ms
  pilot.place(3060, pilot.y, 1000)
  pilot.fly_to(4000, pilot.y, 1000)
  expect legs_of(pilot)
    == if last_step_ms < 1000 { [:final] } else { [:upwind, :crosswind, :final] }
}

fn runs_of(legs: [Leg]) -> List<Run> {
  List.filled_by(legs.size, at => Run { leg: legs[at], first: at, last: at })
}

test "a circuit needs all five legs in order, and none off the circuit" {
  expect is_whole_circuit(runs_of(five_legs))
  expect is_whole_circuit(runs_of([
    :base,
    :upwind,
    :crosswind,
    :upwind,
    :downwind,
    :base,
    :final,
    :base,
  ]))
  expect not is_whole_circuit(runs_of(five_legs.reversed()))

  at = each(0..5)
  expect not is_whole_circuit(runs_of(five_legs[..at] + five_legs[at + 1..]))
  expect not is_whole_circuit(runs_of(five_legs[..=at] + [:other] + five_legs[at + 1..]))
}

test "an oval circuit with a wobble has the same legs" {
  var pilot = Pilot.lined_up()
  pilot.take_off()
  for step in 1..=18 {
    angle = F64(step * 10).to_radians()
    pilot.fly_to(2000 + 500 * angle.sin(), 500 - 500 * angle.cos(), 1000)
  }

  pilot.fly_to(500, 1000, 1000)
  pilot.fly_to(480, 900, 1000)
  pilot.fly_to(-1000, 1000, 1000)
  for step in 1..=18 {
    angle = F64(step * 10).to_radians()
    pilot.fly_to(-1000 - 500 * angle.sin(), 500 + 500 * angle.cos(), F64(1000 - 38 * step))
  }

  pilot.descend_to(0)
  expect flown(pilot) == (five_legs, true, :left)
}

test "an early turn after a climb away is still crosswind" {
  var pilot = Pilot {}
  pilot.place(-1500, 0, 400)
  pilot.fly_to(-300, 0, 900)
  pilot.fly_to(-300, 1000, 1000)
  pilot.fly_to(-2000, 1000, 1000)
  pilot.fly_to(-2000, 0, 550)
  pilot.descend_to(0)
  expect flown(pilot) == (five_legs, true, :left)
}

test "a join on base is only part of a circuit" {
  var pilot = Pilot {}
  pilot.place(-2000, each(1500.0, -1500.0), 1000)
  pilot.fly_to(-2000, 0, 550)
  pilot.descend_to(0)
  expect flown(pilot, has_departed: false) == ([:base, :final], false, none)
}

test "a trip away from the airfield isn't a circuit" {
  var pilot = Pilot.lined_up()
  pilot.take_off()
  pilot.fly_to(2000, 12_000, 2000)
  pilot.fly_to_final()
  pilot.descend_to(0)
  expect flown(pilot)
    == ([:upwind, :crosswind, :other, :crosswind, :downwind, :base, :final], false, :left)
}

const split_downwind: List<Leg> = [:downwind, :base, :downwind]

// Flies west from abeam the runway, and stops where an orbit would begin.
fn Pilot.on_downwind(y: F64, step_ms: Int = 1000) -> Pilot {
  var pilot = Pilot { step_ms }
  pilot.place(1000, y, 1000)
  pilot.fly_to(-1000, y, 1000)
  pilot
}

fn legs_of(pilot: Pilot) -> List<Leg> { flown(pilot, has_departed: false).0 }

test "orbits join one downwind leg, however long they take together" {
  y = each(1200.0, -1200.0)
  radius = each(500.0, -500.0)
  var pilot = Pilot.on_downwind(y)
  for _ in 0..each(1, 4) { pilot.orbit(180, radius) }
  pilot.fly_to(-2000, y, 1000)
  pilot.fly_to(-2000, 0, 550)
  pilot.descend_to(0)
  expect legs_of(pilot) == [:downwind, :base, :final]
}

test "exactly 3 minutes away from downwind is an orbit, and a pause adds nothing to it" {
  last_step_ms = each(1000, 1001)
  var pilot = Pilot.on_downwind(1200)
  for _ in 0..180 { pilot.fly_to(-1000, pilot.y + 30, 1000) }
  if each(false, true) { pilot.pause_after(pilot.rows.size - 90) }
  pilot.step_ms = last_step_ms
  pilot.fly_to(-2000, pilot.y, 1000)
  expect legs_of(pilot) == if last_step_ms == 1000 { [:downwind] } else { split_downwind }
}

test "an orbit has to stay 100 m from the centerline, on one side" {
  side = each(1.0, -1.0)
  nearest = each(100.01, 99.99, -500.0)
  var pilot = Pilot.on_downwind(600 * side)
  pilot.fly_to(-1000, nearest * side, 1000)
  pilot.fly_to(-1000, 600 * side, 1000)
  pilot.fly_to(-2000, 600 * side, 1000)
  expect legs_of(pilot) == if nearest >= 100 { [:downwind] } else { split_downwind }
}

test "stepping over the centerline between two rows isn't staying on one side" {
  var pilot = Pilot.on_downwind(750, step_ms: 9000)
  pilot.fly_to(-1000, -750, 1000)
  pilot.fly_to(-2000, -750, 1000)
  expect legs_of(pilot) == split_downwind
}

test "a turn that goes off the circuit isn't an orbit" {
  var pilot = Pilot.on_downwind(8500)
  pilot.fly_to(-1000, 9500, 1000)
  pilot.fly_to(-1000, 8500, 1000)
  pilot.fly_to(-2000, 8500, 1000)
  expect legs_of(pilot) == [:downwind, :base, :other, :base, :downwind]
}

test "the side is that of the last downwind leg that comes abeam, or else of the last one" {
  (start_x, side) = each((1000.0, Side.left), (-300.0, Side.right))
  var pilot = Pilot {}
  pilot.place(start_x, 1200, 1000)
  pilot.fly_to(-1000, 1200, 1000)
  pilot.fly_to(-1000, -1200, 1000)
  pilot.fly_to(-2000, -1200, 1000)
  expect flown(pilot, has_departed: false) == (split_downwind, false, side)
}

test "the side is taken from the middle of the downwind leg" {
  var pilot = Pilot {}
  pilot.place(2000, -300, 1000)
  pilot.fly_to(-2000, 2900, 1000, knots: 160)  // It crosses the centerline in under 5 s.
  expect flown(pilot, has_departed: false) == ([:downwind], false, :left)
}

test "flying the runway's reverse within 100 m of the centerline isn't downwind" {
  y = each(99.9, 100.1)
  expect legs_of(Pilot.on_downwind(y * each(1.0, -1.0)))
    == [if y < 100 { :other } else { :downwind }]
}

test "a leg toward the runway that's broken off is only final if it was lined up" {
  y = each(0.0, 1500.0)
  var pilot = Pilot {}
  pilot.place(-3000, y, 1000)
  pilot.fly_to(-1000, y, 1000)
  pilot.fly_to(-1000, y + 1000, 1000)
  expect legs_of(pilot)[0] == if y == 0 { :final } else { :upwind }
}
