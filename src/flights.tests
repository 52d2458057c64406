// Flies generated lessons, whose outcomes are known from how they were flown.
import sim
import ./log { Knots, Row }
import ./pilot { CircuitHeight, Detour, Pilot, field, field_with_heights, strip }

type Bounces = Int where 0 <= it <= 3
type AbortHeight = Int where 1 <= it <= 450

type Exercise =
  | stop(Bounces)
  | touch_and_go(Bounces)
  | go_around(AbortHeight)
  | reset_in_the_air(AbortHeight)
  | reset_on_the_ground(Bounces)

type Exercises = List<Exercise> where it.size <= 4

// The outcome, the bounces, and whether the attempt ended a complete circuit.
type Result = (Outcome, Int, Bool)

fn Pilot.land(edit self, bounces: Bounces) {
  @descend_to(0)
  for _ in 0..bounces { @bounce(8) }
}

// Each exercise begins and ends at the top of final.
fn fly(exercises: Exercises) -> (Pilot, List<Result>) {
  var pilot = Pilot.on_final(step_ms: 2000), expected = List<Result>(), is_complete = true
  for exercise in exercises {
    match exercise {
      :stop(bounces) => {
        pilot.land(bounces)
        pilot.stop()
        pilot.take_off()
        expected.push((:full_stop, bounces, is_complete))
      }
      :touch_and_go(bounces) => {
        pilot.land(bounces)
        pilot.take_off()
        expected.push((:touch_and_go, bounces, is_complete))
      }
      :go_around(height) => {
        pilot.descend_to(F64(height))
        pilot.climb_out()
        expected.push((:climb_away, 0, is_complete))
      }
      :reset_in_the_air(height) => {
        pilot.descend_to(F64(height))
        expected.push((:unfinished, 0, false))
      }
      :reset_on_the_ground(bounces) => {
        pilot.land(bounces)
        expected.push((:unfinished, bounces, is_complete))
      }
    }

    is_complete = exercise is not (:reset_in_the_air(_) | :reset_on_the_ground(_))
    if is_complete { pilot.fly_to_final() } else { pilot.reposition(-2000, 0, 550) }
  }

  (pilot, expected)
}

fn results(pilot: Pilot) -> List<Result> {
  lesson = pilot.lesson()
  flights(field(), lesson.stretches()).filter_map(flight => {
    arrival = try flight.arrival
    (arrival.outcome, arrival.bounces, flight.is_complete_circuit())
  })
}

test "every approach appears once, with the outcome that was flown" (exercises: Exercises) {
  (pilot, expected) = fly(exercises)
  expect results(pilot) == expected
}

test "the printed debrief numbers every attempt, and gives its outcome" (exercises: Exercises) {
  (pilot, expected) = fly(exercises)
  text = pilot.debrief()
  headings = text.lines().filter(line => line.starts_with("Attempt "))
  expect headings.size == expected.size
  for at, (outcome, _, _) in expected {
    expect headings[at].starts_with("Attempt {at + 1} at ")
    expect headings[at].ends_with(", runway 09: {outcome.title}")
    count = expected.count(each => each.0 == outcome)
    expect text.lines()[1].contains(" {count} {outcome.title}")
  }
}

test "a pause or a replay anywhere changes no attempt, time or distance" (
  exercises: Exercises,
  is_replay: Bool,
) {
  (plain, expected) = fly(exercises)
  var pilot = copy plain
  pilot.interrupt_after(Sim.below(plain.rows.size), (edit then) => {
    if is_replay { then.replay(copy then.rows, 600_000) } else { then.pause(samples_in(then.rows)) }
  })

  expect results(pilot) == expected
  expect pilot.flown() == plain.flown()
}

fn samples_in(rows: [Row]) -> List<Row> { rows.filter(row => row.event is :sample(_)) }

test "a replay of any part of a lesson, with its actions, changes nothing that was flown" (
  exercises: Exercises,
  is_paused: Bool,
) {
  (plain, expected) = fly(exercises)
  var pilot = copy plain
  pilot.interrupt_after(
    Sim.below(plain.rows.size),
    (edit then) => then.pause(samples_in(then.rows)),
  )
  resume = pilot.rows.find_where(row => row.event is :action(:resume)) else panic("it was paused")
  pilot.interrupt_after(resume + Sim.below(pilot.rows.size - resume), (edit then) => {
    if is_paused { then.act(:pause) }
    to = Sim.below(then.rows.size + 1)
    then.replay(copy then.rows[Sim.below(to + 1)..to])
    if is_paused { then.act(:resume) }
  })

  expect results(pilot) == expected
  expect pilot.flown() == plain.flown()
}

test "a replay with new times changes no attempt or time, and its reposition adds no distance" (
  exercises: Exercises,
  is_paused: Bool,
) {
  plain = Pilot { rows: [Row { time: 0, event: :action(:reposition) }] + fly(exercises).0.rows }
  after = Sim.below(plain.rows.size)
  var pilot = copy plain, cut = copy plain
  cut.interrupt_after(after, (edit then) => then.act(:reposition))
  pilot.interrupt_after(after, (edit then) => {
    if is_paused { then.act(:pause) }
    then.replay(List.filled_by(after + 1, at => Row { ..plain.rows[at], time: then.time + 1 + at }))
    if is_paused { then.act(:resume) }
  })

  // If the wheels touch or lift in that very step, the log can't show that they weren't put there.
  goes_on = plain.rows[after].event is :sample(last)
    and plain.rows.get(after + 1)?.event is some(:sample(next))
    and last.is_on_ground == next.is_on_ground
  expected = if goes_on { plain } else { cut }
  expect results(pilot) == results(expected)
  expect pilot.flown().ms == expected.flown().ms
  expect pilot.flown().mm == cut.flown().mm
}

// Whether each hold is a replay, or else a pause.
type AreReplays = List<Bool> where 1 <= it.size <= 4

test "a log that has lost the start or the end of a hold never loses flying without a word" (
  exercises: Exercises,
  are_replays: AreReplays,
) {
  (plain, expected) = fly(exercises)
  var pilot = copy plain
  places = are_replays.map(_ => Sim.below(plain.rows.size)).sorted()
  for at, is_replay in reverse are_replays {
    pilot.interrupt_after(places[at], (edit then) => {
      if is_replay { then.replay([], 5000) } else { then.pause([], 5000) }
    })
  }

  marks = List
    .filled_by(pilot.rows.size, at => at)
    .filter(at => pilot.rows[at].event is :action(action) and action is not :reposition)
  _ = pilot.rows.remove(marks[Sim.below(marks.size)])
  text = pilot.debrief() catch _ { return }  // A refusal says what's wrong.
  is_whole = results(pilot) == expected and pilot.flown() == plain.flown()
  expect is_whole or text.contains(" nothing ")
}

test "whatever the airspeed reads on the wheels, no attempt changes" (
  exercises: Exercises,
  knots: Knots,
) {
  (plain, expected) = fly(exercises)
  var pilot = copy plain
  for edit row in pilot.rows {
    if edit row.event is :sample(sample) and sample.is_on_ground { sample.speed = knots }
  }

  expect results(pilot) == expected
}

test "a position that's repeated for 2 s at any row changes no attempt" (exercises: Exercises) {
  (plain, expected) = fly(exercises)
  var pilot = copy plain

  // Half of the time it's on the wheels, where it could pass for a stop.
  is_on_wheels = Sim.below(2) == 0
  places = List.filled_by(pilot.rows.size - 1, at => at + 1).filter(at => {
    pilot.rows[at].event is :sample(sample) and (sample.is_on_ground or not is_on_wheels)
  })

  at = sim.one_of(places)
  if plain.rows[at - 1].event is :sample(before) and edit pilot.rows[at].event is :sample(sample) {
    sample.position = before.position
  }

  expect results(pilot) == expected
}

test "an airspeed that fails at any row never loses an attempt without a word" (
  exercises: Exercises,
) {
  (plain, expected) = fly(exercises)
  var pilot = copy plain
  for edit row in pilot.rows[Sim.below(plain.rows.size)..] {
    if edit row.event is :sample(sample) { sample.speed = 0 }
  }

  text = pilot.debrief()
  expect results(pilot) == expected or text.contains(", so an attempt may be missing\n")
}

test "a reposition anywhere finishes no attempt that was still open" (exercises: Exercises) {
  rows = fly(exercises).0.rows
  last = Sim.below(rows.size)
  before = Pilot { rows: copy rows[..=last], time: rows[last].time }
  var pilot = copy before
  if Sim.below(2) == 0 {
    pilot.reposition(300, 0, 0)
    pilot.stop()
  } else {
    pilot.reposition(300, 0, 600)
    pilot.climb_out()
  }

  expect results(pilot) == results(before)
}

test "an approach can begin at up to 80% of its own runway's circuit height" (
  is_27: Bool,
  own: CircuitHeight,
  other: CircuitHeight,
) {
  excess = each(0.0, 0.1)
  lowest = F64(own) * 0.8 + excess
  var pilot = Pilot {}
  pilot.place(-4000, 0, lowest + 300)
  pilot.fly_to(-3000, 0, lowest)
  pilot.fly_to(-2000, 0, lowest + 300)
  if is_27 { pilot.swap_ends() }
  lesson = pilot.lesson()
  all = flights(field_with_heights(is_27, own, other), lesson.stretches())
  expect all.filter_map(flight => flight.arrival?.outcome)
    == if excess > 0 { [] } else { [:climb_away] }
}

test "an approach from above half its runway's circuit height needs 100 ft after a departure" (
  is_27: Bool,
  own: CircuitHeight,
  other: CircuitHeight,
) {
  (origin, excess, loss) = (each(Origin.all), each(0.0, 0.1), each(49.9, 50.0, 99.9, 100.0))
  lowest = F64(own) / 2 + excess
  var pilot = Pilot { step_ms: 4000 }
  match origin {
    :takeoff => {
      pilot.place(-7000, 0, 0)
      pilot.fly_to(-6000, 0, 0)
    }
    :climb_away => {
      pilot.place(-7000, 0, 100)
      pilot.fly_to(-6000, 0, 10)
    }
    :mid_air => pilot.place(-6000, 0, lowest)
  }

  pilot.fly_to(-4000, 0, lowest + loss)
  pilot.fly_to(-3000, 0, lowest + loss)
  pilot.fly_to(-2900, 0, lowest)
  if is_27 { pilot.swap_ends() }
  lesson = pilot.lesson()
  last =
    flights(field_with_heights(is_27, own, other), lesson.stretches()).last() else panic("it flew")
  needed = if excess > 0 and origin is not :mid_air { 100.0 } else { 50.0 }
  expect last.origin == origin and (last.arrival is not none) == (loss >= needed)
}

type LowDownwind = Int where 600 <= it <= 890
type Sag = Int where 0 <= it <= 99
type Skew = Int where -30 <= it <= 30

test "a low downwind that sags is one marked circuit, whatever strip it's in line with" (
  height: LowDownwind,
  sag: Sag,
  skew: Skew,
  aside: Near,
  has_gone_around: Bool,
) {
  (top, bottom) = (F64(height), F64(height - sag))
  var pilot = if has_gone_around { Pilot.on_final(2000) } else { Pilot.lined_up(2000) }
  if has_gone_around { pilot.descend_to(100) } else { pilot.fly_to(200, 0, 0) }
  for (x, y, feet) in [(2500.0, 0.0, top), (2500.0, 1200.0, top), (1200.0, 1200.0, bottom)] {
    pilot.fly_to(x, y, feet)
  }

  pilot.fly_to(-2000, 1200, bottom)
  pilot.fly_to(-2000, 0, bottom)
  pilot.land(0)
  pilot.stop()

  var airfield = field()
  (y, angle) = (1200 + F64(aside), F64(skew).to_radians())
  airfield.runways.push(strip("other", 800, y, 800 - 900 * angle.cos(), y + 900 * angle.sin()))
  text = pilot.debrief(airfield)
  expect text.contains(" downwind height error {height - sag - 1000} ft, below ")
  expect text == pilot.debrief()
}

type OrbitRadius = Int where -900 <= it <= 900 and it.abs() >= 300

test "no flying that stays short of the runway completes a circuit" (
  radius: OrbitRadius,
  detour: Detour,
) {
  var pilot = Pilot { step_ms: 2000 }
  pilot.place(-5000, 0, 900)
  pilot.fly_to(-3500, 0, 600)
  pilot.fly_to(-3000, 0, 1000)
  pilot.orbit(0, F64(radius))
  pilot.fly_detour(detour)
  pilot.fly_to(-3000, 0, 1000)
  pilot.descend_to(0)
  pilot.stop()
  expect results(pilot) == [(:climb_away, 0, false), (:full_stop, 0, false)]
}

test "a circuit is complete if its downwind only just comes abeam the runway" {
  turn_x = each(100.0, -100.0)
  var pilot = Pilot.on_final()
  pilot.descend_to(400)
  pilot.fly_to(turn_x, 0, 1000)
  pilot.fly_to(turn_x, 1200, 1000)
  pilot.fly_to(-2000, 1200, 1000)
  pilot.fly_to(-2000, 0, 550)
  pilot.descend_to(0)
  pilot.stop()
  expect results(pilot) == [(:climb_away, 0, true), (:full_stop, 0, turn_x > 0)]
}

test "a downwind comes abeam a short runway that lies between two of its rows" {
  var pilot = Pilot.on_final(step_ms: 10_000)
  pilot.descend_to(0)

  // The downwind has a row at 222 m and the next at -222 m.
  lesson = pilot.lesson()
  all = flights(Airfield { ..field(), runways: [strip("09", 0, 0, 210, 0)] }, lesson.stretches())
  expect all.map(each => each.is_complete_circuit()) == [true]
}

fn runways_used(pilot: Pilot, airfield: Airfield = field()) -> List<Text> {
  lesson = pilot.lesson()
  flights(airfield, lesson.stretches()).map(each => each.runway.name)
}

test "flight with no approach keeps the runway that it left, or else the one last used" {
  var pilot = Pilot {}
  pilot.place(980, 0, 0, knots: 0)
  pilot.wait(5)
  pilot.fly_to(800, 0, 0, knots: 55)
  pilot.fly_to(-1000, 0, 750)
  pilot.reposition(-3000, 0, 2000)
  pilot.fly_to(-2000, 0, 2000)
  expect runways_used(pilot) == ["27", "27"]
}

test "a climb away is on the runway that it last aimed at" {
  var pilot = Pilot {}, airfield = field()
  airfield.runways.push(strip("09L", 0, 300, 1000, 300))
  pilot.place(-3000, 0, 700)
  pilot.fly_to(-2000, 0, 550)
  pilot.fly_to(-1000, 300, 300)
  pilot.fly_to(-600, 300, 200)
  pilot.fly_to(1000, 300, 800)
  expect runways_used(pilot, airfield) == ["09L", "09L"]
}

test "each point of a flight is on the leg that covers it" {
  lesson = Pilot.on_final().lesson()
  all = flights(field(), lesson.stretches())
  for run in all[0].runs {
    expect all[0].leg_at(run.first) == run.leg and all[0].leg_at(run.last) == run.leg
  }
}

test "an attempt keeps its runway where another's extended centerline crosses its track" {
  var pilot = Pilot {}, airfield = field()
  pilot.place(-2000, 25, 550)
  if each(false, true) {
    airfield.runways.push(strip("07", 100, 280, 1040, 620))
    pilot.fly_to(-600, 25, 200)
    pilot.fly_to(1000, 25, 800)
  } else {
    airfield.runways.push(strip("07", 900, 280, 1840, 620))
    pilot.fly_to(200, 25, 0)
  }

  expect runways_used(pilot, airfield)[0] == "09"
}

// A second strip, whose centerline crosses the approach to 09 near where that ends. `beyond` is
// from the crossing to its threshold, and the distances are in meters.
type Angle = Int where -170 <= it <= 170 and it.abs() >= 10
type Near = Int where -200 <= it <= 200
type Beyond = Int where -500 <= it <= 2000
data Crossing { degrees: Angle, ahead: Near, beyond: Beyond }
type Offset = Int where -60 <= it <= 60

test "a straight approach is to its own runway, wherever another strip lies" (
  crossing: Crossing,
  offset: Offset,
  abort: AbortHeight?,
) {
  height = F64(abort else 0)
  (x, y) = (200 - 4 * height, F64(offset))
  var pilot = Pilot {}, airfield = field()
  pilot.place(-3000, y, 800)
  pilot.fly_to(x, y, height)
  if abort is not none { pilot.fly_to(1000, y, 800) }

  angle = F64(crossing.degrees).to_radians()
  (east, north) = (angle.cos(), angle.sin())
  from_x = x + F64(crossing.ahead) + F64(crossing.beyond) * east
  from_y = y + F64(crossing.beyond) * north
  (to_x, to_y) = (from_x + 1000 * east, from_y + 1000 * north)
  airfield.runways.insert(0, strip("other", from_x, from_y, to_x, to_y))
  airfield.runways.insert(0, strip("reverse", to_x, to_y, from_x, from_y))

  // Wheels that miss 09 and touch the other strip may fairly be said to have landed there.
  last = pilot.lesson().stretches()[0].points.last() else panic("it flew")
  is_on_other = airfield.runways[0].meters_away(last) < 1
  if abort is none and offset.abs() >= 15 and is_on_other { return }

  expect runways_used(pilot, airfield)[0] == "09"
}

test "a landing is on the runway that the wheels touched, however it came in" {
  var pilot = Pilot {}, airfield = field()
  airfield.runways.push(strip("07", 900, 255, 1840, 595))
  pilot.place(-740, -340, 250)
  pilot.fly_to(200, 0, 0)  // This is along 07's extended centerline.
  expect runways_used(pilot, airfield) == ["09"]
}

test "a late turn toward another runway's direction doesn't change the runway" {
  var pilot = Pilot {}, airfield = field()
  airfield.runways.push(strip("07", 100, 255, 1040, 595))
  pilot.place(-2000, 0, 550)
  pilot.fly_to(-600, 0, 200)
  pilot.fly_to(-506, 34, 190)
  expect runways_used(pilot, airfield) == ["09"]
}
