import ./pilot { Pilot, field }

// The outcome and the number of bounces of each attempt.
fn outcomes(pilot: Pilot) -> List<(Outcome, Int)> {
  pilot.lesson()
    .stretches()
    .flat_map(stretch => circuits(field(), stretch.points))
    .filter_map(circuit => circuit.attempt.map(attempt => (attempt.outcome, attempt.bounces)))
}

fn touched_down(step_ms: Int = 1000) -> Pilot {
  var pilot = Pilot.on_final(step_ms)
  pilot.descend_to(0)
  pilot
}

test "several bounces are one landing" {
  var pilot = touched_down(each(100, 1000))
  count = each(0..4)
  for _ in 0..count { pilot.bounce(each(0.1, 49.9)) }
  stops = each(false, true)
  if stops { pilot.stop() } else { pilot.take_off() }
  expect outcomes(pilot) == [(if stops { :full_stop } else { :touch_and_go }, count)]
}

test "a climb of 50 ft separates two landings" {
  var pilot = touched_down()
  pilot.bounce(50)
  pilot.stop()
  expect outcomes(pilot) == [(:touch_and_go, 0), (:full_stop, 0)]
}

test "a stop-and-go is a full stop" {
  var pilot = touched_down()
  pilot.stop()
  pilot.take_off()
  expect outcomes(pilot) == [(:full_stop, 0)]
}

test "a skip during a takeoff is neither a landing nor a bounce" {
  var first = Pilot.lined_up(), second = touched_down()
  first.fly_to(200, 0, 0, knots: 50)
  first.bounce(5)
  first.take_off()
  expect outcomes(first) == []

  second.fly_to(400, 0, 0, knots: 50)
  second.bounce(5)
  second.take_off()
  expect outcomes(second) == [(:touch_and_go, 0)]
}

test "a stop in a headwind is a full stop" {
  var pilot = touched_down()
  for _ in 0..3 {
    pilot.time += 1000
    pilot.log(25)
  }

  expect outcomes(pilot) == [(:full_stop, 0)]
}

test "a bounce on a high part of a sloping runway is still a bounce" {
  var pilot = touched_down()
  pilot.bounce(10)
  pilot.stop()
  for edit row in pilot.rows {
    if edit row.event is :sample(sample) { sample.height += 70 }
  }

  expect outcomes(pilot) == [(:full_stop, 1)]
}

test "a reposition finishes neither a full stop nor a touch-and-go" {
  var pilot = touched_down()
  if each(false, true) {
    pilot.reposition(pilot.x, 0, 0, knots: 0)
    pilot.wait(10)
  } else {
    pilot.reposition(pilot.x, 0, 500)
    pilot.climb_out()
  }

  expect outcomes(pilot) == [(:unfinished, 0)]
}

test "being dropped on the runway isn't a landing" {
  var pilot = Pilot.lined_up()
  pilot.take_off()
  pilot.reposition(20, 0, 3, knots: each(0, 65))
  pilot.wait(each(0, 10))
  pilot.height = 0
  pilot.wait(10)
  expect outcomes(pilot) == []
}

test "stale wheel contact after a reposition to final isn't a landing" {
  var pilot = Pilot.lined_up()
  pilot.reposition(-2000, 0, 550)
  if edit pilot.rows[pilot.rows.size - 1].event is :sample(sample) { sample.is_on_ground = true }
  pilot.descend_to(0)
  pilot.stop()
  expect outcomes(pilot) == [(:full_stop, 0)]
}

test "a pause in the middle of a bounce isn't a stop" {
  var pilot = touched_down()
  pilot.act(:pause)
  pilot.wait(60)
  pilot.act(:resume)
  pilot.bounce(5)
  pilot.take_off()
  expect outcomes(pilot) == [(:touch_and_go, 1)]
}

test "a replayed landing isn't another attempt" {
  var pilot = touched_down()
  pilot.stop()
  recorded = pilot.rows
  pilot.act(:replay)
  pilot.rows.extend(recorded)
  pilot.act(:replay_end)
  pilot.wait(5)
  expect outcomes(pilot) == [(:full_stop, 0)]
}

test "an aborted approach is a climb away, and the next one is a new attempt" {
  var pilot = Pilot.on_final(each(100, 1000))
  pilot.descend_to(each(500.0, 200.0, 0.1))
  pilot.climb_out()
  pilot.fly_to_final()
  pilot.descend_to(0)
  pilot.stop()
  expect outcomes(pilot) == [(:climb_away, 0), (:full_stop, 0)]
}

test "a climb of less than 200 ft on final is a correction" {
  var pilot = Pilot.on_final()
  pilot.fly_to(-1500, 0, 150)
  is_correction = each(false, true)
  pilot.fly_to(-1000, 0, if is_correction { 349.9 } else { 350 })
  pilot.descend_to(0)
  pilot.stop()
  expect outcomes(pilot)
    == if is_correction { [(:full_stop, 0)] } else { [(:climb_away, 0), (:full_stop, 0)] }
}

test "an approach that's given up without a climb is a climb away" {
  var pilot = Pilot.on_final()
  pilot.descend_to(500)
  pilot.fly_to(2000, 0, 500)
  pilot.fly_to(2000, 1200, 500)
  expect outcomes(pilot) == [(:climb_away, 0)]
}

test "gliding away from final to land elsewhere is one attempt" {
  var pilot = Pilot.on_final()
  pilot.descend_to(400)
  pilot.fly_to(-1400, 1500, 0)
  pilot.wait(3)
  expect outcomes(pilot) == [(:full_stop, 0)]
}

test "sinking after takeoff and overflying at circuit height aren't approaches" {
  var pilot = Pilot.lined_up()
  pilot.fly_to(200, 0, 0)
  pilot.fly_to(900, 0, 400)
  pilot.fly_to(1500, 0, 200)
  pilot.fly_to(3000, 2000, 2000)
  pilot.fly_to(-4000, 0, 2000)
  pilot.fly_to(2000, 0, 900)
  expect outcomes(pilot) == []
}

test "a reposition finishes neither a landing nor a climb away" {
  var pilot = Pilot.on_final()
  pilot.descend_to(10)
  if each(false, true) {
    pilot.reposition(pilot.x, 0, 0)
    pilot.stop()
  } else {
    pilot.reposition(pilot.x, 0, 1000)
    pilot.climb_out()
  }

  expect outcomes(pilot) == [(:unfinished, 0)]
}

test "a replay that shows the reposition to final leaves the approach one attempt" {
  var pilot = Pilot.lined_up()
  pilot.reposition(-2000, 0, 550)
  pilot.descend_to(300)
  pilot.replay(copy pilot.rows)
  pilot.descend_to(0)
  pilot.stop()
  expect outcomes(pilot) == [(:full_stop, 0)]
}

test "a replay in the middle of an approach leaves it one attempt" {
  var pilot = touched_down()
  pilot.take_off()
  pilot.fly_to_final()
  pilot.descend_to(300)
  recorded = pilot.rows
  pilot.act(:replay)
  pilot.rows.extend(recorded)
  pilot.act(:replay_end)
  pilot.descend_to(0)
  pilot.stop()
  expect outcomes(pilot) == [(:touch_and_go, 0), (:full_stop, 0)]
}

test "an approach begins once 50 ft have been lost on final" {
  height = each(500.1, 500.0)
  var pilot = Pilot {}
  pilot.place(-2500, 0, 550)
  pilot.fly_to(-2000, 0, 550)
  pilot.descend_to(height)
  pilot.climb_out()
  expect outcomes(pilot) == if height > 500 { [] } else { [(:climb_away, 0)] }
}

test "an approach is given up after 20 s off course with no descent" {
  last_step_ms = each(999, 1000)
  var pilot = Pilot.on_final()
  pilot.descend_to(400)
  for _ in 0..19 { pilot.fly_to(pilot.x, pilot.y + 30, 400) }
  pilot.time += last_step_ms
  pilot.place(pilot.x, pilot.y + 30, 400)
  expect outcomes(pilot) == [(if last_step_ms < 1000 { :unfinished } else { :climb_away }, 0)]
}

test "a hop is a bounce until the wheels have stayed down for 3 s" {
  down_ms = each(2999, 3000)
  var pilot = touched_down()
  pilot.time += down_ms
  pilot.place(pilot.x + 80, 0, 0)
  pilot.bounce(5)
  pilot.stop()
  expect outcomes(pilot) == [(:full_stop, if down_ms < 3000 { 1 } else { 0 })]
}

test "a full stop is 15 kt or less over the ground, whatever the airspeed" {
  (airspeed, ground_speed, outcome) = each(
    (15, 30.0, Outcome.touch_and_go),
    (0, 15.1, Outcome.touch_and_go),
    (30, 14.9, Outcome.full_stop),
    (16, 15.1, Outcome.touch_and_go),
  )

  var pilot = touched_down()
  pilot.time += 1000
  pilot.place(pilot.x + ground_speed * geo.knot, 0, 0, airspeed)
  pilot.take_off()
  expect outcomes(pilot) == [(outcome, 0)]
}

test "a landing is recognized once the simulator has had 2 s to settle" {
  settled_ms = each(1999, 2000)
  var pilot = Pilot {}
  pilot.place(100, 0, 20)
  pilot.time += settled_ms
  pilot.place(160, 0, 5)
  pilot.fly_to(190, 0, 0)
  pilot.stop()
  expect outcomes(pilot) == if settled_ms < 2000 { [] } else { [(:full_stop, 0)] }
}

test "a touch-and-go isn't a full stop in a log whose rows share their times" {
  var pilot = touched_down(step_ms: 200)
  pilot.take_off()
  for edit row in pilot.rows { row.time -= row.time % 1000 }
  expect outcomes(pilot) == [(:touch_and_go, 0)]
}
