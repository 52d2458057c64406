import ./airfield { Side }
import ./log { Action, Flags }
import ./pilot { Pilot, field, school }

expect [0, 59_999, 60_000, 3_599_000, 3_725_000].map(ms => clock(ms))
  == ["0:00", "0:59", "1:00", "59:59", "1:02:05"]

test "a lesson with every outcome" {
  var pilot = Pilot.on_final()
  pilot.descend_to(0)
  pilot.bounce(5)
  pilot.take_off()
  pilot.fly_to_final()
  pilot.descend_to(200)
  pilot.climb_out()
  pilot.reposition(-2000, 0, 550)
  pilot.descend_to(100)
  pilot.reposition(-2000, 0, 550)
  pilot.descend_to(0)
  pilot.stop()
  pilot.act(:pause)
  expect pilot.debrief() == """
    Debrief at Test Field
    4 attempts: 1 full stop, 1 touch-and-go, 1 climb away, 1 unfinished
    2 complete circuits
    Flew 14.3 nm in 12:07
    The log ends in a pause, so nothing after 12:35 counts

    Attempt 1 at 4:49, runway 09: touch-and-go
      Complete circuit, left-hand: 5.6 nm in 4:39
      Legs: upwind 0:10, crosswind 1:06, downwind 1:42, base 3:08, final 3:44
      Touchdown: 200 m past the threshold, on the centerline, 65 kt, sinking 504 fpm, 1 bounce
      Outside the limits:
        4:49 touchdown sink rate 504 fpm, above the limit of 300 fpm

    Attempt 2 at 9:04, runway 09: climb away
      Complete circuit, left-hand: 5.1 nm in 4:08
      Legs: upwind 4:56, crosswind 5:45, downwind 6:21, base 7:47, final 8:23
      Lowest point: 200 ft, 600 m before the threshold, on the centerline
      Left none of the limits

    Flight from 9:04, with no approach
      Partial circuit: 1.4 nm in 1:18
      Legs: upwind 9:04
      Cut off at 10:22 by a reposition

    Attempt 3 at 11:17, runway 09: unfinished
      Partial circuit: 0.9 nm in 0:52
      Legs: final 10:25
      Lowest point: 100 ft, 200 m before the threshold, on the centerline
      Cut off at 11:17 by a reposition
      Left none of the limits

    Attempt 4 at 12:24, runway 09: full stop
      Partial circuit: 1.2 nm in 1:04
      Legs: final 11:20
      Touchdown: 200 m past the threshold, on the centerline, 65 kt, sinking 504 fpm
      Outside the limits:
        12:24 touchdown sink rate 504 fpm, above the limit of 300 fpm

    """
}

test "a lesson with no flying" {
  expect each(Pilot {}, Pilot.lined_up()).debrief()
    == "Debrief at Test Field\n0 attempts\n0 complete circuits\nFlew 0.0 nm in 0:00\n"
}

test "a reposition doesn't complete a circuit, even if it leaves the aircraft where it was" {
  var pilot = Pilot.on_final()
  pilot.reposition(pilot.x, pilot.y, pilot.height)
  pilot.descend_to(0)
  pilot.stop()
  expect pilot.debrief().contains("\n1 attempt: 1 full stop\n0 complete circuits\n")
}

test "an attempt names the runway that it approached" {
  var pilot = Pilot.lined_up()
  pilot.reposition(3000, 0, 550)
  pilot.fly_to(1500, 0, 200)
  if each(false, true) { pilot.fly_to(800, 0, 0) } else { pilot.fly_to(1500, 600, 150) }
  expect pilot.debrief().contains(", runway 27: unfinished\n")
}

test "a name can't send escapes to the terminal" {
  text = Pilot {}.debrief(Airfield { ..field(), name: "a\u{1b}[2J" })
  expect text.starts_with("Debrief at a\u{fffd}[2J\n")
}

test "a name can't add a line that looks like an attempt" {
  text = Pilot {}.debrief(Airfield { ..field(), name: "a\nAttempt 1" })
  expect text.starts_with("Debrief at a\u{fffd}Attempt 1\n0 attempts\n")
}

test "an unfinished attempt says what cut it off" {
  var pilot = Pilot.on_final()
  pilot.descend_to(300)
  (silence_ms, why) =
    each((1000, "a jump in position, taken as a reposition"), (11_000, "a gap in the log"))

  pilot.time += silence_ms
  pilot.place(20, 0, 0)
  expect pilot.debrief().contains("\n  Cut off at 4:13 by {why}\n")
}

test "an unfinished landing is cut off when its roll is, and not at its touchdown" {
  var pilot = Pilot.on_final()
  pilot.descend_to(0)
  pilot.fly_to(300, 0, 0)
  text = pilot.debrief()
  expect text.contains("\nAttempt 1 at 4:49, runway 09: unfinished\n")
  expect text.contains("\n  Cut off at 4:52 by the end of the log\n")
}

test "a moment outside a limit is shown as 1 s" {
  var pilot = Pilot.on_final(step_ms: 100)
  pilot.descend_to(200)
  pilot.time += 100
  pilot.place(pilot.x + 3, 0, 199, knots: 76)
  expect pilot.debrief().contains(" approach speed 76 kt, above the limit of 75 kt for 1 s\n")
}

test "a replay that never ends is pointed out" {
  var pilot = Pilot.lined_up()
  pilot.act(:replay)
  pilot.take_off()
  expect pilot.debrief().ends_with("\nThe log ends in a replay, so nothing after 0:05 counts\n")
}

test "an export ends in a replay, or else a pause, only if its last row says so" {
  (is_paused, is_replaying) = (each(false, true), each(false, true))
  is_slewing = each(false, true) or not (is_paused or is_replaying)
  (flown, time) = each((Pilot {}, "0:00"), (Pilot.lined_up(), "0:05"))
  var pilot = copy flown
  pilot.flag(Flags { is_paused: true, is_replaying: true })
  pilot.flag(Flags { is_paused, is_replaying, is_slewing })
  state = if is_replaying { "a replay" } else { "a pause" }
  expect lines_after_flew(pilot)
    == if is_paused or is_replaying {
      ["The log ends in {state}, so nothing after {time} counts"]
    } else {
      []
    }

  pilot.wait(1)
  expect lines_after_flew(pilot) == []
}

test "a pause or a replay that's begun again without ending is pointed out" {
  (begin, end) = each((Action.pause, Action.resume), (Action.replay, Action.replay_end))
  var pilot = Pilot.on_final()
  pilot.act(begin)
  pilot.descend_to(0)
  pilot.take_off()
  pilot.fly_to_final()
  pilot.act(begin)
  pilot.act(end)
  pilot.descend_to(0)
  expect pilot.debrief()
    .contains("\nA resume or a replay_end may be missing, and nothing from 3:43 to 8:21 counts\n")
}

test "a pause that's marked on every row is pointed out once, and a recorded one not at all" {
  var pilot = Pilot.on_final()
  pilot.act(:pause)
  pilot.replay(copy pilot.rows)
  is_marked_again = each(false, true)
  for _ in 0..3 {
    pilot.time += 1000
    if is_marked_again { pilot.act(:pause) }
  }

  pilot.act(:resume)
  expect pilot.debrief().lines().filter(line => line.contains("may be missing"))
    == if is_marked_again {
      ["A resume or a replay_end may be missing, and nothing from 3:43 to 4:46 counts"]
    } else {
      []
    }
}

fn airspeed_warning(from: Int, to: Int) -> Text {
  "The airspeed was too low for flight from {clock(from)} to {clock(to)}, so an attempt may be missing"
}

fn lines_after_flew(pilot: Pilot) -> List<Text> {
  copy paragraphs(field(), school(), pilot.lesson(), Damage.new())[0][4..]
}

// Logs one step east.
fn Pilot.slew(edit self, ms: Int, ground_speed: F64, airspeed: Int = 0) {
  @time += ms
  @place(@x + ground_speed * geo.knot * F64(ms) / 1000, 0, @height, airspeed)
}

// A stretch that begins in the air with no airspeed, and what brings that to an end.
type Seconds = Int where 1 <= it <= 9
type Slew = move(Seconds) | hover(Seconds) | pause
type Slews = List<Slew> where it.size <= 8
type Ending = airspeed | wheels | cut
type Stretches = List<(Slews, Ending)> where it.size <= 3

test "each stretch that moves for 10 s before it's flying or on its wheels has one warning" (
  stretches: Stretches,
) {
  var pilot = Pilot {}, expected = List<Text>()
  for (slews, ending) in stretches {
    pilot.reposition(0, 0, 20, knots: 0)
    var seconds = 0, moving = List<(Int, Int)>()  // the seconds flown, and the log's time
    for slew in slews {
      match slew {
        :move(step) | :hover(step) => {
          pilot.slew(step * 1000, if slew is :move(_) { 15.1 } else { 14.9 })
          seconds += step
          if slew is :move(_) and seconds >= 2 { moving.push((seconds, pilot.time)) }
        }
        :pause => pilot.pause_after(pilot.rows.size - 1)
      }
    }

    if moving.first() is some(first) and moving.last() is some(last) and last.0 - first.0 >= 10 {
      expected.push(airspeed_warning(first.1, last.1))
    }

    if ending is :cut { continue }
    if ending is :wheels { pilot.height = 0 }
    pilot.slew(2000, 60, airspeed: if ending is :airspeed { 16 } else { 0 })
    pilot.height = 20
    for _ in 0..3 { pilot.slew(9000, 60) }
  }

  expect lines_after_flew(pilot) == expected
}

test "the warning of a low airspeed takes exactly 10 s, and comes before the other warnings" {
  last_step_ms = each(4999, 5000)
  var pilot = Pilot {}
  pilot.place(0, 0, 0, knots: 0)  // Wheel contact in the first 2 s may be stale.
  pilot.height = 20
  for ms in [1999, 1, 5000, last_step_ms] { pilot.slew(ms, 60, airspeed: 15) }
  pilot.act(:pause)
  pilot.time += 8000
  pilot.act(:pause)
  lines = lines_after_flew(pilot)
  expect lines[..lines.size - 2]
    == if last_step_ms < 5000 { [] } else { [airspeed_warning(2000, 12_000)] }
  expect lines.last_items(2).all(line => line.ends_with(" counts"))
}

test "a finding says when, where and for how long" {
  var pilot = Pilot.on_final()
  pilot.descend_to(300)
  pilot.fly_to(-600, 0, 200, knots: 78)
  pilot.climb_out()
  expect pilot.debrief().contains(
    "    4:14 approach speed 78 kt, above the limit of 75 kt for 10 s\n"
      + "      began at 290 ft (final), 960 m before the threshold, on the centerline\n"
  )
}

test "the wrong side of the airfield and a touchdown off the runway are pointed out" {
  var pilot = Pilot.lined_up()
  pilot.take_off()
  pilot.fly_to_final(side: -1)
  pilot.fly_to(200, -16, 0)
  text = pilot.debrief()
  expect text.contains("Complete circuit, right-hand instead of left-hand: ")
  expect text.contains("Touchdown off the runway: 200 m past the threshold, 16 m right, ")
}

type Trip = circuit | no_approach | from_the_other_end | from_mid_air

test "a circuit is on the wrong side only if it differs from its own runway's" {
  (own, other, flown) = (each(Side.all), each(Side.all), each(Side.all))
  (trip, used) = (each(Trip.all), each(0, 1))
  var airfield = field()
  airfield.runways[used].circuit_side = own
  airfield.runways[1 - used].circuit_side = other

  sign = if flown is :left { 1.0 } else { -1.0 }
  var pilot = Pilot.lined_up(step_ms: 4000)
  match trip {
    :circuit | :no_approach => pilot.take_off()
    :from_the_other_end => pilot.take_off_from_the_other_end(sign)
    :from_mid_air => pilot.reposition(2000, 0, 750)
  }

  pilot.fly_to_final(sign)
  if trip is not :no_approach { pilot.descend_to(0) }
  if used == 1 { pilot.swap_ends() }
  remark = if flown == own { "" } else { " instead of {own.name}-hand" }
  expect pilot.debrief(airfield).contains(" circuit, {flown.name}-hand{remark}: ")
}

type Coordinate = Int where -20 <= it <= 30
type Level = Int where 0 <= it <= 8
data Waypoint { x: Coordinate, y: Coordinate, level: Level, is_slow: Bool, is_reposition: Bool }
type Route = List<Waypoint> where it.size <= 12

test "any flying at all gets a debrief that lists as many attempts as it counts" (route: Route) {
  var pilot = Pilot.lined_up(step_ms: 3000)
  for waypoint in route {
    (x, y) = (F64(waypoint.x * 100), F64(waypoint.y * waypoint.y.abs()))
    (height, knots) = (F64(waypoint.level.pow(3)), if waypoint.is_slow { 14 } else { 90 })
    if waypoint.is_reposition {
      pilot.reposition(x, y, height, knots)
    } else {
      pilot.fly_to(x, y, height, knots)
    }
  }

  lines = pilot.debrief().lines()
  expect lines[1].starts_with("{lines.count(line => line.starts_with("Attempt "))} attempt")
}
