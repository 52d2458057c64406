import ./geo
import ./holds { Problem }
import ./pilot { Pilot }

// Flies 1,000 m east in 30 s.
fn cruising() -> Pilot {
  var pilot = Pilot {}
  pilot.place(0, 0, 1000)
  pilot.fly_to(1000, 0, 1000)
  pilot
}

// The reason for each cut, and the seconds and meters that were flown.
fn summary(pilot: Pilot) -> (List<Cut>, Int, Int) {
  total = pilot.flown()
  cuts = pilot.lesson().stretches().map(stretch => stretch.cut)
  (cuts, total.ms / 1000, geo.whole(F64(total.mm) / 1000))
}

test "time on the ground isn't flying" {
  var pilot = Pilot {}
  pilot.wait(20)
  pilot.fly_to(500, 0, 0)
  pilot.fly_to(1500, 0, 300)
  expect summary(pilot) == ([:end_of_log], 30, 1000)
}

test "the steps of a lift-off and a touchdown are flying" {
  var pilot = Pilot {}
  pilot.place(0, 0, 0)
  for (x, height) in [(10.0, 0.0), (30.0, 5.0), (70.0, 0.0), (100.0, 0.0)] {
    pilot.time += 1000
    pilot.place(x, 0, height)
  }

  expect summary(pilot) == ([:end_of_log], 2, 60)
}

test "rates don't depend on how often the log is written" {
  var pilot = Pilot { step_ms: each(20, 1000, 5000) }
  pilot.place(0, 0, 1000)
  pilot.fly_to(1000, 0, 750)
  last = pilot.lesson().stretches()[0].points.last() else panic("it flew")
  expect last.velocity.east.is_near(33.33, 0.01)
  expect (last.sink_fpm - 500).abs() <= 6  // A tenth of a foot in a second.
}

// What may come before a row. After a silence or such a pause, the time of its step isn't known.
type Hitch = nothing | repeat | silence | pause_for_the_whole_step | replayed_reposition
type Hitches = List<Hitch> where it.size <= 30
type RowsPerSecond = Int where 1 <= it <= 50 and 1000 % (it * 10) == 0

// Flies one step east at 30 m/s, sinking at 600 fpm.
fn Pilot.glide(edit self) {
  @time += @step_ms
  @place(@x + 0.03 * F64(@step_ms), 0, @height - 0.01 * F64(@step_ms))
}

fn Pilot.gliding(rows_per_second: RowsPerSecond) -> Pilot {
  var pilot = Pilot { step_ms: 1000 / rows_per_second }
  pilot.place(0, 0, 1000)
  for _ in 0..3 * rows_per_second { pilot.glide() }
  pilot
}

fn expect_steady_rates(lesson: Timeline) {
  expect lesson.stretches().size == 1
  for point in lesson.stretches()[0].points.filter(each => each.clock >= 2000) {
    expect point.sink_fpm == 600 and point.velocity.east.is_near(30, 0.01)
  }
}

test "a steady glide has steady rates, whatever interrupts its log" (
  rows_per_second: RowsPerSecond,
  hitches: Hitches,
) {
  var pilot = Pilot.gliding(rows_per_second)
  for hitch in hitches {
    match hitch {
      :nothing => {}
      :repeat => pilot.log(65)
      :silence => pilot.time += 60_000
      :replayed_reposition => pilot.replay_a_reposition()
      :pause_for_the_whole_step => {
        pilot.act(:pause)
        pilot.time += 60_000
        pilot.act(:resume)
        pilot.time -= pilot.step_ms
      }
    }

    pilot.glide()
  }

  expect_steady_rates(pilot.lesson())
}

test "a steady glide has steady rates, however coarse its log's times are" (
  rows_per_second: RowsPerSecond,
) {
  var pilot = Pilot.gliding(rows_per_second)
  tick_ms = each(100, 500, 1000)
  for edit row in pilot.rows { row.time -= row.time % tick_ms }
  expect_steady_rates(pilot.lesson())
}

type StepMs = Int where 200 <= it <= 1000
type Airspeed = Int where 40 <= it <= 250
type ClimbFpm = Int where -4000 <= it <= 4000

test "whole seconds for times never cut a flight, or change its distance" (
  step_ms: StepMs,
  knots: Airspeed,
  fpm: ClimbFpm,
) {
  var pilot = Pilot { step_ms }
  pilot.place(0, 0, 5000, knots)
  pilot.fly_to(F64(knots * 60) * geo.knot, 0, F64(5000 + fpm), knots)
  exact = summary(pilot)
  for edit row in pilot.rows { row.time -= row.time % 1000 }
  expect summary(pilot) == ([:end_of_log], exact.1, exact.2)
}

test "a repeated position keeps its ground speed for 2 s of flying time, and then has none" (
  rows_per_second: RowsPerSecond,
  is_paused: Bool,
) {
  var pilot = Pilot.gliding(rows_per_second)
  first = pilot.rows.size - 1
  for _ in 0..3 * rows_per_second {
    pilot.time += pilot.step_ms
    pilot.place(pilot.x, 0, pilot.height - 0.01 * F64(pilot.step_ms))
  }

  if is_paused { pilot.pause_after(first + 1) }
  points = pilot.lesson().stretches()[0].points
  for point in points[first + 1..] {
    speed = if point.clock - points[first].clock <= 2000 { 30.0 } else { 0.0 }
    expect point.velocity.east.is_near(speed, 0.01) and point.sink_fpm == 600 and point.step_mm == 0
  }
}

test "a repeated position keeps only a ground speed of over 15 kt" {
  (knots, ms, is_kept) = each((15.1, 2000, true), (15.1, 2001, false), (14.9, 1000, false))
  var pilot = Pilot {}
  for (step_ms, x) in [(0, 0.0), (1000, knots * geo.knot), (ms, knots * geo.knot)] {
    pilot.time += step_ms
    pilot.place(x, 0, 0)
  }

  points = pilot.lesson().stretches()[0].points
  expect points[2].velocity == if is_kept { points[1].velocity } else { points[0].velocity }
}

test "a pause adds nothing, whether or not the clock and the logger go on" {
  var pilot = cruising()
  pilot.act(:pause)
  match each("rows", "silence", "frozen clock") {
    "rows" => pilot.wait(5)
    "silence" => pilot.time += 600_000
    else => {}
  }

  pilot.act(:resume)
  pilot.fly_to(2000, 0, 1000)
  expect summary(pilot) == ([:end_of_log], 60, 2000)
}

test "a replay adds nothing, even with its recorded times and a pause inside it" {
  var pilot = cruising()
  recorded = pilot.rows
  pilot.act(:replay)
  pilot.act(:pause)
  pilot.act(:resume)
  pilot.rows.extend(recorded)
  pilot.time += 30_000
  pilot.act(:replay_end)
  pilot.fly_to(2000, 0, 1000)
  expect summary(pilot) == ([:end_of_log], 60, 2000)
}

test "a recorded reposition doesn't cut the flight again" {
  var pilot = cruising()
  pilot.reposition(0, 5000, 1000)
  pilot.fly_to(500, 5000, 1000)
  pilot.replay(copy pilot.rows)
  pilot.fly_to(1000, 5000, 1000)
  expect summary(pilot) == ([:reposition, :end_of_log], 60, 2000)
}

test "a recorded pause or resume neither begins nor ends a pause" {
  var pilot = cruising()
  pilot.pause_after(10)
  (from, to) = each((0, 12), (12, 20), (0, 20))  // The pause is row 11, and the resume row 12.
  recorded = copy pilot.rows[from..to]
  is_paused = each(false, true)
  if is_paused { pilot.act(:pause) }
  pilot.replay(recorded)
  if is_paused {
    pilot.wait(5)
    pilot.act(:resume)
  }

  pilot.fly_to(2000, 0, 1000)
  expect summary(pilot) == ([:end_of_log], 60, 2000)
}

test "a replay may show the resume that came just before it" {
  var pilot = cruising()
  pilot.pause_after(pilot.rows.size - 1)
  pilot.replay(copy pilot.rows)
  pilot.fly_to(2000, 0, 1000)
  expect summary(pilot) == ([:end_of_log], 60, 2000)
}

fn Pilot.replay_a_reposition(edit self, time: Millis = 10_000) {
  @replay([Row { time, event: :action(:reposition) }])
}

test "a new reposition in a replay cuts the flight if it jumps, and adds no distance either way" {
  var pilot = cruising()
  pilot.replay_a_reposition(each(10_000, 30_000, 35_000))
  pilot.time += 1000
  (y, height, is_jump) =
    each((10.0, 1000.0, false), (147.0, 1180.0, false), (148.0, 1000.0, true), (0.0, 1180.1, true))
  pilot.place(1000, y, height)
  pilot.fly_to(2000, y, height)
  expect summary(pilot)
    == if is_jump { ([:reposition, :end_of_log], 60, 2000) } else { ([:end_of_log], 61, 2000) }
}

test "a new reposition in a replay cuts the flight if the wheel contact changes" {
  (before, after) = (each(0.0, 5.0), each(0.0, 5.0))
  var pilot = Pilot {}
  pilot.place(0, 0, before)
  pilot.replay_a_reposition()
  pilot.fly_to(30, 0, after)
  expect summary(pilot).0
    == if before == after { [:end_of_log] } else { [:reposition, :end_of_log] }
}

test "a new reposition in a replay cuts the flight if no live sample follows" {
  var pilot = cruising()
  if each(false, true) { pilot.act(:pause) }
  pilot.replay_a_reposition()
  if each(false, true) { _ = pilot.rows.pop() }
  expect summary(pilot) == ([:reposition], 30, 1000)
}

test "a new reposition in a replay waits out a pause and a silence" {
  var pilot = cruising()
  pilot.act(:pause)
  pilot.replay_a_reposition()
  pilot.place(5000, 0, 0)
  pilot.act(:resume)
  pilot.time += 11_000
  has_moved = each(false, true)
  pilot.place(if has_moved { 1400 } else { 1010 }, 0, 1000)
  pilot.fly_to(pilot.x + 1000, 0, 1000)
  expect summary(pilot)
    == (if has_moved { [:reposition, :end_of_log] } else { [:end_of_log] }, 60, 2000)
}

test "a new resume in a replay ends a pause, and is refused without one" {
  var pilot = cruising()
  resume = Row { time: each(10_000, 30_000, 35_000), event: :action(:resume) }
  var unpaused = copy pilot
  unpaused.replay([resume])
  expect unpaused.lesson() fails Problem.not_paused

  pilot.act(:pause)
  pilot.replay([resume])
  pilot.fly_to(2000, 0, 1000)
  expect summary(pilot) == ([:end_of_log], 60, 2000)
}

test "a repeated action is new if the clock has stood still since the first" {
  var pilot = cruising()
  for action in [Action.pause, :resume, :pause, :replay, :resume, :replay_end] { pilot.act(action) }
  pilot.fly_to(2000, 0, 1000)
  expect summary(pilot) == ([:end_of_log], 60, 2000)
}

test "a replay may show a resume that has the time of the pause that it's in" {
  var pilot = cruising()
  pilot.pause_after(pilot.rows.size - 1)
  recorded = pilot.rows
  pilot.act(:pause)
  pilot.replay(recorded)
  pilot.time += each(0, 5000)
  pilot.act(:resume)
  pilot.fly_to(2000, 0, 1000)
  expect summary(pilot) == ([:end_of_log], 60, 2000)
}

test "a replay in a pause may show any of the actions that a standing clock gave one time" {
  var pilot = cruising()
  last_sample = pilot.rows.size - 1
  for _ in 0..each(0..3) {
    pilot.act(:pause)
    pilot.act(:resume)
  }

  pilot.act(:pause)
  to = each(last_sample..=pilot.rows.size)
  recorded = copy pilot.rows[each(last_sample..=to)..to]
  pilot.act(:replay)
  pilot.rows.extend(recorded)
  for action in each([Action.replay_end, :resume], [Action.resume, :replay_end]) {
    pilot.act(action)
  }

  pilot.fly_to(2000, 0, 1000)
  expect summary(pilot) == ([:end_of_log], 60, 2000)
}

test "a second resume is refused once a sample has been taken as live" {
  var pilot = cruising()
  pilot.pause_after(pilot.rows.size - 1)
  recorded = pilot.rows
  pilot.act(:pause)
  pilot.replay(recorded)
  pilot.wait(1)
  pilot.act(:resume)
  expect pilot.lesson() fails Problem.not_paused
}

test "a pause outlasts a replay inside it" {
  var pilot = cruising()
  for action in [Action.pause, :replay, :replay_end] { pilot.act(action) }
  pilot.wait(5)
  expect summary(pilot) == ([:end_of_log], 30, 1000)
}

test "a reposition adds no distance, however short it is" {
  var pilot = cruising()
  is_paused = each(false, true)
  if is_paused { pilot.act(:pause) }
  pilot.act(:reposition)
  if is_paused { pilot.act(:resume) }
  pilot.time += 1000
  pilot.place(1000, each(10.0, 9000.0), 1000)
  pilot.fly_to(2000, pilot.y, 1000)
  expect summary(pilot) == ([:reposition, :end_of_log], 60, 2000)
}

test "a move that can't have been flown is a reposition, even if it isn't marked" {
  var pilot = cruising()
  if each(false, true) {
    pilot.act(:pause)
    pilot.time += 60_000
    pilot.act(:resume)
  }

  pilot.time += 1000
  (y, height) = each((400.0, 1000.0), (0.0, 500.0))
  pilot.place(1000, y, height)
  pilot.fly_to(2000, y, height)
  expect summary(pilot) == ([:jump, :end_of_log], 60, 2000)
}

// The cuts in a log of two samples, the first of which is at the origin at 1,000 ft, at 0.5 s.
fn cuts_of_step(step_ms: Int, meters: F64, feet: F64, knots: (Int, Int) = (65, 65)) -> List<Cut> {
  var pilot = Pilot { time: 500 }
  pilot.place(0, 0, 1000, knots.0)
  pilot.time += step_ms
  pilot.place(meters, 0, 1000 + feet, knots.1)
  summary(pilot).0
}

test "a step may be 50 m longer than twice the airspeed plus 60 kt would cover" {
  knots = each((40, 100), (100, 40))
  (step_ms, meters) = each((0, 50.0), (1000, 183.76), (10_000, 1387.56))
  expect cuts_of_step(step_ms, meters - 0.1, 0, knots) == [:end_of_log]
  expect cuts_of_step(step_ms, meters + 0.1, 0, knots) == [:jump, :end_of_log]
}

test "a step may climb or sink 30 ft more than 9,000 fpm would" {
  sign = each(1.0, -1.0)
  (step_ms, feet) = each((0, 30.0), (1000, 180.0), (4000, 630.0))
  expect cuts_of_step(step_ms, 0, sign * feet) == [:end_of_log]
  expect cuts_of_step(step_ms, 0, sign * (feet + 0.1)) == [:jump, :end_of_log]
}

test "a step within one whole second is tested as one of 1 s, unless it has an action" {
  (y, feet, is_over_1_s) =
    each((147.7, 0.0, false), (147.8, 0.0, true), (0.0, 180.0, false), (0.0, 180.1, true))
  actions = each<List<Action>>([], [:pause, :resume], [:replay, :replay_end])
  var pilot = cruising()
  pilot.pause_after(10)
  for action in actions { pilot.act(action) }
  pilot.place(1000, y, 1000 + feet)
  expect summary(pilot)
    == if is_over_1_s or not actions.is_empty() {
      ([:jump, :end_of_log], 30, 1000)
    } else {
      ([:end_of_log], 30, 1000 + geo.whole(y))
    }
}

test "a rate is taken from the latest point that's at least a second old" {
  var pilot = Pilot {}
  for (time, height) in [(0, 1000.0), (500, 980.0), (501, 975.0), (1500, 970.0)] {
    pilot.time = time
    pilot.place(0, 0, height)
  }

  expect pilot.lesson().stretches()[0].points.map(point => point.sink_fpm) == [0, 0, 0, 600]
}

test "a silence is a pause if the aircraft stayed put, and a cut if it didn't" {
  var pilot = cruising()
  pilot.time += 11_000
  has_moved = each(false, true)
  pilot.place(if has_moved { 1400 } else { 1000 }, 0, 1000)
  pilot.fly_to(pilot.x + 1000, 0, 1000)
  expect summary(pilot) == (if has_moved { [:gap, :end_of_log] } else { [:end_of_log] }, 60, 2000)
}

fn action_at(time: Millis, action: Action) -> Row { Row { time, event: :action(action) } }

test "a log that may hide a pause or a replay is refused" {
  rows = cruising().rows
  (more, problem) = each<(List<Row>, Problem)>(
    (rows, :time_goes_back),
    ([action_at(40_000, :resume)], :not_paused),
    ([action_at(40_000, :replay_end)], :not_replaying),
    ([action_at(40_000, :pause), action_at(39_000, :resume)], :time_goes_back),
  )
  expect Pilot { rows: rows + more }.lesson() fails problem
}

test "a log may begin with a resume" {
  var pilot = cruising()
  pilot.rows.insert(0, Row { time: 0, event: :action(:resume) })
  expect summary(pilot) == ([:end_of_log], 30, 1000)
}

test "a step has the distance over the ground, and the clock leaves out a pause" {
  var pilot = Pilot {}
  pilot.place(0, 0, 1000)
  pilot.time += 1500
  pilot.place(30, 40, 1100)
  pilot.time += 400
  pilot.act(:pause)
  pilot.time += 60_000
  pilot.act(:resume)
  pilot.time += 600
  pilot.place(30, 65, 1100)
  points = pilot.lesson().stretches()[0].points
  expect points.map(point => (point.time, point.clock, point.step_ms, point.step_mm))
    == [(0, 0, 0, 0), (1500, 1500, 1500, 50_000), (62_500, 2500, 1000, 25_000)]
}

const paused = Flags { is_paused: true }
const replayed = Flags { is_replaying: true }
const replayed_slew = Flags { is_replaying: true, is_slewing: true }

test "a step across flagged rows has no time and no distance, and is never a gap" {
  var pilot = cruising()
  pilot.flag(each(paused, replayed, replayed_slew))
  pilot.time += each(0, 1, 5000, 600_000)
  pilot.place(1100, 0, 1000)
  pilot.fly_to(2100, 0, 1000)
  expect summary(pilot) == ([:end_of_log], 60, 2000)
}

test "a step across flagged rows is a jump if it can't be flown in 1 s" {
  (flags, cut) = each((paused, Cut.jump), (replayed, Cut.jump), (replayed_slew, Cut.reposition))
  var pilot = cruising()
  pilot.flag(flags)
  pilot.flag(paused)
  pilot.time += each(0, 5000, 600_000)
  (y, height, is_jump) = each((147.7, 1180.0, false), (147.8, 1000.0, true), (0.0, 1180.1, true))
  pilot.place(1000, y, height)
  pilot.fly_to(2000, y, height)
  expect summary(pilot) == (if is_jump { [cut, :end_of_log] } else { [:end_of_log] }, 60, 2000)
}

test "a change of wheel contact across flagged rows is a cut only after a replayed slew" {
  (flags, before, after) = (each(paused, replayed, replayed_slew), each(0.0, 5.0), each(0.0, 5.0))
  var pilot = Pilot {}
  pilot.place(0, 0, before)
  pilot.flag(flags)
  pilot.fly_to(30, 0, after)
  expect summary(pilot).0
    == if flags.is_slewing and before != after { [:reposition, :end_of_log] } else { [:end_of_log] }
}

test "a slew cuts the flight, even if it's paused and moves nothing" {
  var pilot = cruising()
  pilot.flag(Flags { is_paused: each(false, true), is_slewing: true })
  pilot.place(1000, 0, 1000)
  pilot.fly_to(2000, 0, 1000)
  expect summary(pilot) == ([:reposition, :end_of_log], 60, 2000)
}

test "a replayed slew cuts the flight if no live row follows" {
  var pilot = cruising()
  pilot.flag(replayed_slew)
  if each(false, true) { pilot.flag(replayed) }
  expect summary(pilot) == ([:reposition], 30, 1000)
}

// Flagged rows, how long they last, and how far the aircraft has moved after them.
type Nudge = Int where -20 <= it <= 20
type HeldSeconds = Int where 0 <= it <= 15
data FlaggedStep { is_replay: Bool, seconds: HeldSeconds, meters: Nudge, feet: Nudge }
type FlaggedSteps = List<FlaggedStep?> where it.size <= 30

test "a steady glide has steady rates, however it's moved across flagged rows" (
  rows_per_second: RowsPerSecond,
  steps: FlaggedSteps,
) {
  var pilot = Pilot.gliding(rows_per_second)
  for step in steps {
    hold = step else {
      pilot.glide()
      continue
    }

    pilot.flag(if hold.is_replay { replayed_slew } else { paused })
    pilot.time += hold.seconds * 1000
    pilot.place(pilot.x + F64(hold.meters), 0, pilot.height + F64(hold.feet))
  }

  pilot.glide()
  expect_steady_rates(pilot.lesson())
}

test "a move across flagged rows is left out of the rates even if the clock stood still" {
  var pilot = Pilot.gliding(each(1, 10))
  pilot.flag(paused)
  pilot.place(pilot.x + 40, 0, pilot.height - 40)
  for _ in 0..12 { pilot.glide() }
  expect_steady_rates(pilot.lesson())
}
