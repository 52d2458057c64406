// A pilot for the tests, who flies straight lines and writes the log. The airfield is where the
// equator meets the prime meridian. x is meters east, y is meters north, and heights are in feet.
import ./airfield { Airfield, Runway }
import ./damage { Damage }
import ./geo { Position }
import ./limits { Limits, Range }
import ./log { Action, Feet, Flags, Row, Sample }
import ./report
import ./timeline { Timeline }
import ./totals { Flown }

pub data Pilot {
  rows: List<Row> = [],
  // an export's flagged rows, by how many rows came before
  flagged: Map<Size, List<Flags>> = Map(),
  time: Int = 0,
  step_ms: Int = 1000,
  x: F64 = 0,
  y: F64 = 0,
  height: F64 = 0,
}

pub fn position(x: F64, y: F64) -> Position {
  Position { latitude: y / 110_574.276, longitude: x / 111_319.491 }
}

pub fn strip(name: Str, x: F64, y: F64, end_x: F64, end_y: F64) -> Runway {
  Runway {
    name,
    threshold: position(x, y),
    end: position(end_x, end_y),
    width_m: 30,
    circuit_side: :left,
    circuit_height_ft: 1000,
  }
}

// One strip, which runs 1,000 m east from the origin.
pub fn field() -> Airfield {
  Airfield { name: "Test Field", runways: [strip("09", 0, 0, 1000, 0), strip("27", 1000, 0, 0, 0)] }
}

pub type CircuitHeight = Int where 400 <= it <= 3000

// The same strip, where the runway that's used has one circuit height, and its reverse another.
pub fn field_with_heights(is_27: Bool, own: CircuitHeight, other: CircuitHeight) -> Airfield {
  var airfield = field()
  airfield.runways[0].circuit_height_ft = if is_27 { other } else { own }
  airfield.runways[1].circuit_height_ft = if is_27 { own } else { other }
  airfield
}

pub fn school() -> Limits {
  Limits {
    downwind_height_error_ft: Range { min: -100, max: 100 },
    approach_speed_kt: Range { min: 60, max: 75 },
    approach_sink_fpm: Range { max: 1000 },
    approach_offset_m: Range { max: 30 },
    threshold_height_ft: Range { min: 20, max: 80 },
    touchdown_distance_m: Range { min: 0, max: 400 },
    touchdown_sink_fpm: Range { max: 300 },
    bounces: Range { max: 1 },
  }
}

// Logs where the aircraft is, to a tenth of a foot. Its wheels touch at a height of 0.
pub fn Pilot.log(edit self, knots: Int) {
  sample = Sample {
    position: position(@x, @y),
    height: Feet.units(geo.whole(@height * 10) * (log.units_per_foot / 10)),
    speed: knots,
    is_on_ground: @height <= 0,
  }

  @rows.push(Row { time: @time, event: :sample(sample) })
}

pub fn Pilot.place(edit self, x: F64, y: F64, height: F64, knots: Int = 65) {
  (@x, @y, @height) = (x, y, height)
  @log(knots)
}

pub fn Pilot.fly_to(edit self, x: F64, y: F64, height: F64, knots: Int = 65) {
  (from_x, from_y, from_height) = (@x, @y, @height)
  seconds = max(geo.whole((x - from_x).hypot(y - from_y) / (F64(knots) * geo.knot)), 1)
  steps = (seconds * 1000).ceil_div(@step_ms)
  for step in 1..=steps {
    left = F64(steps - step) / F64(steps)
    @time += @step_ms
    @place(
      x + (from_x - x) * left,
      y + (from_y - y) * left,
      height + (from_height - height) * left,
      knots,
    )
  }
}

// Flies one level turn, and ends where it began. `heading` is in degrees to the left of east, and a
// negative radius turns to the right.
pub fn Pilot.orbit(edit self, heading: F64, radius: F64) {
  start = heading.to_radians()
  (center_x, center_y) = (@x - radius * start.sin(), @y + radius * start.cos())
  for step in 1..=24 {
    angle = start + F64(if radius > 0 { step * 15 } else { step * -15 }).to_radians()
    @fly_to(center_x + radius * angle.sin(), center_y - radius * angle.cos(), @height)
  }
}

pub fn Pilot.wait(edit self, seconds: Int) {
  for _ in 0..(seconds * 1000).ceil_div(@step_ms) {
    @time += @step_ms
    @log(0)
  }
}

pub fn Pilot.act(edit self, action: Action) {
  @rows.push(Row { time: @time, event: :action(action) })
}

pub fn Pilot.flag(edit self, flags: Flags) { @flagged.get_or_insert(@rows.size, []).push(flags) }

// Logs these rows in a pause, which takes ten minutes unless it's given a time.
pub fn Pilot.pause(edit self, held: [Row] = [], ms: Int = 600_000) {
  @act(:pause)
  @rows.extend(held)
  @time += ms
  @act(:resume)
}

// Shows these rows in a replay, which takes a minute unless it's given a time.
pub fn Pilot.replay(edit self, recorded: [Row], ms: Int = 60_000) {
  @act(:replay)
  @rows.extend(recorded)
  @time += ms
  @act(:replay_end)
}

// Goes back to a row that's already in the log, and has `interrupt` add to the log as it was then.
// The later rows follow, delayed by the time that this took.
pub fn Pilot.interrupt_after(edit self, at: Size, interrupt: fn(edit Pilot)) {
  var then = Pilot { rows: copy @rows[..=at], time: @rows[at].time }
  interrupt(edit then)
  delay = then.time - @rows[at].time
  @rows = then.rows + @rows[at + 1..].map(row => Row { ..row, time: row.time + delay })
  @time += delay
}

pub fn Pilot.pause_after(edit self, at: Size) { @interrupt_after(at, (edit then) => then.pause()) }

// Turns the log half round the middle of the strip, so that what was flown for 09 is for 27.
pub fn Pilot.swap_ends(edit self) {
  for edit row in @rows {
    if edit row.event is :sample(sample) {
      sample.position = Position {
        latitude: -sample.position.latitude,
        longitude: position(1000, 0).longitude - sample.position.longitude,
      }
    }
  }
}

// Level flight that stays short of runway 09's threshold. The places are in steps of 500 m.
pub type Short = Int where -8 <= it <= -1
pub type Aside = Int where -3 <= it <= 3
pub type Detour = List<(Short, Aside)> where it.size <= 6

pub fn Pilot.fly_detour(edit self, detour: Detour) {
  for (x, y) in detour { @fly_to(F64(x * 500), F64(y * 500), @height) }
}

// The maneuvers below fly a left-hand circuit for runway 09, in the order in which they're listed.

pub fn Pilot.lined_up(step_ms: Int = 1000) -> Pilot {
  var pilot = Pilot { step_ms }
  pilot.place(20, 0, 0, knots: 0)
  pilot.wait(5)
  pilot
}

pub fn Pilot.take_off(edit self) {
  @fly_to(@x + 150, 0, 0, knots: 55)
  @climb_out()
}

// Leaves from 27 instead, and comes round to join the circuit for 09 on this side.
pub fn Pilot.take_off_from_the_other_end(edit self, side: F64) {
  @fly_to(980, 0, 0)
  @fly_to(800, 0, 0)
  @fly_to(-1000, 0, 1000)
  @fly_to(2000, 2400 * side, 1000)
}

pub fn Pilot.climb_out(edit self) { @fly_to(2000, 0, @height.max_ignoring_nan(500) + 250) }

// `side` is 1 for a left-hand circuit, and -1 for a right-hand one.
pub fn Pilot.fly_to_final(edit self, side: F64 = 1, downwind_height: F64 = 1000) {
  @fly_to(2000, 1200 * side, downwind_height)
  @fly_to(-2000, 1200 * side, downwind_height, knots: 90)
  @fly_to(-2000, 0, 550)
}

// Follows the path that meets the runway 200 m past the threshold.
pub fn Pilot.descend_to(edit self, height: F64, knots: Int = 65) {
  @fly_to(200 - 4 * height, 0, height, knots)
}

pub fn Pilot.bounce(edit self, height: F64) {
  @fly_to(@x + 25, 0, height, knots: 50)
  @fly_to(@x + 25, 0, 0, knots: 50)
}

pub fn Pilot.stop(edit self) {
  @fly_to(@x + 100, 0, 0, knots: 40)
  @fly_to(@x + 30, 0, 0, knots: 10)
}

pub fn Pilot.reposition(edit self, x: F64, y: F64, height: F64, knots: Int = 65) {
  @act(:reposition)
  @time += @step_ms
  @place(x, y, height, knots)
}

pub fn Pilot.on_final(step_ms: Int = 1000) -> Pilot {
  var pilot = Pilot.lined_up(step_ms)
  pilot.take_off()
  pilot.fly_to_final()
  pilot
}

// The timeline of the rows, with the flagged ones among them.
pub fn Pilot.lesson(self) -> Timeline {
  var result = Timeline.new()
  for at in 0..=@rows.size {
    if @flagged.get(at) is some(held) {
      for flags in held { result.add_flagged(flags) }
    }

    if @rows.get(at) is some(row) { result.add(row) }
  }

  result.finish()
  result
}

pub fn Pilot.flown(self) -> Flown { totals.total_flown(@lesson().stretches()) }

pub fn Pilot.debrief(self, airfield: Airfield = field()) -> Text {
  report.debrief(airfield, school(), @lesson(), Damage.new())
}
