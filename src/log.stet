// Reads the rows of a simulator log from CSV.
import ./geo { Latitude, Longitude, Position }
import ./sheet { Sheet }

// These ranges are far beyond any flight. They only keep the arithmetic safe.
pub const max_seconds = 1_000_000_000
pub const max_reading = 1_000_000

pub type Millis = Int where 0 <= it <= max_seconds * 1000

// A sink rate is 60 times a second's change in height, so a height keeps all the places that
// matter.
pub type HeightChange = Decimal(6)
pub const units_per_foot = 1_000_000

pub type Feet = HeightChange where -max_reading <= it <= max_reading
pub type Knots = Int where -max_reading <= it <= max_reading

pub data Sample { position: Position, height: Feet, speed: Knots, is_on_ground: Bool }
pub type Action = pause | resume | reposition | replay | replay_end
pub type Event = sample(Sample) | action(Action)
pub data Row { time: Millis, event: Event }

// What a simulator's own export says of a row that isn't live.
pub data Flags { is_paused: Bool = false, is_replaying: Bool = false, is_slewing: Bool = false }

pub fn float_feet(height: HeightChange) -> F64 { F64(height.units) / F64(units_per_foot) }

pub fn feet_lost(from: Sample, to: Sample) -> F64 { float_feet(from.height - to.height) }

pub fn millis(seconds: F64) -> Millis {
  (seconds * 1000).round().to_int(0, max_seconds * 1000) else panic("the time is in range")
}

const columns: List<Text> = [
  "time_s", "latitude", "longitude", "height_ft", "speed_kt", "on_ground", "action",
]

pub unique type LogReader { pub readonly sheet: Sheet }

pub fn LogReader.new() -> LogReader { LogReader { sheet: Sheet.new(columns, ',', :count) } }

// Returns none for the header, a blank line, or a line that ends inside quotes.
pub fn LogReader.add_line(edit self, line: [u8]) -> Row? {
  if @sheet.add_line(line) { @row() } else { none }
}

pub fn LogReader.finish(self) { @sheet.finish() }

// The actions that the latest row, which is damaged, may have had, by what's left of it.
pub fn LogReader.surviving_actions(self) -> List<Action> {
  word = (@sheet.surviving_cell("action") else "").lower_ascii()
  Action.all.filter(action => {
    (not word.is_empty() and action.name.starts_with(word)) or @sheet.has_stray(action.name)
  })
}

// The measurements beside an action aren't read, since a logger may have taken them either before
// or after the action.
fn LogReader.row(self) -> Row {
  time = millis(@number("time_s", 0, max_seconds))
  word = @sheet.cell("action")
  if word.is_empty() { return Row { time, event: :sample(@sample()) } }

  action = Action.from_name(word) else {
    known = Action.all.map(action => action.name).join(", ")
    fail sheet.damaged("action must be empty or one of {known}")
  }

  Row { time, event: :action(action) }
}

fn LogReader.sample(self) -> Sample {
  rounded_sample(
    latitude: @number("latitude", -90, 90),
    longitude: @number("longitude", -180, 180),
    feet: @number("height_ft", -max_reading, max_reading),
    knots: @number("speed_kt", -max_reading, max_reading),
    is_on_ground: match @sheet.cell("on_ground") {
      "1" | "true" => true
      "0" | "false" => false
      else => fail sheet.damaged("on_ground must be 0, 1, false or true")
    },
  )
}

fn LogReader.number(self, column: Str, low: Int, high: Int) -> F64 {
  in_range(column, @sheet.cell(column).to_float(), low, high)
}

// `unit` says what the range is in, if the column's name doesn't.
pub fn in_range(column: Str, value: F64?, low: Int, high: Int, unit: Str = "") -> F64 {
  if value is some(number) and F64(low) <= number <= F64(high) { return number }
  fail sheet.damaged("{column} must be a number from {low} to {high}{unit}")
}

pub fn rounded_sample(
  latitude: Latitude,
  longitude: Longitude,
  feet: F64,
  knots: F64,
  is_on_ground: Bool,
) -> Sample {
  units = (feet * F64(units_per_foot)).round()
  Sample {
    position: Position { latitude, longitude },
    height: Feet.units(units.to_int() else panic("the height is in range")),
    speed: knots.round().to_int() else panic("the speed is in range"),
    is_on_ground,
  }
}
