// A simulator for the tests, which exports a flight with generated columns, units and times.
import ./command { read_lines }
import ./export { ExportReader, Format, HeightUnit, Separator, SpeedUnit }
import ./intake { Source }
import ./log { Flags, Row }
import ./pilot { Pilot }
import ./report
import ./stopwatch { TimeUnit }

// How a simulator writes its export.
pub type Start = Int where -2_000_000_000_000_000 <= it <= 2_000_000_000_000_000
pub type Elevation = Decimal(2) where -1300 <= it <= 15_000
pub type Column = Int where 0 <= it <= 10

pub data Simulator {
  separator: Separator = :comma,
  decimal_comma: Bool = false,
  is_padded: Bool = false,
  first_column: Column = 0,
  time_unit: TimeUnit = :s,
  start_micros: Start = 0,
  height_unit: HeightUnit = :ft,
  elevation: Elevation? = none,
  speed_unit: SpeedUnit = :kt,
}

type SixPlaces = Decimal(6)
type ThreePlaces = Decimal(3)

pub fn Simulator.line(self, cells: [Text]) -> Text {
  order = cells[@first_column..] + cells[..@first_column]
  written = order.map(cell => {
    text = if @decimal_comma { cell.replace(".", ",") } else { cell }
    quoted = if text.has(@separator.character) { "\"{text}\"" } else { text }
    if @is_padded { "  {quoted} " } else { quoted }
  })

  written.join("{Char(@separator.character)}")
}

pub fn Simulator.time(self, ms: Int) -> Text {
  micros = @start_micros + ms * 1000
  match @time_unit {
    :s => SixPlaces.units(micros).text()
    :ms => ThreePlaces.units(micros).text()
    :clock => {
      // Most lessons start just before midnight.
      of_day = (@start_micros % 600_000_000 + ms * 1000).floor_mod(86_400_000_000)
      (minutes, seconds) = (of_day / 60_000_000, SixPlaces.units(of_day % 60_000_000).text())
      "{minutes / 60}:{(minutes % 60).zero_pad(2)}:{seconds.pad_start(9, '0')}"
    }
  }
}

pub fn Simulator.row(self, row: Row, flags: Flags = Flags {}, height: Text? = none) -> Text {
  :sample(sample) = row.event else panic("an export has no actions")
  feet = log.float_feet(sample.height) + F64(@elevation else 0)
  per_knot = match @speed_unit {
    :kt => 1.0
    :mph => 1.150779
    :kmh => 1.852
    :mps => 0.514444
  }

  // The aircraft rocks from one wheel to the other.
  is_left = row.time % 2000 == 0
  @line([
    @time(row.time),
    "{sample.position.latitude}",
    "{sample.position.longitude}",
    height else (if @height_unit is :m { feet * 0.3048 } else { feet }).to_fixed(6),
    (F64(sample.speed) * per_knot).to_fixed(2),
    if sample.is_on_ground and is_left { "812.6" } else { "0.0" },
    "{sample.is_on_ground and not is_left}",
    "{flags.is_paused}",
    "{flags.is_replaying}",
    "{flags.is_slewing}",
    "replay",
  ])
}

pub fn Simulator.debrief(self, rows: [Text], skips_damage: Bool = false) -> Text {
  format = Format {
    separator: @separator,
    decimal_comma: @decimal_comma,
    time: "T",
    time_unit: @time_unit,
    latitude: "Lat",
    longitude: "Lon",
    height: "Alt",
    height_unit: @height_unit,
    above_sea: @elevation is not none,
    speed: "IAS",
    speed_unit: @speed_unit,
    on_ground: ["Left", "Right"],
    paused: "P",
    replaying: "R",
    slewing: "S",
  }

  source = Source.export(ExportReader.new(format, @elevation.map(feet => F64(feet))))
  names = @line(["T", "Lat", "Lon", "Alt", "IAS", "Left", "Right", "P", "R", "S", "action"])
  whole = read_lines(source, [names[..]] + rows.map(row => row[..]), skips_damage)
  report.debrief(pilot.field(), pilot.school(), whole.lesson, whole.damage)
}

// A circuit that's too high and too fast, and ends in a bounce and a full stop.
pub fn circuit() -> Pilot {
  var student = Pilot.lined_up()
  student.take_off()
  student.fly_to_final(downwind_height: 1150)
  student.descend_to(0, knots: 78)
  student.bounce(5)
  student.stop()
  student
}

// A row of that circuit.
pub type Place = Int where 0 <= it <= 280
