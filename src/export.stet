// Reads the rows of a simulator's own export, as a format file describes them.
import csv
import json { Json }
import ./log { Flags, Row, Sample }
import ./sheet { BadRow, Sheet }
import ./stopwatch { Stopwatch, TimeUnit }

pub table Separator | character: csv.Separator {
  comma             | ','
  semicolon         | ';'
  bar               | '|'
  tab               | '\t'
}

pub Separator is Json {
  comma as ","
  semicolon as ";"
  bar as "|"
  tab as "\t"
}

// Each unit is a ratio of whole numbers, since its factor has no exact float.
pub table HeightUnit | count: F64 | in_feet: F64 {
  ft                 | 1          | 1
  m                  | 3048       | 10_000
}

pub table SpeedUnit | count: F64 | in_knots: F64 {
  kt                | 1          | 1
  mph               | 1_852_000  | 1_609_344
  kmh               | 1852       | 1000
  mps               | 1852       | 3600
}

pub SpeedUnit is Json {
  kmh as "km/h"
  mps as "m/s"
}

pub type Wheels = List<Text> where it.size > 0, "must name a column"

// Each Text is the name of a column.
pub data Format {
  separator: Separator = :comma,
  decimal_comma: Bool = false,
  time: Text,
  time_unit: TimeUnit,
  latitude: Text,
  longitude: Text,
  height: Text,
  height_unit: HeightUnit,
  above_sea: Bool = false,
  speed: Text,
  speed_unit: SpeedUnit,
  on_ground: Wheels,
  paused: Text? = none,
  replaying: Text? = none,
  slewing: Text? = none,
}

pub Format is Json

fn Format.columns(self) -> List<Text> {
  var columns: List<Text> = [@time, @latitude, @longitude, @height, @speed]
  columns.extend(@on_ground)
  columns + [@paused, @replaying, @slewing].filter_map(column => column)
}

pub type Entry = live(Row) | flagged(Flags)

pub unique type ExportReader {
  format: Format,
  ground_ft: F64,  // what the height column reads on the airfield
  pub readonly sheet: Sheet,
  stopwatch: Stopwatch,
}

pub data NoElevation {}

pub fn ExportReader.new(take format: Format, elevation_ft: F64?) -> ExportReader {
  ground_ft = if format.above_sea { elevation_ft else fail NoElevation {} } else { 0.0 }
  ExportReader {
    sheet: Sheet.new(format.columns(), format.separator.character, :are_padding),
    stopwatch: Stopwatch.new(format.time_unit),
    format,
    ground_ft,
  }
}

// Returns none for the header, a blank line, or a line that ends inside quotes.
pub fn ExportReader.add_line(edit self, line: [u8]) -> Entry? {
  // The times count from the live rows that are kept, and from no other.
  claim if fails { @stopwatch == old @stopwatch }
  claim if succeeds and result is not some(:live(_)) { @stopwatch == old @stopwatch }

  if not @sheet.add_line(line) { return none }
  flags = Flags {
    is_paused: @is_flagged(@format.paused),
    is_replaying: @is_flagged(@format.replaying),
    is_slewing: @is_flagged(@format.slewing),
  }

  if flags.is_paused or flags.is_replaying or flags.is_slewing { return :flagged(flags) }
  var watch = @stopwatch
  time = watch.read(@cell(@format.time)) catch stopwatch.Problem(problem) {
    fail BadRow {
      message: "{@format.time} {problem.message}",
      is_damage: problem is not :goes_back,
    }
  }

  sample = @sample()
  @stopwatch = watch
  :live(Row { time, event: :sample(sample) })
}

pub fn ExportReader.finish(self) { @sheet.finish() }

// The flags that can still be read in the latest row, which is damaged. A replay is taken to go on,
// or a slew that it only shows would cut the flight.
pub fn ExportReader.surviving_flags(self, was_replaying: Bool) -> Flags {
  Flags {
    is_paused: @surviving_flag(@format.paused) else false,
    is_replaying: @surviving_flag(@format.replaying) else was_replaying,
    is_slewing: @surviving_flag(@format.slewing) else false,
  }
}

fn ExportReader.surviving_flag(self, column: Text?) -> Bool? {
  name = try column
  word = try @sheet.surviving_cell(name)

  // A short row may have lost cells before this one, and then a number may be another column's.
  if @sheet.is_short() and word.lower_ascii() is not "0" | "1" | "false" | "true" { return none }
  @flag(name, word) catch BadRow(_) { return none }
}

fn ExportReader.sample(self) -> Sample {
  format = @format
  feet = @number(format.height).map(height => format.height_unit.feet(height) - @ground_ft)
  knots = @number(format.speed).map(speed => format.speed_unit.knots(speed))
  log.rounded_sample(
    latitude: log.in_range(format.latitude, @number(format.latitude), -90, 90),
    longitude: log.in_range(format.longitude, @number(format.longitude), -180, 180),
    feet: log.in_range(
      format.height,
      feet,
      -log.max_reading,
      log.max_reading,
      " ft above the airfield",
    ),
    knots: log.in_range(format.speed, knots, -log.max_reading, log.max_reading, " kt"),
    is_on_ground: @is_on_ground(),
  )
}

fn HeightUnit.feet(self, height: F64) -> F64 { height * @in_feet / @count }

// A float's error is rounded off, or 121.306 km/h would fall short of 65.5 kt, and be read as 65.
fn SpeedUnit.knots(self, speed: F64) -> F64 {
  if self is :kt { speed } else { (speed * @in_knots / @count * 1e12).round() / 1e12 }
}

// Every wheel's flag is read, so that a mistake in one is never passed over.
fn ExportReader.is_on_ground(self) -> Bool { @format.on_ground.count(column => @is_on(column)) > 0 }

fn ExportReader.is_flagged(self, column: Text?) -> Bool { column is some(name) and @is_on(name) }

fn ExportReader.is_on(self, column: Str) -> Bool { @flag(column, @sheet.cell(column)) }

fn ExportReader.flag(self, column: Str, word: Str) -> Bool {
  if word.equals_no_case_ascii("true") { return true }
  if word.equals_no_case_ascii("false") { return false }
  number = @with_point(column, word).to_float()
    else fail sheet.damaged("{column} must be true, false or a number")
  number != 0
}

fn ExportReader.number(self, column: Str) -> F64? { @cell(column).to_float() }

fn ExportReader.cell(self, column: Str) -> Text { @with_point(column, @sheet.cell(column)) }

// The cell, with a point for any decimal comma.
fn ExportReader.with_point(self, column: Str, cell: Str) -> Text {
  if not @format.decimal_comma { return cell }
  if cell.has('.') {
    fail sheet.damaged("{column} must have a decimal comma, and no point")
  }

  cell.replace(",", ".")
}
