import ./geo { Position }

const plain = Format {
  time: "T",
  time_unit: :s,
  latitude: "Lat",
  longitude: "Lon",
  height: "Alt",
  height_unit: :ft,
  speed: "IAS",
  speed_unit: :kt,
  on_ground: ["Nose", "Main"],
  paused: "Frozen",
  replaying: "Replay",
  slewing: "Slew",
}

const header = "T,Lat,Lon,Alt,IAS,Nose,Main,Frozen,Replay,Slew\n"

const sample = Sample {
  position: Position { latitude: 52.5, longitude: -1.25 },
  height: 380,
  speed: 68,
  is_on_ground: false,
}

const first_row: Entry = :live(Row { time: 0, event: :sample(sample) })

fn entries(format: Format, text: Str, elevation_ft: F64? = none) -> List<Entry> {
  var reader = ExportReader.new(format, elevation_ft)
  found = text.lines().filter_map(line => reader.add_line(line))
  reader.finish()
  found
}

fn sample_of(format: Format, cells: Str, elevation_ft: F64? = none) -> Sample {
  [:live(Row { event: :sample(found), .. })] =
    entries(format, "{header}0,{cells},0,0,0", elevation_ft) else panic("the row is live")
  found
}

fn complaint(format: Format, text: Str) -> Text {
  _ = entries(format, text) catch BadRow(bad) { return bad.message }
  "accepted"
}

test "columns are found by their padded names, and others are ignored, even action" {
  text = " Slew,action, Replay,Frozen,Main,Nose,IAS,Alt,Lon,Lat ,T,action\n"
    + "0,pause,0,0, 0 ,0,68,380,-1.25,  52.5,7,?"
  expect entries(Format { ..plain, latitude: each("Lat", " Lat") }, text) == [first_row]
}

test "a flag that the format doesn't name isn't read" {
  format = Format { ..plain, on_ground: ["Main"], paused: none, replaying: none, slewing: none }
  expect entries(format, "{header}0,52.5,-1.25,380,68,1,0,1,x,1") == [first_row]
}

test "heights and speeds are converted" {
  (height_unit, height) = each((HeightUnit.ft, "380"), (HeightUnit.m, "115.824"))
  (speed_unit, speed) =
    each((SpeedUnit.kt, "68"), (:mph, "78.253"), (:kmh, "125.936"), (:mps, "34.982"))
  expect sample_of(Format { ..plain, height_unit, speed_unit }, "52.5,-1.25,{height},{speed},0,0")
    == sample
}

test "a speed is rounded after it's converted, and half a knot goes up in every unit" {
  (speed_unit, meters_an_hour) =
    each((SpeedUnit.kt, 1852.0), (:mph, 1609.344), (:kmh, 1000.0), (:mps, 3600.0))
  for knots in 0..400 {
    half = (F64(knots) + 0.5) * 1852 / meters_an_hour
    for (speed, rounded) in [(half.to_fixed(13), knots + 1), ((half - 1e-10).to_fixed(13), knots)] {
      expect sample_of(Format { ..plain, speed_unit }, "0,0,0,{speed},0,0").speed == rounded
    }
  }
}

test "the elevation is subtracted from a height above the sea, and from no other" {
  sea = Format { ..plain, height_unit: :m, above_sea: true }
  expect sample_of(sea, "52.5,-1.25,241.554,68,0,0", 412.5) == sample
  expect sample_of(sea, "52.5,-1.25,-3.1242,68,0,0", -390.25) == sample
  expect sample_of(plain, "52.5,-1.25,380,68,0,0", 412.5) == sample
  expect entries(sea, header) fails NoElevation {}
}

test "a range is checked after the value is converted" {
  metric = Format { ..plain, height_unit: :m, speed_unit: :kmh }
  expect sample_of(metric, "0,0,304800,1852000,0,0").height == 1_000_000
  expect sample_of(Format { ..plain, above_sea: true }, "0,0,2000000,0,0,0", 1_999_999).height == 1
  expect complaint(metric, "{header}0,0,0,{each("304801", "-304801", "1e308")},0,0,0,0,0,0")
    == "Alt must be a number from -1000000 to 1000000 ft above the airfield"
  expect complaint(metric, "{header}0,0,0,0,{each("1852001", "1e308")},0,0,0,0,0")
    == "IAS must be a number from -1000000 to 1000000 kt"
}

test "a flag is a word in any case or a number, and the wheels touch if any does" {
  (word, is_on) = each(
    ("true", true),
    ("TRUE", true),
    ("tRue", true),
    ("1", true),
    ("812.6", true),
    ("-0.01", true),
    ("false", false),
    ("False", false),
    ("0", false),
    ("-0.0", false),
  )
  expect sample_of(plain, "0,0,0,0,{word},0").is_on_ground == is_on
  expect sample_of(plain, "0,0,0,0,0,{word}").is_on_ground == is_on
  expect entries(plain, "{header}0,52.5,-1.25,380,68,0,0,{word},0,0")
    == [if is_on { :flagged(Flags { is_paused: true }) } else { first_row }]
}

test "any other flag is refused, even after one that's on" {
  word = each("", "yes", "NaN", "inf", "truer")
  expect complaint(plain, "{header}0,0,0,0,0,1,{word},0,0,0")
    == "Main must be true, false or a number"
  expect complaint(plain, "{header}0,0,0,0,0,0,0,1,1,{word}")
    == "Slew must be true, false or a number"
}

test "of a flagged row only the flags are read, and the times count from the first live row" {
  flags = each(Flags { is_paused: true }, Flags { is_replaying: true }, Flags { is_slewing: true })
  flagged = "{each("", "x", "1", "99")},,91,?,,maybe,,{flags.is_paused},{flags.is_replaying},{flags.is_slewing}\n"
  live = "52.5,-1.25,380,68,0,0,0,0,0\n"
  expect entries(plain, "{header}{flagged}7,{live}{flagged}9,{live}") == [
    :flagged(flags),
    first_row,
    :flagged(flags),
    :live(Row { time: 2000, event: :sample(sample) }),
  ]
}

const commas = Format { ..plain, separator: :semicolon, decimal_comma: true, time_unit: :clock }

test "with a decimal comma, every number and clock time has one, and a point is refused" {
  names = header.replace(",", ";")
  var cells: List<Text> = [
    "9:05:07,25", "52,5", "-1,25", "380,0", "67,5", "0,0", "0,0", "0,0", "0,0", "0,0",
  ]
  expect entries(commas, names + cells.join(";")) == [first_row]

  at = each(0..10)
  cells[at] = cells[at].replace(",", ".")
  expect complaint(commas, names + cells.join(";"))
    == "{header.trim().split(',').list()[at]} must have a decimal comma, and no point"
}

test "a decimal comma may be quoted between commas, and is refused if the format has none" {
  text = header + `0,"52,5","-1,25",380,68,0,0,0,0,0`
  expect entries(Format { ..plain, decimal_comma: true }, text) == [first_row]
  expect complaint(plain, text) == "Lat must be a number from -90 to 90"
}

test "a mistake names the export's own column" {
  column = header.trim().split(',').list()[each(0..10)]
  expect complaint(plain, header.replace(column, "other")) == "the header has no column {column}"
  expect complaint(plain, " {column},{header}") == "the header has more than one column {column}"
  expect complaint(plain, "{header}0,0,181,0,0,0,0,0,0,0")
    == "Lon must be a number from -180 to 180"
  expect complaint(plain, "{header}x,0,0,0,0,0,0,0,0,0") == "T must be a number"
  expect complaint(plain, "{header}2,0,0,0,0,0,0,0,0,0\n,,,,,,,1,0,0\n1,0,0,0,0,0,0,0,0,0")
    == "T is earlier than in the last live row"
}

test "a bad value is damage, and a time that goes backward isn't" {
  start = "{header}2,0,0,0,0,0,0,0,0,0\n"
  row = each(
    ",0,0,0,0,0,0,0,0,0",
    "1000000003,0,0,0,0,0,0,0,0,0",
    "3,0,0,NaN,0,0,0,0,0,0",
    "3,0,0,0,0,0,0,maybe,0,0",
    "3,0,0,0.5,0,0,0,0,0,0",
  )
  expect entries(Format { ..plain, decimal_comma: true }, start + row) fails BadRow {
    is_damage: true,
    ..,
  }

  expect entries(plain, "{start}1,0,0,{each("0", "NaN")},0,0,0,0,0,0") fails BadRow {
    is_damage: false,
    ..,
  }
}

test "a damaged row's time neither starts the clock nor moves it on" {
  var reader = ExportReader.new(plain, none)
  expect reader.add_line(header.trim()) is none
  expect reader.add_line("5,52.5,-1.25,NaN,68,0,0,0,0,0") fails BadRow { .. }
  expect reader.add_line("7,52.5,-1.25,380,68,0,0,0,0,0") == first_row
  expect reader.add_line("99,52.5,-1.25,380,68,0,,0,0,0") fails BadRow { .. }
  expect reader.add_line("9,52.5,-1.25,380,68,0,0,0,0,0")
    == :live(Row { time: 2000, event: :sample(sample) })
}
