import csv

const header = "time_s,latitude,longitude,height_ft,speed_kt,on_ground,action\n"

fn rows_of(text: [u8]) -> List<Row> {
  var reader = LogReader.new(), rows = List<Row>()
  for line in text.split('\n') {
    if reader.add_line(line) is some(row) { rows.push(row) }
  }

  reader.finish()
  rows
}

fn complaint(text: [u8]) -> Text {
  _ = rows_of(text) catch e { return e.message }
  "accepted"
}

const sample = Sample {
  position: Position { latitude: 52.5, longitude: -1.25 },
  height: 310.26,
  speed: 66,
  is_on_ground: false,
}

test "a row is a sample or an action" {
  expect rows_of("{header}1.5,52.5,-1.25,310.26,65.7,0,\n\n2,,,,,,pause\n3,1,1,1,1,1,replay_end")
    == [
      Row { time: 1500, event: :sample(sample) },
      Row { time: 2000, event: :action(:pause) },
      Row { time: 3000, event: :action(:replay_end) },
    ]
}

test "a time is rounded to the nearest millisecond" {
  expect rows_of("{header}1.001,,,,,,pause\n2.0004,,,,,,resume").map(row => row.time)
    == [1001, 2000]
}

test "wheel contact is a digit or a word" {
  (word, is_on_ground) = each(("1", true), ("true", true), ("0", false), ("false", false))
  expect rows_of("{header}0,52.5,-1.25,310.26,66,{word},")
    == [Row { time: 0, event: :sample(Sample { ..sample, is_on_ground }) }]
}

test "columns are found by name, and others are ignored" {
  text = "action,note,on_ground,speed_kt,height_ft,longitude,latitude,time_s\n"
    + ",\"two\nlines\",false, 66,310.26,-1.25,52.5,0"
  expect rows_of(text) == [Row { time: 0, event: :sample(sample) }]
}

test "an ignored column may repeat a name, or be in another encoding" {
  (names, cells) =
    each((concat(["gear,gear"]), concat(["1,1"])), (concat([[0xb0]]), concat([[0xe9]])))
  text = concat([names, ",", header, cells, ",0,52.5,-1.25,310.26,66,0,"])
  expect rows_of(text) == [Row { time: 0, event: :sample(sample) }]
}

type Cell = List<u8> where it.size <= 5  // too short for a name that's read
type OtherColumns = List<(Cell, Cell)> where it.size <= 4

fn quoted(cell: [u8]) -> List<u8> { concat(["\"", cell.replace("\"", "\"\""), "\","]) }

test "no other columns change a row, whatever their names and cells hold" (others: OtherColumns) {
  (names, cells) =
    (others.flat_map(each => quoted(each.0)), others.flat_map(each => quoted(each.1)))
  expect rows_of(concat([names, header, cells, "0,52.5,-1.25,310.26,66,0,"]))
    == [Row { time: 0, event: :sample(sample) }]
}

test "a bad log is refused with the reason" {
  expect complaint("") == "the log has no header"
  expect complaint("time_s,latitude\n") == "the header has no column longitude"
  expect complaint("speed_kt,{header}") == "the header has more than one column speed_kt"
  expect complaint(concat([header, "1,0,0,5", [0xb0], "0,0,0,"]))
    == "height_ft must be a number from -1000000 to 1000000"
  expect complaint("{header}1,0,0,0,0,0,\"") == "the log ends inside quotes"
  expect complaint("{header}-1,0,0,0,0,0,") == "time_s must be a number from 0 to 1000000000"
  expect complaint("{header}1,91,0,0,0,0,") == "latitude must be a number from -90 to 90"
  expect complaint("{header}1,0,0,{each("", "NaN", "inf", "1e300")},0,0,")
    == "height_ft must be a number from -1000000 to 1000000"
  expect complaint("{header}1,0,0,0,0,2,") == "on_ground must be 0, 1, false or true"
  expect complaint("{header}1,,,,,,paws")
    == "action must be empty or one of pause, resume, reposition, replay, replay_end"
  expect complaint("{header}1,0,0") == "{csv.ErrorKind.wrong_cell_count.message()}"
}

test "a wrong number of cells or a bad value is damage" {
  row = each(
    "1,0,0",
    "1,0,0,0,0,0,,",
    "NaN,0,0,0,0,0,",
    "1,91,0,0,0,0,",
    "1,0,0,,0,0,",
    "1,0,0,0,0,2,",
    "1,,,,,,paws",
  )
  expect rows_of("{header}{row}") fails sheet.BadRow { is_damage: true, .. }
}

test "a mistake in the header or in quotes isn't damage" {
  text = each("", "time_s,latitude", "speed_kt,{header}", "{header}1,\"0", "{header}1,0\",0,0,0,0,")
  expect rows_of(text) fails sheet.BadRow { is_damage: false, .. }
}

// The actions that a damaged row may have had.
fn shown_by(row: Str) -> List<Action> {
  var reader = LogReader.new()
  _ = reader.add_line("note,{header.trim()}")
  expect reader.add_line(row) fails sheet.BadRow { is_damage: true, .. }
  reader.surviving_actions()
}

test "a damaged row shows an action by its name, or the start of it in its own column" {
  expect shown_by(
    each(",NaN,,,,,,pause", ",1,,,,,, PAUSE", ",1,,,,,,pa", ",1,,,,,,pause,", "1,pause")
  ) == [:pause]
  expect shown_by(",1,,,,,,rep") == [:reposition, :replay, :replay_end]
  expect shown_by(",1,52.5,-1.,2,,,,,,reposition") == [:reposition]
  expect shown_by(each(",1,,,,,,paws", "pause,NaN,0,0,0,0,0,", "p,1,0", ",1,,,,,,p,")) == []
}
