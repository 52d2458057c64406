// Damaged rows. Those that may have begun or ended a pause or a replay are in lost.tests.
import json
import server/scenarios { CommandResult }
import ./command {
  Setup, example, expect_golden, golden, header, last_line, read_lines, refusal, run_log, short_log,
  skipping, with_tool,
}
import ./export { Format }
import ./simulator { Place, Simulator, circuit }
import ./totals
import ./trail { Cut }

test "damaged rows are left out and counted, and over 10 s of them is a gap" with scenarios {
  expect_golden(each("damaged_readings", "cut_short", "damaged_gap"), skipping)
}

test "an export's times count from the first live row that's kept" with scenarios {
  expect_golden("damaged_export", Setup { ..skipping, format: golden("damaged_export.json") })
}

test "without the option, a damaged row refuses the log" with scenarios {
  with_tool(() => {
    expect run_log(golden("damaged_readings.csv"))
      == refusal(1, "log.csv: line 12: height_ft must be a number from -1000000 to 1000000")
  })
}

test "a log with no damaged row gets the same debrief with the option" with scenarios {
  mended = golden("damaged_readings.csv")
    .replace("NaN", "345.4")
    .replace("335.3,,", "335.3,79,")
    .replace(",999,", ",52.0,")
  stdout =
    golden("damaged_readings.txt").replace("Left out 3 damaged rows, the first at line 12\n", "")
  with_tool(() => {
    expect run_log(mended, each(Setup {}, skipping)) == CommandResult { stdout }
  })
}

test "any other mistake still refuses the log, with its own line" with scenarios {
  backward = header + """
    0.0,52.0,-1.02475,450.0,68,0,
    1.0,52.0,-1.02425,439.9,67,0,
    2.0,52.0,-1.02375,NaN,67,0,
    3.0,52.0,-1.02325,420.5,67,0,
    4.0,52.0,-1.02275,411.1,67,0,
    5.0,52.0,-1.02224,401.8,67,0,
    1,52.0,-1.02174,392.7,67,0,
    7.0,52.0,-1.02124,383.6,67,0,
    """
  with_tool(() => {
    expect run_log(backward, skipping)
      == refusal(1, "log.csv: line 8: time_s goes backward outside a pause or a replay")
    expect run_log("time_s\n1", skipping)
      == refusal(1, "log.csv: line 1: the header has no column latitude")
    expect run_log("{short_log}3,0\n4,\"0", skipping)
      == refusal(1, "log.csv: the log ends inside quotes")
  })
}

test "a damaged row has the line that its refusal would, even in a pause" with scenarios {
  with_tool(() => {
    expect last_line(run_log("note,{header}\n\"two\nlines\",NaN,0,0,9,0,0,\n", skipping))
      == "Left out 1 damaged row, at line 4"
    expect last_line(run_log("{short_log}3,,,,,,pause\n4,0\n", skipping))
      == "Left out 1 damaged row, at line 5"
    expect last_line(run_log(header + "\n".repeat(1000) + "x\n".repeat(1500), skipping))
      == "Left out 1,500 damaged rows, the first at line 1002"
  })
}

test "rows that an open quote took in aren't left out as one" with scenarios {
  (opening, closing) =
    each((`1,"0`, `3,"`), (`1,0,0,9,0,0,"pa`, `3,"`), (`1,0,0,9,0,0,2,"0`, `3,"0",0,9,0,0,`))
  log = "{header}{opening}\n2,0,0,9,0,0,\n{closing}\n4,0,0,9,0,0,\n"
  with_tool(() => {
    refused = run_log(log, skipping)
    expect refused.stderr.starts_with("debrief: log.csv: line 4: ")
    expect refused == run_log(log)
  })
}

test "a line with too many cells is left out, whatever its quotes hold" with scenarios {
  with_tool(() => {
    expect last_line(run_log("{short_log}3,0,0,9,0,0,,{each(`5"`, `"a,b,c,d,e,f,g"`)}\n", skipping))
      == "Left out 1 damaged row, at line 4"
  })
}

// Why each stretch ended, and the seconds and meters that were flown.
fn Intake.flown(self) -> (List<Cut>, Int, Int) {
  total = totals.total_flown(@lesson.stretches())
  (@lesson.stretches().map(stretch => stretch.cut), total.ms / 1000, total.mm / 1000)
}

// Has these rows between two that are 2 s and 111 m apart, and flies 1 s and 55 m after them.
fn around(rows: Str, feet: Int = 500) -> Intake {
  text = "{header}0,0,0,500,65,0,\n{rows}\n2,0,0.001,{feet},65,0,\n3,0,0.0015,{feet},65,0,"
  read_lines(:plain(LogReader.new()), text.lines())
}

test "a reposition in a damaged row adds no distance, however small it is" {
  row = each("NaN,,,,,,reposition", "1,,,,,,repos", "1,reposition", "1,0,01,,,,,,reposition")
  expect around("1,,,,,,paws").flown() == ([:end_of_log], 3, 166)
  expect around(row).flown() == ([:reposition, :end_of_log], 1, 55)
  expect around(row, feet: 1500).flown() == ([:jump, :end_of_log], 1, 55)
  expect around("0,,,,,,replay\n{row}\n0,,,,,,replay_end").flown() == ([:end_of_log], 3, 55)
  expect around(row).damage.count == 1
}

test "a damaged reposition is an action between two samples in one whole second" with scenarios {
  log = golden("damaged_reposition.csv")
  with_tool(() => {
    expect run_log(log, skipping) == CommandResult { stdout: golden("damaged_reposition.txt") }

    // With no action between them, the same move of 100 m could have been flown.
    expect run_log(log.replace(",reposition", ","), skipping).stdout
      .contains("\n1 attempt: 1 full stop\n")
  })
}

// The same in an export, whose rows end with the flags for a pause, a replay and a slew.
fn around_in_an_export(rows: Str, feet: Int = 500) -> Intake {
  format = json.decode<Format>(golden("slewed_export.json"))
  text = """
    Time,Lat,Lon,AGL,IAS,Ground,Frozen,Replay,Slew
    0,0,0,500,65,0,0,0,0
    {rows}
    2,0,0.001,{feet},65,0,0,0,0
    3,0,0.0015,{feet},65,0,0,0,0
    """
  read_lines(:export(ExportReader.new(format, none)), text.lines())
}

test "a damaged row that's still flagged doesn't count as flying" {
  held = around_in_an_export(each(",,,,,,1,0,NaN", ",,,,,,,1,0", ",,,,,,1", ",,,,,,0,true,"))
  expect held.flown() == ([:end_of_log], 1, 55) and held.damage.count == 1
}

test "a slew in a damaged row cuts the flight, unless it's in a replay" {
  row = each(",,,,,,x,0,1", ",,,,,,0,x,1")
  expect around_in_an_export(row).flown() == ([:reposition, :end_of_log], 1, 55)
  expect around_in_an_export(row, feet: 1500).flown() == ([:jump, :end_of_log], 1, 55)
  expect around_in_an_export(",,,,,,0,1,0\n,,,,,,0,x,1").flown() == ([:end_of_log], 1, 55)
}

test "the step over a damaged row that shows no flag has its time and its distance" {
  row = each(
    "1,0,0,NaN,65,0,0,0,0",
    "1,0,0,500,65,0,x,0,0",
    "1,0",
    "1,0,01,0,0,500,65,1,0,0,0",
    ",,,,,,8000",
  )
  expect around_in_an_export(row).flown() == ([:end_of_log], 3, 166)
}

// What a busy logger does to a run of rows.
type Fault = bad_height | cut_short | extra_cell
type RunLength = Int where 1 <= it <= 12
type Faults = List<(Place, RunLength, Fault)> where it.size <= 4

fn fault_at(faults: Faults, at: Int) -> Fault? {
  faults.first_where(((first, length, _)) => first <= at < first + length)?.2
}

// The debrief, with a last line in its summary for the rows at these places.
fn with_left_out(text: Str, places: [Int]) -> Text {
  first = places.first() else return text
  line = if places.size == 1 {
    "Left out 1 damaged row, at line {first + 2}"
  } else {
    "Left out {places.size} damaged rows, the first at line {first + 2}"
  }

  (top, rest) = text.cut_text("\n\n")
  "{top}\n{line}\n\n{rest else panic("the lesson has a flight")}"
}

test "an export's damaged rows are counted, and the rest is as if they'd been deleted" (
  simulator: Simulator,
  faults: Faults,
) {
  var written = List<Text>(), kept = List<Text>(), places = List<Int>()
  separator = "{Char(simulator.separator.character)}"
  for at, row in circuit().rows {
    line = simulator.row(row)
    written.push(match fault_at(faults, at) {
      none => line
      some(:bad_height) => simulator.row(row, height: "NaN")
      some(:cut_short) =>
        Simulator { ..simulator, first_column: 0 }.line([simulator.time(row.time)])
      some(:extra_cell) => "{line}{separator}1"
    })

    if fault_at(faults, at) is none { kept.push(line) } else { places.push(at) }
  }

  expect simulator.debrief(written, skips_damage: true)
    == with_left_out(simulator.debrief(kept), places)
}

test "the example lesson's damaged samples are counted, and the rest is as if they'd been deleted" (
  faults: Faults,
  start: Place,
) with scenarios {
  var written: Text = header, kept: Text = header, places = List<Int>()
  for at, line in example("lesson.csv").lines()[1..] {
    fault = if line.ends_with(",") { fault_at(faults, at - 2 * start) } else { none }
    written += match fault {
      none => "{line}\n"
      some(:bad_height) => "{line.cut(',').0},52,-1,NaN,65,0,\n"
      some(:cut_short) => "{line.first_bytes(1 + at % (line.size - 1))}\n"
      some(:extra_cell) => "{line},1\n"
    }

    if fault is none { kept += "{line}\n" } else { places.push(at) }
  }

  airfield = example("airfield.json")
  with_tool(() => {
    stdout = with_left_out(run_log(kept, Setup { airfield }).stdout, places)
    expect run_log(written, Setup { ..skipping, airfield }) == CommandResult { stdout }
  })
}
